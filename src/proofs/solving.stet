// Why the solver's result is the smallest that a case's limits allow.
part of solver

// Whether some vector that fits in memory keeps the limits and fails.
spec fn can_fail(property: Property, limits: Limits) -> Bool {
  match property {
    :sorted_after_insertion(_) => limits.lowest() < limits.highest()
    :sum_under_bound(limit) => can_reach(limit.bound, limits)
    :no_equal_neighbors => true
  }
}

spec fn can_reach(bound: Int, limits: Limits) -> Bool {
  bound <= limits.highest() * if limits.highest() > 0 { 1 << 48 } else { limits.shortest() }
}

proof fn failing_is_possible(vector: [Int], property: Property, limits: Limits) {
  require breaks(vector, property) and keeps(vector, limits) and vector.size <= 1 << 48
  claim can_fail(property, limits)

  sum_is_capped(vector, limits.highest())
}

proof fn sum_is_capped(items: [Int], cap: Int) {
  require every item in items { item <= cap }
  claim items.sum() <= items.size * cap
}

// Where two equally long vectors first differ, or their length if they don't.
spec fn first_difference(a: [Int], b: [Int], from: Int) -> Int {
  require a.size == b.size and 0 <= from <= a.size
  decreases a.size - from
  claim from <= result <= a.size and every i in from..result { a[i] == b[i] }
  claim result == a.size or a[result] != b[result]

  if from == a.size or a[from] != b[from] { from } else { first_difference(a, b, from + 1) }
}

proof fn made_up_is_smallest(outline: Outline, property: Property, limits: Limits) {
  require can_fail(property, limits) and outline == smallest_made_up(property, limits)
  claim outline.items is :made_up(pattern)
    and is_smallest_within(pattern.items(outline.length), property, limits)

  if outline.items is :made_up(pattern) {
    match property {
      :sorted_after_insertion(_) =>
        unsorted_is_smallest(pattern.items(outline.length), property, limits)
      :sum_under_bound(limit) => reaching_is_smallest(pattern, outline.length, limit, limits)
      :no_equal_neighbors => equal_is_smallest(pattern.items(outline.length), limits)
    }
  }
}

proof fn equal_is_smallest(vector: [Int], limits: Limits) {
  require vector.size == length_with_pair(limits)
  require every i in 0..vector.size { vector[i] == nearest_zero(limits) }
  claim is_smallest_within(vector, :no_equal_neighbors, limits)

  prove every other: List<Int> {
    if keeps(other, limits) and other.size == vector.size {
      other == vector or is_smaller(vector, other)
    }
  }
}

proof fn unsorted_is_smallest(vector: [Int], property: Property, limits: Limits) {
  require property is :sorted_after_insertion(_) and limits.lowest() < limits.highest()
  require smallest_unsorted(limits, length_with_pair(limits)).items is :made_up(pattern)
    and vector == pattern.items(length_with_pair(limits))
  claim is_smallest_within(vector, property, limits)

  prove every other: List<Int> {
    if breaks(other, property) and keeps(other, limits) and other.size == vector.size {
      other == vector or is_smaller(vector, other)
    }
  }
}

// Whether the items are as near 0 as they may be, except for the last few, which add just enough to
// reach the bound.
spec fn reaches_late(pattern: Pattern, length: Int, bound: Int, limits: Limits) -> Bool {
  small = nearest_zero(limits)
  pattern.before == small
    and if length * small >= bound {
      pattern.at_turn == small and pattern.after == small
    } else {
      0 <= small < pattern.at_turn <= pattern.after
        and pattern.after == limits.highest()
        and pattern.turn < length
        and pattern.turn * small + pattern.at_turn + (length - 1 - pattern.turn) * pattern.after
          == bound
    }
}

proof fn pattern_sum(pattern: Pattern, length: Int) {
  require length >= 0
  claim pattern.items(length).sum()
    == if length <= pattern.turn {
      length * pattern.before
    } else {
      pattern.turn * pattern.before + pattern.at_turn + (length - 1 - pattern.turn) * pattern.after
    }

  if length > 0 { pattern_sum(pattern, length - 1) }
}

proof fn lower_items_add_up_to_less(a: [Int], b: [Int], at: Int) {
  require a.size == b.size and every i in 0..a.size { a[i] <= b[i] }
  claim a.sum() <= b.sum()
  claim if 0 <= at < a.size and a[at] < b[at] { a.sum() < b.sum() }

  if a.size > 0 {
    lower_items_add_up_to_less(a[..a.size - 1], b[..a.size - 1], at)
  }
}

proof fn reaching_is_smallest(pattern: Pattern, length: Int, limit: Limit, limits: Limits) {
  require reaches_late(pattern, length, limit.bound, limits) and length >= limits.shortest()
  require length == limits.shortest()
    or (limits.highest() > 0 and (length - 1) * limits.highest() < limit.bound)
  claim is_smallest_within(pattern.items(length), :sum_under_bound(limit), limits)

  spec vector = pattern.items(length)
  pattern_sum(pattern, length)
  prove vector.sum() >= limit.bound
  prove keeps(vector, limits)
  prove every other: List<Int> {
    if other.sum() >= limit.bound and keeps(other, limits) {
      other == vector or is_smaller(vector, other)
    }
  } by {
    sum_is_capped(other, limits.highest())
    prove other.size >= length
    if other.size == length {
      spec at = first_difference(vector, other, 0)
      if at < length and vector[at] != nearest_zero(limits) and other[at] < vector[at] {
        lower_items_add_up_to_less(other, vector, at)
      }

      prove at == length or order.is_smaller_at(vector, other, at)
    }
  }
}

proof fn picked_is_smaller(vector: [Int], submitted: [Int], positions: [Int]) {
  require is_picked(vector, submitted, positions)
  claim vector == submitted or vector.size < submitted.size
}

// The sorted item at `at` is the least of the `at + 1` largest.
proof fn largest_come_first(descending: [Int], submitted: [Int], at: Int) {
  require is_permutation(descending, submitted) and 0 <= at < descending.size
  require every i in 0..descending.size {
    if i <= at { descending[i] >= descending[at] } else { descending[i] <= descending[at] }
  }

  claim is_cutoff(descending[at], at + 1, submitted)
  claim descending[..at].sum() == at * descending[at] + excess(submitted, descending[at])

  spec least = descending[at]
  spec (first, rest) = (descending[..at + 1], descending[at + 1..])
  prove descending == first + rest
  prove rest.count(item => item > least) == 0
  prove excess(rest, least) == 0
  excess_of_larger(first, least)
}

proof fn excess_of_larger(items: [Int], least: Int) {
  require every item in items { item >= least }
  claim excess(items, least) == items.sum() - items.size * least
}

// If the `count` largest items fall short of the bound, and the next isn't negative, so do any
// `count` or fewer.
proof fn fewer_fall_short(submitted: [Int], count: Int, next: Int, bound: Int, limits: Limits) {
  require next >= 0 and count * next + excess(submitted, next) < bound
  require Int.min_value() <= bound <= Int.max_value()
  claim needs_at_least(count + 1, :sum_under_bound(Limit { bound }), limits, submitted)

  prove every other: List<Int>, positions: List<Int> {
    if is_picked(other, submitted, positions) and other.size <= count { other.sum() < bound }
  } by {
    picked_sum_is_capped(other, submitted, positions, next)
  }
}

// However the items are picked, each adds `least`, and at most its own part of the excess.
proof fn picked_sum_is_capped(vector: [Int], submitted: [Int], positions: [Int], least: Int) {
  require is_picked(vector, submitted, positions)
  decreases vector.size
  claim vector.sum() <= vector.size * least + excess(submitted, least)

  if positions.last() is some(last) {
    spec count = positions.size - 1
    picked_sum_is_capped(vector[..count], submitted[..last], positions[..count], least)
  }
}
