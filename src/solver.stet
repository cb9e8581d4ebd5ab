// Works out the result of a case that has limits. The moves in moves.stet would take far too many
// attempts over a long result, so this goes straight to it, by what it knows of each property.
part proofs/solving

import ./catalog { Limit, Property, breaks }
import ./limits { Limits, keeps }
import ./order { is_smaller, magnitude }
import ./outlines { Length, Outline, Pattern, excess, is_cutoff, is_picked }

// Whether the vector fails and keeps the limits, and every other that does is larger.
pub spec fn is_smallest_within(vector: [Int], property: Property, limits: Limits) -> Bool {
  breaks(vector, property) and keeps(vector, limits) and every other: List<Int> {
    if breaks(other, property) and keeps(other, limits) {
      other == vector or is_smaller(vector, other)
    }
  }
}

// Whether it takes at least `length` of the submitted items to fail and keep the limits.
pub spec fn needs_at_least(
  length: Int,
  property: Property,
  limits: Limits,
  submitted: [Int],
) -> Bool {
  every other: List<Int>, positions: List<Int> {
    if is_picked(other, submitted, positions) and breaks(other, property) and keeps(other, limits) {
      other.size >= length
    }
  }
}

// What a case with limits has to end with.
pub spec fn is_result(vector: [Int], property: Property, limits: Limits, submitted: [Int]) -> Bool {
  opaque

  breaks(vector, property)
    and keeps(vector, limits)
    and if limits.only_submitted == true {
      needs_at_least(vector.size, property, limits, submitted)
    } else {
      is_smallest_within(vector, property, limits)
    }
}

pub fn solve(property: Property, limits: Limits, submitted: [Int]) -> Outline {
  proved require breaks(submitted, property) and keeps(submitted, limits)
  claim never panics
  claim (result.items is :made_up(_)) == (limits.only_submitted != true)
  claim result.vector(submitted).size == result.length
  claim is_result(result.vector(submitted), property, limits, submitted)
  claim result.vector(submitted) == submitted or is_smaller(result.vector(submitted), submitted)

  if limits.only_removes() {
    outline = fewest_submitted(property, limits, submitted)
    proof if outline.positions(submitted) is some(positions) {
      picked_is_smaller(outline.vector(submitted), submitted, positions)
    }

    outline
  } else {
    proof failing_is_possible(submitted, property, limits)
    outline = smallest_made_up(property, limits)
    proof made_up_is_smallest(outline, property, limits)
    outline
  }
}

// It takes two items to be equal, or out of order.
fn length_with_pair(limits: Limits) -> Length { max(limits.shortest(), 2) }

fn smallest_made_up(property: Property, limits: Limits) -> Outline {
  proved require can_fail(property, limits)
  claim never panics

  match property {
    :sorted_after_insertion(_) => smallest_unsorted(limits, length_with_pair(limits))
    :sum_under_bound(limit) => smallest_reaching(limit.bound, limits)
    :no_equal_neighbors => repeated(nearest_zero(limits), length_with_pair(limits))
  }
}

fn nearest_zero(limits: Limits) -> Int { min(max(0, limits.lowest()), limits.highest()) }

fn repeated(item: Int, length: Length) -> Outline {
  Outline { length, items: :made_up(Pattern { before: item, turn: 0, at_turn: item, after: item }) }
}

// The last item dips below the others. If the limits don't allow that, the one before it rises.
fn smallest_unsorted(limits: Limits, length: Length) -> Outline {
  proved require limits.lowest() < limits.highest() and length >= 2
  claim never panics

  small = nearest_zero(limits)
  (turn, at_turn) = if small > limits.lowest() {
    (length - 1, small - 1)
  } else {
    (length - 2, small + 1)
  }

  Outline { length, items: :made_up(Pattern { before: small, turn, at_turn, after: small }) }
}

// Starts with every item as near 0 as it may be, and raises them from the last one back.
fn smallest_reaching(bound: Int, limits: Limits) -> Outline {
  proved require can_reach(bound, limits)
  claim never panics
  claim result.length >= limits.shortest()
  claim result.length == limits.shortest()
    or (limits.highest() > 0 and (result.length - 1) * limits.highest() < bound)
  claim result.items is :made_up(pattern) and reaches_late(pattern, result.length, bound, limits)

  (small, large) = (nearest_zero(limits), limits.highest())
  needed = if bound > 0 { (bound - 1) / large + 1 } else { 0 }
  length = max(limits.shortest(), needed)
  missing = i128(bound) - i128(length) * small
  if missing <= 0 { return repeated(small, length) }

  raise = i128(large) - small
  turn = length - 1 - Int((missing - 1) / raise)
  at_turn = small + 1 + Int((missing - 1) % raise)
  Outline { length, items: :made_up(Pattern { before: small, turn, at_turn, after: large }) }
}

fn fewest_submitted(property: Property, limits: Limits, submitted: [Int]) -> Outline {
  proved require breaks(submitted, property) and submitted.size >= limits.shortest()
  claim never panics
  claim result.items is not :made_up(_)
  claim result.vector(submitted).size == result.length >= limits.shortest()
  claim breaks(result.vector(submitted), property)
  claim needs_at_least(result.length, property, limits, submitted)

  if property is :sum_under_bound(limit) { return largest_reaching(limit.bound, limits, submitted) }

  // The other properties fail at a pair of neighbors. The earliest stretch with one ends at the
  // first pair, unless that's too near the start.
  length = length_with_pair(limits)
  for at in 1..submitted.size {
    invariant not breaks(submitted[..at], property)

    if not property.holds_for(submitted[at - 1..at + 1]) {
      return Outline { length, items: :stretch(max(at + 1 - length, 0)) }
    }
  }

  panic("the submitted vector fails")
}

fn largest_reaching(bound: Int, limits: Limits, submitted: [Int]) -> Outline {
  proved require submitted.sum() >= bound and submitted.size >= limits.shortest()
  claim never panics
  claim result.items is not :made_up(_)
  claim result.vector(submitted).size == result.length >= limits.shortest()
  claim result.vector(submitted).sum() >= bound
  claim needs_at_least(result.length, :sum_under_bound(Limit { bound }), limits, submitted)

  if bound <= 0 and limits.shortest() == 0 { return Outline { length: 0, items: :stretch(0) } }
  var descending = copy submitted, sum: i128 = 0
  descending.sort_with((a, b) => a > b)
  for at, item in descending {
    invariant sum == descending[..at].sum()
    invariant sum < bound or at < limits.shortest()

    sum += item
    if sum >= bound and at + 1 >= limits.shortest() {
      proof largest_come_first(descending, submitted, at)
      proof if at >= limits.shortest() { fewer_fall_short(submitted, at, item, bound, limits) }
      return Outline { length: at + 1, items: :largest(item) }
    }
  }

  panic("the submitted vector fails")
}
