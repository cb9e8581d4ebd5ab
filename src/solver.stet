// Works out the result of a case that has limits. The moves in moves.stet would take far too many
// attempts over a long result, so this goes straight to it, by what it knows of each property.
import ./catalog { Property, breaks }
import ./limits { Limits, keeps }
import ./outlines { Length, Outline, Pattern }

pub fn solve(property: Property, limits: Limits, submitted: [Int]) -> Outline {
  proved require breaks(submitted, property) and keeps(submitted, limits)

  if limits.only_removes() {
    fewest_submitted(property, limits, submitted)
  } else {
    smallest_made_up(property, limits)
  }
}

// It takes two items to be equal, or out of order.
fn length_with_pair(limits: Limits) -> Length { max(limits.shortest(), 2) }

fn smallest_made_up(property: Property, limits: Limits) -> Outline {
  match property {
    :sorted_after_insertion(_) => smallest_unsorted(limits, length_with_pair(limits))
    :sum_under_bound(limit) => smallest_reaching(limit.bound, limits)
    :no_equal_neighbors => repeated(nearest_zero(limits), length_with_pair(limits))
  }
}

fn nearest_zero(limits: Limits) -> Int { min(max(0, limits.lowest()), limits.highest()) }

fn repeated(item: Int, length: Length) -> Outline {
  Outline { length, items: :made_up(Pattern { before: item, turn: 0, at_turn: item, after: item }) }
}

// The last item dips below the others. If the limits don't allow that, the one before it rises.
fn smallest_unsorted(limits: Limits, length: Length) -> Outline {
  small = nearest_zero(limits)
  (turn, at_turn) = if small > limits.lowest() {
    (length - 1, small - 1)
  } else {
    (length - 2, small + 1)
  }

  Outline { length, items: :made_up(Pattern { before: small, turn, at_turn, after: small }) }
}

// Starts with every item as near 0 as it may be, and raises them from the last one back.
fn smallest_reaching(bound: Int, limits: Limits) -> Outline {
  (small, large) = (nearest_zero(limits), limits.highest())
  needed = if bound > 0 { (bound - 1) / large + 1 } else { 0 }
  length = max(limits.shortest(), needed)
  missing = i128(bound) - i128(length) * small
  if missing <= 0 { return repeated(small, length) }

  raise = i128(large) - small
  turn = length - 1 - Int((missing - 1) / raise)
  at_turn = small + 1 + Int((missing - 1) % raise)
  Outline { length, items: :made_up(Pattern { before: small, turn, at_turn, after: large }) }
}

fn fewest_submitted(property: Property, limits: Limits, submitted: [Int]) -> Outline {
  if property is :sum_under_bound(limit) { return largest_reaching(limit.bound, limits, submitted) }

  // The other properties fail at a pair of neighbors. The earliest stretch with one ends at the
  // first pair, unless that's too near the start.
  length = length_with_pair(limits)
  for end in 2..=submitted.size {
    if not property.holds_for(submitted[end - 2..end]) {
      return Outline { length, items: :stretch(max(end - length, 0)) }
    }
  }

  panic("the submitted vector fails")
}

fn largest_reaching(bound: Int, limits: Limits, submitted: [Int]) -> Outline {
  if bound <= 0 and limits.shortest() == 0 { return Outline { length: 0, items: :stretch(0) } }
  var sum: i128 = 0
  for at, item in submitted.sorted().reversed() {
    sum += item
    if sum >= bound and at + 1 >= limits.shortest() {
      return Outline { length: at + 1, items: :largest(item) }
    }
  }

  panic("the submitted vector fails")
}
