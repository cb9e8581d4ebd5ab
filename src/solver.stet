// Works out the result of a case that has limits. The moves in moves.stet would take far too many
// attempts over a long result, so this goes straight to it, by what it knows of each property.
import ./catalog { Property, breaks }
import ./limits { Limits, keeps }
import ./outlines { Length, Outline, Pattern }

// The smallest vector that fails the property and keeps the limits, as `submitted` does.
pub fn solve(property: Property, limits: Limits, submitted: [Int]) -> Outline {
  proved require breaks(submitted, property) and keeps(submitted, limits)

  // It takes two items to be equal, or out of order.
  with_pair = max(limits.shortest(), 2)
  match property {
    :sorted_after_insertion(_) => smallest_unsorted(limits, with_pair)
    :sum_under_bound(limit) => smallest_reaching(limit.bound, limits)
    :no_equal_neighbors => repeated(nearest_zero(limits), with_pair)
  }
}

fn nearest_zero(limits: Limits) -> Int { min(max(0, limits.lowest()), limits.highest()) }

fn repeated(item: Int, length: Length) -> Outline {
  Outline { length, items: :made_up(Pattern { before: item, turn: 0, at_turn: item, after: item }) }
}

// The last item dips below the others. If the limits don't allow that, the one before it rises.
fn smallest_unsorted(limits: Limits, length: Length) -> Outline {
  small = nearest_zero(limits)
  (turn, at_turn) = if small > limits.lowest() {
    (length - 1, small - 1)
  } else {
    (length - 2, small + 1)
  }

  Outline { length, items: :made_up(Pattern { before: small, turn, at_turn, after: small }) }
}

// Starts with every item as near 0 as it may be, and raises them from the last one back.
fn smallest_reaching(bound: Int, limits: Limits) -> Outline {
  (small, large) = (nearest_zero(limits), limits.highest())
  needed = if bound > 0 { (bound - 1) / large + 1 } else { 0 }
  length = max(limits.shortest(), needed)
  missing = i128(bound) - i128(length) * small
  if missing <= 0 { return repeated(small, length) }

  raise = i128(large) - small
  turn = length - 1 - Int((missing - 1) / raise)
  at_turn = small + 1 + Int((missing - 1) % raise)
  Outline { length, items: :made_up(Pattern { before: small, turn, at_turn, after: large }) }
}
