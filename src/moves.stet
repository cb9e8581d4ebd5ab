// The ways to make a vector smaller, and the order in which a round of the search tries them.
// Nothing here knows about properties.
//
// A saved job holds its next move, so a change to these changes the steps of jobs under way.
import ./catalog { exact_sum }
import ./order { is_smaller, is_smaller_at }

type Count = Size where it >= 1
type Amount = Int where it >= 1

// A run is `size` items from `at`, or as many of them as there are.
pub type Move =
  | drop(at: Size, size: Count)      // Removes a run.
  | merge(at: Size, size: Count)     // Replaces a run with its sum.
  | shift(at: Size)                  // Subtracts an item from itself and from the next.
  | lower(at: Size, amount: Amount)  // Brings an item closer to 0.

// Halving from here finds any Int by binary search.
const largest_amount = 1 << 62

// A round goes through ever shorter runs, starting with the whole vector, and then through the
// items. So a long vector loses most of its length in the first few moves.
pub fn first_move(length: Size) -> Move { :drop(0, max(length, 1)) }

// Returns none at the end of the round. `length` is the vector's length now.
pub fn Move.next(self, length: Size) -> Move? {
  match self {
    :drop(at, size) => :merge(at, size)
    :merge(at, size) if at + size < length => :drop(at + size, size)
    :merge(_, size) if size > 1 => :drop(0, size / 2)
    :merge(_, _) => :shift(0)
    :shift(at) => :lower(at, largest_amount)
    :lower(at, amount) if amount > 1 => :lower(at, amount / 2)
    :lower(at, _) if at + 1 < length => :shift(at + 1)
    :lower(_, _) => none
  }
}

// Returns none if the move has nothing to do there, or would need a number that's not an Int.
pub fn Move.applied_to(self, vector: [Int]) -> List<Int>? {
  claim if result is some(moved) { is_smaller(moved, vector) }

  match self {
    :drop(at, size) => dropped(vector, at, min(at + size, vector.size))
    :merge(at, size) => merged(vector, at, min(at + size, vector.size))
    :shift(at) => shifted(vector, at)
    :lower(at, amount) => lowered(vector, at, amount)
  }
}

fn dropped(vector: [Int], from: Size, to: Size) -> List<Int>? {
  require to <= vector.size

  if from < to { vector[..from] + vector[to..] } else { none }
}

fn merged(vector: [Int], from: Size, to: Size) -> List<Int>? {
  require to <= vector.size

  if to - from < 2 { return none }
  sum = try Int.of(exact_sum(vector[from..to]))
  vector[..from] + [sum] + vector[to..]
}

// This keeps the gap between two neighbors, which lowering one at a time would change.
fn shifted(vector: [Int], at: Size) -> List<Int>? {
  if at + 1 >= vector.size or vector[at] == 0 { return none }
  var moved = copy vector
  moved[at + 1] = try vector[at + 1].checked_sub(vector[at])
  moved[at] = 0
  moved
}

fn lowered(vector: [Int], at: Size, amount: Amount) -> List<Int>? {
  item = try vector.get(at)
  if -amount < item < amount { return none }
  var moved = copy vector
  moved[at] = if item > 0 { item - amount } else { item + amount }
  moved
}
