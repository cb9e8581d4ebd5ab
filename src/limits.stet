// The limits that a case may put on its result, so that it's an input its tests could have made.
import json { Json }

pub type MinLength = Int where 0 <= it <= 100_000

// Every field is optional, so that a job can show just what it was given.
pub data Limits {
  min_length: MinLength? = none,
  min_item: Int? = none,
  max_item: Int? = none,
  only_submitted: Bool? = none,
}
  where (min_item else Int.min_value()) <= (max_item else Int.max_value()),
    "min_item can't be above max_item"

pub Limits is Json

pub fn Limits.shortest(self) -> MinLength { @min_length else 0 }
pub fn Limits.lowest(self) -> Int { @min_item else Int.min_value() }
pub fn Limits.highest(self) -> Int { @max_item else Int.max_value() }
pub fn Limits.only_removes(self) -> Bool { @only_submitted else false }

pub fn Limits.rules_out_any(self) -> Bool {
  @shortest() > 0 or @lowest() > Int.min_value() or @highest() < Int.max_value() or @only_removes()
}

// What it means for a vector to keep the limits on its length and its items. The claims about
// results use this, and not the code around it.
pub spec fn keeps(vector: [Int], limits: Limits) -> Bool {
  vector.size >= (limits.min_length else 0) and every item in vector {
    (limits.min_item else Int.min_value()) <= item <= (limits.max_item else Int.max_value())
  }
}

pub type Breach = too_short | out_of_range(position: Size)

pub fn Limits.first_breach(self, vector: [Int]) -> Breach? {
  claim (result is none) == keeps(vector, self)

  if vector.size < @shortest() { return :too_short }
  :out_of_range(try vector.find_where(item => item < @lowest() or item > @highest()))
}
