// Numbers, properties and cases that several files' tests use.
import ./catalog { Insertion, Limit, Property }

pub const lowest = Int.min_value()
pub const highest = Int.max_value()

pub fn sum_under(bound: Int) -> Property { :sum_under_bound(Limit { bound }) }

pub const sum_under_100 = sum_under(100)

// Failing cases of each property, whose sums and gaps don't fit in an Int.
pub const extreme_cases: List<(Property, List<Int>)> = [
  (:sorted_after_insertion(Insertion { value: lowest }), [lowest, 0, highest, lowest, -1]),
  (:sorted_after_insertion(Insertion { value: highest }), [-5, highest, highest - 9]),
  (sum_under(highest), [highest - 1, lowest, highest - 1, highest]),
  (sum_under((1 << 53) + 1), [highest, highest, highest, lowest]),
  (sum_under(lowest), [lowest, lowest, highest, highest]),
  (:no_equal_neighbors, [highest, lowest, lowest, highest, -1]),
]
