import ./catalog { Insertion }
import ./limits { MinLength }
import ./samples { highest, lowest, sum_under }

const sorted = Property.sorted_after_insertion(Insertion { value: 4 })

fn solved(property: Property, limits: Limits, vector: [Int]) -> List<Int> {
  expect not property.holds_for(vector) and limits.first_breach(vector) is none
  outline = solve(property, limits, vector)
  result = outline.vector(vector)
  expect outline.length == result.size
  result
}

test "a sum is reached with the last items" {
  limits = Limits { min_item: 1, max_item: 40 }
  expect solved(sum_under(100), limits, [30, 25, 40, 12, 33]) == [20, 40, 40]
  expect solved(sum_under(100), Limits { ..limits, min_length: 5 }, [30, 25, 40, 12, 33])
    == [1, 1, 18, 40, 40]
}

test "a pair at fault comes as late as it can" {
  expect solved(sorted, Limits { min_length: 3, min_item: 1, max_item: 9 }, [2, 5, 9, 7, 8])
    == [1, 2, 1]
  expect solved(sorted, Limits { max_item: -3 }, [-4, -8, -5]) == [-3, -4]
  expect solved(:no_equal_neighbors, Limits { min_length: 3, min_item: 5 }, [6, 9, 9, 7])
    == [5, 5, 5]
}

test "extreme limits are like any others" {
  (top, bottom) = (Limits { min_item: highest - 1 }, Limits { max_item: lowest + 1 })
  expect solved(sorted, top, [highest, highest, highest - 1]) == [highest, highest - 1]
  expect solved(sorted, bottom, [lowest + 1, lowest, lowest]) == [lowest + 1, lowest]
  expect solved(sum_under(highest), top, [highest - 1, highest - 1]) == [highest]
  expect solved(sum_under(lowest), Limits { ..bottom, min_length: 1 }, [lowest]) == [lowest + 1]
  expect solved(sum_under(lowest), Limits { ..top, min_length: 2 }, [highest, highest])
    == [highest - 1, highest - 1]
  expect solved(sum_under(highest), Limits { min_length: 3 }, [highest, lowest, highest, highest])
    == [0, 0, highest]
}

// Every vector of up to four items in that range.
fn vectors_within(low: Int, high: Int) -> List<List<Int>> {
  var all: List<List<Int>> = [[]], at = 0
  while all[at].size < 4 {
    for item in low..=high { all.push(all[at] + [item]) }
    at += 1
  }

  all
}

fn small_properties() -> List<Property> {
  [sorted, Property.no_equal_neighbors] + List.filled_by(19, i => sum_under(i - 9))
}

// This says the order another way than order.stet does.
fn rank(vector: [Int]) -> (Int, List<Int>) { (vector.size, vector.map(n => n.abs())) }

test "the result is the one that a search by brute force finds" {
  (low, width, min_length) = (each(-3..=2), each(0..=3), each(0..=4))
  limits = Limits { min_length, min_item: low, max_item: low + width }
  allowed = vectors_within(low, low + width).filter(vector => vector.size >= min_length)
  for property in small_properties() {
    failing = allowed.filter(vector => not property.holds_for(vector))
    smallest = failing.min_by(vector => rank(vector)) else continue
    for vector in failing { expect solved(property, limits, vector) == smallest }
  }
}

// The result with `only_submitted`, and its positions.
fn picked(property: Property, min_length: MinLength, vector: [Int]) -> (List<Int>, List<Int>) {
  limits = Limits { min_length, only_submitted: true }
  positions = solve(property, limits, vector).positions(vector) else panic("they were submitted")
  (solved(property, limits, vector), positions)
}

test "a stretch shows a fault that was really there" {
  expect picked(:no_equal_neighbors, 0, [3, 1, 3, 8, 8, 2, 2]) == ([8, 8], [3, 4])
  expect picked(:no_equal_neighbors, 3, [3, 1, 3, 8, 8, 2, 2]) == ([3, 8, 8], [2, 3, 4])
  expect picked(sorted, 0, [2, 5, 9, 7, 8, 1]) == ([9, 7], [2, 3])
}

test "a sum keeps its largest items, and the earliest of equal ones" {
  expect picked(sum_under(100), 0, [60, 60, 3, 100]) == ([100], [3])
  expect picked(sum_under(100), 0, [45, 60, -7, 45, 3]) == ([45, 60], [0, 1])
  expect picked(sum_under(100), 4, [45, 60, -7, 45, 3]) == ([45, 60, 45, 3], [0, 1, 3, 4])
  expect picked(sum_under(100), 0, [30, 25, 40, 12, 33]) == ([30, 40, 33], [0, 2, 4])
  expect picked(sum_under(0), 0, [5, -2]) == ([], [])
  expect picked(sum_under(lowest), 3, [lowest, highest, lowest, highest])
    == ([lowest, highest, highest], [0, 1, 3])
}

// Every increasing list of positions in a vector of that length.
fn all_picks(length: Size) -> List<List<Int>> {
  var picks: List<List<Int>> = [[]]
  for at in 0..length { picks += picks.map(pick => pick + [at]) }
  picks
}

fn items_of(pick: [Int], vector: [Int]) -> List<Int> { pick.map(at => vector[at]) }

// The positions that `only_submitted` should give, found by trying every way to remove items. As
// few are kept as can fail: the largest for a sum, earliest first, and otherwise the earliest
// stretch.
fn picked_by_brute_force(property: Property, min_length: Int, vector: [Int]) -> List<Int>? {
  failing = all_picks(vector.size).filter(pick => {
    pick.size >= min_length and not property.holds_for(items_of(pick, vector))
  })

  fewest = try failing.map(pick => pick.size).min()
  shortest = failing.filter(pick => pick.size == fewest)
  if property is :sum_under_bound(_) {
    return shortest.min_by(pick => (-catalog.exact_sum(items_of(pick, vector)), pick[..]))
  }

  shortest.filter(pick => pick[fewest - 1] - pick[0] == fewest - 1).min_by(pick => pick[0])
}

fn expect_picked_by_the_rule(property: Property, min_length: MinLength, vector: [Int]) {
  if property.holds_for(vector) or vector.size < min_length { return }
  pick = picked_by_brute_force(property, min_length, vector) else panic("the whole vector fails")
  expect picked(property, min_length, vector) == (items_of(pick, vector), pick)
}

test "the submitted items that are kept are those that a search by brute force finds" {
  (property, min_length) = (each(small_properties()), each(0..=4))
  for vector in vectors_within(-2, 2) { expect_picked_by_the_rule(property, min_length, vector) }
}

type Few = Int where 0 <= it <= 9
type ShortVector = List<Int> where it.size <= 9

test "they are too in longer vectors of any numbers" (
  property: Property,
  min_length: Few,
  vector: ShortVector,
) {
  expect_picked_by_the_rule(property, min_length, vector)
}
