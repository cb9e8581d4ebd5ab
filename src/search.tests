import ./catalog { Insertion }
import ./samples { extreme_cases, highest, lowest, sum_under }

const sorted = Property.sorted_after_insertion(Insertion { value: 3 })

fn shrunk(property: Property, take vector: List<Int>) -> Search {
  run_to_end(Search.start(property, vector) else panic("the test's vector fails"))
}

expect Search.start(sorted, [1, 2]) is none
expect shrunk(sorted, [1, 5, 90, 70, 200]).vector == [0, -1]
expect shrunk(sum_under(100), [60, -7, 60, 3]).vector == [100]
expect shrunk(sum_under(-5), [1, 2]).vector == []
expect shrunk(:no_equal_neighbors, [4, 9, -77, -77, 9]).vector == [0, 0]

test "extreme numbers shrink like any others" {
  expect shrunk(sorted, [highest, lowest]).vector == [0, -1]
  expect shrunk(sum_under(highest), [highest - 1, lowest, highest - 1, highest]).vector == [highest]
  expect shrunk(:no_equal_neighbors, [lowest, lowest]).vector == [0, 0]
}

test "a vector that can't shrink is returned unchanged" {
  cases: List<(Property, List<Int>)> = [
    (sorted, [0, -1]),
    (sum_under(7), [7]),
    (sum_under(0), []),
    (:no_equal_neighbors, [0, 0]),
  ]
  for (property, vector) in cases {
    search = shrunk(property, vector)
    expect search.vector == vector and search.steps == 0
  }
}

test "a long vector takes few attempts, even if every item is needed" {
  expect shrunk(sum_under(10_000), List.filled(10_000, 1)).attempts < 1_000
  expect shrunk(sorted, List.filled_by(10_000, i => if i == 5_000 { 0 } else { i })).attempts
    < 1_000
}

// This says the order another way than order.stet does.
fn rank(vector: [Int]) -> (Int, List<i128>) { (vector.size, vector.map(n => i128(n).abs())) }

test "each step makes the vector smaller, and it still fails" (
  property: Property,
  vector: List<Int>,
) {
  var search = Search.start(property, vector) else return
  while not search.is_done() {
    before = copy search
    search.attempt()
    if search.steps == before.steps {
      expect search.vector == before.vector
    } else {
      expect rank(search.vector) < rank(before.vector) and not property.holds_for(search.vector)
    }
  }
}

// Every vector of up to three items from -2 to 2.
fn small_vectors() -> List<List<Int>> {
  var all: List<List<Int>> = [[]]
  for at in 0..(1 + 5 + 25) {
    for item in -2..=2 { all.push(all[at] + [item]) }
  }

  all
}

test "the result is the one that a search by brute force finds" {
  property = each(sorted, sum_under(-1), sum_under(2), Property.no_equal_neighbors)
  failing = small_vectors().filter(vector => not property.holds_for(vector))
  smallest = failing.min_by(vector => rank(vector)) else panic("some vector fails")
  for vector in failing { expect shrunk(property, vector).vector == smallest }
}

test "slices of any sizes end as the uninterrupted run does" (
  property: Property,
  vector: List<Int>,
  sizes: List<u8>,
) {
  start = Search.start(property, vector) else return
  var saved = copy start
  for size in sizes { saved = run_slice(saved, Int(size) + 1) }
  expect run_to_end(saved) == run_to_end(start)
}

test "a search can be resumed from each of its steps" {
  start = Search.start(sum_under(100), [60, -7, 60, 3]) else panic("the vector fails")
  whole = run_to_end(start)
  var saved = copy start
  for _ in 0..whole.attempts {
    expect not saved.is_done() and run_to_end(saved) == whole
    saved = run_slice(saved, 1)
  }

  expect saved == whole and run_slice(saved, 1) == whole
}

test "a search's start differs from each other step that has its vector" {
  start = Search.start(:no_equal_neighbors, [7, 7]) else panic("the vector fails")
  expect start.is_start_of([7, 7]) and not start.is_start_of([-7, -7])

  other = each(
    Search { ..start, attempts: 1 },
    Search { ..start, steps: 1 },
    Search { ..start, next_move: none },
    Search { ..start, next_move: :shift(0) },
    Search { ..start, has_shrunk_in_round: true },
  )

  expect not other.is_start_of([7, 7])
}

// A change to the moves or their order would send jobs that are under way down another path.
test "the search takes the steps that it took when jobs were saved" {
  expect extreme_cases.map(((property, vector)) => {
    end = shrunk(property, vector)
    (end.steps, end.attempts)
  }) == [(128, 400), (3, 271), (2, 138), (63, 201), (1, 137), (4, 276)]
}

fn kind_of(move: Move?) -> Str {
  match (move else return "done") {
    :drop(_, _) => "drop"
    :merge(_, _) => "merge"
    :shift(_) => "shift"
    :lower(_, _) => "lower"
  }
}

test "the extreme cases go through each kind of step, for each property" {
  var kinds = Set<(Int, Text, Bool)>()
  for (property, vector) in extreme_cases {
    number = match property {
      :sorted_after_insertion(_) => 0
      :sum_under_bound(_) => 1
      :no_equal_neighbors => 2
    }

    var search = Search.start(property, vector) else panic("the test's vector fails")
    while not search.is_done() {
      search.attempt()
      kinds.add((number, kind_of(search.next_move), search.has_shrunk_in_round))
    }
  }

  // Each of the four moves comes before and after a round's first step, and then there's the end.
  expect kinds.size == 3 * (4 * 2 + 1)
}

expect Search.start(sorted, [2, 1], Limits { max_item: 1 }) is none

test "limits that rule nothing out leave the search as it is without any" {
  (property, vector) = each(extreme_cases)
  limits = each(
    Limits {},
    Limits { min_length: 0, min_item: lowest, max_item: highest, only_submitted: false },
  )

  start = Search.start(property, vector, limits) else panic("the test's vector fails")
  expect run_to_end(start) == Search { ..shrunk(property, vector), limits }
}

test "any other limit is kept, and its search ends in one attempt without a copy of the vector" {
  (limits, smallest, steps) = each<(Limits, List<Int>, Int)>(
    (Limits { min_length: 1 }, [0, 0], 1),
    (Limits { min_item: 5 }, [5, 5], 1),
    (Limits { max_item: 9 }, [0, 0], 1),
    (Limits { only_submitted: true }, [9, 9], 1),
    (Limits { only_submitted: true, min_length: 3 }, [6, 9, 9], 0),
  )

  start = Search.start(:no_equal_neighbors, [6, 9, 9], limits) else panic("the vector fails")
  expect start.smallest_so_far([6, 9, 9]) == [6, 9, 9] and start.positions([6, 9, 9]) is none
  end = run_to_end(start)
  expect end.smallest_so_far([6, 9, 9]) == smallest and (end.steps, end.attempts) == (steps, 1)
  expect end.vector.is_empty() and end.could_follow(start)
}

// The limits are the tightest that the vector keeps, or are left out.
test "with limits, a result fails, keeps them, and is smaller unless it's unchanged" (
  property: Property,
  vector: List<Int>,
  length: u8,
  has_ends: (Bool, Bool),
  only_submitted: Bool,
) {
  limits = Limits {
    min_length: min(Int(length), vector.size),
    min_item: if has_ends.0 { vector.min() } else { none },
    max_item: if has_ends.1 { vector.max() } else { none },
    only_submitted,
  }

  end = run_to_end(Search.start(property, vector, limits) else return)
  result = end.smallest_so_far(vector)
  expect not property.holds_for(result) and limits.first_breach(result) is none
  expect if end.steps == 0 { result == vector } else { rank(result) < rank(vector) }
  expect end.positions(vector).map(positions => positions.map(at => vector[at]))
    == if only_submitted { some(result) } else { none }
}
