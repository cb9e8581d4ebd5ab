// Why a search ends at the smallest failing vector of all, and not just one that its moves can't
// improve. For any other failing vector, some move helps, and a round tries that move.
//
// This holds for today's catalog. A new property needs its cases here, or to be left out of the
// first lemma. proofs/solving.stet has the reasons for a search with limits.
part of search

pub proof fn nothing_smaller_fails(
  property: Property,
  vector: List<Int>,
  limits: Limits?,
  other: List<Int>,
) {
  require if limits is some(given) { given.only_submitted != true and keeps(other, given) }
  claim if Search.start(property, vector, limits) returns some(start)
      and run_to_end(start) returns end {
    not (breaks(other, property) and is_smaller(other, end.smallest_so_far(vector)))
  }

  if Search.start(property, vector, limits) returns some(start) and run_to_end(start) returns end {
    run_is_true_to_its_case(start, run_to_end.given(start).passes())
    if not uses_solver(start) {
      stays_on_track(start, run_to_end.given(start).passes())
      prove is_smallest(end.vector, property)
    }
  }
}

spec fn is_smallest(vector: [Int], property: Property) -> Bool {
  match property {
    :sorted_after_insertion(_) => vector.size == 2 and vector[0] == 0 and vector[1] == -1
    :sum_under_bound(limit) =>
      vector.size == 0 or (vector.size == 1 and vector[0] == limit.bound > 0)
    :no_equal_neighbors => vector.size == 2 and vector[0] == 0 and vector[1] == 0
  }
}

// A move after which a failing vector still fails, unless it's the smallest.
spec fn helpful_move(vector: List<Int>, property: Property) -> Move {
  opaque

  if property is :sum_under_bound(limit) {
    if vector.find_where(item => item <= 0) is some(at) { return :drop(at, 1) }
    if vector.size < 2 or vector.sum() > limit.bound { return :lower(0, 1) }
    return :merge(0, vector.size)
  }

  // The other properties fail at a pair of neighbors.
  if vector.size != 2 {
    is_pair_first = vector.size > 2 and breaks(vector[..2], property)
    return :drop(if is_pair_first { vector.size - 1 } else { 0 }, 1)
  }

  if vector[0] == 0 { return :lower(1, 1) }
  if vector[0] > 0 and vector[1] < 0 { :lower(0, 1) } else { :shift(0) }
}

proof fn helpful_move_helps(vector: List<Int>, property: Property) {
  require breaks(vector, property) and not is_smallest(vector, property)
  claim is_in_round(helpful_move(vector, property), vector.size)
  claim if helpful_move(vector, property).applied_to(vector) returns moved {
    moved is some(smaller) and breaks(smaller, property)
  }
}

// The kinds of move that `helpful_move` picks, all of which every round tries.
spec fn is_in_round(move: Move, length: Int) -> Bool {
  match move {
    :drop(at, size) => at < length and size == 1
    :merge(at, size) => at == 0 and size == length
    :shift(at) => at == 0
    :lower(at, amount) => at < length and amount == 1
  }
}

// Whether a round that's at `next` has still to try one of those.
spec fn is_to_come(move: Move, next: Move) -> Bool {
  match (move, next) {
    (:drop(at, _), :drop(from, size)) => size > 1 or from <= at
    (:drop(at, _), :merge(from, size)) => size > 1 or from < at
    (:merge(_, whole), :drop(from, size) | :merge(from, size)) => from == 0 and size == whole
    (:shift(_) | :lower(_, _), :drop(_, _) | :merge(_, _)) => true
    (:shift(_), :shift(from)) => from == 0
    (:lower(at, _), :shift(from) | :lower(from, _)) => from <= at
    else => false
  }
}

spec fn is_on_track(search: Search) -> Bool {
  is_smallest(search.vector, search.property)
    or (search.next_move is some(next)
      and (search.has_shrunk_in_round
        or is_to_come(helpful_move(search.vector, search.property), next)))
}

proof fn stays_on_track(start: Search, made: Int) {
  require start.next_move == some(moves.first_move(start.vector.size)) and not uses_solver(start)
  require made >= 0 and run_to_end.given(start).reaches(made)
  claim run_to_end.given(start).after(made).search.limits == start.limits
  claim is_on_track(run_to_end.given(start).after(made).search)

  if made > 0 { stays_on_track(start, made - 1) }
  spec before = run_to_end.given(start).after(max(made - 1, 0)).search
  if not is_smallest(before.vector, before.property) {
    helpful_move_helps(before.vector, before.property)
  }
}
