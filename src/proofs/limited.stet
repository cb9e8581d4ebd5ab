// Why every step fails and keeps its limits, though an outline can't show that by itself. A search
// with limits is either at its start, or has the solver's result for the vector that it started
// from.
part of search

pub proof fn step_is_true_to_its_case(vector: List<Int>, saved: Search) {
  require saved.comes_from(vector) and vector.size < 1 << 48
  claim breaks(saved.smallest_so_far(vector), saved.property)
  claim if saved.limits is some(limits) { keeps(saved.smallest_so_far(vector), limits) }
  claim saved.smallest_so_far(vector).size == saved.length()
  claim (saved.positions(vector) is not none)
    == (saved.is_done() and saved.limits?.only_submitted == true)

  prove every start: Search {
    if start.is_start_of(vector) and leads_to(start, saved) { is_true_to(saved, vector) }
  } by {
    if start.is_start_of(vector) {
      steps_are_true_to_their_case(start, saved.attempts - start.attempts)
    }
  }
}

// With `only_submitted`, it takes as many of the submitted items to fail as the result has.
pub proof fn nothing_shorter_fails(
  property: Property,
  vector: List<Int>,
  limits: Limits,
  other: List<Int>,
  positions: List<Int>,
) {
  require limits.only_submitted == true
    and is_picked(other, vector, positions)
    and keeps(other, limits)
  claim if Search.start(property, vector, limits) returns some(start)
      and run_to_end(start) returns end {
    not (breaks(other, property) and other.size < end.smallest_so_far(vector).size)
  }

  if Search.start(property, vector, limits) returns some(start) and run_to_end(start) returns _ {
    run_is_true_to_its_case(start, run_to_end.given(start).passes())
  }
}

spec fn is_true_to(search: Search, submitted: List<Int>) -> Bool {
  if not uses_solver(search) { return search.outline is none }
  if search.is_done() { is_solved(search, submitted) } else { search.vector == submitted }
}

proof fn steps_are_true_to_their_case(start: Search, made: Int) {
  require not start.is_done()
  claim if step_after(start, made) is some(step) { is_true_to(step, start.vector) }

  if made > 0 { steps_are_true_to_their_case(start, made - 1) }
}

proof fn run_is_true_to_its_case(start: Search, made: Int) {
  require not start.is_done() and made >= 0 and run_to_end.given(start).reaches(made)
  claim is_true_to(run_to_end.given(start).after(made).search, start.vector)

  if made > 0 { run_is_true_to_its_case(start, made - 1) }
}
