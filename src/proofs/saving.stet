// Why a search that's saved after each slice stays on the run that started from its first vector.
part of search

proof fn stays_on_its_run(vector: List<Int>, saved: Search, reached: Search) {
  require if has_safe_counts(saved) { has_safe_counts(reached) and leads_to(saved, reached) }
  claim if saved.comes_from(vector) { reached.comes_from(vector) }

  prove every start: Search {
    if has_safe_counts(saved) and leads_to(start, saved) { leads_to(start, reached) }
  } by {
    if has_safe_counts(saved) and leads_to(start, saved) {
      steps_add_up(start, saved.attempts - start.attempts, saved, reached.attempts - saved.attempts)
    }
  }
}

proof fn steps_add_up(start: Search, made: Int, saved: Search, more: Int) {
  require made >= 0 and more >= 0 and step_after(start, made) == some(saved)
  claim step_after(start, made + more) == step_after(saved, more)

  if more > 0 { steps_add_up(start, made, saved, more - 1) }
}

// A finished search is exactly what the uninterrupted run gives, with the same counts.
pub proof fn ends_as_its_run_does(vector: List<Int>, saved: Search) {
  require saved.comes_from(vector) and saved.is_done() and vector.size < 1 << 48
  claim if Search.start(saved.property, vector, saved.limits) returns some(start)
      and run_to_end(start) returns whole {
    saved == whole
  }

  if Search.start(saved.property, vector, saved.limits) returns some(start)
      and run_to_end(start) returns whole {
    prove every first: Search {
      if first.is_start_of(vector) and leads_to(first, saved) { first == start }
    } by {
      keeps_case(first, saved.attempts - first.attempts)
    }

    spec passes = run_to_end.given(start).passes()
    steps_are_the_runs(start, passes)
    if saved.attempts < passes {
      nothing_follows_the_end(start, saved.attempts, saved, passes)
    }

    if passes < saved.attempts {
      nothing_follows_the_end(start, passes, whole, saved.attempts)
    }
  }
}

proof fn keeps_case(start: Search, made: Int) {
  claim if step_after(start, made) is some(step) {
    step.property == start.property and step.limits == start.limits
  }

  if made > 0 { keeps_case(start, made - 1) }
}

proof fn steps_are_the_runs(start: Search, made: Int) {
  require made >= 0 and run_to_end.given(start).reaches(made) and has_safe_counts(start)
  claim has_safe_counts(run_to_end.given(start).after(made).search)
  claim step_after(start, made) == some(run_to_end.given(start).after(made).search)

  if made > 0 { steps_are_the_runs(start, made - 1) }
}

proof fn nothing_follows_the_end(start: Search, made: Int, end: Search, later: Int) {
  require 0 <= made < later and step_after(start, made) == some(end) and end.is_done()
  claim step_after(start, later) is none

  if later > made + 1 { nothing_follows_the_end(start, made, end, later - 1) }
}
