// Why a search that's resumed ends as the uninterrupted run does.
part of search

proof fn resuming_follows_the_run(start: Search, made: Int, saved: Search) {
  require saved == run_to_end.given(start).after(made).search
  claim if run_to_end(start) returns whole and run_to_end(saved) returns resumed {
    resumed == whole
  }

  if run_to_end(start) returns _ and run_to_end(saved) returns _ {
    spec left = run_to_end.given(start).passes() - made
    spec passes = run_to_end.given(saved).passes()
    same_steps(start, made, saved, left)

    // The resumed run can't stop sooner or later, since both stop at the first step that's done.
    if passes < left {
      reaches_earlier(start, made + passes + 1, made + left)
      same_steps(start, made, saved, passes)
    }

    if passes > left { reaches_earlier(saved, left + 1, passes) }
    prove passes >= left
    prove run_to_end.given(saved).after(left).search.is_done()
    prove not run_to_end.given(saved).reaches(left + 1)
    prove passes == left
    prove run_to_end(start) == run_to_end.given(start).after(made + left).search
    prove run_to_end(saved) == run_to_end.given(saved).after(left).search
  }
}

// The resumed run goes through the same steps as the one that it was saved from.
proof fn same_steps(start: Search, made: Int, saved: Search, more: Int) {
  require saved == run_to_end.given(start).after(made).search
  require more >= 0 and run_to_end.given(start).reaches(made + more)
  claim run_to_end.given(saved).after(more).search
    == run_to_end.given(start).after(made + more).search

  if more > 0 { same_steps(start, made, saved, more - 1) }
}

proof fn reaches_earlier(start: Search, earlier: Int, later: Int) {
  require 0 <= earlier <= later and run_to_end.given(start).reaches(later)
  claim run_to_end.given(start).reaches(earlier)

  if earlier < later { reaches_earlier(start, earlier, later - 1) }
}
