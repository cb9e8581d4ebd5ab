// The terms in which the claims about a search are stated. Nothing here runs in the server.
part of search

// Whether its limits rule anything out, so that the solver gives its result and no move is tried.
spec fn uses_solver(search: Search) -> Bool {
  search.limits is some(limits) and limits.rules_out_any()
}

// Whether this has the result that its limits call for, when it started from `submitted`.
spec fn is_solved(search: Search, submitted: List<Int>) -> Bool {
  search.limits is some(limits)
    and search.outline is some(outline)
    and submitted.size <= 1 << 48
    and is_result(outline.vector(submitted), search.property, limits, submitted)
    and outline.vector(submitted).size == outline.length
    and (outline.items is :made_up(_)) == (limits.only_submitted != true)
}

// Whether this is a step of the uninterrupted run that starts from that vector.
pub spec fn Search.comes_from(self, vector: List<Int>) -> Bool {
  opaque

  has_safe_counts(self)
    and any start: Search { start.is_start_of(vector) and leads_to(start, self) }
}

// Whether the uninterrupted run from `earlier` goes through `later`.
spec fn leads_to(earlier: Search, later: Search) -> Bool {
  later.attempts >= earlier.attempts
    and step_after(earlier, later.attempts - earlier.attempts) == some(later)
}

// Where the uninterrupted run from `start` is after that many attempts, or none if it ends sooner.
spec fn step_after(start: Search, attempts: Int) -> Search? {
  if attempts <= 0 { return start }
  last = try step_after(start, attempts - 1)
  if last.is_done() { none } else { attempted(last) }
}

// `attempt`, in a form that claims can call. A rule on the store can only use code that's proved to
// return, so this gives none where a count or a list would overflow.
fn attempted(search: Search) -> Search? {
  claim never panics
  claim terminates

  if not has_safe_counts(search) or search.attempts == 1 << 56 { return none }
  var next = copy search
  next.attempt()
  next
}

// Whether its steps and its length are small enough that an attempt can't overflow them. This is
// true of every step of a vector that fits in memory.
fn has_safe_counts(search: Search) -> Bool {
  search.steps <= search.attempts and search.vector.size < 1 << 48
}
