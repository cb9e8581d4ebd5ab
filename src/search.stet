// The search for the smallest failing vector. It tries one move at a time, in rounds, and keeps
// each one after which the vector still fails. It ends after a round in which it kept none.
// If its limits rule anything out, it makes only one attempt, which goes straight to the result.
//
// A Search holds all that decides what happens next, and nothing here uses a clock or a random
// number. That's what lets a saved one go on exactly as it would have.
part proofs/ending, proofs/limited, proofs/resuming, proofs/saving, proofs/smallest, proofs/terms

import server/store
import ./catalog { Property, breaks }
import ./limits { Limits, keeps }
import ./moves { Move }
import ./order { is_smaller }
import ./outlines { Outline, is_picked }
import ./solver { is_result }

pub type Search {
  pub readonly property: Property,
  pub readonly limits: Limits? = none,

  // The smallest failing vector so far is in just one of these, so read it with `smallest_so_far`.
  // The solver's result may be too long to keep, so it's an outline, and `vector` is then empty.
  vector: List<Int>,
  outline: Outline? = none,

  pub readonly attempts: Size = 0,  // how many moves have been tried
  pub readonly steps: Size = 0,     // how many of those were kept
  next_move: Move?,                 // none once the search is done
  has_shrunk_in_round: Bool = false,
}
  claim if @outline is none { breaks(@vector, @property) }
  claim if @outline is none and @limits is some(limits) { keeps(@vector, limits) }
  claim if @outline is not none { @next_move is none }

pub Search is store.Row

// Returns none if the vector doesn't fail the property, or doesn't keep the limits.
pub fn Search.start(property: Property, take vector: List<Int>, limits: Limits? = none) -> Search? {
  claim (result is not none)
    == (breaks(old vector, property) and if limits is some(given) { keeps(old vector, given) })
  claim if result is some(search) { search.property == property and search.vector == old vector }
  claim if result is some(search) { search.limits == limits and search.is_start_of(old vector) }

  if limits?.first_breach(vector) is not none or property.holds_for(vector) { return none }
  Search { property, limits, next_move: moves.first_move(vector.size), vector }
}

pub fn Search.is_done(self) -> Bool { @next_move is none }

pub fn Search.is_outlined(self) -> Bool { @outline is not none }

// An outline only means something with the vector that the search started from.
pub fn Search.smallest_so_far(self, submitted: [Int]) -> List<Int> {
  if @outline is some(outline) { outline.vector(submitted) } else { @vector }
}

// The length of `smallest_so_far`, without building it.
pub fn Search.length(self) -> Size { @outline?.length else @vector.size }

pub fn Search.positions(self, submitted: [Int]) -> List<Int>? { @outline?.positions(submitted) }

// Whether this is the step that `start` gives for that vector.
pub fn Search.is_start_of(self, vector: [Int]) -> Bool {
  @vector == vector
    and @attempts == 0
    and @steps == 0
    and @next_move == some(moves.first_move(@vector.size))
    and not @has_shrunk_in_round
}

// Whether more attempts could have led here from `earlier`, as far as can be told without making
// them again.
pub fn Search.could_follow(self, earlier: Search) -> Bool {
  (attempts, steps) = (@attempts - earlier.attempts, @steps - earlier.steps)
  vector = @smallest_so_far(earlier.vector)
  not earlier.is_done()
    and @property == earlier.property
    and @limits == earlier.limits
    and attempts > 0
    and 0 <= steps <= attempts
    and if steps == 0 {
      vector == earlier.vector
    } else {
      order.comes_before(vector, earlier.vector)
    }
}

// Tries the next move. One that's kept is tried again, since it often works twice.
fn Search.attempt(edit self) {
  claim @property == old @property and @limits == old @limits
  claim if old @is_done() {
    self == old self
  } else if @steps == old @steps {
    @smallest_so_far(old @vector) == old @vector
  } else {
    @steps == old @steps + 1 and is_smaller(@smallest_so_far(old @vector), old @vector)
  }

  claim if not uses_solver(self) {
    @outline == old @outline
  } else if not old @is_done() {
    is_solved(self, old @vector)
  }

  move = @next_move else return
  @attempts += 1
  if @limits is some(limits) and limits.rules_out_any() { return @solve(limits) }
  if move.applied_to(@vector) is some(moved) and not @property.holds_for(moved) {
    @vector = moved
    @steps += 1
    @has_shrunk_in_round = true
    return
  }

  @next_move = move.next(@vector.size)
  if @next_move is none and @has_shrunk_in_round {
    @next_move = moves.first_move(@vector.size)
    @has_shrunk_in_round = false
  }
}

// Ends the search, and frees its vector, since its job has the same one as `submitted`.
fn Search.solve(edit self, limits: Limits) {
  proved require @outline is none and @limits == limits

  outline = solver.solve(@property, limits, @vector)
  if outline.vector(@vector) != @vector { @steps += 1 }
  @outline = outline
  @vector = []
  @next_move = none
}

// The uninterrupted run, which says what a job's result has to be.
pub fn run_to_end(start: Search) -> Search {
  claim terminates
  claim result.is_done() and result.property == start.property and result.limits == start.limits
  claim if start.outline is none and result.smallest_so_far(start.vector) returns end {
    breaks(end, start.property) and (end == start.vector or is_smaller(end, start.vector))
  }

  var search = copy start
  while not search.is_done() {
    invariant if uses_solver(start) {
      search == start or search.is_done()
    } else {
      search.outline == start.outline
    }

    invariant if start.outline is none and search.smallest_so_far(start.vector) returns end {
      breaks(end, start.property) and (end == start.vector or is_smaller(end, start.vector))
    }

    decreases (
      search.vector.size,
      weight(search.vector),
      left_of(search).rounds,
      left_of(search).run_size,
      left_of(search).items,
      left_of(search).at_item,
    )

    spec before = search.vector
    search.attempt()
    prove if search.vector != before {
      search.vector.size < before.size or weight(search.vector) < weight(before)
    } by {
      smaller_weighs_less(search.vector, before)
    }
  }

  search
}

pub type SliceSize = Size where it >= 1

// Makes up to `size` more attempts, and returns the step to save.
pub fn run_slice(start: Search, size: SliceSize) -> Search {
  // Resuming from there ends exactly as going on without a pause would have.
  claim if run_to_end(start) returns whole and run_to_end(result) returns resumed {
    resumed == whole
  }

  // It stays on the uninterrupted run, and the rule on saved jobs accepts it.
  claim if has_safe_counts(start) { has_safe_counts(result) and leads_to(start, result) }
  claim if not start.is_done() { result.could_follow(start) }

  // A slice does all the work that it's allowed, and no more.
  claim start.attempts <= result.attempts <= start.attempts + size
  claim result.is_done() or result.attempts == start.attempts + size

  var search = copy start
  for made in 0..size {
    invariant search == run_to_end.given(start).after(made).search
    invariant search.attempts == start.attempts + made
    invariant search.property == start.property and search.limits == start.limits
    invariant if not uses_solver(start) { search.outline == start.outline }
    invariant if made > 0 and uses_solver(start) { search.is_done() }
    invariant if made > 0 { search.could_follow(start) } else { search == start }
    invariant if has_safe_counts(start) {
      has_safe_counts(search) and step_after(start, made) == some(search)
    }

    if search.is_done() { break }
    search.attempt()
  }

  proof resuming_follows_the_run(start, search.attempts - start.attempts, search)
  search
}

// A slice's work. It's carried into the change that saves it, whose proof knows only these claims.
pub type Progress { pub readonly saved: Search, pub readonly reached: Search }
  claim @reached.could_follow(@saved)
  claim every vector: List<Int> {
    if @saved.comes_from(vector) { @reached.comes_from(vector) }
  }

// Runs a slice. Returns none if the search was already done.
pub fn advance(saved: Search, size: SliceSize) -> Progress? {
  claim (result is none) == saved.is_done()
  claim if result is some(progress) {
    progress.saved == saved and progress.reached == run_slice(saved, size)
  }

  if saved.is_done() { return none }
  reached = run_slice(saved, size)
  prove every vector: List<Int> {
    if saved.comes_from(vector) { reached.comes_from(vector) }
  } by {
    stays_on_its_run(vector, saved, reached)
  }

  Progress { saved, reached }
}
