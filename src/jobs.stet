// The routes that submit cases and fetch their results.
part proofs/privacy

import error
import json { Json }
import system
import server/api_keys
import server/http { Created, Reply, Request, Response, SignedIn }
import server/members { Members }
import server/private_rows { Private }
import server/verbs { Verbs }
import ./access
import ./catalog { Property }
import ./limits { Limits, keeps }
import ./outlines { is_picked }
import ./repeats
import ./room
import ./search { Search, ends_as_its_run_does, run_to_end, step_is_true_to_its_case }
import ./state { database, Job, Label, State, Vector }
import ./waiting
import ./workers

pub fn add_routes(edit router: http.Router<Text>) {
  // These are the only routes that take a team's key. "_" stands for a member's session.
  router.with(http.Options { caller_kinds: ["_", "team_key"] }, group => {
    group.read("GET /teams/:team/jobs", list)
    group.read("GET /teams/:team/jobs/:id/vectors", show_vectors)
    group.write("DELETE /teams/:team/jobs/:id", delete)

    // With a time limit of its own, a request that waits takes none of the short requests' slots.
    group.with(http.Options { time_limit: 30s }, long => {
      long.read("GET /teams/:team/jobs/:id", show)
    })

    // This has room for the longest vector of the longest numbers, even with one on each line.
    group.with(http.Options { max_body: 4 << 20 }, large => {
      large.write("POST /teams/:team/jobs", submit)
    })
  })
}

type Status = shrinking | done

// This leaves out the long vectors, since scripts poll it.
data JobView {
  id: Text,
  label: Text,
  property: Property,
  limits: Limits?,
  submitted_at: Moment,
  submitted_length: Int,
  status: Status,
  steps: Int,
  attempts: Int,
  result: List<Int>?,
  positions: List<Int>?,
}

JobView is Json { writes_null = true }

fn view(id: Str, job: Job) -> JobView {
  // A vector that may still shrink is never given as the result.
  claim if result.result is some(vector) {
    job.search.is_done()
      and vector == job.search.smallest_so_far(job.submitted)
      and if job.search.outline is none { catalog.breaks(vector, result.property) }
  }

  claim result.label == job.label and result.submitted_at == job.submitted_at
  claim result.property == job.search.property and result.limits == job.search.limits
  claim (result.status is :done) == (result.result is not none)
  claim (result.status is :done) == job.search.is_done()

  // State.rules proves that every saved job comes from the vector that was submitted.
  claim if job.search.comes_from(job.submitted)
      and result.result is some(vector)
      and Search.start(result.property, job.submitted, result.limits) returns some(start)
      and run_to_end(start) returns whole {
    vector == whole.smallest_so_far(job.submitted)
      and result.positions == whole.positions(job.submitted)
      and result.steps == whole.steps
      and result.attempts == whole.attempts
  }

  claim if job.search.comes_from(job.submitted) and result.result is some(vector) {
    catalog.breaks(vector, result.property)
      and if result.limits is some(limits) { keeps(vector, limits) }
  }

  claim if job.search.comes_from(job.submitted) {
    (result.positions is not none)
      == (result.status is :done and result.limits?.only_submitted == true)
  }

  claim if result.positions is some(positions) {
    result.result is some(vector) and is_picked(vector, job.submitted, positions)
  }

  search = job.search
  proof if search.comes_from(job.submitted) { step_is_true_to_its_case(job.submitted, search) }
  proof if search.comes_from(job.submitted) and search.is_done() {
    ends_as_its_run_does(job.submitted, search)
  }

  JobView {
    id,
    label: job.label,
    property: search.property,
    limits: search.limits,
    submitted_at: job.submitted_at,
    submitted_length: job.submitted.size,
    status: if search.is_done() { :done } else { :shrinking },
    steps: search.steps,
    attempts: search.attempts,
    result: if search.is_done() { some(search.smallest_so_far(job.submitted)) } else { none },
    positions: search.positions(job.submitted),
  }
}

data Case is Json { property: Property, vector: Vector, limits: Limits?, label: Label = "" }

// A case that fails its property and keeps its limits. It's carried into the change that saves it,
// whose proof knows only this claim.
type FailingCase { label: Label, vector: Vector, start: Search }
  claim @start.is_start_of(@vector) and @start.comes_from(@vector)

fn Case.if_failing(self) -> FailingCase? {
  claim (result is not none)
    == (catalog.breaks(@vector, @property)
      and if @limits is some(limits) { keeps(@vector, limits) })
  claim if result is some(failing) {
    failing.vector == @vector
      and failing.start.property == @property
      and failing.start.limits == @limits
  }

  start = try Search.start(@property, @vector, @limits)
  FailingCase { label: @label, vector: @vector, start }
}

fn FailingCase.as_job(self, now: Moment) -> Job {
  Job { label: @label, submitted: @vector, submitted_at: now, search: @start, waiting_since: now }
}

// Says why a case isn't a FailingCase.
fn Case.refusal(self) -> error.Error {
  breach = @limits?.first_breach(@vector)
    else return error.new(422, "the property holds for that vector", code: "does_not_fail")
  message: error.Sentence = match breach {
    :too_short => "the vector is too short for min_length"
    :out_of_range(position) => "the item at position {position} is out of range"
  }

  error.new(422, message, code: "outside_limits")
}

// An older build remembered the whole JobView, which reads as one of these too.
data Receipt is Json { id: Text, submitted_at: Moment }

fn submit(caller: SignedIn<Text>, request: Request, team: Str, case: Case) -> Response {
  checked = case.if_failing()  // Other writers needn't wait for this.
  if checked is not none { workers.wait_for_memory(case.vector.size) }
  may_use_reserve = room.may_use_reserve()
  saved = repeats.write(request, caller, (state, tx) => {
    access.permit_member_or_key(state, tx, caller, team)
    failing = checked else fail case.refusal()
    job = failing.as_job(tx.now)
    prove job.search.comes_from(job.submitted)
    id = tx.new_id()
    state.add_job(team, id, job)
    check_room(state, team)
    if may_use_reserve { tx.allow_when_full() }
    Created(Receipt { id, submitted_at: tx.now }).respond()
  })

  workers.note_job(team)
  repeats.created_from(saved, (receipt: Receipt) => {
    failing = checked else panic("only a failing case is saved")
    view(receipt.id, failing.as_job(receipt.submitted_at))
  })
}

// `state` includes the team's new job.
fn check_room(state: State, team: Str) {
  if not state.lacks_room_for(team) { return }
  fail error.with_client_message(
    error.new(507, "the shared limit is reached", code: "service_full"),
    "The service is full, so a team can keep only its allowance of 100 jobs, with 100,000 items in all. Delete some jobs.",
  )
}

const max_items_per_page = 100_000

type PageSize = Int where 1 <= it <= 200
data Wanted is http.Query { from: Text = "", limit: PageSize = 50 }

data JobPage { jobs: List<JobView>, next: Text? }
JobPage is Json { writes_null = true }

// Each read only passes its inputs to a function that proofs/privacy.stet covers, so put any new
// logic there.
fn list(caller: SignedIn<Text>, request: Request, team: Str, wanted: Wanted) -> JobPage {
  accounts = database.members()
  database.read(request, state => job_page(state, accounts, caller, team, wanted))
}

fn job_page(
  state: State,
  accounts: Members,
  caller: SignedIn<Text>,
  team: Str,
  wanted: Wanted,
) -> JobPage {
  claim if succeeds {
    every shown in result.jobs {
      state.job(team, shown.id) is some(job) and shown == view(shown.id, job)
    }
  }

  viewer = access.as_member_or_key(state, accounts, caller, team)
  lengths = state.jobs.all().under(team).reversed().page(wanted.from, wanted.limit, (_, stored) => {
    search = viewer.open(stored).search
    some(if search.is_done() { search.length() } else { 0 })
  })

  // The store's own limit on a page's bytes would end some pages sooner.
  count = count_that_fit(lengths.items)
  newest_first = state.jobs.all().under(team).reversed()
  page = newest_first.page(wanted.from, count, max_bytes: system.no_limit, ((_, id), stored) => {
    some(view(id, viewer.open(stored)))
  })

  JobPage { jobs: page.items, next: page.next }
}

// How many of the jobs whose results have these lengths go on the page.
fn count_that_fit(lengths: [Size]) -> Size {
  claim result <= lengths.size and lengths[..result].sum() <= max_items_per_page
  claim result == lengths.size or lengths[..result + 1].sum() > max_items_per_page

  var room: Size = max_items_per_page
  for count, length in lengths {
    if length > room { return count }
    room -= length
  }

  lengths.size
}

type WaitSeconds = Int where 0 <= it <= 20
data Patience is http.Query { wait: WaitSeconds = 0 }

fn show(caller: SignedIn<Text>, request: Request, team: Str, id: Str, asked: Patience) -> JobView {
  if asked.wait > 0 {
    waiting.hold_while(team, Duration.from_seconds(asked.wait), () => {
      is_shrinking(database.state(), database.members(), caller, team, id)
    })
  }

  accounts = database.members()
  job = database.read(request, state => one_job(state, accounts, caller, team, id))
  if asked.wait > 0 { access.check_session(accounts, caller) }
  job
}

fn is_shrinking(
  state: State,
  accounts: Members,
  caller: SignedIn<Text>,
  team: Str,
  id: Str,
) -> Bool {
  claim if succeeds {
    state.job(team, id) is some(job) and result == not job.search.is_done()
  }

  viewer = access.as_member_or_key(state, accounts, caller, team)
  error.found(state.jobs.read((team, id), stored => not viewer.open(stored).search.is_done()))
}

fn one_job(state: State, accounts: Members, caller: SignedIn<Text>, team: Str, id: Str) -> JobView {
  claim if succeeds { state.job(team, id) is some(job) and result == view(id, job) }

  viewer = access.as_member_or_key(state, accounts, caller, team)
  error.found(state.jobs.read((team, id), stored => view(id, viewer.open(stored))))
}

data Vectors is Json { submitted: List<Int>, smallest_so_far: List<Int> }

fn show_vectors(caller: SignedIn<Text>, request: Request, team: Str, id: Str) -> Vectors {
  accounts = database.members()
  database.read(request, state => vectors_of(state, accounts, caller, team, id))
}

fn vectors_of(
  state: State,
  accounts: Members,
  caller: SignedIn<Text>,
  team: Str,
  id: Str,
) -> Vectors {
  claim if succeeds {
    state.job(team, id) is some(job)
      and result.submitted == job.submitted
      and result.smallest_so_far == job.search.smallest_so_far(job.submitted)
  }

  viewer = access.as_member_or_key(state, accounts, caller, team)
  stored = error.found(state.jobs.get((team, id)))
  job = viewer.open(stored)
  Vectors { submitted: job.submitted, smallest_so_far: job.search.smallest_so_far(job.submitted) }
}

fn delete(caller: SignedIn<Text>, request: Request, team: Str, id: Str) -> Response {
  repeats.write(request, caller, (state, tx) => {
    access.permit_member_or_key(state, tx, caller, team)
    if not state.jobs.has((team, id)) { fail error.not_found() }
    state.remove_job(team, id)
    http.empty(204)
  })
}
