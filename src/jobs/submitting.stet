// Checks a case, and saves it as a job.
part of jobs

data Case is Json { property: Property, vector: Vector, limits: Limits?, label: Label = "" }

// A case that fails its property and keeps its limits. It's carried into the change that saves it,
// whose proof knows only this claim.
type FailingCase { label: Label, vector: Vector, start: Search }
  claim @start.is_start_of(@vector) and @start.comes_from(@vector)

fn Case.if_failing(self) -> FailingCase? {
  claim (result is not none)
    == (catalog.breaks(@vector, @property)
      and if @limits is some(limits) { keeps(@vector, limits) })
  claim if result is some(failing) {
    failing.vector == @vector
      and failing.start.property == @property
      and failing.start.limits == @limits
  }

  start = try Search.start(@property, @vector, @limits)
  FailingCase { label: @label, vector: @vector, start }
}

fn FailingCase.as_job(self, now: Moment) -> Job {
  Job { label: @label, submitted: @vector, submitted_at: now, search: @start, waiting_since: now }
}

// Says why a case isn't a FailingCase.
fn Case.refusal(self) -> error.Error {
  breach = @limits?.first_breach(@vector)
    else return error.new(422, "the property holds for that vector", code: "does_not_fail")
  message: error.Sentence = match breach {
    :too_short => "the vector is too short for min_length"
    :out_of_range(position) => "the item at position {position} is out of range"
  }

  error.new(422, message, code: "outside_limits")
}

// An older build remembered the whole JobView, which reads as one of these too.
data Receipt is Json { id: Text, submitted_at: Moment }

fn submit(caller: SignedIn<Text>, request: Request, team: Str, case: Case) -> Response {
  // This comes before the change, so that other writers needn't wait for it.
  failing = case.if_failing() else return refuse(caller, request, team, case)
  workers.wait_for_memory(case.vector.size)
  may_use_reserve = room.may_use_reserve()
  saved = repeats.write(request, caller, (state, tx) => {
    access.permit_member_or_key(state, tx, caller, team)
    job = failing.as_job(tx.now)
    prove job.search.comes_from(job.submitted)
    id = tx.new_id()
    state.add_job(team, id, job)
    check_room(state, team)
    if may_use_reserve { tx.allow_when_full() }
    Created(Receipt { id, submitted_at: tx.now }).respond()
  })

  workers.note_job(team)
  repeats.created_from(saved, (receipt: Receipt) => {
    view(receipt.id, failing.as_job(receipt.submitted_at))
  })
}

// This saves nothing. It's a write all the same, so that a bad or reused idempotency-key and an
// outsider are refused first, as they are for any other case.
fn refuse(caller: SignedIn<Text>, request: Request, team: Str, case: Case) -> Response {
  repeats.write(request, caller, (state, tx) => {
    access.permit_member_or_key(state, tx, caller, team)
    fail case.refusal()
  })
}

// `state` includes the team's new job.
fn check_room(state: State, team: Str) {
  if not state.lacks_room_for(team) { return }
  fail error.with_client_message(
    error.new(507, "the shared limit is reached", code: "service_full"),
    "The service is full, so a team can keep only its allowance of 100 jobs, with 100,000 items in all. Delete some jobs.",
  )
}
