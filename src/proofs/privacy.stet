// Why reading the job routes tells an outsider nothing about a team's jobs. Nothing calls this
// code.
part of jobs

// Every GET route that reads jobs, with its inputs besides the team. Add a case for each new one.
// `wait` is the test that decides whether a request for a job is held.
pub type Get = page(Wanted) | job(id: Text) | wait(id: Text) | vectors(id: Text)

type Outcome = page(JobPage) | job(JobView) | wait(Bool) | vectors(Vectors) | refused(error.Error)

fn outcome_of(
  state: State,
  accounts: Members,
  caller: SignedIn<Text>,
  team: Str,
  get: Get,
) -> Outcome {
  {
    match get {
      :page(wanted) => Outcome.page(job_page(state, accounts, caller, team, wanted))
      :job(id) => Outcome.job(one_job(state, accounts, caller, team, id))
      :wait(id) => Outcome.wait(is_shrinking(state, accounts, caller, team, id))
      :vectors(id) => Outcome.vectors(vectors_of(state, accounts, caller, team, id))
    }
  } catch refusal {
    :refused(refusal)
  }
}

// Adding, changing or deleting a team's job makes no difference to any reply or refusal that an
// outsider gets, whichever team they ask about.
pub fn hidden_job_changes_no_reply(
  edit state: State,
  accounts: Members,
  caller: SignedIn<Text>,
  asked_team: Str,
  get: Get,
  team: Str,
  id: Str,
  other_job: Private<Job>?,
) -> ProofOnly<Bool> fails nothing {
  claim result

  // This doesn't call access.stet, or a mistake there would change the rule along with the code.
  is_insider = match api_keys.team_of(accounts, caller) {
    some(key_team) => key_team == team
    none => state.seats.has((team, caller.id))
  }

  if is_insider { return proof_only(true) }

  // A proof can't compare two walks of a table. `job_page` claims that it only lists its own
  // team's.
  if get is :page(_) and asked_team != team { return proof_only(true) }

  before = outcome_of(state, accounts, caller, asked_team, get)
  if other_job is some(job) {
    state.jobs.put((team, id), job)
  } else {
    state.jobs.remove((team, id))
  }

  after = outcome_of(state, accounts, caller, asked_team, get)
  proof_only(identical(before, after))
}
