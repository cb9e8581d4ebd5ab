// Reads one job, at once or when it's done, and its vectors.
part of jobs

type WaitSeconds = Int where 0 <= it <= 20
data Patience is http.Query { wait: WaitSeconds = 0 }

// Holding the request and checking its session afterward are only tested. It sees the job only
// through `is_shrinking` and `one_job`, which the proofs cover.
fn show(caller: SignedIn<Text>, request: Request, team: Str, id: Str, asked: Patience) -> JobView {
  if asked.wait > 0 {
    waiting.hold_while(team, Duration.from_seconds(asked.wait), () => {
      is_shrinking(database.state(), database.members(), caller, team, id)
    })
  }

  accounts = database.members()
  job = database.read(request, state => one_job(state, accounts, caller, team, id))
  if asked.wait > 0 { access.check_session(accounts, caller) }
  job
}

fn is_shrinking(
  state: State,
  accounts: Members,
  caller: SignedIn<Text>,
  team: Str,
  id: Str,
) -> Bool {
  claim if succeeds {
    state.job(team, id) is some(job) and result == not job.search.is_done()
  }

  viewer = access.as_member_or_key(state, accounts, caller, team)
  error.found(state.jobs.read((team, id), stored => not viewer.open(stored).search.is_done()))
}

fn one_job(state: State, accounts: Members, caller: SignedIn<Text>, team: Str, id: Str) -> JobView {
  claim if succeeds { state.job(team, id) is some(job) and result == view(id, job) }

  viewer = access.as_member_or_key(state, accounts, caller, team)
  error.found(state.jobs.read((team, id), stored => view(id, viewer.open(stored))))
}

data Vectors is Json { submitted: List<Int>, smallest_so_far: List<Int> }

fn show_vectors(caller: SignedIn<Text>, request: Request, team: Str, id: Str) -> Vectors {
  accounts = database.members()
  database.read(request, state => vectors_of(state, accounts, caller, team, id))
}

fn vectors_of(
  state: State,
  accounts: Members,
  caller: SignedIn<Text>,
  team: Str,
  id: Str,
) -> Vectors {
  claim if succeeds {
    state.job(team, id) is some(job)
      and result.submitted == job.submitted
      and result.smallest_so_far == job.search.smallest_so_far(job.submitted)
  }

  viewer = access.as_member_or_key(state, accounts, caller, team)
  stored = error.found(state.jobs.get((team, id)))
  job = viewer.open(stored)
  Vectors { submitted: job.submitted, smallest_so_far: job.search.smallest_so_far(job.submitted) }
}
