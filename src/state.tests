// These tests break each rule in `State.rules` on purpose. The routes never do, so nothing else
// would notice if a rule were weakened or removed.
import ./catalog { Limit, Property }

// Returns whether the rules let `user_id` make this edit, when Ann is alone in the red team, which
// has one job.
fn is_allowed(user_id: Str, make_edit: fn(edit State)) -> Bool {
  var before = State {}
  add_team(edit before, "red", "ann")
  before.jobs.insert(("red", "job"), new_job("red"))
  var after = copy before, tx = saved_state.fake_tx(user_id, Moment.epoch())
  make_edit(edit after)
  saved_state.run_rules(before, after, edit tx)
  tx.broken_rule is none
}

fn add_team(edit state: State, team: Str, founder: Str) {
  state.teams.insert(team, Private(team, Team { name: "A team" }))
  state.seats.insert((team, founder), Seat {})
}

test "a row belongs to the team in its key" {
  team = Team { name: "Renamed" }
  expect is_allowed("ann", state => state.teams.put("red", Private("red", team)))
  expect not is_allowed("ann", state => state.teams.put("red", Private("blue", team)))
  expect not is_allowed("ann", state => state.jobs.put(("red", "new"), new_job("blue")))
}

test "only a team's members change who is in it" {
  expect is_allowed("ann", state => state.seats.put(("red", "bo"), Seat {}))
  expect not is_allowed("bo", state => state.seats.put(("red", "bo"), Seat {}))
  expect is_allowed("bo", state => add_team(edit state, "blue", "bo"))
  expect not is_allowed("bo", state => add_team(edit state, "blue", "ann"))
  var tx = saved_state.fake_tx("", Moment.epoch())
  expect is_allowed("ann", state => state.remove_team(edit tx, "red"))
  expect not is_allowed("bo", state => state.remove_team(edit tx, "red"))
}

test "a team has members for just as long as it exists" {
  expect not is_allowed("ann", state => state.seats.remove(("red", "ann")))
  expect not is_allowed("ann", state => state.teams.remove("red"))
}

test "teams and their members are limited" {
  extra = each(0, 1)
  expect is_allowed("ann", state => for i in 1..100 + extra { add_team(edit state, "{i}", "ann") })
    == (extra == 0)
  expect is_allowed(
    "ann",
    state => for i in 1..1_000 + extra { state.seats.put(("red", "{i}"), Seat {}) },
  ) == (extra == 0)
}

fn new_job(team: Str, length: Size = 2) -> Private<Job> {
  submitted = List.filled(length, 7)
  start = Search.start(:no_equal_neighbors, submitted) else panic("its neighbors are equal")
  now = Moment.epoch()
  Private(team, Job { label: "", submitted, submitted_at: now, search: start, waiting_since: now })
}

test "only its team submits or deletes a job" {
  expect is_allowed("ann", state => state.jobs.put(("red", "new"), new_job("red")))
  expect is_allowed("ann", state => state.jobs.remove(("red", "job")))
  for outsider in ["bo", "key:unknown", ""] {
    expect not is_allowed(outsider, state => state.jobs.put(("red", "new"), new_job("red")))
    expect not is_allowed(outsider, state => state.jobs.remove(("red", "job")))
  }
}

// Returns whether a worker may save this step of the red team's job.
fn may_save(property: Property, vector: List<Int>, attempts: Size) -> Bool {
  start = Search.start(property, vector) else panic("the test's vector fails")
  reached = if attempts == 0 { start } else { search.run_slice(start, attempts) }
  job = new_job("red").read(private_rows.read_as("red")) else panic("it's the red team's")
  changed = Job { ..job, submitted: vector, search: reached, waiting_since: job.waiting_since + 1s }
  is_allowed("", state => state.jobs.put(("red", "job"), Private("red", changed)))
}

test "a job only goes forward, on the case that was submitted" {
  expect may_save(:no_equal_neighbors, [7, 7], 1)
  expect not may_save(:no_equal_neighbors, [7, 7], 0)
  expect not may_save(:no_equal_neighbors, [8, 8], 1)
  expect not may_save(:sum_under_bound(Limit { bound: 1 }), [7, 7], 1)
}

test "a job doesn't outlive its team" {
  expect not is_allowed("ann", state => {
    state.teams.remove("red")
    state.seats.remove(("red", "ann"))
  })
}

fn may_add_jobs(count: Int, length: Size) -> Bool {
  job = new_job("red", length)
  is_allowed("ann", state => {
    state.jobs.remove(("red", "job"))
    for i in 0..count { state.jobs.put(("red", "{i}"), job) }
  })
}

test "a team's jobs are limited" {
  set_time_limit(120s)
  expect may_add_jobs(10_000, 2) and not may_add_jobs(10_001, 2)
  expect may_add_jobs(100, 100_000) and not may_add_jobs(101, 100_000)
}
