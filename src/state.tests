// These tests break the rules in `State.rules` on purpose. The routes never do, so nothing else
// would notice if a rule were weakened or removed. They leave out the rule on keys, since only a
// request can make a key. ci_keys.tests shows that the routes revoke the keys that it's about.
import ./limits { Limits }
import ./sample_rows { add_team, job_at, new_account, new_job, step_of }
import ./samples { sum_under }

with settings.Given = settings.give(SharedLimit { load: Load { jobs: 10_050, items: 10_200_000 } })

// Returns whether the rules let `user_id` make this edit, when Ann is alone in the red team, which
// has one job.
fn is_allowed(user_id: Str, make_edit: fn(edit State)) -> Bool {
  var before = State {}
  add_team(edit before, "red", "ann")
  before.jobs.insert(("red", "job"), new_job("red"))
  is_allowed_from(before, user_id, make_edit)
}

fn is_allowed_from(before: State, user_id: Str, make_edit: fn(edit State)) -> Bool {
  var after = copy before, tx = saved_state.fake_tx(user_id, Moment.epoch())
  make_edit(edit after)
  saved_state.run_rules(before, after, edit tx)
  tx.broken_rule is none
}

test "a row belongs to the team in its key" {
  team = Team { name: "Renamed", maker: "ann" }
  expect is_allowed("ann", state => state.teams.put("red", Private("red", team)))
  expect not is_allowed("ann", state => state.teams.put("red", Private("blue", team)))
  expect not is_allowed("ann", state => state.jobs.put(("red", "new"), new_job("blue")))
}

test "only a team's members change who is in it" {
  expect is_allowed("ann", state => state.seats.put(("red", "bo"), Seat {}))
  expect not is_allowed("bo", state => state.seats.put(("red", "bo"), Seat {}))
  expect is_allowed("bo", state => add_team(edit state, "blue", "bo"))
  expect not is_allowed("bo", state => add_team(edit state, "blue", "ann"))
  var tx = saved_state.fake_tx("", Moment.epoch())
  expect is_allowed("ann", state => state.remove_team(edit tx, "red"))
  expect not is_allowed("bo", state => state.remove_team(edit tx, "red"))
}

test "a team has members for just as long as it exists" {
  expect not is_allowed("ann", state => state.seats.remove(("red", "ann")))
  expect not is_allowed("ann", state => state.teams.remove("red"))
}

test "nobody leaves a team to deleted accounts" {
  var tx = saved_state.fake_tx("ann", Moment.epoch())
  (leaver_exists, other_exists) = (each(true, false), each(true, false))
  leaver = if leaver_exists { new_account(edit tx, "bo") } else { "deleted bo" }
  other = if other_exists { new_account(edit tx, "cy") } else { "deleted cy" }

  // Ann has no account here either, and only makes the change.
  var before = State {}
  add_team(edit before, "red", "ann")
  for id in [leaver, other] { before.seats.insert(("red", id), Seat {}) }
  var after = copy before
  after.seats.remove(("red", leaver))
  saved_state.run_rules(before, after, edit tx)
  expect (tx.broken_rule is none) == (other_exists or not leaver_exists)
}

test "the teams that an account has made are limited" {
  extra = each(0, 1)
  expect is_allowed("ann", state => for i in 1..100 + extra { add_team(edit state, "{i}", "ann") })
    == (extra == 0)
}

test "a team's members are limited" {
  extra = each(0, 1)
  expect is_allowed(
    "ann",
    state => for i in 1..1_000 + extra { state.seats.put(("red", "{i}"), Seat {}) },
  ) == (extra == 0)
}

test "a team always names the account that made it" {
  maker = each<Text?>("ann", "bo", none)
  id = each("red", "new")
  expect is_allowed("ann", state => {
    state.teams.put(id, Private(id, Team { name: "A team", maker }))
    state.seats.put((id, "ann"), Seat {})
  }) == (maker == some("ann"))
}

test "a member's teams are limited, and those from older data count as made by nobody" {
  count = each(99, 100)
  var older = State {}
  add_team(edit older, "blue", "bo")
  for i in 0..count {
    older.teams.insert("{i}", Private("{i}", Team { name: "Older" }))
    older.seats.insert(("{i}", "ann"), Seat {})
  }

  expect is_allowed_from(
    older,
    "ann",
    state => for i in 0..100 { add_team(edit state, "new {i}", "ann") },
  )
  expect is_allowed_from(older, "bo", state => state.seats.put(("blue", "ann"), Seat {}))
    == (count == 99)
}

test "only its team submits or deletes a job" {
  expect is_allowed("ann", state => state.jobs.put(("red", "new"), new_job("red")))
  expect is_allowed("ann", state => state.jobs.remove(("red", "job")))
  for outsider in ["bo", "key:unknown", ""] {
    expect not is_allowed(outsider, state => state.jobs.put(("red", "new"), new_job("red")))
    expect not is_allowed(outsider, state => state.jobs.remove(("red", "job")))
  }
}

test "a new job starts from the vector that was submitted" {
  (step, is_fair) = each(
    (step_of([7, 7], 0), true),
    (step_of([6, 6], 0), false),
    (step_of([7, 7], 1), false),
    (step_of([7, 7], 1_000), false),
  )

  job = Private("red", job_at(step, [7, 7]))
  expect is_allowed("ann", state => state.jobs.put(("red", "new"), job)) == is_fair
}

// Returns whether a worker may save `later` over `earlier`, in a job that was submitted as [7, 7].
fn may_save(earlier: Search, later: Search, submitted: List<Int> = [7, 7]) -> Bool {
  var before = State {}
  add_team(edit before, "red", "ann")
  before.jobs.insert(("red", "job"), Private("red", job_at(earlier, [7, 7])))
  changed = Job { ..job_at(later, submitted), waiting_since: Moment.epoch() + 1s }
  is_allowed_from(before, "", state => state.jobs.put(("red", "job"), Private("red", changed)))
}

test "a job only goes forward, on the case that was submitted" {
  start = step_of([7, 7], 0)
  expect may_save(start, step_of([7, 7], each(1, 10, 1_000)))
  expect not may_save(start, start)
  expect not may_save(step_of([7, 7], 2), step_of([7, 7], 1))
  expect not may_save(start, step_of([8, 8], 1), submitted: [8, 8])
  expect not may_save(start, step_of([7, 7], 1), submitted: [8, 8])
  expect not may_save(start, step_of([7, 7], 1, sum_under(1)))
}

fn vector_of(step: Search) -> List<Int> { step.smallest_so_far([7, 7]) }

// The next three borrow steps from other vectors' searches, each of which is wrong in just one way.
test "a saved vector changes only by a step, and then gets smaller" {
  start = step_of([7, 7], 0)
  (larger, as_large) = (step_of([9, 9, 9, 9], 3), step_of([-7, -7, 1, 2], 5))
  expect larger.steps == 1 and vector_of(larger) == [9, 9] and not may_save(start, larger)
  expect as_large.steps == 1 and vector_of(as_large) == [-7, -7] and not may_save(start, as_large)

  (smaller, unchanged) = (step_of([6, 6], 1), step_of([7, 7, 7, 7], 3))
  expect smaller.steps == 0 and not may_save(start, smaller)
  expect unchanged.steps == 1 and vector_of(unchanged) == [7, 7] and not may_save(start, unchanged)
}

test "a saved job's steps don't go down, or up by more than its attempts" {
  (one_step, no_steps) = (step_of([7, 7, 7, 7], 3), step_of([6, 6], 4))
  expect one_step.steps == 1 and no_steps.steps == 0 and not may_save(one_step, no_steps)

  two_steps = step_of(List.filled(8, 6), 6)
  expect two_steps.steps == 2 and vector_of(two_steps) == [6, 6]
  expect may_save(step_of([7, 7], 4), two_steps) and not may_save(step_of([7, 7], 5), two_steps)
}

test "a finished job stays as it is" {
  (finished, later) = (step_of([7, 7], 1_000), step_of([0, 0, 1, 2], 1_000))
  expect finished.is_done() and later.attempts > finished.attempts
  expect later.steps == finished.steps and vector_of(later) == vector_of(finished)
  expect not may_save(finished, later) and not may_save(finished, finished)
}

test "a job's label and submission time never change" {
  (label, shift) = (each("cart", "Cart", ""), each(0ms, 1ms, -1ms))
  earlier = Job { ..job_at(step_of([7, 7], 0), [7, 7]), label: "cart" }
  later = Job {
    ..earlier,
    search: step_of([7, 7], 1),
    label,
    submitted_at: earlier.submitted_at + shift,
  }

  var before = State {}
  add_team(edit before, "red", "ann")
  before.jobs.insert(("red", "job"), Private("red", earlier))
  expect is_allowed_from(before, each("", "ann"), state => {
    state.jobs.put(("red", "job"), Private("red", later))
  }) == (label == "cart" and shift == 0ms)
}

fn limited_step(vector: List<Int>, limits: Limits?, attempts: Size) -> Search {
  start = Search.start(:no_equal_neighbors, vector, limits) else panic("the test's vector fails")
  if attempts == 0 { start } else { search.run_slice(start, attempts) }
}

test "a job's limits never change" {
  choices: List<Limits?> = [none, Limits {}, Limits { min_item: 5 }, Limits { min_item: 6 }]
  (earlier, later) = (each(choices), each(choices))
  expect may_save(limited_step([7, 7], earlier, 0), limited_step([7, 7], later, 1))
    == (earlier == later)
}

test "an outline is a step just when its vector is smaller" {
  limits = Limits { min_item: 7 }
  (unchanged, shrunk) = (limited_step([7, 7], limits, 1), limited_step([8, 8], limits, 1))
  expect unchanged.is_outlined()
    and shrunk.is_outlined()
    and vector_of(unchanged) == vector_of(shrunk)
  expect (unchanged.steps, shrunk.steps) == (0, 1)
  expect may_save(limited_step([7, 7], limits, 0), unchanged)
  expect not may_save(limited_step([7, 7], limits, 0), shrunk)
  expect not may_save(limited_step([8, 8], limits, 0), unchanged)
}

test "a job doesn't outlive its team" {
  expect not is_allowed("ann", state => {
    state.teams.remove("red")
    state.seats.remove(("red", "ann"))
  })
}

fn may_add_jobs(count: Int, length: Size) -> Bool {
  job = new_job("red", length)
  var before = State {}
  add_team(edit before, "red", "ann")
  is_allowed_from(before, "ann", state => {
    for i in 0..count { state.jobs.put(("red", "{i}"), job) }
  })
}

test "a team's jobs are limited" {
  set_time_limit(120s)
  expect may_add_jobs(10_000, 2) and not may_add_jobs(10_001, 2)
  expect may_add_jobs(100, 100_000) and not may_add_jobs(101, 100_000)
}

// Returns whether Ann may add a job of that length to the red team, when it and the blue team have
// these jobs, each given as a count and a length.
fn may_add_beside(red: (Int, Size), blue: (Int, Size), length: Size) -> Bool {
  var before = State {}
  for (team, (count, kept_length)) in [("red", red), ("blue", blue)] {
    add_team(edit before, team, "ann")
    job = new_job(team, kept_length)
    for i in 0..count { before.jobs.insert((team, "{i}"), job) }
  }

  is_allowed_from(before, "ann", state => state.jobs.insert(("red", "new"), new_job("red", length)))
}

test "a team passes its allowance only within the shared limit" {
  set_time_limit(120s)
  extra = each(0, 1)

  // The service is past its limit, and the team reaches or passes its allowance.
  expect may_add_beside((99 + extra, 2), (10_000, 2), 2) == (extra == 0)
  expect may_add_beside((1, 99_998), (102, 100_000), 2 + extra) == (extra == 0)

  // The team is past its allowance, and the service reaches or passes its limit.
  expect may_add_beside((100, 2), (9_949 + extra, 2), 2) == (extra == 0)
  expect may_add_beside((2, 99_999), (100, 100_000), 2 + extra) == (extra == 0)
}

test "no job is dropped to make room for another" {
  expect not is_allowed("ann", state => {
    state.jobs.remove(("red", "job"))
    state.jobs.insert(("red", "new"), new_job("red"))
  })
}

test "the count of items adds up, even from data that was saved without one" {
  var older = State {}, tx = saved_state.fake_tx("ann", Moment.epoch())
  for (team, length) in [("red", 3), ("blue", 40)] {
    add_team(edit older, team, "ann")
    older.jobs.insert((team, "job"), new_job(team, length))
  }

  var counted = copy older
  counted.item_count = 43
  for before in [older, copy counted] {
    var (added, removed, closed) = (copy before, copy before, copy before)
    added.add_job("red", "new", job_at(step_of([7, 7], 0), [7, 7]))
    removed.remove_job("red", "job")
    closed.remove_team(edit tx, "blue")
    for (after, count) in [(added, 45), (removed, 40), (closed, 3)] {
      expect after.item_count == some(count)
      expect is_allowed_from(before, "ann", state => state = copy after)
    }

    expect not is_allowed_from(before, "ann", state => state.item_count = 42)
  }

  expect not is_allowed_from(counted, "ann", state => state.jobs.remove(("red", "job")))
  expect not is_allowed_from(counted, "ann", state => state.item_count = none)
}
