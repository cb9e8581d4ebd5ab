import json
import sim
import server/scenarios {
  TestClient, becomes_true, kill, power_loss, send_sigterm, set_disk_fault, start, wait,
}
import ./catalog { Insertion, Property }
import ./limits { Limits }
import ./sample_rows { job_at }
import ./samples { extreme_cases, sum_under, sum_under_100 }
import ./scenes {
  case_json, create_team, limited_json, sign_up, submit_case, with_server, with_settings,
}

with scenarios

const long_sum: List<Int> = [60, -7, 60, 3, 900, -41]

fn with_pool(workers: Int, slice_size: Int, scene: fn()) {
  with_settings(["WORKERS={workers}", "SLICE_ATTEMPTS={slice_size}"], scene)
}

fn is_done(client: TestClient, job: Str) -> Bool { client.get(job).text_at("status") == "done" }

// Every path ends at the same vector, so the counts are what show that the job took the same one.
fn expect_uninterrupted_result(
  client: TestClient,
  job: Str,
  property: Property,
  vector: List<Int>,
  limits: Limits? = none,
) {
  first = Search.start(property, vector, limits) else panic("the test's vector fails")
  whole = search.run_to_end(first)
  expect becomes_true(5m, () => is_done(client, job))
  reply = client.get(job)
  expect reply.json_at("result") == json.encode(whole.smallest_so_far(vector))
  expect (reply.int_at("steps"), reply.int_at("attempts")) == (whole.steps, whole.attempts)
}

test "a case of each property is shrunk at once" {
  with_server(() => {
    ann = sign_up("ann")
    team = create_team(ann, "Red")
    cases: List<(Property, List<Int>, Text)> = [
      (:sorted_after_insertion(Insertion { value: 4 }), [1, 5, 90, 70, 200], "[0,-1]"),
      (sum_under_100, long_sum, "[100]"),
      (sum_under_100, [100], "[100]"),
      (sum_under(0), [], "[]"),
      (:no_equal_neighbors, [4, 9, 9, 4], "[0,0]"),
    ]

    for (property, vector, smallest) in cases {
      job = submit_case(ann, team, property, vector)
      wait(500ms)
      expect ann.get(job).json_at("result") == smallest
    }
  })
}

test "a job goes on from its saved step after each kind of restart, in slices of another size" {
  with_pool(1, 1, () => {
    ann = sign_up("ann")
    job = submit_case(ann, create_team(ann, "Red"), sum_under_100, long_sum)
    for restart in 0..3 {
      set_disk_fault(:slow(100ms))
      wait(1s)
      saved = ann.get(job)
      expect saved.int_at("attempts") > 0 and saved.json_at("result") == "null"

      match restart {
        0 => kill()
        1 => power_loss()
        else => send_sigterm()
      }

      start(["SLICE_ATTEMPTS={restart + 2}", "WORKERS={restart + 2}"])
      expect ann.get(job).int_at("attempts") >= saved.int_at("attempts")
    }

    set_disk_fault(:ok)
    expect_uninterrupted_result(ann, job, sum_under_100, long_sum)
  })
}

test "a job has the same label and submission time when it's done, and after a restart" {
  with_pool(4, 1, () => {
    ann = sign_up("ann")
    jobs = "{create_team(ann, "Red")}/jobs"
    set_disk_fault(:slow(100ms))  // so that each slice is saved at a later time
    accepted = ann.post(jobs, case_json(sum_under_100, [60, -7, 60, 3], label: "cart"))
    job = "{jobs}/{accepted.text_at("id")}"
    expect becomes_true(5m, () => is_done(ann, job))
    done = ann.get(job)
    expect done.json_at("result") == "[100]"

    start([])
    for reply in [accepted, done, ann.get(job)] {
      expect reply.text_at("label") == "cart"
      expect reply.text_at("submitted_at") == accepted.text_at("submitted_at")
    }
  })
}

// Returns a job's counts and its smallest vector so far, as they were at one moment.
fn shown_step(client: TestClient, job: Str) -> (Int, Int, Text) {
  loop {
    (shown, vectors) = (client.get(job), client.get("{job}/vectors"))
    attempts = shown.int_at("attempts")
    if client.get(job).int_at("attempts") == attempts {
      return (attempts, shown.int_at("steps"), vectors.json_at("smallest_so_far"))
    }
  }
}

test "between restarts, a job of each property shows only steps of its uninterrupted run" {
  set_time_limit(120s)
  (property, vector) = each(extreme_cases)
  first = Search.start(property, vector) else panic("the test's vector fails")
  with_pool(1, 3, () => {
    ann = sign_up("ann")
    team = create_team(ann, "Red")
    set_disk_fault(:slow(100ms))
    job = submit_case(ann, team, property, vector)
    var restarts = 0, last_seen = 0
    while not is_done(ann, job) {
      (attempts, steps, smallest) = shown_step(ann, job)
      step = if attempts == 0 { first } else { search.run_slice(first, attempts) }
      expect (attempts, steps, smallest)
        == (step.attempts, step.steps, json.encode(step.smallest_so_far(vector)))
      expect attempts >= last_seen
      last_seen = attempts

      if restarts % 2 == 0 { kill() } else { power_loss() }
      restarts += 1
      start(["SLICE_ATTEMPTS={restarts}"])
      wait(300ms)
    }

    expect restarts >= 4
    expect_uninterrupted_result(ann, job, property, vector)
    vectors = ann.get("{job}/vectors")
    expect vectors.json_at("smallest_so_far") == ann.get(job).json_at("result")
    expect vectors.json_at("submitted") == json.encode(vector)
  })
}

const sorted = Property.sorted_after_insertion(Insertion { value: 4 })
const up_to_40 = Limits { min_item: 1, max_item: 40 }
const only_submitted = Limits { only_submitted: true }

// Each is a case with limits, and then its result and its positions.
const limited_cases: List<(Property, List<Int>, Limits, Text, Text)> = [
  (sum_under_100, [30, 25, 40, 12, 33], up_to_40, "[20,40,40]", "null"),
  (
    sum_under_100,
    [30, 25, 40, 12, 33],
    Limits { ..up_to_40, min_length: 5 },
    "[1,1,18,40,40]",
    "null",
  ),
  (sum_under_100, [30, 25, 40, 12, 33], Limits {}, "[100]", "null"),
  (sorted, [2, 5, 9, 7, 8], Limits { min_item: 1, max_item: 9, min_length: 3 }, "[1,2,1]", "null"),
  (sorted, [-4, -8, -5], Limits { max_item: -3 }, "[-3,-4]", "null"),
  (:no_equal_neighbors, [6, 9, 9, 7], Limits { min_item: 5, min_length: 3 }, "[5,5,5]", "null"),
  (:no_equal_neighbors, [5, 5, 5], Limits { min_item: 5, min_length: 3 }, "[5,5,5]", "null"),
  (:no_equal_neighbors, [3, 1, 3, 8, 8, 2, 2], only_submitted, "[8,8]", "[3,4]"),
  (
    :no_equal_neighbors,
    [3, 1, 3, 8, 8, 2, 2],
    Limits { ..only_submitted, min_length: 3 },
    "[3,8,8]",
    "[2,3,4]",
  ),
  (sorted, [2, 5, 9, 7, 8, 1], only_submitted, "[9,7]", "[2,3]"),
  (sum_under_100, [60, 60, 3, 100], only_submitted, "[100]", "[3]"),
  (sum_under_100, [45, 60, -7, 45, 3], only_submitted, "[45,60]", "[0,1]"),
  (
    sum_under_100,
    [45, 60, -7, 45, 3],
    Limits { ..only_submitted, min_length: 4 },
    "[45,60,45,3]",
    "[0,1,3,4]",
  ),
  (sum_under(0), [5, -2], only_submitted, "[]", "[]"),
]

test "a job stays within its limits, and ends the same way if the server is killed as it runs" {
  set_time_limit(120s)
  is_killed = each(false, true)
  with_pool(1, if is_killed { 1 } else { 200 }, () => {
    ann = sign_up("ann")
    jobs = "{create_team(ann, "Red")}/jobs"
    set_disk_fault(:slow(100ms))
    paths = tasks.map(limited_cases, ((property, vector, limits, _, _)) => {
      "{jobs}/{ann.post(jobs, limited_json(property, vector, limits)).text_at("id")}"
    })

    expect paths.count(job => is_done(ann, job)) < 5
    for _ in 0..8 {
      for i, (property, _, limits, _, _) in limited_cases {
        shown = ann.get("{paths[i]}/vectors").json_at("smallest_so_far")
        so_far = json.decode<List<Int>>(shown)
        expect not property.holds_for(so_far) and limits.first_breach(so_far) is none
      }

      if is_killed {
        kill()
        start([])
      }

      wait(250ms)
    }

    set_disk_fault(:ok)
    for i, (property, vector, limits, result, positions) in limited_cases {
      expect_uninterrupted_result(ann, paths[i], property, vector, limits)
      done = ann.get(paths[i])
      expect (done.json_at("result"), done.json_at("positions")) == (result, positions)
      expect (done.int_at("steps") == 0) == (result == json.encode(vector))
      expect ann.get("{paths[i]}/vectors").json_at("smallest_so_far") == result
    }
  })
}

// This runs many times, with a crash, a power loss or a bad disk at each write in turn.
test "whatever fails, an accepted case is shrunk once, as an uninterrupted run would" {
  set_time_limit(5m)
  with_pool(2, 60, () => {
    ann = sign_up("ann")
    jobs = "{create_team(ann, "Red")}/jobs"
    clients = List.filled_by(2, i => ann.with_header("idempotency-key", "case-{i}"))
    body = case_json(sum_under_100, long_sum)
    replies = simulate(() => {
      sent = tasks.map(clients, client => client.post(jobs, body))
      wait(1s)
      sent
    })

    // A script that got no reply can't tell if its case was saved, so it sends it again.
    for i, reply in replies {
      id = clients[i].post(jobs, body).text_at("id")
      if reply.end is :status(201) { expect reply.text_at("id") == id }
      expect_uninterrupted_result(ann, "{jobs}/{id}", sum_under_100, long_sum)
    }

    expect ann.get(jobs).int_at("jobs.size") == 2
  })
}

test "a job that's deleted during a slice stays deleted, and the team's others finish" {
  with_pool(2, 20, () => {
    ann = sign_up("ann")
    team = create_team(ann, "Red")
    (_, kept) = simulate(
      only: [],
      () => tasks.all(
        () => ann.delete(submit_case(ann, team, sum_under_100, long_sum)),
        () => submit_case(ann, team, sum_under_100, long_sum),
      ),
    )

    expect_uninterrupted_result(ann, kept, sum_under_100, long_sum)
    expect ann.get("{team}/jobs").int_at("jobs.size") == 1
  })
}

fn total_attempts(client: TestClient, team: Str) -> Int {
  page = client.get("{team}/jobs?limit=200")
  List.filled_by(page.int_at("jobs.size"), i => page.int_at("jobs.{i}.attempts")).sum()
}

// A slow disk makes each slice take time, and each slice here is one attempt.
test "a team with one job gets its turns while others flood the workers" {
  set_time_limit(5m)

  // One job can only use one worker at a time, so with enough workers a flood may get more turns.
  (workers, flooders, max_ratio) = each((1, 1, 1), (1, 3, 1), (2, 1, 1), (2, 3, 2))
  with_pool(workers, 1, () => {
    (ann, bo) = (sign_up("ann"), sign_up("bo"))
    set_disk_fault(:slow(100ms))
    floods = List.filled_by(flooders, i => create_team(bo, "Flood {i}"))
    for flood in floods {
      _ = tasks.map_index(40, _ => submit_case(bo, flood, sum_under_100, long_sum))
    }

    job = submit_case(ann, create_team(ann, "Red"), sum_under_100, long_sum)
    before = floods.map(flood => total_attempts(bo, flood))
    wait(6s)
    turns = ann.get(job).int_at("attempts")
    for i, flood in floods {
      flood_turns = total_attempts(bo, flood) - before[i]
      expect turns >= 5 and 5 <= flood_turns <= max_ratio * turns + 3
    }
  })
}

// Makes that many teams, each with a member who can submit its cases.
fn create_crowd(count: Size) -> List<(TestClient, Text)> {
  founders = List.filled_by(count.ceil_div(100), i => sign_up("founder-{i}"))
  tasks.map_index(count, max_tasks: 50, i => {
    founder = founders[i / 100]
    (copy founder, create_team(founder, "Team {i}"))
  })
}

fn submit_one_each(crowd: [(TestClient, Text)]) -> List<Text> {
  tasks.map(crowd, max_tasks: 50, ((member, team)) => {
    submit_case(member, team, sum_under_100, long_sum)
  })
}

type Few = Int where 1 <= it <= 4
type Backlogs = List<Few> where 2 <= it.size <= 6

test "every team gets its turns and its results, however few feeders there's room for" (
  workers: Few,
  max_feeders: Few,
  backlogs: Backlogs,
) {
  set_time_limit(5m)
  with_settings(["WORKERS={workers}", "SLICE_ATTEMPTS=2", "MAX_FEEDERS={max_feeders}"], () => {
    ann = sign_up("ann")
    teams = backlogs.map(_ => create_team(ann, "A team"))
    set_disk_fault(:slow(100ms))
    jobs = tasks.map_index(teams.size, i => {
      tasks.map_index(backlogs[i], _ => submit_case(ann, teams[i], sum_under_100, long_sum))
    })

    // No job can end in this time. A team with several can use every worker in its turn.
    before = teams.map(team => total_attempts(ann, team))
    wait(4s)
    turns = List.filled_by(teams.size, i => (total_attempts(ann, teams[i]) - before[i]) / 2)
    for own in turns {
      expect own >= 1 and turns.all(other => other <= workers * (own + 2))
    }

    set_disk_fault(:ok)
    for job in jobs.flat_map(own => own) {
      expect_uninterrupted_result(ann, job, sum_under_100, long_sum)
    }
  })
}

// The work at each stage, when that many teams have a job each. Simulated work takes no time, so
// this measures it by the bytes that are allocated.
fn work_with(teams: Size) -> Map<Text, Int> {
  var work = Map<Text, Int>()
  with_pool(1, 1, () => {
    crowd = create_crowd(teams)
    set_disk_fault(:slow(100ms))
    work["submitting"] = sim.bytes_allocated(() => { _ = submit_one_each(crowd) })
    work["waiting"] = sim.bytes_allocated(() => wait(10s))

    kill()
    work["restarting"] = sim.bytes_allocated(() => {
      start([])
      wait(1s)
    })

    kill()
    set_disk_fault(:ok)
    work["finishing"] = sim.bytes_allocated(() => {
      start(["SLICE_ATTEMPTS=1000"])
      wait(10s)
    })

    for (member, team) in crowd {
      expect member.get("{team}/jobs").text_at("jobs.0.status") == "done"
    }
  })

  work
}

test "at no stage does the work grow faster than the number of waiting teams" {
  set_time_limit(5m)
  (few, many) = (work_with(100), work_with(400))
  too_costly = many.keys().filter(stage => (many.get(stage) else 0) > 4 * (few.get(stage) else 0))
  expect too_costly == []
}

test "a team's jobs take turns with each other" {
  with_pool(1, 1, () => {
    ann = sign_up("ann")
    team = create_team(ann, "Red")
    set_disk_fault(:slow(100ms))
    jobs = tasks.map_index(3, _ => submit_case(ann, team, sum_under_100, long_sum))
    wait(3s)
    turns = jobs.map(job => ann.get(job).int_at("attempts")).sorted()
    expect turns[0] >= 5 and turns[2] - turns[0] <= 2
  })
}

test "a slice is saved only over the step that it began from" {
  first = Search.start(sum_under_100, long_sum) else panic("the vector fails")
  (short, long) = (search.advance(first, 1), search.advance(first, 9))
  (some(saved), some(stale)) = (short, long) else panic("the search isn't done")
  job = job_at(first, long_sum)
  var state = State {}, tx = saved_state.fake_tx("", job.waiting_since + 1s)
  state.jobs.insert(("red", "job"), Private("red", job))

  for progress in [saved, stale] {
    save(edit state, edit tx, Slice { team: "red", job_id: "job" }, progress)
    expect state.jobs.get(("red", "job"))
      == some(Private("red", Job { ..job, search: saved.reached, waiting_since: tx.now }))
  }

  expect search.advance(search.run_to_end(first), 1) is none
}
