import tasks
import server/scenarios { TestClient, becomes_true, kill, set_disk_fault, start }
import ./limits { Limits }
import ./samples { sum_under }
import ./scenes {
  case_json, create_team, limited_json, new_key, sign_up, submit_case, with_settings,
}

with scenarios

test "the shared limit grows with the memory, and with 512 MB holds one team's quota" {
  expect shared_limit_for(512 << 20).load == Load { jobs: 25_600, items: 10_240_000 }
  expect shared_limit_for(2 << 30).load == Load { jobs: 102_400, items: 40_960_000 }
  expect quota.is_within(shared_limit_for(512 << 20).load)
}

fn with_shared_limit(load: Load, scene: fn()) {
  with_settings(["SHARED_JOBS={load.jobs}", "SHARED_ITEMS={load.items}"], scene)
}

// This fails its property at any length, even 0, and shrinks at once.
fn zeros(length: Size) -> Text { case_json(sum_under(0), List.filled(length, 0)) }

type TeamNumber = Int where 0 <= it < 3

// Sums of these land on each limit, and on either side of it.
table Length | items: Size {
  empty      | 0
  one        | 1
  half       | 50_000
  almost     | 99_999
  longest    | 100_000
}

type Step =
  | submit(TeamNumber, Length)
  | submit_99_empty(TeamNumber)
  | delete_oldest(TeamNumber)
  | replace_team(TeamNumber)
  | restart

type Steps = List<Step> where it.size <= 12
type SmallLimit = Int where 0 <= it <= 3

// A team, with each job's path and length as the test has counted them.
data Kept { path: Text, jobs: List<(Text, Int)> = [] }

fn submit_as_promised(
  client: TestClient,
  edit teams: List<Kept>,
  at: TeamNumber,
  length: Size,
  limit: Load,
) {
  own = teams[at].jobs.map(job => job.1) + [length]
  all = teams.flat_map(team => team.jobs.map(job => job.1)) + [length]
  is_promised = (own.size <= 100 and own.sum() <= 100_000)
    or (all.size <= limit.jobs and all.sum() <= limit.items)

  reply = client.post("{teams[at].path}/jobs", zeros(length))
  if is_promised {
    expect reply.status() == 201
    teams[at].jobs.push(("{teams[at].path}/jobs/{reply.text_at("id")}", length))
  } else {
    expect reply.status() == 507 and reply.text_at("error") == "service_full"
  }
}

fn expect_room_as_promised(limit: Load, steps: [Step]) {
  with_shared_limit(limit, () => {
    ann = sign_up("ann")
    var teams = List.filled_by(3, _ => Kept { path: create_team(ann, "A team") })
    for step in steps {
      match step {
        :submit(at, length) => submit_as_promised(ann, edit teams, at, length.items, limit)
        :submit_99_empty(at) => for _ in 0..99 { submit_as_promised(ann, edit teams, at, 0, limit) }
        :delete_oldest(at) => if not teams[at].jobs.is_empty() {
          expect ann.delete(teams[at].jobs.remove(0).0).status() == 204
        }
        :replace_team(at) => {
          expect ann.delete(teams[at].path).status() == 204
          teams[at] = Kept { path: create_team(ann, "A team") }
        }
        :restart => {
          kill()
          start([])
        }
      }
    }

    expect scenarios.stored_rows("jobs").size == teams.sum(team => team.jobs.size)
    for (job, _) in teams.flat_map(team => team.jobs) {
      expect becomes_true(1m, () => ann.get(job).json_at("result") == "[]")
    }
  })
}

test "a case is accepted just when it fits the allowance or the shared limit, and is kept" (
  jobs: SmallLimit,
  items: SmallLimit,
  steps: Steps,
) {
  set_time_limit(5m)
  expect_room_as_promised(Load { jobs: 100 * jobs, items: 100_000 * items }, steps)
}

test "the shared limit counts jobs and items, to the last one" {
  expect_room_as_promised(
    Load { jobs: 200, items: 200_000 },
    each<List<Step>>(
      [
        :submit_99_empty(0),
        :submit_99_empty(0),
        :restart,
        :submit_99_empty(0),
        :submit_99_empty(1),
        :submit(1, :empty),
        :submit(1, :empty),
        :delete_oldest(0),
        :replace_team(1),
        :submit(0, :empty),
      ],
      [
        :submit(0, :longest),
        :submit(0, :almost),
        :submit(0, :one),
        :restart,
        :submit(0, :one),
        :submit(1, :longest),
        :submit(1, :one),
        :submit(0, :empty),
        :replace_team(0),
        :submit(1, :one),
      ],
    ),
  )
}

test "a full service gives the other refusals first, and then names only the allowance" {
  with_shared_limit(Load { jobs: 0, items: 0 }, () => {
    (ann, bo) = (sign_up("ann"), sign_up("bo"))
    team = create_team(ann, "Red")
    (script, _) = new_key(ann, team)
    jobs = "{team}/jobs"
    expect script.post(jobs, zeros(100_000)).status() == 201

    expect bo.post(jobs, zeros(1)).status() == 404
    expect script.post(jobs, case_json(:no_equal_neighbors, [1, 2])).status() == 422
    outside = limited_json(:no_equal_neighbors, [1, 1], Limits { max_item: 0 })
    expect script.post(jobs, outside).text_at("error") == "outside_limits"
    refusal = script.post(jobs, zeros(1))
    expect refusal.status() == 507
    expect refusal.body
      == `{"error":"service_full","message":"The service is full, so a team can keep only its allowance of 100 jobs, with 100,000 items in all. Delete some jobs."}`
  })
}

test "a repeat of an accepted case gets its job, and a refused one is tried again" {
  with_shared_limit(Load { jobs: 0, items: 0 }, () => {
    ann = sign_up("ann")
    jobs = "{create_team(ann, "Red")}/jobs"
    (first, second) =
      (ann.with_header("idempotency-key", "1"), ann.with_header("idempotency-key", "2"))
    id = first.post(jobs, zeros(100_000)).text_at("id")
    expect second.post(jobs, zeros(1)).status() == 507
    expect first.post(jobs, zeros(100_000)).text_at("id") == id

    expect ann.delete("{jobs}/{id}").status() == 204
    expect second.post(jobs, zeros(1)).status() == 201
  })
}

test "when teams race for the last of the shared room, one gets it, and an allowance is safe" {
  set_time_limit(120s)
  with_shared_limit(Load { jobs: 100, items: 200_001 }, () => {
    ann = sign_up("ann")
    lists = List.filled_by(3, _ => "{create_team(ann, "A team")}/jobs")
    for jobs in lists[..2] { expect ann.post(jobs, zeros(100_000)).status() == 201 }

    // The third team's case is empty, so it takes none of the room that the others want.
    statuses = simulate(only: [], () => {
      tasks.map_index(3, i => ann.post(lists[i], zeros(if i < 2 { 1 } else { 0 })).status())
    })

    expect statuses[..2].sorted() == [201, 507] and statuses[2] == 201
  })
}

test "jobs that are past the shared limit when they're opened finish, and can be deleted" {
  with_shared_limit(Load { jobs: 1_000, items: 1_000 }, () => {
    ann = sign_up("ann")
    (red, blue) = (create_team(ann, "Red"), create_team(ann, "Blue"))
    start(["SLICE_ATTEMPTS=1"])
    set_disk_fault(:slow(100ms))
    jobs = tasks.map_index(102, _ => submit_case(ann, red, :no_equal_neighbors, [7, 7]))
    kill()
    start(["SHARED_JOBS=0", "SHARED_ITEMS=0", "SLICE_ATTEMPTS=200"])
    expect ann.get(jobs[101]).text_at("status") == "shrinking"

    set_disk_fault(:ok)
    expect ann.post("{red}/jobs", zeros(0)).status() == 507
    expect ann.post("{blue}/jobs", zeros(0)).status() == 201
    for job in jobs {
      expect becomes_true(1m, () => ann.get(job).json_at("result") == "[0,0]")
      expect ann.delete(job).status() == 204
    }
  })
}

test "when memory is short, a case waits only while jobs are shrinking, and at most 20 s" {
  with_shared_limit(Load { jobs: 0, items: 0 }, () => {
    ann = sign_up("ann")
    team = create_team(ann, "Red")
    is_shrinking = each(false, true)
    start(["SLICE_ATTEMPTS=1"])
    if is_shrinking {
      set_disk_fault(:slow(1s))
      _ = submit_case(ann, team, :no_equal_neighbors, [7, 7])
    }

    runtime.simulate_memory_shortage(true)
    sent_at = Clock.monotonic()
    expect ann.post("{team}/jobs", zeros(1)).text_at("error") == "memory"
    waited = Clock.monotonic() - sent_at
    expect if is_shrinking { 20s <= waited < 25s } else { waited < 1s }
  })
}
