import settings
import tasks
import server/scenarios { TestClient, becomes_true, kill, start }
import ./catalog { Limit }
import ./main as service
import ./scenes { case_json, create_team, sign_up }
import ./workers

with scenarios

test "the shared limit grows with the memory, and with 512 MB holds one team's quota" {
  expect shared_limit_for(512 << 20).load == Load { jobs: 25_600, items: 10_240_000 }
  expect shared_limit_for(2 << 30).load == Load { jobs: 102_400, items: 40_960_000 }
  expect quota.is_within(shared_limit_for(512 << 20).load)
}

// A scene has no memory limit, so this takes the shared limit from its settings. Under any other
// name, its restarts would keep the last run's default providers, and start no workers.
fn main() {
  load = Load {
    jobs: settings.int("SHARED_JOBS", 0, 1_000_000) else panic("the scene sets it"),
    items: settings.int("SHARED_ITEMS", 0, 100_000_000) else panic("the scene sets it"),
  }

  service.serve(workers.pool_from_settings(), SharedLimit { load })
}

fn with_shared_limit(load: Load, scene: fn()) {
  scenarios.run(main, settings: ["SHARED_JOBS={load.jobs}", "SHARED_ITEMS={load.items}"], scene)
}

// This fails its property at any length, even 0, and shrinks at once.
fn zeros(length: Size) -> Text {
  case_json(:sum_under_bound(Limit { bound: 0 }), List.filled(length, 0))
}

type TeamNumber = Int where 0 <= it < 3

// Sums of these land on each limit, and on either side of it.
table Length | items: Size {
  empty      | 0
  one        | 1
  half       | 50_000
  almost     | 99_999
  longest    | 100_000
}

type Step =
  | submit(TeamNumber, Length)
  | submit_99_empty(TeamNumber)
  | delete_oldest(TeamNumber)
  | replace_team(TeamNumber)
  | restart

type Steps = List<Step> where it.size <= 12
type SmallLimit = Int where 0 <= it <= 3

// A team, with each job's path and length as the test has counted them.
data Kept { path: Text, jobs: List<(Text, Int)> = [] }

fn submit_as_promised(
  client: TestClient,
  edit teams: List<Kept>,
  at: TeamNumber,
  length: Size,
  limit: Load,
) {
  own = teams[at].jobs.map(job => job.1) + [length]
  all = teams.flat_map(team => team.jobs.map(job => job.1)) + [length]
  is_promised = (own.size <= 100 and own.sum() <= 100_000)
    or (all.size <= limit.jobs and all.sum() <= limit.items)

  reply = client.post("{teams[at].path}/jobs", zeros(length))
  if is_promised {
    expect reply.status() == 201
    teams[at].jobs.push(("{teams[at].path}/jobs/{reply.text_at("id")}", length))
  } else {
    expect reply.status() == 507 and reply.text_at("error") == "service_full"
  }
}

fn expect_room_as_promised(limit: Load, steps: [Step]) {
  with_shared_limit(limit, () => {
    ann = sign_up("ann")
    var teams = List.filled_by(3, _ => Kept { path: create_team(ann, "A team") })
    for step in steps {
      match step {
        :submit(at, length) => submit_as_promised(ann, edit teams, at, length.items, limit)
        :submit_99_empty(at) => for _ in 0..99 { submit_as_promised(ann, edit teams, at, 0, limit) }
        :delete_oldest(at) => if not teams[at].jobs.is_empty() {
          expect ann.delete(teams[at].jobs.remove(0).0).status() == 204
        }
        :replace_team(at) => {
          expect ann.delete(teams[at].path).status() == 204
          teams[at] = Kept { path: create_team(ann, "A team") }
        }
        :restart => {
          kill()
          start([])
        }
      }
    }

    expect scenarios.stored_rows("jobs").size == teams.sum(team => team.jobs.size)
    for (job, _) in teams.flat_map(team => team.jobs) {
      expect becomes_true(1m, () => ann.get(job).json_at("result") == "[]")
    }
  })
}

test "a case is accepted just when it fits the allowance or the shared limit, and is kept" (
  jobs: SmallLimit,
  items: SmallLimit,
  steps: Steps,
) {
  set_time_limit(5m)
  expect_room_as_promised(Load { jobs: 100 * jobs, items: 100_000 * items }, steps)
}

test "the shared limit counts jobs and items, to the last one" {
  expect_room_as_promised(
    Load { jobs: 200, items: 200_000 },
    each<List<Step>>(
      [
        :submit_99_empty(0),
        :submit_99_empty(0),
        :restart,
        :submit_99_empty(0),
        :submit_99_empty(1),
        :submit(1, :empty),
        :submit(1, :empty),
        :delete_oldest(0),
        :replace_team(1),
        :submit(0, :empty),
      ],
      [
        :submit(0, :longest),
        :submit(0, :almost),
        :submit(0, :one),
        :restart,
        :submit(0, :one),
        :submit(1, :longest),
        :submit(1, :one),
        :submit(0, :empty),
        :replace_team(0),
        :submit(1, :one),
      ],
    ),
  )
}
