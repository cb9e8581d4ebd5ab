import settings
import server/scenarios { Call, TestClient, kill, move_clock, start, stored_rows, wait }
import ./main as service
import ./room { SharedLimit }
import ./scenes { add_to_team, case_json, create_team, log_in, new_key, sign_up, submit_case }
import ./workers

with scenarios

// This has to be called `main`, as in room.tests.
fn main() {
  daily_writes = settings.int("DAILY_WRITES", 0, 1_000) else panic("the scene sets it")
  service.serve(workers.pool_from_settings(), SharedLimit { load: room.quota, daily_writes })
}

fn with_daily_writes(limit: Int, scene: fn()) {
  scenarios.run(main, settings: ["DAILY_WRITES={limit}"], scene)
}

fn once(client: TestClient, key: Str) -> TestClient { client.with_header("idempotency-key", key) }

fn pair() -> Text { case_json(:no_equal_neighbors, [7, 7]) }

fn submit_once(client: TestClient, team: Str, key: Str) -> Int {
  once(client, key).post("{team}/jobs", pair()).status()
}

type Write =
  | make_team
  | delete_team
  | add_member
  | remove_member
  | make_key
  | revoke_key
  | submit
  | submit_by_key
  | delete_job_by_key

// Sets up a write, in a new team with a new key, and returns it with the status of its success.
fn prepare(kind: Write, member: TestClient, other: TestClient, key: Str) -> (Call, Int) {
  team = create_team(member, "A team")
  (seat, (script, key_path)) = (add_to_team(member, team, other), new_key(member, team))
  job = submit_case(member, team, :no_equal_neighbors, [7, 7])
  expect member.get("{job}?wait=20").text_at("status") == "done"

  (by_member, by_key) = (once(member, key), once(script, key))
  match kind {
    :make_team => (by_member.new_request("POST", "/teams", `{"name":"Red"}`), 201)
    :delete_team => (by_member.new_request("DELETE", team, ""), 204)
    :add_member => (by_member.new_request("PUT", seat, ""), 204)
    :remove_member => (by_member.new_request("DELETE", seat, ""), 204)
    :make_key => (by_member.new_request("POST", "{team}/keys", `{"label":"ci"}`), 201)
    :revoke_key => (by_member.new_request("DELETE", key_path, ""), 204)
    :submit => (by_member.new_request("POST", "{team}/jobs", pair()), 201)
    :submit_by_key => (by_key.new_request("POST", "{team}/jobs", pair()), 201)
    :delete_job_by_key => (by_key.new_request("DELETE", job, ""), 204)
  }
}

type Step = write(Write) | write_thrice(Write) | restart | pass_13_hours
type Steps = List<Step> where it.size <= 8

fn expect_limited_to_two(steps: [Step]) {
  with_daily_writes(2, () => {
    var ann = sign_up("ann"), hour = 0, sent = 0, hours_of_writes = List<Int>()
    bo = sign_up("bo")
    for step in steps {
      match step {
        :write(kind) | :write_thrice(kind) => for _ in 0..(if step is :write(_) { 1 } else { 3 }) {
          sent += 1
          (call, success) = prepare(kind, ann, bo, "{sent}")
          if hours_of_writes.count(at => hour - at < 24) < 2 {
            expect call.send().status() == success
            hours_of_writes.push(hour)
          } else {
            before = stored_rows()
            expect call.send().status() == 429 and stored_rows() == before
          }
        }
        :restart => {
          kill()
          start([])
        }
        :pass_13_hours => {
          move_clock(13h)
          hour += 13
          ann = log_in("ann")
        }
      }
    }

    // Bo is in all of Ann's teams, and still has his own writes, even in one that she made.
    team = create_team(ann, "Shared")
    _ = add_to_team(ann, team, bo)
    expect submit_once(bo, team, "own") == 201
    expect submit_once(new_key(log_in("bo"), team).0, team, "own") == 201
  })
}

test "an account's remembered writes are limited, whatever teams and keys it uses" (steps: Steps) {
  set_time_limit(5m)
  expect_limited_to_two(steps)
}

test "each kind of write counts toward the remembered writes" {
  expect_limited_to_two([:write_thrice(each(Write.all))])
}
