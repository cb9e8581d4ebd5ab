import tasks
import server/scenarios { Call, TestClient, kill, move_clock, start, stored_rows, wait }
import ./limits { Limits }
import ./scenes {
  add_to_team, case_json, create_team, limited_json, log_in, new_key, sign_up, submit_case,
  with_server, with_settings,
}

with scenarios

expect write_limit_for(512 << 20).per_account == 25_600

fn once(client: TestClient, key: Str) -> TestClient { client.with_header("idempotency-key", key) }

fn pair() -> Text { case_json(:no_equal_neighbors, [7, 7]) }

fn submit_once(client: TestClient, team: Str, key: Str) -> Int {
  once(client, key).post("{team}/jobs", pair()).status()
}

type Write =
  | make_team
  | delete_team
  | add_member
  | remove_member
  | make_key
  | revoke_key
  | submit
  | submit_by_key
  | delete_job_by_key

// Sets up a write, in a new team with a new key, and returns it with the status of its success.
fn prepare(kind: Write, member: TestClient, other: TestClient, key: Str) -> (Call, Int) {
  team = create_team(member, "A team")
  (seat, (script, key_path)) = (add_to_team(member, team, other), new_key(member, team))
  job = submit_case(member, team, :no_equal_neighbors, [7, 7])
  expect member.get("{job}?wait=20").text_at("status") == "done"

  (by_member, by_key) = (once(member, key), once(script, key))
  match kind {
    :make_team => (by_member.new_request("POST", "/teams", `{"name":"Red"}`), 201)
    :delete_team => (by_member.new_request("DELETE", team, ""), 204)
    :add_member => (by_member.new_request("PUT", seat, ""), 204)
    :remove_member => (by_member.new_request("DELETE", seat, ""), 204)
    :make_key => (by_member.new_request("POST", "{team}/keys", `{"label":"ci"}`), 201)
    :revoke_key => (by_member.new_request("DELETE", key_path, ""), 204)
    :submit => (by_member.new_request("POST", "{team}/jobs", pair()), 201)
    :submit_by_key => (by_key.new_request("POST", "{team}/jobs", pair()), 201)
    :delete_job_by_key => (by_key.new_request("DELETE", job, ""), 204)
  }
}

type Step = write(Write) | write_thrice(Write) | restart | pass_13_hours
type Steps = List<Step> where it.size <= 8

fn expect_limited_to_two(steps: [Step]) {
  with_settings(["DAILY_WRITES=2"], () => {
    var ann = sign_up("ann"), hour = 0, sent = 0, hours_of_writes = List<Int>()
    bo = sign_up("bo")
    for step in steps {
      match step {
        :write(kind) | :write_thrice(kind) => for _ in 0..(if step is :write(_) { 1 } else { 3 }) {
          sent += 1
          (call, success) = prepare(kind, ann, bo, "{sent}")
          if hours_of_writes.count(at => hour - at < 24) < 2 {
            expect call.send().status() == success
            hours_of_writes.push(hour)
          } else {
            before = stored_rows()
            expect call.send().status() == 429 and stored_rows() == before
          }
        }
        :restart => {
          kill()
          start([])
        }
        :pass_13_hours => {
          move_clock(13h)
          hour += 13
          ann = log_in("ann")
        }
      }
    }

    // Bo is in all of Ann's teams, and still has his own writes, even in one that she made.
    team = create_team(ann, "Shared")
    _ = add_to_team(ann, team, bo)
    expect submit_once(bo, team, "own") == 201
    expect submit_once(new_key(log_in("bo"), team).0, team, "own") == 201
  })
}

test "an account's remembered writes are limited, whatever teams and keys it uses" (steps: Steps) {
  set_time_limit(5m)
  expect_limited_to_two(steps)
}

test "each kind of write counts toward the remembered writes" {
  expect_limited_to_two([:write_thrice(each(Write.all))])
}

test "at the limit, a repeat gets its first reply, and a write with no key is done" {
  with_settings(["DAILY_WRITES=2"], () => {
    ann = sign_up("ann")
    team = create_team(ann, "Red")
    calls = [
      once(ann, "team").new_request("POST", "/teams", `{"name":"Blue"}`),
      once(ann, "job")
        .new_request("POST", "{team}/jobs", case_json(:no_equal_neighbors, [7, 7], "cart")),
    ]

    // A write that's refused doesn't count, and its own refusal comes first.
    expect submit_once(ann, "/teams/none", "refused") == 404
    replies = calls.map(call => call.send())
    expect replies[0].text_at("name") == "Blue" and replies[1].text_at("label") == "cart"
    expect submit_once(ann, "/teams/none", "refused") == 404

    wait(1s)
    start([])
    for i, call in calls {
      repeat = call.send()
      expect repeat.status() == 201 and repeat.body == replies[i].body
      expect repeat.contains("x-already-done") and not replies[i].contains("x-already-done")
    }

    expect once(ann, "job").post("{team}/jobs", pair()).text_at("error") == "key_reused"
    expect once(ann, " ").post("{team}/jobs", pair()).text_at("error") == "odd_key"
    expect once(ann, "new").post("{team}/jobs", pair()).text_at("error") == "too_many"
    expect ann.post("{team}/jobs", pair()).status() == 201
    expect ann.get("{team}/jobs").int_at("jobs.size") == 2
  })
}

test "a write is remembered and counted for 24 hours, and then takes no room" {
  with_settings(["DAILY_WRITES=1"], () => {
    ann = sign_up("ann")
    team = create_team(ann, "Red")
    first = once(ann, "first").new_request("POST", "{team}/jobs", pair())
    id = first.send().text_at("id")
    move_clock(24h - 1s)
    expect first.send().text_at("id") == id and submit_once(ann, team, "second") == 429
    move_clock(1s)
    expect first.send().text_at("id") != id and submit_once(ann, team, "second") == 429

    move_clock(24h)
    wait(2m)
    expect stored_rows("remembered").is_empty()
  })
}

test "when an account's keys race for its last remembered write, one gets it" {
  with_settings(["DAILY_WRITES=1"], () => {
    ann = sign_up("ann")
    teams = List.filled_by(3, _ => create_team(ann, "A team"))
    scripts = teams.map(team => new_key(ann, team).0)
    statuses =
      simulate(only: [], () => tasks.map_index(3, i => submit_once(scripts[i], teams[i], "k")))
    expect statuses.sorted() == [201, 429, 429]
  })
}

// Returns how many more writes with a key this client can make.
fn use_up(client: TestClient, team: Str) -> Int {
  for count in 0..1_000 {
    reply = once(client, "{count}").post("{team}/jobs", pair())
    if reply.status() == 429 { return count }
    expect reply.status() == 201
  }

  panic("there's no limit")
}

test "someone who has left and the keys that they left behind don't share their remembered writes" {
  is_ann_first = each(false, true)
  with_settings(["DAILY_WRITES=3"], () => {
    (ann, bo) = (sign_up("ann"), sign_up("bo"))
    own = create_team(ann, "Own")
    teams = List.filled_by(2, _ => create_team(ann, "Handed over"))
    scripts = teams.map(team => new_key(ann, team).0)
    for team in teams {
      _ = add_to_team(ann, team, bo)
      expect ann.delete(add_to_team(ann, team, ann)).status() == 204
    }

    if is_ann_first { expect use_up(ann, own) == 3 }
    expect use_up(scripts[0], teams[0]) == 103 and use_up(scripts[1], teams[1]) == 100
    if not is_ann_first { expect use_up(ann, own) == 3 }
    expect use_up(bo, teams[0]) == 3
  })
}

test "a repeat gets exactly its first reply, even once its job is done and deleted" {
  with_server(() => {
    ann = sign_up("ann")
    team = create_team(ann, "Red")
    (script, _) = new_key(ann, team)
    case = limited_json(:no_equal_neighbors, [4, 9, 9], Limits { only_submitted: true })
    call = once(script, "r").new_request("POST", "{team}/jobs", case)
    first = call.send()
    expect first.status() == 201 and first.text_at("status") == "shrinking"

    job = "{team}/jobs/{first.text_at("id")}"
    done = script.get("{job}?wait=20")
    expect (done.json_at("result"), done.json_at("positions")) == ("[9,9]", "[1,2]")
    expect script.delete(job).status() == 204

    repeat = call.send()
    expect repeat.status() == 201 and repeat.body == first.body
    expect script.get("{team}/jobs").int_at("jobs.size") == 0
  })
}

test "a bad or reused idempotency-key is refused before a case that doesn't fail" {
  with_server(() => {
    ann = sign_up("ann")
    team = create_team(ann, "Red")
    passing = case_json(:no_equal_neighbors, [1, 2])
    expect once(ann, "k").post("{team}/jobs", passing).text_at("error") == "does_not_fail"
    expect submit_once(ann, team, "k") == 201
    expect once(ann, "k").post("{team}/jobs", passing).text_at("error") == "key_reused"
    expect once(ann, " ").post("{team}/jobs", passing).text_at("error") == "odd_key"
  })
}

test "the same idempotency-key from another of the team's keys is a new write" {
  with_server(() => {
    ann = sign_up("ann")
    team = create_team(ann, "Red")
    scripts = List.filled_by(2, _ => new_key(ann, team).0)
    case = case_json(:no_equal_neighbors, [4, 9, 9])
    replies = scripts.map(script => once(script, "r").post("{team}/jobs", case))
    expect replies.all(reply => reply.status() == 201)
    expect replies[0].text_at("id") != replies[1].text_at("id")
    expect ann.get("{team}/jobs").int_at("jobs.size") == 2
  })
}

test "a repeat of making a key makes no other, and doesn't show the first again" {
  with_server(() => {
    ann = sign_up("ann")
    team = create_team(ann, "Red")
    _ = new_key(ann, team)
    call = once(ann, "k").new_request("POST", "{team}/keys", `{"label":"nightly"}`)
    (first, repeat) = (call.send(), call.send())
    expect first.status() == 201
    expect repeat.status() == 409 and repeat.text_at("error") == "already_done"
    expect not repeat.contains(first.text_at("key"))
    expect ann.get("{team}/keys").int_at("keys.size") == 2
  })
}

test "a key's writes are remembered, and it can make more, once its maker's account is deleted" {
  with_server(() => {
    (ann, bo) = (sign_up("ann"), sign_up("bo"))
    team = create_team(ann, "Red")
    _ = (new_key(ann, team), add_to_team(ann, team, bo))
    (script, _) = new_key(bo, team)
    (jobs, case) = ("{team}/jobs", case_json(:no_equal_neighbors, [4, 9, 9]))
    first = once(script, "one").post(jobs, case)
    expect bo.delete("/me").status() == 204
    wait(10s)
    start([])

    repeat = once(script, "one").post(jobs, case)
    expect repeat.status() == 201 and repeat.body == first.body
    expect once(script, "two").post(jobs, case).status() == 201
    expect ann.get(jobs).int_at("jobs.size") == 2
  })
}
