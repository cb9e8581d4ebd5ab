import server/scenarios { Reply, TestClient, day, send_sigterm, set_disk_fault, start, wait }
import ./limits { Limits }
import ./samples { sum_under_100 }
import ./scenes {
  add_to_team, create_team, limited_json, log_in, new_key, sign_up, submit_case, with_server,
  with_settings,
}

with scenarios

const at_once = 20ms
const promptly = 250ms

data Timed { reply: Reply, took: Duration, came_at: MonotonicTime }

fn timed_get(client: TestClient, path: Str) -> Timed {
  sent_at = Clock.monotonic()
  reply = client.get(path)
  came_at = Clock.monotonic()
  Timed { reply, took: came_at - sent_at, came_at }
}

fn Timed.is_shrinking(self) -> Bool {
  @reply.status() == 200
    and @reply.text_at("status") == "shrinking"
    and @reply.json_at("result") == "null"
}

// Whether it's how [60, -7, 60, 3] ends when nobody waits.
fn Timed.is_done(self) -> Bool {
  @reply.status() == 200
    and @reply.text_at("status") == "done"
    and (@reply.json_at("result"), @reply.json_at("positions")) == ("[100]", "null")
    and (@reply.int_at("steps"), @reply.int_at("attempts")) == (2, 138)
}

// The scene gets a member, a key, their team, and a job that goes on for about 14 seconds.
fn with_slow_job(scene: fn(TestClient, TestClient, Text, Text)) {
  with_server(() => {
    start(["WORKERS=1", "SLICE_ATTEMPTS=1"])
    ann = sign_up("ann")
    team = create_team(ann, "Red")
    (script, _) = new_key(ann, team)
    set_disk_fault(:slow(100ms))
    scene(ann, script, team, submit_case(script, team, sum_under_100, [60, -7, 60, 3]))
  })
}

// Starts a wait of 20 seconds, and acts a second later. Returns the reply, which has to be prompt.
fn reply_after(client: TestClient, job: Str, act: concurrent fn()) -> Reply {
  (waited, acted_at) = tasks.all(
    () => timed_get(client, "{job}?wait=20"),
    () => {
      wait(1s)
      act()
      Clock.monotonic()
    },
  )

  expect waited.took >= 1s and waited.came_at <= acted_at + promptly
  waited.reply
}

test "a key gets its result in one request, and at once from then on" {
  with_server(() => {
    ann = sign_up("ann")
    team = create_team(ann, "Red")
    (script, _) = new_key(ann, team)
    job = submit_case(script, team, sum_under_100, [60, -7, 60, 3])
    first = timed_get(script, "{job}?wait=20")
    expect first.is_done() and first.took < 1s
    for query in ["?wait=20", "?wait=0", ""] {
      again = timed_get(script, "{job}{query}")
      expect again.is_done() and again.reply.body == first.reply.body and again.took < at_once
    }
  })
}

test "a member gets a result and its positions in one request" {
  with_server(() => {
    ann = sign_up("ann")
    jobs = "{create_team(ann, "Red")}/jobs"
    set_disk_fault(:slow(100ms))  // so that it isn't done before she asks
    case = limited_json(sum_under_100, [30, 25, 40, 12, 33], Limits { only_submitted: true })
    done = ann.get("{jobs}/{ann.post(jobs, case).text_at("id")}?wait=20")
    expect (done.json_at("result"), done.json_at("positions")) == ("[30,40,33]", "[0,2,4]")
  })
}

test "a wait that runs out gives the job as it stands by then" {
  with_slow_job((_, script, _, job) => {
    waited = timed_get(script, "{job}?wait=1")
    expect waited.is_shrinking() and 1s <= waited.took <= 1s + promptly
    expect waited.reply.int_at("attempts") >= 5
    for query in ["?wait=0", ""] {
      plain = timed_get(script, "{job}{query}")
      expect plain.is_shrinking() and plain.took < at_once
    }
  })
}

test "a wait ends on time even if nothing is saved meanwhile" {
  with_slow_job((ann, _, _, job) => {
    set_disk_fault(:slow(25s))
    waited = timed_get(ann, "{job}?wait=20")
    expect waited.is_shrinking() and 20s <= waited.took <= 20s + promptly
  })
}

test "several requests wait for one job, each for its own time, and change nothing about it" {
  with_slow_job((ann, script, _, job) => {
    (waits, done_at) = tasks.all(
      () => tasks.map([(script, 1), (script, 20), (ann, 20)], ((client, seconds)) => {
        timed_get(client, "{job}?wait={seconds}")
      }),
      () => {
        while ann.get(job).text_at("status") != "done" { wait(20ms) }
        Clock.monotonic()
      },
    )

    expect waits[0].is_shrinking() and 1s <= waits[0].took <= 1s + promptly
    for long in waits[1..] {
      expect long.is_done() and long.took > 5s and long.came_at <= done_at - 20ms + promptly
    }
  })
}

test "a wait ends with 404 when its job or its team is deleted" {
  (is_by_key, deletes_team) = (each(false, true), each(false, true))
  with_slow_job((ann, script, team, job) => {
    waiter = if is_by_key { script } else { ann }
    doomed = if deletes_team { team } else { job }
    expect reply_after(waiter, job, () => { expect ann.delete(doomed).status() == 204 }).status()
      == 404

    again = timed_get(ann, "{job}?wait=20")
    expect again.reply.status() == 404 and again.took < at_once
  })
}

test "a wait ends with 404 when its key is revoked or its member is removed" {
  is_by_key = each(false, true)
  with_slow_job((ann, _, team, job) => {
    bo = sign_up("bo")
    (waiter, way_in) = if is_by_key {
      new_key(ann, team)
    } else {
      (copy bo, add_to_team(ann, team, bo))
    }

    expect reply_after(waiter, job, () => { expect ann.delete(way_in).status() == 204 }).status()
      == 404
  })
}

test "a session that logs out during its wait isn't given the job, but the member's other one is" {
  with_slow_job((ann, _, _, job) => {
    leaving = log_in("ann")
    (left, stayed, _) = tasks.all(
      () => leaving.get("{job}?wait=20"),
      () => timed_get(ann, "{job}?wait=20"),
      () => {
        wait(1s)
        expect leaving.post("/logout", "").status() == 204
      },
    )

    expect left.status() == 401 and left.text_at("error") == leaving.get(job).text_at("error")
    expect stayed.is_done()
  })
}

test "a session from days ago, and from before a restart, can still wait" {
  with_slow_job((ann, _, _, job) => {
    wait(day * 3)
    start([])
    expect timed_get(ann, "{job}?wait=20").is_done()
  })
}

test "an outsider isn't kept waiting, which would show that the job is there" {
  with_slow_job((_, _, team, job) => {
    bo = sign_up("bo")
    blue = create_team(bo, "Blue")
    for outsider in [bo, new_key(bo, blue).0] {
      for path in [job, job.replace(team, blue), "{team}/jobs/none"] {
        refused = timed_get(outsider, "{path}?wait=20")
        expect refused.reply.status() == 404 and refused.took < at_once
      }
    }
  })
}

test "a wait that isn't a whole number from 0 to 20 gets 400, and other routes ignore it" {
  with_slow_job((ann, _, team, job) => {
    for seconds in ["21", "-1", "1.5", "soon", "", "1e1", "99999999999999999999", "1&wait=2"] {
      expect ann.get("{job}?wait={seconds}").status() == 400
    }

    expect ann.get("{team}/jobs/none?wait=21").status() == 400
    for path in ["{job}/vectors?wait=20", "{team}/jobs?wait=soon", "{job}?other=soon"] {
      other = timed_get(ann, path)
      expect other.reply.status() == 200 and other.took < at_once
    }
  })
}

test "a server that's told to stop answers its waits at once" {
  with_slow_job((_, script, _, job) => {
    (waited, _) = tasks.all(
      () => timed_get(script, "{job}?wait=20"),
      () => {
        wait(1s)
        send_sigterm()
      },
    )

    expect waited.is_shrinking() and 1s <= waited.took <= 1s + promptly
    start([])
    expect timed_get(script, "{job}?wait=20").is_done()
  })
}

test "waits count as open requests, until their clients hang up" {
  set_time_limit(120s)
  with_slow_job((ann, script, _, job) => {
    _ = tasks.all(
      () => tasks.map_index(128, max_tasks: 128, _ => script.with_timeout(1s).get("{job}?wait=20")),
      () => {
        wait(500ms)
        expect script.get(job).status() == 429 and ann.get(job).status() == 200
      },
    )

    wait(promptly)
    waits = tasks.map_index(120, max_tasks: 120, _ => timed_get(script, "{job}?wait=1"))
    expect waits.all(waited => waited.is_shrinking() and waited.took >= 1s)
  })
}

table Burst | waits: Size {
  one       | 1
  four      | 4
  eight     | 8
  flood     | 50
}

type Bursts = List<Burst> where it.size <= 14

// Each team sends one burst, just after the team before it.
fn expect_waits_shared(bursts: [Burst]) {
  // That's a 32nd of the slots that 512 MB gives, so three teams here stand for 101 there.
  with_settings(["MAX_LONG_RUNNING=48", "WORKERS=1", "SLICE_ATTEMPTS=1"], () => {
    (ann, bo) = (sign_up("ann"), sign_up("bo"))
    finished = submit_case(bo, create_team(bo, "Blue"), sum_under_100, [60, -7, 60, 3])
    expect timed_get(bo, "{finished}?wait=20").is_done()
    teams = bursts.map(_ => create_team(ann, "A team"))
    scripts = teams.map(team => new_key(ann, team).0)
    set_disk_fault(:slow(50ms))
    jobs = teams.map(team => submit_case(ann, team, sum_under_100, [60, -7, 60, 3]))

    // The second round shows that the first gave its room back.
    for _ in 0..2 {
      (held, _) = tasks.all(
        () => tasks.map_index(bursts.size, max_tasks: 14, i => {
          wait(10ms * i)
          waits = tasks.map_index(
            bursts[i].waits,
            max_tasks: 50,
            _ => timed_get(scripts[i], "{jobs[i]}?wait=2"),
          )
          expect waits.all(
            it => it.is_shrinking() and (it.took < promptly or 2s <= it.took <= 2s + promptly)
          )
          waits.count(it => it.took >= 2s)
        }),
        () => {
          wait(500ms)
          sent_at = Clock.monotonic()
          _ = tasks.all(
            () => log_in("bo"),
            () => {
              expect tasks.map(
                ["", "?wait=20"],
                query => timed_get(bo, "{finished}{query}").is_done(),
              ) == [true, true]
            },
          )
          expect Clock.monotonic() - sent_at < promptly
        },
      )

      expect held.sum() >= min(bursts.sum(burst => burst.waits), 32)
      if bursts.size <= 3 {
        for i, burst in bursts { expect held[i] >= min(burst.waits, 4) }
      }
    }
  })
}

test "however teams' waits crowd in, none is late, nobody queues, and each team has its share" (
  bursts: Bursts,
) {
  set_time_limit(5m)
  expect_waits_shared(bursts)
}

test "waits can't crowd out other requests, even if they're all teams' first few" {
  expect_waits_shared(List.filled_by(14, i => if i == 0 { Burst.flood } else { Burst.four }))
}

test "one team's waits can't crowd out the first four of another's" {
  expect_waits_shared([:flood, :flood, :four])
}
