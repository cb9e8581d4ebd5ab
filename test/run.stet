// Tries the built server, for what a simulation can't show: real sockets and files, the largest
// cases, and a flood that keeps real workers busy.
import exec
import json { Json }
import settings
import tasks
import unix
import web

data Joined is Json { token: Text }
data Made is Json { id: Text }
data Key is Json { key: Text }
data Job is Json { id: Text, steps: Int, attempts: Int, result: List<Int>? }
data Jobs is Json { jobs: List<Job> }
data Vectors is Json { submitted: List<Int> }

const longest = 100_000
const flood_size = 97  // With the three largest cases, this fills a team's quota of items.
const backlog_size = 1_000
const crowd_size = 600

// Starts the server, and waits until it says that it's ready.
fn start(variables: List<exec.EnvVar> = []) -> exec.Child {
  program = settings.program("PROGRAM") else panic("PROGRAM isn't set")
  options = exec.Start {
    output: :pipe,
    error: :inherit,
    settings: variables,
    overrides: exec.any_environment(),
  }

  :started(server) = exec.start(program, options) else panic("the server didn't start")
  if Exec.stream(server, :output)?.next() is none { panic("the server didn't start") }
  server
}

// A team's CI script.
type Script { api: web.Client, team: Text }

fn sign_up(name: Str) -> web.Client {
  url = settings.url("URL") else panic("URL isn't set")
  var api = web.Client { site: web.site(url) }
  login = json.object().put("name", name).put("password", "a long password").finish()
  api.auth = web.bearer_from_secret(api.post_json<Joined>("/join", login).token, url)
  api
}

fn new_team(founder: web.Client) -> Script {
  url = settings.url("URL") else panic("URL isn't set")
  team = founder.post_json<Made>("/teams", `{"name":"A team"}`).id
  key = founder.post_json<Key>("/teams/{team}/keys", `{"label":"ci"}`).key
  Script { api: web.Client { site: web.site(url), auth: web.bearer_from_secret(key, url) }, team }
}

fn case_json(property: Str, vector: List<Int>) -> Text {
  "\{\"property\":{property},\"vector\":{json.encode(vector)}}"
}

fn Script.submit(self, case: Str) -> Text { @api.post_json<Made>("/teams/{@team}/jobs", case).id }

fn Script.status_of_submitting(self, case: Str) -> u16? {
  @api.send("/teams/{@team}/jobs", web.Request { method: "POST", body: :json(case) }).status()
}

fn Script.job(self, id: Str) -> Job { @api.get_json<Job>("/teams/{@team}/jobs/{id}") }

fn Script.finished(self, id: Str) -> Job {
  for _ in 0..6_000 {
    job = @job(id)
    if job.result is not none { return job }
    _ = tasks.sleep(10ms)
  }

  panic("a job didn't finish")
}

fn check(holds: Bool, what: Literal) {
  if not holds { panic("it isn't true that {what}") }
}

fn Script.newest_jobs(self) -> List<Job> {
  @api.get_json<Jobs>("/teams/{@team}/jobs?limit=200").jobs
}

// Cy floods the server with one case, and Ann then submits the same one. Without turns between
// teams, Cy's jobs would be as far along as hers when it's done. With them, they've hardly begun.
// That compares work and not time, so it holds on a machine of any speed.
fn check_turns(ann: Script) {
  // With one worker and a save after each attempt, work arrives much faster than it's done.
  var server = start([
    exec.EnvVar { name: "WORKERS", value: "1" },
    exec.EnvVar { name: "SLICE_ATTEMPTS", value: "1" },
  ])

  cy = new_team(sign_up("cy"))
  case = case_json(`{"name":"no_equal_neighbors"}`, [3, 8, 8])
  flood = tasks.map_index(backlog_size, max_tasks: 8, _ => cy.submit(case))
  whole = ann.finished(ann.submit(case))
  check(whole.result == some([0, 0]), "a case is shrunk behind a backlog")
  waiting = cy.newest_jobs()
  check(
    waiting.size == 200 and waiting.all(job => job.attempts < whole.attempts / 2),
    "a team's one job gets ahead of another team's flood",
  )

  // So this kill is sure to come while jobs are under way.
  _ = exec.stop(server, :kill, 0s)
  server = start()
  for id in flood {
    check(cy.finished(id) == Job { ..whole, id }, "a backlog outlasts a kill")
  }

  stop(server)
}

// More teams have a job than can have a feeder at once, and Ann then submits one. She has to get
// turns long before any of theirs is done.
fn check_crowd() {
  var server = start([
    exec.EnvVar { name: "DATA", value: "crowd" },
    exec.EnvVar { name: "STET_MEMORY", value: "64M" },  // room for 512 feeders
    exec.EnvVar { name: "WORKERS", value: "1" },
    exec.EnvVar { name: "SLICE_ATTEMPTS", value: "1" },
  ])

  founders = List.filled_by(crowd_size / 100, i => sign_up("founder-{i}"))
  crowd = tasks.map_index(crowd_size, max_tasks: 8, i => new_team(founders[i / 100]))
  ann = new_team(sign_up("ann"))
  case = case_json(`{"name":"no_equal_neighbors"}`, [3, 8, 8])
  flood = tasks.map(crowd, max_tasks: 8, script => script.submit(case))
  id = ann.submit(case)
  var turns = 0
  while turns < 3 {
    _ = tasks.sleep(10ms)
    turns = ann.job(id).attempts
    check(crowd[0].job(flood[0]).result is none, "a team gets turns among a crowd of others")
  }

  stop(server)
}

fn stop(server: exec.Child) {
  // On Windows, :term is a kill.
  stopped = exec.stop(server, :term, 10s)
  check(stopped is :exited(0) or Process.system() is :windows, "the server stops cleanly")
}

fn main() {
  var server = start()
  bo_in_person = sign_up("bo")
  (ann, bo) = (new_team(sign_up("ann")), new_team(bo_in_person))

  // The longest vectors, of the longest numbers.
  rising = List.filled_by(longest, i => Int.min_value() + i - (if i == 77_777 { 2 } else { 0 }))
  unsorted = bo.submit(case_json(`{"name":"sorted_after_insertion","value":0}`, rising))
  check(bo.finished(unsorted).result == some([0, -1]), "a long unsorted vector shrinks")
  stored = bo.api.get_json<Vectors>("/teams/{bo.team}/jobs/{unsorted}/vectors")
  check(stored.submitted == rising, "a long vector is kept")

  paired = List.filled_by(longest, i => Int.max_value() - i + (if i == 50_000 { 1 } else { 0 }))
  equal = bo.submit(case_json(`{"name":"no_equal_neighbors"}`, paired))
  check(bo.finished(equal).result == some([0, 0]), "a long vector with equal neighbors shrinks")

  huge = List.filled_by(longest, i => if i % 3 == 0 { Int.min_value() } else { Int.max_value() })
  sum_case = case_json(`{"name":"sum_under_bound","bound":123456789012345678}`, huge)
  whole = bo.finished(bo.submit(sum_case))
  check(whole.result == some([123456789012345678]), "a long vector with a huge sum shrinks")

  too_long = case_json(`{"name":"no_equal_neighbors"}`, List.filled(longest + 1, 0))
  check(bo.status_of_submitting(too_long) == some(400), "a longer vector is refused")

  // Ann is still served during Bo's flood, and the server is killed as the last of it is accepted.
  (flood, _) = tasks.all(
    () => tasks.map_index(flood_size, max_tasks: 8, _ => bo.submit(sum_case)),
    () => {
      _ = tasks.sleep(200ms)
      small = ann.submit(case_json(`{"name":"no_equal_neighbors"}`, [3, 8, 8]))
      check(ann.finished(small).result == some([0, 0]), "a case is shrunk during a flood")
    },
  )

  _ = exec.stop(server, :kill, 0s)
  server = start()
  for id in flood {
    check(bo.finished(id) == Job { ..whole, id }, "a resumed job ends as an uninterrupted one does")
  }

  check(bo.status_of_submitting(sum_case) == some(409), "a team's quota is enforced")
  check(bo.newest_jobs().size == flood_size + 3, "every job is listed")
  deleted = bo_in_person.send("/teams/{bo.team}", web.Request { method: "DELETE" })
  check(deleted.status() == some(204), "a team at its quota can be deleted")
  stop(server)

  check_turns(ann)
  check_crowd()
}
