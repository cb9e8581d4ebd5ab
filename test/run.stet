// Tries the built server, for what a simulation can't show: real sockets and files, the largest
// cases, and a flood that keeps real workers busy.
import exec
import json { Json }
import settings
import tasks
import unix
import web

data Joined is Json { token: Text }
data Made is Json { id: Text }
data Key is Json { key: Text }
data Job is Json { id: Text, steps: Int, attempts: Int, result: List<Int>? }
data Jobs is Json { jobs: List<Job> }
data Vectors is Json { submitted: List<Int> }
data Refusal is Json { error: Text }

const longest = 100_000
const flood_size = 97  // With the three largest cases, this fills a team's quota of items.
const backlog_size = 1_000
const crowd_size = 600

// Starts the server, and waits until it says that it's ready.
fn start(variables: List<exec.EnvVar> = []) -> exec.Child {
  program = settings.program("PROGRAM") else panic("PROGRAM isn't set")
  options = exec.Start {
    output: :pipe,
    error: :inherit,
    settings: variables,
    overrides: exec.any_environment(),
  }

  :started(server) = exec.start(program, options) else panic("the server didn't start")
  if Exec.stream(server, :output)?.next() is none { panic("the server didn't start") }
  server
}

// A team's CI script.
type Script { api: web.Client, team: Text }

fn sign_up(name: Str) -> web.Client {
  url = settings.url("URL") else panic("URL isn't set")
  var api = web.Client { site: web.site(url) }
  login = json.object().put("name", name).put("password", "a long password").finish()
  api.auth = web.bearer_from_secret(api.post_json<Joined>("/join", login).token, url)
  api
}

fn new_team(founder: web.Client) -> Script {
  url = settings.url("URL") else panic("URL isn't set")
  team = founder.post_json<Made>("/teams", `{"name":"A team"}`).id
  key = founder.post_json<Key>("/teams/{team}/keys", `{"label":"ci"}`).key
  Script { api: web.Client { site: web.site(url), auth: web.bearer_from_secret(key, url) }, team }
}

fn case_json(property: Str, vector: List<Int>) -> Text {
  "\{\"property\":{property},\"vector\":{json.encode(vector)}}"
}

fn Script.submit(self, case: Str) -> Text { @api.post_json<Made>("/teams/{@team}/jobs", case).id }

// Returns "201", or a refusal's status and code, as in "409 conflict".
fn Script.answer_to(self, case: Str) -> Text {
  request = web.Request { method: "POST", body: :json(case) }
  :response(reply) = @api.send("/teams/{@team}/jobs", request) else panic("there was no reply")
  if reply.status == 201 {
    "201"
  } else {
    "{reply.status} {json.decode<Refusal>(reply.body).error}"
  }
}

// Submits the case until it's refused, and returns how often it was accepted, and the refusal.
fn Script.fill(self, case: Str) -> (Int, Text) {
  var accepted = 0
  loop {
    answer = @answer_to(case)
    if answer != "201" { return (accepted, answer) }
    accepted += 1
  }
}

fn Script.job(self, id: Str) -> Job { @api.get_json<Job>("/teams/{@team}/jobs/{id}") }

fn Script.finished(self, id: Str) -> Job {
  for _ in 0..6_000 {
    job = @job(id)
    if job.result is not none { return job }
    _ = tasks.sleep(10ms)
  }

  panic("a job didn't finish")
}

fn deletes(api: web.Client, path: Url) -> Bool {
  api.send(path, web.Request { method: "DELETE" }).status() == some(204)
}

fn check(holds: Bool, what: Literal) {
  if not holds { panic("it isn't true that {what}") }
}

fn Script.newest_jobs(self) -> List<Job> {
  @api.get_json<Jobs>("/teams/{@team}/jobs?limit=200").jobs
}

// Cy floods the server with one case, and Ann then submits the same one. Without turns between
// teams, Cy's jobs would be as far along as hers when it's done. With them, they've hardly begun.
// That compares work and not time, so it holds on a machine of any speed.
fn check_turns(ann: Script) {
  // With one worker and a save after each attempt, work arrives much faster than it's done.
  var server = start([
    exec.EnvVar { name: "WORKERS", value: "1" },
    exec.EnvVar { name: "SLICE_ATTEMPTS", value: "1" },
  ])

  cy = new_team(sign_up("cy"))
  case = neighbors_case([3, 8, 8])
  flood = tasks.map_index(backlog_size, max_tasks: 8, _ => cy.submit(case))
  whole = ann.finished(ann.submit(case))
  check(whole.result == some([0, 0]), "a case is shrunk behind a backlog")
  waiting = cy.newest_jobs()
  check(
    waiting.size == 200 and waiting.all(job => job.attempts < whole.attempts / 2),
    "a team's one job gets ahead of another team's flood",
  )

  // So this kill is sure to come while jobs are under way.
  _ = exec.stop(server, :kill, 0s)
  server = start()
  for id in flood {
    check(cy.finished(id) == Job { ..whole, id }, "a backlog outlasts a kill")
  }

  stop(server)
}

// More teams have a job than can have a feeder at once, and Ann then submits one. She has to get
// turns long before any of theirs is done.
fn check_crowd() {
  var server = start([
    exec.EnvVar { name: "DATA", value: "crowd" },
    exec.EnvVar { name: "STET_MEMORY", value: "64M" },  // room for 512 feeders
    exec.EnvVar { name: "WORKERS", value: "1" },
    exec.EnvVar { name: "SLICE_ATTEMPTS", value: "1" },
  ])

  founders = List.filled_by(crowd_size / 100, i => sign_up("founder-{i}"))
  crowd = tasks.map_index(crowd_size, max_tasks: 8, i => new_team(founders[i / 100]))
  ann = new_team(sign_up("ann"))
  case = neighbors_case([3, 8, 8])
  flood = tasks.map(crowd, max_tasks: 8, script => script.submit(case))
  id = ann.submit(case)
  var turns = 0
  while turns < 3 {
    _ = tasks.sleep(10ms)
    turns = ann.job(id).attempts
    check(crowd[0].job(flood[0]).result is none, "a team gets turns among a crowd of others")
  }

  stop(server)
}

fn neighbors_case(vector: List<Int>) -> Text { case_json(`{"name":"no_equal_neighbors"}`, vector) }

fn sevens(count: Size) -> Text { neighbors_case(List.filled(count, 7)) }

// Ann's 100 teams take all the room that they can, and Bo's team then uses its allowance.
fn check_allowance() {
  variables: List<exec.EnvVar> = [
    exec.EnvVar { name: "DATA", value: "allowance" },
    exec.EnvVar { name: "STET_MEMORY", value: "512M" },
  ]

  var server = start(variables)
  (large, pair, full) = (sevens(longest), neighbors_case([1, 1]), "507 service_full")
  ann = sign_up("ann")
  teams = List.filled_by(100, _ => new_team(ann))
  fills = teams.map(team => team.fill(large))
  check(fills[0] == (100, "409 conflict"), "a team alone reaches its quota")
  check(
    fills[1..].all(((accepted, refusal)) => accepted >= 1 and refusal == full),
    "each team gets its allowance, and is stopped by the shared limit",
  )

  check(fills[99].0 == 1, "the last team gets only its allowance")
  check(teams[0].answer_to(large) == "409 conflict", "a team's quota comes before the shared limit")

  bo = new_team(sign_up("bo"))
  small = bo.submit(neighbors_case([4, 9, 9]))
  check(bo.finished(small).result == some([0, 0]), "a case is shrunk past the shared limit")
  rest = bo.submit(sevens(longest - 3))
  check(bo.answer_to(pair) == full, "the allowance has 100,000 items")
  check(bo.answer_to(neighbors_case([1, 2])) == "422 does_not_fail", "a passing case gets 422")
  check(bo.newest_jobs().size == 2, "a refused case makes no job")

  check(deletes(bo.api, "/teams/{bo.team}/jobs/{rest}"), "a job can be deleted")
  check(bo.fill(pair) == (99, full), "the allowance has 100 jobs")

  stop(server)
  server = start(variables)
  check(bo.answer_to(pair) == full, "a restart makes no room")
  check(deletes(bo.api, "/teams/{bo.team}/jobs/{small}"), "a job can be deleted after a restart")
  check(bo.answer_to(pair) == "201", "deleting a job frees its room")
  for i, team in teams { check_all_finish(team, fills[i].0) }
  check_all_finish(bo, 100)

  for team in teams {
    check(deletes(ann, "/teams/{team.team}"), "a team can be deleted")
  }

  check(bo.answer_to(large) == "201", "deleting teams frees their room")
  stop(server)
}

// Three teams reach the shared limit with cases of `flood_length` items, and 101 others then use
// their allowances of items, in `cases_each` cases.
fn check_room_for_101(variables: List<exec.EnvVar>, flood_length: Size, cases_each: Size) {
  require flood_length > 0 and cases_each > 0

  server = start(variables + [exec.EnvVar { name: "STET_MEMORY", value: "512M" }])
  founders = [sign_up("ann"), sign_up("bo")]
  teams = List.filled_by(104, i => new_team(founders[i % 2]))
  flood = sevens(flood_length)
  fills = tasks.map_index(24, i => teams[i % 3].fill(flood))
  check(
    fills.sum(fill => fill.0) >= 10_240_000 / flood_length
      and fills.all(fill => fill.1 == "507 service_full"),
    "the shared limit is reached",
  )

  case = sevens(longest / cases_each)
  answers =
    tasks.map_index(101 * cases_each, max_tasks: 16, i => teams[3 + i % 101].answer_to(case))
  check(answers.all(answer => answer == "201"), "there's room for 101 allowances")
  stop(server)
}

fn check_all_finish(script: Script, count: Int) {
  jobs = script.newest_jobs()
  check(jobs.size == count, "no accepted case is dropped")
  for job in jobs {
    check(script.finished(job.id).result == some([0, 0]), "every job finishes")
  }
}

fn stop(server: exec.Child) {
  // On Windows, :term is a kill.
  stopped = exec.stop(server, :term, 10s)
  check(stopped is :exited(0) or Process.system() is :windows, "the server stops cleanly")
}

fn main() {
  var server = start()
  bo_in_person = sign_up("bo")
  (ann, bo) = (new_team(sign_up("ann")), new_team(bo_in_person))

  // The longest vectors, of the longest numbers.
  rising = List.filled_by(longest, i => Int.min_value() + i - (if i == 77_777 { 2 } else { 0 }))
  unsorted = bo.submit(case_json(`{"name":"sorted_after_insertion","value":0}`, rising))
  check(bo.finished(unsorted).result == some([0, -1]), "a long unsorted vector shrinks")
  stored = bo.api.get_json<Vectors>("/teams/{bo.team}/jobs/{unsorted}/vectors")
  check(stored.submitted == rising, "a long vector is kept")

  paired = List.filled_by(longest, i => Int.max_value() - i + (if i == 50_000 { 1 } else { 0 }))
  equal = bo.submit(neighbors_case(paired))
  check(bo.finished(equal).result == some([0, 0]), "a long vector with equal neighbors shrinks")

  huge = List.filled_by(longest, i => if i % 3 == 0 { Int.min_value() } else { Int.max_value() })
  sum_case = case_json(`{"name":"sum_under_bound","bound":123456789012345678}`, huge)
  whole = bo.finished(bo.submit(sum_case))
  check(whole.result == some([123456789012345678]), "a long vector with a huge sum shrinks")

  too_long = neighbors_case(List.filled(longest + 1, 0))
  check(bo.answer_to(too_long).starts_with("400 "), "a longer vector is refused")

  // Ann is still served during Bo's flood, and the server is killed as the last of it is accepted.
  (flood, _) = tasks.all(
    () => tasks.map_index(flood_size, max_tasks: 8, _ => bo.submit(sum_case)),
    () => {
      _ = tasks.sleep(200ms)
      small = ann.submit(neighbors_case([3, 8, 8]))
      check(ann.finished(small).result == some([0, 0]), "a case is shrunk during a flood")
    },
  )

  _ = exec.stop(server, :kill, 0s)
  server = start()
  for id in flood {
    check(bo.finished(id) == Job { ..whole, id }, "a resumed job ends as an uninterrupted one does")
  }

  check(bo.answer_to(sum_case) == "409 conflict", "a team's quota is enforced")
  check(bo.newest_jobs().size == flood_size + 3, "every job is listed")
  check(deletes(bo_in_person, "/teams/{bo.team}"), "a team at its quota can be deleted")
  stop(server)

  check_turns(ann)
  check_crowd()
  check_allowance()

  // These reach the limits on jobs and on items together.
  check_room_for_101([exec.EnvVar { name: "DATA", value: "many" }], 400, 100)

  // Here the workers fall behind, so nearly every job still holds its vector twice.
  check_room_for_101(
    [
      exec.EnvVar { name: "DATA", value: "behind" },
      exec.EnvVar { name: "WORKERS", value: "1" },
      exec.EnvVar { name: "SLICE_ATTEMPTS", value: "1" },
    ],
    33_000,
    3,
  )
}
