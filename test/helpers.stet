// Helpers for the scripts, which start the built server and call it as its users would.
import exec
import json { Json }
import settings
import tasks
import unix
import web

data Joined is Json { token: Text }
data Made is Json { id: Text }
data Key is Json { key: Text }

pub data Job is Json {
  id: Text,
  steps: Int,
  attempts: Int,
  result: List<Int>?,
  positions: List<Int>?,
}

data Jobs is Json { jobs: List<Job> }
data Refusal is Json { error: Text }

pub const longest = 100_000

// A slow server has one worker, which saves after each attempt, so work arrives much faster than
// it's done. With no `memory`, its limit is the machine's.
pub data Setup { data: Setting = "data", memory: Setting? = "512M", is_slow: Bool = false }

// Starts the server, and waits until it says that it's ready.
pub fn start(setup: Setup) -> exec.Child {
  var variables: List<exec.EnvVar> = [exec.EnvVar { name: "DATA", value: setup.data }]
  if setup.memory is some(limit) {
    variables.push(exec.EnvVar { name: "STET_MEMORY", value: limit })
  }

  if setup.is_slow {
    variables.push(exec.EnvVar { name: "WORKERS", value: "1" })
    variables.push(exec.EnvVar { name: "SLICE_ATTEMPTS", value: "1" })
  }

  program = settings.program("PROGRAM") else panic("PROGRAM isn't set")
  options = exec.Start {
    output: :pipe,
    error: :inherit,
    settings: variables,
    overrides: exec.any_environment(),
  }

  :started(server) = exec.start(program, options) else panic("the server didn't start")
  if Exec.stream(server, :output)?.next() is none { panic("the server didn't start") }
  server
}

pub fn stop(server: exec.Child) {
  // On Windows, :term is a kill.
  stopped = exec.stop(server, :term, 10s)
  check(stopped is :exited(0) or Process.system() is :windows, "the server stops cleanly")
}

// A team's CI script.
pub data Script { api: web.Client, team: Text }

pub fn sign_up(name: Str) -> web.Client { signed_in_by("/join", name) }
pub fn log_in(name: Str) -> web.Client { signed_in_by("/login", name) }

fn signed_in_by(path: Url, name: Str) -> web.Client {
  url = settings.url("URL") else panic("URL isn't set")
  var api = web.Client { site: web.site(url) }
  login = json.object().put("name", name).put("password", "a long password").finish()
  api.auth = web.bearer_from_secret(api.post_json<Joined>(path, login).token, url)
  api
}

pub fn new_team(founder: web.Client) -> Script {
  new_key(founder, founder.post_json<Made>("/teams", `{"name":"A team"}`).id)
}

pub fn new_key(member: web.Client, team: Str) -> Script {
  url = settings.url("URL") else panic("URL isn't set")
  key = member.post_json<Key>("/teams/{team}/keys", `{"label":"ci"}`).key
  Script { api: web.Client { site: web.site(url), auth: web.bearer_from_secret(key, url) }, team }
}

// For a request that may be refused. Any status will do, but there has to be a reply.
fn reply_to(api: web.Client, path: Url, request: web.Request) -> web.Response {
  match api.send(path, request) {
    :response(reply) => reply
    other => panic("there was no reply: {other}")
  }
}

pub fn status_of(api: web.Client, method: Str, path: Url, body: web.Body = :empty) -> Int {
  reply_to(api, path, web.Request { method, body }).status
}

pub fn deletes(api: web.Client, path: Url) -> Bool { status_of(api, "DELETE", path) == 204 }

pub fn id_of(member: web.Client) -> Text { member.get_json<Made>("/me").id }

// The member adds their heir to the team, and leaves it.
pub fn hand_over(member: web.Client, team: Str, heir: web.Client) {
  added = status_of(member, "PUT", "/teams/{team}/members/{id_of(heir)}")
  check(
    added == 204 and deletes(member, "/teams/{team}/members/{id_of(member)}"),
    "a team can be handed over",
  )
}

pub fn case_json(property: Str, vector: List<Int>) -> Text {
  "\{\"property\":{property},\"vector\":{json.encode(vector)}}"
}

pub fn limited_json(property: Str, vector: List<Int>, limits: Str) -> Text {
  "\{\"property\":{property},\"vector\":{json.encode(vector)},\"limits\":{limits}}"
}

pub fn sum_under(bound: Int) -> Text { "\{\"name\":\"sum_under_bound\",\"bound\":{bound}}" }

pub fn Script.submit(self, case: Str) -> Text {
  @api.post_json<Made>("/teams/{@team}/jobs", case).id
}

// Returns "201", or a refusal's status and code, as in "409 conflict".
pub fn Script.answer_to(self, case: Str) -> Text {
  // A case may wait for 20 s if memory is short.
  request = web.Request { method: "POST", body: :json(case), timeout: 30s }
  reply = reply_to(@api, "/teams/{@team}/jobs", request)
  if reply.status == 201 {
    "201"
  } else {
    "{reply.status} {json.decode<Refusal>(reply.body).error}"
  }
}

// Submits the case with that idempotency-key. Returns the job's id, or none if it got 429.
pub fn Script.submit_once(self, case: Str, key: Str) -> Text? {
  request = web.Request { method: "POST", headers: [("idempotency-key", key)], body: :json(case) }
  reply = reply_to(@api, "/teams/{@team}/jobs", request)
  if reply.status == 429 { return none }
  if reply.status != 201 { panic("a case with an idempotency-key got {reply.status}") }
  json.decode<Made>(reply.body).id
}

// Does that and deletes the job, so that only the write is remembered. Returns false if it got 429.
pub fn Script.submit_and_delete(self, case: Str, key: Str) -> Bool {
  id = @submit_once(case, key) else return false
  check(deletes(@api, "/teams/{@team}/jobs/{id}"), "a job can be deleted")
  true
}

// Submits the case until it's refused, and returns how often it was accepted, and the refusal.
pub fn Script.fill(self, case: Str) -> (Int, Text) {
  var accepted = 0
  loop {
    answer = @answer_to(case)
    if answer != "201" { return (accepted, answer) }
    accepted += 1
  }
}

pub fn Script.job(self, id: Str) -> Job { @api.get_json<Job>("/teams/{@team}/jobs/{id}") }

pub fn Script.finished(self, id: Str) -> Job {
  for _ in 0..6_000 {
    job = @job(id)
    if job.result is not none { return job }
    _ = tasks.sleep(10ms)
  }

  panic("a job didn't finish")
}

pub fn check(holds: Bool, what: Literal) {
  if not holds { panic("it isn't true that {what}") }
}

pub fn Script.newest_jobs(self) -> List<Job> {
  @api.get_json<Jobs>("/teams/{@team}/jobs?limit=200").jobs
}

pub fn neighbors_case(vector: List<Int>) -> Text {
  case_json(`{"name":"no_equal_neighbors"}`, vector)
}

pub fn labeled_case(label: Str) -> Text {
  property = json.object().put("name", "no_equal_neighbors")
  json.object().object("property", property).put("vector", [4, 9, 9]).put("label", label).finish()
}

pub fn sevens(count: Size) -> Text { neighbors_case(List.filled(count, 7)) }

// Checks that the service still has room for this member, their empty team and a newcomer.
pub fn check_not_locked_out(member: web.Client, script: Script) {
  id = script.submit_once(sevens(longest), "allowance") else panic("another team got 429")
  check(script.finished(id).result == some([0, 0]), "another team can use its allowance")
  _ = new_team(member)
  _ = sign_up("newcomer")
}

// Three teams reach the shared limit with cases of `flood_length` items, and 101 others then use
// their allowances of items, in `cases_each` cases.
pub fn check_room_for_101(
  setup: Setup,
  flood_length: Size,
  cases_each: Size,
  case_of: fn(Size) -> Text,
) {
  require flood_length > 0 and cases_each > 0

  server = start(setup)
  founders = [sign_up("ann"), sign_up("bo")]
  teams = List.filled_by(104, i => new_team(founders[i % 2]))
  flood = case_of(flood_length)
  fills = tasks.map_index(24, i => teams[i % 3].fill(flood))
  check(
    fills.sum(fill => fill.0) >= 10_240_000 / flood_length
      and fills.all(fill => fill.1 == "507 service_full"),
    "the shared limit is reached",
  )

  case = case_of(longest / cases_each)
  answers =
    tasks.map_index(101 * cases_each, max_tasks: 16, i => teams[3 + i % 101].answer_to(case))
  check(answers.all(answer => answer == "201"), "there's room for 101 allowances")
  stop(server)
}
