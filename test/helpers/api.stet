// Calls the server as its users would.
import json { Json }
import settings
import tasks
import web
import ./checks { check }

data Joined is Json { token: Text }
data Made is Json { id: Text }
data Key is Json { key: Text }

pub data Job is Json {
  id: Text,
  steps: Int,
  attempts: Int,
  result: List<Int>?,
  positions: List<Int>?,
}

data Jobs is Json { jobs: List<Job> }
data Refusal is Json { error: Text }

// A team's CI script.
pub data Script { api: web.Client, team: Text }

pub fn sign_up(name: Str) -> web.Client { signed_in_by("/join", name) }
pub fn log_in(name: Str) -> web.Client { signed_in_by("/login", name) }

fn signed_in_by(path: Url, name: Str) -> web.Client {
  url = settings.url("URL") else panic("URL isn't set")
  var api = web.Client { site: web.site(url) }
  login = json.object().put("name", name).put("password", "a long password").finish()
  api.auth = web.bearer_from_secret(api.post_json<Joined>(path, login).token, url)
  api
}

pub fn new_team(founder: web.Client) -> Script {
  new_key(founder, founder.post_json<Made>("/teams", `{"name":"A team"}`).id)
}

pub fn new_key(member: web.Client, team: Str) -> Script {
  url = settings.url("URL") else panic("URL isn't set")
  key = member.post_json<Key>("/teams/{team}/keys", `{"label":"ci"}`).key
  Script { api: web.Client { site: web.site(url), auth: web.bearer_from_secret(key, url) }, team }
}

// For a request that may be refused. Any status will do, but there has to be a reply.
fn reply_to(api: web.Client, path: Url, request: web.Request) -> web.Response {
  match api.send(path, request) {
    :response(reply) => reply
    other => panic("there was no reply: {other}")
  }
}

pub fn status_of(api: web.Client, method: Str, path: Url, body: web.Body = :empty) -> Int {
  reply_to(api, path, web.Request { method, body }).status
}

pub fn deletes(api: web.Client, path: Url) -> Bool { status_of(api, "DELETE", path) == 204 }

pub fn id_of(member: web.Client) -> Text { member.get_json<Made>("/me").id }

// The member adds their heir to the team, and leaves it.
pub fn hand_over(member: web.Client, team: Str, heir: web.Client) {
  added = status_of(member, "PUT", "/teams/{team}/members/{id_of(heir)}")
  check(
    added == 204 and deletes(member, "/teams/{team}/members/{id_of(member)}"),
    "a team can be handed over",
  )
}

pub fn Script.submit(self, case: Str) -> Text {
  @api.post_json<Made>("/teams/{@team}/jobs", case).id
}

// Returns "201", or a refusal's status and code, as in "409 conflict".
pub fn Script.answer_to(self, case: Str) -> Text {
  // A case may wait for 20 s if memory is short.
  request = web.Request { method: "POST", body: :json(case), timeout: 30s }
  reply = reply_to(@api, "/teams/{@team}/jobs", request)
  if reply.status == 201 {
    "201"
  } else {
    "{reply.status} {json.decode<Refusal>(reply.body).error}"
  }
}

// Submits the case with that idempotency-key. Returns the job's id, or none if it got 429.
pub fn Script.submit_once(self, case: Str, key: Str) -> Text? {
  request = web.Request { method: "POST", headers: [("idempotency-key", key)], body: :json(case) }
  reply = reply_to(@api, "/teams/{@team}/jobs", request)
  if reply.status == 429 { return none }
  if reply.status != 201 { panic("a case with an idempotency-key got {reply.status}") }
  json.decode<Made>(reply.body).id
}

// Does that and deletes the job, so that only the write is remembered. Returns false if it got 429.
pub fn Script.submit_and_delete(self, case: Str, key: Str) -> Bool {
  id = @submit_once(case, key) else return false
  check(deletes(@api, "/teams/{@team}/jobs/{id}"), "a job can be deleted")
  true
}

// Submits the case until it's refused, and returns how often it was accepted, and the refusal.
pub fn Script.fill(self, case: Str) -> (Int, Text) {
  var accepted = 0
  loop {
    answer = @answer_to(case)
    if answer != "201" { return (accepted, answer) }
    accepted += 1
  }
}

pub fn Script.job(self, id: Str) -> Job { @api.get_json<Job>("/teams/{@team}/jobs/{id}") }

pub fn Script.finished(self, id: Str) -> Job {
  for _ in 0..6_000 {
    job = @job(id)
    if job.result is not none { return job }
    _ = tasks.sleep(10ms)
  }

  panic("a job didn't finish")
}

pub fn Script.newest_jobs(self) -> List<Job> {
  @api.get_json<Jobs>("/teams/{@team}/jobs?limit=200").jobs
}
