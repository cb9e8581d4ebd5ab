// Helpers for the tests that run the real server on a simulated network, disk and clock.
import json
import settings
import server/scenarios { TestClient, anonymous, as_user }
import ./catalog { Property }
import ./limits { Limits }
import ./main as service
import ./repeats
import ./room
import ./workers

pub fn with_server(scene: fn()) { scenarios.run(service.main, scene) }

// Runs the server with those settings, each as "NAME=value". They may be its real ones, or those
// that `main` adds below.
pub fn with_settings(variables: [Str], scene: fn()) {
  scenarios.run(main, settings: variables, scene)
}

// A scene has no memory limit, so this has a setting for each limit that the memory would decide.
// Under any other name, its restarts would keep the last run's default providers, and start no
// workers.
fn main() {
  var pool = workers.pool_from_settings()
  var shared_limit = room.shared_limit_for(room.memory_limit())
  var write_limit = repeats.write_limit_for(room.memory_limit())
  if given("MAX_FEEDERS") is some(count) { pool.max_feeders = count }
  if given("SHARED_JOBS") is some(count) { shared_limit.load.jobs = count }
  if given("SHARED_ITEMS") is some(count) { shared_limit.load.items = count }
  if given("DAILY_WRITES") is some(count) { write_limit.per_account = count }
  service.serve(pool, shared_limit, write_limit, settings.int("MAX_LONG_RUNNING", 1, 1_000))
}

fn given(name: Literal) -> Int? { settings.int(name, 0, 100_000_000) }

pub fn sign_up(name: Str) -> TestClient { signed_in_by("/join", name) }
pub fn log_in(name: Str) -> TestClient { signed_in_by("/login", name) }

fn signed_in_by(path: Str, name: Str) -> TestClient {
  as_user(name).with_login(anonymous().post(path, "name={name}&password={name}+password", :form))
}

// Returns the new team's path.
pub fn create_team(founder: TestClient, name: Str) -> Text {
  "/teams/{founder.post("/teams", json.object().put("name", name).finish()).text_at("id")}"
}

// Returns the path of the newcomer's seat.
pub fn add_to_team(member: TestClient, team: Str, newcomer: TestClient) -> Text {
  seat = "{team}/members/{newcomer.get("/me").text_at("id")}"
  expect member.put(seat, "").status() == 204
  seat
}

pub fn case_json(property: Property, vector: List<Int>, label: Str = "") -> Text {
  json.object().put("property", property).put("vector", vector).put("label", label).finish()
}

pub fn limited_json(property: Property, vector: List<Int>, limits: Limits) -> Text {
  json.object().put("property", property).put("vector", vector).put("limits", limits).finish()
}

// Returns the new job's path.
pub fn submit_case(client: TestClient, team: Str, property: Property, vector: List<Int>) -> Text {
  "{team}/jobs/{client.post("{team}/jobs", case_json(property, vector)).text_at("id")}"
}

// Returns a client that signs in with a new key of the team's, and that key's path.
pub fn new_key(member: TestClient, team: Str) -> (TestClient, Text) {
  made = member.post("{team}/keys", json.object().put("label", "{member.name} ci").finish())
  script = as_user("{member.name}-ci").with_header("authorization", "Bearer {made.text_at("key")}")
  (script, "{team}/keys/{made.text_at("id")}")
}
