// A service that shrinks teams' failing vectors on shared workers. NOTES.md lists the rules that
// must always hold, and README.md says what checks each of them.
must only panic explicitly

import cores
import settings
import system
import server/auth
import server/config
import server/http
import server/members
import server/private_rows
import server/saved_state
import ./access
import ./accounts
import ./catalog
import ./ci_keys
import ./jobs
import ./repeats
import ./room
import ./state { database }
import ./teams
import ./workers

// These are the only ways to look inside a team's rows.
claim never uses private_rows.read_as except [
  access.as_member,
  access.as_member_or_key,
  access.as_worker,
  state.State.rules,
]

fn add_routes(edit router: http.Router<Text>, pool: workers.Pool) {
  accounts.add_routes(edit router)
  catalog.add_routes(edit router)
  teams.add_routes(edit router)
  ci_keys.add_routes(edit router)
  jobs.add_routes(edit router)
  router.background(() => workers.run(pool))
  router.background(repeats.sweep)
  router.health("/healthz", () => true)
}

fn sign_in(request: http.SignInRequest) -> auth.SignIn<Text> {
  members.identify_caller(request, database.members())
}

pub fn main() {
  memory = room.memory_limit()
  serve(
    workers.pool_from_settings(),
    room.shared_limit_for(memory),
    repeats.write_limit_for(memory),
  )
}

// Without `max_long_running`, the memory limit decides how many slots there are for waits and
// logins.
pub fn serve(
  pool: workers.Pool,
  shared_limit: room.SharedLimit,
  write_limit: repeats.WriteLimit,
  max_long_running: http.Count? = none,
) {
  system.private_file_modes()  // so that this machine's other users can't read what it saves
  host = settings.host("HOST") else "127.0.0.1"
  port = settings.port("PORT") else 8080
  http_config = http.Config {
    max_body: 65_536,
    max_long_running,
    calls_per_tenant: 128,  // so that a flood of requests leaves room for other teams' too
    logged_params: ["team", "id"],
  }

  store_options = saved_state.Options { idempotency_key_ttl: repeats.remembered_for }

  // Check the settings first, since opening the data may upgrade it, and that can't be undone.
  http_config.validate(host)
  with settings.Given = settings.give(shared_limit),
      settings.Given = settings.give(write_limit),
      saved_state.Store = database.open(store_options) {
    cores.each(config.core_count(port), _ => {
      http.serve(
        host,
        port,
        http_config,
        sign_in,
        http.coded_errors,
        (edit router) => add_routes(edit router, pool),
        store: database.upkeep(),
      )
    })
  }
}
