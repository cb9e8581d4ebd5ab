// Tries writes with an idempotency-key on the built server, for the memory that they take.
import tasks
import ./helpers/api { new_team, sign_up }
import ./helpers/cases { neighbors_case }
import ./helpers/checks { check }
import ./helpers/scenarios { WriteFlood, check_write_flood }
import ./helpers/server { Setup, start, stop }

fn check_busy_day() {
  setup = Setup { data: "busy" }
  var server = start(setup)
  (script, case) = (new_team(sign_up("bo")), neighbors_case([4, 9, 9]))
  first = script.submit_once(case, "first") else panic("the first write got 429")
  accepted = tasks.map_index(19_999, max_tasks: 16, i => script.submit_and_delete(case, "{i}"))
  check(not accepted.has(false), "a team can make 20,000 writes in a day")
  check(script.submit_once(case, "first") == some(first), "the first is still remembered")

  stop(server)
  server = start(setup)
  check(script.submit_once(case, "first") == some(first), "it's remembered after a restart")
  check(script.newest_jobs().size == 1, "a repeat makes no job")
  stop(server)
}

fn main() {
  check_busy_day()

  // Together these are more than 64 MB can remember.
  flood = WriteFlood { teams: 100, keys_each: 1, writes_each: 900 }
  check_write_flood(Setup { data: "flood", memory: "64M" }, flood)
}
