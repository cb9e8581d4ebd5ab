// Tries writes with an idempotency-key on the built server, for the memory that they take.
import tasks
import ./helpers/api { new_team, sign_up }
import ./helpers/cases { labeled_case, neighbors_case }
import ./helpers/checks { check }
import ./helpers/scenarios { check_not_locked_out }
import ./helpers/server { Setup, start, stop }

// Ann has a new team and key for each 900 writes. Together they're more than 64 MB can remember.
fn check_flood() {
  server = start(Setup { data: "flood", memory: "64M" })
  (ann, bo) = (sign_up("ann"), sign_up("bo"))
  (script, case) = (new_team(bo), labeled_case("x".repeat(200)))
  _ = tasks.map_index(100, max_tasks: 16, _ => {
    flooder = new_team(ann)
    for i in 0..900 {
      if not flooder.submit_and_delete(case, "{i}") { break }
    }
  })

  check_not_locked_out(bo, script)
  stop(server)
}

fn check_busy_day() {
  setup = Setup { data: "busy" }
  var server = start(setup)
  (script, case) = (new_team(sign_up("bo")), neighbors_case([4, 9, 9]))
  first = script.submit_once(case, "first") else panic("the first write got 429")
  accepted = tasks.map_index(19_999, max_tasks: 16, i => script.submit_and_delete(case, "{i}"))
  check(not accepted.has(false), "a team can make 20,000 writes in a day")
  check(script.submit_once(case, "first") == some(first), "the first is still remembered")

  stop(server)
  server = start(setup)
  check(script.submit_once(case, "first") == some(first), "it's remembered after a restart")
  check(script.newest_jobs().size == 1, "a repeat makes no job")
  stop(server)
}

fn main() {
  check_busy_day()
  check_flood()
}
