// Floods a server that has 512 MB with half a million idempotency keys, twice. README.md says how
// to run it.
import tasks
import ../test/helpers/api { Script, new_key, new_team, sign_up }
import ../test/helpers/cases { labeled_case, longest, sevens }
import ../test/helpers/scenarios { check_not_locked_out }
import ../test/helpers/server { Setup, start, stop }

fn check_flood(data: Setting, teams: Size, keys_each: Size, writes_each: Size, kept: Size) {
  server = start(Setup { data })
  (ann, bo) = (sign_up("ann"), sign_up("bo"))
  (script, case) = (new_team(bo), labeled_case("x".repeat(200)))
  var flooders = List<Script>()
  for _ in 0..teams {
    first = new_team(ann)
    for _ in 1..keys_each { flooders.push(new_key(ann, first.team)) }
    flooders.push(first)
  }

  _ = tasks.map(flooders, max_tasks: 16, flooder => {
    for i in 0..writes_each { _ = flooder.submit_and_delete(case, "{i}") }
  })

  for _ in 0..kept { _ = flooders[0].submit(sevens(longest)) }
  check_not_locked_out(bo, script)
  stop(server)
}

fn main() {
  check_flood("many-keys", teams: 6, keys_each: 100, writes_each: 900, kept: 0)
  check_flood("one-team", teams: 1, keys_each: 16, writes_each: 27_500, kept: 40)
}
