// Deletes accounts from a built server whose memory is full.
import tasks
import ./helpers/api { Script, deletes, new_team, sign_up, status_of }
import ./helpers/cases { longest, neighbors_case, sevens }
import ./helpers/checks { check }
import ./helpers/server { Setup, start, stop }

// Teams of four other accounts use their allowances, until there's no memory left.
fn fill_memory() {
  founders = List.filled_by(4, i => sign_up("founder-{i}"))
  teams = List.filled_by(400, i => new_team(founders[i / 100]))
  (long, medium) = (sevens(longest), sevens(1_000))
  var next = 0
  while teams[next].answer_to(long) == "201" { next += 1 }
  refusals = tasks.map(teams[next..], max_tasks: 16, team => team.fill(medium).1)
  check(refusals.has("507 memory"), "the memory is full")
}

fn is_turned_away(script: Script) -> Bool {
  status_of(script.api, "GET", "/teams/{script.team}/jobs") == 401
    and script.answer_to(neighbors_case([4, 9, 9])).starts_with("401 ")
}

// Ann has a team for each of `kept`, which gives the count and the length of its jobs.
fn check_deletion(data: Setting, kept: [(Size, Size)]) {
  var server = start(Setup { data })
  (ann, bo) = (sign_up("ann"), new_team(sign_up("bo")))
  scripts = kept.map(((count, length)) => {
    (script, case) = (new_team(ann), sevens(length))
    _ = tasks.map_index(count, max_tasks: 8, _ => script.submit(case))
    script
  })

  fill_memory()
  check(deletes(ann, "/me"), "an account can be deleted from a full service")
  _ = tasks.sleep(10s)
  check(scripts.all(is_turned_away), "a deleted account's keys stop working")

  stop(server)
  server = start(Setup { data })
  check(scripts.all(is_turned_away), "a restart doesn't bring them back")
  check(bo.answer_to(sevens(longest)) == "201", "its teams' room is free")
  stop(server)
}

fn main() {
  check_deletion("many-jobs", [(10_000, 1_000), (1, 3)])
  check_deletion("long-jobs", List.filled_by(100, i => (if i == 0 { 100 } else { 1 }, longest)))
}
