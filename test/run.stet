// Tries the built server, for what a simulation can't show: real sockets and files, the largest
// cases, and a flood that keeps real workers busy.
import exec
import json { Json }
import tasks
import ./helpers/api { Job, Script, deletes, new_team, sign_up }
import ./helpers/cases { case_json, longest, neighbors_case }
import ./helpers/checks { check }
import ./helpers/server { Setup, start, stop }

data Vectors is Json { submitted: List<Int> }

const plain = Setup { memory: none }
const flood_size = 97  // With the three largest cases, this fills a team's quota of items.
const backlog_size = 1_000
const crowd_size = 600

// Cy floods the server with one case, and Ann then submits the same one. Without turns between
// teams, Cy's jobs would be as far along as hers when it's done. With them, they've hardly begun.
// That compares work and not time, so it holds on a machine of any speed.
fn check_turns_in_a_flood(ann: Script) {
  var server = start(Setup { ..plain, is_slow: true })
  cy = new_team(sign_up("cy"))
  case = neighbors_case([3, 8, 8])
  flood = tasks.map_index(backlog_size, max_tasks: 8, _ => cy.submit(case))
  whole = ann.finished(ann.submit(case))
  check(whole.result == some([0, 0]), "a case is shrunk behind a backlog")
  waiting = cy.newest_jobs()
  check(
    waiting.size == 200 and waiting.all(job => job.attempts < whole.attempts / 2),
    "a team's one job gets ahead of another team's flood",
  )

  // So this kill is sure to come while jobs are under way.
  _ = exec.stop(server, :kill, 0s)
  server = start(plain)
  for id in flood {
    check(cy.finished(id) == Job { ..whole, id }, "a backlog outlasts a kill")
  }

  stop(server)
}

// More teams have a job than can have a feeder at once, and Ann then submits one. She has to get
// turns long before any of theirs is done.
fn check_turns_in_a_crowd() {
  server = start(Setup { data: "crowd", memory: "64M", is_slow: true })  // room for 512 feeders
  founders = List.filled_by(crowd_size / 100, i => sign_up("founder-{i}"))
  crowd = tasks.map_index(crowd_size, max_tasks: 8, i => new_team(founders[i / 100]))
  ann = new_team(sign_up("ann"))
  case = neighbors_case([3, 8, 8])
  flood = tasks.map(crowd, max_tasks: 8, script => script.submit(case))
  id = ann.submit(case)
  var turns = 0
  while turns < 3 {
    _ = tasks.sleep(10ms)
    turns = ann.job(id).attempts
    check(crowd[0].job(flood[0]).result is none, "a team gets turns among a crowd of others")
  }

  stop(server)
}

fn main() {
  var server = start(plain)
  bo_in_person = sign_up("bo")
  (ann, bo) = (new_team(sign_up("ann")), new_team(bo_in_person))

  // The longest vectors, of the longest numbers.
  rising = List.filled_by(longest, i => Int.min_value() + i - (if i == 77_777 { 2 } else { 0 }))
  unsorted = bo.submit(case_json(`{"name":"sorted_after_insertion","value":0}`, rising))
  check(bo.finished(unsorted).result == some([0, -1]), "a long unsorted vector shrinks")
  stored = bo.api.get_json<Vectors>("/teams/{bo.team}/jobs/{unsorted}/vectors")
  check(stored.submitted == rising, "a long vector is kept")

  paired = List.filled_by(longest, i => Int.max_value() - i + (if i == 50_000 { 1 } else { 0 }))
  equal = bo.submit(neighbors_case(paired))
  check(bo.finished(equal).result == some([0, 0]), "a long vector with equal neighbors shrinks")

  huge = List.filled_by(longest, i => if i % 3 == 0 { Int.min_value() } else { Int.max_value() })
  sum_case = case_json(`{"name":"sum_under_bound","bound":123456789012345678}`, huge)
  whole = bo.finished(bo.submit(sum_case))
  check(whole.result == some([123456789012345678]), "a long vector with a huge sum shrinks")

  too_long = neighbors_case(List.filled(longest + 1, 0))
  check(bo.answer_to(too_long).starts_with("400 "), "a longer vector is refused")

  // Ann is still served during Bo's flood, and the server is killed as the last of it is accepted.
  (flood, _) = tasks.all(
    () => tasks.map_index(flood_size, max_tasks: 8, _ => bo.submit(sum_case)),
    () => {
      _ = tasks.sleep(200ms)
      small = ann.submit(neighbors_case([3, 8, 8]))
      check(ann.finished(small).result == some([0, 0]), "a case is shrunk during a flood")
    },
  )

  _ = exec.stop(server, :kill, 0s)
  server = start(plain)
  for id in flood {
    check(bo.finished(id) == Job { ..whole, id }, "a resumed job ends as an uninterrupted one does")
  }

  check(bo.answer_to(sum_case) == "409 conflict", "a team's quota is enforced")
  check(bo.newest_jobs().size == flood_size + 3, "every job is listed")
  check(deletes(bo_in_person, "/teams/{bo.team}"), "a team at its quota can be deleted")
  stop(server)

  check_turns_in_a_flood(ann)
  check_turns_in_a_crowd()
}
