// Tries the shared limit on the built server, since a simulation has no memory limit.
import exec
import tasks
import ./helpers { Script, check, deletes, longest, neighbors_case, new_team, sign_up, start, stop }

fn sevens(count: Size) -> Text { neighbors_case(List.filled(count, 7)) }

// Ann's 100 teams take all the room that they can, and Bo's team then uses its allowance.
fn check_allowance() {
  variables: List<exec.EnvVar> = [
    exec.EnvVar { name: "DATA", value: "allowance" },
    exec.EnvVar { name: "STET_MEMORY", value: "512M" },
  ]

  var server = start(variables)
  (large, pair, full) = (sevens(longest), neighbors_case([1, 1]), "507 service_full")
  ann = sign_up("ann")
  teams = List.filled_by(100, _ => new_team(ann))
  fills = teams.map(team => team.fill(large))
  check(fills[0] == (100, "409 conflict"), "a team alone reaches its quota")
  check(
    fills[1..].all(((accepted, refusal)) => accepted >= 1 and refusal == full),
    "each team gets its allowance, and is stopped by the shared limit",
  )

  check(fills[99].0 == 1, "the last team gets only its allowance")
  check(teams[0].answer_to(large) == "409 conflict", "a team's quota comes before the shared limit")

  bo = new_team(sign_up("bo"))
  small = bo.submit(neighbors_case([4, 9, 9]))
  check(bo.finished(small).result == some([0, 0]), "a case is shrunk past the shared limit")
  rest = bo.submit(sevens(longest - 3))
  check(bo.answer_to(pair) == full, "the allowance has 100,000 items")
  check(bo.answer_to(neighbors_case([1, 2])) == "422 does_not_fail", "a passing case gets 422")
  check(bo.newest_jobs().size == 2, "a refused case makes no job")

  check(deletes(bo.api, "/teams/{bo.team}/jobs/{rest}"), "a job can be deleted")
  check(bo.fill(pair) == (99, full), "the allowance has 100 jobs")

  stop(server)
  server = start(variables)
  check(bo.answer_to(pair) == full, "a restart makes no room")
  check(deletes(bo.api, "/teams/{bo.team}/jobs/{small}"), "a job can be deleted after a restart")
  check(bo.answer_to(pair) == "201", "deleting a job frees its room")
  for i, team in teams { check_all_finish(team, fills[i].0) }
  check_all_finish(bo, 100)

  for team in teams {
    check(deletes(ann, "/teams/{team.team}"), "a team can be deleted")
  }

  check(bo.answer_to(large) == "201", "deleting teams frees their room")
  stop(server)
}

// Three teams reach the shared limit with cases of `flood_length` items, and 101 others then use
// their allowances of items, in `cases_each` cases.
fn check_room_for_101(variables: List<exec.EnvVar>, flood_length: Size, cases_each: Size) {
  require flood_length > 0 and cases_each > 0

  server = start(variables + [exec.EnvVar { name: "STET_MEMORY", value: "512M" }])
  founders = [sign_up("ann"), sign_up("bo")]
  teams = List.filled_by(104, i => new_team(founders[i % 2]))
  flood = sevens(flood_length)
  fills = tasks.map_index(24, i => teams[i % 3].fill(flood))
  check(
    fills.sum(fill => fill.0) >= 10_240_000 / flood_length
      and fills.all(fill => fill.1 == "507 service_full"),
    "the shared limit is reached",
  )

  case = sevens(longest / cases_each)
  answers =
    tasks.map_index(101 * cases_each, max_tasks: 16, i => teams[3 + i % 101].answer_to(case))
  check(answers.all(answer => answer == "201"), "there's room for 101 allowances")
  stop(server)
}

// Enough accounts fill the memory, as one could before there was a shared limit.
fn check_full_memory() {
  server = start([
    exec.EnvVar { name: "DATA", value: "full" },
    exec.EnvVar { name: "STET_MEMORY", value: "256M" },
  ])

  bo = new_team(sign_up("bo"))
  founders = List.filled_by(3, i => sign_up("founder-{i}"))
  teams = List.filled_by(300, i => new_team(founders[i / 100]))

  // Shorter cases fill the gaps that longer ones leave.
  var next = 0
  for case in [sevens(10_000), sevens(1_000), sevens(200)] {
    while teams[next].fill(case).1 == "507 service_full" { next += 1 }
  }

  for _ in 0..100 {
    check(bo.answer_to(neighbors_case([4, 9, 9])) == "201", "a short case fits in a full service")
  }

  check_all_finish(bo, 100)

  check(deletes(founders[0], "/teams/{teams[0].team}"), "a team can be deleted from a full service")
  stop(server)
}

fn check_all_finish(script: Script, count: Int) {
  jobs = script.newest_jobs()
  check(jobs.size == count, "no accepted case is dropped")
  for job in jobs {
    check(script.finished(job.id).result == some([0, 0]), "every job finishes")
  }
}

fn main() {
  check_allowance()
  check_full_memory()

  // These reach the limits on jobs and on items together.
  check_room_for_101([exec.EnvVar { name: "DATA", value: "many" }], 400, 100)

  // Here the workers fall behind, so nearly every job still holds its vector twice.
  check_room_for_101(
    [
      exec.EnvVar { name: "DATA", value: "behind" },
      exec.EnvVar { name: "WORKERS", value: "1" },
      exec.EnvVar { name: "SLICE_ATTEMPTS", value: "1" },
    ],
    33_000,
    3,
  )
}
