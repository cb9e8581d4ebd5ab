// Tries the shared limit on the built server, since a simulation has no memory limit.
import web
import ./helpers/api { Script, deletes, hand_over, id_of, new_team, sign_up, status_of }
import ./helpers/cases { longest, neighbors_case, sevens }
import ./helpers/checks { check }
import ./helpers/server { Setup, start, stop }

// Ann's 100 teams take all the room that they can, and Bo's team then uses its allowance.
fn check_allowance() {
  setup = Setup { data: "allowance" }
  var server = start(setup)
  (large, pair, full) = (sevens(longest), neighbors_case([1, 1]), "507 service_full")
  ann = sign_up("ann")
  teams = List.filled_by(100, _ => new_team(ann))
  fills = teams.map(team => team.fill(large))
  check(fills[0] == (100, "409 conflict"), "a team alone reaches its quota")
  check(
    fills[1..].all(((accepted, refusal)) => accepted >= 1 and refusal == full),
    "each team gets its allowance, and is stopped by the shared limit",
  )

  check(fills[99].0 == 1, "the last team gets only its allowance")
  check(teams[0].answer_to(large) == "409 conflict", "a team's quota comes before the shared limit")

  bo = new_team(sign_up("bo"))
  small = bo.submit(neighbors_case([4, 9, 9]))
  check(bo.finished(small).result == some([0, 0]), "a case is shrunk past the shared limit")
  rest = bo.submit(sevens(longest - 3))
  check(bo.answer_to(pair) == full, "the allowance has 100,000 items")
  check(bo.answer_to(neighbors_case([1, 2])) == "422 does_not_fail", "a passing case gets 422")
  check(bo.newest_jobs().size == 2, "a refused case makes no job")

  check(deletes(bo.api, "/teams/{bo.team}/jobs/{rest}"), "a job can be deleted")
  check(bo.fill(pair) == (99, full), "the allowance has 100 jobs")

  stop(server)
  server = start(setup)
  check(bo.answer_to(pair) == full, "a restart makes no room")
  check(deletes(bo.api, "/teams/{bo.team}/jobs/{small}"), "a job can be deleted after a restart")
  check(bo.answer_to(pair) == "201", "deleting a job frees its room")
  for i, team in teams { check_all_finish(team, fills[i].0) }
  check_all_finish(bo, 100)

  for team in teams {
    check(deletes(ann, "/teams/{team.team}"), "a team can be deleted")
  }

  check(bo.answer_to(large) == "201", "deleting teams frees their room")
  stop(server)
}

fn try_to_make_team(founder: web.Client) -> Int {
  status_of(founder, "POST", "/teams", :json(`{"name":"A team"}`))
}

// Ann fills 100 teams, and hands each to Cy.
fn check_handing_over() {
  setup = Setup { data: "handed-over" }
  var server = start(setup)
  (ann, bo, cy) = (sign_up("ann"), sign_up("bo"), sign_up("cy"))
  (script, large) = (new_team(bo), sevens(longest))
  teams = List.filled_by(100, _ => {
    filler = new_team(ann)
    _ = filler.fill(large)
    hand_over(ann, filler.team, cy)
    filler.team
  })

  check(try_to_make_team(ann) == 409, "a team counts against its maker after they've left")
  stop(server)
  server = start(setup)
  check(try_to_make_team(ann) == 409, "it still does after a restart")
  check(script.answer_to(large) == "201", "another team can use its allowance")
  check(try_to_make_team(cy) == 201, "someone who was put in 100 teams can make one")

  seat: Url = "/teams/{script.team}/members/{id_of(cy)}"
  check(status_of(bo, "PUT", seat) == 409, "they can't be put in another")
  check(deletes(cy, "/teams/{teams[99]}"), "they can delete one")
  check(status_of(bo, "PUT", seat) == 204, "they can then be put in another")
  check(
    [try_to_make_team(ann), try_to_make_team(ann)] == [201, 409],
    "its maker can make just one more",
  )
  stop(server)
}

// Enough accounts fill the memory, as one could before there was a shared limit.
fn check_full_memory() {
  server = start(Setup { data: "full", memory: "256M" })
  bo = new_team(sign_up("bo"))
  founders = List.filled_by(3, i => sign_up("founder-{i}"))
  teams = List.filled_by(300, i => new_team(founders[i / 100]))

  // The first team takes the whole shared limit, and the others their allowances.
  (long, medium) = (sevens(10_000), sevens(1_000))
  _ = teams[0].fill(medium)
  var next = 1
  while teams[next].fill(long).1 == "507 service_full" { next += 1 }

  for _ in 0..100 {
    // This takes any memory that has come free, with cases too long for the store's reserve.
    while teams[next].fill(medium).1 == "507 service_full" { next += 1 }
    check(bo.answer_to(neighbors_case([4, 9, 9])) == "201", "a short case fits in a full service")
  }

  check_all_finish(bo, 100)

  job = teams[0].newest_jobs()[0].id
  check(deletes(teams[0].api, "/teams/{teams[0].team}/jobs/{job}"), "a job can still be deleted")
  check(deletes(founders[0], "/teams/{teams[1].team}"), "a team can be deleted from a full service")
  stop(server)
}

fn check_all_finish(script: Script, count: Int) {
  jobs = script.newest_jobs()
  check(jobs.size == count, "no accepted case is dropped")
  for job in jobs {
    check(script.finished(job.id).result == some([0, 0]), "every job finishes")
  }
}

fn main() {
  check_allowance()
  check_handing_over()
  check_full_memory()
}
