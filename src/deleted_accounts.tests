import settings
import server/saved_state
import ./room { SharedLimit }
import ./sample_rows { add_team, new_account, new_job }
import ./state { Seat }

with settings.Given = settings.give(SharedLimit { load: room.quota })

table Backlog | jobs: Size | length: Size {
  empty       | 0          | 2
  tiny        | 600        | 2
  medium      | 200        | 1_000
  longest     | 3          | 100_000
}

data TeamOfAnn { backlog: Backlog, has_bo: Bool }
type TeamsOfAnn = List<TeamOfAnn> where it.size <= 3

// A full server stops any change that needs more than a few MB.
test "a deleted account's teams go in small changes, and those with another member stay" (
  teams: TeamsOfAnn,
) {
  set_time_limit(5m)
  var state = State {}, tx = saved_state.fake_tx("ann", Moment.epoch())
  bo = new_account(edit tx, "bo")
  for i, team in teams {
    add_team(edit state, "{i}", "ann")
    if team.has_bo { state.seats.insert(("{i}", bo), Seat {}) }
    job = new_job("{i}", team.backlog.length)
    for id in 0..team.backlog.jobs { state.jobs.insert(("{i}", "{id}"), job) }
  }

  loop {
    before = copy state
    if not take_step(edit state, edit tx) { break }
    saved_state.run_rules(before, state, edit tx)
    expect tx.broken_rule is none
    expect before.jobs.size() - state.jobs.size() <= 250
    expect before.all_items() - state.all_items() <= 150_000
  }

  expect state.teams_of("ann").is_empty()
  for i, team in teams {
    expect state.teams.has("{i}") == team.has_bo
    expect state.jobs.count_under("{i}") == if team.has_bo { team.backlog.jobs } else { 0 }
  }
}
