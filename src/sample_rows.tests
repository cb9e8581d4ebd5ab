// Rows for the tests that build a State by hand, with no server.
import server/members
import server/private_rows { Private }
import server/saved_state { Tx }
import ./catalog { Property }
import ./search { Search }
import ./state { database, Job, Seat, State, Team }

pub fn add_team(edit state: State, team: Str, founder: Str) {
  state.teams.insert(team, Private(team, Team { name: "A team", maker: founder }))
  state.seats.insert((team, founder), Seat {})
}

pub fn new_account(edit tx: Tx, name: Str) -> Text {
  members.add_account(edit tx, name, members.no_password(), database).id
}

pub fn new_job(team: Str, length: Size = 2) -> Private<Job> {
  submitted = List.filled(length, 7)
  Private(team, job_at(step_of(submitted, 0), submitted))
}

// The search for a vector with equal neighbors, after that many attempts or at its end.
pub fn step_of(
  vector: List<Int>,
  attempts: Size,
  property: Property = :no_equal_neighbors,
) -> Search {
  start = Search.start(property, vector) else panic("the test's vector fails")
  if attempts == 0 { start } else { search.run_slice(start, attempts) }
}

pub fn job_at(step: Search, submitted: List<Int>) -> Job {
  now = Moment.epoch()
  Job { label: "", submitted, submitted_at: now, search: step, waiting_since: now }
}
