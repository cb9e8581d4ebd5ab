// Who may see a team's rows. Handlers look inside rows only through a Viewer, and don't test the
// caller themselves.
import error
import server/api_keys
import server/http { SignedIn }
import server/members { Members }
import server/private_rows { Private, Reader }
import ./state { State }

// The right to work with one team's rows. It can't be saved, so each request gets its own.
pub check Viewer { reader: Reader }

// An outsider gets 404, as if the team didn't exist.
pub fn as_member(state: State, caller: SignedIn<Text>, team: Str) -> Viewer {
  claim succeeds == state.seats.has((team, caller.id))
  claim if succeeds { result.reader.owner == team }

  if not state.is_member(team, caller.id) { fail error.not_found() }
  Viewer { reader: private_rows.read_as(team) }
}

// For the routes that a team's CI keys may use too.
pub fn as_member_or_key(
  state: State,
  accounts: Members,
  caller: SignedIn<Text>,
  team: Str,
) -> Viewer {
  claim if succeeds { result.reader.owner == team }

  key_team = api_keys.team_of(accounts, caller) else return as_member(state, caller, team)
  if key_team != team { fail error.not_found() }
  Viewer { reader: private_rows.read_as(team) }
}

// Workers serve every team. package.stet keeps other modules from calling this.
pub fn as_worker(team: Str) -> Viewer { Viewer { reader: private_rows.read_as(team) } }

// Fails with 404 if the row is another team's.
pub fn Viewer.open<T>(self, stored: Private<T>) -> read T {
  from stored

  stored.read(@reader) else fail error.not_found()
}
