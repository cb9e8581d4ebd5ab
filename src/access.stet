// Who may see a team's rows. Handlers look inside rows only through a Viewer, and don't test the
// caller themselves.
import error
import server/api_keys
import server/http { SignedIn }
import server/members { Members }
import server/private_rows { Private, Reader }
import server/rules
import server/saved_state { Tx }
import ./state { State, is_by_key_of }

// The right to work with one team's rows. It can't be saved, so each request gets its own.
pub check Viewer { reader: Reader }

// An outsider gets 404, as if the team didn't exist.
pub fn as_member(state: State, caller: SignedIn<Text>, team: Str) -> Viewer {
  claim succeeds == state.seats.has((team, caller.id))
  claim if succeeds { result.reader.owner == team }

  if not state.is_member(team, caller.id) { fail error.not_found() }
  Viewer { reader: private_rows.read_as(team) }
}

// For the routes that a team's CI keys may use too.
pub fn as_member_or_key(
  state: State,
  accounts: Members,
  caller: SignedIn<Text>,
  team: Str,
) -> Viewer {
  claim succeeds == match api_keys.team_of(accounts, caller) {
    some(key_team) => key_team == team
    none => state.seats.has((team, caller.id))
  }

  claim if succeeds { result.reader.owner == team }

  key_team = api_keys.team_of(accounts, caller) else return as_member(state, caller, team)
  if key_team != team { fail error.not_found() }
  Viewer { reader: private_rows.read_as(team) }
}

// For a member whose request has waited, since they may have logged out meanwhile. A revoked key is
// turned away by `as_member_or_key`.
pub fn check_session(accounts: Members, caller: SignedIn<Text>) {
  if api_keys.team_of(accounts, caller) is not none { return }
  if not accounts.list_sessions(rules.caller(caller)).any(session => session.is_current) {
    fail error.new(401, "the session has ended")
  }
}

// For a change that only a team's members may make. It asks about `tx.user_id`, as State.rules
// does, since their proofs can't tell that that's the caller.
pub fn permit_member(state: State, tx: Tx, team: Str) {
  claim succeeds == state.seats.has((team, tx.user_id))

  if not state.is_member(team, tx.user_id) { fail error.not_found() }
}

// For a change that a team's CI keys may make too. This and State.rules each have their own way to
// find a key's team, and both have to agree.
pub fn permit_member_or_key(state: State, tx: Tx, caller: SignedIn<Text>, team: Str) {
  _ = as_member_or_key(state, tx.members, caller, team)
  if is_by_key_of(team, tx) and state.teams.has(team) { return }
  permit_member(state, tx, team)
}

// Workers serve every team. package.stet keeps other modules from calling this.
pub fn as_worker(team: Str) -> Viewer { Viewer { reader: private_rows.read_as(team) } }

// Fails with 404 if the row is another team's.
pub fn Viewer.open<T>(self, stored: Private<T>) -> read T {
  from stored

  stored.read(@reader) else fail error.not_found()
}
