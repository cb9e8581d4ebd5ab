// The routes for teams and their members.
import error
import json { Json }
import server/api_keys
import server/http { Created, Reply, Request, Response, SignedIn }
import server/private_rows { Private }
import server/saved_state { Tx }
import server/verbs { Verbs }
import ./access
import ./repeats
import ./state { database, Name, Seat, Team }

pub fn add_routes(edit router: http.Router<Text>) {
  router.write("POST /teams", create)
  router.read("GET /teams", list)
  router.write("DELETE /teams/:team", delete)
  router.read("GET /teams/:team/members", list_members)
  router.write("PUT /teams/:team/members/:id", add_member)
  router.write("DELETE /teams/:team/members/:id", remove_member)
}

data NewTeam is Json { name: Name }
data Receipt is Json { id: Text }
data Named is Json { id: Text, name: Text }
data Teams is Json { teams: List<Named> }
data Members is Json { members: List<Named> }

fn create(caller: SignedIn<Text>, request: Request, new: NewTeam) -> Response {
  saved = repeats.write(request, caller, (state, tx) => {
    id = tx.new_id()
    state.teams.insert(id, Private(id, Team { name: new.name, maker: tx.user_id }))
    state.seats.insert((id, tx.user_id), Seat {})
    Created(Receipt { id }).respond()
  })

  repeats.created_from(saved, (receipt: Receipt) => Named { id: receipt.id, name: new.name })
}

fn list(caller: SignedIn<Text>, request: Request) -> Teams {
  database.read(request, state => {
    teams = state.teams_of(caller.id).map(id => {
      stored = state.teams.get(id) else panic("a seat's team exists")
      Named { id, name: access.as_member(state, caller, id).open(stored).name }
    })

    Teams { teams }
  })
}

fn delete(caller: SignedIn<Text>, request: Request, team: Str) -> Response {
  repeats.write(request, caller, (state, tx) => {
    access.permit_member(state, tx, team)
    state.remove_team(edit tx, team)
    http.empty(204)
  })
}

fn list_members(caller: SignedIn<Text>, request: Request, team: Str) -> Members {
  accounts = database.members()
  database.read(request, state => {
    _ = access.as_member(state, caller, team)
    Members {
      members: state.members_of(team, accounts).map(it => Named { id: it.id, name: it.name }),
    }
  })
}

// This takes an id and not a name, so that a stranger can't put someone in a team by guessing.
fn add_member(caller: SignedIn<Text>, request: Request, team: Str, id: Str) -> Response {
  repeats.write(request, caller, (state, tx) => {
    access.permit_member(state, tx, team)
    _ = error.found(tx.members.get(id))
    state.seats.put((team, id), Seat {})
    http.empty(204)
  })
}

fn remove_member(caller: SignedIn<Text>, request: Request, team: Str, id: Str) -> Response {
  repeats.write(request, caller, (state, tx) => {
    access.permit_member(state, tx, team)
    if not state.is_member(team, id) { fail error.not_found() }
    state.seats.remove((team, id))
    if state.members_of(team, tx.members).is_empty() {
      fail error.conflict(
        "the last member can't leave, but can delete the team",
        code: "last_member",
      )
    }

    if id != tx.user_id { revoke_keys_made_by(edit tx, team, id) }
    tx.withhold_stored_responses(id)
    http.empty(204)
  })
}

fn revoke_keys_made_by(edit tx: Tx, team: Str, maker: Str) {
  for key in api_keys.list(tx.members, :team(team)) {
    if key.creator == some(maker) { api_keys.revoke(edit tx, :team(team), key.id) }
  }
}
