// The routes with which a team's members manage its CI keys.
import json { Json }
import server/account
import server/api_keys
import server/http { Created, Reply, Request, Response, SignedIn }
import server/members
import server/verbs { Verbs }
import ./access
import ./repeats
import ./state { database, Name }

pub fn add_routes(edit router: http.Router<Text>) {
  router.with(members.slow, group => group.write("POST /teams/:team/keys", create))
  router.read("GET /teams/:team/keys", list)
  router.write("DELETE /teams/:team/keys/:id", revoke)
}

data NewKey is Json { label: Name, password: account.Password? = none }
data KeyList is Json { keys: List<api_keys.Key> }

// A key outlasts the session that makes it, so one over ten minutes old has to send the password.
fn create(caller: SignedIn<Text>, request: Request, team: Str, new: NewKey) -> Response {
  // Check this first too, or a 409 for too many keys would tell an outsider about the team.
  _ = access.as_member(database.state(), caller, team)
  is_remembered = repeats.has_idempotency_key(request)
  api_keys.create(
    request,
    caller,
    new.password,
    new.label,
    database,
    password_grace: 600s,
    (state, tx, key) => {
      access.permit_member(state, tx, team)
      if is_remembered { repeats.record_or_refuse(edit state, edit tx, caller) }
      Created(key).respond()
    },
    rights: :team(team),
  )
}

fn list(caller: SignedIn<Text>, team: Str) -> KeyList {
  _ = access.as_member(database.state(), caller, team)
  KeyList { keys: api_keys.list(database.members(), :team(team)) }
}

fn revoke(caller: SignedIn<Text>, request: Request, team: Str, id: Str) -> Response {
  repeats.write(request, caller, (state, tx) => {
    access.permit_member(state, tx, team)
    api_keys.revoke(edit tx, :team(team), id)
    http.empty(204)
  })
}
