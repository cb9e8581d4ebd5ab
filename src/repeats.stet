// Limits writes that have an idempotency-key. The store keeps each in memory for a day, even once
// its job, key and team are gone, so they're counted by account.
import error
import json { Json }
import settings
import tasks
import server/api_keys
import server/http { Created, Reply, Request, Response, SignedIn }
import server/rules
import server/saved_state { Tx }
import ./state { database, Remembered, State, ci_key_in_use }

pub const remembered_for = 24h

// How many writes with an idempotency-key each account can make in 24 hours.
pub data WriteLimit { per_account: Int }

pub fn write_limit_for(memory_bytes: Int) -> WriteLimit {
  WriteLimit { per_account: 50 * (memory_bytes >> 20) }
}

// Enough for a team to submit a whole allowance of jobs each day.
const fallback_writes_per_team = 100

const sweep_interval = 1m
const sweep_size = 1_000

// Makes a route's change. package.stet keeps routes from calling `database.write` themselves.
pub inline fn write(
  request: Request,
  caller: SignedIn<Text>,
  change: saved_state.Edit<State, Response>,
) -> Response {
  is_remembered = has_idempotency_key(request)
  database.write(request, caller, (state, tx) => {
    response = change(edit state, edit tx)
    if is_remembered { record_or_refuse(edit state, edit tx, caller) }
    response
  })
}

// A malformed header counts as one, and is left for the store to refuse in its own words.
pub fn has_idempotency_key(request: Request) -> Bool {
  key = request.header("idempotency-key") catch _ { return true }
  key is not none
}

// Saves a row that counts this change toward one of the caller's budgets, or fails with 429 if
// they're all used up.
pub fn record_or_refuse(edit state: State, edit tx: Tx, caller: SignedIn<Text>) {
  budget = budgets_for(state, tx, caller).first_where(it => it.has_writes_left(state, tx.now))
    else fail error.new(
      429,
      "Too many writes have had an idempotency-key in the last 24 hours.",
      code: "too_many",
    )
  state.remembered.insert((budget.name, tx.now, tx.new_id()), Remembered {})
}

data Budget { name: Text, limit: Int }

fn Budget.has_writes_left(self, state: State, now: Moment) -> Bool {
  state.remembered.all().under(@name).after((@name, now - remembered_for)).count() < @limit
}

// A CI key's writes are its maker's. Once they've left its team, neither may use up the other's, so
// the keys that they left behind get a second budget. Other teams may have such keys too, so each
// team has a few writes of its own to fall back on. The names are saved, so don't change them.
fn budgets_for(state: State, tx: Tx, caller: SignedIn<Text>) -> List<Budget> {
  limit = settings.Given<WriteLimit>.get().per_account
  team = api_keys.team_of(tx.members, caller) else return [Budget { name: tx.user_id, limit }]
  maker = ci_key_in_use(team, tx)?.creator else panic("a team's key has a maker")
  if state.is_member(team, maker) { return [Budget { name: maker, limit }] }
  [
    Budget { name: "left by {maker}", limit },
    Budget { name: "team {team}", limit: fallback_writes_per_team },
  ]
}

// A change's response is remembered with it, and a label or a name could make that several times as
// large. So such a change responds with a short receipt, from which this makes the real reply.
pub fn created_from<R: Json + Owned, T: Json>(take saved: Response, reply: fn(R) -> T) -> Response {
  if saved.status != 201 { return saved }
  body = saved.bytes()?.utf8() else panic("a receipt is plain JSON")
  receipt = json.try_decode<R>(body) else panic("the change gave a receipt")
  response = Created(reply(receipt)).respond()
  if saved.is_repeat { response.as_repeat() } else { response }
}

// Frees the rows that no longer count. Runs until it's canceled.
pub fn sweep() {
  while tasks.sleep(sweep_interval) is :woke {
    cutoff = Clock.now() - remembered_for
    while database.state().remembered.all_by(it => it.made_at).before(cutoff).count() > 0 {
      database.change(rules.no_caller(), (state, tx) => {
        tx.allow_when_full()
        _ = state.remembered.remove_range_by(it => it.made_at, :before(cutoff), sweep_size)
      })
    }
  }
}
