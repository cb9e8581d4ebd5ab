// Gets a deleted account out of its teams. A team goes with its last member, since nobody could
// manage it afterward.
import server/api_keys
import server/members { Members }
import server/saved_state { Operator, Tx }
import ./room { Load }
import ./state { database, State }

const removal_batch = Load { jobs: 250, items: 50_000 }

// Runs until it's canceled.
pub fn clean_up(operator: Operator) {
  // The library makes each change as the deleted account, so the id that it passes is `tx.user_id`.
  // State.rules asks about that one, and its proofs can't tell that the two are the same.
  members.clean_up_removed(operator, database, (state, tx, _id) => take_step(edit state, edit tx))
}

// Takes one step for the account `tx.user_id`, and returns false if it has no teams left. Each step
// has to be small, because a full server stops any change that needs more than a few MB.
fn take_step(edit state: State, edit tx: Tx) -> Bool {
  tx.allow_when_full()
  teams = state.teams_of(tx.user_id)

  // Every team's keys go before any jobs, which take longer.
  for team in teams {
    if not has_account(state, team, tx.members)
        and not api_keys.list(tx.members, :team(team)).is_empty() {
      api_keys.revoke_team_keys(edit tx, team)
      return true
    }
  }

  team = teams.first() else return false
  if state.seats.count_under(team) > 1 {
    state.seats.remove((team, tx.user_id))
  } else if state.jobs.count_under(team) > 0 {
    remove_some_jobs(edit state, team)
  } else {
    state.remove_team(edit tx, team)
  }

  true
}

fn has_account(state: State, team: Str, accounts: Members) -> Bool {
  state.seats.all().under(team).any(seat => accounts.get(seat.key().1) is not none)
}

// Stops at the job that fills a batch.
fn remove_some_jobs(edit state: State, team: Str) {
  items_before = state.items_of(team)
  for (_, id) in state.jobs.all().under(team).limit(removal_batch.jobs).keys() {
    invariant every key: (Text, Text) {
      if state.jobs.row(key) is not none { (old state.jobs).row(key) is not none }
    }

    state.remove_job(team, id)
    if items_before - state.items_of(team) >= removal_batch.items { return }
  }
}
