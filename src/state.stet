// The stored data, and the rules that it follows. Rows are kept in memory, and each change is
// synced to a log on disk before its response is sent.
import server/private_rows { Private }
import server/saved_state { Tx }
import server/store

pub type Name = Text where not it.is_blank() and it.size <= 200, "must be 1 to 200 bytes of text"

pub data Team { name: Name }

pub type State { pub teams: store.Table<Text, Private<Team>> = store.Table() }
pub State is store.Tables

pub const database = saved_state.Database<State>.new()

pub State is saved_state.Stored {
  keeps_members = true

  // This runs after every change, whoever made it. If a rule is broken, nothing is saved.
  fn rules(before: State, after: State, edit tx: Tx) {
    State { teams } = after  // A new table won't compile until it's listed here.

    // A row's owner decides who can read it.
    true_owners = teams.all_changes(before.teams, (id, _, row) => (row?.owner else id) == id)
    tx.guard_rule("a row belongs to the team in its key", true_owners)
  }
}
