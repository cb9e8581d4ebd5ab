// The stored data, and the rules that it follows. Rows are kept in memory, and each change is
// synced to a log on disk before its response is sent.
part state/job_rules, state/team_rules, proofs/valid_states

import settings
import server/api_keys
import server/members { Member, Members }
import server/private_rows { Private }
import server/saved_state { Tx }
import server/store
import ./room { Load, SharedLimit }
import ./search { Search }

pub type Name = Text where not it.is_blank() and it.size <= 200, "must be 1 to 200 bytes of text"

// A team from older data has no maker.
pub data Team { name: Name, maker: Text? = none }
pub data TeamIndexes { maker: store.Index<Text> }

pub TeamIndexes is store.Indexes<Text, Private<Team>> {
  fn add_keys(edit self, _id: Text, stored: Private<Team>) {
    if stored.read_for_index(@maker).maker is some(maker) { @maker.add(maker) }
  }
}

// A member's place in a team. All of a team's members have the same rights.
pub data Seat {}
pub data SeatIndexes { member: store.Index<Text> }

pub SeatIndexes is store.Indexes<(Text, Text), Seat> {
  fn add_keys(edit self, key: (Text, Text), _seat: Seat) { @member.add(key.1) }
}

pub type Label = Text where it.size <= 200, "can have up to 200 bytes"
pub type Vector = List<Int> where it.size <= 100_000, "can have up to 100,000 items"

pub data Job {
  label: Label,
  submitted: Vector,
  submitted_at: Moment,
  search: Search,         // the saved step
  waiting_since: Moment,  // when it was submitted, or last had a slice
}

// `line` has each team's unfinished jobs, in the order that they get their next slices.
pub data JobIndexes { items: store.Index<Text>, line: store.Index<(Text, Moment)> }

pub JobIndexes is store.Indexes<(Text, Text), Private<Job>> {
  fn add_keys(edit self, key: (Text, Text), stored: Private<Job>) {
    job = stored.read_for_index(@line)
    @items.add_amount(key.0, job.submitted.size)
    if not job.search.is_done() { @line.add((key.0, job.waiting_since)) }
  }
}

// A write that had an idempotency-key. Its key is the budget that it counts toward, its time and an
// id (see repeats.stet).
pub data Remembered {}
pub type RememberedKey = (Text, Moment, Text)
pub data RememberedIndexes { made_at: store.Index<Moment> }

pub RememberedIndexes is store.Indexes<RememberedKey, Remembered> {
  fn add_keys(edit self, key: RememberedKey, _write: Remembered) { @made_at.add(key.1) }
}

// Only access.stet can look inside a Private row.
pub type State {
  // Each key of these three is a team's id, or begins with one.
  pub teams: store.Table<Text, Private<Team>, store.InMemory, TeamIndexes> = store.Table(),
  pub seats: store.Table<(Text, Text), Seat, store.InMemory, SeatIndexes> = store.Table(),
  pub jobs: store.Table<(Text, Text), Private<Job>, store.InMemory, JobIndexes> = store.Table(),

  // All teams' submitted items, or none until a job is first added or removed, as in older data. An
  // index would take memory for each job, which data that's already full doesn't have.
  pub item_count: Size? = none,

  pub remembered: store.Table<RememberedKey, Remembered, store.InMemory, RememberedIndexes> =
    store.Table(),
}

pub State is store.Tables

pub const database = saved_state.Database<State>.new()

pub fn State.is_member(self, team: Str, member: Str) -> Bool { @seats.has((team, member)) }

pub fn State.teams_of(self, member: Str) -> List<Text> {
  @seats.all_with_key(it => it.member, member).keys().map(((team, _)) => copy team)
}

// A deleted account keeps its seats until a background task gets to them, and is left out here.
pub fn State.members_of(self, team: Str, accounts: Members) -> List<Member> {
  claim result.size <= @seats.count_under(team)

  @seats.all().under(team).keys().filter_map(((_, id)) => accounts.get(id))
}

pub fn State.items_of(self, team: Str) -> Size { @jobs.sum_by(it => it.items, team) }

pub fn State.all_items(self) -> Size {
  @item_count else as_count(@teams.all().keys().sum(team => i128(@items_of(team))))
}

fn as_count(items: i128) -> Size {
  Size.of(items) else panic("it counts items that are in memory")
}

fn State.load_of(self, team: Str) -> Load {
  Load { jobs: @jobs.count_under(team), items: @items_of(team) }
}

fn State.total_load(self) -> Load { Load { jobs: @jobs.size(), items: @all_items() } }

pub fn State.add_job(edit self, team: Str, id: Str, take job: Job) {
  @item_count = as_count(@all_items() + job.submitted.size)
  @jobs.insert((team, id), Private(team, job))
}

pub fn State.remove_job(edit self, team: Str, id: Str) {
  of_other_teams = @all_items() - @items_of(team)
  @jobs.remove((team, id))
  @item_count = as_count(of_other_teams + @items_of(team))
}

// Whether the shared limit rules out the job that the team has just added. It doesn't apply to a
// team that's past its own quota, since that refusal comes first.
pub fn State.lacks_room_for(self, team: Str) -> Bool {
  load = @load_of(team)
  load.is_within(room.quota)
    and not load.is_within(room.allowance)
    and not @total_load().is_within(settings.Given<SharedLimit>.get().load)
}

// Goes through the teams that have unfinished jobs, without visiting each job.
pub fn State.next_waiting_team(self, after: Text?) -> Text? {
  line = @jobs.all_by(it => it.line)
  rest = if after is some(team) { line.after(team) } else { line }
  (try rest.limit(1).keys().first()).0
}

pub fn State.longest_waiting(self, team: Str, count: Size) -> List<Text> {
  @jobs.all_by(it => it.line).under(team).limit(count).keys().map(((_, id)) => copy id)
}

pub fn State.remove_team(edit self, edit tx: Tx, team: Str) {
  // A new table won't compile until it's listed here.
  State { teams: _, seats: _, jobs: _, item_count: _, remembered: _ } = self
  @item_count = as_count(@all_items() - @items_of(team))
  @teams.remove(team)
  _ = @seats.remove_range(:under(team))
  _ = @jobs.remove_range(:under(team))
  api_keys.revoke_team_keys(edit tx, team)
}

pub State is saved_state.Stored {
  keeps_members = true

  // This runs after every change, whoever made it. If a rule is broken, nothing is saved. The rules
  // with a message are quotas, which a request may run into.
  fn rules(before: State, after: State, edit tx: Tx) {
    // A new table won't compile until it's listed here.
    State { teams, seats: _, jobs, item_count: _, remembered: _ } = after

    // A row's owner decides who can read it.
    true_owners = teams.all_changes(before.teams, (id, _, row) => (row?.owner else id) == id)
      and jobs.all_changes(before.jobs, ((team, _), _, row) => (row?.owner else team) == team)
    kept_true_owners = tx.keeps_rule("a row belongs to the team in its key", true_owners)
    proved require kept_true_owners

    guard_makers(before, after, edit tx)
    guard_members(before, after, edit tx)
    guard_keys(before, after, edit tx)

    guard_job_ownership(before, after, edit tx)
    guard_job_progress(before, after, edit tx)
    guard_room(before, after, edit tx)

    if not tx.skips_proof {
      // Some rules rest on this, which is about rows that the change didn't touch.
      proved require if before.has_no_orphans() { after.has_no_orphans() }
    }
  }
}

// Looks inside one of a team's rows, for a rule. Returns none if there's no row.
fn opened<T>(row: Private<T>?, team: Str) -> read T? {
  from row

  row?.read(private_rows.read_as(team))
}

pub fn is_by_key_of(team: Str, tx: Tx) -> Bool { ci_key_in_use(team, tx) is not none }

// The CI key that this change is made with, if it's one of the team's.
pub fn ci_key_in_use(team: Str, tx: Tx) -> api_keys.Key? {
  api_keys.list(tx.members, :team(team)).first_where(key => tx.user_id == "key:{key.id}")
}

// A team's job, for claims to read.
pub spec fn State.job(self, team: Str, id: Str) -> Job? {
  (try @jobs.row((team, id))).read(private_rows.read_as(team))
}
