// The stored data, and the rules that it follows. Rows are kept in memory, and each change is
// synced to a log on disk before its response is sent.
import settings
import server/api_keys
import server/members { Member, Members }
import server/private_rows { Private }
import server/saved_state { Tx }
import server/store
import ./room { Load, SharedLimit }
import ./search { Search }

const max_teams_made = 100
const max_teams_joined = 100
const max_members_per_team = 1_000

pub type Name = Text where not it.is_blank() and it.size <= 200, "must be 1 to 200 bytes of text"

// A team from older data has no maker.
pub data Team { name: Name, maker: Text? = none }
pub data TeamIndexes { maker: store.Index<Text> }

pub TeamIndexes is store.Indexes<Text, Private<Team>> {
  fn add_keys(edit self, _id: Text, stored: Private<Team>) {
    if stored.read_for_index(@maker).maker is some(maker) { @maker.add(maker) }
  }
}

// A member's place in a team. All of a team's members have the same rights.
pub data Seat {}
pub data SeatIndexes { member: store.Index<Text> }

pub SeatIndexes is store.Indexes<(Text, Text), Seat> {
  fn add_keys(edit self, key: (Text, Text), _seat: Seat) { @member.add(key.1) }
}

pub type Label = Text where it.size <= 200, "can have up to 200 bytes"
pub type Vector = List<Int> where it.size <= 100_000, "can have up to 100,000 items"

pub data Job {
  label: Label,
  submitted: Vector,
  submitted_at: Moment,
  search: Search,         // the saved step
  waiting_since: Moment,  // when it was submitted, or last had a slice
}

// `line` has each team's unfinished jobs, in the order that they get their next slices.
pub data JobIndexes { items: store.Index<Text>, line: store.Index<(Text, Moment)> }

pub JobIndexes is store.Indexes<(Text, Text), Private<Job>> {
  fn add_keys(edit self, key: (Text, Text), stored: Private<Job>) {
    job = stored.read_for_index(@line)
    @items.add_amount(key.0, job.submitted.size)
    if not job.search.is_done() { @line.add((key.0, job.waiting_since)) }
  }
}

// A write that had an idempotency-key. Its key is the budget that it counts toward, its time and an
// id (see repeats.stet).
pub data Remembered {}
pub type RememberedKey = (Text, Moment, Text)
pub data RememberedIndexes { made_at: store.Index<Moment> }

pub RememberedIndexes is store.Indexes<RememberedKey, Remembered> {
  fn add_keys(edit self, key: RememberedKey, _write: Remembered) { @made_at.add(key.1) }
}

// Only access.stet can look inside a Private row.
pub type State {
  // Each key of these three is a team's id, or begins with one.
  pub teams: store.Table<Text, Private<Team>, store.InMemory, TeamIndexes> = store.Table(),
  pub seats: store.Table<(Text, Text), Seat, store.InMemory, SeatIndexes> = store.Table(),
  pub jobs: store.Table<(Text, Text), Private<Job>, store.InMemory, JobIndexes> = store.Table(),

  // All teams' submitted items, or none until a job is first added or removed, as in older data. An
  // index would take memory for each job, which data that's already full doesn't have.
  pub item_count: Size? = none,

  pub remembered: store.Table<RememberedKey, Remembered, store.InMemory, RememberedIndexes> =
    store.Table(),
}

pub State is store.Tables

pub const database = saved_state.Database<State>.new()

pub fn State.is_member(self, team: Str, member: Str) -> Bool { @seats.has((team, member)) }

pub fn State.teams_of(self, member: Str) -> List<Text> {
  @seats.all_with_key(it => it.member, member).keys().map(((team, _)) => copy team)
}

// How many teams they're in that they didn't make.
fn State.count_joined(self, member: Str) -> Int {
  made = @teams.all_with_key(it => it.maker, member).keys()
  @teams_of(member).count(team => not made.has(team))
}

// A deleted account keeps its seats until a background task gets to them, and is left out here.
pub fn State.members_of(self, team: Str, accounts: Members) -> List<Member> {
  claim result.size <= @seats.count_under(team)

  @seats.all().under(team).keys().filter_map(((_, id)) => accounts.get(id))
}

pub fn State.items_of(self, team: Str) -> Size { @jobs.sum_by(it => it.items, team) }

pub fn State.all_items(self) -> Size {
  @item_count else as_count(@teams.all().keys().sum(team => i128(@items_of(team))))
}

fn as_count(items: i128) -> Size {
  Size.of(items) else panic("it counts items that are in memory")
}

fn State.load_of(self, team: Str) -> Load {
  Load { jobs: @jobs.count_under(team), items: @items_of(team) }
}

fn State.total_load(self) -> Load { Load { jobs: @jobs.size(), items: @all_items() } }

pub fn State.add_job(edit self, team: Str, id: Str, take job: Job) {
  @item_count = as_count(@all_items() + job.submitted.size)
  @jobs.insert((team, id), Private(team, job))
}

pub fn State.remove_job(edit self, team: Str, id: Str) {
  of_other_teams = @all_items() - @items_of(team)
  @jobs.remove((team, id))
  @item_count = as_count(of_other_teams + @items_of(team))
}

// Whether the shared limit rules out the job that the team has just added. It doesn't apply to a
// team that's past its own quota, since that refusal comes first.
pub fn State.lacks_room_for(self, team: Str) -> Bool {
  load = @load_of(team)
  load.is_within(room.quota)
    and not load.is_within(room.allowance)
    and not @total_load().is_within(settings.Given<SharedLimit>.get().load)
}

// Goes through the teams that have unfinished jobs, without visiting each job.
pub fn State.next_waiting_team(self, after: Text?) -> Text? {
  line = @jobs.all_by(it => it.line)
  rest = if after is some(team) { line.after(team) } else { line }
  (try rest.limit(1).keys().first()).0
}

pub fn State.longest_waiting(self, team: Str, count: Size) -> List<Text> {
  @jobs.all_by(it => it.line).under(team).limit(count).keys().map(((_, id)) => copy id)
}

pub fn State.remove_team(edit self, edit tx: Tx, team: Str) {
  // A new table won't compile until it's listed here.
  State { teams: _, seats: _, jobs: _, item_count: _, remembered: _ } = self
  @item_count = as_count(@all_items() - @items_of(team))
  @teams.remove(team)
  _ = @seats.remove_range(:under(team))
  _ = @jobs.remove_range(:under(team))
  api_keys.revoke_team_keys(edit tx, team)
}

pub State is saved_state.Stored {
  keeps_members = true

  // This runs after every change, whoever made it. If a rule is broken, nothing is saved. The rules
  // with a message are quotas, which a request may run into.
  fn rules(before: State, after: State, edit tx: Tx) {
    // A new table won't compile until it's listed here.
    State { teams, seats, jobs, item_count, remembered: _ } = after

    // A row's owner decides who can read it.
    true_owners = teams.all_changes(before.teams, (id, _, row) => (row?.owner else id) == id)
      and jobs.all_changes(before.jobs, ((team, _), _, row) => (row?.owner else team) == team)
    kept_true_owners = tx.keeps_rule("a row belongs to the team in its key", true_owners)
    proved require kept_true_owners

    by_members = seats.all_changes(before.seats, ((team, member), _, _) => {
      before.is_member(team, tx.user_id) or (member == tx.user_id and not before.teams.has(team))
    })

    kept_by_members = tx.keeps_rule("only a team's members change who is in it", by_members)
    proved require kept_by_members

    has_members = teams.all_changes(before.teams, (id, _, _) => after.has_seats_if_there(id))
      and seats.all_changes(before.seats, ((team, _), _, _) => after.has_seats_if_there(team))
    tx.guard_rule("a team has members for just as long as it exists", has_members)

    not_abandoned = seats.all_changes(before.seats, ((team, member), _, seat) => {
      has_left = seat is none and tx.members.get(member) is not none
      not (has_left and teams.has(team) and after.members_of(team, tx.members).is_empty())
    })

    tx.guard_rule("nobody leaves a team to deleted accounts", not_abandoned)

    revokes_keys = seats.all_changes(before.seats, ((team, member), _, seat) => {
      seat is not none or api_keys.list(tx.members, :team(team)).all(key => {
        teams.has(team) and (member == tx.user_id or key.creator != some(member))
      })
    })

    tx.guard_rule(
      "no key outlasts its team, or its maker's removal by another member",
      revokes_keys,
    )

    by_team = jobs.all_changes(before.jobs, ((team, _), old_job, job) => {
      (old_job is not none and job is not none)
        or before.is_member(team, tx.user_id)
        or is_by_key_of(team, tx)
    })

    kept_by_team = tx.keeps_rule("only its team submits or deletes a job", by_team)
    proved require kept_by_team

    starts_as_submitted = jobs.all_changes(before.jobs, ((team, _), old_job, job) => {
      if old_job is not none { return true }
      added = job?.read(private_rows.read_as(team)) else return true
      added.search.is_start_of(added.submitted)
    })

    kept_start =
      tx.keeps_rule("a new job starts from the vector that was submitted", starts_as_submitted)
    proved require kept_start

    goes_forward = jobs.all_changes(before.jobs, ((team, _), old_job, job) => {
      reader = private_rows.read_as(team)
      match (old_job?.read(reader), job?.read(reader)) {
        (some(earlier), some(later)) => later.follows(earlier)
        else => true
      }
    })

    kept_forward =
      tx.keeps_rule("a job only goes forward, on the case that was submitted", goes_forward)
    proved require kept_forward

    labels_and_times_stay = jobs.all_changes(before.jobs, ((team, _), old_job, job) => {
      reader = private_rows.read_as(team)
      earlier = old_job?.read(reader) else return true
      later = job?.read(reader) else return true
      later.label == earlier.label and later.submitted_at == earlier.submitted_at
    })

    kept_labels_and_times =
      tx.keeps_rule("a job's label and submission time never change", labels_and_times_stay)
    proved require kept_labels_and_times

    has_team = jobs.all_changes(before.jobs, ((team, _), _, job) => job is none or teams.has(team))
      and teams.all_changes(before.teams, (id, _, _) => teams.has(id) or jobs.count_under(id) == 0)
    tx.guard_rule("a job doesn't outlive its team", has_team)

    tx.guard_rule(
      "a team's jobs are limited",
      jobs.all_changes(before.jobs, ((team, _), old_job, _) => {
        old_job is not none or after.load_of(team).is_within(room.quota)
      }),
      message: "A team can keep 10,000 jobs, with 10,000,000 items in all. Delete some.",
    )

    added_items = jobs.total_change(before.jobs, stored => {
      stored.read(private_rows.read_as(stored.owner))?.submitted.size else 0
    })

    tx.guard_rule("the count of items adds up", match item_count {
      some(count) => added_items == count - before.all_items()
      none => before.item_count is none
    })

    leaves_room = jobs.all_changes(before.jobs, ((team, _), old_job, _) => {
      old_job is not none or not after.lacks_room_for(team)
    })

    kept_room =
      tx.keeps_rule("a team passes its allowance only within the shared limit", leaves_room)
    proved require kept_room

    drops_none = jobs.all_changes(before.jobs, (_, old_job, _) => old_job is not none)
      or jobs.all_changes(before.jobs, (_, _, job) => job is not none)
    kept_all = tx.keeps_rule("no job is dropped to make room for another", drops_none)
    proved require kept_all

    true_makers = teams.all_changes(before.teams, (id, old_team, team) => {
      reader = private_rows.read_as(id)
      later = team?.read(reader) else return true
      earlier = old_team?.read(reader) else return later.maker == some(tx.user_id)
      later.maker == earlier.maker
    })

    kept_makers = tx.keeps_rule("a team always names the account that made it", true_makers)
    proved require kept_makers

    tx.guard_rule(
      "the teams that an account has made are limited",
      teams.count_by(it => it.maker, tx.user_id) <= max_teams_made,
      message: "You can have made 100 teams that still exist, even if you've left them.",
    )

    tx.guard_rule(
      "a team's members and a member's teams are limited",
      seats.all_changes(before.seats, ((team, member), _, seat) => {
        seat is none
          or (seats.count_under(team) <= max_members_per_team
            and after.count_joined(member) <= max_teams_joined)
      }),
      message: "A team can have 1,000 members, and a member can be in 100 teams that they didn't make.",
    )

    if not tx.skips_proof {
      // Testing this would mean running each slice again, so it's only proved.
      proved require if before.has_jobs_on_their_runs() { after.has_jobs_on_their_runs() }

      // These two rules rest on rows that the change didn't touch.
      proved require if before.has_no_orphans() { after.has_no_orphans() }
      proved require if before.has_no_orphans() { has_members and has_team }
    }
  }
}

pub fn is_by_key_of(team: Str, tx: Tx) -> Bool { ci_key_in_use(team, tx) is not none }

// The CI key that this change is made with, if it's one of the team's.
pub fn ci_key_in_use(team: Str, tx: Tx) -> api_keys.Key? {
  api_keys.list(tx.members, :team(team)).first_where(key => tx.user_id == "key:{key.id}")
}

fn Job.follows(self, earlier: Job) -> Bool {
  @submitted == earlier.submitted and @search.could_follow(earlier.search)
}

fn State.has_seats_if_there(self, team: Str) -> Bool {
  @teams.has(team) == (@seats.count_under(team) > 0)
}

// A team's job, for claims to read.
pub spec fn State.job(self, team: Str, id: Str) -> Job? {
  (try @jobs.row((team, id))).read(private_rows.read_as(team))
}

// Whether every saved step is one that the uninterrupted run from its job's case goes through.
spec fn State.has_jobs_on_their_runs(self) -> Bool {
  every key: (Text, Text) {
    if @jobs.row(key) is some(stored) { is_on_its_run(stored) }
  }
}

spec fn is_on_its_run(stored: Private<Job>) -> Bool {
  stored.read(private_rows.read_as(stored.owner)) is some(job)
    and job.search.comes_from(job.submitted)
}

// Whether every seat and every job belongs to a team that exists.
spec fn State.has_no_orphans(self) -> Bool {
  every key: (Text, Text) {
    if @seats.row(key) is not none or @jobs.row(key) is not none { @teams.row(key.0) is not none }
  }
}

pub proof fn new_store_is_valid() {
  claim State {}.has_jobs_on_their_runs() and State {}.has_no_orphans()
}
