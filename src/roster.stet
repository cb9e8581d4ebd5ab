// Which teams have a feeder, and which are in line for one. No step here takes longer as more teams
// wait.
import tasks

const team_added = tasks.Notify.new()

pub type Roster {
  teams: Set<Text> = Set(),  // those in the line, and those that have a feeder
  line: Deque<Text> = Deque(),
  feeders_started: Int = 0,
}

// Requests on any core add to this.
pub locked port Teams = Roster { add, has_line, take_next, release, clear }

default Teams = Roster {}

// Puts the team at the back of the line, unless it's there already or has a feeder.
pub fn Roster.add(edit self, team: Str) {
  if not @teams.add(team) { return }
  @line.push_back(team)
  team_added.wake_all()
}

pub fn Roster.has_line(self) -> Bool { not @line.is_empty() }

// Returns the next team to feed, and a tenant number by which the queue tells it from the others.
pub fn Roster.take_next(edit self) -> (Text, Int)? {
  team = try @line.pop_front()
  @feeders_started += 1
  (team, @feeders_started)
}

// Call this when the team's feeder has ended.
pub fn Roster.release(edit self, team: Str) { _ = @teams.swap_remove(team) }

pub fn Roster.clear(edit self) {
  @teams.clear()
  @line.clear()
}

pub fn wait_for_next() -> tasks.Next<(Text, Int)> {
  team_added.wait_for_item(() => Teams.take_next())
}
