// Holds a request until what it's waiting for has happened.
import tasks
import server/http
import server/slots

// The pauses start short, since most jobs are done within a few milliseconds.
const first_pause = 2ms
const longest_pause = 50ms

const team_share = slots.Limit { name: "a team's reserved waits", max_per_key: 4 }

// Returns once `is_pending` is false, `time` has passed, the client has gone or the server is
// stopping. If there's no room for another of the team's waits, it returns at once.
pub fn hold_while<E>(team: Str, time: Duration, is_pending: fn() -> Bool fails E) fails E {
  // Ask first, so that an outsider is refused before they can take any of the team's share.
  if not is_pending() { return }
  (reserved, common) = pools()
  held =
    slots.try_run(team_share, team, () => slots.try_run(reserved, "", () => poll(time, is_pending)))
  if held is some(some(_)) { return }
  _ = slots.try_run(common, "", () => poll(time, is_pending))
}

// Plain reads of a job and logins need the same slots as waits, and would queue if those ran out.
// So would further waits, whose time wouldn't start until they had one. So waits leave an eighth of
// them free. A third of the rest are reserved, which with 512 MiB is 112 teams' shares.
fn pools() -> (slots.Limit, slots.Limit) {
  capacity = http.capacity() else panic("the server has started")
  room = capacity.max_long_running / 8 * 7
  (
    slots.Limit { name: "reserved waits", max_per_key: room / 3 },
    slots.Limit { name: "common waits", max_per_key: room - room / 3 },
  )
}

// A `database.watch` wouldn't notice a revoked key, and every watch is woken by each case that any
// team submits (see State.item_count).
fn poll<E>(time: Duration, is_pending: fn() -> Bool fails E) fails E {
  give_up_at = Clock.monotonic() + time
  var pause = first_pause
  while is_pending() and not http.is_draining() {
    time_left = give_up_at - Clock.monotonic()
    if time_left <= 0s or tasks.sleep(min(pause, time_left)) is not :woke { return }
    pause = min(pause * 2, longest_pause)
  }
}
