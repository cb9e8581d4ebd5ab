// Holds a request until what it's waiting for has happened.
import tasks
import server/http
import server/slots

// The pauses start short, since most jobs are done within a few milliseconds.
const first_pause = 2ms
const longest_pause = 50ms

const spare_waits = slots.Limit { name: "spare waits", max_per_key: 1 }

// Returns once `is_pending` is false, `time` has passed, the client has gone or the server is
// stopping. If too many requests are waiting, it returns at once unless the team's spare is free.
pub fn hold_while<E>(team: Str, time: Duration, is_pending: fn() -> Bool fails E) fails E {
  // Ask first, so that an outsider is refused before they can take the team's spare.
  if not is_pending() { return }
  if not is_crowded() { return poll(time, is_pending) }
  _ = slots.try_run(spare_waits, team, () => poll(time, is_pending))
}

// Plain reads of a job and logins need the same slots as waits, and would queue if those ran out.
// So would further waits, whose time wouldn't start until they had one.
fn is_crowded() -> Bool {
  capacity = http.capacity() else panic("the server has started")
  http.long_running_count() > capacity.max_long_running / 8 * 7
}

// A `database.watch` wouldn't notice a revoked key, and every watch is woken by each case that any
// team submits (see State.item_count).
fn poll<E>(time: Duration, is_pending: fn() -> Bool fails E) fails E {
  give_up_at = Clock.monotonic() + time
  var pause = first_pause
  while is_pending() and not http.is_draining() {
    time_left = give_up_at - Clock.monotonic()
    if time_left <= 0s or tasks.sleep(min(pause, time_left)) is not :woke { return }
    pause = min(pause * 2, longest_pause)
  }
}
