// Holds a request until what it's waiting for has happened.
import tasks
import server/http

// The pauses start short, since most jobs are done within a few milliseconds.
const first_pause = 2ms
const longest_pause = 50ms

// Returns once `is_pending` is false, `time` has passed, the client has gone or the server is
// stopping.
//
// This polls, because a `database.watch` wouldn't notice a revoked key, and every watch is woken by
// each case that any team submits (see State.item_count).
pub fn hold_while<E>(time: Duration, is_pending: fn() -> Bool fails E) fails E {
  give_up_at = Clock.monotonic() + time
  var pause = first_pause
  while is_pending() and not http.is_draining() {
    time_left = give_up_at - Clock.monotonic()
    if time_left <= 0s or tasks.sleep(min(pause, time_left)) is not :woke { return }
    pause = min(pause * 2, longest_pause)
  }
}
