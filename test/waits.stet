// Tries waits on the built server, for what a simulation can't show: real time, more waits than
// there's room for, and the longest result. The scripts run side by side, so src/waiting.tests has
// the quarter of a second, and these allow a whole one.
import tasks
import ./helpers/api { new_team, sign_up }
import ./helpers/cases { limited_json, longest, sum_under }
import ./helpers/checks { check }
import ./helpers/server { Setup, start, stop }
import ./helpers/waiting { max_lateness, result_of, slow_job, wait_for }

const crowd_teams = 30
const waits_each = 128  // Together they're more than the 1,536 long requests that 512 MB allows.

fn check_slow_job() {
  server = start(Setup { data: "slow", is_slow: true })
  ann = new_team(sign_up("ann"))
  id = slow_job(ann)
  (short, long, done_at) = tasks.all(
    () => wait_for(ann, id, 1),
    () => tasks.map_index(2, _ => (result_of(ann, id), Clock.monotonic())),
    () => {
      while ann.job(id).result is none { _ = tasks.sleep(20ms) }
      Clock.monotonic()
    },
  )

  check(short.job.result is none and short.took >= 1s, "a short wait runs out")
  for (job, came_at) in long {
    check(job.result == some([100_000]) and job.attempts == 151, "waiting doesn't change a job")
    check(came_at < done_at + max_lateness, "a wait ends when its job does")
  }

  stop(server)
}

fn check_room_for_waits() {
  server = start(Setup { data: "crowd", is_slow: true })
  cy = sign_up("cy")
  crowd = List.filled_by(crowd_teams, _ => new_team(cy))
  ann = new_team(sign_up("ann"))
  (ids, own) = (crowd.map(script => slow_job(script, ahead: 99)), slow_job(ann, ahead: 99))
  (waits, _) = tasks.all(
    () => tasks.map_index(crowd_teams * waits_each, max_tasks: crowd_teams * waits_each, i => {
      _ = tasks.sleep(1ms * i)  // so that they don't overflow the listener's backlog
      wait_for(crowd[i % crowd_teams], ids[i % crowd_teams], 10)
    }),
    () => {
      _ = tasks.sleep(6s)
      _ = tasks.map_index(8, _ => wait_for(ann, own, 0))
      four = tasks.map_index(4, _ => wait_for(ann, own, 2))
      check(
        four.all(waited => waited.took >= 2s),
        "a team can have four waits among another account's crowd",
      )
    },
  )

  held = waits.count(waited => waited.took >= 10s)
  check(held == 896 + 4 * crowd_teams, "as many requests wait as there's room for")
  stop(server)
}

fn check_longest_result() {
  server = start(Setup {})
  ann = new_team(sign_up("ann"))
  vector = List.filled_by(longest, i => Int.max_value() - i)
  id = ann.submit(limited_json(sum_under(0), vector, `{"min_length":99999,"only_submitted":true}`))
  are_whole =
    tasks.map_index(16, _ => result_of(ann, id).result == some(copy vector[..longest - 1]))
  check(are_whole.all(is_whole => is_whole), "several waits each get the longest result")
  stop(server)
}

fn main() {
  check_slow_job()
  check_room_for_waits()
  check_longest_result()
}
