// Tries waits from many teams on the built server, with the same leeway as waits.stet.
import tasks
import ./helpers/api { log_in, new_team, sign_up }
import ./helpers/checks { check }
import ./helpers/server { Setup, start, stop }
import ./helpers/waiting { max_lateness, result_of, slow_job, wait_for }

// Each team sends eight waits, which together are more than there's room for.
fn check_many_teams(setup: Setup, count: Size, seconds: Int) {
  require count > 0

  server = start(Setup { ..setup, is_slow: true })
  bo = new_team(sign_up("bo"))
  finished = result_of(bo, slow_job(bo, ahead: 0)).id
  founders = List.filled_by(count.ceil_div(100), i => sign_up("founder-{i}"))
  crowd = List.filled_by(count, i => new_team(founders[i / 100]))
  _ = slow_job(bo, ahead: 19)
  ids = crowd.map(script => slow_job(script, ahead: 19))
  _ = tasks.all(
    () => tasks.map_index(count * 8, max_tasks: count * 8, i => {
      _ = tasks.sleep(1ms * i)
      wait_for(crowd[i % count], ids[i % count], seconds)
    }),
    () => {
      _ = tasks.sleep(4s)
      sent_at = Clock.monotonic()
      _ = tasks.all(() => log_in("bo"), () => wait_for(bo, finished, 20), () => bo.job(finished))
      check(Clock.monotonic() - sent_at < max_lateness, "logins and reads don't queue behind waits")
    },
  )

  stop(server)
}

fn main() {
  check_many_teams(Setup { data: "200-teams" }, count: 200, seconds: 20)
  check_many_teams(Setup { data: "250-teams" }, count: 250, seconds: 6)
  check_many_teams(Setup { data: "100-teams", memory: "256M" }, count: 100, seconds: 6)
}
