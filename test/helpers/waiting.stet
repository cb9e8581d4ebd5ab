// Makes slow jobs, and waits for them.
import json
import tasks
import web
import ./api { Job, Script }
import ./cases { case_json, sum_under }
import ./checks { check }

pub const max_lateness = 1s

// Submits `ahead` cases and then one more, whose id it returns.
pub fn slow_job(script: Script, ahead: Size = 199) -> Text {
  case = case_json(sum_under(100_000), List.filled(1_000, 100))
  _ = tasks.map_index(ahead, max_tasks: 8, _ => script.submit(case))
  script.submit(case)
}

pub data Waited { job: Job, took: Duration }

pub fn wait_for(script: Script, id: Str, seconds: Int) -> Waited {
  sent_at = Clock.monotonic()
  path: Url = "/teams/{script.team}/jobs/{id}?wait={seconds}"
  job = json.decode<Job>(script.api.request(path, web.Request { timeout: 60s }).body)
  took = Clock.monotonic() - sent_at
  check(took < Duration.from_seconds(seconds) + max_lateness, "a wait doesn't outlast its time")
  Waited { job, took }
}

// A slow machine may need several waits.
pub fn result_of(script: Script, id: Str) -> Job {
  for _ in 0..15 {
    waited = wait_for(script, id, 20)
    if waited.job.result is not none { return waited.job }
    check(waited.took >= 20s, "a wait doesn't end early")
  }

  panic("a job didn't finish")
}
