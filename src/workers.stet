// The shared workers, which run jobs a slice at a time and take teams in turn.
//
// The store says which jobs are unfinished, so a restart needs no recovery. Each team that has any
// gets a feeder, which puts a few of them at a time in the queue. However many cases a team
// submits, it has no more slices there than there are workers. If there isn't room for that many
// feeders, teams take turns at having one.
import cores
import error
import runtime
import settings
import tasks
import server/private_rows { Private }
import server/rules
import server/saved_state { Tx }
import server/work_queue
import ./access
import ./room
import ./roster { Teams }
import ./search { Progress, Search, SliceSize }
import ./state { database, Job, State }

pub data Pool { workers: Size, slice_size: SliceSize, max_feeders: Int = tasks.as_many_as_fit }

pub fn pool_from_settings() -> Pool {
  Pool {
    workers: settings.int("WORKERS", 1, 1_024) else 4,
    slice_size: settings.int("SLICE_ATTEMPTS", 1, 1_000_000) else 200,
  }
}

// A save whose outcome was unknown can add a job with no `note_job`, so the store is also polled.
const poll_interval = 5s
const retry_delay = 1s
const max_wait_for_memory = 20s  // A request has 30 s in all.
const queue_capacity = 100_000

data Slice { team: Text, job_id: Text }

locked port Slices = work_queue.Queue<Slice, ()>

// Call this after saving a new job.
pub fn note_job(team: Str) { Teams.add(team) }

// A job holds its vector twice until it has shrunk, so a backlog can fill memory that the shared
// limit leaves for allowances. This gives the workers time to free it, before a case is saved.
pub fn wait_for_memory(length: Size) {
  give_up_at = Clock.monotonic() + max_wait_for_memory
  while room.is_memory_short_for(length)
      and database.state().next_waiting_team(after: none) is not none
      and Clock.monotonic() < give_up_at {
    if tasks.sleep(20ms) is not :woke { return }
  }
}

// Runs until it's canceled.
pub fn run(pool: Pool) {
  Teams.clear()  // If this is being started again, its last feeders are gone.
  with Slices = work_queue.new(queue_capacity) {
    _ = tasks.all(
      () => tasks.each_index(pool.workers, _ => {
        work_queue.worker(Slices, slice => work_on(slice, pool.slice_size))
      }),
      () => tasks.workers(
        max_tasks: pool.max_feeders,
        roster.wait_for_next,
        ((team, tenant)) => feed(team, tenant, pool.workers),
      ),
      poll_store,
    )
  }
}

fn poll_store() {
  while not tasks.is_canceled() {
    var last: Text? = none
    while database.state().next_waiting_team(after: last) is some(team) {
      Teams.add(team)
      last = team
    }

    _ = tasks.sleep(poll_interval)
  }
}

// However its feeding ends, the team has to be released, or it would never get another feeder.
fn feed(team: Str, tenant: Int, batch_size: Size) {
  tasks.isolated(() => queue_slices(team, tenant, batch_size)) catch stop {
    if not tasks.is_canceled() { Log.line("the feeder of team {team} was stopped: {stop}") }
    _ = tasks.sleep(retry_delay)
  }

  // Look after releasing it, since adding a team does nothing while it has a feeder.
  Teams.release(team)
  if not database.state().longest_waiting(team, 1).is_empty() { Teams.add(team) }
}

// Queues the team's jobs, `batch_size` slices at a time, until they're all done or another team is
// waiting for a feeder.
fn queue_slices(team: Str, tenant: Int, batch_size: Size) {
  runtime.set_tenant(tenant)
  while not tasks.is_canceled() {
    job_ids = database.state().longest_waiting(team, batch_size)
    if job_ids.is_empty() { return }
    _ = tasks.map(job_ids, job_id => take_turn(Slice { team, job_id }))
    if Teams.has_line() { return }
  }
}

// A slice that fails leaves its job at the last saved step, to be tried again.
fn take_turn(slice: Slice) {
  work_queue.call(Slices, slice) catch e {
    if tasks.is_canceled() { return }
    Log.line("job {slice.job_id} will be tried again: {e}")
    _ = tasks.sleep(retry_delay)
  }
}

fn work_on(slice: Slice, size: SliceSize) {
  key = (slice.team, slice.job_id)
  viewer = access.as_worker(slice.team)
  saved = database.state().jobs.read(key, stored => copy viewer.open(stored).search) else return
  outcome = cores.compute(() => search.advance(saved, size))
    else fail error.unavailable("the slice was interrupted")
  progress = outcome else return  // A save that seemed to fail may have finished the job.
  database.change(rules.no_caller(), (state, tx) => save(edit state, edit tx, slice, progress))
}

fn save(edit state: State, edit tx: Tx, slice: Slice, progress: Progress) {
  // The job may have been deleted meanwhile, or moved on by a save that seemed to fail.
  key = (slice.team, slice.job_id)
  stored = state.jobs.get(key) else return
  job = access.as_worker(slice.team).open(stored)
  if job.search != progress.saved { return }

  tx.allow_when_full()  // The row only gets smaller, but for a few numbers.
  moved_on = Job { ..job, search: progress.reached, waiting_since: tx.now }
  state.jobs.put(key, Private(slice.team, moved_on))
}
