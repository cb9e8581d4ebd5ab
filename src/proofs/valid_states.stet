// What's true of the whole store. A new one starts out so, and State.rules proves that every change
// keeps it so.
part of state

// Whether every saved step is one that the uninterrupted run from its job's case goes through.
spec fn State.has_jobs_on_their_runs(self) -> Bool {
  every key: (Text, Text) {
    if @jobs.row(key) is some(stored) { is_on_its_run(stored) }
  }
}

spec fn is_on_its_run(stored: Private<Job>) -> Bool {
  stored.read(private_rows.read_as(stored.owner)) is some(job)
    and job.search.comes_from(job.submitted)
}

// Whether every seat and every job belongs to a team that exists.
spec fn State.has_no_orphans(self) -> Bool {
  every key: (Text, Text) {
    if @seats.row(key) is not none or @jobs.row(key) is not none { @teams.row(key.0) is not none }
  }
}

pub proof fn new_store_is_valid() {
  claim State {}.has_jobs_on_their_runs() and State {}.has_no_orphans()
}
