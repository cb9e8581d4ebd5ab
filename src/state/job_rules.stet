// The rules on jobs and the room that they take, which State.rules applies to every change.
part of state

fn guard_job_ownership(before: State, after: State, edit tx: Tx) {
  State { teams, jobs, .. } = after

  by_team = jobs.all_changes(before.jobs, ((team, _), old_job, job) => {
    (old_job is not none and job is not none)
      or before.is_member(team, tx.user_id)
      or is_by_key_of(team, tx)
  })

  kept_by_team = tx.keeps_rule("only its team submits or deletes a job", by_team)
  proved require kept_by_team

  has_team = jobs.all_changes(before.jobs, ((team, _), _, job) => job is none or teams.has(team))
    and teams.all_changes(before.teams, (id, _, _) => teams.has(id) or jobs.count_under(id) == 0)
  tx.guard_rule("a job doesn't outlive its team", has_team)
  if not tx.skips_proof {
    proved require if before.has_no_orphans() { has_team }
  }
}

fn guard_job_progress(before: State, after: State, edit tx: Tx) {
  starts_as_submitted = after.jobs.all_changes(before.jobs, ((team, _), old_job, job) => {
    if old_job is not none { return true }
    added = opened(job, team) else return true
    added.search.is_start_of(added.submitted)
  })

  kept_start =
    tx.keeps_rule("a new job starts from the vector that was submitted", starts_as_submitted)
  proved require kept_start

  goes_forward = all_edited_jobs(before, after, (earlier, later) => {
    later.submitted == earlier.submitted and later.search.could_follow(earlier.search)
  })

  kept_forward =
    tx.keeps_rule("a job only goes forward, on the case that was submitted", goes_forward)
  proved require kept_forward

  labels_and_times_stay = all_edited_jobs(before, after, (earlier, later) => {
    later.label == earlier.label and later.submitted_at == earlier.submitted_at
  })

  kept_labels_and_times =
    tx.keeps_rule("a job's label and submission time never change", labels_and_times_stay)
  proved require kept_labels_and_times

  if not tx.skips_proof {
    // Testing this would mean running each slice again, so it's only proved.
    proved require if before.has_jobs_on_their_runs() { after.has_jobs_on_their_runs() }
  }
}

// Whether `rule` holds of each job that was edited, as it was before and as it is after.
fn all_edited_jobs(before: State, after: State, rule: fn(Job, Job) -> Bool) -> Bool {
  after.jobs.all_changes(before.jobs, ((team, _), old_job, job) => {
    earlier = opened(old_job, team) else return true
    later = opened(job, team) else return true
    rule(earlier, later)
  })
}

fn guard_room(before: State, after: State, edit tx: Tx) {
  State { jobs, item_count, .. } = after

  tx.guard_rule(
    "a team's jobs are limited",
    jobs.all_changes(before.jobs, ((team, _), old_job, _) => {
      old_job is not none or after.load_of(team).is_within(room.quota)
    }),
    message: "A team can keep 10,000 jobs, with 10,000,000 items in all. Delete some.",
  )

  added_items = jobs.total_change(before.jobs, stored => {
    stored.read(private_rows.read_as(stored.owner))?.submitted.size else 0
  })

  tx.guard_rule("the count of items adds up", match item_count {
    some(count) => added_items == count - before.all_items()
    none => before.item_count is none
  })

  leaves_room = jobs.all_changes(before.jobs, ((team, _), old_job, _) => {
    old_job is not none or not after.lacks_room_for(team)
  })

  kept_room = tx.keeps_rule("a team passes its allowance only within the shared limit", leaves_room)
  proved require kept_room

  drops_none = jobs.all_changes(before.jobs, (_, old_job, _) => old_job is not none)
    or jobs.all_changes(before.jobs, (_, _, job) => job is not none)
  kept_all = tx.keeps_rule("no job is dropped to make room for another", drops_none)
  proved require kept_all
}
