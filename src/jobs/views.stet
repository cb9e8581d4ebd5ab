// What a team is shown of a job.
part of jobs

type Status = shrinking | done

// This leaves out the long vectors, since scripts poll it.
data JobView {
  id: Text,
  label: Text,
  property: Property,
  limits: Limits?,
  submitted_at: Moment,
  submitted_length: Int,
  status: Status,
  steps: Int,
  attempts: Int,
  result: List<Int>?,
  positions: List<Int>?,
}

JobView is Json { writes_null = true }

fn view(id: Str, job: Job) -> JobView {
  // It shows the job's own case.
  claim result.label == job.label and result.submitted_at == job.submitted_at
  claim result.property == job.search.property and result.limits == job.search.limits

  // It has a result just when the search is done, so a vector that may still shrink is never given.
  claim (result.status is :done) == job.search.is_done()
  claim (result.status is :done) == (result.result is not none)

  // The result is the saved step's vector. Without an outline, the step's own type says that it
  // fails, so that holds even of a job that an older build saved.
  claim if result.result is some(vector) {
    job.search.is_done()
      and vector == job.search.smallest_so_far(job.submitted)
      and if not job.search.is_outlined() { catalog.breaks(vector, result.property) }
  }

  claim if result.positions is some(positions) {
    result.result is some(vector) and is_picked(vector, job.submitted, positions)
  }

  // The rest are about a job that comes from the vector that was submitted. State.rules proves that
  // of every job since an empty store, but not of older ones. This one covers outlines too.
  claim if job.search.comes_from(job.submitted) and result.result is some(vector) {
    catalog.breaks(vector, result.property)
      and if result.limits is some(limits) { keeps(vector, limits) }
  }

  claim if job.search.comes_from(job.submitted) {
    (result.positions is not none)
      == (result.status is :done and result.limits?.only_submitted == true)
  }

  // It ends exactly as the uninterrupted run does.
  claim if job.search.comes_from(job.submitted)
      and result.result is some(vector)
      and Search.start(result.property, job.submitted, result.limits) returns some(start)
      and run_to_end(start) returns whole {
    vector == whole.smallest_so_far(job.submitted)
      and result.positions == whole.positions(job.submitted)
      and result.steps == whole.steps
      and result.attempts == whole.attempts
  }

  search = job.search
  proof if search.comes_from(job.submitted) { step_is_true_to_its_case(job.submitted, search) }
  proof if search.comes_from(job.submitted) and search.is_done() {
    ends_as_its_run_does(job.submitted, search)
  }

  JobView {
    id,
    label: job.label,
    property: search.property,
    limits: search.limits,
    submitted_at: job.submitted_at,
    submitted_length: job.submitted.size,
    status: if search.is_done() { :done } else { :shrinking },
    steps: search.steps,
    attempts: search.attempts,
    result: if search.is_done() { some(search.smallest_so_far(job.submitted)) } else { none },
    positions: search.positions(job.submitted),
  }
}
