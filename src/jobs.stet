// The routes that submit cases and fetch their results.
//
// A route that reads jobs gets all that it shows from a function of the State, such as `job_page`
// or `one_job`. proofs/privacy.stet covers those and not the handlers, so any logic that looks at a
// job belongs in them.
part jobs/paging, jobs/reading, jobs/submitting, jobs/views, proofs/privacy

import error
import json { Json }
import system
import server/api_keys
import server/http { Created, Reply, Request, Response, SignedIn }
import server/members { Members }
import server/private_rows { Private }
import server/verbs { Verbs }
import ./access
import ./catalog { Property }
import ./limits { Limits, keeps }
import ./outlines { is_picked }
import ./repeats
import ./room
import ./search { Search, ends_as_its_run_does, run_to_end, step_is_true_to_its_case }
import ./state { database, Job, Label, State, Vector }
import ./waiting
import ./workers

pub fn add_routes(edit router: http.Router<Text>) {
  // These are the only routes that take a team's key. "_" stands for a member's session.
  router.with(http.Options { caller_kinds: ["_", "team_key"] }, group => {
    group.read("GET /teams/:team/jobs", list)
    group.read("GET /teams/:team/jobs/:id/vectors", show_vectors)
    group.write("DELETE /teams/:team/jobs/:id", delete)

    // With a time limit of its own, a request that waits takes none of the short requests' slots.
    group.with(http.Options { time_limit: 30s }, long => {
      long.read("GET /teams/:team/jobs/:id", show)
    })

    // This has room for the longest vector of the longest numbers, even with one on each line.
    group.with(http.Options { max_body: 4 << 20 }, large => {
      large.write("POST /teams/:team/jobs", submit)
    })
  })
}

fn delete(caller: SignedIn<Text>, request: Request, team: Str, id: Str) -> Response {
  repeats.write(request, caller, (state, tx) => {
    access.permit_member_or_key(state, tx, caller, team)
    if not state.jobs.has((team, id)) { fail error.not_found() }
    state.remove_job(team, id)
    http.empty(204)
  })
}
