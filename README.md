# Fair Shrinking Job Service

An HTTP service that finds the smallest integer vector that still fails a property. Teams submit
failing cases, and shared workers shrink them in slices, taking teams in turn. Each slice is saved,
so a job goes on after a restart and ends exactly as an uninterrupted run would.

## Run it

    stet build
    tmp/main

| Setting | Default | |
|-|-|-|
| `HOST`, `PORT` | 127.0.0.1, 8080 | Where it listens |
| `DATA` | data | The folder for its data |
| `STET_MEMORY` | the container's or the machine's | Its memory limit, such as `512M`, which sets the shared limit below |
| `WORKERS` | 4 | How many slices run at once |
| `SLICE_ATTEMPTS` | 200 | How many smaller vectors a job tries before it saves its step |

**Anyone who can reach the service may sign up** and make teams, so run it where only your own
people can reach it.

Sign up, and make a team and a key for its CI:

    api=127.0.0.1:8080
    field() { python3 -c "import json, sys; print(json.load(sys.stdin)['$1'])"; }
    token=$(curl -s $api/join --json '{"name": "ann", "password": "a long password"}' | field token)
    team=$(curl -s $api/teams --oauth2-bearer $token --json '{"name": "Checkout"}' | field id)
    key=$(curl -s $api/teams/$team/keys --oauth2-bearer $token --json '{"label": "ci"}' | field key)

A script then submits a case, and waits for it to be done. Here the `result` is `[100]`.

    case='{"property": {"name": "sum_under_bound", "bound": 100}, "vector": [60, -7, 60, 3]}'
    job=$(curl -s $api/teams/$team/jobs --oauth2-bearer $key --json "$case" | field id)
    curl -s "$api/teams/$team/jobs/$job?wait=20" --oauth2-bearer $key

`wait` is a whole number of seconds, from 0 to 20. The reply is held until the job is done or that
time has passed, and then shows the job as it stands. If its `status` is still `shrinking`, ask again.
If the job is deleted meanwhile, the wait ends with 404. A service that's stopping answers early.

A wait that there's no room for is answered at once, even a team's first. With 512 MB and up to 101
teams waiting, there's always room for four of each team's.

## Shrinking within limits

Give a case `limits` to get a result that your tests could have made. Each field is optional.

| Field | |
|-|-|
| `min_length` | The vector has at least that many items, from 0 to 100,000 |
| `min_item`, `max_item` | Every item lies between them, ends included |
| `only_submitted` | If true, shrinking only removes items, so the rest keep their values and order |

Here the `result` is `[20, 40, 40]`, the smallest failing vector that keeps the limits:

    case='{"property": {"name": "sum_under_bound", "bound": 100}, "vector": [30, 25, 40, 12, 33],
           "limits": {"min_item": 1, "max_item": 40}}'

With `"limits": {"only_submitted": true}`, it's `[30, 40, 33]`, and the job's `positions` are
`[0, 2, 4]`: where each of those was in the submitted vector. Such a result has as few items as can
fail and keep the limits. For `sum_under_bound` they're the largest, taking the earliest of equal ones.
For the other properties they're the earliest stretch of consecutive items that fails.

The submitted vector has to keep its own limits, or it gets 422 `outside_limits`.

## The API

| Property | It holds when |
|-|-|
| `{"name": "sorted_after_insertion", "value": 4}` | The vector is in order once `value` is put before the first larger item |
| `{"name": "sum_under_bound", "bound": 100}` | The items add up to less than `bound` |
| `{"name": "no_equal_neighbors"}` | No item equals the next one |

| Route | Who | What |
|-|-|-|
| `GET /properties`, `GET /healthz` | Anyone | The catalog, and a health check |
| `POST /join`, `POST /login` | Anyone | Take `name` and `password`, and give a `token` |
| `GET /me`, `DELETE /me`, `POST /logout` | Signed in | Your `id` and `name`, deleting your account, and logging out |
| `POST /teams`, `GET /teams` | Signed in | Makes a team from a `name`, and lists yours |
| `DELETE /teams/:team` | Member | Deletes the team, with its jobs and keys |
| `GET /teams/:team/members` | Member | Lists its members |
| `PUT`, `DELETE /teams/:team/members/:id` | Member | Add and remove someone, by the `id` that they get from `/me` |
| `POST`, `GET /teams/:team/keys` | Member | Make a key from a `label`, and list them. A key is shown only once |
| `DELETE /teams/:team/keys/:id` | Member | Revokes a key |
| `POST /teams/:team/jobs` | Member or key | Takes `property`, `vector`, and optional `limits` and `label`, and gives the job |
| `GET /teams/:team/jobs` | Member or key | The newest first. Takes `limit`, and a page's `next` as `from`. A page ends early rather than hold results of over 100,000 items in all |
| `GET`, `DELETE /teams/:team/jobs/:id` | Member or key | Show and delete a job, finished or not. `GET` takes `wait` |
| `GET /teams/:team/jobs/:id/vectors` | Member or key | The vector as `submitted`, and the `smallest_so_far` |

A job's `status` is `shrinking` or `done`, and its `result` is null until it's done. So are its
`positions`, which stay null without `only_submitted`. `attempts` counts the moves that were tried,
and `steps` those that shrank the vector. NOTES.md has the size limits and the smaller rules.

**Removing someone else from a team revokes the keys that they made for it.** Leaving, or deleting your
own account, revokes none while the team remains, so its CI survives a handover. Removals from before
this rule revoked nothing, so look at each key's `creator` in the list. When a team's last account is
deleted, the team goes within 10 seconds, with its jobs and keys.

## Retrying a write

A burst of long cases may get 503, or 500 `unsure`, even within your allowance. So have scripts send
an `idempotency-key` header, and retry with the same one. **The write is remembered for 24 hours,**
and a repeat in that time gets the first reply and isn't done again. Repeats go by the caller, so the
same header from another member, or with another of the team's keys, is a new write.

**An account can make 25,600 such writes in any 24 hours** with 512 MB, which is 50 for each MiB of the
memory limit. Past that they get 429 `too_many`, and nothing is done. Repeats, refused writes and those
without the header don't count.

- A key's writes count as those of the member who made it, in all of their teams together.
- Keys whose maker is no longer in the team count apart from the maker, and share a second limit of
  the same size. If that runs out, each team can still make 100 writes a day with such keys, or make a
  new key.
- With any amount of memory, one key, or one member's sessions, can make 100,000 at most.

## How much teams can keep

| | Jobs | Submitted items |
|-|-|-|
| Each team's allowance | 100 | 100,000 |
| Each team's quota | 10,000 | 10,000,000 |
| The shared limit on all teams together, for each MiB of the memory limit | 50 | 20,000 |
| So with `STET_MEMORY=512M` | 25,600 | 10,240,000 |

A case that leaves its team within its allowance is accepted, even past the shared limit. Any other
that would leave the service past the shared limit gets 507 `service_full`, and makes no job.
Deleting a job or a team frees its room at once. The limit goes by what's stored, and only refuses
new cases, so jobs that are already past it still finish, and can be read and deleted. Results and
positions don't count, and a long one takes no more room than a short one.

An account can have made 100 teams that still exist, whether or not it's still in them. It can also be
in 100 teams that it didn't make. Past either limit the request gets 409. Teams from before these two
limits count as made by nobody.

With 512 MB, one team alone can reach its quota, and with the shared limit reached there's room for
201 teams' whole allowances and all of one account's remembered writes. So one account can't lock
another out. With less memory, that may not hold. **Enough accounts could still fill the memory** with
their allowances or remembered writes. Cases then get 507 `memory` or 503 until jobs are deleted, the
writes are forgotten or `STET_MEMORY` is raised.
Data from before the shared limit may have filled it already, and then only cases of a few items fit.

## What's proved

The proofs leave out running out of memory, and a count of attempts past 2^56. They take the server
library's word for what its tables do, who the caller is, and which keys are a team's live ones.

**The search,** for every vector, any limits and every property in the catalog:

- A search starts just when the vector fails its property and keeps its limits, and its vector does
  both at every step.
- Each step makes the vector smaller, and nothing else changes it. So one that can't shrink comes
  back unchanged.
- Every search ends. Without `only_submitted`, no vector that keeps the limits and is smaller than
  the result fails the property.
- With `only_submitted`, no shorter choice of the submitted items fails and keeps the limits. Which
  of the equally short ones it gives is only tested.
- Resuming after a slice of any size, from any step, ends with the same vector and counts as the
  uninterrupted run.

**Saved jobs,** for every route and worker, including those added later:

- A new job starts from its submitted vector. From then on that vector, its property, its limits,
  its label and its submission time stay the same, its smallest vector so far only gets smaller, and
  a finished job isn't edited.
- Every saved step is one that the uninterrupted run from that job's submitted vector goes through.
- A job is shown with its own property, limits, label and submission time, and has a `result` just
  when its search is done. That result, with its `positions`, `steps` and `attempts`, is the
  uninterrupted run's. `smallest_so_far` is the saved step's vector.
- A job has `positions` just when it's done and has `only_submitted`. They increase, and its result is
  exactly the submitted items at them.

These proofs start from an empty store. For a job that an older build saved, nothing checks that its
step or its result is the uninterrupted run's. Reading a request, saving to disk, loading and writing
JSON are only tested. So is that the reply to a new case shows the job that was saved, and that the
workers get to every job.

**Keeping teams apart:**

- The check on reading jobs lets in just the team's members and its keys.
- Only a team's members change who is in it, and only its members and keys add or delete its jobs,
  by any route. Telling whether a change comes from one of the team's keys is only tested, and so is
  that no member or key is wrongly refused.
- A team always has a member, though that may be a deleted account that's about to be removed. No
  membership or job outlives its team.
- A new team names the account that made it, and that never changes.
- A team's jobs make no difference to what an outsider is told when they read a job, its vectors or
  that team's list. Nor do they change whether an outsider's wait finds a job that's still shrinking.
- A team's list holds only its own jobs. Its order and paging are only tested.

The proofs about reading trust each route to pass on the real caller. They don't cover other routes,
or how soon a reply comes, which other teams' jobs and waits can change.

**Waiting:**

- Each time that a wait looks at its job, it's told correctly whether the job is done. That the wait
  then ends, and that it ends on time, are only tested.
- The route that waits saves nothing, which the compiler checks. What's proved above of a job's result,
  `positions`, `steps` and `attempts` holds whether or not anyone waited.

**The shared limit,** for every route and worker:

- No job is added without passing the check of the allowance and the shared limit. That the check
  gives the right answer is only tested. So is that a case which fits is accepted: nothing proves that
  there's memory left for your allowance.
- The change that saves a case never deletes another job.

## What's tested, or checked as it runs

- **Saving and loading.** Every step of extreme cases of each property, and generated steps, come
  back exactly from a store's journal and its snapshot. Between restarts, a job shows only the
  uninterrupted run's steps. Accepted cases are finished through crashes, power losses and a bad disk.
- **Limits.** Results and positions match a search by brute force on small vectors. Refusals, their
  order and where a page ends are tested, and so is that a case with no limits takes the steps that it
  did before there were any. On the built server, the longest results are done within 10 seconds, and
  so is another team's job during a flood of them.
- **Turns.** In simulation, every team gets its share of slices during a flood, and the work of taking
  turns grows no faster than the number of teams. On the built server, a job that's submitted behind
  1,000 of another team's finishes before the newest 200 of those are half done, and one behind 600
  other teams gets turns while they're still going. test/run.stet also sends it the longest vectors,
  and kills it.
- **Waits.** In simulation, a wait ends within a quarter of a second of its time running out, its job
  ending or being deleted, its key being revoked, its member being removed, or the service being told
  to stop. A session that has logged out isn't given the job. Generated crowds of waits make no wait,
  read or login late. Nor do 250 teams' on the built server, with a second's leeway, where a team also
  has four held beside 30 teams' floods.
- **Repeats.** Generated writes of every kind, with new teams and keys, are limited as a plain count
  says, through restarts. On the built server, a team makes 20,000, and its first is still remembered.
- **Teams and accounts.** The limits on teams match a plain count as teams change hands. On the built
  server with its memory full, a deleted account's keys stop within 10 seconds, and its room is freed.
- **Room.** Generated submissions, deletions and restarts get the answers that a plain count gives.
  On the built server with 512 MB, a team uses its allowance after another account's 100 teams take
  all they can, and 101 teams use theirs with the shared limit reached, even if the workers fall behind
  or the results are long. A team also uses its allowance after one account's remembered writes and
  200 teams' jobs have taken all they can.
- **Access.** No route shows or changes another team's data, or tells an outsider that a case was
  submitted, except that 507 `service_full` shows when all teams together have reached the limit. Only
  members make, list and revoke keys, and revoked keys and removed members lose access.
- **Checked on every change:** the quotas, the limits on teams, that the count of all teams' items adds
  up, that nobody leaves a team to deleted accounts, and that deleting a team or removing another member
  leaves none of their keys for it. Those aren't proved. The proved rules on saved data are checked
  too, except that a step is on its job's own run, which would mean running each slice twice.

`stet test --scripts` leaves out slow/repeats.stet, in which one account sends half a million
idempotency keys. After `stet build`, run it from an empty folder:

    project=$PWD; stet build slow/repeats.stet --dev -o tmp/slow
    cd $(mktemp -d) && PROGRAM=$project/tmp/main PORT=8123 URL=http://127.0.0.1:8123 $project/tmp/slow
