# Fair Shrinking Job Service

A property test often fails on a long vector of integers that's hard to read. This HTTP service finds
the smallest vector that still fails, so that you can put that one in your bug report. Smaller means
shorter, or as long with lexicographically smaller absolute values.

Several teams can share it. Its workers shrink each job a slice at a time and take teams in turn, so
one team's flood of cases doesn't hold up the others. Each slice is saved, so a job goes on after a
restart and ends exactly as an uninterrupted run would.

## Shrink your first case

Build the service and start it. It listens on 127.0.0.1:8080, and keeps its data in the folder `data`.

    stet build
    tmp/main

**Anyone who can reach the service may sign up** and make teams, so run it where only your own
people can reach it.

In another terminal, sign up, and make a team and a key for its CI. You'll need curl and Python 3.

    api=127.0.0.1:8080
    field() { python3 -c "import json, sys; print(json.load(sys.stdin)['$1'])"; }
    token=$(curl -s $api/join --json '{"name": "ann", "password": "a long password"}' | field token)
    team=$(curl -s $api/teams --oauth2-bearer $token --json '{"name": "Checkout"}' | field id)
    key=$(curl -s $api/teams/$team/keys --oauth2-bearer $token --json '{"label": "ci"}' | field key)

Now submit a case with that key, and wait for its job to be done.

    shrink() {
      job=$(curl -s $api/teams/$team/jobs --oauth2-bearer $key --json "$1" | field id)
      curl -s "$api/teams/$team/jobs/$job?wait=20" --oauth2-bearer $key
    }

    shrink '{"property": {"name": "sum_under_bound", "bound": 100}, "vector": [60, -7, 60, 3]}'

This prints the job, whose `status` is `done` and whose `result` is `[100]`. As you can see, a result
may hold numbers that you didn't submit.

A case names one of these properties, and its vector has to fail it.

| Property | It holds when |
|-|-|
| `{"name": "sorted_after_insertion", "value": 4}` | The vector is in order once `value` is put before the first larger item |
| `{"name": "sum_under_bound", "bound": 100}` | The items add up to less than `bound` |
| `{"name": "no_equal_neighbors"}` | No item equals the next one |

## Shrinking within limits

Give a case `limits` to get a result that your tests could have made. Each field is optional. The
submitted vector has to keep its own limits, or it gets 422 `outside_limits`.

| Field | What it means |
|-|-|
| `min_length` | The vector has at least that many items, from 0 to 100,000 |
| `min_item`, `max_item` | Every item lies between them, ends included |
| `only_submitted` | If true, shrinking only removes items, so the rest keep their values and order |

Here the `result` is `[20, 40, 40]`, which is the smallest failing vector that keeps the limits.

    shrink '{"property": {"name": "sum_under_bound", "bound": 100}, "vector": [30, 25, 40, 12, 33],
             "limits": {"min_item": 1, "max_item": 40}}'

Here it's `[30, 40, 33]`. The job's `positions` are `[0, 2, 4]`, which say where each of those was in
the submitted vector.

    shrink '{"property": {"name": "sum_under_bound", "bound": 100}, "vector": [30, 25, 40, 12, 33],
             "limits": {"only_submitted": true}}'

Such a result has as few items as can fail and keep the limits. For `sum_under_bound` they're the
largest, taking the earliest of equal ones. For the other properties they're the earliest stretch of
consecutive items that fails.

## The API

| Route | Who | What |
|-|-|-|
| `GET /properties`, `GET /healthz` | Anyone | Give the catalog, and say that the service is up |
| `POST /join`, `POST /login` | Anyone | Take `name` and `password`, and give a `token` |
| `GET /me`, `DELETE /me`, `POST /logout` | Signed in | Give your `id` and `name`, delete your account, and log you out |
| `POST /teams`, `GET /teams` | Signed in | Make a team from a `name`, and list yours |
| `DELETE /teams/:team` | Member | Deletes the team, with its jobs and keys |
| `GET /teams/:team/members` | Member | Lists its members |
| `PUT`, `DELETE /teams/:team/members/:id` | Member | Add and remove someone, by the `id` that they get from `/me` |
| `POST`, `GET /teams/:team/keys` | Member | Make a key from a `label`, and list them. A key is shown only once |
| `DELETE /teams/:team/keys/:id` | Member | Revokes a key |
| `POST /teams/:team/jobs` | Member or key | Takes `property`, `vector`, and optional `limits` and `label`, and gives the job |
| `GET /teams/:team/jobs` | Member or key | Lists jobs, newest first. Takes `limit`, and a page's `next` as `from`. A page ends early rather than hold results of over 100,000 items in all |
| `GET`, `DELETE /teams/:team/jobs/:id` | Member or key | Show and delete a job, finished or not. `GET` takes `wait` |
| `GET /teams/:team/jobs/:id/vectors` | Member or key | Gives the vector as `submitted`, and the `smallest_so_far` |

A job's `status` is `shrinking` or `done`, and its `result` is null until it's done. So are its
`positions`, which stay null without `only_submitted`. `attempts` counts the moves that were tried,
and `steps` those that shrank the vector. NOTES.md has the size limits and the smaller rules.

### Waiting for a job

`wait` is a whole number of seconds, from 0 to 20. The reply is held until the job is done or that
time has passed, and then shows the job as it stands. If its `status` is still `shrinking`, ask again.
If the job is deleted meanwhile, the wait ends with 404.

A service that's stopping answers early, and so does one that has no room for another wait. With
512 MB and up to 101 teams waiting, there's always room for four of each team's.

### When people leave

**Removing someone else from a team revokes the keys that they made for it.** Leaving, or deleting your
own account, revokes none while the team remains, so its CI survives a handover. When a team's last
account is deleted, the team goes within 10 seconds, with its jobs and keys.

### Retrying a write

A burst of long cases may get 503, or 500 `unsure`, even within your team's allowance. So have scripts
send an `idempotency-key` header, and retry with the same one. **The write is remembered for 24 hours,**
and a repeat in that time isn't done again. It gets the first reply, except in two cases, where it gets
409 `already_done`:

- The write made a key, which is shown only once. If you missed it, revoke it and make another.
- You've since left or been removed from a team, even one that the write wasn't for.

Repeats go by the caller, so the same header from another member, or with another of the team's keys,
is a new write.

**An account can make 25,600 such writes in any 24 hours** with 512 MB, which is 50 for each MiB of the
memory limit. Past that they get 429 `too_many`, and nothing is done. Repeats, refused writes and those
without the header don't count.

- A key's writes count as those of the member who made it, in all of their teams together.
- Keys whose maker is no longer in the team count apart from the maker, and share a second limit of
  the same size. If that runs out, each team can still make 100 writes a day with such keys, or make a
  new key.
- With any amount of memory, one key, or one member's sessions, can make 100,000 at most.

### How much teams can keep

| | Jobs | Submitted items |
|-|-|-|
| Each team's allowance | 100 | 100,000 |
| Each team's quota | 10,000 | 10,000,000 |
| The shared limit on all teams together, for each MiB of the memory limit | 50 | 20,000 |
| So with `STET_MEMORY=512M` | 25,600 | 10,240,000 |

A case that leaves its team within its allowance is accepted, even past the shared limit. One that
would leave its team past its quota gets 409. Any other that would leave the service past the shared
limit gets 507 `service_full`. A refused case makes no job.

Deleting a job or a team frees its room at once. The limits only refuse new cases, so jobs that are
already past them still finish, and can be read and deleted. Results and positions don't count, and a
long one takes no more room than a short one.

An account can have made 100 teams that still exist, whether or not it's still in them. It can also be
in 100 teams that it didn't make. Past either limit the request gets 409.

## Running it for others

These environment variables set it up.

| Setting | Default | What it sets |
|-|-|-|
| `HOST`, `PORT` | 127.0.0.1, 8080 | Where it listens |
| `DATA` | data | The folder for its data |
| `STET_MEMORY` | the container's or the machine's | Its memory limit, such as `512M` |
| `WORKERS` | 4 | How many slices run at once |
| `SLICE_ATTEMPTS` | 200 | How many smaller vectors a job tries before it saves its step |

With 512 MB, one team alone can reach its quota. Even with the shared limit reached, there's then room
for 201 teams' whole allowances and all of one account's remembered writes, so one account can't lock
another out. With less memory, that may not hold.

**Enough accounts could still fill the memory** with their allowances or remembered writes. Cases then
get 507 `memory` or 503 until jobs are deleted, the writes are forgotten or `STET_MEMORY` is raised.

### Data from older builds

Older data opens as it is. Back it up before you upgrade, since an older build may refuse what a newer
one has saved. Some rules don't reach back to it:

- Removing a member used to revoke nothing, so look at each key's `creator` in the list of keys.
- Teams from before the two limits on an account's teams count as made by nobody.
- Data from before the shared limit may have filled the memory already, and then only cases of a few
  items fit.
- The proofs start from an empty store. For a job that an older build saved, nothing checks that its
  step or its result is the uninterrupted run's.

## What's proved, and what's only tested

In short, the shrinking is proved, and so are most of the rules on what may be saved and who may read a
job. Everything about time, fairness, memory and the disk is only tested. So are reading a request and
writing its reply as JSON.

The proofs leave out running out of memory, and a count of attempts past 2^56. They take the server
library's word for what its tables do, who the caller is, and which keys are a team's live ones.

### Is my result right?

This is **proved** for every vector, any limits and every property in the catalog:

- A search starts just when the vector fails its property and keeps its limits, and its vector does
  both at every step.
- Each step makes the vector smaller, and nothing else changes it. Every search ends.
- No smaller vector than the result fails and keeps the limits. With `only_submitted`, the promise is
  instead that no shorter choice of the submitted items does.

Which of the equally short choices you get is **only tested**, against a search by brute force.

### Does a pause or a restart change it?

This is **proved**, for every route and worker:

- Resuming after a slice of any size ends with the same vector and counts as the uninterrupted run,
  and every saved step is one that this run goes through.
- A job starts from its submitted vector. That vector and the job's property, limits, label and
  submission time never change, and a finished job isn't edited.

Saving to disk and loading are **only tested**, with crashes, power losses and a bad disk. So is that
the workers get to every job.

### Am I shown what was saved?

This is **proved** of reading a job, its vectors or the list:

- A job shows its own property, limits, label and submission time, and its saved step's vector.
- It has a `result` just when it's done. That result, with its `positions`, `steps` and `attempts`, is
  the uninterrupted run's.
- It has `positions` just when it's done and has `only_submitted`. They increase, and the result is
  exactly the submitted items at them.

The list's order and paging are **only tested**, and so is the reply to a new case.

### Are teams kept apart?

This is **proved**:

- The check on reading jobs lets in just the team's members and its keys, and a team's list holds only
  its own jobs.
- A team's jobs make no difference to what an outsider is told when they read a job, its vectors or
  that team's list, or to whether their wait finds a job that's still shrinking.
- By any route, only a team's members change who is in it, and only its members and keys add or delete
  its jobs.
- A team always has a member, though that may be a deleted account that's about to be removed. No
  membership or job outlives its team. A new team names its maker, and that never changes.

The proofs about reading trust each route to pass on the real caller, and say nothing of how soon a
reply comes. It's **only tested** that a change is rightly taken to come from one of the team's keys,
that no member or key is wrongly refused, and that revoked keys and removed members lose access. So is
that the other routes give nothing away, except that 507 `service_full` shows when the service is full.

### Do I get my share?

It's **proved** that no job is added without passing the check of the allowance and the shared limit,
and that saving a case never deletes another job. The rest is **only tested**:

- That check, and the limits on teams and on remembered writes, give the answers of a plain count.
- With 512 MB, a team can use its allowance after another account has taken all that it can.
- Every team gets its turns during a flood, and the longest results are done within 10 seconds.
- With the memory full, a deleted account's keys stop within 10 seconds, and its room is freed.

### Does waiting work?

It's **proved** that each time a wait looks at its job, it's told correctly whether the job is done.
The compiler also checks that waiting saves nothing.

It's **only tested** that a wait then ends, that it ends on time, and that crowds of waits make nobody
late. The tests allow a quarter of a second in simulation, and a second on the built server.

### What's checked as it runs

These rules aren't proved, but every change is checked, and one that would break them isn't saved:

- The quotas and the limits on teams hold, and the count of all teams' items adds up.
- Nobody leaves a team to deleted accounts.
- Deleting a team, or removing another member, leaves none of their keys for it.

The proved rules on saved data are checked too, except that a step is on its job's own run, which would
mean running each slice twice.

### Running the proofs and tests

    stet prove --thorough
    stet test --thorough --scripts

The tests in src/ run the server in a simulation, and the scripts in test/ run the built one. Those
leave out slow/repeats.stet, in which one account sends half a million idempotency keys. It takes about
two minutes, and needs an empty folder.

    stet build && stet build slow/repeats.stet --dev -o tmp/slow
    (bin=$PWD/tmp; cd $(mktemp -d) && PROGRAM=$bin/main PORT=8123 URL=http://127.0.0.1:8123 $bin/slow)
