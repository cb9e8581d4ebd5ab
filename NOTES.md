# Notes

## Rules that must always hold
1. My result, and every smallest vector so far, fails my property and keeps the limits that I gave.
2. Each step makes my vector smaller: shorter, or as long with lexicographically smaller absolute
   values. If it can't shrink, I get it back unchanged.
3. No vector that my limits allow is shorter than my result and fails the property. Without
   `only_submitted`, no smaller one does.
4. With `only_submitted`, the result is exactly my submitted items at `positions`.
5. However my job is sliced, moved, restarted or waited for, it ends with the result, positions, steps
   and attempts of one uninterrupted run.
6. My job's label, limits and submission time never change.
7. A case that was accepted is never lost, not even to make room for another.
8. Only my team's members and its live keys can see, submit or delete its jobs.
9. No key outlasts its team's last account, or its maker's removal by another member.
10. Other teams don't hold me up. Their floods of cases don't hold up my case, and their waits never
    make my wait, read or login late.
11. Whatever one other account has saved, my team can still use its allowance.
12. My wait ends as soon as my job is done, and never lasts much longer than I asked.

## Other rules

### Cases and jobs
- Items are 64-bit signed integers, and sums are exact. A vector can have 100,000 items, and a label
  200 bytes.
- A vector for which the property holds is refused with 422 `does_not_fail`, and no job is made.
- A case gets the first of these refusals that applies: 400 if it or its limits are malformed, an
  outsider's 404, 422 `outside_limits`, 422 `does_not_fail`, the quota's 409, and 507 `service_full`.
- The message of `outside_limits` says that the vector is too short, or else gives the position of the
  first item out of range. That of `service_full` gives the allowance, and says nothing of other teams.
- A job shows just the fields of `limits` that it was given, or null if it had no `limits`. A null in
  a case's `limits`, or in its place, counts as left out.
- A job with limits goes straight to its result, in one attempt and at most one step. But limits that
  rule nothing out, such as `{}` or a `min_length` of 0, give the `steps` and `attempts` of no limits.
- Jobs stay until they're deleted.
- A page has up to 50 jobs, or up to its `limit`, which can be from 1 to 200. Only results count toward
  its 100,000 items, and not `positions`.

### Workers
- On an idle service with the default settings, any job finishes within 10 seconds.
- A team's own jobs take turns too, by the machine's clock. One job uses one worker at a time, so a
  team with several jobs can use more workers than a team with one.
- A slice that can't be saved is tried again every second, from the last saved step. `/healthz` gives
  200 even while nothing can be saved.

### Room
- Jobs within an allowance count toward the shared limit too. Once the service is past it in either
  jobs or items, no case beyond an allowance is accepted.
- While memory is nearly full and jobs are still shrinking, a new case waits up to 20 s for them to
  free some. The longest cases wait first.
- If the memory is full anyway, cases of a few items are still accepted, until they have taken another
  1% of it.

### Teams, keys and accounts
- An outsider gets 404 for anything of a team's.
- All of a team's members have the same rights. A member who knows your id can add you without your
  agreement, and you can leave.
- A team can have 1,000 members and 100 keys, and gets 409 past either.
- A team's last member can't leave it (409 `last_member`), and a deleted account doesn't count as
  another.
- Deleting a team is one change, so at its full quota other writers may wait for about 0.3 s. With
  the memory full, deleting one that has thousands of jobs may get 507 until some have been deleted.
- A deleted account's teams go in the background, keys first, and with 512 MB they go in time however
  full that is. If the service stopped first, it goes on at the next start.
- Making a key or deleting an account needs `password` in the body, if the login is over ten minutes
  old.

### Writes with an `idempotency-key`
- 429 `too_many` comes after a route's own refusals, and before the 409 of a quota on jobs, teams or
  members. Deleting a job, key or team gives no writes back.

### Waits and open requests
- A member's sessions, or a team's keys together, can have 128 requests open at once, and get 429
  past that. Requests that are waiting for a job count.
- A bad `wait`, even an empty one, gets 400 before any 404.
- A wait ends with 404 if its team is deleted, its member is removed or its key is revoked. If its
  session has ended meanwhile, it gets 401 in place of the job.
- A wait that's answered early, for lack of room or because the service is stopping, ends at once with
  200 and the job as it stands. Even a team's first wait may find no room.
- For each 8 MiB of the memory limit, 21 requests can wait at once, so 1,344 with 512 MB. A third of
  that room is reserved, and a team can have four waits in it. The rest goes to whoever comes first.
