# Notes

## Open questions
- Should one person's keys share a limit on writes with an `idempotency-key`? They do, since that's what
  stops an account from renewing its limit with new keys and teams. So a busy CI can use up the writes
  of a member whose key it holds, and of the other teams that use that member's keys.

## Rules that must always hold
1. The vector that I'm given still fails my property.
2. Each step makes my vector smaller: shorter, or as long with lexicographically smaller absolute
   values. If it can't shrink, I get it back unchanged.
3. However my job is sliced, moved or restarted, I get the vector that one uninterrupted run gives.
4. A case that was accepted is never lost. No shorter vector that my limits allow fails the
   property, and without `only_submitted` no smaller one does.
5. Another team's flood of cases doesn't hold up mine.
6. Only my team's members and its live keys can see, submit or delete its jobs.
7. My job's label, limits and submission time never change.
8. Whatever one other account has saved, my team can still use its allowance.
9. A case that was accepted is never dropped to make room.
10. My result, and every smallest vector so far, keeps the limits that I gave.
11. With `only_submitted`, the result is exactly my submitted items at `positions`.
12. My wait ends as soon as my job is done, and never lasts much longer than I asked.
13. Waiting changes nothing about my job: it ends with the same result, positions, steps and attempts.
14. Other teams' waits never make my wait, read or login late.
15. No key outlasts its team's last account, or its maker's removal by another member.

## Other rules
- Items are 64-bit signed integers, and sums are exact.
- "Sorted after insertion" means that `value` goes in before the first larger item, and the whole
  vector then has to be in order.
- Without `only_submitted`, a result may hold numbers that weren't submitted: `[60, 60]` with a bound
  of 100 becomes `[100]`.
- A job with limits goes straight to its result, in one attempt and at most one step. But limits that
  rule nothing out, such as `{}` or a `min_length` of 0, give the `steps` and `attempts` of no limits.
- A job shows just the fields of `limits` that it was given, or null if it had no `limits`. A null in
  a case's `limits`, or in its place, counts as left out.
- A vector that breaks its own limits is refused with 422 `outside_limits`, after an outsider's 404
  and before `does_not_fail`, 409 and 507. Its message says that it's too short, or else gives the
  position of the first item out of range. Malformed limits get 400 before any of those.
- Only results count toward a page's 100,000 items, and not `positions`.
- On an idle service with the default settings, any job finishes within 10 seconds.
- A vector for which the property holds is refused with 422 `does_not_fail`, and no job is made.
- A vector can have 100,000 items. A team can keep 10,000 jobs with 10,000,000 submitted items in
  all, and gets 409 past that. Jobs stay until they're deleted.
- An outsider's 404, 422 `does_not_fail` and the quota's 409 all come before 507 `service_full`. That
  one's message gives the allowance, and says nothing of any other team.
- Jobs within an allowance count toward the shared limit too. Once the service is past it in either
  jobs or items, no case beyond an allowance is accepted.
- While memory is nearly full and jobs are still shrinking, a new case waits up to 20 s for them to
  free some. The longest cases wait first.
- If the memory is full anyway, cases of a few items are still accepted, until they have taken another
  1% of it.
- A team's own jobs take turns too, by the machine's clock. One job uses one worker at a time, so a
  team with several jobs can use more workers than a team with one.
- A slice that can't be saved is tried again every second, from the last saved step.
- Anyone who can reach the service may sign up, and make teams.
- All of a team's members have the same rights. A member who knows your id can add you without your
  agreement, and you can leave. A team can have 1,000 members and 100 keys.
- Deleting a team is one change, so at its full quota other writers may wait for about 0.3 s. With
  the memory full, deleting one that has thousands of jobs may get 507 until some have been deleted.
- A team's last member can't leave it (409 `last_member`), and a deleted account doesn't count as
  another. If they delete their account, the team is deleted with its jobs and keys. That's done in
  the background, keys first, and within 10 seconds with 512 MB, however full that is. If the service
  stopped first, it goes on at the next start.
- 429 `too_many`, for too many writes with an `idempotency-key`, comes after a route's own refusals,
  and before the 409 of a quota on jobs, teams or members. Deleting a job, key or team gives none back.
- Once you've left or been removed from any team, repeating an earlier write's `idempotency-key` gets
  409 `already_done` in place of its reply, whichever team it was for.
- A key can only use its team's job routes.
- Making a key or deleting an account needs `password` in the body, if the login is over ten minutes
  old.
- An outsider gets 404 for anything of a team's.
- A member's sessions, or a team's keys together, can have 128 requests open at once, and get 429
  past that. Requests that are waiting for a job count.
- A bad `wait`, even an empty one, gets 400 before any 404.
- A wait ends with 404 if its team is deleted, its member is removed or its key is revoked. If its
  session has ended meanwhile, it gets 401 in place of the job.
- When the service is told to stop, every wait ends at once, with 200 and the job as it stands.
- For each 8 MiB of the memory limit, 21 requests can wait at once, so 1,344 with 512 MB. A third of
  that room is reserved, and a team can have four waits in it. The rest goes to whoever comes first.
