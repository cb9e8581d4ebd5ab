# Reviews

## 2027-01-07, at 5ee2198

I found three bugs, all in how teams share the service. I saw no wrong result, lost job or panic,
and nobody reached another team's data. All of it ran on the built server.

### Bugs, worst first

**1. One account's writes with `idempotency-key` lock other teams out of their allowances.**

- Input: `STET_MEMORY=512M`. Account B has a team with no jobs. Account A makes 6 teams with 100 keys
  each. Each key, up to 900 times, submits `[4, 9, 9]` for `no_equal_neighbors` with a 200-byte label
  and a new `idempotency-key`, and deletes the job. After about 476,000 cases, in under four minutes,
  they get 507. The service now has no jobs at all. B's key submits 500 sevens.
- Right: 201. It's within B's allowance (NOTES.md, rule 8). README.md says that "one account can't
  lock another out", and that deleting a job or a team frees its room at once.
- Seen: 507 `memory`, and the same for 5,000 and 100,000 sevens. `[4, 9, 9]` was accepted. Making a
  team got 507, and signing up got 503. Nothing had changed 20 s after A deleted all its teams. A
  restart let B in again.
- It doesn't take many keys. In another run, one team's 16 keys sent 437,000 such cases, and A's teams
  then kept 40 cases of 100,000 sevens, which is under half of the shared limit. B's 500 sevens got
  507 `memory`, and still did after a restart.

**2. One account can lock other teams out by handing its teams to people whose ids it knows.**

- Input: `STET_MEMORY=512M`. A knows the ids of three other accounts, as any teammate can from
  `/members`. They do nothing. Over and over, A makes a team, submits 100,000 sevens for
  `no_equal_neighbors` until it's refused, adds one of the three (100 teams to each), and leaves. After
  300 such teams it keeps the rest, and its 307th gets 507 `memory`. Account B's team, with no jobs,
  submits 500 sevens.
- Right: 201. README.md says that with 512 MB "an account can be in 100 teams, so one account can't
  lock another out". Only one account acted.
- Seen: 507 `memory`, and the same for 5,000 and 100,000 sevens. After a restart the shorter two were
  accepted, and 100,000 sevens got 503.

**3. When many teams wait at once, a wait lasts twice its time, and others' reads and logins stall.**

- Input: `STET_MEMORY=512M`, `WORKERS=1`, `SLICE_ATTEMPTS=1`. Two accounts have 200 teams. Each team
  submits 20 cases of 1,000 hundreds, for `sum_under_bound` with the bound 100,000. Each then sends 8
  reads of its last job with `wait=20`, going round the teams at one request a millisecond. Four
  seconds in, a third account logs in, and its key sends three reads at once: a slow job with
  `wait=1`, a finished job with `wait=20`, and that one with no `wait`.
- Right: every wait ends within about 20.25 s, and the finished job and the login are answered at once
  (the ticket, and NOTES.md, rule 12). NOTES.md says that past 1,344 waits each team can start one
  more, and its others are answered at once.
- Seen: 7 waits took 38 s, and the login took 16 s, in both of two runs. In one of them, the finished
  job with `wait=20` took 16 s too. With 250 teams, 39 waits took 38 s, and the read with no `wait`
  took 16 s. With 256 MB, one account's 100 teams were enough. With 512 MB and 180 teams, all were on
  time. The machine wasn't overloaded: a list of jobs came at once in every run.

### Known gaps, for the owner to decide

README.md or NOTES.md names each of these. I tried them, and they could hurt a user.

- **Anyone who knows your id can stop you from making a team.** Once they've put you in 100 teams,
  `POST /teams` gets 409. If they then leave, you can't (409 `last_member`), and have to delete each
  team. Nothing stops them from doing it again. Should joining a team need your agreement?
- **A removed member keeps the use of any key that they made.** One deleted a job with it after
  being removed. Should removing a member revoke their keys?
- **Waits can shut out a team's own CI.** With 128 open on one key, a case from another of its keys
  got 429. Should waits have a count of their own?

### What I tried that was right

- Results and positions of 2,681 small cases with limits, against brute force, and vectors of
  100,000 extreme numbers, each done in under 0.1 s.
- Odd numbers, labels, limits, cursors and values of `wait`, and paging through 500 jobs of mixed sizes.
- The job routes and most of the team routes as a stranger, with another team's key and with no token,
  and repeats of a write.
- Waits during which the job is deleted, the key is revoked, the member is removed, logs out or deletes
  their account, or the service stops.
- Nine kills while busy, with other settings at each restart. Results and counts matched those of a
  server that wasn't interrupted. A second copy on the same data, and a journal cut short, are refused.
- A million jobs saved by the build from before the shared limit. They open, and a job can be read,
  submitted and deleted.
- A small job during a flood of 400 of the longest cases, which took 0.33 s at worst.

## 2027-01-07, a second review, at 6aa3e32

I looked where the first review didn't: accounts, keys, upgrades, failing storage and slow clients.
I found one more bug, and saw no wrong result, lost job or panic. All of it ran on the built server.
The code hasn't changed, so the three bugs above are still open. I didn't run them again.

### The bug

**4. With the memory full, a deleted account's teams stay, and their keys go on working.**

- Input: `STET_MEMORY=512M`. Account A makes two teams, each with a key and no other member. The first
  submits 1,000 sevens 10,000 times, for `no_equal_neighbors`, and the second submits `[4, 9, 9]`.
  About 300 teams of four other accounts then fill the memory with their allowances: 100,000 sevens
  each, and then cases of 1,000 until one gets 507 `memory`. A sends `DELETE /me`, and gets 204.
- Right: within seconds both teams are gone with their jobs, their keys get 401, and their room is
  free. NOTES.md says that a team goes with its last member's account. Its way to delete a large team
  from a full service, by deleting some jobs first, isn't open to a member who no longer exists.
- Seen: after five minutes both keys still listed their teams' jobs, and the small team's key
  submitted a new case (201). Nobody was left who could revoke them. The room wasn't freed, so a team
  with no jobs got 507 `memory` for 100,000 sevens. Both keys still worked after a restart. That was so
  in all of three runs. The teams went only once other people had deleted 8 to 10 teams of their own,
  or someone else had deleted an account. So delete no other account when you try it.

### For the owner to decide

- **A stranger who knows your id can spoil your retries.** NOTES.md names the rule. A member submitted
  a case with an `idempotency-key`, and another account added them to a team of its own and removed
  them. The member's repeat got 409 `already_done`, with no job id. Should a removal withhold only
  that team's replies?
- **A repeat with another of the team's keys makes a second job,** as when CI retries after its key is
  replaced. README.md says only that a repeat "is done only once". Should that go by the team, or
  should README.md say that it goes by the caller?
- **A burst can get 503 within the allowance.** With 512 MB and one team at its quota, 100 empty teams
  each sent 100,000 random 64-bit numbers at the same moment. 19 got 503, and one got 500 `unsure`.
  None of those made a job. It's the server library holding off callers, but README.md says that such
  a case is accepted. Should it tell scripts to retry?
- **`/healthz` says `ok` while nothing can be saved.** With the data folder removed or replaced, every
  case got 503, and it still gave 200. Should it fail then?

### What I tried that was right

- Odd names of accounts, teams and keys, near misses of a member's id, a key's id as a member, a key on
  the members' routes, revoking another team's key, and signing up with a deleted account's name.
- Making a key and deleting an account over ten minutes after logging in, and after a restart, with no
  password, a wrong one and the right one.
- 60 races in which a team's two members left, removed each other or deleted their accounts, 15 of them
  followed by a kill. No team or key outlived its last member.
- An upgrade from the build before limits, killed with 207 of 256 jobs under way. Results and counts
  matched that build's uninterrupted ones. Its data at the shared limit opens in 512 MB too.
- One account's 100 teams taking all that they can, with random 64-bit numbers and 200-byte labels, at
  seven lengths from 400 to 100,000. Another team's allowance fitted, before and after a kill.
- One team's floods of lists, long results and refused cases, from up to 120 connections. Another team
  was always served within a second. With a stalled upload or an unread reply from each of 100 teams,
  its longest case took 5 s at worst.
- Saves that fail for a while, by a limit on the file's size. All 386 accepted jobs then finished, with
  the right result and `attempts`. I didn't try a disk that's really full.
- Data reached through a link, and a flipped bit in it, which is refused at the start. No case was
  accepted into a folder that had been removed or replaced.
- Bad settings, memory limits down to 32 MB, and a page's `next` after its jobs were deleted.
