# Reviews

## 2027-01-07, at 5ee2198

I found three bugs, all in how teams share the service. I saw no wrong result, lost job or panic,
and nobody reached another team's data. All of it ran on the built server.

### Bugs, worst first

**1. One account's writes with `idempotency-key` lock other teams out of their allowances.**

- Input: `STET_MEMORY=512M`. Account B has a team with no jobs. Account A makes 6 teams with 100 keys
  each. Each key, up to 900 times, submits `[4, 9, 9]` for `no_equal_neighbors` with a 200-byte label
  and a new `idempotency-key`, and deletes the job. After about 476,000 cases, in under four minutes,
  they get 507. The service now has no jobs at all. B's key submits 500 sevens.
- Right: 201. It's within B's allowance (NOTES.md, rule 8). README.md says that "one account can't
  lock another out", and that deleting a job or a team frees its room at once.
- Seen: 507 `memory`, and the same for 5,000 and 100,000 sevens. `[4, 9, 9]` was accepted. Making a
  team got 507, and signing up got 503. Nothing had changed 20 s after A deleted all its teams. A
  restart let B in again.
- It doesn't take many keys. In another run, one team's 16 keys sent 437,000 such cases, and A's teams
  then kept 40 cases of 100,000 sevens, which is under half of the shared limit. B's 500 sevens got
  507 `memory`, and still did after a restart.

**2. One account can lock other teams out by handing its teams to people whose ids it knows.**

- Input: `STET_MEMORY=512M`. A knows the ids of three other accounts, as any teammate can from
  `/members`. They do nothing. Over and over, A makes a team, submits 100,000 sevens for
  `no_equal_neighbors` until it's refused, adds one of the three (100 teams to each), and leaves. After
  300 such teams it keeps the rest, and its 307th gets 507 `memory`. Account B's team, with no jobs,
  submits 500 sevens.
- Right: 201. README.md says that with 512 MB "an account can be in 100 teams, so one account can't
  lock another out". Only one account acted.
- Seen: 507 `memory`, and the same for 5,000 and 100,000 sevens. After a restart the shorter two were
  accepted, and 100,000 sevens got 503.

**3. When many teams wait at once, a wait lasts twice its time, and others' reads and logins stall.**

- Input: `STET_MEMORY=512M`, `WORKERS=1`, `SLICE_ATTEMPTS=1`. Two accounts have 200 teams. Each team
  submits 20 cases of 1,000 hundreds, for `sum_under_bound` with the bound 100,000. Each then sends 8
  reads of its last job with `wait=20`, going round the teams at one request a millisecond. Four
  seconds in, a third account logs in, and its key sends three reads at once: a slow job with
  `wait=1`, a finished job with `wait=20`, and that one with no `wait`.
- Right: every wait ends within about 20.25 s, and the finished job and the login are answered at once
  (the ticket, and NOTES.md, rule 12). NOTES.md says that past 1,344 waits each team can start one
  more, and its others are answered at once.
- Seen: 7 waits took 38 s, and the login took 16 s, in both of two runs. In one of them, the finished
  job with `wait=20` took 16 s too. With 250 teams, 39 waits took 38 s, and the read with no `wait`
  took 16 s. With 256 MB, one account's 100 teams were enough. With 512 MB and 180 teams, all were on
  time. The machine wasn't overloaded: a list of jobs came at once in every run.

### Known gaps, for the owner to decide

README.md or NOTES.md names each of these. I tried them, and they could hurt a user.

- **Anyone who knows your id can stop you from making a team.** Once they've put you in 100 teams,
  `POST /teams` gets 409. If they then leave, you can't (409 `last_member`), and have to delete each
  team. Nothing stops them from doing it again. Should joining a team need your agreement?
- **A removed member keeps the use of any key that they made.** One deleted a job with it after
  being removed. Should removing a member revoke their keys?
- **Waits can shut out a team's own CI.** With 128 open on one key, a case from another of its keys
  got 429. Should waits have a count of their own?

### What I tried that was right

- Results and positions of 2,681 small cases with limits, against brute force, and vectors of
  100,000 extreme numbers, each done in under 0.1 s.
- Odd numbers, labels, limits, cursors and values of `wait`, and paging through 500 jobs of mixed sizes.
- The job routes and most of the team routes as a stranger, with another team's key and with no token,
  and repeats of a write.
- Waits during which the job is deleted, the key is revoked, the member is removed, logs out or deletes
  their account, or the service stops.
- Nine kills while busy, with other settings at each restart. Results and counts matched those of a
  server that wasn't interrupted. A second copy on the same data, and a journal cut short, are refused.
- A million jobs saved by the build from before the shared limit. They open, and a job can be read,
  submitted and deleted.
- A small job during a flood of 400 of the longest cases, which took 0.33 s at worst.
