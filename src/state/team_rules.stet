// The rules on teams, their members and their keys, which State.rules applies to every change.
part of state

const max_teams_made = 100
const max_teams_joined = 100
const max_members_per_team = 1_000

fn guard_makers(before: State, after: State, edit tx: Tx) {
  true_makers = after.teams.all_changes(before.teams, (id, old_team, team) => {
    later = opened(team, id) else return true
    earlier = opened(old_team, id) else return later.maker == some(tx.user_id)
    later.maker == earlier.maker
  })

  kept_makers = tx.keeps_rule("a team always names the account that made it", true_makers)
  proved require kept_makers

  tx.guard_rule(
    "the teams that an account has made are limited",
    after.teams.count_by(it => it.maker, tx.user_id) <= max_teams_made,
    message: "You can have made 100 teams that still exist, even if you've left them.",
  )
}

fn guard_members(before: State, after: State, edit tx: Tx) {
  State { teams, seats, .. } = after

  by_members = seats.all_changes(before.seats, ((team, member), _, _) => {
    before.is_member(team, tx.user_id) or (member == tx.user_id and not before.teams.has(team))
  })

  kept_by_members = tx.keeps_rule("only a team's members change who is in it", by_members)
  proved require kept_by_members

  has_members = teams.all_changes(before.teams, (id, _, _) => after.has_seats_if_there(id))
    and seats.all_changes(before.seats, ((team, _), _, _) => after.has_seats_if_there(team))
  tx.guard_rule("a team has members for just as long as it exists", has_members)
  if not tx.skips_proof {
    proved require if before.has_no_orphans() { has_members }
  }

  not_abandoned = seats.all_changes(before.seats, ((team, member), _, seat) => {
    has_left = seat is none and tx.members.get(member) is not none
    not (has_left and teams.has(team) and after.members_of(team, tx.members).is_empty())
  })

  tx.guard_rule("nobody leaves a team to deleted accounts", not_abandoned)

  tx.guard_rule(
    "a team's members and a member's teams are limited",
    seats.all_changes(before.seats, ((team, member), _, seat) => {
      seat is none
        or (seats.count_under(team) <= max_members_per_team
          and after.count_joined(member) <= max_teams_joined)
    }),
    message: "A team can have 1,000 members, and a member can be in 100 teams that they didn't make.",
  )
}

fn State.has_seats_if_there(self, team: Str) -> Bool {
  @teams.has(team) == (@seats.count_under(team) > 0)
}

// How many teams they're in that they didn't make.
fn State.count_joined(self, member: Str) -> Int {
  made = @teams.all_with_key(it => it.maker, member).keys()
  @teams_of(member).count(team => not made.has(team))
}

fn guard_keys(before: State, after: State, edit tx: Tx) {
  revokes_keys = after.seats.all_changes(before.seats, ((team, member), _, seat) => {
    seat is not none or api_keys.list(tx.members, :team(team)).all(key => {
      after.teams.has(team) and (member == tx.user_id or key.creator != some(member))
    })
  })

  tx.guard_rule("no key outlasts its team, or its maker's removal by another member", revokes_keys)
}
