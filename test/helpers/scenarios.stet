// Whole scenarios that several scripts run, each with its own sizes.
import tasks
import web
import ./api { Script, new_key, new_team, sign_up }
import ./cases { labeled_case, longest, sevens }
import ./checks { check }
import ./server { Setup, start, stop }

// Checks that the service still has room for this member, their empty team and a newcomer.
pub fn check_not_locked_out(member: web.Client, script: Script) {
  id = script.submit_once(sevens(longest), "allowance") else panic("another team got 429")
  check(script.finished(id).result == some([0, 0]), "another team can use its allowance")
  _ = new_team(member)
  _ = sign_up("newcomer")
}

// Each of an account's `teams` has `keys_each` keys, and each key sends `writes_each` cases with an
// idempotency-key and deletes their jobs. One team then keeps `kept` of the longest cases.
pub data WriteFlood { teams: Size, keys_each: Size, writes_each: Size, kept: Size = 0 }

// Ann sends the flood, which mustn't lock Bo out.
pub fn check_write_flood(setup: Setup, flood: WriteFlood) {
  server = start(setup)
  (ann, bo) = (sign_up("ann"), sign_up("bo"))
  (script, case) = (new_team(bo), labeled_case("x".repeat(200)))
  teams = tasks.map_index(flood.teams, max_tasks: 16, _ => {
    first = new_team(ann)
    keys = List.filled_by(flood.keys_each, i => if i == 0 {
      copy first
    } else {
      new_key(ann, first.team)
    })

    _ = tasks.map(keys, max_tasks: 16, key => {
      for i in 0..flood.writes_each { _ = key.submit_and_delete(case, "{i}") }
    })

    first
  })

  for _ in 0..flood.kept { _ = teams[0].submit(sevens(longest)) }
  check_not_locked_out(bo, script)
  stop(server)
}

// Three teams reach the shared limit with cases of `flood_length` items, and 101 others then use
// their allowances of items, in `cases_each` cases.
pub fn check_room_for_101(
  setup: Setup,
  flood_length: Size,
  cases_each: Size,
  case_of: fn(Size) -> Text,
) {
  require flood_length > 0 and cases_each > 0

  server = start(setup)
  founders = [sign_up("ann"), sign_up("bo")]
  teams = List.filled_by(104, i => new_team(founders[i % 2]))
  flood = case_of(flood_length)
  fills = tasks.map_index(24, i => teams[i % 3].fill(flood))
  check(
    fills.sum(fill => fill.0) >= 10_240_000 / flood_length
      and fills.all(fill => fill.1 == "507 service_full"),
    "the shared limit is reached",
  )

  case = case_of(longest / cases_each)
  answers =
    tasks.map_index(101 * cases_each, max_tasks: 16, i => teams[3 + i % 101].answer_to(case))
  check(answers.all(answer => answer == "201"), "there's room for 101 allowances")
  stop(server)
}
