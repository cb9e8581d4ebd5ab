// Checks that 512 MB holds the shared limit and 101 teams' allowances together.
import exec
import tasks
import ./helpers { check, longest, new_team, sevens, sign_up, start, stop }

// Three teams reach the shared limit with cases of `flood_length` items, and 101 others then use
// their allowances of items, in `cases_each` cases.
fn check_room_for_101(variables: List<exec.EnvVar>, flood_length: Size, cases_each: Size) {
  require flood_length > 0 and cases_each > 0

  server = start(variables + [exec.EnvVar { name: "STET_MEMORY", value: "512M" }])
  founders = [sign_up("ann"), sign_up("bo")]
  teams = List.filled_by(104, i => new_team(founders[i % 2]))
  flood = sevens(flood_length)
  fills = tasks.map_index(24, i => teams[i % 3].fill(flood))
  check(
    fills.sum(fill => fill.0) >= 10_240_000 / flood_length
      and fills.all(fill => fill.1 == "507 service_full"),
    "the shared limit is reached",
  )

  case = sevens(longest / cases_each)
  answers =
    tasks.map_index(101 * cases_each, max_tasks: 16, i => teams[3 + i % 101].answer_to(case))
  check(answers.all(answer => answer == "201"), "there's room for 101 allowances")
  stop(server)
}

fn main() {
  // These reach the limits on jobs and on items together.
  check_room_for_101([exec.EnvVar { name: "DATA", value: "many" }], 400, 100)

  // Here the workers fall behind, so nearly every job still holds its vector twice.
  check_room_for_101(
    [
      exec.EnvVar { name: "DATA", value: "behind" },
      exec.EnvVar { name: "WORKERS", value: "1" },
      exec.EnvVar { name: "SLICE_ATTEMPTS", value: "1" },
    ],
    33_000,
    3,
  )
}
