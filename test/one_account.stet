// Has one account save all that it can in 512 MB.
import tasks
import ./helpers/api { Script, hand_over, new_team, sign_up }
import ./helpers/cases { labeled_case, sevens }
import ./helpers/checks { check }
import ./helpers/scenarios { check_not_locked_out }
import ./helpers/server { Setup, start, stop }

// Makes writes with an idempotency-key until each script is refused, and returns how many.
fn use_up_writes(scripts: [Script], prefix: Str) -> Int {
  case = labeled_case("\u{1}".repeat(200))  // In JSON this takes 1,200 bytes.
  counts = tasks.map(scripts, max_tasks: 16, script => {
    var count = 0
    while script.submit_and_delete(case, "{prefix}-{count}") { count += 1 }
    count
  })

  counts.sum()
}

fn main() {
  server = start(Setup {})
  (ann, bo, cy) = (sign_up("ann"), sign_up("bo"), sign_up("cy"))
  (script, made) = (new_team(bo), List.filled_by(100, _ => new_team(ann)))
  check(use_up_writes(made, "own") == 25_600, "an account's writes are limited")
  for team in made { hand_over(ann, team.team, cy) }
  check(use_up_writes(made, "left") == 25_600 + 100 * 100, "so are those of the keys that it left")

  // Cy's stand for the 100 teams that Ann could be in without having made them.
  teams = made + List.filled_by(100, _ => new_team(cy))
  (short, medium) = (sevens(400), sevens(1_000))
  _ = tasks.map_index(24, i => teams[i % 3].fill(short))
  refusals = tasks.map(teams[3..], max_tasks: 16, team => team.fill(medium).1)
  check(refusals.all(refusal => refusal == "507 service_full"), "each team has its allowance")

  check_not_locked_out(bo, script)
  stop(server)
}
