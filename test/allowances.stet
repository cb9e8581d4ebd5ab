// Checks that 512 MB holds the shared limit and 101 teams' allowances together.
import ./helpers/cases { sevens }
import ./helpers/scenarios { check_room_for_101 }
import ./helpers/server { Setup }

fn main() {
  // These reach the limits on jobs and on items together.
  check_room_for_101(Setup { data: "many" }, 400, 100, sevens)

  // Here the workers fall behind, so nearly every job still holds its vector twice.
  check_room_for_101(Setup { data: "behind", is_slow: true }, 33_000, 3, sevens)
}
