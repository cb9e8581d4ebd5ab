// Checks that 512 MB holds the shared limit and 101 teams' allowances together.
import exec
import ./helpers { check_room_for_101, sevens }

fn main() {
  // These reach the limits on jobs and on items together.
  check_room_for_101([exec.EnvVar { name: "DATA", value: "many" }], 400, 100, sevens)

  // Here the workers fall behind, so nearly every job still holds its vector twice.
  check_room_for_101(
    [
      exec.EnvVar { name: "DATA", value: "behind" },
      exec.EnvVar { name: "WORKERS", value: "1" },
      exec.EnvVar { name: "SLICE_ATTEMPTS", value: "1" },
    ],
    33_000,
    3,
    sevens,
  )
}
