// Floods a server that has 512 MB with half a million idempotency keys, twice. README.md says how
// to run it.
import ../test/helpers/scenarios { WriteFlood, check_write_flood }
import ../test/helpers/server { Setup }

fn main() {
  many_keys = WriteFlood { teams: 6, keys_each: 100, writes_each: 900 }
  check_write_flood(Setup { data: "many-keys" }, many_keys)

  one_team = WriteFlood { teams: 1, keys_each: 16, writes_each: 27_500, kept: 40 }
  check_write_flood(Setup { data: "one-team" }, one_team)
}
