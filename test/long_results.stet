// Tries the longest results on the built server, for the time and the memory that they take.
import tasks
import ./helpers/api { Job, Script, new_team, sign_up }
import ./helpers/cases { limited_json, longest, neighbors_case, sum_under }
import ./helpers/checks { check }
import ./helpers/scenarios { check_room_for_101 }
import ./helpers/server { Setup, start, stop }

fn finished_in_time(script: Script, case: Str) -> Job {
  sent_at = Clock.monotonic()
  job = script.finished(script.submit(case))
  check(Clock.monotonic() - sent_at < 10s, "a job is done within 10 seconds")
  job
}

fn check_times() {
  server = start(Setup { data: "long", memory: none })
  (ann, cy) = (new_team(sign_up("ann")), new_team(sign_up("cy")))
  (as_digits, only_submitted) = (`{"min_item":0,"max_item":9}`, `{"only_submitted":true}`)

  fives = limited_json(sum_under(200_000), List.filled(longest, 5), as_digits)
  nines = [2] + List.filled(22_222, 9)
  check(finished_in_time(ann, fives).result == some(nines), "a long result is made up")

  digits = List.filled_by(longest, i => i % 10)
  kept = List.filled_by(longest, i => i).filter(i => i % 10 > 7 or (i % 10 == 7 and i / 10 < 4_286))
  largest = finished_in_time(ann, limited_json(sum_under(200_000), digits, only_submitted))
  check(
    largest.positions == some(kept) and largest.result == some(kept.map(i => i % 10)),
    "a long result is picked from the submitted items",
  )

  zeros =
    limited_json(`{"name":"no_equal_neighbors"}`, List.filled(60_000, 7), `{"min_length":60000}`)
  check(
    finished_in_time(ann, zeros).result == some(List.filled(60_000, 0)),
    "a result is long enough",
  )

  // The most work that a job can be: the longest numbers, in no order, and all but one are needed.
  scattered = List.filled_by(longest, i => Int.max_value() - i * 7_919 % longest)
  hardest = limited_json(sum_under(0), scattered, `{"min_length":99999,"only_submitted":true}`)
  whole = finished_in_time(cy, hardest)
  check(
    whole.result == some(scattered.filter(item => item > Int.max_value() - 99_999)),
    "the longest result is given",
  )

  _ = tasks.all(
    () => tasks.map_index(99, max_tasks: 8, _ => cy.submit(hardest)),
    () => {
      _ = tasks.sleep(200ms)
      small = finished_in_time(ann, neighbors_case([3, 8, 8]))
      check(small.result == some([0, 0]), "a case is shrunk during a flood of long results")
    },
  )

  stop(server)
}

// Its result and its positions are nearly as long as it is, and its numbers can't be packed.
fn with_long_result(length: Size) -> Text {
  vector = List.filled_by(length, i => Int.max_value() - i)
  limited_json(sum_under(0), vector, "\{\"min_length\":{length - 1},\"only_submitted\":true}")
}

fn main() {
  check_times()

  // Results aren't counted, so they mustn't take room.
  check_room_for_101(Setup { data: "many-long" }, 400, 100, with_long_result)
  check_room_for_101(Setup { data: "few-long" }, longest, 1, with_long_result)
}
