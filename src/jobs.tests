import tasks
import server/scenarios {
  TestClient, anonymous, power_loss, set_disk_fault, start, stored_rows, wait,
}
import server/two_worlds
import ./limits { Limits, MinLength }
import ./samples { sum_under }
import ./scenes {
  add_to_team, case_json, create_team, limited_json, new_key, sign_up, submit_case, with_server,
}

with scenarios

test "an accepted case survives a power loss, to the last digit" {
  with_server(() => {
    ann = sign_up("ann")
    team = create_team(ann, "Red")
    vector = "[9223372036854775807,-9223372036854775808,11]"
    property = `{"name":"sum_under_bound","bound":10}`
    reply =
      ann.post("{team}/jobs", "\{\"property\":{property},\"vector\":{vector},\"label\":\"cart\"}")
    expect reply.status() == 201
    expect reply.text_at("status") == "shrinking" and reply.json_at("result") == "null"

    power_loss()
    start([])
    job = "{team}/jobs/{reply.text_at("id")}"
    expect ann.get(job).json_at("property") == property and ann.get(job).text_at("label") == "cart"
    expect ann.get("{job}/vectors").json_at("submitted") == vector
  })
}

test "a case is refused unless it fails a property of the catalog" {
  with_server(() => {
    ann = sign_up("ann")
    jobs = "{create_team(ann, "Red")}/jobs"
    passing = ann.post(jobs, case_json(:no_equal_neighbors, [1, 2]))
    expect passing.status() == 422 and passing.contains("does_not_fail")

    for body in [
      `{"property":{"name":"is_prime"},"vector":[4]}`,
      `{"property":{"name":"sum_under_bound"},"vector":[4]}`,
      `{"property":{"name":"no_equal_neighbors"},"vector":[1.5,1.5]}`,
      `{"property":{"name":"no_equal_neighbors"},"vector":[1,1,9223372036854775808]}`,
    ] {
      expect ann.post(jobs, body).status() == 400
    }

    expect ann.get(jobs).int_at("jobs.size") == 0
  })
}

test "a label can have 200 bytes, however few characters that is" {
  with_server(() => {
    ann = sign_up("ann")
    team = create_team(ann, "Red")
    (script, _) = new_key(ann, team)
    (jobs, label) = ("{team}/jobs", "é".repeat(100))
    accepted = script.post(jobs, case_json(:no_equal_neighbors, [4, 9, 9], label))
    expect accepted.status() == 201 and accepted.text_at("label") == label
    expect script.post(jobs, case_json(:no_equal_neighbors, [4, 9, 9], "{label}x")).status() == 400
    expect script.get(jobs).int_at("jobs.size") == 1
  })
}

fn pair_with_limits(limits: Str) -> Text {
  "\{\"property\":\{\"name\":\"no_equal_neighbors\"},\"vector\":[1,1],\"limits\":{limits}}"
}

test "a job shows the limits that it was given, when it's done and after a restart too" {
  with_server(() => {
    ann = sign_up("ann")
    jobs = "{create_team(ann, "Red")}/jobs"
    expect ann.post(jobs, case_json(:no_equal_neighbors, [1, 1])).json_at("limits") == "null"
    for limits in [
      `null`,
      `{}`,
      `{"min_item":1,"max_item":1}`,
      `{"min_length":0,"only_submitted":false}`,
      `{"min_length":2,"min_item":-9223372036854775808,"max_item":9,"only_submitted":true}`,
    ] {
      accepted = ann.post(jobs, pair_with_limits(limits))
      expect accepted.json_at("limits") == limits and accepted.json_at("positions") == "null"
      wait(1s)
      start([])
      done = ann.get("{jobs}/{accepted.text_at("id")}")
      expect done.text_at("status") == "done" and done.json_at("limits") == limits
    }
  })
}

test "malformed limits get 400" {
  with_server(() => {
    ann = sign_up("ann")
    jobs = "{create_team(ann, "Red")}/jobs"
    for limits in [
      `{"min_item":2,"max_item":1}`,
      `{"min_length":-1}`,
      `{"min_length":100001}`,
      `{"max_length":5}`,
      `{"min_length":"2"}`,
      `{"min_item":0.5}`,
      `{"max_item":9223372036854775808}`,
      `{"only_submitted":1}`,
      `[]`,
      `true`,
    ] {
      expect ann.post(jobs, pair_with_limits(limits)).status() == 400
    }

    expect ann.get(jobs).int_at("jobs.size") == 0
  })
}

test "a vector outside its own limits is refused, after an outsider and before one that passes" {
  with_server(() => {
    (ann, bo) = (sign_up("ann"), sign_up("bo"))
    jobs = "{create_team(ann, "Red")}/jobs"
    refused: List<(List<Int>, Limits, Text, Text)> = [
      ([1, 10, 12], Limits { max_item: 9 }, "outside_limits", "position 1 "),
      ([5, 5, 4], Limits { min_item: 5, only_submitted: true }, "outside_limits", "position 2 "),
      ([1, 1], Limits { min_length: 3 }, "outside_limits", "too short"),
      ([1, 10], Limits { min_length: 100_000, max_item: 9 }, "outside_limits", "too short"),
      ([1, 2], Limits { max_item: 9 }, "does_not_fail", "holds"),
    ]

    for (vector, limits, code, reason) in refused {
      case = limited_json(:no_equal_neighbors, vector, limits)
      expect bo.post(jobs, case).status() == 404
      reply = ann.post(jobs, case)
      expect reply.status() == 422 and reply.text_at("error") == code
      expect reply.text_at("message").contains(reason)
    }

    expect ann.get(jobs).int_at("jobs.size") == 0
  })
}

test "jobs are listed newest first, a page at a time, until they're deleted" {
  with_server(() => {
    ann = sign_up("ann")
    team = create_team(ann, "Red")
    jobs = List.filled_by(3, i => submit_case(ann, team, :no_equal_neighbors, [i, i]))
    first = ann.get("{team}/jobs?limit=2")
    expect first.int_at("jobs.size") == 2 and jobs[2].ends_with(first.text_at("jobs.0.id"))
    second = ann.get("{team}/jobs?limit=2&from={first.text_at("next").percent_encode()}")
    expect jobs[0].ends_with(second.text_at("jobs.0.id")) and second.json_at("next") == "null"

    expect ann.delete(jobs[0]).status() == 204
    expect ann.get(jobs[0]).status() == 404 and ann.delete(jobs[0]).status() == 404
    expect stored_rows("jobs").size == 2
    expect ann.delete(team).status() == 204
    expect stored_rows("jobs").is_empty()
  })
}

fn ids_on(page: scenarios.Reply) -> List<Text> {
  List.filled_by(page.int_at("jobs.size"), i => page.text_at("jobs.{i}.id"))
}

test "a page has 50 jobs, unless it's given a limit from 1 to 200" {
  with_server(() => {
    ann = sign_up("ann")
    team = create_team(ann, "Red")
    (script, _) = new_key(ann, team)
    (jobs, case) = ("{team}/jobs", case_json(:no_equal_neighbors, [4, 9, 9]))
    newest_first = List.filled_by(51, _ => script.post(jobs, case).text_at("id")).reversed()

    first = script.get(jobs)
    second = script.get("{jobs}?from={first.text_at("next").percent_encode()}")
    expect ids_on(first) == newest_first[..50]
    expect ids_on(second) == newest_first[50..] and second.json_at("next") == "null"
    expect ids_on(script.get("{jobs}?limit=200")) == newest_first
    for limit in [0, 201] { expect script.get("{jobs}?limit={limit}").status() == 400 }
  })
}

// Submits a case whose result is as long as its vector, and returns the job's id.
fn submit_long(client: TestClient, jobs: Str, length: MinLength, only_submitted: Bool) -> Text {
  limits = Limits { min_length: length, only_submitted }
  case = limited_json(sum_under(0), List.filled(length, 7), limits)
  client.post(jobs, case).text_at("id")
}

// The ids on each page of the list.
fn pages_of(client: TestClient, jobs: Str, limit: Int) -> List<List<Text>> {
  var pages = List<List<Text>>(), from = ""
  loop {
    page = json.parse(client.get("{jobs}?limit={limit}&from={from.percent_encode()}").body)
    pages.push(page.at("jobs").items().map(job => copy job.at("id").text()))
    from = page.at("next").opt_text() else return pages
  }
}

test "a page ends early just when its results would have more than 100,000 items" {
  set_time_limit(120s)
  only_submitted = each(false, true)

  // Each has the results' lengths, newest first, a limit, and how many jobs each page then has.
  (lengths, limit, counts) = each<(List<MinLength>, Int, List<Int>)>(
    ([60_000, 60_000, 60_000], 50, [1, 1, 1]),
    ([99_998, 2, 0, 1, 100_000, 0], 50, [3, 1, 2]),
    ([1, 1, 1, 100_000], 2, [2, 1, 1]),
  )

  with_server(() => {
    ann = sign_up("ann")
    jobs = "{create_team(ann, "Red")}/jobs"
    ids = lengths.reversed().map(length => submit_long(ann, jobs, length, only_submitted))
    wait(1s)
    pages = pages_of(ann, jobs, limit)
    expect pages.map(page => page.size) == counts
    expect pages.flat_map(page => page) == ids.reversed()
  })
}

test "a job that's still shrinking takes none of a page's items" {
  with_server(() => {
    ann = sign_up("ann")
    team = create_team(ann, "Red")
    start(["SLICE_ATTEMPTS=1"])
    set_disk_fault(:slow(1s))
    _ = tasks.map_index(2, _ => submit_case(ann, team, :no_equal_neighbors, List.filled(60_000, 7)))
    expect pages_of(ann, "{team}/jobs", 50).size == 1
  })
}

test "a job is hidden from outsiders and from other teams' keys, under either team's path" {
  with_server(() => {
    (ann, bo) = (sign_up("ann"), sign_up("bo"))
    (red, blue) = (create_team(ann, "Red"), create_team(bo, "Blue"))
    ((red_script, _), (blue_script, _)) = (new_key(ann, red), new_key(bo, blue))
    job = submit_case(ann, red, :no_equal_neighbors, [31_337, 31_337])
    for outsider in [bo, blue_script] {
      expect outsider.get("{red}/jobs").status() == 404
      for path in [job, job.replace(red, blue)] {
        expect outsider.get(path).status() == 404 and outsider.delete(path).status() == 404
        vectors = outsider.get("{path}/vectors")
        expect vectors.status() == 404 and not vectors.contains("31337")
      }
    }

    expect anonymous().get("{job}/vectors").status() == 401
    for insider in [ann, red_script] {
      expect insider.get("{job}/vectors").json_at("submitted") == "[31337,31337]"
    }
  })
}

// The access test can't make up a failing case of every property.
test "an outsider can't submit a case of any property, whether or not it fails" {
  with_server(() => {
    (ann, bo) = (sign_up("ann"), sign_up("bo"))
    jobs = "{create_team(ann, "Red")}/jobs"
    (script, _) = new_key(bo, create_team(bo, "Blue"))
    for property in catalog.examples {
      (failing, passing) = (case_json(property, [90, 90, 1]), case_json(property, [1]))
      for outsider in [bo, script] {
        expect outsider.post(jobs, failing).status() == 404
        expect outsider.post(jobs, passing).status() == 404
      }

      expect ann.post(jobs, failing).status() == 201 and ann.post(jobs, passing).status() == 422
    }

    expect ann.get(jobs).int_at("jobs.size") == catalog.examples.size
  })
}

test "another team's cursor gives the first page of your own" {
  with_server(() => {
    (ann, bo) = (sign_up("ann"), sign_up("bo"))
    (red, blue) = (create_team(ann, "Red"), create_team(bo, "Blue"))
    for i in 0..2 { _ = submit_case(ann, red, :no_equal_neighbors, [i, i]) }
    own = submit_case(bo, blue, :no_equal_neighbors, [1, 1])
    cursor = ann.get("{red}/jobs?limit=1").text_at("next")
    page = bo.get("{blue}/jobs?from={cursor.percent_encode()}")
    expect page.int_at("jobs.size") == 1 and own.ends_with(page.text_at("jobs.0.id"))
  })
}

// Ann submits her case in only one of two worlds, and Bo and his key then try every route in both.
test "another team can't tell that a case was submitted" {
  set_time_limit(5m)
  two_worlds.run(with_server, worlds => {
    (ann, bo, cy) = (sign_up("ann"), sign_up("bo"), sign_up("cy"))
    (red, blue) = (create_team(ann, "Red"), create_team(bo, "Blue"))
    (script, _) = new_key(bo, blue)
    seat = add_to_team(ann, red, cy)
    _ = submit_case(bo, blue, :no_equal_neighbors, [1, 1])
    _ = worlds.secretly(owner: ann, outsiders: [bo, script, anonymous()], () => {
      ann.post("{red}/jobs", case_json(:no_equal_neighbors, [7, 7]))
    })

    // A new job's id mustn't count other teams' jobs, and two_worlds can't make up the others.
    _ = submit_case(script, blue, :no_equal_neighbors, [2, 2])
    for outsider in [bo, script] {
      _ = outsider.post("{red}/keys", `{"label":"spy"}`)
      _ = outsider.delete(seat)
    }
  })
}
