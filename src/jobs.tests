import server/scenarios { power_loss, start, stored_rows }
import server/two_worlds
import ./scenes { case_json, create_team, sign_up, submit_case, with_server }

with scenarios

test "an accepted case survives a power loss, to the last digit" {
  with_server(() => {
    ann = sign_up("ann")
    team = create_team(ann, "Red")
    vector = "[9223372036854775807,-9223372036854775808,11]"
    property = `{"name":"sum_under_bound","bound":10}`
    reply =
      ann.post("{team}/jobs", "\{\"property\":{property},\"vector\":{vector},\"label\":\"cart\"}")
    expect reply.status() == 201
    expect reply.text_at("status") == "shrinking" and reply.json_at("result") == "null"

    power_loss()
    start([])
    job = "{team}/jobs/{reply.text_at("id")}"
    expect ann.get(job).json_at("property") == property and ann.get(job).text_at("label") == "cart"
    expect ann.get("{job}/vectors").json_at("submitted") == vector
  })
}

test "a case is refused unless it fails a property of the catalog" {
  with_server(() => {
    ann = sign_up("ann")
    jobs = "{create_team(ann, "Red")}/jobs"
    passing = ann.post(jobs, case_json(:no_equal_neighbors, [1, 2]))
    expect passing.status() == 422 and passing.contains("does_not_fail")

    for body in [
      `{"property":{"name":"is_prime"},"vector":[4]}`,
      `{"property":{"name":"sum_under_bound"},"vector":[4]}`,
      `{"property":{"name":"no_equal_neighbors"},"vector":[1.5,1.5]}`,
      `{"property":{"name":"no_equal_neighbors"},"vector":[1,1,9223372036854775808]}`,
    ] {
      expect ann.post(jobs, body).status() == 400
    }

    expect ann.get(jobs).int_at("jobs.size") == 0
  })
}

test "jobs are listed newest first, a page at a time, until they're deleted" {
  with_server(() => {
    ann = sign_up("ann")
    team = create_team(ann, "Red")
    jobs = List.filled_by(3, i => submit_case(ann, team, :no_equal_neighbors, [i, i]))
    first = ann.get("{team}/jobs?limit=2")
    expect first.int_at("jobs.size") == 2 and jobs[2].ends_with(first.text_at("jobs.0.id"))
    second = ann.get("{team}/jobs?limit=2&from={first.text_at("next").percent_encode()}")
    expect jobs[0].ends_with(second.text_at("jobs.0.id")) and second.json_at("next") == "null"

    expect ann.delete(jobs[0]).status() == 204
    expect ann.get(jobs[0]).status() == 404 and ann.delete(jobs[0]).status() == 404
    expect stored_rows("jobs").size == 2
    expect ann.delete(team).status() == 204
    expect stored_rows("jobs").is_empty()
  })
}

// Ann submits her case in only one of two worlds, and Bo then tries every route in both.
test "another team can't tell that a case was submitted" {
  two_worlds.run(with_server, worlds => {
    (ann, bo) = (sign_up("ann"), sign_up("bo"))
    team = create_team(ann, "Red")
    _ = submit_case(bo, create_team(bo, "Blue"), :no_equal_neighbors, [1, 1])
    _ = worlds.secretly(owner: ann, outsiders: [bo, scenarios.anonymous()], () => {
      ann.post("{team}/jobs", case_json(:no_equal_neighbors, [7, 7]))
    })
  })
}
