import tasks
import server/scenarios { anonymous, becomes_true, kill, set_disk_fault, start, stored_rows }
import ./scenes { add_to_team, create_team, sign_up, submit_case, with_server }

with scenarios

test "a team needs a name and a signed-in founder" {
  with_server(() => {
    ann = sign_up("ann")
    expect anonymous().post("/teams", `{"name":"Red"}`).status() == 401
    expect ann.post("/teams", `{"name":" "}`).status() == 400
    expect ann.post("/teams", `{"name":"Red"}`).text_at("name") == "Red"
  })
}

test "a team is made once for each idempotency key, even across a crash" {
  with_server(() => {
    ann = sign_up("ann").with_header("idempotency-key", "k")
    id = ann.post("/teams", `{"name":"Red"}`).text_at("id")
    kill()
    start([])
    expect ann.post("/teams", `{"name":"Red"}`).text_at("id") == id
  })
}

test "someone sees a team only while they're in it" {
  with_server(() => {
    (ann, bo) = (sign_up("ann"), sign_up("bo"))
    team = create_team(ann, "Red")
    expect bo.put("{team}/members/{bo.get("/me").text_at("id")}", "").status() == 404
    expect ann.put("{team}/members/nobody", "").status() == 404

    seat = add_to_team(ann, team, bo)
    expect bo.get("/teams").text_at("teams.0.name") == "Red"
    expect bo.get("{team}/members").int_at("members.size") == 2

    expect ann.delete(seat).status() == 204
    expect bo.get("/teams").int_at("teams.size") == 0
    expect bo.get("{team}/members").status() == 404 and bo.delete(team).status() == 404
  })
}

test "when the last two members leave at once, one has to stay" {
  with_server(() => {
    people = [sign_up("ann"), sign_up("bo")]
    team = create_team(people[0], "Red")
    seats = people.map(person => add_to_team(people[0], team, person))
    statuses =
      simulate(only: [], () => tasks.map_index(2, i => people[i].delete(seats[i]).status()))
    expect statuses.sorted() == [204, 409]
  })
}

test "a deleted account leaves its teams, and those with nobody else are deleted" {
  with_server(() => {
    (ann, bo) = (sign_up("ann"), sign_up("bo"))
    (_, team) = (create_team(ann, "Solo"), create_team(ann, "Shared"))
    _ = add_to_team(ann, team, bo)
    expect ann.delete("/me").status() == 204
    expect becomes_true(1m, () => stored_rows("teams").size == 1 and stored_rows("seats").size == 1)
    expect bo.get("{team}/members").text_at("members.0.name") == "bo"
  })
}

test "the last member can't leave, even just after the other deleted their account" {
  with_server(() => {
    (ann, bo) = (sign_up("ann"), sign_up("bo"))

    // Bo's seats are removed one at a time, so these keep the one beside Ann's there for a while.
    for i in 0..5 { _ = create_team(bo, "Older {i}") }
    team = create_team(bo, "Shared")
    seat = add_to_team(bo, team, ann)
    job = submit_case(ann, team, :no_equal_neighbors, [5, 5])
    set_disk_fault(:slow(100ms))

    expect bo.delete("/me").status() == 204
    expect ann.get("{team}/members").int_at("members.size") == 1
    expect ann.delete(seat).status() == 409
    expect becomes_true(1m, () => stored_rows("seats").size == 1)
    expect ann.get(job).status() == 200
  })
}
