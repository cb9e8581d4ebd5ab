import tasks
import server/scenarios { anonymous, becomes_true, kill, set_disk_fault, start, stored_rows }
import ./scenes { add_to_team, create_team, sign_up, submit_case, with_server }

with scenarios

test "a team needs a name and a signed-in founder" {
  with_server(() => {
    ann = sign_up("ann")
    expect anonymous().post("/teams", `{"name":"Red"}`).status() == 401
    expect ann.post("/teams", `{"name":" "}`).status() == 400
    expect ann.post("/teams", `{"name":"Red"}`).text_at("name") == "Red"
  })
}

test "a team is made once for each idempotency key, even across a crash" {
  with_server(() => {
    ann = sign_up("ann").with_header("idempotency-key", "k")
    id = ann.post("/teams", `{"name":"Red"}`).text_at("id")
    kill()
    start([])
    expect ann.post("/teams", `{"name":"Red"}`).text_at("id") == id
  })
}

test "someone sees a team only while they're in it" {
  with_server(() => {
    (ann, bo) = (sign_up("ann"), sign_up("bo"))
    team = create_team(ann, "Red")
    expect bo.put("{team}/members/{bo.get("/me").text_at("id")}", "").status() == 404
    expect ann.put("{team}/members/nobody", "").status() == 404

    seat = add_to_team(ann, team, bo)
    expect bo.get("/teams").text_at("teams.0.name") == "Red"
    expect bo.get("{team}/members").int_at("members.size") == 2

    expect ann.delete(seat).status() == 204
    expect bo.get("/teams").int_at("teams.size") == 0
    expect bo.get("{team}/members").status() == 404 and bo.delete(team).status() == 404
  })
}

test "when the last two members leave at once, one has to stay" {
  with_server(() => {
    people = [sign_up("ann"), sign_up("bo")]
    team = create_team(people[0], "Red")
    seats = people.map(person => add_to_team(people[0], team, person))
    statuses =
      simulate(only: [], () => tasks.map_index(2, i => people[i].delete(seats[i]).status()))
    expect statuses.sorted() == [204, 409]
  })
}

test "a deleted account leaves its teams, and those with nobody else are deleted" {
  with_server(() => {
    (ann, bo) = (sign_up("ann"), sign_up("bo"))
    (_, team) = (create_team(ann, "Solo"), create_team(ann, "Shared"))
    _ = add_to_team(ann, team, bo)
    expect ann.delete("/me").status() == 204
    expect becomes_true(1m, () => stored_rows("teams").size == 1 and stored_rows("seats").size == 1)
    expect bo.get("{team}/members").text_at("members.0.name") == "bo"
  })
}

test "the last member can't leave, even just after the other deleted their account" {
  with_server(() => {
    (ann, bo) = (sign_up("ann"), sign_up("bo"))

    // Bo's seats are removed one at a time, so these keep the one beside Ann's there for a while.
    for i in 0..5 { _ = create_team(bo, "Older {i}") }
    team = create_team(bo, "Shared")
    seat = add_to_team(bo, team, ann)
    job = submit_case(ann, team, :no_equal_neighbors, [5, 5])
    set_disk_fault(:slow(100ms))

    expect bo.delete("/me").status() == 204
    expect ann.get("{team}/members").int_at("members.size") == 1
    expect ann.delete(seat).status() == 409
    expect becomes_true(1m, () => stored_rows("seats").size == 1)
    expect ann.get(job).status() == 200
  })
}

type Person = Int where 0 <= it < 2
type Age = Int where 0 <= it < 3  // 0 is the newest team.
type Step = make(Person) | share(Age) | leave(Person, Age) | delete(Age) | restart
type Steps = List<Step> where it.size <= 20

// A team, as the test has kept track of it.
data Known { path: Text, maker: Person, members: List<Person> }

// Each of the two starts one short of both limits.
fn expect_limits_as_promised(steps: [Step]) {
  with_server(() => {
    people = [sign_up("ann"), sign_up("bo")]
    ids = people.map(person => person.get("/me").text_at("id"))
    var teams = List.filled_by(198, i => {
      path = create_team(people[i % 2], "A team")
      expect people[i % 2].put("{path}/members/{ids[1 - i % 2]}", "").status() == 204
      Known { path, maker: i % 2, members: [0, 1] }
    })

    for step in steps {
      match step {
        :make(maker) => {
          reply = people[maker].post("/teams", `{"name":"A team"}`)
          fits = teams.count(team => team.maker == maker) < 100
          expect reply.status() == if fits { 201 } else { 409 }
          if fits {
            teams.push(Known { path: "/teams/{reply.text_at("id")}", maker, members: [maker] })
          }
        }
        :share(age) => {
          at = teams.size - 1 - age
          (member, other) = (teams[at].members[0], 1 - teams[at].members[0])
          fits = teams[at].maker == other
            or teams[at].members.has(other)
            or teams.count(team => team.maker != other and team.members.has(other)) < 100
          reply = people[member].put("{teams[at].path}/members/{ids[other]}", "")
          expect reply.status() == if fits { 204 } else { 409 }
          if fits { teams[at].members = [member, other] }
        }
        :leave(leaver, age) => {
          edit team = teams[teams.size - 1 - age]
          if team.members.size == 1 { continue }
          expect people[leaver].delete("{team.path}/members/{ids[leaver]}").status() == 204
          team.members = [1 - leaver]
        }
        :delete(age) => {
          team = teams.remove(teams.size - 1 - age)
          expect people[team.members[0]].delete(team.path).status() == 204
        }
        :restart => {
          kill()
          start([])
        }
      }
    }
  })
}

test "an account can have made 100 teams and be in 100 others, however they change hands" (
  steps: Steps,
) {
  set_time_limit(5m)
  expect_limits_as_promised(steps)
}

test "a team counts against its maker until it's deleted, and never as one that they joined" {
  expect_limits_as_promised([
    :make(0),
    :share(0),
    :leave(0, 0),
    :restart,
    :make(0),
    :make(1),
    :share(0),
    :share(1),
    :delete(1),
    :make(0),
    :make(0),
  ])
}

test "when requests race for an account's last team, one gets it" {
  set_time_limit(5m)
  with_server(() => {
    ann = sign_up("ann")
    for _ in 0..99 { _ = create_team(ann, "A team") }
    statuses = simulate(
      only: [],
      () => tasks.map_index(2, _ => ann.post("/teams", `{"name":"Last"}`).status()),
    )
    expect statuses.sorted() == [201, 409]
  })
}
