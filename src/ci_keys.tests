import runtime
import tasks
import server/scenarios {
  becomes_true, count_writes_containing, day, kill, set_disk_fault, start, stored_rows, wait,
}
import ./scenes { add_to_team, case_json, create_team, new_key, sign_up, submit_case, with_server }

with scenarios

test "a script submits a case and fetches its result with a key" {
  with_server(() => {
    ann = sign_up("ann")
    team = create_team(ann, "Red")
    (script, _) = new_key(ann, team)
    kill()
    start([])
    job = submit_case(script, team, :no_equal_neighbors, [1, 5, 5])
    expect becomes_true(1s, () => script.get(job).json_at("result") == "[0,0]")
    expect ann.get(job).json_at("result") == "[0,0]"
    expect script.delete(job).status() == 204
  })
}

test "a key reaches its own team's jobs, and nothing else" {
  with_server(() => {
    ann = sign_up("ann")
    (red, blue) = (create_team(ann, "Red"), create_team(ann, "Blue"))
    (script, key) = new_key(ann, red)
    job = submit_case(ann, blue, :no_equal_neighbors, [5, 5])
    expect script.get(job).status() == 404 and script.delete(job).status() == 404
    expect script.post("{blue}/jobs", case_json(:no_equal_neighbors, [5, 5])).status() == 404

    expect script.post("{red}/keys", `{"label":"more"}`).status() == 401
    expect script.get("{red}/members").status() == 401
    expect script.delete(key).status() == 401 and script.delete(red).status() == 401
  })
}

test "a key outlasts its maker's leaving, but not revoking or the team" {
  with_server(() => {
    (ann, bo) = (sign_up("ann"), sign_up("bo"))
    team = create_team(ann, "Red")
    seat = add_to_team(ann, team, bo)
    ((first, first_key), (second, _)) = (new_key(bo, team), new_key(bo, team))
    expect bo.delete(seat).status() == 204
    expect bo.post("{team}/keys", `{"label":"late"}`).status() == 404
    expect first.get("{team}/jobs").status() == 200

    expect ann.delete(first_key).status() == 204
    expect first.get("{team}/jobs").status() == 401 and second.get("{team}/jobs").status() == 200
    expect ann.delete(team).status() == 204
    expect second.get("{team}/jobs").status() == 401
  })
}

test "a case that races its team's deletion is refused, or goes with the team" {
  with_server(() => {
    ann = sign_up("ann")
    team = create_team(ann, "Red")
    (script, _) = new_key(ann, team)
    case = case_json(:no_equal_neighbors, [5, 5])
    (submitted, deleted) = simulate(
      only: [],
      () => tasks.all(
        () => script.post("{team}/jobs", case).status(),
        () => ann.delete(team).status(),
      ),
    )

    // The key ends with its team, so a case that comes second is turned away as a stranger's.
    expect submitted is 201 | 401 and deleted == 204
    wait(1s)
    expect stored_rows("jobs").is_empty()
  })
}

test "an old session needs the password to make a key, which is shown once and not saved" {
  with_server(() => {
    ann = sign_up("ann")
    keys = "{create_team(ann, "Red")}/keys"
    wait(day)
    expect ann.post(keys, `{"label":"nightly"}`).status() == 403
    secret = ann.post(keys, `{"label":"nightly","password":"ann password"}`).text_at("key")
    expect ann.get(keys).text_at("keys.0.label") == "nightly" and not ann.get(keys).contains(secret)
    expect count_writes_containing(secret) == 0 and count_writes_containing("nightly") > 0
  })
}

test "keys go before jobs once a team's last accounts are deleted, even with memory short or a kill" {
  is_killed = each(false, true)
  with_server(() => {
    people = [sign_up("ann"), sign_up("bo")]
    teams = List.filled_by(3, _ => create_team(people[0], "A team"))
    _ = add_to_team(people[0], teams[2], people[1])
    scripts = teams.map(team => new_key(people[0], team).0)
    for team in teams {
      _ = submit_case(people[0], team, :no_equal_neighbors, [5, 5])
    }

    runtime.simulate_memory_shortage(true)
    set_disk_fault(:slow(100ms))
    expect tasks.map(people, person => person.delete("/me").status()) == [204, 204]
    if is_killed {
      kill()
      start([])
    }

    expect becomes_true(5s, () => stored_rows("jobs").size < 3)
    for i, script in scripts { expect script.get("{teams[i]}/jobs").status() == 401 }
    expect becomes_true(5s, () => stored_rows("teams").is_empty())
  })
}

test "removing someone revokes their keys for that team, but leaving or deleting an account doesn't" {
  with_server(() => {
    (ann, cy, di, ed) = (sign_up("ann"), sign_up("cy"), sign_up("di"), sign_up("ed"))
    (team, own_team) = (create_team(ann, "Red"), create_team(cy, "Blue"))
    seats = [cy, di, ed].map(person => add_to_team(ann, team, person))
    (revoked, kept) = (new_key(cy, team).0, [ann, di, ed].map(person => new_key(person, team).0))
    (own_script, _) = new_key(cy, own_team)
    job = submit_case(ann, team, :no_equal_neighbors, [5, 5])

    expect ann.delete(seats[0]).status() == 204 and di.delete(seats[1]).status() == 204
    expect ed.delete("/me").status() == 204
    for _ in 0..2 {
      expect revoked.get(job).status() == 401 and revoked.delete(job).status() == 401
      expect revoked.post("{team}/jobs", case_json(:no_equal_neighbors, [5, 5])).status() == 401
      wait(10s)
      expect ann.get(job).status() == 200 and own_script.get("{own_team}/jobs").status() == 200
      expect kept.all(script => script.get("{team}/jobs").status() == 200)
      start([])
    }
  })
}

test "a key that was left behind is revoked only if its maker rejoins and is removed, and for good" {
  with_server(() => {
    (ann, bo) = (sign_up("ann"), sign_up("bo"))
    team = create_team(ann, "Red")
    (_, seat) = (new_key(ann, team), add_to_team(ann, team, bo))
    (script, _) = new_key(bo, team)
    expect bo.delete(seat).status() == 204
    expect ann.delete(seat).status() == 404 and script.get("{team}/jobs").status() == 200

    _ = add_to_team(ann, team, bo)
    expect ann.delete(seat).status() == 204 and script.get("{team}/jobs").status() == 401
    _ = add_to_team(ann, team, bo)
    expect script.get("{team}/jobs").status() == 401
  })
}

test "a team can have 100 keys, and revoking one makes room for one" {
  with_server(() => {
    ann = sign_up("ann")
    team = create_team(ann, "Red")
    (_, first_key) = new_key(ann, team)
    make_key = ann.new_request("POST", "{team}/keys", `{"label":"ci"}`)
    for _ in 0..99 { expect make_key.send().status() == 201 }
    refusal = make_key.send()
    expect refusal.status() == 409 and refusal.text_at("error") == "too_many_keys"

    expect ann.delete(first_key).status() == 204
    expect make_key.send().status() == 201
    expect make_key.send().text_at("error") == "too_many_keys"
  })
}
