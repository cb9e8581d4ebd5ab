// Tests of the whole server. Those that take a customer find each route by themselves.
import server/access_test { Customer }
import server/request_search
import server/scenarios { anonymous, day, wait }
import ./limits { Limits }
import ./scenes {
  add_to_team, case_json, create_team, limited_json, log_in, new_key, sign_up, with_server,
}

with scenarios

// A customer is a team.
fn set_up_customer(name: Str) -> Customer {
  (founder, session) = (sign_up(name), log_in(name))
  (mate, spare) = (sign_up("{name}-mate"), sign_up("{name}-spare"))
  team = create_team(founder, name)
  _ = add_to_team(founder, team, mate)
  spare_seat = add_to_team(founder, team, spare)
  ((script, _), (spare_script, spare_key)) = (new_key(founder, team), new_key(founder, team))

  // A vector has no text, so a long number that's only this customer's stands for its name.
  mark = 7_000_000_000_000_000 + name.bytes.sum(byte => Int(byte))
  for property in catalog.examples {
    expect founder.post("{team}/jobs", case_json(property, [mark, mark, 1], label: name)).status()
      == 201
  }

  limits = Limits { min_length: 2, min_item: 1, max_item: mark, only_submitted: true }
  limited = limited_json(:no_equal_neighbors, [1, mark, mark], limits)
  expect founder.post("{team}/jobs", limited).status() == 201

  Customer {
    people: [founder, mate, script],
    leavers: [
      (session, session.new_request("POST", "/logout", "")),
      (spare, founder.new_request("DELETE", spare_seat, "")),
      (spare_script, founder.new_request("DELETE", spare_key, "")),
    ],
  }
}

test "each route keeps teams apart" {
  set_time_limit(5m)

  // A person may be in several teams, and joins one by giving a member their id.
  access_test.run(with_server, set_up_customer, [
    :shared_input("PUT /teams/:team/members/:id", "id"),
  ])
}

// This fails if a generated request breaks a rule in state.stet, causes a panic or gets a 500.
test "no sequence of requests breaks a rule" (seed: request_search.Seed) {
  request_search.run(with_server, seed, set_up_customer)
}

test "an old session needs the password to delete the account" {
  with_server(() => {
    ann = sign_up("ann")
    wait(day)
    expect ann.delete("/me").status() == 403
    expect ann.call("DELETE", "/me", `{"password":"ann password"}`).status() == 204
  })
}

test "anyone can read the catalog" {
  with_server(() => {
    catalog = anonymous().get("/properties")
    expect catalog.int_at("properties.size") == 3
    expect catalog.json_at("properties.1.example") == `{"name":"sum_under_bound","bound":100}`
  })
}
