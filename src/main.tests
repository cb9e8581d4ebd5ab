// Tests of the whole server. Those that take a customer find each route by themselves.
import server/access_test { Customer }
import server/request_search
import server/scenarios { anonymous, day, wait }
import ./scenes { create_team, log_in, sign_up, with_server }

with scenarios

// A customer is a team.
fn set_up_customer(name: Str) -> Customer {
  (founder, spare) = (sign_up(name), log_in(name))
  _ = create_team(founder, name)
  Customer { people: [founder], leavers: [(spare, spare.new_request("POST", "/logout", ""))] }
}

test "each route keeps teams apart" {
  set_time_limit(5m)
  access_test.run(with_server, set_up_customer)
}

// This fails if a generated request breaks a rule in state.stet, causes a panic or gets a 500.
test "no sequence of requests breaks a rule" (seed: request_search.Seed) {
  request_search.run(with_server, seed, set_up_customer)
}

test "an old session needs the password to delete the account" {
  with_server(() => {
    ann = sign_up("ann")
    wait(day)
    expect ann.delete("/me").status() == 403
    expect ann.call("DELETE", "/me", `{"password":"ann password"}`).status() == 204
  })
}

test "anyone can read the catalog" {
  with_server(() => {
    catalog = anonymous().get("/properties")
    expect catalog.int_at("properties.size") == 3
    expect catalog.json_at("properties.1.example") == `{"name":"sum_under_bound","bound":100}`
  })
}
