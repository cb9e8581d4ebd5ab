import server/scenarios { anonymous, kill, start }
import ./scenes { sign_up, with_server }

with scenarios

test "a team needs a name and a signed-in founder" {
  with_server(() => {
    ann = sign_up("ann")
    expect anonymous().post("/teams", `{"name":"Red"}`).status() == 401
    expect ann.post("/teams", `{"name":" "}`).status() == 400
    expect ann.post("/teams", `{"name":"Red"}`).text_at("name") == "Red"
  })
}

test "a team is made once for each idempotency key, even across a crash" {
  with_server(() => {
    ann = sign_up("ann").with_header("idempotency-key", "k")
    id = ann.post("/teams", `{"name":"Red"}`).text_at("id")
    kill()
    start([])
    expect ann.post("/teams", `{"name":"Red"}`).text_at("id") == id
  })
}
