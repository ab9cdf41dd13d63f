// These tests run the real server on a simulated network, disk and clock.
import server/access_test { Customer }
import server/request_search
import server/scenarios { TestClient, anonymous, as_user }

fn with_server(scenario: fn()) { scenarios.run(main, scenario) }

fn sign_up(name: Str) -> TestClient {
  as_user(name).with_login(anonymous().post("/join", "name={name}&password={name}+password", :form))
}

fn log_in(name: Str) -> TestClient {
  as_user(name)
    .with_login(anonymous().post("/login", "name={name}&password={name}+password", :form))
}

test "a member creates a note, and a guest can't" with scenarios {
  with_server(() => {
    ann = sign_up("ann")
    created = ann.post("/notes", `{"title":"Plan"}`)
    expect created.status() == 201 and created.text_at("author") == "ann"
    expect ann.post("/notes", `{"title":"Plan #2"}`).status() == 400
    expect anonymous().post("/notes", `{"title":"Menu"}`).status() == 401
  })
}

// The tests that use this find each route by themselves.
fn set_up_customer(name: Str) -> Customer {
  (owner, spare) = (sign_up(name), log_in(name))
  Customer { people: [owner], leavers: [(spare, spare.new_request("POST", "/logout", ""))] }
}

test "no route lets a guest in, or lets one member change another's data" with scenarios {
  set_time_limit(5m)
  access_test.run(with_server, set_up_customer)
}

test "no sequence of requests breaks a rule" (seed: request_search.Seed) with scenarios {
  request_search.run(with_server, seed, set_up_customer)
}
