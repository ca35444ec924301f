// These tests run the real server on a simulated network, disk and clock.
import tasks
import server/access_test { Customer }
import server/request_search
import server/scenarios { Reply, TestClient, anonymous, as_user, day, kill, start, wait }

fn with_server(scenario: fn()) { scenarios.run(main, scenario) }

fn sign_up(name: Str) -> TestClient {
  as_user(name).with_login(anonymous().post("/join", "name={name}&password={name}+password", :form))
}

fn log_in(name: Str) -> TestClient {
  as_user(name)
    .with_login(anonymous().post("/login", "name={name}&password={name}+password", :form))
}

test "a camp survives a crash, and is hidden from strangers" with scenarios {
  with_server(() => {
    ida = sign_up("ida")
    id = ida.post("/camps", `{"name":"Poleta","limit":10}`).text_at("id")
    kill()
    start([])
    expect ida.get("/camps/{id}").int_at("limit") == 10
    expect sign_up("eve").get("/camps/{id}").status() == 404
    expect ida.post("/camps", `{"name":" ","limit":10}`).status() == 400
    expect ida.post("/camps", `{"name":"Poleta","limit":-1}`).status() == 400
  })
}

// A customer is one camp. The next two tests find each route by themselves.
fn set_up_customer(name: Str) -> Customer {
  (owner, spare) = (sign_up(name), log_in(name))
  Customer { people: [owner], leavers: [(spare, spare.new_request("POST", "/logout", ""))] }
}

test "each route keeps camps apart" with scenarios {
  set_time_limit(5m)
  access_test.run(with_server, set_up_customer)
}

test "no sequence of requests breaks a rule" (seed: request_search.Seed) with scenarios {
  request_search.run(with_server, seed, set_up_customer)
}
