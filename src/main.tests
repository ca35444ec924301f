// Tests of the whole server, which find each route by themselves. The scenes for one group of
// routes are beside it in routes/.
import server/access_test { Customer }
import server/request_search
import server/scenarios
import ./scenes { log_in, new_class, with_server }

with scenarios

// A customer is one camp.
fn set_up_customer(name: Str) -> Customer {
  class = new_class(name)
  spare = log_in(class.ida.name)
  Customer {
    people: [class.ida, class.ann, class.bo],
    leavers: [(spare, spare.new_request("POST", "/logout", ""))],
  }
}

test "each route keeps camps apart" {
  set_time_limit(5m)
  access_test.run(with_server, set_up_customer)
}

test "no sequence of requests breaks a rule" (seed: request_search.Seed) {
  request_search.run(with_server, seed, set_up_customer)
}
