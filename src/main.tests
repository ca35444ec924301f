// Tests of the whole server, which find each route by themselves. The scenes for one group of
// routes are beside it in routes/.
import json
import server/access_test { Customer }
import server/request_search
import server/scenarios
import ./legend { Unit }
import ./scenes { assign_sheet, draw, log_in, new_class, new_sheet, with_server }
import ./sketches { square_at }

with scenarios

// A customer is one camp.
fn set_up_customer(name: Str) -> Customer {
  class = new_class(name)
  _ = class.ida.put("{class.east}/pair", json.object().put("pair", [class.bo.name]).finish())
  _ = draw(
    class.ann,
    class.west,
    "{name} shale: 0,0 100,0 100,100 0,100; fault: 100,20 50,50 100,50 50,80 100,80",
  )
  _ = draw(
    class.bo,
    class.east,
    "{name} shale: 100,0 200,0 200,100 100,100; fault: 100,24 150,50 100,54 150,80 100,84",
  )
  shale = Unit { symbol: "{name} Cc", name: "{name} shale", color: "#99aa77" }
  expect class.set_legend([shale]).status() == 200
  _ = class.adjust(0)
  expect class.take_back().status() == 200
  for mover in ["first", "second"] { _ = class.adjust(0, move_only: mover) }
  _ = class.dispute(0, name)
  _ = class.withdraw(0)
  _ = class.dispute(0, name)
  class.publish_both()
  _ = class.ida.post("{class.east}/unpublish", "")
  class.release()
  unused = new_sheet("{name}North", square_at(0, 100), [class.bo.name])
  _ = class.ida.delete(assign_sheet(class.ida, class.camp, unused))
  spare = log_in(class.ida.name)
  Customer {
    people: [class.ida, class.ann, class.bo],
    leavers: [(spare, spare.new_request("POST", "/logout", ""))],
  }
}

test "each route keeps camps apart" {
  set_time_limit(5m)

  // Accounts belong to no one camp, so an instructor may give a sheet to anyone by name.
  // routes/camps.tests checks that these routes refuse a stranger.
  access_test.run(with_server, set_up_customer, [
    :shared("POST /camps/:camp_id/sheets"),
    :shared("PUT /sheets/:sheet_id/pair"),
  ])
}

test "no sequence of requests breaks a rule" (seed: request_search.Seed) {
  set_time_limit(5m)
  request_search.run(with_server, seed, set_up_customer)
}
