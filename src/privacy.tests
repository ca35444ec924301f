// These try every route, including those that write, which the proofs don't cover.
import server/scenarios
import server/two_worlds
import ./legend { Unit }
import ./scenes {
  TaughtEdge, adjustment_body, assign_sheet, dispute_body, draft_body, draw, edge_path, legend_body,
  new_class, new_sheet, sign_up, with_server,
}
import ./sketches { beds, square_at }

test "a neighbor learns that a sheet isn't ready to compare, and not why" with scenarios {
  set_time_limit(10m)
  two_worlds.run(with_server, worlds => {
    class = new_class()
    _ = draw(class.bo, class.east, beds(100, "shale"))
    _ = worlds.secretly(
      owner: class.ann,
      outsiders: [class.bo],
      () => draw(
        class.ann,
        class.west,
        "{beds(0, "gold")} / 9,9 10,9 10,10 9,10; tin: 0,0 5,0 5,5",
      ),
    )
    expect class.bo.put("{class.camp}/legend", legend_body([])).status() == 403
    worlds.also_get([edge_path(class.east, class.west), "{class.west}/draft"])
  })
}

// The south side of Bo's north sheet is shared with Ann up to x = 100, and beyond that with his own
// east sheet. The test tries every two words from the scene in each path. To keep those few, most
// things are named "a", and Bo is also the instructor.
test "a neighbor can't tell what's drawn, adjusted or disputed on the rest of a side"
    with scenarios {
  set_time_limit(10m)
  two_worlds.run(with_server, worlds => {
    (ann, bo) = (sign_up("ann"), sign_up("bo"))
    camp = "/camps/{bo.post("/camps", `{"name":"a","limit":100}`).text_at("id")}"
    west = assign_sheet(bo, camp, new_sheet("a", square_at(0, 0), ["ann"]))
    east = assign_sheet(bo, camp, new_sheet("a", square_at(100, 0), ["bo"]))
    north = assign_sheet(bo, camp, new_sheet("a", square_at(50, 100), ["bo"]))
    _ = draw(ann, west, beds(0, "a"))
    _ = draw(bo, east, "{beds(100, "a")}; fault: 150,100 150,50")
    other_edge = TaughtEdge(bo, north, east)
    _ = worlds.secretly_either(
      owner: bo,
      outsiders: [ann],
      () => {
        units =
          "a: 50,100 100,100 50,200; bo: 100,100 101,100 50,200; a: 101,100 150,100 150,200 50,200"
        saved = draw(bo, north, "{units}; fault: 101,100 100,150 130,100")
        expect other_edge.dispute(0, "a").status() == 200
        expect other_edge.adjust(1).json_at("second.faults") == "[101,150]"
        saved
      },
      () => draw(bo, north, "a: 50,100 150,100 150,200 50,200"),
    )
    expect ann.get(edge_path(west, north)).status() == 200
    expect ann.delete(north).status() == 403
    expect ann.put("{camp}/legend", legend_body([])).status() == 403
    worlds.also_get([edge_path(north, west), other_edge.path])
  })
}

test "a neighbor can't tell that a sheet has an unlisted word away from their edge" with scenarios {
  set_time_limit(10m)
  two_worlds.run(with_server, worlds => {
    (ann, bo) = (sign_up("ann"), sign_up("bo"))
    camp = "/camps/{bo.post("/camps", `{"name":"a","limit":10}`).text_at("id")}"
    west = assign_sheet(bo, camp, new_sheet("a", square_at(0, 0), ["ann"]))
    east = assign_sheet(bo, camp, new_sheet("a", square_at(100, 0), ["bo"]))
    legend = legend_body([Unit { symbol: "a", name: "a", color: "#99aa77", aliases: ["bo"] }])
    expect bo.put("{camp}/legend", legend).status() == 200
    _ = draw(ann, west, beds(0, "a"))
    dike = "150,10 160,10 160,20 150,20"
    _ = worlds.secretly_either(
      owner: bo,
      outsiders: [ann],
      () => draw(bo, east, "{beds(100, "bo")} / {dike}; Dike: {dike}"),
      () => draw(bo, east, beds(100, "bo")),
    )
    edge = edge_path(west, east)
    expect ann.get(edge).status() == 200
    expect ann.put("{camp}/legend", legend).status() == 403
    expect ann.post("{edge}/adjustments", adjustment_body("a")).status() == 403
    expect ann.post("{edge}/disputes", dispute_body("a", "a")).status() == 403
    expect ann.delete(east).status() == 403
    expect ann.post("{east}/publish", `{"revision":1}`).status() == 403
    worlds.also_get([edge_path(east, west), "{east}/draft"])
  })
}

test "a former student can't get the draft again by repeating an old request" with scenarios {
  with_server(() => {
    class = new_class()
    (al, body) = (class.al.with_header("idempotency-key", "k"), draft_body(0, beds(0, "gold")))
    expect al.put("{class.west}/draft", body).contains("gold")
    _ = class.ida.put("{class.west}/pair", `{"pair":["ann"]}`)
    _ = class.ida.put("{class.east}/pair", `{"pair":["al"]}`)
    expect al.put("{class.west}/draft", body).status() == 403
  })
}
