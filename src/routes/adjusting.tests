// Accepting an edge's adjustments, through the routes in edges.stet.
import tasks
import server/scenarios
import /src/scenes { adjustment_body, draw, new_class, refusal, with_server }
import /src/sketches { beds, poleta, square_at, with_faults }

with scenarios

test "the instructor accepts a small adjustment, and can't then lower the limit past it" {
  with_server(() => {
    class = new_class()
    class.draw_beds("shale 20 sand 70 lime", "shale 26 sand 85 lime")
    expect class.ann.get(class.edge()).json_at("differences.0.adjustment.first")
      == `[{"from":[100,20],"to":[100,23]}]`
    expect class.ann.post("{class.edge()}/adjustments", adjustment_body(class.difference_id(0)))
        .status()
      == 403
    expect refusal(class.adjust(1)) == "409 not_adjustable"
    expect class.adjust(0).int_at("differences.size") == 1
    expect class.bo.get("{class.east}/draft").json_at("moves")
      == `[{"from":[100,26],"to":[100,23]}]`

    expect refusal(class.ida.put("{class.camp}/limit", `{"limit":2}`)) == "409 beyond_limit"
    expect class.ida.put("{class.camp}/limit", `{"limit":15}`).status() == 200
    expect class.adjust(0).json_at("is_settled") == "true"

    _ = draw(class.bo, class.east, beds(100, "shale"))
    expect class.bo.get("{class.east}/draft").json_at("moves") == "[]"
  })
}

test "adjustments that are accepted at once are each made once" {
  with_server(() => {
    class = new_class()
    class.draw_beds("a 20 b 70 c", "a 26 b 74 c")
    bodies = [0, 0, 1].map(index => adjustment_body(class.difference_id(index)))
    statuses = simulate(
      only: [],
      () => tasks.map_index(
        3,
        i => class.ida.post("{class.edge()}/adjustments", bodies[i]).status(),
      ),
    )
    expect statuses.sorted() == [200, 200, 409]
    expect class.ida.get(class.edge()).json_at("differences") == "[]"
  })
}

test "a fault along the edge is adjusted only to meet another that's along it" {
  with_server(() => {
    class = new_class()
    _ = draw(class.ann, class.west, "{beds(0, "a")}; fault: 0,0 100,20 100,40 100,60")
    _ = draw(class.bo, class.east, "{beds(100, "a")}; fault: 100,22 150,40 100,60")
    expect refusal(class.adjust(0)) == "409 not_adjustable"

    _ = draw(class.bo, class.east, "{beds(100, "a")}; fault: 100,26 100,60")
    adjusted = class.adjust(0)
    expect adjusted.json_at("first.faults_along") == `[{"from":23,"to":60}]`
    expect adjusted.json_at("differences") == "[]"
  })
}

test "an adjustment that would tangle one sheet moves neither, but the other can go all the way" {
  with_server(() => {
    class = new_class()
    island = "108,47 110,47 109,44"
    _ = draw(class.ann, class.west, beds(0, "a 40 b"))
    _ = draw(
      class.bo,
      class.east,
      "a: 100,0 200,0 200,48 100,48 / {island}; b: 100,48 200,48 200,100 100,100; c: {island}",
    )
    expect refusal(class.adjust(0)) == "409 would_tangle"
    expect class.ann.get("{class.west}/draft").json_at("moves") == "[]"
    expect class.adjust(0, move_only: "first").int_at("first.runs.0.to") == 48
  })
}

test "a fault isn't slid across another that was drawn apart from it, but its match can move" {
  with_server(() => {
    class = new_class()
    class.draw_faults(["0,40 100,40", "90,41 90,70"], ["100,46 200,46"])
    expect refusal(class.adjust(0)) == "409 would_tangle"
    expect class.moves(class.west) == "[]" and class.moves(class.east) == "[]"
    expect class.adjust(0, move_only: "second").json_at("second.faults") == "[40]"
  })
}

test "faults that were drawn crossing are adjusted" {
  with_server(() => {
    class = new_class()
    class.draw_faults(["0,40 100,40", "90,20 90,70"], ["100,46 200,46"])
    edge = class.adjust(0)
    expect edge.json_at("first.faults") == "[43]" and edge.json_at("second.faults") == "[43]"
  })
}

test "a fault that has been joined isn't then matched with the disputed ones beside it" {
  with_server(() => {
    class = new_class()
    _ = draw(class.ann, class.west, "{beds(0, "a")}; fault: 0,52 100,52; fault: 0,59 100,59")
    _ = draw(class.bo, class.east, "{beds(100, "a")}; fault: 100,41 200,41; fault: 100,48 200,48")
    for at in [0, 2] { expect class.dispute(at).status() == 200 }
    joined = class.adjust(1)
    expect joined.json_at("first.faults") == "[50,59]"
    expect joined.text_at("differences.0.kind") == "unmatched_fault"
    expect joined.text_at("differences.1.kind") == "unmatched_fault"
    expect refusal(class.adjust(0)) == "409 not_adjustable"
  })
}

test "a joined fault isn't paired with its neighbor when a displaced contact covers it" {
  with_server(() => {
    class = new_class()
    west = with_faults(beds(0, "shale 40 limestone"), ["0,42 100,42", "0,44 100,44"])
    _ = draw(class.ann, class.west, west)
    _ = draw(class.bo, class.east, with_faults(beds(100, "shale 40 limestone"), ["100,45 200,45"]))
    expect class.adjust(1, move_only: "first").json_at("first.faults") == "[42,45]"

    east = with_faults(beds(100, "shale 50 limestone"), ["100,45 200,45", "100,48 200,48"])
    _ = draw(class.bo, class.east, east)
    edge = class.ida.get(class.edge())
    expect edge.int_at("differences.size") == 1
    expect edge.text_at("differences.0.kind") == "unmatched_fault"
    expect edge.json_at("differences.0.span") == `{"from":40,"to":50}`
    expect refusal(class.adjust(0)) == "409 not_adjustable"
    expect class.moves(class.west) == `[{"from":[100,44],"to":[100,45]}]`
  })
}

test "a joined contact that the legend hides isn't carried off by a fault at the same point" {
  with_server(() => {
    class = new_class()
    _ = draw(class.ann, class.west, with_faults(beds(0, "limestone 40 lst"), ["0,40 100,40"]))
    _ = draw(class.bo, class.east, with_faults(beds(100, "limestone 45 lst"), ["100,45 200,45"]))
    expect class.adjust(0, move_only: "first").status() == 200
    _ = draw(class.bo, class.east, with_faults(beds(100, "limestone 45 lst"), ["100,49 200,49"]))
    expect class.set_legend(poleta()).status() == 200
    expect class.adjust(0).json_at("first.faults") == "[45]"
    expect class.set_legend([]).status() == 200
    expect class.ida.get(class.edge()).json_at("differences") == "[]"
  })
}

test "a joined fault isn't carried off by the end of one that lies along the edge" {
  with_server(() => {
    class = new_class()
    class.draw_faults(["0,44 100,44", "100,44 100,60"], ["100,45 200,45", "100,45 100,60"])
    expect class.adjust(0, move_only: "first").status() == 200
    _ = draw(class.bo, class.east, with_faults(beds(100, "limestone"), [
      "100,45 200,45", "100,41 100,60",
    ]))
    expect refusal(class.adjust(0, move_only: "first")) == "409 not_adjustable"
    edge = class.adjust(0)
    expect edge.json_at("first.faults") == "[45,60]" and edge.json_at("second.faults") == "[45,60]"
  })
}

test "a fault may be slid across a contact" {
  with_server(() => {
    (class, dike) = (new_class(), "80,42 90,42 90,44 80,44")
    class.draw_both(
      with_faults("{beds(0, "limestone")} / {dike}; dike: {dike}", ["0,40 100,40"]),
      with_faults(beds(100, "limestone"), ["100,48 200,48"]),
    )
    edge = class.adjust(0)
    expect edge.json_at("first.faults") == "[44]" and edge.json_at("second.faults") == "[44]"
  })
}

test "a line within one unit stops a contact, though the edge doesn't show it" {
  with_server(() => {
    class = new_class()
    class.draw_beds("shale 40 limestone 42 limestone", "shale 46 limestone")
    edge = class.ida.get(class.edge())
    expect edge.int_at("differences.size") == 1
    expect edge.text_at("differences.0.kind") == "slightly_displaced"
    expect edge.json_at("differences.0.span") == `{"from":40,"to":46}`

    expect refusal(class.adjust(0)) == "409 would_tangle"
    expect class.moves(class.west) == "[]" and class.moves(class.east) == "[]"
    expect class.adjust(0, move_only: "second").status() == 200
    expect class.moves(class.east) == `[{"from":[100,46],"to":[100,40]}]`
  })
}

test "halfway is rounded down, even south of the origin" {
  with_server(() => {
    class = new_class()
    west = class.add_drawn(
      "Southwest",
      square_at(0, -100),
      "limestone: 0,-100 100,-100 100,0 0,0; fault: 0,-40 100,-40",
    )
    east = class.add_drawn(
      "Southeast",
      square_at(100, -100),
      "limestone: 100,-100 200,-100 200,0 100,0; fault: 100,-45 200,-45",
    )
    edge = class.between(west, east).adjust(0)
    expect edge.json_at("first.faults") == "[-43]" and edge.json_at("second.faults") == "[-43]"
  })
}
