import tasks
import server/scenarios { anonymous }
import server/two_worlds
import /src/scenes {
  adjustment_body, assign_sheet, dispute_body, draw, edge_path, legend_body, new_class, new_sheet,
  refusal, sign_up, with_server,
}
import /src/sketches { beds, square_at }

with scenarios

test "both pairs see the same comparison, once both sheets are complete" {
  with_server(() => {
    class = new_class()
    _ = draw(class.ann, class.west, beds(0, "shale 20 sand 70 lime"))
    _ = draw(class.bo, class.east, "shale: 100,0 200,0 100,100")
    expect refusal(class.ann.get(class.edge())) == "409 incomplete_sheet"

    _ = draw(class.bo, class.east, beds(100, "shale 26 sand 70 chert"))
    seam = class.ann.get(class.edge())
    expect seam.int_at("differences.size") == 2
    expect seam.text_at("differences.0.kind") == "slightly_displaced"
    expect seam.int_at("differences.0.offset") == 6
    expect seam.text_at("differences.1.kind") == "different_identification"
    expect seam.json_at("differences.1.second.runs") == `[{"from":70,"to":100,"unit":"chert"}]`
    expect class.bo.get(edge_path(class.east, class.west)).body == seam.body
    expect class.ida.get(class.edge()).body == seam.body
  })
}

test "a student sees only the edges of their own sheet" {
  with_server(() => {
    (class, cy) = (new_class(), sign_up("cy"))
    far = assign_sheet(class.ida, class.camp, new_sheet("Far", square_at(200, 50), ["cy"]))
    class.draw_beds("shale", "gold 50 sand")
    _ = draw(cy, far, "sand: 200,50 300,50 300,150 200,150")
    expect cy.get(class.camp).int_at("sheets.2.neighbors.size") == 1
    expect refusal(cy.get(class.edge())) == "403 not_your_sheet"
    expect cy.get(edge_path(far, class.west)).status() == 404
    shared = cy.get(edge_path(far, class.east))
    expect shared.json_at("differences") == "[]" and not shared.contains("gold")
  })
}

// The test tries every two words from the scene in each path, and can record only so many replies.
// To keep the words few, the units are named after the students.
test "a neighbor can't tell two drawings apart if their shared edge is the same" {
  set_time_limit(10m)
  two_worlds.run(with_server, worlds => {
    class = new_class()
    _ = draw(class.bo, class.east, beds(100, "al 44 bo"))
    other = "al: 50,0 100,0 100,10 100,40; ann: 0,0 50,0 100,40 0,90; bo: 0,90 100,40 100,100 0,100"
    _ = worlds.secretly_either(
      owner: class.ann,
      outsiders: [class.bo, anonymous()],
      () => draw(class.ann, class.west, beds(0, "al 40 bo")),
      () => draw(class.ann, class.west, "{other}; fault: 0,0 99,99"),
    )
    expect class.publish(class.west).status() == 204
    expect class.bo.put("{class.camp}/legend", legend_body([])).status() == 403
    worlds.also_get([class.edge(), edge_path(class.east, class.west), "{class.west}/draft"])
  })
}

test "the instructor marks, rewords and withdraws a dispute" {
  with_server(() => {
    class = new_class()
    class.draw_beds("shale 70 lime", "shale 70 chert")
    body = dispute_body(class.difference_id(0), "Ours is right.")
    expect refusal(class.ann.post("{class.edge()}/disputes", body)) == "403 not_instructor"
    expect class.bo.get(edge_path(class.east, class.west)).json_at("is_settled") == "false"

    expect class.dispute(0).json_at("differences.0.is_disputed") == "true"
    _ = class.dispute(0, "Try acid.")
    seam = class.bo.get(edge_path(class.east, class.west))
    expect seam.json_at("is_settled") == "true"
    expect seam.int_at("disputes.size") == 1 and seam.text_at("disputes.0.note") == "Try acid."

    dispute = "{class.edge()}/disputes/{seam.text_at("disputes.0.id")}"
    expect class.ann.delete(dispute).status() == 403
    expect class.ida.delete(dispute).json_at("is_settled") == "false"
    expect class.ida.delete(dispute).status() == 404
  })
}

test "a dispute outlasts other edits, but doesn't cover a new disagreement" {
  with_server(() => {
    class = new_class()
    class.draw_beds("shale 70 lime", "shale 70 chert")
    body = dispute_body(class.difference_id(0), "Try acid.")
    _ = class.dispute(0)
    class.draw_beds("mud 70 lime", "mud 70 chert")
    expect class.ida.get(class.edge()).json_at("is_settled") == "true"

    class.draw_beds("mud 70 lime", "mud 70 granite")
    expect class.ida.get(class.edge()).json_at("disputes") == "[]"
    expect refusal(class.ida.post("{class.edge()}/disputes", body)) == "409 stale_difference"
  })
}

test "the instructor accepts a small adjustment, and can't then lower the limit past it" {
  with_server(() => {
    class = new_class()
    class.draw_beds("shale 20 sand 70 lime", "shale 26 sand 85 lime")
    expect class.ann.get(class.edge()).json_at("differences.0.adjustment.first")
      == `[{"from":[100,20],"to":[100,23]}]`
    expect class.ann.post("{class.edge()}/adjustments", adjustment_body(class.difference_id(0)))
        .status()
      == 403
    expect refusal(class.adjust(1)) == "409 not_adjustable"
    expect class.adjust(0).int_at("differences.size") == 1
    expect class.bo.get("{class.east}/draft").json_at("moves")
      == `[{"from":[100,26],"to":[100,23]}]`

    expect refusal(class.ida.put("{class.camp}/limit", `{"limit":2}`)) == "409 beyond_limit"
    expect class.ida.put("{class.camp}/limit", `{"limit":15}`).status() == 200
    expect class.adjust(0).json_at("is_settled") == "true"

    _ = draw(class.bo, class.east, beds(100, "shale"))
    expect class.bo.get("{class.east}/draft").json_at("moves") == "[]"
  })
}

test "a fault along the edge is adjusted only to meet another that's along it" {
  with_server(() => {
    class = new_class()
    _ = draw(class.ann, class.west, "{beds(0, "a")}; fault: 0,0 100,20 100,40 100,60")
    _ = draw(class.bo, class.east, "{beds(100, "a")}; fault: 100,22 150,40 100,60")
    expect refusal(class.adjust(0)) == "409 not_adjustable"

    _ = draw(class.bo, class.east, "{beds(100, "a")}; fault: 100,26 100,60")
    adjusted = class.adjust(0)
    expect adjusted.json_at("first.faults_along") == `[{"from":23,"to":60}]`
    expect adjusted.json_at("differences") == "[]"
  })
}

test "a fault that has been joined isn't then matched with the disputed ones beside it" {
  with_server(() => {
    class = new_class()
    _ = draw(class.ann, class.west, "{beds(0, "a")}; fault: 0,52 100,52; fault: 0,59 100,59")
    _ = draw(class.bo, class.east, "{beds(100, "a")}; fault: 100,41 200,41; fault: 100,48 200,48")
    for at in [0, 2] { expect class.dispute(at).status() == 200 }
    joined = class.adjust(1)
    expect joined.json_at("first.faults") == "[50,59]"
    expect joined.text_at("differences.0.kind") == "unmatched_fault"
    expect joined.text_at("differences.1.kind") == "unmatched_fault"
    expect refusal(class.adjust(0)) == "409 not_adjustable"
  })
}

test "an adjustment that would tangle one sheet moves neither, but the other can go all the way" {
  with_server(() => {
    class = new_class()
    island = "108,47 110,47 109,44"
    _ = draw(class.ann, class.west, beds(0, "a 40 b"))
    _ = draw(
      class.bo,
      class.east,
      "a: 100,0 200,0 200,48 100,48 / {island}; b: 100,48 200,48 200,100 100,100; c: {island}",
    )
    expect refusal(class.adjust(0)) == "409 would_tangle"
    expect class.ann.get("{class.west}/draft").json_at("moves") == "[]"
    body =
      json.object().put("difference", class.difference_id(0)).put("move_only", "first").finish()
    expect class.ida.post("{class.edge()}/adjustments", body).int_at("first.runs.0.to") == 48
  })
}

test "adjustments that are accepted at once are each made once" {
  with_server(() => {
    class = new_class()
    class.draw_beds("a 20 b 70 c", "a 26 b 74 c")
    bodies = [0, 0, 1].map(index => adjustment_body(class.difference_id(index)))
    statuses = simulate(
      only: [],
      () => tasks.map_index(
        3,
        i => class.ida.post("{class.edge()}/adjustments", bodies[i]).status(),
      ),
    )
    expect statuses.sorted() == [200, 200, 409]
    expect class.ida.get(class.edge()).json_at("differences") == "[]"
  })
}
