// Comparing two sheets' edges. Beside this file, adjusting.tests, taking_back.tests and
// disputing.tests have the scenes for what's done about their differences.
import server/scenarios { anonymous }
import server/two_worlds
import /src/scenes {
  assign_sheet, draw, edge_path, legend_body, new_class, new_sheet, refusal, sign_up, with_server,
}
import /src/sketches { beds, square_at }

with scenarios

test "both pairs see the same comparison, once both sheets are complete" {
  with_server(() => {
    class = new_class()
    _ = draw(class.ann, class.west, beds(0, "shale 20 sand 70 lime"))
    _ = draw(class.bo, class.east, "shale: 100,0 200,0 100,100")
    expect refusal(class.ann.get(class.edge())) == "409 incomplete_sheet"

    _ = draw(class.bo, class.east, beds(100, "shale 26 sand 70 chert"))
    seam = class.ann.get(class.edge())
    expect seam.int_at("differences.size") == 2
    expect seam.text_at("differences.0.kind") == "slightly_displaced"
    expect seam.int_at("differences.0.offset") == 6
    expect seam.text_at("differences.1.kind") == "different_identification"
    expect seam.json_at("differences.1.second.runs") == `[{"from":70,"to":100,"unit":"chert"}]`
    expect class.bo.get(edge_path(class.east, class.west)).body == seam.body
    expect class.ida.get(class.edge()).body == seam.body
  })
}

test "a student sees only the edges of their own sheet" {
  with_server(() => {
    (class, cy) = (new_class(), sign_up("cy"))
    far = assign_sheet(class.ida, class.camp, new_sheet("Far", square_at(200, 50), ["cy"]))
    class.draw_beds("shale", "gold 50 sand")
    _ = draw(cy, far, "sand: 200,50 300,50 300,150 200,150")
    expect cy.get(class.camp).int_at("sheets.2.neighbors.size") == 1
    expect refusal(cy.get(class.edge())) == "403 not_your_sheet"
    expect cy.get(edge_path(far, class.west)).status() == 404
    shared = cy.get(edge_path(far, class.east))
    expect shared.json_at("differences") == "[]" and not shared.contains("gold")
  })
}

// The test tries every two words from the scene in each path, and can record only so many replies.
// To keep the words few, the units are named after the students.
test "a neighbor can't tell two drawings apart if their shared edge is the same" {
  set_time_limit(10m)
  two_worlds.run(with_server, worlds => {
    class = new_class()
    _ = draw(class.bo, class.east, beds(100, "al 44 bo"))
    other = "al: 50,0 100,0 100,10 100,40; ann: 0,0 50,0 100,40 0,90; bo: 0,90 100,40 100,100 0,100"
    _ = worlds.secretly_either(
      owner: class.ann,
      outsiders: [class.bo, anonymous()],
      () => draw(class.ann, class.west, beds(0, "al 40 bo")),
      () => draw(class.ann, class.west, "{other}; fault: 0,0 99,99"),
    )
    expect class.publish(class.west).status() == 204
    expect class.bo.put("{class.camp}/legend", legend_body([])).status() == 403
    worlds.also_get([class.edge(), edge_path(class.east, class.west), "{class.west}/draft"])
  })
}
