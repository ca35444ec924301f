import json
import tasks
import server/scenarios { Reply, anonymous, kill, start }
import server/two_worlds
import /src/class_map { ClassMap }
import /src/geometry/plane { Rectangle }
import /src/scenes {
  class_with_contact, notes_in, revision_of, Class, adjustment_body, assign_sheet, dispute_body,
  draw, edge_path, legend_body, new_class, new_sheet, refusal, sign_up, with_server,
}
import /src/sketches { beds, poleta, sloping_east, sloping_west, square_at, with_faults }

with scenarios

test "both pairs see the same comparison, once both sheets are complete" {
  with_server(() => {
    class = new_class()
    _ = draw(class.ann, class.west, beds(0, "shale 20 sand 70 lime"))
    _ = draw(class.bo, class.east, "shale: 100,0 200,0 100,100")
    expect refusal(class.ann.get(class.edge())) == "409 incomplete_sheet"

    _ = draw(class.bo, class.east, beds(100, "shale 26 sand 70 chert"))
    seam = class.ann.get(class.edge())
    expect seam.int_at("differences.size") == 2
    expect seam.text_at("differences.0.kind") == "slightly_displaced"
    expect seam.int_at("differences.0.offset") == 6
    expect seam.text_at("differences.1.kind") == "different_identification"
    expect seam.json_at("differences.1.second.runs") == `[{"from":70,"to":100,"unit":"chert"}]`
    expect class.bo.get(edge_path(class.east, class.west)).body == seam.body
    expect class.ida.get(class.edge()).body == seam.body
  })
}

test "a student sees only the edges of their own sheet" {
  with_server(() => {
    (class, cy) = (new_class(), sign_up("cy"))
    far = assign_sheet(class.ida, class.camp, new_sheet("Far", square_at(200, 50), ["cy"]))
    class.draw_beds("shale", "gold 50 sand")
    _ = draw(cy, far, "sand: 200,50 300,50 300,150 200,150")
    expect cy.get(class.camp).int_at("sheets.2.neighbors.size") == 1
    expect refusal(cy.get(class.edge())) == "403 not_your_sheet"
    expect cy.get(edge_path(far, class.west)).status() == 404
    shared = cy.get(edge_path(far, class.east))
    expect shared.json_at("differences") == "[]" and not shared.contains("gold")
  })
}

// The test tries every two words from the scene in each path, and can record only so many replies.
// To keep the words few, the units are named after the students.
test "a neighbor can't tell two drawings apart if their shared edge is the same" {
  set_time_limit(10m)
  two_worlds.run(with_server, worlds => {
    class = new_class()
    _ = draw(class.bo, class.east, beds(100, "al 44 bo"))
    other = "al: 50,0 100,0 100,10 100,40; ann: 0,0 50,0 100,40 0,90; bo: 0,90 100,40 100,100 0,100"
    _ = worlds.secretly_either(
      owner: class.ann,
      outsiders: [class.bo, anonymous()],
      () => draw(class.ann, class.west, beds(0, "al 40 bo")),
      () => draw(class.ann, class.west, "{other}; fault: 0,0 99,99"),
    )
    expect class.publish(class.west).status() == 204
    expect class.bo.put("{class.camp}/legend", legend_body([])).status() == 403
    worlds.also_get([class.edge(), edge_path(class.east, class.west), "{class.west}/draft"])
  })
}

test "the instructor marks, rewords and withdraws a dispute" {
  with_server(() => {
    class = new_class()
    class.draw_beds("shale 70 lime", "shale 70 chert")
    body = dispute_body(class.difference_id(0), "Ours is right.")
    expect refusal(class.ann.post("{class.edge()}/disputes", body)) == "403 not_instructor"
    expect class.bo.get(edge_path(class.east, class.west)).json_at("is_settled") == "false"

    expect class.dispute(0).json_at("differences.0.is_disputed") == "true"
    _ = class.dispute(0, "Try acid.")
    seam = class.bo.get(edge_path(class.east, class.west))
    expect seam.json_at("is_settled") == "true"
    expect seam.int_at("disputes.size") == 1 and seam.text_at("disputes.0.note") == "Try acid."

    dispute = "{class.edge()}/disputes/{seam.text_at("disputes.0.id")}"
    expect class.ann.delete(dispute).status() == 403
    expect class.ida.delete(dispute).json_at("is_settled") == "false"
    expect class.ida.delete(dispute).status() == 404
  })
}

test "a dispute outlasts other edits, but doesn't cover a new disagreement" {
  with_server(() => {
    class = new_class()
    class.draw_beds("shale 70 lime", "shale 70 chert")
    body = dispute_body(class.difference_id(0), "Try acid.")
    _ = class.dispute(0)
    class.draw_beds("mud 70 lime", "mud 70 chert")
    expect class.ida.get(class.edge()).json_at("is_settled") == "true"

    class.draw_beds("mud 70 lime", "mud 70 granite")
    expect class.ida.get(class.edge()).json_at("disputes") == "[]"
    expect refusal(class.ida.post("{class.edge()}/disputes", body)) == "409 stale_difference"
  })
}

test "the instructor accepts a small adjustment, and can't then lower the limit past it" {
  with_server(() => {
    class = new_class()
    class.draw_beds("shale 20 sand 70 lime", "shale 26 sand 85 lime")
    expect class.ann.get(class.edge()).json_at("differences.0.adjustment.first")
      == `[{"from":[100,20],"to":[100,23]}]`
    expect class.ann.post("{class.edge()}/adjustments", adjustment_body(class.difference_id(0)))
        .status()
      == 403
    expect refusal(class.adjust(1)) == "409 not_adjustable"
    expect class.adjust(0).int_at("differences.size") == 1
    expect class.bo.get("{class.east}/draft").json_at("moves")
      == `[{"from":[100,26],"to":[100,23]}]`

    expect refusal(class.ida.put("{class.camp}/limit", `{"limit":2}`)) == "409 beyond_limit"
    expect class.ida.put("{class.camp}/limit", `{"limit":15}`).status() == 200
    expect class.adjust(0).json_at("is_settled") == "true"

    _ = draw(class.bo, class.east, beds(100, "shale"))
    expect class.bo.get("{class.east}/draft").json_at("moves") == "[]"
  })
}

test "a fault along the edge is adjusted only to meet another that's along it" {
  with_server(() => {
    class = new_class()
    _ = draw(class.ann, class.west, "{beds(0, "a")}; fault: 0,0 100,20 100,40 100,60")
    _ = draw(class.bo, class.east, "{beds(100, "a")}; fault: 100,22 150,40 100,60")
    expect refusal(class.adjust(0)) == "409 not_adjustable"

    _ = draw(class.bo, class.east, "{beds(100, "a")}; fault: 100,26 100,60")
    adjusted = class.adjust(0)
    expect adjusted.json_at("first.faults_along") == `[{"from":23,"to":60}]`
    expect adjusted.json_at("differences") == "[]"
  })
}

test "a fault that has been joined isn't then matched with the disputed ones beside it" {
  with_server(() => {
    class = new_class()
    _ = draw(class.ann, class.west, "{beds(0, "a")}; fault: 0,52 100,52; fault: 0,59 100,59")
    _ = draw(class.bo, class.east, "{beds(100, "a")}; fault: 100,41 200,41; fault: 100,48 200,48")
    for at in [0, 2] { expect class.dispute(at).status() == 200 }
    joined = class.adjust(1)
    expect joined.json_at("first.faults") == "[50,59]"
    expect joined.text_at("differences.0.kind") == "unmatched_fault"
    expect joined.text_at("differences.1.kind") == "unmatched_fault"
    expect refusal(class.adjust(0)) == "409 not_adjustable"
  })
}

test "an adjustment that would tangle one sheet moves neither, but the other can go all the way" {
  with_server(() => {
    class = new_class()
    island = "108,47 110,47 109,44"
    _ = draw(class.ann, class.west, beds(0, "a 40 b"))
    _ = draw(
      class.bo,
      class.east,
      "a: 100,0 200,0 200,48 100,48 / {island}; b: 100,48 200,48 200,100 100,100; c: {island}",
    )
    expect refusal(class.adjust(0)) == "409 would_tangle"
    expect class.ann.get("{class.west}/draft").json_at("moves") == "[]"
    expect class.adjust(0, move_only: "first").int_at("first.runs.0.to") == 48
  })
}

test "adjustments that are accepted at once are each made once" {
  with_server(() => {
    class = new_class()
    class.draw_beds("a 20 b 70 c", "a 26 b 74 c")
    bodies = [0, 0, 1].map(index => adjustment_body(class.difference_id(index)))
    statuses = simulate(
      only: [],
      () => tasks.map_index(
        3,
        i => class.ida.post("{class.edge()}/adjustments", bodies[i]).status(),
      ),
    )
    expect statuses.sorted() == [200, 200, 409]
    expect class.ida.get(class.edge()).json_at("differences") == "[]"
  })
}

test "an adjustment is taken back for good, and taking it back again changes nothing" {
  with_server(() => {
    class = class_with_contact()
    at_first = class.ida.get(class.edge())
    drafts = [class.west, class.east].map(sheet => class.ida.get("{sheet}/draft").body)
    expect class.adjust(0).int_at("first.runs.0.to") == 43

    edge = class.take_back()
    expect edge.status() == 200 and edge.body == at_first.body
    expect edge.int_at("first.runs.0.to") == 40 and edge.int_at("second.runs.0.to") == 46
    expect edge.int_at("differences.size") == 1
    expect edge.text_at("differences.0.kind") == "slightly_displaced"
    expect edge.json_at("differences.0.span") == `{"from":40,"to":46}`

    if each(false, true) {
      kill()
      start([])
    }

    for at, sheet in [class.west, class.east] {
      expect class.moves(sheet) == "[]" and revision_of(class.ida, sheet) == 1
      expect class.ida.get("{sheet}/draft").body == drafts[at]
    }

    again = class.take_back()
    expect again.status() == 200 and again.body == edge.body
  })
}

test "a move that was taken back doesn't stop the limit from being lowered" {
  with_server(() => {
    class = class_with_contact()
    expect class.adjust(0, move_only: "first").int_at("first.runs.0.to") == 46
    expect refusal(class.ida.put("{class.camp}/limit", `{"limit":5}`)) == "409 beyond_limit"
    expect class.take_back().status() == 200
    expect class.ida.put("{class.camp}/limit", `{"limit":5}`).status() == 200
    expect class.ida.get(class.edge()).text_at("differences.0.kind") == "far_displaced"
  })
}

test "taking back an edge, from either sheet, leaves the moves on another side" {
  with_server(() => {
    class = class_with_contact(west_faults: ["20,60 30,100"])
    north = class.add_drawn(
      "North",
      square_at(0, 100),
      "limestone: 0,100 100,100 100,200 0,200; fault: 34,100 50,180",
    )
    for neighbor in [class.east, north] {
      expect class.between(class.west, neighbor).adjust(0).status() == 200
    }

    expect class.between(class.east, class.west).take_back().status() == 200
    expect class.moves(class.west) == `[{"from":[30,100],"to":[32,100]}]`
    expect class.moves(north) == `[{"from":[34,100],"to":[32,100]}]`
    expect class.moves(class.east) == "[]"
  })
}

// Two sheets take the east one's place, and part at y = 50. Returns their paths, south first.
fn Class.split_east(self, south_faults: Str, north_faults: Str) -> (Text, Text) {
  expect @ida.delete(@east).status() == 204
  southeast = @add_drawn(
    "Southeast",
    Rectangle { west: 100, south: 0, east: 200, north: 50 },
    "shale: 100,0 200,0 200,46 100,46; limestone: 100,46 200,46 200,50 100,50{south_faults}",
  )
  northeast = @add_drawn(
    "Northeast",
    Rectangle { west: 100, south: 50, east: 200, north: 100 },
    "limestone: 100,50 200,50 200,100 100,100{north_faults}",
  )
  (southeast, northeast)
}

test "taking back an edge leaves the moves on the rest of its side" {
  with_server(() => {
    class = new_class()
    _ = draw(class.ann, class.west, with_faults(sloping_west(), ["20,90 100,80"]))
    (southeast, northeast) = class.split_east("", "; fault: 100,84 180,90")
    for neighbor in [southeast, northeast] {
      expect class.between(class.west, neighbor).adjust(0).status() == 200
    }

    expect class.between(class.west, southeast).take_back().status() == 200
    expect class.moves(class.west) == `[{"from":[100,80],"to":[100,82]}]`
    expect class.between(class.west, northeast).get().json_at("differences") == "[]"
  })
}

test "if one pair has saved since, the other's moves still go back" {
  with_server(() => {
    class = class_with_contact()
    _ = class.adjust(0)
    _ = draw(class.bo, class.east, sloping_east())
    expect class.ida.get(class.edge()).json_at("differences.0.span") == `{"from":43,"to":46}`
    expect class.take_back().json_at("differences.0.span") == `{"from":40,"to":46}`
    expect revision_of(class.ida, class.west) == 1 and revision_of(class.ida, class.east) == 2
  })
}

test "a dispute elsewhere outlasts taking back, and the edge can be adjusted another way" {
  with_server(() => {
    class = class_with_contact(west_faults: ["20,90 100,80"])
    disputes = class.dispute(1, "Does the fault go on?").json_at("disputes")
    expect class.adjust(0).status() == 200
    edge = class.take_back()
    expect edge.json_at("disputes") == disputes
    expect edge.text_at("disputes.0.note") == "Does the fault go on?"

    expect class.adjust(0, move_only: "second").status() == 200
    class.publish_both()
    map = json.decode<ClassMap>(class.ida.get("{class.camp}/map").body)
    expect map.areas.map(area => "{area.unit} {area.area}").sorted()
      == ["limestone 11500", "shale 8500"]
    expect map.disputes.map(dispute => dispute.note) == ["Does the fault go on?"]
  })
}

test "only the instructor takes back, and only between neighbors that are ready to compare" {
  with_server(() => {
    (class, eve) = (class_with_contact(), sign_up("eve"))
    far = class.add_drawn("Far", square_at(100, 100), "shale: 100,100 200,100 200,200 100,200")
    (path, move) = ("{class.edge()}/adjustments", `[{"from":[100,40],"to":[100,43]}]`)
    _ = class.adjust(0)
    for student in [class.ann, class.bo] {
      expect refusal(student.delete(path)) == "403 not_instructor"
    }

    expect eve.delete(path).status() == 404
    for other in [far, class.west, "/sheets/missing"] {
      expect class.between(class.west, other).take_back().status() == 404
    }

    expect class.moves(class.west) == move
    _ = draw(class.bo, class.east, "shale: 100,0 200,0 200,60 100,46")
    expect refusal(class.take_back()) == "409 incomplete_sheet"
    expect class.moves(class.west) == move
  })
}

test "a published sheet's moves don't go back, and nor do its neighbor's, until it's unpublished" {
  with_server(() => {
    class = class_with_contact()
    adjusted = class.adjust(0).body
    published = each([0], [1], [0, 1][..]).map(at => [class.west, class.east][at])
    for sheet in published { expect class.publish(sheet).status() == 204 }
    for sheet in published {
      expect refusal(class.take_back()) == "409 published"
      expect class.ida.get(class.edge()).body == adjusted
      expect class.ida.post("{sheet}/unpublish", "").status() == 204
    }

    expect class.take_back().json_at("differences.0.span") == `{"from":40,"to":46}`
  })
}

test "a published sheet that has no move on the edge doesn't stop it from being taken back" {
  with_server(() => {
    class = class_with_contact(west_faults: ["20,60 30,100"])
    ground = "limestone: 0,100 100,100 100,200 0,200; fault: 34,100 50,180"
    north = class.add_drawn("North", square_at(0, 100), ground)
    expect class.between(class.west, north).adjust(0).status() == 200
    expect class.publish(class.west).status() == 204
    expect class.adjust(0).int_at("second.runs.0.to") == 40
    expect class.take_back().json_at("differences.0.span") == `{"from":40,"to":46}`
    expect class.moves(class.west) == `[{"from":[30,100],"to":[32,100]}]`
    expect refusal(class.publish(class.east)) == "409 unsettled_edge"

    // With nothing to take back, both may be published.
    _ = class.dispute(0)
    expect class.publish(class.east).status() == 204
    published = class.ida.get(class.edge()).body
    expect class.take_back().body == published
  })
}

// The east sheet's contact cuts off its northwest corner, and passes just north of an island.
test "an edge isn't taken back if that would tangle a sheet, until the other edge has been" {
  with_server(() => {
    class = new_class()
    island = "122,78 120,78 122,80"
    ground = "a: 100,0 200,0 200,100 140,100 100,60 / {island}; b: 100,60 140,100 100,100"
    _ = draw(class.ann, class.west, beds(0, "a 70 b"))
    _ = draw(class.bo, class.east, "{ground}; c: {island}")
    north = class.add_drawn(
      "North",
      square_at(100, 100),
      "b: 100,100 150,100 100,200; a: 150,100 200,100 200,200 100,200",
    )
    other_edge = class.between(class.east, north)
    adjusted = class.adjust(0).body
    expect other_edge.adjust(0).status() == 200

    expect refusal(class.take_back()) == "409 would_tangle"
    expect class.ida.get(class.edge()).body == adjusted
    expect other_edge.take_back().status() == 200
    expect class.take_back().json_at("differences.0.span") == `{"from":60,"to":70}`
  })
}

test "a fault that was slid to an edge's end goes back with that edge, and not with the next" {
  with_server(() => {
    class = new_class()
    _ = draw(class.ann, class.west, with_faults(sloping_west(), ["20,90 100,54"]))
    (southeast, northeast) = class.split_east("", "; fault: 100,50 180,90")
    expect class.between(class.west, northeast).adjust(0).status() == 200
    next_edge = class.between(class.west, southeast)
    expect next_edge.take_back().json_at("first.faults") == "[50]"
    expect class.moves(class.west) == `[{"from":[100,54],"to":[100,50]}]`
    expect class.between(class.west, northeast).take_back().status() == 200
    expect class.moves(class.west) == "[]"
    expect next_edge.get().json_at("first.faults") == "[]"
  })
}

// Puts the contacts back, either by taking back or by having the pairs save their drawings again.
fn Class.put_back(self, is_redrawn: Bool, east_drawing: Str) -> Reply {
  if not is_redrawn { return @take_back() }
  @draw_both(sloping_west(), east_drawing)
  @ida.get(@edge())
}

test "a dispute lapses if a point goes back into its stretch, as if it were redrawn" {
  with_server(() => {
    (class, lower) = (class_with_contact(), beds(100, "shale 38 limestone"))
    _ = class.adjust(0)
    _ = draw(class.bo, class.east, lower)
    expect class.dispute(0).json_at("disputes.0.span") == `{"from":38,"to":43}`
    edge = class.put_back(is_redrawn: each(false, true), east_drawing: lower)
    expect edge.json_at("disputes") == "[]" and edge.json_at("is_settled") == "false"
  })
}

test "a dispute stands if a point goes back away from it, but doesn't cover the wider difference" {
  with_server(() => {
    class = class_with_contact()
    _ = class.adjust(0)
    _ = draw(class.bo, class.east, sloping_east())
    _ = class.dispute(0)
    edge = class.put_back(is_redrawn: each(false, true), east_drawing: sloping_east())
    expect edge.json_at("disputes.0.span") == `{"from":43,"to":46}`
    expect edge.json_at("differences.0.span") == `{"from":40,"to":46}`
    expect edge.json_at("is_settled") == "false"
  })
}

test "a dispute that an adjustment ended comes back with its points, as if they were redrawn" {
  with_server(() => {
    class = class_with_contact()
    disputed = class.dispute(0).body
    expect class.adjust(0).json_at("disputes") == "[]"
    expect class.put_back(is_redrawn: each(false, true), east_drawing: sloping_east()).body
      == disputed
  })
}

// The instructor disputes the contact, adjusts it, and then disputes the fault.
fn class_with_lapsed_dispute() -> Class {
  class = new_class()
  class.draw_contact_and_fault()
  expect class.dispute(0, "contact").status() == 200
  expect class.adjust(0).json_at("disputes") == "[]"
  expect notes_in(class.dispute(0, "fault")) == ["fault"]
  class
}

fn Class.draw_contact_and_fault(self) {
  west = with_faults(beds(0, "shale 40 limestone"), ["0,80 100,80"])
  @draw_both(west, beds(100, "shale 46 limestone"))
}

test "a dispute that an adjustment ended comes back though another has been marked since" {
  with_server(() => {
    class = class_with_lapsed_dispute()
    if each(false, true) { class.draw_contact_and_fault() } else { _ = class.take_back() }
    edge = class.ida.get(class.edge())
    expect notes_in(edge) == ["contact", "fault"] and edge.json_at("is_settled") == "true"
    kill()
    start([])
    expect class.ida.get(class.edge()).body == edge.body
  })
}

test "a lapsed dispute outlasts withdrawing another, but a withdrawn one never comes back" {
  with_server(() => {
    class = class_with_lapsed_dispute()
    expect class.withdraw(0).json_at("disputes") == "[]"
    expect notes_in(class.take_back()) == ["contact"]
    expect class.withdraw(0).json_at("disputes") == "[]"
    expect class.adjust(0).status() == 200
    expect class.take_back().json_at("disputes") == "[]"
  })
}

test "taking back that races with publishing moves both sheets or neither" {
  with_server(() => {
    class = class_with_contact()
    _ = class.adjust(0)
    statuses = simulate(only: [], () => tasks.map_index(3, i => {
      if i == 0 { return class.take_back().status() }
      class.ida.post("{[class.west, class.east][i - 1]}/publish", `{"revision":1}`).status()
    }))

    edge = class.ida.get(class.edge())
    contacts = (edge.int_at("first.runs.0.to"), edge.int_at("second.runs.0.to"))
    if statuses[0] == 200 {
      expect contacts == (40, 46) and statuses[1..].sorted() == [204, 409]
    } else {
      expect contacts == (43, 43) and statuses == [409, 204, 204]
    }
  })
}

test "a fault isn't slid across another that was drawn apart from it, but its match can move" {
  with_server(() => {
    class = new_class()
    class.draw_faults(["0,40 100,40", "90,41 90,70"], ["100,46 200,46"])
    expect refusal(class.adjust(0)) == "409 would_tangle"
    expect class.moves(class.west) == "[]" and class.moves(class.east) == "[]"
    expect class.adjust(0, move_only: "second").json_at("second.faults") == "[40]"
  })
}

test "faults that were drawn crossing are adjusted" {
  with_server(() => {
    class = new_class()
    class.draw_faults(["0,40 100,40", "90,20 90,70"], ["100,46 200,46"])
    edge = class.adjust(0)
    expect edge.json_at("first.faults") == "[43]" and edge.json_at("second.faults") == "[43]"
  })
}

test "a fault doesn't go back across another while its other end stays moved" {
  with_server(() => {
    class = new_class()
    class.draw_faults(["100,80 80,100", "93,90 97,90"], ["100,70 200,70"])
    ground = "limestone: 0,100 100,100 100,200 0,200; fault: 88,100 88,150"
    other_edge = class.between(class.west, class.add_drawn("North", square_at(0, 100), ground))
    expect class.adjust(0, move_only: "first").status() == 200
    expect other_edge.adjust(0, move_only: "first").status() == 200

    expect refusal(class.take_back()) == "409 would_tangle"
    expect class.moves(class.west)
      == `[{"from":[100,80],"to":[100,70]},{"from":[80,100],"to":[88,100]}]`
    expect other_edge.take_back().status() == 200
    expect class.take_back().status() == 200
    expect class.moves(class.west) == "[]"
  })
}

test "a joined fault isn't paired with its neighbor when a displaced contact covers it" {
  with_server(() => {
    class = new_class()
    west = with_faults(beds(0, "shale 40 limestone"), ["0,42 100,42", "0,44 100,44"])
    _ = draw(class.ann, class.west, west)
    _ = draw(class.bo, class.east, with_faults(beds(100, "shale 40 limestone"), ["100,45 200,45"]))
    expect class.adjust(1, move_only: "first").json_at("first.faults") == "[42,45]"

    east = with_faults(beds(100, "shale 50 limestone"), ["100,45 200,45", "100,48 200,48"])
    _ = draw(class.bo, class.east, east)
    edge = class.ida.get(class.edge())
    expect edge.int_at("differences.size") == 1
    expect edge.text_at("differences.0.kind") == "unmatched_fault"
    expect edge.json_at("differences.0.span") == `{"from":40,"to":50}`
    expect refusal(class.adjust(0)) == "409 not_adjustable"
    expect class.moves(class.west) == `[{"from":[100,44],"to":[100,45]}]`
  })
}

test "a joined contact that the legend hides isn't carried off by a fault at the same point" {
  with_server(() => {
    class = new_class()
    _ = draw(class.ann, class.west, with_faults(beds(0, "limestone 40 lst"), ["0,40 100,40"]))
    _ = draw(class.bo, class.east, with_faults(beds(100, "limestone 45 lst"), ["100,45 200,45"]))
    expect class.adjust(0, move_only: "first").status() == 200
    _ = draw(class.bo, class.east, with_faults(beds(100, "limestone 45 lst"), ["100,49 200,49"]))
    expect class.set_legend(poleta()).status() == 200
    expect class.adjust(0).json_at("first.faults") == "[45]"
    expect class.set_legend([]).status() == 200
    expect class.ida.get(class.edge()).json_at("differences") == "[]"
  })
}

test "a joined fault isn't carried off by the end of one that lies along the edge" {
  with_server(() => {
    class = new_class()
    class.draw_faults(["0,44 100,44", "100,44 100,60"], ["100,45 200,45", "100,45 100,60"])
    expect class.adjust(0, move_only: "first").status() == 200
    _ = draw(class.bo, class.east, with_faults(beds(100, "limestone"), [
      "100,45 200,45", "100,41 100,60",
    ]))
    expect refusal(class.adjust(0, move_only: "first")) == "409 not_adjustable"
    edge = class.adjust(0)
    expect edge.json_at("first.faults") == "[45,60]" and edge.json_at("second.faults") == "[45,60]"
  })
}
