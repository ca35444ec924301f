// Taking back an edge's adjustments, through the routes in edges.stet. What that does to its
// disputes is in disputing.tests.
import tasks
import server/scenarios { kill, start }
import /src/geometry/plane { Rectangle }
import /src/scenes {
  Class, class_with_contact, draw, new_class, refusal, revision_of, sign_up, with_server,
}
import /src/sketches { beds, sloping_east, sloping_west, square_at, with_faults }

with scenarios

// Two sheets take the east one's place, and part at y = 50. Returns their paths, south first.
fn Class.split_east(self, south_faults: Str, north_faults: Str) -> (Text, Text) {
  expect @ida.delete(@east).status() == 204
  southeast = @add_drawn(
    "Southeast",
    Rectangle { west: 100, south: 0, east: 200, north: 50 },
    "shale: 100,0 200,0 200,46 100,46; limestone: 100,46 200,46 200,50 100,50{south_faults}",
  )
  northeast = @add_drawn(
    "Northeast",
    Rectangle { west: 100, south: 50, east: 200, north: 100 },
    "limestone: 100,50 200,50 200,100 100,100{north_faults}",
  )
  (southeast, northeast)
}

test "an adjustment is taken back for good, and taking it back again changes nothing" {
  with_server(() => {
    class = class_with_contact()
    at_first = class.ida.get(class.edge())
    drafts = [class.west, class.east].map(sheet => class.ida.get("{sheet}/draft").body)
    expect class.adjust(0).int_at("first.runs.0.to") == 43

    edge = class.take_back()
    expect edge.status() == 200 and edge.body == at_first.body
    expect edge.int_at("first.runs.0.to") == 40 and edge.int_at("second.runs.0.to") == 46
    expect edge.int_at("differences.size") == 1
    expect edge.text_at("differences.0.kind") == "slightly_displaced"
    expect edge.json_at("differences.0.span") == `{"from":40,"to":46}`

    if each(false, true) {
      kill()
      start([])
    }

    for at, sheet in [class.west, class.east] {
      expect class.moves(sheet) == "[]" and revision_of(class.ida, sheet) == 1
      expect class.ida.get("{sheet}/draft").body == drafts[at]
    }

    again = class.take_back()
    expect again.status() == 200 and again.body == edge.body
  })
}

test "a move that was taken back doesn't stop the limit from being lowered" {
  with_server(() => {
    class = class_with_contact()
    expect class.adjust(0, move_only: "first").int_at("first.runs.0.to") == 46
    expect refusal(class.ida.put("{class.camp}/limit", `{"limit":5}`)) == "409 beyond_limit"
    expect class.take_back().status() == 200
    expect class.ida.put("{class.camp}/limit", `{"limit":5}`).status() == 200
    expect class.ida.get(class.edge()).text_at("differences.0.kind") == "far_displaced"
  })
}

test "if one pair has saved since, the other's moves still go back" {
  with_server(() => {
    class = class_with_contact()
    _ = class.adjust(0)
    _ = draw(class.bo, class.east, sloping_east())
    expect class.ida.get(class.edge()).json_at("differences.0.span") == `{"from":43,"to":46}`
    expect class.take_back().json_at("differences.0.span") == `{"from":40,"to":46}`
    expect revision_of(class.ida, class.west) == 1 and revision_of(class.ida, class.east) == 2
  })
}

test "only the instructor takes back, and only between neighbors that are ready to compare" {
  with_server(() => {
    (class, eve) = (class_with_contact(), sign_up("eve"))
    far = class.add_drawn("Far", square_at(100, 100), "shale: 100,100 200,100 200,200 100,200")
    (path, move) = ("{class.edge()}/adjustments", `[{"from":[100,40],"to":[100,43]}]`)
    _ = class.adjust(0)
    for student in [class.ann, class.bo] {
      expect refusal(student.delete(path)) == "403 not_instructor"
    }

    expect eve.delete(path).status() == 404
    for other in [far, class.west, "/sheets/missing"] {
      expect class.between(class.west, other).take_back().status() == 404
    }

    expect class.moves(class.west) == move
    _ = draw(class.bo, class.east, "shale: 100,0 200,0 200,60 100,46")
    expect refusal(class.take_back()) == "409 incomplete_sheet"
    expect class.moves(class.west) == move
  })
}

test "taking back an edge, from either sheet, leaves the moves on another side" {
  with_server(() => {
    class = class_with_contact(west_faults: ["20,60 30,100"])
    north = class.add_drawn(
      "North",
      square_at(0, 100),
      "limestone: 0,100 100,100 100,200 0,200; fault: 34,100 50,180",
    )
    for neighbor in [class.east, north] {
      expect class.between(class.west, neighbor).adjust(0).status() == 200
    }

    expect class.between(class.east, class.west).take_back().status() == 200
    expect class.moves(class.west) == `[{"from":[30,100],"to":[32,100]}]`
    expect class.moves(north) == `[{"from":[34,100],"to":[32,100]}]`
    expect class.moves(class.east) == "[]"
  })
}

test "taking back an edge leaves the moves on the rest of its side" {
  with_server(() => {
    class = new_class()
    _ = draw(class.ann, class.west, with_faults(sloping_west(), ["20,90 100,80"]))
    (southeast, northeast) = class.split_east("", "; fault: 100,84 180,90")
    for neighbor in [southeast, northeast] {
      expect class.between(class.west, neighbor).adjust(0).status() == 200
    }

    expect class.between(class.west, southeast).take_back().status() == 200
    expect class.moves(class.west) == `[{"from":[100,80],"to":[100,82]}]`
    expect class.between(class.west, northeast).get().json_at("differences") == "[]"
  })
}

test "a fault that was slid to an edge's end goes back with that edge, and not with the next" {
  with_server(() => {
    class = new_class()
    _ = draw(class.ann, class.west, with_faults(sloping_west(), ["20,90 100,54"]))
    (southeast, northeast) = class.split_east("", "; fault: 100,50 180,90")
    expect class.between(class.west, northeast).adjust(0).status() == 200
    next_edge = class.between(class.west, southeast)
    expect next_edge.take_back().json_at("first.faults") == "[50]"
    expect class.moves(class.west) == `[{"from":[100,54],"to":[100,50]}]`
    expect class.between(class.west, northeast).take_back().status() == 200
    expect class.moves(class.west) == "[]"
    expect next_edge.get().json_at("first.faults") == "[]"
  })
}

test "a published sheet's moves don't go back, and nor do its neighbor's, until it's unpublished" {
  with_server(() => {
    class = class_with_contact()
    adjusted = class.adjust(0).body
    published = each([0], [1], [0, 1][..]).map(at => [class.west, class.east][at])
    for sheet in published { expect class.publish(sheet).status() == 204 }
    for sheet in published {
      expect refusal(class.take_back()) == "409 published"
      expect class.ida.get(class.edge()).body == adjusted
      expect class.ida.post("{sheet}/unpublish", "").status() == 204
    }

    expect class.take_back().json_at("differences.0.span") == `{"from":40,"to":46}`
  })
}

test "a published sheet that has no move on the edge doesn't stop it from being taken back" {
  with_server(() => {
    class = class_with_contact(west_faults: ["20,60 30,100"])
    ground = "limestone: 0,100 100,100 100,200 0,200; fault: 34,100 50,180"
    north = class.add_drawn("North", square_at(0, 100), ground)
    expect class.between(class.west, north).adjust(0).status() == 200
    expect class.publish(class.west).status() == 204
    expect class.adjust(0).int_at("second.runs.0.to") == 40
    expect class.take_back().json_at("differences.0.span") == `{"from":40,"to":46}`
    expect class.moves(class.west) == `[{"from":[30,100],"to":[32,100]}]`
    expect refusal(class.publish(class.east)) == "409 unsettled_edge"

    // With nothing to take back, both may be published.
    _ = class.dispute(0)
    expect class.publish(class.east).status() == 204
    published = class.ida.get(class.edge()).body
    expect class.take_back().body == published
  })
}

test "taking back that races with publishing moves both sheets or neither" {
  with_server(() => {
    class = class_with_contact()
    _ = class.adjust(0)
    statuses = simulate(only: [], () => tasks.map_index(3, i => {
      if i == 0 { return class.take_back().status() }
      class.ida.post("{[class.west, class.east][i - 1]}/publish", `{"revision":1}`).status()
    }))

    edge = class.ida.get(class.edge())
    contacts = (edge.int_at("first.runs.0.to"), edge.int_at("second.runs.0.to"))
    if statuses[0] == 200 {
      expect contacts == (40, 46) and statuses[1..].sorted() == [204, 409]
    } else {
      expect contacts == (43, 43) and statuses == [409, 204, 204]
    }
  })
}

// The east sheet's contact cuts off its northwest corner, and passes just north of an island.
test "an edge isn't taken back if that would tangle a sheet, until the other edge has been" {
  with_server(() => {
    class = new_class()
    island = "122,78 120,78 122,80"
    ground = "a: 100,0 200,0 200,100 140,100 100,60 / {island}; b: 100,60 140,100 100,100"
    _ = draw(class.ann, class.west, beds(0, "a 70 b"))
    _ = draw(class.bo, class.east, "{ground}; c: {island}")
    north = class.add_drawn(
      "North",
      square_at(100, 100),
      "b: 100,100 150,100 100,200; a: 150,100 200,100 200,200 100,200",
    )
    other_edge = class.between(class.east, north)
    adjusted = class.adjust(0).body
    expect other_edge.adjust(0).status() == 200

    expect refusal(class.take_back()) == "409 would_tangle"
    expect class.ida.get(class.edge()).body == adjusted
    expect other_edge.take_back().status() == 200
    expect class.take_back().json_at("differences.0.span") == `{"from":60,"to":70}`
  })
}

test "a fault doesn't go back across another while its other end stays moved" {
  with_server(() => {
    class = new_class()
    class.draw_faults(["100,80 80,100", "93,90 97,90"], ["100,70 200,70"])
    ground = "limestone: 0,100 100,100 100,200 0,200; fault: 88,100 88,150"
    other_edge = class.between(class.west, class.add_drawn("North", square_at(0, 100), ground))
    expect class.adjust(0, move_only: "first").status() == 200
    expect other_edge.adjust(0, move_only: "first").status() == 200

    expect refusal(class.take_back()) == "409 would_tangle"
    expect class.moves(class.west)
      == `[{"from":[100,80],"to":[100,70]},{"from":[80,100],"to":[88,100]}]`
    expect other_edge.take_back().status() == 200
    expect class.take_back().status() == 200
    expect class.moves(class.west) == "[]"
  })
}
