import tasks
import server/scenarios { kill, start }
import /src/geometry/plane { Rectangle }
import /src/scenes {
  assign_sheet, draft_body, draw, edge_path, new_class, new_sheet, refusal, sign_up, with_server,
}
import /src/sketches { adjoining_quarters, beds, square_at }

with scenarios

test "only a complete sheet is published, at the revision that was reviewed" {
  with_server(() => {
    class = new_class()
    (path, body) = ("{class.west}/publish", `{"revision":1}`)
    expect refusal(class.publish(class.west)) == "409 incomplete_sheet"
    _ = draw(class.ann, class.west, "{beds(0, "a")}; b: 5,5 6,5 6,6")
    expect refusal(class.ida.post(path, body)) == "409 incomplete_sheet"
    _ = draw(class.ann, class.west, beds(0, "a"))
    expect refusal(class.ida.post(path, body)) == "409 stale_revision"
    expect refusal(class.ann.post(path, `{"revision":2}`)) == "403 not_instructor"
    expect class.publish(class.west).status() == 204
  })
}

test "a sheet is published beside another once each difference is adjusted or disputed" {
  with_server(() => {
    class = new_class()
    class.draw_beds("shale 20 sand 70 lime", "shale 26 sand 70 chert")
    expect class.publish(class.west).status() == 204
    expect refusal(class.publish(class.east)) == "409 unsettled_edge"

    // The published sheet stays where it is.
    expect class.adjust(0).int_at("second.runs.0.to") == 20
    expect refusal(class.publish(class.east)) == "409 unsettled_edge"
    expect class.dispute(0).status() == 200
    expect class.publish(class.east).status() == 204
    expect refusal(class.withdraw(0)) == "409 unsettled_edge"
  })
}

test "a published sheet has to be unpublished to change" {
  with_server(() => {
    class = new_class()
    class.draw_beds("a", "a")
    class.publish_both()
    expect refusal(draw(class.ann, class.west, beds(0, "b"))) == "409 published"
    expect refusal(class.ida.put("{class.west}/pair", `{"pair":["bo"]}`)) == "409 published"
    expect class.ann.post("{class.west}/unpublish", "").status() == 403
    expect class.ida.post("{class.west}/unpublish", "").status() == 204
    expect draw(class.ann, class.west, beds(0, "b")).status() == 200
    expect refusal(class.publish(class.west)) == "409 unsettled_edge"
  })
}

test "of two sheets that disagree and are published at once, only one gets through" {
  with_server(() => {
    class = new_class()
    class.draw_beds("a", "b")
    statuses = simulate(
      only: [],
      () => tasks.map_index(2, i => class.publish([class.west, class.east][i]).status()),
    )
    expect statuses.sorted() == [204, 409]
  })
}

test "a save that races with publishing doesn't get onto the map unreviewed" {
  with_server(() => {
    class = new_class()
    class.draw_beds("a", "a")
    statuses = simulate(only: [], () => tasks.map_index(2, i => {
      if i == 0 {
        return class.ida.post("{class.west}/publish", `{"revision":1}`).status()
      }

      class.ann.put("{class.west}/draft", draft_body(1, beds(0, "b"))).status()
    }))

    expect statuses == [204, 409] or statuses == [409, 200]
  })
}

test "the class map merges adjusted areas, credits each pair and shows the dispute" {
  with_server(() => {
    class = new_class()
    _ = draw(class.ann, class.west, "{beds(0, "shale 70 lime")}; fault: 0,0 100,20")
    _ = draw(class.bo, class.east, "{beds(100, "shale 70 chert")}; fault: 100,26 200,50")
    _ = class.adjust(0)
    _ = class.dispute(0, "Try acid.")
    class.publish_both()
    class.release()
    kill()
    start([])

    map = class.bo.get("{class.camp}/map")
    expect map.int_at("areas.size") == 3 and map.json_at("legend") == "[]"
    expect map.json_at("areas.0.boundary") == "[[0,0],[200,0],[200,70],[0,70]]"
    expect map.json_at("areas.0.credits.0.pair") == `["ann","al"]`
    expect map.json_at("areas.0.credits.1.pair") == `["bo"]`
    expect map.json_at("faults.0.trace") == "[[0,0],[100,23]]"
    expect map.json_at("faults.1.trace") == "[[100,23],[200,50]]"
    expect map.int_at("disputes.size") == 1
    expect map.json_at("disputes.0.from") == "[100,70]"
      and map.json_at("disputes.0.to") == "[100,100]"
    expect map.text_at("disputes.0.note") == "Try acid."
    expect map.text_at("disputes.0.second.edge.runs.0.unit") == "chert"
    expect map.json_at("disputes.0.second.credit.pair") == `["bo"]`
  })
}

test "students see the map only after its release, and never an unpublished sheet" {
  with_server(() => {
    class = new_class()
    map = "{class.camp}/map"
    class.draw_beds("shale", "chert")
    _ = class.publish(class.west)
    expect class.ida.get(map).contains("shale")
    expect refusal(class.bo.get(map)) == "403 not_released"
    expect class.bo.put("{class.camp}/release", `{"is_released":true}`).status() == 403

    class.release()
    expect class.bo.get(map).contains("shale") and not class.ann.get(map).contains("chert")
    expect class.ann.get("{class.east}/draft").status() == 403
  })
}

test "the picture has the map's credits and disputes, and escapes what people wrote" {
  with_server(() => {
    class = new_class()
    path = "{class.camp}/map.svg"
    expect class.ida.get(path).contains("No sheet is published yet.")
    class.draw_beds("shale 70 lime", "shale 70 <script>")
    _ = class.dispute(0, "Try acid.")
    class.publish_both()
    expect refusal(class.bo.get(path)) == "403 not_released"

    svg = class.ida.get(path).body
    expect svg.contains("West: mapped by ann and al") and svg.contains("Dispute 1: Try acid.")
    expect svg.contains("M500,185L500,50")
    expect not svg.contains("<script>")
  })
}

test "a sheet that straddles two others has to meet both" {
  with_server(() => {
    class = new_class()
    north = assign_sheet(class.ida, class.camp, new_sheet("North", square_at(50, 100), ["bo"]))
    _ = draw(class.ann, class.west, "a: 0,0 70,0 70,100 0,100; b: 70,0 100,0 100,100 70,100")
    _ = draw(class.bo, class.east, "{beds(100, "b")}; fault: 120,50 120,100")
    _ = draw(
      class.bo,
      north,
      "a: 50,100 75,100 50,200; b: 75,100 150,100 150,200 50,200; fault: 117,100 99,150",
    )
    class.publish_both()
    for sheet in [class.west, class.east] {
      expect refusal(class.publish(north)) == "409 unsettled_edge"
      expect class.between(north, sheet).adjust(0).json_at("differences") == "[]"
    }

    expect class.publish(north).status() == 204
    map = class.ida.get("{class.camp}/map")
    expect map.int_at("areas.size") == 2 and map.int_at("areas.1.credits.size") == 3
    expect map.json_at("faults.1.trace.0") == "[120,100]"
  })
}

test "a fault along the edge has to be on both sheets, wherever its points are" {
  with_server(() => {
    class = new_class()
    north = assign_sheet(class.ida, class.camp, new_sheet("North", square_at(50, 100), ["bo"]))
    _ = draw(class.ann, class.west, "{beds(0, "a")}; fault: 0,20 100,20 100,60 0,60")
    _ = draw(class.bo, class.east, "{beds(100, "a")}; fault: 100,20 200,20; fault: 100,60 200,60")
    expect class.publish(class.west).status() == 204
    expect class.publish(class.east).status() == 409
    expect class.ida.get(class.edge()).json_at("differences.0.span") == `{"from":20,"to":60}`
    expect class.ida.get(class.edge()).text_at("differences.0.kind") == "unmatched_fault"
    expect class.dispute(0).json_at("is_settled") == "true"

    _ = draw(class.bo, class.east, "{beds(100, "a")}; fault: 100,60 100,40 100,20")
    expect class.ida.get(class.edge()).json_at("differences") == "[]"
    expect class.publish(class.east).status() == 204

    // This fault runs from one edge onto the next.
    _ = draw(class.bo, north, "a: 50,100 150,100 150,200 50,200; fault: 50,100 150,100")
    expect class.between(north, class.west).get().json_at("differences.0.span")
      == `{"from":50,"to":100}`
  })
}

test "a fault that runs past both ends of an edge is a difference all along it" {
  with_server(() => {
    class = new_class()
    bounds = Rectangle { west: 30, south: 100, east: 70, north: 200 }
    north = assign_sheet(class.ida, class.camp, new_sheet("North", bounds, ["bo"]))
    _ = draw(class.ann, class.west, "{beds(0, "a")}; fault: 0,100 100,100")
    _ = draw(class.bo, north, "a: 30,100 70,100 70,200 30,200")
    expect class.publish(class.west).status() == 204
    expect class.publish(north).status() == 409
    expect class.bo.get(edge_path(north, class.west)).json_at("differences.0.span")
      == `{"from":30,"to":70}`
  })
}

test "a fault through the point where four sheets meet needs a dispute on each edge" {
  with_server(() => {
    class = new_class()
    class.draw_faults(["50,50 100,100"], [])
    northwest =
      class.add_drawn("Northwest", square_at(0, 100), "limestone: 0,100 100,100 100,200 0,200")
    northeast = class.add_drawn(
      "Northeast",
      square_at(100, 100),
      "limestone: 100,100 200,100 200,200 100,200; fault: 100,100 150,150",
    )
    sheets = [class.west, class.east, northwest, northeast]
    for (a, b) in adjoining_quarters {
      edge = class.between(sheets[a], sheets[b]).dispute(0)
      expect edge.int_at("differences.size") == 1
      expect edge.text_at("differences.0.kind") == "unmatched_fault"
      expect edge.json_at("differences.0.span") == `{"from":100,"to":100}`
    }

    for sheet in sheets { expect class.publish(sheet).status() == 204 }
    map = class.ida.get("{class.camp}/map")
    expect map.int_at("areas.size") == 1 and map.json_at("areas.0.area") == "40000"
    expect map.int_at("disputes.size") == 4
    for at in 0..4 {
      expect map.json_at("disputes.{at}.from") == "[100,100]"
      expect map.json_at("disputes.{at}.to") == "[100,100]"
    }
  })
}

test "the map credits a sheet's present pair, of up to three, and not whoever drew it" {
  with_server(() => {
    class = new_class()
    for name in ["cy", "di"] { _ = sign_up(name) }
    expect draw(class.ann, class.west, beds(0, "limestone")).status() == 200
    expect class.ida.put("{class.west}/pair", `{"pair":["ann","bo","cy","di"]}`).status() == 400
    expect class.ida.put("{class.west}/pair", `{"pair":["bo","cy","di"]}`).status() == 200
    expect class.publish(class.west).status() == 204
    map = class.ida.get("{class.camp}/map")
    expect map.json_at("sheets.0.pair") == `["bo","cy","di"]`
    expect map.int_at("areas.0.credits.size") == 1
    expect map.json_at("areas.0.credits.0.pair") == `["bo","cy","di"]`
  })
}
