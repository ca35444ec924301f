import tasks
import server/scenarios { Reply, kill, start }
import /src/camp { Name }
import /src/class_map { ClassMap }
import /src/legend { Aliases, Unit }
import /src/scenes {
  Class, adjustment_body, draw, id_in, legend_body, new_class, refusal, sign_up, with_server,
}
import /src/sketches { beds, edge_from, poleta, sloping_east, sloping_west }

with scenarios

test "the instructor replaces the legend, and the class reads it at any time" {
  with_server(() => {
    (class, eve) = (new_class(), sign_up("eve"))
    path = "{class.camp}/legend"
    expect class.bo.get(path).body == `{"units":[]}`
    saved = class.set_legend(poleta())
    expect saved.status() == 200 and saved.body == legend_body(poleta())
    expect refusal(class.bo.put(path, `{"units":[]}`)) == "403 not_instructor"
    expect eve.get(path).status() == 404 and eve.put(path, `{"units":[]}`).status() == 404

    kill()
    start([])
    expect class.bo.get(path).body == saved.body
    dike = `"symbol":"d","name":"Dike","color":"#A0b1C2"`
    expect class.ida.put(path, "\{\"units\":[\{{dike}}]}").body
      == "\{\"units\":[\{{dike},\"aliases\":[]}]}"
    expect class.set_legend([]).body == `{"units":[]}`
    expect class.ida.get(path).body == `{"units":[]}`
  })
}

test "no word stands for two units, but a unit may repeat its own" {
  with_server(() => {
    class = new_class()
    expect class.set_legend(poleta(cp: ["limestone", "lst", "Cp", "lst"])).status() == 200
    before = class.ida.get("{class.camp}/legend").body
    for word in ["shale", "Cc", "Campito Shale"] {
      expect refusal(class.set_legend(poleta(qal: [word]))) == "422 ambiguous_legend"
    }

    expect refusal(class.set_legend(poleta() + poleta()[..1])) == "422 ambiguous_legend"
    expect class.ida.get("{class.camp}/legend").body == before
    expect class.set_legend(poleta(qal: ["Shale"])).status() == 200
  })
}

test "a legend's colors, words and size are checked" {
  with_server(() => {
    class = new_class()
    (path, body) = ("{class.camp}/legend", legend_body(poleta()))
    for color in ["blue", "#ffc", "#ffffcg", "#ffffccc", "fffffff", "#ffffé", ""] {
      expect class.ida.put(path, body.replace("#ffffcc", color)).status() == 400
    }

    for word in ["Qal", "Alluvium", "lst"] {
      for wrong in ["", " a", "a".repeat(81)] {
        expect class.ida.put(path, body.replace(word, wrong)).status() == 400
      }
    }

    aliases = List.filled_by(20, i => Name("alias {i}"))
    units = List.filled_by(100, i => Unit { symbol: "s{i}", name: "n{i}", color: "#000000" })
    expect class.set_legend(units).status() == 200
    expect class.set_legend(units + poleta()[..1]).status() == 400
    expect class.set_legend(poleta(qal: aliases)).status() == 200
    expect class.ida.put(path, legend_body(poleta(qal: aliases)).replace("alias 0", `a","b`))
        .status()
      == 400
    expect class.ida.put(path, `{}`).status() == 400
  })
}

test "a draft keeps its words and its revision, and lists those that stand for no unit" {
  with_server(() => {
    class = new_class()
    path = "{class.west}/draft"
    saved = draw(class.ann, class.west, beds(0, "tuff 20 shale 40 Shale 60 tuff 70 Cp 80 Alluvium"))
    expect saved.json_at("unlisted") == "[]"
    _ = class.set_legend(poleta())
    expect class.ann.get(path).body
      == saved.body.replace(`"unlisted":[]`, `"unlisted":["Shale","tuff"]`)
    expect class.bo.get("{class.east}/draft").json_at("unlisted") == "[]"
    _ = class.set_legend([])
    expect class.ann.get(path).body == saved.body
  })
}

test "an unlisted word stops publishing, after gaps and before edges" {
  with_server(() => {
    class = new_class()
    _ = class.set_legend(poleta())
    _ = draw(class.ann, class.west, beds(0, "lst"))
    expect class.publish(class.west).status() == 204
    dike = "150,10 160,10 160,20 150,20"
    _ = draw(class.bo, class.east, "Dike: {dike}")
    expect refusal(class.publish(class.east)) == "409 incomplete_sheet"

    saved = draw(class.bo, class.east, "{beds(100, "Sh")} / {dike}; Dike: {dike}")
    expect saved.json_at("unlisted") == `["Dike"]`
    expect class.ann.get(class.edge()).int_at("differences.size") == 1
    expect refusal(class.publish(class.east)) == "409 unlisted_unit"
    _ = class.set_legend(poleta(qal: ["Dike"]))
    expect refusal(class.publish(class.east)) == "409 unsettled_edge"
  })
}

test "a legend has to list each published sheet's words, and the refusal names the sheet" {
  with_server(() => {
    class = new_class()
    class.draw_beds("gold", "lst")
    expect class.publish(class.east).status() == 204
    refused = class.set_legend(poleta(cp: ["limestone"]))
    expect refusal(refused) == "409 unlisted_unit"
    expect refused.text_at("message")
      == "East ({id_in(class.east)}) has a word that stands for no unit: lst"
    expect class.ida.get("{class.camp}/legend").body == `{"units":[]}`
    expect class.set_legend(poleta()).status() == 200
  })
}

test "of a sheet and a legend that lacks its word, sent at once, only one gets through" {
  with_server(() => {
    class = new_class()
    class.draw_beds("gold", "lst")
    statuses = simulate(only: [], () => tasks.map_index(2, i => {
      if i == 0 { return class.set_legend(poleta()).status() }
      class.ida.post("{class.west}/publish", `{"revision":1}`).status()
    }))

    expect statuses == [200, 409] or statuses == [409, 204]
  })
}

// The pairs have their own words for the same two units, and their contact is 6 m out.
fn class_with_two_vocabularies() -> Class {
  class = new_class()
  class.draw_both(sloping_west("shale", "limestone"), sloping_east("Sh", "lst"))
  class
}

// `units` is as for `edge_from`.
fn edge_json(units: Str) -> Text {
  runs = edge_from(units).runs.map(
    run => json.object().put("from", run.from).put("to", run.to).put("unit", run.unit).finish()
  )
  `{"runs":[` + runs.join(",") + `],"faults":[],"faults_along":[]}`
}

test "a legend turns a different identification into a slight displacement" {
  with_server(() => {
    class = class_with_two_vocabularies()
    before = class.ann.get(class.edge())
    expect before.int_at("differences.size") == 1
    expect before.text_at("differences.0.kind") == "different_identification"
    expect before.json_at("differences.0.span") == `{"from":0,"to":100}`

    _ = class.set_legend(poleta())
    after = class.ann.get(class.edge())
    expect after.json_at("first") == edge_json("Cc 40 Cp")
    expect after.json_at("second") == edge_json("Cc 46 Cp")
    expect after.int_at("differences.size") == 1
    expect after.text_at("differences.0.kind") == "slightly_displaced"
    expect after.json_at("differences.0.span") == `{"from":40,"to":46}`
    expect after.text_at("differences.0.first.runs.0.unit") == "Cp"
    draft = class.ann.get("{class.west}/draft")
    expect draft.text_at("drawing.outlines.0.unit") == "shale"
    expect draft.int_at("revision") == 1 and draft.json_at("unlisted") == "[]"

    stale = adjustment_body(before.text_at("differences.0.id"))
    expect refusal(class.ida.post("{class.edge()}/adjustments", stale)) == "409 stale_difference"
    expect class.adjust(0).json_at("first") == edge_json("Cc 43 Cp")
    _ = class.set_legend([])
    expect class.ann.get(class.edge()).json_at("second") == edge_json("Sh 43 lst")
  })
}

test "an edge has no contact between words for one unit, and gives an unlisted word as written" {
  with_server(() => {
    class = new_class()
    _ = class.set_legend(poleta())
    class.draw_beds("limestone 50 Cp 70 tuff", "lst 74 tuff")
    expect class.ann.get(class.edge()).json_at("first") == edge_json("Cp 70 tuff")
    expect class.adjust(0).json_at("differences") == "[]"
  })
}

test "a legend that would spoil the map is refused, and changes nothing" {
  with_server(() => {
    class = class_with_two_vocabularies()
    _ = class.set_legend(poleta())
    _ = class.adjust(0)
    class.publish_both()
    class.release()
    map = class.bo.get("{class.camp}/map").body

    expect refusal(class.set_legend(poleta(cp: ["limestone"]))) == "409 unlisted_unit"
    expect refusal(class.set_legend(poleta(qal: ["lst"], cp: ["limestone"])))
      == "409 unsettled_edge"
    refused = class.set_legend([])
    expect refusal(refused) == "409 unsettled_edge"
    expect refused.text_at("message")
      == "West ({id_in(class.west)}) and East ({id_in(class.east)}) would differ with no dispute"
    expect class.bo.get("{class.camp}/legend").body == legend_body(poleta())
    expect class.bo.get("{class.camp}/map").body == map
  })
}

test "of a sheet and a legend that parts it from its neighbor, sent at once, one gets through" {
  with_server(() => {
    class = new_class()
    class.draw_beds("limestone", "lst")
    _ = class.set_legend(poleta())
    _ = class.publish(class.west)
    statuses = simulate(only: [], () => tasks.map_index(2, i => {
      if i == 0 { return class.set_legend([]).status() }
      class.ida.post("{class.east}/publish", `{"revision":1}`).status()
    }))

    expect statuses == [200, 409] or statuses == [409, 204]
  })
}

fn areas_of(map: Reply) -> Text {
  json.decode<ClassMap>(map.body).areas.map(area => "{area.unit} {area.area}").join(", ")
}

test "the map merges areas by unit, lists its units in order, and follows the legend at once" {
  with_server(() => {
    class = class_with_two_vocabularies()
    path = "{class.camp}/map"
    _ = class.set_legend(poleta())
    expect class.ida.get(path).json_at("legend") == "[]"
    _ = class.adjust(0)
    class.publish_both()
    class.release()
    map = class.bo.get(path)
    expect areas_of(map) == "Cc 8800, Cp 11200"
    for at in 0..2 {
      expect map.json_at("areas.{at}.credits.0.pair") == `["ann","al"]`
      expect map.json_at("areas.{at}.credits.1.pair") == `["bo"]`
    }

    expect map.int_at("legend.size") == 2
    expect map.json_at("legend.0") == `{"symbol":"Cp","name":"Poleta Limestone","color":"#88bbee"}`
    expect map.json_at("legend.1") == `{"symbol":"Cc","name":"Campito Shale","color":"#99aa77"}`

    svg = class.bo.get("{path}.svg").body.replace("\"", "'")
    expect svg.contains("fill='#99aa77' stroke='#555' stroke-width='0.7'><title>Cc</title>")
    expect svg.contains("fill='#88bbee' stroke='#555' stroke-width='0.7'><title>Cp</title>")
    expect svg.count("'middle'>Cc<") == 1 and svg.count("'middle'>Cp<") == 1
    [_, younger, older] = svg.split_text("height='15'") else panic("the key hasn't two entries")
    expect younger.contains("#88bbee") and younger.contains(">Cp – Poleta Limestone<")
    expect older.contains("#99aa77") and older.contains(">Cc – Campito Shale<")

    var renamed = poleta()
    renamed[1].symbol = "Cpl"
    expect class.set_legend(renamed).status() == 200
    expect class.bo.get(path).body == map.body.replace(`"Cp"`, `"Cpl"`)
    kill()
    start([])
    expect class.bo.get(path).body == map.body.replace(`"Cp"`, `"Cpl"`)
  })
}

test "a unit's symbol, name and alias make one run and one area" {
  with_server(() => {
    class = new_class()
    _ = class.set_legend(poleta())
    _ = draw(
      class.ann,
      class.west,
      "limestone: 0,0 100,0 100,50 0,50; Poleta Limestone: 0,50 100,50 100,100 0,100",
    )
    _ = draw(class.bo, class.east, beds(100, "Cp"))
    edge = class.ann.get(class.edge())
    expect edge.json_at("first") == edge_json("Cp") and edge.json_at("second") == edge_json("Cp")
    expect edge.json_at("differences") == "[]"
    class.publish_both()
    expect areas_of(class.ida.get("{class.camp}/map")) == "Cp 20000"
  })
}

const marble_is_limestone: Aliases = ["limestone", "lst", "marble"]

test "a dispute is hidden while the legend settles it, and then comes back with its note" {
  with_server(() => {
    class = new_class()
    map = "{class.camp}/map"
    class.draw_beds("limestone", "marble")
    marked = class.dispute(0, "Try acid.")
    class.publish_both()

    expect class.set_legend(poleta(qal: ["marble"])).status() == 200
    parted = class.ida.get(map)
    expect parted.int_at("disputes.size") == 1 and parted.text_at("disputes.0.note") == "Try acid."
    expect parted.json_at("disputes.0.first.edge") == edge_json("Cp")
    expect parted.json_at("disputes.0.second.edge") == edge_json("Qal")

    expect class.set_legend(poleta(cp: marble_is_limestone)).status() == 200
    merged = class.ida.get(map)
    expect merged.json_at("disputes") == "[]" and areas_of(merged) == "Cp 20000"
    edge = class.ann.get(class.edge())
    expect edge.json_at("disputes") == "[]" and edge.json_at("is_settled") == "true"
    expect class.ida.delete("{class.edge()}/disputes/{marked.text_at("disputes.0.id")}").status()
      == 404

    kill()
    start([])
    expect class.set_legend(poleta(qal: ["marble"])).status() == 200
    expect class.ida.get(map).body == parted.body
    expect class.set_legend([]).status() == 200
    expect class.ann.get(class.edge()).body == marked.body
  })
}

test "a hidden dispute outlasts marking and withdrawing others, even around it" {
  with_server(() => {
    class = new_class()
    _ = draw(class.ann, class.west, "{beds(0, "a 42 limestone 44 b")}; fault: 0,40 100,40")
    _ = draw(class.bo, class.east, "{beds(100, "a 42 marble 44 b")}; fault: 100,46 200,46")
    _ = class.ida.put("{class.camp}/limit", `{"limit":1}`)
    marked = class.dispute(1, "Try acid.")
    expect marked.json_at("disputes.0.span") == `{"from":42,"to":44}`

    _ = class.ida.put("{class.camp}/limit", `{"limit":10}`)
    _ = class.set_legend(poleta(cp: marble_is_limestone))
    around = class.dispute(0)
    expect around.int_at("disputes.size") == 1
    expect around.json_at("disputes.0.span") == `{"from":40,"to":46}`
    expect class.withdraw(0).status() == 200
    expect class.set_legend([]).status() == 200
    expect class.ida.get(class.edge()).json_at("disputes") == marked.json_at("disputes")
  })
}

test "a dispute is shown whole while the sheets differ on any of it" {
  with_server(() => {
    class = new_class()
    (units, fault) = each(("marble 70 gravel", ""), ("marble", "; fault: 100,50 200,50"))
    _ = draw(class.ann, class.west, beds(0, "limestone"))
    _ = draw(class.bo, class.east, "{beds(100, units)}{fault}")
    marked = class.dispute(0).json_at("disputes")
    class.publish_both()
    expect class.set_legend(poleta(qal: ["gravel"], cp: marble_is_limestone)).status() == 200
    expect class.ida.get(class.edge()).json_at("disputes") == marked
  })
}

test "a dispute lapses if a pair changes its word, even to another for the same unit" {
  with_server(() => {
    class = new_class()
    _ = class.set_legend(poleta(qal: ["marble"]))
    class.draw_beds("limestone", "marble")
    _ = class.dispute(0)
    if each(false, true) { _ = class.set_legend(poleta(cp: marble_is_limestone)) }
    class.draw_beds("lst", "marble")
    _ = class.set_legend(poleta(qal: ["marble"]))
    expect class.ida.get(class.edge()).json_at("disputes") == "[]"
  })
}
