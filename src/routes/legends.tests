import tasks
import server/scenarios { kill, start }
import /src/camp { Name }
import /src/legend { Unit }
import /src/scenes {
  draft_body, draw, id_in, legend_body, new_class, refusal, sign_up, with_server,
}
import /src/sketches { beds, poleta }

with scenarios

test "the instructor replaces the legend, and the class reads it at any time" {
  with_server(() => {
    (class, eve) = (new_class(), sign_up("eve"))
    path = "{class.camp}/legend"
    expect class.bo.get(path).body == `{"units":[]}`
    saved = class.set_legend(poleta())
    expect saved.status() == 200 and saved.body == legend_body(poleta())
    expect refusal(class.bo.put(path, `{"units":[]}`)) == "403 not_instructor"
    expect eve.get(path).status() == 404 and eve.put(path, `{"units":[]}`).status() == 404

    kill()
    start([])
    expect class.bo.get(path).body == saved.body
    dike = `"symbol":"d","name":"Dike","color":"#A0b1C2"`
    expect class.ida.put(path, "\{\"units\":[\{{dike}}]}").body
      == "\{\"units\":[\{{dike},\"aliases\":[]}]}"
    expect class.set_legend([]).body == `{"units":[]}`
    expect class.ida.get(path).body == `{"units":[]}`
  })
}

test "no word stands for two units, but a unit may repeat its own" {
  with_server(() => {
    class = new_class()
    expect class.set_legend(poleta(cp: ["limestone", "lst", "Cp", "lst"])).status() == 200
    before = class.ida.get("{class.camp}/legend").body
    for word in ["shale", "Cc", "Campito Shale"] {
      expect refusal(class.set_legend(poleta(qal: [word]))) == "422 ambiguous_legend"
    }

    expect refusal(class.set_legend(poleta() + poleta()[..1])) == "422 ambiguous_legend"
    expect class.ida.get("{class.camp}/legend").body == before
    expect class.set_legend(poleta(qal: ["Shale"])).status() == 200
  })
}

test "a legend's colors, words and size are checked" {
  with_server(() => {
    class = new_class()
    (path, body) = ("{class.camp}/legend", legend_body(poleta()))
    for color in ["blue", "#ffc", "#ffffcg", "#ffffccc", "fffffff", "#ffffé", ""] {
      expect class.ida.put(path, body.replace("#ffffcc", color)).status() == 400
    }

    for word in ["Qal", "Alluvium", "lst"] {
      for wrong in ["", " a", "a".repeat(81)] {
        expect class.ida.put(path, body.replace(word, wrong)).status() == 400
      }
    }

    aliases = List.filled_by(20, i => Name("alias {i}"))
    units = List.filled_by(100, i => Unit { symbol: "s{i}", name: "n{i}", color: "#000000" })
    expect class.set_legend(units).status() == 200
    expect class.set_legend(units + poleta()[..1]).status() == 400
    expect class.set_legend(poleta(qal: aliases)).status() == 200
    expect class.ida.put(path, legend_body(poleta(qal: aliases)).replace("alias 0", `a","b`))
        .status()
      == 400
    expect class.ida.put(path, `{}`).status() == 400
  })
}

test "a draft keeps its words and its revision, and lists those that stand for no unit" {
  with_server(() => {
    class = new_class()
    path = "{class.west}/draft"
    saved = draw(class.ann, class.west, beds(0, "tuff 20 shale 40 Shale 60 tuff 70 Cp 80 Alluvium"))
    expect saved.json_at("unlisted") == "[]"
    _ = class.set_legend(poleta())
    expect class.ann.get(path).body
      == saved.body.replace(`"unlisted":[]`, `"unlisted":["Shale","tuff"]`)
    expect class.bo.get("{class.east}/draft").json_at("unlisted") == "[]"
    _ = class.set_legend([])
    expect class.ann.get(path).body == saved.body
  })
}

test "an unlisted word stops publishing, after gaps and before edges" {
  with_server(() => {
    class = new_class()
    _ = class.set_legend(poleta())
    _ = draw(class.ann, class.west, beds(0, "lst"))
    expect class.publish(class.west).status() == 204
    dike = "150,10 160,10 160,20 150,20"
    _ = draw(class.bo, class.east, "Dike: {dike}")
    expect refusal(class.publish(class.east)) == "409 incomplete_sheet"

    saved = draw(class.bo, class.east, "{beds(100, "Sh")} / {dike}; Dike: {dike}")
    expect saved.json_at("unlisted") == `["Dike"]`
    expect class.ann.get(class.edge()).int_at("differences.size") == 1
    expect refusal(class.publish(class.east)) == "409 unlisted_unit"
    _ = class.set_legend(poleta(qal: ["Dike"]))
    expect refusal(class.publish(class.east)) == "409 unsettled_edge"
  })
}

test "a legend has to list each published sheet's words, and the refusal names the sheet" {
  with_server(() => {
    class = new_class()
    class.draw_beds("gold", "lst")
    expect class.publish(class.east).status() == 204
    refused = class.set_legend(poleta(cp: ["limestone"]))
    expect refusal(refused) == "409 unlisted_unit"
    expect refused.text_at("message")
      == "East ({id_in(class.east)}) has a word that stands for no unit: lst"
    expect class.ida.get("{class.camp}/legend").body == `{"units":[]}`
    expect class.set_legend(poleta()).status() == 200
  })
}

test "of a sheet and a legend that lacks its word, sent at once, only one gets through" {
  with_server(() => {
    class = new_class()
    class.draw_beds("gold", "lst")
    statuses = simulate(only: [], () => tasks.map_index(2, i => {
      if i == 0 { return class.set_legend(poleta()).status() }
      class.ida.post("{class.west}/publish", `{"revision":1}`).status()
    }))

    expect statuses == [200, 409] or statuses == [409, 204]
  })
}
