import server/scenarios { kill, start }
import /src/camp { Name }
import /src/legend { Unit }
import /src/scenes { legend_body, new_class, refusal, sign_up, with_server }
import /src/sketches { poleta }

with scenarios

test "the instructor replaces the legend, and the class reads it at any time" {
  with_server(() => {
    (class, eve) = (new_class(), sign_up("eve"))
    path = "{class.camp}/legend"
    expect class.bo.get(path).body == `{"units":[]}`
    saved = class.set_legend(poleta())
    expect saved.status() == 200 and saved.body == legend_body(poleta())
    expect refusal(class.bo.put(path, `{"units":[]}`)) == "403 not_instructor"
    expect eve.get(path).status() == 404 and eve.put(path, `{"units":[]}`).status() == 404

    kill()
    start([])
    expect class.bo.get(path).body == saved.body
    dike = `"symbol":"d","name":"Dike","color":"#A0b1C2"`
    expect class.ida.put(path, "\{\"units\":[\{{dike}}]}").body
      == "\{\"units\":[\{{dike},\"aliases\":[]}]}"
    expect class.set_legend([]).body == `{"units":[]}`
    expect class.ida.get(path).body == `{"units":[]}`
  })
}

test "no word stands for two units, but a unit may repeat its own" {
  with_server(() => {
    class = new_class()
    expect class.set_legend(poleta(cp: ["limestone", "lst", "Cp", "lst"])).status() == 200
    before = class.ida.get("{class.camp}/legend").body
    for word in ["shale", "Cc", "Campito Shale"] {
      expect refusal(class.set_legend(poleta(qal: [word]))) == "422 ambiguous_legend"
    }

    expect refusal(class.set_legend(poleta() + poleta()[..1])) == "422 ambiguous_legend"
    expect class.ida.get("{class.camp}/legend").body == before
    expect class.set_legend(poleta(qal: ["Shale"])).status() == 200
  })
}

test "a legend's colors, words and size are checked" {
  with_server(() => {
    class = new_class()
    (path, body) = ("{class.camp}/legend", legend_body(poleta()))
    for color in ["blue", "#ffc", "#ffffcg", "#ffffccc", "fffffff", "#ffffé", ""] {
      expect class.ida.put(path, body.replace("#ffffcc", color)).status() == 400
    }

    for word in ["Qal", "Alluvium", "lst"] {
      for wrong in ["", " a", "a".repeat(81)] {
        expect class.ida.put(path, body.replace(word, wrong)).status() == 400
      }
    }

    aliases = List.filled_by(20, i => Name("alias {i}"))
    units = List.filled_by(100, i => Unit { symbol: "s{i}", name: "n{i}", color: "#000000" })
    expect class.set_legend(units).status() == 200
    expect class.set_legend(units + poleta()[..1]).status() == 400
    expect class.set_legend(poleta(qal: aliases)).status() == 200
    expect class.ida.put(path, legend_body(poleta(qal: aliases)).replace("alias 0", `a","b`))
        .status()
      == 400
    expect class.ida.put(path, `{}`).status() == 400
  })
}
