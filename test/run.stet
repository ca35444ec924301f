// Runs the built server, for what a simulation can't show: real sockets, files and limits.
import exec
import json { Json }
import settings
import unix
import web
import /src/camp { Name }
import /src/class_map { ClassMap }
import /src/drawing { Drawing, Outline }
import /src/geometry/plane { Point, Rectangle }
import /src/legend { Unit }

const sheet_count = 100
const sheet_size = 100_000

data Joined is Json { token: Text }
data Found is Json { id: Text }
data NewSheet is Json { name: Text, bounds: Rectangle, pair: List<Text> }
data NewDraft is Json { revision: Int, drawing: Drawing }
data UnitList is Json { units: List<Unit> }
data Compared is Json { differences: List<Found> }

// Starts the server, and waits until it says that it's ready.
fn start() -> exec.Child {
  program = settings.program("PROGRAM") else panic("PROGRAM isn't set")
  options = exec.Start { output: :pipe, error: :inherit, overrides: exec.any_environment() }
  :started(server) = exec.start(program, options) else panic("the server didn't start")
  if Exec.stream(server, :output)?.next() is none { panic("the server didn't start") }
  server
}

// A zigzag across the sheet, which reaches the east side 4 m further north than it leaves the west.
fn contact(bounds: Rectangle, legs: Int) -> List<Point> {
  var points: List<Point> = [Point { x: bounds.west, y: 50_000 }]
  for i in 1..legs {
    points.push(Point { x: bounds.west + 40 * i, y: i % 2 * 90_000 + i })
  }

  points + [Point { x: bounds.east, y: 50_004 }]
}

// 5,000 points in two outlines, which is the slowest kind of drawing to check.
fn long_outlines(bounds: Rectangle) -> Drawing {
  (line, corners) = (contact(bounds, 2497), bounds.corners())
  shale = Outline { unit: "shale", boundary: line + [corners[1], corners[0]] }
  sand = Outline { unit: "sand", boundary: line + [corners[2], corners[3]] }
  Drawing { outlines: [shale, sand] }
}

// 5,000 points in 1,250 outlines, which the map has to merge.
fn many_outlines(bounds: Rectangle) -> Drawing {
  line = contact(bounds, 625)
  var drawing = Drawing {}
  for i in 1..line.size {
    for (unit, y) in [("shale", bounds.south), ("sand", bounds.north)] {
      (from, to) = (line[i - 1], line[i])
      drawing.outlines.push(Outline {
        unit,
        boundary: [from, to, Point { x: to.x, y }, Point { x: from.x, y }],
      })
    }
  }

  drawing
}

// Six digits and 74 characters of four bytes each.
fn longest_name(number: Int) -> Name { "{number.zero_pad(6)}{"🪨".repeat(74)}" }

// As many units and aliases as a legend may have. The drawings' words come last.
fn largest_legend() -> UnitList {
  var units = List.filled_by(100, i => Unit {
    symbol: longest_name(100 * i),
    name: longest_name(100 * i + 1),
    color: "#88bbee",
    aliases: List.filled_by(20, j => longest_name(100 * i + j + 2)),
  })

  units[98].symbol = "sand"
  units[99].name = "shale"
  UnitList { units }
}

fn with_json(method: Str, body: Str) -> web.Request {
  web.Request { method, body: :bytes("application/json", body) }
}

// Publishes a row of as many sheets as a camp may have, adjusting each to meet the last.
fn publish_largest_camp(api: web.Client) -> Text {
  camp = api.post_json<Found>("/camps", `{"name":"Poleta","limit":10}`).id
  var previous: Text? = none
  for i in 0..sheet_count {
    bounds = Rectangle {
      west: i * sheet_size,
      south: 0,
      east: (i + 1) * sheet_size,
      north: sheet_size,
    }

    new_sheet = NewSheet { name: "Sheet {i}", bounds, pair: ["ann"] }
    sheet = api.post_json<Found>("/camps/{camp}/sheets", json.encode(new_sheet)).id
    drawing = if i < 3 { long_outlines(bounds) } else { many_outlines(bounds) }
    _ = api.request("/sheets/{sheet}/draft", with_json("PUT", json.encode(NewDraft {
      revision: 0,
      drawing,
    })))

    if previous is some(neighbor) {
      [difference] = api.get_json<Compared>("/sheets/{sheet}/edges/{neighbor}").differences
        else panic("there isn't one difference")
      accepted = json.object().put("difference", difference.id).finish()
      adjustments: Url = "/sheets/{sheet}/edges/{neighbor}/adjustments"
      _ = api.post_json<Compared>(adjustments, accepted)

      // The first few sheets have both kinds of drawing. The difference has to keep its id.
      if i < 5 {
        _ = api.request(adjustments, web.Request { method: "DELETE" })
        _ = api.post_json<Compared>(adjustments, accepted)
      }
    }

    _ = api.request("/sheets/{sheet}/publish", with_json("POST", `{"revision":1}`))
    previous = sheet
  }

  camp
}

fn main() {
  url = settings.url("URL") else panic("URL isn't set")
  var api = web.Client { site: web.site(url) }, server = start()
  token = api.post_json<Joined>("/join", `{"name":"ann","password":"a long password"}`).token
  api.auth = web.bearer_from_secret(copy token, url)
  camp = publish_largest_camp(api)

  // Some clients escape all that isn't ASCII, which makes the largest body.
  legend = json.encode(largest_legend()).replace("🪨", `\ud83e\udea8`)
  _ = api.request("/camps/{camp}/legend", with_json("PUT", legend))

  _ = exec.stop(server, :kill, 0s)
  server = start()
  map = api.get_json<ClassMap>("/camps/{camp}/map")
  if map.areas.map(area => area.credits.size) != [sheet_count, sheet_count] {
    panic("the map isn't two areas that cross every sheet")
  }

  if map.legend.map(unit => unit.symbol) != ["sand", longest_name(9_900)] {
    panic("the map's legend isn't its two units")
  }

  _ = api.request("/camps/{camp}/map.svg", web.Request {})

  // On Windows, :term is a kill.
  stopped = exec.stop(server, :term, 10s)
  if stopped is not :exited(0) and Process.system() is not :windows {
    panic("the server didn't stop cleanly")
  }
}
