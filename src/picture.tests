import ./class_map { Credit, MapUnit, Reading }
import ./drawing { Drawing }
import ./geometry/plane { Rectangle }
import ./geometry/shapes { crossings }
import ./legend { Legend }
import ./merging { merge_areas }
import ./sketches { AnyFan, beds, edge_from, fan_bounds, sketch, sloping_west, square_at }

fn map_with(name: Str, note: Str) -> ClassMap {
  (bounds, pair) = (square_at(0, 0), List.filled(3, Text(name)))
  reading = Reading { credit: Credit { sheet: "1", pair }, edge: edge_from("a") }
  (from, to) = (bounds.corners()[1], bounds.corners()[2])
  ClassMap {
    name,
    sheets: [MapSheet { id: "1", name: "1", bounds, pair }],
    areas: [MapArea { unit: name, boundary: bounds.corners(), holes: [], area: 1.0, credits: [] }],
    faults: [],
    disputes: [MapDispute { from, to, note, first: reading, second: reading }],
    legend: [],
  }
}

fn number_in(attributes: Str, name: Str) -> F64? {
  rest = try attributes.cut_text(" {name}='").1
  rest.cut('\'').0.to_float()
}

// A Chinese character is as wide as its font size, and a W nearly so.
test "long names and notes are wholly on the page, whether or not they have spaces" {
  (letter, gap) = each(("岩", ""), ("W", ""), ("W", " "))
  word = "{letter.repeat(9)}{gap}"
  svg = draw(map_with(word.repeat(8), word.repeat(50))).xml().replace("\"", "'")
  var letters = 0
  for element in svg.split_text("<text")[1..] {
    (attributes, rest) = element.cut('>')
    text = (rest else panic("a tag isn't closed")).cut('<').0
    width = F64(text.char_count()) * (number_in(attributes, "font-size") else 13.0)
    expect number_in(attributes, "x") is some(x) and x + width <= 1000.0
    letters += text.count(letter)
  }

  // The title, the legend, three students and the note.
  expect letters == 9 * (5 * 8 + 50)
}

// A map of one sheet, whose legend has each word as a symbol.
fn map_of(
  drawing: Drawing,
  bounds: Rectangle = square_at(0, 0),
  color: Str = "#88bbee",
) -> ClassMap {
  areas = merge_areas([drawing], Legend.empty()).map(it => MapArea {
    unit: it.unit,
    boundary: it.region.boundary,
    holes: it.region.holes,
    area: it.region.area,
    credits: [],
  })

  ClassMap {
    name: "Poleta",
    sheets: [MapSheet { id: "1", name: "West", bounds, pair: [] }],
    areas,
    faults: drawing.faults.map(trace => MapFault {
      trace,
      credit: Credit { sheet: "1", pair: [] },
    }),
    disputes: [],
    legend: Set.of(areas.map(it => it.unit)).map(symbol => MapUnit { symbol, name: "Rock", color }),
  }
}

// A symbol as it's printed. (x, y) is the middle of its baseline.
data Printed { text: Text, x: F64, y: F64, size: F64 }

fn printed_on(map: ClassMap) -> List<Printed> {
  draw(map).xml().replace("\"", "'").split_text("<text")[1..].filter_map(element => {
    (attributes, rest) = element.cut('>')
    if not attributes.contains("text-anchor") { return none }
    Printed {
      text: (try rest).cut('<').0,
      x: try number_in(attributes, "x"),
      y: try number_in(attributes, "y"),
      size: try number_in(attributes, "font-size"),
    }
  })
}

// Whether the area has the middle, the corners and the sides of the symbol, on a square sheet.
fn Printed.is_in(self, area: MapArea, bounds: Rectangle) -> Bool {
  meters = F64(bounds.east - bounds.west) / 900.0
  half_width = 0.49 * @size * F64(@text.char_count())
  [-half_width, 0.0, half_width].all(across => [-0.7, 0.0, 0.2].all(down => {
    x = F64(bounds.west) + (@x + across - 50.0) * meters
    y = F64(bounds.north) - (@y + down * @size - 50.0) * meters
    (crossings(area.boundary, x, y) + area.holes.sum(hole => crossings(hole, x, y))) % 2 == 1
  }))
}

// The symbols that are printed, each of which has to be in an area of its own.
fn checked_symbols(map: ClassMap) -> List<Text> {
  var labeled = Set<Int>()
  for it in printed_on(map) {
    at = map.areas.find_where(area => it.is_in(area, map.sheets[0].bounds))
      else panic("a symbol is astray")
    expect map.areas[at].unit == it.text and not labeled.has(at)
    labeled.add(at)
  }

  labeled.map(at => map.areas[at].unit).sorted()
}

test "a symbol is inside its area, even one that's a ring, a hook or a slanting band" {
  (hole, notch) = ("5,5 95,5 95,95 5,95", "100,95 5,95 5,5 100,5")
  text = each(
    sloping_west("Cc", "Cp"),
    "Cc: 0,0 100,0 100,100 0,100 / {hole}; Cp: {hole}",
    "Cc: 0,0 100,0 100,5 5,5 5,95 100,95 100,100 0,100; Cp: {notch}",
    "Cc: 0,0 5,0 100,95 100,100; Cp: 0,0 100,100 0,100",
  )
  expect checked_symbols(map_of(sketch(text))) == ["Cc", "Cp"]
}

test "a symbol shrinks in a thin area, and is left out of one that's too small" {
  (long, island) = ("d".repeat(80), "9,90 10,90 10,91 9,91")
  map = map_of(sketch("{beds(0, "a 50 b 51 c 54 {long}")} / {island}; Qal: {island}"))
  expect checked_symbols(map) == ["a", "b", "c", long]
  expect printed_on(map).map(it => it.size) == [13.0, 8.0, 13.0, 8.0]
}

test "each symbol is wholly in an area of its unit, and a large area has one" (fan: AnyFan) {
  bounds = fan_bounds(-1, 3)
  map = map_of(fan.drawing(bounds), bounds)
  symbols = checked_symbols(map)
  for unit in ["u0", "u1", "u2"] {
    expect symbols.count(it => it == unit)
      >= map.areas.count(it => it.unit == unit and it.area > 2000.0)
  }
}

test "a symbol keeps off faults and disputes if it can" {
  [beside] = printed_on(map_of(sketch("{beds(0, "a")}; fault: 50,0 50,100"))) else panic("not one")
  expect (beside.x - 500.0).abs() > 100.0

  hatched = List.filled_by(100, y => "; fault: 0,{y} 100,{y}").join("")
  expect checked_symbols(map_of(sketch("{beds(0, "a")}{hatched}"))) == ["a"]

  var disputed = map_of(sketch(beds(0, "a")))
  middle = Point { x: 50, y: 50 }
  disputed.disputes = [MapDispute { ..map_with("a", "a").disputes[0], from: middle, to: middle }]
  expect printed_on(disputed).map(it => (it.x - 500.0).abs() + (it.y - 500.0).abs() > 100.0)
    == [true]
}

test "a symbol is white on a dark color, escaped, and printed only if there's a legend" {
  var map = map_of(sketch(beds(0, "<b>")), color: "#20304A")
  expect draw(map).xml().replace("\"", "'").contains("fill='white' text-anchor='middle'>&lt;b&gt;<")
  map.legend = []
  expect printed_on(map).is_empty()
}
