// Draws a class map as an SVG picture with north at the top, and its key below.
import markup
import math { tau }
import unicode
import unicode/wrapping
import ./class_map { ClassMap, MapArea, MapDispute, MapFault, MapSheet }
import ./geometry/plane { Point }
import ./labels { Label, Place, Shape, place_labels }

const map_size = 900.0  // The longer side of the map, in pixels.
const margin = 50.0
const page_width = map_size + 2.0 * margin
const row_height = 22.0
const font_size = 13.0
const small_font_size = 8.0  // For a symbol in an area that's too small for the usual size.
const disc_radius = 10.0

pub fn draw(map: ClassMap) -> Html {
  frame = Frame.around(map.sheets) else return page(map.name, 2.0 * margin, [
    label(margin, margin + row_height, "No sheet is published yet."),
  ])

  key = key_of(map)
  var parts = map.areas.map(area => frame.area(area, key[area.unit].fill))
  for fault in map.faults { parts.push(frame.fault(fault)) }
  for sheet in map.sheets { parts.push(frame.sheet(sheet)) }
  for at, dispute in map.disputes { parts.push(frame.dispute(dispute, at + 1)) }
  if not map.legend.is_empty() { parts.append(frame.symbols(map, key)) }

  var y = margin + frame.height + 1.5 * row_height
  for _, KeyEntry { fill, text } in key {
    parts.push(
      "<rect x='{margin}' y='{y - 12.0}' width='24' height='15' fill='{fill}' stroke='#555'/>"
    )
    for line in wrapped(text, map_size - 32.0) {
      parts.push(label(margin + 32.0, y, line))
      y += row_height
    }
  }

  for line in captions(map).flat_map(caption => wrapped(caption, map_size)) {
    y += row_height
    parts.push(label(margin, y, line))
  }

  page(map.name, y + row_height, parts)
}

data KeyEntry { fill: Text, text: Text }

// From each area's unit to its entry, in the legend's order. With no legend, it's alphabetical.
fn key_of(map: ClassMap) -> Map<Text, KeyEntry> {
  if not map.legend.is_empty() {
    return Map.of(
      map.legend,
      it => (it.symbol, KeyEntry { fill: it.color, text: "{it.symbol} – {it.name}" }),
    )
  }

  var key = Map<Text, KeyEntry>()
  for at, unit in Set.of(map.areas.map(area => area.unit)).keys().sorted() {
    key[unit] = KeyEntry { fill: color(at), text: unit }
  }

  key
}

fn captions(map: ClassMap) -> List<Text> {
  var lines = map.sheets.map(sheet => "{sheet.name}: mapped by {sheet.pair.join(" and ")}")
  for at, dispute in map.disputes { lines.push("Dispute {at + 1}: {dispute.note}") }

  lines
}

// The reader's font isn't known, so each character is given room to be as wide as it's high.
fn wrapped(text: Str, width: F64) -> List<Text> {
  columns = (width / font_size).floor().to_int() else panic("the width isn't a number")
  pieces = text.words().list().flat_map(word => {
    unicode.graphemes(word).list().chunks(columns).map(piece => piece.join(""))
  })

  wrapping.at_spaces(pieces.join(" "), F64(columns), word => F64(unicode.grapheme_count(word)))
}

fn page(title: Str, height: F64, parts: List<Html>) -> Html {
  title_size = min(20.0, (map_size / F64(title.char_count())).floor())
  """
    <svg xmlns="http://www.w3.org/2000/svg" viewBox="0 0 {page_width} {height}" font-family="sans-serif" font-size="{font_size}">
    <rect width="{page_width}" height="{height}" fill="white"/>
    <text x="{margin}" y="32" font-size="{title_size}">{title}</text>
    {parts}
    </svg>
    """
}

fn label(x: F64, y: F64, text: Str) -> Html { "<text x='{x}' y='{y}'>{text}</text>" }

// Pale colors, each a golden angle of hue from the last, so that the first few are far apart.
fn color(index: Int) -> Text {
  hue = F64(index) * 0.382 + 0.1
  channels = [0.0, 1.0, 2.0].map(
    third => (200.0 + 52.0 * (tau * (hue - third / 3.0)).cos()).to_int_clamped(0, 255).hex(2)
  )
  "#{channels.join("")}"
}

// Where the ground goes on the page. `scale` is in pixels to the meter.
data Frame { west: Int, north: Int, scale: F64, height: F64 }

fn Frame.around(sheets: [MapSheet]) -> Frame? {
  corners = sheets.flat_map(sheet => sheet.bounds.corners())
  (xs, ys) = (corners.map(corner => corner.x), corners.map(corner => corner.y))
  (west, north) = (try xs.min(), try ys.max())
  (width, height) = ((try xs.max()) - west, north - (try ys.min()))
  scale = map_size / F64(max(width, height))
  Frame { west, north, scale, height: (F64(height) * scale).ceil() }
}

fn Frame.pixels(self, meters: Int) -> F64 {
  ((margin + F64(meters) * @scale) * 100.0).round() / 100.0
}

fn Frame.place(self, point: Point) -> Place {
  (@pixels(point.x - @west), @pixels(@north - point.y))
}

fn Frame.places(self, line: [Point]) -> List<Place> { line.map(point => @place(point)) }

fn Frame.path(self, line: [Point]) -> Text {
  "M{@places(line).map(((x, y)) => "{x},{y}").join("L")}"
}

fn Frame.area(self, area: MapArea, fill: Str) -> Html {
  var path = "{@path(area.boundary)}Z"
  for hole in area.holes { path.add("{@path(hole)}Z") }
  "<path d='{path}' fill='{fill}' stroke='#555' stroke-width='0.7'><title>{area.unit}</title></path>"
}

fn Frame.fault(self, fault: MapFault) -> Html {
  "<path d='{@path(fault.trace)}' fill='none' stroke='black' stroke-width='2.5'/>"
}

fn Frame.name_start(self, sheet: MapSheet) -> Place {
  (x, y) = @place(Point { x: sheet.bounds.west, y: sheet.bounds.north })
  (x + 6.0, y + 17.0)
}

fn Frame.sheet(self, sheet: MapSheet) -> Html {
  (x, y) = @name_start(sheet)
  """
    <path d="{@path(sheet.bounds.corners())}Z" fill="none" stroke="#777" stroke-width="0.4"/>
    {label(x, y, sheet.name)}
    """
}

fn Frame.disc_center(self, dispute: MapDispute) -> Place {
  (from, to) = (@place(dispute.from), @place(dispute.to))
  ((from.0 + to.0) / 2.0, (from.1 + to.1) / 2.0)
}

// The numbered disc keeps a dispute visible even if it's only a point.
fn Frame.dispute(self, dispute: MapDispute, number: Int) -> Html {
  (x, y) = @disc_center(dispute)
  """
    <path d="{@path([dispute.from, dispute.to])}" stroke="#d00" stroke-width="5"/>
    <circle cx="{x}" cy="{y}" r="{disc_radius}" fill="#d00"/>
    <text x="{x}" y="{y + 4.5}" fill="white" text-anchor="middle">{number}</text>
    """
}

// Each area's symbol, where there's room for it.
fn Frame.symbols(self, map: ClassMap, key: Map<Text, KeyEntry>) -> List<Html> {
  shapes = map.areas.map(area => Shape {
    rings: [@places(area.boundary)] + area.holes.map(hole => @places(hole)),
    characters: area.unit.char_count(),
  })

  var parts = List<Html>()
  for at, found in place_labels(shapes, @obstacles(map), page_width, [font_size, small_font_size]) {
    Label { center: (x, y), font_size: size } = found else continue
    symbol = map.areas[at].unit
    (baseline, ink) = (y + (0.3 * size).round(), ink_on(key[symbol].fill))
    parts.push(
      "<text x='{x}' y='{baseline}' font-size='{size}' fill='{ink}' text-anchor='middle'>{symbol}</text>"
    )
  }

  parts
}

// What a symbol shouldn't be printed over: faults, sheets' names and disputes' discs.
fn Frame.obstacles(self, map: ClassMap) -> List<List<Place>> {
  var lines = map.faults.map(fault => @places(fault.trace))
  for sheet in map.sheets {
    (x, y) = @name_start(sheet)
    end = min(x + F64(sheet.name.char_count()) * font_size, page_width)
    lines.push(crossed_box(x, y - font_size, end, y + 3.0))
  }

  for dispute in map.disputes {
    (x, y) = @disc_center(dispute)
    lines.push(crossed_box(x - disc_radius, y - disc_radius, x + disc_radius, y + disc_radius))
  }

  lines
}

// The diagonal keeps a label from fitting inside.
fn crossed_box(left: F64, top: F64, right: F64, bottom: F64) -> List<Place> {
  [(left, top), (right, top), (right, bottom), (left, bottom), (left, top), (right, bottom)]
}

// The color for text on this fill.
fn ink_on(fill: Str) -> Str {
  [red, green, blue] = fill.bytes[1..].chunks(2).filter_map(digits => digits.parse_digits(16))
    else panic("a color isn't six hex digits")
  if 3 * red + 6 * green + blue < 1_200 { "white" } else { "black" }
}
