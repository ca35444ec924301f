import ./class_map { Credit, Reading }
import ./sketches { edge_from, square_at }

fn map_with(name: Str, note: Str) -> ClassMap {
  (bounds, pair) = (square_at(0, 0), List.filled(3, Text(name)))
  reading = Reading { credit: Credit { sheet: "1", pair }, edge: edge_from("a") }
  (from, to) = (bounds.corners()[1], bounds.corners()[2])
  ClassMap {
    name,
    sheets: [MapSheet { id: "1", name: "1", bounds, pair }],
    areas: [MapArea { unit: name, boundary: bounds.corners(), holes: [], area: 1.0, credits: [] }],
    faults: [],
    disputes: [MapDispute { from, to, note, first: reading, second: reading }],
    legend: [],
  }
}

fn number_in(attributes: Str, name: Str) -> F64? {
  rest = try attributes.cut_text(" {name}='").1
  rest.cut('\'').0.to_float()
}

// A Chinese character is as wide as its font size, and a W nearly so.
test "long names and notes are wholly on the page, whether or not they have spaces" {
  (letter, gap) = each(("岩", ""), ("W", ""), ("W", " "))
  word = "{letter.repeat(9)}{gap}"
  svg = draw(map_with(word.repeat(8), word.repeat(50))).xml().replace("\"", "'")
  var letters = 0
  for element in svg.split_text("<text")[1..] {
    (attributes, rest) = element.cut('>')
    text = (rest else panic("a tag isn't closed")).cut('<').0
    width = F64(text.char_count()) * (number_in(attributes, "font-size") else 13.0)
    expect number_in(attributes, "x") is some(x) and x + width <= 1000.0
    letters += text.count(letter)
  }

  // The title, the legend, three students and the note.
  expect letters == 9 * (5 * 8 + 50)
}
