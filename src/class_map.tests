// Takes generated sheets through the server, and judges the class map from its JSON alone.
import server/scenarios { TestClient }
import ./drawing { Drawing, Outline }
import ./geometry/plane { Segment, counterclockwise_sides }
import ./geometry/shapes { crossings }
import ./moves { apply }
import ./scenes {
  adjustment_body, assign_sheet, dispute_body, drawing_body, edge_path, id_in, legend_body,
  new_sheet, publish_latest, refusal, revision_of, sign_up, with_server,
}
import ./sketches { AnyFan, AnyLegend, Quarter, adjoining_quarters, quarter_bounds }

// The one area that has this place.
fn ClassMap.area_at(self, x: F64, y: F64) -> MapArea {
  found = @areas.filter(
    area => (crossings(area.boundary, x, y) + area.holes.sum(hole => crossings(hole, x, y))) % 2
      == 1
  )
  expect found.size == 1
  found[0]
}

fn ClassMap.has_fault(self, sheet: MapSheet, point: Point) -> Bool {
  @faults.any(fault => fault.credit.sheet == sheet.id and fault.trace.has(point))
}

// `second` is just east or just north of `first`.
fn ClassMap.expect_to_meet(self, first: MapSheet, second: MapSheet) {
  (east, north) = if first.bounds.east == second.bounds.west { (0, 1) } else { (1, 0) }
  for meter in 0..200 {
    from = Point { x: second.bounds.west + meter * east, y: second.bounds.south + meter * north }
    to = Point { x: from.x + east, y: from.y + north }
    units = [(first, -0.01), (second, 0.01)].map(((sheet, aside)) => {
      area = @area_at(F64(from.x + to.x) / 2.0 + aside, F64(from.y + to.y) / 2.0 + aside)
      expect area.credits.any(credit => credit.sheet == sheet.id)
      area.unit
    })

    expect units[0] == units[1] or @disputes.any(it => it.has(from) and it.has(to))
    expect @has_fault(first, from) == @has_fault(second, from) or @disputes.any(it => it.has(from))
  }
}

fn MapDispute.has(self, point: Point) -> Bool {
  @from.x <= point.x <= @to.x and @from.y <= point.y <= @to.y
}

// Ida teaches the camp, and draws its four sheets too.
data Survey { ida: TestClient, camp: Text, sheets: List<Text> }

fn Survey.expect_sound_map(self) {
  map = json.decode<ClassMap>(@ida.get("{@camp}/map").body)
  for (a, b) in adjoining_quarters {
    shown = [a, b].filter_map(at => map.sheets.find_where(it => it.id == id_in(@sheets[at])))
    if shown is [first, second] { map.expect_to_meet(map.sheets[first], map.sheets[second]) }
  }

  expect @ida.get("{@camp}/map.svg").body.count("<circle") == map.disputes.size
}

fn Survey.draw(self, at: Quarter, fan: AnyFan) {
  body = drawing_body(revision_of(@ida, @sheets[at]), fan.drawing(quarter_bounds(at)))
  expect @ida.put("{@sheets[at]}/draft", body).status() == 200
}

fn Survey.publish(self, sheet: Str) -> Bool {
  reply = publish_latest(@ida, sheet)
  expect reply.status() == 204 or refusal(reply) == "409 unsettled_edge"
  reply.status() == 204
}

// The path of the edge and the id, for each of the "differences" or the "disputes".
fn Survey.listed(self, field: Str) -> List<(Text, Text)> {
  adjoining_quarters.flat_map(((a, b)) => {
    edge = edge_path(@sheets[b], @sheets[a])
    reply = @ida.get(edge)
    List.filled_by(reply.int_at("{field}.size"), i => (edge, reply.text_at("{field}.{i}.id")))
  })
}

fn Survey.publish_all(self) {
  for (edge, id) in @listed("differences") {
    reply = @ida.post("{edge}/adjustments", adjustment_body(id))
    expect reply.status() == 200 or refusal(reply) is "409 not_adjustable" | "409 would_tangle"
  }

  for sheet in @sheets { _ = @publish(sheet) }
  @expect_sound_map()

  for (edge, id) in @listed("differences") {
    expect @ida.post("{edge}/disputes", dispute_body(id, "Go and look.")).status() == 200
  }

  for sheet in @sheets { expect @publish(sheet) }
  for (edge, id) in @listed("disputes") {
    reply = @ida.delete("{edge}/disputes/{id}")
    expect reply.status() == 200 or refusal(reply) == "409 unsettled_edge"
  }

  @expect_sound_map()
}

fn Survey.new(fans: [AnyFan; 4]) -> Survey {
  ida = sign_up("ida")
  camp = "/camps/{ida.post("/camps", `{"name":"Poleta","limit":10}`).text_at("id")}"
  sheets =
    List.filled_by(4, at => assign_sheet(ida, camp, new_sheet("{at}", quarter_bounds(at), ["ida"])))
  survey = Survey { ida, camp, sheets }
  for at, fan in fans { survey.draw(at, fan) }
  survey
}

test "any four sheets can be published, and differ on the map only in its disputes" (
  fans: [AnyFan; 4],
  redrawn: Quarter,
  new_fan: AnyFan,
) with scenarios {
  set_time_limit(5m)
  with_server(() => {
    survey = Survey(fans)
    survey.publish_all()

    expect survey.ida.post("{survey.sheets[redrawn]}/unpublish", "").status() == 204
    survey.draw(redrawn, new_fan)
    survey.publish_all()
  })
}

// Each outline's ground is shown as the unit that its word stands for.
fn Survey.expect_units(self, fans: [AnyFan; 4], legend: AnyLegend) {
  map = json.decode<ClassMap>(@ida.get("{@camp}/map").body)
  var symbols = Set<Text>()
  for at, fan in fans {
    saved = json.decode<Saved>(@ida.get("{@sheets[at]}/draft").body)
    expect saved.drawing == fan.drawing(quarter_bounds(at)) and saved.revision == 1
    adjusted = apply(saved.drawing, Map.of(saved.moves, it => (it.from, it.to)))
    for Outline { unit, boundary, .. } in adjusted.outlines {
      (x, y) = inner_place(boundary)
      expect map.area_at(x, y).unit == legend.shown(unit)
      symbols.add(legend.shown(unit))
    }
  }

  expect map.legend.map(unit => unit.symbol) == symbols.keys().sorted()
}

data Saved is Json { revision: Int, drawing: Drawing, moves: List<Segment> }

// A place inside the ring, found by stepping a little way off the middle of one of its sides.
fn inner_place(ring: [Point]) -> (F64, F64) {
  Segment { from, to } = counterclockwise_sides(ring)[0]
  (east, north) = (F64(to.x - from.x), F64(to.y - from.y))
  (F64(from.x) + 0.4567 * east - 1e-6 * north, F64(from.y) + 0.4567 * north + 1e-6 * east)
}

test "whatever legends are tried, the map has the pairs' units, and differs only in its disputes" (
  fans: [AnyFan; 4],
  first: AnyLegend,
  later: [AnyLegend; 3],
) with scenarios {
  set_time_limit(5m)
  with_server(() => {
    survey = Survey(fans)
    (path, map) = ("{survey.camp}/legend", "{survey.camp}/map")
    var start = first
    for edit unit in start.unit_of { unit = unit else 0 }  // It has to list every word.
    expect survey.ida.put(path, legend_body(start.units())).status() == 200
    survey.publish_all()
    survey.expect_units(fans, start)
    published = survey.ida.get(map).body

    for legend in later {
      before = survey.ida.get(map).body
      reply = survey.ida.put(path, legend_body(legend.units()))
      is_listed = [0, 1, 2, 3].all(
        at => fans[at].drawing(quarter_bounds(at)).outlines
          .all(it => legend.shown(it.unit) != it.unit)
      )
      if reply.status() == 200 {
        survey.expect_sound_map()
        survey.expect_units(fans, legend)
      } else {
        expect refusal(reply) == if is_listed { "409 unsettled_edge" } else { "409 unlisted_unit" }
        expect survey.ida.get(map).body == before
      }
    }

    expect survey.ida.put(path, legend_body(start.units())).status() == 200
    expect survey.ida.get(map).body == published
  })
}
