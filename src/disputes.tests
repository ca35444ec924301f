import ./geometry/plane { Rectangle }
import ./neighbors { drawings_meet }
import ./sketches { AnyEdge, AnyLegend, edge_from, plain_seam, sketch, work_of, work_with_edge }

// A seam 300 m long, where only the west sheet has faults.
fn seam_with_faults(count: Int) -> Seam {
  faults = List.filled_by(count, i => "; fault: 0,0 1,{i}").join("")
  works = [(0, faults[..]), (1, "")].map(((west, extra)) => {
    drawing = sketch("a: {west},0 {west + 1},0 {west + 1},300 {west},300{extra}")
    work_of(Rectangle { west, south: 0, east: west + 1, north: 300 }, drawing)
  })

  plain_seam(works[0], works[1], 10)
}

test "an edge has at most 200 disputes, which can still be reworded" {
  var seam = seam_with_faults(201)
  ids = seam.differences().map(difference => seam.excerpt(difference.span).id())
  for id in ids[..200] { seam.mark_dispute(id, "Go and look.") }
  expect seam.mark_dispute(ids[200], "Go and look.") fails error.Error { status: 409, .. }
  seam.mark_dispute(ids[0], "Try acid.")
  expect seam.shown_disputes.size == 200 and seam.shown_disputes[0].note == "Try acid."
}

test "hidden disputes count toward the 200, since they may come back" {
  // Every other meter is "u0" on the west sheet and "u1" on the east, and one has a fault at 401.
  works = [0, 1].map(west => {
    bounds = Rectangle { west, south: 0, east: west + 1, north: 401 }
    strips = List.filled_by(401, y => {
      unit = if y % 2 == 0 { "u2" } else { "u{west}" }
      "{unit}: {west},{y} {west + 1},{y} {west + 1},{y + 1} {west},{y + 1}"
    })

    fault = if west == 0 { "; fault: 0,0 1,401" } else { "" }
    work_of(bounds, sketch(strips.join("; ") + fault))
  })

  var plain = plain_seam(works[0], works[1], 0)
  plain.mark_each(plain.differences()[..200])
  var seam = Seam(works[0], works[1], 0, Legend(AnyLegend { unit_of: [0, 0, 1] }.units()))
  seam.set_disputes(plain.saved_disputes)
  expect seam.shown_disputes.is_empty()
  expect seam.mark_each(seam.differences()) fails error.Error { status: 409, .. }
}

fn Seam.mark_each(edit self, differences: [Difference]) {
  for difference in differences {
    @mark_dispute(@excerpt(difference.span).id(), "Go and look.")
  }
}

fn positions_of(disputes: [Dispute]) -> List<Int> { disputes.map(it => Int(it.excerpt.span.from)) }

test "lapsed disputes give up their places in the 200, oldest first, and never cause a refusal" {
  var seam = seam_with_faults(203)
  seam.mark_each(seam.differences()[3..].reversed())

  // The faults at 201 and 202 are taken away, and so the two oldest disputes lapse.
  var fewer = seam_with_faults(201)
  fewer.set_disputes(seam.saved_disputes)
  fewer.mark_each(fewer.differences()[3..4])
  expect fewer.saved_disputes.size == 200 and positions_of(fewer.saved_disputes[..2]) == [202, 201]
  fewer.mark_each(fewer.differences()[2..3])
  seam.set_disputes(fewer.saved_disputes)
  expect positions_of(seam.shown_disputes) == List.filled_by(200, i => i + 2)

  fewer.mark_each(fewer.differences()[1..2])
  expect fewer.mark_each(fewer.differences()[..1]) fails error.Error { status: 409, .. }
}

// Each place where the edges differ, in half meters. An odd one is partway along a meter.
fn places_apart(first: Edge, second: Edge, legend: AnyLegend) -> List<Int> {
  List.filled_by(201, half => half).filter(half => {
    at = half / 2
    if half % 2 == 0 { return first.faults.has(at) != second.faults.has(at) }
    shown = [first, second].map(edge => {
      legend.shown((edge.runs.first_where(run => at < run.to) else panic("no run")).unit)
    })

    shown[0] != shown[1]
  })
}

fn covers(span: Span, half: Int) -> Bool { 2 * span.from <= half <= 2 * span.to }

// After each change of legend, the instructor may dispute one of the differences.
test "under any legends, the disputes shown are those that the sheets differ in" (
  a: AnyEdge,
  b: AnyEdge,
  steps: List<(AnyLegend, u8?)>,
) {
  (first, second) = (a.edge(), b.edge())
  (west, east) = (work_with_edge(0, first), work_with_edge(100, second))
  border = plain_seam(west, east, 3).border
  var saved = List<Dispute>(), marked = List<Span>()
  for (model, choice) in steps {
    (legend, apart) = (Legend(model.units()), places_apart(first, second, model))
    var seam = Seam(west, east, 3, legend)
    seam.set_disputes(saved)
    visible = marked.filter(span => apart.any(half => covers(span, half)))
    expect seam.shown_disputes.size == visible.size
      and spans_of(seam.shown_disputes).all(it => visible.has(it))

    is_settled = apart.all(half => marked.any(span => covers(span, half)))
    expect seam.is_settled() == is_settled
    expect drawings_meet(west.draft.adjusted, east.draft.adjusted, border, legend, saved)
      == is_settled

    differences = seam.differences()
    expect apart.all(half => differences.count(it => covers(it.span, half)) == 1)
    if choice is some(number) and not differences.is_empty() {
      span = differences[Int(number) % differences.size].span
      seam.mark_dispute(seam.excerpt(span).id(), "Go and look.")
      saved = seam.saved_disputes
      marked.retain(it => not (visible.has(it) and span.has(it.from) and span.has(it.to)))
      marked.push(span)
    }
  }
}

// What a pair may draw: a contact at one of a few places, and perhaps a fault at another.
type Choice = Int where 0 <= it <= 2
data Version { contact: Choice, fault: Choice? }
type Event = redraw(is_west: Bool, is_second: Bool) | mark(u8) | withdraw(u8)

fn Version.edge(self) -> Edge {
  faults: List<Coordinate> = if @fault is some(at) { [44 + 8 * at] } else { [] }
  edge_from("a {40 + 4 * @contact} b", faults)
}

// A dispute as the instructor remembers it, with both sheets' whole edges when it was marked.
data Marked { span: Span, edges: List<Edge>, note: Text }

fn Marked.stands(self, edges: [Edge]) -> Bool {
  [0, 1].all(at => edges[at].within(@span) == @edges[at].within(@span))
}

// Each pair goes back and forth between two drawings.
test "a dispute is shown whenever the sheets say what they said, until it's withdrawn or replaced" (
  versions: [[Version; 2]; 2],
  events: [Event; 16],
) {
  var edges = versions.map(pair => pair[0].edge()), saved = List<Dispute>()
  var marked = List<Marked>()
  for number, event in events {
    var seam = plain_seam(work_with_edge(0, edges[0]), work_with_edge(100, edges[1]), 5)
    seam.set_disputes(saved)
    expect seam.shown_disputes.map(it => Text(it.note))
      == marked.filter(it => it.stands(edges)).sorted_by(it => it.span.from).map(it => it.note)

    differences = seam.differences()
    match event {
      :redraw(is_west, is_second) => {
        sheet = if is_west { 0 } else { 1 }
        edges[sheet] = versions[sheet][if is_second { 1 } else { 0 }].edge()
        continue
      }
      :mark(choice) if not differences.is_empty() => {
        span = differences[Int(choice) % differences.size].span
        seam.mark_dispute(seam.excerpt(span).id(), "{number}")
        marked.retain(it => {
          covered = List.filled_by(it.span.to - it.span.from + 1, i => span.has(it.span.from + i))
          if it.stands(edges) { covered.has(false) } else { not covered.has(true) }
        })

        marked.push(Marked { span, edges, note: "{number}" })
      }
      :withdraw(choice) if not seam.shown_disputes.is_empty() => {
        dispute = seam.shown_disputes[Int(choice) % seam.shown_disputes.size]
        seam.withdraw_dispute(dispute.excerpt.id())
        marked.retain(it => it.note != dispute.note)
      }
      else => continue
    }

    saved = seam.saved_disputes
  }
}
