// What one sheet says along a border. This is all that its neighbors are shown of it.
import ./drawing { Drawing, Outline }
import ./geometry/border { Border, Span, has_meter, merged }
import ./geometry/plane { Coordinate, Point }
import ./legend { Legend }

pub data Run { from: Coordinate, to: Coordinate, unit: Text }

// A meter is named by the position where it begins.
pub spec fn Run.has(self, meter: Int) -> Bool { @from <= meter < @to }

// Each list is in order. Each run begins where the last one ended, and has a different unit.
// `faults` has the positions where a fault has a point on the border, and `faults_along` has the
// stretches where one lies on it, which don't touch each other.
pub data Edge { runs: List<Run>, faults: List<Coordinate>, faults_along: List<Span> = [] }

spec fn runs_say(runs: [Run], unit: Str, meter: Int) -> Bool {
  any run in runs { run.has(meter) and run.unit == unit }
}

pub spec fn Edge.says(self, unit: Str, meter: Int) -> Bool { runs_say(@runs, unit, meter) }

pub fn Edge.has_contact_at(self, at: Coordinate) -> Bool { @runs[1..].any(run => run.from == at) }

// Whether the runs go from one end of the span to the other, each beginning where the last ended.
pub fn Edge.fills(self, span: Span) -> Bool {
  claim if result {
    every meter in span.from..span.to {
      any run in @runs { run.has(meter) }
    }
  }

  claim if result {
    every j in 0..@runs.size {
      every i in 0..j { @runs[i].to <= @runs[j].from }
    }
  }

  var reached = span.from
  for run in @runs {
    if run.from != reached or run.to <= run.from { return false }
    reached = run.to
  }

  reached == span.to
}

// Whether the side from `one` to `other` lies along this meter of the border.
spec fn lies_on(one: Point, other: Point, border: Border, meter: Int) -> Bool {
  border.position_of(one) is some(from)
    and border.position_of(other) is some(to)
    and min(from, to) <= meter < max(from, to)
}

spec fn sides_on(ring: [Point], border: Border, meter: Int) -> Int {
  range_list(0, ring.size).count(i => lies_on(ring[i], ring[(i + 1) % ring.size], border, meter))
}

// Whoever steps onto the sheet over this meter is inside the outline if they've crossed an odd
// number of its sides.
spec fn reaches(outline: Outline, border: Border, meter: Int) -> Bool {
  of_holes = outline.holes.sum(hole => sides_on(hole, border, meter))
  (sides_on(outline.boundary, border, meter) + of_holes) % 2 == 1
}

pub spec fn has_unit_at(drawing: Drawing, border: Border, unit: Str, meter: Int) -> Bool {
  any outline in drawing.outlines { outline.unit == unit and reaches(outline, border, meter) }
}

pub spec fn has_fault_at(drawing: Drawing, border: Border, at: Coordinate) -> Bool {
  any fault in drawing.faults { fault.has(border.point(at)) }
}

spec fn runs_on(fault: [Point], border: Border, meter: Int) -> Bool {
  any i in 1..fault.size { lies_on(fault[i - 1], fault[i], border, meter) }
}

pub spec fn has_fault_along(drawing: Drawing, border: Border, meter: Int) -> Bool {
  any fault in drawing.faults { runs_on(fault, border, meter) }
}

// Whether a fault has a point at this position, or runs through it.
pub spec fn is_faulted_at(drawing: Drawing, border: Border, at: Coordinate) -> Bool {
  has_fault_at(drawing, border, at)
    or has_fault_along(drawing, border, at - 1)
    or has_fault_along(drawing, border, at)
}

// If the drawing is complete, the edge fills the border's span.
pub fn edge_of(drawing: Drawing, border: Border) -> Edge {
  // Each meter of the border has the unit that's drawn there, and no other.
  claim every meter in border.span.from..border.span.to {
    every unit: Text {
      result.says(unit, meter) == has_unit_at(drawing, border, unit, meter)
    }
  }

  // It has each fault that reaches the border, and no other.
  claim every at: Coordinate {
    result.faults.has(at) == (border.span.has(at) and has_fault_at(drawing, border, at))
  }

  claim every meter: Int {
    has_meter(result.faults_along, meter)
      == (border.span.from <= meter < border.span.to and has_fault_along(drawing, border, meter))
  }

  whole_side = Edge {
    runs: runs_along(drawing, border),
    faults: fault_points(drawing, border),
    faults_along: fault_stretches(drawing, border),
  }

  whole_side.within(border.span)
}

fn runs_along(drawing: Drawing, border: Border) -> List<Run> {
  claim every meter: Coordinate {
    every unit: Text {
      runs_say(result, unit, meter) == has_unit_at(drawing, border, unit, meter)
    }
  }

  var parts = List<Run>()
  for at, outline in drawing.outlines {
    invariant every meter: Coordinate {
      every unit: Text {
        runs_say(parts, unit, meter) == any i in 0..at {
          drawing.outlines[i].unit == unit and reaches(drawing.outlines[i], border, meter)
        }
      }
    }

    parts.extend(runs_of(outline, border))
  }

  parts.sort_by(part => part.from)
  merged_runs(parts)
}

fn runs_of(outline: Outline, border: Border) -> List<Run> {
  claim every run in result { run.unit == outline.unit }
  claim every meter: Coordinate {
    (any run in result { run.has(meter) }) == reaches(outline, border, meter)
  }

  var ends = ends_of_sides(outline.boundary, border)
  for at, hole in outline.holes {
    invariant ends.size % 2 == 0
    invariant every meter: Coordinate {
      ends_up_to(ends, meter) % 2
        == (
          sides_on(outline.boundary, border, meter)
            + outline.holes[..at].sum(it => sides_on(it, border, meter))
        ) % 2
    }

    ends.extend(ends_of_sides(hole, border))
  }

  spec unsorted = ends
  ends.sort()
  prove every meter: Coordinate { ends_up_to(ends, meter) == ends_up_to(unsorted, meter) }
  paired(ends, outline.unit)
}

// An outline may double back along the border, so a run goes from each odd end to the next, and
// needn't be one side. It may be empty.
fn paired(ends: [Coordinate], unit: Str) -> List<Run> {
  proved require ends.is_sorted() and ends.size % 2 == 0
  claim every run in result { run.unit == unit }
  claim every meter: Coordinate {
    (any run in result { run.has(meter) }) == (ends_up_to(ends, meter) % 2 == 1)
  }

  var runs = List<Run>()
  for i in 0..ends.size / 2 {
    invariant every meter: Coordinate {
      (any run in runs { run.has(meter) })
        == (ends_up_to(ends, meter) % 2 == 1 and ends_up_to(ends, meter) < 2 * i)
    }

    (from, to) = (ends[2 * i], ends[2 * i + 1])
    prove every meter: Coordinate {
      (from <= meter < to) == (ends_up_to(ends, meter) == 2 * i + 1)
    } by {
      sorted_ends(ends, meter)
    }

    runs.push(Run { from, to, unit })
  }

  runs
}

// A side lies on a meter if just one of its ends is counted, so this is odd where the sides are.
spec fn ends_up_to(ends: [Coordinate], meter: Int) -> Int { ends.count(end => end <= meter) }

proof fn sorted_ends(ends: [Coordinate], meter: Int) {
  require ends.is_sorted()
  claim every i in 0..ends.size { (ends[i] <= meter) == (i < ends_up_to(ends, meter)) }

  if ends.size > 0 { sorted_ends(ends[..ends.size - 1], meter) }
}

// Both ends of each side that's in line with the border.
fn ends_of_sides(ring: [Point], border: Border) -> List<Coordinate> {
  claim result.size % 2 == 0
  claim every meter: Coordinate {
    ends_up_to(result, meter) % 2 == sides_on(ring, border, meter) % 2
  }

  var ends = List<Coordinate>()
  for at, point in ring {
    invariant every meter: Coordinate {
      ends_up_to(ends, meter) % 2
        == range_list(0, at).count(i => lies_on(ring[i], ring[(i + 1) % ring.size], border, meter))
          % 2
    }

    from = border.position_of(point) else continue
    to = border.position_of(ring[(at + 1) % ring.size]) else continue
    ends.extend([from, to])
  }

  ends
}

// Makes one run of those that follow each other with the same unit, and drops empty ones.
fn merged_runs(parts: [Run]) -> List<Run> {
  claim every meter: Coordinate {
    every unit: Text {
      runs_say(result, unit, meter) == runs_say(parts, unit, meter)
    }
  }

  var runs = List<Run>()
  for part in parts {
    if part.to <= part.from { continue }
    if runs.last() is some(last) and last.to == part.from and last.unit == part.unit {
      runs[runs.size - 1].to = part.to
    } else {
      runs.push(part)
    }
  }

  runs
}

fn fault_points(drawing: Drawing, border: Border) -> List<Coordinate> {
  claim every at: Coordinate { result.has(at) == has_fault_at(drawing, border, at) }

  var positions =
    drawing.faults.flat_map(fault => fault.filter_map(point => border.position_of(point)))
  prove every at in positions { has_fault_at(drawing, border, at) }
  positions.sort()
  positions.dedup()
  positions
}

fn fault_stretches(drawing: Drawing, border: Border) -> List<Span> {
  claim every meter: Int {
    has_meter(result, meter) == has_fault_along(drawing, border, meter)
  }

  merged(drawing.faults.flat_map(fault => stretches_of(fault, border)))
}

// Each side of the fault that's in line with the border.
fn stretches_of(fault: [Point], border: Border) -> List<Span> {
  claim every meter: Int { has_meter(result, meter) == runs_on(fault, border, meter) }

  var stretches = List<Span>()
  for at in 1..fault.size {
    from = border.position_of(fault[at - 1]) else continue
    to = border.position_of(fault[at]) else continue
    stretches.push(Span { from: min(from, to), to: max(from, to) })
  }

  stretches
}

// Gives each listed word as its unit's symbol, so there's no contact between words for one unit.
pub fn Edge.in_symbols(self, legend: Legend) -> Edge {
  claim result.faults == @faults and result.faults_along == @faults_along

  // Each meter has the symbol for the word that's written there, and no other.
  claim every meter: Coordinate {
    every symbol: Text {
      result.says(symbol, meter)
        == any run in @runs { run.has(meter) and legend.shows(run.unit, symbol) }
    }
  }

  Edge { ..self, runs: merged_runs(@runs.map(run => Run { ..run, unit: legend.shown(run.unit) })) }
}

pub fn Edge.within(self, span: Span) -> Edge {
  // Nothing from outside the span is shown.
  claim every run in result.runs { span.from <= run.from < run.to <= span.to }
  claim every fault in result.faults { span.from <= fault <= span.to }
  claim every along in result.faults_along { span.from <= along.from < along.to <= span.to }

  // Inside it, nothing is lost and nothing is added.
  claim every meter in span.from..span.to {
    every unit: Text { result.says(unit, meter) == @says(unit, meter) }
  }

  claim every at: Coordinate {
    if span.from <= at <= span.to { result.faults.has(at) == @faults.has(at) }
  }

  claim every meter in span.from..span.to {
    has_meter(result.faults_along, meter) == has_meter(@faults_along, meter)
  }

  runs = @runs
    .filter(run => max(run.from, span.from) < min(run.to, span.to))
    .map(run => Run { from: max(run.from, span.from), to: min(run.to, span.to), unit: run.unit })
  faults_along = @faults_along
    .map(along => Span { from: max(along.from, span.from), to: min(along.to, span.to) })
    .filter(along => along.from < along.to)
  Edge { runs, faults: @faults.filter(fault => span.has(fault)), faults_along }
}
