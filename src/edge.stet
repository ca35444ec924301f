// What one sheet says along a border. This is all that its neighbors are shown of it.
import ./drawing { Drawing }
import ./geometry/border { Border, Span }
import ./geometry/boundary { net_sides }
import ./geometry/plane { Coordinate }

pub data Run { from: Coordinate, to: Coordinate, unit: Text }

// A meter is named by the position where it begins.
pub spec fn Run.has(self, meter: Int) -> Bool { @from <= meter < @to }

// Both lists are in order. Each run begins where the last one ended, and has a different unit.
// `faults` has the positions where a fault has a point on the border.
pub data Edge { runs: List<Run>, faults: List<Coordinate> }

pub spec fn Edge.says(self, unit: Str, meter: Int) -> Bool {
  any run in @runs { run.has(meter) and run.unit == unit }
}

// Whether the runs go from one end of the span to the other, each beginning where the last ended.
pub fn Edge.fills(self, span: Span) -> Bool {
  claim if result {
    every meter in span.from..span.to {
      any run in @runs { run.has(meter) }
    }
  }

  claim if result {
    every j in 0..@runs.size {
      every i in 0..j { @runs[i].to <= @runs[j].from }
    }
  }

  var reached = span.from
  for at, run in @runs {
    invariant every meter in span.from..reached {
      any earlier in @runs { earlier.has(meter) }
    }

    invariant every i in 0..at { @runs[i].to <= reached }

    if run.from != reached or run.to <= run.from { return false }
    reached = run.to
  }

  reached == span.to
}

// The drawing has to be complete.
pub fn edge_of(drawing: Drawing, border: Border) -> Edge {
  whole_side = Edge { runs: runs_along(drawing, border), faults: faults_along(drawing, border) }
  whole_side.within(border.span)
}

fn runs_along(drawing: Drawing, border: Border) -> List<Run> {
  var parts = List<Run>()
  for outline in drawing.outlines {
    in_line = outline.sides().filter(
      side => border.position_of(side.from) is not none and border.position_of(side.to) is not none
    )
    for side in net_sides(in_line) {
      ends = [side.segment.from, side.segment.to].filter_map(point => border.position_of(point))
      parts.push(Run { from: min(ends[0], ends[1]), to: max(ends[0], ends[1]), unit: outline.unit })
    }
  }

  parts.sort_by(part => part.from)
  var runs = List<Run>()
  for part in take parts {
    if runs.last()?.unit == part.unit { runs[runs.size - 1].to = part.to } else { runs.push(part) }
  }

  runs
}

fn faults_along(drawing: Drawing, border: Border) -> List<Coordinate> {
  var positions =
    drawing.faults.flat_map(fault => fault.filter_map(point => border.position_of(point)))
  positions.sort()
  positions.dedup()
  positions
}

pub fn Edge.within(self, span: Span) -> Edge {
  // Nothing from outside the span is shown.
  claim every run in result.runs { span.from <= run.from < run.to <= span.to }
  claim every fault in result.faults { span.from <= fault <= span.to }

  // Inside it, nothing is lost and nothing is added.
  claim every meter in span.from..span.to {
    every unit: Text { result.says(unit, meter) == @says(unit, meter) }
  }

  claim every at: Coordinate {
    if span.from <= at <= span.to { result.faults.has(at) == @faults.has(at) }
  }

  runs = @runs
    .filter(run => max(run.from, span.from) < min(run.to, span.to))
    .map(run => Run { from: max(run.from, span.from), to: min(run.to, span.to), unit: run.unit })
  Edge { runs, faults: @faults.filter(fault => span.has(fault)) }
}
