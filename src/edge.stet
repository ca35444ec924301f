// What one sheet says along a border. This is all that its neighbors are shown of it.
import ./drawing { Drawing }
import ./geometry/border { Border, Span }
import ./geometry/boundary { net_sides }
import ./geometry/plane { Coordinate }

pub data Run { from: Coordinate, to: Coordinate, unit: Text }

// Both lists are in order. Each run begins where the last one ended, and has a different unit.
// `faults` has the positions where a fault has a point on the border.
pub data Edge { runs: List<Run>, faults: List<Coordinate> }

// The drawing has to be complete.
pub fn edge_of(drawing: Drawing, border: Border) -> Edge {
  whole_side = Edge { runs: runs_along(drawing, border), faults: faults_along(drawing, border) }
  whole_side.within(border.span)
}

fn runs_along(drawing: Drawing, border: Border) -> List<Run> {
  var parts = List<Run>()
  for outline in drawing.outlines {
    in_line = outline.sides().filter(
      side => border.position_of(side.from) is not none and border.position_of(side.to) is not none
    )
    for side in net_sides(in_line) {
      ends = [side.segment.from, side.segment.to].filter_map(point => border.position_of(point))
      parts.push(Run { from: min(ends[0], ends[1]), to: max(ends[0], ends[1]), unit: outline.unit })
    }
  }

  parts.sort_by(part => part.from)
  var runs = List<Run>()
  for part in take parts {
    if runs.last()?.unit == part.unit { runs[runs.size - 1].to = part.to } else { runs.push(part) }
  }

  runs
}

fn faults_along(drawing: Drawing, border: Border) -> List<Coordinate> {
  var positions =
    drawing.faults.flat_map(fault => fault.filter_map(point => border.position_of(point)))
  positions.sort()
  positions.dedup()
  positions
}

pub fn Edge.within(self, span: Span) -> Edge {
  // Nothing from outside the span is shown.
  claim every run in result.runs { span.from <= run.from < run.to <= span.to }
  claim every fault in result.faults { span.from <= fault <= span.to }

  runs = @runs
    .filter(run => max(run.from, span.from) < min(run.to, span.to))
    .map(run => Run { from: max(run.from, span.from), to: min(run.to, span.to), unit: run.unit })
  Edge { runs, faults: @faults.filter(fault => span.has(fault)) }
}
