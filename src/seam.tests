import ./drawing { Drawing, Outline }
import ./geometry/plane { Point, Rectangle }
import ./sketches { plain_seam, work_of }

// A fault that comes to the line x = 100, and then may run up and down it.
type Height = Int where 0 <= it <= 12
data FaultOnBorder { from: Height, through: List<Height> }

fn FaultOnBorder.heights(self) -> List<Height> { [@from] + @through.first_items(2) }

fn FaultOnBorder.on_edge(self) -> FaultOnBorder {
  FaultOnBorder { from: 3 + @from / 2, through: @through.map(y => Height(3 + y / 2)) }
}

fn work_with_faults(bounds: Rectangle, faults: [FaultOnBorder]) -> Work {
  var drawing = Drawing { outlines: [Outline { unit: "a", boundary: bounds.corners() }] }
  inland = Point { x: bounds.west + 50, y: 5 }
  for fault in faults {
    drawing.faults.push([inland] + fault.heights().map(y => Point { x: 100, y }))
  }

  work_of(bounds, drawing)
}

fn is_on_fault(faults: [FaultOnBorder], half_meters: Int) -> Bool {
  faults.any(fault => {
    fault.heights().any(y => 2 * y <= half_meters)
      and fault.heights().any(y => half_meters <= 2 * y)
  })
}

// The west sheet goes on past both ends of the edge, which is from y = 3 to 9.
test "an edge is settled just when each place that only one sheet has faulted is disputed" (
  west: List<FaultOnBorder>,
  east: List<FaultOnBorder>,
  limit: Height,
) {
  (ours, theirs) = (west.first_items(3), east.first_items(3).map(fault => fault.on_edge()))
  var seam = plain_seam(
    work_with_faults(Rectangle { west: 0, south: 0, east: 100, north: 12 }, ours),
    work_with_faults(Rectangle { west: 100, south: 3, east: 200, north: 9 }, theirs),
    limit,
  )
  differences = seam.differences()
  var is_same = true
  for half in 6..=18 {
    if is_on_fault(ours, half) == is_on_fault(theirs, half) { continue }
    expect differences.count(it => 2 * it.span.from <= half <= 2 * it.span.to) == 1
    is_same = false
  }

  expect differences.is_empty() == is_same
  for difference in differences {
    excerpt = seam.excerpt(difference.span)
    expect not seam.is_settled() and not seam.is_settled_in(excerpt)
    seam.mark_dispute(excerpt.id(), "Go and look.")
    expect seam.is_settled_in(excerpt)
  }

  expect seam.is_settled()
}
