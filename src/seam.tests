import ./draft { Draft, Submission }
import ./geometry/plane { Rectangle }
import ./sketches { sheet_for, sketch }

// A seam 300 m long, where only the west sheet has faults.
fn seam_with_faults(count: Int) -> Seam {
  faults = List.filled_by(count, i => "; fault: 0,0 1,{i}").join("")
  works = [(0, faults[..]), (1, "")].map(((west, extra)) => {
    sheet = sheet_for("ann", "{west}", Rectangle { west, south: 0, east: west + 1, north: 300 })
    drawing = sketch("a: {west},0 {west + 1},0 {west + 1},300 {west},300{extra}")
    Work { sheet, draft: Draft(1, Submission(drawing, sheet.bounds)) }
  })

  Seam(works[0], works[1], 10)
}

test "an edge has at most 200 disputes, which can still be reworded" {
  var seam = seam_with_faults(201)
  ids = seam.differences().map(difference => seam.excerpt(difference.span).id())
  for id in ids[..200] { seam.mark_dispute(id, "Go and look.") }
  expect seam.mark_dispute(ids[200], "Go and look.") fails error.Error { status: 409, .. }
  seam.mark_dispute(ids[0], "Try acid.")
  expect seam.disputes.size == 200 and seam.disputes[0].note == "Try acid."
}
