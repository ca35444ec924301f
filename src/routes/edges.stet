// The edge that a sheet shares with a neighbor, and what's done about its differences.
import json { Json }
import server/http { Request, Response, SignedIn }
import server/verbs { Verbs }
import /src/differences { Difference, Kind }
import /src/edge { Edge }
import /src/geometry/border { Border, Span }
import /src/seam { Seam }
import /src/state { database }

pub fn add_routes(edit router: http.Router<Text>) {
  router.read("GET /camps/:camp_id/sheets/:sheet_id/edges/:neighbor_id", show)
}

data DifferenceView { id: Text, kind: Kind, span: Span, offset: Int?, first: Edge, second: Edge }

data SeamView is Json {
  border: Border,
  first_sheet: Text,
  second_sheet: Text,
  first: Edge,
  second: Edge,
  differences: List<DifferenceView>,
}

fn difference_view(seam: Seam, difference: Difference) -> DifferenceView {
  excerpt = seam.excerpt(difference.span)
  DifferenceView {
    id: excerpt.id(),
    kind: difference.kind,
    span: difference.span,
    offset: difference.offset(),
    first: excerpt.first,
    second: excerpt.second,
  }
}

fn respond_with(seam: Seam) -> Response {
  http.json_of(200, SeamView {
    border: seam.border,
    first_sheet: seam.first.sheet.id,
    second_sheet: seam.second.sheet.id,
    first: seam.first.edge,
    second: seam.second.edge,
    differences: seam.differences().map(difference => difference_view(seam, difference)),
  })
}

fn show(
  caller: SignedIn<Text>,
  request: Request,
  camp_id: Str,
  sheet_id: Str,
  neighbor_id: Str,
) -> Response {
  database.read(
    request,
    state => respond_with(state.seam_for(caller.id, camp_id, sheet_id, neighbor_id)),
  )
}
