// The edge that a sheet shares with a neighbor, and what's done about its differences.
import error
import json { Json }
import server/http { Request, Response, SignedIn }
import server/verbs { Verbs }
import /src/adjustment { Mover, propose }
import /src/differences { Difference, Kind }
import /src/edge { Edge }
import /src/geometry/border { Border, Span }
import /src/geometry/plane { Segment }
import /src/moves { as_segments }
import /src/seam { Note, Seam }
import /src/state { database }

pub fn add_routes(edit router: http.Router<Text>) {
  router.read("GET /sheets/:sheet_id/edges/:neighbor_id", show)
  router.write("POST /sheets/:sheet_id/edges/:neighbor_id/adjustments", accept_adjustment)
  router.write("DELETE /sheets/:sheet_id/edges/:neighbor_id/adjustments", take_back_adjustments)
  router.write("POST /sheets/:sheet_id/edges/:neighbor_id/disputes", mark_dispute)
  router.write("DELETE /sheets/:sheet_id/edges/:neighbor_id/disputes/:dispute_id", withdraw_dispute)
}

data AdjustmentView { first: List<Segment>, second: List<Segment> }

data DifferenceView {
  id: Text,
  kind: Kind,
  span: Span,
  offset: Int?,
  first: Edge,
  second: Edge,
  adjustment: AdjustmentView?,
  is_disputed: Bool,
}

data DisputeView { id: Text, span: Span, note: Text }

data SeamView is Json {
  border: Border,
  first_sheet: Text,
  second_sheet: Text,
  first: Edge,
  second: Edge,
  differences: List<DifferenceView>,
  disputes: List<DisputeView>,
  is_settled: Bool,
}

fn difference_view(seam: Seam, difference: Difference) -> DifferenceView {
  excerpt = seam.excerpt(difference.span)
  DifferenceView {
    id: excerpt.id(),
    kind: difference.kind,
    span: difference.span,
    offset: difference.offset(),
    first: excerpt.first,
    second: excerpt.second,
    adjustment: propose(seam, difference)
      .map(it => AdjustmentView { first: as_segments(it.first), second: as_segments(it.second) }),
    is_disputed: seam.is_settled_in(excerpt),
  }
}

fn respond_with(seam: Seam) -> Response {
  http.json_of(200, SeamView {
    border: seam.border,
    first_sheet: seam.first.sheet.id,
    second_sheet: seam.second.sheet.id,
    first: seam.first.edge.in_symbols,
    second: seam.second.edge.in_symbols,
    differences: seam.differences().map(difference => difference_view(seam, difference)),
    disputes: seam.shown_disputes.map(it => DisputeView {
      id: it.excerpt.id(),
      span: it.excerpt.span,
      note: it.note,
    }),
    is_settled: seam.is_settled(),
  })
}

fn show(caller: SignedIn<Text>, request: Request, sheet_id: Str, neighbor_id: Str) -> Response {
  database.read(request, state => respond_with(state.seam_for(caller.id, sheet_id, neighbor_id)))
}

data Acceptance is Json { difference: Text, move_only: Mover? }

fn accept_adjustment(
  caller: SignedIn<Text>,
  request: Request,
  sheet_id: Str,
  neighbor_id: Str,
  accepted: Acceptance,
) -> Response {
  database.write(request, caller, (state, tx) => {
    seam = state.taught_seam(tx.user_id, sheet_id, neighbor_id)
    adjustment = propose(seam, seam.difference(accepted.difference), accepted.move_only)
      else fail error.conflict("no allowed move removes that difference", code: "not_adjustable")
    state.adjust(tx.user_id, seam.first.sheet.id, adjustment.first)
    state.adjust(tx.user_id, seam.second.sheet.id, adjustment.second)
    respond_with(state.seam_for(tx.user_id, sheet_id, neighbor_id))
  })
}

fn take_back_adjustments(
  caller: SignedIn<Text>,
  request: Request,
  sheet_id: Str,
  neighbor_id: Str,
) -> Response {
  database.write(request, caller, (state, tx) => {
    seam = state.taught_seam(tx.user_id, sheet_id, neighbor_id)
    state.take_back(tx.user_id, seam.first.sheet.id, seam.border)
    state.take_back(tx.user_id, seam.second.sheet.id, seam.border)
    respond_with(state.seam_for(tx.user_id, sheet_id, neighbor_id))
  })
}

data NewDispute is Json { difference: Text, note: Note }

fn mark_dispute(
  caller: SignedIn<Text>,
  request: Request,
  sheet_id: Str,
  neighbor_id: Str,
  new: NewDispute,
) -> Response {
  database.write(request, caller, (state, tx) => {
    var seam = state.taught_seam(tx.user_id, sheet_id, neighbor_id)
    seam.mark_dispute(new.difference, new.note)
    state.save_disputes(seam)
    respond_with(seam)
  })
}

fn withdraw_dispute(
  caller: SignedIn<Text>,
  request: Request,
  sheet_id: Str,
  neighbor_id: Str,
  dispute_id: Str,
) -> Response {
  database.write(request, caller, (state, tx) => {
    var seam = state.taught_seam(tx.user_id, sheet_id, neighbor_id)
    seam.withdraw_dispute(dispute_id)
    state.save_disputes(seam)
    respond_with(seam)
  })
}
