// Setting up a camp and its sheets.
import error
import json { Json }
import server/http { Created, Reply, Request, Response, SignedIn }
import server/saved_state { Tx }
import server/verbs { Verbs }
import ./accounts { is_address }
import /src/camp { Camp, Limit, Name, Sheet, Student }
import /src/geometry/plane { Rectangle }
import /src/state { database, may_read_draft }

pub fn add_routes(edit router: http.Router<Text>) {
  router.write("POST /camps", create)
  router.read("GET /camps", list)
  router.read("GET /camps/:camp_id", show)
  router.write("PUT /camps/:camp_id/limit", set_limit)
  router.write("POST /camps/:camp_id/sheets", add_sheet)
  router.write("PUT /sheets/:sheet_id/pair", set_pair)
  router.write("DELETE /sheets/:sheet_id", remove_sheet)
}

data Progress { revision: Int, is_complete: Bool }

// `draft` is shown with the whole camp, to those who may read that draft.
data SheetView is Json {
  id: Text,
  name: Text,
  bounds: Rectangle,
  pair: List<Text>,
  neighbors: List<Text>,
  is_published: Bool,
  draft: Progress? = none,
}

data CampView is Json {
  id: Text,
  name: Text,
  limit: Int,
  is_released: Bool,
  sheets: List<SheetView>,
}

fn sheet_view(camp: Camp, sheet: Sheet) -> SheetView {
  neighbors = camp.neighbors(sheet).map(neighbor => neighbor.id)
  pair = sheet.names()
  SheetView {
    id: sheet.id,
    name: sheet.name,
    bounds: sheet.bounds,
    pair,
    neighbors,
    is_published: sheet.is_published,
  }
}

fn view(camp: Camp) -> CampView {
  sheets = camp.sheets.map(sheet => sheet_view(camp, sheet))
  CampView {
    id: camp.id,
    name: camp.name,
    limit: camp.limit,
    is_released: camp.is_released,
    sheets,
  }
}

data NewCamp is Json { name: Name, limit: Limit }

fn create(caller: SignedIn<Text>, request: Request, new: NewCamp) -> Response {
  database.write(request, caller, (state, tx) => {
    camp = Camp(tx.new_id(), new.name, tx.user_id, new.limit)
    state.add_camp(camp)
    Created(view(camp)).respond()
  })
}

fn show(caller: SignedIn<Text>, request: Request, camp_id: Str) -> CampView {
  database.read(request, state => {
    camp = state.camp_for(caller.id, camp_id)
    var shown = view(camp)
    for at, sheet in camp.sheets {
      if not may_read_draft(caller.id, camp, sheet) { continue }
      work = state.work_for(caller.id, sheet.id)
      shown.sheets[at].draft = Progress {
        revision: work.draft.revision,
        is_complete: work.draft.is_complete,
      }
    }

    shown
  })
}

data NewLimit is Json { limit: Limit }

fn set_limit(caller: SignedIn<Text>, request: Request, camp_id: Str, new: NewLimit) -> Response {
  database.write(request, caller, (state, tx) => {
    var camp = state.taught_camp(tx.user_id, camp_id)
    if not camp.sheets.all(
      sheet => state.work_for(tx.user_id, sheet.id).draft.is_within(new.limit)
    ) {
      fail error.conflict("a point has already been moved further than that", code: "beyond_limit")
    }

    camp.limit = new.limit
    state.save_camp(camp)
    http.json_of(200, view(camp))
  })
}

data Wanted is http.Query { from: Text = "" }
data CampEntry { id: Text, name: Text }
data CampList { camps: List<CampEntry>, next: Text? }
CampList is Json { writes_null = true }

fn list(caller: SignedIn<Text>, request: Request, wanted: Wanted) -> CampList {
  database.read(request, state => {
    page = state.camps_for(caller.id, wanted.from)
    camps = page.items.map(camp => CampEntry { id: camp.id, name: camp.name })
    CampList { camps, next: page.next }
  })
}

// A class with an odd number of students has a "pair" of one or three.
type PairNames = List<Text> where 1 <= it.size <= 3, "must name 1 to 3 students"

fn unknown_student(at: Int, name: Str) -> error.Error {
  if is_address(name) {
    error.new(
      422,
      "pair[{at}] must join under a name that isn't an email address",
      code: "unknown_student",
    )
  } else {
    error.new(422, "pair[{at}] hasn't joined", code: "unknown_student")
  }
}

fn find_students(tx: Tx, names: PairNames) -> List<Student> {
  var pair = List<Student>()
  for at, name in names {
    member = tx.members.by_name(name) else fail unknown_student(at, name)
    if pair.any(student => student.id == member.id) {
      fail error.new(422, "pair[{at}] is named twice", code: "repeated_student")
    }

    pair.push(Student { id: member.id, name: member.name })
  }

  pair
}

data NewSheet is Json { name: Name, bounds: Rectangle, pair: PairNames }

fn add_sheet(caller: SignedIn<Text>, request: Request, camp_id: Str, new: NewSheet) -> Response {
  database.write(request, caller, (state, tx) => {
    var camp = state.taught_camp(tx.user_id, camp_id)
    pair = find_students(tx, new.pair)
    sheet = Sheet { id: state.new_sheet_id(edit tx), name: new.name, bounds: new.bounds, pair }
    camp.add_sheet(sheet)
    state.save_camp(camp)
    Created(sheet_view(camp, sheet)).respond()
  })
}

data NewPair is Json { pair: PairNames }

fn set_pair(caller: SignedIn<Text>, request: Request, sheet_id: Str, new: NewPair) -> Response {
  database.write(request, caller, (state, tx) => {
    var camp = state.taught_camp_of(tx.user_id, sheet_id)

    // Otherwise a former student could get the draft again by repeating an old request.
    for student in camp.sheet(sheet_id).pair { tx.withhold_stored_responses(student.id) }
    camp.set_pair(sheet_id, find_students(tx, new.pair))
    state.save_camp(camp)
    http.json_of(200, sheet_view(camp, camp.sheet(sheet_id)))
  })
}

fn remove_sheet(caller: SignedIn<Text>, request: Request, sheet_id: Str) -> Response {
  database.write(request, caller, (state, tx) => {
    var camp = state.taught_camp_of(tx.user_id, sheet_id)
    if state.work_for(tx.user_id, sheet_id).draft.revision > 0 {
      fail error.conflict("students have drawn on that sheet", code: "has_draft")
    }

    camp.remove_sheet(sheet_id)
    state.save_camp(camp)
    http.empty(204)
  })
}
