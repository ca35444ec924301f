// Steps that the scenes share.
import json
import server/scenarios { Reply, TestClient, anonymous, as_user }
import ./drawing { Drawing }
import ./geometry/plane { Rectangle }
import ./legend { Unit }
import ./main
import ./sketches { beds, sketch, sloping_east, sloping_west, square_at, with_faults }

pub fn with_server(scene: fn()) { scenarios.run(main.main, scene) }

fn credentials(name: Str) -> Text { "name={name}&password={name}+password" }

pub fn sign_up(name: Str) -> TestClient {
  as_user(name).with_login(anonymous().post("/join", credentials(name), :form))
}

pub fn log_in(name: Str) -> TestClient {
  as_user(name).with_login(anonymous().post("/login", credentials(name), :form))
}

// The status and error code of a reply, as in "409 ground_taken".
pub fn refusal(reply: Reply) -> Text { "{reply.status()} {reply.text_at("error")}" }

pub fn new_sheet(name: Str, bounds: Rectangle, pair: List<Text>) -> Text {
  json.encode(NewSheet { name, bounds, pair })
}

data NewSheet is json.Json { name: Text, bounds: Rectangle, pair: List<Text> }

// Ida teaches a camp whose limit is 10 m. Ann and Al map the square at (0, 0), and Bo maps the one
// east of it. `camp`, `west` and `east` are paths.
pub data Class {
  ida: TestClient,
  ann: TestClient,
  al: TestClient,
  bo: TestClient,
  camp: Text,
  west: Text,
  east: Text,
}

pub fn new_class(prefix: Str = "") -> Class {
  (ida, ann) = (sign_up("{prefix}ida"), sign_up("{prefix}ann"))
  (al, bo) = (sign_up("{prefix}al"), sign_up("{prefix}bo"))
  new_camp = json.object().put("name", "{prefix}Poleta").put("limit", 10).finish()
  camp = "/camps/{ida.post("/camps", new_camp).text_at("id")}"
  west = assign_sheet(ida, camp, new_sheet("{prefix}West", square_at(0, 0), [ann.name, al.name]))
  east = assign_sheet(ida, camp, new_sheet("{prefix}East", square_at(100, 0), [bo.name]))
  Class { ida, ann, al, bo, camp, west, east }
}

// Returns the new sheet's path.
pub fn assign_sheet(instructor: TestClient, camp: Str, body: Str) -> Text {
  "/sheets/{instructor.post("{camp}/sheets", body).text_at("id")}"
}

data NewDraft is json.Json { revision: Int, drawing: Drawing }

pub fn drawing_body(revision: Int, drawing: Drawing) -> Text {
  json.encode(NewDraft { revision, drawing })
}

pub fn draft_body(revision: Int, text: Str) -> Text { drawing_body(revision, sketch(text)) }

pub fn revision_of(client: TestClient, sheet: Str) -> Int {
  client.get("{sheet}/draft").int_at("revision")
}

// Saves a sketch over the sheet's latest draft.
pub fn draw(student: TestClient, sheet: Str, text: Str) -> Reply {
  student.put("{sheet}/draft", draft_body(revision_of(student, sheet), text))
}

pub fn Class.draw_both(self, west: Str, east: Str) {
  expect draw(@ann, @west, west).status() == 200
  expect draw(@bo, @east, east).status() == 200
}

pub fn Class.draw_beds(self, west_units: Str, east_units: Str) {
  @draw_both(beds(0, west_units), beds(100, east_units))
}

// Draws both sheets as limestone, with these faults.
pub fn Class.draw_faults(self, west: [Str], east: [Str]) {
  @draw_both(with_faults(beds(0, "limestone"), west), with_faults(beds(100, "limestone"), east))
}

// A new class whose contact is 6 m out.
pub fn class_with_contact(west_faults: [Str] = []) -> Class {
  class = new_class()
  class.draw_both(with_faults(sloping_west(), west_faults), sloping_east())
  class
}

// Gives Bo another sheet, which he draws. Returns its path.
pub fn Class.add_drawn(self, name: Str, bounds: Rectangle, text: Str) -> Text {
  sheet = assign_sheet(@ida, @camp, new_sheet(name, bounds, [@bo.name]))
  expect draw(@bo, sheet, text).status() == 200
  sheet
}

pub fn Class.moves(self, sheet: Str) -> Text { @ida.get("{sheet}/draft").json_at("moves") }

pub fn id_in(path: Str) -> Str { path.cut_last('/').1 else panic("not a path") }

pub fn edge_path(sheet: Str, neighbor: Str) -> Text { "{sheet}/edges/{id_in(neighbor)}" }

// With `move_only`, which is "first" or "second", the other sheet stays where it is.
pub fn adjustment_body(difference_id: Str, move_only: Str? = none) -> Text {
  body = json.object().put("difference", difference_id)
  if move_only is some(mover) { body.put("move_only", mover).finish() } else { body.finish() }
}

pub fn dispute_body(difference_id: Str, note: Str) -> Text {
  json.object().put("difference", difference_id).put("note", note).finish()
}

// The edge between any two sheets, as their instructor works on it. An `index` is a position in its
// present differences, or in its disputes.
pub data TaughtEdge { instructor: TestClient, path: Text }

pub fn TaughtEdge.new(instructor: TestClient, sheet: Str, neighbor: Str) -> TaughtEdge {
  TaughtEdge { instructor, path: edge_path(sheet, neighbor) }
}

pub fn TaughtEdge.get(self) -> Reply { @instructor.get(@path) }

pub fn TaughtEdge.difference_id(self, index: Int) -> Text {
  @get().text_at("differences.{index}.id")
}

pub fn TaughtEdge.adjust(self, index: Int, move_only: Str? = none) -> Reply {
  @instructor.post("{@path}/adjustments", adjustment_body(@difference_id(index), move_only))
}

pub fn TaughtEdge.take_back(self) -> Reply { @instructor.delete("{@path}/adjustments") }

pub fn TaughtEdge.dispute(self, index: Int, note: Str = "Go and look.") -> Reply {
  @instructor.post("{@path}/disputes", dispute_body(@difference_id(index), note))
}

pub fn TaughtEdge.withdraw(self, index: Int) -> Reply {
  @instructor.delete("{@path}/disputes/{@get().text_at("disputes.{index}.id")}")
}

// The notes of the disputes in an edge's reply.
pub fn notes_in(edge: Reply) -> List<Text> {
  List.filled_by(edge.int_at("disputes.size"), at => edge.text_at("disputes.{at}.note"))
}

pub fn Class.between(self, sheet: Str, neighbor: Str) -> TaughtEdge {
  TaughtEdge(@ida, sheet, neighbor)
}

// These are short for the edge between West and East.
pub fn Class.edge(self) -> Text { edge_path(@west, @east) }

pub fn Class.difference_id(self, index: Int) -> Text { @between(@west, @east).difference_id(index) }

pub fn Class.adjust(self, index: Int, move_only: Str? = none) -> Reply {
  @between(@west, @east).adjust(index, move_only)
}

pub fn Class.take_back(self) -> Reply { @between(@west, @east).take_back() }

pub fn Class.dispute(self, index: Int, note: Str = "Go and look.") -> Reply {
  @between(@west, @east).dispute(index, note)
}

pub fn Class.withdraw(self, index: Int) -> Reply { @between(@west, @east).withdraw(index) }

// Publishes a sheet's latest draft.
pub fn publish_latest(instructor: TestClient, sheet: Str) -> Reply {
  body = json.object().put("revision", revision_of(instructor, sheet)).finish()
  instructor.post("{sheet}/publish", body)
}

pub fn Class.publish(self, sheet: Str) -> Reply { publish_latest(@ida, sheet) }

pub fn Class.publish_both(self) {
  for sheet in [@west, @east] { expect @publish(sheet).status() == 204 }
}

pub fn Class.release(self) {
  expect @ida.put("{@camp}/release", `{"is_released":true}`).status() == 204
}

data NewLegend is json.Json { units: List<Unit> }

pub fn legend_body(units: [Unit]) -> Text { json.encode(NewLegend { units }) }

pub fn Class.set_legend(self, units: [Unit]) -> Reply {
  @ida.put("{@camp}/legend", legend_body(units))
}
