// Marking and withdrawing disputes, through the routes in edges.stet, and how they lapse and come
// back. How a legend hides them is in legends.tests.
import json
import server/scenarios { Reply, kill, start }
import /src/class_map { ClassMap }
import /src/scenes {
  Class, class_with_contact, dispute_body, draw, edge_path, new_class, notes_in, refusal,
  with_server,
}
import /src/sketches { beds, sloping_east, sloping_west, with_faults }

with scenarios

// Puts the contacts back, either by taking back or by having the pairs save their drawings again.
fn Class.put_back(self, is_redrawn: Bool, east_drawing: Str) -> Reply {
  if not is_redrawn { return @take_back() }
  @draw_both(sloping_west(), east_drawing)
  @ida.get(@edge())
}

fn Class.draw_contact_and_fault(self) {
  west = with_faults(beds(0, "shale 40 limestone"), ["0,80 100,80"])
  @draw_both(west, beds(100, "shale 46 limestone"))
}

// The instructor disputes the contact, adjusts it, and then disputes the fault.
fn class_with_lapsed_dispute() -> Class {
  class = new_class()
  class.draw_contact_and_fault()
  expect class.dispute(0, "contact").status() == 200
  expect class.adjust(0).json_at("disputes") == "[]"
  expect notes_in(class.dispute(0, "fault")) == ["fault"]
  class
}

test "the instructor marks, rewords and withdraws a dispute" {
  with_server(() => {
    class = new_class()
    class.draw_beds("shale 70 lime", "shale 70 chert")
    body = dispute_body(class.difference_id(0), "Ours is right.")
    expect refusal(class.ann.post("{class.edge()}/disputes", body)) == "403 not_instructor"
    expect class.bo.get(edge_path(class.east, class.west)).json_at("is_settled") == "false"

    expect class.dispute(0).json_at("differences.0.is_disputed") == "true"
    _ = class.dispute(0, "Try acid.")
    seam = class.bo.get(edge_path(class.east, class.west))
    expect seam.json_at("is_settled") == "true"
    expect seam.int_at("disputes.size") == 1 and seam.text_at("disputes.0.note") == "Try acid."

    dispute = "{class.edge()}/disputes/{seam.text_at("disputes.0.id")}"
    expect class.ann.delete(dispute).status() == 403
    expect class.ida.delete(dispute).json_at("is_settled") == "false"
    expect class.ida.delete(dispute).status() == 404
  })
}

test "a dispute outlasts other edits, but doesn't cover a new disagreement" {
  with_server(() => {
    class = new_class()
    class.draw_beds("shale 70 lime", "shale 70 chert")
    body = dispute_body(class.difference_id(0), "Try acid.")
    _ = class.dispute(0)
    class.draw_beds("mud 70 lime", "mud 70 chert")
    expect class.ida.get(class.edge()).json_at("is_settled") == "true"

    class.draw_beds("mud 70 lime", "mud 70 granite")
    expect class.ida.get(class.edge()).json_at("disputes") == "[]"
    expect refusal(class.ida.post("{class.edge()}/disputes", body)) == "409 stale_difference"
  })
}

test "a dispute elsewhere outlasts taking back, and the edge can be adjusted another way" {
  with_server(() => {
    class = class_with_contact(west_faults: ["20,90 100,80"])
    disputes = class.dispute(1, "Does the fault go on?").json_at("disputes")
    expect class.adjust(0).status() == 200
    edge = class.take_back()
    expect edge.json_at("disputes") == disputes
    expect edge.text_at("disputes.0.note") == "Does the fault go on?"

    expect class.adjust(0, move_only: "second").status() == 200
    class.publish_both()
    map = json.decode<ClassMap>(class.ida.get("{class.camp}/map").body)
    expect map.areas.map(area => "{area.unit} {area.area}").sorted()
      == ["limestone 11500", "shale 8500"]
    expect map.disputes.map(dispute => dispute.note) == ["Does the fault go on?"]
  })
}

test "a dispute lapses if a point goes back into its stretch, as if it were redrawn" {
  with_server(() => {
    (class, lower) = (class_with_contact(), beds(100, "shale 38 limestone"))
    _ = class.adjust(0)
    _ = draw(class.bo, class.east, lower)
    expect class.dispute(0).json_at("disputes.0.span") == `{"from":38,"to":43}`
    edge = class.put_back(is_redrawn: each(false, true), east_drawing: lower)
    expect edge.json_at("disputes") == "[]" and edge.json_at("is_settled") == "false"
  })
}

test "a dispute stands if a point goes back away from it, but doesn't cover the wider difference" {
  with_server(() => {
    class = class_with_contact()
    _ = class.adjust(0)
    _ = draw(class.bo, class.east, sloping_east())
    _ = class.dispute(0)
    edge = class.put_back(is_redrawn: each(false, true), east_drawing: sloping_east())
    expect edge.json_at("disputes.0.span") == `{"from":43,"to":46}`
    expect edge.json_at("differences.0.span") == `{"from":40,"to":46}`
    expect edge.json_at("is_settled") == "false"
  })
}

test "a dispute that an adjustment ended comes back with its points, as if they were redrawn" {
  with_server(() => {
    class = class_with_contact()
    disputed = class.dispute(0).body
    expect class.adjust(0).json_at("disputes") == "[]"
    expect class.put_back(is_redrawn: each(false, true), east_drawing: sloping_east()).body
      == disputed
  })
}

test "a dispute that an adjustment ended comes back though another has been marked since" {
  with_server(() => {
    class = class_with_lapsed_dispute()
    if each(false, true) { class.draw_contact_and_fault() } else { _ = class.take_back() }
    edge = class.ida.get(class.edge())
    expect notes_in(edge) == ["contact", "fault"] and edge.json_at("is_settled") == "true"
    kill()
    start([])
    expect class.ida.get(class.edge()).body == edge.body
  })
}

test "a lapsed dispute outlasts withdrawing another, but a withdrawn one never comes back" {
  with_server(() => {
    class = class_with_lapsed_dispute()
    expect class.withdraw(0).json_at("disputes") == "[]"
    expect notes_in(class.take_back()) == ["contact"]
    expect class.withdraw(0).json_at("disputes") == "[]"
    expect class.adjust(0).status() == 200
    expect class.take_back().json_at("disputes") == "[]"
  })
}

test "a note has up to 500 characters, and its dispute stays while published sheets need it" {
  with_server(() => {
    class = new_class()
    class.draw_beds("limestone", "marble")
    expect class.publish(class.west).status() == 204
    unsettled = class.publish(class.east)
    expect refusal(unsettled) == "409 unsettled_edge"
    expect unsettled.text_at("message")
      == "the edge with neighbors[0] has a difference that isn't disputed"

    expect class.dispute(0, "   ").status() == 400
    expect class.dispute(0, "é".repeat(501)).status() == 400
    expect class.dispute(0, "é".repeat(500)).status() == 200
    expect class.publish(class.east).status() == 204

    needed = class.withdraw(0)
    expect refusal(needed) == "409 unsettled_edge"
    expect needed.text_at("message") == "both sheets are published, and still differ"
    expect notes_in(class.ida.get(class.edge())) == ["é".repeat(500)]
  })
}

test "a lapsed dispute outlasts one that's marked beside it, but not one on its end" {
  with_server(() => {
    (class, bed) = (new_class(), beds(100, "limestone 40 shale 50 limestone"))
    class.draw_both(beds(0, "limestone"), bed)
    expect class.dispute(0, "first").status() == 200
    for (y, is_kept) in [(51, true), (50, false)] {
      faulted = with_faults(beds(100, "limestone"), ["100,{y} 200,{y}"])
      expect draw(class.bo, class.east, faulted).status() == 200
      expect class.dispute(0).status() == 200
      expect draw(class.bo, class.east, bed).status() == 200
      expect notes_in(class.ida.get(class.edge())) == if is_kept { ["first"] } else { [] }
    }
  })
}
