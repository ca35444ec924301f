// Runs today's server on the data folder in test/old_data, which a scene wrote at commit d3592d7.
// That's before all the commits that old_data.stet names.
//
// The accounts are `new_class`'s, and "ann@uni.edu", who started a camp. Ida's camps have
// `new_class`'s limit and sheets, which are all limestone unless this says otherwise.
// - Disputed: West has a fault from 100,20 to 100,60, and East is marble. Their one difference is
//   disputed, both are published, and the map is released.
// - Undisputed: West has that fault, and East has faults from 100,20 to 150,20 and from 100,60 to
//   150,60. Both are published, and the map is released.
// - Thrice: the same, with a second such difference from 70 to 90, and a third between West and
//   North, from 20 to 60.
// - Adjusted: West has that fault, and East has one from 100,26 to 100,60. Their difference was
//   disputed, and then adjusted.
// - Crossed: West has faults along y = 40, from 90,41 to 90,70, and along y = 80. East has them
//   along y = 46 and 84. The first difference was adjusted, so two of West's faults cross.
import json
import server/scenarios { kill, start }
import ./main
import ./scenes { Class, draw, id_in, log_in, refusal }
import ./sketches { beds }

with scenarios

const first_log: [u8] = embed "../test/old_data/state.0"
const second_log: [u8] = embed "../test/old_data/state.1"

fn with_old_data(scene: fn()) {
  scenarios.run(
    main.main,
    files: [("data/state.0", first_log), ("data/state.1", second_log)],
    scene,
  )
}

data Entry { id: Text, name: Text }
data CampList is json.Json { camps: List<Entry> }

fn old_class(name: Str) -> Class {
  ida = log_in("ida")
  camps = json.decode<CampList>(ida.get("/camps").body).camps
  camp = "/camps/{(camps.first_where(it => it.name == name) else panic("no such camp")).id}"
  sheets = [0, 1].map(at => "/sheets/{ida.get(camp).text_at("sheets.{at}.id")}")
  Class {
    ida,
    ann: log_in("ann"),
    al: log_in("al"),
    bo: log_in("bo"),
    camp,
    west: sheets[0],
    east: sheets[1],
  }
}

fn Class.expect_no_map(self, neighbor_name: Str, neighbor: Str) {
  for (client, path) in [(@ida, "map"), (@ida, "map.svg"), (@bo, "map"), (@bo, "map.svg")] {
    reply = client.get("{@camp}/{path}")
    expect refusal(reply) == "409 unsettled_edge"
    expect reply.text_at("message")
      == "West ({id_in(@west)}) and {neighbor_name} ({id_in(neighbor)}) differ with no dispute"
  }
}

test "a map whose sheets were published with a difference is refused until that's disputed" {
  with_old_data(() => {
    class = old_class("Undisputed")
    edge = class.ida.get(class.edge())
    expect edge.int_at("differences.size") == 1
    expect edge.text_at("differences.0.kind") == "unmatched_fault"
    expect edge.json_at("differences.0.span") == `{"from":20,"to":60}`
    class.expect_no_map("East", class.east)

    expect class.dispute(0, "Is it faulted?").status() == 200
    expect class.bo.get("{class.camp}/map").text_at("disputes.0.note") == "Is it faulted?"
    expect class.bo.get("{class.camp}/map.svg").contains("Dispute 1: Is it faulted?")
  })
}

test "such a map comes back if either sheet is unpublished, which can't then be published" {
  with_old_data(() => {
    class = old_class("Undisputed")
    sheet = each(class.west, class.east)
    expect class.ida.post("{sheet}/unpublish", "").status() == 204
    expect class.bo.get("{class.camp}/map").int_at("sheets.size") == 1
    expect refusal(class.publish(sheet)) == "409 unsettled_edge"
  })
}

test "before such a map's release, students learn only that it isn't released" {
  with_old_data(() => {
    class = old_class("Undisputed")
    map = "{class.camp}/{each("map", "map.svg")}"
    expect class.ida.put("{class.camp}/release", `{"is_released":false}`).status() == 204
    expect refusal(class.bo.get(map)) == "403 not_released"
    expect class.ida.get(map).status() == 409
  })
}

test "a sheet's several differences are disputed one at a time, and none can be withdrawn" {
  with_old_data(() => {
    class = old_class("Thrice")
    north = "/sheets/{class.ida.get(class.camp).text_at("sheets.2.id")}"
    for at in 0..2 {
      class.expect_no_map("East", class.east)
      expect class.dispute(at).status() == 200
      expect refusal(class.withdraw(at)) == "409 unsettled_edge"
    }

    class.expect_no_map("North", north)
    expect class.between(class.west, north).dispute(0).status() == 200
    expect class.bo.get("{class.camp}/map").int_at("disputes.size") == 3
  })
}

test "an old dispute is still on its released map, with its note" {
  with_old_data(() => {
    class = old_class("Disputed")
    map = class.bo.get("{class.camp}/map")
    expect map.int_at("disputes.size") == 1 and map.text_at("disputes.0.note") == "Try acid."
    expect map.json_at("disputes.0.from") == "[100,0]"
    expect map.json_at("disputes.0.to") == "[100,100]"
    expect class.ida.get(class.edge()).json_at("is_settled") == "true"
  })
}

test "an old dispute lapses if its fault leaves the edge between the same two points" {
  with_old_data(() => {
    class = old_class("Disputed")
    expect class.ida.post("{class.west}/unpublish", "").status() == 204
    restarts = each(false, true)
    for (fault, count) in [("100,20 100,60", 1), ("100,20 50,40 100,60", 0), ("100,60 100,20", 1)] {
      expect draw(class.ann, class.west, "{beds(0, "limestone")}; fault: {fault}").status() == 200
      if restarts {
        kill()
        start([])
      }

      expect class.ida.get(class.edge()).int_at("disputes.size") == count
    }
  })
}

test "an old dispute that an adjustment ended comes back when that's taken back" {
  with_old_data(() => {
    class = old_class("Adjusted")
    expect class.ida.get(class.edge()).json_at("disputes") == "[]"
    edge = class.take_back()
    expect edge.text_at("disputes.0.note") == "Where does it end?"
    expect edge.json_at("is_settled") == "true"
  })
}

test "a move that made two faults cross stays, and holds up no other" {
  with_old_data(() => {
    class = old_class("Crossed")
    expect class.adjust(0).json_at("first.faults") == "[43,82]"
    expect class.publish(class.west).status() == 204
    expect class.ida.post("{class.west}/unpublish", "").status() == 204
    expect class.take_back().json_at("first.faults") == "[40,80]"
  })
}

test "an account that's named by an address still logs in and has its camp, but gets no sheet" {
  with_old_data(() => {
    expect log_in("ann@uni.edu").get("/camps").text_at("camps.0.name") == "Mailed"
    class = old_class("Adjusted")
    refused = class.ida.put("{class.west}/pair", `{"pair":["ann@uni.edu"]}`)
    expect refusal(refused) == "422 unknown_student" and refused.contains("isn't an email address")
  })
}
