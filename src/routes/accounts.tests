import json
import server/scenarios { Reply, anonymous }
import /src/scenes { Class, new_class, new_sheet, refusal, with_server }
import /src/sketches { square_at }

with scenarios

fn send_name(path: Str, name: Str) -> Reply {
  anonymous()
    .post(path, json.object().put("name", name).put("password", "a long password").finish())
}

fn Class.give_sheet(self, name: Str) -> Reply {
  @ida.put("{@west}/pair", json.object().put("pair", [name]).finish())
}

test "joining with an email address is refused with the reason, and makes no account" {
  with_server(() => {
    name = each("ann@uni.edu", "ann@camp", "ann@")
    refused = send_name("/join", name)
    expect refusal(refused) == "400 bad_name"
    expect refused.text_at("message") == "choose a name that isn't an email address"
    expect send_name("/login", name).status() == 401
  })
}

test "other names still join, and can be given a sheet" {
  with_server(() => {
    class = new_class()
    for name in ["@ann", "ann.lee", "José", "@ann@camp"] {
      expect send_name("/join", name).status() == 200
      for typed in [name, " {name}"[..]] {
        expect class.give_sheet(typed).text_at("pair.0") == name
      }
    }
  })
}

test "an instructor who names an address is told that the student needs another name" {
  with_server(() => {
    class = new_class()
    added =
      class.ida.post("{class.camp}/sheets", new_sheet("N", square_at(0, 100), ["ann@uni.edu"]))
    for reply in [added, class.give_sheet("ann@uni.edu")] {
      expect refusal(reply) == "422 unknown_student"
      expect reply.text_at("message")
        == "pair[0] must join under a name that isn't an email address"
    }

    expect class.give_sheet("@nobody").text_at("message") == "pair[0] hasn't joined"
  })
}

const name_parts = ["@", "a", "É", ".", " ", "＠", "e\u{301}", "/", "+", "uni.edu"]
type NamePart = Int where 0 <= it < name_parts.size

test "whoever joins can be given a sheet by that name" (names: [List<NamePart>; 8]) {
  with_server(() => {
    class = new_class()
    for parts in names {
      name = parts.first_items(4).map(at => name_parts[at]).join("")
      _ = send_name("/join", name)
      expect (send_name("/login", name).status() == 200) == (class.give_sheet(name).status() == 200)
    }
  })
}
