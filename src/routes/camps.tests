import tasks
import server/scenarios { kill, start }
import /src/scenes { id_in, new_class, new_sheet, refusal, sign_up, with_server }
import /src/sketches { square_at }

with scenarios

test "a camp survives a crash, and is shown only to its instructor and students" {
  with_server(() => {
    class = new_class()
    kill()
    start([])
    for member in [class.ida, class.ann, class.bo] {
      expect member.get(class.camp).json_at("sheets.0.pair") == `["ann","al"]`
      expect member.get("/camps").text_at("camps.0.name") == "Poleta"
    }

    eve = sign_up("eve")
    expect eve.get(class.camp).status() == 404
    expect eve.get("/camps").int_at("camps.size") == 0
  })
}

test "a camp needs a name and a limit" {
  with_server(() => {
    ida = sign_up("ida")
    expect ida.post("/camps", `{"name":" ","limit":10}`).status() == 400
    expect ida.post("/camps", `{"name":"Poleta","limit":-1}`).status() == 400
  })
}

test "a sheet needs free ground and known students" {
  with_server(() => {
    class = new_class()
    (ida, sheets, free) = (class.ida, "{class.camp}/sheets", square_at(0, 100))
    expect refusal(ida.post(sheets, new_sheet("N", square_at(0, 99), ["bo"]))) == "409 ground_taken"
    expect refusal(ida.post(sheets, new_sheet("N", free, ["nobody"]))) == "422 unknown_student"
    expect refusal(ida.post(sheets, new_sheet("N", free, ["bo", "BO"]))) == "422 repeated_student"
    expect ida.post(sheets, new_sheet("N", free, [])).status() == 400
    expect ida.post(sheets, new_sheet("N", free, ["bo"]).replace("200", "100")).status() == 400
    expect class.ann.post(sheets, new_sheet("N", free, ["ann"])).status() == 403
  })
}

test "a student who loses their sheet loses the camp" {
  with_server(() => {
    class = new_class()
    expect class.ida.put("{class.west}/pair", `{"pair":["ann"]}`).json_at("pair") == `["ann"]`
    expect class.al.get(class.camp).status() == 404
    expect class.ida.delete(class.east).status() == 204
    expect class.bo.get("/camps").int_at("camps.size") == 0
  })
}

test "of two requests for the same ground, only one succeeds" {
  with_server(() => {
    class = new_class()
    statuses = simulate(only: [], () => tasks.map_index(2, i => {
      class.ida.post("{class.camp}/sheets", new_sheet("N", square_at(i, 100), ["bo"])).status()
    }))

    expect statuses.has(201) and statuses.has(409)
  })
}

test "nobody but the instructor gives out a sheet" {
  with_server(() => {
    class = new_class()
    (client, status) = each((class.bo, 403), (new_class("other").ida, 404))
    expect client.put("{class.west}/pair", `{"pair":["bo"]}`).status() == status
    expect client.post("{class.camp}/sheets", new_sheet("N", square_at(0, 100), ["bo"])).status()
      == status
  })
}

test "an instructor starts at most 50 camps, and a longer list comes in pages" {
  with_server(() => {
    (class, eve, body) = (new_class(), sign_up("eve"), `{"name":"Poleta","limit":10}`)
    started = List.filled_by(50, _ => eve.post("/camps", body).text_at("id"))
    refused = eve.post("/camps", body)
    expect refusal(refused) == "409 conflict"
    expect refused.text_at("message") == "You have too many camps."

    expect class.ida.put("{class.west}/pair", `{"pair":["eve"]}`).status() == 200
    first = eve.get("/camps")
    last = eve.get("/camps?from={first.text_at("next").percent_encode()}")
    expect first.int_at("camps.size") == 50
    expect last.int_at("camps.size") == 1 and last.json_at("next") == "null"
    listed = List.filled_by(50, at => first.text_at("camps.{at}.id")) + [last.text_at("camps.0.id")]
    expect listed.sorted() == (started + [Text(id_in(class.camp))]).sorted()
  })
}
