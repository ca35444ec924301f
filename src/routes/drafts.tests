import tasks
import server/scenarios
import /src/scenes { draft_body, draw, new_class, refusal, with_server }

with scenarios

const all_shale = "shale: 0,0 100,0 100,100 0,100"

test "a draft is saved with its gaps and overlaps, until they're mended" {
  with_server(() => {
    class = new_class()
    first = draw(class.ann, class.west, "a: 0,0 60,0 60,100 0,100; b: 50,0 90,0 90,100 50,100")
    expect first.json_at("gaps")
      == `[{"boundary":[[90,0],[100,0],[100,100],[90,100]],"holes":[],"area":1000}]`
    expect first.json_at("overlaps.0.boundary") == "[[50,0],[60,0],[60,100],[50,100]]"
    expect class.ida.get(class.camp).json_at("sheets.0.draft")
      == `{"revision":1,"is_complete":false}`

    second = draw(class.al, class.west, all_shale)
    expect second.json_at("gaps") == "[]" and second.json_at("overlaps") == "[]"
    expect class.ida.get(class.camp).json_at("sheets.0.draft")
      == `{"revision":2,"is_complete":true}`
  })
}

test "a refused drawing leaves the draft alone" {
  with_server(() => {
    class = new_class()
    saved = draw(class.ann, class.west, all_shale)
    expect refusal(draw(class.ann, class.west, "a: 0,0 101,0 0,9")) == "422 outside_sheet"
    expect class.ann.put("{class.west}/draft", draft_body(1, all_shale).replace("100", "99.5"))
        .status()
      == 400
    expect class.ann.get("{class.west}/draft").body == saved.body
  })
}

test "only the pair draws, and only they and the instructor read the draft" {
  with_server(() => {
    class = new_class()
    (path, body) = ("{class.west}/draft", draft_body(0, all_shale))
    expect refusal(class.bo.put(path, body)) == "403 not_your_sheet"
    expect refusal(class.ida.put(path, body)) == "403 not_your_sheet"
    expect class.al.put(path, body).status() == 200
    expect refusal(class.bo.get(path)) == "403 not_your_sheet"
    expect class.ida.get(path).contains("shale") and class.ann.get(path).contains("shale")
    expect refusal(class.ida.delete(class.west)) == "409 has_draft"
  })
}

test "when partners save at once, one is told that the draft has changed" {
  with_server(() => {
    class = new_class()
    replies = simulate(only: [], () => tasks.map_index(2, i => {
      [class.ann, class.al][i].put("{class.west}/draft", draft_body(0, "unit{i}: 0,0 9,0 9,9"))
    }))

    expect replies.map(reply => reply.status()).sorted() == [200, 409]
    saved = class.ann.get("{class.west}/draft")
    expect replies.any(reply => reply.status() == 200 and reply.body == saved.body)
  })
}

test "whatever fails, an acknowledged draft is kept, and a retry saves it once" {
  with_server(() => {
    class = new_class()
    (ann, path) = (class.ann.with_header("idempotency-key", "k"), "{class.west}/draft")
    reply = simulate(() => ann.put(path, draft_body(0, all_shale)))
    if reply.end is :status(200) { expect class.al.get(path).contains("shale") }
    expect ann.put(path, draft_body(0, all_shale)).status() == 200
    expect class.al.get(path).int_at("revision") == 1
  })
}
