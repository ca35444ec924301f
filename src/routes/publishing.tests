import tasks
import server/scenarios
import /src/scenes { draft_body, draw, new_class, refusal, with_server }
import /src/sketches { beds }

with scenarios

test "only a complete sheet is published, at the revision that was reviewed" {
  with_server(() => {
    class = new_class()
    (path, body) = ("{class.west}/publish", `{"revision":1}`)
    expect refusal(class.publish(class.west)) == "409 incomplete_sheet"
    _ = draw(class.ann, class.west, "{beds(0, "a")}; b: 5,5 6,5 6,6")
    expect refusal(class.ida.post(path, body)) == "409 incomplete_sheet"
    _ = draw(class.ann, class.west, beds(0, "a"))
    expect refusal(class.ida.post(path, body)) == "409 stale_revision"
    expect refusal(class.ann.post(path, `{"revision":2}`)) == "403 not_instructor"
    expect class.publish(class.west).status() == 204
  })
}

test "a sheet joins a published neighbor once each difference is adjusted or disputed" {
  with_server(() => {
    class = new_class()
    class.draw_beds("shale 20 sand 70 lime", "shale 26 sand 70 chert")
    expect class.publish(class.west).status() == 204
    expect refusal(class.publish(class.east)) == "409 unsettled_edge"

    // The published sheet stays where it is.
    expect class.adjust(0).int_at("second.runs.0.to") == 20
    expect refusal(class.publish(class.east)) == "409 unsettled_edge"
    dispute_id = class.dispute(0).text_at("disputes.0.id")
    expect class.publish(class.east).status() == 204
    expect refusal(class.ida.delete("{class.edge()}/disputes/{dispute_id}")) == "409 unsettled_edge"
  })
}

test "a published sheet has to be unpublished to change" {
  with_server(() => {
    class = new_class()
    class.draw_beds("a", "a")
    for sheet in [class.west, class.east] { expect class.publish(sheet).status() == 204 }
    expect refusal(draw(class.ann, class.west, beds(0, "b"))) == "409 published"
    expect refusal(class.ida.put("{class.west}/pair", `{"pair":["bo"]}`)) == "409 published"
    expect class.ann.post("{class.west}/unpublish", "").status() == 403
    expect class.ida.post("{class.west}/unpublish", "").status() == 204
    expect draw(class.ann, class.west, beds(0, "b")).status() == 200
    expect refusal(class.publish(class.west)) == "409 unsettled_edge"
  })
}

test "of two sheets that disagree and are published at once, only one gets through" {
  with_server(() => {
    class = new_class()
    class.draw_beds("a", "b")
    statuses = simulate(
      only: [],
      () => tasks.map_index(2, i => class.publish([class.west, class.east][i]).status()),
    )
    expect statuses.sorted() == [204, 409]
  })
}

test "a save that races with publishing doesn't get onto the map unreviewed" {
  with_server(() => {
    class = new_class()
    class.draw_beds("a", "a")
    statuses = simulate(only: [], () => tasks.map_index(2, i => {
      if i == 0 {
        return class.ida.post("{class.west}/publish", `{"revision":1}`).status()
      }

      class.ann.put("{class.west}/draft", draft_body(1, beds(0, "b"))).status()
    }))

    expect statuses == [204, 409] or statuses == [409, 200]
  })
}
