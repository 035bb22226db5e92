import keys
import tasks
import server/scenarios
import ./scenes {
  add_customer, add_plugin, column, developer, is_conflict, sell, test_keys, with_server,
}

with scenarios
with Keys, keys.KeyChecks = test_keys()

test "what was paid is shared by list price, and a later price doesn't change that" {
  with_server(() => {
    (echo, tape) = (add_plugin("Echo", 10_000), add_plugin("Tape", 5_000, :promised))
    id = sell(developer(), "ann@example.com", "order 1", [tape, echo], 10_000).int_at("id")
    expect developer().patch("/plugins/{tape}", `{"price_cents":1}`).status() == 200

    receipt = developer().get("/purchases/{id}")
    expect column(receipt, "lines", "plugin_id") == [echo, tape]
    expect column(receipt, "lines", "share_cents") == [6_667, 3_333]
  })
}

test "a sale that's reported twice at once, for a new customer, is recorded once" {
  with_server(() => {
    echo = add_plugin("Echo", 10_000)
    replies = tasks.map_index(2, _ => sell(developer(), "ann@example.com", "1", [echo], 10_000))
    expect replies.count(reply => reply.status() == 201) == 1
    expect replies.count(reply => is_conflict(reply, "reference_taken")) == 1
    expect developer().get("/purchases?reference=1").int_at("items.size") == 1
    expect developer().get("/accounts").int_at("items.size") == 1
  })
}

test "a bad sale leaves nothing behind" {
  with_server(() => {
    echo = add_plugin("Echo", 10_000)
    expect sell(developer(), "ann@example.com", "1", [], 100).status() == 400
    expect sell(developer(), "ann@example.com", "1", [echo, 99], 100).status() == 400
    expect sell(developer(), "ann@example.com", "1", [echo], -1).status() == 400
    expect sell(developer(), "ann@example.com", "", [echo], 100).status() == 400
    expect developer().get("/purchases").int_at("items.size") == 0
    expect developer().get("/accounts").int_at("items.size") == 0
  })
}

test "a sale and a checkout need a plugin before anything is looked for, but a bundle doesn't" {
  with_server(() => {
    ann = add_customer("ann")
    nobody = scenes.Person { ..copy ann, id: 99 }
    for refused in [
      sell(developer(), ann.email, "1", [], 0),
      scenes.check_out(nobody, 99, "named", 0, []),
    ] {
      expect refused.status() == 400 and refused.body == `{"error":"a sale needs a plugin"}`
    }

    empty = `{"name":"Empty","price_cents":0,"plugin_ids":[]}`
    expect developer().post("/bundles", empty).status() == 201
  })
}
