import keys
import tasks
import server/scenarios
import ./scenes {
  add_customer, add_plugin, add_reseller, column, developer, is_conflict, library, refund, sell,
  test_keys, with_server,
}

with scenarios
with Keys, keys.KeyChecks = test_keys()

test "a refund removes only the plugins that no other purchase covers" {
  with_server(() => {
    (ann, shop) = (add_customer("ann"), add_reseller("shop"))
    (echo, tape) = (add_plugin("Echo", 10_000), add_plugin("Tape", 5_000))
    single = sell(shop.client, ann.email, "1", [echo], 8_000).int_at("id")
    pair = sell(developer(), ann.email, "1", [echo, tape], 12_000).int_at("id")

    unwound = refund(developer(), pair)
    expect unwound.int_at("refunded_cents") == 12_000
    expect column(unwound, "refunds", "cents") == [8_000, 4_000]
    expect unwound.json_at("removed_plugin_ids") == "[{tape}]"
    expect library(ann) == [echo]
    expect column(ann.client.get("/purchases/{pair}"), "lines", "refunded_cents") == [8_000, 4_000]

    expect refund(developer(), single).json_at("removed_plugin_ids") == "[{echo}]"
    expect library(ann).is_empty()
  })
}

test "a reseller refunds only their own sales, and isn't told what else the customer has" {
  with_server(() => {
    (ann, shop, echo) = (add_customer("ann"), add_reseller("shop"), add_plugin("Echo", 10_000))
    direct = sell(developer(), ann.email, "1", [echo], 10_000).int_at("id")
    resold = sell(shop.client, ann.email, "1", [echo], 8_000).int_at("id")
    expect refund(shop.client, direct).status() == 404
    expect refund(ann.client, direct).status() == 403

    unwound = refund(shop.client, resold)
    expect unwound.int_at("refunded_cents") == 8_000
    expect not unwound.contains("removed_plugin_ids")
  })
}

test "a purchase that's refunded twice at once is paid back once" {
  with_server(() => {
    echo = add_plugin("Echo", 10_000)
    id = sell(developer(), "ann@example.com", "1", [echo], 10_000).int_at("id")
    replies = tasks.map_index(2, _ => refund(developer(), id))
    expect replies.count(reply => reply.status() == 200) == 1
    expect replies.count(reply => is_conflict(reply, "already_refunded")) == 1
    expect developer().get("/purchases/{id}").int_at("lines.0.refunded_cents") == 10_000
  })
}

test "a refund is listed as unpaid until its seller has paid it" {
  with_server(() => {
    (ann, shop, echo) = (add_customer("ann"), add_reseller("shop"), add_plugin("Echo", 10_000))
    _ = refund(developer(), sell(developer(), "bo@example.com", "1", [echo], 10_000).int_at("id"))
    _ = refund(developer(), sell(shop.client, ann.email, "1", [echo], 8_000).int_at("id"))
    expect column(developer().get("/refunds"), "items", "cents") == [10_000, 8_000]
    expect column(ann.client.get("/refunds"), "items", "cents") == [8_000]
    expect column(shop.client.get("/refunds?is_paid=false"), "items", "cents") == [8_000]

    [direct, resold] =
      column(developer().get("/refunds"), "items", "id") else panic("there are two")
    expect shop.client.post("/refunds/{direct}/paid", "").status() == 404
    expect ann.client.post("/refunds/{resold}/paid", "").status() == 403
    expect shop.client.post("/refunds/{resold}/paid", "").is_time_near("paid_at", 0s)
    expect is_conflict(shop.client.post("/refunds/{resold}/paid", ""), "already_paid")
    expect column(developer().get("/refunds?is_paid=false"), "items", "id") == [direct]
    expect column(developer().get("/refunds?is_paid=true"), "items", "id") == [resold]
  })
}
