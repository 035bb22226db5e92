import keys
import server/scenarios
import ./scenes {
  add_customer, add_plugin, add_reseller, column, developer, is_conflict, refund, sell, test_keys,
  with_server,
}

with scenarios
with Keys, keys.KeyChecks = test_keys()

test "a refund is listed as unpaid until its seller has paid it" {
  with_server(() => {
    (ann, shop, echo) = (add_customer("ann"), add_reseller("shop"), add_plugin("Echo", 10_000))
    _ = refund(developer(), sell(developer(), "bo@example.com", "1", [echo], 10_000).int_at("id"))
    _ = refund(developer(), sell(shop.client, ann.email, "1", [echo], 8_000).int_at("id"))
    expect column(developer().get("/refunds"), "items", "cents") == [10_000, 8_000]
    expect column(ann.client.get("/refunds"), "items", "cents") == [8_000]
    expect column(shop.client.get("/refunds?is_paid=false"), "items", "cents") == [8_000]

    [direct, resold] =
      column(developer().get("/refunds"), "items", "id") else panic("there are two")
    expect shop.client.post("/refunds/{direct}/paid", "").status() == 404
    expect ann.client.post("/refunds/{resold}/paid", "").status() == 403
    expect shop.client.post("/refunds/{resold}/paid", "").is_time_near("paid_at", 0s)
    expect is_conflict(shop.client.post("/refunds/{resold}/paid", ""), "already_paid")
    expect column(developer().get("/refunds?is_paid=false"), "items", "id") == [direct]
    expect column(developer().get("/refunds?is_paid=true"), "items", "id") == [resold]
  })
}
