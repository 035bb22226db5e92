import keys
import server/scenarios
import ./scenes {
  add_customer, add_plugin, add_reseller, column, developer, sell, test_keys, with_server,
}

with scenarios
with Keys, keys.KeyChecks = test_keys()

test "a customer sees their purchases from every seller, and a reseller only their own sales" {
  with_server(() => {
    (ann, bo, shop) = (add_customer("ann"), add_customer("bo"), add_reseller("shop"))
    echo = add_plugin("Echo", 10_000)
    direct = sell(developer(), ann.email, "1", [echo], 10_000).int_at("id")
    resold = sell(shop.client, "ANN@example.com", "1", [echo], 8_000).int_at("id")

    expect column(ann.client.get("/purchases"), "items", "id") == [direct, resold]
    expect column(shop.client.get("/purchases"), "items", "id") == [resold]
    expect column(developer().get("/purchases?customer_id={ann.id}"), "items", "id")
      == [direct, resold]
    expect bo.client.get("/purchases?customer_id={ann.id}").int_at("items.size") == 0
    expect bo.client.get("/purchases/{direct}").status() == 404
    expect shop.client.get("/purchases/{direct}").status() == 404
    expect sell(ann.client, ann.email, "2", [echo], 0).status() == 403
  })
}

test "a customer and the developer are shown the customer's id, and a reseller isn't" {
  with_server(() => {
    (ann, shop) = (add_customer("ann"), add_reseller("shop"))
    receipt = sell(shop.client, ann.email, "1", [add_plugin("Echo", 10_000)], 8_000)
    _ = scenes.refund(shop.client, receipt.int_at("id"))
    expect not receipt.contains("customer_id")
    expect shop.client.get("/purchases?customer_id={ann.id}").status() == 403

    for list in ["/purchases", "/refunds"] {
      expect column(developer().get(list), "items", "customer_id") == [ann.id]
      expect column(ann.client.get(list), "items", "customer_id") == [ann.id]
      expect column(shop.client.get(list), "items", "seller_id") == [shop.id]
      expect not shop.client.get(list).contains("customer_id")
    }
  })
}
