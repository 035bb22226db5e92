import keys
import server/scenarios
import ./scenes {
  add_customer, add_plugin, add_reseller, column, developer, is_conflict, refund, sell, test_keys,
  undelivered, with_server,
}

with scenarios
with Keys, keys.KeyChecks = test_keys()

test "the developer sees what's been paid for each promised title, less refunds" {
  with_server(() => {
    (shop, echo) = (add_reseller("shop"), add_plugin("Echo", 10_000))
    (tape, _) = (add_plugin("Tape", 5_000, :promised), add_plugin("Room", 5_000, :promised))
    _ = sell(developer(), "ann@example.com", "1", [echo, tape], 12_000)
    resold = sell(shop.client, "bo@example.com", "1", [tape], 3_000).int_at("id")
    expect column(developer().get("/undelivered"), "titles", "paid_cents") == [7_000, 0]
    expect column(developer().get("/undelivered"), "titles", "lines") == [2, 0]

    _ = refund(shop.client, resold)
    expect undelivered() == 4_000
    expect shop.client.get("/undelivered").status() == 403
  })
}

test "a release fulfills the promised lines that still stand" {
  with_server(() => {
    (ann, tape) = (add_customer("ann"), add_plugin("Tape", 5_000, :promised))
    kept = sell(developer(), ann.email, "1", [tape], 4_000).int_at("id")
    returned = sell(developer(), "bo@example.com", "2", [tape], 4_500).int_at("id")
    _ = refund(developer(), returned)
    expect ann.client.get("/purchases/{kept}").text_at("lines.0.state") == "promised"
    expect ann.client.post("/plugins/{tape}/release", "").status() == 403

    released = developer().post("/plugins/{tape}/release", "")
    expect released.int_at("fulfilled_lines") == 1 and released.int_at("delivered_cents") == 4_000
    expect ann.client.get("/purchases/{kept}").text_at("lines.0.state") == "fulfilled"
    expect developer().get("/purchases/{returned}").text_at("lines.0.state") == "refunded"
    expect undelivered() == 0
    expect is_conflict(developer().post("/plugins/{tape}/release", ""), "not_promised")
    expect developer().post("/plugins/99/release", "").status() == 404
  })
}
