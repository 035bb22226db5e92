import keys
import server/scenarios
import ./scenes {
  add_customer, add_plugin, add_reseller, developer, library, sell, test_keys, with_server,
}

with scenarios
with Keys, keys.KeyChecks = test_keys()

test "a library lists each plugin once, wherever it was bought" {
  with_server(() => {
    (ann, shop) = (add_customer("ann"), add_reseller("shop"))
    (echo, tape) = (add_plugin("Echo", 10_000), add_plugin("Tape", 5_000, :promised))
    expect library(ann).is_empty()

    _ = sell(developer(), ann.email, "1", [echo], 10_000)
    _ = sell(shop.client, ann.email, "1", [echo, tape], 9_000)
    expect library(ann) == [echo, tape]
    expect ann.client.get("/customers/{ann.id}/plugins").text_at("plugins.1.status") == "promised"
  })
}

test "only its customer and the developer see a library" {
  with_server(() => {
    (ann, bo, shop) = (add_customer("ann"), add_customer("bo"), add_reseller("shop"))
    path = "/customers/{ann.id}/plugins"
    expect developer().get(path).status() == 200
    expect bo.client.get(path).status() == 404
    expect shop.client.get(path).status() == 404
    expect developer().get("/customers/{shop.id}/plugins").status() == 404
  })
}
