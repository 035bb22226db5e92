import keys
import server/scenarios
import ./scenes { add_bundle, add_customer, add_plugin, developer, test_keys, with_server }

with scenarios
with Keys, keys.KeyChecks = test_keys()

test "a bundle can hold a title that's still to come, and can grow" {
  with_server(() => {
    (echo, tape) = (add_plugin("Echo", 9_900), add_plugin("Tape", 4_900, :promised))
    path = "/bundles/{add_bundle("Studio", 12_000, [tape])}"
    ann = add_customer("ann").client
    expect ann.get("/bundles").json_at("items.0.plugin_ids") == "[{tape}]"

    expect ann.patch(path, `{"price_cents":1}`).status() == 403
    expect developer().patch(path, "\{\"plugin_ids\":[{tape},{echo}]}").status() == 200
    expect ann.get(path).json_at("plugin_ids") == "[{echo},{tape}]"
    expect ann.get(path).int_at("price_cents") == 12_000
  })
}

test "a bundle can't name a plugin twice, or one that doesn't exist" {
  with_server(() => {
    echo = add_plugin("Echo", 9_900)
    for ids in ["[{echo},{echo}]", "[{echo},99]"] {
      body = "\{\"name\":\"Studio\",\"price_cents\":1,\"plugin_ids\":{ids}}"
      expect developer().post("/bundles", body).status() == 400
    }

    expect developer().get("/bundles").int_at("items.size") == 0
    expect developer().get("/bundles/1").status() == 404
  })
}

test "a change to another bundle's name is refused whole, though a plugin may have that name" {
  with_server(() => {
    a = add_plugin("A", 10_000)
    _ = add_bundle("X", 100, [a])
    path = "/bundles/{add_bundle("Y", 100, [a])}"
    expect developer().patch(path, `{"name":"X","price_cents":5}`).status() == 409
    kept = developer().get(path)
    expect kept.text_at("name") == "Y" and kept.int_at("price_cents") == 100

    namesake = `{"name":"X","price_cents":5,"status":"released"}`
    expect developer().post("/plugins", namesake).status() == 201
  })
}
