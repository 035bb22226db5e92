import keys
import server/scenarios
import ./scenes { add_customer, add_plugin, developer, test_keys, with_server }

with scenarios
with Keys, keys.KeyChecks = test_keys()

test "the developer adds plugins, and a customer browses them" {
  with_server(() => {
    (echo, tape) = (add_plugin("Echo", 9_900), add_plugin("Tape", 4_900, :promised))
    ann = add_customer("ann").client
    expect ann.get("/plugins").int_at("items.size") == 2
    expect ann.get("/plugins?status=promised").int_at("items.0.id") == tape
    expect ann.get("/plugins/{echo}").int_at("price_cents") == 9_900
    expect ann.get("/plugins/99").status() == 404
    expect ann.patch("/plugins/{echo}", `{"price_cents":1}`).status() == 403
  })
}

test "a plugin's name and price can be edited, but not its status" {
  with_server(() => {
    path = "/plugins/{add_plugin("Tape", 4_900, :promised)}"
    expect developer().patch(path, `{"price_cents":5900}`).text_at("name") == "Tape"
    expect developer().get(path).int_at("price_cents") == 5_900
    expect developer().patch(path, `{"status":"released"}`).status() == 400
  })
}

test "a plugin needs a name of its own and a price in range" {
  with_server(() => {
    _ = add_plugin("Echo", 9_900)
    for (body, status) in [
      (`{"name":"Echo","price_cents":1,"status":"released"}`, 409),
      (`{"name":" ","price_cents":1,"status":"released"}`, 400),
      (`{"name":"Tape","price_cents":-1,"status":"released"}`, 400),
      (`{"name":"Tape","price_cents":100000001,"status":"released"}`, 400),
      (`{"name":"Tape","price_cents":1,"status":"canceled"}`, 400),
    ] {
      expect developer().post("/plugins", body).status() == status
    }
  })
}

test "a change to another plugin's name is refused whole" {
  with_server(() => {
    _ = add_plugin("X", 100)
    path = "/plugins/{add_plugin("Y", 100)}"
    expect developer().patch(path, `{"name":"X","price_cents":5}`).status() == 409
    kept = developer().get(path)
    expect kept.text_at("name") == "Y" and kept.int_at("price_cents") == 100
  })
}
