import json
import keys
import server/scenarios { TestClient }
import server/test_db
import ./scenes {
  add_bundle, refund, with_token, add_customer, add_plugin, add_reseller, cancel_title, developer,
  library, refuses_field, sell, test_keys, undelivered, with_server,
}

with scenarios
with Keys, keys.KeyChecks = test_keys()

// ## Bodies

test "a request to refund part of a purchase refunds nothing" {
  with_server(() => {
    (ann, a, b) = (add_customer("ann"), add_plugin("A", 10_000), add_plugin("B", 10_000))
    path = "/purchases/{sell(developer(), ann.email, "1", [a, b], 15_000).int_at("id")}/refund"
    expect developer().post(path, `{"cents": 500}`).status() == 400
    expect developer().post(path, "\{\"plugin_ids\": [{a}]}").status() == 400
    expect developer().post(path, "plugin=1", :text).status() == 400
    expect developer().post("{path}?plugin_id={a}", "").status() == 400
    expect library(ann) == [a, b] and developer().get("/refunds").int_at("items.size") == 0

    expect developer().post(path, `{}`).int_at("refunded_cents") == 15_000
  })
}

test "a cancellation, a release, a payout or a token that's asked for with terms doesn't happen" {
  with_server(() => {
    (ann, t) = (add_customer("ann"), add_plugin("T", 10_000, :promised))
    _ = sell(developer(), ann.email, "1", [t], 10_000)
    expect developer().post("/plugins/{t}/cancel", `{"dry_run": true}`).status() == 400
    expect developer().post("/plugins/{t}/cancel?dry_run=true", "").status() == 400
    expect developer().post("/plugins/{t}/release", `{"on": "2027-06-01"}`).status() == 400
    expect developer().get("/plugins/{t}").text_at("status") == "promised"
    expect undelivered() == 10_000

    expect cancel_title(t).int_at("refunded_cents") == 10_000
    id = developer().get("/refunds").int_at("items.0.id")
    expect developer().post("/refunds/{id}/paid", `{"cents": 100}`).status() == 400
    expect developer().get("/refunds?is_paid=false").int_at("items.0.id") == id

    expect developer().post("/accounts/{ann.id}/token", `{"days": 1}`).status() == 400
    expect ann.client.get("/me").status() == 200
  })
}

test "a refused body doesn't tell a reseller whether another's sale exists" {
  with_server(() => {
    (shop, rival, a) = (add_reseller("shop"), add_reseller("rival"), add_plugin("A", 10_000))
    id = sell(rival.client, "ann@example.com", "1", [a], 10_000).int_at("id")
    real = shop.client.post("/purchases/{id}/refund", `{"cents": 500}`)
    absent = shop.client.post("/purchases/99/refund", `{"cents": 500}`)
    expect real.status() == 400 and absent.status() == 400 and real.body == absent.body
    expect developer().get("/refunds").int_at("items.size") == 0
  })
}

test "an empty object may have spaces, and a caller's role is judged before their body" {
  with_server(() => {
    (ann, shop, t) = (add_customer("ann"), add_reseller("shop"), add_plugin("T", 10_000, :promised))
    expect ann.client.post("/purchases/1/refund", `{"cents": 500}`).status() == 403
    expect shop.client.post("/plugins/{t}/cancel", `{"dry_run": true}`).status() == 403
    expect developer().post("/plugins/{t}/cancel", "\{ }\n").status() == 200
  })
}

// ## Query parameters

test "a mistyped or empty filter is refused by name" {
  with_server(() => {
    expect refuses_field(developer().get("/refunds?isPaid=false"), "isPaid")
    expect refuses_field(developer().get("/refunds?is_paid="), "is_paid")
    expect refuses_field(developer().get("/accounts?email="), "email")
    expect refuses_field(developer().get("/purchases?customer_id="), "customer_id")
    expect refuses_field(developer().get("/bundles?after="), "after")
    expect refuses_field(developer().get("/undelivered?plugin_id=1"), "plugin_id")

    expect developer().get("/refunds?is_paid=false&limit=1").status() == 200
    expect developer().get("/healthz?x=1").status() == 200
    expect scenarios.anonymous().get("/refunds?isPaid=false").status() == 401
  })
}

// ## Sizes

test "a name or a reference has up to 200 characters, however many bytes those take" {
  with_server(() => {
    (ann, a) = (add_customer("ann"), add_plugin("A", 10_000))
    for length in [200, 201] {
      text = "é".repeat(length)
      named = json.object().put("name", text).put("price_cents", 1)
      for (field, reply) in [
        ("name", developer().post("/plugins", named.put("status", "released").finish())),
        ("name", developer().post("/bundles", named.put("plugin_ids", [a]).finish())),
        ("reference", sell(developer(), ann.email, text, [a], 10_000)),
      ] {
        expect if length == 200 { reply.status() == 201 } else { refuses_field(reply, field) }
      }
    }
  })
}

test "a body has up to 65,536 bytes" {
  with_server(() => {
    plugin = `{"name":"A","price_cents":10000,"status":"released"}`
    expect developer().post("/plugins", plugin.pad_end(65_537)).status() == 413
    expect developer().post("/plugins", plugin.pad_end(65_536)).status() == 201
  })
}

test "a page has up to 100 items" {
  with_server(() => {
    for n in 0..101 { _ = add_plugin("{n}", 100) }
    expect developer().get("/plugins?limit=100").int_at("items.size") == 100
    expect refuses_field(developer().get("/plugins?limit=101"), "limit")
  })
}

// ## Every route, including any that's added later

// Each table gets a row 2 that its writes would change, so these paths all name it.
fn set_up_every_route() -> List<(Text, Text)> {
  ann = add_customer("ann")
  (a, t) = (add_plugin("A", 10_000), add_plugin("T", 10_000, :promised))
  _ = (add_bundle("One", 9_000, [a]), add_bundle("Both", 15_000, [a, t]))
  _ = refund(developer(), sell(developer(), ann.email, "1", [a, t], 15_000).int_at("id"))
  _ = sell(developer(), ann.email, "2", [a], 10_000)

  routes = scenarios.served_routes().filter(((_, pattern)) => pattern != "/healthz")
  expect routes.size >= 24
  routes.map(
    ((method, pattern)) => (method, pattern.replace(":id", "2").replace(":bundle_id", "2"))
  )
}

fn strangers() -> List<TestClient> {
  [scenarios.anonymous(), with_token("forger", "a token that was never issued")]
}

test "no write ignores a body" {
  with_server(() => {
    writes = set_up_every_route().filter(((method, _)) => method != "GET")
    before = test_db.read_rows()
    for (method, path) in writes {
      for body in [
        `{"x": 1}`,
        `{"x": null}`,
        `{} {"x": 1}`,
        "[]",
        "null",
        "0",
        `""`,
        "x=1",
        "\{",
        " ",
      ] {
        expect developer().call(method, path, body).status() == 400
        expect developer().call(method, path, body, :form).status() == 400
        for stranger in strangers() { expect stranger.call(method, path, body).status() == 401 }
      }
    }

    expect test_db.read_rows() == before
  })
}

// Every name that some route takes, and a few that none does.
const names: List<Text> = [
  "after", "limit", "email", "status", "customer_id", "customer_email", "reference", "is_paid",
  "purchase_id", "id", "Limit", "limit.0", "dry_run",
]

// A handler that reads a parameter refuses to have it twice. So if the pair gets through, the name
// was let in and then ignored.
test "no route ignores a query parameter" {
  with_server(() => {
    routes = set_up_every_route()
    before = test_db.read_rows()
    for (method, path) in routes {
      for name in names {
        for query in ["{name}=1&{name}=1", "{name}=", "{name}"] {
          expect refuses_field(developer().call(method, "{path}?{query}", ""), name)
        }
      }

      for stranger in strangers() {
        expect stranger.call(method, "{path}?x=", "").status() == 401
      }
    }

    expect test_db.read_rows() == before
  })
}

test "a filter is applied or refused, however it's spelled" {
  with_server(() => {
    _ = set_up_every_route()
    for query in ["is%5Fpaid=true", "is_paid=%74rue", "&is_paid=true&"] {
      expect developer().get("/refunds?{query}").int_at("items.size") == 0
    }

    for value in ["+", "%20", "%00", "%", "null", "1;x=1"] {
      for name in ["is_paid", "purchase_id", "limit", "after"] {
        expect developer().get("/refunds?{name}={value}").status() == 400
      }
    }

    expect refuses_field(developer().get("/refunds?limit=1&is+paid=true"), "is paid")
    expect refuses_field(developer().get("/refunds??is_paid=true"), "?is_paid")
    expect developer().get("/refunds?=true").status() == 400
    expect developer().get("/refunds?").int_at("items.size") == 2
    expect developer().call("HEAD", "/refunds?is_paid=true", "").status() == 200
    expect developer().call("HEAD", "/refunds?isPaid=true", "").status() == 400
  })
}
