// Tests of the whole server: who can reach what, and what a failure leaves behind.
import keys
import server/access_test { Customer }
import server/request_search
import server/scenarios
import ./scenes {
  add_bundle, add_customer, add_plugin, add_reseller, ask_price, cancel_title, check_out, column,
  developer, refund, sell, test_keys, with_server,
}

with scenarios
with Keys, keys.KeyChecks = test_keys()

fn with_catalog(scene: fn()) {
  with_server(() => {
    _ = add_bundle("Both", 12_000, [
      add_plugin("Echo", 10_000),
      add_plugin("Tape", 5_000, :promised),
    ])
    scene()
  })
}

// A customer, and a reseller who sells only to them.
fn set_up_customer(name: Str) -> Customer {
  // The test has the developer replace the first account's token, which signs that account out.
  _ = add_customer("{name}.spare")

  (customer, shop) = (add_customer(name), add_reseller("{name}.shop"))
  echo = customer.client.get("/plugins").int_at("items.0.id")
  _ = ask_price(customer, customer.client.get("/bundles").int_at("items.0.id"))
  _ = customer.client.get("/customers/{customer.id}/plugins")

  for i in 0..5 {
    id = sell(shop.client, customer.email, "{name} {i}", [echo], 8_000).int_at("id")
    if i < 3 { _ = refund(shop.client, id) }
  }

  _ = shop.client.post("/refunds/{shop.client.get("/refunds").int_at("items.0.id")}/paid", "")

  bundle = customer.client.get("/bundles").int_at("items.0.id")
  offer = ask_price(customer, bundle)
  sold = check_out(
    customer,
    bundle,
    "{name} all",
    offer.int_at("price_cents"),
    column(offer, "shares", "plugin_id"),
  )
  _ = refund(developer(), sold.int_at("id"))

  for list in ["/purchases", "/refunds"] {
    _ = shop.client.get("{list}?after={shop.client.get("{list}?limit=1").text_at("next")}")
  }

  Customer {
    people: [shop.client, customer.client],
    staff: [developer()],
    staff_only: [
      "/accounts/*",
      "/undelivered",
      "POST PATCH /plugins/*",
      "POST PATCH /bundles/*",
      "/customers/:id/completions",
    ],
    refused: [
      (customer.client, "POST PATCH /*"),
      (shop.client, "POST PATCH /* except /purchases/* /refunds/*"),
      (shop.client, "/* except /me /plugins/* /bundles/* /purchases/* /refunds/* /healthz"),
    ],
  }
}

// This finds each route by itself, and fails if one customer or reseller can see or change
// another's data, or use a route of the developer's. The catalog is the same for everyone.
test "each route keeps customers and resellers apart" {
  set_time_limit(5m)
  access_test.run(with_catalog, set_up_customer, [
    :shared("GET /plugins/*"),
    :shared("GET /bundles/*"),
    :shared_input("GET /customers/:id/quotes/:bundle_id", "bundle_id"),
    :shared_input("POST /purchases", "plugin_ids.0"),
  ])
}

// The developer acts too, on a reseller's sale that has been credited toward a promised title.
fn set_up_completion(name: Str) -> Customer {
  (customer, shop) = (add_customer(name), add_reseller("{name}.shop"))
  (echo, tape) = (add_plugin("{name} Echo", 10), add_plugin("{name} Tape", 5, :promised))
  both = add_bundle("{name} Both", 12, [echo, tape])
  _ = refund(shop.client, sell(shop.client, customer.email, "{name} 1", [tape], 4).int_at("id"))
  _ = sell(shop.client, customer.email, "{name} 2", [echo], 8)
  _ = check_out(customer, both, "{name} 3", ask_price(customer, both).int_at("price_cents"))
  Customer { people: [developer(), shop.client, customer.client] }
}

// A search takes about half a minute. request_search.Seed has all 128 of them.
type Seed = u8 where it < 4

test "no request breaks one of the database's rules, panics or gets a 500" (seed: Seed) {
  set_time_limit(5m)
  request_search.run(with_server, seed, set_up_completion)
}

test "only the developer can use the developer's routes" {
  with_catalog(() => {
    (ann, shop) = (add_customer("ann"), add_reseller("shop"))
    routes: List<(Text, Text)> = [
      ("GET", "/accounts"),
      ("POST", "/accounts"),
      ("POST", "/accounts/{ann.id}/token"),
      ("GET", "/undelivered"),
      ("POST", "/plugins"),
      ("PATCH", "/plugins/2"),
      ("POST", "/plugins/2/release"),
      ("POST", "/plugins/2/cancel"),
      ("POST", "/bundles"),
      ("PATCH", "/bundles/1"),
      ("POST", "/customers/{ann.id}/completions"),
    ]

    for (method, path) in routes {
      expect ann.client.call(method, path, "").status() == 403
      expect shop.client.call(method, path, "").status() == 403
      expect scenarios.anonymous().call(method, path, "").status() == 401
      expect scenes.with_token("forger", "a token that was never issued")
          .call(method, path, "")
          .status()
        == 401
    }
  })
}

test "whatever fails, a checkout and a cancellation that are sent again each happen once" {
  set_time_limit(5m)
  with_server(() => {
    ann = add_customer("ann")
    (echo, tape) = (add_plugin("Echo", 10_000), add_plugin("Tape", 10_000, :promised))
    both = add_bundle("Both", 15_000, [echo, tape])
    first = sell(developer(), ann.email, "1", [echo], 10_000).int_at("id")

    simulate(() => {
      if check_out(ann, both, "2", 5_000).end is :status(201) { _ = cancel_title(tape) }
    })

    _ = (check_out(ann, both, "2", 5_000), cancel_title(tape))
    expect column(developer().get("/purchases"), "items", "paid_cents") == [10_000, 5_000]
    expect developer().get("/purchases/{first}").int_at("lines.0.credited_cents") == 10_000
    expect column(developer().get("/refunds"), "items", "cents") == [5_000]
    expect developer().get("/bundles/{both}").int_at("price_cents") == 7_500
  })
}

test "a refund that's sent again under its idempotency key gets the first reply" {
  with_server(() => {
    id = sell(developer(), "ann@example.com", "1", [add_plugin("Echo", 10_000)], 10_000)
      .int_at("id")
    store = developer().with_header("idempotency-key", "k")
    _ = simulate(only: [:lost_reply], () => refund(store, id))
    expect refund(store, id).int_at("refunded_cents") == 10_000
    expect developer().get("/refunds").int_at("items.size") == 1
  })
}
