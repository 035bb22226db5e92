// Each test plays a scene with and without a secret, and compares all that outsiders are sent by
// every route.
import keys
import server/db
import server/scenarios { anonymous }
import server/test_db
import server/two_worlds
import ./scenes {
  Person, add_bundle, add_customer, add_plugin, add_reseller, check_out, developer, refund, sell,
  test_keys, with_server,
}

with scenarios
with Keys, keys.KeyChecks = test_keys()

// NOTES.md allows these three ids to show how many rows there are in all, so both worlds go on from
// the same numbers. Accounts' ids aren't excused.
fn level_counters() {
  with db.Pool = db.new_pool(), db.Db = test_db.of_scene() {
    _ = db.execute("""
      select setval('purchase_id_seq', 100), setval('line_id_seq', 100), setval('refund_id_seq', 100)
      """)
  }
}

// Takes a $0 sale and a paid one through every step that a reseller can.
fn probe(shop: Person, email: Str, plugin_ids: List<Int>) {
  for paid in [0, 9_000] {
    id = sell(shop.client, email, "{email} {paid}", plugin_ids, paid).int_at("id")
    expect shop.client.post("/purchases/{id}/refund", `{"cents": 500}`).status() == 400
    expect refund(shop.client, id).status() == 200
  }

  id = shop.client.get("/refunds?is_paid=false").int_at("items.0.id")
  expect shop.client.post("/refunds/{id}/paid", "").status() == 200
}

test "a reseller can't tell whether an address is a customer, or what it has bought elsewhere" {
  set_time_limit(5m)
  two_worlds.run(with_server, worlds => {
    (shop, rival, bo) = (add_reseller("shop"), add_reseller("rival"), add_customer("bo"))
    (echo, tape) = (add_plugin("Echo", 10_000), add_plugin("Tape", 5_000, :promised))
    both = add_bundle("Both", 12_000, [echo, tape])
    _ = sell(shop.client, bo.email, "Bo's", [echo, tape], 11_000)

    // Ann is a customer in only one world. Her sales have references that the shop will use too.
    _ = worlds.secretly(
      owner: developer(),
      outsiders: [shop.client, bo.client, anonymous()],
      () => {
        _ = sell(developer(), "cy@example.com", "Cy's", [echo], 10_000)
        returned = sell(rival.client, "ann@example.com", "ann@example.com 0", [tape], 4_000)
        _ = refund(rival.client, returned.int_at("id"))
        sell(developer(), "ann@example.com", "ann@example.com 9000", [echo], 10_000)
      },
    )

    level_counters()
    probe(shop, "ann@example.com", [echo, tape])

    // These include Ann's id, and what she'd have to pay.
    guess = "\{\"bundle_id\":{both},\"reference\":\"guess\",\"paid_cents\":2000}"
    for client in [shop.client, bo.client, anonymous()] {
      for id in 4..8 { _ = client.post("/customers/{id}/completions", guess) }
    }

    // Some of these rows exist in only one world.
    for id in 1..6 {
      for path in ["/purchases/{id}/refund", "/refunds/{id}/paid", "/accounts/{id + 3}/token"] {
        _ = (shop.client.post(path, `{"cents": 500}`), shop.client.post("{path}?cents=500", ""))
      }
    }

    worlds.also_get(["/purchases?limit=1", "/refunds?limit=1", "/purchases?customer_id="])
    worlds.also_get(List.filled_by(8, id => "/purchases?customer_id={id}"))

    // The shop has sold to Ann by now, but never to Cy.
    for email in ["ann@example.com", "cy@example.com"] {
      for list in ["/purchases", "/refunds"] {
        path = scenes.by_address(list, email)
        worlds.also_get([path, "{path}&limit=1", "{path}&after=x", "{path}&customer_id=5"])
      }
    }
  })
}

test "a reseller whose sale was credited can't tell toward what, or what else was" {
  set_time_limit(5m)
  two_worlds.run(with_server, worlds => {
    (shop, ann, bo) = (add_reseller("shop"), add_customer("ann"), add_customer("bo"))
    (echo, room) = (add_plugin("Echo", 10_000), add_plugin("Room", 7_000))
    tape = add_plugin("Tape", 5_000, :promised)
    small = add_bundle("Small", 12_000, [echo, room])
    large = add_bundle("Large", 20_000, [echo, room, tape])
    resold = sell(shop.client, ann.email, "resold", [echo], 8_000).int_at("id")

    _ = worlds.secretly_either(
      owner: ann.client,
      outsiders: [shop.client, bo.client],
      () => check_out(ann, small, "small", 4_000),
      () => {
        _ = sell(developer(), ann.email, "direct", [room], 7_000)
        check_out(ann, large, "large", 5_000)
      },
    )

    expect shop.client.get("/purchases/{resold}").int_at("lines.0.credited_cents") == 8_000
    expect refund(shop.client, resold).int_at("refunded_cents") == 0
    expect scenes.cancel_title(tape).status() == 200
    level_counters()
    probe(shop, ann.email, [room, tape])
  })
}

test "a reseller can't tell whether their sale's credit was carried on" {
  set_time_limit(5m)
  two_worlds.run(with_server, worlds => {
    (shop, ann) = (add_reseller("shop"), add_customer("ann"))
    (echo, room) = (add_plugin("Echo", 10_000), add_plugin("Room", 7_000))
    large = add_bundle("Large", 20_000, [echo, room, add_plugin("Tape", 5_000)])
    resold = sell(shop.client, ann.email, "resold", [echo], 8_000).int_at("id")
    small = check_out(ann, add_bundle("Small", 12_000, [echo, room]), "small", 4_000).int_at("id")

    _ = worlds.secretly(owner: ann.client, outsiders: [shop.client], () => {
      expect check_out(ann, large, "large", 8_000).int_at("credits.0.carried_cents") == 8_000
      refund(developer(), small)
    })

    level_counters()
    expect refund(shop.client, resold).int_at("refunded_cents") == 0
  })
}
