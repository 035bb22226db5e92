import keys
import tasks
import server/db
import server/scenarios
import server/test_db
import ./scenes {
  add_bundle, add_customer, add_plugin, add_reseller, cancel_title, column, developer, is_conflict,
  library, refund, sell, test_keys, undelivered, with_server,
}

with scenarios
with Keys, keys.KeyChecks = test_keys()

test "the developer sees what's been paid for each promised title, less refunds" {
  with_server(() => {
    (shop, echo) = (add_reseller("shop"), add_plugin("Echo", 10_000))
    (tape, _) = (add_plugin("Tape", 5_000, :promised), add_plugin("Room", 5_000, :promised))
    _ = sell(developer(), "ann@example.com", "1", [echo, tape], 12_000)
    resold = sell(shop.client, "bo@example.com", "1", [tape], 3_000).int_at("id")
    expect column(developer().get("/undelivered"), "titles", "paid_cents") == [7_000, 0]
    expect column(developer().get("/undelivered"), "titles", "lines") == [2, 0]

    _ = refund(shop.client, resold)
    expect undelivered() == 4_000
    expect shop.client.get("/undelivered").status() == 403
  })
}

test "what a refund held back for a bundle is still shown as undelivered, and canceling returns it" {
  with_server(() => {
    ann = add_customer("ann")
    (echo, tape) = (add_plugin("Echo", 10_000), add_plugin("Tape", 10_000, :promised))
    first = sell(developer(), ann.email, "1", [tape], 10_000).int_at("id")
    expect scenes.check_out(ann, add_bundle("Sale", 6_000, [echo, tape]), "2", 0).status() == 201
    expect refund(developer(), first).int_at("refunded_cents") == 4_000

    expect undelivered() == 6_000
    expect cancel_title(tape).int_at("refunded_cents") == 6_000
  })
}

test "a release fulfills the promised lines that still stand" {
  with_server(() => {
    (ann, tape) = (add_customer("ann"), add_plugin("Tape", 5_000, :promised))
    kept = sell(developer(), ann.email, "1", [tape], 4_000).int_at("id")
    returned = sell(developer(), "bo@example.com", "2", [tape], 4_500).int_at("id")
    _ = refund(developer(), returned)
    expect ann.client.get("/purchases/{kept}").text_at("lines.0.state") == "promised"
    expect ann.client.post("/plugins/{tape}/release", "").status() == 403

    released = developer().post("/plugins/{tape}/release", "")
    expect released.int_at("fulfilled_lines") == 1 and released.int_at("delivered_cents") == 4_000
    expect ann.client.get("/purchases/{kept}").text_at("lines.0.state") == "fulfilled"
    expect developer().get("/purchases/{returned}").text_at("lines.0.state") == "refunded"
    expect undelivered() == 0
    expect is_conflict(developer().post("/plugins/{tape}/release", ""), "not_promised")
    expect developer().post("/plugins/99/release", "").status() == 404
  })
}

test "a canceled title refunds the share that it had at each sale, whatever it costs now" {
  with_server(() => {
    ann = add_customer("ann")
    (echo, tape) = (add_plugin("Echo", 10_000), add_plugin("Tape", 5_000, :promised))
    first = sell(developer(), ann.email, "1", [echo, tape], 10_000).int_at("id")
    _ = developer().patch("/plugins/{tape}", `{"price_cents":30000}`)
    _ = sell(developer(), "bo@example.com", "2", [echo, tape], 10_000)
    _ = developer().patch("/plugins/{tape}", `{"price_cents":1}`)

    expect cancel_title(tape).int_at("refunded_cents") == 3_333 + 7_500
    expect column(developer().get("/refunds"), "items", "cents") == [3_333, 7_500]
    expect library(ann) == [echo] and undelivered() == 0
    expect ann.client.get("/purchases/{first}").text_at("lines.1.state") == "canceled"

    // That share isn't refunded again with the rest.
    expect refund(developer(), first).int_at("refunded_cents") == 6_667
  })
}

test "only a promised title can be canceled, and it stays canceled" {
  with_server(() => {
    (echo, tape) = (add_plugin("Echo", 10_000), add_plugin("Tape", 5_000, :promised))
    expect is_conflict(cancel_title(echo), "not_promised")
    expect add_reseller("shop").client.post("/plugins/{tape}/cancel", "").status() == 403
    expect cancel_title(tape).status() == 200
    expect is_conflict(cancel_title(tape), "not_promised")
    expect is_conflict(developer().post("/plugins/{tape}/release", ""), "not_promised")
  })
}

test "a canceled title leaves its bundles, and takes its share of their prices" {
  with_server(() => {
    (echo, tape) = (add_plugin("Echo", 10_000), add_plugin("Tape", 5_000, :promised))
    studio = add_bundle("Studio", 12_000, [echo, tape])
    _ = (add_bundle("Soon", 4_000, [tape]), add_bundle("Now", 9_000, [echo]))
    _ = cancel_title(tape)

    expect column(developer().get("/bundles"), "items", "price_cents") == [8_000, 0, 9_000]
    expect developer().get("/bundles/{studio}").json_at("plugin_ids") == "[{echo}]"
    put_back = developer().patch("/bundles/{studio}", "\{\"plugin_ids\":[{echo},{tape}]}")
    expect is_conflict(put_back, "plugin_canceled")
  })
}

test "a sale that's reported during or after a cancellation gets its share back too" {
  with_server(() => {
    (echo, tape) = (add_plugin("Echo", 10_000), add_plugin("Tape", 5_000, :promised))
    statuses = tasks.map_index(3, i => {
      if i == 1 { return cancel_title(tape).status() }
      sell(developer(), "ann@example.com", "{i}", [echo, tape], 12_000).status()
    })

    expect statuses == [201, 200, 201]

    late = sell(developer(), "bo@example.com", "late", [echo, tape], 12_000)
    expect column(late, "lines", "refunded_cents") == [0, 4_000]
    expect column(developer().get("/refunds"), "items", "cents") == [4_000, 4_000, 4_000]
  })
}

test "a canceled title refunds every line, even if one batch can't hold them" {
  set_time_limit(5m)
  with_server(() => {
    tape = add_plugin("Tape", 10_000, :promised)

    // A batch's worth are written directly, since sending each would take minutes. That's done in
    // parts, since a test's statement is cut off after about 20 seconds.
    with db.Pool = db.new_pool(), db.Db = test_db.of_scene() {
      for first in 1..=10 {
        _ = db.execute("""
          with buyers as (
            insert into account (role, email)
            select 'customer', n || '@example.com'
            from generate_series({first}, {ledger.batch_size}, 10) n
            returning id, email
          ), sold as (
            insert into purchase (customer_id, seller_id, reference, paid_cents)
            select id, 1, email, 100 from buyers returning id
          )
          insert into line (purchase_id, plugin_id, share_cents) select id, {tape}, 100 from sold
          """)
      }
    }

    newest = sell(developer(), "ann@example.com", "newest", [tape], 100).int_at("id")
    canceled = cancel_title(tape)
    expect canceled.status() == 200
    expect canceled.int_at("refunded_lines") == ledger.batch_size + 1
    expect canceled.int_at("refunded_cents") == 100 * (ledger.batch_size + 1)
    expect column(developer().get("/refunds?purchase_id={newest}"), "items", "cents") == [100]
  })
}
