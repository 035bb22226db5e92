// What a seller is told when they use a reference again.
import keys
import sql
import server/db { Schema }
import server/scenarios { Reply }
import server/test_db
import ./database
import ./main
import ./scenes {
  add_bundle, add_customer, add_plugin, add_reseller, check_out, developer, is_conflict, refund,
  sell, test_keys, with_server,
}

with scenarios
with Keys, keys.KeyChecks = test_keys()

fn is_taken(reply: Reply) -> Bool { is_conflict(reply, "reference_taken") }

fn is_mismatch(reply: Reply) -> Bool {
  is_conflict(reply, "reference_mismatch") and reply.text_at("error").contains("wasn't recorded")
}

test "only the same sale is said to be already recorded, even once it's refunded" {
  with_server(() => {
    (a, b) = (add_plugin("A", 10_000), add_plugin("B", 10_000))
    (t, shop) = (add_plugin("T", 10_000, :promised), add_reseller("shop").client)
    _ = sell(developer(), "bo@example.com", "D1", [a], 10_000)
    id = sell(shop, "ann@example.com", "O1", [a, b], 15_000).int_at("id")
    if each(false, true) { expect refund(shop, id).status() == 200 }

    before = test_db.read_rows()
    expect is_taken(sell(shop, "ANN@example.com", "O1", [b, a], 15_000))
    expect is_mismatch(sell(shop, "ann@example.com", "O1", [a], 15_000))
    expect is_mismatch(sell(shop, "ann@example.com", "O1", [a, b, t], 15_000))
    expect is_mismatch(sell(shop, "ann@example.com", "O1", [a, b], 14_999))

    to_customer = sell(shop, "bo@example.com", "O1", [a, b], 15_000)
    to_stranger = sell(shop, "new@example.com", "O1", [a, b], 15_000)
    expect is_mismatch(to_customer) and is_mismatch(to_stranger)
    expect to_customer.body == to_stranger.body
    expect test_db.read_rows() == before

    expect sell(developer(), "ann@example.com", "O1", [a, b], 15_000).status() == 201
  })
}

test "only the same checkout is said to be already recorded, even once a title is canceled" {
  with_server(() => {
    (a, t) = (add_plugin("A", 10_000), add_plugin("T", 10_000, :promised))
    (duo, twin) = (add_bundle("Duo", 15_000, [a, t]), add_bundle("Twin", 15_000, [a, t]))
    (ann, bo) = (add_customer("ann"), add_customer("bo"))
    _ = sell(developer(), ann.email, "D1", [a], 10_000)
    expect check_out(ann, duo, "D2", 5_000).status() == 201
    if each(false, true) { expect scenes.cancel_title(t).status() == 200 }

    before = test_db.read_rows()
    expect is_taken(check_out(ann, duo, "D2", 5_000))
    expect is_taken(check_out(ann, duo, "D2", 5_000, [t, a]))
    expect is_mismatch(check_out(ann, duo, "D2", 4_999))
    expect is_mismatch(check_out(ann, duo, "D2", 5_000, [a]))
    expect is_mismatch(check_out(bo, duo, "D2", 5_000))
    expect is_mismatch(check_out(ann, twin, "D2", 5_000))
    expect is_mismatch(check_out(ann, duo, "D1", 5_000))
    expect is_mismatch(sell(developer(), ann.email, "D2", [a, t], 5_000))
    expect test_db.read_rows() == before
  })
}

test "a mismatch comes after an unknown plugin or customer, and before an unknown bundle" {
  with_server(() => {
    (ann, a) = (add_customer("ann"), add_plugin("A", 10_000))
    _ = sell(developer(), ann.email, "D1", [a], 10_000)
    expect sell(developer(), ann.email, "D1", [99], 10_000).text_at("code") == "unknown_plugin"
    expect check_out(scenes.Person { ..copy ann, id: 99 }, 99, "D1", 0).status() == 404
    expect is_mismatch(check_out(ann, 99, "D1", 0))
  })
}

test "a sale to an older database's second account for an address is repeated in any spelling" {
  rows: Sql = """
    with people as (
        insert into account (role, email)
        values ('customer', 'jose\u{301}@example.com'), ('customer', 'jos\u{e9}@example.com')),
      title as (insert into plugin (name, price_cents, status) values ('A', 0, 'released')),
      sold as (insert into purchase (customer_id, seller_id, reference, paid_cents) values (2, 1, 'D1', 0))
    insert into line (purchase_id, plugin_id, share_cents) values (1, 1, 0)
    """
  test_db.run(main.main, database.Migrations.steps, inserts: [rows], () => {
    for name in ["jose\u{301}", "JOS\u{c9}"] {
      expect is_taken(sell(developer(), "{name}@example.com", "D1", [1], 0))
    }
  })
}
