// No route should be able to break the database's rules, so these tests write to it directly.
import keys
import sql
import server/scenarios
import server/test_db
import ./scenes {
  add_bundle, add_customer, add_plugin, check_out, developer, sell, test_keys, with_server,
}

with scenarios
with Keys, keys.KeyChecks = test_keys()

// Purchase 1 has line 1, for $100. All of that went toward purchase 2, whose line 3 is a promised
// title's $50.
fn complete_a_bundle() {
  ann = add_customer("ann")
  (echo, tape) = (add_plugin("Echo", 10_000), add_plugin("Tape", 10_000, :promised))
  expect sell(developer(), ann.email, "1", [echo], 10_000).int_at("id") == 1
  expect check_out(ann, add_bundle("Both", 15_000, [echo, tape]), "2", 5_000).int_at("id") == 2
}

fn is_refused_by(rule: Str, statement: Sql) -> Bool {
  with db.Pool = db.new_pool(), db.Db = test_db.of_scene() {
    _ = db.execute(db.unchecked(statement)) catch e { return "{e.detail()}".contains(rule) }
  }

  false
}

test "the database refuses a write that breaks a rule about money" {
  with_server(() => {
    complete_a_bundle()
    expect is_refused_by(
      "each_cent_is_credited_once",
      """
        with sold as (
          insert into purchase (id, customer_id, seller_id, reference, paid_cents, credit_cents)
          values (99, 2, 1, 'by hand', 0, 1)
        ), covered as (insert into line (purchase_id, plugin_id, share_cents) values (99, 1, 0))
        insert into credit values (99, 1, 1)
        """,
    )
    expect is_refused_by("credits_add_up", "insert into credit values (2, 3, 1)")
    expect is_refused_by("shares_add_up", "update purchase set paid_cents = 1 where id = 1")
    expect is_refused_by("line_is_final", "update line set share_cents = share_cents")
    expect is_refused_by(
      "refunds_are_what_is_due",
      "insert into refund (line_id, cents) values (3, 1)",
    )
    expect is_refused_by(
      "refunds_are_what_is_due",
      "update plugin set status = 'canceled' where id = 2",
    )
    expect is_refused_by(
      "refunds_are_what_is_due",
      "update purchase set refunded_at = now() where id = 2",
    )
    expect is_refused_by("promise_ends_once", "update plugin set status = 'promised' where id = 1")

    _ = scenes.refund(developer(), 2)
    expect is_refused_by("purchase_is_refunded_once", "update purchase set refunded_at = now()")
  })
}

// Adds to those: line 4 is Ann's Room, line 5 is Bo's Echo, and line 6 is Ann's second Echo, in
// purchase 5. Each is $1. Bundle 2 is just Echo, for $1.
fn add_other_lines() {
  complete_a_bundle()
  _ = sell(developer(), "ann@example.com", "3", [add_plugin("Room", 100)], 100)
  _ = sell(developer(), "bo@example.com", "4", [1], 100)
  expect sell(developer(), "ann@example.com", "5", [1], 100).int_at("lines.0.id") == 6
  expect add_bundle("Solo", 100, [1]) == 2
}

// Writes a completion for Ann that covers one plugin, and has $1 of credit from one line. All of
// its amounts add up.
fn takes_credit(purchase_id: Int, plugin_id: Int, line_id: Int) -> Bool {
  with db.Pool = db.new_pool(), db.Db = test_db.of_scene() {
    _ = db.execute("""
      with sold as (
        insert into purchase (id, customer_id, seller_id, reference, bundle_id, paid_cents, credit_cents)
        values ({purchase_id}, 2, 1, 'by hand', 2, 0, 100)
      ), covered as (
        insert into line (purchase_id, plugin_id, share_cents) values ({purchase_id}, {plugin_id}, 0)
      )
      insert into credit values ({purchase_id}, {line_id}, 100)
      """) catch e {
      expect "{e.detail()}".contains("credited_line_counts")
      return false
    }
  }

  true
}

test "the database takes credit only from the customer's own earlier line, for a covered title" {
  with_server(() => {
    add_other_lines()
    expect not takes_credit(99, 1, 5)  // It's Bo's.
    expect not takes_credit(0, 1, 6)   // It's later.
    expect not takes_credit(99, 1, 4)  // It's for Room.
    expect is_refused_by(
      "credited_line_counts",
      """
        with returned as (update purchase set refunded_at = now() where id = 5), sold as (
          insert into purchase (id, customer_id, seller_id, reference, paid_cents, credit_cents)
          values (99, 2, 1, 'by hand', 0, 100)
        ), covered as (insert into line (purchase_id, plugin_id, share_cents) values (99, 1, 0))
        insert into credit values (99, 6, 100)
        """,
    )

    _ = scenes.cancel_title(2)
    expect not takes_credit(99, 2, 3)
    expect takes_credit(99, 1, 6)
  })
}

test "the database refuses to rewrite what has been recorded" {
  with_server(() => {
    add_other_lines()
    expect is_refused_by("credit_is_final", "update credit set line_id = line_id")
    expect is_refused_by(
      "credit_is_kept",
      "with gone as (delete from credit returning *) insert into credit select * from gone",
    )
    expect is_refused_by("line_is_kept", "delete from line where share_cents = 0")
    expect is_refused_by("purchase_is_final", "update purchase set customer_id = 3 where id = 1")
    expect is_refused_by("purchase_is_final", "update purchase set reference = 'new' where id = 1")

    _ = scenes.refund(developer(), 5)
    expect developer().post("/refunds/1/paid", "").status() == 200
    expect is_refused_by("refund_is_paid_once", "update refund set paid_at = null")
    expect is_refused_by(
      "refund_is_kept",
      """
        with paid as (delete from refund returning line_id, cents)
        insert into refund (line_id, cents) select * from paid
        """,
    )
  })
}
