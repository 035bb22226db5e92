// No route should be able to break the database's rules, so these tests write to it directly.
import keys
import sql
import server/scenarios
import server/test_db
import ./scenes {
  add_bundle, add_customer, add_plugin, check_out, developer, sell, test_keys, with_server,
}

with scenarios
with Keys, keys.KeyChecks = test_keys()

// Purchase 1 has line 1, for $100. All of that went toward purchase 2, whose line 3 is a promised
// title's $50.
fn complete_a_bundle() {
  ann = add_customer("ann")
  (echo, tape) = (add_plugin("Echo", 10_000), add_plugin("Tape", 10_000, :promised))
  expect sell(developer(), ann.email, "1", [echo], 10_000).int_at("id") == 1
  expect check_out(ann, add_bundle("Both", 15_000, [echo, tape]), "2", 5_000).int_at("id") == 2
}

fn is_refused_by(rule: Str, statement: Sql) -> Bool {
  with db.Pool = db.new_pool(), db.Db = test_db.of_scene() {
    _ = db.execute(db.unchecked(statement)) catch e { return "{e.detail()}".contains(rule) }
  }

  false
}

test "the database refuses a write that breaks a rule about money" {
  with_server(() => {
    complete_a_bundle()
    expect is_refused_by(
      "no_cent_is_credited_twice",
      """
        with credited as (insert into credit values (1, 1, 1))
        update purchase set credit_cents = 1 where id = 1
        """,
    )
    expect is_refused_by("credits_add_up", "insert into credit values (2, 3, 1)")
    expect is_refused_by("shares_add_up", "update purchase set paid_cents = 1 where id = 1")
    expect is_refused_by("line_is_final", "update line set share_cents = share_cents")
    expect is_refused_by("refunds_are_exact", "insert into refund (line_id, cents) values (3, 1)")
    expect is_refused_by("refunds_are_exact", "update plugin set status = 'canceled' where id = 2")
    expect is_refused_by(
      "refunds_are_exact",
      "update purchase set refunded_at = now() where id = 2",
    )
    expect is_refused_by("promise_ends_once", "update plugin set status = 'promised' where id = 1")

    _ = scenes.refund(developer(), 2)
    expect is_refused_by("purchase_is_refunded_once", "update purchase set refunded_at = now()")
  })
}
