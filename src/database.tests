// No route should be able to break the database's rules, so these tests write to it directly.
import keys
import sql
import server/scenarios
import server/test_db
import ./database
import ./main
import ./scenes {
  add_bundle, add_customer, add_plugin, check_out, developer, sell, test_keys, with_server,
}

with scenarios
with Keys, keys.KeyChecks = test_keys()

// Purchase 1 has line 1, for $100. All of that went toward purchase 2, whose line 3 is a promised
// title's $50.
fn complete_a_bundle() {
  ann = add_customer("ann")
  (echo, tape) = (add_plugin("Echo", 10_000), add_plugin("Tape", 10_000, :promised))
  expect sell(developer(), ann.email, "1", [echo], 10_000).int_at("id") == 1
  expect check_out(ann, add_bundle("Both", 15_000, [echo, tape]), "2", 5_000).int_at("id") == 2
}

// Returns why the database refused the statement, or none if it was committed.
fn refusal_of(statement: Sql) -> Text? {
  with db.Pool = db.new_pool(), db.Db = test_db.of_scene() {
    _ = db.execute(db.unchecked(statement)) catch e { return "{e.detail()}" }
  }

  none
}

fn is_accepted(statement: Sql) -> Bool { refusal_of(statement) is none }

fn is_refused_by(rule: Str, statement: Sql) -> Bool {
  refusal_of(statement) is some(reason) and reason.contains(rule)
}

// Returns a statement that writes a completion for Ann, which covers these plugins and is paid for
// by one credit. Its own amounts add up. `also` runs as part of the same statement.
fn forged_completion(
  plugin_ids: List<Int>,
  line_id: Int,
  cents: Int = 100,
  id: Int = 99,
  source_id: Int? = none,
  returns_to: Int? = none,
  also: Sql = "select",
) -> Sql {
  """
    with other as ({also}), sold as (
      insert into purchase (id, customer_id, seller_id, reference, bundle_id, paid_cents, credit_cents)
      values ({id}, 2, 1, 'by hand', 1, 0, {cents})
    ), covered as (
      insert into line (purchase_id, plugin_id, share_cents)
      select {id}, unnest({plugin_ids}::bigint[]), 0
    )
    insert into credit (purchase_id, line_id, cents, held_cents, source_id, returns_to)
    values ({id}, {line_id}, {cents}, {cents}, {source_id}, {returns_to})
    """
}

test "the database refuses a write that breaks a rule about money" {
  with_server(() => {
    complete_a_bundle()
    expect is_refused_by("each_cent_is_held_once", forged_completion([1], line_id: 1, cents: 1))
    expect is_refused_by(
      "credits_add_up",
      "insert into credit (purchase_id, line_id, cents, held_cents) values (2, 3, 1, 1)",
    )
    expect is_refused_by("shares_add_up", "update purchase set paid_cents = 1 where id = 1")
    expect is_refused_by("line_is_final", "update line set share_cents = share_cents")
    expect is_refused_by(
      "refunds_are_what_is_not_held",
      "insert into refund (line_id, cents) values (3, 1)",
    )
    expect is_refused_by(
      "refunds_are_what_is_not_held",
      "update plugin set status = 'canceled' where id = 2",
    )
    expect is_refused_by(
      "refunds_are_what_is_not_held",
      "update purchase set refunded_at = now() where id = 2",
    )
    expect is_refused_by("credit_is_held_or_passed_on", "update credit set held_cents = 9999")
    expect is_refused_by("promise_ends_once", "update plugin set status = 'promised' where id = 1")

    _ = scenes.refund(developer(), 2)
    expect is_refused_by("purchase_is_refunded_once", "update purchase set refunded_at = now()")
  })
}

// Adds to those: line 4 is Ann's Room, line 5 is Bo's Echo, and line 6 is Ann's second Echo, in
// purchase 5. Each is $1. Bundle 2 is just Echo, for $1.
fn add_other_lines() {
  complete_a_bundle()
  _ = sell(developer(), "ann@example.com", "3", [add_plugin("Room", 100)], 100)
  _ = sell(developer(), "bo@example.com", "4", [1], 100)
  expect sell(developer(), "ann@example.com", "5", [1], 100).int_at("lines.0.id") == 6
  expect add_bundle("Solo", 100, [1]) == 2
}

test "the database takes credit only from the customer's own earlier line, for a covered title" {
  with_server(() => {
    add_other_lines()
    refund_it: Sql = "update purchase set refunded_at = now() where id = 5"
    for forged in [
      forged_completion([1], line_id: 5),         // It's Bo's.
      forged_completion([1], line_id: 6, id: 0),  // It's later.
      forged_completion([1], line_id: 4),         // It's for Room.
      forged_completion([1], line_id: 6, also: refund_it),
    ] {
      expect is_refused_by("credited_cents_count", forged)
    }

    _ = scenes.cancel_title(2)
    expect is_refused_by("credited_cents_count", forged_completion([2], line_id: 3))
    expect is_accepted(forged_completion([1], line_id: 6))
  })
}

// This completion carries $1 of line 1 from credit 1. Its row may say otherwise, and `taken` is
// what credit 1 gives up.
fn carry(
  plugin_ids: List<Int> = [1, 2],
  line_id: Int = 1,
  source_id: Int? = 1,
  taken: Int = 100,
) -> Sql {
  give_up: Sql = "update credit set held_cents = held_cents - {taken}"
  forged_completion(plugin_ids, line_id, source_id: source_id, returns_to: 1, also: give_up)
}

test "the database lets cents be carried only from their holder, to an upgrade of it" {
  with_server(() => {
    add_other_lines()
    expect is_refused_by("credit_is_carried_to_an_upgrade", carry(plugin_ids: [1, 3]))
    expect is_refused_by("credited_cents_count", carry(line_id: 6))
    expect is_refused_by("credited_cents_count", carry(source_id: 77))
    expect is_refused_by("credited_cents_count", carry(source_id: none))
    expect is_refused_by("credit_is_held_or_passed_on", carry(taken: 101))
    expect is_refused_by("credit_is_held_or_passed_on", carry(taken: 0))

    // The line's purchase may be refunded, and a canceled title isn't needed.
    _ = (scenes.refund(developer(), 1), scenes.cancel_title(2))
    expect is_accepted(carry(plugin_ids: [1]))
    expect developer().get("/purchases/2").int_at("credits.0.passed_on_cents") == 100
    expect developer().get("/purchases/99").int_at("credits.0.carried_cents") == 100

    // Neither can be refunded without giving its cents back.
    expect is_refused_by(
      "credit_is_held_or_passed_on",
      """
        with returned as (update purchase set refunded_at = now() where id = 99)
        insert into refund (line_id, cents) values (1, 100)
        """,
    )
    expect is_refused_by(
      "credit_is_held_or_passed_on",
      """
        with returned as (update purchase set refunded_at = now() where id = 2)
        insert into refund (line_id, cents) values (1, 9900)
        """,
    )

    expect scenes.refund(developer(), 99).int_at("refunded_cents") == 0
    expect developer().get("/purchases/2").int_at("credits.0.passed_on_cents") == 0
    expect scenes.refund(developer(), 2).int_at("refunded_cents") == 10_000
  })
}

test "the database refuses to rewrite what has been recorded" {
  with_server(() => {
    add_other_lines()
    expect is_refused_by("credit_keeps_its_source", "update credit set id = 9")
    expect is_refused_by("credit_keeps_its_source", "update credit set line_id = 6")
    expect is_refused_by("credits_add_up", "update credit set purchase_id = 5")
    expect is_refused_by("credit_keeps_its_source", "update credit set source_id = id")
    expect is_refused_by(
      "credit_is_kept",
      "with gone as (delete from credit returning *) insert into credit select * from gone",
    )
    expect is_refused_by("line_is_kept", "delete from line where share_cents = 0")
    expect is_refused_by("purchase_is_final", "update purchase set customer_id = 3 where id = 1")
    expect is_refused_by("purchase_is_final", "update purchase set reference = 'new' where id = 1")

    _ = scenes.refund(developer(), 5)
    expect developer().post("/refunds/1/paid", "").status() == 200
    expect is_refused_by("refund_is_paid_once", "update refund set paid_at = null")
    expect is_refused_by(
      "refund_is_kept",
      """
        with paid as (delete from refund returning line_id, cents)
        insert into refund (line_id, cents) select * from paid
        """,
    )
  })
}

// Ann paid $100 for Echo. Purchases 2 and 3 each took $60 of it toward Echo and Tape, for $10 more,
// and the first of those was refunded.
fn with_older_completions(scene: fn()) {
  rows: Sql = """
    with ann as (insert into account (role, email) values ('customer', 'ann@example.com')),
      titles as (
        insert into plugin (name, price_cents, status)
        values ('Echo', 10000, 'released'), ('Tape', 10000, 'released')),
      sold as (
        insert into purchase (customer_id, seller_id, reference, paid_cents, credit_cents, refunded_at)
        values (2, 1, '1', 10000, 0, null), (2, 1, '2', 1000, 6000, now()), (2, 1, '3', 1000, 6000, null)),
      covered as (
        insert into line (purchase_id, plugin_id, share_cents)
        values (1, 1, 10000), (2, 1, 0), (2, 2, 1000), (3, 1, 0), (3, 2, 1000)),
      returned as (insert into refund (line_id, cents) values (3, 1000))
    insert into credit (purchase_id, line_id, cents) values (2, 1, 6000), (3, 1, 6000)
    """
  test_db.run(main.main, database.before_upgrades, inserts: [rows], scene)
}

test "completions from before credit was carried keep their amounts, and can be upgraded" {
  with_older_completions(() => {
    expect developer().get("/purchases/1").int_at("lines.0.credited_cents") == 6_000
    for id in [2, 3] {
      expect developer().get("/purchases/{id}").json_at("credits")
        == `[{"line_id":1,"purchase_id":1,"plugin_id":1,"cents":6000,"carried_cents":0,"passed_on_cents":0}]`
    }

    ann = scenes.Person { id: 2, email: "ann@example.com", client: developer() }
    larger = add_bundle("Larger", 15_000, [1, 2, add_plugin("Room", 10_000)])
    upgrade = check_out(ann, larger, "4", 4_000)
    expect scenes.column(upgrade, "credits", "carried_cents") == [6_000, 0]
    expect developer().get("/purchases/2").int_at("credits.0.passed_on_cents") == 0
    expect developer().get("/purchases/3").int_at("credits.0.passed_on_cents") == 6_000

    expect scenes.refund(developer(), upgrade.int_at("id")).int_at("refunded_cents") == 4_000
    expect scenes.refund(developer(), 1).int_at("refunded_cents") == 4_000
    expect scenes.refund(developer(), 3).int_at("refunded_cents") == 7_000
  })
}

// ## What database.stet shows

fn texts(query: Sql) -> List<Text> {
  test_db.rows(query).map(row => row[0] else panic("the query gives no null")).sorted()
}

// Returns each column, constraint and index in a schema, apart from the rules' triggers and the
// library's tables.
fn definitions_in(schema: Str) -> List<Text> {
  texts("""
    select replace(relname || ': ' || definition, {schema} || '.', '')
    from pg_class, lateral (
      select concat_ws(' ', column_name, data_type, is_nullable, column_default)
      from information_schema.columns where table_schema = {schema} and table_name = relname
      union all select pg_get_constraintdef(oid) from pg_constraint
      where conrelid = pg_class.oid and contype <> 't'
      union all select pg_get_indexdef(indexrelid) from pg_index where indrelid = pg_class.oid
    ) parts (definition)
    where relnamespace::regnamespace::text = {schema} and relkind = 'r'
      and not starts_with(relname, 'st_') and relname <> 'acted_once'
    """)
}

test "the migrations lead to just the tables that database.stet shows" {
  show =
    db.step("show", "create schema shown; set search_path = shown; {tables}; reset search_path")
  test_db.run(main.main, Migrations.steps + [show], () => {
    expect definitions_in("shown").has("credit: held_cents bigint NO")
    expect definitions_in("public") == definitions_in("shown")
  })
}

const source: Str = embed "database.stet"

test "the rules in force are just those that database.stet shows" {
  shown =
    source.lines().filter_map(line => line.strip_prefix("const ")).map(rest => copy rest.cut(' ').0)
  with_server(() => {
    // Each rule's triggers are named for it.
    in_force = texts("""
      select distinct substring(tgname from 'st_rule_(.*)_[0-9]+') from pg_trigger
      where starts_with(tgname, 'st_rule_')
      """)
    expect in_force == shown.sorted()
  })
}
