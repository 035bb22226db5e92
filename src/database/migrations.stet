// How the database came to be as database.stet shows it. A rule that's in force is listed here by
// its name, so any that's written out has since been dropped.
part of database

// The list is cut wherever a test starts from an older database.
pub const before_respelling: List<db.Step> = [
  db.app_id("2d36c9737032bc96"),
  idempotency_sql.create_table,
  db.step(
    "create_account",
    """
      create table account (
        id bigserial primary key,
        role text not null check (role in ('customer', 'reseller', 'developer')),
        email text check ((email is null) = (role = 'developer')),
        token_hash bytea unique,
        unique (email, role));
      insert into account (role) values ('developer')
      """,
  ),
  db.step(
    "create_plugin",
    """
      create table plugin (
        id bigserial primary key,
        name text not null unique,
        price_cents bigint not null check (price_cents >= 0),
        status text not null check (status in ('promised', 'released', 'canceled')))
      """,
  ),
  db.step(
    "create_bundle",
    """
      create table bundle (
        id bigserial primary key,
        name text not null unique,
        price_cents bigint not null check (price_cents >= 0));
      create table bundle_plugin (
        bundle_id bigint not null references bundle,
        plugin_id bigint not null references plugin,
        primary key (bundle_id, plugin_id));
      create index bundle_plugin_by_plugin on bundle_plugin (plugin_id)
      """,
  ),
  db.step(
    "create_purchase",
    """
      create table purchase (
        id bigserial primary key,
        customer_id bigint not null references account,
        seller_id bigint not null references account,
        reference text not null,
        paid_cents bigint not null check (paid_cents >= 0),
        sold_at timestamptz not null default now(),
        unique (reference, seller_id));
      create index purchase_by_customer on purchase (customer_id, id);
      create index purchase_by_seller on purchase (seller_id, id);
      create table line (
        id bigserial primary key,
        purchase_id bigint not null references purchase,
        plugin_id bigint not null references plugin,
        share_cents bigint not null check (share_cents >= 0),
        unique (purchase_id, plugin_id));
      create index line_by_plugin on line (plugin_id)
      """,
  ),
  shares_add_up,
  line_is_final,
  db.step(
    "create_refund",
    """
      alter table purchase add refunded_at timestamptz;
      create table refund (
        id bigserial primary key,
        line_id bigint not null references line,
        cents bigint not null check (cents > 0),
        created_at timestamptz not null default now());
      create index refund_by_line on refund (line_id)
      """,
  ),
  purchase_is_refunded_once,
  db_rules.always(
    "refunds_fit_share",
    "line",
    "share_cents >= (select coalesce(sum(cents), 0) from refund where line_id = line.id)",
  ),
  db.step(
    "track_payouts",
    """
      alter table refund add paid_at timestamptz;
      create index refund_unpaid on refund (id) where paid_at is null
      """,
  ),
  promise_ends_once,
  db.step(
    "create_credit",
    """
      create table credit (
        purchase_id bigint not null references purchase,
        line_id bigint not null references line,
        cents bigint not null check (cents > 0),
        primary key (line_id, purchase_id));
      create index credit_by_purchase on credit (purchase_id)
      """,
  ),
  db.step(
    "track_completions",
    """
      alter table purchase
        add bundle_id bigint references bundle,
        add credit_cents bigint not null default 0
      """,
  ),
  credits_add_up,
  db_rules.always(
    "no_cent_is_credited_twice",
    "line",
    """
      share_cents >= (
        select coalesce(sum(credit.cents), 0)
        from credit join purchase on purchase.id = credit.purchase_id
        where credit.line_id = line.id and purchase.refunded_at is null)
      """,
  ),
  db_rules.drop("refunds_fit_share"),
  db_rules.always(
    "refunds_are_exact",
    "line",
    """
      (select coalesce(sum(cents), 0) from refund where line_id = line.id) = case
        when (select status from plugin where id = line.plugin_id) = 'canceled' then share_cents
        when (select refunded_at from purchase where id = line.purchase_id) is null then 0
        else share_cents - (
          select coalesce(sum(credit.cents), 0)
          from credit join purchase on purchase.id = credit.purchase_id
          where credit.line_id = line.id and purchase.refunded_at is null)
      end
      """,
  ),
  db_rules.on_insert(
    "credit_is_from_a_line_that_counts",
    "credit",
    """
      exists (
        select 1 from line
        join plugin on plugin.id = line.plugin_id
        join purchase earlier on earlier.id = line.purchase_id
        join purchase later on later.id = new.purchase_id
        join line covering on covering.purchase_id = new.purchase_id
        where line.id = new.line_id
          and earlier.customer_id = later.customer_id and earlier.id < later.id
          and earlier.refunded_at is null and plugin.status <> 'canceled'
          and covering.plugin_id = line.plugin_id)
      """,
  ),
  db_rules.on_update("credit_is_final", "credit", "false"),
  credit_is_kept,
  line_is_kept,
  purchase_is_final,
  refund_is_paid_once,
  refund_is_kept,
]

pub const before_upgrades: List<db.Step> = before_respelling + [
  // Of several accounts for one address, the one that's already spelled so gets it, or else the
  // oldest. The others stay as they are, since a purchase can't change hands.
  db.step(
    "respell_addresses",
    """
      update account set email = chosen.spelling
      from (
        select distinct on (role, spelling) id, spelling
        from account, normalize(replace(email, 'ς', 'σ'), nfc) spelling
        order by role, spelling, email = spelling desc, id) chosen
      where account.id = chosen.id and account.email <> chosen.spelling
      """,
  ),

  // These three say what the rules that they replace did, but look each row up by its key. Until
  // Postgres has statistics, it can plan a join to read every purchase for each credit.
  db_rules.always(
    "each_cent_is_credited_once",
    "line",
    """
      share_cents >= (
        select coalesce(sum(cents), 0) from credit
        where line_id = line.id
          and (select refunded_at from purchase where id = credit.purchase_id) is null)
      """,
  ),
  db_rules.drop("no_cent_is_credited_twice"),
  db_rules.always(
    "refunds_are_what_is_due",
    "line",
    """
      (select coalesce(sum(cents), 0) from refund where line_id = line.id) = case
        when (select status from plugin where id = line.plugin_id) = 'canceled' then share_cents
        when (select refunded_at from purchase where id = line.purchase_id) is null then 0
        else share_cents - (
          select coalesce(sum(cents), 0) from credit
          where line_id = line.id
            and (select refunded_at from purchase where id = credit.purchase_id) is null)
      end
      """,
  ),
  db_rules.drop("refunds_are_exact"),
  db_rules.on_insert(
    "credited_line_counts",
    "credit",
    """
      exists (
        select 1 from line
        where id = new.line_id and purchase_id < new.purchase_id
          and (select customer_id from purchase where id = line.purchase_id)
            = (select customer_id from purchase where id = new.purchase_id)
          and (select refunded_at from purchase where id = line.purchase_id) is null
          and (select status from plugin where id = line.plugin_id) <> 'canceled'
          and (
            select id from line covering
            where purchase_id = new.purchase_id and plugin_id = line.plugin_id) is not null)
      """,
  ),
  db_rules.drop("credit_is_from_a_line_that_counts"),
]

pub const before_reseller_customers: List<db.Step> = before_upgrades + [
  // An older build would count a carried cent twice.
  db_rules.drop("credit_is_final"),
  db.step(
    "track_carried_credit",
    """
      alter table credit
        add id bigint, add source_id bigint, add returns_to bigint, add held_cents bigint;
      create sequence credit_id_seq owned by credit.id;
      update credit set id = nextval('credit_id_seq'), held_cents = cents;
      alter table credit
        drop constraint credit_pkey,
        add primary key (id),
        alter id set default nextval('credit_id_seq'),
        alter held_cents set not null,
        add check (held_cents >= 0);
      create index credit_held_by_line on credit (line_id) where held_cents > 0;
      create index credit_by_source on credit (source_id) where source_id is not null;
      create index credit_by_return on credit (returns_to) where returns_to is not null
      """,
  ).block_rollback(),
  credit_keeps_its_source,
  credit_is_held_or_passed_on,

  // These two say what the rules that they replace did, of the cents that are held.
  each_cent_is_held_once,
  db_rules.drop("each_cent_is_credited_once"),
  refunds_are_what_is_not_held,
  db_rules.drop("refunds_are_what_is_due"),

  // A refunded purchase's line now counts too, for the cents that are carried.
  credited_cents_count,
  db_rules.drop("credited_line_counts"),
  credit_is_carried_to_an_upgrade,
]

pub type Migrations {}

// At startup the server runs any of these that it hasn't run before. To change a table, add a step
// at the end, and bring `tables` up to date. Never edit a step that has run.
pub Migrations is db.Schema {
  steps = before_reseller_customers + [
    db.step(
      "index_purchase_by_parties",
      """
        create index concurrently if not exists purchase_by_parties
        on purchase (seller_id, customer_id)
        """,
    ),

    // It's only a lock, so older sales need no row.
    db.step(
      "create_reference_lock",
      """
        create table reference_lock (
          seller_id bigint not null,
          reference text not null,
          primary key (seller_id, reference))
        """,
    ).ignorable(),

    // A trigger fills it, so that it also gets the sales of an older build that's still running. It
    // has a row for each sale, since a unique key would have those wait for the second step. Seller
    // 1 is the developer.
    db.step(
      "create_reseller_customer",
      """
        create table reseller_customer (
          seller_id bigint not null,
          email text not null,
          customer_id bigint not null);
        create index reseller_customer_by_email on reseller_customer (seller_id, email);
        create function add_reseller_customer() returns trigger language plpgsql as $$
          begin
            insert into reseller_customer (seller_id, email, customer_id)
            select new.seller_id, email, id from account where id = new.customer_id;
            return null;
          end $$;
        create trigger add_reseller_customer after insert on purchase
          for each row when (new.seller_id <> 1) execute function add_reseller_customer()
        """,
    ).ignorable(),
    db.step(
      "fill_reseller_customer",
      """
        insert into reseller_customer (seller_id, email, customer_id)
        select seller_id, email, customer_id
        from purchase join account on account.id = purchase.customer_id where seller_id <> 1
        """,
    ).ignorable(),
  ]
}
