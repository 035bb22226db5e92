// The tables, and the rules that the database keeps whichever route writes to them.
import server/db
import server/db_rules
import server/idempotency_sql

// The list is cut wherever a test starts from an older database.
pub const before_respelling: List<db.Step> = [
  db.app_id("2d36c9737032bc96"),
  idempotency_sql.create_table,
  db.step(
    "create_account",
    """
      create table account (
        id bigserial primary key,
        role text not null check (role in ('customer', 'reseller', 'developer')),
        email text check ((email is null) = (role = 'developer')),
        token_hash bytea unique,
        unique (email, role));
      insert into account (role) values ('developer')
      """,
  ),
  db.step(
    "create_plugin",
    """
      create table plugin (
        id bigserial primary key,
        name text not null unique,
        price_cents bigint not null check (price_cents >= 0),
        status text not null check (status in ('promised', 'released', 'canceled')))
      """,
  ),
  db.step(
    "create_bundle",
    """
      create table bundle (
        id bigserial primary key,
        name text not null unique,
        price_cents bigint not null check (price_cents >= 0));
      create table bundle_plugin (
        bundle_id bigint not null references bundle,
        plugin_id bigint not null references plugin,
        primary key (bundle_id, plugin_id));
      create index bundle_plugin_by_plugin on bundle_plugin (plugin_id)
      """,
  ),
  db.step(
    "create_purchase",
    """
      create table purchase (
        id bigserial primary key,
        customer_id bigint not null references account,
        seller_id bigint not null references account,
        reference text not null,
        paid_cents bigint not null check (paid_cents >= 0),
        sold_at timestamptz not null default now(),
        unique (reference, seller_id));
      create index purchase_by_customer on purchase (customer_id, id);
      create index purchase_by_seller on purchase (seller_id, id);
      create table line (
        id bigserial primary key,
        purchase_id bigint not null references purchase,
        plugin_id bigint not null references plugin,
        share_cents bigint not null check (share_cents >= 0),
        unique (purchase_id, plugin_id));
      create index line_by_plugin on line (plugin_id)
      """,
  ),
  db_rules.always(
    "shares_add_up",
    "purchase",
    "paid_cents = (select sum(share_cents) from line where purchase_id = purchase.id)",
  ),
  db_rules.on_update("line_is_final", "line", "false"),
  db.step(
    "create_refund",
    """
      alter table purchase add refunded_at timestamptz;
      create table refund (
        id bigserial primary key,
        line_id bigint not null references line,
        cents bigint not null check (cents > 0),
        created_at timestamptz not null default now());
      create index refund_by_line on refund (line_id)
      """,
  ),
  db_rules.on_update("purchase_is_refunded_once", "purchase", "old.refunded_at is null"),
  db_rules.always(
    "refunds_fit_share",
    "line",
    "share_cents >= (select coalesce(sum(cents), 0) from refund where line_id = line.id)",
  ),
  db.step(
    "track_payouts",
    """
      alter table refund add paid_at timestamptz;
      create index refund_unpaid on refund (id) where paid_at is null
      """,
  ),
  db_rules.on_update(
    "promise_ends_once",
    "plugin",
    "old.status = 'promised' or new.status = old.status",
  ),
  db.step(
    "create_credit",
    """
      create table credit (
        purchase_id bigint not null references purchase,
        line_id bigint not null references line,
        cents bigint not null check (cents > 0),
        primary key (line_id, purchase_id));
      create index credit_by_purchase on credit (purchase_id)
      """,
  ),
  db.step(
    "track_completions",
    """
      alter table purchase
        add bundle_id bigint references bundle,
        add credit_cents bigint not null default 0
      """,
  ),
  db_rules.always(
    "credits_add_up",
    "purchase",
    "credit_cents = (select coalesce(sum(cents), 0) from credit where purchase_id = purchase.id)",
  ),
  db_rules.always(
    "no_cent_is_credited_twice",
    "line",
    """
      share_cents >= (
        select coalesce(sum(credit.cents), 0)
        from credit join purchase on purchase.id = credit.purchase_id
        where credit.line_id = line.id and purchase.refunded_at is null)
      """,
  ),
  db_rules.drop("refunds_fit_share"),
  db_rules.always(
    "refunds_are_exact",
    "line",
    """
      (select coalesce(sum(cents), 0) from refund where line_id = line.id) = case
        when (select status from plugin where id = line.plugin_id) = 'canceled' then share_cents
        when (select refunded_at from purchase where id = line.purchase_id) is null then 0
        else share_cents - (
          select coalesce(sum(credit.cents), 0)
          from credit join purchase on purchase.id = credit.purchase_id
          where credit.line_id = line.id and purchase.refunded_at is null)
      end
      """,
  ),

  // A credit is from the same customer's earlier line, which still stands, for a title that the
  // completion covers. It's one rule, since each that reads these tables slows every sale a
  // little.
  db_rules.on_insert(
    "credit_is_from_a_line_that_counts",
    "credit",
    """
      exists (
        select 1 from line
        join plugin on plugin.id = line.plugin_id
        join purchase earlier on earlier.id = line.purchase_id
        join purchase later on later.id = new.purchase_id
        join line covering on covering.purchase_id = new.purchase_id
        where line.id = new.line_id
          and earlier.customer_id = later.customer_id and earlier.id < later.id
          and earlier.refunded_at is null and plugin.status <> 'canceled'
          and covering.plugin_id = line.plugin_id)
      """,
  ),

  // That's only checked as a credit is added, so what it read mustn't be rewritten.
  db_rules.on_update("credit_is_final", "credit", "false"),
  db_rules.on_delete("credit_is_kept", "credit", "false"),
  db_rules.on_delete("line_is_kept", "line", "false"),
  db_rules.on_update(
    "purchase_is_final",
    "purchase",
    """
      (new.customer_id, new.seller_id, new.reference, new.bundle_id, new.paid_cents, new.credit_cents)
        is not distinct from
        (old.customer_id, old.seller_id, old.reference, old.bundle_id, old.paid_cents, old.credit_cents)
      """,
  ),

  // A refund that was listed as unpaid again would be paid twice.
  db_rules.on_update(
    "refund_is_paid_once",
    "refund",
    "old.paid_at is null and new.line_id = old.line_id and new.cents = old.cents",
  ),
  db_rules.on_delete("refund_is_kept", "refund", "false"),
]

pub const before_upgrades: List<db.Step> = before_respelling + [
  // Of several accounts for one address, the one that's already spelled so gets it, or else the
  // oldest. The others stay as they are, since a purchase can't change hands.
  db.step(
    "respell_addresses",
    """
      update account set email = chosen.spelling
      from (
        select distinct on (role, spelling) id, spelling
        from account, normalize(replace(email, 'ς', 'σ'), nfc) spelling
        order by role, spelling, email = spelling desc, id) chosen
      where account.id = chosen.id and account.email <> chosen.spelling
      """,
  ),

  // These three say what the rules that they replace did, but look each row up by its key. Until
  // Postgres has statistics, it can plan a join to read every purchase for each credit.
  db_rules.always(
    "each_cent_is_credited_once",
    "line",
    """
      share_cents >= (
        select coalesce(sum(cents), 0) from credit
        where line_id = line.id
          and (select refunded_at from purchase where id = credit.purchase_id) is null)
      """,
  ),
  db_rules.drop("no_cent_is_credited_twice"),
  db_rules.always(
    "refunds_are_what_is_due",
    "line",
    """
      (select coalesce(sum(cents), 0) from refund where line_id = line.id) = case
        when (select status from plugin where id = line.plugin_id) = 'canceled' then share_cents
        when (select refunded_at from purchase where id = line.purchase_id) is null then 0
        else share_cents - (
          select coalesce(sum(cents), 0) from credit
          where line_id = line.id
            and (select refunded_at from purchase where id = credit.purchase_id) is null)
      end
      """,
  ),
  db_rules.drop("refunds_are_exact"),
  db_rules.on_insert(
    "credited_line_counts",
    "credit",
    """
      exists (
        select 1 from line
        where id = new.line_id and purchase_id < new.purchase_id
          and (select customer_id from purchase where id = line.purchase_id)
            = (select customer_id from purchase where id = new.purchase_id)
          and (select refunded_at from purchase where id = line.purchase_id) is null
          and (select status from plugin where id = line.plugin_id) <> 'canceled'
          and (
            select id from line covering
            where purchase_id = new.purchase_id and plugin_id = line.plugin_id) is not null)
      """,
  ),
  db_rules.drop("credit_is_from_a_line_that_counts"),
]

pub const before_reseller_customers: List<db.Step> = before_upgrades + [
  // A credit's cents all came the same way, so a completion may have several from one line.
  // - `source_id` is the credit that they were carried from, or null if they were free.
  // - `returns_to` is the last unrefunded credit on that way, until this one is refunded itself.
  // - `held_cents` are those that no later credit holds. They count until this one is refunded.
  // The last two follow from the rest, and are kept so that no write has to walk a long chain.
  // An older build would count a carried cent twice.
  db_rules.drop("credit_is_final"),
  db.step(
    "track_carried_credit",
    """
      alter table credit
        add id bigint, add source_id bigint, add returns_to bigint, add held_cents bigint;
      create sequence credit_id_seq owned by credit.id;
      update credit set id = nextval('credit_id_seq'), held_cents = cents;
      alter table credit
        drop constraint credit_pkey,
        add primary key (id),
        alter id set default nextval('credit_id_seq'),
        alter held_cents set not null,
        add check (held_cents >= 0);
      create index credit_held_by_line on credit (line_id) where held_cents > 0;
      create index credit_by_source on credit (source_id) where source_id is not null;
      create index credit_by_return on credit (returns_to) where returns_to is not null
      """,
  ).block_rollback(),
  db_rules.on_update(
    "credit_keeps_its_source",
    "credit",
    """
      (new.id, new.purchase_id, new.line_id, new.cents, new.source_id)
        is not distinct from (old.id, old.purchase_id, old.line_id, old.cents, old.source_id)
      """,
  ),

  // An unrefunded credit's cents are held by it or by later ones. No cent returns to a refunded
  // one, or from it.
  db_rules.always(
    "credit_is_held_or_passed_on",
    "credit",
    """
      (select coalesce(sum(cents), 0) from credit later where returns_to = credit.id) = case
        when (select refunded_at from purchase where id = credit.purchase_id) is null
          then cents - held_cents
        when returns_to is null then 0
      end
      """,
  ),

  // These two say what the rules that they replace did, of the cents that are held.
  db_rules.always(
    "each_cent_is_held_once",
    "line",
    """
      share_cents >= (
        select coalesce(sum(held_cents), 0) from credit
        where line_id = line.id and held_cents > 0
          and (select refunded_at from purchase where id = credit.purchase_id) is null)
      """,
  ),
  db_rules.drop("each_cent_is_credited_once"),
  db_rules.always(
    "refunds_are_what_is_not_held",
    "line",
    """
      (select coalesce(sum(cents), 0) from refund where line_id = line.id) = case
        when (select status from plugin where id = line.plugin_id) = 'canceled' then share_cents
        when (select refunded_at from purchase where id = line.purchase_id) is null then 0
        else share_cents - (
          select coalesce(sum(held_cents), 0) from credit
          where line_id = line.id and held_cents > 0
            and (select refunded_at from purchase where id = credit.purchase_id) is null)
      end
      """,
  ),
  db_rules.drop("refunds_are_what_is_due"),

  // A refunded purchase's line now counts too, for the cents that are carried.
  db_rules.on_insert(
    "credited_cents_count",
    "credit",
    """
      exists (
        select 1 from line
        where id = new.line_id and purchase_id < new.purchase_id
          and (select customer_id from purchase where id = line.purchase_id)
            = (select customer_id from purchase where id = new.purchase_id)
          and case
            when new.source_id is null
              then (select refunded_at from purchase where id = line.purchase_id) is null
            else (
              select line_id = new.line_id and purchase_id < new.purchase_id
              from credit where id = new.source_id)
          end
          and new.returns_to is not distinct from new.source_id
          and (select status from plugin where id = line.plugin_id) <> 'canceled'
          and (
            select id from line covering
            where purchase_id = new.purchase_id and plugin_id = line.plugin_id) is not null)
      """,
  ),
  db_rules.drop("credited_line_counts"),

  // It's on the purchase, so that each holder's titles are read once, and not for each credit.
  db_rules.on_insert(
    "credit_is_carried_to_an_upgrade",
    "purchase",
    """
      new.credit_cents = 0 or not exists (
        select 1 from line
        where purchase_id = any(array(
            select distinct (select purchase_id from credit source where id = credit.source_id)
            from credit where purchase_id = new.id))
          and (select status from plugin where id = line.plugin_id) <> 'canceled'
          and (
            select id from line covering
            where purchase_id = new.id and plugin_id = line.plugin_id) is null)
      """,
  ),
]

pub type Migrations {}

// At startup the server runs any of these that it hasn't run before. To change a table, add a step
// at the end, and never edit one that has run.
pub Migrations is db.Schema {
  steps = before_reseller_customers + [
    // This finds one seller's sales to a customer, without reading any other's.
    db.step(
      "index_purchase_by_parties",
      """
        create index concurrently if not exists purchase_by_parties
        on purchase (seller_id, customer_id)
        """,
    ),

    // A reported sale adds its row here before it does anything that depends on the customer, so
    // that another under the same reference waits. It's only a lock, so older sales need no row.
    db.step(
      "create_reference_lock",
      """
        create table reference_lock (
          seller_id bigint not null,
          reference text not null,
          primary key (seller_id, reference))
        """,
    ).ignorable(),

    // Whom each reseller has sold to, with a copy of the address. So a reseller's lookup reads no
    // account, and its time can't show whether there is one. A trigger fills it, so that it also
    // gets the sales of an older build that's still running. It has a row for each sale, since a
    // unique key would have those wait for the second step. Seller 1 is the developer.
    db.step(
      "create_reseller_customer",
      """
        create table reseller_customer (
          seller_id bigint not null,
          email text not null,
          customer_id bigint not null);
        create index reseller_customer_by_email on reseller_customer (seller_id, email);
        create function add_reseller_customer() returns trigger language plpgsql as $$
          begin
            insert into reseller_customer (seller_id, email, customer_id)
            select new.seller_id, email, id from account where id = new.customer_id;
            return null;
          end $$;
        create trigger add_reseller_customer after insert on purchase
          for each row when (new.seller_id <> 1) execute function add_reseller_customer()
        """,
    ).ignorable(),
    db.step(
      "fill_reseller_customer",
      """
        insert into reseller_customer (seller_id, email, customer_id)
        select seller_id, email, customer_id
        from purchase join account on account.id = purchase.customer_id where seller_id <> 1
        """,
    ).ignorable(),
  ]
}
