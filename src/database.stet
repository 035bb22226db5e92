// The tables as they are today, and the rules that the database keeps whichever route writes to
// them. A test checks that the migrations lead to just these.
part database/migrations

import sql
import server/db
import server/db_rules
import server/idempotency_sql

// ## Tables

// The server never runs this, so a change here needs a migration too.
pub const tables: Sql = """
  -- Account 1 is the developer's.
  create table account (
    id bigserial primary key,
    role text not null check (role in ('customer', 'reseller', 'developer')),
    email text check ((email is null) = (role = 'developer')),
    token_hash bytea unique,
    unique (email, role));

  create table plugin (
    id bigserial primary key,
    name text not null unique,
    price_cents bigint not null check (price_cents >= 0),
    status text not null check (status in ('promised', 'released', 'canceled')));

  create table bundle (
    id bigserial primary key,
    name text not null unique,
    price_cents bigint not null check (price_cents >= 0));

  create table bundle_plugin (
    bundle_id bigint not null references bundle,
    plugin_id bigint not null references plugin,
    primary key (bundle_id, plugin_id));
  create index bundle_plugin_by_plugin on bundle_plugin (plugin_id);

  create table purchase (
    id bigserial primary key,
    customer_id bigint not null references account,
    seller_id bigint not null references account,
    reference text not null,
    bundle_id bigint references bundle,
    paid_cents bigint not null check (paid_cents >= 0),
    credit_cents bigint not null default 0,
    sold_at timestamptz not null default now(),
    refunded_at timestamptz,
    unique (reference, seller_id));
  create index purchase_by_customer on purchase (customer_id, id);
  create index purchase_by_seller on purchase (seller_id, id);
  -- This finds one seller's sales to a customer, without reading any other's.
  create index purchase_by_parties on purchase (seller_id, customer_id);

  create table line (
    id bigserial primary key,
    purchase_id bigint not null references purchase,
    plugin_id bigint not null references plugin,
    share_cents bigint not null check (share_cents >= 0),
    unique (purchase_id, plugin_id));
  create index line_by_plugin on line (plugin_id);

  -- A credit's cents all came the same way, so a completion may have several from one line.
  -- * `source_id` is the credit that they were carried from, or null if they were free.
  -- * `returns_to` is the last unrefunded credit on that way, until this one is refunded itself.
  -- * `held_cents` are those that no later credit holds. They count until this one is refunded.
  -- The last two follow from the rest, and are kept so that no write has to walk a long chain.
  create table credit (
    id bigserial primary key,
    purchase_id bigint not null references purchase,
    line_id bigint not null references line,
    cents bigint not null check (cents > 0),
    source_id bigint,
    returns_to bigint,
    held_cents bigint not null check (held_cents >= 0));
  create index credit_by_purchase on credit (purchase_id);
  create index credit_held_by_line on credit (line_id) where held_cents > 0;
  create index credit_by_source on credit (source_id) where source_id is not null;
  create index credit_by_return on credit (returns_to) where returns_to is not null;

  create table refund (
    id bigserial primary key,
    line_id bigint not null references line,
    cents bigint not null check (cents > 0),
    created_at timestamptz not null default now(),
    paid_at timestamptz);
  create index refund_by_line on refund (line_id);
  create index refund_unpaid on refund (id) where paid_at is null;

  -- A reported sale adds its row here before it does anything that depends on the customer, so
  -- that another under the same reference waits.
  create table reference_lock (
    seller_id bigint not null,
    reference text not null,
    primary key (seller_id, reference));

  -- Whom each reseller has sold to, with a copy of the address. So a reseller's lookup reads no
  -- account, and its time can't show whether there is one. The trigger `add_reseller_customer`
  -- adds a row for each of their sales.
  create table reseller_customer (
    seller_id bigint not null,
    email text not null,
    customer_id bigint not null);
  create index reseller_customer_by_email on reseller_customer (seller_id, email)
  """

// ## Rules about amounts
// Each rule in this file is also a migration that has run, so it can't be edited. To change one,
// add its successor under a new name, move the old one's text into the migrations, and drop it
// there.
//
// The rules look each row up by its key. Until Postgres has statistics, it can plan a join to read
// every purchase for each credit.

const shares_add_up = db_rules.always(
  "shares_add_up",
  "purchase",
  "paid_cents = (select sum(share_cents) from line where purchase_id = purchase.id)",
)

const credits_add_up = db_rules.always(
  "credits_add_up",
  "purchase",
  "credit_cents = (select coalesce(sum(cents), 0) from credit where purchase_id = purchase.id)",
)

const each_cent_is_held_once = db_rules.always(
  "each_cent_is_held_once",
  "line",
  """
    share_cents >= (
      select coalesce(sum(held_cents), 0) from credit
      where line_id = line.id and held_cents > 0
        and (select refunded_at from purchase where id = credit.purchase_id) is null)
    """,
)

const refunds_are_what_is_not_held = db_rules.always(
  "refunds_are_what_is_not_held",
  "line",
  """
    (select coalesce(sum(cents), 0) from refund where line_id = line.id) = case
      when (select status from plugin where id = line.plugin_id) = 'canceled' then share_cents
      when (select refunded_at from purchase where id = line.purchase_id) is null then 0
      else share_cents - (
        select coalesce(sum(held_cents), 0) from credit
        where line_id = line.id and held_cents > 0
          and (select refunded_at from purchase where id = credit.purchase_id) is null)
    end
    """,
)

// An unrefunded credit's cents are held by it or by later ones. No cent returns to a refunded one,
// or from it.
const credit_is_held_or_passed_on = db_rules.always(
  "credit_is_held_or_passed_on",
  "credit",
  """
    (select coalesce(sum(cents), 0) from credit later where returns_to = credit.id) = case
      when (select refunded_at from purchase where id = credit.purchase_id) is null
        then cents - held_cents
      when returns_to is null then 0
    end
    """,
)

// ## Rules about new credits

// A credit is from the same customer's earlier line, for an uncanceled title that the completion
// covers. That line's purchase is unrefunded, unless the cents are carried. It's one rule, since
// each that reads these tables slows every sale a little.
const credited_cents_count = db_rules.on_insert(
  "credited_cents_count",
  "credit",
  """
    exists (
      select 1 from line
      where id = new.line_id and purchase_id < new.purchase_id
        and (select customer_id from purchase where id = line.purchase_id)
          = (select customer_id from purchase where id = new.purchase_id)
        and case
          when new.source_id is null
            then (select refunded_at from purchase where id = line.purchase_id) is null
          else (
            select line_id = new.line_id and purchase_id < new.purchase_id
            from credit where id = new.source_id)
        end
        and new.returns_to is not distinct from new.source_id
        and (select status from plugin where id = line.plugin_id) <> 'canceled'
        and (
          select id from line covering
          where purchase_id = new.purchase_id and plugin_id = line.plugin_id) is not null)
    """,
)

// It's on the purchase, so that each holder's titles are read once, and not for each credit.
const credit_is_carried_to_an_upgrade = db_rules.on_insert(
  "credit_is_carried_to_an_upgrade",
  "purchase",
  """
    new.credit_cents = 0 or not exists (
      select 1 from line
      where purchase_id = any(array(
          select distinct (select purchase_id from credit source where id = credit.source_id)
          from credit where purchase_id = new.id))
        and (select status from plugin where id = line.plugin_id) <> 'canceled'
        and (
          select id from line covering
          where purchase_id = new.id and plugin_id = line.plugin_id) is null)
    """,
)

// ## Rules against rewriting
// The two above are only checked as a credit is added, so what they read mustn't change afterward.

const promise_ends_once = db_rules.on_update(
  "promise_ends_once",
  "plugin",
  "old.status = 'promised' or new.status = old.status",
)

const purchase_is_final = db_rules.on_update(
  "purchase_is_final",
  "purchase",
  """
    (new.customer_id, new.seller_id, new.reference, new.bundle_id, new.paid_cents, new.credit_cents)
      is not distinct from
      (old.customer_id, old.seller_id, old.reference, old.bundle_id, old.paid_cents, old.credit_cents)
    """,
)

const purchase_is_refunded_once =
  db_rules.on_update("purchase_is_refunded_once", "purchase", "old.refunded_at is null")

const line_is_final = db_rules.on_update("line_is_final", "line", "false")

const line_is_kept = db_rules.on_delete("line_is_kept", "line", "false")

const credit_keeps_its_source = db_rules.on_update(
  "credit_keeps_its_source",
  "credit",
  """
    (new.id, new.purchase_id, new.line_id, new.cents, new.source_id)
      is not distinct from (old.id, old.purchase_id, old.line_id, old.cents, old.source_id)
    """,
)

const credit_is_kept = db_rules.on_delete("credit_is_kept", "credit", "false")

// A refund that was listed as unpaid again would be paid twice.
const refund_is_paid_once = db_rules.on_update(
  "refund_is_paid_once",
  "refund",
  "old.paid_at is null and new.line_id = old.line_id and new.cents = old.cents",
)

const refund_is_kept = db_rules.on_delete("refund_is_kept", "refund", "false")
