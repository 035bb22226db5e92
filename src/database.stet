// The tables, and the rules that the database keeps whichever route writes to them.
import server/db
import server/idempotency_sql

pub type Migrations {}

// At startup the server runs any of these that it hasn't run before. To change a table, add a step
// at the end, and never edit one that has run.
pub Migrations is db.Schema {
  steps = [
    db.app_id("2d36c9737032bc96"),
    idempotency_sql.create_table,
    db.step(
      "create_account",
      """
        create table account (
          id bigserial primary key,
          role text not null check (role in ('customer', 'reseller', 'developer')),
          email text check ((email is null) = (role = 'developer')),
          token_hash bytea unique,
          unique (email, role));
        insert into account (role) values ('developer')
        """,
    ),
    db.step(
      "create_plugin",
      """
        create table plugin (
          id bigserial primary key,
          name text not null unique,
          price_cents bigint not null check (price_cents >= 0),
          status text not null check (status in ('promised', 'released', 'canceled')))
        """,
    ),
    db.step(
      "create_bundle",
      """
        create table bundle (
          id bigserial primary key,
          name text not null unique,
          price_cents bigint not null check (price_cents >= 0));
        create table bundle_plugin (
          bundle_id bigint not null references bundle,
          plugin_id bigint not null references plugin,
          primary key (bundle_id, plugin_id));
        create index bundle_plugin_by_plugin on bundle_plugin (plugin_id)
        """,
    ),
  ]
}
