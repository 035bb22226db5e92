// The catalog of plugins, both released and promised.
import error
import json { Json }
import sql { Row }
import server/db { Page, Tx }
import server/http { Created }
import server/owned
import server/row
import server/row_ids { Id }
import server/verbs { Verbs }
import ./access { Developer, Plugins, User }
import ./labels { Label }
import ./money { Cents }
import ./titles { Status, Title }

pub fn add_routes(edit router: http.Router<Text>) {
  router.change("POST /plugins", create_plugin)
  router.read("GET /plugins", list_plugins)
  router.read("GET /plugins/:id", show_plugin)
  router.change("PATCH /plugins/:id", change_plugin)
}

pub data Plugin is Json, Row { id: Id<Plugins>, name: Label, price_cents: Cents, status: Status }

data NewPlugin is Json { name: Label, price_cents: Cents, status: Status }

fn create_plugin(developer: Developer, edit tx: Tx, new: NewPlugin) -> Created<Plugin> {
  if new.status is :canceled {
    fail error.bad_request("a new plugin is promised or released")
  }

  Created(row.required(tx.execute_one<Plugin>("""
    insert into {access.editable_plugins(developer)} (name, price_cents, status)
    values ({new.name}, {new.price_cents}, {new.status}) returning *
    """)))
}

data Filter is http.Query { status: Status? = none }

fn list_plugins(_: User, filter: Filter, paging: owned.Wanted<100>) -> Page<Plugin> {
  var rows = access.plugins()
  if filter.status is some(status) { rows = rows.where("status = {status}") }
  db.page<Plugin>(rows, "id", paging.page())
}

fn show_plugin(_: User, id: Int) -> Plugin { error.found(db.find<Plugin>(access.plugins(), id)) }

data Details is Json { name: Label, price_cents: Cents }

// A new price only affects later sales, since each sale keeps the shares that it was given.
fn change_plugin(developer: Developer, edit tx: Tx, id: Int, patch: http.Patch<Details>) -> Plugin {
  plugin = error.found(tx.find<Plugin>(access.plugins(), id))
  details = patch.applied_to(Details { name: plugin.name, price_cents: plugin.price_cents })
  changed = Plugin { ..copy plugin, name: details.name, price_cents: details.price_cents }
  tx.save(access.editable_plugins(developer), plugin, changed)
  changed
}

// The plugins in one bundle or one sale.
pub type PluginIds = List<Int>
  where it.size <= 500 and Set.of(it).size == it.size, "must be at most 500 different ids"

// Returns the titles in the order of their ids, so that odd cents don't depend on a request's
// order.
pub fn find_titles(edit tx: Tx, ids: PluginIds) -> List<Title> {
  found = tx.all<Title>("select * from {access.plugins()} where id = any({ids}) order by id")
  if found.size != ids.size {
    fail error.bad_request("one of those plugins doesn't exist", code: "unknown_plugin")
  }

  found
}
