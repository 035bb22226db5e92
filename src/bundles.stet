// The catalog of bundles. A bundle sells several plugins, released or promised, at one price.
import error
import json { Json }
import sql { Row }
import server/db { Page, Tx }
import server/http { Created }
import server/owned
import server/row
import server/row_ids { Id }
import server/verbs { Verbs }
import ./access { Bundles, Developer, User }
import ./labels { Label }
import ./money { Cents }
import ./plugins { PluginIds }
import ./titles

pub fn add_routes(edit router: http.Router<Text>) {
  router.change("POST /bundles", create_bundle)
  router.read("GET /bundles", list_bundles)
  router.query("GET /bundles/:id", show_bundle)
  router.change("PATCH /bundles/:id", change_bundle)
}

pub data Bundle is Json, Row {
  id: Id<Bundles>,
  name: Label,
  price_cents: Cents,
  plugin_ids: PluginIds,
}

fn all_bundles() -> sql.Rows<Bundle> {
  """
    select bundle.id, bundle.name, bundle.price_cents, array(
      select plugin_id from {access.bundle_plugins()} where bundle_id = bundle.id order by plugin_id
    ) as plugin_ids
    from {access.bundles()}
    """
}

pub fn find(edit tx: Tx, id: Int) -> Bundle { error.found(tx.find<Bundle>(all_bundles(), id)) }

fn show_bundle(_: User, edit tx: Tx, id: Int) -> Bundle { find(edit tx, id) }

fn list_bundles(_: User, paging: owned.Wanted<100>) -> Page<Bundle> {
  db.page<Bundle>(all_bundles(), "id", paging.page())
}

data Details is Json { name: Label, price_cents: Cents, plugin_ids: PluginIds }

fn create_bundle(developer: Developer, edit tx: Tx, new: Details) -> Created<Bundle> {
  id = row.required(tx.execute_one<Int>("""
    insert into {access.editable_bundles(developer)} (name, price_cents)
    values ({new.name}, {new.price_cents}) returning id
    """))
  set_plugins(edit tx, developer, id, new.plugin_ids)
  Created(find(edit tx, id))
}

// This only affects later sales, since each sale keeps its own titles and shares.
fn change_bundle(developer: Developer, edit tx: Tx, id: Int, patch: http.Patch<Details>) -> Bundle {
  Bundle { name, price_cents, plugin_ids, .. } = find(edit tx, id)
  details = patch.applied_to(Details { name, price_cents, plugin_ids })
  tx.must_change("""
    update {access.editable_bundles(developer)}
    set name = {details.name}, price_cents = {details.price_cents} where id = {id}
    """)
  set_plugins(edit tx, developer, id, details.plugin_ids)
  find(edit tx, id)
}

data BundlePlugin is Row { bundle_id: Int, plugin_id: Int }

fn set_plugins(edit tx: Tx, developer: Developer, bundle_id: Int, plugin_ids: PluginIds) {
  included = plugins.find_titles(edit tx, plugin_ids)
  if included.any(title => title.status is :canceled) {
    fail error.conflict("a bundle can't include a canceled plugin", code: "plugin_canceled")
  }

  rows = access.editable_bundle_plugins(developer)
  tx.execute("delete from {rows} where bundle_id = {bundle_id}")
  _ = tx.insert_all(rows, included.map(title => BundlePlugin { bundle_id, plugin_id: title.id }))
}

// Takes a canceled title out of every bundle, and its share out of the price, so that nobody pays
// for it again.
pub fn drop_title(edit tx: Tx, developer: Developer, plugin_id: Int) {
  affected = tx.all<Bundle>("""
    select * from {all_bundles()}
    where id in (select bundle_id from {access.bundle_plugins()} where plugin_id = {plugin_id})
    order by id
    """)

  for bundle in affected {
    included = plugins.find_titles(edit tx, bundle.plugin_ids)
    price = titles.price_without(plugin_id, bundle.price_cents, included)
    tx.must_change("""
      update {access.editable_bundles(developer)} set price_cents = {price}
      where id = {bundle.id.value}
      """)
  }

  tx.execute(
    "delete from {access.editable_bundle_plugins(developer)} where plugin_id = {plugin_id}"
  )
}
