// The promised titles: how much has been paid for them, and how each promise ends.
import error
import json { Json }
import server/db { Tx }
import server/http
import server/row
import server/verbs { Verbs }
import ./access { Developer }
import ./bundles
import ./ledger { Promise }
import ./lines
import ./plugins { Plugin }
import ./titles { Status }

pub fn add_routes(edit router: http.Router<Text>) {
  router.read("GET /undelivered", show_undelivered)
  router.change("POST /plugins/:id/release", release)

  // This reads and refunds every sale of the title.
  router.with(http.Options { time_limit: 2m, cpu: 2s }, group => {
    group.change("POST /plugins/:id/cancel", cancel)
  })
}

data Undelivered is Json { total_cents: Int, titles: List<Promise> }

fn show_undelivered(developer: Developer) -> Undelivered {
  promises = db.all<Promise>("select * from {ledger.promises(developer)} order by plugin_id")
  Undelivered { total_cents: promises.sum(promise => promise.paid_cents), titles: promises }
}

fn end_promise(edit tx: Tx, developer: Developer, id: Int, status: Status) -> Plugin {
  rows = access.editable_plugins(developer)
  plugin = error.found(tx.find_for_update<Plugin>(rows, id))
  if plugin.status is not :promised {
    fail error.conflict("that plugin is already released or canceled", code: "not_promised")
  }

  ended = Plugin { ..copy plugin, status }
  tx.save(rows, plugin, ended)
  ended
}

data Released is Json { plugin: Plugin, fulfilled_lines: Int, delivered_cents: Int }

// A line's state follows its plugin's status, so this fulfills them all.
fn release(developer: Developer, edit tx: Tx, id: Int) -> Released {
  kept = tx.one<Promise>("select * from {ledger.promises(developer)} where plugin_id = {id}")
  plugin = end_promise(edit tx, developer, id, :released)
  promise = row.required(kept)
  Released { plugin, fulfilled_lines: promise.lines, delivered_cents: promise.paid_cents }
}

data Canceled is Json { plugin: Plugin, refunded_lines: Int, refunded_cents: Int }

fn cancel(developer: Developer, edit tx: Tx, id: Int) -> Canceled {
  plugin = end_promise(edit tx, developer, id, :canceled)
  bundles.drop_title(edit tx, developer, id)

  var refunded_lines = 0, refunded_cents = 0, after_id = 0
  loop {
    batch = ledger.lines_of_plugin(edit tx, developer, id, after_id)
    after_id = batch.last()?.id else break
    refunds = ledger.settle(edit tx, batch)
    refunded_lines += refunds.size
    refunded_cents += lines.total_of(refunds)
  }

  Canceled { plugin, refunded_lines, refunded_cents }
}
