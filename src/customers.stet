// What one customer has. They and the developer can see it.
import error
import json { Json }
import server/db { Tx }
import server/http
import server/verbs { Verbs }
import ./access { User }
import ./ledger
import ./lines { Line }
import ./plugins { Plugin }
import ./pricing { Source }

pub fn add_routes(edit router: http.Router<Text>) {
  router.query("GET /customers/:id/plugins", show_library)
}

// A customer whose lines the caller may see.
pub type Customer { id: Int }

// It's 404 for anyone but that customer and the developer.
pub fn find(edit tx: Tx, user: User, customer_id: Int) -> Customer {
  visible = access.visible_accounts(user)
  id = tx.one<Int>("select id from {visible} where id = {customer_id} and role = 'customer'")
  Customer { id: error.found(id) }
}

pub fn Customer.sources_toward(self, edit tx: Tx, plugin_ids: [Int]) -> List<Source> {
  ledger.sources_toward(edit tx, @id, plugin_ids)
}

pub fn Customer.lines_covering(self, edit tx: Tx) -> List<Line> {
  ledger.lines_covering(edit tx, @id)
}

pub fn Customer.first_sources_toward(
  self,
  edit tx: Tx,
  plugin_ids: [Int],
  most: Int,
) -> List<Source> {
  ledger.first_sources_toward(edit tx, @id, plugin_ids, most)
}

data Library is Json { plugins: List<Plugin> }

// A plugin's status says whether it's been delivered, or is still promised.
fn show_library(user: User, edit tx: Tx, id: Int) -> Library {
  owned = lines.owned_plugins(find(edit tx, user, id).lines_covering(edit tx)).keys()
  Library {
    plugins: tx.all<Plugin>("select * from {access.plugins()} where id = any({owned}) order by id"),
  }
}
