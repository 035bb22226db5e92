// What one customer has. They and the developer can see it.
import error
import json { Json }
import server/db { Tx }
import server/http
import server/verbs { Verbs }
import ./access { User }
import ./ledger
import ./lines { Line }
import ./plugins { Plugin }

pub fn add_routes(edit router: http.Router<Text>) {
  router.query("GET /customers/:id/plugins", show_library)
}

// Returns all of the customer's lines, oldest first. It's 404 for anyone but them and the
// developer.
pub fn history(edit tx: Tx, user: User, customer_id: Int) -> List<Line> {
  visible = access.visible_accounts(user)
  id = tx.one<Int>("select id from {visible} where id = {customer_id} and role = 'customer'")
  ledger.lines_of_customer(edit tx, error.found(id))
}

data Library is Json { plugins: List<Plugin> }

// A plugin's status says whether it's been delivered, or is still promised.
fn show_library(user: User, edit tx: Tx, id: Int) -> Library {
  owned = lines.owned_plugins(history(edit tx, user, id)).keys()
  Library {
    plugins: tx.all<Plugin>("select * from {access.plugins()} where id = any({owned}) order by id"),
  }
}
