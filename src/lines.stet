// A purchase has a line for each of its plugins. These are the rules about lines, on plain values.
import sql { Row }
import ./money { Cents }
import ./titles { Status }

pub data Line is Row {
  id: Int,
  purchase_id: Int,
  customer_id: Int,
  plugin_id: Int,
  status: Status,      // The plugin's, as it is now.
  share_cents: Cents,  // The part of the purchase's payment that was assigned to it at the sale.
}

// Whether the line gives its customer the plugin, or the promise of it.
pub fn Line.is_active(self) -> Bool { @status is not :canceled }

pub fn owned_plugins(lines: [Line]) -> Set<Int> {
  claim every plugin_id: Int {
    result.has(plugin_id)
      == any line in lines { line.plugin_id == plugin_id and line.status != :canceled }
  }

  var owned = Set<Int>()
  for line in lines {
    if line.is_active() { owned.add(line.plugin_id) }
  }

  owned
}
