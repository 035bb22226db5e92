// A purchase has a line for each of its plugins. These are the rules about lines, on plain values.
import sql { Row }
import ./money { Cents }
import ./titles { Status }

pub data Line is Row {
  id: Int,
  purchase_id: Int,
  plugin_id: Int,
  status: Status,      // The plugin's, as it is now.
  share_cents: Cents,  // The part of the purchase's payment that was assigned to it at the sale.
}
