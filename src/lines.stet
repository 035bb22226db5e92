// A purchase has a line for each of its plugins. These are the rules about lines, on plain values.
import json { Json }
import sql { Row }
import ./money { Cents }
import ./titles { Status }

pub data Line is Row {
  id: Int,
  purchase_id: Int,
  customer_id: Int,
  is_purchase_refunded: Bool,
  plugin_id: Int,
  status: Status,         // The plugin's, as it is now.
  share_cents: Cents,     // The part of the purchase's payment that was assigned to it at the sale.
  credited_cents: Cents,  // How much of that is paying for bundles that haven't been refunded.
  refunded_cents: Cents,  // How much of it has been refunded so far.
}
  where credited_cents <= share_cents
    and refunded_cents <= share_cents
    and (status is :canceled or credited_cents + refunded_cents <= share_cents)

// ## What a customer has

pub type State = promised | fulfilled | canceled | refunded
pub State is Json

table state_of(is_purchase_refunded: Bool, status: Status) -> State {
  true  | _         => :refunded
  false | :promised => :promised
  false | :released => :fulfilled
  false | :canceled => :canceled
}

pub fn Line.state(self) -> State { state_of(@is_purchase_refunded, @status) }

// Whether the line gives its customer the plugin, or the promise of it.
pub fn Line.is_active(self) -> Bool { @state() is :promised | :fulfilled }

pub spec fn covers(line: Line, plugin_id: Int) -> Bool {
  line.plugin_id == plugin_id and not line.is_purchase_refunded and line.status != :canceled
}

pub fn owned_plugins(lines: [Line]) -> Set<Int> {
  claim every plugin_id: Int {
    result.has(plugin_id) == any line in lines { covers(line, plugin_id) }
  }

  var owned = Set<Int>()
  for line in lines {
    if line.is_active() { owned.add(line.plugin_id) }
  }

  owned
}

// Returns the plugins that a customer with these lines loses if one purchase is refunded.
pub fn lost_with(lines: [Line], purchase_id: Int) -> Set<Int> {
  claim every plugin_id: Int {
    result.has(plugin_id)
      == ((any line in lines { line.purchase_id == purchase_id and covers(line, plugin_id) })
        and not (any line in lines { line.purchase_id != purchase_id and covers(line, plugin_id) }))
  }

  others = lines.filter(line => line.purchase_id != purchase_id)
  owned_plugins(lines).difference(owned_plugins(others))
}

// Returns how much of the line can still be credited toward a bundle.
pub fn Line.value_left(self) -> Cents {
  claim result == if covers(self, @plugin_id) { @share_cents - @credited_cents } else { 0 }

  if @is_active() { @share_cents - @credited_cents } else { 0 }
}

// ## What a customer is owed

// Returns what has to be refunded now, on top of what has been. A refunded purchase holds back
// whatever is paying for a bundle, until that bundle is refunded too.
pub fn Line.refund_due(self) -> Cents {
  claim if @status == :canceled { @refunded_cents + result == @share_cents }
  claim if @status != :canceled {
    if @is_purchase_refunded {
      @refunded_cents + result == @share_cents - @credited_cents
    } else {
      result == 0
    }
  }

  // Nobody gets back more than they paid, or money that's paying for a title which they keep.
  claim @refunded_cents + result <= @share_cents
  claim @status == :canceled or @refunded_cents + result + @credited_cents <= @share_cents

  // No cent is both refunded and left to be credited.
  claim result == 0 or @value_left() == 0

  if @is_active() { return 0 }
  held = if @status is :canceled { 0 } else { @credited_cents }
  @share_cents - held - @refunded_cents
}

pub data Repayment is Json { line_id: Int, purchase_id: Int, plugin_id: Int, cents: Cents }

spec fn repays(repayment: Repayment, line: Line) -> Bool {
  repayment.line_id == line.id
    and repayment.purchase_id == line.purchase_id
    and repayment.plugin_id == line.plugin_id
    and repayment.cents == line.refund_due()
}

pub fn repayments(lines: [Line]) -> List<Repayment> {
  claim result.size == lines.count(line => line.refund_due() > 0)
  claim result.sum(each => each.cents) == lines.sum(line => line.refund_due())
  claim every repayment in result {
    any line in lines { repays(repayment, line) }
  }

  claim every line in lines {
    line.refund_due() == 0 or any repayment in result { repays(repayment, line) }
  }

  lines.filter(line => line.refund_due() > 0).map(line => Repayment {
    line_id: line.id,
    purchase_id: line.purchase_id,
    plugin_id: line.plugin_id,
    cents: line.refund_due(),
  })
}

pub fn total_of(repayments: [Repayment]) -> Int {
  claim result == repayments.sum(each => each.cents)

  repayments.sum(each => Int(each.cents))
}

// The undelivered report adds up each promised line's share, less its refunds. That's just what
// canceling them would refund, even if some were credited, or their purchases were refunded.
pub proof fn canceling_refunds_what_is_undelivered(promised: [Line], canceled: [Line]) {
  require canceled.size == promised.size
  require every i in 0..promised.size { canceled[i] == Line { ..promised[i], status: :canceled } }
  claim total_of(repayments(canceled))
    == promised.sum(line => line.share_cents - line.refunded_cents)
}
