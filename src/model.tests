// Runs generated histories on the server, and on a model that follows each cent by itself. The
// model takes the shares of a sale and the contents of a bundle from the server's replies.
import json
import keys
import server/scenarios { Reply }
import ./scenes { Person, column, developer, test_keys, with_server }

with scenarios
with Keys, keys.KeyChecks = test_keys()

data Cent { purchase: Int, plugin: Int, spent_on: Int? = none, is_returned: Bool = false }
data Order { id: Int, customer: Int, plugins: List<Int>, is_refunded: Bool = false }

data Model {
  orders: List<Order> = [],
  cents: List<Cent> = [],  // Oldest first.
  promised: Set<Int>,
  canceled: Set<Int> = Set(),
}

fn Model.standing(self, customer: Int) -> List<Order> {
  @orders.filter(order => order.customer == customer and not order.is_refunded)
}

fn Model.has(self, customer: Int, plugin: Int) -> Bool {
  not @canceled.has(plugin) and @standing(customer).any(order => order.plugins.has(plugin))
}

fn Model.add(edit self, customer: Int, receipt: Reply, paid: Int) {
  (id, plugins) = (receipt.int_at("id"), column(receipt, "lines", "plugin_id"))
  shares = column(receipt, "lines", "share_cents")
  expect shares.sum() == paid

  for i, plugin in plugins { @cents.grow_by(shares[i], Cent { purchase: id, plugin }) }
  @orders.push(Order { id, customer, plugins })
}

// A cent goes back once its title is canceled, or once nothing that it paid for is left.
fn Model.return_cents(edit self) {
  refunded = @orders.filter(order => order.is_refunded).map(order => order.id)
  for edit cent in @cents {
    if cent.spent_on is some(id) and refunded.has(id) { cent.spent_on = none }
    if @canceled.has(cent.plugin) or (refunded.has(cent.purchase) and cent.spent_on is none) {
      cent.is_returned = true
    }
  }
}

fn Model.complete(edit self, customer: Person, bundle_id: Int, reference: Str) {
  bundle = developer().get("/bundles/{bundle_id}")
  (plugins, price) =
    (json.decode<List<Int>>(bundle.json_at("plugin_ids")), bundle.int_at("price_cents"))
  offer = scenes.ask_price(customer, bundle_id)
  if plugins.all(plugin => @has(customer.id, plugin)) {
    expect offer.status() == 409
    return
  }

  theirs = @standing(customer.id).map(order => order.id)
  var spent = List<Int>()
  for i, cent in @cents {
    is_free = cent.spent_on is none and not cent.is_returned
    if is_free and theirs.has(cent.purchase) and plugins.has(cent.plugin) and spent.size < price {
      spent.push(i)
    }
  }

  to_pay = price - spent.size
  expect offer.int_at("price_cents") == to_pay
  receipt = scenes.check_out(customer, bundle_id, reference, to_pay)
  expect column(receipt, "lines", "plugin_id") == plugins
  for i in spent { @cents[i].spent_on = receipt.int_at("id") }
  @add(customer.id, receipt, to_pay)
}

fn Model.refund(edit self, at: Int) {
  order = copy @orders[at]
  reply = scenes.refund(developer(), order.id)
  expect reply.status() == if order.is_refunded { 409 } else { 200 }
  if order.is_refunded { return }

  had = order.plugins.filter(plugin => @has(order.customer, plugin))
  @orders[at].is_refunded = true
  lost = had.filter(plugin => not @has(order.customer, plugin))
  expect reply.json_at("removed_plugin_ids") == json.encode(lost)
}

fn Model.end_promise(edit self, plugin: Int, how: Str) {
  status = developer().post("/plugins/{plugin}/{how}", "").status()
  expect status == if @promised.has(plugin) { 200 } else { 409 }
  if @promised.has(plugin) and how == "cancel" { @canceled.add(plugin) }
  @promised.retain(each => each != plugin)
}

fn Model.compare(self, customers: [Person], plugins: [Int]) {
  for customer in customers {
    expect scenes.library(customer) == plugins.filter(plugin => @has(customer.id, plugin))
  }

  expect scenes.undelivered()
    == @cents.count(cent => @promised.has(cent.plugin) and not cent.is_returned)

  var returned = Map<(Int, Int), Int>(), refunded = Map<(Int, Int), Int>()
  for cent in @cents {
    if cent.is_returned { returned.increment((cent.purchase, cent.plugin)) }
  }

  for refund in json.parse(developer().get("/refunds").body).at("items").items() {
    line = (refund.at("purchase_id").int(), refund.at("plugin_id").int())
    refunded.get_or_insert(line, 0) += refund.at("cents").int()
  }

  expect refunded == returned
}

type Choice = Int where 0 <= it < 4
type Paid = Int where 0 <= it <= 40

// Both customers are used, but Ann more often, so that her purchases build on each other.
type Step =
  | buy_one(who: Choice, plugin: Choice, paid: Paid)
  | buy_two(who: Choice, plugin: Choice, paid: Paid)
  | complete(who: Choice, bundle: Choice)
  | refund(order: Paid)
  | cancel(plugin: Choice)
  | release(plugin: Choice)

fn play(steps: [Step]) {
  (ann, bo) = (scenes.add_customer("ann"), scenes.add_customer("bo"))
  people = [copy ann, copy ann, copy ann, copy bo]
  (a, b) = (scenes.add_plugin("A", 10), scenes.add_plugin("B", 7))
  (c, d) = (scenes.add_plugin("C", 13, :promised), scenes.add_plugin("D", 0, :promised))
  plugins = [a, b, c, d]
  bundles = [
    scenes.add_bundle("AB", 14, [a, b]),
    scenes.add_bundle("AC", 9, [a, c]),
    scenes.add_bundle("BCD", 17, [b, c, d]),
    scenes.add_bundle("All", 25, [a, b, c, d]),
  ]

  var model = Model { promised: Set.of([c, d]) }
  for i, step in steps {
    match step {
      :buy_one(who, at, paid) => {
        receipt = scenes.sell(developer(), people[who].email, "{i}", [plugins[at]], paid)
        model.add(people[who].id, receipt, paid)
      }
      :buy_two(who, at, paid) => {
        pair: List<Int> = [plugins[at], plugins[(at + 1) % 4]]
        model.add(
          people[who].id,
          scenes.sell(developer(), people[who].email, "{i}", pair, paid),
          paid,
        )
      }
      :complete(who, at) => model.complete(people[who], bundles[at], "{i}")
      :refund(at) => if not model.orders.is_empty() { model.refund(at % model.orders.size) }
      :cancel(at) => model.end_promise(plugins[at], "cancel")
      :release(at) => model.end_promise(plugins[at], "release")
    }

    model.return_cents()
    model.compare([ann, bo], plugins)
  }

  // Canceling every promise refunds just what was shown as undelivered.
  shown = scenes.undelivered()
  expect model.promised.keys().sum(id => scenes.cancel_title(id).int_at("refunded_cents")) == shown

  // Refunding everything else then returns every cent that was paid, and no more.
  for order in model.orders { _ = scenes.refund(developer(), order.id) }
  expect column(developer().get("/refunds"), "items", "cents").sum() == model.cents.size
}

// Every history has the same length, since a short one seldom reuses any credit.
test "the server agrees with a model that follows each cent" (steps: [Step; 14]) {
  set_time_limit(5m)
  with_server(() => play(steps))
}

test "they agree when a chain of credits is unwound from its middle" {
  with_server(() => play([
    :buy_one(0, 0, 12),
    :complete(0, 1),
    :complete(0, 0),
    :refund(0),
    :complete(0, 3),
    :refund(2),
    :cancel(2),
    :refund(1),
    :refund(3),
  ]))
}
