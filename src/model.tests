// Runs generated histories on the server, and on a model that follows each cent by itself. The
// model keeps its own catalog and works out every amount. It takes only ids from the server.
import json
import keys
import server/db
import server/scenarios { Reply }
import server/test_db
import ./ledger
import ./plugins as catalog
import ./pricing
import ./scenes { Person, column, developer, is_conflict, set_price, test_keys, with_server }

with scenarios
with Keys, keys.KeyChecks = test_keys()

// A completion took a cent, as the `turn`th of those that it took.
data Taking { by: Int, turn: Int }

data Cent {
  purchase: Int,
  plugin: Int,
  way: List<Taking> = [],  // How it came to the completion that holds it, which is the last.
  is_returned: Bool = false,
}

fn Cent.holder(self) -> Int? { @way.last()?.by }

// What a completion takes from one line.
data Taken { purchase: Int, plugin: Int, cents: Int, carried: Int }

data Order {
  id: Int,
  customer: Int,
  seller: Int,
  plugins: List<Int>,
  paid: Int,
  bundle: Int? = none,
  credits: List<Taken> = [],
  is_refunded: Bool = false,
}

data Payout { purchase: Int, plugin: Int, cents: Int, is_paid: Bool = false }

data Bundle { price: Int, plugins: List<Int> }

data Model {
  prices: Map<Int, Int> = Map(),
  promised: Set<Int> = Set(),
  canceled: Set<Int> = Set(),
  bundles: Map<Int, Bundle> = Map(),
  orders: List<Order> = [],
  cents: List<Cent> = [],  // Oldest first.
  payouts: List<Payout> = [],
}

const developer_id = 1

fn is_party_to(person: Person, order: Order) -> Bool {
  person.id == developer_id or person.id == order.seller or person.id == order.customer
}

// ## The catalog

// Deals out a cent at a time, to the first of those who are furthest short of their exact part.
fn deal(total: Int, prices: [Int]) -> List<Int> {
  weights = prices.map(price => if prices.sum() == 0 { 1 } else { price })
  var dealt = List.filled(weights.size, 0)
  for _ in 0..total {
    excess = List.filled_by(weights.size, i => dealt[i] * weights.sum() - total * weights[i])
    dealt[excess.find_min_by(each => each) else panic("there's a title")] += 1
  }

  dealt
}

fn Model.list_prices(self, plugins: [Int]) -> List<Int> { plugins.map(plugin => @prices[plugin]) }

fn Model.add_plugin(edit self, name: Str, price: Int, is_promised: Bool) -> Int {
  id = scenes.add_plugin(name, price, if is_promised { :promised } else { :released })
  @prices[id] = price
  if is_promised { @promised.add(id) }
  id
}

fn Model.add_bundle(edit self, name: Str, price: Int, plugins: List<Int>) -> Int {
  id = scenes.add_bundle(name, price, plugins)
  @bundles[id] = Bundle { price, plugins }
  id
}

// Puts the plugin in the bundle, or takes it out if it's there.
fn Model.toggle(edit self, bundle_id: Int, plugin: Int) {
  var plugins = @bundles[bundle_id].plugins
  if plugins.has(plugin) { plugins.retain(each => each != plugin) } else { plugins.push(plugin) }

  body = json.object().put("plugin_ids", plugins).finish()
  reply = developer().patch("/bundles/{bundle_id}", body)
  if @canceled.has(plugin) {
    expect is_conflict(reply, "plugin_canceled")
  } else {
    expect reply.status() == 200
    @bundles[bundle_id].plugins = plugins.sorted()
  }
}

// ## What customers have, and are owed

fn Model.standing(self, customer: Int) -> List<Order> {
  @orders.filter(order => order.customer == customer and not order.is_refunded)
}

fn Model.has(self, customer: Int, plugin: Int) -> Bool {
  not @canceled.has(plugin) and @standing(customer).any(order => order.plugins.has(plugin))
}

fn Model.held_for(self, plugin: Int) -> Int {
  @cents.count(cent => cent.plugin == plugin and not cent.is_returned)
}

fn Model.count_free(self, purchase: Int, plugin: Int) -> Int {
  @cents.count(cent => {
    cent.purchase == purchase
      and cent.plugin == plugin
      and cent.holder() is none
      and not cent.is_returned
  })
}

fn Model.count_waiting(self, plugin: Int) -> Int {
  @orders.count(order => not order.is_refunded and order.plugins.has(plugin))
}

// A cent goes back once its title is canceled, or once nothing that it paid for is left. Returns
// how many have just gone back.
fn Model.return_cents(edit self) -> Int {
  refunded = @orders.filter(order => order.is_refunded).map(order => order.id)
  var returned = Map<(Int, Int), Int>()
  for edit cent in @cents {
    while cent.holder() is some(id) and refunded.has(id) { _ = cent.way.pop() }
    if cent.is_returned { continue }
    if @canceled.has(cent.plugin) or (refunded.has(cent.purchase) and cent.holder() is none) {
      cent.is_returned = true
      returned.increment((cent.purchase, cent.plugin))
    }
  }

  for (purchase, plugin), cents in returned { @payouts.push(Payout { purchase, plugin, cents }) }
  returned.values().sum()
}

// ## Sales, and how they end

fn Model.add(edit self, order: Order, shares: [Int]) {
  for i, plugin in order.plugins {
    @cents.grow_by(shares[i], Cent { purchase: order.id, plugin })
  }

  @orders.push(order)
  _ = @return_cents()
}

fn Model.sell(edit self, seller: Person, customer: Person, plugins: List<Int>, paid: Int) {
  id = scenes.sell(seller.client, customer.email, "{@orders.size}", plugins, paid).int_at("id")
  order = Order { id, customer: customer.id, seller: seller.id, plugins: plugins.sorted(), paid }
  @add(order, deal(paid, @list_prices(order.plugins)))
}

// The server stops loading lines at 10,001, which no history here reaches. This stops at `most`.
fn quote_from_few(customer_id: Int, bundle: Bundle, most: Int) -> pricing.Quote? {
  with db.Pool = db.new_pool(), db.Db = test_db.of_scene() {
    db.snapshot(tx => {
      loaded = ledger.first_sources_toward(edit tx, customer_id, bundle.plugins, most)
      pricing.quote(bundle.price, catalog.find_titles(edit tx, bundle.plugins), loaded)
    })
  }
}

fn Model.is_upgrade(self, plugins: [Int], completion_id: Int) -> Bool {
  @orders.any(order => {
    order.id == completion_id
      and order.plugins.all(plugin => plugins.has(plugin) or @canceled.has(plugin))
  })
}

// Returns where a line's cents are that a bundle of these plugins could use, in the order that it
// would.
fn Model.usable(self, order: Order, plugin: Int, plugins: [Int]) -> List<Int> {
  var carried = List<(Int, Int, Int)>(), free = List<Int>()
  for i, cent in @cents {
    if cent.purchase != order.id or cent.plugin != plugin or cent.is_returned { continue }
    if cent.way.last() is some(taking) {
      if @is_upgrade(plugins, taking.by) { carried.push((taking.by, taking.turn, i)) }
    } else {
      free.push(i)
    }
  }

  carried.sorted().map(each => each.2) + free
}

// Returns the lines that a quote lists, and where the cents are that it takes.
fn Model.draw(self, customer: Int, bundle: Bundle) -> (List<Taken>, List<Int>) {
  var listed = List<Taken>(), spent = List<Int>()
  for order in @orders.filter(order => order.customer == customer) {
    for plugin in order.plugins.filter(plugin => bundle.plugins.has(plugin)) {
      usable = @usable(order, plugin, bundle.plugins)
      if order.is_refunded and usable.is_empty() { continue }
      used = usable[..min(usable.size, bundle.price - spent.size)]
      carried = used.count(i => @cents[i].holder() is not none)
      listed.push(Taken { purchase: order.id, plugin, cents: used.size, carried })
      spent.extend(used)
    }
  }

  (listed, spent)
}

fn credits_in(reply: Reply) -> List<Taken> {
  var shown = List<Taken>()
  for credit in json.parse(reply.body).at("credits").items() {
    shown.push(Taken {
      purchase: credit.at("purchase_id").int(),
      plugin: credit.at("plugin_id").int(),
      cents: credit.at("cents").int(),
      carried: credit.at("carried_cents").int(),
    })
  }

  shown
}

// What a customer has paid and not been refunded, going by the server's own list of refunds.
fn Model.out_of_pocket(self, customer: Person) -> Int {
  @orders.filter(order => order.customer == customer.id).sum(order => order.paid)
    - column(customer.client.get("/refunds"), "items", "cents").sum()
}

fn Model.complete(edit self, customer: Person, bundle_id: Int) {
  Bundle { price, plugins } = copy @bundles[bundle_id]
  offer = scenes.ask_price(customer, bundle_id)
  missing = plugins.filter(plugin => not @has(customer.id, plugin))
  if missing.is_empty() {
    code = if plugins.is_empty() { "bundle_empty" } else { "nothing_missing" }
    expect is_conflict(offer, code)
    expect is_conflict(scenes.check_out(customer, bundle_id, "refused", 0), code)
    return
  }

  // Nobody pays more for having bought everything in steps.
  if @prices.keys().all(plugin => plugins.has(plugin) or not @has(customer.id, plugin)) {
    expect offer.int_at("price_cents") == max(price - @out_of_pocket(customer), 0)
  }

  (listed, spent) = @draw(customer.id, @bundles[bundle_id])
  var unpaid = deal(price, @list_prices(plugins))
  for i in spent {
    at = plugins.find(@cents[i].plugin) else panic("it's in the bundle")
    if unpaid[at] > 0 { unpaid[at] -= 1 }
  }

  to_pay = price - spent.size
  shares = deal(to_pay, unpaid)
  expect offer.int_at("price_cents") == to_pay
  expect credits_in(offer) == listed
  expect column(offer, "credits", "value_left_cents")
    == listed.map(line => @count_free(line.purchase, line.plugin))
  expect column(offer, "shares", "cents") == shares
  expect offer.json_at("missing_plugin_ids") == json.encode(missing)
  expect offer.int_at("missing_list_price_cents") == @list_prices(missing).sum()

  credits = listed.filter(line => line.cents > 0)
  drawn_on = credits.size
  for limit in 0..=drawn_on {
    short =
      quote_from_few(customer.id, @bundles[bundle_id], limit + 1) else panic("a title is missing")
    expect short.missing_plugin_ids == missing
    expect (short.credits.count(credit => credit.cents > 0) > limit) == (drawn_on > limit)
    expect drawn_on > limit or short.shares.map(share => Int(share.cents)) == shares
  }

  id = scenes.check_out(customer, bundle_id, "{@orders.size}", to_pay).int_at("id")
  for turn, i in spent { @cents[i].way.push(Taking { by: id, turn }) }
  order = Order {
    id,
    customer: customer.id,
    seller: developer_id,
    plugins,
    paid: to_pay,
    bundle: bundle_id,
    credits,
  }

  @add(order, shares)
}

fn Model.refund(edit self, seller: Person, at: Int) {
  order = copy @orders[at]
  reply = scenes.refund(seller.client, order.id)
  if not is_party_to(seller, order) {
    expect reply.status() == 404
    return
  }

  expect reply.status() == if order.is_refunded { 409 } else { 200 }
  if order.is_refunded { return }

  had = order.plugins.filter(plugin => @has(order.customer, plugin))
  @orders[at].is_refunded = true
  lost = had.filter(plugin => not @has(order.customer, plugin))
  if seller.id == developer_id {
    expect reply.json_at("removed_plugin_ids") == json.encode(lost)
  } else {
    expect not reply.contains("removed_plugin_ids")
  }

  expect reply.int_at("refunded_cents") == @return_cents()
}

fn Model.pay(edit self, seller: Person, at: Int) {
  payout = copy @payouts[at]
  id = developer().get("/refunds").int_at("items.{at}.id")
  reply = seller.client.post("/refunds/{id}/paid", "")
  if not @orders.any(order => order.id == payout.purchase and is_party_to(seller, order)) {
    expect reply.status() == 404
    return
  }

  expect reply.status() == if payout.is_paid { 409 } else { 200 }
  @payouts[at].is_paid = true
}

// Returns the reply, or none if the promise had already ended.
fn Model.end_promise(edit self, plugin: Int, how: Str) -> Reply? {
  reply = developer().post("/plugins/{plugin}/{how}", "")
  expect reply.status() == if @promised.has(plugin) { 200 } else { 409 }
  if not @promised.has(plugin) { return none }
  @promised.retain(each => each != plugin)
  reply
}

fn Model.release(edit self, plugin: Int) {
  reply = @end_promise(plugin, "release") else return
  expect reply.int_at("fulfilled_lines") == @count_waiting(plugin)
  expect reply.int_at("delivered_cents") == @held_for(plugin)
}

fn Model.cancel(edit self, plugin: Int) {
  reply = @end_promise(plugin, "cancel") else return
  @canceled.add(plugin)
  expect reply.int_at("refunded_cents") == @return_cents()

  for id in @bundles.keys() {
    Bundle { price, plugins } = copy @bundles[id]
    at = plugins.find(plugin) else continue
    @bundles[id] = Bundle {
      price: price - deal(price, @list_prices(plugins))[at],
      plugins: plugins.filter(each => each != plugin),
    }
  }
}

// ## Comparing

fn Model.compare_bundles(self) {
  listed = developer().get("/bundles")
  for i, bundle in @bundles.values() {
    expect listed.int_at("items.{i}.price_cents") == bundle.price
    expect listed.json_at("items.{i}.plugin_ids") == json.encode(bundle.plugins)
  }
}

fn Model.compare_undelivered(self) {
  (report, promised) = (developer().get("/undelivered"), @promised.keys())
  expect column(report, "titles", "plugin_id") == promised
  expect column(report, "titles", "lines") == promised.map(plugin => @count_waiting(plugin))
  expect column(report, "titles", "paid_cents") == promised.map(plugin => @held_for(plugin))
  expect report.int_at("total_cents") == promised.sum(plugin => @held_for(plugin))
}

fn Model.compare_receipt(self, order: Order) {
  receipt = developer().get("/purchases/{order.id}")
  expect column(receipt, "lines", "plugin_id") == order.plugins
  expect receipt.int_at("credit_cents") == order.credits.sum(line => line.cents)
  expect credits_in(receipt) == order.credits

  passed_on = @cents.filter(cent => {
    cent.way.any(taking => taking.by == order.id) and cent.holder() != some(order.id)
  })

  expect column(receipt, "credits", "passed_on_cents") == order.credits.map(line => {
    passed_on.count(cent => cent.purchase == line.purchase and cent.plugin == line.plugin)
  })

  for i, plugin in order.plugins {
    share = @cents.filter(cent => cent.purchase == order.id and cent.plugin == plugin)
    line = "lines.{i}"
    expect receipt.int_at("{line}.share_cents") == share.size
    expect receipt.int_at("{line}.refunded_cents") == share.count(cent => cent.is_returned)
    expect receipt.int_at("{line}.credited_cents") == share.count(cent => cent.holder() is not none)
    expect receipt.int_at("{line}.value_left_cents") == @count_free(order.id, plugin)
  }
}

fn Model.compare_listed(self, reader: Person, query: Str, orders: [Order]) {
  theirs = orders.map(order => order.id)
  expect column(reader.client.get("/purchases{query}"), "items", "id") == theirs

  listed = json.parse(reader.client.get("/refunds{query}").body)
  var shown = List<Payout>()
  for refund in listed.at("items").items() {
    shown.push(Payout {
      purchase: refund.at("purchase_id").int(),
      plugin: refund.at("plugin_id").int(),
      cents: refund.at("cents").int(),
      is_paid: refund.at("paid_at").opt_text() is not none,
    })
  }

  expect shown == @payouts.filter(payout => theirs.has(payout.purchase))
}

fn Model.compare_lists(self, reader: Person, customers: [Person]) {
  visible = @orders.filter(order => is_party_to(reader, order))
  @compare_listed(reader, "", visible)

  for customer in customers {
    query = scenes.by_address("", customer.email)
    bought = visible.filter(order => order.customer == customer.id)
    if reader.id == developer_id or reader.id == customer.id or not bought.is_empty() {
      @compare_listed(reader, query, bought)
    } else {
      expect scenes.is_unknown_customer(reader.client.get("/purchases{query}"))
      expect scenes.is_unknown_customer(reader.client.get("/refunds{query}"))
    }
  }
}

fn Model.compare(self, customers: [Person], sellers: [Person]) {
  for customer in customers {
    expect scenes.library(customer) == @prices.keys().filter(plugin => @has(customer.id, plugin))
    @compare_lists(customer, customers)
  }

  for seller in sellers { @compare_lists(seller, customers) }
  @compare_bundles()
  @compare_undelivered()
  for order in @orders { @compare_receipt(order) }
}

// ## Using a reference again

// Returns orders that differ from this one in one way at most.
fn near_misses(order: Order, customers: [Person], plugins: [Int], bundles: [Int]) -> List<Order> {
  var near = customers.map(customer => Order { ..copy order, customer: customer.id })
  near.push(Order { ..copy order, paid: order.paid + 1 })
  near.push(Order { ..copy order, plugins: order.plugins.reversed() })
  for plugin in plugins {
    others = order.plugins.filter(each => each != plugin)
    near.push(Order { ..copy order, plugins: others + [plugin] })
    near.push(Order { ..copy order, plugins: [plugin] })
  }

  if order.seller == developer_id {
    near.push(Order { ..copy order, bundle: none })
    near.append(bundles.map(bundle => Order { ..copy order, bundle }))
  }

  near
}

// A seller is told that a sale is already recorded just when that very sale is.
fn send_again(seller: Person, customer: Person, reference: Str, recorded: Order, sent: Order) {
  is_same = Order { ..copy sent, plugins: sent.plugins.sorted() } == recorded
  code = if is_same { "reference_taken" } else { "reference_mismatch" }
  Order { plugins, paid, .. } = sent
  if sent.bundle is some(bundle) {
    expect is_conflict(scenes.check_out(customer, bundle, reference, paid, plugins), code)
    if plugins == recorded.plugins {
      expect is_conflict(scenes.check_out(customer, bundle, reference, paid), code)
    }
  } else {
    email = customer.email.upper_ascii()
    expect is_conflict(scenes.sell(seller.client, email, reference, plugins, paid), code)
  }
}

fn Model.reuse_references(self, customers: [Person], sellers: [Person]) {
  people = Map.of(customers + sellers, person => (person.id, person))
  before = test_db.read_rows()
  for at, order in @orders {
    for sent in near_misses(order, customers, @prices.keys(), @bundles.keys()) {
      send_again(people[order.seller], people[sent.customer], "{at}", order, sent)
    }
  }

  expect test_db.read_rows() == before
}

// ## Histories

type Choice = Int where 0 <= it < 4
type Paid = Int where 0 <= it <= 40
type Seller = direct | shop | rival

// Both customers are used, but Ann more often, so that her purchases build on each other.
type Step =
  | buy_one(who: Choice, plugin: Choice, paid: Paid, by: Seller)
  | buy_two(who: Choice, plugin: Choice, paid: Paid, by: Seller)
  | complete(who: Choice, bundle: Choice)
  | refund(order: Paid, by: Seller)
  | pay(payout: Paid, by: Seller)
  | cancel(plugin: Choice)
  | release(plugin: Choice)
  | price_plugin(plugin: Choice, price: Paid)
  | price_bundle(bundle: Choice, price: Paid)
  | toggle(bundle: Choice, plugin: Choice)

fn play(steps: [Step]) {
  (ann, bo) = (scenes.add_customer("ann"), scenes.add_customer("bo"))
  people = [copy ann, copy ann, copy ann, copy bo]
  sellers = [
    Person { id: developer_id, email: "", client: developer() },
    scenes.add_reseller("shop"),
    scenes.add_reseller("rival"),
  ]

  var model = Model {}
  (a, b) = (model.add_plugin("A", 10, false), model.add_plugin("B", 7, false))
  (c, d) = (model.add_plugin("C", 13, true), model.add_plugin("D", 0, true))
  plugins = [a, b, c, d]
  bundles = [
    model.add_bundle("AB", 14, [a, b]),
    model.add_bundle("AC", 9, [a, c]),
    model.add_bundle("BCD", 17, [b, c, d]),
    model.add_bundle("All", 25, [a, b, c, d]),
  ]

  for step in steps {
    match step {
      :buy_one(who, at, paid, by) => model.sell(sellers[Int(by)], people[who], [plugins[at]], paid)
      :buy_two(who, at, paid, by) => {
        model.sell(sellers[Int(by)], people[who], [plugins[at], plugins[(at + 1) % 4]], paid)
      }
      :complete(who, at) => model.complete(people[who], bundles[at])
      :refund(at, by) => if not model.orders.is_empty() {
        model.refund(sellers[Int(by)], at % model.orders.size)
      }
      :pay(at, by) => if not model.payouts.is_empty() {
        model.pay(sellers[Int(by)], at % model.payouts.size)
      }
      :cancel(at) => model.cancel(plugins[at])
      :release(at) => model.release(plugins[at])
      :price_plugin(at, price) => {
        set_price("/plugins/{plugins[at]}", price)
        model.prices[plugins[at]] = price
      }
      :price_bundle(at, price) => {
        set_price("/bundles/{bundles[at]}", price)
        model.bundles[bundles[at]].price = price
      }
      :toggle(bundle, at) => model.toggle(bundles[bundle], plugins[at])
    }

    model.compare([ann, bo], sellers)
  }

  model.reuse_references([ann, bo], sellers)

  // Canceling every promise refunds just what was shown as undelivered.
  shown = scenes.undelivered()
  expect model.promised.keys().sum(id => scenes.cancel_title(id).int_at("refunded_cents")) == shown

  // Refunding everything else then returns every cent that was paid, and no more.
  for order in model.orders { _ = scenes.refund(developer(), order.id) }
  expect column(developer().get("/refunds"), "items", "cents").sum() == model.cents.size
  for order in model.orders {
    returned = developer().get("/refunds?purchase_id={order.id}")
    expect column(returned, "items", "cents").sum() == order.paid
  }
}

// Every history has the same length, since a short one seldom reuses any credit.
test "the server agrees with a model that follows each cent" (steps: [Step; 24]) {
  set_time_limit(5m)
  with_server(() => play(steps))
}

// Those histories seldom carry a cent twice. These buy A, and then keep completing AB, then AC or
// ABC, and then All, at any prices, with refunds in between.
data Round { prices: [Paid; 3], is_chain: Bool, refunded: [Paid; 3] }

test "they agree on upgrades that are refunded in any order, and bought again" (
  paid: Paid,
  rounds: [Round; 2],
  cancels_c: Bool,
) {
  set_time_limit(5m)
  var steps: List<Step> = [:toggle(2, 0), :toggle(2, 3), :buy_one(0, 0, paid, :shop)]
  for round in rounds {
    climbed: [Choice; 3] = [0, if round.is_chain { 2 } else { 1 }, 3]
    for i, at in climbed {
      steps.extend([:price_bundle(at, round.prices[i]), :complete(0, at)])
    }

    for order in round.refunded { steps.push(:refund(order, :direct)) }
    if cancels_c { steps.push(:cancel(2)) }
  }

  with_server(() => play(steps))
}

test "they agree when a chain of credits is unwound from its middle" {
  with_server(() => play([
    :buy_one(0, 0, 12, :direct),
    :complete(0, 1),
    :complete(0, 0),
    :refund(0, :direct),
    :complete(0, 3),
    :refund(2, :direct),
    :cancel(2),
    :refund(1, :direct),
    :refund(3, :direct),
  ]))
}

test "they agree when the catalog changes between a sale and a cancellation" {
  with_server(() => play([
    :buy_two(0, 1, 19, :direct),
    :price_plugin(2, 40),
    :price_bundle(3, 37),
    :complete(0, 3),
    :toggle(0, 2),
    :price_plugin(0, 0),
    :complete(3, 0),
    :toggle(1, 0),
    :cancel(2),
    :toggle(1, 2),
    :complete(0, 1),
    :complete(3, 3),
  ]))
}

test "they agree when a reseller's sale is credited, and then refunded and paid in two parts" {
  with_server(() => play([
    :buy_one(0, 0, 12, :shop),
    :complete(0, 1),
    :refund(0, :rival),
    :refund(1, :shop),
    :refund(0, :shop),
    :pay(0, :rival),
    :pay(0, :shop),
    :pay(0, :direct),
    :refund(1, :direct),
    :pay(1, :direct),
  ]))
}

test "they agree when a title's spent lines come before several that have value" {
  with_server(() => play([
    :buy_one(0, 0, 5, :shop),
    :buy_one(0, 0, 5, :shop),
    :complete(0, 0),
    :buy_one(0, 0, 2, :rival),
    :buy_one(0, 0, 2, :rival),
    :buy_one(0, 0, 2, :direct),
    :complete(0, 1),
  ]))
}

test "they agree on a bundle that loses all of its titles, and then gains one" {
  with_server(() => play([
    :complete(0, 1),
    :toggle(1, 0),
    :complete(0, 1),
    :cancel(2),
    :complete(0, 1),
    :complete(3, 1),
    :toggle(1, 1),
    :complete(0, 1),
  ]))
}
