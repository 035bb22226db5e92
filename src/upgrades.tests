// Carrying a completion's credit into a bundle that has all of its titles.
import json
import keys
import tasks
import server/scenarios { Reply }
import ./scenes {
  Person, add_bundle, add_customer, add_plugin, add_reseller, ask_price, cancel_title, check_out,
  column, developer, is_conflict, refund, sell, set_price, test_keys, undelivered, with_server,
}

with scenarios
with Keys, keys.KeyChecks = test_keys()

// The plugins' ids. Each lists at $100, and only T is promised.
const a = 1
const b = 2
const c = 3
const d = 4
const t = 5

// The bundles' ids.
const duo = 1
const trio = 2
const pair = 3
const other = 4
const all = 5

fn with_catalog(scene: fn()) {
  with_server(() => {
    for name in ["A", "B", "C", "D"] { _ = add_plugin(name, 10_000) }
    expect add_plugin("T", 10_000, :promised) == t
    expect add_bundle("Duo", 15_000, [a, b]) == duo
    expect add_bundle("Trio", 20_000, [a, b, c]) == trio
    expect add_bundle("Pair", 15_000, [a, c]) == pair
    expect add_bundle("Other", 20_000, [a, b, d]) == other
    expect add_bundle("All", 26_000, [a, b, c, d]) == all
    scene()
  })
}

fn price_for(customer: Person, bundle_id: Int) -> Int {
  ask_price(customer, bundle_id).int_at("price_cents")
}

// Returns the completion's id.
fn complete(customer: Person, bundle_id: Int, paid_cents: Int) -> Int {
  check_out(customer, bundle_id, "{customer.id} {bundle_id}", paid_cents).int_at("id")
}

fn receipt(purchase_id: Int) -> Reply { developer().get("/purchases/{purchase_id}") }

fn refunded_by(purchase_id: Int) -> Int {
  refund(developer(), purchase_id).int_at("refunded_cents")
}

fn refunded_on(purchase_id: Int) -> Int {
  column(developer().get("/refunds?purchase_id={purchase_id}"), "items", "cents").sum()
}

// Returns each credit's `value_left_cents`, `cents` and `carried_cents`.
fn quoted(offer: Reply) -> List<List<Int>> {
  List.filled_by(offer.int_at("credits.size"), i => {
    ["value_left_cents", "cents", "carried_cents"].map(field => offer.int_at("credits.{i}.{field}"))
  })
}

// Returns each credit's `cents`, `carried_cents` and `passed_on_cents`.
fn credited(purchase_id: Int) -> List<List<Int>> {
  shown = receipt(purchase_id)
  List.filled_by(shown.int_at("credits.size"), i => {
    ["cents", "carried_cents", "passed_on_cents"].map(field => shown.int_at("credits.{i}.{field}"))
  })
}

// The shop's `sale` gave Ann A, and her `first` completion was Duo.
data AtDuo { ann: Person, shop: Person, sale: Int, first: Int }

// Her `second` was Trio.
data AtTrio { ann: Person, shop: Person, sale: Int, first: Int, second: Int }

fn climb_to_duo() -> AtDuo {
  (ann, shop) = (add_customer("ann"), add_reseller("shop"))
  sale = sell(shop.client, ann.email, "sale", [a], 10_000).int_at("id")
  AtDuo { first: complete(ann, duo, 5_000), ann, shop, sale }
}

fn climb_to_trio() -> AtTrio {
  AtDuo { ann, shop, sale, first } = climb_to_duo()
  AtTrio { second: complete(ann, trio, 5_000), ann, shop, sale, first }
}

const toward_trio: List<List<Int>> = [[0, 10_000, 10_000], [0, 0, 0], [5_000, 5_000, 0]]

test "an upgrade takes the credit that a completion holds, and its reseller sees no change" {
  with_catalog(() => {
    AtDuo { ann, shop, sale, first } = climb_to_duo()
    offer = ask_price(ann, trio)
    expect quoted(offer) == toward_trio
    expect column(offer, "credits", "purchase_id") == [sale, first, first]
    expect column(offer, "shares", "cents") == [0, 1_000, 4_000]

    before = shop.client.get("/purchases/{sale}")
    second = complete(ann, trio, 5_000)
    expect receipt(second).int_at("credit_cents") == 15_000
    expect credited(second) == [[10_000, 10_000, 0], [5_000, 0, 0]]
    expect receipt(first).int_at("credit_cents") == 10_000
    expect credited(first) == [[10_000, 0, 10_000]]
    expect shop.client.get("/purchases/{sale}").body == before.body
    expect before.int_at("lines.0.credited_cents") == 10_000
  })
}

test "a bundle that grows sixty times costs just its rise each time" {
  set_time_limit(5m)
  with_server(() => {
    bo = add_customer("bo")
    var ids = List.filled_by(3, i => add_plugin("First {i}", 6_000))
    bundle = add_bundle("Everything", 12_000, copy ids)
    var purchases: List<Int> = [sell(developer(), bo.email, "first", copy ids, 12_000).int_at("id")]
    for n in 1..=60 {
      ids.push(add_plugin("{n}", 6_000))
      grown = json.object().put("plugin_ids", ids).put("price_cents", 12_000 + n * 4_000)
      expect developer().patch("/bundles/{bundle}", grown.finish()).status() == 200
      offer = ask_price(bo, bundle)
      expect offer.int_at("price_cents") == 4_000
      expect offer.int_at("shares.{ids.size - 1}.cents") == 4_000
      purchases.push(check_out(bo, bundle, "{n}", 4_000).int_at("id"))
    }

    expect purchases.map(id => refunded_by(id)) == List.filled(60, 0) + [252_000]
    expect purchases.map(id => refunded_on(id)) == [12_000] + List.filled(60, 4_000)
  })
}

test "held credit counts only toward a bundle that has all of its holder's titles" {
  with_catalog(() => {
    AtTrio { ann, .. } = climb_to_trio()
    expect price_for(ann, other) == 19_000

    offer = ask_price(ann, all)
    expect offer.int_at("price_cents") == 6_000
    expect column(offer, "credits", "carried_cents") == [10_000, 0, 5_000, 0, 0, 0]
    expect column(offer, "shares", "cents") == [0, 316, 1_579, 4_105]
  })
}

test "refunding an upgrade gives its cents back to the completion that held them" {
  with_catalog(() => {
    AtTrio { ann, shop, sale, first, second } = climb_to_trio()
    unwound = refund(developer(), second)
    expect unwound.int_at("refunded_cents") == 5_000
    expect unwound.json_at("removed_plugin_ids") == "[{c}]"
    expect credited(first) == [[10_000, 0, 0]]
    expect (price_for(ann, pair), price_for(ann, trio)) == (15_000, 5_000)

    expect refund(shop.client, sale).int_at("refunded_cents") == 0
    expect price_for(ann, trio) == 5_000
    expect quoted(ask_price(ann, trio)) == toward_trio
    expect not column(ask_price(ann, pair), "credits", "purchase_id").has(sale)
  })
}

test "cents that were passed on stay with their holder until it's refunded" {
  with_catalog(() => {
    AtTrio { sale, first, second, .. } = climb_to_trio()
    for id in [first, sale] {
      unwound = refund(developer(), id)
      expect (unwound.int_at("refunded_cents"), unwound.json_at("removed_plugin_ids")) == (0, "[]")
    }

    expect credited(first) == [[10_000, 0, 10_000]]
    unwound = refund(developer(), second)
    expect unwound.int_at("refunded_cents") == 20_000
    expect column(unwound, "refunds", "purchase_id") == [sale, first, second, second]
    expect column(unwound, "refunds", "cents") == [10_000, 5_000, 1_000, 4_000]
    expect credited(first) == [[10_000, 0, 0]]
  })
}

test "in every order, each purchase's refunds come to what it paid" {
  order = each([0, 1, 2], [0, 2, 1], [1, 0, 2], [1, 2, 0], [2, 0, 1], [2, 1, 0])
  with_catalog(() => {
    AtTrio { sale, first, second, .. } = climb_to_trio()
    purchases = [sale, first, second]
    expect order.sum(at => refunded_by(purchases[at])) == 20_000
    expect purchases.map(id => refunded_on(id)) == [10_000, 5_000, 5_000]
  })
}

test "a cent with no holder to go back to is free on its line again" {
  with_catalog(() => {
    AtTrio { sale, first, second, .. } = climb_to_trio()
    expect refunded_by(first) == 0
    unwound = refund(developer(), second)
    expect unwound.int_at("refunded_cents") == 10_000
    expect unwound.json_at("removed_plugin_ids") == "[{b},{c}]"
    expect receipt(sale).int_at("lines.0.value_left_cents") == 10_000
  })
}

test "carried cents go before free ones, and what isn't needed stays where it is" {
  with_catalog(() => {
    cy = add_customer("cy")
    sale = sell(developer(), cy.email, "sale", [a], 20_000).int_at("id")
    first = complete(cy, duo, 0)
    set_price("/bundles/{trio}", 18_000)
    expect price_for(cy, trio) == 0
    expect quoted(ask_price(cy, trio))[0] == [5_000, 18_000, 15_000]

    set_price("/bundles/{trio}", 12_000)
    expect quoted(ask_price(cy, trio))[0] == [5_000, 12_000, 12_000]
    _ = complete(cy, trio, 0)
    expect receipt(sale).int_at("lines.0.value_left_cents") == 5_000
    expect credited(first) == [[15_000, 0, 12_000]]

    expect refunded_by(first) == 0
    expect receipt(sale).int_at("lines.0.value_left_cents") == 8_000
    expect receipt(sale).int_at("lines.0.credited_cents") == 12_000
  })
}

test "a canceled title is refunded where it was paid, and an upgrade doesn't need it" {
  with_catalog(() => {
    di = add_customer("di")
    sale = sell(developer(), di.email, "sale", [t], 6_000).int_at("id")
    first = complete(di, add_bundle("ABT", 24_000, [a, b, t]), 18_000)
    expect column(receipt(first), "lines", "share_cents") == [8_000, 8_000, 2_000]
    second = complete(di, add_bundle("ABCT", 32_000, [a, b, c, t]), 8_000)
    expect column(receipt(second), "lines", "share_cents") == [0, 0, 8_000, 0]
    expect undelivered() == 8_000
    expect price_for(di, all) == 18_000

    expect cancel_title(t).int_at("refunded_cents") == 8_000
    expect [sale, first, second].map(id => refunded_on(id)) == [6_000, 2_000, 0]
    expect price_for(di, all) == 2_000

    third = complete(di, all, 2_000)
    expect column(receipt(third), "credits", "plugin_id") == [a, b, c]
    for id in [second, sale, third, first] { _ = refunded_by(id) }
    expect [sale, first, second, third].map(id => refunded_on(id)) == [6_000, 18_000, 8_000, 2_000]
  })
}

test "of several completions that one checkout upgrades, the oldest gives first" {
  with_catalog(() => {
    cy = add_customer("cy")
    sale = sell(developer(), cy.email, "sale", [a], 40_000).int_at("id")
    (first, second) = (complete(cy, duo, 0), complete(cy, pair, 0))
    third = complete(cy, all, 0)
    expect credited(third) == [[26_000, 26_000, 0]]
    expect credited(first) == [[15_000, 0, 15_000]]
    expect credited(second) == [[15_000, 0, 11_000]]

    // They move on in the order that they were taken, and each goes back its own way.
    fourth = complete(cy, add_bundle("More", 16_000, [a, b, c, d, t]), 0)
    expect credited(second) == [[15_000, 0, 15_000]]
    expect credited(third) == [[26_000, 26_000, 12_000]]
    _ = refunded_by(third)
    expect credited(first) == [[15_000, 0, 12_000]]
    expect credited(second) == [[15_000, 0, 4_000]]

    _ = (refunded_by(first), refunded_by(fourth))
    expect credited(second) == [[15_000, 0, 0]]
    expect receipt(sale).int_at("lines.0.credited_cents") == 15_000
  })
}

test "of two upgrades at once, only one gets the held credit" {
  with_catalog(() => {
    AtDuo { ann, sale, first, .. } = climb_to_duo()
    replies = tasks.map_index(2, i => check_out(ann, [trio, other][i], "{i}", 5_000))
    expect replies.count(reply => reply.status() == 201) == 1
    expect replies.count(reply => is_conflict(reply, "price_changed")) == 1
    expect receipt(sale).int_at("lines.0.credited_cents") == 10_000
    expect credited(first) == [[10_000, 0, 10_000]]
  })
}

test "an upgrade and refunds of what it upgrades, all at once, don't get the same cents" {
  at = each(0, 1, 2)
  with_catalog(() => {
    AtDuo { ann, sale, first, .. } = climb_to_duo()
    replies = tasks.map_index(3, i => {
      match (i + 3 - at) % 3 {
        0 => check_out(ann, trio, "upgrade", 5_000)
        1 => refund(developer(), first)
        _ => refund(developer(), sale)
      }
    })

    is_sold = replies[at].status() == 201
    expect is_sold or is_conflict(replies[at], "price_changed")
    expect replies.count(reply => reply.status() == 200) == 2
    expect [refunded_on(sale), refunded_on(first)] == if is_sold { [0, 0] } else { [10_000, 5_000] }
  })
}

test "a chain of upgrades that's refunded all at once returns what each paid" {
  with_catalog(() => {
    AtTrio { ann, sale, first, second, .. } = climb_to_trio()
    purchases = [sale, first, second, complete(ann, all, 6_000)]
    expect tasks.map_index(4, i => refunded_by(purchases[i])).sum() == 26_000
    expect purchases.map(id => refunded_on(id)) == [10_000, 5_000, 5_000, 6_000]
  })
}
