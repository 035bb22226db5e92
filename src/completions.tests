import json
import keys
import tasks
import server/scenarios { Reply }
import server/test_db
import ./scenes {
  Person, add_bundle, add_customer, add_plugin, add_reseller, ask_price, cancel_title, refund,
  undelivered, check_out, library, column, developer, is_conflict, sell, test_keys, with_server,
}

with scenarios
with Keys, keys.KeyChecks = test_keys()

// Ann has paid $100 for Echo. Each of two bundles has it, and one other $100 title, for $150.
data EchoSale {
  ann: Person,
  echo: Int,
  tape: Int,
  room: Int,
  with_tape: Int,
  with_room: Int,
  first: Int,
}

fn sell_echo() -> EchoSale {
  ann = add_customer("ann")
  (echo, room) = (add_plugin("Echo", 10_000), add_plugin("Room", 10_000))
  tape = add_plugin("Tape", 10_000, :promised)
  EchoSale {
    with_tape: add_bundle("Echo and Tape", 15_000, [echo, tape]),
    with_room: add_bundle("Echo and Room", 15_000, [echo, room]),
    first: sell(developer(), ann.email, "first", [echo], 10_000).int_at("id"),
    ann,
    echo,
    tape,
    room,
  }
}

test "a quote shows which lines count, from any seller, and what each has left" {
  with_server(() => {
    EchoSale { ann, echo, tape, room, with_room, first, .. } = sell_echo()
    resold = sell(add_reseller("shop").client, ann.email, "1", [room], 7_000).int_at("id")
    _ = sell(developer(), "bo@example.com", "2", [tape], 10_000)

    offer = ask_price(ann, add_bundle("Everything", 22_000, [echo, tape, room]))
    expect column(offer, "credits", "purchase_id") == [first, resold]
    expect column(offer, "credits", "value_left_cents") == [10_000, 7_000]
    expect offer.int_at("price_cents") == 5_000
    expect offer.json_at("missing_plugin_ids") == "[{tape}]"
    expect offer.int_at("missing_list_price_cents") == 10_000
    expect is_conflict(ask_price(ann, with_room), "nothing_missing")
  })
}

test "only its customer and the developer get a quote" {
  with_server(() => {
    EchoSale { ann, with_tape, .. } = sell_echo()
    path = "/customers/{ann.id}/quotes/{with_tape}"
    expect developer().get(path).int_at("price_cents") == 5_000
    expect add_customer("bo").client.get(path).status() == 404
    expect add_reseller("shop").client.get(path).status() == 404
    expect ask_price(ann, 99).status() == 404
  })
}

test "a completion spends its credit, which only an upgrade can have" {
  with_server(() => {
    EchoSale { ann, echo, tape, room, with_tape, with_room, first } = sell_echo()
    receipt = check_out(ann, with_tape, "second", 5_000)
    expect receipt.int_at("credit_cents") == 10_000
    expect column(receipt, "credits", "purchase_id") == [first]
    expect column(receipt, "lines", "share_cents") == [0, 5_000]
    expect library(ann) == [echo, tape]
    expect ann.client.get("/purchases/{first}").int_at("lines.0.value_left_cents") == 0

    expect ask_price(ann, with_room).int_at("price_cents") == 15_000
    everything = add_bundle("Everything", 22_000, [echo, tape, room])
    expect ask_price(ann, everything).int_at("price_cents") == 7_000
  })
}

test "a bundle that costs less than the credit is free, and the rest stays on the line" {
  with_server(() => {
    EchoSale { ann, echo, tape, with_room, .. } = sell_echo()
    expect check_out(ann, add_bundle("Sale", 6_000, [echo, tape]), "second", 0).status() == 201
    expect ask_price(ann, with_room).int_at("price_cents") == 11_000
  })
}

test "a completion is refused at any other price, as a repeat, or from a customer" {
  with_server(() => {
    EchoSale { ann, with_tape, .. } = sell_echo()
    for paid in [4_999, 5_001] {
      expect is_conflict(check_out(ann, with_tape, "second", paid), "price_changed")
    }

    expect ann.client.post("/customers/{ann.id}/completions", "\{}").status() == 403
    expect check_out(ann, with_tape, "second", 5_000).status() == 201
    expect is_conflict(check_out(ann, with_tape, "second", 5_000), "reference_taken")
    expect is_conflict(check_out(ann, with_tape, "third", 5_000), "nothing_missing")
  })
}

test "of two checkouts at once that need the same credit, only one gets it" {
  with_server(() => {
    EchoSale { ann, with_tape, with_room, first, .. } = sell_echo()
    replies = tasks.map_index(2, i => check_out(ann, [with_tape, with_room][i], "{i}", 5_000))
    expect replies.count(reply => reply.status() == 201) == 1
    expect replies.count(reply => is_conflict(reply, "price_changed")) == 1
    expect ann.client.get("/purchases/{first}").int_at("lines.0.credited_cents") == 10_000
  })
}

test "refunding a completion returns what was paid for it, and frees its credit" {
  with_server(() => {
    EchoSale { ann, echo, tape, with_tape, with_room, .. } = sell_echo()
    unwound = refund(developer(), check_out(ann, with_tape, "second", 5_000).int_at("id"))
    expect unwound.int_at("refunded_cents") == 5_000
    expect unwound.json_at("removed_plugin_ids") == "[{tape}]"
    expect library(ann) == [echo]
    expect ask_price(ann, with_room).int_at("price_cents") == 5_000
  })
}

test "a refund holds back what's paying for a bundle, until that's refunded too" {
  with_server(() => {
    EchoSale { ann, echo, tape, first, .. } = sell_echo()
    second = check_out(ann, add_bundle("Sale", 6_000, [echo, tape]), "second", 0).int_at("id")
    expect refund(developer(), first).int_at("refunded_cents") == 4_000
    expect library(ann) == [echo, tape]

    unwound = refund(developer(), second)
    expect column(unwound, "refunds", "purchase_id") == [first]
    expect unwound.int_at("refunded_cents") == 6_000
    expect library(ann).is_empty()
  })
}

test "a promised title whose share was credited is counted once, and refunded once" {
  with_server(() => {
    EchoSale { ann, echo, tape, room, with_tape, .. } = sell_echo()
    second = check_out(ann, with_tape, "second", 5_000).int_at("id")
    third = check_out(ann, add_bundle("Pair", 10_000, [tape, room]), "third", 5_000).int_at("id")
    expect undelivered() == 5_000

    expect cancel_title(tape).int_at("refunded_cents") == 5_000
    expect column(developer().get("/refunds"), "items", "purchase_id") == [second]
    expect library(ann) == [echo, room]
    expect refund(developer(), third).int_at("refunded_cents") == 5_000
    expect refund(developer(), second).int_at("refunded_cents") == 0
  })
}

test "a refund and a checkout at once don't both get the same cents" {
  with_server(() => {
    EchoSale { ann, with_tape, first, .. } = sell_echo()
    replies = tasks.map_index(2, i => {
      if i == 0 { check_out(ann, with_tape, "second", 5_000) } else { refund(developer(), first) }
    })

    is_sold = replies[0].status() == 201
    expect is_sold or is_conflict(replies[0], "price_changed")
    expect replies[1].int_at("refunded_cents") == if is_sold { 0 } else { 10_000 }
  })
}

// ## Checkouts that name their titles

fn set_titles(bundle_id: Int, plugin_ids: List<Int>) -> Reply {
  developer().patch("/bundles/{bundle_id}", json.object().put("plugin_ids", plugin_ids).finish())
}

test "a checkout is refused if a title has left the bundle since its quote" {
  with_server(() => {
    ann = add_customer("ann")
    (a, b, c) = (add_plugin("A", 10_000), add_plugin("B", 10_000), add_plugin("C", 10_000))
    bundle = add_bundle("All", 20_000, [a, b, c])
    first = sell(developer(), ann.email, "first", [a], 10_000).int_at("id")
    expect ask_price(ann, bundle).int_at("price_cents") == 10_000
    expect set_titles(bundle, [a, b]).int_at("price_cents") == 20_000

    expect is_conflict(check_out(ann, bundle, "named", 10_000, [a, b, c]), "bundle_changed")
    expect is_conflict(check_out(ann, bundle, "named", 9_999, [a, b, c]), "bundle_changed")
    expect is_conflict(check_out(ann, bundle, "named", 10_000, [b]), "bundle_changed")
    expect check_out(ann, bundle, "named", 10_000, [a, b, b]).status() == 400
    expect is_conflict(check_out(ann, bundle, "named", 9_999, [b, a]), "price_changed")
    expect ann.client.get("/purchases/{first}").int_at("lines.0.value_left_cents") == 10_000
    expect check_out(ann, bundle, "named", 10_000, [b, a]).status() == 201
  })
}

test "after a cancellation, a checkout that names no titles is judged by its price alone" {
  with_server(() => {
    (bo, a, b) = (add_customer("bo"), add_plugin("A", 10_000), add_plugin("B", 10_000))
    t = add_plugin("T", 10_000, :promised)
    bundle = add_bundle("All", 21_000, [a, b, t])
    _ = sell(developer(), bo.email, "first", [a], 10_000)
    expect ask_price(bo, bundle).int_at("price_cents") == 11_000
    _ = cancel_title(t)

    expect is_conflict(check_out(bo, bundle, "named", 11_000, [a, b, t]), "bundle_changed")
    expect is_conflict(check_out(bo, bundle, "second", 11_000), "price_changed")
    expect check_out(bo, bundle, "second", 4_000).status() == 201
  })
}

// Returns the ids whose bits are set.
fn subset(ids: [Int], bits: Int) -> List<Int> {
  var chosen = List<Int>()
  for i, id in ids {
    if ((bits >> i) & 1) == 1 { chosen.push(id) }
  }

  chosen
}

test "whatever a bundle has and a checkout names, it buys just those or changes nothing" {
  with_server(() => {
    EchoSale { ann, echo, tape, room, with_tape, .. } = sell_echo()

    // These are all the bundles that Ann lacks a title of. No plugin has the id 99.
    for held in 2..8 {
      included = subset([echo, tape, room], held)
      expect set_titles(with_tape, included).status() == 200
      price = ask_price(ann, with_tape).int_at("price_cents")
      before = test_db.read_rows()
      for named in 1..16 {
        if named == held { continue }
        reply = check_out(ann, with_tape, "{held}", price, subset([echo, tape, room, 99], named))
        expect is_conflict(reply, "bundle_changed")
      }

      expect test_db.read_rows() == before
      receipt = check_out(ann, with_tape, "{held}", price, included.reversed())
      expect column(receipt, "lines", "plugin_id") == included.sorted()
      _ = refund(developer(), receipt.int_at("id"))
    }
  })
}

test "a checkout's list can't be empty or null, and is compared only if something is missing" {
  with_server(() => {
    EchoSale { ann, echo, tape, with_tape, .. } = sell_echo()
    expect check_out(ann, with_tape, "named", 5_000, []).status() == 400
    with_null =
      "\{\"bundle_id\":{with_tape},\"reference\":\"2\",\"paid_cents\":5000,\"plugin_ids\":null}"
    expect developer().post("/customers/{ann.id}/completions", with_null).status() == 400

    _ = set_titles(with_tape, [echo])
    expect is_conflict(check_out(ann, with_tape, "named", 5_000, [echo, tape]), "nothing_missing")
  })
}

test "a checkout that races a change to its bundle gets the titles that it named, or none" {
  with_server(() => {
    EchoSale { ann, echo, tape, room, with_tape, .. } = sell_echo()
    at = each(0, 1)
    replies = tasks.map_index(2, i => {
      if i == at {
        check_out(ann, with_tape, "named", 5_000, [echo, tape])
      } else {
        set_titles(with_tape, [echo, room])
      }
    })

    is_sold = replies[at].status() == 201
    expect is_sold or is_conflict(replies[at], "bundle_changed")
    expect if is_sold { library(ann) == [echo, tape] } else { library(ann) == [echo] }
  })
}

// ## Bundles with no plugins

fn is_not_for_sale(reply: Reply) -> Bool {
  is_conflict(reply, "bundle_empty") and reply.text_at("error").contains("isn't for sale")
}

test "a withdrawn bundle isn't for sale, whether or not the customer had bought it" {
  with_server(() => {
    (a, t) = (add_plugin("A", 10_000), add_plugin("T", 10_000, :promised))
    (ann, bo, duo) = (add_customer("ann"), add_customer("bo"), add_bundle("Duo", 15_000, [a, t]))
    expect check_out(ann, duo, "D1", 15_000).status() == 201
    expect is_conflict(ask_price(ann, duo), "nothing_missing")

    expect set_titles(duo, []).status() == 200
    expect is_not_for_sale(ask_price(ann, duo)) and is_not_for_sale(ask_price(bo, duo))
    expect is_not_for_sale(check_out(bo, duo, "D2", 15_000))
    expect is_not_for_sale(check_out(bo, duo, "D2", 15_000, [a, t]))
    expect is_conflict(check_out(ann, duo, "D1", 15_000), "reference_taken")
    expect is_conflict(check_out(bo, duo, "D1", 15_000), "reference_mismatch")

    solo = add_bundle("Solo", 10_000, [t])
    expect cancel_title(t).status() == 200
    expect is_not_for_sale(ask_price(bo, solo))
  })
}
