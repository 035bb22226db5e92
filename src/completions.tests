import keys
import server/scenarios
import ./scenes {
  Person, add_bundle, add_customer, add_plugin, add_reseller, ask_price, column, developer,
  is_conflict, sell, test_keys, with_server,
}

with scenarios
with Keys, keys.KeyChecks = test_keys()

// Ann has paid $100 for Echo. Each of two bundles has it, and one other $100 title, for $150.
data Shop {
  ann: Person,
  echo: Int,
  tape: Int,
  room: Int,
  with_tape: Int,
  with_room: Int,
  first: Int,
}

fn open_shop() -> Shop {
  ann = add_customer("ann")
  (echo, room) = (add_plugin("Echo", 10_000), add_plugin("Room", 10_000))
  tape = add_plugin("Tape", 10_000, :promised)
  Shop {
    with_tape: add_bundle("Echo and Tape", 15_000, [echo, tape]),
    with_room: add_bundle("Echo and Room", 15_000, [echo, room]),
    first: sell(developer(), ann.email, "first", [echo], 10_000).int_at("id"),
    ann,
    echo,
    tape,
    room,
  }
}

test "a quote shows which lines count, from any seller, and what each has left" {
  with_server(() => {
    Shop { ann, echo, tape, room, with_room, first, .. } = open_shop()
    resold = sell(add_reseller("shop").client, ann.email, "1", [room], 7_000).int_at("id")
    _ = sell(developer(), "bo@example.com", "2", [tape], 10_000)

    offer = ask_price(ann, add_bundle("Everything", 22_000, [echo, tape, room]))
    expect column(offer, "credits", "purchase_id") == [first, resold]
    expect column(offer, "credits", "value_left_cents") == [10_000, 7_000]
    expect offer.int_at("price_cents") == 5_000
    expect offer.json_at("missing_plugin_ids") == "[{tape}]"
    expect offer.int_at("missing_list_price_cents") == 10_000
    expect is_conflict(ask_price(ann, with_room), "nothing_missing")
  })
}

test "only its customer and the developer get a quote" {
  with_server(() => {
    Shop { ann, with_tape, .. } = open_shop()
    path = "/customers/{ann.id}/quotes/{with_tape}"
    expect developer().get(path).int_at("price_cents") == 5_000
    expect add_customer("bo").client.get(path).status() == 404
    expect add_reseller("shop").client.get(path).status() == 404
    expect ask_price(ann, 99).status() == 404
  })
}
