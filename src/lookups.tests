// Finding purchases and refunds by a customer's address.
import keys
import server/scenarios { Reply, anonymous }
import server/test_db
import ./scenes {
  Person, add_bundle, add_customer, add_plugin, add_reseller, by_address, check_out, developer,
  is_unknown_customer, refund, refuses_field, sell, test_keys, with_server,
}

with scenarios
with Keys, keys.KeyChecks = test_keys()

const lists: List<Text> = ["/purchases"]

// The plugins' ids. Only T is promised.
const a = 1
const t = 2

// The purchases' ids.
const s1 = 1
const s2 = 2
const d1 = 3

// The scene is given Shop and Ann.
fn with_sales(scene: fn(Person, Person)) {
  with_server(() => {
    expect add_plugin("A", 10_000) == a and add_plugin("T", 10_000, :promised) == t
    (shop, ann) = (add_reseller("shop"), add_customer("ann"))
    expect sell(shop.client, ann.email, "S1", [a], 10_000).int_at("id") == s1
    expect sell(shop.client, "bo@example.com", "S2", [t], 8_000).int_at("id") == s2
    expect check_out(ann, add_bundle("Duo", 15_000, [a, t]), "D1", 5_000).int_at("id") == d1
    scene(shop, ann)
  })
}

fn references(reply: Reply) -> List<Text> {
  List.filled_by(reply.int_at("items.size"), i => reply.text_at("items.{i}.reference"))
}

fn has_no_items(reply: Reply) -> Bool { reply.status() == 200 and reply.int_at("items.size") == 0 }

// ## What's found

test "an address finds those of its customer's purchases that the caller may see" {
  with_sales((shop, ann) => {
    anns = by_address("/purchases", ann.email)
    expect references(developer().get(anns)) == ["S1", "D1"]
    expect references(ann.client.get(anns)) == ["S1", "D1"]
    expect references(shop.client.get(anns)) == ["S1"]

    bos = shop.client.get(by_address("/purchases", "bo@example.com"))
    expect references(bos) == ["S2"]
    expect bos.body == shop.client.get("/purchases?reference=S2").body
  })
}

test "a customer's purchases are paged, and have to match the other filters" {
  with_sales((_, ann) => {
    anns = by_address("/purchases", ann.email)
    first = developer().get("{anns}&limit=1")
    expect references(first) == ["S1"]
    expect references(developer().get("{anns}&limit=1&after={first.text_at("next")}")) == ["D1"]

    bo_id = developer().get("/purchases/{s2}").int_at("customer_id")
    expect references(developer().get("{anns}&reference=D1")) == ["D1"]
    expect references(developer().get("{anns}&customer_id={ann.id}")) == ["S1", "D1"]
    expect has_no_items(developer().get("{anns}&reference=S2"))
    expect has_no_items(developer().get("{anns}&customer_id={bo_id}"))
  })
}

test "capitals and the way that an accent is written don't matter, but a plus does" {
  with_sales((shop, ann) => {
    _ = sell(shop.client, "zo\u{eb}@example.com", "S3", [a], 10_000)
    _ = sell(shop.client, "ann+shop@example.com", "S4", [a], 10_000)
    expect references(shop.client.get(by_address("/purchases", "ZOE\u{308}@EXAMPLE.COM"))) == ["S3"]
    expect references(shop.client.get(by_address("/purchases", "ann+shop@example.com"))) == ["S4"]
    expect references(developer().get(by_address("/purchases", ann.email))) == ["S1", "D1"]
  })
}

// ## What's refused

test "an unknown address isn't taken for a customer who has bought nothing" {
  with_sales((shop, _) => {
    for list in lists {
      for name in ["anne", "nn", "shop", "a_n", "%"] {
        expect is_unknown_customer(developer().get(by_address(list, "{name}@example.com")))
        expect is_unknown_customer(shop.client.get(by_address(list, "{name}@example.com")))
      }
    }

    expect scenes.add_account("anne@example.com", "customer").status() == 201
    for list in lists {
      expect has_no_items(developer().get(by_address(list, "anne@example.com")))
    }
  })
}

test "someone else's customer looks just like an unknown address" {
  with_sales((shop, ann) => {
    (rival, cy) = (add_reseller("rival"), add_customer("cy"))
    for list in lists {
      for (caller, stranger) in [(rival, ann), (shop, cy), (cy, ann), (ann, cy)] {
        hidden = caller.client.get(by_address(list, stranger.email))
        expect is_unknown_customer(hidden)
        expect hidden.body == caller.client.get(by_address(list, "anne@example.com")).body
      }

      expect has_no_items(cy.client.get(by_address(list, cy.email)))
    }
  })
}

test "a token, a role or a parameter is refused before an unknown address is" {
  with_sales((shop, _) => {
    for list in lists {
      // A plus that isn't encoded is a space.
      for value in ["", "ann", "ann+shop@example.com", "ann%00@example.com", "%20ann@example.com"] {
        expect refuses_field(developer().get("{list}?customer_email={value}"), "customer_email")
      }

      unknown = by_address(list, "anne@example.com")
      expect anonymous().get(unknown).status() == 401
      expect refuses_field(developer().get("{unknown}&isPaid=false"), "isPaid")
      for bad in ["after=x", "limit=0", "customer_id=x", "reference=a%00", "is_paid=x"] {
        refused = developer().get("{unknown}&{bad}")
        expect refused.status() == 400 and refused.body == developer().get("{list}?{bad}").body
      }
    }

    with_id = "{by_address("/purchases", "anne@example.com")}&customer_id=3"
    expect shop.client.get(with_id).status() == 403
  })
}

test "looking up an address changes no row" {
  with_sales((shop, ann) => {
    before = test_db.read_rows()
    for caller in [developer(), shop.client, ann.client] {
      for list in lists {
        expect caller.get(by_address(list, "ANN@example.com")).status() == 200
        expect is_unknown_customer(caller.get(by_address(list, "anne@example.com")))
        expect is_unknown_customer(caller.get(by_address(list, shop.email)))
      }
    }

    expect test_db.read_rows() == before
  })
}
