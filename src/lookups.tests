// Finding purchases and refunds by a customer's address.
import keys
import sql
import tasks
import server/scenarios { anonymous }
import server/test_db
import ./database
import ./main
import ./scenes {
  Person, add_bundle, add_customer, add_plugin, add_reseller, by_address, cancel_title, check_out,
  column, developer, has_no_items, is_unknown_customer, references_in, refund, refunds_in,
  refuses_field, sell, test_keys, with_server,
}

with scenarios
with Keys, keys.KeyChecks = test_keys()

const lists: List<Text> = ["/purchases", "/refunds"]

// The plugins' ids. Only T is promised.
pub const a = 1
const t = 2

// The purchases' ids.
const s1 = 1
const s2 = 2
const d1 = 3

// The scene is given Shop and Ann.
pub fn with_sales(scene: fn(Person, Person)) {
  with_server(() => {
    expect add_plugin("A", 10_000) == a and add_plugin("T", 10_000, :promised) == t
    (shop, ann) = (add_reseller("shop"), add_customer("ann"))
    expect sell(shop.client, ann.email, "S1", [a], 10_000).int_at("id") == s1
    expect sell(shop.client, "bo@example.com", "S2", [t], 8_000).int_at("id") == s2
    expect check_out(ann, add_bundle("Duo", 15_000, [a, t]), "D1", 5_000).int_at("id") == d1
    scene(shop, ann)
  })
}

// ## What's found

test "an address finds those of its customer's purchases that the caller may see" {
  with_sales((shop, ann) => {
    anns = by_address("/purchases", ann.email)
    expect references_in(developer().get(anns)) == ["S1", "D1"]
    expect references_in(ann.client.get(anns)) == ["S1", "D1"]
    expect references_in(shop.client.get(anns)) == ["S1"]

    bos = shop.client.get(by_address("/purchases", "bo@example.com"))
    expect references_in(bos) == ["S2"]
    expect bos.body == shop.client.get("/purchases?reference=S2").body
  })
}

test "a customer's purchases are paged, and have to match the other filters" {
  with_sales((_, ann) => {
    anns = by_address("/purchases", ann.email)
    first = developer().get("{anns}&limit=1")
    expect references_in(first) == ["S1"]
    expect references_in(developer().get("{anns}&limit=1&after={first.text_at("next")}")) == ["D1"]

    bo_id = developer().get("/purchases/{s2}").int_at("customer_id")
    expect references_in(developer().get("{anns}&reference=D1")) == ["D1"]
    expect references_in(developer().get("{anns}&customer_id={ann.id}")) == ["S1", "D1"]
    expect has_no_items(developer().get("{anns}&reference=S2"))
    expect has_no_items(developer().get("{anns}&customer_id={bo_id}"))
  })
}

test "an address finds the refunds of its customer's purchases" {
  with_sales((shop, ann) => {
    (anns, bos) = (by_address("/refunds", ann.email), by_address("/refunds", "bo@example.com"))
    expect has_no_items(shop.client.get(bos))

    expect cancel_title(t).status() == 200
    expect refunds_in(shop.client.get(bos)) == [(s2, 8_000)]
    expect refunds_in(developer().get(anns)) == [(d1, 5_000)]
    expect refunds_in(ann.client.get(anns)) == [(d1, 5_000)]
    expect has_no_items(shop.client.get(anns))
    expect has_no_items(developer().get("{anns}&purchase_id={s2}"))

    id = shop.client.get(bos).int_at("items.0.id")
    expect shop.client.post("/refunds/{id}/paid", "").status() == 200
    expect has_no_items(shop.client.get("{bos}&is_paid=false"))
    expect column(shop.client.get("{bos}&is_paid=true"), "items", "id") == [id]
  })
}

test "a customer's refunds are paged" {
  with_sales((_, ann) => {
    for id in [d1, s2, s1] { expect refund(developer(), id).status() == 200 }
    anns = "{by_address("/refunds", ann.email)}&limit=1"
    first = developer().get(anns)
    expect refunds_in(first) == [(d1, 5_000)]
    expect refunds_in(developer().get("{anns}&after={first.text_at("next")}")) == [(s1, 10_000)]
  })
}

test "a reseller still finds a customer whose only sale is refunded" {
  with_sales((shop, _) => {
    expect refund(shop.client, s2).status() == 200
    sales = shop.client.get(by_address("/purchases", "bo@example.com"))
    expect references_in(sales) == ["S2"] and sales.is_time_near("items.0.refunded_at", 0s)
    expect refunds_in(shop.client.get(by_address("/refunds", "bo@example.com"))) == [(s2, 8_000)]
  })
}

test "a reseller finds those they sold to before their customers were listed, and nobody else" {
  // Shop sold to Ann twice, and the developer to Bo.
  rows: Sql = """
    with people as (
        insert into account (role, email)
        values ('reseller', 'shop@example.com'), ('customer', 'ann@example.com'), ('customer', 'bo@example.com')),
      title as (insert into plugin (name, price_cents, status) values ('A', 0, 'released')),
      sold as (
        insert into purchase (customer_id, seller_id, reference, paid_cents)
        values (3, 2, 'S1', 0), (3, 2, 'S2', 0), (4, 1, 'D1', 0))
    insert into line (purchase_id, plugin_id, share_cents) values (1, 1, 0), (2, 1, 0), (3, 1, 0)
    """
  test_db.run(main.main, database.before_reseller_customers, inserts: [rows], () => {
    shop = scenes.with_token("shop", developer().post("/accounts/2/token", "").text_at("token"))
    expect references_in(shop.get(by_address("/purchases", "ann@example.com"))) == ["S1", "S2"]
    expect is_unknown_customer(shop.get(by_address("/purchases", "bo@example.com")))
    expect scenes.is_conflict(sell(shop, "ann@example.com", "S1", [a], 0), "reference_taken")
  })
}

test "a lookup that races a customer's first sale finds the sale, or no customer" {
  with_sales((shop, _) => {
    for n in 0..5 {
      email = "{n}@example.com"
      _ = tasks.map_index(8, turn => {
        if turn == 0 {
          expect sell(shop.client, email, email, [a], 7).status() == 201
        } else {
          caller = if turn % 2 == 0 { developer() } else { shop.client }
          var found = caller.get(by_address("/purchases", email))
          while is_unknown_customer(found) { found = caller.get(by_address("/purchases", email)) }
          expect references_in(found) == [email]
        }
      })
    }
  })
}

// ## What's refused

test "an unknown address isn't taken for a customer who has bought nothing" {
  with_sales((shop, _) => {
    for list in lists {
      for name in ["anne", "nn", "shop", "a_n", "%"] {
        expect is_unknown_customer(developer().get(by_address(list, "{name}@example.com")))
        expect is_unknown_customer(shop.client.get(by_address(list, "{name}@example.com")))
      }
    }

    expect scenes.add_account("anne@example.com", "customer").status() == 201
    for list in lists {
      expect has_no_items(developer().get(by_address(list, "anne@example.com")))
    }
  })
}

test "someone else's customer looks just like an unknown address" {
  with_sales((shop, ann) => {
    (rival, cy) = (add_reseller("rival"), add_customer("cy"))
    for list in lists {
      for (caller, stranger) in [(rival, ann), (shop, cy), (cy, ann), (ann, cy)] {
        hidden = caller.client.get(by_address(list, stranger.email))
        expect is_unknown_customer(hidden)
        expect hidden.body == caller.client.get(by_address(list, "anne@example.com")).body
      }

      expect has_no_items(cy.client.get(by_address(list, cy.email)))
    }
  })
}

test "a token, a role or a parameter is refused before an unknown address is" {
  with_sales((shop, _) => {
    for list in lists {
      // A plus that isn't encoded is a space.
      for value in ["", "ann", "ann+shop@example.com", "ann%00@example.com", "%20ann@example.com"] {
        expect refuses_field(developer().get("{list}?customer_email={value}"), "customer_email")
      }

      unknown = by_address(list, "anne@example.com")
      expect anonymous().get(unknown).status() == 401
      expect refuses_field(developer().get("{unknown}&isPaid=false"), "isPaid")
      for bad in ["after=x", "limit=0", "customer_id=x", "reference=a%00", "is_paid=x"] {
        refused = developer().get("{unknown}&{bad}")
        expect refused.status() == 400 and refused.body == developer().get("{list}?{bad}").body
      }
    }

    with_id = "{by_address("/purchases", "anne@example.com")}&customer_id=3"
    expect shop.client.get(with_id).status() == 403
  })
}

test "looking up an address changes no row" {
  with_sales((shop, ann) => {
    before = test_db.read_rows()
    for caller in [developer(), shop.client, ann.client] {
      for list in lists {
        expect caller.get(by_address(list, "ANN@example.com")).status() == 200
        expect is_unknown_customer(caller.get(by_address(list, "anne@example.com")))
        expect is_unknown_customer(caller.get(by_address(list, shop.email)))
      }
    }

    expect test_db.read_rows() == before
  })
}
