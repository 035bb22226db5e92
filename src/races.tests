// Requests that are sent at once are answered as if one had come first.
import json
import keys
import tasks
import server/scenarios { Reply }
import ./scenes {
  Person, add_bundle, add_customer, add_plugin, add_reseller, developer, sell, test_keys,
  with_server,
}

with scenarios
with Keys, keys.KeyChecks = test_keys()

// These are all the writes that can take an address, a reference or a name.
type Write = sign_up | add_shop | own_sale | resale | other_resale | checkout | plugin | bundle

// What one round's writes compete for.
data Round { name: Text, shop: Person, buyer: Person }

fn Round.send(self, write: Write) -> Reply {
  email = "{@name}@example.com"
  named = json.object().put("name", @name).put("price_cents", 1)
  match write {
    :sign_up => scenes.add_account(email, "customer")
    :add_shop => scenes.add_account(email, "reseller")
    :own_sale => sell(developer(), email, @name, [1], 100)
    :resale => sell(@shop.client, email, @name, [1], 100)
    :other_resale => sell(@shop.client, email, "{@name} again", [1], 100)
    :checkout => scenes.check_out(@buyer, 1, @name, 100)
    :plugin => developer().post("/plugins", named.put("status", "released").finish())
    :bundle => developer().post("/bundles", named.put("plugin_ids", List<Int>()).finish())
  }
}

// It leaves out what was accepted, whose ids differ from round to round.
fn outcome(reply: Reply) -> (Int, Text) {
  (reply.status(), if reply.status() == 201 { "" } else { reply.body })
}

test "any two writes at once get the replies that they would in one order or the other" {
  with_server(() => {
    _ = add_bundle("Solo", 100, [add_plugin("A", 100)])
    shop = add_reseller("shop")
    for first in Write.all {
      for second in Write.all {
        rounds = List.filled_by(3, n => {
          name = "{first.name}.{second.name}.{n}"
          Round { name, shop, buyer: add_customer("{name}.buyer") }
        })

        forward = [first, second].map(write => outcome(rounds[0].send(write)))
        backward = [second, first].map(write => outcome(rounds[1].send(write))).reversed()
        raced = tasks.map_index(2, i => outcome(rounds[2].send([first, second][i])))
        expect raced == forward or raced == backward
      }
    }
  })
}
