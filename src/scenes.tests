// Helpers for the tests that run the real server beside an empty database, on a simulated network
// and clock.
import json
import keys { FakeKeys }
import server/db { Schema }
import server/scenarios { Reply, TestClient, as_user }
import server/test_db
import ./database
import ./main
import ./titles { Status }

const admin_token: Str = "the developer's token for tests"

// The test database accepts any client, so its password is empty.
pub fn test_keys() -> FakeKeys {
  FakeKeys.with_keys([("DATABASE_URL", "".bytes), ("ADMIN_TOKEN", admin_token.bytes)])
}

pub fn with_server(scene: fn()) { test_db.run(main.main, database.Migrations.steps, scene) }

pub fn with_token(name: Str, token: Str) -> TestClient {
  as_user(name).with_header("authorization", "Bearer {token}")
}

pub fn developer() -> TestClient { with_token("developer", admin_token) }

pub fn is_conflict(reply: Reply, code: Str) -> Bool {
  reply.status() == 409 and reply.text_at("code") == code
}

pub fn refuses_field(reply: Reply, name: Str) -> Bool {
  reply.status() == 400 and reply.text_at("field") == name
}

pub fn is_unknown_customer(reply: Reply) -> Bool {
  reply.status() == 404 and reply.text_at("code") == "unknown_customer"
}

// Returns the path of a list that's narrowed to an address.
pub fn by_address(list: Str, email: Str) -> Text {
  "{list}?customer_email={email.percent_encode()}"
}

pub fn add_account(email: Str, role: Str) -> Reply {
  developer().post("/accounts", json.object().put("email", email).put("role", role).finish())
}

// Someone with an account and a token.
pub data Person { id: Int, email: Text, client: TestClient }

pub fn add_person(name: Str, role: Str) -> Person {
  email = "{name}@example.com"
  id = add_account(email, role).int_at("id")
  token = developer().post("/accounts/{id}/token", "").text_at("token")
  Person { id, email, client: with_token(name, token) }
}

pub fn add_customer(name: Str) -> Person { add_person(name, "customer") }
pub fn add_reseller(name: Str) -> Person { add_person(name, "reseller") }

pub fn add_plugin(name: Str, price_cents: Int, status: Status = :released) -> Int {
  body = json.object().put("name", name).put("price_cents", price_cents).put("status", status)
  developer().post("/plugins", body.finish()).int_at("id")
}

pub fn add_bundle(name: Str, price_cents: Int, plugin_ids: List<Int>) -> Int {
  body =
    json.object().put("name", name).put("price_cents", price_cents).put("plugin_ids", plugin_ids)
  developer().post("/bundles", body.finish()).int_at("id")
}

// The path is a plugin's or a bundle's.
pub fn set_price(path: Str, price_cents: Int) {
  body = json.object().put("price_cents", price_cents).finish()
  expect developer().patch(path, body).status() == 200
}

pub fn sell(
  seller: TestClient,
  email: Str,
  reference: Str,
  plugin_ids: List<Int>,
  paid_cents: Int,
) -> Reply {
  body = json.object()
    .put("customer_email", email)
    .put("reference", reference)
    .put("plugin_ids", plugin_ids)
    .put("paid_cents", paid_cents)
  seller.post("/purchases", body.finish())
}

// Returns one number from each item of a list in the reply.
pub fn column(reply: Reply, list: Str, field: Str) -> List<Int> {
  List.filled_by(reply.int_at("{list}.size"), i => reply.int_at("{list}.{i}.{field}"))
}

pub fn references_in(reply: Reply) -> List<Text> {
  List.filled_by(reply.int_at("items.size"), i => reply.text_at("items.{i}.reference"))
}

// Returns each refund's purchase and cents.
pub fn refunds_in(reply: Reply) -> List<(Int, Int)> {
  List.filled_by(reply.int_at("items.size"), i => {
    (reply.int_at("items.{i}.purchase_id"), reply.int_at("items.{i}.cents"))
  })
}

pub fn has_no_items(reply: Reply) -> Bool {
  reply.status() == 200 and reply.int_at("items.size") == 0
}

// Returns the ids of the plugins that a customer has.
pub fn library(customer: Person) -> List<Int> {
  column(customer.client.get("/customers/{customer.id}/plugins"), "plugins", "id")
}

pub fn refund(seller: TestClient, purchase_id: Int) -> Reply {
  seller.post("/purchases/{purchase_id}/refund", "")
}

pub fn undelivered() -> Int { developer().get("/undelivered").int_at("total_cents") }

pub fn cancel_title(plugin_id: Int) -> Reply { developer().post("/plugins/{plugin_id}/cancel", "") }

pub fn ask_price(customer: Person, bundle_id: Int) -> Reply {
  customer.client.get("/customers/{customer.id}/quotes/{bundle_id}")
}

// The checkout names its titles only if it's given `plugin_ids`.
pub fn check_out(
  customer: Person,
  bundle_id: Int,
  reference: Str,
  paid_cents: Int,
  plugin_ids: List<Int>? = none,
) -> Reply {
  var body = json.object()
    .put("bundle_id", bundle_id)
    .put("reference", reference)
    .put("paid_cents", paid_cents)
  if plugin_ids is some(named) { body = body.put("plugin_ids", named) }
  developer().post("/customers/{customer.id}/completions", body.finish())
}
