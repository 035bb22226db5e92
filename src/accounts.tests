import keys
import server/scenarios { anonymous }
import ./scenes { add_customer, add_reseller, developer, is_conflict, test_keys, with_server }

with scenarios
with Keys, keys.KeyChecks = test_keys()

test "an address has one account in each role, however it's capitalized" {
  with_server(() => {
    expect scenes.add_account("Ann@Example.com", "customer").text_at("email") == "ann@example.com"
    expect is_conflict(scenes.add_account("ann@example.com", "customer"), "email_taken")
    expect scenes.add_account("ann@example.com", "reseller").status() == 201
  })
}

test "an account needs an address, a lesser role and the developer's token" {
  with_server(() => {
    expect scenes.add_account("ann", "customer").status() == 400
    expect scenes.add_account("ann@example.com", "developer").status() == 400
    expect anonymous().post("/accounts", `{"email":"a@example.com","role":"customer"}`).status()
      == 401
  })
}

test "only the developer hands out tokens, and a new token ends the last one" {
  with_server(() => {
    ann = add_customer("ann")
    expect ann.client.get("/me").int_at("id") == ann.id
    expect add_reseller("shop").client.post("/accounts/{ann.id}/token", "").status() == 403
    expect developer().post("/accounts/{ann.id}/token", "").status() == 201
    expect ann.client.get("/me").status() == 401
  })
}

test "a token that's asked for again under its idempotency key is a new one" {
  with_server(() => {
    path = "/accounts/{add_customer("ann").id}/token"
    store = developer().with_header("idempotency-key", "k")
    (first, second) = (store.post(path, ""), store.post(path, ""))
    expect first.status() == 201 and second.status() == 201
    expect scenes.with_token("ann", first.text_at("token")).get("/me").status() == 401
    expect scenes.with_token("ann", second.text_at("token")).get("/me").status() == 200
  })
}

test "the developer's own account can't be given a stored token" {
  with_server(() => {
    id = developer().get("/me").int_at("id")
    expect developer().post("/accounts/{id}/token", "").status() == 404
  })
}

test "the developer finds an account by its address" {
  with_server(() => {
    (ann, bo) = (add_customer("ann"), add_customer("bo"))
    expect developer().get("/accounts").int_at("items.size") == 2
    expect developer().get("/accounts?email=BO@example.com").int_at("items.0.id") == bo.id
    expect ann.client.get("/accounts").status() == 403
  })
}
