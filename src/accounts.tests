import keys
import server/scenarios { anonymous }
import ./scenes { is_conflict, test_keys, with_server }

with scenarios
with Keys, keys.KeyChecks = test_keys()

test "an address has one account in each role, however it's capitalized" {
  with_server(() => {
    expect scenes.add_account("Ann@Example.com", "customer").text_at("email") == "ann@example.com"
    expect is_conflict(scenes.add_account("ann@example.com", "customer"), "email_taken")
    expect scenes.add_account("ann@example.com", "reseller").status() == 201
  })
}

test "an account needs an address, a lesser role and the developer's token" {
  with_server(() => {
    expect scenes.add_account("ann", "customer").status() == 400
    expect scenes.add_account("ann@example.com", "developer").status() == 400
    expect anonymous().post("/accounts", `{"email":"a@example.com","role":"customer"}`).status()
      == 401
  })
}
