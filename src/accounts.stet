// Customers' and resellers' accounts. The developer adds them and hands out their tokens, and a
// customer's first sale adds theirs.
import error
import json { Json }
import sql { Row }
import server/auth
import server/db { Page, Tx }
import server/http { Created }
import server/owned
import server/row
import server/row_ids { Id }
import server/verbs { Verbs }
import ./access { Accounts, Developer, Role, Seller, User }
import ./addresses { Email, stored_form }

pub fn add_routes(edit router: http.Router<Text>) {
  router.change("POST /accounts", add_account)
  router.read("GET /accounts", list_accounts)
  router.read("GET /me", show_own_account)

  // A token is never stored, so a retry can't be sent the same one. It gets a new one.
  router.change("POST /accounts/:id/token", replace_token, key: :ignored)
}

data NewAccount is Json { email: Email, role: Role }
data Account is Json, Row { id: Id<Accounts>, email: Text?, role: Role }

fn add_account(developer: Developer, edit tx: Tx, new: NewAccount) -> Created<Account> {
  if new.role is :developer {
    fail error.bad_request("an account is a customer or a reseller")
  }

  added = tx.execute_one<Account>("""
    insert into {access.accounts(developer)} (email, role)
    values ({stored_form(new.email)}, {new.role})
    on conflict (email, role) do nothing returning *
    """)
  Created(added else fail error.conflict("that account already exists", code: "email_taken"))
}

// Returns the customer's id.
pub fn find_or_add_customer(edit tx: Tx, seller: Seller, email: Email) -> Int {
  buyers = access.buyers(seller)
  stored = stored_form(email)
  if tx.one<Int>("select id from {buyers} where email = {stored}") is some(id) { return id }

  // If the account has been added since this transaction began, `on conflict` has the transaction
  // run again, and find it. A plain insert could be refused instead.
  row.required(tx.execute_one<Int>("""
    insert into {buyers} (email, role) values ({stored}, 'customer')
    on conflict (email, role) do nothing returning id
    """))
}

// This doesn't look the address up, so its time can't show whether someone else has it. An older
// database's second account for an address is still in another spelling.
pub fn has_address(edit tx: Tx, seller: Seller, customer_id: Int, email: Email) -> Bool {
  kept = tx.one<Text>(
    "select email from {access.buyers(seller)} where id = {customer_id} and email is not null"
  )
  stored_form(row.required(kept)) == stored_form(email)
}

data Filter is http.Query { email: Email? = none }

fn list_accounts(developer: Developer, filter: Filter, paging: owned.Wanted<100>) -> Page<Account> {
  var rows = access.accounts(developer).read_only()
  if filter.email is some(email) { rows = rows.where("email = {stored_form(email)}") }
  db.page<Account>(rows, "id", paging.page())
}

fn show_own_account(user: User) -> Account {
  error.found(db.one<Account>("select * from {access.own_account(user)}"))
}

// The account's last token stops working.
fn replace_token(developer: Developer, edit tx: Tx, id: Int) -> http.Response {
  token = auth.new_token()
  tx.must_change(
    "update {access.accounts(developer)} set token_hash = {token.hash} where id = {id}"
  )
  http.json_with_token(201, "token", token)
}
