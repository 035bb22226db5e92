// The developer adds customers and resellers, and hands out their tokens.
import error
import json { Json }
import sql { Row }
import unicode
import server/account
import server/auth
import server/db { Page, Tx }
import server/http { Created }
import server/owned
import server/row
import server/row_ids { Id }
import server/verbs { Verbs }
import ./access { Accounts, Developer, Role, Seller, User }

pub fn add_routes(edit router: http.Router<Text>) {
  router.change("POST /accounts", add_account)
  router.read("GET /accounts", list_accounts)
  router.read("GET /me", show_own_account)

  // A token is never stored, so a retry can't be sent the same one. It gets a new one.
  router.change("POST /accounts/:id/token", replace_token, key: :ignored)
}

// Joining accents can shorten an address, and lower case can lengthen it, so either form may fit.
pub type Email = Text
  where account.is_email(it) or account.is_email(stored_form(it)), "must be an email address"

// An address is kept in one spelling, so that sales through different stores find one customer.
// Sigma has two small forms, and an accent may be a character of its own. If this changes, stored
// addresses need a migration like respell_addresses, and so do their copies in reseller_customer.
fn stored_form(email: Str) -> Text { unicode.nfc(unicode.lower(email).replace("ς", "σ")) }

data NewAccount is Json { email: Email, role: Role }
data Account is Json, Row { id: Id<Accounts>, email: Text?, role: Role }

fn add_account(developer: Developer, edit tx: Tx, new: NewAccount) -> Created<Account> {
  if new.role is :developer {
    fail error.bad_request("an account is a customer or a reseller")
  }

  added = tx.execute_one<Account>("""
    insert into {access.accounts(developer)} (email, role)
    values ({stored_form(new.email)}, {new.role})
    on conflict (email, role) do nothing returning *
    """)
  Created(added else fail error.conflict("that account already exists", code: "email_taken"))
}

// Returns the customer's id.
pub fn find_or_add_customer(edit tx: Tx, seller: Seller, email: Email) -> Int {
  buyers = access.buyers(seller)
  stored = stored_form(email)
  if tx.one<Int>("select id from {buyers} where email = {stored}") is some(id) { return id }

  // If the account has been added since this transaction began, `on conflict` has the transaction
  // run again, and find it. A plain insert could be refused instead.
  row.required(tx.execute_one<Int>("""
    insert into {buyers} (email, role) values ({stored}, 'customer')
    on conflict (email, role) do nothing returning id
    """))
}

// This doesn't look the address up, so its time can't show whether someone else has it. An older
// database's second account for an address is still in another spelling.
pub fn has_address(edit tx: Tx, seller: Seller, customer_id: Int, email: Email) -> Bool {
  kept = tx.one<Text>(
    "select email from {access.buyers(seller)} where id = {customer_id} and email is not null"
  )
  stored_form(row.required(kept)) == stored_form(email)
}

// Returns a page of these rows or, given an address, of those that have its customer's id. A known
// customer stays known, so its two statements don't need a snapshot, which would slow every list.
pub inline fn page_by_customer<R: Row + Owned, T: sql.Named>(
  user: User,
  customer_email: Email?,
  rows: sql.Rows<T>,
  wanted: db.PageRequest,
) -> Page<R> {
  email = customer_email else return db.page<R>(rows, "id", wanted)
  known = access.known_customers(user)

  // The address is in a subquery, or Postgres would plan by how often others have sold to it.
  id = db.one<Int>("select id from {known} where email = (select {stored_form(email)}) limit 1")

  // This refuses a bad `after`, which has to come before the 404. With no id, it matches no row.
  page = db.page<R>(rows.where("customer_id = {id}"), "id", wanted)
  if id is none {
    fail error.new(404, "no customer was found for that address", code: "unknown_customer")
  }

  page
}

data Filter is http.Query { email: Email? = none }

fn list_accounts(developer: Developer, filter: Filter, paging: owned.Wanted<100>) -> Page<Account> {
  var rows = access.accounts(developer).read_only()
  if filter.email is some(email) { rows = rows.where("email = {stored_form(email)}") }
  db.page<Account>(rows, "id", paging.page())
}

fn show_own_account(user: User) -> Account {
  error.found(db.one<Account>("select * from {access.own_account(user)}"))
}

// The account's last token stops working.
fn replace_token(developer: Developer, edit tx: Tx, id: Int) -> http.Response {
  token = auth.new_token()
  tx.must_change(
    "update {access.accounts(developer)} set token_hash = {token.hash} where id = {id}"
  )
  http.json_with_token(201, "token", token)
}
