// Who is calling, and which rows they may reach. A statement takes each table from one of these
// functions, so a handler can't forget whose rows they are.

import json { Json }
import keys
import sql { Row }
import server/auth
import server/http { SignedIn, Staff }
import server/row_ids
import server/tables
import server/verbs

// ## Callers

// In order of rank, since the library knows a role by its number.
pub type Role = customer | reseller | developer
pub Role is Json
pub Role is Row

pub const reseller_rank = 1
expect reseller_rank == Int(Role.reseller)

pub type User = SignedIn<Text>
pub type Seller = verbs.HasRole<Text, reseller_rank>  // A reseller or the developer.
pub type Developer = Staff<Text>

// The first migration adds this account.
pub const developer_id = 1

data TokenOwner is Row { id: Int, role: Role }

// The developer's token is a setting. Every other is stored, as its hash.
pub fn sign_in(request: http.SignInRequest, admin_token: keys.Key) -> auth.SignIn<Text> {
  proof = auth.verify_key("ADMIN_TOKEN", request.bearer(), admin_token) catch e {
    return auth.key_unavailable(e)
  }

  if proof is not none {
    return auth.by_proof_lookup(proof, _ => :found("{developer_id}", Int(Role.developer)))
  }

  auth.by_hash(request.bearer(), hash => {
    owner = Accounts.whole().find_by_token<TokenOwner>("token_hash", hash) else return :unknown
    :found("{owner.id}", Int(owner.role))
  })
}

pub fn account_id(user: User) -> Int {
  user.id.to_int() else panic("sign_in names each caller by their account's id")
}

fn role_of(user: User) -> Role { Role.all[user.role] }

pub fn is_developer(user: User) -> Bool { role_of(user) is :developer }

// A customer's id shows when their account was added, and so whether they'd bought elsewhere.
pub fn may_see_customer_ids(user: User) -> Bool {
  claim result == (user.role != reseller_rank)

  role_of(user) is not :reseller
}

// ## Accounts

pub type Accounts {}
Accounts is tables.Shared { name = "account" }

pub Accounts is row_ids.Table {
  Key = Int
  fn column() -> row_ids.Column { Accounts.whole().ids_in("id") }
}

// Customers and resellers. The developer's own account can't be changed.
pub fn accounts(_: Developer) -> sql.Writable<Accounts, sql.Everyone> {
  Accounts.rows().restrict_to("role <> 'developer'")
}

// A sale may be to any customer, or add one.
pub fn buyers(_: Seller) -> sql.Writable<Accounts, sql.Everyone> {
  Accounts.rows().restrict_to("role = 'customer'")
}

pub fn visible_accounts(user: User) -> sql.Rows<Accounts> {
  if is_developer(user) { Accounts.rows().read_only() } else { own_account(user) }
}

pub fn own_account(user: User) -> sql.Rows<Accounts> {
  Accounts.rows().where("id = {account_id(user)}").read_only()
}

type ResellerCustomers {}
ResellerCustomers is tables.Shared { name = "reseller_customer" }

pub data KnownCustomer is Row { id: Int, email: Text? }

// The customers whom the caller knows of, each at least once. That anyone else is one would show
// that they'd bought elsewhere, and so would the time taken to read their account. The `limit`
// keeps Postgres from looking an address up before it tests whose it is.
pub fn known_customers(user: User) -> sql.Rows<KnownCustomer> {
  match role_of(user) {
    :customer => "select id, email from {own_account(user)} limit 1"
    :reseller => """
      select customer_id as id, email from {ResellerCustomers.rows()}
      where seller_id = {account_id(user)}
      """
    :developer => "select id, email from {Accounts.rows()} where role = 'customer'"
  }
}

// ## The catalog
// Anyone who's signed in can read it, and only the developer can change it.

pub type Plugins {}
Plugins is tables.Shared { name = "plugin" }

pub Plugins is row_ids.Table {
  Key = Int
  fn column() -> row_ids.Column { Plugins.whole().ids_in("id") }
}

pub fn plugins() -> sql.Rows<Plugins> { Plugins.rows().read_only() }
pub fn editable_plugins(_: Developer) -> sql.Writable<Plugins, sql.Everyone> { Plugins.rows() }

pub type Bundles {}
Bundles is tables.Shared { name = "bundle" }

pub Bundles is row_ids.Table {
  Key = Int
  fn column() -> row_ids.Column { Bundles.whole().ids_in("id") }
}

pub fn bundles() -> sql.Rows<Bundles> { Bundles.rows().read_only() }
pub fn editable_bundles(_: Developer) -> sql.Writable<Bundles, sql.Everyone> { Bundles.rows() }

pub type BundlePlugins {}
BundlePlugins is tables.Shared { name = "bundle_plugin" }

pub fn bundle_plugins() -> sql.Rows<BundlePlugins> { BundlePlugins.rows().read_only() }

pub fn editable_bundle_plugins(_: Developer) -> sql.Writable<BundlePlugins, sql.Everyone> {
  BundlePlugins.rows()
}

// ## Purchases

pub type Purchases {}

Purchases is tables.Shared {
  name = "purchase"
  fixed = ["customer_id", "seller_id", "paid_cents", "credit_cents"]
}

pub Purchases is row_ids.Table {
  Key = Int
  fn column() -> row_ids.Column { Purchases.whole().ids_in("id") }
}

pub fn visible_purchases(user: User) -> sql.Rows<Purchases> {
  Purchases.rows().read_only().where(match role_of(user) {
    :customer => "customer_id = {account_id(user)}"
    :reseller => "seller_id = {account_id(user)}"
    :developer => "true"
  })
}

// The developer can act on any sale, and a reseller on their own.
pub fn sales(seller: Seller) -> sql.Writable<Purchases, sql.Everyone> {
  if is_developer(seller.caller) { return Purchases.rows() }
  Purchases.rows().restrict_to("seller_id = {account_id(seller.caller)}")
}

pub fn all_sales(_: Developer) -> sql.Writable<Purchases, sql.Everyone> { Purchases.rows() }

pub type ReferenceLocks {}
ReferenceLocks is tables.Shared { name = "reference_lock" }

pub fn reference_locks(seller: Seller) -> sql.Writable<ReferenceLocks, sql.Everyone> {
  ReferenceLocks.rows().restrict_to("seller_id = {account_id(seller.caller)}")
}

// ## The ledger
// These have everyone's rows, so package.stet lets only ledger.stet call them.

pub fn all_purchases() -> sql.Rows<Purchases> { Purchases.rows().read_only() }

pub type Lines {}
Lines is tables.Shared { name = "line" }

pub fn all_lines() -> sql.Writable<Lines, sql.Everyone> { Lines.rows() }

pub type Refunds {}

Refunds is tables.Shared {
  name = "refund"
  fixed = ["line_id", "cents"]
}

pub fn all_refunds() -> sql.Writable<Refunds, sql.Everyone> { Refunds.rows() }

// Each says how much of an earlier line went toward a purchase.
pub type Credits {}

Credits is tables.Shared {
  name = "credit"
  fixed = ["purchase_id", "line_id", "cents", "source_id"]
}

pub fn all_credits() -> sql.Writable<Credits, sql.Everyone> { Credits.rows() }
