// Who is calling, and which rows they may reach. A statement takes each table from one of these
// functions, so a handler can't forget whose rows they are.

import json { Json }
import keys
import sql { Row }
import server/auth
import server/http { SignedIn, Staff }
import server/row_ids
import server/tables

// ## Callers

// In order of rank, since the library knows a role by its number.
pub type Role = customer | reseller | developer
pub Role is Json
pub Role is Row

pub type User = SignedIn<Text>
pub type Developer = Staff<Text>

// The first migration adds this account.
const developer_id: Str = "1"

data TokenOwner is Row { id: Int, role: Role }

// The developer's token is a setting. Every other is stored, as its hash.
pub fn sign_in(request: http.SignInRequest, admin_token: keys.Key) -> auth.SignIn<Text> {
  proof = auth.verify_key("ADMIN_TOKEN", request.bearer(), admin_token) catch e {
    return auth.key_unavailable(e)
  }

  if proof is not none {
    return auth.by_proof_lookup(proof, _ => :found(copy developer_id, Int(Role.developer)))
  }

  auth.by_hash(request.bearer(), hash => {
    owner = Accounts.whole().find_by_token<TokenOwner>("token_hash", hash) else return :unknown
    :found("{owner.id}", Int(owner.role))
  })
}

pub fn account_id(user: User) -> Int {
  user.id.to_int() else panic("sign_in names each caller by their account's id")
}

// ## Accounts

pub type Accounts {}
Accounts is tables.Shared { name = "account" }

pub Accounts is row_ids.Table {
  Key = Int
  fn column() -> row_ids.Column { Accounts.whole().ids_in("id") }
}

// Customers and resellers. The developer's own account can't be changed.
pub fn accounts(_: Developer) -> sql.Writable<Accounts, sql.Everyone> {
  Accounts.rows().restrict_to("role <> 'developer'")
}

pub fn own_account(user: User) -> sql.Rows<Accounts> {
  Accounts.rows().where("id = {account_id(user)}").read_only()
}

// ## The catalog
// Anyone who's signed in can read it, and only the developer can change it.

pub type Plugins {}
Plugins is tables.Shared { name = "plugin" }

pub Plugins is row_ids.Table {
  Key = Int
  fn column() -> row_ids.Column { Plugins.whole().ids_in("id") }
}

pub fn plugins() -> sql.Rows<Plugins> { Plugins.rows().read_only() }
pub fn editable_plugins(_: Developer) -> sql.Writable<Plugins, sql.Everyone> { Plugins.rows() }

pub type Bundles {}
Bundles is tables.Shared { name = "bundle" }

pub Bundles is row_ids.Table {
  Key = Int
  fn column() -> row_ids.Column { Bundles.whole().ids_in("id") }
}

pub fn bundles() -> sql.Rows<Bundles> { Bundles.rows().read_only() }
pub fn editable_bundles(_: Developer) -> sql.Writable<Bundles, sql.Everyone> { Bundles.rows() }

pub type BundlePlugins {}
BundlePlugins is tables.Shared { name = "bundle_plugin" }

pub fn bundle_plugins() -> sql.Rows<BundlePlugins> { BundlePlugins.rows().read_only() }

pub fn editable_bundle_plugins(_: Developer) -> sql.Writable<BundlePlugins, sql.Everyone> {
  BundlePlugins.rows()
}
