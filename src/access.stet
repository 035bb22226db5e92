// Who is calling, and which rows they may reach. A statement takes each table from one of these
// functions, so a handler can't forget whose rows they are.

import json { Json }
import keys
import sql { Row }
import server/auth
import server/http { Staff }
import server/row_ids
import server/tables

// ## Callers

// In order of rank, since the library knows a role by its number.
pub type Role = customer | reseller | developer
pub Role is Json
pub Role is Row

pub type Developer = Staff<Text>

// The first migration adds this account.
const developer_id: Str = "1"

// The developer's token is a setting.
pub fn sign_in(request: http.SignInRequest, admin_token: keys.Key) -> auth.SignIn<Text> {
  proof = auth.verify_key("ADMIN_TOKEN", request.bearer(), admin_token) catch e {
    return auth.key_unavailable(e)
  }

  auth.by_proof_lookup(proof, _ => :found(copy developer_id, Int(Role.developer)))
}

// ## Accounts

pub type Accounts {}
Accounts is tables.Shared { name = "account" }

pub Accounts is row_ids.Table {
  Key = Int
  fn column() -> row_ids.Column { Accounts.whole().ids_in("id") }
}

// Customers and resellers. The developer's own account can't be changed.
pub fn accounts(_: Developer) -> sql.Writable<Accounts, sql.Everyone> {
  Accounts.rows().restrict_to("role <> 'developer'")
}
