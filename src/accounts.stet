// The developer adds customers and resellers.
import error
import json { Json }
import sql { Row }
import unicode
import server/account
import server/db { Tx }
import server/http { Created }
import server/row_ids { Id }
import server/verbs { Verbs }
import ./access { Accounts, Developer, Role }

pub fn add_routes(edit router: http.Router<Text>) { router.change("POST /accounts", add_account) }

pub type Email = Text where account.is_email(it), "must be an email address"

// Addresses are kept in lower case, so that sales through different stores find one customer.
fn stored_form(email: Email) -> Text { unicode.lower(email) }

data NewAccount is Json { email: Email, role: Role }
data Account is Json, Row { id: Id<Accounts>, email: Text?, role: Role }

fn add_account(developer: Developer, edit tx: Tx, new: NewAccount) -> Created<Account> {
  if new.role is :developer {
    fail error.bad_request("an account is a customer or a reseller")
  }

  added = tx.execute_one<Account>("""
    insert into {access.accounts(developer)} (email, role)
    values ({stored_form(new.email)}, {new.role})
    on conflict (email, role) do nothing returning *
    """)
  Created(added else fail error.conflict("that account already exists", code: "email_taken"))
}
