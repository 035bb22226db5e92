// Finding purchases and refunds by a customer's address.
import error
import sql { Row }
import server/db { Page }
import ./access { User }
import ./addresses { Email, stored_form }

// Returns a page of these rows or, given an address, of those that have its customer's id. A known
// customer stays known, so its two statements don't need a snapshot, which would slow every list.
pub inline fn page_by_customer<R: Row + Owned, T: sql.Named>(
  user: User,
  customer_email: Email?,
  rows: sql.Rows<T>,
  wanted: db.PageRequest,
) -> Page<R> {
  email = customer_email else return db.page<R>(rows, "id", wanted)
  known = access.known_customers(user)

  // The address is in a subquery, or Postgres would plan by how often others have sold to it.
  id = db.one<Int>("select id from {known} where email = (select {stored_form(email)}) limit 1")

  // This refuses a bad `after`, which has to come before the 404. With no id, it matches no row.
  page = db.page<R>(rows.where("customer_id = {id}"), "id", wanted)
  if id is none {
    fail error.new(404, "no customer was found for that address", code: "unknown_customer")
  }

  page
}
