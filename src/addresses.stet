// What counts as an email address, and which spellings are the same one.
import unicode
import server/account

// Joining accents can shorten an address, and lower case can lengthen it, so either form may fit.
pub type Email = Text
  where account.is_email(it) or account.is_email(stored_form(it)), "must be an email address"

// An address is kept in one spelling, so that sales through different stores find one customer.
// Sigma has two small forms, and an accent may be a character of its own. If this changes, stored
// addresses need a migration like respell_addresses, and so do their copies in reseller_customer.
pub fn stored_form(email: Str) -> Text { unicode.nfc(unicode.lower(email).replace("ς", "σ")) }
