// A seller uses each reference once, for a reported sale or for a checkout.
import error
import server/db { Tx }
import ./access { Seller, User }
import ./labels { Label }
import ./purchases { Purchase }

// The seller's own order number. It keeps a sale that's reported twice from counting twice.
pub type Reference = Label

pub fn find_purchase(edit tx: Tx, seller: User, reference: Reference) -> Purchase? {
  tx.one<Purchase>("""
    select * from {access.visible_purchases(seller)}
    where reference = {reference} and seller_id = {access.account_id(seller)}
    """)
}

// A store drops a sale that's already recorded, so only a true repeat may be told that.
pub fn already_used(is_repeat: Bool) -> error.Error {
  if is_repeat {
    return error.conflict("that sale is already recorded", code: "reference_taken")
  }

  error.conflict(
    "this sale wasn't recorded, since a different one has that reference",
    code: "reference_mismatch",
  )
}

// If another sale is being reported under this reference, this waits for it. Once that's recorded,
// the transaction is run again, and finds it.
pub fn lock(edit tx: Tx, seller: Seller, reference: Reference) {
  tx.execute("""
    insert into {access.reference_locks(seller)} (seller_id, reference)
    values ({access.account_id(seller.caller)}, {reference})
    on conflict (seller_id, reference) do nothing
    """)
}
