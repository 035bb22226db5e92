# Notes

## Open questions about the spec
1. **Can credit roll on from one bundle to the next?** We read "no cent is credited twice" strictly, so it can't. Someone who pays $100 for a plugin, and $50 more to complete a small bundle, has only that $50 to put toward a larger one. Completing it can then cost more than the missing plugins do singly, so a quote shows both prices.
2. **What does a refund return if the purchase was already used as credit?** Only the part that wasn't. The rest is paying for the bundle, and is returned if the bundle is refunded too. Otherwise a customer could keep the bundle and get its price back.
3. **What if a title is canceled after its share was used as credit?** The share is refunded in full, once, on the purchase that paid it. The bundle isn't charged again.
4. **Who takes and returns the money?** The spec names no payment provider, so the developer's store and the resellers do. They report each sale here, and are told what to refund. A reseller's word on what was paid is trusted, and all of it counts as credit.

## Rules that must always hold
1. No cent of an earlier purchase is credited twice.
2. A completion price is never negative, and the price and the credit add up to the bundle's price.
3. Refunding a purchase removes only the plugins that no other purchase covers.
4. A canceled title refunds exactly the share assigned to it at the sale.
5. Nobody gets back more than they paid, and no money is lost: the shares of a sale add up to what was paid.
6. What's shown as paid for undelivered work is what canceling every promised title would refund.
7. A customer sees only their own purchases, and a reseller only their own sales.
