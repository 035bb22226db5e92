# Notes

## Open questions about the spec
1. **Can credit roll on from one bundle to the next?** We read "no cent is credited twice" strictly, so it can't. Someone who pays $100 for a plugin, and $50 more to complete a small bundle, has only that $50 to put toward a larger one. Completing it can then cost more than the missing plugins do singly, so a quote shows both prices. If the larger one is $220, they pay $320 in all, and are charged again for a title that they have. If credit rolled on, they'd pay $220.
2. **What does a refund return if the purchase was already used as credit?** Only the part that wasn't. The rest is paying for the bundle, and is returned if the bundle is refunded too. Otherwise a customer could keep the bundle and get its price back.
3. **What if a title is canceled after its share was used as credit?** The share is refunded in full, once, on the purchase that paid it. The bundle isn't charged again, so the order of purchases matters. Take a $100 bundle of two $100 titles, one of which is canceled. Someone who bought the bundle gets $50 back. Someone who pre-ordered that title and completed for $0 gets $100, and keeps the other for nothing. Someone who bought the other and completed for $0 gets nothing, and counts for nothing in the undelivered report. The alternative is for credited money to be shared out again among the bundle's titles, which would give each of them $50.
4. **Who takes and returns the money?** The spec names no payment provider, so the developer's store and the resellers do. They report each sale here, and are told what to refund. A reseller's word on what was paid is trusted, and all of it counts as credit. So a reseller can give anyone any plugin with a $0 sale, or any bundle with an inflated one, and a mistyped amount or address can only be refunded. The alternative is to cap a line's credit at the list price, and let the developer void a report.
5. **May others know how many sales there are in all?** Purchases, lines and refunds are numbered across all sellers, so the gaps in a reseller's or a customer's own ids count the rest, and a customer's id counts the accounts before it. They don't say whose those are, for what or for how much. Hiding them would take random ids, and another order for lists.
6. **May a reseller see how much of their sale has been credited?** They do, since it explains why a refund is short. But by reporting a cent for each title, they can see which were in a bundle that the customer then completes. With one large sale, which makes that bundle free, they can work out how much credit came from elsewhere. Hiding it would mean that the developer pays the refunds of credited sales.
7. **Can part of a purchase be refunded?** No. The route ignores any body, so a request that names one plugin or an amount still refunds the whole purchase, which can't be undone. It could refuse a body, or refund single lines.
8. **Should a checkout be refused if the bundle has changed since its quote?** Only the price is compared. So if the developer takes a title out and keeps the price, the customer pays the same for less. The store could send the quote's titles too.
9. **Should an empty or misspelled filter be refused?** It's ignored. So `?email=` lists every account, the developer's `?customer_id=` lists everyone's purchases, and `?isPaid=false` lists paid refunds too. An empty one could get 400 instead.
10. **Which other addresses are one customer?** `ann+shop@` and `ann@` are two, and so are a domain and its `xn--` form. Neither gets the other's credit, and accounts can't be merged or renamed.
11. **Are the limits below large enough, or too large?** Near them, a checkout or a cancellation holds up other writes, or fails. A lower limit on a customer's lines would end that for checkouts. Cancellations would have to record their refunds in the background.

## Rules that must always hold
1. No cent of an earlier purchase is credited twice.
2. A completion price is never negative, and the price and the credit add up to the bundle's price.
3. Refunding a purchase removes only the plugins that no other purchase covers.
4. A canceled title refunds exactly the share assigned to it at the sale.
5. Nobody gets back more than they paid, and no money is lost: the shares of a sale add up to what was paid.
6. What's shown as paid for undelivered work is what canceling every promised title would refund.
7. A customer sees only their own purchases, and a reseller only their own sales.
8. A checkout that names its titles buys exactly those, or nothing.
9. No checkout takes credit from more than 10,000 lines, and one that's accepted can be refunded, also while other sales arrive.

## Other rules
**Requests**
- Five writes take no body: refund, paid, release, cancel and token. Any body but an empty one or `{}` gets 400. JSON's spaces are allowed in and around `{}`.
- On every route but `GET /healthz`, a query parameter that the route doesn't take, or that has an empty value, gets 400 with its name in `field`.
- These 400s come after a 401, and a 403 for the caller's role, but before any row is looked for.

**Sales**
- A payment is shared among its titles by their list prices when it's recorded, or evenly if they're all free. Odd cents go to the shares that rounding cut the most, and then to the lowest plugin id.
- A reported sale is recorded at whatever was paid, even if the customer already has the plugin. If one of its titles has been canceled, that share is refunded at once.
- A promised title can be sold singly, as a pre-order.
- A seller can use each `reference` once, even after a refund.
- A customer is known by their email address, and their first sale adds their account. It's kept in lower case, with accents joined to their letters and ς as σ, so those spellings find one account. Where an older database has two accounts for one address, both keep their purchases and tokens, and new sales go to just one.

**Completions**
- Every unrefunded line for one of the bundle's titles counts, whoever sold it, even if the title is still promised or was bought twice. The oldest is used first, and what isn't needed stays on the line.
- A quote reserves nothing, and a checkout is refused unless it pays the price as it is then. So a store should record the completion before it captures the payment.
- A checkout may send `plugin_ids`: the titles in its quote's `shares`, in any order. If those aren't exactly the bundle's titles now, it gets 409 `bundle_changed`, even for an id that no plugin has. As with a sale's list, one that's empty, null or has an id twice gets 400.
- A quote or a checkout that would take credit from more than 10,000 lines gets 409 `too_many_lines`. A line that would give no cents isn't counted.
- A checkout's 409s come in this order: `reference_taken`, `nothing_missing`, `too_many_lines`, `bundle_changed`, `price_changed`, and `too_many_lines` for the developer's own count as a seller.
- There's no quote for a customer who has all of a bundle. So a bundle with no plugins isn't for sale, which is how to withdraw one.
- A completion covers all of the bundle's titles. Its payment is shared by each title's part of the bundle's price, less the credit from that title. Credited money stays a share of the line that first paid it.

**Refunds and cancellations**
- Refunding a completion frees its credit to be used again. If the earlier purchase has been refunded already, that money is refunded instead.
- A refund belongs to the purchase that took the money, and that purchase's seller pays it.
- A reseller sees how much of their own sale has been credited, but isn't told which plugins a refund removes, since that would show what was bought elsewhere.
- A reseller isn't shown a `customer_id`, and gets 403 for filtering by one, since it would show whether an address was already a customer. They know a sale by their own `reference`.
- Only a promised title can be released or canceled, and neither can be undone.
- A canceled title leaves every bundle, whose price falls by that title's part of it.
- Other writes wait for a large cancellation, which at 300,000 sales is for nearly 20 seconds. A larger one may get 503 until sales are quiet. A million sales take about a minute, and a cancellation has two at most.

**Limits**
- An amount is at most 100,000,000 cents. A bundle or a sale has up to 500 plugins, and a customer up to 10,000 purchase lines from each seller. A checkout that draws on 10,000 lines, or its refund, holds up other writes for seconds. At 30,000 lines it can get 503 while other sales are coming, and hold them up for as long as 30 seconds.
- A name or a reference has up to 200 characters, and no two plugins, or two bundles, share a name.
