# Notes
README.md explains the words that are used here.

## Rules that must always hold
1. No cent of an earlier purchase is credited twice. At most one completion holds it at a time, and it's only carried to an upgrade of its holder.
2. A completion price is never negative, and the price and the credit add up to the bundle's price.
3. Refunding a purchase removes only the plugins that no other purchase covers.
4. A canceled title refunds exactly the share assigned to it at the sale.
5. Nobody gets back more than they paid, and no money is lost: the shares of a sale add up to what was paid.
6. What's shown as paid for undelivered work is what canceling every promised title would refund.
7. A customer sees only their own purchases, and a reseller only their own sales. No refusal tells a reseller anything about what was bought elsewhere, by its words or by its time.
8. A checkout that names its titles buys exactly those, or nothing.
9. No checkout takes credit from more than 10,000 lines, and one that's accepted can be refunded, also while other sales arrive.
10. Nothing is changed, and no account is added, by a refused sale, by looking up an address, or by any request that's refused for its body, its query, its titles or its number of lines.
11. If a bundle has every plugin that a customer has, they're quoted its price less all that they've paid and not been refunded, or 0 if that's more than the price.
12. Once all of a customer's purchases are refunded, in any order, each one's refunds come to exactly what it paid.
13. A seller who reports a sale can find it, and its refunds, by the address that they reported, with its accents joined or apart, within README.md's limits on its length.
14. (This is part of rule 10. The others keep their numbers, since README.md cites them.)
15. Writes that are sent at once are answered as if one had come first. So a sale isn't lost to its customer's sign-up.
16. A seller is told that a sale is already recorded only if that very sale is.

## Other rules
**Requests**
- The 400 for an unwanted body, or for an unknown or empty query parameter, comes after a 401, and a 403 for the caller's role, but before any row is looked for. Where only `{}` is taken, JSON's spaces are allowed in and around it.
- A body of more than 65,536 bytes gets 413.
- Purchases, lines, refunds and accounts are numbered across all sellers, so the gaps in someone's ids may show how many there are in all.
- `GET /healthz` ignores its query, and gives 200 even while the database is down.

**Sales**
- Resellers are trusted partners, so all that they report as paid counts as credit. A mistaken report can only be refunded.
- A payment is shared among its titles by their list prices when it's recorded, or evenly if they're all free. Odd cents go to the shares that rounding cut the most, and then to the lowest plugin id.
- A reported sale is recorded at whatever was paid, even if the customer already has the plugin. If one of its titles has been canceled, that share is refunded at once.
- A promised title can be sold singly, as a pre-order.
- A `reference` stays used after its purchase is refunded.
- A reported sale repeats a reported sale with the same address, in any of its spellings, the same plugins, in any order, and the same `paid_cents`.
- A checkout repeats a completion with the same customer, `bundle_id` and `paid_cents`. If it sends `plugin_ids`, they have to be the titles that the completion was sold with, even if one has since been canceled.
- A customer is known by their email address, and their first sale adds their account. An address's ς is kept as σ.
- `ann+shop@` and `ann@` are two customers, and so are addresses at a domain and at its `xn--` form. So are `IŞIK@` and `ışık@`, `STRASSE@` and `straße@`, and `o’b@` and `o'b@`. Accounts can't be merged or renamed.

**Finding by address**
- `customer_email` finds the customer that a sale reported with it would go to, so never a reseller's account. An item has to match the other filters too, and a value that isn't an email address gets 400.
- A reseller finds anyone they've sold to, even if the sale was refunded.
- Where an older database has two accounts for one address, both keep their purchases and tokens. New sales go to just one, and the address finds only that one. Rule 13 doesn't cover the other's sales, which are found by `reference` or `customer_id`.
- The 404 `unknown_customer` comes after every 401, 403 and 400, including the one for a bad `after`.

**Completions**
- Every unrefunded line for one of the bundle's titles counts, whoever sold it, even if the title is still promised or was bought twice. The oldest is used first, and what isn't needed stays on the line.
- A quote reserves nothing, and a checkout is refused unless it pays the price as it is then. So a store should record the completion before it captures the payment.
- If a checkout's `plugin_ids` aren't exactly the bundle's titles now, in any order, it gets 409 `bundle_changed`, even for an id that no plugin has. As with a sale's list, one that's empty, null or has an id twice gets 400.
- A quote or a checkout that would take credit from more than 10,000 lines gets 409 `too_many_lines`. A line that would give no cents isn't counted, and one that gives carried cents is counted once.
- A checkout's 409s come in this order: `reference_taken` or `reference_mismatch`, `bundle_empty`, `nothing_missing`, `too_many_lines`, `bundle_changed`, `price_changed`, and `too_many_lines` for the developer's own count as a seller.
- There's no quote for a customer who has all of a bundle. A bundle with no plugins isn't for sale, which is how to withdraw one, and a quote or a checkout for it gets 409 `bundle_empty`.
- A completion covers all of the bundle's titles. Its payment is shared by each title's part of the bundle's price, less the credit from that title.

**Upgrades**
- Whether a bundle is an upgrade goes by the titles that it has now, and those that the completion was sold with. It may be the same bundle, grown. A refunded completion can't be upgraded.
- Cents can be carried any number of times, and one checkout may upgrade several completions.
- Carried cents count as credit from the title of the line that first paid them. They're carried even if that line's purchase has been refunded, but not once its title is canceled.
- On one line, carried cents go before free ones. The oldest holder gives first, and gives its cents in the order that it took them. What isn't needed stays where it is.
- The `credits` of a quote or a receipt have one entry for each line, whose `carried_cents` is how much of its `cents` comes from earlier completions. A quote lists a refunded purchase's line only if the bundle could carry some of its cents.
- A receipt's entry also has `passed_on_cents`: how much of its `cents` was passed on, and later completions still hold. Its `cents` and the receipt's `credit_cents` never change.
- `value_left_cents` is a line's free cents, and `credited_cents` counts each held cent once. So moving cents changes nothing that a reseller is shown.

**Refunds and cancellations**
- When a purchase is refunded, what's paying for a bundle is held back until no completion holds it.
- A canceled title's share is refunded once, on the purchase that paid it, wherever it's held as credit. The bundle isn't charged again.
- When a completion is refunded, each cent that it holds goes back to the last unrefunded completion that held it on its way. If there's none, the cent is free on its line again, or is refunded if that line's purchase has been. Cents that it has passed on stay with their holder.
- A refund belongs to the purchase that took the money, and that purchase's seller pays it.
- A reseller sees how much of their own sale has been credited, even though that can show what the customer completed, and with how much other credit. A reseller isn't told which plugins a refund removes, since that would show what was bought elsewhere.
- A reseller gets 403 for filtering by `customer_id`, since an id would show whether an address was already a customer.
- Only a promised title can be released or canceled, and neither can be undone.
- A canceled title leaves every bundle, whose price falls by that title's part of it.
- Other writes wait for a large cancellation, which at 300,000 sales is for nearly 20 seconds. A larger one may get 503 until sales are quiet, and so may a release just after it. A million sales take about a minute, and a cancellation has two at most.

**Limits**
- An amount is at most 100,000,000 cents. A bundle or a sale has up to 500 plugins.
- A checkout that draws on 10,000 lines, or its refund, can hold up other writes for a few seconds. While sales are arriving, a refund straight after such a checkout takes 10 to 20 seconds. A refund has two minutes at most.
- A quote lists every line that counts, even those that give nothing, so it works with 250,000 of them, but may get 500 with 400,000. For a bundle of 500 plugins, that happens by 200,000. Its refusals, checkouts and refunds don't load them all.
- A completion's receipt follows the cents that it passed on, which takes about 3 seconds for 10,000 lines and 99 upgrades.
- A name or a reference has up to 200 characters, and no two plugins, or two bundles, share a name.
