# Reviews

## 2027-01-08, at 80123f0
Two bugs were found, and neither is in the arithmetic. Amounts are in cents. In the examples, every plugin lists at 10000, A, B and C are released, and T is promised.

### Bugs
**1. A first sale is refused as already existing, and isn't recorded, if the customer's account is being added at that moment.**
- *Input:* For a new address, send these two at once, as a store might when someone signs up and buys:
  - `POST /purchases {"customer_email": "ann@example.com", "reference": "S1", "plugin_ids": [A], "paid_cents": 10000}`
  - `POST /accounts {"email": "ann@example.com", "role": "customer"}`
- *Right answer:* The sale gets 201, as it does when the two are sent one after the other, in either order. At worst it gets the 503 that README.md tells a store to retry.
- *What it did:* The account got 201, and the sale got 409 `{"error": "it already exists"}`, with no `code`. That reads like the 409 for a sale that's already recorded, but `GET /purchases?reference=S1` has no items. Ann is then quoted 15000 for a bundle of A and T at 15000, and not 5000. Sending the sale again records it, but nothing tells the store to.
- *How often:* 398 of 400 pairs with the developer as the seller, and 390 of 400 with a reseller. With an `Idempotency-Key` on both, it was 22 of 400.

**2. A reseller can tell whether an address is a customer elsewhere, by timing a refusal that records nothing.**
- *Input:* The developer sells one plugin each to 50 of 100 addresses. A reseller, who has sold to none of them, reports a sale to each address under a `reference` that they've already used. They send 8 copies at once, and take the median time of 30 such rounds.
- *Right answer:* The two groups can't be told apart. Rule 7 says that no refusal tells a reseller anything about what was bought elsewhere, and NOTES.md hides `customer_id` and widens the 404 to keep just this fact from them.
- *What it did:* Every reply was 409, but a round took 2.5 ms for a customer and 4.0 ms for anyone else. The 50 fastest addresses were exactly the 50 customers. With one request at a time it was 0.83 ms against 0.98 ms, and 49 of the 50. This was on loopback, so over a network it would take more rounds. README.md does say that these times aren't tested.

### For the owner to decide
Each of these was seen. All but the last two follow from what NOTES.md says.
1. **A cancellation can give a released plugin away.** Ann pre-orders T twice for 10000 each, and completes (A, T) at 15000 for 0. T is canceled, so she gets all 20000 back and keeps A. With one pre-order she has A for 5000, though the bundle now costs 7500.
2. **A promised title that's paid for by credit is owed nothing.** Ann buys A and B for 20000, and completes (A, B, T) at 20000 for 0. `/undelivered` shows 0 for T, and canceling it refunds nothing, though the bundle falls to 13334.
3. **Completing a second bundle can cost more than buying what's missing.** Ann buys A, and completes (A, B). She's then quoted the full 15000 for (A, C), which charges 7500 for A again, though C alone costs 10000.
4. **A reseller can't take back a mistaken report once it's credited.** Shop reports A at 100000 instead of 10000, and Ann completes (A, B) at 15000 for 0. Shop's refund leaves her both plugins, and shows her an unpaid refund of 85000 that she never paid. Shop's line also shows the 15000 that the bundle took.
5. **Resellers' lines can stop a customer's quotes.** After two report 9,980 lines of one cent each, a quote for a bundle at 15000 gets 409 `too_many_lines`. With 219,560 lines, one for a bundle of 500 plugins at 5000 gets 500.
6. **A seller can be told that their own customer is unknown,** where an older database has two accounts for an address (open question 2 in NOTES.md). A reseller whose sale is on the other account gets 404 for the very address that they reported.
7. **Some capitals do matter in an address.** `IŞIK@` doesn't find `ışık@`, `İpek@` doesn't find `ipek@`, and `STRASSE@` doesn't find `straße@`. A sale under the other spelling adds a second customer, who can't be merged.
8. **A release can get 503 just after a large cancellation.** With 300,000 sales of each title, and a few more arriving each second, it did so after 30 seconds. With 100,000 it took 28 seconds. NOTES.md only warns of this for a cancellation.

### Tried, with nothing wrong
- 332 random histories against a separate model, written from NOTES.md, that follows each cent. They had 2,413 completions, of which 707 carried credit, 4,716 refunds and 620 cancellations.
- Twelve clients selling, completing, refunding and canceling for four customers, on two copies of the server, with one killed five times and its writes retried by key. Each purchase was recorded once, and in the end refunded exactly what it paid.
- The same sale, refund, payout or account twice at once, and eight first sales to one address at once.
- Strangers and wrong roles, reused keys, odd references and addresses, and malformed numbers, bodies, queries and cursors. The time of a reseller's 404 didn't give away customers with one purchase.
- Two upgrades of 10,000 lines, and their refunds, with fresh and stale statistics in Postgres. A title with 40,000 sales was canceled in 2 seconds, and one with a million was released in 8 while sales arrived.

## 2027-01-08, at 716fe1c
This review looked where the one above didn't. The code hasn't changed since, so that one's bugs still stand. It found two small bugs in finding by address, and no wrong amount. The examples use the same plugins, except where they give another price.

### Bugs
**1. The time of a lookup's 404 can also tell a reseller who is a customer elsewhere.** This is bug 2 above by another route, which only reads. That review tried it and saw nothing, and it does depend on the data.
- *Input:* A reseller has 300 sales. The developer sells one plugin each to 50 of 100 other addresses, and Postgres analyzes the tables. The reseller sends `GET /purchases?customer_email=` for each of the 100, 500 times in shuffled order, and takes each one's median time.
- *Right answer:* The two groups can't be told apart. Rule 7 forbids it, and open question 1 in NOTES.md gives both the same 404 for just this reason.
- *What it did:* Every reply was 404, but it took 0.77 ms for a customer and 0.71 ms for anyone else. Of the 50 slowest addresses, 49 were customers, in both of two runs. With 30 purchases each, it was 47 and 50. With 5,000 sales by the reseller and one purchase each, it was only 29 and 40, where chance gives 25. This was on loopback, and would be much harder over a network. A customer's token showed no difference.

**2. The way that an accent is written decides whether a long address is accepted.** This is rare, and is refused openly.
- *Input:* Sell A to `αλεξάνδρα.παπακωνσταντινοπούλου@example.com`, with ά and ύ as one character each. Look it up with those accents as characters of their own, as in the ticket's case 3. The part before the @ is then 65 bytes, and not 61.
- *Right answer:* It finds her sale. The ticket and NOTES.md say that both spellings find one account.
- *What it did:* `GET /purchases` and `GET /refunds` gave 400 "it must be an email address", and a second sale under that spelling got 400 too. Korean reaches this with just nine syllables, as in `대한민국음악제작소@example.com` in decomposed form (NFD).

### For the owner to decide
Each of these was seen. The first four follow from what NOTES.md says.
1. **A loyal customer can be shut out of upgrades for good.** Each completion has a line for every title, and those count toward the developer's 10,000 for that customer. Ann buys a bundle of 200 plugins, and upgrades each time that it gains one. For the 45th she's quoted 100, but the checkout gets 409 `too_many_lines`. Refunding an earlier one doesn't make room.
2. **A different sale under a used reference is told that it's "already recorded".** A store reports A for 10000 as O1, and then that order's second item, B for 7000, as O1. The reply is 409 `reference_taken`, just as for a true repeat, and B isn't recorded. It's the same if the customer differs.
3. **A title that lists at 0 gets none of a bundle's price.** If T has no price yet, and Ann buys (A, T) for 15000, `/undelivered` shows 0. Canceling T refunds nothing, and leaves A alone at 15000. If instead A lists at 0, as a title that's only sold in the bundle might, canceling T refunds all 15000. Ann keeps A, and the bundle stays on sale at 0.
4. **A late report is shared by today's prices.** Shop sells (A, T) for 15000, and reports it after T's price is cut to 1000. T's share, which a cancellation would refund, is 1364 and not 7500. A report can't say when the sale was made.
5. **The retry of a very large checkout looks like a refusal.** One that takes credit from 9,975 lines can have a receipt of over 1 MiB. Sent again under its `Idempotency-Key`, as README.md advises, it gets 409 `already_done`, which README.md doesn't mention. It was recorded once.
6. **A withdrawn bundle is said to be owned.** A customer who has bought nothing asks for a quote, and gets 409 `nothing_missing`, "the customer has all of that bundle".
7. **A curly apostrophe makes another customer.** `o’b@` gets 404 when the sale was to `o'b@`, and a sale to it adds a second account. So does a full-width letter in the domain.
8. **`GET /healthz` gives 200 while the database is down,** and other requests get 503.

### Tried, with nothing wrong
- One database taken through the builds of bbc778a, 8ca128c and today, and then dumped and restored, with 3,000 random steps along the way. Receipts were the same after each move, and rules 11 and 12 held at the end for all 64 customers. With 100,000 older completions, seeded by SQL, the migration took 4 seconds.
- Stopping and restarting Postgres under six clients who retried by key. Each of 1,012 purchases was recorded once, and the refunds came to what was paid.
- A cancellation racing a release, changes to its plugin and bundle, a new bundle and a checkout, 200 times. A sale racing a checkout for one reference, and two requests for a token at once.
- Up to 64 clients selling, completing and refunding for different customers, through a release and a cancellation, with no 5xx. A checkout of 9,975 lines, its refund and a cancellation of 50,000 sales also finished while 16 clients checked out.
- Canceling 40,000 to 100,000 sales with stale statistics, after smaller cancellations, or with every line held as credit, took 3 to 7 seconds. Each role's lists then took under 0.2 seconds.
- Odd `PATCH` bodies, methods and paths, punctuation in addresses, and README.md's example.
