# Complete Your Bundle

A plugin seller's HTTP service, on Postgres. It credits earlier purchases toward bundles, carries that credit into larger ones, tracks promised plugins until they're released or canceled, and works out refunds. It moves no money itself: the developer's store and the resellers report their sales, and are told what to refund. NOTES.md has the rules in detail.

## Running it
Postgres 14 or later has to be installed.

    export ADMIN_TOKEN=$(openssl rand -hex 16)
    stet run        # builds it, and serves http://127.0.0.1:8080 on a development database
    stet release    # builds it for production, in out/

A release needs ADMIN_TOKEN, which is the developer's, and DATABASE_URL. HOST and PORT say where it listens, and HOSTS lists the names that it answers to. Several copies can share a database. Stop any that's from before upgrades were added, before you start a newer one: it would count carried credit twice, and won't start again afterward.

On an empty database, with the same ADMIN_TOKEN:

    api() { path=$1; shift; curl -s "127.0.0.1:8080$path" -H "Authorization: Bearer $ADMIN_TOKEN" "$@"; echo; }

    api /plugins --json '{"name": "Echo", "price_cents": 10000, "status": "released"}'
    api /plugins --json '{"name": "Tape", "price_cents": 10000, "status": "promised"}'
    api /bundles --json '{"name": "Studio", "price_cents": 15000, "plugin_ids": [1, 2]}'
    api /purchases --json '{"customer_email": "ann@example.com", "reference": "A1", "plugin_ids": [1], "paid_cents": 10000}'

    api /customers/2/quotes/1           # Echo's $100 is credited, so the price is $50
    api /customers/2/completions --json '{"bundle_id": 1, "reference": "A2", "paid_cents": 5000}'
    api /undelivered                    # $50 is held for Tape
    api /plugins/2/cancel -X POST       # which refunds that $50
    api '/refunds?is_paid=false'
    api '/purchases?customer_email=ann%40example.com'

## Routes
Every route but `GET /healthz` takes a bearer token. Amounts are whole cents, in one currency. A *seller* is a reseller or the developer.

| Route | Who | What it does |
|-|-|-|
| `POST /accounts` | Developer | Adds an account: `email`, and `role` (`customer` or `reseller`) |
| `GET /accounts?email=` | Developer | Lists accounts |
| `POST /accounts/:id/token` | Developer | Issues the account's token, and ends its last one |
| `GET /me` | Any | The caller's account |
| `POST /plugins` | Developer | Adds a plugin: `name`, `price_cents`, and `status` (`promised` or `released`) |
| `PATCH /plugins/:id` | Developer | Changes its name or price |
| `GET /plugins?status=`, `GET /plugins/:id` | Any | The catalog |
| `POST /bundles`, `PATCH /bundles/:id` | Developer | Adds or changes a bundle: `name`, `price_cents`, `plugin_ids` |
| `GET /bundles`, `GET /bundles/:id` | Any | The bundles |
| `POST /purchases` | Seller | Reports a sale that uses no credit, of one plugin or of a bundle's: `customer_email`, `reference`, `plugin_ids`, `paid_cents` |
| `GET /purchases?customer_id=&customer_email=&reference=` | Any | The caller's own purchases or sales. The developer sees all. A reseller can't filter by `customer_id`, and is never shown one |
| `GET /purchases/:id` | The same | One purchase, with each line's state, share and value left, and the credit that it took, carried and passed on |
| `GET /customers/:id/plugins` | That customer, developer | The plugins that they have, or are promised |
| `GET /customers/:id/quotes/:bundle_id` | That customer, developer | The price to complete a bundle, and the lines that count toward it, with what each would carry from earlier completions |
| `POST /customers/:id/completions` | Developer | Sells the bundle at that price: `bundle_id`, `reference`, `paid_cents`, and optionally `plugin_ids`, the titles in the quote's `shares` |
| `POST /purchases/:id/refund` | Its seller, developer | Refunds a whole purchase |
| `POST /plugins/:id/release` | Developer | Fulfills the title's promised lines |
| `POST /plugins/:id/cancel` | Developer | Refunds the title's share of every sale |
| `GET /undelivered` | Developer | What's been paid for each promised title, and the total |
| `GET /refunds?is_paid=&purchase_id=&customer_email=` | Any | The refunds of the purchases that the caller can see |
| `POST /refunds/:id/paid` | Its seller, developer | Records that the money has been sent back |

A list has up to 100 `items`, or `limit`, and a `next` to pass as `after`. A refusal has an `error`, and often a `code`, such as `price_changed`, `bundle_changed`, `bundle_empty`, `nothing_missing`, `too_many_lines`, `already_refunded` or `not_promised`. A query parameter that's unknown or empty gets 400, with its name in `field`. Refund, paid, release, cancel and token take no body, and any but `{}` gets 400.

A seller uses each `reference` once. 409 `reference_taken` means that this very sale or checkout is already recorded. 409 `reference_mismatch` means that a different one has the reference, and **this one wasn't recorded,** so send it under another.

An address has up to 64 bytes before the @, and 254 in all. It has to fit those limits either as it's sent or as it's kept, which is in lower case, with accents joined to their letters.

`customer_email` finds a customer by their whole address, whatever its capitals, and with its accents joined or apart. Percent-encode it, since a bare `+` is a space. An address that no customer has gets 404 `unknown_customer`, and a customer with nothing to list gets 200 and no items. A reseller also gets that 404 for anyone they haven't sold to, and a customer for anyone else.

**A store should send each write with an `Idempotency-Key` header.** When many clients write at once, a few may get 503. Send such a write again under the same key, and it's done only once. The exception is a request for a token, which issues a new one each time.

## How sure it is
The numbers are those of the rules in NOTES.md.

### Proved
A purchase has a *line* for each of its titles, and a line's *share* is its part of the money paid for that purchase. Credit stays in the share of the line that first paid it, and the completion that took it *holds* it.

**Amounts.** These are proved of the calculations, for any titles and lines that they're given. Loading the right lines, oldest first, and saving and sending the answers, is only tested, apart from what the database checks below.
- A quote uses each line for one of the bundle's uncanceled titles once, in order, until the price is met. From each it takes the cents held by completions that it upgrades, and then the uncredited ones, unless that purchase was refunded. It takes no others (1). That's proved of one quote. That two checkouts can't hold the same cent is checked by the database.
- An upgrade takes no more from an earlier completion than it holds (1).
- A completion price is the bundle's price less all the credit that's available, and never below zero. The price and the credit taken add up to the bundle's price (2).
- If a bundle has every plugin that a customer has, they're quoted its price less all that they've paid and not been refunded, or 0 (11). This assumes that all of their held credit is found to count toward it.
- A quote lists just the titles that the customer lacks, and what those cost singly. Someone who lacks none has no quote. Nobody is told that they have all of a bundle unless they have at least one title in it.
- A customer has a plugin just when an unrefunded purchase covers it and it isn't canceled. Refunding a purchase removes just the plugins that no other purchase covers (3).
- The shares of a sale or a completion add up to exactly what was paid (5).
- A sale is shared by list price, or evenly if its titles are all free. A completion is shared by what's left to pay for each title, and no title gets more than that, provided that the bundle lists it once. Each share is right to within a cent. Which get the odd cents is only tested.
- A canceled title takes its part off a bundle's price, to within a cent, and the price never rises.
- A canceled title's refunds come to exactly its share (4). A refunded purchase returns its other shares, less what completions hold. No line returns more than its share (5).
- Canceling a title refunds all of its shares, less their earlier refunds (6). That `GET /undelivered` shows this sum is only tested.
- Each credit and refund names the right line, purchase and plugin. A quote's credit also has the value that its line had left, and how much is carried.

The rest of an upgrade is only tested: finding which completions a bundle upgrades and what they hold, which of them gives first, where a refund sends the cents back to, and `passed_on_cents`.

**Checkouts.** These are proved of what a request hands over to be saved. That a good checkout is accepted, only at the quoted price, and can be refunded, is only tested.
- A checkout that names its titles buys exactly those, or nothing (8).
- No quote or checkout takes credit from more than 10,000 lines (9). No checkout or refund uses the query that loads a customer's whole history.

**Who sees what (7).** That a customer sees only their own purchases, and a reseller only their own sales, is only tested. So is that a token gets the right role, and that a customer can't report a sale, refund one or mark a refund as paid. Two parts are proved:
- Only the developer can call a route, including any that's added later, unless it's `GET /healthz` or one of the 13 that src/main.stet lists. Those 13 need a signed-in caller.
- A purchase or a refund that's prepared for a reseller doesn't show the customer's id. That each route prepares it for the real caller is only tested.

### Checked at run time
The database refuses any commit that would break one of these:
- No line is credited beyond its share, each line's refunds are exactly what's due, and shares and credits add up to their purchase.
- Each cent of an unrefunded completion's credit is held by it or by a later one, and a refunded completion holds none (1).
- A new credit comes from the same customer's earlier line, for an uncanceled title that the completion covers. Either that line's purchase is unrefunded, or the cents are carried from an earlier completion whose uncanceled titles the new one all has (1). Credits from before this rule was added weren't rechecked.
- No line, credit or refund is deleted, and no line is edited. A credit keeps its purchase, line, amount and source. A purchase keeps its parties, reference, bundle and amounts, and is refunded once. A refund keeps its amount, and is marked as paid once.

The proofs take it that a line's credits and refunds fit in its share, and that no more of it can be carried than is credited. That's checked as each line is loaded. The proof of rule 11 also relies on the database's check that each line's refunds are exactly what's due.

### Only tested
- **Amounts, from request to reply.** Generated histories of sales by three sellers, completions, refunds, payouts, releases, cancellations and changes to prices and bundles are compared with a model that follows each cent from holder to holder, and takes only ids from the server. Some are chains of upgrades, refunded in any order. After each step it checks every receipt, each caller's lists, whole and by each customer's address, the bundles and the undelivered report. It checks rule 11 at each quote that it applies to, and ends by refunding everything (12). At each completion it also checks that the few lines that a checkout loads give the same answer as all of them, at small limits. Another test searches for a request that gets a 500.
- **Used references (16).** At the end of each of those histories, every sale and checkout is sent again, as it was and with one thing changed. Only the same one may get `reference_taken`, and no row may change.
- **Older data.** A test upgrades and refunds a completion that was recorded before credit could be carried. Others find a reseller's older sales by address, and repeat a sale to an account that's in an older spelling.
- **Which sales are one customer's.** Each letter of most alphabets is tried in an address, in capitals and with its accent apart, and in the longest address and one that's a byte longer.
- **Finding by address (13, 14).** Sales and their refunds are found by odd addresses and the longest one, and a first sale is looked up as it arrives. Other tests check that no row changes, that other refusals come before the 404, and that someone else's customer gets the same reply as an unknown address (7).
- **What's refused (10).** Two tests find every route by themselves, send it bodies and query parameters that it doesn't take, and check that no row changes. Another does that for each wrong list of a small bundle's titles.
- **Large checkouts and cancellations (4, 9).** Scripts check out with 10,001 lines of credit and with 10,000, and refund that for a customer with 99,800 while other sales arrive. Another carries 10,000 lines into an upgrade, and refunds that while other sales arrive. slow/slow_checkout.py refunds a checkout that was slow, and slow/long_chain.py carries 10,000 lines through 99 upgrades. A test cancels a title with one more line than a batch holds.
- **Who can reach what.** A test finds every route by itself, and tries it as another customer, another reseller and with a forged token.
- **What a reseller or another customer can work out.** Three scenes compare their replies from every route, byte for byte, as the purchases made elsewhere differ. They leave out what NOTES.md allows: how much of a reseller's own sale was credited, and the gaps in ids. A script checks that a reseller's refund isn't slowed by what was bought elsewhere.
- **What the time of a refusal shows (7).** A sale under a used reference, and a lookup's 404, never look for the address among the accounts. test/refusal_work.py checks that Postgres reads and writes just as many rows whatever was bought elsewhere, for those and for a reseller's other refusals about a customer, even in a race. test/reference_time.py and slow/lookup_time.py time the first two, and pick out customers no better than chance. These differences are left, as measured on loopback:
  - An *accepted* sale takes about 0.07 ms longer, of 2.7 ms, if it adds the customer's account. So do copies of it that wait for it and are then refused. That can be timed only once for an address, and records a sale.
  - A 404 for the id of someone else's purchase or refund takes up to 0.01 ms longer, of 0.33 ms, than for an id that isn't in use. Like the gaps in ids, that shows how many there are.
- **Races, crashes and retries (15).** Each pair of writes that can take an address, a reference or a name is sent at once, and has to get the replies of one order or the other. The scripts in test/ also run the built server at its limits and as two copies, and slow/popular_title.py cancels a title with 100,000 sales, which takes about 8 seconds. slow/million_sales.py uses the routes that read sales with a million of them.
