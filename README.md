# Complete Your Bundle

This is an HTTP service for a developer who sells audio plugins singly, through resellers, and in bundles that may include titles still to come. It works out what a customer should pay to complete a bundle, given what they've already bought. It also tracks promised plugins until they're released or canceled, and works out refunds. It keeps its data in Postgres, and moves no money itself: the developer's store and the resellers report their sales, and are told what to refund.

These words are used throughout:
- A *title* is a plugin, and a *seller* is a reseller or the developer.
- A purchase has a *line* for each of its titles. A line's *share* is its part of the money paid for that purchase.
- A *completion* is a purchase of a bundle that can take *credit* from the shares of earlier lines. A *checkout* is the request that makes one.
- The completion then *holds* those cents. They stay in the share of the line that first paid them.
- An *upgrade* is a bundle that has all of an earlier completion's uncanceled titles. Only an upgrade can use the credit that the completion holds, which is then *carried* to it.

## Trying it
You need Stet, Postgres 14 or later, and curl 7.82 or later. This builds the service, and serves it at http://127.0.0.1:8080 on a development database:

    ADMIN_TOKEN=[REDACTED] stet run

Once it says `ready`, go on in another terminal. The ids below are those of an empty database. Each reply is shown after a `#`, with … for what's left out, and amounts are in cents.

    api() { route=$1; shift; curl -s "127.0.0.1:8080$route" -H "Authorization: Bearer [REDACTED]" "$@"; echo; }

Add a released plugin, a promised one, and a $150 bundle of both:

    api /plugins --json '{"name": "Echo", "price_cents": 10000, "status": "released"}'
    # {"id":1,"name":"Echo","price_cents":10000,"status":"released"}
    api /plugins --json '{"name": "Tape", "price_cents": 10000, "status": "promised"}'
    # {"id":2,"name":"Tape","price_cents":10000,"status":"promised"}
    api /bundles --json '{"name": "Studio", "price_cents": 15000, "plugin_ids": [1, 2]}'
    # {"id":1,"name":"Studio","price_cents":15000,"plugin_ids":[1,2]}

Ann buys Echo for $100. That's credited toward the bundle, so she's quoted $50, and completes it:

    api /purchases --json '{"customer_email": "ann@example.com", "reference": "A1", "plugin_ids": [1], "paid_cents": 10000}'
    # {"id":1,"customer_id":2,…,"lines":[{"id":1,"plugin_id":1,"state":"fulfilled","share_cents":10000,…}],"credits":[]}
    api /customers/2/quotes/1
    # {"bundle_price_cents":15000,"credits":[{"line_id":1,…,"cents":10000,…}],"price_cents":5000,…,"missing_plugin_ids":[2],…}
    api /customers/2/completions --json '{"bundle_id": 1, "reference": "A2", "paid_cents": 5000}'
    # {"id":2,"customer_id":2,…,"paid_cents":5000,"credit_cents":10000,…}

That $50 is for Tape, which hasn't been delivered. If Tape is canceled, Ann is owed it back:

    api /undelivered
    # {"total_cents":5000,"titles":[{"plugin_id":2,"name":"Tape","lines":1,"paid_cents":5000}]}
    api /plugins/2/cancel -X POST
    # {"plugin":{"id":2,…,"status":"canceled"},"refunded_lines":1,"refunded_cents":5000}
    api '/refunds?is_paid=false&customer_email=ann%40example.com'
    # {"items":[{"id":1,"purchase_id":2,…,"plugin_id":2,"cents":5000,…,"paid_at":null}]}

## Before you sell
- **Price a title before you sell it.** One that lists at 0 gets no share beside priced ones, so canceling it would refund nothing.
- **A customer can have up to 10,000 lines from each seller, and a completion's lines count toward the developer's.** A completion has a line for every title in its bundle, so many upgrades of a large bundle can use them up. A checkout then gets 409 `too_many_lines`, even though it was quoted. Refunds don't make room.
- **Send each write with an `Idempotency-Key` header.** When many clients write at once, a few may get 503. Send such a write again under the same key, and it's done only once. The exception is a request for a token, which issues a new one each time.
- **409 `already_done` means that a retried write was recorded.** It's sent in place of a first reply that was over 1 MiB.
- **Use each `reference` once.** 409 `reference_taken` means that this very sale or checkout is already recorded. 409 `reference_mismatch` means that a different one has the reference, and this one wasn't recorded, so send it under another.

## Running it in production
`stet release` builds it in out/. It needs DATABASE_URL, and the developer's token in ADMIN_TOKEN. That has to be at least 16 bytes, and `openssl rand -hex 16` makes a good one. HOST and PORT say where it listens, and HOSTS lists the names that it answers to.

Several copies can share a database. Stop any that's from before upgrades were added, before you start a newer one: it would count carried credit twice, and won't start again afterward.

## Routes
Every route but `GET /healthz` takes a bearer token. Amounts are whole cents, in one currency.

| Route | Who | What it does |
|-|-|-|
| `POST /accounts` | Developer | Adds an account: `email`, and `role` (`customer` or `reseller`) |
| `GET /accounts?email=` | Developer | Lists accounts |
| `POST /accounts/:id/token` | Developer | Issues the account's token, and ends its last one |
| `GET /me` | Any | The caller's account |
| `POST /plugins` | Developer | Adds a plugin: `name`, `price_cents`, and `status` (`promised` or `released`) |
| `PATCH /plugins/:id` | Developer | Changes its name or price |
| `GET /plugins?status=`, `GET /plugins/:id` | Any | The catalog |
| `POST /bundles`, `PATCH /bundles/:id` | Developer | Adds or changes a bundle: `name`, `price_cents`, `plugin_ids` |
| `GET /bundles`, `GET /bundles/:id` | Any | The bundles |
| `POST /purchases` | Seller | Reports a sale that uses no credit, of one plugin or of a bundle's: `customer_email`, `reference`, `plugin_ids`, `paid_cents` |
| `GET /purchases?customer_id=&customer_email=&reference=` | Any | The caller's own purchases or sales. The developer sees all. A reseller can't filter by `customer_id`, and is never shown one |
| `GET /purchases/:id` | The same | One purchase, with each line's state, share and value left, and the credit that it took, carried and passed on |
| `GET /customers/:id/plugins` | That customer, developer | The plugins that they have, or are promised |
| `GET /customers/:id/quotes/:bundle_id` | That customer, developer | The price to complete a bundle, and the lines that count toward it, with what each would carry from earlier completions |
| `POST /customers/:id/completions` | Developer | Sells the bundle at that price: `bundle_id`, `reference`, `paid_cents`, and optionally `plugin_ids`, the titles in the quote's `shares` |
| `POST /purchases/:id/refund` | Its seller, developer | Refunds a whole purchase |
| `POST /plugins/:id/release` | Developer | Fulfills the title's promised lines |
| `POST /plugins/:id/cancel` | Developer | Refunds the title's share of every sale |
| `GET /undelivered` | Developer | What's been paid for each promised title, and the total |
| `GET /refunds?is_paid=&purchase_id=&customer_email=` | Any | The refunds of the purchases that the caller can see |
| `POST /refunds/:id/paid` | Its seller, developer | Records that the money has been sent back |

A list has up to 100 `items`, or `limit`, and a `next` to pass as `after`. A refusal has an `error`, and often a `code`, such as `price_changed`, `bundle_changed`, `bundle_empty`, `nothing_missing`, `too_many_lines`, `already_refunded` or `not_promised`. A query parameter that's unknown or empty gets 400, with its name in `field`. Refund, paid, release, cancel and token take no body, and any but `{}` gets 400.

An address has up to 64 bytes before the @, and 254 in all. It has to fit those limits either as it's sent or as it's kept, which is in lower case, with accents joined to their letters.

`customer_email` finds a customer by their whole address, whatever its capitals, and with its accents joined or apart. Percent-encode it, since a bare `+` is a space. An address that no customer has gets 404 `unknown_customer`, and a customer with nothing to list gets 200 and no items. A reseller also gets that 404 for anyone they haven't sold to, and a customer for anyone else.

NOTES.md has the finer rules and limits.

## How sure it is
The numbers are those of the rules in NOTES.md. `stet prove` checks the proofs, and `stet test --scripts` runs the tests, apart from the scripts in slow/.

### Proved
These are proved of the calculations, for any titles and lines that they're given:
- A completion price is the bundle's price less the available credit, and is never negative. The price and the credit add up to the bundle's price (2).
- A quote takes no more from a line than its free cents and those that the bundle can carry (1).
- The quote for a bundle that has all of a customer's plugins is its price less all that they've paid and not been refunded, or 0 (11). This assumes that all of their held credit is found, and that their refunds are what's due.
- A purchase's shares add up to what was paid, and no line refunds more than its share (5).
- Refunding a purchase removes just the plugins that no other purchase covers (3).
- A canceled title's refunds come to exactly its share (4).

These are proved of the code that handles requests:
- A checkout that names its titles hands over just those to be saved (8), and no quote or checkout takes credit from more than 10,000 lines (9).
- Every route needs the developer's role, apart from `GET /healthz` and the 13 that src/main.stet lists, which need a signed-in caller.
- A purchase or a refund that's prepared for a reseller doesn't show the customer's id.

### Checked by the database
Postgres refuses a commit in which a cent is held twice (1), shares or credits don't add up, or a refund isn't what's due. It also refuses new credit from a line that doesn't count, and changes to what was sold or paid. src/database.stet has each of these rules.

### Only tested
- **The way from request to reply is only tested.** That includes loading the right lines, accepting a good checkout at just its price, moving credit in upgrades and refunds (1, 12), and the undelivered report (6). Generated histories compare the server with a model that follows each cent.
- **Who sees what is only tested (7),** and so is which role a token gets. The tests try every route as an outsider, and compare a reseller's replies, and the time of their refusals, as the purchases made elsewhere differ.
- **The other rules are only tested too.** They cover refusals (10, 16), addresses (13), writes that race (15), retries, older databases and the largest inputs (9).

Two small differences in time are known, as measured on loopback:
- An accepted sale takes about 0.07 ms longer, of 2.7 ms, if it adds the customer's account. So do copies of it that wait for it and are then refused. That can be timed only once for an address, and records a sale.
- A 404 for the id of someone else's purchase or refund takes up to 0.01 ms longer, of 0.33 ms, than for an unused id. Like the gaps in ids, that shows how many there are.
