#!/usr/bin/env python3
"""Carries 10,000 lines through as many upgrades of a growing bundle as a customer can have.

It needs the built server in PROGRAM, a free port in PORT and an empty database in DATABASE_URL.
"""
import pathlib
import sys

sys.path.insert(0, str(pathlib.Path(__file__).resolve().parent.parent / "test"))
from server import add_bundle, add_customer, add_plugins, add_reseller, ok, other_sales, refund, running, sell, timed

# The completions have 51 to 149 titles, and so 9,900 of the 10,000 lines that their seller may have.
OWNED, UPGRADES = 50, 99

with running():
    ids = add_plugins(OWNED + UPGRADES)
    bundle = add_bundle("All", 10_000, [])
    ann = add_customer("ann@example.com")
    shop = add_reseller("shop@example.com")
    sales = [sell("ann@example.com", f"{n}", ids[:OWNED], OWNED, shop)["id"] for n in range(10_000 // OWNED)]

    chain = []
    for n in range(1, UPGRADES + 1):
        ok("PATCH", f"/bundles/{bundle}", dict(plugin_ids=ids[:OWNED + n]))
        send = timed if n % 10 == 2 or n == UPGRADES else ok
        assert send("GET", f"/customers/{ann}/quotes/{bundle}")["price_cents"] == 0
        chain.append(send("POST", f"/customers/{ann}/completions", dict(bundle_id=bundle, reference=f"{n}", paid_cents=0))["id"])

    def passed_on(completion):
        return sum(credit["passed_on_cents"] for credit in timed("GET", f"/purchases/{completion}")["credits"])

    assert passed_on(chain[0]) == 10_000
    for purchase in sales + chain[1:-1]:
        assert refund(purchase)["refunded_cents"] == 0
    assert passed_on(chain[1]) == 10_000

    # The cents go back past every refunded completion, to the first.
    with other_sales(ids[:1]):
        assert timed("POST", f"/purchases/{chain[-1]}/refund")["refunded_cents"] == 0
    assert passed_on(chain[0]) == 0
    assert timed("POST", f"/purchases/{chain[0]}/refund")["refunded_cents"] == 10_000
