#!/usr/bin/env python3
"""Checks that a reseller's refund isn't slowed by what its customer has bought elsewhere."""
import time

from server import add_plugins, add_reseller, refund, running, sell

with running():
    ids = add_plugins(500)
    for n in range(20):
        sell("ann@example.com", f"{n}", ids, 50_000)
    shop = add_reseller("shop@example.com")

    def time_refund(email, turn):
        sold = sell(email, f"{email} {turn}", ids[:1], 100, shop)
        start = time.monotonic()
        assert refund(sold["id"], shop)["refunded_cents"] == 100
        return time.monotonic() - start

    # They take turns, and only the quickest of each counts, so that a busy machine affects both alike.
    turns = [(time_refund("ann@example.com", n), time_refund("bo@example.com", n)) for n in range(30)]
    ann, bo = map(min, zip(*turns))
    print(f"{ann * 1000:.1f} ms with 10,000 lines elsewhere, and {bo * 1000:.1f} ms with none")
    assert ann < 3 * bo
