#!/usr/bin/env python3
"""Refunds the largest checkout at once, for a customer with 99,800 lines, while other sales arrive."""
import time

from server import add_bundle, add_customer, add_plugins, add_reseller, conflict, ok, other_sales, refund, running, sell, timed

with running():
    ids = add_plugins(500)
    bundle = add_bundle("All", 100_000, ids)
    ann = add_customer("ann@example.com")
    completions = f"/customers/{ann}/completions"
    shops = [add_reseller(f"shop{n}@example.com") for n in range(10)]
    earlier = [(sell("ann@example.com", f"{n}", ids[:499], 499, shop)["id"], shop) for shop in shops for n in range(20)]

    with other_sales(ids[:1]):
        start = time.monotonic()
        assert conflict("POST", completions, dict(bundle_id=bundle, reference="all", paid_cents=200)) == "too_many_lines"
        assert time.monotonic() - start < 5

        ok("PATCH", f"/bundles/{bundle}", dict(price_cents=10_000))
        first = timed("POST", completions, dict(bundle_id=bundle, reference="first", paid_cents=0))
        unwound = timed("POST", f"/purchases/{first['id']}/refund")
        assert (unwound["refunded_cents"], unwound["removed_plugin_ids"]) == (0, ids[499:])

        # This refund has the most to write, since every cent that it frees was held back.
        second = timed("POST", completions, dict(bundle_id=bundle, reference="second", paid_cents=0))
        for purchase, shop in earlier[:21]:
            refund(purchase, shop)
        unwound = timed("POST", f"/purchases/{second['id']}/refund")
        assert [item["cents"] for item in unwound["refunds"]] == [1] * 10_000
