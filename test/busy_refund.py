#!/usr/bin/env python3
"""Refunds the largest checkout at once, for a customer with 99,800 lines, while other sales arrive."""
import time

from server import add_plugin, add_reseller, call, ok, other_sales, running, sale, timed

with running():
    ids = [add_plugin(f"{n}", 100) for n in range(500)]
    bundle = ok("POST", "/bundles", dict(name="All", price_cents=100_000, plugin_ids=ids))["id"]
    ann = ok("POST", "/accounts", dict(email="ann@example.com", role="customer"))
    completions = f"/customers/{ann['id']}/completions"
    shops = [add_reseller(f"shop{n}@example.com") for n in range(10)]
    earlier = [
        (call("POST", "/purchases", sale(ann["email"], f"{n}", ids[:499], 499), token=shop)[1]["id"], shop)
        for shop in shops for n in range(20)
    ]

    with other_sales(ids[0]):
        start = time.monotonic()
        assert call("POST", completions, dict(bundle_id=bundle, reference="all", paid_cents=200))[1]["code"] == "too_many_lines"
        assert time.monotonic() - start < 5

        ok("PATCH", f"/bundles/{bundle}", dict(price_cents=10_000))
        first = timed("POST", completions, dict(bundle_id=bundle, reference="first", paid_cents=0))
        unwound = timed("POST", f"/purchases/{first['id']}/refund")
        assert (unwound["refunded_cents"], unwound["removed_plugin_ids"]) == (0, ids[499:])

        # This refund has the most to write, since every cent that it frees was held back.
        second = timed("POST", completions, dict(bundle_id=bundle, reference="second", paid_cents=0))
        for purchase, shop in earlier[:21]:
            assert call("POST", f"/purchases/{purchase}/refund", token=shop)[0] == 200
        unwound = timed("POST", f"/purchases/{second['id']}/refund")
        assert [refund["cents"] for refund in unwound["refunds"]] == [1] * 10_000
