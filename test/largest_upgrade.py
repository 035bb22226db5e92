#!/usr/bin/env python3
"""Carries credit from as many lines as a checkout may, and refunds that while other sales arrive."""
from server import add_bundle, add_customer, add_plugins, add_reseller, conflict, ok, other_sales, running, sell, timed

with running():
    ids = add_plugins(500)
    ed = add_customer("ed@example.com")
    completions = f"/customers/{ed}/completions"
    shop, rival = add_reseller("shop@example.com"), add_reseller("rival@example.com")

    def credits(receipt):
        return [(credit["cents"], credit["carried_cents"], credit["passed_on_cents"]) for credit in receipt["credits"]]

    for n in range(20):
        sell("ed@example.com", f"{n}", ids[:498], 498, shop)
    sell("ed@example.com", "forty", ids[:40], 40, rival)
    most = add_bundle("Most", 10_000, ids[:499])
    first = timed("POST", completions, dict(bundle_id=most, reference="most", paid_cents=0))

    # The 10,000 lines that would be carried leave no room for one that's free.
    sell("ed@example.com", "again", ids[:1], 1, rival)
    bundle = add_bundle("All", 20_000, ids)
    quote, order = f"/customers/{ed}/quotes/{bundle}", dict(bundle_id=bundle, reference="all")
    assert conflict("GET", quote) == "too_many_lines"
    assert conflict("POST", completions, dict(order, paid_cents=9_999)) == "too_many_lines"

    ok("PATCH", f"/bundles/{bundle}", dict(price_cents=10_000))
    assert timed("GET", quote)["price_cents"] == 0
    with other_sales(ids[:1]):
        upgrade = timed("POST", completions, dict(order, paid_cents=0), key="all")
        assert credits(upgrade) == [(1, 1, 0)] * 10_000
        assert timed("POST", completions, dict(order, paid_cents=0), key="all") == upgrade
        assert credits(timed("GET", f"/purchases/{first['id']}")) == [(1, 0, 1)] * 10_000
        assert timed("POST", f"/purchases/{upgrade['id']}/refund")["refunded_cents"] == 0

    assert credits(timed("GET", f"/purchases/{first['id']}")) == [(1, 0, 0)] * 10_000
    assert sum(credit["carried_cents"] for credit in ok("GET", quote)["credits"]) == 10_000
