#!/usr/bin/env python3
"""Carries credit from as many lines as a checkout may, and refunds that while other sales arrive."""
from server import add_plugin, add_reseller, call, ok, other_sales, running, sale, timed

with running():
    ids = [add_plugin(f"{n}", 100) for n in range(500)]
    ed = ok("POST", "/accounts", dict(email="ed@example.com", role="customer"))
    completions = f"/customers/{ed['id']}/completions"
    shop, rival = add_reseller("shop@example.com"), add_reseller("rival@example.com")

    def report(seller, reference, count):
        status, receipt = call("POST", "/purchases", sale(ed["email"], reference, ids[:count], count), token=seller)
        assert status == 201, receipt

    def credits(receipt):
        return [(credit["cents"], credit["carried_cents"], credit["passed_on_cents"]) for credit in receipt["credits"]]

    for n in range(20):
        report(shop, f"{n}", 498)
    report(rival, "forty", 40)
    most = ok("POST", "/bundles", dict(name="Most", price_cents=10_000, plugin_ids=ids[:499]))["id"]
    first = timed("POST", completions, dict(bundle_id=most, reference="most", paid_cents=0))

    # The 10,000 lines that would be carried leave no room for one that's free.
    report(rival, "again", 1)
    bundle = ok("POST", "/bundles", dict(name="All", price_cents=20_000, plugin_ids=ids))["id"]
    quote, order = f"/customers/{ed['id']}/quotes/{bundle}", dict(bundle_id=bundle, reference="all")
    for status, reply in call("GET", quote), call("POST", completions, dict(order, paid_cents=9_999)):
        assert (status, reply.get("code")) == (409, "too_many_lines"), (status, reply.get("code"))

    ok("PATCH", f"/bundles/{bundle}", dict(price_cents=10_000))
    assert timed("GET", quote)["price_cents"] == 0
    with other_sales(ids[0]):
        upgrade = timed("POST", completions, dict(order, paid_cents=0), key="all")
        assert credits(upgrade) == [(1, 1, 0)] * 10_000
        assert timed("POST", completions, dict(order, paid_cents=0), key="all") == upgrade
        assert credits(timed("GET", f"/purchases/{first['id']}")) == [(1, 0, 1)] * 10_000
        assert timed("POST", f"/purchases/{upgrade['id']}/refund")["refunded_cents"] == 0

    assert credits(timed("GET", f"/purchases/{first['id']}")) == [(1, 0, 0)] * 10_000
    assert sum(credit["carried_cents"] for credit in ok("GET", quote)["credits"]) == 10_000
