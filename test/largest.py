#!/usr/bin/env python3
"""Takes the largest bundle, prices and customer that the limits allow through each route."""
from server import add_plugins, add_reseller, all_items, call, conflict, ok, refund, running, sale, sell, timed

MOST_CENTS = 100_000_000

with running():
    ids = add_plugins(500, MOST_CENTS, "promised", name_length=200)
    bundle = timed("POST", "/bundles", dict(name="All", price_cents=MOST_CENTS, plugin_ids=ids))["id"]
    assert call("POST", "/bundles", dict(name="More", price_cents=1, plugin_ids=ids + [0]))[0] == 400

    # 19 purchases of all but the last title, which leave room for the bundle's 500 lines.
    earlier = [sell("ann@example.com", f"{n}", ids[:-1], 5_000_000) for n in range(19)]
    customer = f"/customers/{earlier[0]['customer_id']}"

    quote = timed("GET", f"{customer}/quotes/{bundle}")
    assert quote["price_cents"] == 5_000_000 and len(quote["credits"]) == 19 * 499
    completion = timed("POST", f"{customer}/completions", dict(bundle_id=bundle, reference="all", paid_cents=5_000_000))
    assert len(timed("GET", f"{customer}/plugins")["plugins"]) == 500
    assert len(timed("GET", f"/purchases/{completion['id']}")["credits"]) == 19 * 499
    assert timed("GET", "/undelivered")["total_cents"] == MOST_CENTS

    # That's 9,981 lines of the 10,000.
    assert conflict("POST", "/purchases", sale("ann@example.com", "over", ids[:20], 0)) == "too_many_lines"
    sell("ann@example.com", "full", ids[:19], 0)

    # A used reference is refused first, and one title in 500 tells a repeat from a mismatch.
    for cut, code in (0, "reference_taken"), (1, "reference_mismatch"):
        assert conflict("POST", "/purchases", sale("ann@example.com", "0", ids[cut:-1], 5_000_000)) == code
        order = dict(bundle_id=bundle, reference="all", plugin_ids=ids[cut:], paid_cents=5_000_000)
        assert conflict("POST", f"{customer}/completions", order) == code

    # An address's accents are joined before it's known to be short, and these also need sorting.
    accented = "a" + "\u0301" * 5_000 + "\u0323" * 5_000 + "@example.com"
    assert call("POST", "/purchases", sale(accented, "long", ids[:1], 0))[1]["field"] == "customer_email"

    timed("POST", f"/plugins/{ids[0]}/release")
    refunded = timed("POST", f"/plugins/{ids[1]}/cancel")["refunded_cents"]
    for purchase in earlier:
        assert refund(purchase["id"])["refunded_cents"] == 0
    refunded += timed("POST", f"/purchases/{completion['id']}/refund")["refunded_cents"]
    assert refunded == MOST_CENTS
    assert timed("GET", "/undelivered")["total_cents"] == 0

    # A reseller has room for just as many as if she had no other lines.
    shop = add_reseller("shop@example.com")
    for n in range(20):
        sell("ann@example.com", f"{n}", ids, 0, shop)
    assert conflict("POST", "/purchases", sale("ann@example.com", "over", ids[:1], 0), token=shop) == "too_many_lines"
    assert len(timed("GET", f"{customer}/plugins")["plugins"]) == 499

    # Her address finds every one of her refunds, a page at a time, and none of them for the reseller.
    query = "?customer_email=ann%40example.com"
    assert len(timed("GET", f"/purchases{query}")["items"]) == 41
    assert sum(item["cents"] for item in all_items(f"/refunds{query}")) == MOST_CENTS
    assert len(ok("GET", f"/purchases{query}", token=shop)["items"]) == 20
    assert ok("GET", f"/refunds{query}", token=shop)["items"] == []
