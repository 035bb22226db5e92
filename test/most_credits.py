#!/usr/bin/env python3
"""Checks out with one line too many to take credit from, and then with just as many as it may."""
from server import add_bundle, add_customer, add_plugin, add_plugins, add_reseller, call, conflict, ok, refund, running, sell, timed

with running():
    ids = add_plugins(500)
    bundle = add_bundle("All", 20_000, ids)
    ann = add_customer("ann@example.com")
    quote, completions = f"/customers/{ann}/quotes/{bundle}", f"/customers/{ann}/completions"
    shop, rival = add_reseller("shop@example.com"), add_reseller("rival@example.com")

    def expect_conflict(code, **order):
        assert conflict("GET", quote) == code
        assert conflict("POST", completions, dict(order, bundle_id=bundle, reference="all")) == code

    # Her oldest lines have no cents to give, so they aren't counted. The other 10,001 have one each.
    sell("ann@example.com", "free", ids[:499], 0, rival)
    for n in range(20):
        sell("ann@example.com", f"{n}", ids[:499], 499, shop)
    newest = sell("ann@example.com", "newest", ids[:21], 21, rival)["id"]
    expect_conflict("too_many_lines", paid_cents=9_999)

    # A reseller can't tell her from a customer who doesn't exist.
    assert call("GET", quote, token=shop) == call("GET", f"/customers/999/quotes/{bundle}", token=shop)

    # It comes after nothing_missing, and before bundle_changed and price_changed.
    last_title = sell("ann@example.com", "last title", ids[499:], 1, rival)["id"]
    expect_conflict("nothing_missing", paid_cents=9_998)
    refund(last_title)
    expect_conflict("too_many_lines", paid_cents=1, plugin_ids=ids[:1])

    ok("PATCH", f"/bundles/{bundle}", dict(price_cents=10_000))
    offer = timed("GET", quote)
    assert offer["price_cents"] == 0
    assert [credit["cents"] for credit in offer["credits"]] == [0] * 499 + [1] * 10_000 + [0]
    receipt = timed("POST", completions, dict(bundle_id=bundle, reference="all", paid_cents=0, plugin_ids=ids))
    assert len(receipt["credits"]) == 10_000
    assert [line["value_left_cents"] for line in ok("GET", f"/purchases/{newest}")["lines"]] == [0] * 20 + [1]

    # Nor are lines whose cents have been spent.
    more = ids[:499] + [add_plugin("New", 100)]
    ok("PATCH", f"/bundles/{bundle}", dict(price_cents=20_000, plugin_ids=more))
    assert timed("GET", quote)["price_cents"] == 19_999
    timed("POST", completions, dict(bundle_id=bundle, reference="more", paid_cents=19_999))
