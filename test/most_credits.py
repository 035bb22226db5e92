#!/usr/bin/env python3
"""Checks out with one line too many to take credit from, and then with just as many as it may."""
from server import add_plugin, add_reseller, call, ok, running, sale, timed

with running():
    ids = [add_plugin(f"{n}", 100) for n in range(500)]
    bundle = ok("POST", "/bundles", dict(name="All", price_cents=20_000, plugin_ids=ids))["id"]
    ann = ok("POST", "/accounts", dict(email="ann@example.com", role="customer"))
    quote, completions = f"/customers/{ann['id']}/quotes/{bundle}", f"/customers/{ann['id']}/completions"
    shop, rival = add_reseller("shop@example.com"), add_reseller("rival@example.com")

    def report(seller, reference, plugin_ids, paid_cents):
        status, receipt = call("POST", "/purchases", sale(ann["email"], reference, plugin_ids, paid_cents), token=seller)
        assert status == 201, receipt
        return receipt["id"]

    def expect_conflict(code, **order):
        for status, reply in call("GET", quote), call("POST", completions, dict(order, bundle_id=bundle, reference="all")):
            assert (status, reply.get("code")) == (409, code), (status, reply.get("code"))

    # Her oldest lines have no cents to give, so they aren't counted. The other 10,001 have one each.
    report(rival, "free", ids[:499], 0)
    for n in range(20):
        report(shop, f"{n}", ids[:499], 499)
    newest = report(rival, "newest", ids[:21], 21)
    expect_conflict("too_many_lines", paid_cents=9_999)

    # A reseller can't tell her from a customer who doesn't exist.
    assert call("GET", quote, token=shop) == call("GET", f"/customers/999/quotes/{bundle}", token=shop)

    # It comes after nothing_missing, and before bundle_changed and price_changed.
    last_title = report(rival, "last title", ids[499:], 1)
    expect_conflict("nothing_missing", paid_cents=9_998)
    ok("POST", f"/purchases/{last_title}/refund")
    expect_conflict("too_many_lines", paid_cents=1, plugin_ids=ids[:1])

    ok("PATCH", f"/bundles/{bundle}", dict(price_cents=10_000))
    offer = timed("GET", quote)
    assert offer["price_cents"] == 0
    assert [credit["cents"] for credit in offer["credits"]] == [0] * 499 + [1] * 10_000 + [0]
    receipt = timed("POST", completions, dict(bundle_id=bundle, reference="all", paid_cents=0, plugin_ids=ids))
    assert len(receipt["credits"]) == 10_000
    assert [line["value_left_cents"] for line in ok("GET", f"/purchases/{newest}")["lines"]] == [0] * 20 + [1]

    # Nor are lines whose cents have been spent.
    more = ids[:499] + [add_plugin("New", 100)]
    ok("PATCH", f"/bundles/{bundle}", dict(price_cents=20_000, plugin_ids=more))
    assert timed("GET", quote)["price_cents"] == 19_999
    timed("POST", completions, dict(bundle_id=bundle, reference="more", paid_cents=19_999))
