#!/usr/bin/env python3
"""Checks that a completion's lines count toward the developer's 10,000 for its customer."""
from server import add_bundle, add_customer, add_plugins, call, conflict, ok, running, sell

with running():
    ids = add_plugins(500)
    ann = add_customer("ann@example.com")
    completions = f"/customers/{ann}/completions"

    # These 9,980 lines leave room for 20.
    for n in range(20):
        sell("ann@example.com", f"{n}", ids[:499], 0)

    bundle = add_bundle("Last", 1_000, ids[-21:])
    assert ok("GET", f"/customers/{ann}/quotes/{bundle}")["price_cents"] == 1_000
    for paid_cents, code in (999, "price_changed"), (1_000, "too_many_lines"):
        assert conflict("POST", completions, dict(bundle_id=bundle, reference="last", paid_cents=paid_cents)) == code

    ok("PATCH", f"/bundles/{bundle}", dict(plugin_ids=ids[-20:]))
    assert call("POST", completions, dict(bundle_id=bundle, reference="last", paid_cents=1_000))[0] == 201
