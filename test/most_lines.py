#!/usr/bin/env python3
"""Checks that a completion's lines count toward the developer's 10,000 for its customer."""
from server import add_plugin, call, ok, running, sale

with running():
    ids = [add_plugin(f"{n}", 100) for n in range(500)]
    ann = ok("POST", "/accounts", dict(email="ann@example.com", role="customer"))
    completions = f"/customers/{ann['id']}/completions"

    # These 9,980 lines leave room for 20.
    for n in range(20):
        ok("POST", "/purchases", sale(ann["email"], f"{n}", ids[:499], 0))

    bundle = ok("POST", "/bundles", dict(name="Last", price_cents=1_000, plugin_ids=ids[-21:]))["id"]
    assert ok("GET", f"/customers/{ann['id']}/quotes/{bundle}")["price_cents"] == 1_000
    for paid_cents, code in (999, "price_changed"), (1_000, "too_many_lines"):
        status, reply = call("POST", completions, dict(bundle_id=bundle, reference="last", paid_cents=paid_cents))
        assert (status, reply.get("code")) == (409, code), reply

    ok("PATCH", f"/bundles/{bundle}", dict(plugin_ids=ids[-20:]))
    assert call("POST", completions, dict(bundle_id=bundle, reference="last", paid_cents=1_000))[0] == 201
