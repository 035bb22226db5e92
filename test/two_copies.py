#!/usr/bin/env python3
"""Races checkouts for the same credit, on two copies of the server that share a database."""
from concurrent.futures import ThreadPoolExecutor

from server import PORT, add_plugin, call, ok, running, sale

with running(PORT), running(PORT + 1), ThreadPoolExecutor(6) as pool:
    echo = add_plugin("Echo", 10_000)
    bundles = [
        ok("POST", "/bundles", dict(name=f"{n}", price_cents=15_000, plugin_ids=[echo, add_plugin(f"{n}", 10_000)]))["id"]
        for n in range(6)
    ]

    for turn in range(10):
        first = ok("POST", "/purchases", sale(f"{turn}@example.com", f"{turn}", [echo], 10_000))

        def check_out(bundle):
            order = dict(bundle_id=bundle, reference=f"{turn}.{bundle}", paid_cents=5_000)
            status, reply = call("POST", f"/customers/{first['customer_id']}/completions", order, PORT + bundle % 2)
            return "sold" if status == 201 else reply.get("code", status)

        outcomes = sorted(pool.map(check_out, bundles), key=str)
        assert outcomes == ["price_changed"] * 5 + ["sold"], outcomes
        assert ok("GET", f"/purchases/{first['id']}")["lines"][0]["credited_cents"] == 10_000
