#!/usr/bin/env python3
"""Races checkouts for the same credit, on two copies of the server that share a database."""
from concurrent.futures import ThreadPoolExecutor

from server import PORT, add_bundle, add_plugin, call, ok, running, sell

with running(PORT), running(PORT + 1), ThreadPoolExecutor(6) as pool:
    echo = add_plugin("Echo", 10_000)
    bundles = [add_bundle(f"{n}", 15_000, [echo, add_plugin(f"{n}", 10_000)]) for n in range(6)]

    for turn in range(10):
        first = sell(f"{turn}@example.com", f"{turn}", [echo], 10_000)

        def check_out(bundle):
            order = dict(bundle_id=bundle, reference=f"{turn}.{bundle}", paid_cents=5_000)
            status, reply = call("POST", f"/customers/{first['customer_id']}/completions", order, port=PORT + bundle % 2)
            return "sold" if status == 201 else reply.get("code", status)

        outcomes = sorted(pool.map(check_out, bundles), key=str)
        assert outcomes == ["price_changed"] * 5 + ["sold"], outcomes
        assert ok("GET", f"/purchases/{first['id']}")["lines"][0]["credited_cents"] == 10_000
