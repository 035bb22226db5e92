#!/usr/bin/env python3
"""Sends a customer's first sale and their sign-up at once, and checks that the sale is never lost."""
import itertools

from server import TOKEN, add_bundle, add_plugin, add_reseller, ok, receive, running, sale, send

with running():
    a, t = add_plugin("A", 10_000), add_plugin("T", 10_000, "promised")
    duo = add_bundle("Duo", 15_000, [a, t])
    sellers = [TOKEN, add_reseller("shop@example.com")]

    for n, (seller, has_key, _) in enumerate(itertools.product(sellers, [False, True], range(400))):
        email = f"{n}@example.com"
        send(0, "POST", "/purchases", sale(email, f"{n}", [a], 10_000), seller, key=has_key and f"sale-{n}")
        send(1, "POST", "/accounts", dict(email=email, role="customer"), key=has_key and f"account-{n}")
        sold, (status, added) = receive(0), receive(1)
        assert sold[0] == 201, sold
        assert (status, added.get("code")) in [(201, None), (409, "email_taken")], added

        [account] = ok("GET", f"/accounts?email={email}")["items"]
        assert len(ok("GET", f"/purchases?customer_email={email}")["items"]) == 1
        assert ok("GET", f"/customers/{account['id']}/quotes/{duo}")["price_cents"] == 5_000
