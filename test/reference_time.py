#!/usr/bin/env python3
"""Checks that a sale under a used reference takes no longer for a stranger than for a customer."""
from server import running, sale
from timing import expect_chance, open_shop, time_copies

with running():
    plugin, shop = open_shop()
    for copies in 1, 8:
        expect_chance(
            f"{copies} at once", 30, 409,
            lambda email: time_copies(copies, "POST", "/purchases", sale(email, "S0", [plugin], 10_000), shop),
        )
