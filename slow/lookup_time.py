#!/usr/bin/env python3
"""Checks that the time of a lookup's 404 doesn't show a reseller who is a customer elsewhere.

It needs the built server in PROGRAM, a free port in PORT and an empty database in DATABASE_URL.
"""
import pathlib
import sys

sys.path.insert(0, str(pathlib.Path(__file__).resolve().parent.parent / "test"))
from server import psql, running
from timing import expect_chance, open_shop, time_copies

with running():
    _, shop = open_shop()
    for statistics in "as they were", "fresh":
        for path in "/purchases", "/refunds":
            expect_chance(
                f"{path}, with statistics {statistics}", 500, 404,
                lambda email: time_copies(1, "GET", f"{path}?customer_email={email}", None, shop),
            )
        psql("analyze")
