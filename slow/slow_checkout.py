#!/usr/bin/env python3
"""Refunds the largest checkout just after it has held up other sales for long, as on a slow database.

It needs the built server in PROGRAM, a free port in PORT and an empty database in DATABASE_URL.
"""
import pathlib
import sys

sys.path.insert(0, str(pathlib.Path(__file__).resolve().parent.parent / "test"))
from server import add_bundle, add_customer, add_plugins, add_reseller, other_sales, psql, running, sell, timed

with running():
    ids = add_plugins(500)
    bundle = add_bundle("All", 10_000, ids)
    ann = add_customer("ann@example.com")
    shop = add_reseller("shop@example.com")
    for n in range(25):
        sell("ann@example.com", f"{n}", ids[:400], 400, shop)

    psql("""
        create function dawdle() returns trigger language plpgsql as 'begin perform pg_sleep(8); return null; end';
        create trigger dawdle after insert on purchase
          for each row when (new.bundle_id is not null) execute function dawdle()""")

    with other_sales(ids[:1]):
        receipt = timed("POST", f"/customers/{ann}/completions", dict(bundle_id=bundle, reference="all", paid_cents=0))
        assert len(receipt["credits"]) == 10_000
        assert timed("POST", f"/purchases/{receipt['id']}/refund")["removed_plugin_ids"] == ids[400:]
