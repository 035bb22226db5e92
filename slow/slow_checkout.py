#!/usr/bin/env python3
"""Refunds the largest checkout just after it has held up other sales for long, as on a slow database.

It needs the built server in PROGRAM, a free port in PORT and an empty database in DATABASE_URL.
"""
import os
import pathlib
import subprocess
import sys

sys.path.insert(0, str(pathlib.Path(__file__).resolve().parent.parent / "test"))
from server import add_plugin, add_reseller, call, ok, other_sales, running, sale, timed

with running():
    ids = [add_plugin(f"{n}", 100) for n in range(500)]
    bundle = ok("POST", "/bundles", dict(name="All", price_cents=10_000, plugin_ids=ids))["id"]
    ann = ok("POST", "/accounts", dict(email="ann@example.com", role="customer"))
    shop = add_reseller("shop@example.com")
    for n in range(25):
        assert call("POST", "/purchases", sale(ann["email"], f"{n}", ids[:400], 400), token=shop)[0] == 201

    subprocess.run(["psql", "-q", "-v", "ON_ERROR_STOP=1", os.environ["DATABASE_URL"], "-c", """
        create function dawdle() returns trigger language plpgsql as 'begin perform pg_sleep(8); return null; end';
        create trigger dawdle after insert on purchase
          for each row when (new.bundle_id is not null) execute function dawdle()"""], check=True)

    with other_sales(ids[0]):
        receipt = timed("POST", f"/customers/{ann['id']}/completions", dict(bundle_id=bundle, reference="all", paid_cents=0))
        assert len(receipt["credits"]) == 10_000
        assert timed("POST", f"/purchases/{receipt['id']}/refund")["removed_plugin_ids"] == ids[400:]
