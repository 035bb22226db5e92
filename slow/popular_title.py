#!/usr/bin/env python3
"""Cancels a title that 100,000 customers are waiting for, while other sales keep coming.

It needs the built server in PROGRAM, a free port in PORT and an empty database in DATABASE_URL.
"""
import pathlib
import sys

sys.path.insert(0, str(pathlib.Path(__file__).resolve().parent.parent / "test"))
from server import add_plugin, all_items, other_sales, psql, running, timed

CUSTOMERS = 100_000

with running():
    echo, tape = add_plugin("Echo", 10_000), add_plugin("Tape", 5_000, "promised")

    # These are written directly, since sending each would take minutes.
    psql(f"""
        insert into account (role, email)
          select 'customer', 'early' || n || '@example.com' from generate_series(1, {CUSTOMERS}) n;
        insert into purchase (customer_id, seller_id, reference, paid_cents)
          select id, 1, email, 12000 from account where role = 'customer';
        insert into line (purchase_id, plugin_id, share_cents)
          select id, plugin, share from purchase, (values ({echo}, 8000), ({tape}, 4000)) title (plugin, share);
        analyze account, purchase, line""")
    assert timed("GET", "/undelivered")["total_cents"] == 4_000 * CUSTOMERS

    with other_sales([echo, tape], [echo], paid_cents=12_000) as receipts:
        timed("POST", f"/plugins/{tape}/cancel")

    late = sum(line["plugin_id"] == tape for receipt in receipts for line in receipt["lines"])
    assert [item["cents"] for item in all_items("/refunds?is_paid=false")] == [4_000] * (CUSTOMERS + late)
