#!/usr/bin/env python3
"""Cancels a title that has a million sales, which is more than a request can hold in memory.

It needs the built server in PROGRAM, a free port in PORT and an empty database in DATABASE_URL.
"""
import os
import pathlib
import subprocess
import sys

sys.path.insert(0, str(pathlib.Path(__file__).resolve().parent.parent / "test"))
from server import add_plugin, running, timed

SALES = 1_000_000

with running():
    tape = add_plugin("Tape", 5_000, "promised")

    # These are written directly, and without the rules' triggers, which would take minutes.
    subprocess.run(["psql", "-q", "-v", "ON_ERROR_STOP=1", os.environ["DATABASE_URL"], "-c", f"""
        alter table purchase disable trigger user; alter table line disable trigger user;
        insert into account (role, email)
          select 'customer', n || '@example.com' from generate_series(1, {SALES}) n;
        insert into purchase (customer_id, seller_id, reference, paid_cents)
          select id, 1, email, 4000 from account where role = 'customer';
        insert into line (purchase_id, plugin_id, share_cents) select id, {tape}, 4000 from purchase;
        alter table purchase enable trigger user; alter table line enable trigger user;
        analyze account, purchase, line"""], check=True)

    canceled = timed("POST", f"/plugins/{tape}/cancel")
    assert (canceled["refunded_lines"], canceled["refunded_cents"]) == (SALES, 4_000 * SALES)
