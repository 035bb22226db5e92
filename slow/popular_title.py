#!/usr/bin/env python3
"""Cancels a title that 100,000 customers are waiting for, while other sales keep coming.

It needs the built server in PROGRAM, a free port in PORT and an empty database in DATABASE_URL.
"""
import os
import pathlib
import subprocess
import sys
import threading
from concurrent.futures import ThreadPoolExecutor

sys.path.insert(0, str(pathlib.Path(__file__).resolve().parent.parent / "test"))
from server import add_plugin, call, ok, running, sale, timed

CUSTOMERS = 100_000

with running(), ThreadPoolExecutor(2) as pool:
    echo, tape = add_plugin("Echo", 10_000), add_plugin("Tape", 5_000, "promised")

    def sell(n, plugin_ids):
        return call("POST", "/purchases", sale(f"{n}@example.com", f"{n}", plugin_ids, 12_000))[0]

    # These are written directly, since sending each would take minutes.
    subprocess.run(["psql", "-q", "-v", "ON_ERROR_STOP=1", os.environ["DATABASE_URL"], "-c", f"""
        insert into account (role, email)
          select 'customer', 'early' || n || '@example.com' from generate_series(1, {CUSTOMERS}) n;
        insert into purchase (customer_id, seller_id, reference, paid_cents)
          select id, 1, email, 12000 from account where role = 'customer';
        insert into line (purchase_id, plugin_id, share_cents)
          select id, plugin, share from purchase, (values ({echo}, 8000), ({tape}, 4000)) title (plugin, share);
        analyze account, purchase, line"""], check=True)
    assert timed("GET", "/undelivered")["total_cents"] == 4_000 * CUSTOMERS

    is_canceled = threading.Event()

    def keep_selling(name, plugin_ids):
        late = []
        while not is_canceled.wait(0.05):
            late.append(sell(f"{name}{len(late)}", plugin_ids))
        return late

    with_tape = pool.submit(keep_selling, "with", [echo, tape])
    without = pool.submit(keep_selling, "without", [echo])
    try:
        timed("POST", f"/plugins/{tape}/cancel")
    finally:
        is_canceled.set()
    late = with_tape.result()
    assert set(late + without.result()) == {201}

    refunds, page = [], timed("GET", "/refunds?is_paid=false")
    while True:
        refunds += [refund["cents"] for refund in page["items"]]
        if "next" not in page:
            break
        page = ok("GET", f"/refunds?is_paid=false&after={page['next']}")
    assert refunds == [4_000] * (CUSTOMERS + len(late))
