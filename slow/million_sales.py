#!/usr/bin/env python3
"""Uses each route that reads sales, with a million of them, which is more than a request can hold.

It needs the built server in PROGRAM, a free port in PORT and an empty database in DATABASE_URL.
"""
import pathlib
import sys

sys.path.insert(0, str(pathlib.Path(__file__).resolve().parent.parent / "test"))
from server import add_bundle, add_plugin, call, psql, running, sale, timed

SALES = 1_000_000

with running():
    tape, room = add_plugin("Tape", 5_000, "promised"), add_plugin("Room", 5_000, "promised")
    echo = add_plugin("Echo", 5_000)
    bundle = add_bundle("All", 12_000, [tape, room, echo])

    # These are written directly, and without the rules' triggers, which would take minutes.
    psql(f"""
        alter table purchase disable trigger user; alter table line disable trigger user;
        insert into account (role, email)
          select 'customer', n || '@example.com' from generate_series(1, {SALES}) n;
        insert into purchase (customer_id, seller_id, reference, paid_cents)
          select id, 1, email, 8000 from account where role = 'customer';
        insert into line (purchase_id, plugin_id, share_cents)
          select id, plugin, 4000 from purchase, (values ({tape}), ({room})) title (plugin);
        alter table purchase enable trigger user; alter table line enable trigger user;
        analyze account, purchase, line""")

    late = timed("POST", "/purchases", sale("ann@example.com", "late", [tape], 4_000))
    customer = f"/customers/{late['customer_id']}"
    assert timed("GET", f"{customer}/quotes/{bundle}")["price_cents"] == 8_000
    completion = timed("POST", f"{customer}/completions", dict(bundle_id=bundle, reference="all", paid_cents=8_000))
    assert len(timed("GET", f"{customer}/plugins")["plugins"]) == 3
    assert timed("POST", f"/purchases/{late['id']}/refund")["refunded_cents"] == 0
    assert timed("POST", f"/purchases/{completion['id']}/refund")["refunded_cents"] == 12_000

    assert timed("GET", "/undelivered")["total_cents"] == 8_000 * SALES
    timed("PATCH", f"/plugins/{tape}", dict(price_cents=6_000))
    assert timed("POST", f"/plugins/{room}/release")["fulfilled_lines"] == SALES
    canceled = timed("POST", f"/plugins/{tape}/cancel")
    assert (canceled["refunded_lines"], canceled["refunded_cents"]) == (SALES, 4_000 * SALES)
    assert timed("GET", "/undelivered")["total_cents"] == 0
    for path in ["/accounts", "/purchases", "/refunds?is_paid=false"]:
        assert len(timed("GET", path)["items"]) == 100
    for path in ["/purchases", "/refunds"]:
        assert len(timed("GET", f"{path}?customer_email={SALES}%40example.com")["items"]) == 1
        assert call("GET", f"{path}?customer_email=0%40example.com")[1]["code"] == "unknown_customer"
