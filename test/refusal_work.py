#!/usr/bin/env python3
"""Checks that Postgres does just the same work for a refusal, whatever was bought elsewhere.

It compares how often each table is searched, and how many of its rows are read and written. That
shows a difference that's too small to time on a busy machine.
"""
import itertools
import os
import subprocess
import time
from concurrent.futures import ThreadPoolExecutor

from server import add_plugin, add_reseller, call, ok, psql, running, sale

races = itertools.count()


def sell(seller, name, reference, plugin_ids=(1,)):
    return call("POST", "/purchases", sale(f"{name}@example.com", reference, plugin_ids, 500), token=seller)


def look_up(caller, path, name, rest=""):
    return call("GET", f"{path}?customer_email={name}@example.com{rest}", token=caller)


def await_sessions(count, condition):
    query = f"select count(*) from pg_stat_activity where datname = current_database() and {condition}"
    deadline = time.monotonic() + 30
    while psql(query) != [str(count)]:
        assert time.monotonic() < deadline, query


def lose_a_race(seller, name):
    """Sells under the reference of a sale that's still being recorded, which a lock holds up."""
    reference = f"race{next(races)}"
    command = ["psql", "-q", os.environ["DATABASE_URL"]]
    with ThreadPoolExecutor(2) as pool, subprocess.Popen(command, stdin=subprocess.PIPE, text=True) as session:
        print("begin; lock line in share mode;", file=session.stdin, flush=True)
        await_sessions(1, "query like 'lock line%' and state = 'idle in transaction'")
        winner = pool.submit(sell, seller, reference, reference)
        await_sessions(1, "wait_event_type = 'Lock'")
        loser = pool.submit(sell, seller, name, reference)
        await_sessions(2, "wait_event_type = 'Lock'")
    assert winner.result()[0] == 201
    return loser.result()


with running():
    # Plans mustn't change between two requests that are compared.
    for table in psql("select relname from pg_stat_user_tables"):
        psql(f"alter table {table} set (autovacuum_enabled = false)")

    # With fewer, Postgres would scan for an account, and read more rows for a later one.
    psql("insert into account (role, email) select 'customer', n || '@example.org' from generate_series(1, 2000) n")

    ids = [add_plugin(f"{n}", 100) for n in range(500)]
    bundle = ok("POST", "/bundles", dict(name="Duo", price_cents=100, plugin_ids=[ids[0], add_plugin("New", 100)]))
    shop, rival = add_reseller("shop@example.com"), add_reseller("rival@example.com")
    eve = ok("POST", "/accounts", dict(email="eve@example.com", role="customer"))
    customer = ok("POST", f"/accounts/{eve['id']}/token")["token"]

    # The shop has sold nothing to Ann or Bob, and all that it may to Cal and Dee.
    for n in range(300):
        assert sell(shop, f"{n}", f"{n}")[0] == 201
    sold = {name: [sell(shop, name, f"{name} {n}", ids)[1]["id"] for n in range(20)] for name in ["cal", "dee"]}
    for name in sold:
        ok("POST", f"/purchases/{sold[name][-1]}/refund")

    # Only Ann and Cal have bought elsewhere.
    for name in "ann", "cal":
        elsewhere = [sell(rival, name, f"{name} {n}")[1]["id"] for n in range(100)]
        ok("POST", f"/purchases/{elsewhere[-1]}/refund")
        completions = f"/customers/{ok('GET', f'/purchases/{elsewhere[0]}')['customer_id']}/completions"
        ok("POST", completions, dict(bundle_id=bundle["id"], reference=name, paid_cents=0))

STRANGERS, REGULARS = ["ann", "bob"], ["cal", "dee"]
REFUSALS = {
    "a used reference": (409, STRANGERS, lambda name: sell(shop, name, "0")),
    "a raced reference": (409, STRANGERS, lambda name: lose_a_race(shop, name)),
    "an unknown plugin": (400, STRANGERS, lambda name: sell(shop, name, "new", [0])),
    "a lookup of purchases": (404, STRANGERS, lambda name: look_up(shop, "/purchases", name)),
    "a lookup of refunds": (404, STRANGERS, lambda name: look_up(shop, "/refunds", name)),
    "a lookup with a bad cursor": (400, STRANGERS, lambda name: look_up(shop, "/purchases", name, "&after=x")),
    "another customer's lookup": (404, STRANGERS, lambda name: look_up(customer, "/purchases", name)),
    "a repeat": (409, REGULARS, lambda name: sell(shop, name, f"{name} 0", ids)),
    "too many lines": (409, REGULARS, lambda name: sell(shop, name, "new")),
    "a second refund": (409, REGULARS, lambda name: call("POST", f"/purchases/{sold[name][-1]}/refund", token=shop)),
}


def count_work():
    # A connection reports its counts as it closes, and Postgres 14 takes half a second to show them.
    await_sessions(0, "pid <> pg_backend_pid()")
    if psql("show server_version")[0].startswith("14"):
        time.sleep(0.6)
    rows = psql("""
        select relname, seq_scan + idx_scan, seq_tup_read + idx_tup_fetch, n_tup_ins + n_tup_upd
        from pg_stat_user_tables where not starts_with(relname, 'st_')""")
    return {table: list(map(int, counts)) for table, *counts in (row.split("|") for row in rows)}


def work_for(status, request, name):
    """Returns the searches, reads and writes of each table."""
    before = count_work()
    with running():
        assert request(name)[0] == status
    return {table: [now - then for now, then in zip(counts, before[table])] for table, counts in count_work().items()}


leaks = []
for statistics in "no", "fresh":
    for title, (status, names, request) in REFUSALS.items():
        secret, plain = (work_for(status, request, name) for name in names)
        assert any(plain["account"]), "the caller's token wasn't counted"
        leaks += [
            f"{title}, with {statistics} statistics: {table} has {secret[table]} against {plain[table]}"
            for table in plain if secret[table] != plain[table]
        ]
    psql("analyze")
assert not leaks, "\n".join(leaks)
