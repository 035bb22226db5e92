#!/usr/bin/env python3
"""Checks that Postgres does just the same work for a refusal, whatever was bought elsewhere.

It compares how often each table is searched, and how many of its rows are read and written. That
shows a difference that's too small to time on a busy machine.
"""
import itertools
import os
import subprocess
import time
from concurrent.futures import ThreadPoolExecutor

from server import add_bundle, add_customer, add_plugin, add_plugins, add_reseller, call, issue_token, ok, psql, refund, running, sale, sell

races = itertools.count()


def try_sale(seller, name, reference, plugin_ids=(1,)):
    return call("POST", "/purchases", sale(f"{name}@example.com", reference, plugin_ids, 500), token=seller)


def look_up(caller, path, name, rest=""):
    return call("GET", f"{path}?customer_email={name}@example.com{rest}", token=caller)


def await_sessions(count, condition):
    query = f"select count(*) from pg_stat_activity where datname = current_database() and {condition}"
    deadline = time.monotonic() + 30
    while psql(query) != [str(count)]:
        assert time.monotonic() < deadline, query


def lose_a_race(seller, name):
    """Sells under the reference of a sale that's still being recorded, which a lock holds up."""
    reference = f"race{next(races)}"
    command = ["psql", "-q", os.environ["DATABASE_URL"]]
    with ThreadPoolExecutor(2) as pool, subprocess.Popen(command, stdin=subprocess.PIPE, text=True) as session:
        print("begin; lock line in share mode;", file=session.stdin, flush=True)
        await_sessions(1, "query like 'lock line%' and state = 'idle in transaction'")
        winner = pool.submit(try_sale, seller, reference, reference)
        await_sessions(1, "wait_event_type = 'Lock'")
        loser = pool.submit(try_sale, seller, name, reference)
        await_sessions(2, "wait_event_type = 'Lock'")
    assert winner.result()[0] == 201
    return loser.result()


with running():
    # Plans mustn't change between two requests that are compared.
    for table in psql("select relname from pg_stat_user_tables"):
        psql(f"alter table {table} set (autovacuum_enabled = false)")

    # With fewer, Postgres would scan for an account, and read more rows for a later one.
    psql("insert into account (role, email) select 'customer', n || '@example.org' from generate_series(1, 2000) n")

    ids = add_plugins(500)
    bundle = add_bundle("Duo", 100, [ids[0], add_plugin("New", 100)])
    shop, rival = add_reseller("shop@example.com"), add_reseller("rival@example.com")
    customer = issue_token(add_customer("eve@example.com"))

    # The shop has sold nothing to Ann or Bob, and all that it may to Cal and Dee.
    for n in range(300):
        sell(f"{n}@example.com", f"{n}", ids[:1], 500, shop)
    sold = {name: [sell(f"{name}@example.com", f"{name} {n}", ids, 500, shop)["id"] for n in range(20)] for name in ["cal", "dee"]}
    for name in sold:
        refund(sold[name][-1])

    # Only Ann and Cal have bought elsewhere.
    for name in "ann", "cal":
        elsewhere = [sell(f"{name}@example.com", f"{name} {n}", ids[:1], 500, rival)["id"] for n in range(100)]
        refund(elsewhere[-1])
        completions = f"/customers/{ok('GET', f'/purchases/{elsewhere[0]}')['customer_id']}/completions"
        ok("POST", completions, dict(bundle_id=bundle, reference=name, paid_cents=0))

STRANGERS, REGULARS = ["ann", "bob"], ["cal", "dee"]
REFUSALS = {
    "a used reference": (409, STRANGERS, lambda name: try_sale(shop, name, "0")),
    "a raced reference": (409, STRANGERS, lambda name: lose_a_race(shop, name)),
    "an unknown plugin": (400, STRANGERS, lambda name: try_sale(shop, name, "new", [0])),
    "a lookup of purchases": (404, STRANGERS, lambda name: look_up(shop, "/purchases", name)),
    "a lookup of refunds": (404, STRANGERS, lambda name: look_up(shop, "/refunds", name)),
    "a lookup with a bad cursor": (400, STRANGERS, lambda name: look_up(shop, "/purchases", name, "&after=x")),
    "another customer's lookup": (404, STRANGERS, lambda name: look_up(customer, "/purchases", name)),
    "a repeat": (409, REGULARS, lambda name: try_sale(shop, name, f"{name} 0", ids)),
    "too many lines": (409, REGULARS, lambda name: try_sale(shop, name, "new")),
    "a second refund": (409, REGULARS, lambda name: call("POST", f"/purchases/{sold[name][-1]}/refund", token=shop)),
}


def count_work():
    # A connection reports its counts as it closes, and Postgres 14 takes half a second to show them.
    await_sessions(0, "pid <> pg_backend_pid()")
    if psql("show server_version")[0].startswith("14"):
        time.sleep(0.6)
    rows = psql("""
        select relname, seq_scan + idx_scan, seq_tup_read + idx_tup_fetch, n_tup_ins + n_tup_upd
        from pg_stat_user_tables where not starts_with(relname, 'st_')""")
    return {table: list(map(int, counts)) for table, *counts in (row.split("|") for row in rows)}


def work_for(status, request, name):
    """Returns the searches, reads and writes of each table."""
    before = count_work()
    with running():
        assert request(name)[0] == status
    return {table: [now - then for now, then in zip(counts, before[table])] for table, counts in count_work().items()}


leaks = []
for statistics in "no", "fresh":
    for title, (status, names, request) in REFUSALS.items():
        secret, plain = (work_for(status, request, name) for name in names)
        assert any(plain["account"]), "the caller's token wasn't counted"
        leaks += [
            f"{title}, with {statistics} statistics: {table} has {secret[table]} against {plain[table]}"
            for table in plain if secret[table] != plain[table]
        ]
    psql("analyze")
assert not leaks, "\n".join(leaks)
