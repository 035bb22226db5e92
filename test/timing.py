"""Plays a reseller who tries to pick out the developer's customers by how long a refusal takes."""
import random
import statistics
import time

from server import add_plugin, add_reseller, receive, sell, send

ADDRESSES = [f"person{n:02}@example.com" for n in range(100)]
CUSTOMERS = random.sample(ADDRESSES, 50)


def open_shop():
    """Returns a plugin, and the token of a reseller who has sold it as S0 to S299, to other people."""
    plugin, shop = add_plugin("A", 10_000), add_reseller("shop@example.com")
    for n in range(300):
        sell(f"{n}@example.com", f"S{n}", [plugin], 10_000, shop)
    for email in CUSTOMERS:
        sell(email, email, [plugin], 10_000)
    return plugin, shop


def time_copies(copies, *request):
    """Sends copies of a request at once, and returns how long they took, and their replies."""
    start = time.perf_counter()
    for n in range(copies):
        send(n, *request)
    replies = [receive(n) for n in range(copies)]
    return time.perf_counter() - start, replies


def expect_chance(name, rounds, status, probe):
    """Checks that the half of the addresses that's refused fastest has about half of the customers.

    `probe` takes an address, and returns a time and the replies. However busy the machine is, chance
    alone fails this about once in 50,000 runs, since the customers are drawn at random.
    """
    times = {email: [] for email in ADDRESSES}
    refusal = probe(ADDRESSES[0])[1][0]
    assert refusal[0] == status, refusal
    for _ in range(rounds):
        for email in random.sample(ADDRESSES, len(ADDRESSES)):
            seconds, replies = probe(email)
            assert all(reply == refusal for reply in replies), replies
            times[email].append(seconds * 1000)

    medians = {email: statistics.median(times[email]) for email in ADDRESSES}
    found = sum(email in CUSTOMERS for email in sorted(ADDRESSES, key=medians.get)[:50])
    customer = statistics.mean(medians[email] for email in CUSTOMERS)
    other = statistics.mean(medians[email] for email in ADDRESSES if email not in CUSTOMERS)
    print(f"{name}: {found} of the fastest 50 are customers, who take {customer:.4f} ms against {other:.4f}", flush=True)
    assert 15 <= found <= 35
