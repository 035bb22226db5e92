"""Starts the built program, and calls it. The scripts beside this one import it."""
import contextlib
import functools
import http.client
import json
import os
import subprocess
import threading
import time
import urllib.error
import urllib.request
from concurrent.futures import ThreadPoolExecutor

TOKEN = "a-developer-token-for-scripts"
PORT = int(os.environ["PORT"])


def headers(token, key):
    always = {"authorization": f"Bearer {token}", "content-type": "application/json"}
    return {**always, "idempotency-key": key} if key else always


def encode(body):
    return None if body is None else json.dumps(body).encode()


def call(method, path, body=None, token=TOKEN, key=None, port=PORT):
    """Sends a request, by default as the developer, and returns its status and its JSON."""
    request = urllib.request.Request(f"http://127.0.0.1:{port}{path}", encode(body), headers(token, key), method=method)
    try:
        with urllib.request.urlopen(request, timeout=600) as reply:
            return reply.status, json.load(reply)
    except urllib.error.HTTPError as refusal:
        return refusal.code, json.load(refusal)


@functools.cache
def connection(number):
    return http.client.HTTPConnection("127.0.0.1", PORT, timeout=600)


def send(number, method, path, body=None, token=TOKEN, key=None):
    """Sends a request on one of the connections that are kept open, and doesn't wait for its reply."""
    connection(number).request(method, path, encode(body), headers(token, key))


def receive(number):
    reply = connection(number).getresponse()
    return reply.status, json.load(reply)


def ok(method, path, body=None, token=TOKEN, key=None):
    status, reply = call(method, path, body, token, key)
    assert status in (200, 201), (method, path, status, reply)
    return reply


def timed(method, path, body=None, token=TOKEN, key=None):
    start = time.monotonic()
    reply = ok(method, path, body, token, key)
    print(f"{time.monotonic() - start:6.2f} s  {method} {path}", flush=True)
    return reply


def conflict(method, path, body=None, token=TOKEN):
    """Sends a request that has to get 409, and returns its code."""
    status, reply = call(method, path, body, token)
    assert status == 409, (method, path, status)
    return reply["code"]


def all_items(path):
    """Returns the items on every page of a list, whose path already has a query."""
    pages = [timed("GET", path)]
    while "next" in pages[-1]:
        pages.append(ok("GET", f"{path}&after={pages[-1]['next']}"))
    return [item for page in pages for item in page["items"]]


def psql(statements):
    """Runs these on the server's database, and returns the rows as lines."""
    command = ["psql", "-qAt", "-v", "ON_ERROR_STOP=1", os.environ["DATABASE_URL"], "-c", statements]
    return subprocess.run(command, check=True, capture_output=True, text=True).stdout.splitlines()


def add_plugin(name, price_cents, status="released"):
    return ok("POST", "/plugins", dict(name=name, price_cents=price_cents, status=status))["id"]


def add_plugins(count, price_cents=100, status="released", name_length=1):
    return [add_plugin(str(n).zfill(name_length), price_cents, status) for n in range(count)]


def add_bundle(name, price_cents, plugin_ids):
    return ok("POST", "/bundles", dict(name=name, price_cents=price_cents, plugin_ids=plugin_ids))["id"]


def add_customer(email):
    """Returns their id."""
    return ok("POST", "/accounts", dict(email=email, role="customer"))["id"]


def issue_token(account_id):
    return ok("POST", f"/accounts/{account_id}/token")["token"]


def add_reseller(email):
    """Returns their token."""
    return issue_token(ok("POST", "/accounts", dict(email=email, role="reseller"))["id"])


def sale(email, reference, plugin_ids, paid_cents):
    return dict(customer_email=email, reference=reference, plugin_ids=plugin_ids, paid_cents=paid_cents)


def sell(email, reference, plugin_ids, paid_cents, token=TOKEN):
    """Reports a sale that has to be accepted, and returns its receipt."""
    status, receipt = call("POST", "/purchases", sale(email, reference, plugin_ids, paid_cents), token)
    assert status == 201, (status, receipt)
    return receipt


def refund(purchase_id, token=TOKEN):
    status, unwound = call("POST", f"/purchases/{purchase_id}/refund", token=token)
    assert status == 200, (status, unwound)
    return unwound


@contextlib.contextmanager
def other_sales(plugin_ids, second_plugin_ids=None, paid_cents=100):
    """Has two stores keep selling to new customers, and checks that every sale is accepted.

    They sell the same plugins, unless the second is given its own. It yields the list of their
    receipts, which is complete once the block has ended.
    """
    is_done, receipts = threading.Event(), []

    def keep_selling(store, sold_ids):
        sold = 0
        while not is_done.wait(0.05):
            sold += 1
            receipts.append(sell(f"{store}{sold}@example.com", f"{store}{sold}", sold_ids, paid_cents))

    with ThreadPoolExecutor(2) as pool:
        stores = [pool.submit(keep_selling, "a", plugin_ids), pool.submit(keep_selling, "b", second_plugin_ids or plugin_ids)]
        try:
            yield receipts
        finally:
            is_done.set()
    for store in stores:
        store.result()


@contextlib.contextmanager
def running(port=PORT):
    settings = dict(os.environ, PORT=str(port), ADMIN_TOKEN=TOKEN)
    with open(f"server-{port}.log", "w") as log:
        server = subprocess.Popen([os.environ["PROGRAM"]], env=settings, stderr=log)
    try:
        deadline = time.monotonic() + 60
        while True:
            try:
                call("GET", "/me", port=port)
                break
            except OSError:
                assert server.poll() is None and time.monotonic() < deadline, "it didn't start"
                time.sleep(0.1)
        yield
    finally:
        server.terminate()
        server.wait()
