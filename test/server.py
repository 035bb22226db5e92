"""Starts the built program, and calls it. The scripts beside this one import it."""
import contextlib
import functools
import http.client
import json
import os
import subprocess
import threading
import time
import urllib.error
import urllib.request
from concurrent.futures import ThreadPoolExecutor

TOKEN = "a-developer-token-for-scripts"
PORT = int(os.environ["PORT"])


def call(method, path, body=None, port=PORT, token=TOKEN, key=None):
    """Sends a request, by default as the developer, and returns its status and its JSON."""
    request = urllib.request.Request(
        f"http://127.0.0.1:{port}{path}",
        method=method,
        data=None if body is None else json.dumps(body).encode(),
        headers={"authorization": f"Bearer {token}", "content-type": "application/json"},
    )
    if key:
        request.add_header("idempotency-key", key)
    try:
        with urllib.request.urlopen(request, timeout=600) as reply:
            return reply.status, json.load(reply)
    except urllib.error.HTTPError as refusal:
        return refusal.code, json.load(refusal)


@functools.cache
def connection(number):
    return http.client.HTTPConnection("127.0.0.1", PORT, timeout=600)


def send(number, method, path, body=None, token=TOKEN, key=None):
    """Sends a request on one of the connections that are kept open, and doesn't wait for its reply."""
    headers = {"authorization": f"Bearer {token}", "content-type": "application/json"}
    if key:
        headers["idempotency-key"] = key
    connection(number).request(method, path, None if body is None else json.dumps(body), headers)


def receive(number):
    reply = connection(number).getresponse()
    return reply.status, json.load(reply)


def ok(method, path, body=None, key=None):
    status, reply = call(method, path, body, key=key)
    assert status in (200, 201), (method, path, status, reply)
    return reply


def timed(method, path, body=None, key=None):
    start = time.monotonic()
    reply = ok(method, path, body, key)
    print(f"{time.monotonic() - start:6.2f} s  {method} {path}", flush=True)
    return reply


def psql(statements):
    """Runs these on the server's database, and returns the rows as lines."""
    command = ["psql", "-qAt", "-v", "ON_ERROR_STOP=1", os.environ["DATABASE_URL"], "-c", statements]
    return subprocess.run(command, check=True, capture_output=True, text=True).stdout.splitlines()


def add_plugin(name, price_cents, status="released"):
    return ok("POST", "/plugins", dict(name=name, price_cents=price_cents, status=status))["id"]


def add_reseller(email):
    """Returns their token."""
    account = ok("POST", "/accounts", dict(email=email, role="reseller"))
    return ok("POST", f"/accounts/{account['id']}/token")["token"]


def sale(email, reference, plugin_ids, paid_cents):
    return dict(customer_email=email, reference=reference, plugin_ids=plugin_ids, paid_cents=paid_cents)


@contextlib.contextmanager
def other_sales(plugin_id):
    """Has two stores keep selling to new customers, and checks that every sale is accepted."""
    is_done = threading.Event()

    def keep_selling(store):
        sold = 0
        while not is_done.wait(0.05):
            sold += 1
            ok("POST", "/purchases", sale(f"{store}{sold}@example.com", f"{store}{sold}", [plugin_id], 100))

    with ThreadPoolExecutor(2) as pool:
        stores = [pool.submit(keep_selling, store) for store in "ab"]
        try:
            yield
        finally:
            is_done.set()
    for store in stores:
        store.result()


@contextlib.contextmanager
def running(port=PORT):
    settings = dict(os.environ, PORT=str(port), ADMIN_TOKEN=TOKEN)
    with open(f"server-{port}.log", "w") as log:
        server = subprocess.Popen([os.environ["PROGRAM"]], env=settings, stderr=log)
    try:
        deadline = time.monotonic() + 60
        while True:
            try:
                call("GET", "/me", port=port)
                break
            except OSError:
                assert server.poll() is None and time.monotonic() < deadline, "it didn't start"
                time.sleep(0.1)
        yield
    finally:
        server.terminate()
        server.wait()
