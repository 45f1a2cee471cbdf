"""What the scripts share. They need PROGRAM, PORT, URL and an empty database in DATABASE_URL."""
import json
import os
import subprocess
import time
import urllib.request
from contextlib import contextmanager
from urllib.parse import quote

ROLES = ["merchandiser", "order_system", "storefront"]


def call(role, method, path, body=None, escaped=False):
    if isinstance(body, dict):
        body = json.dumps(body, ensure_ascii=escaped).encode()
    request = urllib.request.Request(
        os.environ["URL"] + path,
        method=method,
        data=body,
        headers={"authorization": f"Bearer [REDACTED]{role}", "content-type": "application/json"},
    )
    with urllib.request.urlopen(request, timeout=60) as reply:
        return json.loads(reply.read() or "null")


def ask_size(shopper, product):
    path = f"/products/{quote(product)}/recommendation?shopper_id={quote(shopper)}"
    return call("storefront", "GET", path)


def buy(purchase_id, shopper, product, size, **changes):
    call("order_system", "PUT", f"/purchases/{quote(purchase_id)}", {
        "shopper_id": shopper, "product_id": product, "size": size, "is_gift": False,
        "purchased_at": "2020-01-01T00:00:00Z", "window_closes_at": "2020-01-31T00:00:00Z",
    } | changes)


def put_cut(cut_id, sizes, products):
    call("merchandiser", "PUT", f"/cuts/{cut_id}", {"name": cut_id, "sizes": sizes, "products": products})


def wait_until_up():
    for _ in range(300):
        try:
            return urllib.request.urlopen(os.environ["URL"] + "/healthz").close()
        except OSError:
            time.sleep(0.1)
    raise SystemExit("the server didn't start")


def psql(statements):
    subprocess.run(["psql", os.environ["DATABASE_URL"], "-q", "-v", "ON_ERROR_STOP=1"], check=True,
                   text=True, stdout=subprocess.DEVNULL, input=statements)


@contextmanager
def server(schema=None, **postgres_settings):
    url = os.environ["DATABASE_URL"]
    if schema:
        url += ("&" if "?" in url else "?") + f"schema={schema}"
    if postgres_settings:
        options = " ".join(f"-c {name}={value}" for name, value in postgres_settings.items())
        url += ("&" if "?" in url else "?") + "options=" + quote(options)
    tokens = {f"{role.upper()}_TOKENS": f"{role}:[REDACTED]{role}" for role in ROLES}
    env = os.environ | tokens | {"DATABASE_URL": url}
    process = subprocess.Popen([os.environ["PROGRAM"]], env=env)
    try:
        wait_until_up()
        yield
    finally:
        process.terminate()
        process.wait()
