"""Builds shops in bulk and times their reads, for the scripts that test speed."""
import os
import time
from concurrent.futures import ThreadPoolExecutor
from contextlib import contextmanager
from functools import partial

from harness import call, psql, server

# The number in a large shop. README.md's timings are for 2,000,000.
PURCHASES = int(os.environ.get("PURCHASES", 400_000))

CATALOG = ["product", "size", "cut", "cut_member"]
TABLES = CATALOG + ["purchase"]
SIZES = ["S", "M", "L"]
REPORTS = {
    path: partial(call, "merchandiser", "GET", f"/reports/{path}")
    for path in ["runs-small", "cuts-run-small", "runs-small?limit=1", "cuts-run-small?limit=1"]
}


def in_shop(statements):
    psql(f"set search_path = shop; select setseed(0); {statements}")


@contextmanager
def new_schema():
    psql("create schema shop")
    try:
        yield
    finally:
        psql("set client_min_messages = warning; drop schema shop cascade")


@contextmanager
def shop_server(**postgres_settings):
    """Runs the server in that schema, whose tables Postgres only looks at when a script says so."""
    with server(schema="shop", **postgres_settings):
        in_shop("".join(f"alter table {table} set (autovacuum_enabled = off);" for table in TABLES))
        yield


@contextmanager
def new_shop(**postgres_settings):
    """Runs one server on new tables."""
    with new_schema(), shop_server(**postgres_settings):
        yield


def new_large_shop(purchases=PURCHASES):
    """With that many purchases, Postgres compiles the statements that it would with two million."""
    return new_shop(jit_above_cost=purchases // 20)


def autovacuum(tables=TABLES):
    """Stands for waiting a minute or two, once enough of these tables' rows have changed."""
    in_shop(f"vacuum analyze {', '.join(tables)}")


def analyze(tables):
    """Refreshes only the statistics, so a read by index still has to visit each row."""
    in_shop(f"analyze {', '.join(tables)}")


def numbered(prefix, count):
    return [f"{prefix}{n}" for n in range(count)]


def list_products(ids, sizes=SIZES):
    in_shop(f"""
      insert into product select id, id, 'Acme' from unnest(array{ids}) id;
      insert into size select id, label, position
      from unnest(array{ids}) id, unnest(array{sizes}) with ordinality chart (label, position);
    """)


def sell(count, shopper, product, reason="null", size="'M'", is_gift="false",
         purchased_at="'2020-01-01'", window_closes_at="'2020-01-31'"):
    """Records that many purchases. The other arguments are SQL, in which n counts from 0. Those after
    `shopper` and `product` can also use these two by name."""
    in_shop(f"""
      insert into purchase
      select (select count(*) from purchase) + n, shopper, product, {size}, {is_gift},
        {purchased_at}, {window_closes_at}, {reason}
      from (select n, {shopper} as shopper, {product} as product from generate_series(0, {count - 1}) n) sale
    """)


def best_of(tries, read, good_enough=0):
    """Returns a reply and its shortest time, in seconds. Other scripts share the machine."""
    times = []
    for _ in range(tries):
        start = time.monotonic()
        reply = read()
        times.append(time.monotonic() - start)
        if times[-1] < good_enough:
            break
    return reply, min(times)


def rush(count, read):
    with ThreadPoolExecutor(count) as pool:
        return list(pool.map(lambda _: read(), range(count)))


def within(limit, what, read, may_retry=True):
    """Checks that a read can be done in that many seconds, and returns its reply. If it may retry, it
    does so for long enough to outlast another script's rush."""
    deadline = time.monotonic() + 20
    reply, seconds = best_of(2 if may_retry else 1, read)
    while may_retry and seconds >= limit and time.monotonic() < deadline:
        reply, seconds = best_of(2, read)
    what += f" took {seconds:.3f} s, and may take {limit:.3f} s"
    print(what, flush=True)
    assert seconds < limit, what
    return reply


def compare_with_analyzed(shop, reads):
    """Checks that fresh statistics change no read's reply, nor its time by much. Returns the replies."""
    stale = {name: best_of(2, read, good_enough=1) for name, read in reads.items()}
    autovacuum()
    for name, (reply, seconds) in stale.items():
        # Under a second passes whatever the fresh time is, so that needs no second try either.
        fresh_reply, fresh = best_of(1 if seconds < 1 else 2, reads[name])
        what = f"{shop}: {name} took {seconds:.3f} s, and {fresh:.3f} s once analyzed"
        print(what, flush=True)
        assert reply == fresh_reply, (what, reply, fresh_reply)
        assert seconds < 4 * fresh + 1, what
    return {name: reply for name, (reply, _) in stale.items()}
