"""Builds shops in bulk and times their reads, for the scripts that test speed."""
import time
from concurrent.futures import ThreadPoolExecutor
from contextlib import contextmanager
from functools import partial

from harness import call, psql, server

CATALOG = ["product", "size", "cut", "cut_member"]
TABLES = CATALOG + ["purchase"]
SIZES = ["S", "M", "L"]
REPORTS = {
    path: partial(call, "merchandiser", "GET", f"/reports/{path}")
    for path in ["runs-small", "cuts-run-small", "runs-small?limit=1", "cuts-run-small?limit=1"]
}


def in_shop(statements):
    psql(f"set search_path = shop; select setseed(0); {statements}")


@contextmanager
def new_shop(**postgres_settings):
    """Runs the server on new tables, which Postgres only looks at when `autovacuum` says so."""
    psql("create schema shop")
    try:
        with server(schema="shop", **postgres_settings):
            in_shop("".join(f"alter table {table} set (autovacuum_enabled = off);" for table in TABLES))
            yield
    finally:
        psql("set client_min_messages = warning; drop schema shop cascade")


def autovacuum(tables=TABLES):
    """Stands for waiting a minute or two, once enough of these tables' rows have changed."""
    in_shop(f"vacuum analyze {', '.join(tables)}")


def numbered(prefix, count):
    return [f"{prefix}{n}" for n in range(count)]


def list_products(ids):
    in_shop(f"""
      insert into product select id, id, 'Acme' from unnest(array{ids}) id;
      insert into size select id, label, position
      from unnest(array{ids}) id, unnest(array{SIZES}) with ordinality chart (label, position);
    """)


def sell(count, shopper, product, reason="null", is_gift="false", window_closes_at="'2020-01-31'"):
    """Records purchases in M. The other arguments are SQL, in which n counts from 0."""
    in_shop(f"""
      insert into purchase
      select (select count(*) from purchase) + n, {shopper}, {product}, 'M', {is_gift},
        '2020-01-01', {window_closes_at}, {reason}
      from generate_series(0, {count - 1}) n
    """)


def best_of(tries, read):
    """Returns a reply and its shortest time, in seconds. Other scripts share the machine."""
    times = []
    for _ in range(tries):
        start = time.monotonic()
        reply = read()
        times.append(time.monotonic() - start)
    return reply, min(times)


def rush(count, read):
    with ThreadPoolExecutor(count) as pool:
        return list(pool.map(lambda _: read(), range(count)))


def within(limit, what, read):
    """Checks that a read can be done in that many seconds, and returns its reply. It tries for long
    enough to outlast another script's rush."""
    deadline = time.monotonic() + 20
    reply, seconds = best_of(2, read)
    while seconds >= limit and time.monotonic() < deadline:
        reply, seconds = best_of(2, read)
    what += f" took {seconds:.3f} s, and may take {limit:.3f} s"
    print(what, flush=True)
    assert seconds < limit, what
    return reply


def compare_with_analyzed(shop, reads):
    """Checks that fresh statistics change no read's reply, nor its time by much. Returns the replies."""
    stale = {name: best_of(2, read) for name, read in reads.items()}
    autovacuum()
    for name, (reply, seconds) in stale.items():
        fresh_reply, fresh = best_of(2, reads[name])
        what = f"{shop}: {name} took {seconds:.3f} s, and {fresh:.3f} s once analyzed"
        print(what, flush=True)
        assert reply == fresh_reply, (what, reply, fresh_reply)
        assert seconds < 4 * fresh + 1, what
    return {name: reply for name, (reply, _) in stale.items()}
