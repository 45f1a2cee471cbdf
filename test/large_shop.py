#!/usr/bin/env python3
"""Runs the built server on its largest requests, and on a shop with a long history.

It needs PROGRAM, PORT, URL and an empty database in DATABASE_URL. SHOPPERS sets the shop's size.
"""
import json
import os
import random
from concurrent.futures import ThreadPoolExecutor
from urllib.error import HTTPError

from harness import ask_size, buy, call, put_cut
from shops import REPORTS, autovacuum, best_of, in_shop, list_products, new_tables, numbered, sell, shop_server

SHOPPERS = int(os.environ.get("SHOPPERS", 20_000))
PRODUCTS = 2_000
CHART = ["0", "1", "2", "3"]


def largest_requests():
    sizes = [chr(0x1F300 + n) * 40 for n in range(200)]
    product = {"name": "👕" * 200, "brand": "🧥" * 200, "sizes": sizes}
    shirt, coat = "s" * 200, "c" * 200
    for product_id in shirt, coat:
        call("merchandiser", "PUT", f"/products/{product_id}", product, escaped=product_id == coat)
    assert call("storefront", "GET", f"/products/{coat}") == product

    for shopper in "abc":
        buy(shopper * 199 + "1", shopper * 200, shirt, sizes[0])
        buy(shopper * 199 + "2", shopper * 200, coat, sizes[-1])
    buy("d" * 200, "d" * 200, shirt, sizes[0])
    answer = ask_size("d" * 200, coat)
    assert (answer["size"], answer["voters"], len(answer["votes"])) == (sizes[-1], 3, 200), answer

    colors = [f"{n:0200}" for n in range(199)]
    for color in colors:
        call("merchandiser", "PUT", f"/products/{color}", product)
    path, cut = "/cuts/" + "x" * 200, {"name": "👕" * 200, "sizes": sizes, "products": colors + [coat]}
    body = json.dumps(cut)
    for member in cut["products"]:
        body = body.replace(member, "".join(f"\\u{ord(letter):04x}" for letter in member))
    call("merchandiser", "PUT", path, body.encode())
    assert call("storefront", "GET", path) == cut
    call("merchandiser", "PUT", f"/products/{coat}", product)
    pooled = ask_size("d" * 200, colors[0])
    assert pooled == answer | {"cut_id": "x" * 200}, pooled

    for n, (color, size) in enumerate(zip(cut["products"], sizes)):
        buy(f"every{n}", "e" * 200, color, size)
    own = ask_size("e" * 200, colors[0])
    assert (own["size"], own["based_on"], own["voters"]) == (sizes[-1], "own_purchase", 0), own


def racing_cuts():
    """In each round, 16 writes at once fight over three products and two cuts."""
    rng, products, cuts = random.Random(0), ["red", "navy", "gray"], ["first", "second"]

    def write(change):
        try:
            call("merchandiser", "PUT", *change)
        except HTTPError as refusal:
            assert json.load(refusal).get("code") in ("in_another_cut", "chart_mismatch"), refusal

    def draw_change():
        body = {"name": "x", "sizes": rng.sample("SML", rng.randint(1, 3))}
        if rng.random() < 0.5:
            return f"/products/{rng.choice(products)}", body | {"brand": "Acme"}
        return f"/cuts/{rng.choice(cuts)}", body | {"products": rng.sample(products, rng.randint(1, 2))}

    for product in products:
        write((f"/products/{product}", {"name": "x", "brand": "Acme", "sizes": ["M"]}))
    for cut_id in cuts:
        put_cut(cut_id, ["M"], [])
    with ThreadPoolExecutor(16) as pool:
        for _ in range(60):
            list(pool.map(write, [draw_change() for _ in range(16)]))
            first, second = (call("merchandiser", "GET", f"/cuts/{cut_id}") for cut_id in cuts)
            assert not set(first["products"]) & set(second["products"]), (first, second)
            for cut in first, second:
                for product in cut["products"]:
                    chart = call("merchandiser", "GET", f"/products/{product}")["sizes"]
                    assert chart == sorted(chart, key=cut["sizes"].index), (cut, product, chart)


def racing_versions():
    """The 500 highest versions of one purchase and of its return arrive, 32 at a time."""
    highest, purchase_id = 2**53 - 1, "v" * 200
    call("merchandiser", "PUT", "/products/hat", {"name": "Hat", "brand": "Acme", "sizes": ["M"]})

    def report(version):
        buy(purchase_id, "v" * 200, "hat", "M", is_gift=version == highest, version=version)
        call("order_system", "PUT", f"/purchases/{purchase_id}/return",
             {"reason": "too_small" if version == highest else "other", "version": version})

    # They rise, so that most of the racers have something to write, and then all are retried.
    rising = list(range(highest - 499, highest + 1))
    with ThreadPoolExecutor(32) as pool:
        list(pool.map(report, rising + rising[::-1]))
    shown = call("order_system", "GET", f"/purchases/{purchase_id}")
    assert (shown["is_gift"], shown["version"]) == (True, highest), shown
    assert (shown["return_reason"], shown["return_version"]) == ("too_small", highest), shown


def show_time(what, work):
    result, seconds = best_of(1, work)
    print(f"{what} took {seconds:.3f} s", flush=True)
    return result


def add_history():
    """Shopper n always takes size n % 4. Everyone has the tee and the jeans, and eight garments of
    which some are far more popular than others. Shopper 0 has one of everything. Half of p7's buyers
    found it too tight."""
    list_products(numbered("p", PRODUCTS + 1)[1:] + ["tee", "jeans"], CHART)
    habits = dict(size="shopper % 4", reason="case when product = 'p7' and shopper % 8 < 4 then 'too_tight' end")
    another = f"'p' || 1 + floor({PRODUCTS} * random() ^ 3)"
    sell(10 * (SHOPPERS - 1), "1 + n / 10",
         f"case n % 10 when 0 then 'tee' when 1 then 'jeans' else {another} end", **habits)
    sell(PRODUCTS + 2, "0", "case n when 0 then 'tee' when 1 then 'jeans' else 'p' || n - 1 end", **habits)
    autovacuum(["product", "size", "purchase"])


def large_shop():
    show_time(f"adding the history of {SHOPPERS} shoppers", add_history)
    for shopper in 1, 0:
        answer = show_time(f"the best seller for shopper {shopper}", lambda: ask_size(str(shopper), "jeans"))
        assert (answer["size"], answer["voters"]) == (str(shopper), SHOPPERS // 4 - 1), answer
        show_time(f"a rare product for shopper {shopper}", lambda: ask_size(str(shopper), "p1900"))

    report = show_time("the report", REPORTS["runs-small"])
    assert [item["product_id"] for item in report["items"]] == ["p7"], report

    def browse(n):
        assert ask_size(str(n), f"p{n * 7}")["size"] in (None, str(n % 4))

    def order(n):
        buy(f"new{n}", f"newcomer{n}", "tee", "1")

    def send_back(n):
        call("order_system", "PUT", f"/purchases/new{n}/return", {"reason": "damaged"})

    with ThreadPoolExecutor(8) as pool:
        show_time("200 product pages, 8 at a time", lambda: list(pool.map(browse, range(1, 201))))
        show_time("1,000 purchases, 8 at a time", lambda: list(pool.map(order, range(1000))))
        show_time("1,000 returns, 8 at a time", lambda: list(pool.map(send_back, range(1000))))
    show_time("the best seller again", lambda: ask_size("1", "jeans"))


def best_seller_in_colors():
    """The jeans' purchases are dealt out among 200 colors, whose cut then gives the same answer."""
    before = show_time("the best seller as one product", lambda: ask_size("1", "jeans"))
    colors = numbered("jeans", 200)
    list_products(colors, CHART)
    in_shop("update purchase set product_id = 'jeans' || shopper_id::int / 4 % 200 where product_id = 'jeans'")
    autovacuum(["purchase"])
    put_cut("jeans", CHART, colors)
    put_cut("tight", CHART, ["p7", "p1999"])
    after = show_time("the best seller in 200 colors", lambda: ask_size("1", "jeans0"))
    assert after == before | {"cut_id": "jeans"}, after
    report = show_time("the cuts' report", REPORTS["cuts-run-small"])
    assert [item["cut_id"] for item in report["items"]] == ["tight"], report

    with ThreadPoolExecutor(24) as pool:
        rush = [pool.submit(ask_size, "1", color) for color in colors[:24]]
        show_time("five other pages, in a rush on its colors", lambda: [ask_size("1", "p1900") for _ in range(5)])
        assert all(page.result() == after for page in rush)


def huge_accounts():
    """A firm buys its uniforms under one id, and the tills put every walk-in sale under another.
    A hotel is the only buyer of its robe."""
    before = ask_size("1", "p1800")
    list_products(["robe"], ["M", "L"])
    sell(30_001, "'firm'", "case n when 0 then 'tee' else 'p1800' end", size="'1'")
    sell(250_000, "'walk-in'", "'p' || 1 + n % 1500", size="'2'")
    sell(100_000, "'hotel'", "'robe'", size="case n when 0 then 'M' else 'L' end",
         purchased_at="timestamptz '2020-01-01' - n * interval '1 minute'")
    autovacuum(["purchase"])
    answer = show_time("a page for a huge account", lambda: ask_size("walk-in", "jeans"))
    assert answer["size"] == "2", answer
    answer = show_time("a product that was bought in bulk", lambda: ask_size("1", "p1800"))
    assert answer["voters"] == before["voters"] + 1, answer
    answer = show_time("a page for its only buyer, who kept 100,000", lambda: ask_size("hotel", "robe"))
    assert (answer["size"], answer["based_on"], answer["voters"]) == ("M", "own_purchase", 0), answer


with new_tables():
    with shop_server():
        largest_requests()
        racing_versions()
        racing_cuts()
        large_shop()

    # Postgres plans a statement's first few runs on a connection in another way than the rest.
    with shop_server():
        huge_accounts()
        best_seller_in_colors()
