#!/usr/bin/env python3
"""Answers are right in a shop with a long history, and each comes before the server's time limit.

This prints the times, but the speed_ scripts are the ones that judge them. SHOPPERS sets the shop's
size, and README.md's timings are for 200,000.
"""
import os
from concurrent.futures import ThreadPoolExecutor

from harness import ask_size, buy, call, put_cut
from shops import REPORTS, autovacuum, best_of, in_shop, list_products, new_schema, numbered, sell, shop_server

SHOPPERS = int(os.environ.get("SHOPPERS", 20_000))
PRODUCTS = 2_000
CHART = ["0", "1", "2", "3"]


def show_time(what, work):
    result, seconds = best_of(1, work)
    print(f"{what} took {seconds:.3f} s", flush=True)
    return result


def add_history():
    """Shopper n always takes size n % 4. Everyone has the tee and the jeans, and eight garments of
    which some are far more popular than others. Shopper 0 has one of everything. Half of p7's buyers
    found it too tight."""
    list_products(numbered("p", PRODUCTS + 1)[1:] + ["tee", "jeans"], CHART)
    habits = dict(size="shopper % 4", reason="case when product = 'p7' and shopper % 8 < 4 then 'too_tight' end")
    another = f"'p' || 1 + floor({PRODUCTS} * random() ^ 3)"
    sell(10 * (SHOPPERS - 1), "1 + n / 10",
         f"case n % 10 when 0 then 'tee' when 1 then 'jeans' else {another} end", **habits)
    sell(PRODUCTS + 2, "0", "case n when 0 then 'tee' when 1 then 'jeans' else 'p' || n - 1 end", **habits)
    autovacuum(["product", "size", "purchase"])


def everyday_traffic():
    show_time(f"adding the history of {SHOPPERS} shoppers", add_history)
    for shopper in 1, 0:
        answer = show_time(f"the best seller for shopper {shopper}", lambda: ask_size(str(shopper), "jeans"))
        assert (answer["size"], answer["voters"]) == (str(shopper), SHOPPERS // 4 - 1), answer
        show_time(f"a rare product for shopper {shopper}", lambda: ask_size(str(shopper), "p1900"))

    report = show_time("the report", REPORTS["runs-small"])
    assert [item["product_id"] for item in report["items"]] == ["p7"], report

    def browse(n):
        assert ask_size(str(n), f"p{n * 7}")["size"] in (None, str(n % 4))

    def order(n):
        buy(f"new{n}", f"newcomer{n}", "tee", "1")

    def send_back(n):
        call("order_system", "PUT", f"/purchases/new{n}/return", {"reason": "damaged"})

    with ThreadPoolExecutor(8) as pool:
        show_time("200 product pages, 8 at a time", lambda: list(pool.map(browse, range(1, 201))))
        show_time("1,000 purchases, 8 at a time", lambda: list(pool.map(order, range(1000))))
        show_time("1,000 returns, 8 at a time", lambda: list(pool.map(send_back, range(1000))))
    show_time("the best seller again", lambda: ask_size("1", "jeans"))


def best_seller_in_colors():
    """The jeans' purchases are dealt out among 200 colors, whose cut then gives the same answer."""
    before = show_time("the best seller as one product", lambda: ask_size("1", "jeans"))
    colors = numbered("jeans", 200)
    list_products(colors, CHART)
    in_shop("update purchase set product_id = 'jeans' || shopper_id::int / 4 % 200 where product_id = 'jeans'")
    autovacuum(["purchase"])
    put_cut("jeans", CHART, colors)
    put_cut("tight", CHART, ["p7", "p1999"])
    after = show_time("the best seller in 200 colors", lambda: ask_size("1", "jeans0"))
    assert after == before | {"cut_id": "jeans"}, after
    report = show_time("the cuts' report", REPORTS["cuts-run-small"])
    assert [item["cut_id"] for item in report["items"]] == ["tight"], report

    with ThreadPoolExecutor(24) as pool:
        rush = [pool.submit(ask_size, "1", color) for color in colors[:24]]
        show_time("five other pages, in a rush on its colors", lambda: [ask_size("1", "p1900") for _ in range(5)])
        assert all(page.result() == after for page in rush)


def huge_accounts():
    """A firm buys its uniforms under one id, and the tills put every walk-in sale under another.
    A hotel is the only buyer of its robe."""
    before = ask_size("1", "p1800")
    list_products(["robe"], ["M", "L"])
    sell(30_001, "'firm'", "case n when 0 then 'tee' else 'p1800' end", size="'1'")
    sell(250_000, "'walk-in'", "'p' || 1 + n % 1500", size="'2'")
    sell(100_000, "'hotel'", "'robe'", size="case n when 0 then 'M' else 'L' end",
         purchased_at="timestamptz '2020-01-01' - n * interval '1 minute'")
    autovacuum(["purchase"])
    answer = show_time("a page for a huge account", lambda: ask_size("walk-in", "jeans"))
    assert answer["size"] == "2", answer
    answer = show_time("a product that was bought in bulk", lambda: ask_size("1", "p1800"))
    assert answer["voters"] == before["voters"] + 1, answer
    answer = show_time("a page for its only buyer, who kept 100,000", lambda: ask_size("hotel", "robe"))
    assert (answer["size"], answer["based_on"], answer["voters"]) == ("M", "own_purchase", 0), answer


with new_schema():
    with shop_server():
        everyday_traffic()

    # Postgres plans a statement's first few runs on a connection in another way than the rest.
    with shop_server():
        huge_accounts()
        best_seller_in_colors()
