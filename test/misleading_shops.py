#!/usr/bin/env python3
"""Reads are quick in particular shops whose statistics mislead Postgres's planner.

PURCHASES sets the size of the large ones. README.md's timings are for 2,000,000.
"""
import os
from concurrent.futures import ThreadPoolExecutor, as_completed
from functools import partial

from harness import ask_size, put_cut
from shops import (CATALOG, REPORTS, SIZES, autovacuum, best_of, compare_with_analyzed, list_products,
                   new_shop, numbered, rush, sell, within)

PURCHASES = int(os.environ.get("PURCHASES", 400_000))


def began_with_one_account():
    list_products(["socks", "shirt", "coat"])
    sell(200_000, "'walk-in'", "'socks'")
    autovacuum(["purchase"])
    for product in "shirt", "coat":
        sell(5_000, "'s' || n", f"'{product}'")

    reply = within(0.5, "the coat, after one account's socks", partial(ask_size, "s1", "coat"))
    assert (reply["size"], reply["voters"]) == ("M", 4_999), reply


def began_with_one_product():
    list_products(["p0"])
    put_cut("c0", SIZES, ["p0"])
    autovacuum(CATALOG)
    list_products(numbered("p", 45)[1:])
    for n in range(1, 45):
        put_cut(f"c{n}", SIZES, [f"p{n}"])
    sell(PURCHASES, "'s' || n / 4", "'p' || floor(45 * random())", "case n % 4 when 0 then 'too_small' end")
    autovacuum(["purchase"])

    for path, reply in compare_with_analyzed("one product at first", REPORTS).items():
        assert len(reply["items"]) == (1 if "limit" in path else 45), reply


def began_with_one_cut():
    """The cuts' report reads little while the cuts hold little, and misses nothing as they grow."""
    products = numbered("p", 2_200)
    list_products(products + ["socks"])
    sell(PURCHASES, "'s' || n", "'socks'")
    sell(5 * len(products), "'s' || n", "'p' || n / 5", "'too_small'")
    put_cut("c0", SIZES, ["p0"])
    autovacuum()
    (_, for_cuts), (_, for_all) = best_of(20, REPORTS["cuts-run-small"]), best_of(2, REPORTS["runs-small"])
    print(f"a small cut's report took {for_cuts:.3f} s, and all products' {for_all:.3f} s", flush=True)
    assert for_cuts < for_all / 10

    for count in 2_000, 2_001, 2_002, 2_200:
        for start in range(0, count, 200):
            put_cut(f"c{start}", SIZES, products[start:count][:200])
        assert sum(cut["too_small"] for cut in REPORTS["cuts-run-small"]()["items"]) == 5 * count


def beside_ten_tills():
    list_products(numbered("p", 100) + ["shirt", "coat"])
    for product in "shirt", "coat":
        sell(300, "'s' || n", f"'{product}'")
    page = partial(ask_size, "s1", "coat")
    _, alone = best_of(20, page)
    sell(PURCHASES, "'till' || n % 10", "'p' || floor(100 * random())")
    autovacuum()

    reply = within(2 * alone + 0.015, "the coat beside ten tills", page)
    assert (reply["size"], reply["voters"]) == ("M", 299), reply
    assert within(3, "100 of those at once", lambda: rush(100, page)) == [reply] * 100


def rare_in_200_colors():
    colors = numbered("color", 200)
    list_products(numbered("p", 2_000) + colors + ["tee", "jeans", "plain"])
    put_cut("colors", SIZES, colors)
    sell(PURCHASES, "'s' || n / 10",
         "case n % 10 when 0 then 'tee' when 1 then 'jeans' else 'p' || floor(2000 * random() ^ 3) end")
    sell(40, "'s' || n", "'plain'")
    sell(40, "'s' || n", "'color' || 5 * n")
    autovacuum()

    plain, color = partial(ask_size, "s1", "plain"), partial(ask_size, "s1", "color7")
    reply, seconds = best_of(20, plain)
    assert (reply["size"], reply["voters"]) == ("M", 39), reply
    assert within(2 * seconds + 0.005, "a color's page", color) == reply | {"cut_id": "colors"}
    _, seconds = best_of(2, lambda: rush(200, plain))
    within(3 * seconds + 1, "200 of those at once", lambda: rush(200, color))

    # A rush on the best seller leaves that page alone, though a queue of the server's has this name.
    put_cut("lookups", SIZES, ["jeans"])
    with ThreadPoolExecutor(24) as pool:
        pages = [pool.submit(ask_size, "s1", "jeans") for _ in range(24)]
        next(as_completed(pages))
        assert plain() == reply
        assert sum(page.done() for page in pages) <= 12
        assert all(page.result()["size"] == "M" for page in pages)


for case in (began_with_one_account, began_with_one_product, began_with_one_cut, beside_ten_tills,
             rare_in_200_colors):
    # Postgres compiles the statements that it would by default with two million purchases.
    with new_shop(jit_above_cost=PURCHASES // 20):
        case()
