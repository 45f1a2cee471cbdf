#!/usr/bin/env python3
"""However a shop grew, a read takes about as long as in any shop with the same purchases.

Each shop is analyzed as it begins, and is read until Postgres has settled on its plans. It then
grows. Each read is compared with the same read once the statistics are fresh.
"""
from functools import partial

from harness import ask_size, put_cut
from shops import REPORTS, SIZES, autovacuum, compare_with_analyzed, list_products, new_shop, numbered, sell

PRODUCTS = 90

# Each shop begins with p0, alone in its cut, and with these sales.
BEGINNINGS = {
    "no sales": dict(count=0, shopper="'s0'", product="'p0'"),
    "a few sales": dict(count=60, shopper="'early' || n", product="'p0'"),
    "one account": dict(count=20_000, shopper="'walk-in'", product="'p0'"),
    "many accounts": dict(count=20_000, shopper="'early' || n", product="'p0'"),
    "only gifts": dict(count=2_000, shopper="'early' || n % 2", product="'p0'", is_gift="true"),
    "only canceled orders": dict(count=2_000, shopper="'early' || n", product="'p0'", reason="'canceled'"),
    "only open windows": dict(count=2_000, shopper="'early' || n", product="'p0'", window_closes_at="'9000-01-01'"),
}

PAGES = {f"{product}'s page": partial(ask_size, "s1", product) for product in ["coat", "p0", "p3"]}


def grow():
    list_products(numbered("p", PRODUCTS)[1:] + ["shirt", "coat"])
    for n in range(1, PRODUCTS // 2):
        put_cut(f"c{n}", SIZES, [f"p{2 * n}", f"p{2 * n + 1}"])
    sell(100_000, "'s' || n / 4", f"'p' || n % {PRODUCTS}", "case when random() < 0.3 then 'too_small' end")
    for product in "shirt", "coat":
        sell(2_000, "'s' || n", f"'{product}'")


for beginning, sales in BEGINNINGS.items():
    # With little memory, Postgres plans as for a far larger shop.
    with new_shop(work_mem="256kB"):
        list_products(["p0"])
        put_cut("c0", SIZES, ["p0"])
        sell(**sales)
        autovacuum()
        for read in [*REPORTS.values()] * 10 + [PAGES["p0's page"]] * 30:
            read()

        grow()
        compare_with_analyzed(f"{beginning} at first", PAGES | REPORTS)
