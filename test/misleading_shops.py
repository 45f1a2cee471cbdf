#!/usr/bin/env python3
"""Reads are quick in particular shops whose statistics mislead Postgres's planner.

PURCHASES sets the size of the large ones. README.md's timings are for 2,000,000.
"""
import os

from harness import put_cut
from shops import (CATALOG, REPORTS, SIZES, autovacuum, compare_with_analyzed, list_products, new_shop,
                   numbered, sell)

PURCHASES = int(os.environ.get("PURCHASES", 400_000))


def began_with_one_product():
    list_products(["p0"])
    put_cut("c0", SIZES, ["p0"])
    autovacuum(CATALOG)
    list_products(numbered("p", 45)[1:])
    for n in range(1, 45):
        put_cut(f"c{n}", SIZES, [f"p{n}"])
    sell(PURCHASES, "'s' || n / 4", "'p' || floor(45 * random())", "case n % 4 when 0 then 'too_small' end")
    autovacuum(["purchase"])

    for path, reply in compare_with_analyzed("one product at first", REPORTS).items():
        assert len(reply["items"]) == (1 if "limit" in path else 45), reply


for case in [began_with_one_product]:
    with new_shop():
        case()
