#!/usr/bin/env python3
"""A report goes through the purchases once, and only through those that it needs."""
from harness import put_cut
from shops import (CATALOG, PURCHASES, REPORTS, SIZES, autovacuum, best_of, compare_with_analyzed,
                   list_products, new_large_shop, numbered, sell)


def began_with_one_product():
    list_products(["p0"])
    put_cut("c0", SIZES, ["p0"])
    autovacuum(CATALOG)
    list_products(numbered("p", 45)[1:])
    for n in range(1, 45):
        put_cut(f"c{n}", SIZES, [f"p{n}"])
    sell(PURCHASES, "'s' || n / 4", "'p' || floor(45 * random())", "case n % 4 when 0 then 'too_small' end")
    autovacuum(["purchase"])

    for path, reply in compare_with_analyzed("one product at first", REPORTS).items():
        assert len(reply["items"]) == (1 if "limit" in path else 45), reply


def few_products_in_cuts():
    """The cuts' report reads little while the cuts hold little, and misses nothing as they grow."""
    products = numbered("p", 2_200)
    list_products(products + ["socks"])
    sell(PURCHASES, "'s' || n", "'socks'")
    sell(5 * len(products), "'s' || n", "'p' || n / 5", "'too_small'")
    put_cut("c0", SIZES, ["p0"])
    autovacuum()
    (_, for_cuts), (_, for_all) = best_of(20, REPORTS["cuts-run-small"]), best_of(2, REPORTS["runs-small"])
    print(f"a small cut's report took {for_cuts:.3f} s, and all products' {for_all:.3f} s", flush=True)
    assert for_cuts < for_all / 10

    for count in 2_000, 2_001, 2_002, 2_200:
        for start in range(0, count, 200):
            put_cut(f"c{start}", SIZES, products[start:count][:200])
        assert sum(cut["too_small"] for cut in REPORTS["cuts-run-small"]()["items"]) == 5 * count


for case in began_with_one_product, few_products_in_cuts:
    with new_large_shop():
        case()
