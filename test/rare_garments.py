#!/usr/bin/env python3
"""A page's time depends neither on purchases that it has no use for, nor on its garment's colors.

Forty shoppers keep a shirt and several garments, each in another number of colors. Strangers then
buy other things, spread over few or many accounts and products. Each garment's page is compared
with that of a product in no cut, before the strangers came.
"""
import itertools
from functools import partial

from harness import ask_size, put_cut
from shops import SIZES, autovacuum, best_of, list_products, new_shop, numbered, sell, within

PURCHASES = 100_000
CUTS = {f"cut{count}": numbered(f"cut{count}-", count) for count in [1, 16, 200]}

for accounts, products in itertools.product([1, 10, 20_000], [1, 1_000]):
    # Postgres compiles the statements that it would by default with two million purchases.
    with new_shop(jit_above_cost=PURCHASES // 20):
        list_products(numbered("p", products) + ["shirt", "plain"])
        for product in "shirt", "plain":
            sell(40, "'s' || n", f"'{product}'")
        for cut_id, colors in CUTS.items():
            list_products(colors)
            put_cut(cut_id, SIZES, colors)
            sell(40, "'s' || n", f"'{cut_id}-' || n % {len(colors)}")
        reply, alone = best_of(20, partial(ask_size, "s1", "plain"))
        assert (reply["size"], reply["voters"]) == ("M", 39), reply

        sell(PURCHASES, f"'stranger' || n % {accounts}", f"'p' || floor({products} * random())")
        autovacuum()
        for product in ["plain"] + [colors[-1] for colors in CUTS.values()]:
            what = f"beside {accounts} accounts and {products} products, {product}"
            page = within(2 * alone + 0.005, what, partial(ask_size, "s1", product))
            assert page["votes"] == reply["votes"], page
