#!/usr/bin/env python3
"""A page's time depends neither on purchases that it has no use for, nor on its garment's colors."""
import itertools
from concurrent.futures import ThreadPoolExecutor, as_completed
from functools import partial

from harness import ask_size, put_cut
from shops import (PURCHASES, SIZES, autovacuum, best_of, list_products, new_large_shop, numbered, rush,
                   sell, within)

STRANGERS_PURCHASES = 100_000
CUTS = {f"cut{count}": numbered(f"cut{count}-", count) for count in [1, 16, 200]}


def beside_strangers(accounts, products):
    """Forty shoppers keep a shirt and several garments, each in another number of colors. Strangers then
    buy other things, spread over that many accounts and products. Each garment's page is compared
    with that of a product in no cut, before the strangers came."""
    list_products(numbered("p", products) + ["shirt", "plain"])
    for product in "shirt", "plain":
        sell(40, "'s' || n", f"'{product}'")
    for cut_id, colors in CUTS.items():
        list_products(colors)
        put_cut(cut_id, SIZES, colors)
        sell(40, "'s' || n", f"'{cut_id}-' || n % {len(colors)}")
    reply, alone = best_of(20, partial(ask_size, "s1", "plain"))
    assert (reply["size"], reply["voters"]) == ("M", 39), reply

    sell(STRANGERS_PURCHASES, f"'stranger' || n % {accounts}", f"'p' || floor({products} * random())")
    autovacuum()
    for product in ["plain"] + [colors[-1] for colors in CUTS.values()]:
        what = f"beside {accounts} accounts and {products} products, {product}"
        page = within(2 * alone + 0.005, what, partial(ask_size, "s1", product))
        assert page["votes"] == reply["votes"], page


def began_with_one_account():
    list_products(["socks", "shirt", "coat"])
    sell(200_000, "'walk-in'", "'socks'")
    autovacuum(["purchase"])
    for product in "shirt", "coat":
        sell(5_000, "'s' || n", f"'{product}'")

    reply = within(0.5, "the coat, after one account's socks", partial(ask_size, "s1", "coat"))
    assert (reply["size"], reply["voters"]) == ("M", 4_999), reply


def beside_ten_tills():
    list_products(numbered("p", 100) + ["shirt", "coat"])
    for product in "shirt", "coat":
        sell(300, "'s' || n", f"'{product}'")
    page = partial(ask_size, "s1", "coat")
    _, alone = best_of(20, page)
    sell(PURCHASES, "'till' || n % 10", "'p' || floor(100 * random())")
    autovacuum()

    reply = within(2 * alone + 0.015, "the coat beside ten tills", page)
    assert (reply["size"], reply["voters"]) == ("M", 299), reply
    assert within(3, "100 of those at once", lambda: rush(100, page)) == [reply] * 100


def rare_in_200_colors():
    colors = numbered("color", 200)
    list_products(numbered("p", 2_000) + colors + ["tee", "jeans", "plain"])
    put_cut("colors", SIZES, colors)
    sell(PURCHASES, "'s' || n / 10",
         "case n % 10 when 0 then 'tee' when 1 then 'jeans' else 'p' || floor(2000 * random() ^ 3) end")
    sell(40, "'s' || n", "'plain'")
    sell(40, "'s' || n", "'color' || 5 * n")
    autovacuum()

    plain, color = partial(ask_size, "s1", "plain"), partial(ask_size, "s1", "color7")
    reply, seconds = best_of(20, plain)
    assert (reply["size"], reply["voters"]) == ("M", 39), reply
    assert within(2 * seconds + 0.005, "a color's page", color) == reply | {"cut_id": "colors"}
    _, seconds = best_of(2, lambda: rush(200, plain))
    within(3 * seconds + 1, "200 of those at once", lambda: rush(200, color))

    # A rush on the best seller leaves that page alone, though a queue of the server's has this name.
    put_cut("lookups", SIZES, ["jeans"])
    with ThreadPoolExecutor(24) as pool:
        pages = [pool.submit(ask_size, "s1", "jeans") for _ in range(24)]
        next(as_completed(pages))
        assert plain() == reply
        assert sum(page.done() for page in pages) <= 12
        assert all(page.result()["size"] == "M" for page in pages)


for accounts, products in itertools.product([1, 10, 20_000], [1, 1_000]):
    with new_large_shop(STRANGERS_PURCHASES):
        beside_strangers(accounts, products)

for case in began_with_one_account, beside_ten_tills, rare_in_200_colors:
    with new_large_shop():
        case()
