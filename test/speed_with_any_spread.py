#!/usr/bin/env python3
"""However a shop's purchases are spread, each read takes about as long as one pass over them.

The same number are spread over shoppers, products and repeat purchases in every combination. One
pass takes a fraction of a second, and a pass for each of them takes minutes.
"""
import itertools
from functools import partial

from harness import ask_size, put_cut
from shops import REPORTS, analyze, in_shop, list_products, new_schema, numbered, sell, shop_server, within

PURCHASES = 27_000
REGULARS = 3_000
LIMIT_SECONDS = 5


def fill_shop(shoppers, products, copies):
    """Each big buyer has that many copies of that many products. Everyone has the tee, and the
    regulars also have p0 and the jeans."""
    list_products(numbered("p", products) + ["tee", "jeans"], ["M"])
    sell(shoppers * products * copies, f"'big' || n / {products * copies}", f"'p' || n / {copies} % {products}")
    sell(shoppers, "'big' || n", "'tee'")
    sell(3 * REGULARS, "'regular' || n / 3", "(array['tee', 'p0', 'jeans'])[n % 3 + 1]")
    analyze(["product", "size", "purchase"])


def check_time(what, shape, work):
    """The limit is so generous that even the first try has to meet it."""
    return within(LIMIT_SECONDS, f"{what} in {shape}", work, may_retry=False)


def read_everything(shape):
    buyers = {"p0": REGULARS + shape[0], "tee": REGULARS + shape[0], "jeans": REGULARS}
    for shopper, product in itertools.product(["regular0", "big0"], buyers):
        answer = check_time(f"{product} for {shopper}", shape, partial(ask_size, shopper, product))
        is_buyer = (shopper, product) != ("big0", "jeans")
        assert (answer["size"], answer["voters"]) == ("M", buyers[product] - is_buyer), answer
        assert "based_on" not in answer, answer
    check_time("the report", shape, REPORTS["runs-small"])


def read_with_cuts(shape):
    """Each 200 products are a cut, so the last of the first cut has all of p0's buyers."""
    products = numbered("p", shape[1])
    for start in range(0, len(products), 200):
        check_time("a cut", shape, partial(put_cut, f"p{start}", ["M"], products[start:start + 200]))
    read_everything(shape)
    answer = check_time("another color", shape, partial(ask_size, "regular0", products[:200][-1]))
    assert (answer["cut_id"], answer["voters"]) == ("p0", REGULARS + shape[0] - 1), answer
    check_time("the cuts' report", shape, REPORTS["cuts-run-small"])


for is_spread in itertools.product([False, True], repeat=3):
    if not any(is_spread):
        continue
    side = round(PURCHASES ** (1 / sum(is_spread)))
    shape = [side if spread else 1 for spread in is_spread]
    with new_schema():
        with shop_server():  # It creates the tables.
            fill_shop(*shape)

        # Postgres may use either kind of plan. With little memory, it plans as for a far larger shop.
        for plans in "force_custom_plan", "force_generic_plan":
            with shop_server(plan_cache_mode=plans, work_mem="256kB"):
                read_everything(shape)
                read_with_cuts(shape)
            in_shop("truncate cut_member, cut")
