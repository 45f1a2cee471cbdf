#!/usr/bin/env python3
"""However a shop's purchases are spread, each read takes about as long as one pass over them.

The same number are spread over shoppers, products and repeat purchases in every combination. One
pass takes a fraction of a second, and a pass for each of them takes minutes.
"""
import itertools
import time

from harness import ask_size, call, psql, put_cut, server

PURCHASES = 27_000
REGULARS = 3_000
LIMIT_SECONDS = 5


def fill_shop(shoppers, products, copies):
    """Each big buyer has that many copies of that many products. Everyone has the tee, and the
    regulars also have p1 and the jeans."""
    psql(f"""
      truncate cut_member, cut, purchase, size, product;
      insert into product
        select 'p' || n, 'A garment', 'Acme' from generate_series(1, {products}) n
        union all values ('tee', 'Tee', 'Acme'), ('jeans', 'Jeans', 'Acme');
      insert into size select id, 'M', 1 from product;
      insert into purchase
      select row_number() over (), shopper, product, 'M', false, '2020-01-01', '2020-01-31'
      from (
        select 'big' || s as shopper, 'p' || p as product
        from generate_series(1, {shoppers}) s, generate_series(1, {products}) p,
          generate_series(1, {copies})
        union all select 'big' || s, 'tee' from generate_series(1, {shoppers}) s
        union all select 'regular' || s, unnest(array['tee', 'p1', 'jeans'])
        from generate_series(1, {REGULARS}) s
      ) sale;
      analyze product, size, purchase;
    """)


def quickly(what, work):
    start = time.monotonic()
    result = work()
    seconds = time.monotonic() - start
    assert seconds < LIMIT_SECONDS, f"{what} took {seconds:.0f} s"
    return result


def read_everything(shape):
    buyers = {"p1": REGULARS + shape[0], "tee": REGULARS + shape[0], "jeans": REGULARS}
    for shopper, product in itertools.product(["regular1", "big1"], buyers):
        answer = quickly(f"{product} for {shopper} in {shape}", lambda: ask_size(shopper, product))
        is_buyer = (shopper, product) != ("big1", "jeans")
        assert (answer["size"], answer["voters"]) == ("M", buyers[product] - is_buyer), answer
        assert "based_on" not in answer, answer
    quickly(f"the report in {shape}", lambda: call("merchandiser", "GET", "/reports/runs-small"))


def read_with_cuts(shape):
    """Each 200 products are a cut, so the last of the first cut has all of p1's buyers."""
    products = [f"p{n + 1}" for n in range(shape[1])]
    for start in range(0, len(products), 200):
        quickly(f"a cut in {shape}", lambda: put_cut(f"p{start}", ["M"], products[start:start + 200]))
    read_everything(shape)
    answer = quickly(f"another color in {shape}", lambda: ask_size("regular1", products[:200][-1]))
    assert (answer["cut_id"], answer["voters"]) == ("p0", REGULARS + shape[0] - 1), answer
    quickly(f"the cuts' report in {shape}", lambda: call("merchandiser", "GET", "/reports/cuts-run-small"))


with server():
    pass  # It creates the tables.

for is_spread in itertools.product([False, True], repeat=3):
    if not any(is_spread):
        continue
    side = round(PURCHASES ** (1 / sum(is_spread)))
    shape = [side if spread else 1 for spread in is_spread]
    fill_shop(*shape)

    # Postgres may use either kind of plan. With little memory, it plans as for a far larger shop.
    for plans in "force_custom_plan", "force_generic_plan":
        with server(plan_cache_mode=plans, work_mem="256kB"):
            read_everything(shape)
            read_with_cuts(shape)
        psql("truncate cut_member, cut")
