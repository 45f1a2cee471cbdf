#!/usr/bin/env python3
"""Writes that race on the built server leave the data as its rules say."""
import json
import random
from concurrent.futures import ThreadPoolExecutor
from urllib.error import HTTPError

from harness import buy, call, put_cut, server


def racing_cuts():
    """In each round, 16 writes at once fight over three products and two cuts."""
    rng, products, cuts = random.Random(0), ["red", "navy", "gray"], ["first", "second"]

    def write(change):
        try:
            call("merchandiser", "PUT", *change)
        except HTTPError as refusal:
            assert json.load(refusal).get("code") in ("in_another_cut", "chart_mismatch"), refusal

    def draw_change():
        body = {"name": "x", "sizes": rng.sample("SML", rng.randint(1, 3))}
        if rng.random() < 0.5:
            return f"/products/{rng.choice(products)}", body | {"brand": "Acme"}
        return f"/cuts/{rng.choice(cuts)}", body | {"products": rng.sample(products, rng.randint(1, 2))}

    for product in products:
        write((f"/products/{product}", {"name": "x", "brand": "Acme", "sizes": ["M"]}))
    for cut_id in cuts:
        put_cut(cut_id, ["M"], [])
    with ThreadPoolExecutor(16) as pool:
        for _ in range(60):
            list(pool.map(write, [draw_change() for _ in range(16)]))
            first, second = (call("merchandiser", "GET", f"/cuts/{cut_id}") for cut_id in cuts)
            assert not set(first["products"]) & set(second["products"]), (first, second)
            for cut in first, second:
                for product in cut["products"]:
                    chart = call("merchandiser", "GET", f"/products/{product}")["sizes"]
                    assert chart == sorted(chart, key=cut["sizes"].index), (cut, product, chart)


def racing_versions():
    """The 500 highest versions of one purchase and of its return arrive, 32 at a time."""
    highest, purchase_id = 2**53 - 1, "v" * 200
    call("merchandiser", "PUT", "/products/hat", {"name": "Hat", "brand": "Acme", "sizes": ["M"]})

    def report(version):
        buy(purchase_id, "v" * 200, "hat", "M", is_gift=version == highest, version=version)
        call("order_system", "PUT", f"/purchases/{purchase_id}/return",
             {"reason": "too_small" if version == highest else "other", "version": version})

    # They rise, so that most of the racers have something to write, and then all are retried.
    rising = list(range(highest - 499, highest + 1))
    with ThreadPoolExecutor(32) as pool:
        list(pool.map(report, rising + rising[::-1]))
    shown = call("order_system", "GET", f"/purchases/{purchase_id}")
    assert (shown["is_gift"], shown["version"]) == (True, highest), shown
    assert (shown["return_reason"], shown["return_version"]) == ("too_small", highest), shown


with server():
    racing_versions()
    racing_cuts()
