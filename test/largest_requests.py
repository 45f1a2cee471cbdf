#!/usr/bin/env python3
"""The built server takes requests that reach every limit at once: on ids, names, charts and cuts."""
import json

from harness import ask_size, buy, call, server

with server():
    sizes = [chr(0x1F300 + n) * 40 for n in range(200)]
    product = {"name": "👕" * 200, "brand": "🧥" * 200, "sizes": sizes}
    shirt, coat = "s" * 200, "c" * 200
    for product_id in shirt, coat:
        call("merchandiser", "PUT", f"/products/{product_id}", product, escaped=product_id == coat)
    assert call("storefront", "GET", f"/products/{coat}") == product

    for shopper in "abc":
        buy(shopper * 199 + "1", shopper * 200, shirt, sizes[0])
        buy(shopper * 199 + "2", shopper * 200, coat, sizes[-1])
    buy("d" * 200, "d" * 200, shirt, sizes[0])
    answer = ask_size("d" * 200, coat)
    assert (answer["size"], answer["voters"], len(answer["votes"])) == (sizes[-1], 3, 200), answer

    colors = [f"{n:0200}" for n in range(199)]
    for color in colors:
        call("merchandiser", "PUT", f"/products/{color}", product)
    path, cut = "/cuts/" + "x" * 200, {"name": "👕" * 200, "sizes": sizes, "products": colors + [coat]}
    body = json.dumps(cut)
    for member in cut["products"]:
        body = body.replace(member, "".join(f"\\u{ord(letter):04x}" for letter in member))
    call("merchandiser", "PUT", path, body.encode())
    assert call("storefront", "GET", path) == cut
    call("merchandiser", "PUT", f"/products/{coat}", product)
    pooled = ask_size("d" * 200, colors[0])
    assert pooled == answer | {"cut_id": "x" * 200}, pooled

    for n, (color, size) in enumerate(zip(cut["products"], sizes)):
        buy(f"every{n}", "e" * 200, color, size)
    own = ask_size("e" * 200, colors[0])
    assert (own["size"], own["based_on"], own["voters"]) == (sizes[-1], "own_purchase", 0), own
