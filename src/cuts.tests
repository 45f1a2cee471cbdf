import tasks
import server/scenarios { Reply, checkpoint }
import ./shop {
  buy, chart_of, list_cut, list_product, merchandiser, order_system, outcome, storefront, with_pea,
}

with scenarios

const pea: Str = `{"name":"pea","sizes":["M","L","XL"],"products":["coat","red"]}`

fn shown(id: Str) -> Reply { merchandiser().get("/cuts/{id}") }

test "only a merchandiser sets a cut, and every role sees it" {
  with_pea(() => {
    for other in [storefront(), order_system()] {
      expect other.put("/cuts/pea", `{"name":"x","sizes":["M"],"products":[]}`).status() == 403
      expect other.get("/cuts/pea").body == pea
    }

    expect shown("coat").status() == 404
    expect merchandiser().get("/products/coat").body
      == `{"name":"coat","brand":"Acme","sizes":["M","L"]}`
  })
}

test "a cut is replaced whole, and shows its products in the order given" {
  with_pea(() => {
    for body in [
      `{"name":"Pea coat","sizes":["S","M","Tall","L","XL"],"products":["red","shirt","coat"]}`,
      `{"name":"Empty","sizes":["NULL","a,\"b\\","{ }"],"products":[]}`,
      pea,
      pea,
    ] {
      expect merchandiser().put("/cuts/pea", body).status() == 204
      expect shown("pea").body == body
    }
  })
}

test "a bad field gets 400, ahead of an unknown product" {
  with_pea(() => {
    for body in [
      `{"sizes":["M"],"products":["nothing"]}`,
      `{"name":"x","products":["nothing"]}`,
      `{"name":"x","sizes":["M"]}`,
      `{"name":"x","sizes":["M"],"products":null}`,
      `{"name":"","sizes":["M"],"products":["nothing"]}`,
      `{"name":"x\u0000","sizes":["M"],"products":["nothing"]}`,
      `{"name":"x","sizes":[],"products":["nothing"]}`,
      `{"name":"x","sizes":["M","M"],"products":["nothing"]}`,
      `{"name":"x","sizes":["M\u0000"],"products":["nothing"]}`,
      `{"name":"x","sizes":["M"],"products":["nothing",""]}`,
      `{"name":"x","sizes":["M"],"products":["nothing\u0000"]}`,
      `{"name":"x","sizes":["M","L","XL"],"products":["coat","coat"]}`,
    ] {
      expect merchandiser().put("/cuts/pea", body).status() == 400
    }

    expect shown("pea").body == pea
  })
}

test "a cut may have 200 products, and no more" {
  products = List.filled_by(201, n => "p{n}")
  with_pea(() => {
    for product in products { _ = list_product(product, ["M"]) }
    expect outcome(list_cut("big", products, ["M"])) == "400"
    expect shown("big").status() == 404
    expect outcome(list_cut("big", products[..200], ["M"])) == "204"
  })
}

test "a cut that's refused changes nothing" {
  with_pea(() => {
    expect outcome(list_cut("pea", ["coat", "nothing"])) == "422 not_in_catalog"
    expect outcome(list_cut("pea", ["coat", "red"], ["M", "L"])) == "409 chart_mismatch"
    expect outcome(list_cut("pea", ["coat", "red"], ["L", "M", "XL"])) == "409 chart_mismatch"
    expect outcome(list_cut("second", ["red"])) == "409 in_another_cut"
    expect shown("second").status() == 404 and shown("pea").body == pea
  })
}

test "refusals come in order wherever the products are listed, and name the one at fault" {
  with_pea(() => {
    expect list_cut("second", ["shirt", "red", "nothing", "absent"]).body
      == `{"error":"The product nothing isn't in the catalog.","code":"not_in_catalog"}`
    expect list_cut("second", ["shirt", "red", "coat"]).text_at("error")
      == "The product red is in the cut pea already."
    expect list_cut("pea", ["red", "shirt"]).text_at("error").contains("the product shirt ")
  })
}

test "a refusal names a product exactly, whatever is in its id, and doesn't log it" {
  with_pea(() => {
    (since, odd) = (checkpoint(), `"é" {cut} 4471`)
    expect list_cut("pea", [odd]).text_at("error") == "The product {odd} isn't in the catalog."
    expect not since.was_logged(`{cut} 4471`)
  })
}

test "a product can join another cut once it has left its own" {
  with_pea(() => {
    expect outcome(list_cut("pea", ["coat"], ["M", "L"])) == "204"
    expect outcome(list_cut("second", ["red"])) == "204"
    expect outcome(list_cut("pea", ["coat", "red"])) == "409 in_another_cut"
  })
}

test "of two cuts that claim a product at once, one gets it" {
  with_pea(() => {
    _ = list_cut("pea", [])
    outcomes = simulate(only: [], () => {
      tasks.map_index(2, n => outcome(list_cut("cut{n}", ["red"])))
    })

    expect outcomes.sorted() == ["204", "409 in_another_cut"]
    for n, answer in outcomes {
      expect shown("cut{n}").status() == if answer == "204" { 200 } else { 404 }
    }
  })
}

test "two versions of a cut that are sent at once aren't mixed" {
  with_pea(() => {
    bodies = [
      `{"name":"a","sizes":["S","M","L"],"products":["shirt","coat"]}`,
      `{"name":"b","sizes":["M","L","XL"],"products":["coat","red"]}`,
    ]

    statuses = simulate(only: [], () => {
      tasks.map_index(2, n => merchandiser().put("/cuts/pea", bodies[n]).status())
    })

    expect statuses == [204, 204] and bodies.has(shown("pea").body)
  })
}

test "a member's new chart has to match its cut's, and it stays a member" {
  with_pea(() => {
    expect outcome(list_product("red", ["S", "M", "L"])) == "409 chart_mismatch"
    expect outcome(list_product("red", ["XL", "M"])) == "409 chart_mismatch"
    expect chart_of("red") == `["M","L","XL"]`

    expect outcome(list_product("red", ["M", "XL"])) == "204"
    expect chart_of("red") == `["M","XL"]` and shown("pea").body == pea

    expect outcome(list_product("coat", ["S", "M"])) == "409 size_in_use"
    expect outcome(buy("1", "ann", "coat", "XL")) == "422 not_in_catalog"
  })
}

test "a cut doesn't bind a product that has left it, or one that only has its id" {
  with_pea(() => {
    _ = list_cut("pea", ["coat"])
    for id in ["red", "pea"] { expect outcome(list_product(id, ["XL", "S"])) == "204" }
  })
}

test "if a product and a cut are given clashing charts at once, only one of those happens" {
  members: List<Text> = each([], ["red"])
  with_pea(() => {
    _ = list_product("red", ["M", "L"])
    _ = list_cut("pea", members)
    outcomes = simulate(only: [], () => {
      tasks.all(
        () => outcome(list_product("red", ["M", "L", "XL"])),
        () => outcome(list_cut("pea", ["red"], ["M", "L"])),
      )
    })

    expect outcomes is ("204", "409 chart_mismatch") | ("409 chart_mismatch", "204")
    expect chart_of("red") == if outcomes.0 == "204" { `["M","L","XL"]` } else { `["M","L"]` }
    expect shown("pea").json_at("sizes") == chart_of("red")
  })
}
