import tasks
import server/scenarios { anonymous }
import server/test_db
import ./shop {
  buy, buy_and_return, chart_of, client, list_product, merchandiser, order_system, outcome,
  with_pea, with_server,
}

with scenarios

test "a merchandiser adds a product, and nobody else can" {
  with_server(() => {
    body = `{"name":"Oxford shirt","brand":"Acme","sizes":["S","M"]}`
    expect anonymous().put("/products/shirt", body).status() == 401
    expect client("stranger").put("/products/shirt", body).status() == 401
    expect order_system().put("/products/shirt", body).status() == 403
    expect merchandiser().get("/products/shirt").status() == 404

    for _ in 0..2 {
      expect merchandiser().put("/products/shirt", body).status() == 204
    }

    expect test_db.rows("select id from product").size == 1
    expect merchandiser().get("/products/shirt").body == body
  })
}

test "sizes can be added, dropped and put in another order" {
  with_server(() => {
    _ = list_product("coat", ["M", "S", "L"])
    _ = list_product("shirt", ["M", "S", "L"])
    expect list_product("shirt", ["XS", "S", "M"]).status() == 204
    expect chart_of("shirt") == `["XS","S","M"]`
    expect chart_of("coat") == `["M","S","L"]`
  })
}

test "a product's name and brand can be corrected" {
  with_server(() => {
    _ = list_product("shirt", ["M"])
    body = `{"name":"Oxford shirt","brand":"Nord","sizes":["M"]}`
    expect merchandiser().put("/products/shirt", body).status() == 204
    expect merchandiser().get("/products/shirt").body == body
  })
}

test "a chart that's empty, or has a blank or repeated size, is refused" {
  with_server(() => {
    expect list_product("shirt", []).status() == 400
    expect list_product("shirt", ["S", ""]).status() == 400
    expect list_product("shirt", ["S", "M", "S"]).status() == 400
  })
}

test "two charts that are sent at once aren't mixed" {
  with_server(() => {
    charts: List<List<Text>> = [["S", "M", "L"], ["M", "XL"]]
    statuses = simulate(only: [], () => {
      tasks.map_index(2, i => list_product("shirt", charts[i]).status())
    })

    expect statuses == [204, 204]
    expect chart_of("shirt") is `["S","M","L"]` | `["M","XL"]`
  })
}

test "a size that was bought can't be dropped" {
  with_server(() => {
    _ = list_product("shirt", ["S", "M"])
    _ = buy("1", "ann", "shirt", "S")
    expect outcome(list_product("shirt", ["M", "L"])) == "409 size_in_use"
    expect chart_of("shirt") == `["S","M"]`
  })
}

test "a gift or a canceled order keeps its size in the chart, and a refusal keeps the old name" {
  shirt = `{"name":"Oxford shirt","brand":"Acme","sizes":["S","M","L"]}`
  with_pea(() => {
    expect merchandiser().put("/products/shirt", shirt).status() == 204
    _ = buy("ed-shirt", "ed", "shirt", "S", is_gift: true)
    _ = buy_and_return("flo-shirt", "flo", "shirt", "L", "canceled")
    expect outcome(list_product("shirt", ["M", "L"])) == "409 size_in_use"
    expect outcome(list_product("shirt", ["S", "M"])) == "409 size_in_use"
    expect merchandiser().get("/products/shirt").body == shirt
  })
}

test "if a size is bought and dropped at once, only one of those happens" {
  with_server(() => {
    _ = list_product("shirt", ["S", "M"])
    statuses = simulate(only: [], () => {
      tasks.all(
        () => buy("1", "ann", "shirt", "S").status(),
        () => list_product("shirt", ["M"]).status(),
      )
    })

    expect statuses is (204, 409) | (422, 204)
    expect chart_of("shirt") == if statuses.0 == 204 { `["S","M"]` } else { `["M"]` }
  })
}

// Many JSON writers escape all but ASCII, and this character then takes twelve bytes.
const shirt_sign: Str = `\ud83d\udc55`

fn put_long_product(id: Int, name: Int, brand: Int, sizes: Int, label: Int) -> Int {
  labels = List.filled_by(sizes, n => "\"{shirt_sign.repeat(label - 3)}{n.zero_pad(3)}\"")
  body = "\{\"name\":\"{shirt_sign.repeat(name)}\",\"brand\":\"{shirt_sign.repeat(brand)}\","
    + "\"sizes\":[{labels.join(",")}]}"
  merchandiser().put("/products/{"x".repeat(id)}", body).status()
}

test "a product may reach every limit at once, however its JSON is written, and may pass none" {
  with_server(() => {
    expect put_long_product(id: 200, name: 200, brand: 200, sizes: 200, label: 40) == 204
    expect put_long_product(id: 201, name: 1, brand: 1, sizes: 1, label: 3) == 404
    expect put_long_product(id: 1, name: 201, brand: 1, sizes: 1, label: 3) == 400
    expect put_long_product(id: 1, name: 1, brand: 201, sizes: 1, label: 3) == 400
    expect put_long_product(id: 1, name: 1, brand: 1, sizes: 201, label: 3) == 400
    expect put_long_product(id: 1, name: 1, brand: 1, sizes: 1, label: 41) == 400
  })
}
