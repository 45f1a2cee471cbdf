import json
import server/scenarios
import ./history { Sale, Shop, mostly_small, products, shopper_count }
import ./shop {
  buy, buy_and_return, list_cut, list_product, merchandiser, order_system, storefront, with_pea,
  with_server,
}

with scenarios

const path: Str = "/reports/runs-small"
const cuts_path: Str = "/reports/cuts-run-small"

// Lists a product, and sells it to that many shoppers of each kind. The quiet ones bought it today.
fn sell(product: Str, small: Int, large: Int = 0, quiet: Int = 0) {
  _ = list_product(product)
  for n in 0..small {
    _ = buy_and_return("small{n}-{product}", "small{n}", product, "M", "too_tight")
  }

  for n in 0..large {
    _ = buy_and_return("large{n}-{product}", "large{n}", product, "M", "too_long")
  }

  for n in 0..quiet {
    _ = buy("quiet{n}-{product}", "quiet{n}", product, "M", days_ago: 0)
  }
}

fn listed_count() -> Int { merchandiser().get(path).int_at("items.size") }

test "only merchandisers see the report" {
  with_server(() => {
    expect listed_count() == 0
    expect storefront().get(path).status() == 403 and order_system().get(path).status() == 403
  })
}

test "a product runs small at five complaints, a fifth of its buyers and twice the opposite" {
  (small, large, quiet, listed) =
    each((5, 0, 0, 1), (4, 0, 0, 0), (5, 0, 20, 1), (5, 0, 21, 0), (6, 3, 0, 1), (5, 3, 0, 0))

  with_server(() => {
    sell("coat", small, large, quiet)
    expect listed_count() == listed
  })
}

test "a buyer counts once, and gifts and canceled orders don't count" {
  with_server(() => {
    sell("coat", small: 5, large: 1)
    _ = buy_and_return("small0-L", "small0", "coat", "L", "too_short")
    _ = buy("exchange", "small1", "coat", "L")
    _ = buy_and_return("between-S", "between", "coat", "S", "too_small")
    _ = buy_and_return("between-XL", "between", "coat", "XL", "too_large")
    _ = buy_and_return("unlucky-coat", "unlucky", "coat", "M", "damaged")
    _ = buy_and_return("giver-coat", "giver", "coat", "M", "too_small", is_gift: true)
    _ = buy_and_return("canceler-coat", "canceler", "coat", "M", "canceled")

    expect merchandiser().get(path).json_at("items")
      == `[{"product_id":"coat","name":"coat",`
        + `"brand":"Acme","buyers":8,"too_small":5,"too_large":1,"percent_too_small":62}]`
  })
}

test "each reason counts as too small, as too large, as neither, or not at all" {
  (reason, buyers, too_small, too_large) = each(
    ("too_small", 6, 6, 0),
    ("too_tight", 6, 6, 0),
    ("too_short", 6, 6, 0),
    ("too_large", 6, 5, 1),
    ("too_loose", 6, 5, 1),
    ("too_long", 6, 5, 1),
    ("damaged", 6, 5, 0),
    ("changed_mind", 6, 5, 0),
    ("other", 6, 5, 0),
    ("canceled", 5, 5, 0),
  )

  with_server(() => {
    sell("coat", small: 5)
    _ = buy_and_return("ann-coat", "ann", "coat", "M", reason)
    report = merchandiser().get(path)
    expect report.int_at("items.0.buyers") == buyers
    expect report.int_at("items.0.too_small") == too_small
    expect report.int_at("items.0.too_large") == too_large
  })
}

test "the worst products come first, a page at a time" {
  with_server(() => {
    sell("coat", small: 5, quiet: 1)
    sell("hat", small: 5)
    sell("jeans", small: 5, quiet: 1)

    first = merchandiser().get("{path}?limit=2")
    expect first.text_at("items.0.product_id") == "hat"
    expect first.text_at("items.1.product_id") == "jeans"
    rest = merchandiser().get("{path}?limit=2&after={first.text_at("next")}")
    expect rest.int_at("items.size") == 1 and rest.text_at("items.0.product_id") == "coat"
  })
}

test "a page has up to 100 products" {
  set_time_limit(5m)
  with_server(() => {
    for n in 0..101 { sell("p{n.zero_pad(3)}", small: 5) }
    first = merchandiser().get(path)
    expect first.int_at("items.size") == 100
    rest = merchandiser().get("{path}?after={first.text_at("next")}")
    expect rest.int_at("items.size") == 1 and rest.text_at("items.0.product_id") == "p000"
    expect merchandiser().get("{path}?limit=101").status() == 400
  })
}

test "a cut counts each buyer once, and can run small though none of its products does" {
  with_pea(() => {
    for name in ["ed", "flo", "gus"] {
      _ = buy_and_return("{name}-coat", name, "coat", "M", "too_small")
    }

    for name in ["gus", "hal", "ida"] {
      _ = buy_and_return("{name}-red", name, "red", "M", "too_small")
    }

    expect listed_count() == 0
    expect merchandiser().get(cuts_path).json_at("items")
      == `[{"cut_id":"pea","name":"pea",`
        + `"buyers":8,"too_small":5,"too_large":0,"percent_too_small":62}]`

    _ = buy_and_return("ed-XL", "ed", "red", "XL", "too_large")
    expect merchandiser().get(cuts_path).json_at("items") == "[]"
  })
}

test "the reports show a product's latest name and brand, and a cut's own name" {
  cut = `{"name":"Pea coat","sizes":["M","L","XL"],"products":["coat","red"]}`
  counts = `"buyers":8,"too_small":5,"too_large":0,"percent_too_small":62`
  with_pea(() => {
    expect merchandiser().put("/cuts/pea", cut).status() == 204
    for n in 0..5 {
      _ = buy_and_return("new{n}-coat", "new{n}", "coat", "M", "too_tight")
    }

    for names in [`"name":"Pea coat","brand":"Nord",`, `"name":"Navy pea coat","brand":"Fjord",`] {
      coat = `{` + names + `"sizes":["M","L"]}`
      expect merchandiser().put("/products/coat", coat).status() == 204
      expect merchandiser().get(path).json_at("items")
        == `[{"product_id":"coat",` + names + counts + `}]`
      expect merchandiser().get(cuts_path).json_at("items")
        == `[{"cut_id":"pea","name":"Pea coat",` + counts + `}]`
    }
  })
}

test "the worst cuts come first, a page at a time, and their products are still listed" {
  with_server(() => {
    for (product, quiet, cut) in [("coat", 1, "b"), ("hat", 0, "a"), ("jeans", 1, "coat")] {
      sell(product, small: 5, quiet: quiet)
      _ = list_cut(cut, [product], ["S", "M", "L", "XL"])
    }

    _ = list_cut("empty", [])
    first = merchandiser().get("{cuts_path}?limit=2")
    expect first.text_at("items.0.cut_id") == "a" and first.text_at("items.1.cut_id") == "coat"
    rest = merchandiser().get("{cuts_path}?limit=2&after={first.text_at("next")}")
    expect rest.int_at("items.size") == 1 and rest.text_at("items.0.cut_id") == "b"
    expect merchandiser().get("{cuts_path}?limit=101").status() == 400
    expect listed_count() == 3
  })
}

// ## A plain model, which shares no code with the server

data Line {
  product_id: Text,
  name: Text,
  brand: Text,
  buyers: Int,
  too_small: Int,
  too_large: Int,
  percent_too_small: Int,
}

Line is json.Json

data CutLine is json.Json {
  cut_id: Text,
  name: Text,
  buyers: Int,
  too_small: Int,
  too_large: Int,
  percent_too_small: Int,
}

fn Line.of_cut(self) -> CutLine {
  Line { product_id, name, buyers, too_small, too_large, percent_too_small, .. } = self
  CutLine { cut_id: product_id, name, buyers, too_small, too_large, percent_too_small }
}

// The line for these products, if they were one with this id.
fn line_if_small(sales: [Sale], id: Text, members: [Text]) -> Line? {
  var buyers = 0, too_small = 0, too_large = 0
  for shopper in 0..shopper_count {
    theirs = sales
      .filter(s => s.shopper == shopper and members.has(s.product))
      .filter(s => not s.is_gift and s.reason != some("canceled"))
    (was_small, was_large) = (theirs.any(s => s.was_small()), theirs.any(s => s.was_large()))
    if not theirs.is_empty() { buyers += 1 }
    if was_small and not was_large { too_small += 1 }
    if was_large and not was_small { too_large += 1 }
  }

  if too_small < 5 or too_small * 5 < buyers or too_small < too_large * 2 { return none }
  percent_too_small = too_small * 100 / buyers
  Line { product_id: id, name: id, brand: "Acme", buyers, too_small, too_large, percent_too_small }
}

fn worst_first(lines: [Line]) -> List<Line> {
  lines.sorted_by(line => (line.percent_too_small, line.product_id[..])).reversed()
}

// Compares both reports, and returns how many products run small.
fn compare(shop: Shop) -> Int {
  of_cuts =
    worst_first(shop.cuts.filter_map((id, cut) => line_if_small(shop.sales, id, cut.products)))
  expect merchandiser().get(cuts_path).json_at("items")
    == json.encode(of_cuts.map(line => line.of_cut()))

  expected = worst_first(shop.charts.filter_map((id, _) => line_if_small(shop.sales, id, [id])))
  expect merchandiser().get(path).json_at("items") == json.encode(expected)
  expected.size
}

test "the report agrees with the model's, before and after corrections" (seed: u64) {
  set_time_limit(5m)
  with_server(() => {
    var shop = Shop.open(seed, mostly_small)
    _ = compare(shop)
    shop.carry_on()
    _ = compare(shop)
    shop.add_cuts()
    _ = compare(shop)
  })
}

test "a random history has products that run small, and products that don't" {
  with_server(() => {
    expect 0 < compare(Shop.open(1, mostly_small)) < products.size
  })
}
