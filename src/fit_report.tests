import server/scenarios
import ./shop { buy, list_product, merchandiser, order_system, send_back, storefront, with_server }

with scenarios

const path: Str = "/reports/runs-small"

fn buy_and_return(shopper: Str, product: Str, size: Str, reason: Str, is_gift: Bool = false) {
  id = "{shopper}-{product}-{size}"
  _ = buy(id, shopper, product, size, is_gift: is_gift)
  _ = send_back(id, reason)
}

// Lists a product, and sells it to that many shoppers of each kind. The quiet ones bought it today.
fn sell(product: Str, small: Int, large: Int = 0, quiet: Int = 0) {
  _ = list_product(product)
  for n in 0..small { buy_and_return("small{n}", product, "M", "too_tight") }
  for n in 0..large { buy_and_return("large{n}", product, "M", "too_long") }
  for n in 0..quiet {
    _ = buy("quiet{n}-{product}", "quiet{n}", product, "M", days_ago: 0)
  }
}

fn listed_count() -> Int { merchandiser().get(path).int_at("items.size") }

test "only merchandisers see the report" {
  with_server(() => {
    expect listed_count() == 0
    expect storefront().get(path).status() == 403 and order_system().get(path).status() == 403
  })
}

test "a product runs small at five complaints, a fifth of its buyers and twice the opposite" {
  (small, large, quiet, listed) =
    each((5, 0, 0, 1), (4, 0, 0, 0), (5, 0, 20, 1), (5, 0, 21, 0), (6, 3, 0, 1), (5, 3, 0, 0))

  with_server(() => {
    sell("coat", small, large, quiet)
    expect listed_count() == listed
  })
}

test "a buyer counts once, and gifts and canceled orders don't count" {
  with_server(() => {
    sell("coat", small: 5, large: 1)
    buy_and_return("small0", "coat", "L", "too_short")
    _ = buy("exchange", "small1", "coat", "L")
    buy_and_return("between", "coat", "S", "too_small")
    buy_and_return("between", "coat", "XL", "too_large")
    buy_and_return("unlucky", "coat", "M", "damaged")
    buy_and_return("giver", "coat", "M", "too_small", is_gift: true)
    buy_and_return("canceler", "coat", "M", "canceled")

    expect merchandiser().get(path).json_at("items")
      == `[{"product_id":"coat","name":"coat",`
        + `"brand":"Acme","buyers":8,"too_small":5,"too_large":1,"percent_too_small":62}]`
  })
}

test "the worst products come first, a page at a time" {
  with_server(() => {
    sell("coat", small: 5, quiet: 1)
    sell("hat", small: 5)
    sell("jeans", small: 5, quiet: 1)

    first = merchandiser().get("{path}?limit=2")
    expect first.text_at("items.0.product_id") == "hat"
    expect first.text_at("items.1.product_id") == "jeans"
    rest = merchandiser().get("{path}?limit=2&after={first.text_at("next")}")
    expect rest.int_at("items.size") == 1 and rest.text_at("items.0.product_id") == "coat"
  })
}
