// Recommendations for the products of a cut.
import server/scenarios { kill, start }
import ./shop { ask_size, buy, list_cut, list_product, send_back, size_or_doubt, with_pea }

with scenarios

// The size or the reason for none, and how many voted.
fn answer(shopper: Str, product: Str) -> (Text, Int) {
  (size_or_doubt(shopper, product), ask_size(shopper, product).int_at("voters"))
}

const m_and_l: Str = `{"size":"L","why_not":null,"voters":3,"votes":[`
  + `{"size":"M","kept":0,"too_small":0,"too_large":0},`
  + `{"size":"L","kept":3,"too_small":0,"too_large":0}`

const alone: Str = m_and_l + `]}`
const pooled: Str = m_and_l + `,{"size":"XL","kept":0,"too_small":0,"too_large":0}],"cut_id":"pea"}`

test "a cut's products share their votes, for as long as they're in it" {
  with_pea(() => {
    for product in ["red", "coat"] { expect ask_size("ann", product).body == pooled }
    kill()
    start([])
    for product in ["red", "coat"] { expect ask_size("ann", product).body == pooled }

    _ = list_cut("pea", [])
    expect answer("ann", "red") == ("too_few_votes", 0)
    expect ask_size("ann", "coat").body == alone
    expect ask_size("ann", "pea").status() == 404

    _ = list_cut("shirt", ["coat", "red"])
    expect answer("ann", "red") == ("L", 3)
  })
}

test "a voter has one vote for the whole cut" {
  with_pea(() => {
    _ = buy("bo-red", "bo", "red", "XL", days_ago: 59)
    for product in ["red", "coat"] {
      expect answer("ann", product) == ("too_few_votes", 3)
      reply = ask_size("ann", product)
      expect reply.int_at("votes.1.kept") == 2 and reply.int_at("votes.2.kept") == 1
    }

    _ = buy("bo-red", "bo", "red", "XL", days_ago: 59, is_gift: true)
    for product in ["red", "coat"] { expect answer("ann", product) == ("L", 3) }
  })
}

test "a return rules out sizes throughout the cut, and a gift withholds only its own" {
  with_pea(() => {
    _ = buy("first", "ann", "red", "XL")
    _ = send_back("first", "too_tight")
    expect answer("ann", "coat") == ("ruled_out", 3)
    _ = buy("first", "ann", "red", "XL", is_gift: true)
    expect answer("ann", "coat") == ("L", 3)
    _ = buy("second", "ann", "red", "L", is_gift: true)
    _ = send_back("second", "too_small")
    expect answer("ann", "coat") == ("ruled_out", 3)

    // Red takes its returns with it.
    _ = list_cut("pea", ["coat"])
    expect answer("ann", "coat") == ("L", 3)
  })
}

test "the runner-up isn't offered for a winner that the product isn't made in" {
  with_pea(() => {
    for name in ["ed", "flo", "gus", "hal"] {
      _ = buy("{name}-shirt", name, "shirt", "M")
      _ = buy("{name}-red", name, "red", "XL")
    }

    expect answer("ann", "red") == ("XL", 7) and answer("ann", "coat") == ("not_made", 7)
    expect ask_size("ann", "coat").json_at("votes") == ask_size("ann", "red").json_at("votes")

    _ = buy("ann-red", "ann", "red", "XL")
    _ = send_back("ann-red", "too_loose")
    for product in ["red", "coat"] { expect answer("ann", product) == ("L", 7) }
  })
}

test "a size that a product drops is no longer offered for it" {
  with_pea(() => {
    _ = list_product("red", ["M", "XL"])
    expect answer("ann", "red") == ("not_made", 3)
  })
}

test "shoppers are compared by cut, and never by the one that's being sized" {
  with_pea(() => {
    _ = list_product("stripe", ["S", "M", "L"])
    _ = buy("ed-stripe", "ed", "stripe", "M")
    expect answer("ed", "coat") == ("too_few_votes", 0)
    _ = list_cut("oxford", ["shirt", "stripe"], ["S", "M", "L"])
    expect answer("ed", "coat") == ("L", 3)

    _ = buy("flo-coat", "flo", "coat", "L")
    expect answer("flo", "red") == ("too_few_votes", 0)

    // That's so on the page of a product that's in no cut, too.
    _ = list_cut("pea", [])
    expect answer("ed", "coat") == ("L", 3)
  })
}

test "a cut is one garment in a comparison, and not the same one as a product with its id" {
  with_pea(() => {
    for color in ["blue", "black"] {
      _ = list_product(color, ["M", "L"])
      _ = buy("ann-{color}", "ann", color, "L")
      _ = buy("ed-{color}", "ed", color, "L")
    }

    _ = buy("ed-shirt", "ed", "shirt", "S")
    _ = buy("ed-coat", "ed", "coat", "L")
    expect answer("ann", "coat") == ("L", 4)
    _ = list_cut("shirt", ["blue", "black"])
    expect answer("ann", "coat") == ("L", 3)
  })
}
