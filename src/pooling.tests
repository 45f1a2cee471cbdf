// Recommendations for the products of a cut.
import tasks
import server/scenarios { becomes_true, kill, set_peer, start, wait }
import ./shop {
  answer, ask_size, buy, buy_and_return, delay_in_rush, list_cut, list_product, send_back,
  storefront, with_pea,
}

with scenarios

const m_and_l: Str = `{"size":"L","why_not":null,"voters":3,"votes":[`
  + `{"size":"M","kept":0,"too_small":0,"too_large":0},`
  + `{"size":"L","kept":3,"too_small":0,"too_large":0}`

const alone: Str = m_and_l + `]}`
const pooled: Str = m_and_l + `,{"size":"XL","kept":0,"too_small":0,"too_large":0}],"cut_id":"pea"}`

test "a cut's products share their votes, for as long as they're in it" {
  with_pea(() => {
    for product in ["red", "coat"] { expect ask_size("ann", product).body == pooled }
    kill()
    start([])
    for product in ["red", "coat"] { expect ask_size("ann", product).body == pooled }

    _ = list_cut("pea", [])
    expect answer("ann", "red") == ("too_few_votes", 0)
    expect ask_size("ann", "coat").body == alone
    expect ask_size("ann", "pea").status() == 404

    _ = list_cut("shirt", ["coat", "red"])
    expect answer("ann", "red") == ("L", 3)
  })
}

test "a voter has one vote for the whole cut" {
  with_pea(() => {
    _ = buy("bo-red", "bo", "red", "XL", days_ago: 59)
    for product in ["red", "coat"] {
      expect answer("ann", product) == ("too_few_votes", 3)
      reply = ask_size("ann", product)
      expect reply.int_at("votes.1.kept") == 2 and reply.int_at("votes.2.kept") == 1
    }

    _ = buy("bo-red", "bo", "red", "XL", days_ago: 59, is_gift: true)
    for product in ["red", "coat"] { expect answer("ann", product) == ("L", 3) }
  })
}

test "a return rules out sizes throughout the cut, and a gift withholds only its own" {
  with_pea(() => {
    _ = buy_and_return("first", "ann", "red", "XL", "too_tight")
    expect answer("ann", "coat") == ("ruled_out", 3)
    _ = buy("first", "ann", "red", "XL", is_gift: true)
    expect answer("ann", "coat") == ("L", 3)
    _ = buy_and_return("second", "ann", "red", "L", "too_small", is_gift: true)
    expect answer("ann", "coat") == ("ruled_out", 3)

    // Red takes its returns with it.
    _ = list_cut("pea", ["coat"])
    expect answer("ann", "coat") == ("L", 3)
  })
}

test "the runner-up isn't offered for a winner that the product isn't made in" {
  with_pea(() => {
    for name in ["ed", "flo", "gus", "hal"] {
      _ = buy("{name}-shirt", name, "shirt", "M")
      _ = buy("{name}-red", name, "red", "XL")
    }

    expect answer("ann", "red") == ("XL", 7) and answer("ann", "coat") == ("not_made", 7)
    expect ask_size("ann", "coat").json_at("votes") == ask_size("ann", "red").json_at("votes")

    _ = buy_and_return("ann-red", "ann", "red", "XL", "too_loose")
    for product in ["red", "coat"] { expect answer("ann", product) == ("L", 7) }
  })
}

test "a size that a product drops is no longer offered for it" {
  with_pea(() => {
    _ = list_product("red", ["M", "XL"])
    expect answer("ann", "red") == ("not_made", 3)
  })
}

test "shoppers are compared by cut, and never by the one that's being sized" {
  with_pea(() => {
    _ = list_product("stripe", ["S", "M", "L"])
    _ = buy("ed-stripe", "ed", "stripe", "M")
    expect answer("ed", "coat") == ("too_few_votes", 0)
    _ = list_cut("oxford", ["shirt", "stripe"], ["S", "M", "L"])
    expect answer("ed", "coat") == ("L", 3)

    _ = buy("flo-coat", "flo", "coat", "L")
    expect answer("flo", "red") == ("own L", 0)

    // That's so on the page of a product that's in no cut, too.
    _ = list_cut("pea", [])
    expect answer("ed", "coat") == ("L", 3)
  })
}

test "a cut is one garment in a comparison, and not the same one as a product with its id" {
  with_pea(() => {
    for color in ["blue", "black"] {
      _ = list_product(color, ["M", "L"])
      _ = buy("ann-{color}", "ann", color, "L")
      _ = buy("ed-{color}", "ed", color, "L")
    }

    _ = buy("ed-shirt", "ed", "shirt", "S")
    _ = buy("ed-coat", "ed", "coat", "L")
    expect answer("ann", "coat") == ("L", 4)
    _ = list_cut("shirt", ["blue", "black"])
    expect answer("ann", "coat") == ("L", 3)
  })
}

test "a rush that's spread over a cut's products holds up no write, and no other page" {
  set_time_limit(5m)
  colors = List.filled_by(each(4, 200), n => "color{n}")
  with_pea(() => {
    for color in colors { _ = list_product(color, ["M"]) }
    expect list_cut("shirt", colors).status() == 204
    rush = colors.map(color => "/products/{color}/recommendation?shopper_id=ann")
    expect delay_in_rush(storefront(), rush, () => send_back("bo-coat", "too_small")) < 500ms
    for product in ["shirt", "coat"] {
      expect delay_in_rush(storefront(), rush, () => ask_size("ann", product)) < 500ms
    }
  })
}

test "a rush on a cut holds up no other page, whatever the cut's id is" {
  set_time_limit(5m)
  id = each("denim", "lookups")
  with_pea(() => {
    _ = list_product("jeans", ["M"])
    expect list_cut(id, ["jeans"]).status() == 204
    delay = delay_in_rush(storefront(), ["/products/jeans/recommendation?shopper_id=ann"], () => {
      wait(1s)  // By then, the rush has found its cut and is in that queue.
      ask_size("ann", "shirt")
    })

    expect delay < 500ms
  })
}

test "a page with a bad id spoils no other page's lookup" {
  with_pea(() => {
    set_peer("sql", :slow(100ms))
    ids = ["coat", "shirt", "a%00", "red", "%FF", "hat", "coat"]
    expect tasks.map(ids, id => ask_size("ann", id).status()) == [200, 200, 400, 200, 400, 404, 200]
  })
}

// In the cut, L wins and is ruled out by Ann's return of red. Alone, the coat gives her L. An
// answer with one's votes or chart and the other's returns is neither of those.
test "a page sees its cut wholly before a change or wholly after it" {
  set_time_limit(5m)
  (before, after): (List<Text>, List<Text>) =
    each(([], ["coat", "red"]), (["coat", "red"], []), (["coat"], ["coat", "red"]))
  with_pea(() => {
    _ = buy_and_return("ann-red", "ann", "red", "XL", "too_small")
    whole = [after, before].map(members => {
      _ = list_cut("pea", members)
      ask_size("ann", "coat").body
    })

    (answers, status) = simulate(only: [], () => {
      tasks.all(
        () => tasks.map_index(3, _ => ask_size("ann", "coat").body),
        () => list_cut("pea", after).status(),
      )
    })

    expect status == 204 and answers.all(body => whole.has(body))
  })
}

test "a product may join or leave its cut while its page waits for a turn" {
  (before, after, last): (List<Text>, List<Text>, Str) =
    each(([], ["coat", "red"], pooled), (["coat", "red"], [], alone))
  with_pea(() => {
    _ = list_cut("pea", before)
    set_peer("sql", :slow(100ms))
    (answers, _) = tasks.all(
      () => tasks.map_index(150, _ => ask_size("ann", "coat").body),
      () => {
        wait(1s)
        list_cut("pea", after)
      },
    )

    expect Set.of(answers) == Set.of([Text(alone), Text(pooled)])
    expect ask_size("ann", "coat").body == last
  })
}

test "whatever fails, a size isn't offered once a product that it was returned in has joined" {
  set_time_limit(5m)
  with_pea(() => {
    _ = list_cut("pea", ["coat"])
    _ = buy_and_return("ann-red", "ann", "red", "L", "too_small")
    (sent, asked) = simulate(() => (list_cut("pea", ["red", "coat"]), ask_size("ann", "coat")))
    expect becomes_true(5m, () => ask_size("ann", "coat").end is :status(200))
    expect ask_size("ann", "coat").text_at("cut_id") == "pea"
    if sent.end is :status(204) {
      if asked.end is :status(200) { expect asked.text_at("why_not") == "ruled_out" }
    } else {
      expect list_cut("pea", ["red", "coat"]).status() == 204
    }

    expect answer("ann", "coat") == ("ruled_out", 3)
  })
}
