import tasks
import server/scenarios { becomes_true, day, move_clock, set_peer }
import ./shop {
  ask_size, buy, buy_and_return, coat_for_ann, delay_in_rush, list_product, merchandiser,
  order_system, send_back, size_or_doubt, storefront, with_example, with_pea,
}

with scenarios

// The example's coat also comes in S and XL here, so there are sizes on both sides of M and L.
fn with_four_sizes(scene: fn()) {
  with_example(() => {
    _ = list_product("coat", ["S", "M", "L", "XL"])
    scene()
  })
}

test "a shopper gets the size that comparable shoppers kept, with the counts and no names" {
  with_example(() => {
    _ = buy("ed-shirt", "ed", "shirt", "M")
    _ = buy_and_return("ed-coat", "ed", "coat", "M", "too_tight")
    expect ask_size("ann", "coat").body
      == `{"size":"L","why_not":null,"voters":4,"votes":[`
        + `{"size":"M","kept":0,"too_small":1,"too_large":0},`
        + `{"size":"L","kept":3,"too_small":0,"too_large":0}]}`
  })
}

test "only the storefront asks, about a listed product and any shopper" {
  with_four_sizes(() => {
    expect ask_size("newcomer", "coat").text_at("why_not") == "too_few_votes"
    expect ask_size("ann", "hat").status() == 404
    expect storefront().get("/products/coat/recommendation").status() == 400
    for other in [merchandiser(), order_system()] {
      expect other.get("/products/coat/recommendation?shopper_id=ann").status() == 403
    }
  })
}

test "a shopper's id is compared exactly, whatever is in it" {
  with_four_sizes(() => {
    odd = "Ann & Bo/+%'é"
    _ = buy("odd-shirt", odd, "shirt", "M")
    expect ask_size(odd.percent_encode(), "coat").text_at("size") == "L"
    for other in ["Ann", "ann%20", "an_"] { expect ask_size(other, "coat").int_at("voters") == 0 }
    for bad in ["", "ann%00", "a".repeat(201)] { expect ask_size(bad, "coat").status() == 400 }
  })
}

test "a shopper's id may have 200 bytes, however few characters that is" {
  with_pea(() => {
    expect size_or_doubt("é".repeat(100).percent_encode(), "coat") == "too_few_votes"
    expect ask_size("é".repeat(101).percent_encode(), "coat").status() == 400
  })
}

// These are the three places where a purchase can count.
const places: List<(Text, Text, Text)> = [
  ("ann", "shirt", "M"),
  ("bo", "shirt", "M"),
  ("bo", "coat", "L"),
]

test "a purchase counts only after its own window closes, and stops if it's returned late" {
  (shopper, product, size) = places[each(0..3)]
  window_days = each(1, 30, 365)
  with_four_sizes(() => {
    id = "{shopper}-{product}"
    _ = buy(id, shopper, product, size, days_ago: window_days - 1, window_days: window_days)
    move_clock(day - 1s)
    expect coat_for_ann() == "too_few_votes"
    move_clock(2s)
    expect coat_for_ann() == "L"
    _ = send_back(id, "damaged")
    expect coat_for_ann() == "too_few_votes"
  })
}

test "a final sale counts at once, and one that can be returned for centuries doesn't" {
  (shopper, product, size) = places[each(0..3)]
  with_four_sizes(() => {
    id = "{shopper}-{product}"
    _ = buy(id, shopper, product, size, days_ago: 10_000, window_days: 2_000_000)
    expect coat_for_ann() == "too_few_votes"
    _ = buy(id, shopper, product, size, days_ago: 0, window_days: 0)
    move_clock(1s)
    expect coat_for_ann() == "L"
  })
}

test "a gift never counts" {
  (shopper, product, size) = places[each(0..3)]
  with_four_sizes(() => {
    _ = buy("{shopper}-{product}", shopper, product, size, is_gift: true)
    expect coat_for_ann() == "too_few_votes"
  })
}

test "a purchase that was sent as a gift counts once that's corrected" {
  (shopper, product, size) = places[each(0..3)]
  with_four_sizes(() => {
    _ = buy("{shopper}-{product}", shopper, product, size, is_gift: true)
    _ = buy("{shopper}-{product}", shopper, product, size, is_gift: false)
    expect coat_for_ann() == "L"
  })
}

test "a shopper has one vote, however much they bought, and none on their own size" {
  with_four_sizes(() => {
    for n in 0..3 {
      _ = buy("more-shirts-{n}", "bo", "shirt", "M")
      _ = buy("more-coats-{n}", "bo", "coat", "XL", days_ago: 40 + n)
    }

    _ = buy("ann-coat", "ann", "coat", "L")
    reply = ask_size("ann", "coat")
    expect reply.int_at("voters") == 3
    expect reply.int_at("votes.2.kept") == 2 and reply.int_at("votes.3.kept") == 1
  })
}

// Three more comparable shoppers each order the coat in all of these sizes, and send them all back.
fn try_on_and_return(sizes: [Text], reason: Str) {
  now = Clock.now()
  for name in ["ed", "flo", "gus"] {
    _ = buy("{name}-shirt", name, "shirt", "M")
    for size in sizes {
      _ = buy_and_return("{name}-{size}", name, "coat", size, reason, now: now)
    }
  }
}

test "voters who found both L and XL too large speak against L" {
  with_four_sizes(() => {
    try_on_and_return(["L", "XL"], "too_large")
    expect coat_for_ann() == "no_agreement"
    expect ask_size("ann", "coat").int_at("votes.2.too_large") == 3
  })
}

test "an order that all came back one way speaks against a size if any garment in it does" {
  (reason, against_l): (Text, List<Text>) =
    each(("too_small", ["L", "XL"]), ("too_large", ["S", "M", "L"]))
  chart: List<Text> = ["S", "M", "L", "XL"]
  ordered = chart.filter(_ => each(false, true))
  with_four_sizes(() => {
    try_on_and_return(ordered, reason)
    is_opposed = ordered.any(size => against_l.has(size))
    expect coat_for_ann() == if is_opposed { "no_agreement" } else { "L" }
    expect ask_size("ann", "coat").int_at("voters") == if ordered.is_empty() { 3 } else { 6 }
  })
}

test "an order that came back both ways votes the way that its largest size did" {
  (tight_size, vote) = each(("S", "votes.1.too_large"), ("L", "votes.2.too_small"))
  with_four_sizes(() => {
    now = Clock.now()
    _ = buy("ed-shirt", "ed", "shirt", "M")
    for (size, reason) in [(tight_size, "too_tight"), ("M", "too_long"), ("L", "too_long")] {
      _ = buy_and_return("{size}-{reason}", "ed", "coat", size, reason, now: now)
    }

    reply = ask_size("ann", "coat")
    expect reply.int_at("voters") == 4 and reply.int_at(vote) == 1
  })
}

test "someone who differs from the shopper as often as they match isn't comparable" {
  with_four_sizes(() => {
    _ = list_product("jeans")
    _ = buy("ann-jeans", "ann", "jeans", "S")
    _ = buy("bo-jeans", "bo", "jeans", "XL")
    expect ask_size("ann", "coat").int_at("voters") == 2
  })
}

test "a size that the shopper returned as too small is withheld at once, even if it was a gift" {
  (reason, is_gift) = (each("too_small", "too_tight", "too_short"), each(false, true))
  with_four_sizes(() => {
    _ = buy("ann-coat", "ann", "coat", "L", days_ago: 2, is_gift: is_gift)
    expect coat_for_ann() == "L"
    _ = send_back("ann-coat", reason)
    expect coat_for_ann() == "ruled_out"
  })
}

test "a return rules out whatever its latest reason says" {
  with_four_sizes(() => {
    _ = buy("ann-coat", "ann", "coat", "XL")
    for (reason, answer) in [
      ("changed_mind", "L"),
      ("too_tight", "ruled_out"),
      ("too_loose", "L"),
      ("too_short", "ruled_out"),
      ("damaged", "L"),
    ] {
      _ = send_back("ann-coat", reason)
      expect coat_for_ann() == answer
    }
  })
}

test "a size stays ruled out, even if the shopper later keeps one" {
  reason = each("too_small", "too_large")
  with_four_sizes(() => {
    _ = buy_and_return("first", "ann", "coat", "L", reason, days_ago: 90)
    _ = buy("second", "ann", "coat", "L")
    expect coat_for_ann() == "ruled_out"
  })
}

test "after a chart is reordered, votes stay with their sizes and returns follow the new order" {
  with_four_sizes(() => {
    _ = buy_and_return("ann-coat", "ann", "coat", "M", "too_small")
    _ = list_product("coat", ["XS", "S", "M", "L"])
    expect coat_for_ann() == "L"

    _ = list_product("coat", ["L", "M"])
    expect coat_for_ann() == "ruled_out"
    expect ask_size("ann", "coat").json_at("votes.0")
      == `{"size":"L","kept":3,"too_small":0,"too_large":0}`
  })
}

// A shopper's own returns and their gifts' are read by two statements. If those didn't share a
// snapshot, a purchase that moved from one kind to the other between them would be in neither.
test "a size that came back too small stays withheld while its gift flag is being corrected" {
  was_gift = each(true, false)
  with_four_sizes(() => {
    _ = buy_and_return("ann-coat", "ann", "coat", "L", "too_small", is_gift: was_gift)
    (answers, status) = simulate(only: [], () => {
      tasks.all(
        () => tasks.map_index(2, _ => coat_for_ann()),
        () => buy("ann-coat", "ann", "coat", "L", is_gift: not was_gift).status(),
      )
    })

    expect status == 204 and answers == ["ruled_out", "ruled_out"]
  })
}

test "whatever fails, a size isn't offered once its return as too small has been acknowledged" {
  set_time_limit(5m)
  with_example(() => {
    _ = buy("ann-coat", "ann", "coat", "L")
    (sent, asked) = simulate(() => (send_back("ann-coat", "too_small"), ask_size("ann", "coat")))
    expect becomes_true(5m, () => ask_size("ann", "coat").end is :status(200))
    if sent.end is :status(204) {
      if asked.end is :status(200) { expect asked.text_at("why_not") == "ruled_out" }
    } else {
      expect send_back("ann-coat", "too_small").status() == 204
    }

    expect coat_for_ann() == "ruled_out"
  })
}

test "a rush on one product's page holds up neither a return nor another product's page" {
  set_time_limit(5m)
  with_four_sizes(() => {
    rush = "/products/coat/recommendation?shopper_id=ann"
    expect delay_in_rush(storefront(), [rush], () => send_back("bo-coat", "too_small")) < 500ms
    expect delay_in_rush(storefront(), [rush], () => ask_size("bo", "shirt"), count: 600) < 500ms
  })
}

test "a page that never gets its turn is told so, and a later one is answered" {
  with_four_sizes(() => {
    set_peer("sql", :slow(4s))
    replies = tasks.map_index(40, _ => ask_size("ann", "coat"))
    expect replies.any(reply => reply.status() == 503 and reply.contains(`"code":"busy"`))

    set_peer("sql", :ok)
    expect coat_for_ann() == "L"
  })
}
