// With too few votes, a shopper gets the size that they last kept.
import tasks
import server/scenarios { becomes_true, day, move_clock }
import ./shop {
  answer, ask_size, buy, buy_and_return, list_cut, send_back, size_or_doubt, with_pea,
}

with scenarios

test "a shopper with too few votes gets the size that they kept, and isn't one of the voters" {
  with_pea(() => {
    for product in ["coat", "red"] {
      expect ask_size("bo", product).body
        == `{"size":"L","why_not":null,"based_on":"own_purchase","voters":2,"votes":[`
          + `{"size":"M","kept":0,"too_small":0,"too_large":0},`
          + `{"size":"L","kept":2,"too_small":0,"too_large":0},`
          + `{"size":"XL","kept":0,"too_small":0,"too_large":0}],"cut_id":"pea"}`
    }

    expect answer("ann", "shirt") == ("own M", 0)
      and not ask_size("ann", "shirt").contains("cut_id")
    expect ask_size("ann", "red").body
      == `{"size":"L","why_not":null,"voters":3,"votes":[`
        + `{"size":"M","kept":0,"too_small":0,"too_large":0},`
        + `{"size":"L","kept":3,"too_small":0,"too_large":0},`
        + `{"size":"XL","kept":0,"too_small":0,"too_large":0}],"cut_id":"pea"}`
  })
}

test "a kept size leaves a cut with its product" {
  with_pea(() => {
    _ = list_cut("pea", [])
    expect answer("bo", "red") == ("too_few_votes", 0)
    expect answer("bo", "coat") == ("own L", 2)
  })
}

test "the last goes by when it was bought, and then by which is largest" {
  with_pea(() => {
    now = Clock.now()
    _ = buy("ed-coat", "ed", "coat", "M", days_ago: 59, now: now)
    _ = buy("ed-red", "ed", "red", "XL", now: now)
    expect answer("ed", "red") == ("own M", 0)
    _ = buy("ed-coat", "ed", "coat", "M", now: now)
    expect answer("ed", "red") == ("own XL", 0)
  })
}

test "a gift wasn't kept, nor was a purchase that can still be returned" {
  with_pea(() => {
    _ = buy("ed-coat", "ed", "coat", "M", is_gift: true)
    expect answer("ed", "coat") == ("too_few_votes", 0)
    _ = buy("ed-coat", "ed", "coat", "M", window_days: 26_500)  // It closes in 2099.
    expect answer("ed", "coat") == ("too_few_votes", 0)
    _ = buy("ed-coat", "ed", "coat", "M")
    expect answer("ed", "coat") == ("own M", 0)
  })
}

test "a purchase that came back damaged or was canceled wasn't kept" {
  with_pea(() => {
    _ = buy("first", "ed", "coat", "M")
    _ = buy_and_return("second", "ed", "coat", "L", "damaged", days_ago: 59)
    expect answer("ed", "coat") == ("own M", 0)
    _ = send_back("first", "canceled")
    expect answer("ed", "coat") == ("too_few_votes", 0)
  })
}

test "a kept size neither overrules the votes nor breaks their tie" {
  with_pea(() => {
    _ = buy("ann-coat", "ann", "coat", "M")
    expect answer("ann", "coat") == ("L", 3)
    for name in ["ed", "flo", "gus"] {
      for product in ["shirt", "coat"] { _ = buy("{name}-{product}", name, product, "M") }
    }

    expect answer("ann", "coat") == ("no_agreement", 6)
  })
}

// Each has a reason, whether it was a gift, and the sizes whose return then withholds L.
const against_l: List<(Text, Bool, List<Text>)> = [
  ("too_tight", false, ["L", "XL"]),
  ("too_loose", false, ["M", "L"]),
  ("too_tight", true, ["L"]),
  ("too_loose", true, []),
]

test "a return anywhere in the cut withholds a kept size as it would a winner, even an old return" {
  (reason, is_gift, withholding) = against_l[each(0..4)]
  (size, days_ago): (Text, Int) = (each("M", "L", "XL"), each(2, 90))
  with_pea(() => {
    _ = buy_and_return("bo-red", "bo", "red", size, reason, days_ago, is_gift)
    expect answer("bo", "coat")
      == (if withholding.has(size) { "too_few_votes" } else { "own L" }, 2)
  })
}

test "a product that isn't made in the last kept size gives no earlier one" {
  with_pea(() => {
    _ = buy("bo-red", "bo", "red", "XL", days_ago: 59)
    expect answer("bo", "red") == ("own XL", 2)
    expect answer("bo", "coat") == ("too_few_votes", 2)
  })
}

test "a newer purchase takes over once its window closes" {
  with_pea(() => {
    _ = buy("bo-red", "bo", "red", "M", days_ago: 29)
    move_clock(day - 1s)
    expect answer("bo", "coat") == ("own L", 2)
    move_clock(2s)
    expect answer("bo", "coat") == ("own M", 2)
  })
}

test "a microsecond later is later, however long ago, and whichever window closed last" {
  now = each(Clock.now(), Moment.from_seconds(-62_167_219_200) + day * 60)  // That's the year 0.
  with_pea(() => {
    _ = buy("ed-coat", "ed", "coat", "M", now: now + 1us, window_days: 1)
    _ = buy("ed-red", "ed", "red", "XL", now: now)
    expect answer("ed", "red") == ("own M", 0)
    _ = buy("ed-again", "ed", "red", "XL", now: now + 2us)
    expect answer("ed", "red") == ("own XL", 0)
  })
}

// A page that saw L both as kept and as returned would give no size.
test "a page sees a late return wholly or not at all" {
  with_pea(() => {
    _ = buy("bo-red", "bo", "red", "XL", days_ago: 90)
    (answers, status) = simulate(only: [], () => {
      tasks.all(
        () => tasks.map_index(2, _ => size_or_doubt("bo", "red")),
        () => send_back("bo-coat", "too_small").status(),
      )
    })

    expect status == 204 and answers.all(size => size == "own L" or size == "own XL")
    expect answer("bo", "red") == ("own XL", 2)
  })
}

test "whatever fails, a size isn't said to be kept once its return has been acknowledged" {
  set_time_limit(5m)
  with_pea(() => {
    (sent, asked) = simulate(() => (send_back("bo-coat", "damaged"), ask_size("bo", "red")))
    expect becomes_true(5m, () => ask_size("bo", "red").end is :status(200))
    if sent.end is :status(204) {
      if asked.end is :status(200) { expect asked.text_at("why_not") == "too_few_votes" }
    } else {
      expect send_back("bo-coat", "damaged").status() == 204
    }

    expect answer("bo", "red") == ("too_few_votes", 2)
  })
}
