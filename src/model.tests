// Compares the server's recommendations with a slow, plain reading of the rules, on random order
// histories. The model shares no code with the server.
import json { Json }
import server/scenarios
import ./history { Cut, Sale, Shop, shopper_count }
import ./shop { ask_size, with_server }

with scenarios

fn kept_sizes(sales: [Sale], shopper: Int, garment: Cut) -> List<Text> {
  sales
    .filter(s => s.shopper == shopper and garment.products.has(s.product) and s.is_kept())
    .map(s => s.size)
}

fn is_comparable(shop: Shop, shopper: Int, other: Int, wanted: Cut) -> Bool {
  var lead = 0
  for garment in Set.of(shop.charts.keys().map(product => shop.garment_of(product))) {
    (mine, theirs) =
      (kept_sizes(shop.sales, shopper, garment), kept_sizes(shop.sales, other, garment))
    if garment == wanted or mine.is_empty() or theirs.is_empty() { continue }
    lead += if mine.any(size => theirs.has(size)) { 1 } else { -1 }
  }

  other != shopper and lead > 0
}

fn rank(chart: [Text], size: Text) -> Int { chart.find(size) else panic("a sold size is listed") }

fn votes_for(shop: Shop, shopper: Int, wanted: Cut) -> List<Sale> {
  (chart, sales) = (wanted.sizes, shop.sales.filter(s => wanted.products.has(s.product)))
  var votes = List<Sale>()
  for other in 0..shopper_count {
    if not is_comparable(shop, shopper, other, wanted) { continue }
    theirs = sales.filter(s => s.shopper == other and not s.is_gift)
    outcomes = theirs.filter(s => s.is_kept() or s.was_small() or s.was_large())
    best = outcomes.max_by(s => (s.is_kept(), -s.days_ago, rank(chart, s.size), s.was_small()))
    vote = best else continue
    too_large_with_it =
      outcomes.filter(s => vote.was_large() and s.was_large() and s.days_ago == vote.days_ago)
    votes.push(too_large_with_it.min_by(s => rank(chart, s.size)) else vote)
  }

  votes
}

fn speaks_against(chart: [Text], sale: Sale, size: Text) -> Bool {
  (sale.was_small() and rank(chart, size) <= rank(chart, sale.size))
    or (sale.was_large() and rank(chart, size) >= rank(chart, sale.size))
}

fn keepers(votes: [Sale], size: Str) -> Int { votes.count(v => v.is_kept() and v.size == size) }

// The whole reply. Comparing all of it also shows that the server sends nothing else.
data Counts { size: Text, kept: Int, too_small: Int, too_large: Int }

data Answer {
  size: Text? = none,
  why_not: Text? = none,
  based_on: Text?? = none,
  voters: Int,
  votes: List<Counts>,
  cut_id: Text?? = none,
}

Answer is Json { writes_null = true }

fn counts_for(votes: [Sale], size: Text) -> Counts {
  Counts {
    size,
    kept: keepers(votes, size),
    too_small: votes.count(vote => vote.size == size and vote.was_small()),
    too_large: votes.count(vote => vote.size == size and vote.was_large()),
  }
}

// The size that the shopper last kept, if they may be offered it.
fn own_size(chart: [Text], own: [Sale], made_in: [Text]) -> Text? {
  kept = own.filter(sale => sale.is_kept())
  size = (try kept.max_by(sale => (-sale.days_ago, rank(chart, sale.size)))).size
  is_withheld = own.any(sale => {
    if sale.is_gift {
      sale.was_small() and sale.size == size
    } else {
      speaks_against(chart, sale, size)
    }
  })

  if is_withheld or not made_in.has(size) { none } else { size }
}

fn answer_for(chart: [Text], votes: [Sale], own: [Sale], made_in: [Text]) -> Answer {
  counted = Answer { voters: votes.size, votes: chart.map(size => counts_for(votes, size)) }
  popular = chart.filter(size => keepers(votes, size) >= 3)
  if popular.is_empty() {
    size = own_size(chart, own, made_in) else return Answer { ..counted, why_not: "too_few_votes" }
    return Answer { ..counted, size, based_on: some(some("own_purchase")) }
  }

  backed = popular.filter(size => {
    keepers(votes, size) > votes.count(vote => speaks_against(chart, vote, size))
  })

  if backed.is_empty() { return Answer { ..counted, why_not: "no_agreement" } }

  allowed =
    backed.filter(size => not own.any(s => not s.is_gift and speaks_against(chart, s, size)))
  if allowed.is_empty() { return Answer { ..counted, why_not: "ruled_out" } }

  [best] = allowed.filter(a => allowed.all(b => keepers(votes, a) >= keepers(votes, b)))
    else return Answer { ..counted, why_not: "no_agreement" }

  is_withheld = own.any(sale => sale.was_small() and sale.size == best)
  is_rare = backed.any(size => 10 * keepers(votes, best) < keepers(votes, size))
  if is_withheld or is_rare {
    Answer { ..counted, why_not: "ruled_out" }
  } else if not made_in.has(best) {
    Answer { ..counted, why_not: "not_made" }
  } else {
    Answer { ..counted, size: best }
  }
}

// Asks about each product for each shopper, and returns the answers.
fn compare(shop: Shop) -> List<Answer> {
  var answers = List<Answer>()
  for shopper in 0..shopper_count {
    for product, chart in shop.charts {
      garment = shop.garment_of(product)
      own = shop.sales.filter(s => s.shopper == shopper and garment.products.has(s.product))
      var expected = answer_for(garment.sizes, votes_for(shop, shopper, garment), own, chart)
      if shop.cut_of(product) is some(id) { expected.cut_id = some(some(id)) }
      expect ask_size("{shopper}", product).body == json.encode(expected)
      answers.push(expected)
    }
  }

  answers
}

test "the server's answers agree with the model's, before and after corrections" (seed: u64) {
  set_time_limit(5m)
  with_server(() => {
    var shop = Shop.open(seed)
    _ = compare(shop)
    shop.carry_on()
    _ = compare(shop)
  })
}

test "a random history has answers with a size, and each reason for giving none" {
  with_server(() => {
    answers = compare(Shop.open(1))
    expect 5 <= answers.count(answer => answer.size is not none and answer.based_on is none) <= 43
    expect answers.any(answer => answer.based_on is not none)
    for doubt in ["too_few_votes", "no_agreement", "ruled_out"] {
      expect answers.any(answer => answer.why_not == some(doubt))
    }
  })
}

test "they agree in a shop with cuts too, as products join and leave" (seed: u64) {
  set_time_limit(5m)
  with_server(() => {
    var shop = Shop.open(seed)
    shop.add_cuts()
    _ = compare(shop)
    shop.carry_on()
    shop.change_cuts()
    _ = compare(shop)
  })
}

test "random histories have cuts with a size, and with each reason for giving none" {
  set_time_limit(5m)
  var doubts = Set<Text>()
  for seed in 0..10 {
    with_server(() => {
      var shop = Shop.open(u64(seed))
      shop.add_cuts()
      for answer in compare(shop) {
        if answer.cut_id is none { continue }
        doubts.add(answer.why_not else if answer.based_on is none { "a size" } else { "their own" })
      }
    })
  }

  expect doubts
    == Set.of(["a size", "their own", "too_few_votes", "no_agreement", "ruled_out", "not_made"])
}
