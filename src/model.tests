// Compares the server's recommendations with a slow, plain reading of the rules, on random order
// histories. The model shares no code with the server.
import json { Json }
import server/scenarios
import ./history { Sale, Shop, products, shopper_count }
import ./shop { ask_size, with_server }

with scenarios

fn kept_sizes(sales: [Sale], shopper: Int, product: Str) -> List<Text> {
  sales.filter(s => s.shopper == shopper and s.product == product and s.is_kept()).map(s => s.size)
}

fn is_comparable(sales: [Sale], shopper: Int, other: Int, wanted: Str) -> Bool {
  var lead = 0
  for product in products {
    (mine, theirs) = (kept_sizes(sales, shopper, product), kept_sizes(sales, other, product))
    if product == wanted or mine.is_empty() or theirs.is_empty() { continue }
    lead += if mine.any(size => theirs.has(size)) { 1 } else { -1 }
  }

  other != shopper and lead > 0
}

fn rank(chart: [Text], size: Text) -> Int { chart.find(size) else panic("a sold size is listed") }

fn votes_for(chart: [Text], sales: [Sale], shopper: Int, wanted: Str) -> List<Sale> {
  var votes = List<Sale>()
  for other in 0..shopper_count {
    if not is_comparable(sales, shopper, other, wanted) { continue }
    theirs = sales.filter(s => s.shopper == other and s.product == wanted and not s.is_gift)
    outcomes = theirs.filter(s => s.is_kept() or s.was_small() or s.was_large())
    best = outcomes.max_by(s => (s.is_kept(), -s.days_ago, rank(chart, s.size), s.was_small()))
    vote = best else continue
    too_large_with_it =
      outcomes.filter(s => vote.was_large() and s.was_large() and s.days_ago == vote.days_ago)
    votes.push(too_large_with_it.min_by(s => rank(chart, s.size)) else vote)
  }

  votes
}

fn speaks_against(chart: [Text], sale: Sale, size: Text) -> Bool {
  (sale.was_small() and rank(chart, size) <= rank(chart, sale.size))
    or (sale.was_large() and rank(chart, size) >= rank(chart, sale.size))
}

fn keepers(votes: [Sale], size: Str) -> Int { votes.count(v => v.is_kept() and v.size == size) }

// The whole reply. Comparing all of it also shows that the server sends nothing else.
data Counts { size: Text, kept: Int, too_small: Int, too_large: Int }
data Answer { size: Text? = none, why_not: Text? = none, voters: Int, votes: List<Counts> }
Answer is Json { writes_null = true }

fn counts_for(votes: [Sale], size: Text) -> Counts {
  Counts {
    size,
    kept: keepers(votes, size),
    too_small: votes.count(vote => vote.size == size and vote.was_small()),
    too_large: votes.count(vote => vote.size == size and vote.was_large()),
  }
}

fn answer_for(chart: [Text], votes: [Sale], own: [Sale]) -> Answer {
  counted = Answer { voters: votes.size, votes: chart.map(size => counts_for(votes, size)) }
  popular = chart.filter(size => keepers(votes, size) >= 3)
  if popular.is_empty() { return Answer { ..counted, why_not: "too_few_votes" } }

  backed = popular.filter(size => {
    keepers(votes, size) > votes.count(vote => speaks_against(chart, vote, size))
  })

  if backed.is_empty() { return Answer { ..counted, why_not: "no_agreement" } }

  allowed =
    backed.filter(size => not own.any(s => not s.is_gift and speaks_against(chart, s, size)))
  if allowed.is_empty() { return Answer { ..counted, why_not: "ruled_out" } }

  [best] = allowed.filter(a => allowed.all(b => keepers(votes, a) >= keepers(votes, b)))
    else return Answer { ..counted, why_not: "no_agreement" }

  is_withheld = own.any(sale => sale.was_small() and sale.size == best)
  if is_withheld {
    Answer { ..counted, why_not: "ruled_out" }
  } else {
    Answer { ..counted, size: best }
  }
}

// Asks about each product for each shopper, and returns the answers.
fn compare(shop: Shop) -> List<Answer> {
  var answers = List<Answer>()
  for shopper in 0..shopper_count {
    for product, chart in shop.charts {
      own = shop.sales.filter(s => s.shopper == shopper and s.product == product)
      expected = answer_for(chart, votes_for(chart, shop.sales, shopper, product), own)
      expect ask_size("{shopper}", product).body == json.encode(expected)
      answers.push(expected)
    }
  }

  answers
}

test "the server's answers agree with the model's, before and after corrections" (seed: u64) {
  set_time_limit(5m)
  with_server(() => {
    var shop = Shop.open(seed)
    _ = compare(shop)
    shop.carry_on()
    _ = compare(shop)
  })
}

test "a random history has answers with a size, and each reason for giving none" {
  with_server(() => {
    answers = compare(Shop.open(1))
    expect 5 <= answers.count(answer => answer.size is not none) <= 43
    for doubt in ["too_few_votes", "no_agreement", "ruled_out"] {
      expect answers.any(answer => answer.why_not == some(doubt))
    }
  })
}
