// Compares the server's recommendations with a slow, plain reading of the rules, on random order
// histories. The model shares no code with the server.
import json
import server/scenarios
import ./history { Sale, Shop, products, shopper_count }
import ./shop { ask_size, with_server }

with scenarios

fn kept_sizes(sales: [Sale], shopper: Int, product: Str) -> List<Text> {
  sales.filter(s => s.shopper == shopper and s.product == product and s.is_kept()).map(s => s.size)
}

fn is_comparable(sales: [Sale], shopper: Int, other: Int, wanted: Str) -> Bool {
  var lead = 0
  for product in products {
    (mine, theirs) = (kept_sizes(sales, shopper, product), kept_sizes(sales, other, product))
    if product == wanted or mine.is_empty() or theirs.is_empty() { continue }
    lead += if mine.any(size => theirs.has(size)) { 1 } else { -1 }
  }

  other != shopper and lead > 0
}

fn rank(chart: [Text], size: Text) -> Int { chart.find(size) else panic("a sold size is listed") }

fn votes_for(chart: [Text], sales: [Sale], shopper: Int, wanted: Str) -> List<Sale> {
  var votes = List<Sale>()
  for other in 0..shopper_count {
    if not is_comparable(sales, shopper, other, wanted) { continue }
    theirs = sales.filter(s => s.shopper == other and s.product == wanted and not s.is_gift)
    outcomes = theirs.filter(s => s.is_kept() or s.was_small() or s.was_large())
    best = outcomes.max_by(s => (s.is_kept(), -s.days_ago, rank(chart, s.size), s.was_small()))
    if best is some(vote) { votes.push(vote) }
  }

  votes
}

fn speaks_against(chart: [Text], sale: Sale, size: Text) -> Bool {
  (sale.was_small() and rank(chart, size) <= rank(chart, sale.size))
    or (sale.was_large() and rank(chart, size) >= rank(chart, sale.size))
}

fn keepers(votes: [Sale], size: Str) -> Int { votes.count(v => v.is_kept() and v.size == size) }

fn size_for(chart: [Text], votes: [Sale], own: [Sale]) -> Text? {
  scores = chart.map(size => {
    kept = keepers(votes, size)
    is_backed = kept >= 3 and kept > votes.count(vote => speaks_against(chart, vote, size))
    is_allowed = not own.any(sale => not sale.is_gift and speaks_against(chart, sale, size))
    if is_backed and is_allowed { kept } else { 0 }
  })

  best = try scores.find_max_by(score => score)
  if scores[best] == 0 or scores.count(score => score == scores[best]) > 1 { return none }
  if own.any(sale => sale.was_small() and sale.size == chart[best]) { return none }
  chart[best]
}

// Returns how many of the answers named a size.
fn compare(shop: Shop) -> Int {
  var named = 0
  for shopper in 0..shopper_count {
    for product, chart in shop.charts {
      reply = ask_size("{shopper}", product)
      votes = votes_for(chart, shop.sales, shopper, product)
      expect reply.int_at("voters") == votes.size
      for at, size in chart {
        here = votes.filter(vote => vote.size == size)
        expect reply.int_at("votes.{at}.kept") == here.count(vote => vote.is_kept())
        expect reply.int_at("votes.{at}.too_small") == here.count(vote => vote.was_small())
        expect reply.int_at("votes.{at}.too_large") == here.count(vote => vote.was_large())
      }

      own = shop.sales.filter(s => s.shopper == shopper and s.product == product)
      expected = size_for(chart, votes, own)
      expect reply.json_at("size") == json.encode(expected)
      if expected is not none { named += 1 }
    }
  }

  named
}

test "the server's answers agree with the model's, before and after corrections" (seed: u64) {
  set_time_limit(5m)
  with_server(() => {
    var shop = Shop.open(seed)
    _ = compare(shop)
    shop.carry_on()
    _ = compare(shop)
  })
}

test "a random history has answers with a size, and answers without" {
  with_server(() => { expect 5 <= compare(Shop.open(1)) <= 43 })
}
