// Compares the server with a slow, plain reading of the rules, on random order histories. The model
// shares no code with the server.
import json
import random
import server/scenarios
import ./shop { ask_size, buy, list_product, send_back, with_server }

with scenarios

const products: List<Text> = ["shirt", "coat", "jeans"]
const labels: List<Text> = ["S", "M", "L"]
const shopper_count = 16
const small_reasons: List<Text> = ["too_small", "too_tight", "too_short"]
const large_reasons: List<Text> = ["too_large", "too_loose", "too_long"]
const other_reasons: List<Text> = ["damaged", "changed_mind", "other", "canceled"]

data Sale { shopper: Int, product: Text, size: Int, days_ago: Int, is_gift: Bool, reason: Text? }

fn Sale.is_kept(self) -> Bool { not @is_gift and @reason is none and @days_ago > 30 }
fn Sale.was_small(self) -> Bool { @reason is some(reason) and small_reasons.has(reason) }
fn Sale.was_large(self) -> Bool { @reason is some(reason) and large_reasons.has(reason) }

fn kept_sizes(sales: [Sale], shopper: Int, product: Str) -> List<Int> {
  sales.filter(s => s.shopper == shopper and s.product == product and s.is_kept()).map(s => s.size)
}

fn is_comparable(sales: [Sale], shopper: Int, other: Int, wanted: Str) -> Bool {
  var lead = 0
  for product in products {
    (mine, theirs) = (kept_sizes(sales, shopper, product), kept_sizes(sales, other, product))
    if product == wanted or mine.is_empty() or theirs.is_empty() { continue }
    lead += if mine.any(size => theirs.has(size)) { 1 } else { -1 }
  }

  other != shopper and lead > 0
}

fn votes_for(sales: [Sale], shopper: Int, wanted: Str) -> List<Sale> {
  var votes = List<Sale>()
  for other in 0..shopper_count {
    if not is_comparable(sales, shopper, other, wanted) { continue }
    theirs = sales.filter(s => s.shopper == other and s.product == wanted and not s.is_gift)
    outcomes = theirs.filter(s => s.is_kept() or s.was_small() or s.was_large())
    if outcomes.max_by(s => (s.is_kept(), -s.days_ago, s.size, s.was_small())) is some(vote) {
      votes.push(vote)
    }
  }

  votes
}

fn Sale.speaks_against(self, size: Int) -> Bool {
  (@was_small() and size <= @size) or (@was_large() and size >= @size)
}

fn size_for(votes: [Sale], own: [Sale]) -> Text? {
  scores = List.filled_by(labels.size, size => {
    keepers = votes.count(vote => vote.is_kept() and vote.size == size)
    is_backed = keepers >= 3 and keepers > votes.count(vote => vote.speaks_against(size))
    is_allowed = not own.any(sale => not sale.is_gift and sale.speaks_against(size))
    if is_backed and is_allowed { keepers } else { 0 }
  })

  best = try scores.find_max_by(score => score)
  if scores[best] == 0 or scores.count(score => score == scores[best]) > 1 { return none }
  if own.any(sale => sale.was_small() and sale.size == best) { return none }
  labels[best]
}

// Most shoppers take their usual size, so that there's often a size to recommend.
fn random_sales(seed: u64) -> List<Sale> {
  var rng = random.new(seed), sales = List<Sale>()
  reasons = small_reasons + large_reasons + other_reasons
  for _ in 0..140 {
    shopper = rng.below(shopper_count)
    usual = if shopper < 12 { 1 } else { 2 }
    sales.push(Sale {
      shopper,
      product: products[rng.below(products.size)],
      size: if rng.below(4) == 0 { rng.below(labels.size) } else { usual },
      days_ago: [29, 31, 31, 60, 60, 400][rng.below(6)],
      is_gift: rng.below(8) == 0,
      reason: if rng.below(3) == 0 { reasons[rng.below(reasons.size)] } else { none },
    })
  }

  sales
}

// Returns how many of the answers named a size.
fn compare(sales: [Sale]) -> Int {
  now = Clock.now()
  for product in products { _ = list_product(product, labels) }
  for id, sale in sales {
    (shopper, size) = ("{sale.shopper}", labels[sale.size])
    bought = buy("{id}", shopper, sale.product, size, sale.days_ago, sale.is_gift, now)
    expect bought.status() == 204
    if sale.reason is some(reason) { expect send_back("{id}", reason).status() == 204 }
  }

  var named = 0
  for shopper in 0..shopper_count {
    for product in products {
      reply = ask_size("{shopper}", product)
      votes = votes_for(sales, shopper, product)
      expect reply.int_at("voters") == votes.size
      for size in 0..labels.size {
        here = votes.filter(vote => vote.size == size)
        expect reply.int_at("votes.{size}.kept") == here.count(vote => vote.is_kept())
        expect reply.int_at("votes.{size}.too_small") == here.count(vote => vote.was_small())
        expect reply.int_at("votes.{size}.too_large") == here.count(vote => vote.was_large())
      }

      expected = size_for(votes, sales.filter(s => s.shopper == shopper and s.product == product))
      expect reply.json_at("size") == json.encode(expected)
      if expected is not none { named += 1 }
    }
  }

  named
}

test "the server's answers agree with the model's" (seed: u64) {
  set_time_limit(5m)
  with_server(() => { _ = compare(random_sales(seed)) })
}

test "a random history has answers with a size, and answers without" {
  with_server(() => { expect 5 <= compare(random_sales(1)) <= 43 })
}
