// The product page's route. It reads the facts about a shopper and a product, and sizing.stet then
// chooses a size from those.
import error
import format
import json { Json }
import sql { Row }
import server/db { Tx }
import server/http
import server/verbs { Verbs }
import ./access { Purchases, Storefront }
import ./catalog { RetailerId }
import ./cut_lookup { Lookup }
import ./garments { Garment }
import ./returns { Reason }
import ./sizing { Facts, Kept, Recommendation, Returned, Tally }
import ./turns
import ./votes

pub fn add_routes(edit router: http.Router<Text>) {
  // With a limit of its own, a request that waits its turn isn't one of the 512 that may run at
  // once.
  router.with(http.Options { time_limit: 30s }, group => {
    group.read("GET /products/:id/recommendation", show_recommendation)
  })
}

data ForShopper is http.Query { shopper_id: RetailerId }

data Answer is Json { choice: format.Flat<Recommendation>, cut_id: Text? }

fn show_recommendation(caller: Storefront, id: RetailerId, query: ForShopper) -> Answer {
  claim if succeeds { recommend(_, _, id, query, _) returned result }

  lookup = cut_lookup.find(id)
  db.snapshot(tx => recommend(caller, edit tx, id, query, lookup))
}

fn recommend(
  caller: Storefront,
  edit tx: Tx,
  id: RetailerId,
  query: ForShopper,
  lookup: Lookup,
) -> Answer {
  // The reply is sizing.stet's choice, from the votes and the kept sizes that were read for this
  // shopper and product.
  claim if succeeds {
    any sizing.recommend(_) returned chosen { chosen == result.choice.value }
  }

  claim before sizing.recommend(facts) {
    any count_in_turn(_, _, shopper, product, _) returned counted {
      shopper == query.shopper_id
        and product == id
        and facts.chart == counted.chart
        and facts.made_in == counted.made_in
        and facts.kept == counted.kept
    }
  }

  // The choice is given a whole list of returns that was read, and they're all this garment's.
  claim before misfits(_, _, searched) {
    any count_in_turn(_, _, _, product, _) returned counted {
      product == id and searched == counted.garment
    }
  }

  claim before sizing.recommend(facts) { misfits(_, _, _) returned facts.returned }

  // The gifts are this shopper's, and only a size that came back as too small is withheld for one.
  claim before access.gifts_from(_, giver) { giver == query.shopper_id }
  claim before sizing.recommend(facts) {
    any misfits(_, _, _) returned gifts {
      every size in facts.small_gifts {
        any gift in gifts { gift.size == size and gift.misfit is :too_small }
      }
    }
  }

  // No size is given unless the returns could be read, and it's none that came back as too small.
  claim if succeeds { misfits never failed }
  claim every misfits(_, _, _) returned found {
    if succeeds {
      every own in found {
        if own.misfit is :too_small { result.choice.value.size != some(own.size) }
      }
    }
  }

  // Nor is it one that this product isn't made in.
  claim every count_in_turn(_, _, _, _, _) returned counted {
    if succeeds and result.choice.value.size is some(size) { counted.made_in.has(size) }
  }

  evidence = access.evidence_for_sizing(caller)

  // This has to be the first read, since `tx` holds a connection from then on.
  Count { garment, chart, made_in, kept } =
    count_in_turn(edit tx, evidence, query.shopper_id, id, lookup)
  if chart.is_empty() { fail error.not_found() }  // Every product has a size.

  returned = misfits(edit tx, evidence.where("shopper_id = {query.shopper_id}"), garment)
  small_gifts = misfits(edit tx, access.gifts_from(caller, query.shopper_id), garment)
    .filter(gift => gift.misfit is :too_small)
    .map(gift => gift.size)

  choice = sizing.recommend(Facts { chart, made_in, kept, returned, small_gifts })
  Answer { choice: format.Flat(choice), cut_id: garment.cut_id }
}

// `made_in` has the sizes in `chart` that the one product comes in. `kept` has the latest purchase
// that the shopper kept in each size.
data Count { garment: Garment, chart: List<Tally>, made_in: List<Text>, kept: List<Kept> }

// A cut's products wait in one queue. The product may join or leave a cut while it waits, so what's
// counted goes by `tx`, and not by the lookup that chose the queue.
fn count_in_turn(
  edit tx: Tx,
  evidence: sql.Rows<Purchases>,
  shopper_id: Str,
  product_id: Text,
  lookup: Lookup,
) -> Count {
  claim if succeeds {
    result.garment.product_id == product_id
      and count_votes(_, _, shopper_id, result.garment) returned result
  }

  topic: turns.Queue = if lookup.cut_id is some(id) { :cut(id) } else { :product(product_id) }
  turns.run(topic, spent: lookup.took, () => {
    // A product that's in no cut spends its turn on one statement.
    if lookup.cut_id is none {
      counted = count_votes(edit tx, evidence, shopper_id, Garment.alone(product_id))
      if not counted.chart.is_empty() { return counted }
    }

    garment = garments.garment_of(edit tx, product_id)
    count_votes(edit tx, evidence, shopper_id, garment)
  })
}

data SizeAndReason is Row { size: Text, return_reason: Reason }

// The sizes of a garment that were sent back for their fit, among these purchases.
fn misfits(edit tx: Tx, purchases: sql.Rows<Purchases>, garment: Garment) -> List<Returned> {
  rows = tx.all<SizeAndReason>("""
    select distinct size, return_reason from {purchases}
    where product_id = any({garment.product_ids()}) and return_reason is not null
    """)

  rows.filter_map(row => Returned { size: row.size, misfit: try row.return_reason.misfit })
}

data CountedSize is Row { tally: Tally, is_made: Bool, own_purchased_at: Moment? }

// This also reads what the shopper kept of the garment, which spares each page another statement.
fn count_votes(
  edit tx: Tx,
  evidence: sql.Rows<Purchases>,
  shopper_id: Str,
  garment: Garment,
) -> Count {
  claim if succeeds { result.garment == garment }

  rows = tx.all<CountedSize>("""
    with tally as materialized (
      select size, count(*) filter (where fit = 'kept') as kept,
        count(*) filter (where fit = 'too_small') as too_small,
        count(*) filter (where fit = 'too_large') as too_large
      from {votes.comparable_votes(evidence, shopper_id, garment)} vote group by size),
    own as materialized (
      select size, max(purchased_at) as purchased_at from {votes.kept_among(evidence)}
      where shopper_id = {shopper_id} and product_id = any({garment.product_ids()}) group by size)
    select label as size, is_made,
      (select purchased_at from own where own.size = chart.label) as own_purchased_at,
      coalesce(kept, 0) as kept, coalesce(too_small, 0) as too_small,
      coalesce(too_large, 0) as too_large
    from {garment.sizes()} chart left join tally on tally.size = label order by position
    """)

  made_in = rows.filter(row => row.is_made).map(row => row.tally.size)
  kept =
    rows.filter_map(row => Kept { size: row.tally.size, purchased_at: try row.own_purchased_at })
  Count { garment, chart: rows.map(row => row.tally), made_in, kept }
}
