// Reads the facts that a product page's size is chosen from. The database counts the votes, so that
// only a row for each size is read however many there are.
import error
import sql { Row }
import server/db { Tx }
import ./access { Purchases }
import ./cut_lookup { Lookup }
import ./garments { Garment }
import ./returns { Reason }
import ./sizing { Kept, Returned, Tally }
import ./turns
import ./votes { comparable_votes, kept_among }

// What's known of each size on a garment's chart. One statement reads it all, which spares each
// page two more.
pub data ChartFacts {
  garment: Garment,
  votes: List<Tally>,     // There's one for each size, with the smallest first.
  made_in: List<Text>,    // The sizes that the one product comes in.
  own_keeps: List<Kept>,  // The latest purchase that the shopper kept in each size.
}

// Waits for the page's turn, and fails with 404 for an unknown product. The product may join or
// leave a cut while it waits, so its garment goes by `tx`, and not by the lookup.
pub fn chart_facts_in_turn(
  edit tx: Tx,
  evidence: sql.Rows<Purchases>,
  shopper_id: Str,
  product_id: Text,
  lookup: Lookup,
) -> ChartFacts {
  claim if succeeds {
    result.garment.product_id == product_id
      and chart_facts(_, _, shopper_id, result.garment) returned some(result)
  }

  turns.run(lookup.queue, spent: lookup.took, () => {
    // A product that's still in no cut spends its turn on one statement.
    if lookup.queue is :product(_) {
      alone = chart_facts(edit tx, evidence, shopper_id, Garment.alone(product_id))
      if alone is some(found) { return found }
    }

    garment = garments.garment_of(edit tx, product_id)
    chart_facts(edit tx, evidence, shopper_id, garment) else fail error.not_found()
  })
}

data SizeFacts is Row { tally: Tally, is_made: Bool, own_purchased_at: Moment? }

// Returns none if there's no such garment. A product that's unknown, or that has joined a cut,
// isn't a garment by itself.
fn chart_facts(
  edit tx: Tx,
  evidence: sql.Rows<Purchases>,
  shopper_id: Str,
  garment: Garment,
) -> ChartFacts? {
  claim if succeeds and result is some(found) { found.garment == garment }

  rows = tx.all<SizeFacts>("""
    with tally as materialized (
      select size, count(*) filter (where fit = 'kept') as kept,
        count(*) filter (where fit = 'too_small') as too_small,
        count(*) filter (where fit = 'too_large') as too_large
      from {comparable_votes(evidence, shopper_id, garment)} vote group by size),
    own_keep as materialized (
      select size, max(purchased_at) as purchased_at from {kept_among(evidence)}
      where shopper_id = {shopper_id} and product_id = any({garment.product_ids()}) group by size)
    select label as size, is_made,
      (select purchased_at from own_keep where own_keep.size = chart.label) as own_purchased_at,
      coalesce(kept, 0) as kept, coalesce(too_small, 0) as too_small,
      coalesce(too_large, 0) as too_large
    from {garment.sizes()} chart left join tally on tally.size = label order by position
    """)

  if rows.is_empty() { return none }  // Every garment has a size.

  made_in = rows.filter(row => row.is_made).map(row => row.tally.size)
  own_keeps =
    rows.filter_map(row => Kept { size: row.tally.size, purchased_at: try row.own_purchased_at })
  ChartFacts { garment, votes: rows.map(row => row.tally), made_in, own_keeps }
}

data SizeAndReason is Row { size: Text, return_reason: Reason }

// The sizes of a garment that were sent back for their fit, among these purchases.
pub fn misfits(edit tx: Tx, purchases: sql.Rows<Purchases>, garment: Garment) -> List<Returned> {
  rows = tx.all<SizeAndReason>("""
    select distinct size, return_reason from {purchases}
    where product_id = any({garment.product_ids()}) and return_reason is not null
    """)

  rows.filter_map(row => Returned { size: row.size, misfit: try row.return_reason.misfit })
}
