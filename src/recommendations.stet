// The product page's route. The database finds the comparable shoppers and counts their votes, so
// that only a row for each size is read however many there are. sizing.stet then decides.
import error
import sql { Row }
import server/db { Tx }
import server/http
import server/verbs { Verbs }
import ./access { Purchases, Storefront }
import ./catalog { RetailerId }
import ./returns { Misfit, Reason }
import ./sizing { Recommendation, Returned, Tally }
import ./turns

pub fn add_routes(edit router: http.Router<Text>) {
  // With a limit of its own, a request that waits its turn isn't one of the 512 that may run at
  // once.
  router.with(http.Options { time_limit: 30s }, group => {
    group.query("GET /products/:id/recommendation", recommend)
  })
}

data ForShopper is http.Query { shopper_id: RetailerId }

fn recommend(caller: Storefront, edit tx: Tx, id: RetailerId, query: ForShopper) -> Recommendation {
  // The reply is sizing.stet's choice, from the votes that were counted for this shopper and
  // product.
  claim if succeeds {
    any sizing.recommend(_, _, _) returned chosen { chosen == result }
  }

  claim before sizing.recommend(tallies, _, _) {
    count_votes(_, _, query.shopper_id, id) returned tallies
  }

  // The choice is given a whole list of returns that was read, and they're all this product's.
  claim before misfits(_, _, product_id) { product_id == id }
  claim before sizing.recommend(_, own, _) { misfits(_, _, _) returned own }

  // The gifts are this shopper's, and only a size that came back as too small is withheld for one.
  claim before access.gifts_from(_, giver) { giver == query.shopper_id }
  claim before sizing.recommend(_, _, gift_sizes) {
    any misfits(_, _, _) returned gifts {
      every size in gift_sizes {
        any gift in gifts { gift.size == size and gift.misfit is :too_small }
      }
    }
  }

  // No size is given unless the returns could be read, and it's none that came back as too small.
  claim if succeeds { misfits never failed }
  claim every misfits(_, _, _) returned found {
    if succeeds {
      every own in found {
        if own.misfit is :too_small { result.size != some(own.size) }
      }
    }
  }

  evidence = access.evidence_for_sizing(caller)

  // This has to be the first read, since `tx` holds a connection from then on.
  chart = turns.run("product {id}", () => count_votes(edit tx, evidence, query.shopper_id, id))
  if chart.is_empty() { fail error.not_found() }  // Every product has a size.

  returned = misfits(edit tx, evidence.where("shopper_id = {query.shopper_id}"), id)
  small_gifts = misfits(edit tx, access.gifts_from(caller, query.shopper_id), id)
    .filter(gift => gift.misfit is :too_small)
    .map(gift => gift.size)

  sizing.recommend(chart, returned, small_gifts)
}

data SizeAndReason is Row { size: Text, return_reason: Reason }

// The sizes of a product that were sent back for their fit, among these purchases.
fn misfits(edit tx: Tx, purchases: sql.Rows<Purchases>, product_id: Str) -> List<Returned> {
  rows = tx.all<SizeAndReason>("""
    select distinct size, return_reason from {purchases}
    where product_id = {product_id} and return_reason is not null
    """)

  rows.filter_map(row => Returned { size: row.size, misfit: try row.return_reason.misfit })
}

fn kept_among(purchases: sql.Rows<Purchases>) -> sql.Rows<Purchases> {
  purchases.where("return_reason is null and window_closes_at < now()")
}

// `fit` is kept, too_small or too_large.
data Outcome is Row { shopper_id: Text, size: Text, purchased_at: Moment, fit: Text }

// The purchases of a product that say something about its sizes.
fn outcomes_of(evidence: sql.Rows<Purchases>, product_id: Str) -> sql.Rows<Outcome> {
  (too_small, too_large) = (Misfit.too_small.reasons(), Misfit.too_large.reasons())
  """
    select shopper_id, size, purchased_at, 'kept' as fit from {kept_among(evidence)}
    where product_id = {product_id}
    union all
    select shopper_id, size, purchased_at,
      case when return_reason = any({too_small}) then 'too_small' else 'too_large' end
    from {evidence}
    where product_id = {product_id} and return_reason = any({too_small + too_large})
    """
}

// Each buyer's vote is one purchase of the product: the latest that they kept, or failing that, the
// latest that they sent back for its fit. Within an order, it's the largest size. But if that was
// too large, it's the smallest that was, since that speaks against all of them.
fn votes_on(evidence: sql.Rows<Purchases>, product_id: Str) -> sql.Rows<Outcome> {
  """
    with chart as materialized (
      select label, position from {access.sizes()} where product_id = {product_id})
    select distinct on (shopper_id) shopper_id, size, purchased_at, fit
    from (
      select *, (select position from chart where label = outcome.size)
      from {outcomes_of(evidence, product_id)} outcome) outcome
    order by shopper_id, fit = 'kept' desc, purchased_at desc,
      max(position) over (partition by shopper_id, purchased_at, fit) desc, fit desc,
      case fit when 'too_large' then position else -position end
    """
}

// The votes of those others who kept the shopper's size in most of the garments that both kept.
// The product that's being sized isn't one of those, since its buyers would then be chosen by the
// very size that they're asked about.
//
// This reads the shopper's history once, and each buyer's once, whatever Postgres guesses of their
// lengths. As a join, it would go through everyone who shares a garment with the shopper.
// - `vote` is materialized, or a buyer's history would be read for each copy that they bought.
// - `wardrobe` is one JSON object, from product to sizes. Postgres would search a large
//   `in (select …)` row by row. It's null for a shopper with no history, which spares the rest.
fn comparable_votes(
  evidence: sql.Rows<Purchases>,
  shopper_id: Str,
  product_id: Str,
) -> sql.Rows<Outcome> {
  kept = kept_among(evidence)
  mine = kept.where("shopper_id = {shopper_id} and product_id <> {product_id}")
  """
    with vote as materialized (select * from {votes_on(evidence, product_id)} vote),
    shopper as materialized (
      select jsonb_object_agg(product_id, sizes) as wardrobe
      from (select product_id, array_agg(distinct size) as sizes from {mine} group by 1) garment)
    select * from vote
    where shopper_id <> {shopper_id} and (select wardrobe from shopper) is not null and (
      select 2 * count(distinct product_id)
          filter (where ((select wardrobe from shopper) -> product_id) ? size)
        > count(distinct product_id)
      from {kept} theirs
      where theirs.shopper_id = vote.shopper_id and (select wardrobe from shopper) ? product_id)
    """
}

fn count_votes(
  edit tx: Tx,
  evidence: sql.Rows<Purchases>,
  shopper_id: Str,
  product_id: Str,
) -> List<Tally> {
  tx.all<Tally>("""
    with vote as materialized (
      select size, fit from {comparable_votes(evidence, shopper_id, product_id)} vote)
    select label as size,
      count(*) filter (where fit = 'kept') as kept,
      count(*) filter (where fit = 'too_small') as too_small,
      count(*) filter (where fit = 'too_large') as too_large
    from {access.sizes()} left join vote on vote.size = label
    where product_id = {product_id}
    group by label, position order by position
    """)
}
