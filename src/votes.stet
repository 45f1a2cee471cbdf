// The SQL that finds the comparable shoppers, and the vote of each. These are parts of a statement,
// and nothing here runs one.
import sql { Row, Sql }
import ./access { Purchases }
import ./garments { Garment }
import ./returns { Misfit }

const is_kept: Sql = "(return_reason is null and window_closes_at < now())"

pub fn kept_among(purchases: sql.Rows<Purchases>) -> sql.Rows<Purchases> {
  purchases.where("{is_kept}")
}

// `fit` is kept, too_small or too_large.
pub data Outcome { shopper_id: Text, size: Text, purchased_at: Moment, fit: Text }
pub Outcome is Row

// The purchases of a garment that say something about its sizes.
//
// A search by shopper or by product alone is written `key between x and x order by key`, where x is
// another row's column. Postgres takes that for a narrow range whatever its statistics say, and so
// uses the index that begins with the key. With `key = x`, if one value has had every purchase, it
// finds it as cheap to read all of the other index, and may do that for each buyer.
fn outcomes_of(evidence: sql.Rows<Purchases>, garment: Garment) -> sql.Rows<Outcome> {
  (too_small, too_large) = (Misfit.too_small.reasons(), Misfit.too_large.reasons())
  """
    select outcome.* from unnest({garment.product_ids()}) as wanted (id), lateral (
      select shopper_id, size, purchased_at,
        case when {is_kept} then 'kept'
          when return_reason = any({too_small}) then 'too_small' else 'too_large' end as fit
      from {evidence}
      where product_id between wanted.id and wanted.id
        and ({is_kept} or return_reason = any({too_small + too_large}))
      order by product_id) outcome
    """
}

// Each buyer's vote is one purchase of the garment: the latest that they kept, or failing that, the
// latest that they sent back for its fit. Within an order, it's the largest size. But if that was
// too large, it's the smallest that was, since that speaks against all of them.
fn votes_on(evidence: sql.Rows<Purchases>, garment: Garment) -> sql.Rows<Outcome> {
  """
    with chart as materialized (select label, position from {garment.sizes()} chart)
    select distinct on (shopper_id) shopper_id, size, purchased_at, fit
    from (
      select *, (select position from chart where label = outcome.size)
      from {outcomes_of(evidence, garment)} outcome) outcome
    order by shopper_id, fit = 'kept' desc, purchased_at desc,
      max(position) over (partition by shopper_id, purchased_at, fit) desc, fit desc,
      case fit when 'too_large' then position else -position end
    """
}

// The votes of those others who kept the shopper's size in most of the garments that both kept.
// The garment that's being sized isn't one of those, since its buyers would then be chosen by the
// very size that they're asked about.
//
// This reads the shopper's history once, and each buyer's once, whatever Postgres guesses of their
// lengths. As a join, it would go through everyone who shares a garment with the shopper.
// - `vote` is materialized, or a buyer's history would be read for each copy that they bought.
// - `history` and `theirs` search with `between`, for the reason given at `outcomes_of`. That needs
//   another row's column, so `history` unnests the shopper's id from an array. Postgres would look
//   a plain value up in its statistics.
// - `elsewhere` is `history` without this garment. It's a step of its own so that a cut's ids are
//   gone through once for each product and size, and not for each of a large account's purchases.
// - `wardrobe` is one JSON object, from garment to sizes. Postgres would search a large
//   `in (select …)` row by row. It's null for a shopper with no history, which spares the rest.
// - `aliases` is another, from each product in the shopper's cuts to the one that stands for its
//   cut. A cut's own id wouldn't do, since a product may have the same.
pub fn comparable_votes(
  evidence: sql.Rows<Purchases>,
  shopper_id: Str,
  garment: Garment,
) -> sql.Rows<Outcome> {
  (kept, members) = (kept_among(evidence), access.members())
  """
    with vote as materialized (select * from {votes_on(evidence, garment)} vote),
    history as materialized (
      select distinct product_id, size from unnest(array[{shopper_id}]) as asker (id), lateral (
        select product_id, size from {kept}
        where shopper_id between asker.id and asker.id order by shopper_id) mine),
    elsewhere as materialized (
      select * from history where product_id <> all({garment.product_ids()})),
    own_cut as (
      select distinct (select cut_id from {members} where product_id = elsewhere.product_id)
      from elsewhere),
    pooled as materialized (
      select jsonb_object_agg(product_id, alias) as aliases
      from own_cut, lateral (
        select product_id, min(product_id) over () as alias from {members}
        where cut_id = own_cut.cut_id) member),
    shopper as materialized (
      select jsonb_object_agg(garment, sizes) as wardrobe
      from (
        select coalesce((select aliases from pooled) ->> product_id, product_id) as garment,
          array_agg(distinct size) as sizes
        from elsewhere group by 1) own_garment)
    select * from vote
    where shopper_id <> {shopper_id} and (select wardrobe from shopper) is not null and (
      select 2 * count(distinct garment)
          filter (where ((select wardrobe from shopper) -> garment) ? size)
        > count(distinct garment)
      from (
        select coalesce((select aliases from pooled) ->> product_id, product_id) as garment, size
        from {kept} where shopper_id between vote.shopper_id and vote.shopper_id
        order by shopper_id) theirs
      where (select wardrobe from shopper) ? garment)
    """
}
