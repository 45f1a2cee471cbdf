// A garment is what a product is sized as: its whole cut, or if it has none, itself.
import sql { Row }
import server/db { Tx }
import ./access
import ./cuts { Member }

// `product_id` is the one product that's being sized, and `products` has all of the garment's.
pub data Garment { product_id: Text, cut_id: Text?, products: List<Text> }

pub fn Garment.alone(product_id: Text) -> Garment {
  Garment { product_id, cut_id: none, products: [product_id] }
}

pub fn garment_of(edit tx: Tx, product_id: Text) -> Garment {
  claim if succeeds { result.product_id == product_id }

  members = tx.all<Member>("""
    select * from {access.members()}
    where cut_id = (select cut_id from {access.members()} own where own.product_id = {product_id})
    order by position
    """)

  first = members.first() else return Garment.alone(product_id)
  Garment { product_id, cut_id: first.cut_id, products: members.map(member => member.product_id) }
}

// In a subquery, the ids are hidden from the planner, so one plan serves every garment. As a list,
// they would take longer to plan than a page takes to count.
pub fn Garment.product_ids(self) -> sql.Fragment<Garment> { "(select {@products}::text[])::text[]" }

// `is_made` says whether the one product comes in this size.
pub data GarmentSize { label: Text, position: Int, is_made: Bool }
pub GarmentSize is Row

// This has no rows if there's no such garment: the product is unknown, or it's taken to be alone
// but is in a cut.
pub fn Garment.sizes(self) -> sql.Rows<GarmentSize> {
  """
    select label, position, true as is_made from {access.sizes()}
    where product_id = {@product_id}
      and not exists (select 1 from {access.members()} where product_id = {@product_id})
    union all
    select label, position, label = any(
      array(select label from {access.sizes()} where product_id = {@product_id}))
    from unnest((select sizes from {access.cuts()} where id = {@cut_id}))
      with ordinality as cut_size (label, position)
    """
}
