// A cut is a group of products that fit alike, such as the colors of one coat.
import error
import json { Json }
import sql { Row }
import server/db { Tx }
import server/http { SignedIn }
import server/verbs { Verbs }
import ./access { Merchandiser }
import ./catalog { Chart, Name, RetailerId }

pub fn add_routes(edit router: http.Router<Text>) {
  // The largest cut takes about 340 KB, if its JSON escapes every character.
  router.with(http.Options { max_body: 393_216 }, group => group.change("PUT /cuts/:id", put_cut))
  router.read("GET /cuts/:id", show_cut)
}

type ProductIds = List<RetailerId>
  where it.size <= 200 and Set.of(it).size == it.size, "must have 0 to 200 different products"

data Cut is Json, Row { name: Name, sizes: Chart, products: ProductIds }

// Whether a product's chart is some or all of a cut's, in the same order.
fn matches(chart: [Text], cut_chart: [Text]) -> Bool {
  claim if result {
    every size in chart { cut_chart.has(size) }
  }

  cut_chart.filter(size => chart.has(size)) == chart
}

fn insist_on_match(product_id: Text, chart: [Text], cut_chart: [Text]) {
  if matches(chart, cut_chart) { return }
  fail error.with_sentence(
    error.conflict(code: "chart_mismatch"),
    `The sizes of the product {product} must be some or all of its cut's, in the same order.`,
    [("product", product_id)],
  )
}

// Refuses a product's new chart, if the product is in a cut that it wouldn't match.
pub fn insist_on_chart(edit tx: Tx, product_id: Text, chart: [Text]) {
  cut = tx.one<CutChart>("""
    select sizes from {access.members()} join {access.cuts()} on cut.id = cut_id
    where product_id = {product_id}
    """)
    else return

  insist_on_match(product_id, chart, cut.sizes)
}

data CutChart is Row { sizes: List<Text> }

data Candidate is Row { id: Text, is_listed: Bool, other_cut: Text?, sizes: List<Text> }

// Every product is tested for one fault before any is tested for the next.
fn insist_on_members(edit tx: Tx, id: Str, cut: Cut) {
  candidates = tx.all<Candidate>("""
    select wanted.id,
      exists (select 1 from {access.products()} where product.id = wanted.id) as is_listed,
      (select cut_id from {access.members()}
        where product_id = wanted.id and cut_id <> {id}) as other_cut,
      array(select label from {access.sizes()}
        where product_id = wanted.id order by position) as sizes
    from unnest({cut.products}::text[]) with ordinality as wanted (id, place) order by place
    """)

  if candidates.first_where(product => not product.is_listed) is some(unknown) {
    fail error.with_sentence(
      error.new(422, code: "not_in_catalog"),
      `The product {product} isn't in the catalog.`,
      [("product", unknown.id)],
    )
  }

  for product in candidates {
    other_cut = product.other_cut else continue
    fail error.with_sentence(
      error.conflict(code: "in_another_cut"),
      `The product {product} is in the cut {cut} already.`,
      [("product", product.id), ("cut", other_cut)],
    )
  }

  for product in candidates { insist_on_match(product.id, product.sizes, cut.sizes) }
}

fn put_cut(caller: Merchandiser, edit tx: Tx, id: RetailerId, cut: Cut) {
  // This is first so that text which Postgres can't hold gets its 400 ahead of other refusals.
  tx.execute("""
    insert into {access.cuts_to_edit(caller)} (id, name, sizes)
    values ({id}, {cut.name}, {cut.sizes}::text[])
    on conflict (id) do update set name = excluded.name, sizes = excluded.sizes
    """)

  insist_on_members(edit tx, id, cut)

  members = access.members_to_edit(caller)
  tx.execute("delete from {members} where cut_id = {id}")
  _ = tx.insert_all(members, List.filled_by(cut.products.size, index => {
    Member { product_id: cut.products[index], cut_id: id, position: index + 1 }
  }))
}

pub data Member { product_id: Text, cut_id: Text, position: Int }
pub Member is Row

fn show_cut(_: SignedIn<Text>, id: RetailerId) -> Cut {
  error.found(db.one<Cut>("""
    select name, sizes,
      array(select product_id from {access.members()} where cut_id = {id} order by position)
        as products
    from {access.cuts()} where id = {id}
    """))
}
