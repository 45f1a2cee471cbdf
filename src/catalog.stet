// The products and their size charts, as merchandisers describe them.
import error
import json { Json }
import sql { Row }
import server/db { Tx }
import server/http { SignedIn }
import server/verbs { Verbs }
import ./access { Merchandiser }
import ./cuts

pub fn add_routes(edit router: http.Router<Text>) {
  // The largest product takes about 100 KB, if its JSON escapes every character.
  router.with(http.Options { max_body: 131_072 }, group => {
    group.change("PUT /products/:id", put_product)
  })

  router.read("GET /products/:id", show_product)
}

// Products, purchases and shoppers go by the ids that the retailer already has for them.
pub type RetailerId = Text where 1 <= it.size <= 200
pub type SizeLabel = Text where 1 <= it.char_count() <= 40

pub type Name = Text where 1 <= it.char_count() <= 200

// The smallest size comes first.
pub type Chart = List<SizeLabel>
  where 1 <= it.size <= 200 and Set.of(it).size == it.size, "must have 1 to 200 different sizes"

data Product is Json, Row { name: Name, brand: Name, sizes: Chart }

fn put_product(caller: Merchandiser, edit tx: Tx, id: RetailerId, product: Product) {
  tx.execute("""
    insert into {access.products_to_edit(caller)} (id, name, brand)
    values ({id}, {product.name}, {product.brand})
    on conflict (id) do update set name = excluded.name, brand = excluded.brand
    """)

  sizes = access.sizes_to_edit(caller)
  _ = tx.execute_and_count("""
    delete from {sizes} where product_id = {id} and label <> all({product.sizes})
    """) catch error.Error { cause: :foreign_key(_), .. } {
    fail error.conflict("A size that has been bought can't be dropped.", code: "size_in_use")
  }

  cuts.insist_on_chart(edit tx, id, product.sizes)

  for index, label in product.sizes {
    tx.execute("""
      insert into {sizes} (product_id, label, position) values ({id}, {label}, {index + 1})
      on conflict (product_id, label) do update set position = excluded.position
      """)
  }
}

fn show_product(_: SignedIn<Text>, id: RetailerId) -> Product {
  error.found(db.one<Product>("""
    select name, brand,
      array(select label from {access.sizes()} where product_id = {id} order by position) as sizes
    from {access.products()} where id = {id}
    """))
}
