// The products, as merchandisers describe them.
import json { Json }
import server/db { Tx }
import server/http
import server/verbs { Verbs }
import ./access { Merchandiser }

pub fn add_routes(edit router: http.Router<Text>) {
  router.change("PUT /products/:id", put_product)
}

// Products, purchases and shoppers go by the ids that the retailer already has for them.
pub type RetailerId = Text where 1 <= it.size <= 200

type Name = Text where 1 <= it.char_count() <= 200

data Product is Json { name: Name, brand: Name }

fn put_product(caller: Merchandiser, edit tx: Tx, id: RetailerId, product: Product) {
  tx.execute("""
    insert into {access.products_to_edit(caller)} (id, name, brand)
    values ({id}, {product.name}, {product.brand})
    on conflict (id) do update set name = excluded.name, brand = excluded.brand
    """)
}
