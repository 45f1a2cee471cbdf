import server/scenarios { anonymous }
import server/test_db
import ./shop { client, merchandiser, with_server }

with scenarios

test "a merchandiser adds a product, and nobody else can" {
  with_server(() => {
    body = `{"name":"Oxford shirt","brand":"Acme"}`
    expect anonymous().put("/products/shirt", body).status() == 401
    expect client("stranger").put("/products/shirt", body).status() == 401
    expect test_db.rows("select id from product").is_empty()

    for _ in 0..2 {
      expect merchandiser().put("/products/shirt", body).status() == 204
    }

    expect test_db.rows("select id from product").size == 1
  })
}
