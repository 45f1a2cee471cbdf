// Helpers for the tests that run the real server beside an empty database, on a simulated network
// and clock.
import json
import server/db { Schema }
import server/scenarios { Reply, TestClient, as_user }
import server/test_db
import ./database
import ./main

pub fn with_server(scene: fn()) {
  tokens: List<Text> = ["MERCHANDISER_TOKENS=mia:token-for-the-merchandiser"]
  test_db.run(main.main, database.Migrations.steps, settings: tokens, scene)
}

pub fn client(name: Str) -> TestClient {
  as_user(name).with_header("authorization", "Bearer token-for-the-{name}")
}

pub fn merchandiser() -> TestClient { client("merchandiser") }

pub fn list_product(id: Str, sizes: List<Text> = ["S", "M", "L", "XL"]) -> Reply {
  body = json.object().put("name", id).put("brand", "Acme").put("sizes", sizes).finish()
  merchandiser().put("/products/{id}", body)
}
