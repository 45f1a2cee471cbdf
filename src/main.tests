// What has to hold across the routes.
import server/scenarios { anonymous, becomes_true, checkpoint, set_peer }
import ./shop { ask_size, buy, client, list_product, send_back, with_server }

with scenarios

const roles: List<Text> = ["merchandiser", "order-system", "storefront"]

const routes: List<(Text, Text, List<Text>)> = [
  ("PUT", "/products/coat", ["merchandiser"]),
  ("GET", "/products/coat", roles),
  ("PUT", "/purchases/1", ["order-system"]),
  ("GET", "/purchases/1", ["order-system"]),
  ("PUT", "/purchases/1/return", ["order-system"]),
  ("GET", "/products/coat/recommendation?shopper_id=ann", ["storefront"]),
  ("GET", "/reports/runs-small", ["merchandiser"]),
]

fn status_of(caller: scenarios.TestClient, method: Str, path: Str) -> Int {
  if method == "GET" { caller.get(path).status() } else { caller.put(path, `{}`).status() }
}

test "each route lets in its own roles, and nobody else" {
  with_server(() => {
    _ = list_product("coat")
    _ = buy("1", "ann", "coat", "M")
    for (method, path, allowed) in routes {
      expect status_of(anonymous(), method, path) == 401
      expect status_of(client("stranger"), method, path) == 401

      // A write that's let in gets as far as having its empty body refused.
      let_in = if method == "GET" { 200 } else { 400 }
      for role in roles {
        expect status_of(client(role), method, path) == if allowed.has(role) { let_in } else { 403 }
      }
    }
  })
}

test "a shopper's id goes to the database, and not to the log" {
  with_server(() => {
    (since, shopper) = (checkpoint(), "ann-lee-4471")
    expect buy("1", shopper, "coat", "M").status() == 422
    _ = list_product("coat")
    _ = buy("1", shopper, "coat", "M")
    _ = send_back("1", "too_tight")
    _ = ask_size(shopper, "coat")
    expect ask_size(shopper, "hat").status() == 404
    expect since.places_reached(shopper) == [:peer("sql")]
  })
}

test "without its database the service says so, and doesn't call the evidence thin" {
  with_server(() => {
    _ = list_product("coat")
    set_peer("sql", :down)
    expect ask_size("ann", "coat").status() == 503
    expect buy("1", "ann", "coat", "M").status() == 503

    set_peer("sql", :ok)
    expect becomes_true(1m, () => ask_size("ann", "coat").status() == 200)
  })
}
