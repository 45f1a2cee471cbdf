// What has to hold across the routes.
import server/scenarios {
  anonymous, becomes_true, checkpoint, kill, served_routes, set_peer, start,
}
import server/test_db
import ./shop {
  answer, ask_size, buy, buy_and_return, client, delay_in_rush, list_cut, list_product,
  merchandiser, order_system, send_back, with_example, with_pea, with_server,
}

with scenarios

test "README.md's examples give the answers that it shows, when they're followed in order" {
  with_example(() => {
    expect answer("ann", "coat") == ("L", 3)
    expect answer("bo", "coat") == ("own L", 2)

    for name in ["ed", "flo", "gus", "hal", "ida"] {
      _ = buy_and_return("{name}-coat", name, "coat", "M", "too_tight")
    }

    expect merchandiser()
      .get("/reports/runs-small")
      .contains(`"buyers":8,"too_small":5,"too_large":0,"percent_too_small":62}]}`)

    _ = list_product("red", ["M", "L", "XL"])
    _ = list_cut("pea", ["coat", "red"])
    expect answer("ann", "red") == ("L", 3)

    _ = buy("ann-coat", "ann", "coat", "L")
    for (reason, version) in [("other", 1), ("too_small", 2), ("other", 1)] {
      expect send_back("ann-coat", reason, version).status() == 204
    }

    expect answer("ann", "coat") == ("ruled_out", 3)
  })
}

const roles: List<Text> = ["merchandiser", "order-system", "storefront"]

const routes: List<(Text, Text, List<Text>)> = [
  ("PUT", "/products/:id", ["merchandiser"]),
  ("GET", "/products/:id", roles),
  ("PUT", "/cuts/:id", ["merchandiser"]),
  ("GET", "/cuts/:id", roles),
  ("PUT", "/purchases/:id", ["order-system"]),
  ("GET", "/purchases/:id", ["order-system"]),
  ("PUT", "/purchases/:id/return", ["order-system"]),
  ("GET", "/products/:id/recommendation", ["storefront"]),
  ("GET", "/reports/runs-small", ["merchandiser"]),
  ("GET", "/reports/cuts-run-small", ["merchandiser"]),
]

fn status_of(caller: scenarios.TestClient, method: Str, path: Str) -> Int {
  if method == "GET" { caller.get(path).status() } else { caller.put(path, `{}`).status() }
}

test "each route lets in its own roles, and nobody else" {
  with_server(() => {
    _ = list_product("coat")
    _ = list_cut("coat", [])
    _ = buy("coat", "ann", "coat", "M")
    for (method, pattern, allowed) in routes {
      path = pattern.replace(":id", "coat") + "?shopper_id=ann"
      expect status_of(anonymous(), method, path) == 401
      expect status_of(client("stranger"), method, path) == 401

      // A write that's let in gets as far as having its empty body refused.
      let_in = if method == "GET" { 200 } else { 400 }
      for role in roles {
        expect status_of(client(role), method, path) == if allowed.has(role) { let_in } else { 403 }
      }
    }
  })
}

test "the list of routes above leaves out only the readiness check" {
  with_server(() => {
    listed = routes.map(((method, pattern, _)) => "{method} {pattern}") + ["GET /healthz"]
    expect Set.of(served_routes().map(((method, pattern)) => "{method} {pattern}"))
      == Set.of(listed)
    expect anonymous().get("/healthz").status() == 200
  })
}

// These find one thing by its key. Any other read can be slow in a large shop.
const lookups: List<Text> = ["/products/:id", "/cuts/:id", "/purchases/:id"]

test "an id in a path can't have a slash, even an escaped one" {
  with_pea(() => {
    for route in lookups {
      expect order_system().get(route.replace(":id", "a%2Fb")).status() == 400
    }
  })
}

test "no rush of slow reads holds up a write, whether it's for one product or many" {
  set_time_limit(5m)
  slow_reads = routes.filter(((method, pattern, _)) => method == "GET" and not lookups.has(pattern))
  (_, route, allowed) = slow_reads[each(0..slow_reads.size)]
  ids = List.filled_by(each(1, 20), n => "p{n}")
  with_server(() => {
    for id in ids { _ = list_product(id) }
    (crowd, paths) =
      (client(allowed[0]), ids.map(id => route.replace(":id", id) + "?shopper_id=ann"))
    expect delay_in_rush(crowd, paths, () => list_product("coat")) < 500ms
    expect delay_in_rush(crowd, paths, () => buy("1", "ann", "coat", "M")) < 500ms
    expect delay_in_rush(crowd, paths, () => send_back("1", "too_small")) < 500ms

    // Other products' pages do wait their turn in a rush on many, but not in a rush on one.
    expect delay_in_rush(crowd, paths[..1], () => ask_size("ann", "coat")) < 500ms
  })
}

test "four connections are enough to keep a write clear of slow reads" {
  (role, path): (Text, Text) = each(
    ("storefront", "/products/coat/recommendation?shopper_id=ann"),
    ("merchandiser", "/reports/cuts-run-small"),
  )

  with_server(() => {
    start(["SQL_POOL=4"])
    _ = list_product("coat")
    expect delay_in_rush(client(role), [path], () => buy("1", "ann", "coat", "M"), count: 40)
      < 500ms
  })
}

test "a token that's in several settings has only the first of its roles" {
  with_server(() => {
    start([
      "ORDER_SYSTEM_TOKENS=a:token-for-the-merchandiser,b:token-for-the-order-system",
      "STOREFRONT_TOKENS=c:token-for-the-merchandiser,d:token-for-the-order-system",
    ])

    expect list_product("coat").status() == 204 and buy("1", "ann", "coat", "M").status() == 204
    expect client("merchandiser").get("/purchases/1").status() == 403
    for role in ["merchandiser", "order-system"] {
      expect client(role).get("/products/coat/recommendation?shopper_id=ann").status() == 403
    }
  })
}

test "the server won't start with a token setting that's blank, or has a blank token" {
  (role, value) = (each("MERCHANDISER", "ORDER_SYSTEM", "STOREFRONT"), each("", "web:"))
  with_server(() => {
    kill()
    since = checkpoint()
    start(["{role}_TOKENS={value}"])
    expect since.exit_codes() == [2] and since.was_logged("{role}_TOKENS")
  })
}

test "a shopper's id goes to the database, and not to the log" {
  with_server(() => {
    (since, shopper) = (checkpoint(), "ann-lee-4471")
    expect buy("1", shopper, "coat", "M").status() == 422
    _ = list_product("coat")
    _ = buy_and_return("1", shopper, "coat", "M", "too_tight")
    _ = ask_size(shopper, "coat")
    expect ask_size(shopper, "hat").status() == 404
    expect since.places_reached(shopper) == [:peer("sql")]
  })
}

test "without its database the service says so, and doesn't call the evidence thin" {
  with_server(() => {
    _ = list_product("coat")
    set_peer("sql", :down)
    expect ask_size("ann", "coat").status() == 503
    expect buy("1", "ann", "coat", "M").status() == 503

    set_peer("sql", :ok)
    expect becomes_true(1m, () => ask_size("ann", "coat").status() == 200)
  })
}

test "the server runs with an address that says it's a pooler's, which takes no settings" {
  with_server(() => {
    start(["DATABASE_URL={test_db.url}&pgbouncer=true"])
    expect list_product("coat").status() == 204
    expect ask_size("ann", "coat").status() == 200
    expect client("merchandiser").get("/reports/cuts-run-small").status() == 200
  })
}
