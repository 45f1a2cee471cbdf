// Helpers for the tests that run the real server beside an empty database, on a simulated network
// and clock.
import json
import tasks
import server/db { Schema }
import server/scenarios { Reply, TestClient, as_user, day, set_peer, wait }
import server/test_db
import ./database
import ./main

pub const tokens: List<Text> = [
  "MERCHANDISER_TOKENS=mia:token-for-the-merchandiser",
  "ORDER_SYSTEM_TOKENS=orders:token-for-the-order-system",
  "STOREFRONT_TOKENS=web:token-for-the-storefront",
]

pub fn with_server(scene: fn()) {
  test_db.run(main.main, database.Migrations.steps, settings: tokens, scene)
}

pub fn client(name: Str) -> TestClient {
  as_user(name).with_header("authorization", "Bearer token-for-the-{name}")
}

pub fn merchandiser() -> TestClient { client("merchandiser") }
pub fn order_system() -> TestClient { client("order-system") }
pub fn storefront() -> TestClient { client("storefront") }

pub fn list_product(id: Str, sizes: List<Text> = ["S", "M", "L", "XL"]) -> Reply {
  body = json.object().put("name", id).put("brand", "Acme").put("sizes", sizes).finish()
  merchandiser().put("/products/{id}", body)
}

pub fn list_cut(id: Str, products: List<Text>, sizes: List<Text> = ["M", "L", "XL"]) -> Reply {
  body = json.object().put("name", id).put("sizes", sizes).put("products", products).finish()
  merchandiser().put("/cuts/{id}", body)
}

// README.md's first example. Ann kept the shirt in M, and so did three others, who also kept the
// coat in L. Here each product and cut is named after its id. This asks for no page, so that a
// simulation can put faults in the first one, which has more to set up.
pub fn with_example(scene: fn()) {
  with_server(() => {
    _ = list_product("shirt", ["S", "M", "L"])
    _ = list_product("coat", ["M", "L"])
    for name in ["ann", "bo", "cy", "di"] { _ = buy("{name}-shirt", name, "shirt", "M") }
    for name in ["bo", "cy", "di"] { _ = buy("{name}-coat", name, "coat", "L") }
    scene()
  })
}

// That example, and README.md's cut, which holds the coat and a red one that nobody has bought.
pub fn with_pea(scene: fn()) {
  with_example(() => {
    _ = list_product("red", ["M", "L", "XL"])
    expect list_cut("pea", ["coat", "red"]).status() == 204
    scene()
  })
}

// By default it was bought long enough ago that its return window has closed. Purchases that
// share a `now` and a `days_ago` were made at the same moment, as in one order.
pub fn buy(
  id: Str,
  shopper: Str,
  product: Str,
  size: Str,
  days_ago: Int = 60,
  is_gift: Bool = false,
  now: Moment? = none,
  window_days: Int = 30,
  version: Int? = none,
) -> Reply {
  purchased_at = (now else Clock.now()) - day * days_ago
  body = json.object()
    .put("shopper_id", shopper)
    .put("product_id", product)
    .put("size", size)
    .put("is_gift", is_gift)
    .put("purchased_at", purchased_at)
    .put("window_closes_at", purchased_at + day * window_days)

  report("/purchases/{id}", body, version)
}

pub fn send_back(id: Str, reason: Str, version: Int? = none) -> Reply {
  report("/purchases/{id}/return", json.object().put("reason", reason), version)
}

// Returns the reply to the return.
pub fn buy_and_return(
  id: Str,
  shopper: Str,
  product: Str,
  size: Str,
  reason: Str,
  days_ago: Int = 60,
  is_gift: Bool = false,
  now: Moment? = none,
) -> Reply {
  expect buy(id, shopper, product, size, days_ago, is_gift, now).status() == 204
  send_back(id, reason)
}

fn report(path: Str, take body: json.Writer, version: Int?) -> Reply {
  whole = if version is some(number) { body.put("version", number) } else { body }
  order_system().put(path, whole.finish())
}

pub fn ask_size(shopper: Str, product: Str) -> Reply {
  storefront().get("/products/{product}/recommendation?shopper_id={shopper}")
}

// The size or the reason for none, and how many voted. It's "own M" if M is from their own
// purchase.
pub fn answer(shopper: Str, product: Str) -> (Text, Int) {
  reply = ask_size(shopper, product)
  said = reply.text_at(if reply.json_at("size") == "null" { "why_not" } else { "size" })
  if not reply.contains("based_on") { return (said, reply.int_at("voters")) }

  expect reply.text_at("based_on") == "own_purchase" and reply.json_at("why_not") == "null"
  ("own {said}", reply.int_at("voters"))
}

pub fn size_or_doubt(shopper: Str, product: Str) -> Text { answer(shopper, product).0 }

pub fn coat_for_ann() -> Text { size_or_doubt("ann", "coat") }

pub fn chart_of(product: Str) -> Text { merchandiser().get("/products/{product}").json_at("sizes") }

// The status, and any code of ours, as in "409 chart_mismatch".
pub fn outcome(reply: Reply) -> Text {
  status = reply.status()
  if status is 409 | 422 { "{status} {reply.text_at("code")}" } else { "{status}" }
}

fn time_of(call: fn() -> Reply) -> Duration {
  start = Clock.monotonic()
  expect call().status() is 200 | 204
  Clock.monotonic() - start
}

// How much longer a call takes while `count` requests for these paths wait on a slow database. All
// of those have to be answered too.
pub fn delay_in_rush(
  crowd: TestClient,
  paths: [Text],
  call: concurrent fn() -> Reply,
  count: Int = 200,
) -> Duration {
  set_peer("sql", :slow(100ms))

  // Open the pool's connections first, or the call would be charged for opening one.
  _ = tasks.map_index(32, _ => order_system().get("/purchases/none"))
  alone = time_of(call)
  (statuses, in_rush) = tasks.all(
    () => tasks.map_index(count, n => crowd.get(paths[n % paths.size]).status()),
    () => {
      wait(50ms)
      time_of(call)
    },
  )

  expect statuses.all(status => status == 200)
  in_rush - alone
}
