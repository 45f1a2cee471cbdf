// Reports that the order system has numbered, and that may arrive in any order.
import json { Json }
import sql { Sql }
import server/db { Schema }
import server/scenarios { Reply, kill, start }
import server/test_db
import ./database
import ./main
import ./shop { ask_size, coat_for_ann, list_product, order_system, tokens, with_server }

with scenarios

// The defaults are those of README.md's example.
data Purchase is Json {
  shopper_id: Text,
  product_id: Text = "coat",
  size: Text = "L",
  is_gift: Bool = false,
  purchased_at: Text = "2026-10-01T12:00:00.000Z",
  window_closes_at: Text = "2026-10-31T12:00:00.000Z",
  version: Int? = none,
}

data Return is Json { reason: Text, version: Int? }

const ann_coat = Purchase { shopper_id: "ann" }
const di_coat = Purchase { shopper_id: "di" }

// Returns "204", or a refusal such as "409 id_taken".
fn put(path: Str, body: Str) -> Text {
  reply = order_system().put("/purchases/{path}", body)
  if reply.status() == 204 { "204" } else { "{reply.status()} {reply.text_at("code")}" }
}

fn record(purchase: Purchase) -> Text {
  put("{purchase.shopper_id}-{purchase.product_id}", json.encode(purchase))
}

fn ann_returns(reason: Text, version: Int?) -> Text {
  put("ann-coat/return", json.encode(Return { reason, version }))
}

fn shown(id: Str) -> Reply { order_system().get("/purchases/{id}") }

fn with_example(scene: fn()) {
  with_server(() => {
    _ = list_product("shirt", ["S", "M", "L"])
    _ = list_product("coat", ["M", "L"])
    for shopper_id in ["ann", "bo", "cy", "di"] {
      _ = record(Purchase { shopper_id, product_id: "shirt", size: "M" })
    }

    for shopper_id in ["bo", "cy", "di"] { _ = record(Purchase { shopper_id }) }
    expect coat_for_ann() == "L"
    scene()
  })
}

test "a purchase and its return each show their own version" {
  (bought, returned) = each((1, 9_007_199_254_740_991), (9_007_199_254_740_991, 1))
  with_example(() => {
    expect record(Purchase { ..ann_coat, version: bought }) == "204"
    expect shown("ann-coat").json_at("return_version") == "null"
    expect ann_returns("too_small", returned) == "204"
    expect shown("ann-coat").int_at("version") == bought
    expect shown("ann-coat").int_at("return_version") == returned
  })
}

// Sends ann-coat as a gift, and its return as damaged, with any JSON as the version of both.
fn statuses_with_version(version: Str) -> List<Int> {
  reports: List<(Text, Text)> = [
    ("/purchases/ann-coat", json.encode(Purchase { ..ann_coat, is_gift: true })),
    ("/purchases/ann-coat/return", `{"reason":"damaged"}`),
  ]

  reports.map(((path, body)) => {
    order_system().put(path, body.replace(`}`, `,"version":` + version + `}`)).status()
  })
}

test "a version that isn't a whole number in range changes nothing, and null is no version" {
  with_example(() => {
    _ = record(ann_coat)
    before = shown("ann-coat").body
    for bad in ["0", "-1", "1.5", `"two"`, "9007199254740992", `"2"`, `""`, "true", "[1]", "1e99"] {
      expect statuses_with_version(bad) == [400, 400]
      expect shown("ann-coat").body == before
    }

    expect statuses_with_version("null") == [204, 204]
    expect shown("ann-coat").json_at("is_gift") == "true"
    expect shown("ann-coat")
      .contains(`"version":null,"return_reason":"damaged","return_version":null`)
  })
}

test "a purchase and a return from before there were versions have none, and can be given one" {
  old_rows: List<Sql> = [
    "insert into product values ('coat', 'Pea coat', 'Nord')",
    "insert into size values ('coat', 'L', 1)",
    """
      insert into purchase
      values ('ann-coat', 'ann', 'coat', 'L', true, '2026-10-01', '2026-10-31', 'other')
      """,
  ]

  test_db.run(
    main.main,
    database.Migrations.steps[..7],
    settings: tokens,
    inserts: old_rows,
    () => {
      expect shown("ann-coat")
        .contains(`"version":null,"return_reason":"other","return_version":null`)
      expect record(Purchase { ..ann_coat, version: 1 }) == "204"
      expect ann_returns("too_small", 1) == "204"
      expect shown("ann-coat").json_at("is_gift") == "false"
      expect shown("ann-coat")
        .contains(`"version":1,"return_reason":"too_small","return_version":1`)
    },
  )
}

test "a late retry of a return doesn't bring back a size that was too small" {
  with_example(() => {
    expect record(ann_coat) == "204"
    expect ann_returns("other", 1) == "204"
    expect ann_returns("too_small", 2) == "204"
    expect ann_returns("other", 1) == "204"
    expect coat_for_ann() == "ruled_out"
    expect shown("ann-coat")
      .contains(`"version":null,"return_reason":"too_small","return_version":2`)
  })
}

test "a late retry of a purchase doesn't make a gift count, though a later correction does" {
  with_example(() => {
    expect record(Purchase { ..di_coat, is_gift: true, version: 7 }) == "204"
    expect record(Purchase { ..di_coat, version: 3 }) == "204"
    expect coat_for_ann() == "too_few_votes" and ask_size("ann", "coat").int_at("voters") == 2

    expect record(Purchase { ..di_coat, version: 8 }) == "204"
    expect coat_for_ann() == "L" and ask_size("ann", "coat").int_at("voters") == 3
  })
}

const in_2099: Text = "2099-10-31T12:00:00.000Z"

test "a late retry of a purchase doesn't close a window that was extended, even after a restart" {
  with_example(() => {
    extended = Purchase { ..di_coat, window_closes_at: in_2099, version: 1_799_999_999_999 }
    expect record(extended) == "204"

    kill()
    start([])
    expect record(Purchase { ..di_coat, version: 5 }) == "204"
    expect coat_for_ann() == "too_few_votes"
    expect json.decode<Purchase>(shown("di-coat").body) == extended
  })
}
