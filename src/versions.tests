// Reports that the order system has numbered, and that may arrive in any order.
import json { Json }
import random { Rng }
import sql { Sql }
import tasks
import server/db { Schema }
import server/scenarios { Reply, becomes_true, kill, start }
import server/test_db
import ./database
import ./main
import ./shop {
  ask_size, buy, coat_for_ann, order_system, outcome, send_back, tokens, with_example, with_pea,
}

with scenarios

// The defaults are those of README.md's example.
data Purchase is Json {
  shopper_id: Text,
  product_id: Text = "coat",
  size: Text = "L",
  is_gift: Bool = false,
  purchased_at: Text = "2026-10-01T12:00:00.000Z",
  window_closes_at: Text = "2026-10-31T12:00:00.000Z",
  version: Int? = none,
}

data Return { reason: Text, version: Int? }

const ann_coat = Purchase { shopper_id: "ann" }
const di_coat = Purchase { shopper_id: "di" }

fn record(purchase: Purchase) -> Text {
  path = "/purchases/{purchase.shopper_id}-{purchase.product_id}"
  outcome(order_system().put(path, json.encode(purchase)))
}

fn ann_returns(reason: Text, version: Int?) -> Text {
  outcome(send_back("ann-coat", reason, version))
}

fn shown(id: Str) -> Reply { order_system().get("/purchases/{id}") }

test "a purchase and its return each show their own version" {
  (bought, returned) = each((1, 9_007_199_254_740_991), (9_007_199_254_740_991, 1))
  with_example(() => {
    expect record(Purchase { ..ann_coat, version: bought }) == "204"
    expect shown("ann-coat").json_at("return_version") == "null"
    expect ann_returns("too_small", returned) == "204"
    expect shown("ann-coat").int_at("version") == bought
    expect shown("ann-coat").int_at("return_version") == returned
  })
}

// Sends ann-coat as a gift, and its return as damaged, with any JSON as the version of both.
fn statuses_with_version(version: Str) -> List<Int> {
  reports: List<(Text, Text)> = [
    ("/purchases/ann-coat", json.encode(Purchase { ..ann_coat, is_gift: true })),
    ("/purchases/ann-coat/return", `{"reason":"damaged"}`),
  ]

  reports.map(((path, body)) => {
    order_system().put(path, body.replace(`}`, `,"version":` + version + `}`)).status()
  })
}

test "a version that isn't a whole number in range changes nothing, and null is no version" {
  with_example(() => {
    _ = record(ann_coat)
    before = shown("ann-coat").body
    for bad in ["0", "-1", "1.5", `"two"`, "9007199254740992", `"2"`, `""`, "true", "[1]", "1e99"] {
      expect statuses_with_version(bad) == [400, 400]
      expect shown("ann-coat").body == before
    }

    expect statuses_with_version("null") == [204, 204]
    expect shown("ann-coat").json_at("is_gift") == "true"
    expect shown("ann-coat")
      .contains(`"version":null,"return_reason":"damaged","return_version":null`)
  })
}

test "a purchase and a return from before there were versions have none, and can be given one" {
  old_rows: List<Sql> = [
    "insert into product values ('coat', 'Pea coat', 'Nord')",
    "insert into size values ('coat', 'L', 1)",
    """
      insert into purchase
      values ('ann-coat', 'ann', 'coat', 'L', true, '2026-10-01', '2026-10-31', 'other')
      """,
  ]

  test_db.run(
    main.main,
    database.Migrations.steps[..7],
    settings: tokens,
    inserts: old_rows,
    () => {
      expect shown("ann-coat")
        .contains(`"version":null,"return_reason":"other","return_version":null`)
      expect record(Purchase { ..ann_coat, version: 1 }) == "204"
      expect ann_returns("too_small", 1) == "204"
      expect shown("ann-coat").json_at("is_gift") == "false"
      expect shown("ann-coat")
        .contains(`"version":1,"return_reason":"too_small","return_version":1`)
    },
  )
}

test "a late retry of a return doesn't bring back a size that was too small" {
  with_example(() => {
    expect record(ann_coat) == "204"
    expect ann_returns("other", 1) == "204"
    expect ann_returns("too_small", 2) == "204"
    expect ann_returns("other", 1) == "204"
    expect coat_for_ann() == "ruled_out"
    expect shown("ann-coat")
      .contains(`"version":null,"return_reason":"too_small","return_version":2`)
  })
}

test "a late retry of a purchase doesn't make a gift count, though a later correction does" {
  with_example(() => {
    _ = record(di_coat)
    expect record(Purchase { ..di_coat, is_gift: true, version: 7 }) == "204"
    expect record(Purchase { ..di_coat, version: 3 }) == "204"
    expect coat_for_ann() == "too_few_votes" and ask_size("ann", "coat").int_at("voters") == 2

    expect record(Purchase { ..di_coat, version: 8 }) == "204"
    expect coat_for_ann() == "L" and ask_size("ann", "coat").int_at("voters") == 3
  })
}

const in_2099: Text = "2099-10-31T12:00:00.000Z"

test "a late retry of a purchase doesn't close a window that was extended, even after a restart" {
  with_example(() => {
    _ = record(di_coat)
    extended = Purchase { ..di_coat, window_closes_at: in_2099, version: 1_799_999_999_999 }
    expect record(extended) == "204"

    kill()
    start([])
    expect record(Purchase { ..di_coat, version: 5 }) == "204"
    expect coat_for_ann() == "too_few_votes"
    expect json.decode<Purchase>(shown("di-coat").body) == extended
  })
}

test "a return's version can be repeated, but not reused or left out" {
  with_example(() => {
    expect record(Purchase { ..ann_coat, version: 9 }) == "204"
    expect ann_returns("too_small", 1) == "204"
    expect coat_for_ann() == "ruled_out"

    expect ann_returns("too_small", 1) == "204"
    expect ann_returns("too_tight", 1) == "409 version_reused"
    expect ann_returns("other", none) == "409 version_needed"
    expect ann_returns("too_small", none) == "409 version_needed"
    expect shown("ann-coat").text_at("return_reason") == "too_small"

    expect ann_returns("damaged", 2) == "204"
    expect coat_for_ann() == "L"
    expect statuses_with_version("null") == [409, 409]
  })
}

test "a purchase's version can be repeated only with the same gift flag and moments" {
  first = Purchase { ..di_coat, purchased_at: "2026-10-01T12:00:00.123456789Z", version: 5 }
  with_example(() => {
    _ = record(di_coat)
    expect record(first) == "204"
    before = shown("di-coat").body

    expect record(first) == "204"
    expect record(Purchase { ..first, window_closes_at: "2026-10-31T14:00:00+02:00" }) == "204"
    expect record(Purchase { ..first, version: none }) == "409 version_needed"
    for other in [
      Purchase { ..first, is_gift: true },
      Purchase { ..first, purchased_at: "2026-10-01T12:00:00.123457Z" },
      Purchase { ..first, window_closes_at: in_2099 },
    ] {
      expect record(other) == "409 version_reused"
    }

    expect shown("di-coat").body == before
  })
}

test "the other refusals come first whatever the version, and store none" {
  versions: List<Int?> = [4, 5, 9, none]
  with_example(() => {
    _ = record(di_coat)
    expect record(Purchase { ..di_coat, version: 5 }) == "204"
    for version in versions {
      expect record(Purchase { ..di_coat, size: "M", version }) == "409 id_taken"
      expect record(Purchase { ..di_coat, size: "XL", version }) == "422 not_in_catalog"
      expect record(Purchase { ..di_coat, purchased_at: in_2099, version }) == "400"
    }

    gift = Purchase { ..di_coat, is_gift: true, version: 6 }
    expect record(gift) == "204"
    expect json.decode<Purchase>(shown("di-coat").body) == gift
  })
}

test "an invalid version gets 400, ahead of the other refusals" {
  (version, outcomes): (Int, List<Text>) =
    each((0, ["400", "400", "400"]), (1, ["404", "422 not_in_catalog", "409 id_taken"]))
  with_pea(() => {
    replies = [
      send_back("unknown", "other", version),
      buy("ed-hat", "ed", "hat", "M", version: version),
      buy("bo-coat", "bo", "coat", "M", version: version),
    ]

    expect replies.map(reply => outcome(reply)) == outcomes
  })
}

test "a return that came before its purchase can't undo a correction when it's sent again" {
  with_example(() => {
    expect ann_returns("other", 1) == "404"
    expect record(ann_coat) == "204"
    expect shown("ann-coat").json_at("return_version") == "null"

    expect ann_returns("too_small", 2) == "204"
    expect ann_returns("other", 1) == "204"
    expect coat_for_ann() == "ruled_out"
  })
}

// ## Any order of arrival

type Report = purchase(Purchase) | send_back(Return)

fn Report.send(self) -> Text {
  match self {
    :purchase(purchase) => record(purchase)
    :send_back(report) => ann_returns(report.reason, report.version)
  }
}

fn pick<T: Copy>(edit rng: Rng, items: [T]) -> T { items[rng.below(items.size)] }

fn draw_purchase(edit rng: Rng, version: Int?) -> Purchase {
  Purchase {
    ..ann_coat,
    is_gift: pick(edit rng, [false, true]),
    purchased_at: pick(edit rng, [ann_coat.purchased_at, "2026-09-01T12:00:00.000Z"]),
    window_closes_at: pick(edit rng, [ann_coat.window_closes_at, in_2099]),
    version,
  }
}

fn draw_return(edit rng: Rng, version: Int?) -> Return {
  Return { reason: pick(edit rng, ["too_small", "other", "canceled"]), version }
}

// Both the order system and Ann see just what these two reports say.
fn expect_to_stand(purchase: Purchase, report: Return) {
  reply = shown("ann-coat")
  expect json.decode<Purchase>(reply.body) == purchase
  expect reply.text_at("return_reason") == report.reason
  expect reply.json_at("return_version") == json.encode(report.version)
  expect coat_for_ann() == if report.reason == "too_small" { "ruled_out" } else { "L" }
}

// 9 and 10 sort wrongly as text, and the last two are too close for a small float.
const some_versions: List<Int> = [1, 2, 9, 10, 1 << 32, (1 << 53) - 2, (1 << 53) - 1]

// The highest comes last.
fn draw_versions(edit rng: Rng) -> List<Int> {
  var versions = some_versions
  rng.shuffle(edit versions)
  versions.first_items(2 + rng.below(3)).sorted()
}

test "the highest versions stand, whatever the order, the repeats and the overlaps" (seed: u64) {
  set_time_limit(5m)
  var rng = random.new(seed)
  purchases = draw_versions(edit rng).map(version => draw_purchase(edit rng, version))
  returns = draw_versions(edit rng).map(version => draw_return(edit rng, version))
  reports = purchases.map(one => Report.purchase(one)) + returns.map(one => Report.send_back(one))
  var arrivals = reports.flat_map(report => List.filled(1 + rng.below(3), report))
  rng.shuffle(edit arrivals)
  at_once = 1 + rng.below(4)

  with_example(() => {
    var too_early = List<Report>()
    for batch in arrivals.chunks(at_once) {
      is_known = shown("ann-coat").status() == 200
      for at, answer in tasks.map(batch, report => report.send()) {
        may_be_early = batch[at] is :send_back(_) and not is_known
        expect answer == "204" or (may_be_early and answer == "404")
        if answer != "204" { too_early.push(batch[at]) }
      }
    }

    for report in too_early { expect report.send() == "204" }
    expect_to_stand(purchases[purchases.size - 1], returns[returns.size - 1])
  })
}

test "of first reports of a purchase that race, the highest stands" {
  with_example(() => {
    racers = [2, 3, 1].map(version => Purchase { ..ann_coat, is_gift: version == 3, version })
    answers = simulate(only: [], () => tasks.map(racers, purchase => record(purchase)))
    expect answers == ["204", "204", "204"]
    expect json.decode<Purchase>(shown("ann-coat").body) == racers[1]
  })
}

test "of corrections to a purchase and its return that all race, the highest of each stands" {
  purchase = Purchase { ..ann_coat, is_gift: true, version: 3 }
  report = Return { reason: "too_small", version: 2 }
  racers: List<Report> = [
    :purchase(purchase),
    :send_back(report),
    :purchase(Purchase { ..ann_coat, window_closes_at: in_2099, version: 2 }),
    :send_back(Return { reason: "other", version: 1 }),
  ]

  with_example(() => {
    _ = record(Purchase { ..ann_coat, version: 1 })
    answers = simulate(only: [], () => tasks.map(racers, racer => racer.send()))
    expect answers == ["204", "204", "204", "204"]
    expect_to_stand(purchase, report)
  })
}

test "of different reports that race with one version, the one that's accepted stands" {
  purchases = [false, true].map(is_gift => Purchase { ..ann_coat, is_gift, version: 1 })
  returns = ["other", "too_small"].map(reason => Return { reason, version: 1 })
  with_example(() => {
    (bought, returned) = simulate(
      only: [],
      () => (
        tasks.map(purchases, purchase => record(purchase)),
        tasks.map(returns, report => ann_returns(report.reason, report.version)),
      ),
    )

    for answers in [bought, returned] { expect answers.sorted() == ["204", "409 version_reused"] }
    expect_to_stand(
      purchases[if bought[0] == "204" { 0 } else { 1 }],
      returns[if returned[0] == "204" { 0 } else { 1 }],
    )
  })
}

test "whatever fails, a correction that was acknowledged outlasts a late retry" {
  set_time_limit(5m)
  with_example(() => {
    _ = record(ann_coat)
    _ = ann_returns("other", 1)
    sent = simulate(() => send_back("ann-coat", "too_small", 2))
    expect becomes_true(5m, () => send_back("ann-coat", "other", 1).end is :status(204))
    if sent.end is :status(204) { expect coat_for_ann() == "ruled_out" }

    expect ann_returns("too_small", 2) == "204"
    expect_to_stand(ann_coat, Return { reason: "too_small", version: 2 })
  })
}

test "only a higher version changes what's numbered, even by a statement that no route sends" {
  purchase = Purchase { ..ann_coat, version: 5 }
  changes: List<sql.Statement> = [
    "update purchase set version = 4",
    "update purchase set version = null",
    "update purchase set is_gift = true",
    "update purchase set purchased_at = '2020-01-01'",
    "update purchase set window_closes_at = '2099-01-01'",
    "update purchase set is_gift = true, return_version = 6",
    "update purchase set return_version = 4",
    "update purchase set return_version = null",
    "update purchase set return_reason = 'other'",
    "update purchase set return_reason = 'other', version = 6",
  ]

  with_example(() => {
    _ = record(purchase)
    _ = ann_returns("too_small", 4)
    with db.Pool = db.new_pool(), db.Db = test_db.of_scene() {
      db.transaction(tx => tx.must_change("update purchase set return_version = 5"))
      for change in changes { expect db.transaction(tx => tx.must_change(change)) fails }
    }

    expect_to_stand(purchase, Return { reason: "too_small", version: 5 })
  })
}
