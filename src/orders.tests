import tasks
import server/db
import server/scenarios { kill, start }
import server/test_db
import ./shop { buy, list_product, merchandiser, order_system, send_back, with_server }

with scenarios

fn with_shirt(scene: fn()) {
  with_server(() => {
    _ = list_product("shirt")
    scene()
  })
}

const sample: Str = """
  \{"shopper_id":"ann","product_id":"shirt","size":"M","is_gift":false,
  "purchased_at":"2027-01-01T10:00:00.000Z","window_closes_at":"2027-01-31T10:00:00.000Z"}
  """

fn put_status(body: Str) -> Int { order_system().put("/purchases/1", body).status() }

// How a purchase is shown if it was sent like this, and has no version or return.
fn as_shown(body: Str) -> Text {
  body.replace("\n", "").replace(`}`, `,"version":null,"return_version":null}`)
}

test "only the order system records and reads a purchase, which outlasts a kill" {
  with_shirt(() => {
    expect merchandiser().put("/purchases/1", sample).status() == 403
    expect order_system().get("/purchases/1").status() == 404
    expect put_status(sample) == 204

    kill()
    start([])
    expect order_system().get("/purchases/1").body == as_shown(sample)
    expect merchandiser().get("/purchases/1").status() == 403
  })
}

test "a purchase needs a listed size, a gift flag and a window that follows it" {
  with_shirt(() => {
    expect put_status(sample.replace("shirt", "coat")) == 422
    expect put_status(sample.replace(`"M"`, `"m"`)) == 422
    expect put_status(sample.replace(`"is_gift":false,`, "")) == 400
    expect put_status(sample.replace("2027-01-31", "2026-12-31")) == 400
    expect put_status(sample.replace("ann", `a\u0000n`)) == 400
    expect test_db.rows("select id from purchase").is_empty()
  })
}

test "the earliest and latest dates are stored" {
  with_shirt(() => {
    body = sample.replace("2027-01-01", "0000-01-01").replace("2027-01-31", "9999-12-31")
    expect put_status(body) == 204
    expect order_system().get("/purchases/1").body == as_shown(body)
  })
}

test "the window and the gift flag can be corrected, but not who bought what" {
  with_shirt(() => {
    _ = list_product("coat")
    expect put_status(sample) == 204

    corrected = sample.replace("false", "true").replace("01-31", "02-28")
    expect put_status(corrected) == 204
    for (from, to) in [("ann", "bo"), ("shirt", "coat"), (`"M"`, `"L"`)] {
      expect put_status(sample.replace(from, to)) == 409
    }

    expect order_system().get("/purchases/1").body == as_shown(corrected)
  })
}

test "each date and the gift flag can be corrected by itself, and corrected back" {
  (from, to) = each(("false", "true"), ("2027-01-01", "2026-12-01"), ("01-31", "02-28"))
  with_shirt(() => {
    for body in [sample, sample.replace(from, to), sample] {
      expect put_status(body) == 204
      expect order_system().get("/purchases/1").body == as_shown(body)
    }
  })
}

test "a purchase that's sent three times at once is stored once" {
  with_shirt(() => {
    statuses = simulate(only: [], () => tasks.map_index(3, _ => put_status(sample)))
    expect statuses == [204, 204, 204]
    expect test_db.rows("select id from purchase").size == 1
  })
}

test "a retry after a lost reply stores it once" {
  with_shirt(() => {
    _ = simulate(only: [:lost_reply], () => buy("1", "ann", "shirt", "M"))
    expect buy("1", "ann", "shirt", "M").status() == 204
    expect test_db.rows("select id from purchase").size == 1
  })
}

fn stored_reason() -> Text { order_system().get("/purchases/1").text_at("return_reason") }

test "a return needs its purchase and a known reason, and can be corrected" {
  with_shirt(() => {
    expect send_back("1", "too_tight").status() == 404
    _ = put_status(sample)
    expect send_back("1", "too_blue").status() == 400
    expect merchandiser().put("/purchases/1/return", `{"reason":"other"}`).status() == 403

    expect send_back("1", "too_tight").status() == 204 and stored_reason() == "too_tight"
    expect send_back("1", "too_long").status() == 204 and stored_reason() == "too_long"
  })
}

test "sending a purchase again doesn't undo its return, even at the same moment" {
  with_shirt(() => {
    _ = put_status(sample)
    statuses = simulate(only: [], () => {
      tasks.all(() => send_back("1", "too_tight").status(), () => put_status(sample))
    })

    expect statuses == (204, 204)
    expect put_status(sample) == 204
    expect stored_reason() == "too_tight"
  })
}

test "a return can't be taken back, even by a statement that no route sends" {
  with_shirt(() => {
    _ = put_status(sample)
    _ = send_back("1", "too_tight")
    expect order_system().put("/purchases/1/return", `{"reason":null}`).status() == 400

    with db.Pool = db.new_pool(), db.Db = test_db.of_scene() {
      db.transaction(tx => tx.must_change("update purchase set return_reason = 'too_long'"))
      expect db.transaction(tx => tx.must_change("update purchase set return_reason = null")) fails
    }

    expect stored_reason() == "too_long"
  })
}
