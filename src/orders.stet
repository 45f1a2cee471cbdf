// What the order system reports. Each report is a PUT under the purchase's own id, so sending one
// twice changes nothing, and a later one corrects an earlier one. Their versions say which is
// later, and without those it's the last to arrive.
import error
import format
import json { Json }
import sql { Row }
import server/db { Tx }
import server/http
import server/verbs { Verbs }
import ./access { OrderSystem }
import ./catalog { RetailerId, SizeLabel }
import ./returns { Reason }

pub fn add_routes(edit router: http.Router<Text>) {
  router.change("PUT /purchases/:id", put_purchase)
  router.read("GET /purchases/:id", show_purchase)
  router.change("PUT /purchases/:id/return", put_return)
}

// The order system's number for a report. A purchase and its return are numbered separately.
type Version = Int where 1 <= it <= 9_007_199_254_740_991

// This is for a report that a stored version has kept out. That's no error if the report is older,
// or repeats the stored one.
fn insist_on_retry(sent: Version?, stored: Version?, says_the_same: Bool) {
  if sent is none {
    fail error.conflict("A version is stored, so each report needs one.", code: "version_needed")
  }

  if sent == stored and not says_the_same {
    fail error.conflict("That version was used for a different report.", code: "version_reused")
  }
}

// `is_gift` has no default, so that a gift can't count because the field was left out.
data Purchase is Row {
  shopper_id: RetailerId,
  product_id: RetailerId,
  size: SizeLabel,
  is_gift: Bool,
  purchased_at: Moment,
  window_closes_at: Moment,
  version: Version?,
}

Purchase is Json { writes_null = true }

fn put_purchase(caller: OrderSystem, edit tx: Tx, id: RetailerId, new: Purchase) {
  if new.window_closes_at < new.purchased_at {
    fail error.bad_request("The return window closes before the purchase.", code: "bad_window")
  }

  listed = tx.one<Text>("""
    select label from {access.sizes()} where product_id = {new.product_id} and label = {new.size}
    """)
  if listed is none {
    fail error.new(422, "The catalog has no such product in that size.", code: "not_in_catalog")
  }

  changed = tx.execute_and_count("""
    insert into {access.purchases(caller)}
      (id, shopper_id, product_id, size, is_gift, purchased_at, window_closes_at, version)
    values ({id}, {new.shopper_id}, {new.product_id}, {new.size}, {new.is_gift},
      {new.purchased_at}, {new.window_closes_at}, {new.version})
    on conflict (id) do update
    set is_gift = excluded.is_gift, purchased_at = excluded.purchased_at,
      window_closes_at = excluded.window_closes_at, version = excluded.version
    where purchase.shopper_id = excluded.shopper_id and purchase.product_id = excluded.product_id
      and purchase.size = excluded.size
      and (purchase.version is null or purchase.version < excluded.version)
    """)
  if changed == 1 { return }

  stored = find_stored(caller, edit tx, id).purchase
  if (stored.shopper_id, stored.product_id, stored.size)
      != (new.shopper_id, new.product_id, new.size) {
    fail error.conflict("That id belongs to another shopper, product or size.", code: "id_taken")
  }

  insist_on_retry(new.version, stored.version, new == stored)
}

data Return is Json { reason: Reason, version: Version? }

// A return that's reported after the window has closed still counts, since the garment wasn't kept.
fn put_return(caller: OrderSystem, edit tx: Tx, id: RetailerId, new: Return) {
  changed = tx.execute_and_count("""
    update {access.purchases(caller)}
    set return_reason = {new.reason}, return_version = {new.version}
    where id = {id} and (return_version is null or return_version < {new.version})
    """)
  if changed == 1 { return }

  stored = find_stored(caller, edit tx, id)
  insist_on_retry(new.version, stored.return_version, stored.return_reason == new.reason)
}

data Stored is Row { purchase: Purchase, return_reason: Reason?, return_version: Version? }

fn find_stored(caller: OrderSystem, edit tx: Tx, id: Str) -> Stored {
  error.found(tx.one<Stored>("select * from {access.purchases(caller)} where id = {id}"))
}

// A missing version is shown as null, but a missing `return_reason` is left out.
data PurchaseView {
  purchase: format.Flat<Purchase>,
  return_reason: Reason??,
  return_version: Version?,
}

PurchaseView is Json { writes_null = true }

fn show_purchase(caller: OrderSystem, id: RetailerId) -> PurchaseView {
  found = error.found(db.one<Stored>("select * from {access.purchases(caller)} where id = {id}"))
  PurchaseView {
    purchase: format.Flat(found.purchase),
    return_reason: found.return_reason.map(reason => some(reason)),
    return_version: found.return_version,
  }
}
