// Shows merchandisers which products and cuts run small.
import error
import json { Json }
import sql { Row }
import server/db { Page, Tx }
import server/http
import server/owned
import server/verbs { Verbs }
import ./access { Merchandiser, Purchases }
import ./planner
import ./returns { Misfit, Reason }
import ./turns

pub fn add_routes(edit router: http.Router<Text>) {
  router.read("GET /reports/runs-small", list_running_small)
  router.read("GET /reports/cuts-run-small", list_cuts_running_small)
}

const min_complaints = 5
const min_percent = 20

// Each buyer is counted once. One who sent sizes back both ways was finding their size between
// them, and so is in neither `too_small` nor `too_large`.
data Fit is Json, Row {
  product_id: Text,
  name: Text,
  brand: Text,
  buyers: Int,
  too_small: Int,
  too_large: Int,
  percent_too_small: Int,
}

data CutFit is Json, Row {
  cut_id: Text,
  name: Text,
  buyers: Int,
  too_small: Int,
  too_large: Int,
  percent_too_small: Int,
}

// The `subject` is the product or the cut that a purchase is counted toward.
data Sale is Row { subject: Text, shopper_id: Text, return_reason: Reason? }

data Totals is Row {
  subject: Text,
  buyers: Int,
  too_small: Int,
  too_large: Int,
  percent_too_small: Int,
}

// Buyers who can still return the product are included. Returns arrive before any window closes, so
// without those buyers every new product would seem to run small.
fn running_small(sales: sql.Rows<Sale>) -> sql.Rows<Totals> {
  totals: sql.Rows<Totals> = """
    select *, too_small * 100 / buyers as percent_too_small
    from (
      select subject, count(*) as buyers,
        count(*) filter (where small > 0 and large = 0) as too_small,
        count(*) filter (where large > 0 and small = 0) as too_large
      from (
        select subject,
          count(*) filter (where return_reason = any({Misfit.too_small.reasons()})) as small,
          count(*) filter (where return_reason = any({Misfit.too_large.reasons()})) as large
        from {sales} sale where return_reason is distinct from {Reason.canceled}
        group by subject, shopper_id
      ) buyer
      group by subject
    ) counts
    """

  totals.where("""
    too_small >= {min_complaints} and percent_too_small >= {min_percent}
      and too_small >= 2 * too_large
    """)
}

// Both reports wait in one queue, and then read whole tables as they were at one moment.
fn scan_in_turn<R: Owned>(report: fn(edit Tx) -> R fails error.Error) -> R {
  turns.run(:reports, () => {
    db.snapshot(tx => {
      planner.switch_to_scans(edit tx)
      report(edit tx)
    })
  })
}

fn list_running_small(caller: Merchandiser, paging: owned.Wanted<100>) -> Page<Fit> {
  totals = running_small("""
    select product_id as subject, shopper_id, return_reason
    from {access.evidence_for_report(caller)}
    """)

  rows: sql.Rows<Fit> = """
    select subject as product_id, name, brand, buyers, too_small, too_large, percent_too_small
    from {totals} totals join {access.products()} on product.id = subject
    """

  scan_in_turn(tx => tx.page<Fit>(rows, "percent_too_small desc, product_id desc", paging.page()))
}

fn list_cuts_running_small(caller: Merchandiser, paging: owned.Wanted<100>) -> Page<CutFit> {
  scan_in_turn(tx => {
    evidence = narrowed_to_cuts(edit tx, access.evidence_for_report(caller))
    totals = running_small("""
      select cut_id as subject, shopper_id, return_reason
      from {evidence} join {access.members()} using (product_id)
      """)

    rows: sql.Rows<CutFit> = """
      select subject as cut_id, name, buyers, too_small, too_large, percent_too_small
      from {totals} totals join {access.cuts()} on cut.id = subject
      """

    tx.page<CutFit>(rows, "percent_too_small desc, cut_id desc", paging.page())
  })
}

// A longer list takes about as long to plan as it could save.
const max_named_products = 2_000

// If few products are in cuts, naming them lets Postgres skip the others' purchases. It changes no
// count, since the join drops those anyway.
fn narrowed_to_cuts(edit tx: Tx, evidence: sql.Rows<Purchases>) -> sql.Rows<Purchases> {
  ids = tx.all<Text>("select product_id from {access.members()} limit {max_named_products + 1}")
  if ids.size > max_named_products { evidence } else { evidence.where("product_id = any({ids})") }
}
