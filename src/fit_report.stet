// Shows merchandisers which products run small.
import json { Json }
import sql { Row }
import server/db { Page }
import server/http
import server/owned
import server/verbs { Verbs }
import ./access { Merchandiser, Purchases }
import ./returns { Misfit, Reason }
import ./turns

pub fn add_routes(edit router: http.Router<Text>) {
  router.read("GET /reports/runs-small", list_running_small)
}

const min_complaints = 5
const min_percent = 20

// Each buyer is counted once. One who sent sizes back both ways was finding their size between
// them, and so is in neither `too_small` nor `too_large`.
data Fit is Json, Row {
  product_id: Text,
  name: Text,
  brand: Text,
  buyers: Int,
  too_small: Int,
  too_large: Int,
  percent_too_small: Int,
}

// Buyers who can still return the product are included. Returns arrive before any window closes, so
// without those buyers every new product would seem to run small.
fn fit_of_products(evidence: sql.Rows<Purchases>) -> sql.Rows<Fit> {
  """
    select product_id, name, brand, buyers, too_small, too_large,
      too_small * 100 / buyers as percent_too_small
    from (
      select product_id, count(*) as buyers,
        count(*) filter (where small > 0 and large = 0) as too_small,
        count(*) filter (where large > 0 and small = 0) as too_large
      from (
        select product_id,
          count(*) filter (where return_reason = any({Misfit.too_small.reasons()})) as small,
          count(*) filter (where return_reason = any({Misfit.too_large.reasons()})) as large
        from {evidence} where return_reason is distinct from {Reason.canceled}
        group by product_id, shopper_id
      ) buyer
      group by product_id
    ) totals
    join {access.products()} on product.id = product_id
    """
}

// The worst come first.
fn list_running_small(caller: Merchandiser, paging: owned.Wanted<100>) -> Page<Fit> {
  running_small = fit_of_products(access.evidence_for_report(caller)).where("""
    too_small >= {min_complaints} and percent_too_small >= {min_percent}
      and too_small >= 2 * too_large
    """)

  turns.run("the report", () => {
    db.page<Fit>(running_small, "percent_too_small desc, product_id desc", paging.page())
  })
}
