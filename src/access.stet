// Who is calling, and which rows they may reach. A statement takes each table from one of these
// functions, so a handler can't reach rows that its caller has no right to.
import error
import sql
import server/auth
import server/config
import server/http { SignedIn }
import server/tables
import server/verbs

// ## Callers

// No role includes another. The library knows a role by its number.
type Role = merchandiser | order_system | storefront

pub type Tokens {
  merchandisers: config.Tokens,
  order_systems: config.Tokens,
  storefronts: config.Tokens,
}

pub fn tokens_from_env() -> Tokens {
  Tokens {
    merchandisers: config.tokens_from_env("MERCHANDISER_TOKENS"),
    order_systems: config.tokens_from_env("ORDER_SYSTEM_TOKENS"),
    storefronts: config.tokens_from_env("STOREFRONT_TOKENS"),
  }
}

pub fn sign_in(request: http.SignInRequest, tokens: Tokens) -> auth.SignIn<Text> {
  if auth.verify_token(request.bearer(), tokens.merchandisers) is some(proof) {
    return auth.by_proof(proof, Int(Role.merchandiser))
  }

  if auth.verify_token(request.bearer(), tokens.order_systems) is some(proof) {
    return auth.by_proof(proof, Int(Role.order_system))
  }

  auth.by_proof(auth.verify_token(request.bearer(), tokens.storefronts), Int(Role.storefront))
}

fn insist_on(role: Role, caller: SignedIn<Text>) {
  if caller.role != Int(role) { fail error.forbidden() }
}

pub check Merchandiser {}

pub Merchandiser is verbs.Caller<Text> {
  checks = ["merchandiser"]

  fn admit(take by: SignedIn<Text>, _given: (), edit _tx: verbs.NoDatabase) -> Merchandiser {
    claim succeeds == ((old by).role == Int(Role.merchandiser))

    insist_on(:merchandiser, by)
    Merchandiser {}
  }
}

pub check OrderSystem {}

pub OrderSystem is verbs.Caller<Text> {
  checks = ["order system"]

  fn admit(take by: SignedIn<Text>, _given: (), edit _tx: verbs.NoDatabase) -> OrderSystem {
    claim succeeds == ((old by).role == Int(Role.order_system))

    insist_on(:order_system, by)
    OrderSystem {}
  }
}

// The retailer's web server, which knows who its shopper is. It may ask about any of them.
pub check Storefront {}

pub Storefront is verbs.Caller<Text> {
  checks = ["storefront"]

  fn admit(take by: SignedIn<Text>, _given: (), edit _tx: verbs.NoDatabase) -> Storefront {
    claim succeeds == ((old by).role == Int(Role.storefront))

    insist_on(:storefront, by)
    Storefront {}
  }
}

// ## Tables

pub type Products {}
Products is tables.Shared { name = "product" }

pub type Sizes {}
Sizes is tables.Shared { name = "size" }

pub type Cuts {}
Cuts is tables.Shared { name = "cut" }

pub type Members {}
Members is tables.Shared { name = "cut_member" }

// Every caller may read the catalog.
pub fn products() -> sql.Rows<Products> { Products.rows().read_only() }
pub fn sizes() -> sql.Rows<Sizes> { Sizes.rows().read_only() }
pub fn cuts() -> sql.Rows<Cuts> { Cuts.rows().read_only() }
pub fn members() -> sql.Rows<Members> { Members.rows().read_only() }

pub fn products_to_edit(_: Merchandiser) -> sql.Writable<Products, sql.Everyone> { Products.rows() }
pub fn sizes_to_edit(_: Merchandiser) -> sql.Writable<Sizes, sql.Everyone> { Sizes.rows() }
pub fn cuts_to_edit(_: Merchandiser) -> sql.Writable<Cuts, sql.Everyone> { Cuts.rows() }
pub fn members_to_edit(_: Merchandiser) -> sql.Writable<Members, sql.Everyone> { Members.rows() }

pub type Purchases {}

Purchases is tables.Shared {
  name = "purchase"
  fixed = ["shopper_id", "product_id", "size"]
}

pub fn purchases(_: OrderSystem) -> sql.Writable<Purchases, sql.Everyone> { Purchases.rows() }

// Gifts never count, so a statement that counts purchases can't reach them.
fn without_gifts() -> sql.Rows<Purchases> { Purchases.rows().where("not is_gift").read_only() }

pub fn evidence_for_sizing(_: Storefront) -> sql.Rows<Purchases> { without_gifts() }
pub fn evidence_for_report(_: Merchandiser) -> sql.Rows<Purchases> { without_gifts() }

pub fn gifts_from(_: Storefront, shopper_id: Str) -> sql.Rows<Purchases> {
  Purchases.rows().where("is_gift and shopper_id = {shopper_id}").read_only()
}
