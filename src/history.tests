// Random order histories. A Shop sends each event to the server, and keeps a plain record of what
// should now be true, for the models to read. It shares no code with the server.
import random { Rng }
import server/scenarios { day, move_clock }
import ./shop { buy, list_cut, list_product, send_back }

pub const products: List<Text> = ["shirt", "coat", "jeans"]
pub const shopper_count = 16
const labels: List<Text> = ["S", "M", "L"]

// A shop with cuts has these products too, and each lacks a size.
const colors: Map<Text, List<Text>> =
  Map.of_pairs([("red", ["S", "L"]), ("navy", ["M", "L"]), ("gray", ["S", "M"])])

fn sizes_sold(product: Str) -> List<Text> { colors.get(product) else labels }

const small_reasons: List<Text> = ["too_small", "too_tight", "too_short"]
const large_reasons: List<Text> = ["too_large", "too_loose", "too_long"]
const other_reasons: List<Text> = ["damaged", "changed_mind", "other", "canceled"]
const every_reason: List<Text> = small_reasons + large_reasons + other_reasons

// With these, a product is about as likely to run small as not.
pub const mostly_small: List<Text> = every_reason + small_reasons + small_reasons + small_reasons

pub data Sale {
  shopper: Int,
  product: Text,
  size: Text,
  days_ago: Int,
  window_days: Int,
  is_gift: Bool,
  reason: Text?,
  version: Int? = none,
  return_version: Int? = none,
}

// The clock is a little past the whole day, so a window that closes today has closed.
pub fn Sale.is_kept(self) -> Bool {
  not @is_gift and @reason is none and @days_ago >= @window_days
}

pub fn Sale.was_small(self) -> Bool { @reason is some(reason) and small_reasons.has(reason) }
pub fn Sale.was_large(self) -> Bool { @reason is some(reason) and large_reasons.has(reason) }

pub data Cut { sizes: List<Text>, products: List<Text> }

// A sale's id is its position in `sales`.
pub type Shop {
  pub readonly charts: Map<Text, List<Text>> = Map(),
  pub readonly cuts: Map<Text, Cut> = Map(),
  pub readonly sales: List<Sale> = [],
  reasons: List<Text>,
  today: Moment,
  rng: Rng,
  version_rng: Rng,  // It's separate, so that drawing a version doesn't change a seed's sales.
}

// Lists the products, and makes some sales. Each return's reason is drawn from `reasons`.
pub fn Shop.open(seed: u64, reasons: List<Text> = every_reason) -> Shop {
  var shop = Shop {
    reasons,
    today: Clock.now(),
    rng: random.new(seed),
    version_rng: random.new(~seed),
  }

  move_clock(1s)
  for product in products { shop.set_chart(product, labels) }
  for _ in 0..140 { shop.sell() }
  shop
}

// Lists the colors, sells some more, and tries to make some cuts.
pub fn Shop.add_cuts(edit self) {
  for color, chart in colors { @set_chart(color, chart) }
  for _ in 0..60 { @sell() }
  @change_cuts()
}

// Many of these are refused. One cut has a product's id, and a cut's chart is often a member's.
pub fn Shop.change_cuts(edit self) {
  for _ in 0..16 {
    var members = @charts.keys()
    @rng.shuffle(edit members)
    sizes = @pick([labels, labels + ["XL"], @charts[members[0]]])
    members.truncate(@pick([0, 1, 2, 2, 2, 3, 3, 3]))
    @set_cut(@pick(["pea", "shirt"]), Cut { sizes, products: members })

    product = @pick(@charts.keys())
    if @rng.below(4) == 0 { @reorder(product) } else { @set_chart(product, sizes_sold(product)) }
  }
}

pub fn Shop.cut_of(self, product: Text) -> Text? {
  @cuts.keys().first_where(id => @cuts[id].products.has(product))
}

// A product that's in no cut is sized like a cut of one.
pub fn Shop.garment_of(self, product: Text) -> Cut {
  id = @cut_of(product) else return Cut { sizes: @charts[product], products: [product] }
  @cuts[id]
}

fn is_in_order(chart: [Text], cut_chart: [Text]) -> Bool {
  places = chart.filter_map(size => cut_chart.find(size))
  places.size == chart.size and places.is_sorted()
}

fn Shop.set_cut(edit self, id: Text, cut: Cut) {
  reply = list_cut(id, cut.products, cut.sizes)
  if cut.products.any(product => @cut_of(product) is some(other) and other != id) {
    expect reply.text_at("code") == "in_another_cut"
  } else if cut.products.any(product => not is_in_order(@charts[product], cut.sizes)) {
    expect reply.text_at("code") == "chart_mismatch"
  } else {
    expect reply.status() == 204
    @cuts[id] = cut
  }
}

// Corrections, late retries, late returns, new sales and new charts arrive, and some windows close.
pub fn Shop.carry_on(edit self) {
  for _ in 0..80 {
    id = @rng.below(@sales.size)
    match @rng.below(12) {
      0..=4 => @correct(id)
      5..=6 => @return_for_any_reason(id)
      7 => @reuse_id(id)
      8 => @reorder(@pick(@charts.keys()))
      9 => @pass_day()
      else => @sell()
    }
  }
}

fn Shop.pick<T: Copy>(edit self, items: [T]) -> T { items[@rng.below(items.size)] }

fn Shop.set_chart(edit self, product: Text, chart: List<Text>) {
  if @cut_of(product) is some(id) and not is_in_order(chart, @cuts[id].sizes) {
    expect list_product(product, chart).text_at("code") == "chart_mismatch"
    return
  }

  expect list_product(product, chart).status() == 204
  @charts[product] = chart
}

// XS never sells, so it can come and go.
fn Shop.reorder(edit self, product: Text) {
  var chart = sizes_sold(product)
  if @rng.below(2) == 0 { chart.push("XS") }
  @rng.shuffle(edit chart)
  @set_chart(product, chart)
}

fn Shop.send(self, id: Int, sale: Sale) -> Int {
  Sale { shopper, product, size, days_ago, window_days, is_gift, version, .. } = sale
  buy("{id}", "{shopper}", product, size, days_ago, is_gift, @today, window_days, version).status()
}

// Draws again all that a correction can change.
fn Shop.with_new_terms(edit self, sale: Sale) -> Sale {
  Sale {
    ..sale,
    days_ago: @pick([12, 29, 31, 60, 60, 400, 4_000]),
    window_days: @pick([0, 14, 30, 30, 30, 90]),
    is_gift: @rng.below(8) == 0,
  }
}

// Most shoppers take their usual size, so that there's often a size to recommend.
fn Shop.sell(edit self) {
  (id, shopper, product) = (@sales.size, @rng.below(shopper_count), @pick(@charts.keys()))
  wanted = if @rng.below(4) == 0 { @pick(labels) } else if shopper < 12 { "M" } else { "L" }
  size = if sizes_sold(product).has(wanted) { wanted } else { @pick(sizes_sold(product)) }
  @sales.push(Sale {
    shopper,
    product,
    size,
    days_ago: 0,
    window_days: 0,
    is_gift: false,
    reason: none,
  })

  @correct(id)
  if @rng.below(3) == 0 { @return_for_any_reason(id) }
}

// Half of the sales are never numbered. The others' versions often go back, repeat or go missing.
fn Shop.draw_version(edit self, id: Int) -> Int? {
  if id % 2 == 0 or @version_rng.below(4) == 0 { none } else { 1 + @version_rng.below(4) }
}

// The status that a report should get, and whether it should take effect.
fn fate(sent: Int?, stored: Int?, is_same: Bool) -> (Int, Bool) {
  highest = stored else return (204, true)
  version = sent else return (409, false)
  if version == highest and not is_same { (409, false) } else { (204, version > highest) }
}

fn Shop.correct(edit self, id: Int) {
  version = @draw_version(id)
  sale = @with_new_terms(Sale { ..@sales[id], version })
  (status, takes_effect) = fate(version, @sales[id].version, sale == @sales[id])
  expect @send(id, sale) == status
  if takes_effect { @sales[id] = sale }
}

fn Shop.reuse_id(edit self, id: Int) {
  other = @with_new_terms(Sale { ..@sales[id], shopper: (@sales[id].shopper + 1) % shopper_count })
  version = @draw_version(id)
  expect @send(id, Sale { ..other, version }) == 409
}

fn Shop.return_for_any_reason(edit self, id: Int) {
  (reason, version) = (@pick(@reasons), @draw_version(id))
  sale = Sale { ..@sales[id], reason, return_version: version }
  (status, takes_effect) = fate(version, @sales[id].return_version, sale == @sales[id])
  expect send_back("{id}", reason, version).status() == status
  if takes_effect { @sales[id] = sale }
}

fn Shop.pass_day(edit self) {
  move_clock(day)
  @today += day
  for edit sale in @sales { sale.days_ago += 1 }
}
