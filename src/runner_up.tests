// What a shopper is offered once their own return has ruled out the size that most voters kept.
import server/scenarios
import ./shop {
  answer, ask_size, buy, buy_and_return, list_cut, list_product, send_back, size_or_doubt, with_pea,
  with_server,
}

with scenarios

const sizes: List<Text> = ["XS", "S", "M", "L", "XL"]

fn with_jeans(scene: fn()) {
  with_server(() => {
    _ = list_product("shirt")
    _ = list_product("jeans", sizes)
    _ = buy("ann-shirt", "ann", "shirt", "M")
    scene()
  })
}

// Each voter is named after the group, and keeps the product unless there's a reason not to.
fn add_voters(group: Str, count: Int, size: Str, reason: Str? = none, product: Str = "jeans") {
  for n in 0..count {
    name = "{group}{n}"
    _ = buy("{name}-shirt", name, "shirt", "M")
    _ = buy("{name}-{product}", name, product, size)
    if reason is some(given) { _ = send_back("{name}-{product}", given) }
  }
}

fn ann_returns_l(reason: Str) { _ = buy_and_return("ann-l", "ann", "jeans", "L", reason) }

fn for_ann(product: Str) -> Text { size_or_doubt("ann", product) }

test "a size that hardly anyone kept isn't offered, and nor is the shopper's own in its place" {
  with_jeans(() => {
    add_voters("many", 100, "L")
    add_voters("few", 3, "XS")
    before = ask_size("ann", "jeans")
    expect before.text_at("size") == "L"

    withheld =
      `{"size":null,"why_not":"ruled_out","voters":103,"votes":` + before.json_at("votes") + `}`
    ann_returns_l("too_long")
    expect ask_size("ann", "jeans").body == withheld
    _ = buy("ann-m", "ann", "jeans", "M")
    expect ask_size("ann", "jeans").body == withheld
  })
}

test "exactly a tenth is enough, and less is ruled out even where the size isn't made" {
  with_jeans(() => {
    add_voters("many", 30, "L")
    add_voters("few", 3, "XL")
    ann_returns_l("too_tight")
    expect for_ann("jeans") == "XL"

    add_voters("another", 1, "L")
    expect for_ann("jeans") == "ruled_out"
    _ = list_product("black", ["M", "L"])
    _ = list_cut("denim", ["jeans", "black"], sizes)
    expect for_ann("black") == "ruled_out"

    add_voters("fourth", 1, "XL")
    expect for_ann("jeans") == "XL" and for_ann("black") == "not_made"
  })
}

test "the tenth is of the whole cut's keepers, and follows late returns and corrections" {
  with_pea(() => {
    add_voters("many", 28, "L", product: "coat")
    add_voters("few", 3, "XL", product: "red")
    _ = buy_and_return("ann-coat", "ann", "coat", "L", "too_tight")
    expect answer("ann", "red") == ("ruled_out", 34)

    _ = send_back("bo-coat", "damaged")
    expect answer("ann", "red") == ("XL", 33)
    expect ask_size("ann", "red").int_at("votes.1.kept") == 30

    _ = send_back("ann-coat", "changed_mind")
    expect answer("ann", "red") == ("L", 33)
  })
}

test "a size that isn't supported asks nothing of the winner" {
  with_jeans(() => {
    add_voters("many", 31, "L")
    add_voters("others", 31, "L", "too_small")
    add_voters("few", 3, "XL")
    expect for_ann("jeans") == "XL"
  })
}

test "a tie has no winner, however few kept those sizes" {
  with_jeans(() => {
    add_voters("many", 100, "L")
    add_voters("few", 3, "S")
    add_voters("others", 3, "XS")
    ann_returns_l("too_long")
    expect for_ann("jeans") == "no_agreement"
  })
}
