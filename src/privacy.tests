// Plays a scene in two worlds that differ in one purchase. The order system can tell them apart,
// and nobody else may.
import server/scenarios { TestClient, anonymous }
import server/two_worlds { Worlds }
import ./shop {
  buy, buy_and_return, list_cut, list_product, merchandiser, order_system, send_back, storefront,
  with_example,
}

with scenarios

fn outsiders() -> List<TestClient> { [storefront(), merchandiser(), anonymous()] }

// Each scene is played with the coat alone, and with it in a cut.
const cuts: List<List<Text>> = [[], ["coat", "red"]]

// Adds to the example, so that the coat runs small, and L is the size to recommend to Ed as to Ann.
fn set_the_scene(edit worlds: Worlds, members: List<Text>) {
  for product in ["coat", "red"] { _ = list_product(product) }
  expect list_cut("pea", members, ["S", "M", "L", "XL"]).status() == 204
  _ = buy("ed-shirt", "ed", "shirt", "M")
  for n in 0..5 {
    _ = buy_and_return("tight-{n}", "stranger-{n}", "coat", "M", "too_tight")
  }

  worlds.also_get(["ann", "ed"].map(name => "/products/coat/recommendation?shopper_id={name}"))
}

test "nobody can tell that a gift was bought, or that it came back other than as too small" {
  set_time_limit(5m)
  reason = each("", "too_large")
  members = cuts[each(0..2)]
  two_worlds.run(with_example, worlds => {
    set_the_scene(edit worlds, members)
    _ = worlds.secretly(owner: order_system(), outsiders: outsiders(), () => {
      bought = buy("secret", "ed", "coat", "L", is_gift: true)
      if reason == "" { bought } else { send_back("secret", reason) }
    })
  })
}

test "a vote doesn't give away its purchase's id, its dates or the words of its return" {
  set_time_limit(5m)
  members = cuts[each(0..2)]
  two_worlds.run(with_example, worlds => {
    set_the_scene(edit worlds, members)
    _ = worlds.secretly_either(
      owner: order_system(),
      outsiders: outsiders(),
      () => buy_and_return("secret-1", "ed", "coat", "M", "too_tight", days_ago: 60),
      () => buy_and_return("secret-2", "ed", "coat", "M", "too_short", days_ago: 5),
    )
  })
}

test "a shopper's own size doesn't give away its purchase's id, its dates or its color" {
  set_time_limit(5m)
  two_worlds.run(with_example, worlds => {
    set_the_scene(edit worlds, ["coat", "red"])
    worlds.also_get(["/products/coat/recommendation?shopper_id=flo"])
    _ = worlds.secretly_either(
      owner: order_system(),
      // A merchandiser's report counts each color's buyers.
      outsiders: [storefront(), anonymous()],
      () => buy("secret-1", "flo", "coat", "L", days_ago: 60),
      () => buy("secret-2", "flo", "red", "L", days_ago: 90),
    )
  })
}

// The storefront isn't an outsider here, since it may ask for either shopper's size.
test "a merchandiser can't tell who sent a product back" {
  set_time_limit(5m)
  members = cuts[each(0..2)]
  two_worlds.run(with_example, worlds => {
    set_the_scene(edit worlds, members)
    _ = worlds.secretly_either(
      owner: order_system(),
      outsiders: [merchandiser(), anonymous()],
      () => buy_and_return("secret", "ann", "coat", "M", "too_tight"),
      () => buy_and_return("secret", "ed", "coat", "M", "too_tight"),
    )
  })
}
