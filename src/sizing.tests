// Each list has the counts for S, M and L.
fn chart_of(
  kept: [Size],
  too_small: [Size] = [0, 0, 0],
  too_large: [Size] = [0, 0, 0],
) -> List<Tally> {
  labels = ["S", "M", "L"]
  List.filled_by(3, at => {
    Tally { size: labels[at], kept: kept[at], too_small: too_small[at], too_large: too_large[at] }
  })
}

fn answer(
  chart: [Tally],
  returned: [Returned] = [],
  small_gifts: [Text] = [],
  made_in: [Text] = ["S", "M", "L"],
) -> Text {
  found = recommend(chart, returned, small_gifts, made_in)
  if found.why_not is some(doubt) { return doubt.name }
  found.size else panic("a recommendation has a size or a reason")
}

test "a size needs three keepers" {
  expect answer([]) == "too_few_votes"
  expect answer(chart_of([2, 2, 2])) == "too_few_votes"
  expect answer(chart_of([2, 3, 2])) == "M"
}

test "the size that most voters kept wins, and a tie has no winner" {
  expect answer(chart_of([3, 3, 4])) == "L"
  expect answer(chart_of([4, 3, 4])) == "no_agreement"
}

test "a size has to be kept more often than it's sent back" {
  expect answer(chart_of([0, 4, 0], too_small: [0, 2, 0], too_large: [0, 1, 0])) == "M"
  expect answer(chart_of([0, 4, 0], too_small: [0, 2, 0], too_large: [0, 2, 0])) == "no_agreement"
}

test "a voter's return also counts against the sizes beyond it" {
  expect answer(chart_of([4, 9, 3], too_small: [0, 9, 0])) == "L"
  expect answer(chart_of([3, 9, 4], too_large: [0, 9, 0])) == "S"
}

test "the shopper's own return rules out that size and those beyond it" {
  (small, large) =
    (Returned { size: "M", misfit: :too_small }, Returned { size: "M", misfit: :too_large })
  expect answer(chart_of([5, 9, 3]), [small]) == "L"
  expect answer(chart_of([5, 9, 2]), [small]) == "ruled_out"
  expect answer(chart_of([3, 9, 5]), [large]) == "S"
  expect answer(chart_of([3, 9, 5]), [small, large]) == "ruled_out"
}

test "a gift that was too small withholds its size, and leads to no other" {
  expect answer(chart_of([3, 9, 5]), small_gifts: ["M"]) == "ruled_out"
  expect answer(chart_of([3, 9, 5]), small_gifts: ["L"]) == "M"
}

test "a winner that the product isn't made in is withheld, unless there's another reason" {
  expect answer(chart_of([3, 9, 5]), made_in: ["S", "L"]) == "not_made"
  expect answer(chart_of([3, 9, 5]), made_in: ["M"]) == "M"
  expect answer(chart_of([3, 9, 9]), made_in: ["M"]) == "no_agreement"
  expect answer(chart_of([3, 9, 5]), small_gifts: ["M"], made_in: ["S", "L"]) == "ruled_out"
}

test "every vote is counted in the reply" {
  chart = chart_of([1, 2, 0], too_small: [4, 0, 0], too_large: [0, 0, 8])
  expect recommend(chart, [], [], []).voters == 15
}
