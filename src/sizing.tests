// Each list has the counts for S, M and L.
fn chart_of(
  kept: [Size],
  too_small: [Size] = [0, 0, 0],
  too_large: [Size] = [0, 0, 0],
) -> List<Tally> {
  labels = ["S", "M", "L"]
  List.filled_by(3, at => {
    Tally { size: labels[at], kept: kept[at], too_small: too_small[at], too_large: too_large[at] }
  })
}

fn answer(
  chart: [Tally],
  returned: [Returned] = [],
  small_gifts: [Text] = [],
  made_in: [Text] = ["S", "M", "L"],
  kept: [Kept] = [],
) -> Text {
  found = recommend(Facts { chart, made_in, kept, returned, small_gifts })
  if found.why_not is some(doubt) { return doubt.name }
  found.size else panic("a recommendation has a size or a reason")
}

test "a size needs three keepers" {
  expect answer([]) == "too_few_votes"
  expect answer(chart_of([2, 2, 2])) == "too_few_votes"
  expect answer(chart_of([2, 3, 2])) == "M"
}

test "the size that most voters kept wins, and a tie has no winner" {
  expect answer(chart_of([3, 3, 4])) == "L"
  expect answer(chart_of([4, 3, 4])) == "no_agreement"
}

test "a size has to be kept more often than it's sent back" {
  expect answer(chart_of([0, 4, 0], too_small: [0, 2, 0], too_large: [0, 1, 0])) == "M"
  expect answer(chart_of([0, 4, 0], too_small: [0, 2, 0], too_large: [0, 2, 0])) == "no_agreement"
}

test "a voter's return also counts against the sizes beyond it" {
  expect answer(chart_of([4, 9, 3], too_small: [0, 9, 0])) == "L"
  expect answer(chart_of([3, 9, 4], too_large: [0, 9, 0])) == "S"
}

test "the shopper's own return rules out that size and those beyond it" {
  (small, large) =
    (Returned { size: "M", misfit: :too_small }, Returned { size: "M", misfit: :too_large })
  expect answer(chart_of([5, 9, 3]), [small]) == "L"
  expect answer(chart_of([5, 9, 2]), [small]) == "ruled_out"
  expect answer(chart_of([3, 9, 5]), [large]) == "S"
  expect answer(chart_of([3, 9, 5]), [small, large]) == "ruled_out"
}

test "the winner needs a tenth of each supported size's keepers, and not of their total" {
  small = [Returned { size: "M", misfit: :too_small }]
  expect answer(chart_of([40, 40, 4]), small) == "L"
  expect answer(chart_of([41, 40, 4]), small) == "ruled_out"
  expect answer(chart_of([40, 41, 4]), small, made_in: ["M"]) == "ruled_out"

  // The size with the most keepers isn't supported here, so it's the next that counts.
  expect answer(chart_of([99, 40, 4], too_small: [99, 0, 0]), small) == "L"
  expect answer(chart_of([99, 41, 4], too_small: [99, 0, 0]), small) == "ruled_out"
}

test "a gift that was too small withholds its size, and leads to no other" {
  expect answer(chart_of([3, 9, 5]), small_gifts: ["M"]) == "ruled_out"
  expect answer(chart_of([3, 9, 5]), small_gifts: ["L"]) == "M"
}

test "a winner that the product isn't made in is withheld, unless there's another reason" {
  expect answer(chart_of([3, 9, 5]), made_in: ["S", "L"]) == "not_made"
  expect answer(chart_of([3, 9, 5]), made_in: ["M"]) == "M"
  expect answer(chart_of([3, 9, 9]), made_in: ["M"]) == "no_agreement"
  expect answer(chart_of([3, 9, 5]), small_gifts: ["M"], made_in: ["S", "L"]) == "ruled_out"
}

test "every vote is counted in the reply" {
  chart = chart_of([1, 2, 0], too_small: [4, 0, 0], too_large: [0, 0, 8])
  facts = Facts { chart, made_in: [], kept: [], returned: [], small_gifts: [] }
  expect recommend(facts).voters == 15
}

fn kept_at(second: Int, size: Text) -> Kept {
  Kept { size, purchased_at: Moment.from_seconds(second) }
}

test "with too few votes, it's the size that was last kept, and the largest in one order" {
  thin = chart_of([2, 2, 2])
  expect answer(thin, kept: [kept_at(1, "L"), kept_at(3, "S"), kept_at(2, "M")]) == "S"
  expect answer(thin, kept: [kept_at(2, "M"), kept_at(2, "S"), kept_at(1, "L")]) == "M"
  expect answer(chart_of([0, 0, 0], too_small: [0, 9, 0]), kept: [kept_at(1, "M")]) == "M"
}

test "a kept size changes no other answer" {
  kept = [kept_at(1, "S")]
  expect answer(chart_of([0, 3, 0]), kept: kept) == "M"
  expect answer(chart_of([0, 3, 3]), kept: kept) == "no_agreement"
  expect answer(chart_of([0, 3, 0]), small_gifts: ["M"], kept: kept) == "ruled_out"
  expect answer(chart_of([0, 3, 0]), made_in: ["S"], kept: kept) == "not_made"
}

test "a last kept size that can't be offered leads to no earlier one" {
  (thin, kept) = (chart_of([0, 0, 0]), [kept_at(1, "S"), kept_at(1, "L"), kept_at(2, "M")])
  for misfit in Misfit.all {
    expect answer(thin, [Returned { size: "M", misfit }], kept: kept) == "too_few_votes"
  }

  expect answer(thin, small_gifts: ["M"], kept: kept) == "too_few_votes"
  expect answer(thin, made_in: ["S", "L"], kept: kept) == "too_few_votes"
}
