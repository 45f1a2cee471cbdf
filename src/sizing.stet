// Chooses a size from the votes of comparable shoppers, or if those are too few, from what the
// shopper kept. A `chart` has a Tally for each of the garment's sizes, with the smallest first.
import json { Json }
import sql { Row }
import ./returns { Misfit }

const min_keepers = 3
const max_lead = 10  // No supported size may have over this many times the winner's keepers.

// How many voters kept this size, and how many sent it back for its fit.
pub data Tally { size: Text, kept: Size, too_small: Size, too_large: Size }
pub Tally is Json
pub Tally is Row

// A size of this garment that the shopper bought for themselves, and sent back.
pub data Returned { size: Text, misfit: Misfit }

// A size of this garment that the shopper bought for themselves, and kept.
pub data Kept { size: Text, purchased_at: Moment }

// All that a size is chosen from, for one shopper and one product.
pub data Facts {
  chart: List<Tally>,
  made_in: List<Text>,  // The sizes of the one product that they're looking at.
  kept: List<Kept>,
  returned: List<Returned>,
  small_gifts: List<Text>,  // The sizes that they gave away, and that came back as too small.
}

// Why there's no size to recommend.
pub type Doubt = too_few_votes | no_agreement | ruled_out | not_made
pub Doubt is Json

pub type Choice = size_at(Size) | withheld(Doubt)

// Whoever found a size too small would find the smaller ones so too, and likewise for too large.
fn votes_against(chart: [Tally], at: Size) -> Int {
  claim if at < chart.size { result == objections(chart, at) } by {
    objections_as_slices(chart, at, chart.size)
  }

  chart[at..].sum(tally => tally.too_small) + chart[..at + 1].sum(tally => tally.too_large)
}

fn is_supported(chart: [Tally], at: Size) -> Bool {
  chart[at].kept >= min_keepers and chart[at].kept > votes_against(chart, at)
}

fn is_ruled_out(chart: [Tally], at: Size, returned: [Returned]) -> Bool {
  claim if at < chart.size { result == not may_fit(chart, at, returned) }

  returned.any(own => match own.misfit {
    :too_small => chart[at..].any(tally => tally.size == own.size)
    :too_large => chart[..at + 1].any(tally => tally.size == own.size)
  })
}

fn is_candidate(chart: [Tally], at: Size, returned: [Returned]) -> Bool {
  is_supported(chart, at) and not is_ruled_out(chart, at, returned)
}

// Sizes that the shopper's returns rule out count here too.
fn is_outnumbered(chart: [Tally], at: Size) -> Bool {
  sizes = List.filled_by(chart.size, other => other)
  sizes.any(other => is_supported(chart, other) and chart[other].kept > max_lead * chart[at].kept)
}

pub fn choose(chart: [Tally], returned: [Returned]) -> Choice {
  claim if result is :size_at(at) { is_winner(chart, at, returned) and has_a_tenth(chart, at) }
  claim every at in 0..chart.size {
    if is_winner(chart, at, returned) {
      if has_a_tenth(chart, at) { result == :size_at(at) } else { result == :withheld(:ruled_out) }
    }
  }

  sizes = List.filled_by(chart.size, at => at)
  candidates = sizes.filter(at => is_candidate(chart, at, returned))
  if candidates.max_by(at => chart[at].kept) is some(best) {
    is_tied = candidates.any(at => at != best and chart[at].kept == chart[best].kept)
    if is_tied { return :withheld(:no_agreement) }
    return if is_outnumbered(chart, best) { :withheld(:ruled_out) } else { :size_at(best) }
  }

  if sizes.any(at => is_supported(chart, at)) { return :withheld(:ruled_out) }
  if chart.any(tally => tally.kept >= min_keepers) { return :withheld(:no_agreement) }
  :withheld(:too_few_votes)
}

// Of several sizes that were bought at the same moment, it's the largest.
fn last_kept(chart: [Tally], kept: [Kept]) -> Size? {
  latest = try kept.max_by(own => own.purchased_at)
  chart.find_last_where(tally => {
    kept.any(own => own.size == tally.size and own.purchased_at == latest.purchased_at)
  })
}

// Where a size came from, if it wasn't the votes.
pub type Basis = own_purchase
pub Basis is Json

// It has either a `size` or a `why_not`.
pub data Recommendation {
  size: Text?,
  why_not: Doubt?,
  based_on: Basis?? = none,  // With `??`, a none is left out of the JSON, and isn't a null.
  voters: Int,
  votes: List<Tally>,
}

pub Recommendation is Json { writes_null = true }

// A gift has no say in the choice of a size, and nor has a gap in the product's chart. But either
// withholds the size that was chosen, whether it's the votes' or the shopper's own.
fn why_withheld(facts: Facts, at: Size) -> Doubt? {
  size = facts.chart[at].size
  if facts.small_gifts.has(size) { return :ruled_out }
  if not facts.made_in.has(size) { return :not_made }
  none
}

// The size that the shopper last kept, if they may be offered it.
fn fallback(facts: Facts) -> Size? {
  at = try last_kept(facts.chart, facts.kept)
  if is_ruled_out(facts.chart, at, facts.returned) { return none }
  if why_withheld(facts, at) is none { at } else { none }
}

// These claims define the answer. Those that follow from them are in the next section.
pub fn recommend(facts: Facts) -> Recommendation {
  spec chart = facts.chart

  // The votes are passed on, with either a size or a reason for giving none.
  claim result.votes == chart
  claim result.voters
    == chart.sum(t => t.kept) + chart.sum(t => t.too_small) + chart.sum(t => t.too_large)
  claim (result.size is none) == (result.why_not is not none)

  // The votes give their winner, or none. So a gift, or a gap in the product's chart, can withhold
  // the winning size, but can't lead to another.
  claim if result.size is some(size) and result.based_on is none {
    any at in 0..chart.size {
      is_winner(chart, at, facts.returned) and chart[at].size == size
    }
  }

  claim every at in 0..chart.size {
    if is_winner(chart, at, facts.returned)
        and has_a_tenth(chart, at)
        and not facts.small_gifts.has(chart[at].size)
        and facts.made_in.has(chart[at].size) {
      result.size == some(chart[at].size) and result.based_on is none
    }
  }

  // With too few votes, it's the size that the shopper last kept, or none.
  claim if result.based_on is not none {
    any at in 0..chart.size { is_fallback(facts, at) }
  }

  claim every at in 0..chart.size {
    if is_fallback(facts, at) {
      result.size == some(chart[at].size) and result.based_on == some(some(:own_purchase))
    }
  }

  // The reason for giving no size is the true one. In any other case it's `no_agreement`.
  claim (result.why_not == some(:too_few_votes)) == (is_thin(chart) and result.based_on is none)
  claim (result.why_not == some(:ruled_out))
    == (is_all_ruled_out(chart, facts.returned) or any at in 0..chart.size {
      is_winner(chart, at, facts.returned)
        and (not has_a_tenth(chart, at) or facts.small_gifts.has(chart[at].size))
    })

  claim (result.why_not == some(:not_made)) == any at in 0..chart.size {
    is_winner(chart, at, facts.returned)
      and has_a_tenth(chart, at)
      and not facts.small_gifts.has(chart[at].size)
      and not facts.made_in.has(chart[at].size)
  }

  voters = facts.chart.sum(tally => tally.kept + tally.too_small + tally.too_large)
  var answer = Recommendation { size: none, why_not: none, voters, votes: facts.chart }
  match choose(facts.chart, facts.returned) {
    :size_at(at) if why_withheld(facts, at) is some(doubt) => answer.why_not = doubt
    :size_at(at) => answer.size = facts.chart[at].size
    :withheld(:too_few_votes) if fallback(facts) is some(at) => {
      answer.size = facts.chart[at].size
      answer.based_on = some(:own_purchase)
    }
    :withheld(doubt) => answer.why_not = doubt
  }

  answer
}

// ## What follows from the claims on `recommend`
// These add nothing to the definition. They say what would hurt a shopper, so that a wrong rule is
// caught even if the code follows it.

// The shopper is never told that they kept a size that they didn't.
pub proof fn own_size_was_kept(facts: Facts) {
  spec answer = recommend(facts)
  claim if answer.based_on is not none {
    any own in facts.kept { answer.size == some(own.size) }
  }
}

// The shopper is never sent a size that they already know won't fit.
pub proof fn no_misfit_is_offered(facts: Facts) {
  spec chart = facts.chart
  spec answer = recommend(facts)
  claim if answer.size is some(size) {
    not facts.small_gifts.has(size) and every own in facts.returned { own.size != size }
  }

  claim every own in facts.returned {
    every at in 0..chart.size {
      if own.misfit is :too_small and own.size == chart[at].size and answer.size is some(size) {
        any larger in at + 1..chart.size { chart[larger].size == size }
      }
    }
  }

  claim every own in facts.returned {
    every at in 0..chart.size {
      if own.misfit is :too_large and own.size == chart[at].size and answer.size is some(size) {
        any smaller in 0..at { chart[smaller].size == size }
      }
    }
  }
}

// The shopper is never offered a size that they can't buy.
pub proof fn offered_size_is_made(facts: Facts) {
  spec answer = recommend(facts)
  claim if answer.size is some(size) { facts.made_in.has(size) }
}

pub proof fn votes_give_no_doubtful_size(facts: Facts) {
  spec chart = facts.chart
  spec answer = recommend(facts)

  // The votes never give a size that hardly anyone kept, or that came back as often as it was kept.
  claim if answer.size is some(size) and answer.based_on is none {
    any tally in chart {
      tally.size == size and tally.kept >= 3 and tally.kept > tally.too_small + tally.too_large
    }
  }

  // Nor one that as many voters found too small, even in a larger size, or too large in a smaller.
  claim if answer.size is some(size) and answer.based_on is none {
    any at in 0..chart.size {
      chart[at].size == size and every larger in at..chart.size {
        every smaller in 0..at + 1 {
          chart[larger].too_small + chart[smaller].too_large < chart[at].kept
        }
      }
    }
  }

  // Nor one with under a tenth of another supported size's keepers, whatever the shopper sent back.
  claim if answer.size is some(size) and answer.based_on is none {
    any tally in chart {
      tally.size == size and every other in 0..chart.size {
        if has_backing(chart, other) { 10 * tally.kept >= chart[other].kept }
      }
    }
  }

  if choose(chart, facts.returned) is :size_at(at) { objections_as_slices(chart, at, chart.size) }
}

// What the shopper kept never changes the votes, nor any answer but `too_few_votes`.
pub proof fn keeping_only_fills_a_gap(facts: Facts) {
  spec before = recommend(Facts { ..facts, kept: [] })
  spec after = recommend(facts)
  claim after.votes == before.votes and after.voters == before.voters
  claim if before.why_not != some(:too_few_votes) { after == before }
}

// ## The rules, for the claims above
// These call none of the code and use none of its constants, so that a slip in it can't change what
// it's held to.

// Whether a return of the size at `returned_at` says that the one at `at` won't fit.
spec fn speaks_against(misfit: Misfit, returned_at: Int, at: Int) -> Bool {
  match misfit {
    :too_small => at <= returned_at
    :too_large => at >= returned_at
  }
}

// How many of the voters who returned the size at `other` spoke against the one at `at`.
spec fn objections_from(chart: [Tally], other: Int, at: Int) -> Int {
  tally = chart.get(other) else return 0
  small = if speaks_against(:too_small, other, at) { tally.too_small } else { 0 }
  large = if speaks_against(:too_large, other, at) { tally.too_large } else { 0 }
  small + large
}

spec fn objections(chart: [Tally], at: Int) -> Int {
  range_list(0, chart.size).sum(other => objections_from(chart, other, at))
}

spec fn has_backing(chart: [Tally], at: Int) -> Bool {
  chart[at].kept >= 3 and chart[at].kept > objections(chart, at)
}

spec fn may_fit(chart: [Tally], at: Int, returned: [Returned]) -> Bool {
  every own in returned {
    every other in 0..chart.size {
      if chart[other].size == own.size { not speaks_against(own.misfit, other, at) }
    }
  }
}

spec fn is_eligible(chart: [Tally], at: Int, returned: [Returned]) -> Bool {
  has_backing(chart, at) and may_fit(chart, at, returned)
}

// The votes back some size, and the shopper's own returns leave none of those.
spec fn is_all_ruled_out(chart: [Tally], returned: [Returned]) -> Bool {
  (any at in 0..chart.size { has_backing(chart, at) })
    and every at in 0..chart.size { not is_eligible(chart, at, returned) }
}

spec fn is_winner(chart: [Tally], at: Int, returned: [Returned]) -> Bool {
  0 <= at < chart.size and is_eligible(chart, at, returned) and every other in 0..chart.size {
    if other != at and is_eligible(chart, other, returned) { chart[other].kept < chart[at].kept }
  }
}

spec fn has_a_tenth(chart: [Tally], at: Int) -> Bool {
  every other in 0..chart.size {
    if has_backing(chart, other) { 10 * chart[at].kept >= chart[other].kept }
  }
}

spec fn is_thin(chart: [Tally]) -> Bool {
  every tally in chart { tally.kept < 3 }
}

// The shopper kept this size, and nothing that was bought later, or with it in a larger size.
spec fn is_last_kept(chart: [Tally], at: Int, kept: [Kept]) -> Bool {
  any own in kept {
    own.size == chart[at].size and every other in kept {
      other.purchased_at < own.purchased_at
        or (other.purchased_at == own.purchased_at
          and every larger in at + 1..chart.size { chart[larger].size != other.size })
    }
  }
}

spec fn is_fallback(facts: Facts, at: Int) -> Bool {
  is_thin(facts.chart)
    and is_last_kept(facts.chart, at, facts.kept)
    and may_fit(facts.chart, at, facts.returned)
    and not facts.small_gifts.has(facts.chart[at].size)
    and facts.made_in.has(facts.chart[at].size)
}

// The objections from the first `count` sizes are two sums of slices, as the code has it.
proof fn objections_as_slices(chart: [Tally], at: Int, count: Int) {
  require 0 <= at < chart.size, 0 <= count <= chart.size
  claim range_list(0, count).sum(other => objections_from(chart, other, at))
    == chart[min(at, count)..count].sum(tally => tally.too_small)
      + chart[..min(at + 1, count)].sum(tally => tally.too_large)

  if count > 0 { objections_as_slices(chart, at, count - 1) }
}
