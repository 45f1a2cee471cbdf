// The product page's route. page_facts.stet reads the facts, and sizing.stet chooses a size from
// them. The claims here are about what passes between the two.
import format
import json { Json }
import server/db { Tx }
import server/http
import server/verbs { Verbs }
import ./access { Storefront }
import ./catalog { RetailerId }
import ./cut_lookup { Lookup }
import ./page_facts { ChartFacts, chart_facts_in_turn, misfits }
import ./sizing { Facts, Recommendation }

pub fn add_routes(edit router: http.Router<Text>) {
  // With a limit of its own, a request that waits its turn isn't one of the 512 that may run at
  // once.
  router.with(http.Options { time_limit: 30s }, group => {
    group.read("GET /products/:id/recommendation", show_recommendation)
  })
}

data ForShopper is http.Query { shopper_id: RetailerId }

data Answer is Json { choice: format.Flat<Recommendation>, cut_id: Text? }

fn show_recommendation(caller: Storefront, id: RetailerId, query: ForShopper) -> Answer {
  claim if succeeds { recommend(_, _, id, query, _) returned result }

  lookup = cut_lookup.find(id)
  db.snapshot(tx => recommend(caller, edit tx, id, query, lookup))
}

fn recommend(
  caller: Storefront,
  edit tx: Tx,
  id: RetailerId,
  query: ForShopper,
  lookup: Lookup,
) -> Answer {
  // The reply is sizing.stet's choice, from the votes and the kept sizes that were read for this
  // shopper and product.
  claim if succeeds {
    any sizing.recommend(_) returned chosen { chosen == result.choice.value }
  }

  claim before sizing.recommend(facts) {
    any chart_facts_in_turn(_, _, shopper, product, _) returned found {
      shopper == query.shopper_id
        and product == id
        and facts.chart == found.votes
        and facts.made_in == found.made_in
        and facts.kept == found.own_keeps
    }
  }

  // The choice is given a whole list of returns that was read, and they're all this garment's.
  claim before misfits(_, _, searched) {
    any chart_facts_in_turn(_, _, _, product, _) returned found {
      product == id and searched == found.garment
    }
  }

  claim before sizing.recommend(facts) { misfits(_, _, _) returned facts.returned }

  // The gifts are this shopper's, and only a size that came back as too small is withheld for one.
  claim before access.gifts_from(_, giver) { giver == query.shopper_id }
  claim before sizing.recommend(facts) {
    any misfits(_, _, _) returned gifts {
      every size in facts.small_gifts {
        any gift in gifts { gift.size == size and gift.misfit is :too_small }
      }
    }
  }

  // No size is given unless the returns could be read, and it's none that came back as too small.
  claim if succeeds { misfits never failed }
  claim every misfits(_, _, _) returned own_returns {
    if succeeds {
      every own in own_returns {
        if own.misfit is :too_small { result.choice.value.size != some(own.size) }
      }
    }
  }

  // Nor is it one that this product isn't made in.
  claim every chart_facts_in_turn(_, _, _, _, _) returned found {
    if succeeds and result.choice.value.size is some(size) { found.made_in.has(size) }
  }

  evidence = access.evidence_for_sizing(caller)

  // This has to be the first read, since `tx` holds a connection from then on.
  ChartFacts { garment, votes, made_in, own_keeps } =
    chart_facts_in_turn(edit tx, evidence, query.shopper_id, id, lookup)

  returned = misfits(edit tx, evidence.where("shopper_id = {query.shopper_id}"), garment)
  small_gifts = misfits(edit tx, access.gifts_from(caller, query.shopper_id), garment)
    .filter(gift => gift.misfit is :too_small)
    .map(gift => gift.size)

  choice = sizing.recommend(Facts { chart: votes, made_in, kept: own_keeps, returned, small_gifts })
  Answer { choice: format.Flat(choice), cut_id: garment.cut_id }
}
