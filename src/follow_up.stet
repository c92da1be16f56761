// Builds the probes whose values are chosen by what the filters really listed, so that they don't
// depend on a lucky sample.
import ./baseline { was_never_stopped }
import ./plan { Planner }
import ./probe { Probe }
import ./sample { Offer }
import ./survey { Survey }

pub fn probes(edit survey: Survey, planner: Planner) -> List<Probe> {
  claim if succeeds { was_never_stopped() }

  var found = List<Probe>()
  for offer in planner.offers { found.append(paging_probes(edit survey, offer, planner)) }
  found
}

// Pages the filter's longest list, and the one that's nearest to half of the records. Only a list
// that leaves some out can show that its later pages lose the filter.
fn paging_probes(edit survey: Survey, offer: Offer, planner: Planner) -> List<Probe> {
  claim if succeeds { was_never_stopped() }

  if planner.max_size == 1 { return [] }
  if survey.is_at_work(offer) { learn_longer_lists(edit survey, offer) }

  all = survey.records.size
  var long = survey.known(offer), found = List<Probe>()
  long.retain(reach => reach.count > 1)
  longest = long.max_by(reach => reach.count) else return []
  evenest = long.max_by(reach => min(reach.count, all - reach.count)) else return []
  for reach in [longest, evenest] { found.push_unique(planner.page(reach.filter, reach.count)) }
  found
}

// Tries each common value that should list more records than any so far.
fn learn_longer_lists(edit survey: Survey, offer: Offer) {
  claim if succeeds { was_never_stopped() }

  all = survey.records.size
  for (filter, holders) in offer.commonest(survey.records) {
    is_matched = survey.known(offer)
      .any(reach => reach.count >= holders and (reach.count < all or holders == all))
    if not is_matched { survey.learn(filter) }
  }
}
