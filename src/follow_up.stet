// Builds the probes whose values are chosen by what the filters really listed, so that they don't
// depend on a lucky sample.
import ./baseline { was_never_stopped }
import ./description { Description }
import ./plan { Planner }
import ./probe { Probe }
import ./sample { Offer }
import ./search { Filter, Search }
import ./survey { Reach, Survey }

pub fn probes(edit survey: Survey, planner: Planner, description: Description) -> List<Probe> {
  claim if succeeds { was_never_stopped() }

  var found = List<Probe>()
  for offer in planner.offers { found.append(paging_probes(edit survey, offer, planner)) }
  for offer in planner.offers { found.append(sort_probes(survey, offer, planner)) }
  for low in planner.offers {
    for high in planner.offers {
      if low.field != high.field or not search.are_ends(low.operator, high.operator) { continue }
      (from, to) = choose_range(edit survey, low, high, description) else continue
      found.append(planner.cross(from.filter, to.filter))
    }
  }

  for one in planner.offers {
    for other in planner.offers {
      if one == other or one.operator is not :search { continue }
      (ignored, beside) = choose_telling(edit survey, one, other) else continue
      found.append(planner.cross(ignored.filter, beside.filter))
    }
  }

  found
}

// Pages the filter's longest list, and the one that's nearest to half of the records. Only a list
// that leaves some out can show that its later pages lose the filter.
fn paging_probes(edit survey: Survey, offer: Offer, planner: Planner) -> List<Probe> {
  claim if succeeds { was_never_stopped() }

  if planner.max_size == 1 { return [] }
  if survey.is_at_work(offer) { learn_longer_lists(edit survey, offer) }

  all = survey.records.size
  var long = survey.known(offer), found = List<Probe>()
  long.retain(reach => reach.count > 1)
  longest = long.max_by(reach => reach.count) else return []
  evenest = long.max_by(reach => min(reach.count, all - reach.count)) else return []
  for reach in [longest, evenest] { found.push_unique(planner.page(reach.filter, reach.count)) }
  found
}

// Tries each common value that should list more records than any so far.
fn learn_longer_lists(edit survey: Survey, offer: Offer) {
  claim if succeeds { was_never_stopped() }

  all = survey.records.size
  for (filter, holders) in offer.commonest(survey.records) {
    is_matched = survey.known(offer)
      .any(reach => reach.count >= holders and (reach.count < all or holders == all))
    if not is_matched { _ = survey.learn(filter) }
  }
}

// The filter's shortest list that leaves a record out, under each sort. An empty one shows less.
fn sort_probes(survey: Survey, offer: Offer, planner: Planner) -> List<Probe> {
  var partial = survey.known(offer)
  partial.retain(reach => reach.count < survey.records.size)
  shortest = partial.min_by(reach => (reach.count == 0, reach.count)) else return []
  planner.resort_filter(shortest.filter)
}

// Values for which `one` leaves out a record that `other` lists, so that it can't be ignored
// unseen. Those that leave something to list come first, and then those with short lists.
fn choose_telling(edit survey: Survey, one: Offer, other: Offer) -> (Reach, Reach)? {
  claim if succeeds { was_never_stopped() }

  survey.choose(one, other, (ignored, beside) => {
    shared = ignored.shared_with(beside)
    if shared < beside.count { (shared > 0, -ignored.count - beside.count) } else { none }
  })
}

// Two different values with records between them. Failing that, any two with room between them,
// since a service that's only sent ranges with none could refuse every range and pass.
fn choose_range(
  edit survey: Survey,
  low: Offer,
  high: Offer,
  description: Description,
) -> (Reach, Reach)? {
  claim if succeeds { was_never_stopped() }

  for fewest in [1, 0] {
    return survey.choose(low, high, (from, to) => {
      is_wide =
        has_room(from, to, description) and not from.filter.value().may_equal(to.filter.value())
      between = from.shared_with(to)
      if is_wide and between >= fewest { between } else { none }
    }) else continue
  }

  none
}

// Only the service knows which of two texts is the lower. One broken end could mislead, so both
// have to say so.
fn has_room(low: Reach, high: Reach, description: Description) -> Bool {
  is_known = low.filter.value().compare(high.filter.value()) is not none
  not Search { filters: [low.filter, high.filter] }.has_empty_range(description)
    and (is_known or (low.lists_value_of(high) and high.lists_value_of(low)))
}
