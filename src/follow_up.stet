// Builds the probes whose values are chosen by what the filters really listed, so that they don't
// depend on a lucky sample.
import ./baseline { was_never_stopped }
import ./description { Description }
import ./plan { Planner }
import ./probe { Probe }
import ./sample { Offer }
import ./search { Filter, Search }
import ./survey { Reach, Survey }

pub fn probes(edit survey: Survey, planner: Planner, description: Description) -> List<Probe> {
  claim if succeeds { was_never_stopped() }

  var found = List<Probe>()
  for offer in planner.offers { found.append(long_list_probes(edit survey, offer, planner)) }
  for offer in planner.offers { found.append(short_list_probes(survey, offer, planner)) }
  for one in planner.offers {
    for other in planner.offers {
      if one == other { continue }
      for probe in crossing_probes(edit survey, one, other, planner, description) {
        found.push_unique(probe)
      }
    }
  }

  found
}

// Pages the filter's longest list, and the one that's nearest to half of the records. Only a list
// that leaves some out can show that its later pages lose the filter.
fn long_list_probes(edit survey: Survey, offer: Offer, planner: Planner) -> List<Probe> {
  claim if succeeds { was_never_stopped() }

  if planner.max_size == 1 { return [] }
  if survey.is_at_work(offer) { learn_longer_lists(edit survey, offer) }

  all = survey.records.size
  var long = survey.known(offer), found = List<Probe>()
  long.retain(reach => reach.count > 1)
  longest = long.max_by(reach => reach.count) else return []
  evenest = long.max_by(reach => min(reach.count, all - reach.count)) else return []
  for reach in [longest, evenest] { found.push_unique(planner.page(reach.filter, reach.count)) }
  found
}

// Tries each common value that should list more records than any so far.
fn learn_longer_lists(edit survey: Survey, offer: Offer) {
  claim if succeeds { was_never_stopped() }

  all = survey.records.size
  for (filter, holders) in offer.commonest(survey.records) {
    is_matched = survey.known(offer)
      .any(reach => reach.count >= holders and (reach.count < all or holders == all))
    if not is_matched { _ = survey.learn(filter) }
  }
}

// The filter's shortest list that leaves a record out, under each sort. An empty one shows less.
fn short_list_probes(survey: Survey, offer: Offer, planner: Planner) -> List<Probe> {
  var partial = survey.known(offer)
  partial.retain(reach => reach.count < survey.records.size)
  shortest = partial.min_by(reach => (reach.count == 0, reach.count)) else return []
  planner.resort_filter(shortest.filter)
}

// The two filters together: as a range, if they're its ends, and so that `one` can't be ignored.
fn crossing_probes(
  edit survey: Survey,
  one: Offer,
  other: Offer,
  planner: Planner,
  description: Description,
) -> List<Probe> {
  claim if succeeds { was_never_stopped() }

  var found = List<Probe>()
  if are_ends(one, other)
      and choose_range(edit survey, one, other, description) is some((low, high)) {
    found = planner.cross(low.filter, high.filter)
  }

  (ignored, beside) = choose_exclusion(edit survey, one, other, description) else return found

  // A range's ends have no such excuse, since they're only refused for leaving no room.
  var filter = copy ignored.filter
  if ignored.shared_with(beside) == 0 and not is_range(one, other) {
    filter.excuse = filter.excuse else :leaves_nothing
  }

  found + planner.cross(filter, beside.filter)
}

fn are_ends(low: Offer, high: Offer) -> Bool {
  low.field == high.field and low.operator.is_low_end() and high.operator.is_high_end()
}

fn is_range(one: Offer, other: Offer) -> Bool { are_ends(one, other) or are_ends(other, one) }

// Values for which `one` leaves out a record that `other` lists, so that it can't be ignored
// unseen.
fn choose_exclusion(
  edit survey: Survey,
  one: Offer,
  other: Offer,
  description: Description,
) -> (Reach, Reach)? {
  claim if succeeds { was_never_stopped() }

  if not is_range(one, other) { return survey.choose_pair(one, other, exclusion_score) }

  with_room = survey.choose_pair(one, other, (ignored, beside) => {
    if is_safe_range(ignored, beside, description) {
      exclusion_score(ignored, beside)
    } else {
      none
    }
  })

  // Equal ends show whatever backward ones would, and a service can't turn them round.
  with_room else survey.choose_pair(one, other, (ignored, beside) => {
    if ignored.filter.values == beside.filter.values {
      exclusion_score(ignored, beside)
    } else {
      none
    }
  })
}

// There's no score unless `ignored` leaves out a record of `beside`. Pairs that leave something to
// list score highest, and then those with short lists.
fn exclusion_score(ignored: Reach, beside: Reach) -> (Bool, Int)? {
  shared = ignored.shared_with(beside)
  if shared < beside.count { (shared > 0, -ignored.count - beside.count) } else { none }
}

// Two different values with records between them. Failing that, any two with room between them,
// since a service that's only sent ranges with none could refuse every range and pass.
fn choose_range(
  edit survey: Survey,
  low: Offer,
  high: Offer,
  description: Description,
) -> (Reach, Reach)? {
  claim if succeeds { was_never_stopped() }

  for fewest in [1, 0] {
    return survey.choose_pair(low, high, (from, to) => {
      is_wide = is_safe_range(from, to, description)
        and not from.filter.value().may_equal(to.filter.value())
      between = from.shared_with(to)
      if is_wide and between >= fewest { between } else { none }
    }) else continue
  }

  none
}

// Whether a correct service has to accept these ends, which may come in either order. Only it knows
// which of two texts is the lower. One broken end could mislead, so both lists have to say so.
fn is_safe_range(one: Reach, other: Reach, description: Description) -> Bool {
  is_known = one.filter.value().compare(other.filter.value()) is not none
  not Search { filters: [one.filter, other.filter] }.has_empty_range(description)
    and (is_known or (one.lists_value_of(other) and other.lists_value_of(one)))
}
