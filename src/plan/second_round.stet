// The second round, whose values are chosen by what the filters really listed. It tries each filter
// with paging, under each sort and beside each other filter, without depending on a lucky sample.
part of plan

// Any probe that was in the first round is left out. Choosing may take some reads of its own.
pub fn Planner.second_round(self, first_round: [Stage], edit survey: Survey) -> List<Probe> {
  claim if succeeds { was_never_stopped() }

  var probes = List<Probe>()
  for offer in @offers { probes.append(@long_list_probes(offer, edit survey)) }
  for offer in @offers { probes.append(@short_list_probes(offer, survey)) }
  for one in @offers {
    for other in @offers {
      if one == other { continue }
      for probe in @crossing_probes(one, other, edit survey) { probes.push_unique(probe) }
    }
  }

  probes.filter(probe => not first_round.any(stage => stage.probes.has(probe)))
}

// Pages the filter's longest list, and the one that's nearest to half of the records. Only a list
// that leaves some out can show that its later pages lose the filter.
fn Planner.long_list_probes(self, offer: Offer, edit survey: Survey) -> List<Probe> {
  claim if succeeds { was_never_stopped() }

  if @max_size == 1 { return [] }
  if survey.is_at_work(offer) { learn_longer_lists(offer, edit survey) }

  all = survey.records.size
  var long = survey.known(offer), found = List<Probe>()
  long.retain(reach => reach.count > 1)
  longest = long.max_by(reach => reach.count) else return []
  evenest = long.max_by(reach => min(reach.count, all - reach.count)) else return []
  for reach in [longest, evenest] {
    found.push_unique(@resize(Search { filters: [reach.filter] }, @size_for(reach.count)))
  }

  found
}

// Tries each common value that should list more records than any so far.
fn learn_longer_lists(offer: Offer, edit survey: Survey) {
  claim if succeeds { was_never_stopped() }

  all = survey.records.size
  for (filter, holders) in offer.commonest(survey.records) {
    is_matched = survey.known(offer)
      .any(reach => reach.count >= holders and (reach.count < all or holders == all))
    if not is_matched { _ = survey.learn(filter) }
  }
}

// The filter's shortest list that leaves a record out, under each sort. An empty one shows less.
fn Planner.short_list_probes(self, offer: Offer, survey: Survey) -> List<Probe> {
  var partial = survey.known(offer)
  partial.retain(reach => reach.count < survey.records.size)
  shortest = partial.min_by(reach => (reach.count == 0, reach.count)) else return []
  searches = @sorts.map(sort => Search { filters: [copy shortest.filter], sort })
  searches.flat_map(search => @relate(search, [:resorted(none)]))
}

// The two filters together: as a range, if they're its ends, and so that `one` can't be ignored.
fn Planner.crossing_probes(self, one: Offer, other: Offer, edit survey: Survey) -> List<Probe> {
  claim if succeeds { was_never_stopped() }

  var found = List<Probe>()
  if are_ends(one, other) and @choose_range(one, other, edit survey) is some((low, high)) {
    found = @cross(low.filter, high.filter)
  }

  (ignored, beside) = @choose_exclusion(one, other, edit survey) else return found

  // A range's ends have no such excuse, since they're only refused for leaving no room.
  var filter = copy ignored.filter
  if ignored.shared_with(beside) == 0 and not is_range(one, other) {
    filter.excuse = filter.excuse else :leaves_nothing
  }

  found + @cross(filter, beside.filter)
}

// The two filters together, in both orders, and each alone.
fn Planner.cross(self, one: Filter, other: Filter) -> List<Probe> {
  @relate(Search { filters: [one] }, [:crossed(other)])
    + @relate(Search { filters: [other] }, [:crossed(one)])
}

fn are_ends(low: Offer, high: Offer) -> Bool {
  low.field == high.field and low.operator.is_low_end() and high.operator.is_high_end()
}

fn is_range(one: Offer, other: Offer) -> Bool { are_ends(one, other) or are_ends(other, one) }

// Values for which `one` leaves out a record that `other` lists, so that it can't be ignored
// unseen.
fn Planner.choose_exclusion(
  self,
  one: Offer,
  other: Offer,
  edit survey: Survey,
) -> (Reach, Reach)? {
  claim if succeeds { was_never_stopped() }

  if not is_range(one, other) { return survey.choose_pair(one, other, exclusion_score) }

  with_room = survey.choose_pair(one, other, (ignored, beside) => {
    if @is_safe_range(ignored, beside) { exclusion_score(ignored, beside) } else { none }
  })

  // Equal ends show whatever backward ones would, and a service can't turn them round.
  with_room else survey.choose_pair(one, other, (ignored, beside) => {
    if ignored.filter.values == beside.filter.values {
      exclusion_score(ignored, beside)
    } else {
      none
    }
  })
}

// There's no score unless `ignored` leaves out a record of `beside`. Pairs that leave something to
// list score highest, and then those with short lists.
fn exclusion_score(ignored: Reach, beside: Reach) -> (Bool, Int)? {
  shared = ignored.shared_with(beside)
  if shared < beside.count { (shared > 0, -ignored.count - beside.count) } else { none }
}

// Two different values with records between them. Failing that, any two with room between them,
// since a service that's only sent ranges with none could refuse every range and pass.
fn Planner.choose_range(self, low: Offer, high: Offer, edit survey: Survey) -> (Reach, Reach)? {
  claim if succeeds { was_never_stopped() }

  for fewest in [1, 0] {
    return survey.choose_pair(low, high, (from, to) => {
      is_wide = @is_safe_range(from, to) and not from.filter.value().may_equal(to.filter.value())
      between = from.shared_with(to)
      if is_wide and between >= fewest { between } else { none }
    }) else continue
  }

  none
}

// Whether a correct service has to accept these ends, which may come in either order. Only it knows
// which of two texts is the lower. One broken end could mislead, so both lists have to say so.
fn Planner.is_safe_range(self, one: Reach, other: Reach) -> Bool {
  is_known = one.filter.value().compare(other.filter.value()) is not none
  not Search { filters: [one.filter, other.filter] }.has_empty_range(@description)
    and (is_known or (one.lists_value_of(other) and other.lists_value_of(one)))
}
