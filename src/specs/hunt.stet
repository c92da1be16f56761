// The terms of the hunt's claims. Most ask about the calls that have been made so far.
part of hunt

spec fn were_run(probes: [Probe]) -> Bool {
  every probe in probes {
    any Hunt.settle(_, asked, _) returned _ { asked == probe }
  }
}

spec fn answers_agree(probe: Probe, listings: [Listing], description: Description) -> Bool {
  opaque
  probe.pages_agree(listings)
    and if probe.check(listings, description) returns found { found.is_empty() }
}

// A probe's last answers are those that `settle` returns.
spec fn all_agreed(description: Description) -> Bool {
  every Hunt.settle(_, probe, _) returned listings { answers_agree(probe, listings, description) }
}

spec fn was_seen_to_list(param: Text) -> Bool {
  any Hunt.settle(_, _, _) returned listings { filter_sighting.shows_listed(param, listings) }
}

spec fn was_seen_to_leave_out(param: Text) -> Bool {
  any Hunt.settle(_, _, _) returned listings { filter_sighting.shows_left_out(param, listings) }
}

spec fn was_seen_to_heed_two(param: Text) -> Bool {
  any Hunt.settle(_, _, _) returned listings { filter_sighting.shows_heeded(param, listings) }
}

// All that the sighting has noted since it was `earlier` really happened.
spec fn was_seen_since(seen: FilterSighting, earlier: FilterSighting) -> Bool {
  seen.param == earlier.param
    and (not seen.has_listed or earlier.has_listed or was_seen_to_list(seen.param))
    and (not seen.has_left_out or earlier.has_left_out or was_seen_to_leave_out(seen.param))
    and (not seen.has_heeded_two or earlier.has_heeded_two or was_seen_to_heed_two(seen.param))
}

spec fn filter_was_seen(param: Text, operator: description.Operator) -> Bool {
  was_seen_to_list(param)
    and was_seen_to_leave_out(param)
    and (operator is not :any_of | :all_of | :none_of or was_seen_to_heed_two(param))
}

spec fn filters_were_seen(description: Description) -> Bool {
  every _, field in description.fields {
    every param, usage in field.filters { filter_was_seen(param, usage.operator()) }
  }
}

spec fn sort_was_seen(sort: Sort, description: Description) -> Bool {
  description.fields.get(sort.field) is some(field)
    and any Hunt.settle(_, _, _) returned listings {
      sort_sighting.shows_sorted(sort, field.kind, listings)
    }
}

spec fn sorts_were_seen(description: Description) -> Bool {
  every sort: Sort {
    if search.is_described(sort, description) { sort_was_seen(sort, description) }
  }
}

spec fn was_resized(wanted: Search) -> Bool {
  any Hunt.settle(_, probe, _) returned _ { probe.resizes(wanted) }
}

spec fn paging_was_tried(description: Description) -> Bool {
  if description.paging is some(paging) and paging.max_size > 1 {
    was_resized(Search {}) and every sort: Sort {
      if search.is_described(sort, description) { was_resized(Search { sort }) }
    }
  }
}

// The stage's filter or sort was seen to work, if it has one.
spec fn subject_was_seen(stage: plan.Stage, description: Description) -> Bool {
  match stage.subject {
    some(:filter(offer)) => filter_was_seen(offer.param, offer.operator)
    some(:sort(sort)) => sort_was_seen(sort, description)
    none => true
  }
}

spec fn Hunt.unsettled(self) -> Int { @tally.planned - @tally.settled }

// Each of the probes was run. Unless every probe that was run agreed, there's a fault, or else more
// are left unsettled than there would be.
spec fn Hunt.has_tried(self, probes: [Probe], earlier: Hunt) -> Bool {
  left = earlier.unsettled() - probes.size
  were_run(probes)
    and @unsettled() >= left
    and (@unsettled() > left
      or not @tally.findings.all.is_empty()
      or all_agreed(@reader.description))
}
