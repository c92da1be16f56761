// Words what couldn't be checked, for the report's "Not checked:" lines.
import ./description { Description }
import ./filter_sighting { FilterSighting }
import ./findings
import ./plan/sample { Offer }
import ./search { Record, Sort }
import ./sort_sighting { SortSighting }

// `part` names its filter or sort, as a fault's needs would.
pub data Gap { reason: Text, part: Text? = none }

// The gaps that are known from the baseline's records alone.
pub fn in_sample(description: Description, records: [Record]) -> List<Gap> {
  claim if result.is_empty() {
    every offer in sample.offers(description) { offer.has_value_in(records) }
  }

  var gaps = List<Gap>()
  if records.size < 2 {
    gaps.push(Gap { reason: "the list has too few records to compare" })
  } else {
    for field, _ in description.fields {
      if not records.any(record => record.held(field) is some([_, ..])) {
        reason = "no record has a value in the field {field}"
        gaps.push(Gap { reason, part: findings.sort_part(field) })
      }
    }
  }

  for offer in sample.offers(description) {
    if offer.has_value_in(records) { continue }
    reason = "no record has a value that could be sent as {offer.param}, "
      + "so it was never seen to list a record, or to leave one out"
    gaps.push(Gap { reason, part: offer.param })
  }

  gaps
}

// Says why the filter doesn't count as checked, unless it does.
pub fn in_filter(sighting: FilterSighting) -> Gap? {
  claim (result is none) == (sighting.has_listed and sighting.has_left_out)

  deed = try unseen(sighting.has_listed, sighting.has_left_out)
  Gap { reason: "the filter {sighting.param} was never seen to {deed}", part: sighting.param }
}

table unseen(has_listed: Bool, has_left_out: Bool) -> Str? {
  true  | true  => none
  true  | false => "leave a record out"
  false | true  => "list a record"
  false | false => "list a record, or to leave one out"
}

// For a filter that takes several values.
pub fn in_heeding(param: Str) -> Gap {
  Gap { reason: "the filter {param} was never seen to heed more than one value", part: param }
}

// Adds that the limit on spares was reached, so the filter may well be correct.
pub fn Gap.with_unsent_values(self, offer: Offer) -> Gap {
  @with_unsent(if offer.operator is :contains | :search { "words" } else { "values" })
}

pub fn Gap.with_unsent_groups(self) -> Gap { @with_unsent("pairs") }

fn Gap.with_unsent(self, spares: Str) -> Gap {
  limit = "the limit of {sample.spares_per_filter} further {spares}"
  Gap { ..self, reason: "{@reason}, and {limit} was reached with some still unsent" }
}

// Says why the sort doesn't count as checked, unless it does.
pub fn in_sort(sort: Sort, sighting: SortSighting) -> Gap? {
  claim (result is none) == (sighting is :ordered | :rearranged)

  (direction, ends) = if sort.is_descending {
    ("descending", "A to Z")
  } else {
    ("ascending", "Z to A")
  }

  lists = "the {direction} sort by {sort.field} lists the records"
  reason: Text = match sighting {
    :ordered | :rearranged => return none
    :one_value => "the sort by {sort.field} had fewer than two different values to put in order"
    :runs_backwards => "the {direction} sort by {sort.field} runs backwards, from {ends}. "
      + "If the service means that, swap the two queries in the description"
    :as_unsorted => "{lists} just as the unsorted list does"
    :unsorted_reversed => "{lists} exactly backwards from the unsorted list"
  }

  Gap { reason, part: findings.sort_part(sort.field) }
}
