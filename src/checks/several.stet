// Checks that several values list the union or the intersection of what each lists alone. That goes
// by the lists, so it holds even for texts that only the service knows how to compare.
import /src/contradiction { Contradiction, all_pages, one_page }
import /src/listing { Listing }
import /src/search { Filter, Search }

// `lists` has the list for all of the filter's values together, and then the list for each.
pub fn disagreement(filter: Filter, lists: [Listing]) -> Contradiction? {
  claim if result is some(found) { found.symptom is :values_disagree }

  (search, together, singles) = (lists[0].search, lists[..1], lists[1..])
  if filter.operator is :any_of {
    for single in singles.chunks(1) { return mismatch(search, single, together) else continue }
    mismatch(search, together, singles)
  } else {
    for single in singles.chunks(1) { return mismatch(search, together, single) else continue }
    mismatch(search, singles, together)
  }
}

// Finds the records that are in all of `having`, and in none of `lacking`.
fn mismatch(search: Search, having: [Listing], lacking: [Listing]) -> Contradiction? {
  claim if result is some(found) { found.symptom is :values_disagree }

  var ids = having[0].rows().map(row => row.record.id)
  for one in having {
    for other in lacking {
      lacked = Set.of(other.lacks_from(one).map(row => row.record.id))
      ids.retain(id => lacked.has(id))
    }
  }

  first = try ids.first()
  listed = having.map(one => {
    page = one.page_of(one.ids().find(first) else panic("each list has it"))
    one_page(one, page, "lists record {first}")
  })

  Contradiction {
    symptom: :values_disagree,
    search,
    subjects: ids,
    may_be_paging: not lacking.all(other => other.matches_total()),
    evidence: listed + lacking.map(other => all_pages(other, "doesn't list it")),
  }
}
