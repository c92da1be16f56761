// Checks that filters narrow a list as they should, and that ranges divide it exactly.
import /src/contradiction { Contradiction, all_pages, one_page }
import /src/description { array_of }
import /src/elements
import /src/listing { Listing, Row }
import /src/search { Filter, Record }

// Two filters on one field, with one value, that take its two sides.
pub data Divide { low: Filter, high: Filter }

fn ids_of(rows: [Row]) -> List<Text> { rows.map(row => row.record.id) }

// `filter` is one of the listing's own.
pub fn stray(listing: Listing, filter: Filter) -> Contradiction? {
  var rows = listing.rows()
  rows.retain(row => filter.verdict(row.record) is :ruled_out)
  rows.retain(row => not elements.may_overlook(listing.search, filter, row.record))
  first = try rows.first()
  remark = "lists {first.record.describe(filter.field)}, which {filter} rules out"
  Contradiction {
    symptom: :stray,
    search: listing.search,
    culprit: filter.param,
    subjects: ids_of(rows),
    evidence: [one_page(listing, first.page, remark)],
  }
}

// Here and in `dropped`, `narrow` has the search of `wide`, and the filter `added`.
pub fn widened(wide: Listing, narrow: Listing, added: Filter) -> Contradiction? {
  var rows = wide.lacks_from(narrow)
  for filter in wide.search.filters {
    rows.retain(row => not elements.may_overlook(narrow.search, filter, row.record))
  }

  first = try rows.first()
  Contradiction {
    symptom: :widened,
    search: narrow.search,
    subjects: ids_of(rows),
    may_be_paging: not wide.matches_total(),
    evidence: [
      all_pages(wide, "doesn't list record {first.record.id}"),
      one_page(narrow, first.page, "lists it, though {added} can only narrow the list"),
    ],
  }
}

pub fn dropped(wide: Listing, narrow: Listing, added: Filter) -> Contradiction? {
  var rows = narrow.lacks_from(wide)
  rows.retain(row => elements.surely_passes(narrow.search, added, row.record))
  first = try rows.first()
  Contradiction {
    symptom: :dropped,
    search: narrow.search,
    subjects: ids_of(rows),
    may_be_paging: not narrow.matches_total(),
    evidence: [
      one_page(wide, first.page, "lists {first.record.describe(added.field)}"),
      all_pages(narrow, "doesn't list it, though it matches {added}"),
    ],
  }
}

// As `dropped`, for a filter such as a range on a text, where it takes the filter's own list,
// `alone`, to tell that a record matches.
pub fn dropped_from_both(
  wide: Listing,
  narrow: Listing,
  alone: Listing,
  added: Filter,
) -> Contradiction? {
  // Two searches may be matched as one, and two filters on an array by one element.
  if added.operator is :search or array_of(added.field) is not none { return none }

  alone_pages = Map.of(alone.rows(), row => (row.record.id, row.page))
  var rows = narrow.lacks_from(wide)
  rows.retain(row => alone_pages.has(row.record.id) and added.verdict(row.record) is :unsure)
  first = try rows.first()
  Contradiction {
    symptom: :dropped,
    search: narrow.search,
    subjects: ids_of(rows),
    may_be_paging: not narrow.matches_total(),
    evidence: [
      one_page(wide, first.page, "lists {first.record.describe(added.field)}"),
      one_page(alone, alone_pages[first.record.id], "lists it too"),
      all_pages(narrow, "doesn't list it"),
    ],
  }
}

pub fn gap(whole: Listing, low: Listing, high: Listing, divide: Divide) -> Contradiction? {
  skips_boundary = divide.low.operator is :below and divide.high.operator is :above
  not_high = Set.of(ids_of(high.lacks_from(whole)))
  var rows = low.lacks_from(whole)
  rows.retain(row => not_high.has(row.record.id) and row.record.values.has(divide.low.field))
  if skips_boundary {
    rows.retain(row => not divide.may_be_on_boundary(row.record))
  }

  first = try rows.first()
  Contradiction {
    symptom: :gap,
    search: low.search.narrowed(divide.high),
    subjects: ids_of(rows),
    may_be_paging: not (low.matches_total() and high.matches_total()),
    evidence: [
      one_page(whole, first.page, "lists {first.record.describe(divide.low.field)}"),
      all_pages(low, "doesn't list it"),
      all_pages(high, "doesn't list it either"),
    ],
  }
}

pub fn overlap(low: Listing, high: Listing, divide: Divide) -> Contradiction? {
  shares_boundary = divide.low.operator is :at_most and divide.high.operator is :at_least
  high_pages = Map.of(high.rows(), row => (row.record.id, row.page))
  var rows = low.rows()
  rows.retain(row => high_pages.has(row.record.id))
  if shares_boundary {
    rows.retain(row => not divide.may_be_on_boundary(row.record))
  }

  first = try rows.first()
  Contradiction {
    symptom: :overlap,
    search: low.search.narrowed(divide.high),
    subjects: ids_of(rows),
    evidence: [
      one_page(low, first.page, "lists {first.record.describe(divide.low.field)}"),
      one_page(high, high_pages[first.record.id], "lists it too"),
    ],
  }
}

// Some services count a null as 0, or as false.
fn Divide.may_be_on_boundary(self, record: Record) -> Bool {
  held = record.values.get(@low.field) else return @low.value().is_zero_or_false()
  held.may_equal(@low.value())
}
