// Checks sorted lists. Tied records may come in any order unless the service promises one, and
// records with no value may come anywhere.
import /src/contradiction { Contradiction, Exhibit, Symptom, all_pages, in_turn, one_page }
import /src/description { Ties }
import /src/listing { Listing, Row }
import /src/search { Record }
import /src/value { Comparison }

// The two listings have the same filters, and different sorts.
pub fn sort_hides(listing: Listing, other: Listing) -> Contradiction? {
  rows = listing.lacks_from(other)
  first = try rows.first()
  Contradiction {
    symptom: :sort_hides,
    search: if listing.search.sort is none { other.search } else { listing.search },
    subjects: rows.map(row => row.record.id),
    may_be_paging: not listing.matches_total(),
    evidence: [
      one_page(other, first.page, "lists record {first.record.id}"),
      all_pages(listing, "doesn't list it"),
    ],
  }
}

pub fn compare(a: Record, b: Record, field: Str) -> Comparison? {
  (try a.values.get(field)).compare(try b.values.get(field))
}

fn is_backward(first: Record, second: Record, field: Str, is_descending: Bool) -> Bool {
  // Records that a service may take for tied are never out of order, and nor is one with no value.
  claim if result {
    first.values.get(field) is some(a)
      and second.values.get(field) is some(b)
      and not a.may_equal(b)
  }

  compare(first, second, field) == if is_descending { :less } else { :greater }
}

// Returns the first row that's wrong beside the next, and that next one.
fn find_neighbors(rows: [Row], is_wrong: fn(Record, Record) -> Bool) -> (Row, Row)? {
  for at in 1..rows.size {
    if is_wrong(rows[at - 1].record, rows[at].record) { return (rows[at - 1], rows[at]) }
  }

  none
}

pub fn sequence(listing: Listing, first: Row, second: Row, field: Str) -> List<Exhibit> {
  in_turn(
    listing,
    (first.page, first.record.describe(field)),
    (second.page, second.record.describe(field)),
  )
}

pub fn out_of_order(listing: Listing) -> Contradiction? {
  sort = try listing.search.sort
  var rows = listing.rows()
  rows.retain(row => row.record.values.has(sort.field))
  (first, second) =
    try find_neighbors(rows, (a, b) => is_backward(a, b, sort.field, sort.is_descending))
  misplaced(:out_of_order, listing, first, second, sort.field)
}

// Checks a promise that another field breaks ties.
pub fn tiebreak_broken(listing: Listing, ties: Ties) -> Contradiction? {
  sort = try listing.search.sort
  (tiebreak, is_descending) = match ties {
    :any | :stable => return none
    :ascending(by) => (by, false)
    :descending(by) => (by, true)
    :with_sort(by) => (by, sort.is_descending)
  }

  rows = listing.rows()
  (first, second) = try find_neighbors(rows, (a, b) => {
    compare(a, b, sort.field) == :equal and is_backward(a, b, tiebreak.by, is_descending)
  })

  misplaced(:ties_misplaced, listing, first, second, sort.field)
}

fn misplaced(
  symptom: Symptom,
  listing: Listing,
  first: Row,
  second: Row,
  field: Str,
) -> Contradiction {
  Contradiction {
    symptom,
    search: listing.search,
    culprit: field,
    may_be_paging: first.page != second.page,
    evidence: sequence(listing, first, second, field),
  }
}
