// Checks that pages give each record exactly once, and that totals count them.
import /src/contradiction { Contradiction, Exhibit, all_pages, in_turn, one_page }
import /src/listing { Listing }

pub fn request_fails(listing: Listing) -> Contradiction? {
  :failed(query, failure) = listing.end else return none
  Contradiction {
    symptom: :request_fails,
    search: listing.search,
    // Errors that strike at random seldom strike the same page again.
    subjects: ["page {listing.pages.size} {failure}"],
    evidence: [Exhibit { queries: [query], remark: "{failure}" }],
  }
}

pub fn overfull_page(listing: Listing) -> Contradiction? {
  for index, page in listing.pages {
    if page.records.size <= listing.page_size or listing.is_linked(index) { continue }

    return Contradiction {
      symptom: :overfull_page,
      search: listing.search,
      evidence: [one_page(listing, index, "lists {page.records.size} records")],
    }
  }

  none
}

// One id is in two places, on one page or on two.
pub spec fn has_repeat(listing: Listing) -> Bool {
  opaque
  records = listing.all_records()
  any b in 0..records.size {
    any a in 0..b { records[a].id == records[b].id }
  }
}

pub fn repeated(listing: Listing) -> Contradiction? {
  claim (result is not none) == has_repeat(listing)
  claim if result is some(found) { found.symptom is :repeated }

  ids = listing.ids()
  (first, second) = try first_repeat(ids)
  Contradiction {
    symptom: :repeated,
    search: listing.search,
    evidence: in_turn(
      listing,
      (listing.page_of(first), "record {ids[first]}"),
      (listing.page_of(second), "record {ids[second]} again"),
    ),
  }
}

// Returns two positions that hold the same id.
fn first_repeat(ids: [Text]) -> (Int, Int)? {
  claim if result is some((a, b)) { 0 <= a < b < ids.size and ids[a] == ids[b] }
  claim if result is none {
    every b in 0..ids.size {
      every a in 0..b { ids[a] != ids[b] }
    }
  }

  var positions = Map<Text, Int>()
  for at, id in ids {
    if positions.get(id) is some(earlier) { return (earlier, at) }
    positions[id] = at
  }

  none
}

// The two listings are of one search, at different page sizes.
pub fn lost(listing: Listing, other: Listing) -> Contradiction? {
  claim if listing.leaves_out_of(other) { result is not none }
  claim if result is some(found) {
    found.symptom is :lost
      and listing.end is :complete
      and any record in other.all_records() { not listing.has_id(record.id) }
  }

  rows = listing.lacks_from(other)
  row = try rows.first()
  Contradiction {
    symptom: :lost,
    search: listing.search,
    evidence: [
      one_page(other, row.page, "lists record {row.record.id}"),
      all_pages(listing, "doesn't list record {row.record.id}"),
    ],
  }
}

// A service may count only once, and needn't say that it found nothing.
pub fn missing_total(listing: Listing) -> Contradiction? {
  first = try listing.pages.first()
  if first.records.is_empty() or first.total is not none { return none }

  remark = "lists {first.records.size.with_noun("record", "records")}, but gives no total"
  Contradiction {
    symptom: :total_missing,
    search: listing.search,
    evidence: [one_page(listing, 0, remark)],
  }
}

pub fn wrong_total(listing: Listing) -> Contradiction? {
  if listing.end is not :complete { return none }

  // A total that counts a repeated record twice is the repeat's fault.
  listed = listing.rows().size
  with_repeats = listing.ids().size
  for index, page in listing.pages {
    total = page.total else continue

    // A service that counts in the query that fetches the rows has no total past the end.
    is_past_end = index > 0 and page.records.is_empty()
    if is_past_end or listed <= total <= with_repeats { continue }

    return Contradiction {
      symptom: if total > listed { :total_too_high } else { :total_too_low },
      search: listing.search,
      may_be_paging: total > listed,
      evidence: total_evidence(listing, index, total, listed),
    }
  }

  none
}

fn total_evidence(listing: Listing, index: Int, total: Int, listed: Int) -> List<Exhibit> {
  remark = "lists {listed.with_noun("record", "records")}"
  if index == 0 {
    return [all_pages(listing, "{remark}, but gives a total of {total}")]
  }

  [all_pages(listing, remark), one_page(listing, index, "gives a total of {total}")]
}
