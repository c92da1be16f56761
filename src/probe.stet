// A probe is a few related reads, whose answers have to agree.
import ./baseline { was_never_stopped }
import ./checks/agreement
import ./checks/filters { Divide }
import ./checks/order
import ./checks/paging
import ./checks/several
import ./contradiction { Contradiction, Symptom }
import ./description { Description, PageSize }
import ./listing { Listing, Read }
import ./reader { Reader }
import ./search { Filter, Search, Sort }

pub data Probe { search: Search, page_size: PageSize, relation: Relation }

// What the probe's search is compared with.
pub type Relation =
  | alone
  | resized(PageSize)
  | resorted(Sort?)  // the opposite sort, or none
  | narrowed(Filter)
  | crossed(Filter)  // added to the search, and by itself
  | divided(Divide)
  | combined(Filter)  // its values together, and each alone

pub fn Probe.reads(self) -> List<Read> {
  first = Read { search: @search, page_size: @page_size }
  match @relation {
    :alone => [first]
    :resized(page_size) => [first, Read { ..first, page_size }]
    :resorted(sort) => [first, Read { ..first, search: Search { ..@search, sort } }]
    :narrowed(filter) => [first, @narrowed_read(filter)]
    :crossed(filter) => [
      first,
      @narrowed_read(filter),
      Read { ..first, search: Search { filters: [filter] } },
    ]
    :divided(divide) => [first, @narrowed_read(divide.low), @narrowed_read(divide.high)]
    :combined(filter) =>
      [first, @narrowed_read(filter)] + filter.singles().map(single => @narrowed_read(single))
  }
}

pub fn Probe.is_plain(self) -> Bool { @reads().all(wanted => wanted.search == Search {}) }

fn Probe.narrowed_read(self, filter: Filter) -> Read {
  Read { search: @search.narrowed(filter), page_size: @page_size }
}

// Makes the reads afresh, and checks them.
pub fn Probe.run(self, reader: Reader) -> List<Contradiction> {
  claim if succeeds { was_never_stopped() }

  @check(@read(reader), reader.description)
}

pub fn Probe.read(self, reader: Reader) -> List<Listing> {
  // Each listing is a fresh answer to its own read.
  claim if succeeds { @is_answered_by(result) }
  claim if succeeds {
    every at, wanted in @reads() {
      any Reader.read(_, asked) returned answer {
        asked == wanted and identical(answer, result[at])
      }
    }
  }

  claim if succeeds { was_never_stopped() }

  reads = @reads()
  listings = reads.map(wanted => reader.read(wanted))
  prove every at, wanted in reads {
    listings[at].search == wanted.search and listings[at].page_size == wanted.page_size
  }

  listings
}

pub spec fn Probe.is_answered_by(self, listings: [Listing]) -> Bool {
  listings.size > 0
    and listings[0].search == @search
    and listings[0].page_size == @page_size
    and match @relation {
      :alone => listings.size == 1
      :resized(page_size) =>
        listings is [_, second] and second.search == @search and second.page_size == page_size
      :resorted(sort) => listings is [_, second]
        and second.search.filters == @search.filters
        and second.search.sort == sort
      :narrowed(added) =>
        listings is [_, second] and second.search.filters == @search.filters + [added]
      :crossed(_) | :divided(_) => listings.size == 3
      :combined(_) => listings.map(listing => listing.search) == @reads().map(one => one.search)
    }
}

// The probe reads this search at two page sizes.
pub spec fn Probe.resizes(self, search: Search) -> Bool {
  @search == search and @relation is :resized(other) and other != @page_size
}

// No listing repeats a record, and none loses one that came at another page size.
pub spec fn Probe.pages_agree(self, listings: [Listing]) -> Bool {
  opaque
  (every listing in listings { not paging.has_repeat(listing) })
    and if @relation is :resized(_) and listings is [first, second] {
      not first.leaves_out_of(second) and not second.leaves_out_of(first)
    }
}

// The contradictions are in the order of their symptoms, which puts those that may explain others
// first.
pub fn Probe.check(self, listings: [Listing], description: Description) -> List<Contradiction> {
  // A repeat or a loss is always found, whatever the records' values are, and so even among ties.
  claim has_symptom(result, :repeated) == any listing in listings { paging.has_repeat(listing) }
  claim if @relation is :resized(_) and listings is [first, second] {
    if first.leaves_out_of(second) or second.leaves_out_of(first) { has_symptom(result, :lost) }
  }

  claim if result.is_empty() { @pages_agree(listings) }

  // The order of ties is only held against a service that promised one.
  claim if description.ties is :any { not has_symptom(result, :ties_misplaced) }

  var results = List<Contradiction?>()
  for at, listing in listings {
    invariant if description.ties is :any { not some_has_symptom(results, :ties_misplaced) }
    invariant some_has_symptom(results, :repeated)
      == any i in 0..at { paging.has_repeat(listings[i]) }

    results.append(check_one(listing, description))
  }

  in_order(results + check_together(@relation, listings, description))
}

fn in_order(results: [Contradiction?]) -> List<Contradiction> {
  claim every symptom: Symptom {
    has_symptom(result, symptom) == some_has_symptom(results, symptom)
  }

  results.filter_map(found => found).sorted_by(found => Int(found.symptom))
}

pub spec fn has_symptom(found: [Contradiction], symptom: Symptom) -> Bool {
  any seen in found { seen.symptom == symptom }
}

spec fn some_has_symptom(results: [Contradiction?], symptom: Symptom) -> Bool {
  any found in results { found is some(seen) and seen.symptom == symptom }
}

fn check_one(listing: Listing, description: Description) -> List<Contradiction?> {
  claim some_has_symptom(result, :repeated) == paging.has_repeat(listing)
  claim if description.ties is :any { not some_has_symptom(result, :ties_misplaced) }

  var results: List<Contradiction?> = [
    paging.request_fails(listing),
    paging.repeated(listing),
    paging.wrong_total(listing),
    order.out_of_order(listing),
    order.tiebreak_broken(listing, description.ties),
  ]
  if description.paging is not none { results.push(paging.overfull_page(listing)) }
  if description.total is not none { results.push(paging.missing_total(listing)) }
  for filter in listing.search.filters { results.push(filters.stray(listing, filter)) }
  results
}

// `listings` has one for each of the relation's reads.
fn check_together(
  relation: Relation,
  listings: [Listing],
  description: Description,
) -> List<Contradiction?> {
  claim not some_has_symptom(result, :repeated)
  claim if description.ties is :any { not some_has_symptom(result, :ties_misplaced) }
  claim if relation is :resized(_) and listings is [one, other] {
    if one.leaves_out_of(other) or other.leaves_out_of(one) { some_has_symptom(result, :lost) }
  }

  [first, second, ..] = listings else return []
  var results: List<Contradiction?> = match relation {
    :alone => []
    :resized(_) => [paging.lost(first, second), paging.lost(second, first)]
    :resorted(_) => [order.sort_hides(first, second), order.sort_hides(second, first)]
    :narrowed(added) => check_narrowing(first, second, added)
    :crossed(added) => check_crossing(first, second, listings[2], added)
    :divided(divide) => check_divide(first, second, listings[2], divide)
    :combined(added) => check_combination(first, listings[1..], added)
  }

  // Other sorts are checked against their values, in each listing by itself.
  if first.search.sort is some(sort) and not description.fields[sort.field].kind.has_known_order {
    results.push(agreement.orders_differ(first, second))
  }

  if description.ties is :stable { results.push(agreement.ties_moved(first, second)) }
  results
}

fn check_narrowing(wide: Listing, narrow: Listing, added: Filter) -> List<Contradiction?> {
  [filters.widened(wide, narrow, added), filters.dropped(wide, narrow, added)]
}

fn check_crossing(
  wide: Listing,
  both: Listing,
  alone: Listing,
  added: Filter,
) -> List<Contradiction?> {
  var results = check_narrowing(wide, both, added)
  if wide.search.filters.first() is some(own) { results.push(filters.widened(alone, both, own)) }
  results.push(filters.dropped_from_both(wide, both, alone, added))
  results
}

fn check_divide(
  whole: Listing,
  low: Listing,
  high: Listing,
  divide: Divide,
) -> List<Contradiction?> {
  var results = check_narrowing(whole, low, divide.low) + check_narrowing(whole, high, divide.high)
  results.push(filters.gap(whole, low, high, divide))
  results.push(filters.overlap(low, high, divide))
  results
}

// `lists` has the list for all of the filter's values together, and then the list for each.
fn check_combination(whole: Listing, lists: [Listing], added: Filter) -> List<Contradiction?> {
  claim not some_has_symptom(result, :repeated) and not some_has_symptom(result, :ties_misplaced)

  var results = check_narrowing(whole, lists[0], added)
  for at, single in added.singles() {
    results.append(check_narrowing(whole, lists[at + 1], single))
  }

  results.push(several.disagreement(added, lists))
  results
}
