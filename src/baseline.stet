// The read of the whole list, which gives the sample, and shows whether the data is changing.
import json
import ./description { Description }
import ./listing { Listing, Read, Reader }
import ./search { Record, Search }
import ./service { Stopped }

pub type Baseline { whole: Read, pub readonly records: List<Record> }

// A line for each record, with its id and its described fields. The lines are sorted, since a
// service needn't keep to one order.
pub type Snapshot = List<Text>

// Uses the unsorted list, unless it pages unsteadily and a sorted one doesn't. Otherwise a fault in
// its paging would pass for changing data, and could never be reported.
pub fn Baseline.choose(reader: Reader) -> Baseline {
  unsorted = Read { search: Search {}, page_size: reader.description.max_page_size() }
  first = reader.read(unsorted)
  require_list(first)
  require_total(first, reader.description)

  if is_steady(first, reader.read(unsorted)) { return Baseline.of(unsorted, first) }
  for sort in search.sorts(reader.description) {
    sorted = Read { ..unsorted, search: Search { sort } }
    listing = reader.read(sorted)
    is_as_full = listing.rows().size >= first.rows().size
    if is_as_full and is_steady(listing, reader.read(sorted)) {
      return Baseline.of(sorted, listing)
    }
  }

  Baseline.of(unsorted, first)
}

fn Baseline.of(whole: Read, listing: Listing) -> Baseline {
  var records = List<Record>()
  for row in listing.rows() { records.push(row.record) }
  Baseline { whole, records }
}

pub fn Baseline.reread(self, reader: Reader) -> Snapshot {
  listing = reader.read(@whole)
  require_list(listing)
  if @whole.search.sort is none { require_total(listing, reader.description) }
  snapshot(listing)
}

// A service that's down would otherwise seem to hold very still. An error on a later page is let
// through, to be reported as a fault of paging.
fn require_list(listing: Listing) {
  :failed(_, failure) = listing.end else return
  if listing.pages.is_empty() or failure is :unreadable(_) {
    fail Stopped { reason: "the plain list {failure}" }
  }
}

fn require_total(plain: Listing, description: Description) {
  if description.total is not none and plain.total() is none {
    fail Stopped { reason: "the plain list has no total where the description says" }
  }
}

fn is_steady(first: Listing, second: Listing) -> Bool {
  first.end is :complete
    and first.ids().size == first.rows().size
    and snapshot(first) == snapshot(second)
}

// Repeats are kept, since a record that's added to a page that was already read shows only as one.
fn snapshot(listing: Listing) -> Snapshot {
  listing.pages.flat_map(page => page.records.map(snapshot_line)).sorted()
}

fn snapshot_line(record: Record) -> Text {
  json.encode((record.id, record.values.map((field, held) => (field, held.written))))
}
