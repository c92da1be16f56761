// The read of the whole list, which gives the sample, and shows whether the data is changing.
import json
import ./description { Description }
import ./listing { Listing, Read }
import ./reader { Reader }
import ./search { Element, Record, Search }
import ./service { Stopped }
import ./value { Value }

pub type Baseline { whole: Read, first_query: Text, pub readonly records: List<Record> }
  claim @whole.search.filters.is_empty()

// `lines` has one for each record, with its id and its described fields. They're sorted, since a
// service needn't keep to one order. `records` has each by its id.
pub type Snapshot {
  pub readonly lines: List<Text>,
  records: Map<Text, Record>,
  pub readonly is_refused_early: Bool,
}

// Nothing that should stop the run has happened, even if its failure was caught.
pub spec fn was_never_stopped() -> Bool {
  service.get never failed and Reader.read never failed and Baseline.reread never failed
}

// Uses the unsorted list, unless it pages unsteadily and a sorted one doesn't. Otherwise a fault in
// its paging would pass for changing data, and could never be reported.
pub fn Baseline.choose(reader: Reader) -> Baseline {
  claim if succeeds { was_never_stopped() }

  unsorted = Read { search: Search {}, page_size: reader.description.max_page_size() }
  first = reader.read(unsorted)
  require_list(first)
  require_total(first, reader.description)

  if is_steady(first, reader.read(unsorted)) { return Baseline.of(unsorted, first) }
  for sort in search.sorts(reader.description) {
    sorted = Read { ..unsorted, search: Search { sort } }
    listing = reader.read(sorted)
    is_as_full = listing.rows().size >= first.rows().size
    if is_as_full and is_steady(listing, reader.read(sorted)) {
      return Baseline.of(sorted, listing)
    }
  }

  Baseline.of(unsorted, first)
}

fn Baseline.of(whole: Read, listing: Listing) -> Baseline {
  proved require whole.search.filters.is_empty()

  var records = List<Record>()
  for row in listing.rows() { records.push(row.record) }
  Baseline { whole, first_query: listing.pages[0].query, records }
}

// Makes requests whose answers don't matter. A writer's cycle can keep step with reads that are
// evenly spaced, and this puts it out of step.
pub fn Baseline.idle(self, requests: Int) {
  claim if succeeds { was_never_stopped() }

  for _ in 0..requests { _ = service.get(@first_query) }
}

// A read that an error cuts short can't see changes in the rest of the list, so it stops the run
// unless the caller can do with a part.
pub fn Baseline.reread(self, reader: Reader, may_be_partial: Bool = false) -> Snapshot {
  // A snapshot is of a fresh read of the list, which is the same read each time.
  claim if succeeds {
    any Reader.read(_, wanted) returned listing {
      wanted == @whole
        and result.lines == snapshot_lines(listing)
        and (may_be_partial or listing.end is not :failed(_, _))
    }
  }

  listing = Reader { ..reader, keeps_undescribed: true }.read(@whole)
  require_list(listing)
  if not may_be_partial and listing.end is :failed(_, failure) {
    fail Stopped {
      reason: "a later page of the plain list {failure}, so changing data can't be ruled out",
    }
  }

  if @whole.search.sort is none { require_total(listing, reader.description) }
  Snapshot.of(listing)
}

pub fn Snapshot.of(listing: Listing) -> Snapshot {
  claim result.lines == snapshot_lines(listing)

  Snapshot {
    lines: snapshot_lines(listing),
    records: Map.of(listing.rows(), row => (row.record.id, row.record)),
    is_refused_early: listing.is_refused_early(),
  }
}

pub fn Snapshot.covers(self, id_lists: [List<Text>]) -> Bool {
  id_lists.all(ids => ids.all(id => @records.has(id)))
}

pub spec fn Snapshot.has_same_undescribed(self, later: Snapshot) -> Bool {
  every id, was in @records {
    if later.records.get(id) is some(now) { is_same_undescribed(was, now) }
  }
}

spec fn is_same_undescribed(was: Record, now: Record) -> Bool {
  opaque
  every path: Text { was.undescribed.get(path) == now.undescribed.get(path) }
}

// The paths of the undescribed fields that differ in a record which both snapshots have.
pub fn Snapshot.changed_fields(self, later: Snapshot) -> Set<Text> {
  claim result.is_empty() == @has_same_undescribed(later)

  var paths = Set<Text>()
  for id, was in @records {
    invariant paths.is_empty() == every done, earlier in @records {
      _rest.has(done)
        or if later.records.get(done) is some(now) { is_same_undescribed(earlier, now) }
    }

    paths.extend(changed_paths(was, later.records.get(id) else continue))
  }

  paths
}

fn changed_paths(was: Record, now: Record) -> List<Text> {
  claim result.is_empty() == is_same_undescribed(was, now)

  paths = was.undescribed.keys() + now.undescribed.keys()
  paths.filter(path => was.undescribed.get(path) != now.undescribed.get(path))
}

// The undescribed fields that may be why the lines differ. A write to one that orders the list
// makes its paging repeat or lose records, but can't change a described value.
pub fn Snapshot.suspects(self, later: Snapshot) -> Set<Text> {
  is_edited = @records.any((id, was) => {
    later.records.get(id) is some(now) and snapshot_line(was) != snapshot_line(now)
  })

  if is_edited { Set() } else { @changed_fields(later) }
}

// A service that's down would otherwise seem to hold very still. An error on a later page is let
// through, to be reported as a fault of paging.
fn require_list(listing: Listing) {
  :failed(_, failure) = listing.end else return
  if listing.pages.is_empty() or failure is :unreadable(_) {
    fail Stopped { reason: "the plain list {failure}" }
  }
}

fn require_total(plain: Listing, description: Description) {
  if description.total is not none and plain.total() is none {
    fail Stopped { reason: "the plain list has no total where the description says" }
  }
}

fn is_steady(first: Listing, second: Listing) -> Bool {
  first.end is :complete
    and first.ids().size == first.rows().size
    and snapshot_lines(first) == snapshot_lines(second)
}

// Repeats are kept, since a record that's added to a page that was already read shows only as one.
fn snapshot_lines(listing: Listing) -> List<Text> {
  claim result.size == listing.all_records().size
  claim every record in listing.all_records() { result.has(snapshot_line(record)) }
  claim every line in result {
    any record in listing.all_records() { line == snapshot_line(record) }
  }

  listing.pages.flat_map(page => page.records.map(snapshot_line)).sorted()
}

fn snapshot_line(record: Record) -> Text { json.encode(spelled(record)) }

// A record's id, its values and its arrays, as the service wrote them.
type Spelled = (Text, Spellings, List<(Text, List<Spellings>)>)
type Spellings = List<(Text, Text)>

fn spelled(record: Record) -> Spelled {
  (record.id, search.spellings(record.values), array_spellings(record))
}

fn array_spellings(record: Record) -> List<(Text, List<Spellings>)> {
  claim result.size == record.arrays.size
  claim every array, elements in record.arrays {
    any entry in result { entry.0 == array and spells_each(entry.1, elements) }
  }

  claim every entry in result {
    record.arrays.get(entry.0) is some(elements) and spells_each(entry.1, elements)
  }

  record.arrays.map((array, elements) => (array, elements.map(search.spellings)))
}

spec fn spells_each(lists: [Spellings], elements: [Element]) -> Bool {
  lists.size == elements.size
    and every at, element in elements { search.spells(lists[at], element) }
}

spec fn is_unchanged(was: Record, now: Record) -> Bool {
  opaque
  was.id == now.id
    and has_same_values(was.values, now.values)
    and was.arrays.size == now.arrays.size
    and every array, before in was.arrays {
      now.arrays.get(array) is some(after)
        and before.size == after.size
        and every at, element in before { has_same_values(element, after[at]) }
    }
}

spec fn has_same_values(was: Map<Text, Value>, now: Map<Text, Value>) -> Bool {
  every field: Text { was.get(field)?.written == now.get(field)?.written }
}

// No change to a record's id or fields can leave its line as it was.
proof fn line_shows_changes(was: Record, now: Record) {
  claim if snapshot_line(was) == snapshot_line(now) { is_unchanged(was, now) }

  encoding_differs(spelled(was), spelled(now))
}

proof fn encoding_differs(one: Spelled, other: Spelled) {
  claim if json.encode(one) == json.encode(other) { one == other }
}

// Two reads only have the same snapshot if they list as many records, and each record of one is in
// the other with the same id and values.
pub proof fn snapshot_shows_changes(one: Listing, other: Listing) {
  claim if snapshot_lines(one) == snapshot_lines(other) {
    one.all_records().size == other.all_records().size and every was in one.all_records() {
      any now in other.all_records() { is_unchanged(was, now) }
    }
  }

  if snapshot_lines(one) == snapshot_lines(other) {
    prove every was in one.all_records() {
      any now in other.all_records() { is_unchanged(was, now) }
    } by {
      prove every now in other.all_records() {
        if snapshot_line(was) == snapshot_line(now) { is_unchanged(was, now) }
      } by {
        line_shows_changes(was, now)
      }
    }
  }
}
