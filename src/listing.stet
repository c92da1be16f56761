// A search's whole list, as the pages that the service gave for it.
import ./description { PageSize }
import ./page { Page }
import ./search { Record, Search }

pub data Read { search: Search, page_size: PageSize }
pub data Listing { search: Search, page_size: PageSize, pages: List<Page>, end: End = :complete }

// Only a `complete` listing shows that a record isn't in the list. An `excused` one was refused,
// as refusal.stet allows.
pub type End = complete | stuck | excused(status: u16) | failed(query: Text, Failure)

pub type Failure = status(u16) | unreadable(Text)

pub Failure is Shown {
  fn text(self) -> Text {
    match self {
      :status(status) => "answers with status {status}"
      :unreadable(reason) => "has an answer that doesn't fit the description: {reason}"
    }
  }
}

// A record, and the index of the page that it's on.
pub data Row { record: read Record, page: Size }

// Every record in the order that they came, with any repeats.
pub spec fn Listing.all_records(self) -> [Record] { @pages.flat_map(listed => listed.records) }

pub spec fn Listing.has_id(self, id: Text) -> Bool {
  any record in @all_records() { record.id == id }
}

// The id of every record in the order that they came, with any repeats.
pub fn Listing.ids(self) -> List<Text> {
  claim result == @all_records().map(record => record.id)

  @pages.flat_map(listed => listed.ids())
}

// Each record where it first came.
pub fn Listing.rows(self) -> List<Row> {
  claim every row in result {
    any record in @all_records() { identical(record, row.record) }
  }

  claim every record in @all_records() { result.any(row => row.record.id == record.id) }

  var rows = List<Row>(), seen = Set<Text>()
  for index, listed in @pages {
    for record in listed.records {
      if seen.add(record.id) { rows.push(Row { record, page: index }) }
    }
  }

  rows
}

pub fn Listing.total(self) -> Int? { try @pages.first()?.total }

// The index of the page that has this position in `ids`.
pub fn Listing.page_of(self, position: Int) -> Int {
  var left = position
  for index, listed in @pages {
    if left < listed.records.size { return index }
    left -= listed.records.size
  }

  panic("the position is past the listing's end")
}

// This list was read to its end, and lacks a record that `other` has and wasn't wrong to list.
pub spec fn Listing.leaves_out_of(self, other: Listing) -> Bool {
  opaque
  @end is :complete and any missing in other.all_records() {
    not @has_id(missing.id) and every record in other.all_records() {
      if record.id == missing.id { not other.search.rules_out(record) }
    }
  }
}

// The rows of `other` that aren't in this list. A record that `other` was wrong to list is left
// out, since its absence here is no fault.
pub fn Listing.lacks_from(self, other: Listing) -> List<Row> {
  claim every row in result {
    @end is :complete and other.has_id(row.record.id) and not @has_id(row.record.id)
  }

  claim if @leaves_out_of(other) { not result.is_empty() }

  if @end is not :complete { return [] }
  var rows = other.rows()
  remove_present(edit rows, @ids())
  rows.retain(row => not other.search.rules_out(row.record))
  rows
}

fn remove_present(edit rows: List<Row>, ids: [Text]) {
  claim every row in rows { not ids.has(row.record.id) }
  claim rows.is_empty() == (old rows).all(row => ids.has(row.record.id))

  present = Set.of(ids)
  rows.retain(row => not present.has(row.record.id))
}

// Whether the service's own total says that paging lost nothing.
pub fn Listing.matches_total(self) -> Bool { @total() == @rows().size }

// Whether the page at `index` was asked for by a link, which needn't keep the page size.
pub fn Listing.is_linked(self, index: Int) -> Bool { @pages.get(index - 1)?.next is some(:link(_)) }

// Whether a status such as 400 was taken for the end, at a page that the total says has records.
pub fn Listing.is_refused_early(self) -> Bool {
  last = @pages.size - 1
  @pages.last()?.status is not none
    and @total() is some(total)
    and total > if @is_linked(last) { @ids().size } else { last * @page_size }
}
