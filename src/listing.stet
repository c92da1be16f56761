// Reads every page of a search.
import ./description { Description, PageSize, Paging }
import ./link { Link }
import ./page { Page }
import ./search { Record, Search, add_param }
import ./service { Stopped }

// A list is given up after this many pages in a row that have only records from earlier pages.
const max_stale_pages = 3

pub data Read { search: Search, page_size: PageSize }
pub data Listing { search: Search, page_size: PageSize, pages: List<Page>, end: End = :complete }

// Only a `complete` listing shows that a record isn't in the list.
pub type End = complete | stuck | failed(query: Text, Failure)
pub type Failure = status(u16) | unreadable(Text)

pub Failure is Shown {
  fn text(self) -> Text {
    match self {
      :status(status) => "answers with status {status}"
      :unreadable(reason) => "has an answer that doesn't fit the description: {reason}"
    }
  }
}

// A record, and the index of the page that it's on.
pub data Row { record: read Record, page: Size }

// Every record in the order that they came, with any repeats.
pub spec fn Listing.all_records(self) -> [Record] { @pages.flat_map(listed => listed.records) }

pub spec fn Listing.has_id(self, id: Text) -> Bool {
  any record in @all_records() { record.id == id }
}

// The id of every record in the order that they came, with any repeats.
pub fn Listing.ids(self) -> List<Text> {
  claim result == @all_records().map(record => record.id)

  @pages.flat_map(ids_on)
}

fn ids_on(listed: Page) -> List<Text> { listed.records.map(record => record.id) }

// Each record where it first came.
pub fn Listing.rows(self) -> List<Row> {
  claim every row in result {
    any record in @all_records() { identical(record, row.record) }
  }

  claim every record in @all_records() { result.any(row => row.record.id == record.id) }

  var rows = List<Row>(), seen = Set<Text>()
  for index, listed in @pages {
    for record in listed.records {
      if seen.add(record.id) { rows.push(Row { record, page: index }) }
    }
  }

  rows
}

pub fn Listing.total(self) -> Int? { try @pages.first()?.total }

// The index of the page that has this position in `ids`.
pub fn Listing.page_of(self, position: Int) -> Int {
  var left = position
  for index, listed in @pages {
    if left < listed.records.size { return index }
    left -= listed.records.size
  }

  panic("the position is past the listing's end")
}

// This list was read to its end, and lacks a record that `other` has and wasn't wrong to list.
pub spec fn Listing.leaves_out_of(self, other: Listing) -> Bool {
  opaque
  @end is :complete and any missing in other.all_records() {
    not @has_id(missing.id) and every record in other.all_records() {
      if record.id == missing.id { not other.search.rules_out(record) }
    }
  }
}

// The rows of `other` that aren't in this list. A record that `other` was wrong to list is left
// out, since its absence here is no fault.
pub fn Listing.lacks_from(self, other: Listing) -> List<Row> {
  claim every row in result {
    @end is :complete and other.has_id(row.record.id) and not @has_id(row.record.id)
  }

  claim if @leaves_out_of(other) { not result.is_empty() }

  if @end is not :complete { return [] }
  var rows = other.rows()
  remove_present(edit rows, @ids())
  rows.retain(row => not other.search.rules_out(row.record))
  rows
}

fn remove_present(edit rows: List<Row>, ids: [Text]) {
  claim every row in rows { not ids.has(row.record.id) }
  claim rows.is_empty() == (old rows).all(row => ids.has(row.record.id))

  present = Set.of(ids)
  rows.retain(row => not present.has(row.record.id))
}

// Whether the service's own total says that paging lost nothing.
pub fn Listing.matches_total(self) -> Bool { @total() == @rows().size }

// Whether the page at `index` was asked for by a link, which needn't keep the page size.
pub fn Listing.is_linked(self, index: Int) -> Bool {
  @pages.get(index - 1)?.linked_query is not none
}

// Whether a status such as 400 was taken for the end, at a page that the total says has records.
pub fn Listing.is_refused_early(self) -> Bool {
  last = @pages.size - 1
  @pages.last()?.status is not none
    and @total() is some(total)
    and total > if @is_linked(last) { @ids().size } else { last * @page_size }
}

// `max_pages` stops a service that makes up new records or cursors forever. Undescribed fields can
// be most of an answer, so they're only kept where changes are looked for. `path` and `fixed_query`
// are from the list's address.
pub data Reader {
  description: Description,
  max_pages: Int,
  keeps_undescribed: Bool = false,
  path: Text = "/",
  fixed_query: Text = "",
}

pub fn Reader.read(self, wanted: Read) -> Listing {
  claim if succeeds {
    result.search == wanted.search and result.page_size == wanted.page_size
  }

  // The listing has each page that was read, in its place, apart from echoes past the end.
  claim before Reader.read_page(_, _, so_far) { so_far.pages.size == Reader.read_page.calls.size }
  claim if succeeds { result.pages.size <= Reader.read_page.calls.size }
  claim if succeeds {
    every Reader.read_page(_, _, so_far) returned listed {
      at = so_far.pages.size
      (at < result.pages.size and identical(result.pages[at], listed))
        or (is_echo_of(listed, result.pages) and at >= result.pages.size - 1)
    }
  }

  var listing = Listing { search: wanted.search, page_size: wanted.page_size, pages: [] }
  var seen = Set<Text>(), stale_pages = 0
  while listing.pages.size < @max_pages {
    invariant every Reader.read_page(_, _, so_far) returned listed {
      so_far.pages.size < listing.pages.size and identical(listing.pages[so_far.pages.size], listed)
    }

    spec fresh = listing.pages.size - stale_pages

    invariant 0 <= stale_pages < max_stale_pages and fresh >= 0
    invariant every id in seen { is_among(id, listing.pages, fresh) }
    invariant every at in fresh..listing.pages.size {
      adds_nothing(listing.pages[at], listing.pages, fresh)
    }

    query = @next_query(listing)
    next = @read_page(query, listing) catch Failure(failure) {
      listing.end = :failed(query, failure)
      return listing
    }

    seen_before = seen.size
    seen.extend(ids_on(next))
    is_stale = seen.size == seen_before and not next.records.is_empty()
    stale_pages = if is_stale { stale_pages + 1 } else { 0 }
    listing.pages.push(next)

    paging = @description.paging else return listing
    if listing.has_ended(paging, seen.size) { return listing }
    if stale_pages == max_stale_pages {
      spec read_pages = listing.pages
      spec kept = read_pages.size - max_stale_pages
      listing.give_up(paging, seen.size)
      prove if listing.end is :stuck {
        identical(listing.pages, read_pages)
      } else {
        listing.pages.size == kept + 1
      }

      prove if listing.end is not :stuck {
        every at in kept..read_pages.size { is_echo_of(read_pages[at], listing.pages) }
      }

      return listing
    }
  }

  fail Stopped { reason: "a list hasn't ended after {@max_pages} pages, which is --max-pages" }
}

// A page that has no record of its own, in a list that ends with an empty one.
spec fn is_echo_of(echo: Page, pages: [Page]) -> Bool {
  opaque
  pages.size > 0
    and pages[pages.size - 1].records.is_empty()
    and adds_nothing(echo, pages, pages.size - 1)
}

spec fn adds_nothing(listed: Page, pages: [Page], count: Int) -> Bool {
  every record in listed.records { is_among(record.id, pages, count) }
}

// Whether one of the first `count` pages has this id.
spec fn is_among(id: Text, pages: [Page], count: Int) -> Bool {
  any at in 0..min(count, pages.size) {
    any record in pages[at].records { record.id == id }
  }
}

fn Reader.read_page(self, query: Str, so_far: Listing) -> Page {
  response = service.get(query)
  is_first = so_far.pages.is_empty()
  needs_list = is_first and so_far.search.filters.is_empty()
  is_numbered = @description.paging?.by is some(:offset(_) | :page(_))

  // These are common ways to say that nothing matched, or that a page is past the end.
  status = response.status
  is_empty = (status is 204 | 404 and not needs_list)
    or (status is 400 | 416 | 422 and is_numbered and not is_first)
    or (status is 400 | 422 and so_far.search.has_empty_range(@description))
  if is_empty { return Page { query, status } }

  if not response.ok() { fail Failure.status(status) }
  var listed = page.parse(@description, query, response, needs_list, @keeps_undescribed) catch e {
    fail Failure.unreadable(e.reason)
  }

  listed.linked_query = @linked_query(listed, so_far.pages.first()?.query else query)
  listed
}

fn Reader.linked_query(self, listed: Page, first_query: Str) -> Text? {
  (paging, next) = (try @description.paging, try listed.cursor)

  // An id may look like a URL.
  if next == listed.records.last()?.id { return none }

  link = try Link.parse(next, paging.by.param(), @path)
  if link.is_paged_by_path(@path, first_query, paging.size) {
    fail Stopped {
      reason: "a link names the next page in its path, and only its query can be sent",
    }
  }

  link.query
}

fn Reader.next_query(self, so_far: Listing) -> Text {
  if so_far.pages.last()?.linked_query is some(query) { return query }

  parts: List<Text> = [@fixed_query, so_far.next_params(@description.paging)]
  parts.filter(part => not part.is_empty()).join("&")
}

fn Listing.next_params(self, paging: Paging?) -> Text {
  var query = @search.query()
  Paging { size, by, .. } = paging else return query
  add_param(edit query, size, "{@page_size}")
  position: Text? = match by {
    :offset(_) => "{@pages.size * @page_size}"
    :page(numbers) => "{numbers.first + @pages.size}"
    :cursor(_) => @pages.last()?.cursor
  }

  if position is some(written) { add_param(edit query, by.param(), written) }
  query
}

fn Listing.has_ended(self, paging: Paging, distinct_records: Int) -> Bool {
  last = @pages.last() else return false
  if paging.by is :cursor(_) {
    // A feed may end with an empty page that gives the same cursor again, to poll with.
    is_waiting = last.records.is_empty() and @pages.count(other => other.cursor == last.cursor) > 1
    return last.cursor is none or is_waiting
  }

  // A short page needn't be the last, so it's only trusted if the total agrees.
  last.records.is_empty() or (last.records.size < @page_size and @total() == distinct_records)
}

// Some services answer every page past the end with their last page, or their first. That's their
// way to end a list, and not a repeat.
fn Listing.give_up(edit self, paging: Paging, distinct_records: Int) {
  // If it drops any records, they're those of the last pages, which all had the same ids.
  spec kept = old @pages.size - max_stale_pages
  claim (@end is :stuck and identical(@pages, old @pages))
    or (paging.by is not :cursor(_)
      and @pages.size == kept + 1
      and @pages[kept].records.is_empty()
      and identical(@pages[..kept], (old @pages)[..kept])
      and every stale in (old @pages)[kept..] { ids_on(stale) == ids_on((old @pages)[kept]) })

  first_stale = @pages.size - max_stale_pages
  echo = ids_on(@pages[first_stale])
  is_past_end = paging.by is not :cursor(_)
    and @pages[first_stale..].all(stale => ids_on(stale) == echo)
    and not (@total() is some(total) and total > distinct_records)
  if is_past_end {
    @pages.truncate(first_stale + 1)
    @pages[first_stale].records.clear()
  } else {
    @end = :stuck
  }
}
