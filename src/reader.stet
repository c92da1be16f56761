// Fetches a list, by asking the service for each of its pages in turn.
import ./description { Description, Paging }
import ./link { Link }
import ./listing { End, Listing, Read }
import ./page { Page }
import ./refusal
import ./search { add_param }
import ./service { Stopped }

// A list is given up after this many pages in a row that have only records from earlier pages.
const max_stale_pages = 3

// `max_pages` stops a service that makes up new records or cursors forever. Undescribed fields can
// be most of an answer, so they're only kept where changes are looked for. `path` and `fixed_query`
// are from the list's address.
pub data Reader {
  description: Description,
  max_pages: Int,
  keeps_undescribed: Bool = false,
  path: Text = "/",
  fixed_query: Text = "",
}

pub fn Reader.read(self, wanted: Read) -> Listing {
  claim if succeeds {
    result.search == wanted.search and result.page_size == wanted.page_size
  }

  // The listing has each page that was read, in its place, apart from echoes past the end.
  claim before Reader.read_page(_, _, so_far) { so_far.pages.size == Reader.read_page.calls.size }
  claim if succeeds { result.pages.size <= Reader.read_page.calls.size }
  claim if succeeds {
    every Reader.read_page(_, _, so_far) returned listed {
      at = so_far.pages.size
      (at < result.pages.size and identical(result.pages[at], listed))
        or (is_echo_of(listed, result.pages) and at >= result.pages.size - 1)
    }
  }

  var listing = Listing { search: wanted.search, page_size: wanted.page_size, pages: [] }
  var seen = Set<Text>(), stale_pages = 0
  while listing.pages.size < @max_pages {
    invariant every Reader.read_page(_, _, so_far) returned listed {
      so_far.pages.size < listing.pages.size and identical(listing.pages[so_far.pages.size], listed)
    }

    spec fresh = listing.pages.size - stale_pages

    invariant 0 <= stale_pages < max_stale_pages and fresh >= 0
    invariant every id in seen { is_among(id, listing.pages, fresh) }
    invariant every at in fresh..listing.pages.size {
      adds_nothing(listing.pages[at], listing.pages, fresh)
    }

    query = @next_query(listing)
    latest = @read_page(query, listing) catch End(early) {
      listing.end = early
      return listing
    }

    seen_before = seen.size
    seen.extend(latest.ids())
    is_stale = seen.size == seen_before and not latest.records.is_empty()
    stale_pages = if is_stale { stale_pages + 1 } else { 0 }
    listing.pages.push(latest)

    paging = @description.paging else return listing
    if has_ended(listing, paging, seen.size) { return listing }
    if stale_pages == max_stale_pages {
      spec read_pages = listing.pages
      spec kept = read_pages.size - max_stale_pages
      give_up(edit listing, paging, seen.size)
      prove if listing.end is :stuck {
        identical(listing.pages, read_pages)
      } else {
        listing.pages.size == kept + 1
      }

      prove if listing.end is not :stuck {
        every at in kept..read_pages.size { is_echo_of(read_pages[at], listing.pages) }
      }

      return listing
    }
  }

  fail Stopped { reason: "a list hasn't ended after {@max_pages} pages, which is --max-pages" }
}

// A page that has no record of its own, in a list that ends with an empty one.
spec fn is_echo_of(echo: Page, pages: [Page]) -> Bool {
  opaque
  pages.size > 0
    and pages[pages.size - 1].records.is_empty()
    and adds_nothing(echo, pages, pages.size - 1)
}

spec fn adds_nothing(listed: Page, pages: [Page], count: Int) -> Bool {
  every record in listed.records { is_among(record.id, pages, count) }
}

// Whether one of the first `count` pages has this id.
spec fn is_among(id: Text, pages: [Page], count: Int) -> Bool {
  any at in 0..min(count, pages.size) {
    any record in pages[at].records { record.id == id }
  }
}

// Fails with the listing's end, if the answer isn't a page.
fn Reader.read_page(self, query: Str, so_far: Listing) -> Page {
  response = service.get(query)
  status = response.status
  match refusal.meaning(status, so_far, @description) {
    some(:empty_page) => return Page { query, status }
    some(:shows_nothing) => fail End.excused(status)
    none => {}
  }

  if not response.ok() { fail End.failed(query, :status(status)) }

  needs_list = not refusal.may_have_no_list(so_far)
  listed = page.parse(
    @description, query, response, needs_list, @keeps_undescribed, @path,
  ) catch e {
    fail End.failed(query, :unreadable(e.reason))
  }

  if listed.next is some(:link(link)) {
    @require_followable(link, so_far.pages.first()?.query else query)
  }

  listed
}

fn Reader.require_followable(self, link: Link, first_query: Str) {
  if @description.paging is some(paging)
      and link.is_paged_by_path(@path, first_query, paging.size) {
    fail Stopped {
      reason: "a link names the next page in its path, and only its query can be sent",
    }
  }
}

fn Reader.next_query(self, so_far: Listing) -> Text {
  match so_far.pages.last()?.next {
    some(:link(link)) => link.query()
    some(:cursor(cursor)) => @own_query(so_far, cursor)
    none => @own_query(so_far, cursor: none)
  }
}

// The query for the page after `so_far`, where no link gives one.
fn Reader.own_query(self, so_far: Listing, cursor: Text?) -> Text {
  var query = so_far.search.query()
  if @description.paging is some(paging) {
    add_param(edit query, paging.size, "{so_far.page_size}")
    position: Text? = match paging.by {
      :offset(_) => "{so_far.pages.size * so_far.page_size}"
      :page(numbers) => "{numbers.first + so_far.pages.size}"
      :cursor(_) => cursor
    }

    if position is some(written) { add_param(edit query, paging.by.param(), written) }
  }

  parts: List<Text> = [@fixed_query, query]
  parts.filter(part => not part.is_empty()).join("&")
}

fn has_ended(listing: Listing, paging: Paging, distinct_records: Int) -> Bool {
  last = listing.pages.last() else return false
  if paging.by is :cursor(_) {
    next = last.next else return true

    // A feed may end with an empty page that gives the same cursor again, to poll with.
    return last.records.is_empty()
      and listing.pages.count(other => other.next?.written() == next.written()) > 1
  }

  // A short page needn't be the last, so it's only trusted if the total agrees.
  last.records.is_empty()
    or (last.records.size < listing.page_size and listing.total() == distinct_records)
}

// Some services answer every page past the end with their last page, or their first. That's their
// way to end a list, and not a repeat.
fn give_up(edit listing: Listing, paging: Paging, distinct_records: Int) {
  // If it drops any records, they're those of the last pages, which all had the same ids.
  spec kept = old listing.pages.size - max_stale_pages
  claim (listing.end is :stuck and identical(listing.pages, old listing.pages))
    or (paging.by is not :cursor(_)
      and listing.pages.size == kept + 1
      and listing.pages[kept].records.is_empty()
      and identical(listing.pages[..kept], (old listing.pages)[..kept])
      and every stale in (old listing.pages)[kept..] {
        stale.ids() == (old listing.pages)[kept].ids()
      })

  first_stale = listing.pages.size - max_stale_pages
  echo = listing.pages[first_stale].ids()
  is_past_end = paging.by is not :cursor(_)
    and listing.pages[first_stale..].all(stale => stale.ids() == echo)
    and not (listing.total() is some(total) and total > distinct_records)
  if is_past_end {
    listing.pages.truncate(first_stale + 1)
    listing.pages[first_stale].records.clear()
  } else {
    listing.end = :stuck
  }
}
