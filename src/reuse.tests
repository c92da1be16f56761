import json
import web
import ./description
import ./search { Search }
import ./service { Service }
import ./testing/helpers { down, listed, price, priced, ticked, up }
import ./testing/shop { Habits, Shop }

fn read_of(listing: Listing) -> Read {
  Read { search: listing.search, page_size: listing.page_size }
}

fn Cache.has(edit self, listing: Listing) -> Bool { @find(read_of(listing)) == listing }

test "a list comes back as it was read, with its totals, its cursors and its end" (habits: Habits) {
  with Service = Shop { habits, flaws: each(List<shop.Flaw>(), [:fails_from(10)]) } {
    listing = habits.reader().read(Read { search: Search {}, page_size: 7 })
    var cache = Cache.new(max_bytes)
    expect not cache.has(listing)
    cache.keep(listing)
    expect cache.has(listing)
  }
}

test "values of every type come back as the service wrote them" (name: Text) {
  described = description.parse(
    `{"total": {"header": "x-total"}, "fields": {"n[]": {"type": "number"}, "t": {"type": "time"}, `
      + `"b": {"type": "boolean"}, "c": {"type": "code"}, "name": {"type": "text"}}}`
  )
  body = `[{"id": 1, "n": [1.50, -0, 1E400, "12345678901234567890.1"], "b": true, "c": "", `
    + `"t": "0001-01-01T00:00:00.000000001+14:00", "name": `
    + json.quote(name)
    + `}]`
  headers = web.Headers.of([("x-total", "1")])
  response = web.Response { status: 200, headers, body: body.into_bytes() }
  pages: List<Page> = [page.parse(described, "", response, needs_list: true)]
  listing = Listing { search: Search {}, page_size: 1, pages }
  var cache = Cache.new(max_bytes)
  cache.keep(listing)
  expect cache.has(listing) and pages[0].total == 1
}

// Each differs from some other in just one way.
const searches: List<Search> = [
  Search {},
  Search { sort: up("price") },
  Search { sort: down("price") },
  Search { filters: [price(:at_least, 1)] },
  Search { filters: [price(:at_least, 11)] },
  Search { filters: [price(:at_least, 1), price(:below, 5)] },
  Search { filters: [price(:below, 5), price(:at_least, 1)] },
  Search { filters: [ticked("tags[]", :any_of, ["a", "b"])] },
  Search { filters: [ticked("tags[]", :any_of, ["b", "a"])] },
  Search { filters: [ticked("tags[]", :any_of, ["A", "b"])] },
]

type Which = Int where 0 <= it < 10
type Small = Int where 1 <= it <= 3
data Step { which: Which, page_size: Small, version: Small, is_kept: Bool }

test "what's found is always the last answer to that very read" (steps: List<Step>) {
  room = each(0, 5000, max_bytes)
  var cache = Cache.new(room), latest = Map<(Int, Int), Listing>()
  for step in steps {
    records = [priced(1, step.version), priced(2, step.version)]
    listing = listed(records, searches[step.which], step.page_size)
    if step.is_kept {
      cache.keep(listing)
      latest[(step.which, step.page_size)] = listing
    } else if cache.find(read_of(listing)) is some(found) {
      expect room > 0 and latest.get((step.which, step.page_size)) == found
    }
  }
}

// The sorted list is read once for each of `versions`.
fn is_reused_after(versions: [Int]) -> Bool {
  var cache = Cache.new(max_bytes)
  for version in versions { cache.keep(listed([priced(version, 5)], searches[1])) }
  cache.find(read_of(listed([], searches[1]))) is not none
}

test is_reused_after {
  [1]          => false
  [1, 1]       => true
  [1, 1, 1]    => true
  [1, 2]       => false
  [1, 1, 2]    => false
  [1, 2, 2, 2] => false
}

fn from(bound: Int, count: Size = 20) -> Listing {
  records = List.filled_by(count, id => priced(id, 100))
  listed(records, Search { filters: [price(:at_least, bound)] }, page_size: 2)
}

test "a full cache drops the list that was used longest ago" {
  var cache = Cache.new(20_000)
  for bound in 0..50 {
    cache.keep(from(bound))
    expect cache.has(from(0)) and memory_size(cache.lists.entries) <= 20_000
  }

  expect cache.has(from(49)) and not cache.has(from(1))
}

test "a list that's too long to keep takes its old answer with it, and no other" {
  var cache = Cache.new(20_000)
  cache.keep(from(1))
  cache.keep(from(2))
  cache.keep(from(2, count: 200))
  expect cache.has(from(1)) and cache.find(read_of(from(2))) is none
}
