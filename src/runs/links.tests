// Catalogs that give the next page as a link. remote.tests checks where its query is sent.
import /src/hunt
import /src/service { Service }
import /src/tally { Tally }
import /src/testing/catalog { Catalog, Cursor, Links, Param }

with Service = Catalog {}

fn run(seed: Int, random_count: Size = 0) -> Tally {
  hunt.run(Service.outline().reader(), seed, random_count)
}

fn give_links(links: Links) {
  Service.params = [:status, :min_price]
  Service.has_sort = true
  Service.links = links
}

test "links pass if their cursor holds the search, or needs a second parameter" {
  give_links(Links { cursor: each(Cursor.whole_search, :last_keys) })
  expect run(each(1..=20), each(0, 100)).verdict() == :agrees
}

test "links that forget the filters and the sort are a fault" {
  give_links(Links {})
  is_broken = each(false, true)
  if is_broken {
    Service.flaws = ["status", "min_price", "sort"].map(name => :link_forgets(name))
  }

  expect run(each(1..=20), each(0, 100)).verdict() == if is_broken { :faulty } else { :agrees }
}

table Start | written: Str {
  whole     | "https://elsewhere.example:8443/v2/items"
  no_scheme | "//elsewhere.example/items"
  from_root | "/items"
  beside    | "items"
  above     | "../v2/items"
  nothing   | ""
}

type LinkSize = Int where 1 <= it <= 40

test "each later page is asked for by its link's own query, and correct links pass" (
  cursor: Cursor,
  start: Start,
  size: LinkSize?,
  has_fragment: Bool,
  seed: Int,
) {
  give_links(Links {
    cursor,
    start: start.written,
    size,
    end: if has_fragment { "#top" } else { "" },
  })

  expect run(seed, 10).verdict() == :agrees

  sent = Service.get.calls.map(call => "{call.args.query}")
  expect Set.of(sent.filter(query => query.contains("after="))) == Service.given
}

test "links that forget any one parameter are a fault, whatever their cursor holds" (
  cursor: Cursor,
  size: LinkSize?,
  seed: Int,
) {
  give_links(Links { cursor, size })
  Service.flaws = [:link_forgets(each("status", "min_price", "sort"))]
  expect run(seed).verdict() == :faulty
}

test "links that forget any filter are a fault, even in a list that fits one page" (seed: Int) {
  param = each(Param.all.filter(one => one is not :sku | :tag))
  Service.items = catalog.stock(24)
  Service.params = [param]
  Service.links = Links { cursor: each(Cursor.all) }
  Service.flaws = [:link_forgets(param.name)]
  expect run(seed).verdict() == :faulty
}
