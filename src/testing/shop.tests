// A fake shop for the tests to read. It's written as a server would be, and shares no logic with
// the program.
import json { Json }
import random
import url
import web
import server/scenarios { FakeResponse, PeerRequest, Peers }
import /src/reader { Reader }
import /src/service { Service }
import ./outline { Outline, Style }

pub data Product is Json {
  id: Int,
  name: Text,
  status: Text,
  price: Int?,
  live: Bool = true,
  updated_at: Int = 0,
  photo: Photo? = none,
}

pub data Photo { url: Text }

pub type PastEnd = empty | not_found | bad_request | last_page
pub type Searching = anywhere | at_start | whole_words | skips_short_words | refuses_short_words
pub type EmptyRange = finds_nothing | bad_request | unprocessable
pub type Recency = unused | orders_list | breaks_ties

// The ways in which correct services differ.
pub data Habits {
  style: Style = :offset,
  past_end: PastEnd = :empty,
  has_total: Bool = true,
  counts_sparingly: Bool = false,  // no total on later pages, or if nothing matches
  ignores_case: Bool = false,
  puts_nulls_last: Bool = false,
  searching: Searching = :anywhere,
  empty_range: EmptyRange = :finds_nothing,
  recency: Recency = :unused,  // where the newest `updated_at` comes first
  signs_urls: Bool = false,    // each photo's URL differs in every answer
}

pub type Flaw =
  | min_price_exclusive
  | name_below_inclusive
  | name_from_matches_only_equals
  | filters_joined_by_or
  | search_crashes_with_status
  | prices_sorted_as_text
  | name_never_descends
  | price_sort_drops_nulls
  | sort_lost_beside_filter
  | ties_reshuffled
  | unsorted_reshuffled
  | pages_skip_one
  | pages_overlap
  | first_page_skipped
  | position_ignored
  | one_too_many
  | total_ignores_filters
  | total_counts_page
  | ignores(param: Text)
  | ignores_beside(param: Text, other: Text)
  | refuses_beside(param: Text, other: Text)
  | finds_nothing(param: Text)
  | loses_total(param: Text)
  | ignores_sort(sort: Text)
  | sorts_by_id(field: Text)
  | swaps_directions(field: Text)
  | shuffles(sort: Text)
  | lets_nulls_through(param: Text)
  | fails_from(position: Int)  // in a list with no filter
  | ends_at(position: Int, status: u16)  // in the plain list, with no records if it's 200
  | repeats(id: Int)  // in a sorted list, straight after itself
  | skips(id: Int)  // in a sorted list, unless it's on a page of the largest size

pub shared data Shop {
  products: List<Product> = stock(1, 30),
  habits: Habits = Habits {},
  flaws: List<Flaw> = [],
  requests: Int = 0,
  changes: Map<Int, Change> = Map(),  // by the number of the request that each comes before
  writer: Writer? = none,
  is_down: Bool = false,
  // What a request over HTTP has to have in these two headers, where none means no such header.
  authorization: Text? = "Bearer placeholder",
  api_key: Text? = none,
  delay_ms: Int = 0,  // before each answer over HTTP
  // over HTTP, the total and the next cursor are x-total and x-next too
  uses_headers: Bool = false,
}

// How many products to draw: from too few for a second page to enough for a third.
pub type Stocked = Int where 2 <= it <= 26

// There are few values, so that many records tie.
pub fn stock(seed: Int, count: Size) -> List<Product> {
  names = ["red lamp", "Red Lamp", "blue lamp", "Oak desk", "red chair", "Zinc & tin"]
  statuses = ["new", "used", "sold"]
  var rng = random.new(seed)
  List.filled_by(count, index => Product {
    id: index + 1,
    name: names[rng.below(names.size)],
    status: statuses[rng.below(statuses.size)],
    price: if rng.below(8) == 0 { none } else { rng.below(6) * 5 },
  })
}

// The names are "Product 1" and so on.
pub fn numbered(count: Size) -> List<Product> {
  stock(1, count).map(product => Product { ..product, name: "Product {product.id}" })
}

pub table Param | field: Str | kind: Str | operator: Str {
  status        | "status"   | "code"    | "equals"
  not_status    | "status"   | "code"    | "not_equals"
  live          | "live"     | "boolean" | "equals"
  q             | "name"     | "text"    | "contains"
  search        | "name"     | "text"    | "search"
  name_from     | "name"     | "text"    | "at_least"
  name_above    | "name"     | "text"    | "above"
  name_to       | "name"     | "text"    | "at_most"
  name_below    | "name"     | "text"    | "below"
  min_price     | "price"    | "number"  | "at_least"
  price_gt      | "price"    | "number"  | "above"
  max_price     | "price"    | "number"  | "at_most"
  price_lt      | "price"    | "number"  | "below"
}

pub table Order | field: Str | kind: Str | direction: Str | sort: Str {
  name_up       | "name"     | "text"    | "ascending"    | "name"
  name_down     | "name"     | "text"    | "descending"   | "-name"
  price_up      | "price"    | "number"  | "ascending"    | "price"
  price_down    | "price"    | "number"  | "descending"   | "-price"
}

// Describes just these filters and sorts.
pub fn describe(
  params: [Param],
  orders: [Order] = [],
  take start: Outline = Outline.new(:offset, 10),
) -> Outline {
  for param in params {
    start.add_filter(param.field, param.kind, param.name, param.operator)
  }

  for order in orders { start.add_sort(order.field, order.kind, order.sort) }
  start
}

// Describes the id, seven filters and every sort, with 12 records to a page.
pub fn Habits.outline(self) -> Outline {
  var start = Outline.new(@style, 12)
  if not @has_total { start.total = none }
  start.add_field("id", "number")
  params: [Param] = [:status, :not_status, :q, :name_from, :name_below, :min_price, :max_price]
  describe(params, Order.all, start)
}

pub fn Habits.reader(self) -> Reader { @outline().reader() }

pub Shop is Service {
  fn get(edit self, query: Str) -> Service.get {
    (status, body) = @answer(Map.of(url.parse_query(query), param => (param.name, param.value)))
    :answered(web.Response { status, body: body.into_bytes() })
  }
}

pub Shop is Peers {
  fn respond(edit self, request: PeerRequest) -> FakeResponse {
    expect request.route == ["GET", "products"]
    if request.header("authorization") != @authorization
        or request.header("x-api-key") != @api_key {
      return FakeResponse { status: 401 }
    }

    (status, body) = @answer(request.query)
    headers = if @uses_headers { headers_for(body) } else { [] }
    FakeResponse { status, body, headers, delay_ms: @delay_ms }
  }
}

fn headers_for(body: Str) -> List<(Text, Text)> {
  document = json.parse(body) catch _ { return [] }
  ["total", "next"].filter_map(name => {
    :number(written) = document.root().at(name).value() else return none
    ("x-{name}", "{written}")
  })
}

fn Shop.answer(edit self, query: Map<Text, Text>) -> (u16, Text) {
  @requests += 1
  if @changes.get(@requests) is some(change) { @change(change) }
  if @writer is some(writer) { writer.write(edit @products, @requests) }
  if @is_down { return (500, "") }

  call = Call { query, habits: @habits, flaws: @flaws, serial: @requests }
  if @flaws.has(:search_crashes_with_status) and query.has("q") and query.has("status") {
    return (500, "")
  }

  if @habits.searching is :refuses_short_words
      and query.get("search") is some(word)
      and word.size < 3 {
    return (400, "")
  }

  if query.any((param, _) => query.any((other, _) => @flaws.has(:refuses_beside(param, other)))) {
    return (400, "")
  }

  if @habits.empty_range is not :finds_nothing and call.has_empty_range() {
    return (if @habits.empty_range is :bad_request { 400 } else { 422 }, "")
  }

  call.respond(call.sorted(@products.filter(product => call.selects(product))), @products.size)
}

// How many products one filter lists, or none if the shop refuses it.
pub fn Shop.count(edit self, param: Str, wanted: Str) -> Int? fails json.Error {
  (_, body) = @answer(Map.of_pairs([(param, wanted)]))
  (json.parse(body) catch _ { return none }).root().at("total").int()
}

pub type Change = reorder | move | reprice | add | remove | replace_last | mend | go_down

// `at_request` is 1 for the next request.
pub fn Shop.schedule(edit self, change: Change, at_request: Int) {
  @changes[@requests + at_request] = change
}

pub fn Shop.change(edit self, change: Change) {
  match change {
    :reorder => @products.reverse()
    :move => @products.push(@products.remove(0))
    :reprice => @products[@requests % @products.size].price = 100 + @requests
    :add => @products.insert(0, Product { ..@products[0], id: 1000 + @requests })
    :remove => _ = @products.pop()
    :replace_last => @products[@products.size - 1].id = 1000 + @requests
    :mend => @flaws.clear()
    :go_down => @is_down = true
  }
}

// Someone who edits the products at `positions` in turn, one before every `period` requests.
pub data Writer { positions: List<Int>, period: Int, does: Edit = :renews }
pub type Edit = renews | flips_rank | reprices | flips_price

fn Writer.write(self, edit products: List<Product>, request: Int) {
  if request % @period != 0 { return }

  edit product = products[@positions[request / @period % @positions.size]]
  match @does {
    :renews => product.updated_at = request
    :flips_rank => product.updated_at = 1 - product.updated_at
    :reprices => {
      var rng = random.new(request)
      product.price = rng.below(26)
    }
    :flips_price => product.price = if product.price == 0 { 25 } else { 0 }
  }
}

// The positions from `start` up to `end`, in no order.
pub fn scattered(start: Int, end: Int, seed: Int = 1) -> List<Int> {
  var positions = List.filled_by(end - start, index => start + index), rng = random.new(seed)
  rng.shuffle(edit positions)
  positions
}

data Call { query: Map<Text, Text>, habits: Habits, flaws: List<Flaw>, serial: Int }

fn Call.number(self, param: Str) -> Int? { (try @query.get(param)).to_int() }

fn Call.collated(self, text: Str) -> Text {
  if @habits.ignores_case { text.lower_ascii() } else { text }
}

fn Call.filters(self) -> List<Text> {
  @query.keys().filter(param => param is not "sort" | "limit" | "offset" | "page" | "after")
}

// A price is padded, so that it compares as a text does.
fn Call.bound(self, param: Str) -> Text? {
  wanted = try @query.get(param)
  if param.contains("price") { wanted.pad_start(9, '0') } else { @collated(wanted) }
}

fn Call.has_empty_range(self) -> Bool {
  closed = [("min_price", "max_price"), ("name_from", "name_to")]
  open = [
    ("min_price", "price_lt"),
    ("price_gt", "max_price"),
    ("price_gt", "price_lt"),
    ("name_from", "name_below"),
    ("name_above", "name_to"),
    ("name_above", "name_below"),
  ]
  closed.any(((low, high)) => @bound(low) is some(a) and @bound(high) is some(b) and a > b)
    or open.any(((low, high)) => @bound(low) is some(a) and @bound(high) is some(b) and a >= b)
}

fn Call.selects(self, product: Product) -> Bool {
  passed = @filters().map(param => @passes(product, param, @query[param]))
  not passed.has(false) or (@flaws.has(:filters_joined_by_or) and passed.has(true))
}

fn Call.passes(self, product: Product, param: Str, wanted: Str) -> Bool {
  name = @collated(product.name)
  match param {
    _ if @flaws.has(:ignores(param)) => true
    _ if @query.any((other, _) => @flaws.has(:ignores_beside(param, other))) => true
    _ if @flaws.has(:finds_nothing(param)) => false
    "name_below" if @flaws.has(:name_below_inclusive) => name <= @collated(wanted)
    "name_from" if @flaws.has(:name_from_matches_only_equals) => name == @collated(wanted)
    "min_price" if @flaws.has(:min_price_exclusive) and product.price == wanted.to_int() => false
    "status" => product.status == wanted
    "not_status" => product.status != wanted
    "live" => "{product.live}" == wanted
    "search" if @habits.searching is :at_start => name.starts_with(@collated(wanted))
    "search" if @habits.searching is :whole_words => name.words().has(@collated(wanted))
    "search" if @habits.searching is :skips_short_words and wanted.size < 3 => true
    "q" | "search" => name.contains(@collated(wanted))
    "name_from" => name >= @collated(wanted)
    "name_below" => name < @collated(wanted)
    "name_above" => name > @collated(wanted)
    "name_to" => name <= @collated(wanted)
    "min_price" | "max_price" | "price_gt" | "price_lt" => {
      price = product.price else return @flaws.has(:lets_nulls_through(param))
      bound = wanted.to_int() else panic("a price that the shop never gave")
      match param {
        "min_price" => price >= bound
        "max_price" => price <= bound
        "price_gt" => price > bound
        else => price < bound
      }
    }
    else => panic("a parameter that the shop doesn't have")
  }
}

// Ties come in an order that depends on the search, and is the same for each of its pages.
fn Call.sorted(self, take products: List<Product>) -> List<Product> {
  var rng = random.new(@serial)
  sort = @query.get("sort") else {
    if @habits.recency is :orders_list { products.sort_by(product => -product.updated_at) }
    if @flaws.has(:unsorted_reshuffled) { rng.shuffle(edit products) }
    return products
  }

  if @flaws.has(:ignores_sort(sort)) { return products }
  if @flaws.has(:shuffles(sort)) {
    rng.shuffle(edit products)
    return products
  }

  if @flaws.has(:sorts_by_id(sort.trim_prefix("-"))) {
    products.sort_by(product => if sort.starts_with("-") { -product.id } else { product.id })
    return products
  }

  if @flaws.has(:sort_lost_beside_filter) and not @filters().is_empty() { return products }

  if not @flaws.has(:ties_reshuffled) { rng = random.new(products.size * 10 + sort.size) }
  rng.shuffle(edit products)
  if @habits.recency is :breaks_ties { products.sort_by(product => -product.updated_at) }

  if sort.ends_with("name") {
    products.sort_by(product => @collated(product.name))
  } else if @flaws.has(:prices_sorted_as_text) {
    products.sort_by(product => "{product.price else -1}")
  } else {
    products.sort_by(product => product.price else -1)
  }

  if sort == "-name" and @flaws.has(:name_never_descends) { return products }
  if sort.starts_with("-") { products.reverse() }
  if @flaws.has(:swaps_directions(sort.trim_prefix("-"))) { products.reverse() }
  if sort.ends_with("price") and @flaws.has(:price_sort_drops_nulls) {
    products.retain(product => product.price is not none)
  }

  if sort.ends_with("price") and @habits.puts_nulls_last {
    products.sort_by(product => product.price is none)
  }

  products
}

fn Call.limit(self) -> Int { @number("limit") else 1000 }

fn Call.start(self) -> Int {
  match @habits.style {
    :page => ((@number("page") else 1) - 1) * @limit()
    :cursor => @number("after") else 0
    :offset | :unpaged => @number("offset") else 0
  }
}

fn Call.has_sorted_flaw(self, flaw: Flaw) -> Bool { @query.has("sort") and @flaws.has(flaw) }

fn Call.respond(self, matching: [Product], in_stock: Int) -> (u16, Text) {
  limit = @limit()
  found = matching.flat_map(product => {
    if @has_sorted_flaw(:repeats(product.id)) { [product, product] } else { [product] }
  })

  var start = @start()
  if @filters().is_empty() and @flaws.any(flaw => flaw is :fails_from(at) and start >= at) {
    return (500, "")
  }

  for flaw in @flaws {
    if flaw is :ends_at(at, status)
        and start >= at
        and @filters().is_empty()
        and not @query.has("sort") {
      return (status, `{"items": []}`)
    }
  }

  if start > 0 and @flaws.has(:pages_skip_one) { start += 1 }
  if start > 0 and @flaws.has(:pages_overlap) { start -= 1 }
  if @flaws.has(:first_page_skipped) { start += limit }
  if @flaws.has(:position_ignored) { start = 0 }
  if start > 0 and start >= found.size {
    match @habits.past_end {
      :empty => {}
      :not_found => return (404, "")
      :bad_request => return (400, "")
      :last_page => start = max(found.size - 1, 0) / limit * limit
    }
  }

  count = if @flaws.has(:one_too_many) { limit + 1 } else { limit }
  var items = copy found[min(start, found.size)..].first_items(count)
  if limit < 12 {
    items.retain(product => not @has_sorted_flaw(:skips(product.id)))
  }

  if @habits.signs_urls {
    for edit product in items {
      product.photo = Photo { url: "/{product.id}.jpg?sig={@serial}" }
    }
  }

  var total: Int? = found.size
  if @flaws.has(:total_ignores_filters) { total = in_stock }
  if @flaws.has(:total_counts_page) { total = items.size }
  if @query.any((param, _) => @flaws.has(:loses_total(param))) { total = none }
  finds_nothing = found.is_empty() and not @filters().is_empty()
  if @habits.counts_sparingly and (start > 0 or finds_nothing) { total = none }
  next: Int? = if start + limit < found.size { start + limit } else { none }
  (200, json.object().put("items", items).int("total", total).int("next", next).finish())
}
