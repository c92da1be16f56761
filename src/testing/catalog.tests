// A fake service with whichever filters a test gives it. Like the fake shop, it shares no logic
// with the program.
import codec
import json { Json }
import random
import url
import web
import server/scenarios { FakeResponse, PeerRequest, Peers }
import /src/service { Service }
import ./outline { Outline }

pub data Item is Json {
  id: Int,
  sku: Text,
  price: Int?,
  status: Text?,
  name: Text?,
  city: Text? = none,
  country: Text? = none,
  tags: List<Text>? = none,
}

pub fn stock(count: Size = 60) -> List<Item> {
  statuses = ["new", "used", "sold"]
  names = ["lamp", "desk", "rug", "chair", "shelf"]
  cities = ["Paris", "Lyon", "Rome", "Milan", "Oslo", "Bergen"]
  countries = ["FR", "IT", "NO"]
  List.filled_by(count, index => {
    id = index + 1
    Item {
      id,
      sku: "S{id}",
      price: 7 * id % 20,
      status: statuses[id % 3],
      name: names[id % 5],
      city: cities[id % 6],
      country: countries[id % 6 / 2],
    }
  })
}

type Count = Int where 2 <= it <= 30
type Variety = Int where 1 <= it <= 30

// A stock to draw. Each field has up to `variety` values, and with `is_skewed` most records share
// one of them.
pub data Mix { count: Count, variety: Variety, is_skewed: Bool, has_nulls: Bool, seed: Int }

pub fn Mix.stock(self) -> List<Item> {
  var rng = random.new(@seed)
  List.filled_by(@count, index => Item {
    id: index + 1,
    sku: "S{index + 1}",
    price: @draw(edit rng),
    status: @draw(edit rng).map(n => "s{n}"),
    name: @draw(edit rng).map(n => "{["oak", "red", "tin"][n % 3]} Handmade lamp{n}x"),
    city: @draw(edit rng).map(n => "c{n}"),
    country: "c{index % 2}",
    tags: @draw(edit rng).map(n => Set.of(["t{n}", "t{n / 2}"]).keys()),
  })
}

fn Mix.draw(self, edit rng: random.Rng) -> Int? {
  if @is_skewed and rng.chance(0.85) { return @variety / 2 }
  if @has_nulls and rng.chance(0.3) { none } else { rng.below(@variety) }
}

pub table Param | field: Str | kind: Str | operator: Str {
  sku           | "sku"      | "code"    | "equals"
  status        | "status"   | "code"    | "equals"
  not_status    | "status"   | "code"    | "not_equals"
  city          | "city"     | "code"    | "equals"
  country       | "country"  | "code"    | "equals"
  min_price     | "price"    | "number"  | "at_least"
  price_gt      | "price"    | "number"  | "above"
  max_price     | "price"    | "number"  | "at_most"
  price_lt      | "price"    | "number"  | "below"
  q             | "name"     | "text"    | "search"
  part          | "name"     | "text"    | "contains"
  from          | "name"     | "text"    | "at_least"
  beyond        | "name"     | "text"    | "above"
  to            | "name"     | "text"    | "at_most"
  before        | "name"     | "text"    | "below"
  tag           | "tags[]"   | "code"    | "equals"
}

// The ways in which correct services differ.
pub data Habits {
  searching: Searching = :anywhere,
  has_own_order: Bool = false,  // Names go by their last letters first.
  no_room: NoRoom = :finds_nothing,
  no_match: NoMatch = :empty_list,
}

pub type Searching = anywhere | at_start | whole_words

pub type NoMatch = empty_list | no_list | no_content | not_found

// What's done with a range whose ends leave no room.
pub type NoRoom = finds_nothing | refused | turned_round

// What a link's cursor holds. `last_keys` is the last record's id, with its price under the sort.
pub type Cursor = position | whole_search | last_keys

// A link is `start`, a query and `end`. With no `size`, it keeps the one that was asked for.
pub data Links {
  cursor: Cursor = :position,
  start: Text = "/items",
  end: Text = "",
  size: Int? = 7,
}

// A flaw names a filter, "sort" or "offset".
pub type Flaw =
  | link_forgets(Text)
  | ignores_beside(Text, other: Text)
  | ignores_before(Text, other: Text)  // in the query
  | ignores_after(Text, other: Text)
  | shuffles_beside(Text)
  | swaps(Text, other: Text)
  | finds_nothing_with(Text, other: Text)
  | refuses_no_match(u16)

pub shared data Catalog {
  items: List<Item> = stock(),
  params: List<Param> = [],
  has_sort: Bool = false,  // by price
  links: Links? = none,    // Without them, paging is by offset.
  habits: Habits = Habits {},
  flaws: List<Flaw> = [],
  requests: Int = 0,
  given: Set<Text> = Set(),  // the query of each link so far
}

pub fn Catalog.outline(self) -> Outline {
  var described = Outline.new(if @links is none { :offset } else { :cursor }, 25)
  for param in @params {
    described.add_filter(param.field, param.kind, param.name, param.operator)
  }

  if @has_sort { described.add_sort("price", "number", "price") }
  described
}

type Query = Map<Text, Text>

fn parse_query(written: Str) -> Query {
  Map.of(url.parse_query(written), pair => (pair.name, pair.value))
}

fn write_query(query: Query) -> Text {
  query.map((name, written) => "{name}={written.percent_encode(space_is_plus: true)}").join("&")
}

fn number(query: Query, name: Str) -> Int? { (try query.get(name)).to_int() }

pub Catalog is Service {
  fn get(edit self, query: Str) -> Service.get {
    (status, body) = @answer(parse_query(query))
    :answered(web.Response { status, body: body.into_bytes() })
  }
}

pub Catalog is Peers {
  fn respond(edit self, request: PeerRequest) -> FakeResponse {
    (status, body) = @answer(request.query)
    FakeResponse { status, body }
  }
}

fn Catalog.answer(edit self, sent: Query) -> (u16, Text) {
  @requests += 1
  whole = @unpacked(sent) else return (400, "")
  query = @heeded(@with_room(whole) else return (400, ""))
  var found = @items.filter(item => @selects(item, query)), rng = random.new(@requests)
  if query.any((name, _) => @flaws.has(:shuffles_beside(name))) { rng.shuffle(edit found) }
  if @flaws.any(
    flaw => flaw is :finds_nothing_with(one, other) and query.has(one) and query.has(other)
  ) {
    found.clear()
  }

  if found.is_empty() and @no_match() is some(answer) { return answer }
  if query.has("sort") { found.sort_by(item => item.price else -1) }

  start = min(@start(found, query), found.size)
  items = found[start..].first_items(number(query, "limit") else 10)
  var body = json.object().put("items", copy items).int("total", found.size)
  end = start + items.size
  if end < found.size and @links is some(links) {
    next = write_query(@link_query(links, query, found[..end]))
    @given.add(next)
    body = body.put("next", "{links.start}?{next}{links.end}")
  }

  (200, body.finish())
}

fn Catalog.no_match(self) -> (u16, Text)? {
  for flaw in @flaws {
    if flaw is :refuses_no_match(status) { return (status, "") }
  }

  match @habits.no_match {
    :empty_list => none
    :no_list => (200, `{}`)
    :no_content => (204, "")
    :not_found => (404, "")
  }
}

// The query with whatever its cursor holds, or none if it's refused.
fn Catalog.unpacked(self, sent: Query) -> Query? {
  after = sent.get("after") else return sent
  match (@links else return sent).cursor {
    :position => sent
    :last_keys => if sent.has("sort") == sent.has("after_price") { sent } else { none }
    :whole_search => {
      if sent.any((name, _) => name is not "limit" | "after") { return none }
      parse_query(try (try codec.from_base64(after)).utf8())
    }
  }
}

// Each low end with each high end on its field.
pub fn ranges(params: [Param]) -> List<(Param, Param)> {
  params.filter(low => low.operator is "at_least" | "above").flat_map(low => {
    highs = params.filter(high => high.field == low.field and high.operator is "at_most" | "below")
    highs.map(high => (low, high))
  })
}

pub fn Catalog.refuses(self, sent: [(Str, Str)]) -> Bool {
  @with_room(Map.of(sent, ((name, written)) => ("{name}", "{written}"))) is none
}

// Returns none if a range is refused.
fn Catalog.with_room(self, take query: Query) -> Query? {
  for (low, high) in ranges(@params) {
    from: Text = query.get(low.name) else continue
    to: Text = query.get(high.name) else continue
    is_closed = low.operator == "at_least" and high.operator == "at_most"
    if @key(low, from) < @key(high, to) or (from == to and is_closed) { continue }

    match @habits.no_room {
      :finds_nothing => {}
      :refused => return none
      :turned_round => {
        query[low.name] = to
        query[high.name] = from
      }
    }
  }

  query
}

fn Catalog.heeded(self, sent: Query) -> Query {
  var query = copy sent
  names = sent.keys()
  query.retain((name, _) => {
    at = names.find(name) else panic("it was sent")
    not (names.any(other => @flaws.has(:ignores_beside(name, other)))
      or names[at..].any(other => @flaws.has(:ignores_before(name, other)))
      or names[..at].any(other => @flaws.has(:ignores_after(name, other))))
  })

  for flaw in @flaws {
    if flaw is :swaps(one, other) and sent.has(one) and sent.has(other) {
      query[one] = sent[other]
      query[other] = sent[one]
    }
  }

  query
}

fn Catalog.start(self, found: [Item], query: Query) -> Int {
  links = @links else return number(query, "offset") else 0
  after = number(query, "after") else return 0
  if links.cursor is not :last_keys { return after }

  price = number(query, "after_price") else return found.count(item => item.id <= after)
  found.count(item => (item.price else -1, item.id) <= (price, after))
}

// `sent` has the records up to the end of this page.
fn Catalog.link_query(self, links: Links, query: Query, sent: [Item]) -> Query {
  var next = copy query
  next.retain((name, _) => not @flaws.has(:link_forgets(name)))
  if links.size is some(size) { next["limit"] = "{size}" }

  last = sent[sent.size - 1]
  next["after"] = "{if links.cursor is :last_keys { last.id } else { sent.size }}"
  if links.cursor is :last_keys and next.has("sort") {
    next["after_price"] = "{last.price else -1}"
  }

  if links.cursor is not :whole_search { return next }
  Map.of_pairs([("limit", next["limit"]), ("after", codec.base64(write_query(next)))])
}

fn Catalog.selects(self, item: Item, query: Query) -> Bool {
  @params.all(param => @passes(item, param, query.get(param.name) else return true))
}

fn Item.held(self, field: Str) -> List<Text> {
  match field {
    "sku" => [@sku]
    "status" => [@status else return []]
    "city" => [@city else return []]
    "country" => [@country else return []]
    "price" => ["{@price else return []}"]
    "name" => [@name else return []]
    else => @tags else []
  }
}

// Values are in the order of their keys.
fn Catalog.key(self, param: Param, written: Str) -> Text {
  if param.kind == "number" { return written.pad_start(9, '0') }
  if not @habits.has_own_order { return written }
  written.char_list().reversed().map(char => "{char}").join("")
}

fn Catalog.passes(self, item: Item, param: Param, wanted: Str) -> Bool {
  item.held(param.field).any(held => match param.operator {
    "equals" => held == wanted
    "not_equals" => held != wanted
    "at_least" => @key(param, held) >= @key(param, wanted)
    "above" => @key(param, held) > @key(param, wanted)
    "at_most" => @key(param, held) <= @key(param, wanted)
    "below" => @key(param, held) < @key(param, wanted)
    "search" if @habits.searching is :at_start => held.starts_with(wanted)
    "search" if @habits.searching is :whole_words => held.words().has(wanted)
    else => held.contains(wanted)
  })
}

// The ids that a correct filter lists, for each of the records' values or words.
pub fn Catalog.lists(self, param: Param) -> Map<Text, Set<Int>> {
  var values = @items.flat_map(item => item.held(param.field))
  if param.operator is "search" | "contains" {
    values = values.flat_map(name => name.words().map(word => "{word}"))
  }

  Map.of(Set.of(values).keys(), wanted => {
    (wanted, Set.of(@items.filter(item => @passes(item, param, wanted)).map(item => item.id)))
  })
}
