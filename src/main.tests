// These tests run the real main, and look at what it prints and how it exits.
import server/scenarios { CommandResult, Peers, peer_address, run_command, set_peer }
import ./testing/command { test_shop, with_machine }
import ./testing/outline { Outline, Paging, Position }
import ./testing/shop { Habits, Order, Shop, describe, stock }

with scenarios

with Peers = Shop {}

fn with_tool(scene: fn()) {
  with_machine(Habits {}.outline(), ["FILTERS_TOKEN=placeholder"], scene)
}

// Nothing listens here, so a command line that's accepted gets no further than its first request.
const nowhere = "http://127.0.0.1:1/items"

const unanswered = CommandResult {
  exit_code: 3,
  stdout: "Stopped early: the service didn't answer: not sent, because the connection failed: "
    + "connection refused.\nNo verdict.\n",
}

// The description is in d.json.
fn run_described(described: Str, line: Str = "{nowhere} d.json") -> CommandResult {
  var result = CommandResult {}
  with_tool(() => {
    scenarios.write_file("d.json", described)
    result = run_command(line)
  })

  result
}

fn expect_refused(result: CommandResult, word: Str) {
  expect result.exit_code == 2 and result.stdout == "" and result.stderr.contains(word)
}

test "a correct shop passes" {
  with_tool(() => {
    expect test_shop()
      == CommandResult { stdout: "The answers agree in 227 comparisons, on 30 records.\n" }
  })
}

test "each fault is printed with its requests" {
  Peers.flaws = [:min_price_exclusive, :ignores_beside("status", "max_price")]
  with_tool(() => {
    report = """
      Fault 1: a filter leaves out a record that matches it
        Needs: min_price
        GET SHOP?limit=12&offset=0
            lists record 3 (price 25)
        GET SHOP?min_price=25&limit=12&offset=0
            doesn't list it, though it matches min_price=25

      Fault 2: a search lists a record that its filter rules out
        Needs: max_price + status
        GET SHOP?status=used&max_price=15&limit=12&offset=0
            lists record 4 (status sold), which status=used rules out

      Found 2 faults in 228 comparisons, on 30 records.
      One fault can hide another, so run again after a fix.

      """
    expect test_shop() == CommandResult { exit_code: 1, stdout: report }
  })
}

test "--all shows the requests for each form of a fault" {
  Peers.flaws = [:total_ignores_filters]
  with_tool(() => {
    brief = test_shop().stdout
    expect brief.count("Needs:") == 1 and brief.contains("Also with (see --all): not_status; q;")
    expect test_shop("--all").stdout.count("Needs:") == 7
  })
}

test "--random, --seed and --max-pages each have their effect" {
  with_tool(() => {
    more = run_command("{peer_address("shop")}/products shop.json --random 7")
    expect more.stdout == "The answers agree in 234 comparisons, on 30 records.\n"
    expect test_shop("--max-pages 2").stdout
      == "Stopped early: a list hasn't ended after 2 pages, which is --max-pages.\nNo verdict.\n"
    expect queries_sent("--seed 2") == queries_sent("--seed 2")
    expect queries_sent("--seed 2") != queries_sent("--seed 1")
  })
}

fn queries_sent(options: Str) -> List<Map<Text, Text>> {
  start = Peers.respond.calls.size
  _ = test_shop(options)
  Peers.respond.calls[start..].map(call => call.args.request.query)
}

test "a service that refuses the token gives no verdict" {
  with_tool(() => {
    _ = peer_address("shop")
    set_peer("shop", :status(401))
    result = test_shop()
    expect result.exit_code == 3 and result.stdout.contains("needs a valid FILTERS_TOKEN")
  })
}

test "a bad network is never taken for a fault" {
  set_time_limit(120s)
  with_tool(() => {
    expect simulate(() => test_shop()).stdout.count("Fault") == 0
  })
}

test "a flaky service's errors aren't faults of its lists" {
  with_tool(() => {
    _ = peer_address("shop")
    set_peer("shop", :flaky(5))
    expect test_shop().exit_code == 0
  })
}

test "a wrong command line exits with 2" {
  with_tool(() => {
    expect run_command("http://shop.example missing.json") == CommandResult {
      exit_code: 2,
      stderr: "filters-agree: \"missing.json\": no such file or folder\n",
    }

    scenarios.write_file("bad.json", `{"fields": {"a": {"type": "color"}}}`)
    expect run_command("http://shop.example bad.json").stderr.contains("fields.a.type")
    expect run_command("http://shop.example/?status=new shop.json").stderr
      == "filters-agree: in the description, the parameter status is in the URL too\n"
    expect run_command("shop shop.json").exit_code == 2
    expect test_shop(each("--rate 0", "--timeout 0s", "--max-pages 0")).exit_code == 2
  })
}

test "a description with nothing to compare is refused, before any request" {
  described = each(
    `{"records": "data", "fields": {}}`,
    `{"fields": {"id": {"type": "number"}, "price": {"type": "number", "filters": {}}}, `
      + `"ties": {"order": "stable"}}`,
  )
  with_tool(() => {
    scenarios.write_file("shop.json", described)
    expect_refused(test_shop(), "nothing to compare")
    expect Peers.requests == 0
  })
}

test "a total or a sort alone is something to compare" {
  described = each(
    `{"total": {"header": "x-total-count"}, "fields": {}}`,
    `{"fields": {"price": {"type": "number", "descending": "sort=-price"}}}`,
  )
  expect run_described(described) == unanswered
}

fn test_described(described: Outline) -> CommandResult {
  scenarios.write_file("shop.json", described.json())
  test_shop()
}

test "a total that goes missing beside a filter is a fault" {
  Peers.products = stock(1, 60)
  Peers.flaws = [:loses_total("status")]
  with_tool(() => {
    result = test_described(describe([:status]))
    expect result.exit_code == 1 and result.stdout.count("Fault") == 1
    expect result.stdout.starts_with("""
      Fault 1: a search lists records without a total
        Needs: status
        GET SHOP?status=used&limit=8&offset=0
            lists 8 records, but gives no total
      """)
  })
}

test "later pages, and a search that finds nothing, may go without a total" {
  Peers.products = stock(1, 60)
  Peers.habits.counts_sparingly = true
  with_tool(() => {
    expect test_described(describe([:name_below])).exit_code == 0
    expect test_described(describe([:status])).exit_code == 0
  })
}

test "a record with no price is a fault if both ends of a range let it through" {
  Peers.flaws = [:lets_nulls_through("min_price"), :lets_nulls_through("max_price")]
  with_tool(() => {
    result = test_shop()
    expect result.exit_code == 1 and result.stdout.count("Fault") == 1
    expect result.stdout.starts_with("Fault 1: a record is on both sides of a divide\n")
  })
}

// The run has to give no verdict, and to say nothing else but `gaps`.
fn expect_unchecked(described: Outline, gaps: [Str]) {
  with_tool(() => {
    result = test_described(described)
    (said, _) = result.stdout.cut_text("No verdict after")
    expect said == gaps.map(gap => "Not checked: {gap}.\n").join("")
    expect result.exit_code == 3
  })
}

test "a search that's ignored gives no verdict" {
  Peers.products = stock(1, 60)
  Peers.flaws = [:ignores("search")]
  expect_unchecked(describe([:search]), ["the filter search was never seen to leave a record out"])
}

test "a search that finds nothing gives no verdict" {
  Peers.products = stock(1, 60)
  Peers.flaws = [:finds_nothing("search")]
  expect_unchecked(describe([:search]), ["the filter search was never seen to list a record"])
}

test "a search for whole words passes on names in Hindi" {
  names = ["लाल किताब", "नीली कुर्सी"]
  Peers.products =
    stock(1, 12).map(product => shop.Product { ..product, name: names[product.id % 2] })
  Peers.habits.searching = :whole_words
  with_tool(() => { expect test_described(describe([:search])).exit_code == 0 })
}

test "a filter that every record passes gives no verdict, whether or not it works" {
  Peers.products = stock(1, 60)
  if each(false, true) { Peers.flaws = [:ignores("live")] }
  expect_unchecked(describe([:live]), ["the filter live was never seen to leave a record out"])
}

test "a filter is sent a word that tells the records apart" {
  Peers.products = shop.numbered(60)
  with_tool(() => {
    expect test_described(describe([:q])).exit_code == 0
    Peers.flaws = [:ignores("q")]
    result = test_described(describe([:q]))
    expect result.exit_code == 1 and result.stdout.contains("Needs: q\n")
    expect result.stdout.count("Fault") == 1 and not result.stdout.contains("Not checked")
  })
}

const by_name = describe([], [:name_up, :name_down])

test "a sort by a text that's ignored gives no verdict" {
  Peers.products = stock(1, 60)
  Peers.flaws = [:ignores_sort("name")]
  expect_unchecked(describe([], [:name_up]), [
    "the ascending sort by name lists the records just as the unsorted list does",
  ])
}

test "a sort by a text that falls back on the id gives no verdict" {
  Peers.products = stock(1, 60)
  Peers.flaws = [:sorts_by_id("name")]
  expect_unchecked(by_name, [
    "the ascending sort by name lists the records just as the unsorted list does",
    "the descending sort by name lists the records exactly backwards from the unsorted list",
  ])
}

test "swapped sorts by a text get no verdict, unless the description swaps them too" {
  Peers.products =
    stock(1, 60).map(product => shop.Product { ..product, name: "Lamp {product.id * 7 % 40}" })

  Peers.flaws = [:swaps_directions("name")]
  advice = "If the service means that, swap the two queries in the description"
  expect_unchecked(by_name, [
    "the ascending sort by name runs backwards, from Z to A. {advice}",
    "the descending sort by name runs backwards, from A to Z. {advice}",
  ])

  var swapped = copy by_name
  swapped.fields["name"].ascending = "sort=-name"
  swapped.fields["name"].descending = "sort=name"
  with_tool(() => { expect test_described(swapped).exit_code == 0 })
}

test "a text that ascends from low to high passes" {
  Peers.products = stock(1, 60).map(product => shop.Product {
    ..product,
    name: if product.id % 3 == 0 { "low" } else { "high" },
  })

  Peers.flaws = [:swaps_directions("name")]
  with_tool(() => { expect test_described(by_name).exit_code == 0 })
}

test "a sort by a text that comes in a new order each time is a fault" {
  Peers.flaws = [:shuffles("name")]
  with_tool(() => {
    result = test_described(Outline { ..describe([], [:name_up]), total: none, paging: none })
    expect result.exit_code == 1 and result.stdout.contains("Needs: sort by name\n")
  })
}

test "a sort by a field with one value gives no verdict" {
  Peers.products = stock(1, 60).map(product => shop.Product { ..product, price: 5 })
  Peers.flaws = [:ignores_sort("-price")]
  expect_unchecked(describe([], [:price_up, :price_down]), [
    "the sort by price had fewer than two different values to put in order",
  ])
}

test "a list that's already in order of name passes, if both sorts work" {
  Peers.products = shop.numbered(60).map(product => shop.Product {
    ..product,
    name: "{if product.id % 2 == 0 { "Lamp" } else { "lamp" }} {product.id.zero_pad(2)}",
  })

  Peers.habits.ignores_case = true
  with_tool(() => { expect test_described(by_name).exit_code == 0 })
}

const by_price = describe([:min_price, :max_price], [:price_up, :price_down])
const by_price_and_name = describe([:min_price, :max_price], Order.all)

test "writes to an undescribed field that orders the list, or its ties, aren't faults" {
  Peers.products = stock(1, 60)
  Peers.habits.recency = each(shop.Recency.orders_list, :breaks_ties)
  Peers.writer = shop.Writer { positions: shop.scattered(0, 60), period: each(5, 20) }
  with_tool(() => {
    result = test_described(by_price_and_name)
    expect not result.stdout.contains("Fault")
    expect result.exit_code == 0 or (result.exit_code == 3 and result.stdout.contains("updated_at"))
  })
}

test "signed URLs neither keep a correct shop from passing nor hide a plain bug" {
  Peers.products = stock(1, 60)
  Peers.habits.signs_urls = true
  with_tool(() => {
    expect test_described(by_price_and_name)
      == CommandResult { stdout: "The answers agree in 59 comparisons, on 60 records.\n" }

    Peers.flaws = [:min_price_exclusive]
    result = test_shop()
    expect result.exit_code == 1 and result.stdout.count("Fault") == 1
    expect result.stdout.contains("Needs: min_price\n") and not result.stdout.contains("photo")
  })
}

test "shuffled ties beside signed URLs get no verdict until the URLs are ignored" {
  Peers.products = stock(1, 60)
  Peers.habits.signs_urls = true
  Peers.flaws = [:ties_reshuffled]
  with_tool(() => {
    doubted = test_described(by_price)
    expect doubted.exit_code == 3
    expect doubted.stdout.contains(
      "\nUndescribed fields that changed: photo.url. Put any that can't affect a search or its "
        + "order in the description's \"ignore\".\n"
    )

    result = test_described(Outline { ..by_price, ignore: ["photo"] })
    expect result.exit_code == 1 and result.stdout.count("Fault") == 1
    expect result.stdout.starts_with("Fault 1: a list has a record twice\n  Needs: sort by price\n")
    expect not result.stdout.contains("photo")
  })
}

// Returns why the description was refused. Otherwise the run has to get as far as a request.
fn ignoring(paths: Str, field: Str, id: Str) -> Text {
  described = `{"id": "`
    + id
    + `", "ignore": `
    + paths
    + `, "fields": {"`
    + field
    + `": {"type": "number", "descending": "sort=down"}}}`
  result = run_described(described)
  if result != unanswered { expect_refused(result, "in the description") }
  result.stderr.trim_prefix("filters-agree: in the description, ").trim()
}

test ignoring {
  `["photo.url", "views"]`, "price", "id"         => ""
  "[]", "price", "id"                             => ""
  `["photo.url", "photo.w"]`, "photo.width", "id" => ""
  `["views", "price"]`, "price", "id"             => "ignore covers price, which is a described field"
  `["photo"]`, "photo.width", "id"                => "ignore covers photo.width, which is a described field"
  `["key"]`, "price", "key.sku"                   => "ignore covers key.sku, which is the id"
}

expect ignoring(each(`"views"`, "[1]", "[null]", "null", `{}`), "price", "id").contains("ignore")

test "a shop may refuse a range with no room, but not every range" {
  Peers.products =
    stock(1, 60).map(product => shop.Product { ..product, price: product.id % 2 * 10 })
  Peers.habits.empty_range = :bad_request
  with_tool(() => {
    scenarios.write_file(
      "shop.json",
      describe([:min_price, :price_lt], [:name_up, :name_down]).json(),
    )
    command = "{peer_address("shop")}/products shop.json"
    expect run_command(command).exit_code == 0

    Peers.flaws = [:refuses_beside("min_price", "price_lt")]
    result = run_command(command)
    expect result.exit_code == 1 and result.stdout.count("Fault") == 1
    expect result.stdout.starts_with(
      "Fault 1: a supported search fails\n  Needs: min_price + price_lt\n"
    )
  })
}

test "writes behind a page that answers 400 aren't taken for faults" {
  Peers.products = stock(1, 60)
  Peers.flaws = [:ends_at(1, 400)]
  Peers.writer = shop.Writer {
    positions: shop.scattered(10, 60, each(1..5)),
    period: 1,
    does: :reprices,
  }

  with_tool(() => {
    result = test_described(by_price_and_name)
    expect result.exit_code == 1 and result.stdout.count("Fault") == 1
    expect result.stdout.starts_with("Fault 1: paging loses a record\n  Needs: no filter or sort\n")
  })
}

test "filters with several values, and arrays, can be described" {
  described = each(
    `{"fields": {"condition": {"type": "code", "filters": {"in[]": "any_of", `
      + `"out": {"operator": "none_of", "separator": ","}}}}}`,
    `{"fields": {"tags[]": {"type": "text", "filters": {"tag": "equals", `
      + `"every": {"operator": "all_of", "separator": "|"}}}, "variants[].color": `
      + `{"type": "code", "filters": {"color": "any_of"}}}, "ignore": ["variants[].photo"]}`,
  )
  expect run_described(described) == unanswered
}

test "a wrong use of several values or of an array exits with 2, and names the field" {
  (field, rest) = each(
    ("condition", `{"type": "code", "filters": {"every": "all_of"}}}`),
    ("tags[]", `{"type": "code", "ascending": "sort=t"}}`),
    ("variants[].price", `{"type": "number", "filters": {"from": "at_least"}}}`),
    ("variants[].sizes[]", `{"type": "number", "filters": {"fits": "equals"}}}`),
    ("condition", `{"type": "code", "filters": {"in": {"operator": "any_of", "separator": ""}}}}`),
    (
      "variants[].color",
      `{"type": "code", "filters": {"color": "equals"}}}, "ignore": ["variants"]`,
    ),
  )
  expect_refused(run_described(`{"fields": {"` + field + `": ` + rest + `}`), field)
}

test "--fresh is an option that takes no value, and --help lists it" {
  described = `{"fields": {"price": {"type": "number", "filters": {"min_price": "at_least"}, `
    + `"ascending": "sort=price"}}}`
  for line in [
    "{nowhere} d.json --fresh",
    "--fresh {nowhere} d.json",
    "{nowhere} d.json --fresh --all --rate 50 --seed 7",
  ] {
    expect run_described(described, line) == unanswered
  }

  expect_refused(run_described(described, "{nowhere} d.json --fresh=yes"), "value")
  expect_refused(run_described(`{"fields": {}}`, "{nowhere} d.json --fresh"), "compare")
  expect run_described(described, "--help").stdout.contains("--fresh")
}

test "reuse works with a total and a cursor in headers, and keeps nothing for the next run" {
  Peers.products = stock(1, 60)
  Peers.habits.style = :cursor
  Peers.uses_headers = true
  by = Position { style: "cursor", param: "after", next: :header("x-next") }
  paging = Paging { size: "limit", max_size: 10, by }
  described = Outline { ..by_price, total: :header("x-total"), paging }
  with_tool(() => {
    result = test_described(described)
    expect result.exit_code == 0 and result == test_shop("--fresh")
    sent = queries_sent("")
    expect sent.size < queries_sent("--fresh").size and sent == queries_sent("")
  })
}

test "a fault is printed the same with and without --fresh" {
  Peers.products = stock(1, 60)
  Peers.flaws = [:ignores_beside("status", "min_price")]
  with_tool(() => {
    result = test_shop()
    expect result.exit_code == 1 and result.stdout.count("Fault") == 1
    expect result.stdout.contains("Needs: min_price + status\n") and result == test_shop("--fresh")
  })
}

test "links, unique fields, searches and ranges can be described, but a cursor needs its parameter" {
  status = `"status": {"type": "code", "filters": {"status": "equals"}}`
  paging = `{"records": "data", "paging": {"size": "limit", "max_size": 25, "by": {"style": `
  linked = `"next": {"body": "next"}}}, "fields": {` + status + `}}`
  (described, options) = each(
    (paging + `"cursor", "param": "after", ` + linked, ""),
    (
      `{"fields": {"sku": {"type": "code", "filters": {"sku": "equals"}}, ` + status + `}}`,
      "--random 0",
    ),
    (
      paging
        + `"offset", "param": "offset"}}, "fields": {"name": {"type": "text", `
        + `"filters": {"q": "search", "from": "at_least", "to": "below"}}}}`,
      "--seed 20",
    ),
  )
  expect run_described(described, "{nowhere} d.json {options}") == unanswered
  expect_refused(run_described(paging + `"cursor", ` + linked), "param")
}

const by_status = `{"fields": {"status": {"type": "code", "filters": {"status": "equals"}}}}`

test "the URL may have a query of its own, even one that needs encoding" {
  expect run_described(by_status, `'` + nowhere + `?shop=7&where=a<"b"' d.json`) == unanswered
}

test "a wrong URL or limit exits with 2, and says what's wrong" {
  (line, word) = each(
    ("{nowhere}?status=new d.json", "status"),
    ("ftp://127.0.0.1:1/items d.json", "https"),
    ("{nowhere} d.json --max-pages 0", "max-pages"),
  )
  expect_refused(run_described(by_status, line), word)
}

test "a description that can't be right exits with 2, and says what's wrong" {
  (described, word) = each(
    (
      `{"paging": {"size": "limit", "max_size": 25, "by": {"style": "page", "param": "page"}}, `
        + `"fields": {"pages": {"type": "number", "filters": {"limit": "at_most"}}}}`,
      "limit",
    ),
    (
      `{"fields": {"name": {"type": "text", "ascending": "sort=name"}}, `
        + `"ties": {"order": "with_sort", "by": "name"}}`,
      "code",
    ),
    (`{"fields": {"price": {"type": "number", "filters": {"q": "search"}}}}`, "text"),
    (`{"pageing": {}, ` + by_status[1..], "pageing"),
  )
  expect_refused(run_described(described), word)
}
