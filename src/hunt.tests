import ./service { Service }
import ./tally { Verdict }
import ./testing/helpers
import ./testing/outline { Outline, Style, Ties }
import ./testing/planted { Planted }
import ./testing/shop { Change, Flaw, Habits, Param, Shop, stock }
import ./testing/summary { faults, printed }

fn faults_with(flaws: [Flaw], habits: Habits = Habits {}, seed: Int = 1) -> Text {
  with Service = Shop { flaws: copy flaws, habits } { faults(run(habits.reader(), seed, 20)) }
}

test "each bug is reported as one fault" {
  bug = each(Planted.all)
  expect faults_with([bug.flaw], Habits { style: each(Style.offset, :page, :cursor) }) == bug.fault
}

test "each bug is reported as one fault, whatever the seed" (
  bug: Planted,
  seed: Int,
  ignores_case: Bool,
) {
  expect faults_with([bug.flaw], Habits { ignores_case }, seed) == bug.fault
}

test "signed URLs only hide a bug that lists the records differently each time" {
  bug = each(Planted.all)
  if bug.flaw is :ties_reshuffled | :unsorted_reshuffled { return }
  expect faults_with([bug.flaw], Habits { signs_urls: true }) == bug.fault
}

test "broken paging is found, and nothing else is blamed, with no total to go by" {
  bug = each(Planted.ties, :unsorted, :skipping, :overlapping, :first_page, :position)
  expect faults_with([bug.flaw], Habits { has_total: false }) == bug.fault
}

type Stocked = Int where 2 <= it <= 26

test "any one record that's repeated or lost among ties is a fault of paging" (
  habits: Habits,
  count: Stocked,
  position: u8,
) {
  id = Int(position) % count + 1
  flaw = each(Flaw.repeats(id), Flaw.skips(id))
  tied = stock(1, count).map(product => shop.Product { ..product, price: 5 })
  reader = habits.outline().only(["price"]).reader()
  with Service = Shop { products: tied, habits, flaws: [flaw] } {
    is_paged = habits.style is not :unpaged
    expect faults(run(reader, 1, 0))
      == if flaw is :repeats(_) or is_paged { "paging: sort by price" } else { "" }
  }
}

test "several bugs at once are told apart" (seed: Int) {
  bugs: [Planted] = [:min_price, :status_lost, :crash, :price_order, :ties, :high_total]
  expect faults_with(bugs.map(bug => bug.flaw), seed: seed)
    == bugs.map(bug => bug.fault).sorted().join("; ")
}

type Write = reprice | add | remove
type Pause = Int where 1 <= it <= 60
type Writes = List<(Pause, Write)> where it.size <= 60

test "a correct service isn't accused while others write to it" (writes: Writes, habits: Habits) {
  set_time_limit(120s)
  is_fresh = each(false, true)
  with Service = Shop { products: stock(1, 30 + writes.size), habits } {
    var at_request = 0
    for (pause, write) in writes {
      at_request += pause
      Service.schedule(Change.from_name(write.name) else panic("a write is a change"), at_request)
    }

    expect faults(run(habits.reader(), 1, 5, is_fresh)) == ""
  }
}

type Busy = Int where 1 <= it <= 30
type Pace = Int where 1 <= it <= 12

test "a correct service isn't accused for writes to a field, whether or not it's described" (
  busy: Busy,
  period: Pace,
  style: Style,
  seed: Int,
) {
  set_time_limit(120s)
  habits = Habits { style, recency: each(shop.Recency.orders_list, :breaks_ties) }
  var described = habits.outline().only(["price"])
  if each(false, true) { described.add_field("updated_at", "number") }

  writer = shop.Writer { positions: copy shop.scattered(0, 30, seed)[..busy], period }
  with Service = Shop { habits, writer } { expect faults(run(described.reader(), 1, 0)) == "" }
}

// Such a writer soon brings the list back to an order that it had before.
test "a correct service isn't accused while a few of its records are edited in turn" {
  habits = Habits { recency: :orders_list }
  reader = habits.outline().only(["price"]).reader()
  writer = shop.Writer { positions: shop.scattered(0, each(2..6)), period: each(1..8) }
  with Service = Shop { products: stock(1, each(20, 40, 60)), habits, writer } {
    expect faults(run(reader, 1, 0)) == ""
  }
}

test "a correct service isn't accused while a value keeps changing back, described or not" {
  habits = Habits { recency: each(shop.Recency.orders_list, :breaks_ties) }
  reader = habits.outline().only(["price"]).reader()
  writer = shop.Writer {
    positions: copy shop.scattered(0, 30)[..each(1, 2, 3)],
    period: each(1..8),
    does: each(shop.Edit.flips_price, :flips_rank),
  }

  is_fresh = each(false, true)
  with Service = Shop { habits, writer } { expect faults(run(reader, 1, 5, is_fresh)) == "" }
}

test "data that never holds still gives no verdict"
    with Service = Shop { flaws: [:ignores("status")] } {
  for at_request in 1..20_000 { Service.schedule(:reprice, at_request) }
  hunt = run(Habits {}.reader(), 1, 0)
  expect hunt.verdict() == :inconclusive and hunt.baseline_moves > 0
}

test "writes behind a page that fails aren't taken for faults"
    with Service = Shop { flaws: [:fails_from(12)] } {
  for at_request in 1..20_000 { Service.schedule(:replace_last, at_request) }
  expect faults(run(Habits {}.reader(), 1, 0)) == "errors"
}

type Depth = Int where 1 <= it <= 24
type Period = Int where 1 <= it <= 6

test "wherever the plain list fails, that's the only fault of a shop that others write to" (
  depth: Depth,
  period: Period,
  has_total: Bool,
) {
  habits = Habits { style: each(Style.offset, :page, :cursor), has_total }
  with Service = Shop { habits, flaws: [:fails_from(depth)] } {
    for write in 1..2000 { Service.schedule(:replace_last, write * period) }
    expect faults(run(habits.reader(), 1, 0)) == "errors"
  }
}

// The plain list ends within its first 12 records, and the writer only edits those after them.
fn faults_behind_end(habits: Habits, status: u16, writer: shop.Writer) -> Text {
  reader = habits.outline().only(["price"]).reader()
  with Service = Shop { products: stock(1, 60), habits, flaws: [:ends_at(1, status)], writer } {
    faults(run(reader, 1, 5))
  }
}

test "however the plain list ends early, writes to the rest add no fault" (
  period: Period,
  habits: Habits,
  seed: Int,
) {
  set_time_limit(120s)
  if habits.style is :unpaged { return }
  status = each(u16(200), 204, 404, 400, 416, 422)
  writer = shop.Writer { positions: shop.scattered(12, 60, seed), period, does: :reprices }

  // After a cursor these are errors, and don't pass for the end.
  if habits.style is :cursor and status is 400 | 416 | 422 { return }
  expect faults_behind_end(habits, status, writer) == "paging"
}

type Hidden = Int where 12 <= it < 60

test "behind a refused page, even a price that keeps changing back adds no fault" (
  position: Hidden,
  period: Period,
) {
  writer = shop.Writer { positions: [position], period, does: :flips_price }
  expect faults_behind_end(Habits {}, each(u16(204), 404, 400, 416, 422), writer) == "paging"
}

test "on still data, a plain list that loses some records doesn't hide a filter's fault" {
  habits = Habits { past_end: each(shop.PastEnd.all) }
  expect faults_with([:pages_skip_one, :ignores("status")], habits) == "extra: status; paging"
  expect faults_with([each(Flaw.first_page_skipped, :position_ignored), :ignores("status")])
    == "extra: status; paging"
}

fn with_promise(ties: Ties) -> Text {
  reader = Outline { ..Habits {}.outline(), ties }.reader()
  with Service = Shop {} { faults(run(reader, 1, 0)) }
}

test "shuffled ties are a fault only if the service promised an order" {
  expect with_promise(Ties { order: "any" }) == ""
  expect with_promise(Ties { order: "stable" }) == "ties: many"
  expect with_promise(Ties { order: "ascending", by: "id" }) == "ties: many"
}

test "a promise about ties passes when no records tie" {
  ties = each(Ties { order: "stable" }, Ties { order: "ascending", by: "id" })
  reader = Outline { ..Habits {}.outline().only(["id", "price"]), ties }.reader()
  products = stock(1, 12).map(product => shop.Product { ..product, price: product.id })
  with Service = Shop { products } { expect run(reader, 1, 0).verdict() == :agrees }
}

// Nothing else has such a service list the same sort twice.
test "a promise of stable ties is checked with no filter, and with no choice of page size" {
  style = each(Style.unpaged, :offset)
  described = shop.describe([], [:price_up], Outline.new(style, 1))
  reader = Outline { ..described, total: none, ties: Ties { order: "stable" } }.reader()
  with Service = Shop {} { expect run(reader, 1, 5).verdict() == :agrees }
  with Service = Shop { flaws: [:ties_reshuffled] } {
    area = if style is :unpaged { "ties" } else { "paging" }
    expect faults(run(reader, 1, 5)) == "{area}: sort by price"
  }
}

test "a correct service agrees, unless it has too little to check" {
  products = stock(1, 30)
  without_prices = products.map(product => shop.Product { ..product, price: none })
  expect verdict_on(products) == :agrees
  expect verdict_on(without_prices) == :inconclusive
  expect verdict_on(products[..each(0, 1)]) == :inconclusive
}

fn verdict_on(products: [shop.Product]) -> Verdict {
  with Service = Shop { products: copy products } { run(Habits {}.reader(), 1, 5).verdict() }
}

fn unchecked_in(products: [shop.Product], fields: [Str]) -> List<Text> {
  var described = shop.describe([])
  for field in fields { described.add_field(field, "number") }
  with Service = Shop { products: copy products } { run(described.reader(), 1, 5).unchecked() }
}

test "one record, or a field that no record has, is too little even with no filter or sort" {
  expect unchecked_in(stock(1, 2), []) == []
  expect unchecked_in(stock(1, 1), []) == ["the list has too few records to compare"]
  expect unchecked_in(stock(1, 2), ["prize"]) == ["no record has a value in the field prize"]
}

// Settles one probe on a shop that ignores its filter, and changes before each of these requests.
// The probe reads one page, and so does the baseline.
fn tried_with(change: Change, at_requests: [Int]) -> Tally {
  with Service = Shop { products: stock(1, 5), flaws: [:ignores("status")] } {
    reader = Habits {}.reader()
    baseline = Baseline.choose(reader)
    offer = Offer { param: "status", field: "status", operator: :equals }
    filter = offer.filter_from(baseline.records[0]) else panic("every product has a status")
    probe = Probe { search: Search { filters: [filter] }, page_size: 12, relation: :alone }
    for at_request in at_requests { Service.schedule(change, at_request) }
    var hunt = Hunt.new(reader, baseline, is_fresh: false)
    hunt.tally.planned = 1
    _ = hunt.settle(probe)
    hunt.tally
  }
}

test "a comparison whose contradiction vanishes is tried again, and may then agree" {
  hunt = tried_with(:mend, [2])
  expect hunt.vanished == 1 and hunt.verdict() == :agrees
}

// A try that's set aside takes four requests: the probe, the baseline, the probe and the baseline.
test "a comparison whose baseline moves is tried three times in all" {
  expect tried_with(:reprice, [3, 7]).verdict() == :faulty
  hunt = tried_with(:reprice, [3, 7, 11])
  expect hunt.baseline_moves == 3 and hunt.verdict() == :inconclusive
}

test "an outage is never a fault or a pass" (at_request: u8) with Service = Shop {} {
  Service.schedule(:go_down, Int(at_request) + 1)
  expect run(Habits {}.reader(), 1, 0, is_fresh: each(false, true)).verdict() == :inconclusive
}

test "a total that's lost beside any parameter is one fault, which needs that parameter" {
  param = each("status", "not_status", "q", "name_from", "name_below", "min_price", "sort")
  habits = Habits { style: each(Style.all), counts_sparingly: each(false, true) }
  with Service = Shop { flaws: [:loses_total(param)], habits } {
    needs = if param == "sort" { "many" } else { param }
    expect faults(run(habits.reader(), 1, 5)) == "uncounted: {needs}"
  }
}

test "refusing a range is a fault just when real values can make one that has room" (
  count: Stocked,
  seed: Int,
  empty_range: shop.EmptyRange,
  ignores_case: Bool,
) {
  low = each(Param.all.filter(one => one.operator is "at_least" | "above"))
  high =
    each(Param.all.filter(one => one.field == low.field and one.operator is "at_most" | "below"))
  reader = shop.describe([low, high]).reader()
  products = stock(seed, count)
  values = Set.of(products.filter_map(product => {
    if low.field == "name" { product.name.lower_ascii() } else { "{try product.price}" }
  }))

  with Service = Shop { products, habits: Habits { empty_range, ignores_case } } {
    expect faults(run(reader, seed, 3)) == ""

    Service.flaws = [:refuses_beside(low.name, high.name)]
    has_room = values.size
      >= if (low.operator, high.operator) == ("at_least", "at_most") { 1 } else { 2 }
    needs = [low.name, high.name].sorted().join(" + ")
    expect faults(run(reader, seed, 0)) == if has_room { "errors: {needs}" } else { "" }
  }
}

data Run { report: Text, queries: List<Text> }

fn run_on(take served: Shop, seed: Int, is_fresh: Bool) -> Run {
  reader = served.habits.reader()
  with Service = take served {
    start = Service.get.calls.size
    report = printed(run(reader, seed, 10, is_fresh), shows_all: true)
    Run { report, queries: Service.get.calls[start..].map(call => "{call.args.query}") }
  }
}

type Bugs = List<Planted> where it.size <= 2

test "where answers go only by the URL, reuse changes nothing but how often each is asked for" (
  bugs: Bugs,
  habits: Habits,
  count: Stocked,
  seed: Int,
) {
  set_time_limit(120s)
  fixed =
    bugs.map(bug => bug.flaw).filter(flaw => flaw is not :ties_reshuffled | :unsorted_reshuffled)
  [reusing, fresh] = [false, true].map(is_fresh => {
    served = Shop {
      products: stock(seed, count),
      habits: Habits { ..habits, signs_urls: false },
      flaws: fixed,
    }

    run_on(served, seed, is_fresh)
  }) else panic("there are two runs")

  expect reusing.report == fresh.report and Set.of(reusing.queries) == Set.of(fresh.queries)
  expect reusing.queries.size <= fresh.queries.size
}

// Settles a probe of the plain list and `min_price=10` twice, and calls `between` in between.
fn tried_again(between: fn()) -> Tally {
  reader = Habits {}.reader()
  baseline = Baseline.choose(reader)
  from_10 = search.Filter { ..helpers.price(:at_least, 10), param: "min_price" }
  var hunt = Hunt.new(reader, baseline, is_fresh: false)
  hunt.tally.planned = 2
  _ = hunt.settle(Probe { search: Search {}, page_size: 12, relation: :alone })
  between()
  _ = hunt.settle(Probe { search: Search {}, page_size: 12, relation: :narrowed(from_10) })
  hunt.tally
}

test "a list that has gone out of date is asked for again, and nothing is set aside"
    with Service = Shop { products: stock(1, 5) } {
  var start = 0
  hunt = tried_again(() => {
    Service.products[0].price = 10
    Service.change(:add)
    start = Service.get.calls.size
  })

  expect hunt.verdict() == :agrees and hunt.vanished == 0 and hunt.baseline_moves == 0
  expect Service.get.calls[start..].map(call => "{call.args.query}")
    == ["min_price=10&limit=12&offset=0", "limit=12&offset=0"]
}

test "a wrong answer beside a reused list is still set aside if it doesn't repeat"
    with Service = Shop { products: stock(1, 5) } {
  hunt = tried_again(() => {
    Service.flaws = [:total_ignores_filters]
    Service.schedule(:mend, 2)
  })

  expect hunt.verdict() == :agrees and hunt.vanished == 1
}

type Instant = Int where 1 <= it <= 600

test "a correct service passes after one write, whenever it comes" (
  at_request: Instant,
  write: Write,
) with Service = Shop {} {
  Service.schedule(Change.from_name(write.name) else panic("a write is a change"), at_request)
  hunt = run(Habits {}.reader(), 1, 5)
  expect hunt.verdict() == :agrees and hunt.vanished + hunt.baseline_moves <= 3
}

// Just two records tie, and only pages of the largest size part them. `start` decides how they're
// shuffled.
fn finds_one_tie(start: Int, is_fresh: Bool) -> Bool {
  products = stock(1, 30).map(product => shop.Product {
    ..product,
    price: if product.id == 12 { 11 } else { product.id },
  })

  reader = shop.describe([], [:price_up], Outline.new(:offset, 11)).reader()
  with Service = Shop { products, flaws: [:ties_reshuffled], requests: start * 10_000 } {
    run(reader, 1, 20, is_fresh).verdict() is :faulty
  }
}

// Each read is right half of the time, so a run that reused its first would miss half of them.
test "one pair of ties that's reshuffled is nearly always found, even with reuse" {
  starts = List.filled_by(50, start => start)
  expect starts.all(start => finds_one_tie(start, is_fresh: true))
  expect starts.count(start => finds_one_tie(start, is_fresh: false)) >= 45
}
