// Small shops, whose records may or may not be able to show a filter or a sort at work.
import /src/hunt
import /src/service { Service }
import /src/tally { Verdict }
import /src/testing/outline { Outline, Style }
import /src/testing/shop { Flaw, Habits, Order, Param, Product, Searching, Shop, describe, stock }
import /src/testing/summary { printed }

fn report_on(described: Outline, seed: Int = 1) -> Text {
  printed(hunt.run(described.reader(), seed, 0), shows_all: true)
}

fn passes(said: Str) -> Bool { said.starts_with("The answers agree") }

// The names share words, and some differ only in case or in their words' order.
table Name | written: Str {
  one      | "Product 1"
  eleven   | "Product 11"
  lower    | "product 1"
  deluxe   | "Product Deluxe"
  red      | "Red Product"
  backward | "Product Red"
}

data Item { name: Name, is_new: Bool, price: Price?, live: Bool }
type Price = Int where 0 <= it <= 2
type Items = List<Item> where 2 <= it.size <= 14

fn products(items: [Item]) -> List<Product> {
  List.filled_by(items.size, at => Product {
    id: at + 1,
    name: items[at].name.written,
    status: if items[at].is_new { "new" } else { "used" },
    price: items[at].price,
    live: items[at].live,
  })
}

fn real_values(param: Param, product: Product) -> List<Text> {
  words = product.name.words().map(word => "{word}")
  match param {
    :status | :not_status => [product.status]
    :live => ["{product.live}"]
    :min_price | :price_gt | :max_price | :price_lt => if product.price is some(price) {
      ["{price}"]
    } else {
      []
    }
    :name_from | :name_above | :name_to | :name_below => [product.name]
    :q => words + [product.name]
    :search => words
  }
}

test "a correct filter passes just when real values can show it at work" (
  items: Items,
  ignores_case: Bool,
  searching: Searching,
  seed: Int,
) {
  param = each(Param.all)
  stocked = products(items)
  with Service = Shop { products: stocked, habits: Habits { ignores_case, searching } } {
    counts = stocked
      .flat_map(product => real_values(param, product))
      .filter_map(wanted => Service.count(param.name, wanted))
    said = report_on(describe([param]), seed)
    expect not said.contains("Fault")
    expect passes(said) == (counts.any(n => n > 0) and counts.any(n => n < items.size))
    expect passes(said) or said.contains(" {param.name}")
  }
}

test "a filter that does nothing or finds nothing never passes, and is named once" (
  items: Items,
  seed: Int,
) {
  param = each(Param.all)
  flaw = each(Flaw.ignores(param.name), Flaw.finds_nothing(param.name))
  with Service = Shop { products: products(items), flaws: [flaw] } {
    lines = report_on(describe([param]), seed).lines().map(line => "{line}")
    is_blamed = lines.has("  Needs: {param.name}")
    gaps = lines.count(line => line.starts_with("Not checked:") and line.contains(" {param.name}"))
    expect gaps == if is_blamed { 0 } else { 1 }
    expect not (is_blamed and param is :search)
  }
}

test "a record that another writer removes doesn't pass for one that a search left out" {
  with Service = Shop { flaws: [:ignores("search")] } {
    Service.schedule(:remove, each(1..150))
    expect not passes(report_on(describe([:search])))
  }
}

test "both times that a record is seen to be left out, the plain list is asked for afresh" {
  with Service = Shop { products: stock(1, 5) } {
    expect passes(report_on(describe([:status])))
    sent = Service.get.calls.map(call => "{call.args.query}")
    plain = "limit=10&offset=0"
    expect ["new", "used", "sold"].any(status => {
      once = "\n{plain}\nstatus={status}&{plain}"
      sent.join("\n").contains(once.repeat(2))
    })
  }
}

test "a filter's line tells of the limit on further words just when some were left unsent" {
  count = each(100, 101, 120)
  reader = describe([:search], start: Outline.new(:unpaged, 1)).reader()

  // With some seeds, the 101st word is in the sample, and so has been sent already.
  stocked = stock(1, count).map(product => Product { ..product, name: "w{product.id}" })
  with Service = Shop { products: stocked, flaws: [:ignores("search")] } {
    unchecked = hunt.run(reader, each(1..20), 0).unchecked()
    sent = Set.of(Service.get.calls.map(call => "{call.args.query}"))
    limit = ", and the limit of 100 further words was reached with some still unsent"
    ending = if stocked.all(product => sent.has("search={product.name}")) { "" } else { limit }
    expect unchecked == ["the filter search was never seen to leave a record out{ending}"]
  }
}

test "a word that tells is also sent beside each other filter and each sort" {
  (param, other) = each(("q", "status"), ("status", "q"), ("q", "sort"))
  with Service = Shop { products: shop.numbered(60), flaws: [:ignores_beside(param, other)] } {
    needs = if other == "sort" { "q + sort by name" } else { "q + status" }
    expect report_on(describe([:q, :status], [:name_up])).contains("Needs: {needs}\n")
  }
}

test "a run that stops early only doubts a filter that it had finished with" {
  with Service = Shop { products: stock(1, 12) } {
    Service.schedule(:go_down, each(1..150))
    said = report_on(describe([:live, :name_below]))
    is_doubted = said.contains("Not checked: the filter live")
    expect said.count("Not checked") == if is_doubted { 1 } else { 0 }
    expect was_sent("live=") or not is_doubted

    // This is the first request after those for each filter by itself.
    expect is_doubted or not was_sent("&name_below=")
  }
}

fn was_sent(piece: Str) -> Bool {
  Service.get.calls.any(call => call.args.query.contains(piece))
}

// A price has one digit, so it sorts as a text does.
fn Order.keys(self, rows: [Product], ignores_case: Bool) -> List<Text> {
  if @field == "price" {
    return rows.filter_map(product => product.price.map(n => "{n}"))
  }

  rows.map(product => if ignores_case { product.name.lower_ascii() } else { product.name })
}

fn Order.is_shown_by(self, rows: [Product], ignores_case: Bool) -> Bool {
  var keys = @keys(rows, ignores_case)
  if @direction == "descending" { keys.reverse() }
  keys.is_sorted() and Set.of(keys).size > 1
}

test "a correct sort passes if it has two values to order" (items: Items, ignores_case: Bool) {
  order = each(Order.all)
  stocked = products(items)
  with Service = Shop { products: stocked, habits: Habits { ignores_case } } {
    said = report_on(describe([], [order]))
    expect not said.contains("Fault")
    expect passes(said) or Set.of(order.keys(stocked, ignores_case)).size < 2
    expect not passes(said) or Set.of(order.keys(stocked, false)).size >= 2
  }
}

test "a sort that does nothing only passes if its list is in order anyway" (items: Items) {
  order = each(Order.all)
  flaw = each(Flaw.ignores_sort(order.sort), Flaw.sorts_by_id(order.field))
  stocked = products(items)
  is_backwards = flaw is :sorts_by_id(_) and order.direction == "descending"
  rows = if is_backwards { stocked.reversed() } else { stocked }
  with Service = Shop { products: stocked, flaws: [flaw] } {
    said = report_on(describe([], [order]))
    expect passes(said) == (order.is_shown_by(rows, false) or order.is_shown_by(rows, true))
    expect passes(said) or said.count("sort by {order.field}") == 1
    expect not (said.contains("Fault") and order.kind == "text")
  }
}

table Tree | written: Str {
  ash      | "ash"
  beech    | "Beech"
  cedar    | "cedar"
  elm      | "Elm"
  fir      | "fir"
  oak      | "oak"
  red_fir  | "red fir"
}

type Trees = List<Tree> where it.size <= 25

test "a text sort is said to run backwards just when it lists five values the wrong way" (
  trees: Trees,
  ignores_case: Bool,
  is_swapped: Bool,
) {
  order = each(Order.name_up, :name_down)
  drawn = trees.map(tree => "{tree.written}")
  names = each(drawn, drawn.sorted(), drawn.sorted().reversed())
  stocked = stock(1, names.size).map(product => Product { ..product, name: names[product.id - 1] })
  flaws: List<Flaw> = if is_swapped { [:swaps_directions("name")] } else { [] }
  with Service = Shop { products: stocked, habits: Habits { ignores_case }, flaws } {
    said = report_on(describe([], [order]))
    is_backwards = is_swapped and Set.of(names).size >= 5
    expect said.contains("Not checked: the {order.direction} sort by name runs backwards")
      == is_backwards
    expect not said.contains("Fault") and not (is_backwards and passes(said))
  }
}

test "a sort that lists at random is a fault, however little else is described" {
  order = each(Order.all)
  style = each(Style.all)
  reader = describe([], [order], Outline.new(style, each(1, 12, 100))).reader()
  with Service = Shop { habits: Habits { style }, flaws: [:shuffles(order.sort)] } {
    expect hunt.run(reader, 1, 0).findings.blame("sort by {order.field}")
  }
}

test "another writer's change doesn't pass for the work of a sort" {
  with Service = Shop { flaws: [:ignores_sort("name")] } {
    Service.schedule(each(shop.Change.move, :add, :remove), each(1..100))
    expect not passes(report_on(describe([], [:name_up])))
  }
}

test "a run that stops early doesn't doubt a sort that it never sent" {
  with Service = Shop { products: stock(1, 12).map(product => Product { ..product, price: 5 }) } {
    Service.schedule(:go_down, each(1..50))
    said = report_on(describe([], [:price_up]))
    expect was_sent("sort=") or not said.contains("Not checked")
  }
}

test "a sort that's in a fault isn't doubted too" {
  unpriced = stock(1, 12).map(product => Product { ..product, price: none })
  with Service = Shop { products: unpriced, flaws: [:price_sort_drops_nulls] } {
    said = report_on(describe([], [:price_up]))
    expect said.contains("Needs: sort by price") and not said.contains("Not checked")
  }
}

test "a correct service agrees, unless it has too little to check" {
  stocked = stock(1, 30)
  without_prices = stocked.map(product => Product { ..product, price: none })
  expect verdict_on(stocked) == :agrees
  expect verdict_on(without_prices) == :inconclusive
  expect verdict_on(stocked[..each(0, 1)]) == :inconclusive
}

fn verdict_on(stocked: [Product]) -> Verdict {
  with Service = Shop { products: copy stocked } { hunt.run(Habits {}.reader(), 1, 5).verdict() }
}

fn unchecked_in(stocked: [Product], fields: [Str]) -> List<Text> {
  var described = describe([])
  for field in fields { described.add_field(field, "number") }
  with Service = Shop { products: copy stocked } { hunt.run(described.reader(), 1, 5).unchecked() }
}

test "one record, or a field that no record has, is too little even with no filter or sort" {
  expect unchecked_in(stock(1, 2), []) == []
  expect unchecked_in(stock(1, 1), []) == ["the list has too few records to compare"]
  expect unchecked_in(stock(1, 2), ["prize"]) == ["no record has a value in the field prize"]
}
