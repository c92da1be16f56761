// Each bug in a shop whose data holds still has to be one fault, and nothing else may be.
import /src/hunt { run }
import /src/service { Service }
import /src/testing/outline { Outline, Style, Ties }
import /src/testing/planted { Planted }
import /src/testing/shop { Flaw, Habits, Param, Shop, Stocked, stock }
import /src/testing/summary { faults }

fn faults_with(flaws: [Flaw], habits: Habits = Habits {}, seed: Int = 1) -> Text {
  with Service = Shop { flaws: copy flaws, habits } { faults(run(habits.reader(), seed, 20)) }
}

test "each bug is reported as one fault" {
  bug = each(Planted.all)
  expect faults_with([bug.flaw], Habits { style: each(Style.offset, :page, :cursor) }) == bug.fault
}

test "each bug is reported as one fault, whatever the seed" (
  bug: Planted,
  seed: Int,
  ignores_case: Bool,
) {
  expect faults_with([bug.flaw], Habits { ignores_case }, seed) == bug.fault
}

test "signed URLs only hide a bug that lists the records differently each time" {
  bug = each(Planted.all)
  if bug.flaw is :ties_reshuffled | :unsorted_reshuffled { return }
  expect faults_with([bug.flaw], Habits { signs_urls: true }) == bug.fault
}

test "broken paging is found, and nothing else is blamed, with no total to go by" {
  bug = each(Planted.ties, :unsorted, :skipping, :overlapping, :first_page, :position)
  expect faults_with([bug.flaw], Habits { has_total: false }) == bug.fault
}

test "any one record that's repeated or lost among ties is a fault of paging" (
  habits: Habits,
  count: Stocked,
  position: u8,
) {
  id = Int(position) % count + 1
  flaw = each(Flaw.repeats(id), Flaw.skips(id))
  tied = stock(1, count).map(product => shop.Product { ..product, price: 5 })
  reader = habits.outline().only(["price"]).reader()
  with Service = Shop { products: tied, habits, flaws: [flaw] } {
    is_paged = habits.style is not :unpaged
    expect faults(run(reader, 1, 0))
      == if flaw is :repeats(_) or is_paged { "paging: sort by price" } else { "" }
  }
}

test "several bugs at once are told apart" (seed: Int) {
  bugs: [Planted] = [:min_price, :status_lost, :crash, :price_order, :ties, :high_total]
  expect faults_with(bugs.map(bug => bug.flaw), seed: seed)
    == bugs.map(bug => bug.fault).sorted().join("; ")
}

test "on still data, a plain list that loses some records doesn't hide a filter's fault" {
  habits = Habits { past_end: each(shop.PastEnd.all) }
  expect faults_with([:pages_skip_one, :ignores("status")], habits) == "extra: status; paging"
  expect faults_with([each(Flaw.first_page_skipped, :position_ignored), :ignores("status")])
    == "extra: status; paging"
}

fn with_promise(ties: Ties) -> Text {
  reader = Outline { ..Habits {}.outline(), ties }.reader()
  with Service = Shop {} { faults(run(reader, 1, 0)) }
}

test "shuffled ties are a fault only if the service promised an order" {
  expect with_promise(Ties { order: "any" }) == ""
  expect with_promise(Ties { order: "stable" }) == "ties: many"
  expect with_promise(Ties { order: "ascending", by: "id" }) == "ties: many"
}

test "a promise about ties passes when no records tie" {
  ties = each(Ties { order: "stable" }, Ties { order: "ascending", by: "id" })
  reader = Outline { ..Habits {}.outline().only(["id", "price"]), ties }.reader()
  products = stock(1, 12).map(product => shop.Product { ..product, price: product.id })
  with Service = Shop { products } { expect run(reader, 1, 0).verdict() == :agrees }
}

// Nothing else has such a service list the same sort twice.
test "a promise of stable ties is checked with no filter, and with no choice of page size" {
  style = each(Style.unpaged, :offset)
  described = shop.describe([], [:price_up], Outline.new(style, 1))
  reader = Outline { ..described, total: none, ties: Ties { order: "stable" } }.reader()
  with Service = Shop {} { expect run(reader, 1, 5).verdict() == :agrees }
  with Service = Shop { flaws: [:ties_reshuffled] } {
    area = if style is :unpaged { "ties" } else { "paging" }
    expect faults(run(reader, 1, 5)) == "{area}: sort by price"
  }
}

test "a total that's lost beside any parameter is one fault, which needs that parameter" {
  param = each("status", "not_status", "q", "name_from", "name_below", "min_price", "sort")
  habits = Habits { style: each(Style.all), counts_sparingly: each(false, true) }
  with Service = Shop { flaws: [:loses_total(param)], habits } {
    needs = if param == "sort" { "many" } else { param }
    expect faults(run(habits.reader(), 1, 5)) == "uncounted: {needs}"
  }
}

test "refusing a range is a fault just when real values can make one that has room" (
  count: Stocked,
  seed: Int,
  empty_range: shop.EmptyRange,
  ignores_case: Bool,
) {
  low = each(Param.all.filter(one => one.operator is "at_least" | "above"))
  high =
    each(Param.all.filter(one => one.field == low.field and one.operator is "at_most" | "below"))
  reader = shop.describe([low, high]).reader()
  products = stock(seed, count)
  values = Set.of(products.filter_map(product => {
    if low.field == "name" { product.name.lower_ascii() } else { "{try product.price}" }
  }))

  with Service = Shop { products, habits: Habits { empty_range, ignores_case } } {
    expect faults(run(reader, seed, 3)) == ""

    Service.flaws = [:refuses_beside(low.name, high.name)]
    has_room = values.size
      >= if (low.operator, high.operator) == ("at_least", "at_most") { 1 } else { 2 }
    needs = [low.name, high.name].sorted().join(" + ")
    expect faults(run(reader, seed, 0)) == if has_room { "errors: {needs}" } else { "" }
  }
}
