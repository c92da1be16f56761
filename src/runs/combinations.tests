// Bugs that take a filter and something else: paging, the other end of a range, another filter or a
// sort. They have to be found in any catalog whose records can show them.
import /src/findings
import /src/hunt
import /src/service { Service }
import /src/tally { Tally }
import /src/testing/catalog { Catalog, Flaw, Habits, Mix, Param }
import /src/testing/summary { faults }

with Service = Catalog {}

fn run(seed: Int, random_count: Size = 0) -> Tally {
  hunt.run(Service.outline().reader(), seed, random_count)
}

// With each of 20 seeds, and with random comparisons or without.
fn run_each_way() -> Tally { run(each(1..=20), each(0, 100)) }

// The service has to pass without the flaw.
fn expect_fault(flaw: Flaw, fault: Str) {
  is_broken = each(false, true)
  if is_broken { Service.flaws = [flaw] }
  found = run_each_way()
  if is_broken { expect faults(found) == fault } else { expect found.verdict() == :agrees }
}

test "a search whose offset is ignored, or whose pages are shuffled, is a fault of paging" {
  Service.params = [:q]
  expect_fault(each(Flaw.ignores_beside("offset", "q"), Flaw.shuffles_beside("q")), "paging: q")
}

test "paging is checked under any filter that can list two records" (
  mix: Mix,
  habits: Habits,
  seed: Int,
) {
  param = each(Param.all)
  Service.items = mix.stock()
  Service.habits = habits
  Service.params = [param]
  Service.flaws = [:ignores_beside("offset", param.name)]
  can_show = Service.lists(param).any((_, ids) => ids.size >= 2)
  expect faults(run(seed)) == if can_show { "paging: {param.name}" } else { "" }
}

test "a range of prices whose ends are swapped is a fault" {
  Service.items = catalog.stock(50).map(item => catalog.Item { ..item, price: item.id })
  Service.params = [:min_price, :max_price]
  expect_fault(:swaps("min_price", "max_price"), "missing: max_price + min_price")
}

test "a range of names whose ends are swapped, or that lists nothing, is a fault" {
  if each(false, true) {
    Service.params = [:from, :to]
    expect_fault(:swaps("from", "to"), "missing: from + to")
  } else {
    Service.params = [:from, :before]
    expect_fault(:finds_nothing_with("from", "before"), "missing: before + from")
  }
}

test "swapped ends are found wherever two different values have a record between them" (
  mix: Mix,
  habits: Habits,
  seed: Int,
) {
  (low, high) = each(catalog.ranges(Param.all))
  Service.items = mix.stock()
  Service.habits = habits
  Service.params = [low, high]
  expect faults(run(seed)) == ""

  Service.flaws = [:swaps(low.name, high.name)]
  highs = Service.lists(high)
  can_show = Service.lists(low).any((from, later) => {
    highs.any((to, earlier) => from != to and later.has_any(earlier))
  })

  expect faults(run(seed)) == if can_show { "missing: {needs(low, high)}" } else { "" }
}

fn needs(one: Param, other: Param) -> Text { [one.name, other.name].sorted().join(" + ") }

test "a search that's ignored beside a filter or a sort is a fault" {
  Service.items = catalog.stock()
    .map(item => catalog.Item { ..item, name: item.name.map(name => "Handmade {name}") })
  Service.params = [:q, :status]
  Service.has_sort = true
  (other, part) = each(("status", "status"), ("sort", "sort by price"))
  area = if other == "sort" { "missing" } else { "extra" }
  expect_fault(:ignores_beside("q", other), "{area}: q + {part}")
}

// Ignoring `ignored` beside `other` has to be a fault just when it changes some list. A filter that
// can't be seen at work keeps the run from passing anyway.
fn expect_found_beside(ignored: Param, other: Param, seed: Int, flaw: fn(Str, Str) -> Flaw) {
  Service.params = [ignored, other]
  Service.flaws = [flaw(ignored.name, other.name)]
  found = run(seed)
  if not found.unchecked().is_empty() { return }

  others = Service.lists(other)
  can_show = Service.lists(ignored).any((one, listed) => others.any((two, beside) => {
    not listed.has_all(beside) and not Service.refuses([(ignored.name, one), (other.name, two)])
  }))

  expect faults(found) == if can_show { "extra: {needs(ignored, other)}" } else { "" }
}

test "a search that's ignored beside any filter is found, however it matches" (
  mix: Mix,
  habits: Habits,
  seed: Int,
) {
  Service.items = mix.stock()
  Service.habits = habits
  expect_found_beside(
    :q,
    each(Param.all.filter(param => param is not :q)),
    seed,
    (a, b) => :ignores_beside(a, b),
  )
}

test "any filter that's ignored beside a sort is found, if it can leave a record out" (
  mix: Mix,
  habits: Habits,
  seed: Int,
) {
  param = each(Param.all)
  Service.items = mix.stock()
  Service.habits = habits
  Service.params = [param]
  Service.has_sort = true
  Service.flaws = [:ignores_beside(param.name, "sort")]
  can_show = Service.lists(param).any((_, ids) => ids.size < Service.items.size)
  expect run(seed).findings.all.map(finding => findings.needs(finding.cause).join(" + "))
    == if can_show { ["{param.name} + sort by price"] } else { [] }
}

test "a filter that another replaces is a fault" {
  (replaced, other) = each((Param.status, Param.sku), (:country, :city))
  Service.params = [other, replaced]
  expect_fault(:ignores_beside(replaced.name, other.name), "extra: {other.name} + {replaced.name}")
}

type Order = either | before | after

test "any filter that's ignored beside another is found, in either order" (
  other: Param,
  order: Order,
  mix: Mix,
  habits: Habits,
  seed: Int,
) {
  Service.items = mix.stock()
  Service.habits = habits
  expect_found_beside(each(Param.all.filter(param => param != other)), other, seed, (a, b) => {
    match order {
      :either => :ignores_beside(a, b)
      :before => :ignores_before(a, b)
      :after => :ignores_after(a, b)
    }
  })
}

test "the one record that can show a filter being ignored is found among many" {
  param = each(Param.min_price, :q, :from)
  Service.items = catalog.stock(300).map(item => {
    if item.id == 250 {
      catalog.Item { ..item, price: none, name: none }
    } else {
      catalog.Item { ..item, price: 5, name: "lamp" }
    }
  })

  Service.params = [:sku, param]
  Service.flaws = [:ignores_beside(param.name, "sku")]
  expect faults(run(each(1..=3))) == "extra: {needs(param, :sku)}"
}

test "a correct service is never accused, whatever its filters leave to list" (
  mix: Mix,
  habits: Habits,
  seed: Int,
) {
  Service.items = mix.stock()
  Service.habits = habits
  Service.params = copy Param.all[..]
  Service.has_sort = true
  found = run(seed, 10)
  expect faults(found) == "" and found.settled == found.planned and found.stopped is none
}

test "two filters that leave nothing to list may be refused, but mustn't crash the service" {
  status = each(u16(400), 422, 500)
  Service.params = [:sku, :status]
  Service.flaws = [:refuses_no_match(status)]
  found = run(each(1..=3))
  if status == 500 {
    expect faults(found) == "errors: sku + status"
  } else {
    expect found.verdict() == :agrees
  }
}
