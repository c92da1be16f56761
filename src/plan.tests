import ./listing { Read }
import ./service { Service }
import ./testing/shop { Habits, Shop, stock }

type Count = Int where 0 <= it <= 26

fn plan_for(habits: Habits, seed: Int, random_count: Size) -> List<Probe> {
  reader = habits.reader()
  whole = reader.read(Read { search: Search {}, page_size: 12 })
  records = whole.pages.flat_map(page => page.records)
  Planner.new(reader.description, records)
    .first_round(seed, random_count)
    .flat_map(stage => stage.probes)
}

test "a correct service never contradicts itself" (habits: Habits, count: Count, seed: u16) {
  with Service = Shop { products: stock(seed, count), habits } {
    reader = habits.reader()
    for probe in plan_for(habits, seed, 20) { expect probe.run(reader) == [] }
  }
}

test "every two filters are tried together, and every filter with every sort"
    with Service = Shop {} {
  var pairs = Set<(Text, Text)>(), sorted = Set<(Text, Text)>()
  for probe in plan_for(Habits {}, 1, 0) {
    :narrowed(added) = probe.relation else continue
    for filter in probe.search.filters { pairs.add((filter.param, added.param)) }
    if probe.search.sort is some(sort) { sorted.add((sort.query, added.param)) }
  }

  expect pairs.size == 7 * 6 and sorted.size == 7 * 4
}

test "no read has a parameter twice, or too large a page" (seed: Int) with Service = Shop {} {
  for wanted in plan_for(Habits {}, seed, 30).flat_map(probe => probe.reads()) {
    params = wanted.search.filters.map(filter => filter.param)
    expect Set.of(params).size == params.size and wanted.page_size <= 12
  }
}
