// Chooses the values that are sent together to a filter that takes several. Those are a group,
// whereas a pair is two filters.
import random { Rng }
import /src/elements
import /src/search { Filter, Record, Search, Verdict }
import /src/value { Value }
import ./sample { Offer }

// A group's size, and how many of its values one record has. Between them, these show a service
// that overlooks any one value, or that counts a record once for each.
const shapes: [(Int, Int)] = [(2, 2), (2, 1), (3, 3), (3, 2), (3, 1)]

// The filter with groups of two values, and then of three.
pub fn choose(offer: Offer, records: [Record], edit rng: Rng) -> List<Filter> {
  if not offer.operator.takes_several() { return [] }

  var holdings = records.map(record => offer.values_in(record))
  rng.shuffle(edit holdings)
  var pool = distinct(holdings)
  rng.shuffle(edit pool)

  var groups = respelled(offer, holdings, pool)
  for (size, held) in shapes {
    for own in holdings {
      groups.push_unique(around(own, pool, size, held) else continue)
      break
    }
  }

  // Texts that may count as equal fit no shape, and may be all that there are.
  any_three = filled_up([], pool, 3, _ => true)
  if any_three.size == 3 and not groups.any(group => group.size == 3) { groups.push(any_three) }

  groups.sorted_by(group => group.size).map(group => offer.with_values(group))
}

// The filter with each of its values first in turn.
pub fn rotations(filter: Filter) -> List<Filter> {
  values = filter.values
  List.filled_by(values.size, at => Filter { ..filter, values: values[at..] + values[..at] })
}

// Up to `limit` groups of two that may list other records than either of their values does alone.
// Those that should if values are compared exactly come first.
pub fn spares(offer: Offer, records: [Record], limit: Size) -> List<Filter> {
  holdings = records.map(record => distinct([offer.values_in(record)]))
  pool = distinct(holdings)
  var holders = Map<Text, List<Int>>()
  for at, own in holdings {
    for one in own { holders.get_or_insert(one.written, []).push(at) }
  }

  is_all = offer.operator is :all_of
  var likely = List<Filter>(), unlikely = List<Filter>()
  for one in pool {
    if likely.size >= limit { break }

    companions = holders[one.written].map(at => holdings[at])
    var shared = Map<Text, Int>()
    for own in companions {
      for other in own { shared.increment(other.written) }
    }

    held_with_it = distinct(companions)
    for other in if is_all { held_with_it[..] } else { pool[..] } {
      if other.written <= one.written or other.compare(one) == :equal { continue }

      both = shared.get(other.written) else 0
      if both < min(companions.size, holders[other.written].size) {
        likely.push(offer.with_values([one, other]))
      } else if is_all and unlikely.size < limit {
        // Other spellings may have the records with just one of them.
        unlikely.push(offer.with_values([one, other]))
      }
    }
  }

  copy (likely + unlikely).first_items(limit)
}

// The search that tells the most kinds of record apart, by which of its values each one has. If a
// correct service could list nothing for that one, there's also the best for which it couldn't.
pub fn best_searches(searches: [Search], records: [Record]) -> List<Search> {
  ranked = searches
    .map(search => {
      singles = search.filters.flat_map(filter => filter.singles())
      kinds: Set<List<Verdict>> =
        Set.of(records.map(record => singles.map(single => single.verdict(record))))
      (-sample.score(search.filters, records), -kinds.size, search)
    })
    .sorted_by(entry => (entry.0, entry.1))

  var chosen: List<Search> = [(ranked.first() else return []).2]
  for (_, _, search) in ranked {
    if records.any(record => elements.surely_lists(search, record)) {
      chosen.push_unique(search)
      break
    }
  }

  chosen
}

// The values of one record that can be sent.
type Holding = List<read Value>

fn distinct(holdings: [Holding]) -> List<read Value> {
  var found = List<read Value>(), seen = Set<Text>()
  for own in holdings {
    for one in own {
      if seen.add(one.written) { found.push(one) }
    }
  }

  found
}

// Two spellings of one number are one value, so they're never in a group together.
fn filled_up(
  take group: List<Value>,
  candidates: [read Value],
  size: Int,
  is_wanted: fn(Value) -> Bool,
) -> List<Value> {
  for next in candidates {
    if group.size >= size { break }
    if is_wanted(next) and group.all(one => one.compare(next) != :equal) { group.push(next) }
  }

  group
}

// A group with `held` of a record's own values, and otherwise with values that it surely lacks.
fn around(own: Holding, pool: [read Value], size: Int, held: Int) -> List<Value>? {
  start = filled_up([], own, held, _ => true)
  if start.size < held { return none }

  written = Set.of(own.map(one => one.written))
  group = filled_up(start, pool, size, next => {
    not written.has(next.written) and not own.any(one => one.may_equal(next))
  })

  if group.size == size { group } else { none }
}

// Two texts that may count as equal, and a group of two that lists some record or not by whether
// they do.
fn respelled(offer: Offer, holdings: [Holding], pool: [read Value]) -> List<List<Value>> {
  twins = twins_in(pool)
  var groups = List<List<Value>>()
  for own in holdings {
    for at, one in own {
      twin = twins.get(one.written) else continue
      if groups.is_empty() { groups.push([one, twin]) }
      if own.has(twin) { continue }

      held = if offer.operator is :all_of { 2 } else { 1 }
      group = around(own[at..] + own[..at], pool, 2, held) else continue
      if not group[1].may_equal(twin) { return groups + [[twin, group[1]]] }
    }
  }

  groups
}

// For each text that has one, another that may count as equal to it.
fn twins_in(pool: [read Value]) -> Map<Text, Value> {
  var firsts = Map<Text, Value>(), twins = Map<Text, Value>()
  for one in pool {
    first = firsts.get_or_insert(value.fold(one.written), one)
    if one.compare(first) is none and one.may_equal(first) {
      twins[one.written] = first
      twins[first.written] = one
    }
  }

  twins
}
