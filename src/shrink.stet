// Makes a fault's example smaller. Each step has to pass a trial of its own.
import ./baseline { Baseline, was_never_stopped }
import ./contradiction { Contradiction }
import ./description { PageSize, array_of }
import ./plan/sample
import ./probe { Probe }
import ./reader { Reader }
import ./search { Filter, Record, Search }
import ./trial { Fault }

const few_requests = 4
const anchors_to_try = 20
const filters_to_try = 6

// `fine_size` is the smallest page size at which the whole list may be read.
pub data Shrinker { reader: read Reader, baseline: read Baseline, fine_size: PageSize }

// Takes away every read, filter, value and sort that the contradiction doesn't need.
pub fn Shrinker.simplify(self, take start: Fault, original: Contradiction) -> Fault {
  proved require start.contradiction.shows(original)
  claim if succeeds { result.contradiction.shows(original) }
  claim if succeeds { was_never_stopped() }

  var fault = start
  loop {
    candidates = @simpler_probes(fault.probe)
    fault = @first_to_show(candidates, original, (probe, found) => {
      cost(probe, found) < cost(fault.probe, fault.contradiction)
    }) else return fault
  }
}

// To show that a long list lacks a record takes all of its pages. This adds a filter that makes the
// list short, if there's one that keeps the contradiction.
pub fn Shrinker.shorten(self, fault: Fault, original: Contradiction) -> Fault {
  proved require fault.contradiction.shows(original)
  claim if succeeds { result.contradiction.shows(original) }
  claim if succeeds { was_never_stopped() }

  requests = fault.contradiction.request_count()
  if requests <= few_requests { return fault }

  candidates = @narrower_probes(fault)
  @first_to_show(candidates, original, (_, found) => found.request_count() < requests) else fault
}

fn Shrinker.first_to_show(
  self,
  candidates: [Probe],
  original: Contradiction,
  is_better: fn(Probe, Contradiction) -> Bool,
) -> Fault? {
  claim if succeeds and result is some(fault) { fault.contradiction.shows(original) }
  claim if succeeds { was_never_stopped() }

  for probe in candidates {
    // One run is much cheaper than a trial, and rules out most candidates.
    found = trial.recurrence(probe.run(@reader), original) else continue
    if not is_better(probe, found) { continue }

    :confirmed(fault) = trial.confirm(@reader, @baseline, probe, original) else continue
    if is_better(probe, fault.contradiction) { return fault }
  }

  none
}

// Every step of `simplify` lowers this, so it ends.
fn cost(probe: Probe, found: Contradiction) -> (Int, Int) {
  sorts = if probe.search.sort is none { 0 } else { 1 }
  added = if probe.relation is :narrowed(filter) | :combined(filter) {
    filter.values.size - 1
  } else {
    0
  }

  values = probe.search.filters.sum(filter => filter.values.size) + added
  (probe.reads().size + values + sorts, found.request_count())
}

fn Shrinker.simpler_probes(self, probe: Probe) -> List<Probe> {
  var probes = List<Probe>()
  if probe.relation is not :alone {
    for one in probe.reads() {
      probes.push(Probe { search: one.search, page_size: one.page_size, relation: :alone })
    }
  }

  if probe.relation is :crossed(filter) {
    probes.push(Probe { ..probe, relation: :narrowed(filter) })
  }

  if probe.relation is :divided(divide) {
    probes.push(Probe { ..probe, relation: :narrowed(divide.low) })
    probes.push(Probe { ..probe, relation: :narrowed(divide.high) })
  }

  if probe.relation is :combined(together) {
    for filter in together.singles() + [together] {
      probes.push(Probe { ..probe, relation: :narrowed(filter) })
    }
  }

  if probe.search.sort is not none {
    probes.push(Probe { ..probe, search: Search { ..probe.search, sort: none } })
  }

  for removed in probe.search.filters {
    search = Search {
      ..probe.search,
      filters: probe.search.filters.filter(kept => kept != removed),
    }

    probes.push(Probe { ..probe, search, page_size: max(probe.page_size, @fine_size) })
  }

  probes.append(with_a_value_dropped(probe))

  // Larger pages take fewer requests.
  max_size = @reader.description.max_page_size()
  if probe.page_size < max_size {
    probes.push(Probe { ..probe, page_size: min(probe.page_size * 2, max_size) })
  }

  probes
}

fn with_a_value_dropped(probe: Probe) -> List<Probe> {
  var probes: List<Probe> = match probe.relation {
    :narrowed(filter) => fewer(filter).map(less => Probe { ..probe, relation: :narrowed(less) })
    :combined(filter) if filter.values.size > 2 =>
      fewer(filter).map(less => Probe { ..probe, relation: :combined(less) })
    else => []
  }

  for at, filter in probe.search.filters {
    for less in take fewer(filter) {
      var simpler = copy probe
      simpler.search.filters[at] = less
      probes.push(simpler)
    }
  }

  probes
}

// The filter without each of its values in turn, if it has several.
fn fewer(filter: Filter) -> List<Filter> {
  values = filter.values
  if values.size == 1 { return [] }
  List.filled_by(values.size, at => Filter { ..filter, values: values[..at] + values[at + 1..] })
}

fn Shrinker.narrower_probes(self, fault: Fault) -> List<Probe> {
  (probe, records) = (fault.probe, @baseline.records[..])
  subjects = Set.of(fault.contradiction.subjects)
  var anchors = List<Record>()
  for record in records {
    if anchors.size == anchors_to_try { break }
    if subjects.is_empty() or subjects.has(record.id) { anchors.push(record) }
  }

  // Another filter on the same array could change which elements meet the probe's own.
  in_use =
    probe.reads().flat_map(one => one.search.filters.map(filter => "{whole_field(filter.field)}"))
  var filters = List<Filter>()
  for offer in sample.offers(@reader.description) {
    if in_use.has(whole_field(offer.field)) { continue }
    for anchor in anchors { filters.push_unique(offer.filter_from(anchor) else continue) }
  }

  // A symptom that falls at the edge of a page needs more than one page.
  fewest = if subjects.is_empty() { probe.page_size + 1 } else { 1 }
  filters
    .map(filter => Probe { ..probe, search: probe.search.narrowed(filter) })
    .map(narrower => (sample.expected_count(narrower.search, records), narrower))
    .filter(((count, _)) => count >= fewest)
    .sorted_by(((count, _)) => count)
    .first_items(filters_to_try)
    .map(((_, narrower)) => narrower)
}

fn whole_field(path: Str) -> Str { array_of(path) else path }
