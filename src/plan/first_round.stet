// The first round, whose values are sampled from the baseline's records. It tries paging, then each
// sort and each filter by itself, which has to be seen to work, and then mixes of them.
part of plan

// A stage that has a subject tries just that one, which has to be seen to work.
pub data Stage { probes: List<Probe>, subject: Subject? = none }
pub type Subject = filter(Offer) | sort(Sort)

// The first probe compares the sorted list with the unsorted one.
pub spec fn starts_unsorted(sort: Sort, probes: [Probe]) -> Bool {
  opaque
  probes is [first, ..] and first.search == Search { sort } and first.relation is :resorted(none)
}

pub spec fn resizes(probes: [Probe], search: Search) -> Bool {
  any probe in probes { probe.resizes(search) }
}

pub spec fn Stage.is_ready(self) -> Bool {
  if @subject is some(:sort(sort)) { starts_unsorted(sort, @probes) }
}

// Simple probes come first, and paging before all, so that a fault is known by the time that it
// spoils a more complicated one.
pub fn Planner.first_round(self, seed: Int, random_count: Size) -> List<Stage> {
  claim every offer in @offers { result.any(stage => stage.subject == :filter(offer)) }
  claim every sort in @sorts { result.any(stage => stage.subject == :sort(sort)) }
  claim every stage in result { stage.is_ready() }

  // The first stage tries paging on the plain list and under each sort.
  claim not result.is_empty()
  claim if @max_size > 1 {
    resizes(result[0].probes, Search {})
      and every sort in @sorts { resizes(result[0].probes, Search { sort }) }
  }

  var rng = random.new(seed)
  spreads = @offers.map(offer => offer.spread(@records, edit rng))
  grouped = @offers.map(offer => groups.choose(offer, @records, edit rng))
  var stages: List<Stage> = [Stage { probes: @paging_probes(spreads) }]
  for sort in @sorts {
    invariant every stage in stages { stage.is_ready() }

    stages.push(Stage { probes: @sort_probes(sort), subject: :sort(sort) })
  }

  var word_probes = List<Probe>(), words = List<Filter>()
  for index, offer in @offers {
    var probes = spreads[index].flat_map(filter => @filter_probes(filter))
    if offer.unshared_word(spreads[index], @records) is some(word) {
      probes.append(@filter_probes(word))
      word_probes.append(@beside_others(word, spreads))
      words.push(word)
    }

    probes.append(@group_probes(grouped[index]))
    stages.push(Stage { probes, subject: :filter(offer) })
  }

  var mixed = @pair_probes(edit rng) + @sorted_filter_probes(spreads) + word_probes
  groups_sent = grouped.flat_map(filters => filters)
  singles_sent = spreads.flat_map(filters => filters) + words
  mixed.append(@beside_groups(groups_sent, singles_sent, edit rng))
  for _ in 0..random_count { mixed.push(@random_probe(groups_sent, edit rng)) }
  stages + [Stage { probes: mixed }]
}

// For a filter that its stage didn't show at work.
pub fn Planner.spare_value_probes(self, offer: Offer) -> List<Probe> {
  @relate(Search {}, offer.spares(@records).map(filter => Relation.narrowed(filter)))
}

// For a filter that its stage didn't show heeding several values. The Bool is whether the limit on
// spares left any out.
pub fn Planner.spare_group_probes(self, offer: Offer) -> (List<Probe>, Bool) {
  spares = groups.spares(offer, @records, sample.spares_per_filter + 1)
  sent = spares.first_items(sample.spares_per_filter)
  (@relate(Search {}, sent.map(group => Relation.combined(group))), sent.size < spares.size)
}

// Whether the limit on spares leaves something unsent, after them and the stage's own `probes`.
pub fn Planner.leaves_unsent(self, offer: Offer, probes: [Probe]) -> Bool {
  sampled =
    probes.filter_map(probe => if probe.relation is :narrowed(filter) { filter } else { none })
  offer.has_unsent(@records, sampled + offer.spares(@records))
}

fn Planner.coarse_size(self, search: Search) -> PageSize {
  @size_for(sample.expected_count(search, @records))
}

// The plain list and each sort at two page sizes, and then each filter's widest value.
fn Planner.paging_probes(self, spreads: [List<Filter>]) -> List<Probe> {
  claim if @max_size > 1 {
    resizes(result, Search {}) and every sort in @sorts { resizes(result, Search { sort }) }
  }

  var probes = List<Probe>()
  searches = [Search {}] + @sorts.map(sort => Search { sort })
  for at, search in searches {
    invariant if @max_size > 1 {
      every i in 0..at { resizes(probes, searches[i]) }
    }

    probes.push_unique(@resize(search, fine_size(@records.size, @max_size)))
    probes.push_unique(@resize(search, @coarse_size(search)))
  }

  for spread in spreads {
    widest = Search { filters: copy spread.last_items(1) }
    probes.push(@resize(widest, @coarse_size(widest)))
  }

  probes
}

// The sorted list beside the unsorted one, and beside its opposite.
fn Planner.sort_probes(self, sort: Sort) -> List<Probe> {
  claim starts_unsorted(sort, result)

  @relate(Search { sort }, @resortings(sort))
}

// The unsorted list comes first.
fn Planner.resortings(self, sort: Sort) -> List<Relation> {
  opposites = @sorts.filter(other => other.field == sort.field and other.is_descending)
  [Relation.resorted(none)]
    + opposites.filter(other => other != sort).map(other => Relation.resorted(other))
}

table divides(low: Operator, high: Operator) -> Bool {
  :below or :at_most | :at_least or :above => true
  :equals            | :not_equals         => true
  _                  | _                   => false
}

fn Planner.narrowings(self, filter: Filter) -> List<Relation> {
  var relations: List<Relation> = [:narrowed(filter)]
  for offer in @offers {
    if offer.field == filter.field and divides(filter.operator, offer.operator) {
      high = Filter { ..filter, param: offer.param, operator: offer.operator }
      relations.push(:divided(Divide { low: filter, high }))
    }
  }

  relations
}

fn Planner.filter_probes(self, filter: Filter) -> List<Probe> {
  @relate(Search {}, @narrowings(filter))
}

// Paging with each group of values, and then each group in several orders.
fn Planner.group_probes(self, filters: [Filter]) -> List<Probe> {
  searches = filters.map(filter => Search { filters: [filter] })
  orders = filters.flat_map(groups.rotations)
  searches.map(search => @resize(search, @coarse_size(search)))
    + @relate(Search {}, orders.map(filter => Relation.combined(filter)))
}

// The filter added to the widest value of each other filter, and to each sort.
fn Planner.beside_others(self, filter: Filter, spreads: [List<Filter>]) -> List<Probe> {
  others = spreads.filter_map(spread => spread.last()).filter(other => other.param != filter.param)
  searches = others.map(other => Search { filters: [other] }) + @sorts.map(sort => Search { sort })
  searches.flat_map(search => @relate(search, [:narrowed(copy filter)]))
}

// Every two filters, each added to the other.
fn Planner.pair_probes(self, edit rng: Rng) -> List<Probe> {
  var probes = List<Probe>()
  for index, first in @offers {
    for second in @offers[index + 1..] {
      pair = sample.combine([first, second], @records, edit rng)
      probes.append(@each_beside_other(pair[0], pair[1]))
      if sample.in_one_element(first, second, @records, edit rng) is some([one, other]) {
        probes.append(@each_beside_other(one, other))
      }
    }
  }

  probes
}

fn Planner.each_beside_other(self, one: Filter, other: Filter) -> List<Probe> {
  @relate(Search { filters: [one] }, [:narrowed(other)])
    + @relate(Search { filters: [other] }, [:narrowed(one)])
}

// Two and three values of each filter that takes several, under each sort and beside each other
// filter. That one has one value, and then several if it takes them.
fn Planner.beside_groups(self, grouped: [Filter], singles: [Filter], edit rng: Rng) -> List<Probe> {
  if grouped.is_empty() { return [] }

  scored = rng.sample(@records, sample.records_to_score)
  var probes = List<Probe>()
  for index, offer in @offers {
    own = sent_to(offer, grouped)
    for alike in own.chunks_by(filter => filter.values.size) {
      probes.append(@under_sorts(alike, scored))
      for other in @offers {
        if other != offer {
          probes.append(@best_pair_probes(alike, sent_to(other, singles), scored))
        }
      }
    }

    for other in @offers[index + 1..] {
      probes.append(@best_pair_probes(own, sent_to(other, grouped), scored))
    }
  }

  probes
}

fn sent_to(offer: Offer, filters: [Filter]) -> List<Filter> {
  filters.filter(filter => filter.param == offer.param)
}

fn Planner.under_sorts(self, choices: [Filter], scored: [Record]) -> List<Probe> {
  searches = choices.map(filter => Search { filters: [filter] })
  groups.best_searches(searches, scored).flat_map(best => @sorts.flat_map(sort => {
    [@resize(Search { filters: copy best.filters, sort }, @coarse_size(best))]
      + @relate(Search { sort }, [:narrowed(best.filters[0])])
  }))
}

fn Planner.best_pair_probes(
  self,
  ones: [Filter],
  others: [Filter],
  scored: [Record],
) -> List<Probe> {
  searches = ones.flat_map(one => others.map(other => Search { filters: [one, other] }))
  groups.best_searches(searches, scored)
    .flat_map(best => @each_beside_other(best.filters[0], best.filters[1]))
}

// Every filter under every sort, with the value that comes nearest to keeping half of the list.
fn Planner.sorted_filter_probes(self, spreads: [List<Filter>]) -> List<Probe> {
  halvings = spreads.filter_map(spread => {
    Relation.narrowed(try spread.min_by(filter => {
      (2 * sample.expected_count(Search { filters: [filter] }, @records) - @records.size).abs()
    }))
  })

  @sorts.flat_map(sort => @relate(Search { sort }, halvings))
}

// Mixes up to four filters with a sort, a page size and a relation.
fn Planner.random_probe(self, grouped: [Filter], edit rng: Rng) -> Probe {
  count = rng.between(2, 4)
  chosen = rng.sample(@offers, count)
  var search = Search { filters: sample.combine(chosen, @records, edit rng) }
  for at, offer in chosen {
    own = sent_to(offer, grouped)
    if not own.is_empty() and rng.chance(0.5) { search.filters[at] = own[rng.below(own.size)] }
  }

  if rng.chance(0.6) { search.sort = rng.choice(@sorts) }

  var choices: List<Probe> = [@resize(search, @coarse_size(search))]
  if search.sort is some(sort) { choices.append(@relate(search, @resortings(sort))) }
  if search.filters.pop() is some(last) {
    // A divide adds filters on this field, which mustn't be in the query already.
    search.filters.retain(filter => filter.field != last.field)
    choices.append(@relate(search, @narrowings(last)))
  }

  choices[rng.below(choices.size)]
}
