// Chooses the values for filters, from the service's real records.
import random { Rng }
import unicode
import /src/description { Description, Operator, array_of }
import /src/elements
import /src/search { Filter, Record, Search }
import /src/value { Value }

const values_per_filter = 5
pub const spares_per_filter = 100
const tries_per_combination = 12
pub const records_to_score = 300

// A filter that the service supports, and that has no value yet.
pub data Offer { param: Text, field: Text, operator: Operator, separator: Text? = none }

pub fn offers(description: Description) -> List<Offer> {
  claim every _, field in description.fields {
    every param, usage in field.filters {
      result.any(offer => offer.param == param and offer.operator == usage.operator())
    }
  }

  var found = List<Offer>()
  for field, described in description.fields {
    for param, usage in described.filters {
      found.push(Offer { param, field, operator: usage.operator(), separator: usage.separator() })
    }
  }

  found
}

// The filter with this record's value, with its longest word, or with one of its elements.
pub fn Offer.filter_from(self, record: Record) -> Filter? {
  if array_of(@field) is not none { return @with_value(try @values_in(record).first()) }

  held = try record.values.get(@field)
  var chosen = held
  if @operator is :contains | :search {
    chosen = try Value.parse(:text, try words(held.written).max_by(word => word.size))
  }

  if @can_send(chosen.written) { @with_value(chosen) } else { none }
}

// Services often trim a parameter, and ignore an empty one, so such values aren't used.
fn Offer.can_send(self, written: Str) -> Bool {
  claim if result and @separator is some(separator) and not separator.is_empty() {
    not written.contains(separator)
  }

  // This also finds a value that ends as the separator starts, as "a|" does before "||".
  is_split =
    @separator is some(separator) and "{written}{separator}".find_bytes(separator) != written.size
  not is_split and not written.is_empty() and unicode.trim(written) == written
}

// Those of the record's values that can be sent.
pub fn Offer.values_in(self, record: Record) -> List<read Value> {
  var held = record.held(@field) else return []
  held.retain(one => @can_send(one.written))
  held
}

pub fn Offer.with_value(self, chosen: Value) -> Filter { @with_values([chosen]) }

pub fn Offer.with_values(self, take values: search.Values) -> Filter {
  Filter { param: @param, field: @field, operator: @operator, values, separator: @separator }
}

pub fn Offer.has_value_in(self, records: [Record]) -> Bool {
  records.any(record => @filter_from(record) is not none)
}

// Punctuation is left out, since it often has a meaning of its own in a search. An accent or a
// vowel sign stays with its letter.
fn words(text: Str) -> List<Text> {
  var spaced = ""
  for grapheme in unicode.graphemes(text) {
    is_in_word = grapheme.chars.any(char => unicode.is_letter(char) or unicode.is_digit(char))
    spaced.add(if is_in_word { grapheme } else { " " })
  }

  spaced.words().map(word => "{word}")
}

// The filter with its field's lowest value, its highest and a few others. Those that should find
// the fewest records come first, as they make the shortest examples.
pub fn Offer.spread(self, records: [Record], edit rng: Rng) -> List<Filter> {
  all = if array_of(@field) is none {
    records.filter_map(record => @filter_from(record))
  } else {
    records.flat_map(record => @filters_from(record))
  }

  var lowest = all.first() else return []
  var highest = lowest
  for filter in all {
    if filter.value().compare(lowest.value()) == :less { lowest = filter }
    if filter.value().compare(highest.value()) == :greater { highest = filter }
  }

  var chosen: List<Filter> = [lowest]
  chosen.push_unique(highest)
  distinct = Map.of(all, filter => (filter.value().written, filter)).values()
  for filter in rng.sample(distinct, values_per_filter) { chosen.push_unique(filter) }
  chosen.truncate(values_per_filter)
  chosen.sorted_by(filter => expected_count(Search { filters: [filter] }, records))
}

// If every text has each word of `spread`, as "Product 1" and "Product 2" do, a service could
// ignore them all and still be right. This finds the longest word that some text lacks.
pub fn Offer.unshared_word(self, spread: [Filter], records: [Record]) -> Filter? {
  if @operator is not :contains | :search { return none }
  texts = records.filter_map(record => record.values.get(@field)?.written)
  folded = texts.map(text => value.fold(text))
  if spread.any(filter => any_lacks(folded, filter.value().written)) { return none }

  longest_first = Set.of(texts.flat_map(text => words(text))).keys().sorted_by(word => -word.size)
  @with_spare_word(try longest_first.first_where(word => any_lacks(folded, word)))
}

fn any_lacks(folded_texts: [Text], word: Str) -> Bool {
  folded = value.fold(word)
  folded_texts.any(text => not text.contains(folded))
}

// More values, for a filter that its spread didn't show at work. Only the service knows how it
// searches and collates, so any may be the one that does.
pub fn Offer.spares(self, records: [Record]) -> List<Filter> {
  var found = List<Filter>(), seen = Set<Text>()
  for record in records {
    for filter in @filters_from(record) {
      if seen.add(filter.value().written) { found.push(filter) }
      if found.size == spares_per_filter { return found }
    }
  }

  found
}

// The values or words that several records have, each with how many, and the commonest first.
pub fn Offer.commonest(self, records: [Record]) -> List<(Filter, Int)> {
  var holders = Map<Text, Int>(), shared = List<Filter>()
  for record in records {
    for written, filter in Map.of(@filters_from(record), one => (one.value().written, one)) {
      holders.increment(written)
      if holders[written] == 2 { shared.push(filter) }
    }
  }

  shared.sort_by(filter => -holders[filter.value().written])
  shared.first_items(spares_per_filter).map(filter => (filter, holders[filter.value().written]))
}

// Whether the records have a value or a word for this filter that isn't among `sent`.
pub fn Offer.has_unsent(self, records: [Record], sent: [Filter]) -> Bool {
  written = Set.of(sent.map(filter => filter.value().written))
  records.any(
    record => @filters_from(record).any(filter => not written.has(filter.value().written))
  )
}

fn Offer.filters_from(self, record: Record) -> List<Filter> {
  if @operator is not :contains | :search {
    return @values_in(record).map(held => @with_value(held))
  }

  text = record.values.get(@field)?.written else return []
  var pieces = words(text)
  if @operator is :contains and pieces.join(" ") == text { pieces.push(text) }
  pieces.filter_map(piece => @with_spare_word(piece))
}

// The filter with a word, or a whole text, that a correct service may refuse.
fn Offer.with_spare_word(self, piece: Str) -> Filter? {
  chosen = try Value.parse(:text, piece)
  Filter { ..@with_value(chosen), excuse: :spare_word }
}

pub fn expected_count(search: Search, records: [Record]) -> Int {
  records.count(record => not search.rules_out(record))
}

// Gives each offer a value, so that if possible some record passes them all, and each makes a
// difference. Otherwise a service could ignore one and still be right. Some record has to have a
// value for each offer.
pub fn combine(wanted: [Offer], records: [Record], edit rng: Rng) -> List<Filter> {
  if wanted.is_empty() { return [] }

  scored = rng.sample(records, records_to_score)
  tries = List.filled_by(tries_per_combination, _ => around_anchor(wanted, records, edit rng))
  tries.max_by(filters => score(filters, scored)) else panic("there's always a try")
}

// Values for two filters on one array, which some element meets together. With others, a service
// could list nothing and still be right.
pub fn in_one_element(one: Offer, other: Offer, records: [Record], edit rng: Rng) -> List<Filter>? {
  if (try array_of(one.field)) != array_of(other.field) { return none }

  for _ in 0..tries_per_combination {
    both = Search { filters: around_anchor([one, other], records, edit rng) }
    if records.any(record => elements.surely_lists(both, record)) { return both.filters }
  }

  none
}

// Keeping one record inside every range means that a range's ends are never the wrong way round,
// which a correct service may refuse.
fn around_anchor(wanted: [Offer], records: [Record], edit rng: Rng) -> List<Filter> {
  start = rng.below(records.size)
  wanted.map(offer => {
    (anchor, own) = offer.next_filter(records, start)
    (_, other) = offer.next_filter(records, rng.below(records.size))
    if other.verdict(records[anchor]) is :matches { other } else { own }
  })
}

// The first record from `start` on that has a value for this offer, and the filter with that value.
fn Offer.next_filter(self, records: [Record], start: Int) -> (Int, Filter) {
  for step in 0..records.size {
    at = (start + step) % records.size
    if @filter_from(records[at]) is some(filter) { return (at, filter) }
  }

  panic("no record has a value for the offer")
}

// Counts the kinds of record that there are: those that pass every filter, and for each filter,
// those that fail it alone.
pub fn score(filters: [Filter], records: [Record]) -> Int {
  var kinds = Set<List<Bool>>()
  for record in records {
    failed = filters.map(filter => filter.verdict(record) is :ruled_out)
    if failed.count(is_failed => is_failed) <= 1 { kinds.add(failed) }
  }

  kinds.size
}
