// Notes which records each filter really lists. That can't be told from the records for a search, a
// range on a text or a null, so values that were only sampled may show nothing.
import /src/baseline { was_never_stopped }
import /src/listing { Listing, Read }
import /src/reader { Reader }
import /src/search { Filter, Record, Search }
import ./sample { Offer }

// What a filter listed by itself, with one value. `has` goes by the baseline's positions, and
// `holder` is that of a record with this very value.
pub data Reach { filter: Filter, has: List<Bool>, count: Int, holder: Int? }

// How many records are in both lists.
pub fn Reach.shared_with(self, other: Reach) -> Int {
  var shared = 0
  for at, is_listed in @has {
    if is_listed and other.has[at] { shared += 1 }
  }

  shared
}

pub fn Reach.lists_value_of(self, other: Reach) -> Bool { other.holder is some(at) and @has[at] }

pub type Survey {
  pub readonly records: [Record],
  reader: read Reader,
  positions: Map<Text, Int>,
  // By each filter's parameter and value. It's none where the list didn't come whole.
  reaches: Map<(Text, Text), Reach?> = Map(),
}

// `records` is the baseline's.
pub fn Survey.new(records: [Record], reader: Reader) -> Survey {
  var positions = Map<Text, Int>()
  for at, record in records { positions[record.id] = at }
  Survey { records, reader, positions }
}

fn key_of(filter: Filter) -> (Text, Text) { (filter.param, filter.value().written) }

pub fn Survey.note(edit self, listings: [Listing]) {
  for listing in listings {
    [filter] = listing.search.filters else continue
    if filter.values.size == 1 { @reaches[key_of(filter)] = @reach_of(filter, listing) }
  }
}

fn Survey.reach_of(self, filter: Filter, listing: Listing) -> Reach? {
  if listing.end is not :complete { return none }

  var has = List.filled(@records.size, false)
  for row in listing.rows() {
    at = @positions.get(row.record.id) else continue

    // A record that was edited since the baseline says nothing about its old value.
    has[at] = written(row.record, filter) == written(@records[at], filter)
  }

  holder = @records.find_where(record => written(record, filter) == filter.value().written)
  Reach { filter, has, count: has.count(is_listed => is_listed), holder }
}

fn written(record: Record, filter: Filter) -> Str? { (try record.values.get(filter.field)).written }

// Asks what the filter lists. Returns false if it was sent before, or its list didn't come whole.
pub fn Survey.learn(edit self, filter: Filter) -> Bool {
  claim if succeeds { was_never_stopped() }

  if @reaches.has(key_of(filter)) { return false }
  page_size = @reader.description.max_page_size()
  @note([@reader.read(Read { search: Search { filters: [filter] }, page_size })])
  @reaches[key_of(filter)] is not none
}

// In the order that they were first sent.
pub fn Survey.known(self, offer: Offer) -> List<read Reach> {
  var found = List<read Reach>()
  for (param, _), noted in @reaches {
    if param == offer.param and noted is some(reach) { found.push(reach) }
  }

  found
}

// If a filter was never seen at work, it has a fault or was sent its spares, and isn't worth more.
pub fn Survey.is_at_work(self, offer: Offer) -> Bool {
  known = @known(offer)
  known.any(reach => reach.count > 0) and known.any(reach => reach.count < @records.size)
}

// A list of each filter, in the pair that scores highest. A pair that won't do has no score, and
// further values are sent until there's one that will.
pub fn Survey.choose_pair<S: Ordered + Copy>(
  edit self,
  one: Offer,
  other: Offer,
  score: fn(Reach, Reach) -> S?,
) -> (Reach, Reach)? {
  claim if succeeds { was_never_stopped() }

  if best(@known(one), @known(other), score) is some(pair) { return pair }
  if not (@is_at_work(one) and @is_at_work(other)) { return none }

  for filter in @likeliest_spares(other, @known(one), first: :left_out) {
    if not @learn(filter) { continue }
    return best(@known(one), @known(other).last_items(1), score) else continue
  }

  for filter in @likeliest_spares(one, @known(other), first: :listed) {
    if not @learn(filter) { continue }
    return best(@known(one).last_items(1), @known(other), score) else continue
  }

  none
}

type Side = listed | left_out

// The offer's spare values, beginning with those of the records that are on the `first` side of one
// of `reaches`.
fn Survey.likeliest_spares(self, offer: Offer, reaches: [read Reach], first: Side) -> List<Filter> {
  is_listed = first is :listed
  positions = List
    .filled_by(@records.size, at => at)
    .sorted_by(at => not reaches.any(reach => reach.has[at] == is_listed))
  offer.spares(positions.map(at => copy @records[at]))
}

fn best<S: Ordered + Copy>(
  ones: [read Reach],
  others: [read Reach],
  score: fn(Reach, Reach) -> S?,
) -> (Reach, Reach)? {
  var scored = List<(S, Int, Int)>()
  for i, one in ones {
    for j, other in others { scored.push((score(one, other) else continue, i, j)) }
  }

  (_, i, j) = try scored.max_by(entry => entry.0)
  (copy ones[i], copy others[j])
}
