// Notes which records each filter really lists. That can't be told from the records for a search, a
// range on a text or a null, so values that were only sampled may show nothing.
import ./baseline { was_never_stopped }
import ./listing { Listing, Read, Reader }
import ./sample { Offer }
import ./search { Filter, Record, Search }

// What a filter listed by itself, with one value. `has` goes by the baseline's positions.
pub data Reach { filter: Filter, has: List<Bool>, count: Int }

pub type Survey {
  pub readonly records: [Record],
  reader: read Reader,
  positions: Map<Text, Int>,
  // By each filter's parameter and value. It's none where the list didn't come whole.
  reaches: Map<(Text, Text), Reach?> = Map(),
}

// `records` is the baseline's.
pub fn Survey.new(records: [Record], reader: Reader) -> Survey {
  var positions = Map<Text, Int>()
  for at, record in records { positions[record.id] = at }
  Survey { records, reader, positions }
}

fn key_of(filter: Filter) -> (Text, Text) { (filter.param, filter.value().written) }

pub fn Survey.note(edit self, listings: [Listing]) {
  for listing in listings {
    [filter] = listing.search.filters else continue
    if filter.values.size == 1 { @reaches[key_of(filter)] = @reach_of(filter, listing) }
  }
}

fn Survey.reach_of(self, filter: Filter, listing: Listing) -> Reach? {
  if listing.end is not :complete { return none }

  var has = List.filled(@records.size, false)
  for row in listing.rows() { has[@positions.get(row.record.id) else continue] = true }
  Reach { filter, has, count: has.count(is_listed => is_listed) }
}

// Asks what the filter lists, unless that's known.
pub fn Survey.learn(edit self, filter: Filter) {
  claim if succeeds { was_never_stopped() }

  if @reaches.has(key_of(filter)) { return }
  page_size = @reader.description.max_page_size()
  @note([@reader.read(Read { search: Search { filters: [filter] }, page_size })])
}

pub fn Survey.known(self, offer: Offer) -> List<read Reach> {
  var found = List<read Reach>()
  for (param, _), noted in @reaches {
    if param == offer.param and noted is some(reach) { found.push(reach) }
  }

  found
}

// A filter that isn't has a fault or has been sent its spares, so it's not worth more values.
pub fn Survey.is_at_work(self, offer: Offer) -> Bool {
  known = @known(offer)
  known.any(reach => reach.count > 0) and known.any(reach => reach.count < @records.size)
}
