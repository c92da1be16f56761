// A service may refuse a range that has no room. If it's only ever sent those, as it may be for a
// text or a field with few values, it could refuse every range and pass.
import ./baseline { was_never_stopped }
import ./listing { Listing, Read, Reader }
import ./probe { Probe }
import ./sample { Offer }
import ./search { Filter, Record, Search }
import ./value { Value }

// Two filters on one field.
pub data Range { low: Offer, high: Offer }

pub fn among(offers: [Offer]) -> List<Range> {
  offers
    .flat_map(low => offers.map(high => Range { low, high }))
    .filter(range => range.low.field == range.high.field)
    .filter(range => search.are_ends(range.low.operator, range.high.operator))
}

// Returns a probe of this range with room in it, if the service refuses it with none.
pub fn Range.probe_with_room(self, records: [Record], reader: Reader) -> Probe? {
  claim if succeeds { was_never_stopped() }

  values = records.filter_map(record => copy (try @low.filter_from(record)).value())
  one = try values.first()
  other = try values.first_where(held => not held.may_equal(one))
  empty = Search { filters: [@low.with_value(one), @high.with_value(one)] }
  if not empty.has_empty_range(reader.description) { return none }
  if read_all(empty, reader).pages.first()?.status is not some(400 | 422) { return none }

  // Only the service knows which of two texts is the lower, and a broken filter doesn't say.
  is_lower = @lists(one, other, reader)
  if is_lower == @lists(other, one, reader) { return none }

  (from, to) = if is_lower { (one, other) } else { (other, one) }
  Probe {
    search: Search { filters: [@high.with_value(to)] },
    page_size: reader.description.max_page_size(),
    relation: :narrowed(@low.with_value(from)),
  }
}

// Whether the high end alone, at `bound`, lists a record that has the value `held`.
fn Range.lists(self, held: Value, bound: Value, reader: Reader) -> Bool {
  claim if succeeds { was_never_stopped() }

  listing = read_all(Search { filters: [@high.with_value(bound)] }, reader)
  listing.rows().any(row => row.record.values.get(@high.field)?.written == held.written)
}

fn read_all(search: Search, reader: Reader) -> Listing {
  reader.read(Read { search, page_size: reader.description.max_page_size() })
}
