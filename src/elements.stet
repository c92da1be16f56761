// Two filters on one array may have to be met by the same element, or not. Both are correct, so a
// record is only held against a service if it's wrong either way.
import ./description { array_of }
import ./search { Element, Filter, Record, Search, Verdict }

// Whether the record passes `filter`, which is one of the search's own, whichever elements have to
// meet it.
pub fn surely_passes(search: Search, filter: Filter, record: Record) -> Bool {
  if filter.verdict(record) is not :matches { return false }
  array = array_of(filter.field) else return true
  var related = on_array(search, array)
  if related.all(one => one.field == filter.field) {
    if needs_several_elements(filter) { return true }
    related.retain(one => not needs_several_elements(one))
  }

  if related.size < 2 { return true }

  // The same elements might have to hold every pairing of their values.
  if related.count(needs_several_elements) > 1 { return false }

  elements = record.arrays[array]
  common = elements.filter(element => related.all(one => meets(element, one) is :matches))
  (elements.is_empty() or not common.is_empty())
    and related.all(
      one => one.verdict(record) is :matches and one.verdict_among(common) is :matches
    )
}

pub fn surely_lists(search: Search, record: Record) -> Bool {
  search.filters.all(filter => surely_passes(search, filter, record))
}

// Whether a service may overlook what `none_of` rules out in one of the array's objects, since
// another meets it along with a filter on a different member.
pub fn may_overlook(search: Search, filter: Filter, record: Record) -> Bool {
  if filter.operator is not :none_of { return false }
  array = array_of(filter.field) else return false
  elements = record.arrays.get(array) else return false
  related = on_array(search, array)
  related.any(one => one.field != filter.field)
    and elements.any(element => related.all(one => meets(element, one) is not :ruled_out))
}

fn needs_several_elements(filter: Filter) -> Bool {
  filter.operator is :all_of and filter.values.size > 1
}

fn on_array(search: Search, array: Str) -> List<Filter> {
  search.filters.filter(filter => array_of(filter.field) == array)
}

// An element does its part for `all_of` by having one of the values.
fn meets(element: Element, filter: Filter) -> Verdict {
  if filter.operator is not :all_of { return filter.verdict_among([element]) }
  Filter { ..filter, operator: :any_of }.verdict_among([element])
}
