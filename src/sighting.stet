// Decides whether a filter was seen to work. Its answers may agree just because it did nothing.
import ./listing { Listing, Reader }
import ./probe { Probe }

// What one filter has been seen to do by itself, with any of its values.
pub type FilterSighting { param: Text, has_listed: Bool = false, has_left_out: Bool = false }

pub fn FilterSighting.new(param: Str) -> FilterSighting { FilterSighting { param } }

// `probe` adds the filter to the plain list, and `listings` has its answers.
pub fn FilterSighting.note(edit self, probe: Probe, listings: [Listing], reader: Reader) {
  if probe.relation is not :narrowed(_) { return }
  if not listings[1].rows().is_empty() { @has_listed = true }
  if @has_left_out { return }

  // A write between two reads can hide a record too, so the same one has to be left out again.
  ids = left_out(listings)
  if not ids.is_empty() { @has_left_out = ids.has_any(left_out(probe.read(reader))) }
}

fn left_out(listings: [Listing]) -> Set<Text> {
  Set.of(listings[1].lacks_from(listings[0]).map(row => row.record.id))
}

// Says why the filter doesn't count as checked, unless it does.
pub fn FilterSighting.doubt(self) -> Text? {
  unseen(@has_listed, @has_left_out).map(deed => "the filter {@param} was never seen to {deed}")
}

table unseen(has_listed: Bool, has_left_out: Bool) -> Str? {
  true  | true  => none
  true  | false => "leave a record out"
  false | true  => "list a record"
  false | false => "list a record, or to leave one out"
}
