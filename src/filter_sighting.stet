// Decides whether a filter was seen to work. Its answers may agree just because it did nothing.
import ./baseline { was_never_stopped }
import ./description { Operator }
import ./listing { Listing }
import ./probe { Probe }
import ./reader { Reader }
import ./search { Search }
import ./value { Value }

// What one filter has been seen to do by itself, with any of its values.
pub type FilterSighting {
  pub readonly param: Text,
  pub readonly has_listed: Bool = false,
  pub readonly has_left_out: Bool = false,
  pub readonly has_heeded_two: Bool = false,
}

pub fn FilterSighting.new(param: Str) -> FilterSighting { FilterSighting { param } }

// Every filter has to be seen at work, and one that takes several values to heed two.
pub type Goal = at_work | heeds_two

pub fn FilterSighting.has_met(self, goal: Goal) -> Bool {
  match goal {
    :at_work => @has_listed and @has_left_out
    :heeds_two => @has_heeded_two
  }
}

// The probe compares the plain list with one that has just this filter.
fn tries_alone(probe: Probe, param: Str) -> Bool {
  probe.search == Search {} and probe.relation is :narrowed(added) and added.param == param
}

// The probe compares two values of just this filter with each alone.
fn tries_two_values(probe: Probe, param: Str) -> Bool {
  probe.search == Search {}
    and probe.relation is :combined(group)
    and group.param == param
    and group.values.size == 2
}

// Whether the probe may show something that has to be seen twice running, and hasn't been yet. An
// old list can't stand for the first of those times.
pub fn FilterSighting.awaits(self, probe: Probe) -> Bool {
  (not @has_left_out and tries_alone(probe, @param))
    or (not @has_heeded_two and tries_two_values(probe, @param))
}

// The record is in `wide`, and `narrow` was read to its end without it.
spec fn is_only_in(id: Text, wide: Listing, narrow: Listing) -> Bool {
  wide.has_id(id) and narrow.end is :complete and not narrow.has_id(id)
}

// `listings` has the plain list, and then one with just this filter.
spec fn is_alone(param: Text, listings: [Listing]) -> Bool {
  listings is [plain, filtered]
    and plain.search.filters.is_empty()
    and filtered.search.filters is [only]
    and only.param == param
}

pub spec fn shows_listed(param: Text, listings: [Listing]) -> Bool {
  opaque
  is_alone(param, listings) and not listings[1].all_records().is_empty()
}

pub spec fn shows_left_out(param: Text, listings: [Listing]) -> Bool {
  opaque
  is_alone(param, listings)
    and any record in listings[0].all_records() { is_only_in(record.id, listings[0], listings[1]) }
}

// `listings` has the answers to `probe`.
pub fn FilterSighting.note(edit self, probe: Probe, take listings: List<Listing>, reader: Reader) {
  proved require probe.is_answered_by(listings)
  claim @param == old @param
  claim if @has_heeded_two { old @has_heeded_two or shows_heeded(@param, old listings) }
  claim if @has_listed { old @has_listed or shows_listed(@param, old listings) }
  claim if @has_left_out { old @has_left_out or shows_left_out(@param, old listings) }
  claim if @has_left_out and not old @has_left_out {
    any Probe.read(asked, _) returned again {
      asked == probe
        and (old listings) is [plain, filtered]
        and again is [plain_again, filtered_again]
        and any id: Text {
          is_only_in(id, plain, filtered) and is_only_in(id, plain_again, filtered_again)
        }
    }
  }

  claim if succeeds { was_never_stopped() }

  if not tries_alone(probe, @param) { return @note_two_values(probe, listings, reader) }
  if not listings[1].rows().is_empty() { @has_listed = true }
  if @has_left_out { return }

  // A write between two reads can hide a record too, so the same one has to be left out again.
  ids = left_out(listings)
  if not ids.is_empty() { @has_left_out = ids.has_any(left_out(probe.read(reader))) }
}

// This takes the listings, so that long ones are freed before they're read again.
fn left_out(take listings: List<Listing>) -> Set<Text> {
  proved require listings.size == 2
  claim every id in result { is_only_in(id, (old listings)[0], (old listings)[1]) }

  only_in(listings[0], listings[1])
}

// `listings` has the plain list, one with just this filter and two values, and one for each of
// them.
pub spec fn shows_heeded(param: Text, listings: [Listing]) -> Bool {
  opaque
  listings is [_, both, first, second]
    and both.search.filters is [group]
    and group.param == param
    and group.values is [one, other]
    and has_only(first, param, one)
    and has_only(second, param, other)
    and lists_other_records(both, first)
    and lists_other_records(both, second)
    and (group.operator is not :all_of or not both.all_records().is_empty())
}

spec fn has_only(listing: Listing, param: Text, wanted: Value) -> Bool {
  listing.search.filters is [only]
    and only.param == param
    and only.values is [sent]
    and sent.written == wanted.written
}

spec fn lists_other_records(one: Listing, other: Listing) -> Bool {
  any id: Text { is_only_in(id, one, other) or is_only_in(id, other, one) }
}

fn FilterSighting.note_two_values(edit self, probe: Probe, listings: [Listing], reader: Reader) {
  proved require probe.is_answered_by(listings)
  claim @param == old @param
    and @has_listed == old @has_listed
    and @has_left_out == old @has_left_out
  claim if @has_heeded_two { old @has_heeded_two or shows_heeded(@param, listings) }
  claim if succeeds { was_never_stopped() }

  :combined(group) = probe.relation else return
  if @has_heeded_two or not tries_two_values(probe, @param) { return }

  // A write can make two lists differ too, so the same records have to show it again.
  (from_first, from_second) = differences(group.operator, listings) else return
  (first_again, second_again) = differences(group.operator, probe.read(reader)) else return
  @has_heeded_two = from_first.has_any(first_again) and from_second.has_any(second_again)
}

// The ids by which the list for two values differs from that for each, if it differs from both.
fn differences(operator: Operator, listings: [Listing]) -> (Set<Text>, Set<Text>)? {
  claim if result is not none {
    listings is [_, both, first, second]
      and lists_other_records(both, first)
      and lists_other_records(both, second)
      and (operator is not :all_of or not both.all_records().is_empty())
  }

  [_, both, first, second] = listings else panic("a group is compared with each of its values")
  if operator is :all_of and both.rows().is_empty() { return none }

  (from_first, from_second) = if operator is :any_of {
    (only_in(both, first), only_in(both, second))
  } else {
    (only_in(first, both), only_in(second, both))
  }

  if from_first.is_empty() or from_second.is_empty() { none } else { (from_first, from_second) }
}

fn only_in(wide: Listing, narrow: Listing) -> Set<Text> {
  claim every id in result { is_only_in(id, wide, narrow) }

  Set.of(narrow.lacks_from(wide).map(row => row.record.id))
}
