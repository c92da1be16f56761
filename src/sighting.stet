// Decides whether a filter or a sort was seen to work. Its answers may agree just because it did
// nothing.
import unicode
import ./baseline { was_never_stopped }
import ./checks/agreement
import ./description { Operator }
import ./listing { Listing }
import ./probe { Probe }
import ./reader { Reader }
import ./search { Search, Sort }
import ./value { Value }

// Fewer texts may run from Z to A by chance in an order of their own, as "low" and "high" do.
const fewest_to_run_backwards = 5

// What one filter has been seen to do by itself, with any of its values.
pub type FilterSighting {
  pub readonly param: Text,
  pub readonly has_listed: Bool = false,
  pub readonly has_left_out: Bool = false,
  pub readonly has_heeded_two: Bool = false,
}

pub fn FilterSighting.new(param: Str) -> FilterSighting { FilterSighting { param } }

// The probe compares the plain list with one that has just this filter.
fn tries_alone(probe: Probe, param: Str) -> Bool {
  probe.search == Search {} and probe.relation is :narrowed(added) and added.param == param
}

// The probe compares two values of just this filter with each alone.
fn tries_pair(probe: Probe, param: Str) -> Bool {
  probe.search == Search {}
    and probe.relation is :combined(pair)
    and pair.param == param
    and pair.values.size == 2
}

// Whether the probe may show something that has to be seen twice running, and hasn't been yet. An
// old list can't stand for the first of those times.
pub fn FilterSighting.awaits(self, probe: Probe) -> Bool {
  (not @has_left_out and tries_alone(probe, @param))
    or (not @has_heeded_two and tries_pair(probe, @param))
}

// `listings` has the plain list, and then one with just this filter.
spec fn is_alone(param: Text, listings: [Listing]) -> Bool {
  listings is [plain, filtered]
    and plain.search.filters.is_empty()
    and filtered.search.filters is [only]
    and only.param == param
}

pub spec fn shows_listed(param: Text, listings: [Listing]) -> Bool {
  opaque
  is_alone(param, listings) and not listings[1].all_records().is_empty()
}

pub spec fn shows_left_out(param: Text, listings: [Listing]) -> Bool {
  opaque
  is_alone(param, listings)
    and any record in listings[0].all_records() { is_left_out(record.id, listings) }
}

spec fn is_left_out(id: Text, listings: [Listing]) -> Bool {
  listings is [plain, filtered]
    and plain.has_id(id)
    and filtered.end is :complete
    and not filtered.has_id(id)
}

// `listings` has the answers to `probe`.
pub fn FilterSighting.note(edit self, probe: Probe, take listings: List<Listing>, reader: Reader) {
  proved require probe.is_answered_by(listings)
  claim @param == old @param
  claim if @has_heeded_two { old @has_heeded_two or shows_heeded(@param, old listings) }
  claim if @has_listed { old @has_listed or shows_listed(@param, old listings) }
  claim if @has_left_out { old @has_left_out or shows_left_out(@param, old listings) }
  claim if @has_left_out and not old @has_left_out {
    any Probe.read(asked, _) returned again {
      asked == probe and any id: Text { is_left_out(id, old listings) and is_left_out(id, again) }
    }
  }

  claim if succeeds { was_never_stopped() }

  if not tries_alone(probe, @param) { return @note_pair(probe, listings, reader) }
  if not listings[1].rows().is_empty() { @has_listed = true }
  if @has_left_out { return }

  // A write between two reads can hide a record too, so the same one has to be left out again.
  ids = left_out(listings)
  if not ids.is_empty() { @has_left_out = ids.has_any(left_out(probe.read(reader))) }
}

// This takes the listings, so that long ones are freed before they're read again.
fn left_out(take listings: List<Listing>) -> Set<Text> {
  proved require listings.size == 2
  claim every id in result { is_left_out(id, old listings) }

  only_in(listings[0], listings[1])
}

// `listings` has the plain list, one with just this filter and two values, and one for each of
// them.
pub spec fn shows_heeded(param: Text, listings: [Listing]) -> Bool {
  opaque
  listings is [_, both, first, second]
    and both.search.filters is [pair]
    and pair.param == param
    and pair.values is [one, other]
    and has_only(first, param, one)
    and has_only(second, param, other)
    and lists_other_records(both, first)
    and lists_other_records(both, second)
    and (pair.operator is not :all_of or not both.all_records().is_empty())
}

spec fn has_only(listing: Listing, param: Text, wanted: Value) -> Bool {
  listing.search.filters is [only]
    and only.param == param
    and only.values is [sent]
    and sent.written == wanted.written
}

spec fn lists_other_records(one: Listing, other: Listing) -> Bool {
  any id: Text { is_only_in(id, one, other) or is_only_in(id, other, one) }
}

spec fn is_only_in(id: Text, wide: Listing, narrow: Listing) -> Bool {
  wide.has_id(id) and narrow.end is :complete and not narrow.has_id(id)
}

fn FilterSighting.note_pair(edit self, probe: Probe, listings: [Listing], reader: Reader) {
  proved require probe.is_answered_by(listings)
  claim @param == old @param
    and @has_listed == old @has_listed
    and @has_left_out == old @has_left_out
  claim if @has_heeded_two { old @has_heeded_two or shows_heeded(@param, listings) }
  claim if succeeds { was_never_stopped() }

  :combined(pair) = probe.relation else return
  if @has_heeded_two or not tries_pair(probe, @param) { return }

  // A write can make two lists differ too, so the same records have to show it again.
  (from_first, from_second) = differences(pair.operator, listings) else return
  (first_again, second_again) = differences(pair.operator, probe.read(reader)) else return
  @has_heeded_two = from_first.has_any(first_again) and from_second.has_any(second_again)
}

// The ids by which a pair's list differs from that of each of its values, if it differs from both.
fn differences(operator: Operator, listings: [Listing]) -> (Set<Text>, Set<Text>)? {
  claim if result is not none {
    listings is [_, both, first, second]
      and lists_other_records(both, first)
      and lists_other_records(both, second)
      and (operator is not :all_of or not both.all_records().is_empty())
  }

  [_, both, first, second] = listings else panic("a pair is compared with each of its values")
  if operator is :all_of and both.rows().is_empty() { return none }

  (from_first, from_second) = if operator is :any_of {
    (only_in(both, first), only_in(both, second))
  } else {
    (only_in(first, both), only_in(second, both))
  }

  if from_first.is_empty() or from_second.is_empty() { none } else { (from_first, from_second) }
}

fn only_in(wide: Listing, narrow: Listing) -> Set<Text> {
  claim every id in result { is_only_in(id, wide, narrow) }

  Set.of(narrow.lacks_from(wide).map(row => row.record.id))
}

// Says why the filter doesn't count as checked, unless it does.
pub fn FilterSighting.doubt(self) -> Text? {
  claim (result is none) == (@has_listed and @has_left_out)

  unseen(@has_listed, @has_left_out).map(deed => "the filter {@param} was never seen to {deed}")
}

table unseen(has_listed: Bool, has_left_out: Bool) -> Str? {
  true  | true  => none
  true  | false => "leave a record out"
  false | true  => "list a record"
  false | false => "list a record, or to leave one out"
}

// What a sorted list shows of its sort. Whether a known order is right is for checks/order to say.
pub type SortSighting =
  | ordered
  | rearranged
  | one_value
  | runs_backwards
  | as_unsorted
  | unsorted_reversed

// `listings` has the whole list under this sort, with two different values, and then unsorted.
pub spec fn shows_sorted(sort: Sort, kind: value.Type, listings: [Listing]) -> Bool {
  opaque
  listings is [sorted, unsorted]
    and sorted.search == Search { sort }
    and unsorted.search == Search {}
    and has_two_values(sorted, sort.field)
    and if SortSighting.of(sort, kind, listings) returns seen { seen is :ordered | :rearranged }
}

spec fn has_two_values(listing: Listing, field: Text) -> Bool {
  any one in listing.all_records() {
    any other in listing.all_records() {
      one.values.get(field) is some(a)
        and other.values.get(field) is some(b)
        and a.written != b.written
    }
  }
}

// Only the service knows how it orders texts, so any order will do but the one it had anyway, or
// the alphabet's the wrong way round.
pub fn SortSighting.of(sort: Sort, kind: value.Type, listings: [Listing]) -> SortSighting {
  claim if result is :ordered | :rearranged { has_two_values(listings[0], sort.field) }

  [sorted, unsorted] = listings else panic("a sort is compared with the unsorted list")
  values = values_in(sorted, sort.field)
  if not kind.has_known_order and is_alphabetical(values, sort.is_descending) { return :ordered }
  if values.all(held => held.may_equal(values[0])) { return :one_value }
  if kind.has_known_order { return :ordered }
  if is_alphabetical(values, not sort.is_descending, fewest_to_run_backwards) {
    return :runs_backwards
  }

  ids = agreement.shared_ids(sorted, unsorted, sort.field)
  unsorted_ids = agreement.shared_ids(unsorted, sorted, sort.field)
  if ids == unsorted_ids { return :as_unsorted }
  if ids == unsorted_ids.reversed() { :unsorted_reversed } else { :rearranged }
}

fn values_in(listing: Listing, field: Str) -> List<Value> {
  claim every held in result {
    any record in listing.all_records() { record.values.get(field)?.written == held.written }
  }

  var values = List<Value>()
  for row in listing.rows() { values.push(row.record.values.get(field) else continue) }
  values
}

// The ways to put texts in alphabetical order. The last two ignore case, accents and punctuation.
type Alphabet = bytes | no_case | word_by_word | letter_by_letter

fn Alphabet.key(self, text: Str) -> Text {
  match self {
    :bytes => text
    :no_case => unicode.lower(text)
    :word_by_word => text.words().map(letters).filter(word => not word.is_empty()).join(" ")
    :letter_by_letter => letters(text)
  }
}

fn letters(text: Str) -> Text {
  var kept = ""
  for char in value.fold(text).chars {
    if not unicode.is_punctuation_or_symbol(char) { kept.push_char(char) }
  }

  kept
}

// Texts that are all tied are in order however they come, which shows nothing.
fn is_alphabetical(values: [Value], is_descending: Bool, fewest_different: Int = 2) -> Bool {
  claim if result { values[0].written != values[values.size - 1].written }

  Alphabet.all.any(alphabet => {
    var keys = values.map(held => alphabet.key(held.written))
    if is_descending { keys.reverse() }
    keys.is_sorted() and keys.first() != keys.last() and Set.of(keys).size >= fewest_different
  })
}

// Says why the sort doesn't count as checked, unless it does.
pub fn SortSighting.doubt(self, sort: Sort) -> Text? {
  claim (result is none) == (self is :ordered | :rearranged)

  (direction, ends) = if sort.is_descending {
    ("descending", "A to Z")
  } else {
    ("ascending", "Z to A")
  }

  lists = "the {direction} sort by {sort.field} lists the records"
  match self {
    :ordered | :rearranged => none
    :one_value => "the sort by {sort.field} had fewer than two different values to put in order"
    :runs_backwards => "the {direction} sort by {sort.field} runs backwards, from {ends}. "
      + "If the service means that, swap the two queries in the description"
    :as_unsorted => "{lists} just as the unsorted list does"
    :unsorted_reversed => "{lists} exactly backwards from the unsorted list"
  }
}
