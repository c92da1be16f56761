// Decides whether a filter or a sort was seen to work. Its answers may agree just because it did
// nothing.
import unicode
import ./checks/agreement
import ./listing { Listing, Reader }
import ./probe { Probe }
import ./search { Sort }
import ./value { Value }

// What one filter has been seen to do by itself, with any of its values.
pub type FilterSighting { param: Text, has_listed: Bool = false, has_left_out: Bool = false }

pub fn FilterSighting.new(param: Str) -> FilterSighting { FilterSighting { param } }

// `probe` adds the filter to the plain list, and `listings` has its answers.
pub fn FilterSighting.note(edit self, probe: Probe, take listings: List<Listing>, reader: Reader) {
  if probe.relation is not :narrowed(_) { return }
  if not listings[1].rows().is_empty() { @has_listed = true }
  if @has_left_out { return }

  // A write between two reads can hide a record too, so the same one has to be left out again.
  ids = left_out(listings)
  if not ids.is_empty() { @has_left_out = ids.has_any(left_out(probe.read(reader))) }
}

// This takes the listings, so that long ones are freed before they're read again.
fn left_out(take listings: List<Listing>) -> Set<Text> {
  Set.of(listings[1].lacks_from(listings[0]).map(row => row.record.id))
}

// Says why the filter doesn't count as checked, unless it does.
pub fn FilterSighting.doubt(self) -> Text? {
  unseen(@has_listed, @has_left_out).map(deed => "the filter {@param} was never seen to {deed}")
}

table unseen(has_listed: Bool, has_left_out: Bool) -> Str? {
  true  | true  => none
  true  | false => "leave a record out"
  false | true  => "list a record"
  false | false => "list a record, or to leave one out"
}

// What a sorted list shows of its sort. Whether a known order is right is for checks/order to say.
pub type SortSighting = ordered | rearranged | one_value | as_unsorted | backwards

// Only the service knows how it orders texts, so any order will do but the one it had anyway.
pub fn SortSighting.of(sort: Sort, kind: value.Type, listings: [Listing]) -> SortSighting {
  [sorted, unsorted] = listings else panic("a sort is compared with the unsorted list")
  values = sorted.rows().filter_map(row => row.record.values.get(sort.field))
  if not kind.has_known_order and is_alphabetical(values, sort.is_descending) { return :ordered }
  if values.all(held => held.may_equal(values[0])) { return :one_value }
  if kind.has_known_order { return :ordered }

  ids = agreement.shared_ids(sorted, unsorted, sort.field)
  unsorted_ids = agreement.shared_ids(unsorted, sorted, sort.field)
  if ids == unsorted_ids { return :as_unsorted }
  if ids == unsorted_ids.reversed() { :backwards } else { :rearranged }
}

// The ways to put texts in alphabetical order. The last two ignore case, accents and punctuation.
type Alphabet = bytes | no_case | word_by_word | letter_by_letter

fn Alphabet.key(self, text: Str) -> Text {
  match self {
    :bytes => text
    :no_case => unicode.lower(text)
    :word_by_word => text.words().map(letters).filter(word => not word.is_empty()).join(" ")
    :letter_by_letter => letters(text)
  }
}

fn letters(text: Str) -> Text {
  var kept = ""
  for char in value.fold(text).chars {
    if not unicode.is_punctuation_or_symbol(char) { kept.push_char(char) }
  }

  kept
}

// Texts that are all tied are in order however they come, which shows nothing.
fn is_alphabetical(values: [Value], is_descending: Bool) -> Bool {
  Alphabet.all.any(alphabet => {
    var keys = values.map(held => alphabet.key(held.written))
    if is_descending { keys.reverse() }
    keys.is_sorted() and keys.first() != keys.last()
  })
}

// Says why the sort doesn't count as checked, unless it does.
pub fn SortSighting.doubt(self, sort: Sort) -> Text? {
  direction = if sort.is_descending { "descending" } else { "ascending" }
  lists = "the {direction} sort by {sort.field} lists the records"
  match self {
    :ordered | :rearranged => none
    :one_value => "the sort by {sort.field} had fewer than two different values to put in order"
    :as_unsorted => "{lists} just as the unsorted list does"
    :backwards => "{lists} exactly backwards from the unsorted list"
  }
}
