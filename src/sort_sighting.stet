// Decides whether a sort was seen to work. Its answers may agree just because it did nothing.
import unicode
import ./checks/agreement
import ./listing { Listing }
import ./search { Search, Sort }
import ./value { Value }

// Fewer texts may run from Z to A by chance in an order of their own, as "low" and "high" do.
const fewest_to_run_backwards = 5

// What a sorted list shows of its sort. Whether a known order is right is for checks/order to say.
pub type SortSighting =
  | ordered
  | rearranged
  | one_value
  | runs_backwards
  | as_unsorted
  | unsorted_reversed

// `listings` has the whole list under this sort, with two different values, and then unsorted.
pub spec fn shows_sorted(sort: Sort, kind: value.Type, listings: [Listing]) -> Bool {
  opaque
  listings is [sorted, unsorted]
    and sorted.search == Search { sort }
    and unsorted.search == Search {}
    and has_two_values(sorted, sort.field)
    and if SortSighting.of(sort, kind, listings) returns seen { seen is :ordered | :rearranged }
}

spec fn has_two_values(listing: Listing, field: Text) -> Bool {
  any one in listing.all_records() {
    any other in listing.all_records() {
      one.values.get(field) is some(a)
        and other.values.get(field) is some(b)
        and a.written != b.written
    }
  }
}

// Only the service knows how it orders texts, so any order will do but the one it had anyway, or
// the alphabet's the wrong way round.
pub fn SortSighting.of(sort: Sort, kind: value.Type, listings: [Listing]) -> SortSighting {
  claim if result is :ordered | :rearranged { has_two_values(listings[0], sort.field) }

  [sorted, unsorted] = listings else panic("a sort is compared with the unsorted list")
  values = values_in(sorted, sort.field)
  if not kind.has_known_order and is_alphabetical(values, sort.is_descending) { return :ordered }
  if values.all(held => held.may_equal(values[0])) { return :one_value }
  if kind.has_known_order { return :ordered }
  if is_alphabetical(values, not sort.is_descending, fewest_to_run_backwards) {
    return :runs_backwards
  }

  ids = agreement.shared_ids(sorted, unsorted, sort.field)
  unsorted_ids = agreement.shared_ids(unsorted, sorted, sort.field)
  if ids == unsorted_ids { return :as_unsorted }
  if ids == unsorted_ids.reversed() { :unsorted_reversed } else { :rearranged }
}

fn values_in(listing: Listing, field: Str) -> List<Value> {
  claim every held in result {
    any record in listing.all_records() { record.values.get(field)?.written == held.written }
  }

  var values = List<Value>()
  for row in listing.rows() { values.push(row.record.values.get(field) else continue) }
  values
}

// The ways to put texts in alphabetical order. The last two ignore case, accents and punctuation.
type Alphabet = bytes | no_case | word_by_word | letter_by_letter

fn Alphabet.key(self, text: Str) -> Text {
  match self {
    :bytes => text
    :no_case => unicode.lower(text)
    :word_by_word => text.words().map(letters).filter(word => not word.is_empty()).join(" ")
    :letter_by_letter => letters(text)
  }
}

fn letters(text: Str) -> Text {
  var kept = ""
  for char in value.fold(text).chars {
    if not unicode.is_punctuation_or_symbol(char) { kept.push_char(char) }
  }

  kept
}

// Texts that are all tied are in order however they come, which shows nothing.
fn is_alphabetical(values: [Value], is_descending: Bool, fewest_different: Int = 2) -> Bool {
  claim if result { values[0].written != values[values.size - 1].written }

  Alphabet.all.any(alphabet => {
    var keys = values.map(held => alphabet.key(held.written))
    if is_descending { keys.reverse() }
    keys.is_sorted() and keys.first() != keys.last() and Set.of(keys).size >= fewest_different
  })
}
