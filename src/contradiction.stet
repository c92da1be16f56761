// Answers that can't all be right, and the requests that show it.
import ./listing { Listing }
import ./search { Search }

// The part of a service in which a symptom's cause is likely to be.
pub type Area =
  | errors
  | paging
  | extra
  | missing
  | values
  | order
  | ties
  | overcount
  | undercount
  | uncounted

pub table Symptom | area: Area  | title: Str {
  request_fails   | :errors     | "a supported search fails"
  overfull_page   | :paging     | "a page has more records than were asked for"
  repeated        | :paging     | "a list has a record twice"
  lost            | :paging     | "paging loses a record"
  stray           | :extra      | "a search lists a record that its filter rules out"
  widened         | :extra      | "adding a filter adds a record"
  overlap         | :extra      | "a record is on both sides of a divide"
  dropped         | :missing    | "a filter leaves out a record that matches it"
  gap             | :missing    | "a record is on neither side of a divide"
  values_disagree | :values     | "several values disagree with what each lists alone"
  sort_hides      | :missing    | "sorting changes which records are listed"
  out_of_order    | :order      | "a sorted list is out of order"
  orders_differ   | :order      | "related lists disagree about the order"
  ties_misplaced  | :ties       | "tied records aren't in the promised order"
  total_too_high  | :overcount  | "the total is more than the records listed"
  total_too_low   | :undercount | "the total is less than the records listed"
  total_missing   | :uncounted  | "a search lists records without a total"
}

// Some requests, and what to notice in their answers.
pub data Exhibit { queries: List<Text>, remark: Text }

pub data Contradiction {
  symptom: Symptom,
  // All the filters that took part, and the sort.
  search: Search,
  // The filter's parameter or the sort's field, where the answers point to just one.
  culprit: Text? = none,
  // What it's about, usually the ids of records. It's empty for a symptom that falls on whichever
  // records are at some position, such as the edge of a page.
  subjects: List<Text> = [],
  // Whether broken paging alone could have caused it.
  may_be_paging: Bool = false,
  evidence: List<Exhibit> = [],
}

// Whether this is `original` again, in the same search or another.
pub fn Contradiction.shows(self, original: Contradiction) -> Bool {
  claim result
    == (@symptom == original.symptom
      and @culprit == original.culprit
      and (original.subjects.is_empty() or @subjects.any(id => original.subjects.has(id))))

  if @symptom != original.symptom or @culprit != original.culprit { return false }
  wanted = Set.of(original.subjects)
  original.subjects.is_empty() or @subjects.any(id => wanted.has(id))
}

pub fn Contradiction.request_count(self) -> Int {
  Set.of(@evidence.flat_map(exhibit => exhibit.queries)).size
}

pub fn one_page(listing: Listing, index: Int, remark: Str) -> Exhibit {
  Exhibit { queries: [listing.pages[index].query], remark }
}

pub fn all_pages(listing: Listing, remark: Str) -> Exhibit {
  Exhibit { queries: listing.pages.map(page => page.query), remark }
}

// Shows that a listing has `first` on one page, and `second` after it on the same or a later one.
pub fn in_turn(listing: Listing, first: (Int, Str), second: (Int, Str)) -> List<Exhibit> {
  if first.0 == second.0 {
    return [one_page(listing, first.0, "lists {first.1}, and then {second.1}")]
  }

  [
    one_page(listing, first.0, "lists {first.1}"),
    one_page(listing, second.0, "then lists {second.1}"),
  ]
}
