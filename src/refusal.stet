// The whole rule for which refusals are excused. A status that stops the run, such as a 401, never
// gets this far (see service.stet).
import ./description { Description }
import ./listing { Listing }

// Why a correct service may refuse a filter. Such filters are only sent because the usual values
// showed too little.
pub type Excuse =
  | spare_word      // It may be too short to search for.
  | leaves_nothing  // It's at odds with the filter beside it, as a city may be with a country.

// A page that `shows_nothing` is no fault, but nor does it say which records match.
pub type Meaning = empty_page | shows_nothing

// Says how to take `status` for the page after `so_far`. With none, it means what it says, so an
// error is a fault.
pub fn meaning(status: u16, so_far: Listing, description: Description) -> Meaning? {
  is_first = so_far.pages.is_empty()
  is_numbered = description.paging?.by is some(:offset(_) | :page(_))
  search = so_far.search
  match status {
    // Nothing matched, or there's no more.
    204 | 404 if may_have_no_list(so_far) => :empty_page
    // The page is past the end.
    400 | 416 | 422 if is_numbered and not is_first => :empty_page
    400 | 422 if search.has_empty_range(description) => :empty_page
    400 | 422 if is_first and search.filters.any(one => one.excuse is not none) => :shows_nothing
    else => none
  }
}

// Whether the page after `so_far` has a reason to be empty. If the very first page of an unfiltered
// list is missing, then the address or the description is wrong.
pub fn may_have_no_list(so_far: Listing) -> Bool {
  not so_far.pages.is_empty() or not so_far.search.filters.is_empty()
}
