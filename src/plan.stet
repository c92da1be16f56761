// Chooses the comparisons to make, which the code calls probes. It takes two rounds:
//
// - The first round guesses from the records which values will show the most. That's enough to see
//   each filter and sort at work, but a guess can't tell what a search, a range on a text or a null
//   will match. So a bug that takes two parameters could hide behind an unlucky value.
// - The second round closes that gap. It goes by what each filter really listed in the first, and
//   so it can't be planned until that has been run.
//
// Their values come from the other modules in plan/: sample.stet for one value of a filter,
// groups.stet for several, and survey.stet for what each value listed. This file has what both
// rounds use.
part plan/first_round, plan/second_round

import random { Rng }
import ./baseline { was_never_stopped }
import ./checks/filters { Divide }
import ./description { Description, Operator, PageSize }
import ./plan/groups
import ./plan/sample { Offer }
import ./plan/survey { Reach, Survey }
import ./probe { Probe, Relation }
import ./search { Filter, Record, Search, Sort }

// `offers` has just the filters for which some record has a value.
pub type Planner {
  description: read Description,
  records: [Record],
  pub readonly offers: List<Offer>,
  pub readonly sorts: List<Sort>,
  pub readonly max_size: PageSize,
}

pub fn Planner.new(description: Description, records: [Record]) -> Planner {
  claim result.max_size == description.max_page_size()
  claim every sort: Sort {
    if search.is_described(sort, description) { result.sorts.has(sort) }
  }

  claim every offer in sample.offers(description) {
    if offer.has_value_in(records) { result.offers.has(offer) }
  }

  sorts = search.sorts(description)
  offers = sample.offers(description).filter(offer => offer.has_value_in(records))
  Planner { description, records, offers, sorts, max_size: description.max_page_size() }
}

// The page size that cuts the whole list finely, without making a long one take far more requests.
pub fn fine_size(records: Int, max_size: PageSize) -> PageSize {
  page_size(records, 25, max_size / 4)
}

// The page size that cuts a list of `count` records into a few pages.
fn Planner.size_for(self, count: Int) -> PageSize { page_size(count, 3, @max_size - 1) }

fn page_size(records: Int, pages: Int, at_most: Int) -> PageSize {
  max(min(records.ceil_div(pages), at_most), 1)
}

fn Planner.resize(self, search: Search, page_size: PageSize) -> Probe {
  // Only a second read of a sort shows that its order holds, so that's made even at the same size.
  is_compared = page_size != @max_size or search.sort is not none
  relation: Relation = if is_compared { :resized(@max_size) } else { :alone }
  Probe { search, page_size, relation }
}

fn Planner.relate(self, search: Search, relations: [Relation]) -> List<Probe> {
  relations.map(relation => Probe { search, page_size: @max_size, relation })
}
