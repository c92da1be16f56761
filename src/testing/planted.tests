// Flaws that show in the usual shop, with the one fault that each has to be.
import ./shop { Flaw }

pub table Planted | flaw: Flaw                             | fault: Str {
  status          | :ignores("status")                     | "extra: status"
  min_price       | :min_price_exclusive                   | "missing: min_price"
  name_below      | :name_below_inclusive                  | "extra: name_below"
  name_from       | :name_from_matches_only_equals         | "missing: name_below + name_from"
  status_lost     | :ignores_beside("status", "max_price") | "extra: max_price + status"
  joined_by_or    | :filters_joined_by_or                  | "extra: many"
  crash           | :search_crashes_with_status            | "errors: q + status"
  price_order     | :prices_sorted_as_text                 | "order: sort by price"
  name_order      | :name_never_descends                   | "order: sort by name"
  hidden_nulls    | :price_sort_drops_nulls                | "missing: sort by price"
  sort_lost       | :sort_lost_beside_filter               | "order: many"
  ties            | :ties_reshuffled                       | "paging: many"
  unsorted        | :unsorted_reshuffled                   | "paging"
  skipping        | :pages_skip_one                        | "paging"
  overlapping     | :pages_overlap                         | "paging"
  first_page      | :first_page_skipped                    | "paging"
  position        | :position_ignored                      | "paging"
  overfull        | :one_too_many                          | "paging"
  high_total      | :total_ignores_filters                 | "overcount: many"
  low_total       | :total_counts_page                     | "undercount"
}
