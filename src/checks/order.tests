import /src/description { Tiebreak }
import /src/search { Search, Sort }
import /src/testing/helpers { blank, down, listed, priced, told, up }

fn sorted(sort: Sort, records: [Record]) -> Listing { listed(records, Search { sort }) }

test "ties and nulls may come anywhere, and other records may not" {
  rising = [priced(2, 9), priced(1, 9), blank(4), priced(3, 10)]
  expect out_of_order(sorted(up("price"), rising)) is none
  expect told(out_of_order(sorted(down("price"), rising)))
    == "sort=-price#0 lists record 1 (price 9), and then record 3 (price 10)"
}

const by_id = Tiebreak { by: "id" }

fn keeps_promise(ties: Ties, sort: Sort, ids: [Int]) -> Bool {
  tiebreak_broken(sorted(sort, ids.map(id => priced(id, 5))), ties) is none
}

test keeps_promise {
  :any, up("price"), [2, 10, 1]             => true
  :ascending(by_id), down("price"), [2, 10] => true
  :ascending(by_id), up("price"), [10, 2]   => false
  :descending(by_id), up("price"), [10, 2]  => true
  :with_sort(by_id), up("price"), [2, 10]   => true
  :with_sort(by_id), down("price"), [2, 10] => false
}

test "a sort mustn't leave out the records that have no value" {
  unsorted = listed([blank(1), priced(2, 5)])
  expect told(sort_hides(sorted(up("price"), [priced(2, 5)]), unsorted))
    == "#0 lists record 1; sort=price#0 doesn't list it"
}
