import ./testing/helpers { blank, down, listed, named, up }

// `names` is the unsorted list, where "-" stands for no value. `order` has the sorted list's
// positions in it.
fn sighted(sort: Sort, names: [Str], order: [Int]) -> SortSighting {
  records = List.filled_by(names.size, id => {
    if names[id] == "-" { blank(id) } else { named(id, names[id]) }
  })

  SortSighting.of(sort, :text, [listed(order.map(id => records[id])), listed(records)])
}

test sighted {
  up("name"), ["low", "mid", "high"], [0, 1, 2]          => :as_unsorted
  up("name"), ["low", "mid", "high"], [2, 1, 0]          => :unsorted_reversed
  up("name"), ["mid", "low", "high"], [1, 0, 2]          => :rearranged
  up("name"), ["b", "-", "a"], [1, 0, 2]                 => :as_unsorted
  up("name"), ["b", "a", "c", "d"], [0, 1, 3]            => :as_unsorted
  up("name"), ["a", "-", "b"], [0, 1, 2]                 => :ordered
  up("name"), ["b", "a"], [1, 0]                         => :ordered
  down("name"), ["a", "b"], [1, 0]                       => :ordered
  down("name"), ["a", "b"], [0, 1]                       => :as_unsorted
  up("name"), ["a", "-", "a"], [2, 1, 0]                 => :one_value
  up("name"), ["a", "A", "a"], [0, 1, 2]                 => :one_value
  up("name"), ["e", "d", "-", "c", "b", "a"], [0, 1, 2, 3, 4, 5] => :runs_backwards
  up("name"), ["d", "c", "b", "B", "a"], [0, 1, 3, 2, 4] => :rearranged
  up("name"), [], []                                     => :one_value
}

fn is_in_order(names: [Str]) -> Bool { is_alphabetical(names.map(helpers.text), false) }

test is_in_order {
  ["Zinc", "apple"]               => true
  ["b&w", "Bag", "cot"]           => true
  ["Éclair", "egg", "«Fig»", "g"] => true
  ["éa", "red lamp", "Reda"]      => true
  ["éa", "Reda", "red lamp"]      => true
  ["Zinc", "apple", "Bag"]        => false
  ["Product 9", "Product 10"]     => false
}
