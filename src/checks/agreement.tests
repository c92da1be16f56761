import /src/search { Search, Sort }
import /src/testing/helpers { down, listed, named, told, up }

const names: List<Text> = ["Oak", "Pine", "oak", "Pine"]

fn sorted(sort: Sort, ids: [Int]) -> Listing {
  listed(ids.map(id => named(id, names[id])), Search { sort })
}

fn are_opposite(rising: [Int], falling: [Int]) -> Bool {
  orders_differ(sorted(up("name"), rising), sorted(down("name"), falling)) is none
}

test are_opposite {
  [0, 1, 3, 2], [2, 1, 3, 0] => true  // by bytes
  [0, 2, 1, 3], [1, 3, 0, 2] => true  // whatever the case
  [0, 1, 2, 3], [0, 1, 2, 3] => false
  [0, 2, 1], [0, 1, 2]       => false
  [], [1]                    => true
}

test "a sort that ignores its direction is shown by one pair" {
  expect told(orders_differ(sorted(up("name"), [0, 1]), sorted(down("name"), [0, 1])))
    == `sort=name#0 lists record 0 (name "Oak"), and then record 1 (name "Pine"); `
      + `sort=-name#0 lists record 0 (name "Oak"), and then record 1 (name "Pine")`
}

test "stable ties keep their order, but only within one direction" {
  rising = sorted(up("name"), [0, 1, 3])
  expect ties_moved(rising, sorted(up("name"), [1, 3])) is none
  expect ties_moved(rising, sorted(down("name"), [3, 1, 0])) is none
  expect ties_moved(rising, sorted(up("name"), [3, 1]))?.symptom == :ties_misplaced
}
