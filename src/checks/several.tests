import /src/description { Operator }
import /src/testing/helpers { listed, tagged, ticked, told }

// Every record's tags may or may not count as equal to each value, so only the lists can tell.
fn judged(operator: Operator, together: [Int], first: [Int], second: [Int]) -> Text {
  filter = ticked("tags[]", operator, ["a", "b"])
  filters = [filter] + filter.singles()
  ids = [together, first, second]
  lists = List.filled_by(3, at => {
    listed(ids[at].map(id => tagged(id, ["A", "B"])), Search { filters: [filters[at]] })
  })

  told(disagreement(filter, lists)).replace("{operator.name}=", "").replace("#0", "")
}

test judged {
  :any_of, [3, 2, 1], [1, 2], [2, 3] => "agrees"
  :any_of, [1, 2], [1, 2], [2, 3]    => "b lists record 3; a&b doesn't list it"
  :any_of, [1, 2, 3], [1], [2]       => "a&b lists record 3; a doesn't list it; b doesn't list it"
  :all_of, [2], [1, 2], [2, 3]       => "agrees"
  :all_of, [2, 3], [1, 2], [2, 3]    => "a&b lists record 3; a doesn't list it"
  :none_of, [], [1], [3]             => "agrees"
  :none_of, [], [1, 2], [2, 3]       => "a lists record 2; b lists record 2; a&b doesn't list it"
}
