import /src/description { Operator }
import /src/search { Search }
import /src/testing/helpers { blank, listed, name, named, price, priced, told }

// Records 1 to 3 cost 10, 20 and 30, and record 4 has no price.
fn showing(ids: [Int], filters: [Filter] = []) -> Listing {
  records = ids.map(id => if id == 4 { blank(id) } else { priced(id, id * 10) })
  listed(records, Search { filters: copy filters })
}

test "a filter's list has all that match it, and no others" {
  from_20 = price(:at_least, 20)
  whole = showing([1, 2, 3, 4])
  right = showing([3, 2, 4], [from_20])
  expect stray(right, from_20) is none
  expect dropped(whole, right, from_20) is none and widened(whole, right, from_20) is none

  wrong = showing([1, 3], [from_20])
  expect told(stray(wrong, from_20))
    == "price_at_least=20#0 lists record 1 (price 10), which price_at_least=20 rules out"
  expect dropped(whole, wrong, from_20)?.subjects == ["2"]
  expect widened(showing([1, 2, 4]), right, from_20)?.subjects == ["3"]
}

test "a filter isn't blamed for leaving out another filter's stray" {
  from_20 = price(:at_least, 20)
  below_30 = price(:below, 30)
  wide = showing([1, 2, 3], [from_20])
  expect dropped(wide, showing([2], [from_20, below_30]), below_30) is none
}

test "a record that two filters each list has to be listed by both together" {
  (from_a, to_z) = (name(:above, "a"), name(:below, "z"))
  (ash, oak) = (named(1, "ash"), named(2, "oak"))
  wide = listed([ash, oak], Search { filters: [from_a] })
  both = listed([], Search { filters: [from_a, to_z] })
  expect dropped_from_both(wide, both, listed([], Search { filters: [to_z] }), to_z) is none
  expect told(dropped_from_both(wide, both, listed([oak], Search { filters: [to_z] }), to_z))
    == `name_above=a#0 lists record 2 (name "oak"); name_below=z#0 lists it too; `
      + "name_above=a&name_below=z#0 doesn't list it"
}

fn divided_at_20(low: Operator, low_ids: [Int], high: Operator, high_ids: [Int]) -> Text {
  divide = Divide { low: price(low, 20), high: price(high, 20) }
  (lower, higher) = (showing(low_ids), showing(high_ids))
  found = gap(showing([1, 2, 3, 4]), lower, higher, divide) else overlap(lower, higher, divide)
  found.map(it => "{it.symptom.name} at {it.subjects.join(" ")}") else "exact"
}

test divided_at_20 {
  :below, [1], :at_least, [2, 3]         => "exact"
  :below, [1, 4], :at_least, [2, 3]      => "exact"
  :below, [1], :at_least, [3]            => "gap at 2"
  :below, [1, 2], :at_least, [2, 3]      => "overlap at 2"
  :below, [1, 4], :at_least, [2, 3, 4]   => "overlap at 4"
  :at_most, [1, 2], :at_least, [2, 3]    => "exact"
  :at_most, [1, 2, 3], :at_least, [2, 3] => "overlap at 3"
  :below, [1], :above, [3]               => "exact"
  :below, [], :above, [3]                => "gap at 1"
  :equals, [2], :not_equals, [1]         => "gap at 3"
}

test "a record with no value is never on both sides of a divide, unless it could be a 0" (
  drawn: Int,
) {
  bound = each(0, drawn)
  (low, high) = each(
    (Operator.below, Operator.above),
    (:below, :at_least),
    (:at_most, :above),
    (:at_most, :at_least),
    (:equals, :not_equals),
  )
  divide = Divide { low: price(low, bound), high: price(high, bound) }
  would_list_zero_twice = bound == 0 and low is :at_most and high is :at_least
  expect (overlap(showing([4]), showing([4]), divide) is none) == would_list_zero_twice
  expect overlap(showing([4]), showing([]), divide) is none
}
