import ./contradiction { Symptom }
import ./search { Filter, Search }
import ./testing/helpers { number, price, up }

// `parts` has the filters' parameters, and "sort" if there's a sort.
fn seen(symptom: Symptom, parts: Str) -> Contradiction {
  var search = Search {}
  for param in parts.words() {
    if param == "sort" {
      search.sort = up("price")
    } else {
      search.filters.push(Filter { ..price(:equals, 1), param })
    }
  }

  Contradiction { symptom, search }
}

test "a fault explains its own kind of symptom, wherever its parameters are used" {
  known = seen(:dropped, "min")
  expect explains(known, seen(:gap, "status max min sort"))
  expect not explains(known, seen(:dropped, "status"))
  expect not explains(known, seen(:stray, "status min"))
}

test "one filter's strays don't explain another's" {
  known = Contradiction { ..seen(:stray, "max"), culprit: "max" }
  expect not explains(known, Contradiction { ..seen(:stray, "max status"), culprit: "status" })
}

test "broken paging explains only what it could have caused" {
  dropped = seen(:dropped, "min sort")
  expect explains(seen(:lost, "sort"), Contradiction { ..dropped, may_be_paging: true })
  expect not explains(seen(:lost, "sort"), dropped)
}

test "two broken filters are two faults, and a total that ignores both is one" {
  expect not are_alike(seen(:stray, "min"), seen(:stray, "status"))
  expect not are_alike(seen(:gap, "from to"), seen(:dropped, "min status"))
  expect are_alike(seen(:total_too_high, "min"), seen(:total_too_high, "status"))
  expect are_alike(seen(:stray, "min q"), seen(:widened, "max status"))
  expect not are_alike(seen(:stray, "min q"), seen(:stray, "min sort"))
}

fn with_values(symptom: Symptom, count: Size) -> Contradiction {
  var found = seen(symptom, "in")
  found.search.filters[0].values = List.filled_by(count, number)
  found
}

test "a fault explains the same with more values, but not with fewer" {
  expect explains(with_values(:dropped, 2), with_values(:dropped, each(2, 3)))
  expect not explains(with_values(:dropped, 2), with_values(:dropped, 1))
}

test "lists that disagree, and a record that's wrongly there or missing, are one fault" {
  (lists, record) =
    (with_values(:values_disagree, 2), with_values(each(Symptom.stray, :dropped), 2))
  expect explains(lists, record) and explains(record, lists)
}
