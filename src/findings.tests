import ./contradiction { Symptom }
import ./helpers { price, up }
import ./search { Filter, Search }

// `parts` has the filters' parameters, and "sort" if there's a sort.
fn seen(symptom: Symptom, parts: Str) -> Contradiction {
  var search = Search {}
  for param in parts.words() {
    if param == "sort" {
      search.sort = up("price")
    } else {
      search.filters.push(Filter { ..price(:equals, 1), param })
    }
  }

  Contradiction { symptom, search }
}

test "a fault explains its own kind of symptom, wherever its parameters are used" {
  known = seen(:dropped, "min")
  expect explains(known, seen(:gap, "status max min sort"))
  expect not explains(known, seen(:dropped, "status"))
  expect not explains(known, seen(:stray, "status min"))
}

test "one filter's strays don't explain another's" {
  known = Contradiction { ..seen(:stray, "max"), culprit: "max" }
  expect not explains(known, Contradiction { ..seen(:stray, "max status"), culprit: "status" })
}

test "broken paging explains only what it could have caused" {
  dropped = seen(:dropped, "min sort")
  expect explains(seen(:lost, "sort"), Contradiction { ..dropped, may_be_paging: true })
  expect not explains(seen(:lost, "sort"), dropped)
}

test "two broken filters are two faults, and a total that ignores both is one" {
  expect not are_alike(seen(:stray, "min"), seen(:stray, "status"))
  expect not are_alike(seen(:gap, "from to"), seen(:dropped, "min status"))
  expect are_alike(seen(:total_too_high, "min"), seen(:total_too_high, "status"))
  expect are_alike(seen(:stray, "min q"), seen(:widened, "max status"))
  expect not are_alike(seen(:stray, "min q"), seen(:stray, "min sort"))
}
