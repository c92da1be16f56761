import ./hunt
import ./service { Service }
import ./testing/shop { Habits, Shop }
import ./testing/summary { printed }

fn shown(address: Str, queries: List<Text>) -> Text {
  Report { address, shows_all: false }.exhibit_lines(Exhibit { queries, remark: "odd" }).join("|")
}

test "a printed request is the list's address, with the query that was sent" {
  expect shown("/p", ["a=1"]) == "  GET /p?a=1|      odd"
  expect shown("/p", [""]) == "  GET /p|      odd"
}

test "a list of more than four pages is printed as its first two and its last" {
  expect shown("", ["1", "2", "3", "4"])
    == "  GET ?1|  GET ?2|  GET ?3|  GET ?4|      over all its pages, odd"
  expect shown("", ["1", "2", "3", "4", "5"])
    == "  GET ?1|  GET ?2|  ... 2 more pages, and then|  GET ?5|      over all its pages, odd"
}

fn report_on_shop() -> Text { printed(hunt.run(Habits {}.reader(), 1, 0)) }

test "a service's values can't send escapes to the terminal"
    with Service = Shop { flaws: [:ignores("status")] } {
  Service.products =
    Service.products.map(product => shop.Product { ..product, status: "\u{1b}[2J{product.status}" })

  said = report_on_shop()
  expect said.contains("[2J") and not said.contains("\u{1b}")
}

test "a run on changing data says what it set aside, and how little it settled"
    with Service = Shop { flaws: [:ignores("status")] } {
  for at_request in 1..20_000 { Service.schedule(:reprice, at_request) }
  said = report_on_shop()
  expect said.contains(" contradictions seen while the data was changing.\n")
  expect said.lines().last() is some(last)
    and last.starts_with("No verdict after ")
    and last.contains(" of ")
  expect not said.contains("Fault")
}

test "a list that's shuffled for every page gets no verdict, and a word about unsteady paging"
    with Service = Shop { flaws: [:unsorted_reshuffled] } {
  reader = Habits {}.outline().only(["status"]).reader()
  said = printed(hunt.run(reader, 1, 0))
  expect said.contains(" Unsteady paging can look the same as changing data.\nNo verdict after ")
}

test "a run that settles after a write has no word about unsteady paging"
    with Service = Shop { flaws: [:total_counts_page] } {
  Service.schedule(:reprice, 35)
  said = report_on_shop()
  expect said.contains("1 contradiction seen while the data") and not said.contains("Unsteady")
}

test "a plain list with a failing page is a fault, and leaves other contradictions unjudged"
    with Service = Shop { flaws: [:ignores("status"), :fails_from(12)] } {
  said = report_on_shop()
  expect said.starts_with("Fault 1: a supported search fails\n") and said.count("Fault") == 1
  expect said.contains(
    "Stopped early: a later page of the plain list answers with status 500, so changing data "
      + "can't be ruled out.\n"
  )
}

test "a plain list with a refused page is a fault, and other contradictions are set aside"
    with Service = Shop { flaws: [:ignores("status"), :ends_at(1, 400)] } {
  said = report_on_shop()
  expect said.starts_with("Fault 1: paging loses a record\n") and said.count("Fault") == 1
  expect said.contains(" among records that the plain list lacks, which may have been changing.\n")
}

test "a run that stops early still prints the faults that it had found"
    with Service = Shop { flaws: [:total_counts_page] } {
  Service.schedule(:go_down, 150)
  said = report_on_shop()
  expect said.starts_with(
    "Fault 1: the total is less than the records listed\n  Needs: no filter or sort\n"
  )
  expect said.contains("Stopped early: the plain list answers with status 500.\nFound 1 fault in ")
}

test "undescribed fields are named, unless a described one changed too" {
  with Service = Shop { flaws: [:ignores("status")], habits: Habits { signs_urls: true } } {
    for at_request in 1..20_000 { Service.schedule(:reprice, at_request) }
    expect not report_on_shop().contains("photo.url")

    Service.changes.clear()
    Service.flaws = [:ties_reshuffled]
    Service.writer = shop.Writer { positions: [0], period: 1 }
    expect report_on_shop().contains("Undescribed fields that changed: photo.url, updated_at.")
  }
}
