import /src/page { Page }
import /src/testing/helpers { blank, listed, told }

type Id = Int where 1 <= it <= 6

fn in_twos(ids: [Int]) -> Listing { listed(ids.map(blank), page_size: 2) }

test "a repeat is shown by the pages that have it" {
  expect told(repeated(in_twos([1, 2, 3, 4, 2])))
    == "#0 lists record 2; #2 then lists record 2 again"
  expect told(repeated(in_twos([1, 2, 3, 3]))) == "#1 lists record 3, and then record 3 again"
  expect told(repeated(in_twos([]))) == "agrees"
}

test "paging passes just when it gives each record once, in any order" (ids: List<Id>) {
  whole = listed([1, 2, 3].map(blank))
  paged = listed(ids.map(id => blank(id)), page_size: 2)
  passes = repeated(paged) is none and lost(paged, whole) is none and lost(whole, paged) is none
  expect passes == (ids.sorted() == [1, 2, 3])
}

test "a record is only lost from a list that was read to its end" {
  whole = listed([1, 2, 3, 4].map(blank))
  expect told(lost(in_twos([4, 3, 1, 2]), whole)) == "agrees"
  expect told(lost(in_twos([1, 2, 4]), whole)) == "#0 lists record 3; #0 #1 doesn't list record 3"
  expect told(lost(Listing { ..in_twos([1, 2]), end: :stuck }, whole)) == "agrees"
}

fn with_totals(ids: [Int], first: Int, last: Int) -> Text {
  var listing = in_twos(ids)
  listing.pages[0].total = first
  listing.pages[1].total = last
  told(wrong_total(listing))
}

test with_totals {
  [1, 2, 3], 3, 3 => "agrees"
  [1, 2, 2], 3, 3 => "agrees"
  [1, 2, 3], 4, 4 => "#0 #1 lists 3 records, but gives a total of 4"
  [1, 2, 3], 3, 1 => "#0 #1 lists 3 records; #1 gives a total of 1"
}

test "only an empty page past the end may have a wrong total" {
  var listing = in_twos([1, 2])
  listing.pages.push(Page { query: "#1", total: 0 })
  expect told(wrong_total(listing)) == "agrees"

  listing.pages = [Page { query: "#0", total: 2 }]
  expect told(wrong_total(listing)) == "#0 lists 0 records, but gives a total of 2"
}

expect told(overfull_page(Listing { ..in_twos([1, 2]), page_size: 1 })) == "#0 lists 2 records"
expect told(overfull_page(in_twos([1, 2]))) == "agrees"

expect told(request_fails(Listing { ..in_twos([]), end: :failed("q", :status(500)) }))
  == "q answers with status 500"

fn failing(pages: Size, status: u16) -> Contradiction {
  var listing = listed([blank(1), blank(2)], page_size: 1)
  listing.pages.truncate(pages)
  listing.end = :failed("q", :status(status))
  request_fails(listing) else panic("it's an error")
}

test "an error has only happened again if it's the same one, on the same page" {
  (pages, status) = (each(1, 2), each(u16(500), 403))
  expect failing(pages, status).shows(failing(1, 500)) == (pages == 1 and status == 500)
}
