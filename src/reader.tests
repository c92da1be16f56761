import json
import ./description { PageSize }
import ./search { Search }
import ./service { Service }
import ./testing/helpers { will_answer }
import ./testing/outline { Style }
import ./testing/shop { Habits, Shop, stock }

type Few = Int where 0 <= it <= 12

fn read_all(habits: Habits, page_size: PageSize) -> Listing {
  habits.reader().read(Read { search: Search {}, page_size })
}

test "every style of paging gives each record once" (habits: Habits, count: Few, size: Few) {
  with Service = Shop { products: stock(1, count), habits } {
    listing = read_all(habits, size + 1)
    expect listing.end == :complete
    expect listing.ids() == List.filled_by(count, index => "{index + 1}")
  }
}

test "a short page ends the list only if the total agrees" with Service = Shop {} {
  expect read_all(Habits {}, 12).pages.map(listed => listed.query)
    == ["limit=12&offset=0", "limit=12&offset=12", "limit=12&offset=24"]
  expect read_all(Habits { has_total: false }, 12).pages.size == 4
}

test "paging that never moves on is given up" {
  for _ in 0..4 {
    will_answer(200, `{"items": [{"id": 1}], "total": 5, "next": "a"}`)
  }

  expect read_all(Habits { style: each(Style.offset, :cursor) }, 1).end == :stuck
}

test "a cursor is followed past an empty page, until it stops changing" {
  will_answer(200, `{"items": [], "next": "a"}`)
  will_answer(200, `{"items": [{"id": 1}], "next": "b"}`)
  will_answer(200, `{"items": [], "next": "b"}`)
  listing = read_all(Habits { style: :cursor }, 1)
  expect listing.ids() == ["1"] and listing.end == :complete
}

// The queries for a list whose first page has the record `id`, and then `next`.
fn queries_after(id: Str, next: Str) -> Text {
  will_answer(
    200,
    json.object().put("items", [Map.of_pairs([("id", id)])]).put("next", next).finish(),
  )
  will_answer(404)
  var reader = Reader {
    ..Habits { style: :cursor }.reader(),
    path: "/items",
    fixed_query: "shop=7",
  }

  reader.description.fields.clear()
  listing = reader.read(Read { search: Search {}, page_size: 1 })
  listing.pages.map(listed => listed.query).join(" ")
}

test queries_after {
  "1", "/items?after=1&n=7" => "shop=7&limit=1 after=1&n=7"
  "1", "/w"                 => "shop=7&limit=1 shop=7&limit=1&after=%2Fw"
  "/items/1", "/items/1"    => "shop=7&limit=1 shop=7&limit=1&after=%2Fitems%2F1"
}

test "a link that pages by its path stops the run" {
  will_answer(200, `{"items": [{"id": 1}], "next": "https://shop.example/page/2?limit=1"}`)
  expect read_all(Habits { style: :cursor }, 1) fails Stopped { .. }
}

test "a link's page is refused early if the total is more than the records so far" {
  total = each(2, 3)
  will_answer(200, `{"items": [{"id": 1}, {"id": 2}], "next": "?after=2", "total": ` + "{total}\}")
  will_answer(404)
  expect read_all(Habits { style: :cursor }, each(1, 5)).is_refused_early() == (total == 3)
}

test "a cursor of false ends the list" {
  will_answer(200, `{"items": [{"id": 1}], "next": false}`)
  expect read_all(Habits { style: :cursor }, 1).end == :complete and Service.get.calls.size == 1
}

test "a list that goes on too long stops the run" with Service = Shop {} {
  reader = Reader { ..Habits {}.reader(), max_pages: 5 }
  expect reader.read(Read { search: Search {}, page_size: 1 }) fails Stopped { .. }
}

test "an error ends the listing, and an outage ends the run" {
  will_answer(500)
  expect read_all(Habits {}, 2).end == :failed("limit=2&offset=0", :status(500))

  will_answer(each(u16(301), 401, 429, 503))
  expect read_all(Habits {}, 2) fails Stopped { .. }
}
