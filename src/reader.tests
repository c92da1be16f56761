import json
import web
import ./description { PageSize }
import ./helpers
import ./search { Search }
import ./service { Service }
import ./shop { Habits, Shop, stock }

type Few = Int where 0 <= it <= 12

fn read_all(habits: Habits, page_size: PageSize) -> Listing {
  habits.reader().read(Read { search: Search {}, page_size })
}

fn will_answer(status: u16, body: Str = "") {
  Service.get.answer_next(:answered(web.Response { status, body: copy body.bytes }))
}

test "every style of paging gives each record once" (habits: Habits, count: Few, size: Few) {
  with Service = Shop { products: stock(1, count), habits } {
    listing = read_all(habits, size + 1)
    expect listing.end == :complete
    expect listing.ids() == List.filled_by(count, index => "{index + 1}")
  }
}

test "a short page ends the list only if the total agrees" with Service = Shop {} {
  expect read_all(Habits {}, 12).pages.map(listed => listed.query)
    == ["limit=12&offset=0", "limit=12&offset=12", "limit=12&offset=24"]
  expect read_all(Habits { has_total: false }, 12).pages.size == 4
}

test "paging that never moves on is given up" {
  for _ in 0..4 {
    will_answer(200, `{"items": [{"id": 1}], "total": 5, "next": "a"}`)
  }

  expect read_all(Habits { style: each(shop.Style.offset, :cursor) }, 1).end == :stuck
}

test "a cursor is followed past an empty page, until it stops changing" {
  will_answer(200, `{"items": [], "next": "a"}`)
  will_answer(200, `{"items": [{"id": 1}], "next": "b"}`)
  will_answer(200, `{"items": [], "next": "b"}`)
  listing = read_all(Habits { style: :cursor }, 1)
  expect listing.ids() == ["1"] and listing.end == :complete
}

// The queries for a list whose first page has the record `id`, and then `next`.
fn queries_after(id: Str, next: Str) -> Text {
  will_answer(
    200,
    json.object().put("items", [Map.of_pairs([("id", id)])]).put("next", next).finish(),
  )
  will_answer(404)
  var reader = Reader {
    ..Habits { style: :cursor }.reader(),
    path: "/items",
    fixed_query: "shop=7",
  }

  reader.description.fields.clear()
  listing = reader.read(Read { search: Search {}, page_size: 1 })
  listing.pages.map(listed => listed.query).join(" ")
}

test queries_after {
  "1", "/items?after=1&n=7" => "shop=7&limit=1 after=1&n=7"
  "1", "/w"                 => "shop=7&limit=1 shop=7&limit=1&after=%2Fw"
  "/items/1", "/items/1"    => "shop=7&limit=1 shop=7&limit=1&after=%2Fitems%2F1"
}

test "a link that pages by its path stops the run" {
  will_answer(200, `{"items": [{"id": 1}], "next": "https://shop.example/page/2?limit=1"}`)
  expect read_all(Habits { style: :cursor }, 1) fails Stopped { .. }
}

test "a link's page is refused early if the total is more than the records so far" {
  total = each(2, 3)
  will_answer(200, `{"items": [{"id": 1}, {"id": 2}], "next": "?after=2", "total": ` + "{total}\}")
  will_answer(404)
  expect read_all(Habits { style: :cursor }, each(1, 5)).is_refused_early() == (total == 3)
}

test "a cursor of false ends the list" {
  will_answer(200, `{"items": [{"id": 1}], "next": false}`)
  expect read_all(Habits { style: :cursor }, 1).end == :complete and Service.get.calls.size == 1
}

test "a list that goes on too long stops the run" with Service = Shop {} {
  reader = Reader { ..Habits {}.reader(), max_pages: 5 }
  expect reader.read(Read { search: Search {}, page_size: 1 }) fails Stopped { .. }
}

test "an error ends the listing, and an outage ends the run" {
  will_answer(500)
  expect read_all(Habits {}, 2).end == :failed("limit=2&offset=0", :status(500))

  will_answer(each(u16(301), 401, 429, 503))
  expect read_all(Habits {}, 2) fails Stopped { .. }
}

// Returns how a list ends if its page at `index` is answered with `status`.
fn ending(style: shop.Style, is_filtered: Bool, index: Int, status: u16) -> Text {
  for _ in 0..index { will_answer(200, `{"items": [{"id": 1}], "next": "a"}`) }
  will_answer(status)
  search = Search { filters: if is_filtered { [helpers.price(:at_least, 1)] } else { [] } }
  match Habits { style }.reader().read(Read { search, page_size: 1 }).end {
    :complete => "complete"
    :stuck => "stuck"
    :failed(_, _) => "failed"
  }
}

test "only some statuses may say that nothing matched, or that a page is past the end" {
  style = each(shop.Style.offset, :page, :cursor)
  (is_filtered, index) = (each(false, true), each(0, 1))
  status = each(u16(204), 404, 400, 416, 422, 403, 500)
  is_an_end = match status {
    204 | 404 => is_filtered or index > 0
    400 | 416 | 422 => index > 0 and style != :cursor
    else => false
  }

  expect ending(style, is_filtered, index, status) == if is_an_end { "complete" } else { "failed" }
}

test "a range with no room may be refused with a 400 or a 422, but not with another error" {
  (high, status) = (each(10, 15), each(u16(400), 422, 403, 414, 416, 500))
  will_answer(status)
  search = Search { filters: [helpers.price(:at_least, 10), helpers.price(:below, high)] }
  listing = Habits { style: each(shop.Style.all) }.reader().read(Read { search, page_size: 1 })
  expect (listing.end == :complete) == (high == 10 and status is 400 | 422)
}
