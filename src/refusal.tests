// These go through a reader, to show what becomes of each refusal.
import ./checks/paging
import ./listing { Read }
import ./search { Filter, Search }
import ./testing/helpers { name, price, will_answer }
import ./testing/outline { Style }
import ./testing/shop { Habits }

// The list for these filters, if its page at `index` is answered with `status`.
fn refused_at(index: Int, status: u16, style: Style, filters: List<Filter>) -> Listing {
  for _ in 0..index { will_answer(200, `{"items": [{"id": 1}], "next": "a"}`) }
  will_answer(status)
  Habits { style }.reader().read(Read { search: Search { filters }, page_size: 1 })
}

test "only some statuses may say that nothing matched, or that a page is past the end" {
  style = each(Style.offset, :page, :cursor)
  (is_filtered, index) = (each(false, true), each(0, 1))
  status = each(u16(204), 404, 400, 416, 422, 403, 500)
  is_an_end = match status {
    204 | 404 => is_filtered or index > 0
    400 | 416 | 422 => index > 0 and style != :cursor
    else => false
  }

  end = refused_at(index, status, style, if is_filtered { [price(:at_least, 1)] } else { [] }).end
  expect if is_an_end { end is :complete } else { end is :failed(_, _) }
}

test "a range with no room may be refused with a 400 or a 422, but not with another error" {
  (high, status) = (each(10, 15), each(u16(400), 422, 403, 414, 416, 500))
  listing = refused_at(0, status, each(Style.all), [price(:at_least, 10), price(:below, high)])
  expect (listing.end == :complete) == (high == 10 and status is 400 | 422)
}

test "a spare word, or a filter that leaves nothing, may get a 400 or a 422 for its first page" {
  reason: Excuse? = each(none, some(Excuse.spare_word), some(Excuse.leaves_nothing))
  (index, status) = (each(0, 1), each(u16(400), 422, 403, 500))
  listing = refused_at(index, status, :cursor, [Filter { ..name(:search, "a"), excuse: reason }])
  is_excused = reason is not none and index == 0 and status is 400 | 422
  expect (paging.request_fails(listing) is none) == is_excused
  expect listing.end is not :complete
}
