import web
import ./service { Service }
import ./shop { Habits, Shop }

with Service = Shop {}

test "a baseline notices a changed, added or removed record, but not a new order" {
  reader = Habits {}.reader()
  baseline = Baseline.choose(reader)
  before = baseline.reread(reader)
  Service.change(:reorder)
  expect baseline.reread(reader) == before

  Service.change(each(shop.Change.reprice, :add, :remove))
  expect baseline.reread(reader) != before
}

test "a list that pages unsteadily is watched through a sort" {
  with Service = Shop { bugs: [:unsorted_reshuffled] } {
    baseline = Baseline.choose(Habits {}.reader())
    expect baseline.whole.search.sort?.query == "sort=name" and baseline.records.size == 30
  }
}

fn complaint(status: u16, body: Str) -> Text {
  Service.get.answer_next(:answered(web.Response { status, body: copy body.bytes }))
  _ = Baseline.choose(Habits {}.reader()) catch Stopped(e) { return e.reason }
  "none"
}

test "a wrong address or description stops the run, and isn't blamed on the service" {
  expect complaint(404, "") == "the plain list answers with status 404"
  expect complaint(200, `{"products": [], "total": 9}`).ends_with(`it has no list at "items"`)
  expect complaint(200, `{"items": [], "count": 0}`).contains("has no total")
}

test "a plain list that loses its total stops the run, even partway" {
  reader = Habits {}.reader()
  baseline = Baseline.choose(reader)
  Service.flaws = [:loses_total("limit")]
  expect baseline.reread(reader) fails Stopped { .. }
}
