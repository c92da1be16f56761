import ./service { Service }
import ./testing/helpers { blank, listed, will_answer }
import ./testing/outline { Style }
import ./testing/shop { Habits, Product, Shop, stock }

with Service = Shop {}

test "a baseline notices a changed, added or removed record, but not a new order" {
  reader = Habits {}.reader()
  baseline = Baseline.choose(reader)
  before = baseline.reread(reader)
  Service.change(:reorder)
  expect baseline.reread(reader) == before

  Service.change(each(shop.Change.reprice, :add, :remove))
  expect baseline.reread(reader).lines != before.lines
}

type Edit = id | name_case | status | price | no_price | swap_names | repeat

fn Edit.apply(self, edit products: List<Product>, at: Int) {
  match self {
    :id => products[at].id += 100
    :name_case => products[at].name = products[at].name.upper_ascii()
    :status => products[at].status += " "
    :price => products[at].price = (products[at].price else 0) + 1
    :no_price => products[at].price = if products[at].price is none { 0 } else { none }
    :swap_names => products.edit_two(at, 1, (one, other) => swap(edit one.name, edit other.name))
    :repeat => products.push(products[at])
  }
}

test "a baseline notices the least change to a record on any page, described or not" {
  Service.products = shop.numbered(30)
  Service.habits.style = each(Style.all)
  reader = Service.habits.reader()
  baseline = Baseline.choose(reader)
  before = baseline.reread(reader)
  at = each(0, 12, 29)
  Service.products[at].live = false
  edited = baseline.reread(reader)
  expect edited.lines == before.lines and before.changed_fields(edited) == Set.of(["live"])

  var products = Service.products
  each(Edit.all).apply(edit products, at)
  Service.products = products
  expect baseline.reread(reader).lines != before.lines
}

test "a list that pages unsteadily is watched through a sort" {
  with Service = Shop { flaws: [:unsorted_reshuffled] } {
    baseline = Baseline.choose(Habits {}.reader())
    expect baseline.whole.search.sort?.query == "sort=name" and baseline.records.size == 30
  }
}

test "a sort that hides records isn't watched in place of the whole list" {
  with Service = Shop { products: stock(1, 24), flaws: [:price_sort_drops_nulls] } {
    reader = Habits {}.outline().only(["price"]).reader()
    Service.schedule(:reprice, 3)
    expect Baseline.choose(reader).records.size == 24
  }
}

test "a list that repeats a record isn't steady, even if it always does" {
  (once, twice) = (listed([blank(1), blank(2)]), listed([blank(1), blank(1)]))
  expect is_steady(once, once) and not is_steady(twice, twice)
}

test "a later page that doesn't fit the description stops the run, and its error doesn't" {
  listing = listed([blank(1)])
  expect require_list(Listing { ..listing, end: :failed("q", :unreadable("odd")) }) fails Stopped {
    ..,
  }

  expect require_list(Listing { ..listing, end: :failed("q", :status(500)) }) succeeds
}

fn complaint(status: u16, body: Str) -> Text {
  will_answer(status, body)
  _ = Baseline.choose(Habits {}.reader()) catch Stopped(e) { return e.reason }
  "none"
}

test "a wrong address or description stops the run, and isn't blamed on the service" {
  expect complaint(404, "") == "the plain list answers with status 404"
  expect complaint(200, `{"products": [], "total": 9}`).ends_with(`it has no list at "items"`)
  expect complaint(200, `{"items": [], "count": 0}`).contains("has no total")
}

test "a plain list that loses its total stops the run, even partway" {
  reader = Habits {}.reader()
  baseline = Baseline.choose(reader)
  Service.flaws = [:loses_total("limit")]
  expect baseline.reread(reader) fails Stopped { .. }
}
