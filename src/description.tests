const demo: [u8] = embed "../demo/shop.json"

test "the demo's description is read" {
  description = parse(demo)
  expect description.total == :body("meta.total")
  expect description.max_page_size() == 25
  expect description.fields["price"].filters["min_price"].operator() == :at_least
  expect description.fields["status"].filters["statuses"].separator() == ","
  expect description.ties == :any
}

fn refusal(source: Str) -> Text {
  _ = parse(source) catch e { return e.reason }
  "accepted"
}

test "a description that can't be right is refused" {
  expect refusal(`{"fields": {}}`).contains("nothing to compare")
  expect refusal(`{"fields": {}, "pageing": {}}`).contains("pageing")
  expect refusal(`{"fields": {"a": {"type": "number", "filters": {"q": "contains"}}}}`)
    == "q looks for words, so a needs the type text"
  expect refusal(`{"fields": {}, "ties": {"order": "ascending", "by": "id"}}`)
    == "ties go by id, which isn't among the fields"
  expect refusal(`{"fields": {"a": {"type": "text"}}, "ties": {"order": "with_sort", "by": "a"}}`)
    == "ties can't go by a text, so give a the type code"
}

test "paging needs a size, and parameters of its own" {
  start = `{"fields": {}, "paging": {"by": {"style": "page", "param": "p"}, `
  expect refusal(start + `"size": "n", "max_size": 1}}`) == "accepted"
  expect refusal(start + `"size": "n", "max_size": 0}}`).contains("max_size")
  expect refusal(start + `"size": "p", "max_size": 9}}`) == "the parameter p has two uses"
}

test "the address may narrow the list, but not by a parameter that's described" {
  expect parse(demo, "tag=a&tag=b").id == "id"
  expect parse(demo, each("status=new", "limit=5", "sort=id")) fails Invalid { .. }
}

test "a description is accepted just when it has a filter, a sort, paging or a total" {
  filter = each("", `, "filters": {"min": "at_least"}`)
  ascending = each("", `, "ascending": "sort=a"`)
  descending = each("", `, "descending": "sort=-a"`)
  paging =
    each("", `, "paging": {"size": "n", "max_size": 9, "by": {"style": "page", "param": "p"}}`)
  total = each("", `, "total": {"body": "total"}`)
  field = `{"type": "number"` + filter + ascending + descending + `}`
  source = `{"fields": {"id": {"type": "code"}, "a": ` + field + `}` + paging + total + `}`
  has_any = filter + ascending + descending + paging + total != ""
  expect (refusal(source) == "accepted") == has_any
}

test covers {
  "photo", "photo"           => true
  "photo", "photo.size.wide" => true
  "", "id"                   => true
  "photo.w", "photo.width"   => false
  "photo.url", "photo"       => false
  "url", "photo.url"         => false
}

fn refusal_of(path: Str, rest: Str, settings: Str) -> Text {
  field = `"` + path + `": {"type": "code"` + rest + `}`
  refusal(`{"total": {"body": "n"}, "fields": {` + field + `}` + settings + `}`)
}

test refusal_of {
  "a", `, "filters": {"in": "any_of", "is": {"operator": "equals"}}`, "" => "accepted"
  "a", `, "filters": {"all": "all_of"}`, ""        => "a isn't an array, so all can't be all_of"
  "tags[]", `, "filters": {"tag": "equals"}`, ""   => "accepted"
  "a.b[].c.d", "", `, "ignore": ["a.b[].c.e"]`     => "accepted"
  "tags[]", `, "filters": {"t": "not_equals"}`, "" => "tags[] is an array, so t can't be not_equals"
  "tags[]", `, "ascending": "up"`, ""              => "tags[] is an array, so it can't have a sort"
  "a[].b", `, "descending": "down"`, ""            => "a[].b is an array, so it can't have a sort"
  "a[]", "", `, "ties": {"order": "with_sort", "by": "a[]"}` => "ties can't go by a[], which is an array"
  "a[].b[]", "", ""                                => "a[].b[] can't have [] twice"
  "a[].b", "", `, "ignore": ["a[].c[].d"]`         => "a[].c[].d can't have [] twice"
  "a[]b", "", ""                                   => "a[]b has to be written as in tags[] or variants[].color"
  "[].b", "", ""                                   => "[].b has to be written as in tags[] or variants[].color"
  "a[].b", "", `, "ignore": ["a"]`                 => "ignore covers a[].b, which is a described field"
  "a[].b", "", `, "ignore": ["a[]"]`               => "ignore covers a[].b, which is a described field"
}

test "a separator has to be something, and is only for an operator that takes several values" {
  start = `, "filters": {"in": {"operator": `
  expect refusal_of("a[]", start + `"all_of", "separator": "|"}}`, "") == "accepted"
  expect refusal_of("a", start + `"none_of", "separator": ""}}`, "")
    == "in can't have an empty separator between values of a"
  expect refusal_of("a", start + `"equals", "separator": ","}}`, "")
    == "in takes one value of a, so it can't have a separator"
}
