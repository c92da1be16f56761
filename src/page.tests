fn read_with(settings: Str, body: Str, headers: [(Str, Str)] = []) -> Page {
  fields = `"fields": {"cost.net": {"type": "number", "ascending": "sort=cost"}}`
  described = description.parse("\{{fields}{settings}\}")
  response = web.Response { status: 200, headers: web.Headers.of(headers), body: copy body.bytes }
  parse(described, "", response, needs_list: false)
}

test "a number may be quoted, null, empty or missing" {
  body = `[{"id": 1, "cost": {"net": 2.50}}, {"id": "b", "cost": {"net": "3"}},`
    + `{"id": 3, "cost": null}, {"id": 4, "cost": {"net": ""}}]`
  expect read_with("", body).records.map(record => record.describe("cost.net")) == [
    "record 1 (cost.net 2.50)",
    "record b (cost.net 3)",
    "record 3 (no cost.net)",
    "record 4 (no cost.net)",
  ]
}

test "the total may be in the body or in a header" {
  in_body = `, "records": "value", "total": {"body": "@odata.count"}`
  expect read_with(in_body, `{"value": null, "@odata.count": 0}`) == Page { query: "", total: 0 }
  expect read_with(`, "total": {"header": "X-Total"}`, "[]", [("x-total", "12")]).total == 12
}

fn next_of(next: Str, body: Str) -> Next? {
  paging = `"paging": {"size": "n", "max_size": 5, "by": {"style": "cursor", "param": "after"`
  read_with(`, "records": "data", ` + paging + next + `}}`, body).next
}

test "the way to the next page is a token, a link or the last id" {
  next = `, "next": {"body": "next"}`
  expect next_of(next, `{"next": "abc="}`) == :cursor("abc=")
  expect next_of(next, `{"next": "?after=4"}`) == :link(Link { written: "?after=4" })
  expect next_of(next, each(`{"next": null}`, `{"next": ""}`, `{}`)) is none
  expect next_of("", `{"data": [{"id": 4}, {"id": 9}]}`) == :cursor("9")
}

test "the last id is a cursor even if it looks like a link, whether or not `next` gives it" {
  body = `{"data": [{"id": "/items?id=4"}], "next": "/items?id=4"}`
  expect next_of(each("", `, "next": {"body": "next"}`), body) == :cursor("/items?id=4")
}

fn sent_for(next: Str) -> Text {
  next_page = next_of(`, "next": {"body": "next"}`, `{"next": ` + next + `}`) catch Unreadable(_) {
    return "unreadable"
  }

  next_page?.written() else "the end"
}

// Of JSON's kinds of value, only a string or a number is ever sent back.
test sent_for {
  `"false"`   => "false"
  "0"         => "0"
  "null"      => "the end"
  "false"     => "the end"
  "true"      => "unreadable"
  "[1]"       => "unreadable"
  `{"id": 1}` => "unreadable"
}

fn complaint(body: Str) -> Text {
  _ = read_with("", body) catch Unreadable(e) { return e.reason }
  "none"
}

test complaint {
  "<html>"                               => "it isn't JSON"
  `{"items": []}`                        => `it has no list at ""`
  `[{"key": 1}]`                         => "a record has no id"
  `[{"id": [1]}]`                        => "id isn't a single value"
  `[{"id": 1, "cost": {"net": "free"}}]` => `record 1's cost.net is "free", and not a number`
}

fn undescribed_in(members: Str) -> Text {
  described = description.parse(
    `{"fields": {"cost.net": {"type": "number", "ascending": "up"}}, "ignore": ["photo.url"]}`
  )
  body = `[{"id": 1, ` + members + `}]`
  response = web.Response { status: 200, body: body.into_bytes() }
  [record] = parse(described, "", response, needs_list: true, keeps_undescribed: true).records
    else panic("there's one record")
  record.undescribed.map((path, written) => "{path}={written}").join(" ")
}

test undescribed_in {
  `"cost": {"net": 2, "tax": 1}, "note": "1"`  => `cost.tax=1 note="1"`
  `"a": {"b": {"c": true}, "d": null}`         => "a.b.c=true"
  `"tags": [{"b": 1, "a": 2}, 3], "sizes": []` => `tags=[{"a":2,"b":1},3] sizes=[]`
  `"a.b": 1, "a": {"b": 2}`                    => "a.b=12"
  `"photo": {"url": {"a": 1}, "urls": 2}`      => "photo.urls=2"
  `"photo.url.a": 1, "photo": [{"url": 2}]`    => `photo=[{"url":2}]`
}

fn with_arrays(members: Str) -> Record {
  described = description.parse(
    `{"total": {"body": "n"}, "ignore": ["box.parts[].photo"], "fields": {"tags[]": {"type": "number"}, `
      + `"box.parts[].color": {"type": "code"}, "box.parts[].size.eu": {"type": "code"}}}`
  )
  response = web.Response { status: 200, body: (`[{"id": 1, ` + members + `}]`).into_bytes() }
  parse(described, "", response, needs_list: true, keeps_undescribed: true).records[0]
}

fn array_in(members: Str, field: Str) -> Text {
  with_arrays(members).describe(field) catch Unreadable(e) { e.reason }
}

test array_in {
  `"tags": [2, null, "1"]`, "tags[]"             => "record 1 (tags[] 1, 2)"
  `"tags": []`, "tags[]"                         => "record 1 (empty tags[])"
  `"tags": [null]`, "tags[]"                     => "record 1 (empty tags[])"
  `"tags": null`, "tags[]"                       => "record 1 (no tags[])"
  `"box": {}`, "box.parts[].color"               => "record 1 (no box.parts[].color)"
  `"box": {"parts": [{}]}`, "box.parts[].color"  => "record 1 (no box.parts[].color)"
  `"box": {"parts": [{"size": {"eu": 9}}, {}]}`, "box.parts[].size.eu" => "record 1 (box.parts[].size.eu 9)"
  `"tags": 1`, "tags[]"                          => "record 1's tags isn't an array"
  `"tags": ""`, "tags[]"                         => "record 1's tags isn't an array"
  `"box": {"parts": {"color": "red"}}`, "tags[]" => "record 1's box.parts isn't an array"
  `"tags": [[1]]`, "tags[]"                      => "tags[] isn't a single value"
  `"tags": ["x"]`, "tags[]"                      => `record 1's tags[] is "x", and not a number`
}

// The undescribed fields in which two arrays of parts differ.
fn changes(before: Str, after: Str) -> Text {
  was = with_arrays(`"box": {"parts": ` + before + `}`).undescribed
  now = with_arrays(`"box": {"parts": ` + after + `}`).undescribed
  paths = Set.of(was.keys() + now.keys()).keys().filter(path => was.get(path) != now.get(path))
  paths.map(path => "{path.trim_prefix("box.")}").sorted().join(" ")
}

test changes {
  `[{"a": 1, "b": 2}, {"a": 3}]`, `[{"a": 3, "b": null}, null, {"b": 2, "a": 1}]` => ""
  `[{"photo": 1, "a": 1}]`, `[{"photo": {"url": 2}, "a": 1}]` => ""
  `[{"a": {"b": 1}, "c": 1}]`, `[{"a": {"b": 2}, "c": 1}]`    => "parts[] parts[].a.b"
  `[{"a": [1, 2]}]`, `[{"a": [2, 1]}]`                        => "parts[] parts[].a"
  `[{"color": "red", "a": 1}, {"a": 2}]`, `[{"color": "red", "a": 2}, {"a": 1}]` => "parts[]"
  `[{"a": 1, "b": 1}, {"a": 2, "b": 2}]`, `[{"a": 1, "b": 2}, {"a": 2, "b": 1}]` => "parts[]"
}
