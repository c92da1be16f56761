import ./testing/helpers { blank, down, name, named, price, priced, tagged, ticked }

test "a number's verdict is that of plain arithmetic" {
  held = each(-1, 0, 1)
  operator = each(Operator.equals, :not_equals, :below, :at_most, :at_least, :above)
  is_match = match operator {
    :equals => held == 0
    :not_equals => held != 0
    :below => held < 0
    :at_most => held <= 0
    :at_least => held >= 0
    else => held > 0
  }

  expect price(operator, 0).verdict(priced(1, held)) == if is_match { :matches } else { :ruled_out }
}

fn text_verdict(held: Str, operator: Operator, wanted: Str) -> Verdict {
  name(operator, wanted).verdict(named(1, held))
}

test text_verdict {
  "Lamp", :equals, "Lamp"       => :matches
  "LAMP", :equals, "Lamp"       => :unsure
  "«Lamp»", :equals, "Lamp"     => :unsure
  "Desk", :equals, "Lamp"       => :ruled_out
  "LAMP", :not_equals, "Lamp"   => :unsure
  "Lamp…", :not_equals, "Lamp"  => :unsure
  "Desk", :not_equals, "Lamp"   => :matches
  "Desk", :below, "Lamp"        => :unsure
  "Lamp", :below, "Lamp"        => :ruled_out
  "Red lamp", :contains, "lamp" => :matches
  "Red LAMP", :contains, "lamp" => :unsure
  "Red desk", :contains, "lamp" => :ruled_out
  "Red desk", :search, "lamp"   => :unsure
}

test "a null equals nothing, and may or may not be in a range" {
  expect price(:equals, 5).verdict(blank(1)) == :ruled_out
  expect price(each(Operator.below, :at_least, :not_equals), 5).verdict(blank(1)) == :unsure
}

test "a value can't add to the query" {
  search = Search { sort: down("price") }.narrowed(name(:equals, "R&D +1"))
  expect search.query() == "name_equals=R%26D%20%2B1&sort=-price"
}

fn is_empty(kind: Str, low: (Operator, Str), high: (Operator, Str), high_field: Str) -> Bool {
  field = `{"type": "` + kind + `", "ascending": "up"}`
  described = description.parse(`{"fields": {"a": ` + field + `, "b": ` + field + `}}`)
  filters = [(high_field, high), ("a", low)].map(((on, (operator, written))) => Filter {
    param: operator.name,
    field: on,
    operator,
    values: [Value.parse(described.fields[on].kind, written) else panic("a bad test")],
  })

  Search { filters }.has_empty_range(described)
}

test is_empty {
  "number", (:at_least, "10"), (:below, "10.0"), "a"                       => true
  "number", (:above, "10"), (:at_most, "10"), "a"                          => true
  "number", (:at_least, "10"), (:at_most, "9"), "a"                        => true
  "number", (:at_least, "10"), (:at_most, "10"), "a"                       => false
  "number", (:above, "10"), (:below, "11"), "a"                            => false
  "number", (:at_least, "10"), (:below, "10"), "b"                         => false
  "number", (:at_least, "10"), (:above, "10"), "a"                         => false
  "number", (:equals, "10"), (:below, "10"), "a"                           => false
  "time", (:at_least, "2026-01-02"), (:below, "2026-01-02T00:00:00Z"), "a" => true
  "time", (:above, "2026-01-01"), (:below, "2026-01-02"), "a"              => false
  "boolean", (:above, "false"), (:below, "true"), "a"                      => true
  "boolean", (:above, "false"), (:at_most, "true"), "a"                    => false
  "code", (:above, "false"), (:below, "true"), "a"                         => false
  "text", (:at_least, "Oak"), (:below, "oak"), "a"                         => true
  "text", (:at_least, "low"), (:below, "high"), "a"                        => false
}

test "an array equals a value if some element does" {
  sale = Filter { ..name(:equals, "sale"), field: "tags[]" }
  expect sale.verdict(tagged(1, ["Sale", "new", "sale"])) == :matches
  expect sale.verdict(tagged(1, ["Sale", "new"])) == :unsure
  expect sale.verdict(each(tagged(1, ["new"]), tagged(1, []), blank(1))) == :ruled_out
}

// The verdicts of any_of, all_of and none_of on a record with these tags, when sent a and b.
fn verdicts(tags: Str?) -> Text {
  record = tags.map(held => tagged(1, held.words().list())) else blank(1)
  [Operator.any_of, :all_of, :none_of]
    .map(operator => ticked("tags[]", operator, ["a", "b"]).verdict(record).name)
    .join(" ")
}

test verdicts {
  "b c a" => "matches matches ruled_out"
  "b"     => "matches ruled_out ruled_out"
  "A b"   => "matches unsure ruled_out"
  "A B"   => "unsure unsure unsure"
  "A"     => "unsure ruled_out unsure"
  "c"     => "ruled_out ruled_out matches"
  ""      => "ruled_out ruled_out matches"
  none    => "ruled_out ruled_out unsure"
}

test "a field that's no array is judged by its one value, if it has one" {
  (any_of, none_of) = (ticked("name", :any_of, ["a", "b"]), ticked("name", :none_of, ["a", "b"]))
  records = [named(1, "b"), named(1, "B"), named(1, "c"), blank(1)]
  expect records.map(record => any_of.verdict(record))
    == [:matches, :unsure, :ruled_out, :ruled_out]
  expect records.map(record => none_of.verdict(record)) == [:ruled_out, :unsure, :matches, :unsure]
}

fn sent_with(separator: Text?) -> Text {
  Search { filters: [Filter { ..ticked("name", :any_of, ["a b", "R&D"]), separator }] }.query()
}

test sent_with {
  none => "any_of=a%20b&any_of=R%26D"
  ","  => "any_of=a%20b,R%26D"
  "+"  => "any_of=a%20b%2BR%26D"
}
