import /src/testing/helpers { blank, named, priced }

const from = Offer { param: "from", field: "price", operator: :at_least }
const to = Offer { param: "to", field: "price", operator: :at_most }

fn prices() -> List<Record> {
  List.filled_by(40, id => priced(id, id * 7 % 40)) + [blank(40)]
}

test "a spread has both ends, and begins with the narrowest" (seed: Int) {
  var rng = random.new(seed)
  bounds = from.spread(prices(), edit rng).map(filter => filter.value().written)
  expect bounds.size == 5 and bounds[0] == "39" and bounds[4] == "0"
  expect from.spread([blank(1)], edit rng).is_empty()
}

test "a range's ends are in order, and each leaves something out" (seed: Int) {
  var rng = random.new(seed)
  bounds =
    combine([from, to], prices(), edit rng).filter_map(filter => filter.value().written.to_int())
  expect 0 < bounds[0] <= bounds[1] < 39
}

fn sampled(operator: Operator, name: Str) -> Text? {
  Offer { param: "q", field: "name", operator }.filter_from(named(1, name))
    .map(filter => "{filter}")
}

test sampled {
  :contains, "100% \"crème\"-pot" => "q=crème"
  :contains, "--"                 => none
  :equals, "Oak desk"             => "q=Oak desk"
  :equals, "Oak "                 => none
  :equals, ""                     => none
}

table Word       | written: Str {
  english        | "lamp"
  decomposed     | "cre\u{300}me"
  hindi          | "कुर्सी"
  tamil          | "நாற்காலி"
  thai           | "เก้าอี้"
  voweled_arabic | "كِتَاب"
  persian        | "کتاب\u{200c}ها"
  persian_number | "۱۴۰۲"
  japanese       | "コーヒー"
}

test "a text's words are sent whole, in any script, and without what's between them" (
  drawn: List<Word>,
) {
  written = drawn.map(word => "{word.written}")
  record = named(1, written.join(each(" ", ", ", "\u{a0}", "、", "। ")))
  offer = Offer { param: "q", field: "name", operator: :search }
  expect offer.spares([record]).map(filter => filter.value().written) == Set.of(written).keys()
  expect offer.filter_from(record)?.value().written == written.max_by(word => word.size)
}

test "spare words come in the list's order, up to 100, and any of them may be refused" {
  records = List.filled_by(200, id => named(id, "TV {id}"))
  spares = Offer { param: "q", field: "name", operator: :search }.spares(records)
  expect spares.size == 100 and spares.all(filter => filter.excuse == :spare_word)
  expect spares[..3].map(filter => "{filter}") == ["q=TV", "q=0", "q=1"]
}

fn can_send(written: Str, separator: Text?) -> Bool {
  Offer { param: "in", field: "name", operator: :any_of, separator }.can_send(written)
}

test can_send {
  "a, b", none => true
  "a, b", ","  => false
  "a, b", "|"  => true
  "a|b", "||"  => true
  "a|", "||"   => false
}
