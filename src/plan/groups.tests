import /src/description { Operator }
import /src/testing/helpers { tagged }

table Tag   | written: Str {
  sale      | "sale"
  big_sale  | "Sale"
  loud_sale | "SALE"
  pair      | "a,b"
  eco       | "eco"
  gift      | "gift"
  blank     | ""
}

test "two and three different values are sent where there are that many, and only sendable ones" (
  drawn: List<List<Tag>>,
  seed: Int,
) {
  operator = each(Operator.any_of, :all_of)
  offer = Offer { param: "in", field: "tags[]", operator, separator: "," }
  records = drawn.map(tags => tagged(1, tags.map(tag => tag.written)))
  sendable = drawn.map(
    tags => Set.of(tags.filter(tag => tag is not :pair | :blank).map(tag => "{tag.written}"))
  )
  pool = Set.of(sendable.flat_map(own => own.keys()))

  var rng = random.new(seed)
  filters = choose(offer, records, edit rng)
  sent = filters.map(filter => Set.of(filter.values.map(one => one.written)))
  for at, group in sent {
    expect pool.has_all(group) and group.size == filters[at].values.size
  }

  for size in [2, 3] {
    expect sent.any(group => group.size == size) == (pool.size >= size)
    expect sent.any(group => group.size == size and sendable.any(own => own.has_all(group)))
      == sendable.any(own => own.size >= size)
  }
}

test "two spellings of one number aren't sent together" {
  records = ["1", "1.0", "2"].map(written => Record {
    id: written,
    values: Map.of_pairs([("n", Value.parse(:number, written) else panic("it's a number"))]),
  })

  var rng = random.new(each(1..10))
  [only] = choose(Offer { param: "in", field: "n", operator: :any_of }, records, edit rng)
    else panic("there's one group")
  expect only.values.size == 2 and only.values.any(one => one.written == "2")
}
