// A fake service whose filters are tick boxes. Like the fake shop, it shares no logic with the
// program. It has 10 records to a page by offset, a total, and a sort by price.
import json { Json }
import random
import url
import web
import /src/service { Service }
import ./outline { Outline }

pub data Garment is Json {
  id: Int,
  status: Text,
  price: Int,
  tags: List<Text>?,
  variants: List<Variant>,
}

pub data Variant { color: Text, size: Text, photo: Text? = none }

// The ways in which correct services differ.
pub data Habits {
  ignores_case: Bool = false,
  shuffles_arrays: Bool = false,
  signs_urls: Bool = false,       // each variant's photo differs in every answer
  joins_values: Bool = false,     // with commas
  lists_null_tags: Bool = false,  // for no_tags
  meeting: Meeting = :any_variants,
}

// Which variants have to meet the filters on their members.
pub type Meeting = any_variants | one_variant | one_variant_even_for_none_of

pub type Flaw =
  | ignores(param: Text)
  | reads_one_element(param: Text)
  | reshuffles_ties
  | drops_empty_tags
  | heeds_first(param: Text, count: Int)
  | heeds_last(param: Text)
  | swaps_any_and_all(param: Text)
  | repeats_for_each_tag
  | counts_for_each_tag
  | prices_only_first_status
  | empty_beside_several(param: Text, several: Text)
  | lost_beside_several(param: Text, several: Text)  // a filter, the sort or the offset
  | minds_case_of_several                            // though it ignores the case of one value
  | finds_nothing_beside(param: Text, other: Text)

pub shared data Boutique {
  garments: List<Garment> = stock(1, 60),
  habits: Habits = Habits {},
  flaws: List<Flaw> = [],
  requests: Int = 0,
  writer: Writer? = none,
}

// Someone who edits one of the first `busy` garments, before every `period` requests.
pub data Writer { period: Int, busy: Int = 60, does: Edit = :retags }
pub type Edit = retags | flips_one_tag | swaps_sizes

fn Writer.write(self, edit garments: List<Garment>, request: Int) {
  if request % @period != 0 { return }

  var rng = random.new(request)
  edit garment = garments[rng.below(@busy)]
  if @does is :swaps_sizes {
    if garment.variants.size < 2 { return }
    return garment.variants.edit_two(0, 1, (one, other) => swap(edit one.size, edit other.size))
  }

  tag = if @does is :retags { tags[rng.below(tags.size)] } else { "eco" }
  held = garment.tags else []
  garment.tags = if held.has(tag) { held.filter(one => one != tag) } else { held + [tag] }
}

const statuses: List<Text> = ["new", "used", "sold"]
const tags: List<Text> = ["sale", "Sale", "a, b", "eco", "gift", "R&D"]
const colors: List<Text> = ["red", "blue", "green", "black"]
const sizes: List<Text> = ["S", "M", "L"]

pub fn stock(seed: Int, count: Size, most_tags: Size = 3) -> List<Garment> {
  var rng = random.new(seed)
  List.filled_by(count, index => {
    (tag_count, variant_count) = (rng.between(0, most_tags), rng.below(3))
    Garment {
      id: index + 1,
      status: statuses[rng.below(statuses.size)],
      price: rng.below(12) * 5,
      tags: if rng.below(12) == 0 { none } else { rng.sample(tags, tag_count) },
      variants: List.filled_by(variant_count, _ => Variant {
        color: colors[rng.below(colors.size)],
        size: sizes[rng.below(sizes.size)],
      }),
    }
  })
}

pub table Param | field: Str         | kind: Str | operator: Str {
  min_price     | "price"            | "number"  | "at_least"
  tag           | "tags[]"           | "text"    | "equals"
  shade         | "variants[].color" | "code"    | "equals"
  status        | "status"           | "code"    | "any_of"
  not_status    | "status"           | "code"    | "none_of"
  tags          | "tags[]"           | "text"    | "any_of"
  all_tags      | "tags[]"           | "text"    | "all_of"
  no_tags       | "tags[]"           | "text"    | "none_of"
  color         | "variants[].color" | "code"    | "any_of"
  size          | "variants[].size"  | "code"    | "any_of"
  no_size       | "variants[].size"  | "code"    | "none_of"
}

// Describes the sort, the variants' sizes and these filters.
pub fn Habits.outline(self, params: [Param]) -> Outline {
  var described = Outline.new(:offset, 10)
  described.add_sort("price", "number", "price")
  described.add_field("variants[].size", "code")
  for param in params {
    separator: Text? = if @joins(param) { "," } else { none }
    described.add_filter(param.field, param.kind, param.name, param.operator, separator)
  }

  described
}

fn Habits.joins(self, param: Param) -> Bool { @joins_values and param.operator.ends_with("_of") }

// The ids of the garments that one filter lists.
pub fn Boutique.ids(self, param: Param, wanted: List<Text>) -> List<Int> {
  call = Call { habits: @habits, flaws: @flaws, filters: Map.of_pairs([(param, wanted)]) }
  @garments.filter(garment => call.selects(garment)).map(garment => garment.id)
}

pub Boutique is Service {
  fn get(edit self, query: Str) -> Service.get {
    @requests += 1
    if @writer is some(writer) { writer.write(edit @garments, @requests) }
    var call = Call { habits: @habits, flaws: @flaws }
    for pair in url.parse_query(query) { call.receive(pair.name, pair.value) }
    :answered(web.Response { status: 200, body: call.respond(@garments, @requests).into_bytes() })
  }
}

data Call {
  habits: Habits,
  flaws: List<Flaw>,
  filters: Map<Param, List<Text>> = Map(),
  others: Map<Text, Text> = Map(),
}

fn Call.receive(edit self, name: Str, written: Str) {
  param = Param.from_name(name) else {
    @others[name] = written
    return
  }

  if @habits.joins(param) {
    @filters[param] = written.split(',').map(one => "{one}")
  } else {
    @filters.get_or_insert(param, []).push(written)
  }
}

fn Call.number(self, name: Str) -> Int { @others[name].to_int() else panic("it's a number") }

fn Call.is_same(self, one: Str, other: Str) -> Bool {
  if @habits.ignores_case { one.equals_no_case_ascii(other) } else { one == other }
}

fn Garment.values(self, param: Param) -> List<Text>? {
  match param.field {
    "status" => [@status]
    "tags[]" => @tags
    "variants[].size" => @variants.map(variant => variant.size)
    else => @variants.map(variant => variant.color)
  }
}

// Whether a filter has several values, and there's this flaw beside it.
fn Call.has_several(self, flaw: fn(Str) -> Flaw) -> Bool {
  @filters.any((other, sent) => sent.size > 1 and @flaws.has(flaw(other.name)))
}

fn Call.is_lost(self, name: Str) -> Bool {
  @has_several(other => :lost_beside_several(name, other))
}

fn Call.heeded(self, param: Param) -> [Text] {
  sent = @filters[param][..]
  for flaw in @flaws {
    if flaw is :heeds_first(name, count) and name == param.name { return sent.first_items(count) }
  }

  if @flaws.has(:heeds_last(param.name)) { sent.last_items(1) } else { sent }
}

fn Call.passes(self, garment: Garment, param: Param) -> Bool {
  wanted = @heeded(param)
  if @flaws.has(:ignores(param.name)) { return true }
  if @filters.any((other, _) => @flaws.has(:finds_nothing_beside(param.name, other.name))) {
    return false
  }

  if @is_lost(param.name) { return true }
  if @has_several(other => :empty_beside_several(param.name, other)) { return false }
  if param is :min_price {
    if @flaws.has(:prices_only_first_status)
        and @filters.get(:status) is some([first, _, ..])
        and garment.status != first {
      return true
    }

    return garment.price >= (wanted[0].to_int() else panic("a price that was never given"))
  }

  var held = garment.values(param) else return param is :no_tags and @habits.lists_null_tags
  if param is :no_tags and held.is_empty() and @flaws.has(:drops_empty_tags) { return false }
  if @flaws.has(:reads_one_element(param.name)) { held.truncate(1) }
  is_exact = wanted.size > 1 and @flaws.has(:minds_case_of_several)
  hits =
    wanted.count(sent => held.any(one => if is_exact { one == sent } else { @is_same(one, sent) }))
  match param.operator {
    "any_of" if @flaws.has(:swaps_any_and_all(param.name)) => hits == wanted.size
    "all_of" if @flaws.has(:swaps_any_and_all(param.name)) => hits > 0
    "all_of" => hits == wanted.size
    "none_of" => hits == 0
    else => hits > 0
  }
}

fn Call.selects(self, garment: Garment) -> Bool {
  var together = @filters.keys().filter(param => match @habits.meeting {
    :any_variants => false
    :one_variant => param is :color | :shade | :size
    :one_variant_even_for_none_of => param is :color | :shade | :size | :no_size
  })

  if Set.of(together.map(param => "{param.field}")).size < 2 {
    together.retain(param => param is not :no_size)
  }

  @filters.all((param, _) => together.has(param) or @passes(garment, param))
    and (together.is_empty() or garment.variants.any(variant => {
      together.all(param => @passes(Garment { ..garment, variants: [variant] }, param))
    }))
}

// How many rows a join with the tags that were sent would have for this garment.
fn Call.rows(self, garment: Garment) -> Size {
  wanted = @filters.get(:tags) else return 1
  wanted.count(sent => (garment.tags else []).any(one => @is_same(one, sent)))
}

fn Call.respond(self, garments: [Garment], serial: Int) -> Text {
  var found = garments.filter(garment => @selects(garment))
  is_miscounted = @flaws.has(:counts_for_each_tag) or @flaws.has(:repeats_for_each_tag)
  total = if is_miscounted { found.sum(garment => @rows(garment)) } else { found.size }
  if @flaws.has(:repeats_for_each_tag) {
    found = found.flat_map(garment => List.filled(@rows(garment), garment))
  }

  var rng = random.new(serial)
  if @others.has("sort") and not @is_lost("sort") {
    if @flaws.has(:reshuffles_ties) { rng.shuffle(edit found) }
    found.sort_by(garment => garment.price)
  }

  start = if @is_lost("offset") { 0 } else { min(@number("offset"), found.size) }
  var items = copy found[start..].first_items(@number("limit"))
  for edit garment in items {
    if @habits.signs_urls {
      for edit variant in garment.variants { variant.photo = "/p.jpg?sig={rng.next()}" }
    }

    if @habits.shuffles_arrays {
      rng.shuffle(edit garment.variants)
      if edit garment.tags is some(held) { rng.shuffle(edit held) }
    }
  }

  json.object().put("items", items).int("total", total).finish()
}
