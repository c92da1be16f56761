// A search, its query, and which records it should find.
import url
import ./description { Description, Operator, array_of }
import ./refusal { Excuse }
import ./value { Comparison, Value }

pub data Record {
  id: Text,
  // The described fields outside arrays in which it has a value.
  values: Map<Text, Value> = Map(),
  // The described arrays that it has, by paths such as "variants". Their elements are sorted, since
  // a service needn't keep to one order.
  arrays: Map<Text, List<Element>> = Map(),
  // The JSON of the other fields that aren't ignored, if the reader was asked to keep them.
  undescribed: Map<Text, Text> = Map(),
}

// The described fields in which an element has a value, by paths such as "variants[].color".
pub type Element = Map<Text, Value>

// The values as the service wrote them.
pub fn spellings(values: Map<Text, Value>) -> List<(Text, Text)> {
  claim spells(result, values)

  values.map((field, held) => (field, held.written))
}

pub spec fn spells(spelled: [(Text, Text)], values: Map<Text, Value>) -> Bool {
  (every pair in spelled { values.get(pair.0)?.written == pair.1 }) and every field, _ in values {
    any pair in spelled { pair.0 == field }
  }
}

// Returns none if the field is null or missing, and nothing for an empty array.
pub fn Record.held(self, field: Str) -> List<read Value>? {
  array = array_of(field) else return [try @values.get(field)]
  held_by(try @arrays.get(array), field)
}

fn held_by(elements: [Element], field: Str) -> List<read Value>? {
  var found = List<read Value>()
  for element in elements { found.push(element.get(field) else continue) }
  if found.is_empty() and not elements.is_empty() { none } else { found }
}

pub data Filter {
  param: Text,
  field: Text,
  operator: Operator,
  values: Values,
  separator: Text? = none,
  excuse: Excuse? = none,
}

pub type Values = List<Value> where it.size > 0

// For a filter that has just one.
pub fn Filter.value(self) -> read Value { @values[0] }

// The filter with each of its values alone.
pub fn Filter.singles(self) -> List<Filter> { @values.map(one => Filter { ..self, values: [one] }) }

pub data Sort { field: Text, is_descending: Bool, query: Text }
pub data Search { filters: List<Filter> = [], sort: Sort? = none }

// Where the verdict is `unsure`, a correct service may list the record or leave it out.
pub type Verdict = matches | ruled_out | unsure

// `comparison` is of the record's value with the filter's.
table allows(operator: Operator, comparison: Comparison) -> Bool {
  :below or :at_most or :not_equals  | :less    => true
  :equals or :at_most or :at_least   | :equal   => true
  :above or :at_least or :not_equals | :greater => true
  _                                  | _        => false
}

pub fn Filter.verdict(self, record: Record) -> Verdict {
  if @operator is :search { return :unsure }
  if @operator.takes_several() or array_of(@field) is not none {
    return @verdict_on(record.held(@field))
  }

  // Services differ on whether a null is in a range, and on whether it differs from a value.
  held = record.values.get(@field) else {
    return if @operator is :equals | :contains { :ruled_out } else { :unsure }
  }

  if @operator is :contains { return contains_verdict(held.written, @value().written) }
  if held.compare(@value()) is some(comparison) {
    return if allows(@operator, comparison) { :matches } else { :ruled_out }
  }

  match @operator {
    :equals if not held.may_equal(@value()) => :ruled_out
    :not_equals if not held.may_equal(@value()) => :matches
    else => :unsure
  }
}

// The verdict on a record whose array has just these elements.
pub fn Filter.verdict_among(self, elements: [Element]) -> Verdict {
  @verdict_on(held_by(elements, @field))
}

fn Filter.verdict_on(self, values: List<read Value>?) -> Verdict {
  // Which of the elements has a value, and which of the values it is, never matter.
  claim if values is some(held) {
    surely = match @operator {
      :all_of => every wanted in @values { is_held(wanted, held) }
      :none_of => every wanted in @values { not may_be_held(wanted, held) }
      else => any wanted in @values { is_held(wanted, held) }
    }

    possibly = match @operator {
      :all_of => every wanted in @values { may_be_held(wanted, held) }
      :none_of => every wanted in @values { not is_held(wanted, held) }
      else => any wanted in @values { may_be_held(wanted, held) }
    }

    (result is :matches) == surely and (result is :ruled_out) == not possibly
  }

  held = values else return if @operator is :none_of { :unsure } else { :ruled_out }
  found = @values.map(wanted => finds(held, wanted))
  if @operator is :all_of and found.has(:ruled_out) { return :ruled_out }
  if @operator is not :all_of and found.has(:matches) {
    return if @operator is :none_of { :ruled_out } else { :matches }
  }

  if found.has(:unsure) { return :unsure }
  if @operator is :all_of | :none_of { :matches } else { :ruled_out }
}

spec fn is_held(wanted: Value, held: [read Value]) -> Bool {
  any one in held { one.compare(wanted) == :equal }
}

spec fn may_be_held(wanted: Value, held: [read Value]) -> Bool {
  is_held(wanted, held) or any one in held { one.may_equal(wanted) }
}

// Whether any of `held` equals `wanted`.
fn finds(held: [read Value], wanted: Value) -> Verdict {
  if held.any(one => one.compare(wanted) == :equal) { return :matches }
  if held.any(one => one.may_equal(wanted)) { :unsure } else { :ruled_out }
}

fn contains_verdict(text: Str, word: Str) -> Verdict {
  if text.contains(word) { return :matches }
  if value.fold(text).contains(value.fold(word)) { :unsure } else { :ruled_out }
}

pub Filter is Shown {
  fn text(self) -> Text {
    "{@param}={@values.map(one => one.written).join(@separator else "&{@param}=")}"
  }
}

pub spec fn is_described(sort: Sort, description: Description) -> Bool {
  description.fields.get(sort.field) is some(field)
    and sort.query == if sort.is_descending { field.descending } else { field.ascending }
}

pub fn sorts(description: Description) -> List<Sort> {
  claim every sort: Sort {
    if is_described(sort, description) { result.has(sort) }
  }

  var found = List<Sort>()
  for field, described in description.fields {
    invariant every sort: Sort {
      if is_described(sort, description) and not _rest.has(sort.field) { found.has(sort) }
    }

    if described.ascending is some(query) {
      found.push(Sort { field, is_descending: false, query })
    }

    if described.descending is some(query) {
      found.push(Sort { field, is_descending: true, query })
    }
  }

  found
}

pub fn Search.rules_out(self, record: Record) -> Bool {
  claim if @filters.is_empty() { not result }

  @filters.any(filter => filter.verdict(record) is :ruled_out)
}

// Whether the two ends of a range on one field leave room for no value.
pub fn Search.has_empty_range(self, description: Description) -> Bool {
  @filters.any(low => @filters.any(high => {
    low.field == high.field
      and low.operator.is_low_end()
      and high.operator.is_high_end()
      and not has_room(low, high, description.fields[low.field].kind)
  }))
}

fn has_room(low: Filter, high: Filter, kind: value.Type) -> Bool {
  if low.value().may_equal(high.value()) {
    return low.operator is :at_least and high.operator is :at_most
  }

  // Nothing comes between false and true.
  if kind is :boolean and low.operator is :above and high.operator is :below { return false }
  low.value().compare(high.value()) != :greater
}

pub fn Search.narrowed(self, filter: Filter) -> Search {
  Search { ..self, filters: @filters + [filter] }
}

pub fn Search.query(self) -> Text {
  var query = ""
  for filter in @filters { filter.add_to(edit query) }

  if @sort is some(sort) {
    for param in url.parse_query(sort.query) { add_param(edit query, param.name, param.value) }
  }

  query
}

fn Filter.add_to(self, edit query: Text) {
  add_param(edit query, @param, @values[0].written)
  for next in @values[1..] {
    match @separator {
      none => add_param(edit query, @param, next.written)
      // Some servers split at commas before they decode.
      some(",") => query.add(",{next.written.percent_encode()}")
      some(separator) => query.add("{separator}{next.written}".percent_encode())
    }
  }
}

// A space is written as %20, since not every server takes a plus sign for one.
pub fn add_param(edit query: Text, name: Str, written: Str) {
  if not query.is_empty() { query.push('&') }
  query.add("{name.percent_encode()}={written.percent_encode()}")
}

// Names a record and its values in one field, as in `record 7 (price 12.5)`.
pub fn Record.describe(self, field: Str) -> Text {
  held = @held(field) else return "record {@id} (no {field})"
  if held.is_empty() { return "record {@id} (empty {field})" }
  "record {@id} ({field} {held.map(one => "{one}").join(", ")})"
}
