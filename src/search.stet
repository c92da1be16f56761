// A search, its query, and which records it should find.
import url
import ./description { Description, Operator }
import ./value { Comparison, Value }

// `values` has the described fields in which this record has a value. `undescribed` has the JSON of
// the others that aren't ignored, by their paths, if the reader was asked to keep them.
pub data Record { id: Text, values: Map<Text, Value> = Map(), undescribed: Map<Text, Text> = Map() }

// `may_be_refused` marks a word that's only sent because the usual sample showed too little. It may
// be too short for a correct service.
pub data Filter {
  param: Text,
  field: Text,
  operator: Operator,
  value: Value,
  may_be_refused: Bool = false,
}

pub data Sort { field: Text, is_descending: Bool, query: Text }
pub data Search { filters: List<Filter> = [], sort: Sort? = none }

// Where the verdict is `unsure`, a correct service may list the record or leave it out.
pub type Verdict = matches | ruled_out | unsure

// `comparison` is of the record's value with the filter's.
table allows(operator: Operator, comparison: Comparison) -> Bool {
  :below or :at_most or :not_equals  | :less    => true
  :equals or :at_most or :at_least   | :equal   => true
  :above or :at_least or :not_equals | :greater => true
  _                                  | _        => false
}

pub fn Filter.verdict(self, record: Record) -> Verdict {
  if @operator is :search { return :unsure }

  // Services differ on whether a null is in a range, and on whether it differs from a value.
  held = record.values.get(@field) else {
    return if @operator is :equals | :contains { :ruled_out } else { :unsure }
  }

  if @operator is :contains { return contains_verdict(held.written, @value.written) }
  if held.compare(@value) is some(comparison) {
    return if allows(@operator, comparison) { :matches } else { :ruled_out }
  }

  match @operator {
    :equals if not held.may_equal(@value) => :ruled_out
    :not_equals if not held.may_equal(@value) => :matches
    else => :unsure
  }
}

fn contains_verdict(text: Str, word: Str) -> Verdict {
  if text.contains(word) { return :matches }
  if value.fold(text).contains(value.fold(word)) { :unsure } else { :ruled_out }
}

pub Filter is Shown {
  fn text(self) -> Text { "{@param}={@value.written}" }
}

pub spec fn is_described(sort: Sort, description: Description) -> Bool {
  description.fields.get(sort.field) is some(field)
    and sort.query == if sort.is_descending { field.descending } else { field.ascending }
}

pub fn sorts(description: Description) -> List<Sort> {
  claim every sort: Sort {
    if is_described(sort, description) { result.has(sort) }
  }

  var found = List<Sort>()
  for field, described in description.fields {
    invariant every sort: Sort {
      if is_described(sort, description) and not _rest.has(sort.field) { found.has(sort) }
    }

    if described.ascending is some(query) {
      found.push(Sort { field, is_descending: false, query })
    }

    if described.descending is some(query) {
      found.push(Sort { field, is_descending: true, query })
    }
  }

  found
}

pub fn Search.rules_out(self, record: Record) -> Bool {
  claim if @filters.is_empty() { not result }

  @filters.any(filter => filter.verdict(record) is :ruled_out)
}

pub fn are_ends(low: Operator, high: Operator) -> Bool {
  low is :at_least | :above and high is :at_most | :below
}

// Whether the two ends of a range on one field leave room for no value.
pub fn Search.has_empty_range(self, description: Description) -> Bool {
  @filters.any(low => @filters.any(high => {
    low.field == high.field
      and are_ends(low.operator, high.operator)
      and not has_room(low, high, description.fields[low.field].kind)
  }))
}

fn has_room(low: Filter, high: Filter, kind: value.Type) -> Bool {
  if low.value.may_equal(high.value) {
    return low.operator is :at_least and high.operator is :at_most
  }

  // Nothing comes between false and true.
  if kind is :boolean and low.operator is :above and high.operator is :below { return false }
  low.value.compare(high.value) != :greater
}

pub fn Search.narrowed(self, filter: Filter) -> Search {
  Search { ..self, filters: @filters + [filter] }
}

pub fn Search.query(self) -> Text {
  var query = ""
  for filter in @filters { add_param(edit query, filter.param, filter.value.written) }

  if @sort is some(sort) {
    for param in url.parse_query(sort.query) { add_param(edit query, param.name, param.value) }
  }

  query
}

// A space is written as %20, since not every server takes a plus sign for one.
pub fn add_param(edit query: Text, name: Str, written: Str) {
  if not query.is_empty() { query.push('&') }
  query.add("{name.percent_encode()}={written.percent_encode()}")
}

// Names a record and its value in one field, as in `record 7 (price 12.5)`.
pub fn Record.describe(self, field: Str) -> Text {
  held = @values.get(field) else return "record {@id} (no {field})"
  "record {@id} ({field} {held})"
}
