// What the user says about a service: its fields, the searches that it supports, and where its
// answers keep things. README.md describes the file.
import json { Json }
import url
import ./value

// A path such as "meta.total" names a member of a JSON object, and "" the whole of it.
pub data Description {
  records: Text = "",
  id: Name = "id",
  total: Place?,
  paging: Paging?,
  fields: Map<Text, Field>,  // by their paths in a record
  ties: Ties = :any,
  ignore: List<Text> = [],  // paths in a record whose changes never count
}

pub Description is Json

pub type Name = Text where not it.is_empty(), "can't be empty"
pub type Place = body(Name) | header(Name)
pub type PageSize = Int where 1 <= it <= 0x7fff_ffff

pub data Paging { size: Name, max_size: PageSize, by: Style }
pub type Style = offset(Offsets) | page(PageNumbers) | cursor(Cursors)
pub Style is Json { tag = :member("style") }

pub data Offsets { param: Name }
pub data PageNumbers { param: Name, first: FirstPage = 1 }
pub type FirstPage = Int where 0 <= it <= 1

// Without `next`, a page's cursor is the id of its last record.
pub data Cursors { param: Name, next: Place? }

pub data Field {
  kind: value.Type,
  filters: Map<Text, Usage> = Map(),  // by their query parameters
  ascending: Name?,                   // a piece of a query, such as "sort=price&order=asc"
  descending: Name?,
}

pub Field is Json { kind as "type" }

// `search` is a full-text search, which is given a word of the field and may match as it likes.
pub type Operator =
  | equals
  | not_equals
  | below
  | at_most
  | at_least
  | above
  | contains
  | search
  | any_of
  | all_of
  | none_of

pub fn Operator.takes_several(self) -> Bool { self is :any_of | :all_of | :none_of }
pub fn Operator.is_low_end(self) -> Bool { self is :at_least | :above }
pub fn Operator.is_high_end(self) -> Bool { self is :at_most | :below }

pub type Usage = short(Operator) | long(LongUsage)
pub Usage is Json { tag = :untagged }

// Without a separator, the parameter is repeated for each value.
pub data LongUsage { operator: Operator, separator: Text? }

pub fn Usage.operator(self) -> Operator {
  match self {
    :short(operator) => operator
    :long(usage) => usage.operator
  }
}

pub fn Usage.separator(self) -> Text? {
  if self is :long(usage) { usage.separator } else { none }
}

// What the service promises about records that its sort doesn't tell apart.
pub type Ties = any | stable | ascending(Tiebreak) | descending(Tiebreak) | with_sort(Tiebreak)
pub Ties is Json { tag = :member("order") }

pub data Tiebreak { by: Name }

pub data Invalid { reason: Text }

pub fn parse(source: [u8], fixed_query: Str = "") -> Description {
  description = json.decode_strict<Description>(source) catch e {
    fail Invalid { reason: e.public_message() }
  }

  description.check_params(fixed_query)
  description.check_arrays()
  description.check_operators()
  description.check_tiebreak()
  description.check_ignore()
  description.check_comparable()
  description
}

pub fn Style.param(self) -> Str {
  match self {
    :offset(style) => style.param
    :page(style) => style.param
    :cursor(style) => style.param
  }
}

// A service without paging is never sent a size, so any will do for it.
pub fn Description.max_page_size(self) -> PageSize { @paging?.max_size else 1 }

pub fn Description.ignores(self, path: Str) -> Bool { @ignore.any(above => covers(above, path)) }

// For a path that leads into an array, the array's own path and the path within each element. For
// "variants[].color" they're "variants" and "color", and for "tags[]", "tags" and "".
pub fn split_at_array(path: Str) -> (Str, Str)? {
  (array, some(rest)) = path.cut_text("[]") else return none
  (array, rest.trim_prefix("."))
}

pub fn array_of(path: Str) -> Str? { (try split_at_array(path)).0 }

fn covers(above: Str, path: Str) -> Bool {
  beneath = path.strip_prefix(above) else return false
  above.is_empty() or beneath.is_empty() or beneath.starts_with(".") or beneath.starts_with("[]")
}

// If a query had a parameter twice, a correct service could ignore either. `fixed_query` is what
// every request has besides, from the list's address.
fn Description.check_params(self, fixed_query: Str) {
  var params = param_names(fixed_query).keys(), sort_params = Set<Text>()
  if @paging is some(paging) { params.append([paging.size, paging.by.param()]) }
  for _, field in @fields {
    params.append(field.filters.keys())
    if field.ascending is some(query) { sort_params.add_all(param_names(query)) }
    if field.descending is some(query) { sort_params.add_all(param_names(query)) }
  }

  params.append(sort_params.keys())
  for index, param in params {
    if param.is_empty() { fail Invalid { reason: "a parameter's name can't be empty" } }
    if params[..index].has(param) {
      problem = if param_names(fixed_query).has(param) {
        "is in the URL too"
      } else {
        "has two uses"
      }

      fail Invalid { reason: "the parameter {param} {problem}" }
    }
  }
}

fn param_names(query: Str) -> Set<Text> { Set.of(url.parse_query(query).map(param => param.name)) }

fn Description.check_arrays(self) {
  for path in @fields.keys() + @ignore {
    if path.count("[]") > 1 { fail Invalid { reason: "{path} can't have [] twice" } }
  }

  for name, field in @fields {
    (array, inner) = split_at_array(name) else continue
    if array.is_empty()
        or name != if inner.is_empty() { "{array}[]" } else { "{array}[].{inner}" } {
      fail Invalid { reason: "{name} has to be written as in tags[] or variants[].color" }
    }

    if field.ascending is not none or field.descending is not none {
      fail Invalid { reason: "{name} is an array, so it can't have a sort" }
    }
  }
}

fn Description.check_operators(self) {
  for name, field in @fields {
    is_array = array_of(name) is not none
    for param, usage in field.filters {
      operator = usage.operator()
      if is_array and operator is not :equals and not operator.takes_several() {
        fail Invalid { reason: "{name} is an array, so {param} can't be {operator.name}" }
      }

      if not is_array and operator is :all_of {
        fail Invalid { reason: "{name} isn't an array, so {param} can't be all_of" }
      }

      if operator is :contains | :search and field.kind is not :text {
        fail Invalid { reason: "{param} looks for words, so {name} needs the type text" }
      }

      separator = usage.separator() else continue
      if not operator.takes_several() {
        fail Invalid { reason: "{param} takes one value of {name}, so it can't have a separator" }
      }

      if separator.is_empty() {
        fail Invalid { reason: "{param} can't have an empty separator between values of {name}" }
      }
    }
  }
}

fn Description.check_tiebreak(self) {
  match @ties {
    :any | :stable => {}
    :ascending(tiebreak) | :descending(tiebreak) | :with_sort(tiebreak) => {
      field = @fields.get(tiebreak.by)
        else fail Invalid { reason: "ties go by {tiebreak.by}, which isn't among the fields" }
      if array_of(tiebreak.by) is not none {
        fail Invalid { reason: "ties can't go by {tiebreak.by}, which is an array" }
      }

      if not field.kind.has_known_order {
        fail Invalid { reason: "ties can't go by a text, so give {tiebreak.by} the type code" }
      }
    }
  }
}

// The checks go by these values, so a change in one can't be ignored.
fn Description.check_ignore(self) {
  if @ignores(@id) {
    fail Invalid { reason: "ignore covers {@id}, which is the id" }
  }

  for name, _ in @fields {
    if @ignores(name) {
      fail Invalid { reason: "ignore covers {name}, which is a described field" }
    }
  }
}

// Any service would pass a description that gives no answer to compare with another.
fn Description.check_comparable(self) {
  has_search = @fields.any((_, field) => {
    not field.filters.is_empty() or field.ascending is not none or field.descending is not none
  })

  if not has_search and @paging is none and @total is none {
    fail Invalid {
      reason: "there's nothing to compare, so give a filter, a sort, paging or a total",
    }
  }
}
