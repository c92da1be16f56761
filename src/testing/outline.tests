// Builds a fake service's description. It has types of its own, so that the program is tested on
// JSON that it didn't write.
import json { Json }
import /src/description
import /src/reader { Reader }

pub data Outline is Json {
  records: Text,
  total: Place?,
  paging: Paging?,
  fields: Map<Text, Field> = Map(),
  ties: Ties? = none,
  ignore: List<Text> = [],
}

pub type Place = body(Text) | header(Text)
pub data Paging { size: Text, max_size: Int, by: Position }
pub data Position { style: Text, param: Text, next: Place? = none }
pub data Ties { order: Text, by: Text? = none }

pub data Field {
  kind: Text,
  filters: Map<Text, Usage> = Map(),
  ascending: Text? = none,
  descending: Text? = none,
}

pub Field is Json { kind as "type" }

pub type Usage = plain(Text) | joined(Joined)
pub Usage is Json { tag = :untagged }
pub data Joined { operator: Text, separator: Text }

pub type Style = offset | page | cursor | unpaged

// Every fake answers with `items`, `total` and perhaps `next`, and takes the page size as `limit`.
pub fn Outline.new(style: Style, max_size: Int) -> Outline {
  position: Position? = match style {
    :offset => Position { style: "offset", param: "offset" }
    :page => Position { style: "page", param: "page" }
    :cursor => Position { style: "cursor", param: "after", next: :body("next") }
    :unpaged => none
  }

  paging = position.map(by => Paging { size: "limit", max_size, by })
  Outline { records: "items", total: :body("total"), paging }
}

// Fields stay in the order that they're first added, which decides the order of the comparisons.
pub fn Outline.add_field(edit self, path: Str, kind: Str) {
  _ = @fields.get_or_insert(path, Field { kind })
}

pub fn Outline.add_filter(
  edit self,
  path: Str,
  kind: Str,
  param: Str,
  operator: Str,
  separator: Text? = none,
) {
  @add_field(path, kind)
  @fields[path].filters[param] = match separator {
    some(between) => :joined(Joined { operator, separator: between })
    none => :plain(operator)
  }
}

// Every fake takes a sort as in `sort=price`, or `sort=-price` to descend.
pub fn Outline.add_sort(edit self, path: Str, kind: Str, sort: Str) {
  @add_field(path, kind)
  if sort.starts_with("-") {
    @fields[path].descending = "sort={sort}"
  } else {
    @fields[path].ascending = "sort={sort}"
  }
}

// Leaves out every other field.
pub fn Outline.only(take self, paths: [Str]) -> Outline {
  @fields.retain((path, _) => paths.has(path))
  self
}

pub fn Outline.json(self) -> Text { json.encode(self) }

pub fn Outline.reader(self) -> Reader {
  Reader { description: description.parse(@json()), max_pages: 1000 }
}
