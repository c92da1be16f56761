// Finds the records, the total and the way to the next page in one of the service's answers.
import bytes { Bytes }
import json
import web
import ./description { Description, Place, array_of, split_at_array }
import ./link { Link }
import ./search { Element, Record }
import ./value { Value }

// `query` is all that was sent. `status` is only given where it stood for an empty page, as a 404
// may.
pub data Page is Bytes {
  query: Text,
  records: List<Record> = [],
  total: Int? = none,
  next: Next? = none,
  status: u16? = none,
}

// The way to the next page. A cursor is added to the search, and a link has a query of its own.
pub type Next = cursor(Text) | link(Link)

pub fn Next.written(self) -> Str {
  match self {
    :cursor(cursor) => cursor
    :link(link) => link.written
  }
}

pub fn Page.ids(self) -> List<Text> { @records.map(record => record.id) }

// The answer doesn't have the shape that the description gives.
pub data Unreadable { reason: Text }

// `needs_list` is for an answer that has no reason to be empty, where a missing list means that the
// description looks in the wrong place.
pub fn parse(
  description: Description,
  query: Str,
  response: web.Response,
  needs_list: Bool,
  keeps_undescribed: Bool = false,
  list_path: Str = "/",
) -> Page {
  document = json.parse(response.body) catch _ { fail Unreadable { reason: "it isn't JSON" } }
  body = document.root()
  records: List<Record> = match member(body, description.records).value() {
    :list(items) => items.map(item => {
      var record = parse_record(description, item)
      if keeps_undescribed {
        add_undescribed(edit record.undescribed, description, item, "")
        for array, _ in record.arrays {
          add_members(edit record.undescribed, description, record.id, item, array)
        }
      }

      record
    })
    // Many servers write an empty list as null, or leave it out.
    :null => []
    :missing if not needs_list => []
    else => fail Unreadable { reason: "it has no list at {json.quote(description.records)}" }
  }

  var page = Page { query, records }
  if description.total is some(place) and find(place, body, response) is some(total) {
    page.total = total.to_int() else fail Unreadable { reason: "its total is {json.quote(total)}" }
  }

  if description.paging?.by is some(:cursor(cursors)) {
    last_id = page.records.last()?.id
    page.next = match cursors.next {
      none => last_id.map(id => Next.cursor(id))
      some(place) => find_next(place, body, response)
        .map(written => parse_next(written, last_id, cursors.param, list_path))
    }
  }

  page
}

fn parse_next(written: Str, last_id: Text?, param: Str, list_path: Str) -> Next {
  // A service may give the last id as its cursor, and an id may look like a URL.
  if written == last_id { return :cursor(written) }
  if Link.parse(written, param, list_path) is some(link) { :link(link) } else { :cursor(written) }
}

fn parse_record(description: Description, item: json.Node) -> Record {
  // The record has the item's id, and each described value just as it's written. Only an empty
  // value may be left out.
  claim if succeeds { scalar(item, description.id) == result.id }
  claim if succeeds {
    every name, _ in description.fields {
      array_of(name) is not none
        or (scalar(item, name) returns written and is_copied(written, result.values.get(name)))
    }
  }

  id = scalar(item, description.id)
    else fail Unreadable { reason: "a record has no {description.id}" }

  var record = Record { id }
  for name, field in description.fields {
    invariant every later, _ in _rest { not record.values.has(later) }
    invariant every done, _ in description.fields {
      _rest.has(done)
        or array_of(done) is not none
        or (scalar(item, done) returns found and is_copied(found, record.values.get(done)))
    }

    if array_of(name) is some(array) {
      if record.arrays.has(array) { continue }
      record.arrays[array] = parse_array(description, id, item, array) else continue
    } else {
      written = scalar(item, name) else continue
      record.values[name] = parse_value(id, name, field.kind, written) else continue
    }
  }

  record
}

fn parse_value(id: Str, name: Str, kind: value.Type, written: Str) -> Value? {
  claim if succeeds { is_copied(written, result) }

  held = Value.parse(kind, written)
  if held is none and not written.is_empty() {
    fail Unreadable {
      reason: "record {id}'s {name} is {json.quote(written)}, and not {kind.expected}",
    }
  }

  held
}

// Returns none for a null or a missing member.
fn parse_array(description: Description, id: Str, item: json.Node, array: Str) -> List<Element>? {
  found = member(item, array)
  if not found.has_value() { return none }

  var elements = List<Element>()
  for node in found.as_list()
      else fail Unreadable { reason: "record {id}'s {array} isn't an array" } {
    if node.has_value() { elements.push(parse_element(description, id, node, array)) }
  }

  elements.sort_by(element => search.spellings(element))
  elements
}

fn parse_element(description: Description, id: Str, node: json.Node, array: Str) -> Element {
  var element = Map<Text, Value>()
  for name, field in description.fields {
    (own_array, inner) = split_at_array(name) else continue
    if own_array != array { continue }

    written = scalar(node, inner) catch _ {
      fail Unreadable { reason: "{name} isn't a single value" }
    }

    element[name] = parse_value(id, name, field.kind, written else continue) else continue
  }

  element
}

spec fn is_copied(written: Text?, held: Value?) -> Bool {
  written == held?.written or (written == "" and held is none)
}

// An undescribed array is one field. A null is no value, as it is in a described field.
fn add_undescribed(
  edit found: Map<Text, Text>,
  description: Description,
  object: json.Node,
  prefix: Str,
) {
  for entry in object.as_object() else return {
    path = "{prefix}{entry.name}"
    if path == description.id or description.fields.has(path) or description.ignores(path) {
      continue
    }

    match entry.value.value() {
      :null => {}
      :list(_) if description.fields.any((name, _) => array_of(name) == path) => {}
      :object(_) => add_undescribed(edit found, description, entry.value, "{path}.")
      else => entry.value.write_sorted_json(edit found.get_or_insert(path, ""))
    }
  }
}

// Each undescribed member of a described array's objects is a field, which has its values in no
// order. Those don't show a value that moves between objects, so "variants[]" has the objects
// whole.
fn add_members(
  edit found: Map<Text, Text>,
  description: Description,
  id: Str,
  item: json.Node,
  array: Str,
) {
  var columns = Map<Text, List<Text>>()
  for node in member(item, array).as_list() else return {
    var members = Map<Text, Text>()
    add_undescribed(edit members, description, node, "{array}[].")
    if members.is_empty() { continue }

    for path, written in members { columns.get_or_insert(path, []).push(written) }
    described = search.spellings(parse_element(description, id, node, array))
    whole = described + members.map((path, written) => (path, written))
    columns.get_or_insert("{array}[]", []).push(json.encode(whole.sorted()))
  }

  for path, column in columns { found[path] = column.sorted().join(",") }
}

// A name may have dots of its own, as "@odata.count" does, so the whole path is tried first.
fn member(node: json.Node, path: Str) -> json.Node {
  if path.is_empty() { return node }
  if node.get(path) is some(whole) { return whole }

  var found = node
  for name in path.split('.') { found = found.at(name) }
  found
}

// Returns none for a null or a missing member.
fn scalar(node: json.Node, path: Str) -> Text? {
  match member(node, path).value() {
    :missing | :null => none
    :bool(truth) => "{truth}"
    :number(written) | :text(written) => written
    :list(_) | :object(_) | :raw => fail Unreadable { reason: "{path} isn't a single value" }
  }
}

fn find(place: Place, body: json.Node, response: web.Response) -> Text? {
  found: Text = match place {
    :body(path) => try scalar(body, path)
    :header(name) => try response.header(name.lower_ascii())
  }

  if found.is_empty() { none } else { found }
}

// Some services write false where there's no next page.
fn find_next(place: Place, body: json.Node, response: web.Response) -> Text? {
  if place is :body(path) and member(body, path).value() is :bool(truth) {
    if truth {
      fail Unreadable { reason: "its {path} is true, and not a cursor" }
    }

    return none
  }

  find(place, body, response)
}
