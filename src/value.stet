// The values in a record's fields, and how much can be known about how a service compares them.
import bytes { Bytes }
import json
import text_search
import time
import unicode
import zone

// A `code` is compared exactly, byte by byte. A `text` is compared by the service's own collation,
// which may ignore case, accents and punctuation, and may put words in any order.
pub table Type | expected: Str                | has_known_order: Bool {
  number       | "a number"                   | true
  time         | "a date or an ISO 8601 time" | true
  boolean      | "true or false"              | true
  code         | "a string or a number"       | true
  text         | "a string or a number"       | false
}

// `written` is the service's own spelling, which is what's sent back to it in a filter.
pub type Value { pub readonly written: Text, meaning: Meaning }
  claim if @meaning is :text(folded) { folded == fold(@written) }

pub Value is Bytes

type Meaning =
  | number(json.Number)
  | time(seconds: Int, nanoseconds: Int)
  | bytes
  | text(folded: Text)

pub type Comparison = less | equal | greater

// Returns none if `written` isn't a value of that type.
pub fn Value.parse(kind: Type, written: Str) -> Value? {
  claim if result is some(parsed) { parsed.written == written }

  meaning: Meaning = match kind {
    :number => :number(try json.Number.of(written))
    :time => try parse_time(written)
    :boolean => if written is "true" | "false" { :bytes } else { return none }
    :code => :bytes
    :text => :text(fold(written))
  }

  Value { written, meaning }
}

// A date stands for its first moment, and a time with no offset is in UTC.
fn parse_time(written: Str) -> Meaning? {
  // Only RFC 3339's parser takes a fraction with more than nine digits.
  for ending in ["", "Z"] {
    timestamp = time.Timestamp.parse("{written}{ending}") catch _ { continue }
    (seconds, nanoseconds) = timestamp.to_parts()
    return :time(seconds, nanoseconds)
  }

  var parsed = try zone.parse_iso8601(written)
  parsed.offset = parsed.offset else 0
  ms = (try parsed.moment()).micros().floor_div(1000)
  :time(ms.floor_div(1000), ms.floor_mod(1000) * 1_000_000 + parsed.extra_nanos)
}

// Removes what a database's collation may ignore: case, accents, spaces and punctuation.
pub fn fold(text: Str) -> Text {
  var folded = ""
  for char in text_search.fold(unicode.fold_full(text)).chars {
    if not may_be_ignored(char) { folded.push_char(char) }
  }

  folded
}

// Symbols beyond ASCII are kept, since "€" or an emoji may be all that tells two values apart.
fn may_be_ignored(char: Char) -> Bool {
  if Int(char) < 128 { return char is not 'a'..='z' | '0'..='9' }

  // The first letter of a category is its class, which is P for punctuation.
  unicode.category(char).label.starts_with("P")
    or char.is_space()
    or unicode.is_default_ignorable(char)
}

// Returns none if only the service knows the answer.
pub fn Value.compare(self, other: Value) -> Comparison? {
  if @written == other.written { return :equal }

  match (@meaning, other.meaning) {
    (:number(a), :number(b)) => compare(try a.compare(b), 0)
    (:time(a, a_nanos), :time(b, b_nanos)) => compare((a, a_nanos), (b, b_nanos))
    (:bytes, :bytes) => compare(@written, other.written)
    else => none
  }
}

fn compare<T: Ordered>(a: T, b: T) -> Comparison {
  if a < b { :less } else if b < a { :greater } else { :equal }
}

// Whether a correct service could take the two for the same value.
pub fn Value.may_equal(self, other: Value) -> Bool {
  claim if @written == other.written { result }

  if @meaning is :text(a) and other.meaning is :text(b) { return a == b }
  @compare(other) is none | some(:equal)
}

pub fn Value.is_zero_or_false(self) -> Bool {
  if @meaning is :number(number) { return number.compare(json.Number.from_int(0)) == 0 }
  @written == "false"
}

pub Value is Shown {
  fn text(self) -> Text {
    if @meaning is :text(_) { json.quote(@written) } else { @written }
  }
}
