import ./description { Operator }
import ./testing/helpers { text, ticked }
import ./value

// Each variant is a color and a size, as in "red/S", or just a color.
fn with_variants(variants: Str) -> Record {
  elements = variants.words().map(variant => {
    (color, size) = variant.cut('/')
    var element = Map<Text, value.Value>()
    element["v[].color"] = text(color)
    if size is some(written) { element["v[].size"] = text(written) }
    element
  })

  Record { id: "1", arrays: Map.of_pairs([("v", elements)]) }
}

// Each filter is written as in "color any_of red blue". This is about the second.
fn duty(variants: Str, first: Str, second: Str) -> Text {
  filters = [first, second].map(written => {
    words = written.words().list()
    ticked("v[].{words[0]}", Operator.from_name(words[1]) else panic("a bad test"), words[2..])
  })

  (both, record) = (Search { filters }, with_variants(variants))
  if surely_passes(both, filters[1], record) { return "list" }
  is_barred =
    filters[1].verdict(record) is :ruled_out and not may_overlook(both, filters[1], record)
  if is_barred { "leave out" } else { "either" }
}

test duty {
  "red/S blue/M", "color any_of red", "color all_of red blue" => "list"
  "red/M blue/S", "color any_of red", "size any_of M"         => "list"
  "red/S blue/M", "color any_of red", "size any_of M"         => "either"
  "red/S", "color any_of red", "size any_of M"                => "leave out"
  "Red/M red/S", "color any_of red", "size any_of M"          => "either"
  "red/S blue/M", "color equals red", "color any_of blue"     => "either"
  "red/M blue/M", "size any_of M", "color all_of red blue"    => "list"
  "red/S blue/M", "size any_of M", "color all_of red blue"    => "either"
  "red/S blue/M", "size all_of S M", "color all_of red blue"  => "either"
  "red/S", "color any_of red", "size none_of M"               => "list"
  "red blue/S", "color any_of red", "size none_of M"          => "either"
  "red/S blue/M", "color any_of red", "size none_of M"        => "either"
  "red/M blue/S", "color any_of red", "size none_of M"        => "leave out"
  "red/S blue/M", "color any_of red", "color none_of blue"    => "leave out"
  "", "color none_of red", "size none_of M"                   => "list"
}
