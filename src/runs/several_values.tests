// Filters that take several values, and filters on arrays, in the fake boutique.
import /src/baseline { Baseline }
import /src/filter_sighting { FilterSighting }
import /src/hunt
import /src/probe { Probe }
import /src/reader { Reader }
import /src/search { Filter, Search }
import /src/service { Service }
import /src/tally { Tally }
import /src/testing/boutique { Boutique, Flaw, Garment, Habits, Param, Variant, stock }
import /src/testing/helpers { ticked }
import /src/testing/summary { faults, outcome, printed }

with Service = Boutique {}

const tick_boxes: [Param] = [:min_price, :status, :tags, :all_tags, :no_tags, :color, :size]

fn reader(params: [Param]) -> Reader { Service.habits.outline(params).reader() }

fn run(params: [Param], seed: Int = 1, random_count: Size = 10) -> Tally {
  hunt.run(reader(params), seed, random_count)
}

test "a correct filter on an array passes, in whatever order its elements come" (habits: Habits) {
  Service.habits = habits
  expect outcome(run([:min_price, :tag, :shade])) == "agrees"
}

test "a wrong filter on an array is one fault, in whatever order its elements come" {
  param = each(Param.tag, :shade)
  Service.habits = each(Habits {}, Habits { shuffles_arrays: true, signs_urls: true })
  (flaw, area) =
    each((Flaw.ignores(param.name), "extra"), (:reads_one_element(param.name), "missing"))
  Service.flaws = [flaw]
  expect outcome(run([:min_price, :tag, :shade])) == "{area}: {param.name}"
}

test "arrays that are all empty are too little to check" {
  Service.garments = stock(1, 20, most_tags: 0)
  expect outcome(run([:tag])).starts_with("unchecked: no record has a value in the field tags[];")
}

test "a baseline notices any change to an array's described values, but not a new order" {
  Service.habits.shuffles_arrays = true
  Service.garments[0].tags = []
  Service.garments[0].variants = [
    Variant { color: "red", size: "S" },
    Variant { color: "blue", size: "M" },
  ]
  whole = reader([:tag, :shade])
  baseline = Baseline.choose(whole)
  before = baseline.reread(whole)
  expect baseline.reread(whole).lines == before.lines

  match each(0..3) {
    0 => Service.garments[0].tags = none
    1 => Service.garments[0].tags = ["eco"]
    else => {
      Service.garments[0].variants[0].size = "M"
      Service.garments[0].variants[1].size = "S"
    }
  }

  expect baseline.reread(whole).lines != before.lines
}

test "a member of an array's objects is named when it hides a fault, and can be ignored" {
  Service.habits = Habits { shuffles_arrays: true, signs_urls: true }
  Service.flaws = [:reshuffles_ties]
  var described = reader([:tag, :shade])
  expect printed(hunt.run(described, 1, 0))
    .contains("\nUndescribed fields that changed: variants[].photo. Put ")

  described.description.ignore = ["variants[].photo"]
  expect printed(hunt.run(described, 1, 0))
    .starts_with("Fault 1: a list has a record twice\n  Needs: sort by price\n")
}

test "a correct service is never accused, whichever variants have to meet two filters" (seed: Int) {
  Service.garments = stock(seed, 20)
  Service.habits.meeting = each(boutique.Meeting.all)
  expect faults(run([:shade, :color, :size, :no_size], seed)) == ""
}

test "two filters on one array still have to list a record with an element that meets both" {
  Service.habits.meeting = each(boutique.Meeting.all)
  (param, other) =
    each((Param.color, Param.size), (:color, :no_size), (:all_tags, :tags), (:no_tags, :tags))
  Service.flaws = [:finds_nothing_beside(param.name, other.name)]
  expect outcome(run([param, other], each(1..4))) == "missing: {param.name} + {other.name}"
}

test "none_of has to list an empty array, and may leave out a null" {
  Service.habits = Habits { joins_values: each(false, true), lists_null_tags: each(false, true) }
  expect outcome(run(tick_boxes)) == "agrees"
  Service.flaws = [:drops_empty_tags]
  expect outcome(run(tick_boxes)) == "missing: no_tags"
}

test "a correct service passes, and is never sent a value that holds the separator" {
  Service.habits = Habits {
    ignores_case: true,
    shuffles_arrays: true,
    signs_urls: true,
    joins_values: each(false, true),
    meeting: each(boutique.Meeting.any_variants, :one_variant),
  }

  expect outcome(run(tick_boxes, random_count: 100)) == "agrees"
  expect Service.get.calls.any(call => call.args.query.contains("a%2C%20b"))
    != Service.habits.joins_values
}

// Each has a flaw, the title of its one fault if it can only have one, and what that fault needs.
table Case     | flaw: Flaw                               | title: Str                  | needs: Str {
  first_status | :heeds_first("status", 1)                | ""                          | "status (2 values)"
  last_status  | :heeds_last("status")                    | ""                          | "status (2 values)"
  two_tags     | :heeds_first("tags", 2)                  | ""                          | "tags (3 values)"
  two_of_all   | :heeds_first("all_tags", 2)              | ""                          | "all_tags (3 values)"
  two_of_none  | :heeds_first("no_tags", 2)               | ""                          | "no_tags (3 values)"
  last_color   | :heeds_last("color")                     | ""                          | "color (2 values)"
  repeats      | :repeats_for_each_tag                    | "a list has a record twice" | "tags (2 values)"
  miscounts    | :counts_for_each_tag                     | "the total is more than"    | "tags (2 values)"
  wants_all    | :swaps_any_and_all("tags")               | ""                          | "tags (2 values)"
  takes_any    | :swaps_any_and_all("all_tags")           | ""                          | "all_tags (2 values)"
  ignored      | :ignores("no_tags")                      | ""                          | "no_tags"
  first_priced | :prices_only_first_status                | ""                          | "min_price + status (2 values)"
  loses_sort   | :lost_beside_several("sort", "color")    | ""                          | "color (2 values) + sort by price"
  loses_offset | :lost_beside_several("offset", "status") | ""                          | "status (2 values)"
}

fn expect_one_fault(case: Case, seed: Int) {
  Service.flaws = [case.flaw]
  said = printed(run(tick_boxes, seed, each(0, 30)))
  expect said.starts_with("Fault 1: {case.title}") and said.lines()[1] == "  Needs: {case.needs}"
  expect said.count("Fault") == 1 and not said.contains("Also") and not said.contains("Not checked")
}

test "each bug is one fault, which needs no more values than show it" {
  Service.habits.joins_values = each(false, true)
  expect_one_fault(each(Case.all), 1)
}

test "each bug is one fault, whatever the records, the habits and the seed" (
  case: Case,
  habits: Habits,
  seed: Int,
) {
  set_time_limit(120s)
  Service.garments = stock(seed, 60)
  Service.habits = habits
  expect_one_fault(case, seed)
}

test "the lists have to agree even for texts that may count as equal" {
  Service.habits.ignores_case = true
  Service.flaws = [:minds_case_of_several]
  param = each(Param.tags, :all_tags, :no_tags)
  expect outcome(run([param], each(1..6))) == "values: {param.name} (2 values)"
}

test "a fault's requests are printed as they were sent" {
  Service.habits.joins_values = each(false, true)
  Service.flaws = [:heeds_first("tags", 2)]
  said = printed(run([:tags], 1, 0))
  queries = said.lines().filter_map(line => line.strip_prefix("  GET SHOP?"))
  expect queries.all(query => Service.get.calls.any(call => call.args.query == query))
  expect queries.any(
    query => query.count(if Service.habits.joins_values { "," } else { "&tags=" }) == 2
  )
}

test "all_of can't be checked if no record has two tags" {
  Service.garments = stock(1, 60, most_tags: 1)
  Service.habits = Habits { joins_values: each(false, true), ignores_case: each(false, true) }
  expect outcome(run(tick_boxes))
    == "unchecked: the filter all_tags was never seen to heed more than one value"
}

type Tag = sale | big_sale | eco | big_eco | gift
type Tags = List<Tag> where it.size <= 4
type Tagging = List<Tags> where 2 <= it.size <= 8

// Stocks a garment for each list of tags, and returns every tag that was used.
fn stock_up(tagging: Tagging) -> List<Text> {
  written = tagging.map(tags => tags.map(tag => {
    if tag.name.strip_prefix("big_") is some(word) { word.upper_ascii() } else { "{tag.name}" }
  }))

  Service.garments =
    stock(1, tagging.size).map(garment => Garment { ..garment, tags: written[garment.id - 1] })
  Set.of(written.flat_map(tags => tags)).keys()
}

test "a correct filter passes just when two real values can show it at work" (
  tagging: Tagging,
  ignores_case: Bool,
  seed: Int,
) {
  param = each(Param.tags, :all_tags, :no_tags)
  Service.habits.ignores_case = ignores_case
  tags = stock_up(tagging)
  can_show = tags.any(one => tags.any(other => {
    both = Service.ids(param, [one, other])
    both != Service.ids(param, [one])
      and both != Service.ids(param, [other])
      and not (param is :all_tags and both.is_empty())
  }))

  found = run([param], seed, 0)
  expect found.findings.all.is_empty() and found.settled == found.planned
  expect found.unchecked().any(gap => gap.contains(" {param.name}")) != can_show
}

test "a filter that heeds one value never passes" (tagging: Tagging, habits: Habits, seed: Int) {
  param = each(Param.tags, :all_tags, :no_tags)
  _ = stock_up(tagging)
  Service.habits = habits
  Service.flaws = [each(Flaw.heeds_first(param.name, 1), Flaw.heeds_last(param.name))]
  expect outcome(run([param], seed, 0)).contains(" {param.name}")
}

test "the one group of two that can show a filter at work is found among many" {
  Service.garments = stock(1, 300).map(garment => Garment {
    ..garment,
    tags: if garment.id > 2 {
      ["all", "own {garment.id}"]
    } else {
      ["all", "own {garment.id}", "rare"]
    },
  })

  Service.garments[2].tags = ["all", "own 2"]
  expect outcome(run([:all_tags], each(1..3), 0)) == "agrees"
}

test "a filter's line says when the limit on further pairs left some unsent" {
  count = each(14, 15)
  Service.garments = stock(1, 4)
  for edit garment in Service.garments { garment.tags = [] }
  Service.garments[0].tags = List.filled_by(count, at => "tag {at}")
  limit = ", and the limit of 100 further pairs was reached with some still unsent"
  expect outcome(run([:all_tags]))
    == "unchecked: the filter all_tags was never seen to heed more than one value{if count == 15 { limit } else { "" }}"
}

test "each filter is checked beside several values of each other" {
  (param, several) = (each(tick_boxes), each(tick_boxes[1..]))
  if param == several { return }

  (flaw, area) = each(
    (Flaw.lost_beside_several(param.name, several.name), "extra"),
    (:empty_beside_several(param.name, several.name), "missing"),
  )
  Service.flaws = [flaw]
  parts = ["{param.name}", "{several.name} (2 values)"].sorted()
  expect outcome(run([param, several], each(1..4), 0)) == "{area}: {parts.join(" + ")}"
}

test "no fault is printed while someone adds or takes away a tag at every 5th request" {
  set_time_limit(120s)
  Service.habits.joins_values = each(false, true)
  Service.writer = boutique.Writer { period: 5 }
  expect faults(run(tick_boxes)) == ""
}

test "a correct service isn't accused while a value in an array keeps changing back" {
  set_time_limit(120s)
  Service.garments = stock(1, 25)
  Service.garments[0].variants = [
    Variant { color: "red", size: "S" },
    Variant { color: "blue", size: "M" },
  ]
  Service.habits = Habits { shuffles_arrays: true, meeting: :one_variant }
  does = each(boutique.Edit.flips_one_tag, :swaps_sizes)
  Service.writer = boutique.Writer { period: each(1..8), busy: 1, does }
  params: [Param] = if does is :swaps_sizes { [:color, :size] } else { [:tags, :no_tags] }
  expect faults(run(params)) == ""
}

test "both times that two values are seen to be heeded, each list is asked for afresh" {
  Service.garments = stock(1, 8)
  expect outcome(run([:status], random_count: 0)) == "agrees"
  sent = Service.get.calls.map(call => "{call.args.query}")
  expect List.filled_by(sent.size, at => sent[at..].first_items(8)).any(run => {
    run.size == 8 and run[..4] == run[4..] and run[1].count("status=") == 2
  })
}

test "two values only count as heeded if the lists show it again" {
  group = Filter { ..ticked("tags[]", :any_of, ["eco", "gift"]), param: "tags" }
  probe = Probe { search: Search {}, page_size: 10, relation: :combined(group) }
  listings = probe.read(reader([:tags]))
  is_lasting = each(false, true)
  if not is_lasting { Service.flaws = [:heeds_last("tags")] }

  var sighting = FilterSighting.new("tags")
  sighting.note(probe, listings, reader([:tags]))
  expect sighting.has_heeded_two == is_lasting
}
