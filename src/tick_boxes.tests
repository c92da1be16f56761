// Whole runs against the fake boutique.
import ./baseline { Baseline }
import ./boutique { Boutique, Flaw, Habits, Param, Variant, stock }
import ./description
import ./hunt { Hunt }
import ./listing { Reader }
import ./report { Report }
import ./service { Service }

with Service = Boutique {}

const tick_boxes: [Param] = [:min_price, :status, :tags, :all_tags, :no_tags, :color, :size]

fn reader(params: [Param]) -> Reader {
  Reader { description: description.parse(Service.habits.description(params)), max_pages: 1000 }
}

fn report_on(found: Hunt) -> Text { Report { address: "SHOP", shows_all: false }.write(found) }

// What a run says of each fault and each gap, or else its verdict.
fn outcome(params: [Param], seed: Int = 1, random_count: Size = 10) -> Text {
  found = hunt.run(reader(params), seed, random_count)
  lines = report_on(found).lines().map(line => "{line.trim()}")
  said = lines.filter(
    line => ["Needs", "Also", "Not checked", "Stopped"].any(start => line.starts_with(start))
  )
  if said.is_empty() { found.verdict().name } else { said.join("; ") }
}

test "a correct filter on an array passes, in whatever order its elements come" (habits: Habits) {
  Service.habits = habits
  expect outcome([:min_price, :tag, :shade]) == "agrees"
}

test "a wrong filter on an array is one fault, in whatever order its elements come" {
  param = each(Param.tag, :shade)
  Service.habits = each(Habits {}, Habits { shuffles_arrays: true, signs_urls: true })
  Service.flaws = [each(Flaw.ignores(param.name), Flaw.reads_one_element(param.name))]
  expect outcome([:min_price, :tag, :shade]) == "Needs: {param.name}"
}

test "arrays that are all empty are too little to check" {
  Service.garments = stock(1, 20, most_tags: 0)
  expect outcome([:tag]).starts_with("Not checked: no record has a value in the field tags[].")
}

test "a baseline notices any change to an array's described values, but not a new order" {
  Service.habits.shuffles_arrays = true
  Service.garments[0].tags = []
  Service.garments[0].variants = [
    Variant { color: "red", size: "S" },
    Variant { color: "blue", size: "M" },
  ]
  whole = reader([:tag, :shade])
  baseline = Baseline.choose(whole)
  before = baseline.reread(whole)
  expect baseline.reread(whole).lines == before.lines

  match each(0..3) {
    0 => Service.garments[0].tags = none
    1 => Service.garments[0].tags = ["eco"]
    else => {
      Service.garments[0].variants[0].size = "M"
      Service.garments[0].variants[1].size = "S"
    }
  }

  expect baseline.reread(whole).lines != before.lines
}

test "a member of an array's objects is named when it hides a fault, and can be ignored" {
  Service.habits = Habits { shuffles_arrays: true, signs_urls: true }
  Service.flaws = [:reshuffles_ties]
  var described = reader([:tag, :shade])
  expect report_on(hunt.run(described, 1, 0))
    .contains("\nUndescribed fields that changed: variants[].photo. Put ")

  described.description.ignore = ["variants[].photo"]
  expect report_on(hunt.run(described, 1, 0))
    .starts_with("Fault 1: a list has a record twice\n  Needs: sort by price\n")
}

test "a correct service is never accused, whichever variants have to meet two filters" (seed: Int) {
  Service.garments = stock(seed, 20)
  Service.habits.meeting = each(boutique.Meeting.all)
  expect not outcome([:shade, :color, :size, :no_size], seed).contains("Needs")
}

test "two filters on one array still have to list a record with an element that meets both" {
  Service.habits.meeting = each(boutique.Meeting.all)
  (param, other) =
    each((Param.color, Param.size), (:color, :no_size), (:all_tags, :tags), (:no_tags, :tags))
  Service.flaws = [:finds_nothing_beside(param.name, other.name)]
  expect outcome([param, other], each(1..4)) == "Needs: {param.name} + {other.name}"
}

test "none_of has to list an empty array, and may leave out a null" {
  Service.habits = Habits { joins_values: each(false, true), lists_null_tags: each(false, true) }
  expect outcome(tick_boxes) == "agrees"
  Service.flaws = [:drops_empty_tags]
  expect outcome(tick_boxes) == "Needs: no_tags"
}
