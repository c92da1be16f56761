import ./search { Filter, Search }
import ./service { Service, Stopped }
import ./testing/helpers { price }
import ./testing/shop { Habits, Shop }

with Service = Shop { flaws: [:min_price_exclusive] }

const from_10 = Probe {
  search: Search {},
  page_size: 12,
  relation: :narrowed(Filter { ..price(:at_least, 10), param: "min_price" }),
}

// A trial reads three pages for each baseline, and five for each run of the probe.
const requests_in_trial = 19

// Sees the contradiction, and then holds a trial in which `change` comes before one of the
// requests.
fn outcome_with(change: shop.Change?, at_request: Int = 1) -> Outcome {
  reader = Habits {}.reader()
  baseline = Baseline.choose(reader)
  seen = from_10.run(reader)[0]
  if change is some(planned) { Service.schedule(planned, at_request) }
  confirm(reader, baseline, from_10, seen)
}

test "a contradiction that repeats on still data is a fault" {
  expect outcome_with(none) is :confirmed(fault) and fault.contradiction.symptom == :dropped
}

test "a contradiction that goes away, even after one repeat, isn't" {
  expect outcome_with(:mend, each(1, 12)) is :vanished
}

test "nothing is confirmed if a record is added at any point in the trial" {
  expect outcome_with(:add, each(2..requests_in_trial + 1)) is :baseline_moved(_)
}

test "a change in an undescribed field counts just when the two runs list differently" {
  Service.writer = shop.Writer { positions: shop.scattered(0, 30), period: 4 }
  expect outcome_with(none) is :confirmed(_)

  Service.habits.recency = :orders_list
  expect outcome_with(none) == :baseline_moved(Set.of(["updated_at"]))
}

test "a service that goes down isn't holding still" {
  expect outcome_with(:go_down) fails Stopped { .. }
}
