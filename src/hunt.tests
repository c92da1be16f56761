// How one probe is settled. The tests of whole runs are in runs/.
import ./service { Service }
import ./testing/helpers
import ./testing/shop { Change, Habits, Shop, stock }

// Settles one probe on a shop that ignores its filter, and changes before each of these requests.
// The probe reads one page, and so does the baseline.
fn tried_with(change: Change, at_requests: [Int]) -> Tally {
  with Service = Shop { products: stock(1, 5), flaws: [:ignores("status")] } {
    reader = Habits {}.reader()
    baseline = Baseline.choose(reader)
    offer = Offer { param: "status", field: "status", operator: :equals }
    filter = offer.filter_from(baseline.records[0]) else panic("every product has a status")
    probe = Probe { search: Search { filters: [filter] }, page_size: 12, relation: :alone }
    for at_request in at_requests { Service.schedule(change, at_request) }
    var hunt = Hunt.new(reader, baseline, is_fresh: false)
    hunt.tally.planned = 1
    _ = hunt.settle(probe)
    hunt.tally
  }
}

test "a comparison whose contradiction vanishes is tried again, and may then agree" {
  tally = tried_with(:mend, [2])
  expect tally.vanished == 1 and tally.verdict() == :agrees
}

// A try that's set aside takes four requests: the probe, the baseline, the probe and the baseline.
test "a comparison whose baseline moves is tried three times in all" {
  expect tried_with(:reprice, [3, 7]).verdict() == :faulty
  tally = tried_with(:reprice, [3, 7, 11])
  expect tally.baseline_moves == 3 and tally.verdict() == :inconclusive
}

// Settles a probe of the plain list and `min_price=10` twice, and calls `between` in between.
fn tried_again(between: fn()) -> Tally {
  reader = Habits {}.reader()
  baseline = Baseline.choose(reader)
  from_10 = search.Filter { ..helpers.price(:at_least, 10), param: "min_price" }
  var hunt = Hunt.new(reader, baseline, is_fresh: false)
  hunt.tally.planned = 2
  _ = hunt.settle(Probe { search: Search {}, page_size: 12, relation: :alone })
  between()
  _ = hunt.settle(Probe { search: Search {}, page_size: 12, relation: :narrowed(from_10) })
  hunt.tally
}

test "a list that has gone out of date is asked for again, and nothing is set aside"
    with Service = Shop { products: stock(1, 5) } {
  var start = 0
  tally = tried_again(() => {
    Service.products[0].price = 10
    Service.change(:add)
    start = Service.get.calls.size
  })

  expect tally.verdict() == :agrees and tally.vanished == 0 and tally.baseline_moves == 0
  expect Service.get.calls[start..].map(call => "{call.args.query}")
    == ["min_price=10&limit=12&offset=0", "limit=12&offset=0"]
}

test "a wrong answer beside a reused list is still set aside if it doesn't repeat"
    with Service = Shop { products: stock(1, 5) } {
  tally = tried_again(() => {
    Service.flaws = [:total_ignores_filters]
    Service.schedule(:mend, 2)
  })

  expect tally.verdict() == :agrees and tally.vanished == 1
}
