// Reusing answers saves requests, and mustn't change what a run finds.
import /src/hunt { run }
import /src/service { Service }
import /src/testing/outline { Outline }
import /src/testing/planted { Planted }
import /src/testing/shop { Habits, Shop, Stocked, stock }
import /src/testing/summary { printed }

data Run { report: Text, queries: List<Text> }

fn run_on(take served: Shop, seed: Int, is_fresh: Bool) -> Run {
  reader = served.habits.reader()
  with Service = take served {
    start = Service.get.calls.size
    report = printed(run(reader, seed, 10, is_fresh), shows_all: true)
    Run { report, queries: Service.get.calls[start..].map(call => "{call.args.query}") }
  }
}

type Bugs = List<Planted> where it.size <= 2

test "where answers go only by the URL, reuse changes nothing but how often each is asked for" (
  bugs: Bugs,
  habits: Habits,
  count: Stocked,
  seed: Int,
) {
  set_time_limit(120s)
  fixed =
    bugs.map(bug => bug.flaw).filter(flaw => flaw is not :ties_reshuffled | :unsorted_reshuffled)
  [reusing, fresh] = [false, true].map(is_fresh => {
    served = Shop {
      products: stock(seed, count),
      habits: Habits { ..habits, signs_urls: false },
      flaws: fixed,
    }

    run_on(served, seed, is_fresh)
  }) else panic("there are two runs")

  expect reusing.report == fresh.report and Set.of(reusing.queries) == Set.of(fresh.queries)
  expect reusing.queries.size <= fresh.queries.size
}

// Just two records tie, and only pages of the largest size part them. `start` decides how they're
// shuffled.
fn finds_one_tie(start: Int, is_fresh: Bool) -> Bool {
  products = stock(1, 30).map(product => shop.Product {
    ..product,
    price: if product.id == 12 { 11 } else { product.id },
  })

  reader = shop.describe([], [:price_up], Outline.new(:offset, 11)).reader()
  with Service = Shop { products, flaws: [:ties_reshuffled], requests: start * 10_000 } {
    run(reader, 1, 20, is_fresh).verdict() is :faulty
  }
}

// Each read is right half of the time, so a run that reused its first would miss half of them.
test "one pair of ties that's reshuffled is nearly always found, even with reuse" {
  starts = List.filled_by(50, start => start)
  expect starts.all(start => finds_one_tie(start, is_fresh: true))
  expect starts.count(start => finds_one_tie(start, is_fresh: false)) >= 45
}
