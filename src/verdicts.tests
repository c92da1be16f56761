// Whole runs against the fake catalog.
import ./catalog { Catalog, Cursor, Flaw, Links, Param }
import ./description
import ./hunt
import ./listing { Reader }
import ./report { Report }
import ./service { Service }

with Service = Catalog {}

fn run(seed: Int, random_count: Size = 0) -> hunt.Hunt {
  reader = Reader { description: description.parse(Service.description()), max_pages: 1000 }
  hunt.run(reader, seed, random_count)
}

// With each of 20 seeds, and with random comparisons or without.
fn run_each_way() -> hunt.Hunt { run(each(1..=20), each(0, 100)) }

fn give_links(links: Links) {
  Service.params = [:status, :min_price]
  Service.has_sort = true
  Service.links = links
}

test "links pass if their cursor holds the search, or needs a second parameter" {
  give_links(Links { cursor: each(Cursor.whole_search, :last_keys) })
  expect run_each_way().verdict() == :agrees
}

test "links that forget the filters and the sort are a fault" {
  give_links(Links {})
  is_broken = each(false, true)
  if is_broken {
    Service.flaws = ["status", "min_price", "sort"].map(name => :link_forgets(name))
  }

  expect run_each_way().verdict() == if is_broken { :faulty } else { :agrees }
}
