import ./contradiction { Symptom }
import ./description { Operator }
import ./hunt
import ./probe { Relation }
import ./service { Service }
import ./testing/boutique { Boutique }
import ./testing/helpers { ticked, up }
import ./testing/planted { Planted }
import ./testing/shop { Flaw, Habits, Shop, stock }
import ./value { Value }

fn filter(param: Str, field: Str, operator: Operator, written: Str) -> Filter {
  kind: value.Type = if field == "price" { :number } else { :code }
  Filter { param, field, operator, values: [Value.parse(kind, written) else panic("a bad test")] }
}

const used = filter("status", "status", :equals, "used")
const unsold = filter("not_status", "status", :not_equals, "sold")
const from_5 = filter("min_price", "price", :at_least, "5")
const to_20 = filter("max_price", "price", :at_most, "20")

// Returns the simplest fault, and that one shortened.
fn shrunk(
  flaws: [Flaw],
  symptom: Symptom,
  filters: [Filter],
  relation: Relation,
) -> (Fault, Fault) {
  with Service = Shop { products: stock(1, 100), flaws: copy flaws } {
    reader = Habits {}.reader()
    baseline = Baseline.choose(reader)
    probe = Probe {
      search: Search { filters: copy filters, sort: up("price") },
      page_size: 2,
      relation,
    }

    seen = probe.run(reader).filter(found => found.symptom == symptom)[0]
    :confirmed(fault) = trial.confirm(reader, baseline, probe, seen) else panic("it's a real bug")
    shrinker = Shrinker { reader, baseline, fine_size: 3 }
    simplest = shrinker.simplify(fault, seen)
    (simplest, shrinker.shorten(simplest, seen))
  }
}

test "a fault of two filters keeps just those two, in one request" {
  (fault, _) = shrunk(
    [:ignores_beside("status", "max_price")],
    :stray,
    [to_20, unsold, used],
    :narrowed(from_5),
  )
  expect fault.probe.search == Search { filters: [to_20, used] } and fault.probe.relation == :alone
  expect fault.contradiction.request_count() == 1
}

test "shrinking doesn't slip to a simpler fault that's also there" {
  flaws: [Flaw] = [
    :ignores_beside("status", "max_price"),
    :min_price_exclusive,
    :prices_sorted_as_text,
  ]
  (fault, _) = shrunk(flaws, :stray, [to_20, used], :narrowed(from_5))
  expect fault.contradiction.culprit == "status" and fault.probe.search.filters == [to_20, used]
}

test "a fault in paging ties keeps its sort" {
  (fault, _) = shrunk([:ties_reshuffled], :repeated, [unsold, to_20], :resized(12))
  expect fault.probe.search == Search { sort: up("price") }
}

test "a long list is cut down to a few requests" {
  (simplest, shortest) = shrunk([:pages_skip_one], :lost, [unsold], :resized(12))
  expect simplest.probe.search == Search {} and simplest.contradiction.request_count() > 9
  expect shortest.contradiction.request_count() <= 5
}

test "a long list that lacks a record is cut down to one that should still have it" {
  with Service = Shop { products: stock(1, 100), flaws: [:price_sort_drops_nulls] } {
    found = hunt.run(Habits {}.reader(), 1, 0).findings.all
    [finding] = found else panic("there's one bug")
    (cause, example) = (finding.cause, finding.example.contradiction)
    expect cause.request_count() > few_requests and example.request_count() <= few_requests
    expect example.subjects.all(id => cause.subjects.has(id))
  }
}

// This asks the shop again, and doesn't go by the contradiction that the example was stored with.
test "each bug's example shows its fault when it's run again" {
  with Service = Shop { products: stock(2, 40), flaws: [each(Planted.all).flaw] } {
    reader = Habits {}.reader()
    found = hunt.run(reader, 1, 0).findings.all
    expect not found.is_empty()
    for finding in found {
      // A shop that shuffles at random may get a list right now and then.
      again = List.filled_by(5, _ => finding.example.probe.run(reader)).flat_map(seen => seen)
      expect again.any(seen => seen.symptom == finding.cause.symptom)
    }

    Service.change(:mend)
    for finding in found { expect finding.example.probe.run(reader) == [] }
  }
}

// The symptom and the number of values that are left, of a probe of three tags under a sort.
fn left_of(flaw: boutique.Flaw) -> Text {
  habits = boutique.Habits { ignores_case: true }
  with Service = Boutique { habits, flaws: [flaw] } {
    reader = habits.outline([:tags]).reader()
    baseline = Baseline.choose(reader)
    tags = Filter { ..ticked("tags[]", :any_of, ["eco", "gift", "sale"]), param: "tags" }
    probe = Probe { search: Search { sort: up("price") }, page_size: 10, relation: :combined(tags) }
    seen = probe.run(reader)[0]
    :confirmed(fault) = trial.confirm(reader, baseline, probe, seen) else panic("it's a real bug")
    found = Shrinker { reader, baseline, fine_size: 3 }.simplify(fault, seen).contradiction
    expect found.search.sort is none
    "{found.symptom.name} {found.search.filters[0].values.size}"
  }
}

test left_of {
  :ignores("tags")           => "stray 1"
  :reads_one_element("tags") => "dropped 1"
  :heeds_last("tags")        => "dropped 2"
  :heeds_first("tags", 2)    => "dropped 3"
  :minds_case_of_several     => "values_disagree 2"
}
