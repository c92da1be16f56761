import random
import ./service { Service }
import ./testing/helpers { blank, down, listed, name, named, price, priced, up }
import ./testing/shop { Flaw, Habits, Shop }

// Runs the probe on a correct shop, which has to agree, and then on one with the flaw.
fn symptoms(flaw: Flaw, sort: Sort?, relation: Relation) -> Text {
  probe = Probe { search: Search { sort }, page_size: 12, relation }
  with Service = Shop {} { expect probe.run(Habits {}.reader()).is_empty() }
  with Service = Shop { flaws: [flaw] } {
    var names = probe.run(Habits {}.reader()).map(found => found.symptom.name)
    names.dedup()
    names.join(" ")
  }
}

const from_10 = Filter { ..price(:at_least, 10), param: "min_price" }

const at_oak = Divide {
  low: name(:below, "Oak desk"),
  high: Filter { ..name(:at_least, "Oak desk"), param: "name_from" },
}

test symptoms {
  :prices_sorted_as_text, up("price"), :alone               => "out_of_order"
  :ties_reshuffled, up("price"), :resized(2)                => "repeated lost"
  :pages_skip_one, none, :resized(5)                        => "lost total_too_high"
  :name_never_descends, up("name"), :resorted(down("name")) => "orders_differ"
  :price_sort_drops_nulls, up("price"), :resorted(none)     => "sort_hides"
  :min_price_exclusive, none, :narrowed(from_10)            => "dropped"
  :sort_lost_beside_filter, up("name"), :narrowed(from_10)  => "orders_differ"
  :name_below_inclusive, none, :divided(at_oak)             => "stray overlap"
  :name_from_matches_only_equals, none, :divided(at_oak)    => "gap"
}

// The listings answer the probe's reads in turn, and each has the records with these ids.
fn symptoms_in(sort: Sort?, relation: Relation, first: [Int], second: [Int]) -> Text {
  probe = Probe { search: Search { sort }, page_size: 12, relation }
  reads = probe.reads()
  listings = [
    listed(first.map(id => priced(id, 10)), reads[0].search),
    listed(second.map(id => priced(id, 10)), reads[1].search),
  ]
  found = probe.check(listings, Habits { has_total: false }.reader().description)
  found.map(seen => seen.symptom.name).join(" ")
}

// Either list of two may be the one that lacks a record.
test symptoms_in {
  none, :resized(5), [1, 2], [2]            => "lost"
  none, :resized(5), [2], [1, 2]            => "lost"
  up("price"), :resorted(none), [1, 2], [2] => "sort_hides"
  up("price"), :resorted(none), [2], [1, 2] => "sort_hides"
  none, :narrowed(from_10), [1, 2], [2]     => "dropped"
  none, :narrowed(from_10), [2], [1, 2]     => "widened"
}

type Rank = Int where 0 <= it <= 2

// Each read shuffles the ties anew, and puts the records with no value anywhere.
fn sorted_anew(ranks: [Rank?], sort: Sort, edit rng: random.Rng) -> Listing {
  spellings = [["Ash", "ash", "Àsh"], ["oak", "OAK", "o-a-k"], ["Red fir", "redfir", "red fir "]]
  var ids = List.filled_by(ranks.size, id => id)
  rng.shuffle(edit ids)
  places = ranks.map(rank => rank else rng.below(3))
  ids.sort_by(id => if sort.is_descending { -places[id] } else { places[id] })
  records = ids.map(id => {
    rank = ranks[id] else return blank(id)
    if sort.field == "price" { priced(id, rank) } else { named(id, spellings[rank][id % 3]) }
  })

  listed(records, Search { sort }, page_size: 3)
}

test "no order of tied records is a contradiction, unless one was promised" (
  ranks: List<Rank?>,
  seed: Int,
) {
  field = each("price", "name")
  other = each(up(field), down(field))
  var rng = random.new(seed)
  listings = [sorted_anew(ranks, up(field), edit rng), sorted_anew(ranks, other, edit rng)]
  relation: Relation = if other.is_descending { :resorted(other) } else { :resized(3) }
  probe = Probe { search: Search { sort: up(field) }, page_size: 3, relation }
  expect probe.check(listings, Habits { has_total: false }.reader().description) == []
}
