// Checks that two lists with a sort on one field agree about the order of the records that they
// share. That's the only way to test a sort by a text, whose right order only the service knows.
import /src/contradiction { Contradiction, Symptom }
import /src/listing { Listing, Row }
import /src/value
import ./order

// A record that's in two listings. `rank` is its position in the second.
data Shared { here: Row, there: Row, rank: Int }

// In the order of `listing`, and without the records that have no value in `field`.
fn shared_rows(listing: Listing, other: Listing, field: Str) -> List<Shared> {
  other_rows = other.rows()
  var ranks = Map<Text, Int>(), shared = List<Shared>()
  for rank, row in other_rows { ranks[row.record.id] = rank }
  for here in listing.rows() {
    rank = ranks.get(here.record.id) else continue
    if here.record.values.has(field) { shared.push(Shared { here, there: other_rows[rank], rank }) }
  }

  shared
}

pub fn shared_ids(listing: Listing, other: Listing, field: Str) -> List<Text> {
  shared_rows(listing, other, field).map(row => row.here.record.id)
}

// The two sorts may have the same direction, or opposite ones.
pub fn orders_differ(listing: Listing, other: Listing) -> Contradiction? {
  sort = try listing.search.sort
  is_opposite = sort.is_descending != (try other.search.sort).is_descending
  shared = shared_rows(listing, other, sort.field)
  (first, second) = try find_inversion(shared.map(row => Ranked {
    tie_key: value.fold(row.here.record.values[sort.field].written),
    rank: if is_opposite { -row.rank } else { row.rank },
  }))

  swapped(:orders_differ, listing, other, shared[first], shared[second], sort.field)
}

// Checks a promise that a sort gives its ties in the same order every time.
pub fn ties_moved(listing: Listing, other: Listing) -> Contradiction? {
  sort = try listing.search.sort
  if other.search.sort != sort { return none }

  shared = shared_rows(listing, other, sort.field)
  for at in 1..shared.size {
    (first, second) = (shared[at - 1], shared[at])
    is_tied = order.compare(first.here.record, second.here.record, sort.field) == :equal
    if is_tied and first.rank > second.rank {
      return swapped(:ties_misplaced, listing, other, first, second, sort.field)
    }
  }

  none
}

fn swapped(
  symptom: Symptom,
  listing: Listing,
  other: Listing,
  a: Shared,
  b: Shared,
  field: Str,
) -> Contradiction {
  (earlier, later) = if a.rank < b.rank { (a.there, b.there) } else { (b.there, a.there) }
  Contradiction {
    symptom,
    search: other.search,
    culprit: field,
    may_be_paging: a.here.page != b.here.page or earlier.page != later.page,
    evidence: order.sequence(listing, a.here, b.here, field)
      + order.sequence(other, earlier, later, field),
  }
}

// Records with the same `tie_key` may be tied.
data Ranked { tie_key: Text, rank: Int }

fn is_inverted(first: Ranked, second: Ranked) -> Bool {
  first.tie_key != second.tie_key and first.rank > second.rank
}

// Neighbors aren't enough to compare, since "Oak" and "oak" may be tied or may be far apart.
fn find_inversion(items: [Ranked]) -> (Int, Int)? {
  claim if result is some((a, b)) {
    0 <= a < b < items.size
      and items[a].tie_key != items[b].tie_key
      and items[a].rank > items[b].rank
  }

  claim if result is none {
    every b in 0..items.size {
      every a in 0..b {
        items[a].tie_key == items[b].tie_key or items[a].rank <= items[b].rank
      }
    }
  }

  // The highest rank so far, and the highest among the items that can't be tied with that one.
  var highest = 0, runner_up: Int? = none
  for at, item in items {
    invariant if runner_up is some(other) {
      0 <= other < at and items[other].tie_key != items[highest].tie_key
    }

    // Between them, those two stand for every earlier item.
    invariant every a in 0..at { items[a].rank <= items[highest].rank }
    invariant every a in 0..at {
      items[a].tie_key == items[highest].tie_key
        or (runner_up is some(other) and items[a].rank <= items[other].rank)
    }

    if is_inverted(items[highest], item) { return (highest, at) }
    if runner_up is some(other) and is_inverted(items[other], item) { return (other, at) }

    if item.tie_key != items[highest].tie_key {
      runner_up = highest
      highest = at
    } else if item.rank > items[highest].rank {
      highest = at
    }
  }

  none
}
