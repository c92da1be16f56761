// Keeps faults distinct. One bug shows in many probes, and should be reported once.
import ./contradiction { Contradiction }
import ./trial { Fault }

// `cause` has just the parameters that the fault needs. `example` may have one more filter, to make
// its lists short.
pub data Finding { cause: Contradiction, example: Fault }

pub type Findings { pub readonly all: List<Finding> = [] }
  // A fault may be replaced by a simpler one, but it's never forgotten.
  claim every method { @keeps_faults_of(old self) }

pub spec fn Findings.has_paging_fault(self) -> Bool {
  any known in @all { known.cause.symptom.area is :paging }
}

pub spec fn Findings.keeps_faults_of(self, earlier: Findings) -> Bool {
  (earlier.all.is_empty() or not @all.is_empty())
    and (not earlier.has_paging_fault() or @has_paging_fault())
}

// There's a fault to report for `seen`. Broken paging is never put down to another kind of fault.
pub spec fn Findings.account_for(self, seen: Contradiction) -> Bool {
  not @all.is_empty() and (seen.symptom.area is not :paging or @has_paging_fault())
}

pub fn Findings.new() -> Findings { Findings {} }

pub fn Findings.explain(self, seen: Contradiction) -> Bool {
  claim if result { @account_for(seen) }

  @all.any(known => explains(known.cause, seen))
}

// Whether a fault needs `part`, which is written as in `needs`.
pub fn Findings.blame(self, part: Str) -> Bool { @all.any(known => needs(known.cause).has(part)) }

pub fn Findings.add(edit self, take finding: Finding) {
  claim @account_for(finding.cause)

  @all.retain(known => not explains(finding.cause, known.cause))
  @all.push(finding)
}

// Each group is reported as one fault.
pub fn Findings.groups(self) -> List<List<Finding>> {
  // Each finding is printed under a title from its own area.
  claim every finding in @all {
    any group in result {
      group.size > 0
        and group[0].cause.symptom.area == finding.cause.symptom.area
        and any member in group { identical(member, finding) }
    }
  }

  var groups = List<List<Finding>>()
  for finding in @all {
    match groups.find_where(group => are_alike(group[0].cause, finding.cause)) {
      some(index) => groups[index].push(finding)
      none => groups.push([finding])
    }
  }

  groups
}

pub fn needs(found: Contradiction) -> List<Text> {
  var parts = found.search.filters.map(filter => filter.param).sorted()
  if found.search.sort is some(sort) { parts.push(sort_part(sort.field)) }
  parts
}

pub fn sort_part(field: Str) -> Text { "sort by {field}" }

// How many values the filter that's named by `part` was sent, or 0 if it names none.
pub fn value_count(found: Contradiction, part: Str) -> Int {
  found.search.filters.first_where(filter => filter.param == part)?.values.size else 0
}

// Whether `seen` is to be expected, once `known` is.
fn explains(known: Contradiction, seen: Contradiction) -> Bool {
  if not Set.of(needs(seen)).has_all(Set.of(needs(known))) { return false }
  if known.search.filters.any(filter => value_count(seen, filter.param) < filter.values.size) {
    return false
  }

  if known.symptom.area == seen.symptom.area {
    return known.culprit is none or seen.culprit is none or known.culprit == seen.culprit
  }

  match known.symptom.area {
    :paging => seen.may_be_paging
    // When one list has a record and another doesn't, either may be the wrong one.
    :missing => seen.symptom is :widened | :values_disagree
    :extra => seen.symptom is :sort_hides | :values_disagree
    :values => seen.symptom.area is :missing | :extra
    :order => seen.symptom is :ties_misplaced
    :errors | :ties | :overcount | :undercount | :uncounted => false
  }
}

// A service has code for each filter and each sort, so faults in two of those are two faults. But
// it usually counts, pages, breaks ties and combines parameters in one place.
fn are_alike(a: Contradiction, b: Contradiction) -> Bool {
  is_shared_code =
    a.symptom.area is :paging | :ties | :overcount | :undercount | :uncounted or part_count(a) > 1
  is_shared_code
    and a.symptom.area == b.symptom.area
    and part_count(a) == part_count(b)
    and (a.search.sort is none) == (b.search.sort is none)
}

// The two sides of a divide are never in one request, so they count once.
fn part_count(found: Contradiction) -> Int {
  needs(found).size - if found.symptom is :gap | :overlap { 1 } else { 0 }
}
