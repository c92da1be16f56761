// Sums up a run, for a test to compare with a short text.
import /src/findings { Finding }
import /src/report { Report }
import /src/tally { Tally }

// Each fault's area and what it needs, as in "extra: price + status (2 values); paging". Several
// findings that are printed as one fault need "many".
pub fn faults(tally: Tally) -> Text { fault_lines(tally).join("; ") }

// The faults, and then whatever else kept the run from passing. With none of those, it's the
// verdict.
pub fn outcome(tally: Tally) -> Text {
  var lines = fault_lines(tally) + tally.unchecked().map(reason => "unchecked: {reason}")
  if tally.stopped is some(reason) { lines.push("stopped: {reason}") }
  if lines.is_empty() { tally.verdict().name } else { lines.join("; ") }
}

fn fault_lines(tally: Tally) -> List<Text> {
  lines = tally.findings.groups().map(group => {
    area = group[0].cause.symptom.area.name
    parts = if group.size > 1 { "many" } else { needs(group[0]) }
    if parts.is_empty() { "{area}" } else { "{area}: {parts}" }
  })

  lines.sorted()
}

fn needs(finding: Finding) -> Text {
  parts = findings.needs(finding.cause).map(part => {
    count = findings.value_count(finding.cause, part)
    if count > 1 { "{part} ({count} values)" } else { part }
  })

  parts.join(" + ")
}

// The report itself, for a test of its words. SHOP stands for the list's address.
pub fn printed(tally: Tally, shows_all: Bool = false) -> Text {
  Report { address: "SHOP", shows_all }.write(tally)
}
