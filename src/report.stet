// Writes what a hunt found, for a person to read.
import printf
import ./contradiction { Exhibit }
import ./findings { Finding }
import ./tally { Tally }

const max_requests_shown = 4

// `address` is the list's, without a query. With `shows_all`, every finding in a group has its
// requests shown.
pub data Report { address: Text, shows_all: Bool }

pub fn Report.write(self, tally: Tally) -> Text {
  groups = tally.findings.groups()
  var lines = List<Text>()
  for index, group in groups {
    lines.push("Fault {index + 1}: {group[0].cause.symptom.title}")
    lines.append(@group_lines(group))
    lines.push("")
  }

  lines.append(caveats(tally))
  lines.push(conclusion(tally, groups.size))
  if not groups.is_empty() {
    lines.push("One fault can hide another, so run again after a fix.")
  }

  // Ids and values come from the service, and could hold a terminal's escapes.
  lines.map(line => "{printf.replace_control_chars(line)}\n").join("")
}

fn Report.group_lines(self, group: [Finding]) -> List<Text> {
  shown = if @shows_all { group.size } else { 1 }
  var lines = List<Text>()
  for finding in group[..shown] {
    lines.push("  Needs: {needs(finding)}")
    for exhibit in finding.example.contradiction.evidence { lines.append(@exhibit_lines(exhibit)) }
  }

  if shown < group.size {
    lines.push("  Also with (see --all): {group[shown..].map(needs).join("; ")}")
  }

  lines
}

fn needs(finding: Finding) -> Text {
  parts = findings.needs(finding.cause).map(part => {
    count = findings.value_count(finding.cause, part)
    if count > 1 { "{part} ({count} values)" } else { part }
  })

  if parts.is_empty() { "no filter or sort" } else { parts.join(" + ") }
}

fn Report.exhibit_lines(self, exhibit: Exhibit) -> List<Text> {
  var lines = exhibit.queries.map(query => "  GET {@address_with(query)}")
  if lines.size > max_requests_shown {
    lines = [
      lines[0],
      lines[1],
      "  ... {lines.size - 3} more pages, and then",
      lines[lines.size - 1],
    ]
  }

  subject = if exhibit.queries.size > 1 { "over all its pages, " } else { "" }
  lines + ["      {subject}{exhibit.remark}"]
}

fn Report.address_with(self, query: Str) -> Text {
  if query.is_empty() { @address } else { "{@address}?{query}" }
}

fn caveats(tally: Tally) -> List<Text> {
  var lines = tally.unchecked().map(gap => "Not checked: {gap}.")
  if tally.vanished > 0 {
    lines.push("Set aside: {contradictions(tally.vanished)} that didn't repeat.")
  }

  if tally.unwatched > 0 {
    lines.push(
      "Set aside: {contradictions(tally.unwatched)} among records that the plain list lacks, "
        + "which may have been changing."
    )
  }

  if tally.baseline_moves > 0 {
    lines.push(
      "Set aside: {contradictions(tally.baseline_moves)} seen while the data was changing."
    )
    if tally.settled < tally.planned {
      lines.push(
        "The baseline wouldn't hold still. Unsteady paging can look the same as changing data."
      )
    }
  }

  if not tally.moving_fields.is_empty() {
    paths = innermost(tally.moving_fields.keys()).sorted().join(", ")
    lines.push(
      "Undescribed fields that changed: {paths}. Put any that can't affect a search or its order "
        + `in the description's "ignore".`
    )
  }

  if tally.stopped is some(reason) { lines.push("Stopped early: {reason}.") }
  lines
}

// An array's objects change whenever one of their members does, and it's the member that's wanted.
fn innermost(paths: [Text]) -> List<Text> {
  paths.filter(
    path => not (path.ends_with("[]") and paths.any(other => other.starts_with("{path}.")))
  )
}

fn contradictions(count: Int) -> Text { count.with_noun("contradiction", "contradictions") }

fn conclusion(tally: Tally, faults: Int) -> Text {
  share = if tally.settled < tally.planned { "{tally.settled} of " } else { "" }
  comparisons = tally.planned.with_noun("comparison", "comparisons")
  extent = "{share}{comparisons}, on {tally.records.with_noun("record", "records")}"
  match tally.verdict() {
    :agrees => "The answers agree in {extent}."
    :faulty => "Found {faults.with_noun("fault", "faults")} in {extent}."
    :inconclusive => if tally.planned == 0 { "No verdict." } else { "No verdict after {extent}." }
  }
}
