// Runs every probe, and follows up each contradiction that no known fault explains.
import ./baseline { Baseline }
import ./contradiction { Contradiction }
import ./description { Description }
import ./findings { Finding, Findings }
import ./listing { Reader }
import ./plan { Planner }
import ./probe { Probe }
import ./sample
import ./search { Record }
import ./service { Stopped }
import ./shrink { Shrinker }
import ./trial { Fault }

const tries_per_probe = 3

pub data Hunt {
  records: Int = 0,
  planned: Int = 0,
  // Probes that agreed, or whose contradictions are all down to faults that were found.
  settled: Int = 0,
  vanished: Int = 0,
  baseline_moves: Int = 0,
  findings: Findings = Findings.new(),
  unchecked: List<Text> = [],
  stopped: Text? = none,
}

pub type Verdict = agrees | faulty | inconclusive

pub fn Hunt.verdict(self) -> Verdict {
  if not @findings.all.is_empty() { return :faulty }
  is_thorough = @settled == @planned and @unchecked.is_empty() and @stopped is none
  if is_thorough { :agrees } else { :inconclusive }
}

// If the service stops answering, what was found by then is kept.
pub fn run(reader: Reader, seed: Int, random_count: Size) -> Hunt {
  var hunt = Hunt {}
  hunt.run_probes(reader, seed, random_count) catch Stopped(e) { hunt.stopped = e.reason }
  hunt
}

fn Hunt.run_probes(edit self, reader: Reader, seed: Int, random_count: Size) {
  baseline = Baseline.choose(reader)
  planner = Planner.new(reader.description, baseline.records)
  probes = planner.probes(seed, random_count)
  @records = baseline.records.size
  @planned = probes.size
  @unchecked = unchecked(reader.description, baseline.records)

  shrinker = Shrinker { reader, baseline, fine_size: planner.fine_size() }
  for probe in probes {
    for _ in 0..tries_per_probe {
      if @try_to_settle(probe, shrinker) {
        @settled += 1
        break
      }
    }
  }
}

fn Hunt.try_to_settle(edit self, probe: Probe, shrinker: Shrinker) -> Bool {
  var is_settled = true
  for seen in probe.run(shrinker.reader) {
    if @findings.explain(seen) { continue }

    match trial.confirm(shrinker.reader, shrinker.baseline, probe, seen) {
      :confirmed(fault) => @add_fault(fault, seen, shrinker)
      :vanished => {
        @vanished += 1
        is_settled = false
      }
      :baseline_moved => {
        @baseline_moves += 1
        return false
      }
    }
  }

  is_settled
}

fn Hunt.add_fault(edit self, fault: Fault, seen: Contradiction, shrinker: Shrinker) {
  proved require fault.contradiction.shows(seen)
  claim before Findings.add(_, finding) { finding.example.contradiction.shows(seen) }

  // This stands if the run stops while shrinking. Otherwise the simpler finding replaces it.
  @findings.add(Finding { cause: fault.contradiction, example: fault })

  simplest = shrinker.simplify(fault, seen)
  example = shrinker.shorten(simplest, seen)
  @findings.add(Finding { cause: simplest.contradiction, example })
}

fn unchecked(description: Description, records: [Record]) -> List<Text> {
  if records.size < 2 { return ["the list has too few records to compare"] }

  var gaps = List<Text>()
  for field, _ in description.fields {
    if not records.any(record => record.values.has(field)) {
      gaps.push("no record has a value in the field {field}")
      continue
    }

    for offer in sample.offers(description) {
      if offer.field == field and not offer.has_value_in(records) {
        gaps.push("no record has a value that could be sent as {offer.param}")
      }
    }
  }

  gaps
}
