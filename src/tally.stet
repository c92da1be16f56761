// What a hunt has found so far, and the verdict that follows from it.
import ./findings { Findings }
import ./gap { Gap }

pub data Tally {
  records: Int = 0,
  planned: Int = 0,
  // Probes that agreed, or whose contradictions are all down to faults that were found.
  settled: Int = 0,
  vanished: Int = 0,
  unwatched: Int = 0,
  baseline_moves: Int = 0,
  // The paths of the undescribed fields that were to blame for those moves.
  moving_fields: Set<Text> = Set(),
  findings: Findings = Findings.new(),
  gaps: List<Gap> = [],
  stopped: Text? = none,
}

// A filter or a sort that's in a fault has been reported already.
pub fn Tally.unchecked(self) -> List<Text> {
  @gaps.filter(one => not (one.part is some(part) and @findings.blame(part))).map(one => one.reason)
}

pub type Verdict = agrees | faulty | inconclusive

pub fn Tally.verdict(self) -> Verdict {
  if not @findings.all.is_empty() { return :faulty }
  is_thorough = @settled == @planned and @gaps.is_empty() and @stopped is none
  if is_thorough { :agrees } else { :inconclusive }
}
