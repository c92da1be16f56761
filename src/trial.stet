// Decides whether a contradiction is a fault, or just data that changed between two reads.
import ./baseline { Baseline, was_never_stopped }
import ./contradiction { Contradiction }
import ./listing { Reader }
import ./probe { Probe }

// Only `confirm` makes one.
pub type Fault { pub readonly probe: Probe, pub readonly contradiction: Contradiction }

pub type Outcome = confirmed(Fault) | vanished | baseline_moved

// Runs the probe twice, with a read of the baseline before, between and after.
pub fn confirm(reader: Reader, baseline: Baseline, probe: Probe, seen: Contradiction) -> Outcome {
  // The contradiction came back in both runs of the fault's own probe.
  claim if succeeds and result is :confirmed(fault) {
    fault.contradiction.shows(seen)
      and Probe.run.calls.size == 2
      and every Probe.run(ran, _) returned found {
        ran == fault.probe and found.any(again => again.shows(seen))
      }
  }

  // The baseline was read on both sides of each run, and was always the same.
  claim before Probe.run(_, _) { Baseline.reread.calls.size == Probe.run.calls.size + 1 }
  claim if succeeds and result is :confirmed(_) {
    Baseline.reread.calls.size == 3
      and every Baseline.reread(_, _, _) returned one {
        every Baseline.reread(_, _, _) returned another { one == another }
      }
  }

  // Only an error can be confirmed against a baseline that an error cut short.
  claim before Baseline.reread(_, _, partial) { not partial or seen.symptom is :request_fails }

  // A contradiction is only set aside for the reason that's given.
  claim if succeeds and result is :vanished {
    any Probe.run(_, _) returned found { not found.any(again => again.shows(seen)) }
  }

  claim if succeeds and result is :baseline_moved {
    any Baseline.reread(_, _, _) returned one {
      any Baseline.reread(_, _, _) returned another { one != another }
    }
  }

  claim if succeeds { was_never_stopped() }

  // The error may be the very one that cuts the baseline short, and it has to be reported.
  may_be_partial = seen.symptom is :request_fails
  before = baseline.reread(reader, may_be_partial)
  first = recurrence(probe.run(reader), seen)
  if baseline.reread(reader, may_be_partial) != before { return :baseline_moved }
  if first is none { return :vanished }

  second = recurrence(probe.run(reader), seen)
  if baseline.reread(reader, may_be_partial) != before { return :baseline_moved }
  contradiction = second else return :vanished
  :confirmed(Fault { probe, contradiction })
}

pub fn recurrence(found: [Contradiction], seen: Contradiction) -> Contradiction? {
  claim (result is not none) == found.any(again => again.shows(seen))
  claim if result is some(again) { again.shows(seen) }

  found.first_where(again => again.shows(seen))
}
