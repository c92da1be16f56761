// Decides whether a contradiction is a fault, or just data that changed between two reads.
import ./baseline { Baseline, Snapshot, was_never_stopped }
import ./contradiction { Contradiction }
import ./listing { Listing }
import ./probe { Probe }
import ./reader { Reader }

const reads_to_watch = 8

// Only `confirm` makes one.
pub type Fault { pub readonly probe: Probe, pub readonly contradiction: Contradiction }

// `baseline_moved` has the paths of any undescribed fields that are to blame. `unwatched` is for
// runs that list records which the baseline lacks, and which may have been changing.
pub type Outcome = confirmed(Fault) | vanished | baseline_moved(Set<Text>) | unwatched

// For a contradiction that would be a new fault. A value that keeps changing back can look the same
// in each of a trial's baselines, so the baseline is then watched for a while.
pub fn confirm_new(
  reader: Reader,
  baseline: Baseline,
  probe: Probe,
  seen: Contradiction,
) -> Outcome {
  claim if succeeds and result is :confirmed(fault) { fault.contradiction.shows(seen) }

  // The outcome is that of a trial of this probe, unless the baseline moved.
  claim if succeeds {
    (result is :baseline_moved(_) and lines_moved())
      or any confirm(_, _, tried, sought, _) returned outcome {
        tried == probe and sought == seen and identical(outcome, result)
      }
  }

  claim if succeeds { was_never_stopped() }

  outcome = confirm(reader, baseline, probe, seen)
  if outcome is not :confirmed(_) or seen.symptom is :request_fails { return outcome }

  start = baseline.reread(reader)
  var states: List<List<Text>> = [start.lines], changed = Set<Text>()
  for turn in 0..reads_to_watch {
    invariant lines_moved() or states.last() == start.lines

    baseline.idle(turn)
    now = baseline.reread(reader)
    changed.add_all(start.suspects(now))
    if states.last() == now.lines { continue }
    if states.has(now.lines) { return :baseline_moved(changed) }
    states.push(now.lines)
  }

  if changed.is_empty() { outcome } else { confirm(reader, baseline, probe, seen, changed) }
}

// Runs the probe twice, with a read of the baseline before, between and after. `changed` has any
// undescribed fields that are already known to be changing.
pub fn confirm(
  reader: Reader,
  baseline: Baseline,
  probe: Probe,
  seen: Contradiction,
  take changed: Set<Text> = Set(),
) -> Outcome {
  // The contradiction came back in every run of the fault's own probe.
  claim if succeeds and result is :confirmed(fault) {
    fault.contradiction.shows(seen)
      and repeat.calls.size >= 2
      and every repeat(_, ran, sought) returned again {
        ran == fault.probe and sought == seen and again.found is not none
      }
  }

  // The baseline was read on both sides of the first two runs, and always had the same ids and
  // described values.
  claim before repeat(_, _, _) { Baseline.reread.calls.size == repeat.calls.size + 1 }
  claim if succeeds and result is :confirmed(_) {
    Baseline.reread.calls.size == 3
      and every Baseline.reread(_, _, _) returned one {
        every Baseline.reread(_, _, _) returned another { one.lines == another.lines }
      }
  }

  // If any other field changed in it, every run listed the same records in the same order.
  claim if succeeds and result is :confirmed(_) {
    runs_listed_alike()
      or any Baseline.reread(_, _, _) returned earliest {
        every Baseline.reread(_, _, _) returned later { earliest.has_same_undescribed(later) }
      }
  }

  // Behind a refused page, nothing is confirmed but an error or a fault of the plain list.
  claim if succeeds and result is :confirmed(_) {
    seen.symptom is :request_fails
      or probe.is_plain()
      or any Baseline.reread(_, _, _) returned snapshot {
        not snapshot.is_refused_early or runs_were_covered_by(snapshot)
      }
  }

  // Only an error can be confirmed against a baseline that an error cut short.
  claim before Baseline.reread(_, _, partial) { not partial or seen.symptom is :request_fails }

  // A contradiction is only set aside for the reason that's given.
  claim if succeeds and result is :vanished {
    any repeat(_, _, _) returned again { again.found is none }
  }

  claim if succeeds and result is :baseline_moved(fields) {
    lines_moved() or (not fields.is_empty() and not runs_listed_alike())
  }

  claim if succeeds and result is :unwatched {
    any Baseline.reread(_, _, _) returned snapshot { not runs_were_covered_by(snapshot) }
  }

  claim if succeeds { was_never_stopped() }

  // The error may be the very one that cuts the baseline short, and it has to be reported.
  is_error = seen.symptom is :request_fails
  before = baseline.reread(reader, may_be_partial: is_error)
  first = repeat(reader, probe, seen)
  between = baseline.reread(reader, may_be_partial: is_error)
  if between.lines != before.lines { return :baseline_moved(before.suspects(between)) }

  // It takes both runs to tell whether a change in an undescribed field counts.
  changed.add_all(before.changed_fields(between))
  if first.found is none and changed.is_empty() { return :vanished }

  second = repeat(reader, probe, seen)
  after = baseline.reread(reader, may_be_partial: is_error)
  if after.lines != before.lines { return :baseline_moved(before.suspects(after)) }
  changed.add_all(before.changed_fields(after))

  // Only the runs can show that records which the baseline lacks held still. An error, or the plain
  // list's own paging, may be why it lacks them, and has to be reported.
  is_watched = before.covers(first.ids()) and before.covers(second.ids())
  if not is_watched and not is_error and not probe.is_plain() {
    if before.is_refused_early { return :unwatched }
    changed.add_all(first.changed_fields(second) else return :unwatched)
  }

  // Signed URLs and counters change all the time, and don't rearrange a list.
  if not changed.is_empty() and first.ids() != second.ids() { return :baseline_moved(changed) }

  if first.found is none { return :vanished }
  contradiction = second.found else return :vanished

  // A writer who goes round the same few records can rearrange both runs alike.
  if not changed.is_empty() {
    baseline.idle(1)
    third = repeat(reader, probe, seen)
    if third.ids() != first.ids() { return :baseline_moved(changed) }
    if third.found is none { return :vanished }
  }

  :confirmed(Fault { probe, contradiction })
}

spec fn lines_moved() -> Bool {
  any Baseline.reread(_, _, _) returned one {
    any Baseline.reread(_, _, _) returned another { one.lines != another.lines }
  }
}

spec fn runs_listed_alike() -> Bool {
  every repeat(_, _, _) returned one {
    every repeat(_, _, _) returned another { one.ids() == another.ids() }
  }
}

spec fn runs_were_covered_by(snapshot: Snapshot) -> Bool {
  every repeat(_, _, _) returned again { snapshot.covers(again.ids()) }
}

// One more run of a probe. `found` is the contradiction that was sought, if it came back.
data Repeat { listings: List<Listing>, found: Contradiction? }

fn repeat(reader: Reader, probe: Probe, seen: Contradiction) -> Repeat {
  claim if succeeds {
    any Probe.read(asked, _) returned listings {
      asked == probe and identical(listings, result.listings)
    }
  }

  claim if succeeds {
    if probe.check(result.listings, reader.description) returns found {
      (result.found is not none) == found.any(again => again.shows(seen))
    }
  }

  claim if succeeds and result.found is some(again) { again.shows(seen) }
  claim if succeeds { was_never_stopped() }

  listings = probe.read(Reader { ..reader, keeps_undescribed: true })
  found = recurrence(probe.check(listings, reader.description), seen)
  Repeat { listings, found }
}

fn Repeat.ids(self) -> List<List<Text>> { @listings.map(listing => listing.ids()) }

// Returns none if a list's ids or described values differ too.
fn Repeat.changed_fields(self, later: Repeat) -> Set<Text>? {
  var paths = Set<Text>()
  for at, listing in @listings {
    (was, now) = (Snapshot.of(listing), Snapshot.of(later.listings[at]))
    if was.lines != now.lines { return none }
    paths.add_all(was.changed_fields(now))
  }

  paths
}

pub fn recurrence(found: [Contradiction], seen: Contradiction) -> Contradiction? {
  claim (result is not none) == found.any(again => again.shows(seen))
  claim if result is some(again) { again.shows(seen) }

  found.first_where(again => again.shows(seen))
}
