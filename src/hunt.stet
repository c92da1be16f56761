// Runs every probe, and follows up each contradiction that no known fault explains.
part specs/hunt

import ./baseline { Baseline, was_never_stopped }
import ./contradiction { Contradiction }
import ./description { Description }
import ./filter_sighting { FilterSighting, Goal }
import ./findings { Finding, Findings }
import ./gap
import ./listing { Listing }
import ./plan { Planner }
import ./plan/sample { Offer }
import ./plan/survey { Survey }
import ./probe { Probe }
import ./reader { Reader }
import ./reuse { Cache, was_found, was_read }
import ./search { Search, Sort }
import ./service { Stopped }
import ./shrink { Shrinker }
import ./sort_sighting { SortSighting }
import ./tally { Tally }
import ./trial { Fault }

const tries_per_probe = 3

type Hunt {
  reader: read Reader,
  baseline: read Baseline,
  survey: Survey,
  cache: Cache,
  tally: Tally,
}
  // A fault is never forgotten, and the first is found just when a trial confirms it.
  claim every method { @tally.findings.keeps_faults_of(old @tally.findings) }
  claim every method except [add_fault] {
    @tally.findings.all.is_empty()
      == (old @tally.findings.all.is_empty() and not trial.confirm_new returned :confirmed(_))
  }

  claim every method {
    if succeeds { was_never_stopped() }
  }

// If the service stops answering, what was found by then is kept. With `is_fresh`, no answer is
// reused.
pub fn run(reader: Reader, seed: Int, random_count: Size, is_fresh: Bool = false) -> Tally {
  // The answers only agree if nothing stopped the run,
  claim if result.verdict() is :agrees { Hunt.run_rounds never failed and was_never_stopped() }

  // every probe that was planned was run,
  claim if result.verdict() is :agrees {
    any Planner.first_round(_, _, _) returned stages {
      every stage in stages { were_run(stage.probes) }
    }
  }

  // the plain list and each sort were read at two page sizes, if the service has two,
  claim if result.verdict() is :agrees { paging_was_tried(reader.description) }

  // the last answers to every probe had no contradiction, and so no repeated or lost record,
  claim if result.verdict() is :agrees { all_agreed(reader.description) }

  // each filter that's described was seen both to list a record and to leave one out, and to heed
  // two values if it takes several,
  claim if result.verdict() is :agrees { filters_were_seen(reader.description) }

  // and each sort that's described was seen to order two different values.
  claim if result.verdict() is :agrees { sorts_were_seen(reader.description) }

  // There's a fault to report just when a trial confirmed one, even if the run then stopped.
  claim (result.verdict() is :faulty) == trial.confirm_new returned :confirmed(_)

  baseline = Baseline.choose(reader) catch Stopped(e) { return Tally { stopped: e.reason } }
  var hunt = Hunt.new(reader, baseline, is_fresh)
  hunt.run_rounds(seed, random_count) catch Stopped(e) { hunt.tally.stopped = e.reason }
  hunt.tally
}

fn Hunt.new(reader: Reader, baseline: Baseline, is_fresh: Bool) -> Hunt {
  Hunt {
    reader,
    baseline,
    survey: Survey.new(baseline.records, reader),
    cache: Cache.new(if is_fresh { 0 } else { reuse.max_bytes }),
    tally: Tally { records: baseline.records.size },
  }
}

fn Hunt.run_rounds(edit self, seed: Int, random_count: Size) {
  proved require @tally.settled == 0
  claim if succeeds {
    any Planner.first_round(_, _, _) returned stages {
      every stage in stages { were_run(stage.probes) }
    }
  }

  claim if succeeds and @unsettled() == 0 and @tally.findings.all.is_empty() {
    all_agreed(@reader.description)
  }

  claim if succeeds and @tally.gaps.is_empty() { filters_were_seen(@reader.description) }
  claim if succeeds and @tally.gaps.is_empty() { sorts_were_seen(@reader.description) }
  claim if succeeds { paging_was_tried(@reader.description) }

  planner = Planner.new(@reader.description, @baseline.records)
  stages = planner.first_round(seed, random_count)
  @tally.planned = stages.sum(stage => stage.probes.size)
  @tally.gaps = gap.in_sample(@reader.description, @baseline.records)
  spec sample_gaps = @tally.gaps

  for at, stage in stages {
    spec left = stages[at..].sum(later => later.probes.size)

    // This is why every planned probe is run. Without it, the proof needs the longer search.
    invariant every done in stages[..at] { were_run(done.probes) }
    invariant @unsettled() >= left
    invariant if @unsettled() == left and @tally.findings.all.is_empty() {
      all_agreed(@reader.description)
    }

    invariant if @tally.gaps.is_empty() {
      sample_gaps.is_empty()
        and every done in stages[..at] { subject_was_seen(done, @reader.description) }
    }

    match stage.subject {
      some(:filter(offer)) => @try_filter(offer, stage.probes, planner)
      some(:sort(sort)) => @try_sort(sort, stage.probes)
      none => @settle_each(stage.probes)
    }
  }

  second_round = planner.second_round(stages, edit @survey)
  @tally.planned += second_round.size
  @settle_each(second_round)

  // The first stage is the one that tries paging.
  prove were_run(stages[0].probes)
  prove every wanted: Search {
    if plan.resizes(stages[0].probes, wanted) { was_resized(wanted) }
  }
}

fn Hunt.try_filter(edit self, offer: Offer, probes: [Probe], planner: Planner) {
  claim if succeeds { @has_tried(probes, old self) }
  claim if succeeds and @tally.gaps.is_empty() { filter_was_seen(offer.param, offer.operator) }

  var sighting = FilterSighting.new(offer.param)
  for at, probe in probes {
    invariant @has_tried(probes[..at], old self)
    invariant was_seen_since(sighting, FilterSighting.new(offer.param))

    @watch(probe, edit sighting)
  }

  if not sighting.has_met(:at_work) {
    @send_spares(planner.spare_value_probes(offer), :at_work, edit sighting)
  }

  if gap.in_filter(sighting) is some(unseen) {
    is_limited = not @tally.findings.blame(offer.param) and planner.leaves_unsent(offer, probes)
    return @tally.gaps.push(if is_limited { unseen.with_unsent_values(offer) } else { unseen })
  }

  if sighting.has_met(:heeds_two) or not offer.operator.takes_several() { return }

  (spares, is_limited) = planner.spare_group_probes(offer)
  @send_spares(spares, :heeds_two, edit sighting)
  if sighting.has_met(:heeds_two) { return }

  unheeded = gap.in_heeding(offer.param)
  @tally.gaps.push(if is_limited { unheeded.with_unsent_groups() } else { unheeded })
}

// Adds spares to the plan one at a time, until the filter has met `goal` or is in a fault.
fn Hunt.send_spares(edit self, spares: [Probe], goal: Goal, edit sighting: FilterSighting) {
  claim if succeeds { was_seen_since(sighting, old sighting) }

  for probe in spares {
    invariant was_seen_since(sighting, old sighting)

    if sighting.has_met(goal) or @tally.findings.blame(sighting.param) { return }

    @tally.planned += 1

    // By the time that a filter is sent spare groups, the survey has lists that show it at work.
    // Noting the groups' single values too would only change which ones the second round chooses.
    @watch(probe, edit sighting, is_surveyed: goal is :at_work)
  }
}

// Runs one of a filter's own probes, and notes what its lists show.
fn Hunt.watch(edit self, probe: Probe, edit sighting: FilterSighting, is_surveyed: Bool = true) {
  listings = @settle(probe, is_fresh: sighting.awaits(probe))
  if is_surveyed { @survey.note(listings) }
  sighting.note(probe, listings, @reader)
}

fn Hunt.try_sort(edit self, sort: Sort, probes: [Probe]) {
  proved require plan.starts_unsorted(sort, probes)
  claim if succeeds and @tally.gaps.is_empty() { sort_was_seen(sort, @reader.description) }
  claim if succeeds { @has_tried(probes, old self) }

  kind = @reader.description.fields[sort.field].kind
  var sighting = SortSighting.of(sort, kind, @settle(probes[0], is_fresh: true))
  @settle_each(probes[1..])

  // A write between the two reads can rearrange the list too, so it has to happen again.
  if sighting is :rearranged {
    @tally.planned += 1
    sighting = SortSighting.of(sort, kind, @settle(probes[0], is_fresh: true))
  }

  if gap.in_sort(sort, sighting) is some(unseen) { @tally.gaps.push_unique(unseen) }
}

fn Hunt.settle_each(edit self, probes: [Probe]) {
  claim if succeeds { @has_tried(probes, old self) }

  for probe in probes { _ = @settle(probe) }
}

// Returns the answers to its last try. Only the first may reuse any, and not if `is_fresh`.
fn Hunt.settle(edit self, probe: Probe, is_fresh: Bool = false) -> List<Listing> {
  claim if succeeds { probe.is_answered_by(result) }
  claim if succeeds {
    every at, wanted in probe.reads() {
      was_read(wanted, result[at]) or was_found(wanted, result[at])
    }
  }

  claim if succeeds and is_fresh {
    any Probe.read(asked, _) returned listings { asked == probe and identical(listings, result) }
  }

  claim @tally.planned == old @tally.planned
    and old @tally.settled <= @tally.settled <= old @tally.settled + 1
  claim if succeeds and @tally.settled > old @tally.settled {
    if probe.check(result, @reader.description) returns found {
      every seen in found { @tally.findings.account_for(seen) }
    }
  }

  claim if succeeds and @tally.settled > old @tally.settled and @tally.findings.all.is_empty() {
    answers_agree(probe, result, @reader.description)
  }

  var listings = List<Listing>()
  for turn in 0..tries_per_probe {
    if is_fresh or turn > 0 {
      listings = probe.read(@reader)
      for listing in listings { @cache.keep(listing) }
    } else {
      listings = @cache.answer(probe, @reader, @tally.findings)
    }

    if @try_to_settle(probe, listings) {
      @tally.settled += 1
      break
    }
  }

  listings
}

fn Hunt.try_to_settle(edit self, probe: Probe, listings: [Listing]) -> Bool {
  // A probe only settles once there's a fault for each of its contradictions.
  claim if succeeds and result {
    if probe.check(listings, @reader.description) returns found {
      every seen in found { @tally.findings.account_for(seen) }
    }
  }

  claim if succeeds and result and @tally.findings.all.is_empty() { probe.pages_agree(listings) }

  // And it does settle, unless a contradiction went away or the data may have changed.
  claim if succeeds and not result {
    trial.confirm_new returned :vanished
      or trial.confirm_new returned :baseline_moved(_)
      or trial.confirm_new returned :unwatched
  }

  var is_settled = true
  for seen in probe.check(listings, @reader.description) {
    if @tally.findings.explain(seen) { continue }

    match trial.confirm_new(@reader, @baseline, probe, seen) {
      :confirmed(fault) => @add_fault(fault, seen)
      :vanished => {
        @tally.vanished += 1
        is_settled = false
      }
      :unwatched => {
        @tally.unwatched += 1
        is_settled = false
      }
      :baseline_moved(fields) => {
        @tally.baseline_moves += 1
        @tally.moving_fields.add_all(fields)
        return false
      }
    }
  }

  is_settled
}

fn Hunt.add_fault(edit self, fault: Fault, seen: Contradiction) {
  proved require fault.contradiction.shows(seen)
  claim before Findings.add(_, finding) {
    finding.cause.shows(seen) and finding.example.contradiction.shows(seen)
  }

  claim @tally.findings.account_for(seen)

  // This stands if the run stops while shrinking. Otherwise the simpler finding replaces it.
  @tally.findings.add(Finding { cause: fault.contradiction, example: fault })

  fine_size = plan.fine_size(@baseline.records.size, @reader.description.max_page_size())
  shrinker = Shrinker { reader: @reader, baseline: @baseline, fine_size }
  simplest = shrinker.simplify(fault, seen)
  example = shrinker.shorten(simplest, seen)
  @tally.findings.add(Finding { cause: simplest.contradiction, example })
}
