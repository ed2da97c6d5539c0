// Works out how much of a thread's time in one round went on waiting.
//
// An empty pipe doesn't show that a thread is idle, since it may be working through what it has
// read. But every trial has the same input to work through, so work costs the same at any pace,
// and only what a paused trial costs beyond its gapless twin can be waiting.
//
// A Run leaves out startup, so a thread's startup costs can't affect its evidence. But startup
// could spill into a stall before the first byte, so there it's counted as work, in both trials.
import ./ledger { Run }
import ./look
import ./study { FollowUp, Round }
import ./trial { Label, Times, Trial }

// A thread's part in a trial with pauses, and in the trial that differs only in having none.
pub data Comparison {
  gapless: Run,
  paused: Run,
  arrivals: Size,
  times: Times,  // Of the paused trial.

  // What other threads used less of in the paused trial. This one may have done that work for them.
  handed_over_ns: Size,
}

// About the wait at one place, which is where `stall` paused.
pub data Evidence { after_bytes: Size, slow: Comparison, drip: Comparison, stall: Comparison }
  where slow.arrivals < drip.arrivals

// About the main stall.
pub fn Evidence.of(round: Round, label: Label, common: [Label]) -> Evidence {
  claim result.is_about_main_stall(round, label, common)

  Evidence {
    after_bytes: round.stall.watch().after_bytes,
    slow: compare(round.burst, round.slow, label, common),
    drip: compare(round.stream, round.drip, label, common),
    stall: compare(round.burst, round.stall, label, common),
  }
}

// About each place that had a stall, in the order of the recording.
pub fn everywhere(round: Round, label: Label, common: [Label]) -> List<Evidence> {
  // No stall is left out, and nothing else is put in.
  claim result.size == 1 + round.follow_ups.size
  claim result.has(Evidence.of(round, label, common))
  claim every follow_up in round.follow_ups {
    any place in result { place.is_about(follow_up, round, label, common) }
  }

  claim every place in result { place.is_from(round, label, common) }

  main = Evidence.of(round, label, common)
  places = [main] + round.follow_ups.map(follow_up => main.at(follow_up, label, common))
  places.sorted_by(place => place.after_bytes)
}

// The same gaps, with a follow-up in place of the main stall.
fn Evidence.at(self, follow_up: FollowUp, label: Label, common: [Label]) -> Evidence {
  claim result.slow == @slow and result.drip == @drip
  claim result.has_stall_of(follow_up, label, common)

  after_bytes = follow_up.stall.watch().after_bytes
  var stall = compare(follow_up.gapless, follow_up.stall, label, common)
  if after_bytes == 0 {
    stall.gapless = follow_up.gapless.spent_by(label).since_launch()
    stall.paused = follow_up.stall.spent_by(label).since_launch()
  }

  Evidence { ..self, after_bytes, stall }
}

pub spec fn Evidence.is_from(self, round: Round, label: Label, common: [Label]) -> Bool {
  @is_about_main_stall(round, label, common)
    or any follow_up in round.follow_ups { @is_about(follow_up, round, label, common) }
}

pub spec fn Evidence.is_about_main_stall(
  self,
  round: Round,
  label: Label,
  common: [Label],
) -> Bool {
  @has_gaps_of(round, label, common)
    and @after_bytes == round.stall.watched?.after_bytes
    and @stall.is_between(round.burst, round.stall, label, common, counts_startup: false)
}

pub spec fn Evidence.is_about(
  self,
  follow_up: FollowUp,
  round: Round,
  label: Label,
  common: [Label],
) -> Bool {
  @has_gaps_of(round, label, common) and @has_stall_of(follow_up, label, common)
}

spec fn Evidence.has_gaps_of(self, round: Round, label: Label, common: [Label]) -> Bool {
  @slow.is_between(round.burst, round.slow, label, common, counts_startup: false)
    and @drip.is_between(round.stream, round.drip, label, common, counts_startup: false)
}

spec fn Evidence.has_stall_of(self, follow_up: FollowUp, label: Label, common: [Label]) -> Bool {
  @after_bytes == follow_up.stall.watched?.after_bytes
    and @stall.is_between(
      follow_up.gapless,
      follow_up.stall,
      label,
      common,
      counts_startup: @after_bytes == 0,
    )
}

spec fn Comparison.is_between(
  self,
  gapless: Trial,
  paused: Trial,
  label: Label,
  common: [Label],
  counts_startup: Bool,
) -> Bool {
  is_taken_from(@gapless, gapless, label, counts_startup)
    and is_taken_from(@paused, paused, label, counts_startup)
    and @arrivals == paused.arrivals
    and @times == paused.times
    and @handed_over_ns == saved_ns(gapless, paused, common)
}

// If startup counts, it's as work, and never as idle time.
spec fn is_taken_from(run: Run, trial: Trial, label: Label, counts_startup: Bool) -> Bool {
  spent = trial.threads.get(label) else return false
  if not counts_startup { return run == spent.run }
  run == Run { ..spent.run, working: run.working }
    and run.working.tally() == spent.run.working.tally().plus(spent.startup)
}

fn compare(gapless: Trial, paused: Trial, label: Label, common: [Label]) -> Comparison {
  claim result.is_between(gapless, paused, label, common, counts_startup: false)

  // Work that moved here from any other thread isn't waste.
  claim every other in common {
    gained = paused.run_of(label).cpu_ns() - gapless.run_of(label).cpu_ns()
    lost = gapless.run_of(other).cpu_ns() - paused.run_of(other).cpu_ns()
    result.waste_ns() <= max(gained - max(lost, 0), 0)
  }

  // No waste is excused unless some of the program used less.
  claim if result.handed_over_ns > 0 {
    paused.rest_ns(common) < gapless.rest_ns(common) or any other in common {
      paused.run_of(other).cpu_ns() < gapless.run_of(other).cpu_ns()
    }
  }

  saved_by_rest = max(gapless.cpu_ns_outside(common) - paused.cpu_ns_outside(common), 0)
  Comparison {
    gapless: gapless.spent_by(label).run,
    paused: paused.spent_by(label).run,
    arrivals: paused.arrivals,
    times: paused.times,
    handed_over_ns: saved_by(common, gapless, paused) + saved_by_rest,
  }
}

fn saved_by(labels: [Label], gapless: Trial, paused: Trial) -> Int {
  labels.sum(label => {
    max(gapless.spent_by(label).run.total().cpu_ns - paused.spent_by(label).run.total().cpu_ns, 0)
  })
}

// All that threads used less of with pauses. One that used more doesn't cancel another's saving.
pub spec fn saved_ns(gapless: Trial, paused: Trial, common: [Label]) -> Int {
  common.sum(label => max(gapless.run_of(label).cpu_ns() - paused.run_of(label).cpu_ns(), 0))
    + max(gapless.rest_ns(common) - paused.rest_ns(common), 0)
}

// The processor time that went on waiting.
pub fn Comparison.waste_ns(self) -> Size {
  // None of it was used while input was in the pipe.
  claim result <= @paused.idle().cpu_ns

  // What's left for work is never less than the input cost with no pauses, wherever it was queued.
  claim result == 0 or @paused.total().cpu_ns - result >= @gapless.total().cpu_ns + @handed_over_ns

  // And no more than that is let off.
  claim result == @paused.idle().cpu_ns
    or @paused.total().cpu_ns - result <= @gapless.total().cpu_ns + @handed_over_ns

  extra = @paused.total().cpu_ns - @gapless.total().cpu_ns - @handed_over_ns
  extra.clamp(0, @paused.idle().cpu_ns)
}

// The waste during the watch, when any brief spin is over. It goes on for as long as a wait does.
pub fn Evidence.steady_ns(self) -> Size {
  run = @stall.paused
  used_ns = run.watch().cpu_ns

  // A light poller's time can be lost in the noise of the work, but is too little for a backlog.
  kept_waking = run.early_watch.sleeps > 0 and run.late_watch.sleeps > 0
  if kept_waking and not look.fills(used_ns, @stall.times.watch, percent: 5) { return used_ns }
  min(used_ns, @stall.waste_ns())
}

// The waste that the steady rate doesn't explain.
fn Evidence.transient_ns(self, comparison: Comparison) -> Size {
  claim result <= comparison.waste_ns()

  paused = comparison.times.gaps + comparison.times.watch
  steady = i128(@steady_ns()) * paused.micros() / @stall.times.watch.micros()
  Int((comparison.waste_ns() - steady).clamp(0, comparison.waste_ns()))
}

// A spin is repeated in every gap, whereas work that's done once has as much time in a stall.
pub fn Evidence.grows_with_gaps(self) -> Bool { @transient_ns(@drip) > 2 * @transient_ns(@stall) }

// Waking with cold caches can cost a few hundred microseconds, and isn't a spin.
const shortest_spin_ns = 500_000

// Whether what some more gaps added to the cost is too much to be noise.
fn is_spin(extra_ns: Int, extra_gaps: Int, work_ns: Size) -> Bool {
  extra_ns >= shortest_spin_ns * extra_gaps and extra_ns * 3 >= work_ns
}

// Whether the gaps cost the threads that have no row, taken together, as much as a spin would.
pub fn others_seem_to_spin(round: Round, common: [Label]) -> Bool {
  extra = others_extra_ns(round.stream, round.drip, common)
    - others_extra_ns(round.burst, round.slow, common)
  is_spin(extra, round.drip.arrivals - round.slow.arrivals, round.stream.cpu_ns_outside(common))
}

// Samples miss much of a short life, so this goes by the kernel's total.
fn others_extra_ns(gapless: Trial, paused: Trial, common: [Label]) -> Size {
  extra = paused.cpu_ns_outside(common) - gapless.cpu_ns_outside(common)
  max(extra - saved_by(common, gapless, paused), 0)
}

// How long the thread spins when it runs out of input, or 0 if no spin stands out from the noise.
pub fn Evidence.spin_ns(self) -> Size {
  claim if result > 0 { @drip.waste_ns() > 0 }

  // A processor that has rested may do the same work more slowly. That adds as much to both trials,
  // whereas a spin adds to every gap, so the difference between them is the spin.
  extra_gaps = @drip.arrivals - @slow.arrivals
  extra = @transient_ns(@drip) - @transient_ns(@slow)
  if not is_spin(extra, extra_gaps, @drip.gapless.total().cpu_ns) { return 0 }

  // If the thread stayed busy for most of each gap, then only the stall saw a whole spin.
  was_cut_short = look.fills(@drip.paused.gap.cpu_ns, @drip.times.gaps, percent: 80)
  if was_cut_short { max(extra / extra_gaps, @transient_ns(@stall)) } else { extra / extra_gaps }
}
