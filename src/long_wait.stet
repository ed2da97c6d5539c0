// Finds what a thread does early in every long wait. That may come too late for a gap to show it,
// and be over before a watch begins.
//
// What's used in a long wait may be work on the input before it. So, as with a spin, it only counts
// if the same input costs that much less with no pause.
import ./evidence { Evidence }
import ./look
import ./plain
import ./study { Round }
import ./trial { Label, Trial }
import ./usage { Usage }
import ./verdict

// What each long wait adds to a thread's costs. Either is 0 if it doesn't stand out.
pub data LongWait { wakeups: Size = 0, busy_ns: Size = 0 }

// Ten have to be found, and one or two can slip by before a wait's first sample.
const fewest_wakeups = 7

// 20 ms have to be found, even if the work around them varies.
const shortest_busy_ns = 12_000_000

// How many times the thread wakes in a long wait before it sleeps, or 0 if too few stand out.
pub fn wakeups(round: Round, label: Label, common: [Label]) -> Size {
  claim if plain.keeps_waking(round, label) and verdict.was_always_still(round, label) {
    result > 0
  }

  // Wake-ups that some long wait lacks don't count, and nor do those that come with no pause.
  claim if result > 0 { not plain.seldom_wakes(round, label) }

  if not comes_to_rest(round, label) { return 0 }

  extra = extra_sleeps(round, label)
  repeated = repeated_extra(round, label, extra, used => used.sleeps)

  // The trials' totals are close to exact, unless the recording takes many writes. Then each write
  // may or may not find the thread asleep, and the end of the survey is a better guide.
  noise = max(sleeps_per_write(round.burst, label), 1) * round.burst.pipefuls()
  handed_over = max(extra - common.sum(other => extra_sleeps(round, other)), 0)
  by_totals = min(extra - noise - handed_over, repeated)
  by_ending = min(sleeps_beyond_ending(round, label), extra + noise)
  count = min(max(by_totals, by_ending), least(round, label, used => used.sleeps))
  if count < fewest_wakeups { return 0 }
  if round.stall.watch().at(label).is_quiet() { return count }

  // Only the stall saw the end of it, so it could be one piece of startup that filled the survey.
  if repeated < fewest_wakeups { 0 } else { max(count, extra) }
}

// How long the thread is busy in a long wait before it sleeps, or 0 if that's small beside the
// work.
pub fn busy_ns(round: Round, label: Label, common: [Label]) -> Size {
  claim if plain.long_waits_cost_much(round, label, common)
      and verdict.was_always_still(round, label) {
    result > 0
  }

  claim if result > 0 { not plain.long_waits_cost_little(round, label) }

  if not comes_to_rest(round, label) { return 0 }

  in_stall = Evidence.of(round, label, common).stall.waste_ns()
  extra = min(in_stall, repeated_extra(round, label, in_stall, used => used.cpu_ns))
  busy = min(extra, least(round, label, used => used.cpu_ns))

  // As with a brief spin, the survey's four waits together have to add a third to its work.
  work_ns = gapless_survey(round, label, used => used.cpu_ns)
  if busy < shortest_busy_ns or extra * 4 * 3 < work_ns { return 0 }

  // If it went on into the watch, only the stall saw all of it.
  if round.stall.watch().at(label).is_quiet() { busy } else { in_stall }
}

// Whether a thread that has no row seems to do either. Only the survey can tell, so it has to have
// been there in all its long waits.
pub fn others_stand_out(round: Round, common: [Label]) -> Bool {
  round.survey.final_usage.any((label, work) => {
    waits = round.surveyed_waits(label)
    least_extra_ns = max(shortest_busy_ns, work.cpu_ns / 3)
    not common.has(label)
      and waits.size == round.survey.long_gaps.size
      and (waits.all(wait => wait.sleeps - work.sleeps >= fewest_wakeups)
        or waits.all(wait => wait.cpu_ns - work.cpu_ns >= least_extra_ns))
  })
}

// The cost of the cheapest long wait, including any work that was done in it.
pub fn least(round: Round, label: Label, cost: fn(Usage) -> Size) -> Size {
  round.long_waits(label).map(wait => cost(wait)).min() else panic("the stall is one")
}

// Whether it did nothing in the second half of any watch, except perhaps wake once for a timer.
fn comes_to_rest(round: Round, label: Label) -> Bool {
  claim if verdict.was_always_still(round, label) { result }

  round.stalls().all(stall => {
    late = stall.spent_by(label).run.late_watch
    late == Usage {}
      or (late.sleeps == 1 and not look.fills(late.cpu_ns, stall.times.watch / 2, percent: 5))
  })
}

fn total(trial: Trial, label: Label) -> Usage { trial.spent_by(label).run.total() }

// Samples miss the last moments before an exit, so seeing more of those doesn't count.
fn extra_sleeps(round: Round, label: Label) -> Int {
  at_end = round.stall.final_sleeps_of(label) - round.burst.final_sleeps_of(label)
  total(round.stall, label).sleeps - total(round.burst, label).sleeps - max(at_end, 0)
}

// What each long wait adds to a cost, given that the stall added `in_stall`. The survey has four,
// whereas something that's done once adds as much to both, and is taken off with half to spare.
fn repeated_extra(round: Round, label: Label, in_stall: Int, cost: fn(Usage) -> Size) -> Int {
  in_survey = cost(total(round.survey, label)) - gapless_survey(round, label, cost)
  (2 * in_survey - 3 * in_stall) / 5
}

// The survey has no gapless twin, so this goes by the line through the burst and the stream.
fn gapless_survey(round: Round, label: Label, cost: fn(Usage) -> Size) -> Size {
  (few, many) = (round.burst, round.stream)
  (for_few, for_many) = (cost(total(few, label)), cost(total(many, label)))
  change = i128(for_many - for_few) * (round.survey.arrivals - few.arrivals)
    / (many.arrivals - few.arrivals)
  Int((for_few + change).clamp(0, max(for_few, for_many)))
}

fn sleeps_per_write(trial: Trial, label: Label) -> Size {
  total(trial, label).sleeps / (trial.arrivals + trial.pipefuls())
}

// The survey's last arrival is like its others, but has no pause after it. So this is how many more
// sleeps the survey's typical long wait had than the work alone would have brought into it.
fn sleeps_beyond_ending(round: Round, label: Label) -> Int {
  claim if plain.keeps_waking(round, label) { result >= 10 }

  waits = round.surveyed_waits(label).map(wait => wait.sleeps).sorted()
  if waits.is_empty() { return 0 }
  waits[(waits.size - 1) / 2] - sleeps_at_end(round, label)
}

fn sleeps_at_end(round: Round, label: Label) -> Size {
  claim result <= plain.sleeps_from_input(round, label)

  (few, many) = (round.burst, round.stream)
  seen = round.survey.final_sleeps_of(label)

  // Samples can miss some, but this arrival is larger than any of the stream's.
  if few.pipefuls() == 0 { return max(seen, sleeps_per_write(many, label)) }

  // The last write may be a short one, so a typical one takes its place.
  rise = total(many, label).sleeps - total(few, label).sleeps
  for_short_write = (rise / (many.arrivals - few.arrivals)).clamp(0, seen)
  seen - for_short_write + max(sleeps_per_write(few, label), sleeps_per_write(many, label))
}

// Whether the gaps cost over twice what the wake-ups in them explain, at their cost in a long wait,
// and more than one piece of startup could.
pub fn spins_besides(found: Evidence, wakeups: Size) -> Bool {
  drip = found.drip
  in_gaps = drip.paused.total().sleeps - drip.gapless.total().sleeps
  found.grows_with_gaps()
    and i128(drip.waste_ns()) * wakeups > i128(found.stall.waste_ns()) * in_gaps * 2
}
