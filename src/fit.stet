// Fits a thread's processor time in one round to this model:
//
//   startup + per byte × bytes + per arrival × arrivals + per second × seconds paused + spin × gaps
//
// The trials are planned so that each term can be solved from those where it's the only one that
// varies. Fitting them all at once would let noise in a large term, such as the work, leak into the
// small ones that decide the verdict.
import ./evidence { Evidence }
import ./long_wait { LongWait }
import ./plan { opening_arrivals }
import ./study { Pace, Round }
import ./trial { Label, Trial }
import ./usage { Usage }

pub data Costs {
  startup_ns: F64,
  per_byte_ns: F64,
  per_arrival_ns: F64,
  per_second_ns: F64,
  wakeups_per_second: F64,
  spin_ns: F64,

  // What each long wait adds, if the thread then sleeps.
  wakeups_per_wait: F64,
  busy_per_wait_ns: F64,
}

// The idle figures come from `found`, which may not be how the thread waits throughout.
pub fn costs(
  round: Round,
  label: Label,
  found: Evidence,
  is_throughout: Bool,
  per_wait: LongWait = LongWait {},
) -> Costs {
  watch_seconds = found.stall.times.watch.float_seconds()
  per_second_ns = F64(found.steady_ns()) / watch_seconds
  only_polls = per_wait.wakeups > 0 and not long_wait.spins_besides(found, per_wait.wakeups)
  spin_ns = if only_polls { 0.0 } else { F64(found.spin_ns()) }

  (for_bytes, per_arrival_ns) = line_through(
    (F64(round.burst.arrivals), F64(found.slow.gapless.total().cpu_ns)),
    (F64(round.stream.arrivals), F64(found.drip.gapless.total().cpu_ns)),
  )
  per_byte_ns = for_bytes / F64(round.burst.bytes)

  // While it starts, the thread also works on the opening and then waits. Those aren't startup.
  startups = Pace.all.map(pace => {
    trial = round.at(pace)
    opening = per_byte_ns * F64(trial.opening_bytes) + per_arrival_ns * F64(opening_arrivals)

    // The work on the opening's last byte takes up some of the time that's allowed for settling.
    last_byte_ns = per_arrival_ns + per_byte_ns
    idle_seconds = max(trial.settle.length.float_seconds() - last_byte_ns / 1e9, 0.0)

    waiting = if not is_throughout {
      max(F64(settling_without_startup(round, trial, label).cpu_ns) - last_byte_ns, 0.0)
    } else if per_wait != LongWait {} {
      // Settling is a long wait too.
      settling_ns = max(F64(trial.settle.at(label).used.cpu_ns) - last_byte_ns, 0.0)
      min(settling_ns, F64(long_wait.least(round, label, used => used.cpu_ns)))
    } else {
      per_second_ns * idle_seconds + spin_ns
    }

    max(F64(trial.spent_by(label).startup.cpu_ns) - opening - waiting, 0.0)
  })

  Costs {
    startup_ns: median(startups),
    per_byte_ns,
    per_arrival_ns,
    per_second_ns,
    wakeups_per_second: F64(found.stall.paused.watch().sleeps) / watch_seconds,
    spin_ns,
    wakeups_per_wait: F64(per_wait.wakeups),
    busy_per_wait_ns: F64(per_wait.busy_ns),
  }
}

// The survey lets startup finish before the opening, so it shows what the wait after that costs.
// But a spin costs whatever share of a processor the thread gets, which varies between trials.
fn settling_without_startup(round: Round, trial: Trial, label: Label) -> Usage {
  surveyed = round.survey.settle.at(label)
  if surveyed.was_busy(percent: 90) { trial.settle.at(label).used } else { surveyed.used }
}

// Returns the intercept and slope of the least-squares line for two points, given that neither is
// negative. Noise could otherwise make a small cost come out below zero.
fn line_through(near: (F64, F64), far: (F64, F64)) -> (F64, F64) {
  ((x1, y1), (x2, y2)) = (near, far)
  slope = (y2 - y1) / (x2 - x1)
  intercept = y1 - slope * x1
  if slope < 0.0 { return ((y1 + y2) / 2.0, 0.0) }
  if intercept < 0.0 { return (0.0, (x1 * y1 + x2 * y2) / (x1 * x1 + x2 * x2)) }
  (intercept, slope)
}

// Combines the rounds' fits. A spin counts only if every round found one.
pub fn typical(rounds: [Costs]) -> Costs {
  spins = rounds.map(fitted => fitted.spin_ns)

  // Polling that lasts about until the middle of the watch may only be seen to end in some.
  wakeups = rounds.map(fitted => fitted.wakeups_per_wait).filter(count => count > 0.0)
  Costs {
    startup_ns: median(rounds.map(fitted => fitted.startup_ns)),
    per_byte_ns: median(rounds.map(fitted => fitted.per_byte_ns)),
    per_arrival_ns: median(rounds.map(fitted => fitted.per_arrival_ns)),
    per_second_ns: median(rounds.map(fitted => fitted.per_second_ns)),
    wakeups_per_second: median(rounds.map(fitted => fitted.wakeups_per_second)),
    spin_ns: if spins.all(spin => spin > 0.0) { median(spins) } else { 0.0 },
    wakeups_per_wait: if wakeups.is_empty() { 0.0 } else { median(wakeups) },
    busy_per_wait_ns: median(rounds.map(fitted => fitted.busy_per_wait_ns)),
  }
}

pub fn median(values: [F64]) -> F64 {
  require not values.is_empty()

  sorted = values.sorted_by(value => value)
  (sorted[(sorted.size - 1) / 2] + sorted[sorted.size / 2]) / 2.0
}
