// The cases in which a thread's habit is plain from the trials alone. Claims use these to rule out
// an answer of undecided, so they're stated apart from the code that judges, with their own limits.
import ./evidence
import ./ledger { Run }
import ./look { Look }
import ./startup
import ./study { FollowUp, Round }
import ./trial { Label, Trial }
import ./usage { Usage }
import ./verdict { Habit }

pub spec fn has_habit(habit: Habit, round: Round, label: Label, common: [Label]) -> Bool {
  all_watches = watches(round, label, common)
  is_always_still = every watch in all_watches { watch is :still }
  costs_more_for_waiting = not startup.may_do_one_job(round, label)
  is_settled = not startup.was_busy_after_settle(round, label) and gaps_cost_little(round, label)
  match habit {
    :spins_endlessly => all_watches.has(:running) and costs_more_for_waiting
    :polls => (all_watches.has(:waking)
        and (costs_more_for_waiting or is_settled)
        and every watch in all_watches { watch is :waking | :still })
      or (is_always_still
        and keeps_waking(round, label)
        and round.survey.pipe_holders.has(label)
        and every glance in round.survey.glances { not was_running(glance.at(label)) })
    :spins_briefly => is_always_still
      and round.survey.pipe_holders.has(label)
      and seldom_wakes(round, label)
      and gaps_cost_much(round, label, common)
      and costs_more_for_waiting
      and every glance in round.survey.glances { not was_running(glance.at(label)) }
    :sleeps => is_always_still
      and is_settled
      and seldom_wakes(round, label)
      and long_waits_cost_little(round, label)
      and every glance in round.survey.glances {
        glance.at(label).used == Usage {} and not glance.at(label).ended_runnable
      }
  }
}

spec fn was_running(look: Look) -> Bool {
  (look.ended_runnable and look.used.sleeps == 0) or look.used.cpu_ns >= percent_of(look.length, 90)
}

pub type Watch = still | waking | running | unclear

// What a thread did in a watch, when the whole stall cost it `extra_ns` more than its gapless twin.
pub spec fn watch_in(run: Run, length: Duration, extra_ns: Int) -> Watch {
  (early, late) = (run.early_watch, run.late_watch)
  if early == Usage {} and late == Usage {} and run.runnable_halves == 0 { return :still }

  cpu_ns = early.cpu_ns + late.cpu_ns
  is_backlog = extra_ns * 2 < cpu_ns
  is_light = cpu_ns < percent_of(length, 5)
  most_of_half_ns = percent_of(length / 2, 90)
  if early.sleeps == 0 and late.sleeps == 0 {
    kept_running = run.runnable_halves == 2 or (early.cpu_ns > 0 and late.cpu_ns > 0)
    if kept_running and cpu_ns > 0 and not is_backlog { :running } else { :unclear }
  } else if min(early.cpu_ns, late.cpu_ns) >= most_of_half_ns {
    if most_of_half_ns > 0 and not is_backlog { :running } else { :unclear }
  } else if early.sleeps > 0 and late.sleeps > 0 and (is_light or not is_backlog) {
    :waking
  } else {
    :unclear
  }
}

spec fn percent_of(time: Duration, percent: Int) -> Int { time.micros() * 10 * percent }

pub spec fn watches(round: Round, label: Label, common: [Label]) -> [Watch] {
  [main_watch(round, label, common)]
    + round.follow_ups.map(follow_up => later_watch(follow_up, label, common))
}

pub spec fn main_watch(round: Round, label: Label, common: [Label]) -> Watch {
  extra = extra_ns(round.burst, round.stall, label, common)
  watch_in(round.stall.run_of(label), round.stall.times.watch, extra)
}

// Before the first byte, the extra cost includes any difference in startup.
pub spec fn later_watch(follow_up: FollowUp, label: Label, common: [Label]) -> Watch {
  FollowUp { gapless, stall } = follow_up
  extra = if stall.watched?.after_bytes == 0 {
    stall.total_ns(label) - gapless.total_ns(label) - evidence.saved_ns(gapless, stall, common)
  } else {
    extra_ns(gapless, stall, label, common)
  }

  watch_in(stall.run_of(label), stall.times.watch, extra)
}

// What pauses added to a thread's cost after startup, beyond work that it took over from others.
spec fn extra_ns(gapless: Trial, paused: Trial, label: Label, common: [Label]) -> Int {
  paused.run_of(label).cpu_ns()
    - gapless.run_of(label).cpu_ns()
    - evidence.saved_ns(gapless, paused, common)
}

// Whether the drip cost under 0.5 ms more than the stream for each gap that the slow trial lacks.
pub spec fn gaps_cost_little(round: Round, label: Label) -> Bool {
  round.drip.run_of(label).cpu_ns() - round.stream.run_of(label).cpu_ns()
    < 500_000 * (round.drip.arrivals - round.slow.arrivals)
}

// Whether each of those gaps wasted at least 0.5 ms, and together they added a third to the work.
pub spec fn gaps_cost_much(round: Round, label: Label, common: [Label]) -> Bool {
  added_ns = waste_ns(round.stream, round.drip, label, common)
    - waste_ns(round.burst, round.slow, label, common)
  added_ns >= 500_000 * (round.drip.arrivals - round.slow.arrivals)
    and added_ns * 3 >= round.stream.run_of(label).cpu_ns()
}

spec fn waste_ns(gapless: Trial, paused: Trial, label: Label, common: [Label]) -> Int {
  run = paused.run_of(label)
  max(min(extra_ns(gapless, paused, label, common), run.cpu_ns() - run.working.cpu_ns), 0)
}

// Whether the thread woke ten times in every long wait, beyond what its input causes. The stall has
// to bear that out, both before its last arrival and in all.
pub spec fn keeps_waking(round: Round, label: Label) -> Bool {
  extra = sleeps_in(round.stall, label) - sleeps_in(round.burst, label)
  waits = round.long_waits(label)
  extra >= 10
    and extra - final_sleeps(round.stall, label) + final_sleeps(round.burst, label) >= 10
    and waits.size > 1
    and every wait in waits { wait.sleeps >= sleeps_from_input(round, label) + 10 }
}

// What an arrival causes with no pause after it is taken from the end of the survey, or from a
// write's share of the gapless trials. In a large recording, it's both together.
pub spec fn sleeps_from_input(round: Round, label: Label) -> Int {
  at_end = final_sleeps(round.survey, label)
  per_write = sleeps_per_write(round.stream, label)
  if pipefuls(round.burst) == 0 { return max(at_end, per_write) }
  at_end + max(per_write, sleeps_per_write(round.burst, label))
}

// Whether every long wait cost 20 ms or more, and the same input with no pauses bears that out. The
// stall wasted that much, and a seventh of the work, and the survey three times what the stall did.
pub spec fn long_waits_cost_much(round: Round, label: Label, common: [Label]) -> Bool {
  work_ns = max(round.burst.run_of(label).cpu_ns(), round.stream.run_of(label).cpu_ns())
  in_stall_ns = waste_ns(round.burst, round.stall, label, common)
  in_stall_ns >= 20_000_000
    and in_stall_ns * 7 >= work_ns
    and round.survey.run_of(label).cpu_ns() - work_ns >= 3 * in_stall_ns
    and every wait in round.long_waits(label) { wait.cpu_ns >= 20_000_000 }
}

// Whether some long wait had too few wake-ups to be polling. If the recording fits in the pipe,
// it's enough that the stall added too few.
pub spec fn seldom_wakes(round: Round, label: Label) -> Bool {
  extra = sleeps_in(round.stall, label) - sleeps_in(round.burst, label)
  (pipefuls(round.burst) == 0 and extra < 7)
    or any wait in round.long_waits(label) { wait.sleeps < 7 }
}

// Whether some long wait cost under 12 ms, work and all, or the stall added less than that.
pub spec fn long_waits_cost_little(round: Round, label: Label) -> Bool {
  round.stall.run_of(label).cpu_ns() - round.burst.run_of(label).cpu_ns() < 12_000_000
    or any wait in round.long_waits(label) { wait.cpu_ns < 12_000_000 }
}

spec fn sleeps_in(trial: Trial, label: Label) -> Int {
  run = trial.run_of(label)
  run.working.sleeps + run.gap.sleeps + run.early_watch.sleeps + run.late_watch.sleeps
}

spec fn sleeps_per_write(trial: Trial, label: Label) -> Int {
  writes = trial.arrivals + pipefuls(trial)
  if writes == 0 { 0 } else { sleeps_in(trial, label) / writes }
}

spec fn final_sleeps(trial: Trial, label: Label) -> Int {
  trial.final_usage.get(label)?.sleeps else 0
}

spec fn pipefuls(trial: Trial) -> Int { (trial.opening_bytes + trial.bytes) / 65_536 }
