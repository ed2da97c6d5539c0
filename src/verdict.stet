// Decides how a thread waits.
import ./evidence { Evidence }
import ./ledger { Run }
import ./long_wait { LongWait }
import ./look
import ./plain { Watch }
import ./startup
import ./study { Round }
import ./trial { Label, Trial }
import ./usage { Usage }

pub type Habit = sleeps | polls | spins_endlessly | spins_briefly

// Why a thread is undecided, when its measurements are clear.
pub type Doubt =
  | fed_indirectly    // With no gaps its input piles up, so it may just have less to do then.
  | busy_after_pause  // That may be a spin, or work that it puts off until input pauses.

// What one round says of a thread.
pub data Judgment {
  habit: Habit?,
  found: Evidence,  // About the wait that was the worst.
  is_throughout: Bool,
  doubt: Doubt? = none,
  per_wait: LongWait = LongWait {},
}

pub fn judge_round(round: Round, label: Label, common: [Label]) -> Judgment {
  // A thread isn't said to sleep if it ran, woke or wanted to run while it waited for its first
  // byte, or at any other glance.
  claim if result.habit == :sleeps { was_quiet_in_survey(round, label) }

  // Nor if it woke ten times in every long wait, beyond what its input causes.
  claim if plain.keeps_waking(round, label) { result.habit != :sleeps }

  // Nor if every long wait cost it much, however late in the wait that began.
  claim if plain.long_waits_cost_much(round, label, common) { result.habit != :sleeps }

  // A thread that was seen to spin endlessly anywhere isn't said to do anything milder.
  claim if result.habit is some(habit) and habit is not :spins_endlessly {
    every place in evidence.everywhere(round, label, common) { judge(place) != :spins_endlessly }
  }

  // Nor is one that the survey found running, with no sleep in a whole glance, said to spin
  // briefly.
  claim if result.habit == :spins_briefly {
    every glance in round.survey.glances {
      not glance.at(label).ended_runnable or glance.at(label).used.sleeps > 0
    }
  }

  // Nor is one that's fed through another program.
  claim if result.habit == :spins_briefly { round.survey.pipe_holders.has(label) }

  // It only sleeps if it sleeps at every stall.
  claim if result.habit == :sleeps {
    every place in evidence.everywhere(round, label, common) { judge(place) == :sleeps }
  }

  // It's only said to sleep, at once or after a brief spin, if it was still in every stall's watch.
  claim if result.habit is some(:sleeps | :spins_briefly) { was_always_still(round, label) }

  // Startup that ends within --settle is never called spinning, since a spin has to show after it.
  claim if result.habit == :spins_briefly {
    costs_more_after_startup(round.drip, round.stream, label)
  }

  claim if result.habit == :spins_endlessly { some_stall_costs_more(round, label) }

  // Nor is one piece of work that goes on later.
  claim if startup.does_one_job(round, label) { result.habit != :spins_endlessly }
  claim if startup.does_one_job(round, label) and result.habit == :spins_briefly {
    is_plainly_repeated(round, label, result.found)
  }

  // A plain case isn't left undecided, or given another habit.
  claim every habit: Habit {
    if plain.has_habit(habit, round, label, common) { result.habit == habit }
  }

  worst = worst_wait(round, label, common)
  proof costs_show_in_trials(round, label, common, worst.found)
  proof gaps_show_in_evidence(round, label, common, worst.found)

  // What a thread does early in a wait only matters if no watch found something as bad.
  per_wait = if severity(worst.habit) < severity(:polls) {
    LongWait {
      wakeups: long_wait.wakeups(round, label, common),
      busy_ns: long_wait.busy_ns(round, label, common),
    }
  } else {
    LongWait {}
  }

  (habit, doubt) = weigh(worst, per_wait, round, label)
  Judgment { ..worst, habit, doubt, per_wait }
}

// What the stalls' verdict comes to, beside the rest of the round.
fn weigh(worst: Judgment, per_wait: LongWait, round: Round, label: Label) -> (Habit?, Doubt?) {
  if per_wait.wakeups > 0 {
    if ran_through_a_glance(round, label) { return (none, none) }
    return if round.has_pipe(label) { (:polls, none) } else { (none, :fed_indirectly) }
  }

  if per_wait.busy_ns > 0 and worst.found.spin_ns() == 0 { return (none, :busy_after_pause) }
  if survey_contradicts(worst.habit, round, label) or may_be_startup(round, label, worst.found) {
    return (none, none)
  }

  if worst.habit == :spins_briefly and not round.has_pipe(label) { return (none, :fed_indirectly) }
  (worst.habit, none)
}

// The survey waits for longer in all than any stall, so it can see what no stall repeats.
fn survey_contradicts(habit: Habit?, round: Round, label: Label) -> Bool {
  match habit {
    some(:sleeps) => round.survey.glances.any(glance => not glance.at(label).is_quiet())
    some(:spins_briefly) => ran_through_a_glance(round, label)
    else => false
  }
}

fn ran_through_a_glance(round: Round, label: Label) -> Bool {
  round.survey.glances.any(glance => glance.at(label).was_busy(percent: 90))
}

// What the stalls say, before any doubt about startup or the survey.
fn worst_wait(round: Round, label: Label, common: [Label]) -> Judgment {
  spec watches = plain.watches(round, label, common)
  claim result.found.is_from(round, label, common) and result.habit == judge(result.found)
  claim every place in evidence.everywhere(round, label, common) {
    severity(judge(place)) <= severity(result.habit)
  }

  claim if result.habit is some(:sleeps | :spins_briefly) { was_always_still(round, label) }
  claim watches.has(watch_of(result.found))
  claim if watches.has(:running) { result.habit == :spins_endlessly }
  claim if watches.has(:waking) { severity(result.habit) >= severity(:polls) }

  main = Evidence.of(round, label, common)
  places = evidence.everywhere(round, label, common)
  proof watches_show_in_evidence(round, label, common, places)

  worst = first_worst(places)
  is_throughout = judge(main) == judge(worst) and round.waits_alike(label)
  found = if is_throughout { main } else { worst }
  Judgment { habit: judge(found), found, is_throughout }
}

fn may_be_startup(round: Round, label: Label, found: Evidence) -> Bool {
  claim if startup.does_one_job(round, label) and not result {
    judge(found) != :spins_endlessly
      and (judge(found) != :spins_briefly or is_plainly_repeated(round, label, found))
  }

  claim if result {
    startup.may_do_one_job(round, label)
      and (startup.was_busy_after_settle(round, label)
        or judge(found) == :spins_endlessly
        or found.spin_ns() > 0)
  }

  is_endless = judge(found) is some(:spins_endlessly)
  seems_to_spin = is_endless or found.spin_ns() > 0
  if startup.outlasts_settle(round, label, seems_to_spin) { return true }

  // It may have been resting when --settle ended, as if for a lamp to warm up. A small spin could
  // hide in the noise of a long startup, so one that's repeated in the gaps isn't doubted.
  seems_to_spin
    and (is_endless or not found.grows_with_gaps())
    and startup.costs_no_more_for_waiting(round, label)
}

spec fn costs_more_after_startup(paused: Trial, gapless: Trial, label: Label) -> Bool {
  paused.run_of(label).cpu_ns() > gapless.run_of(label).cpu_ns()
}

// Before the first byte, startup can spill into the stall, so there it's counted in both trials.
spec fn some_stall_costs_more(round: Round, label: Label) -> Bool {
  costs_more_after_startup(round.stall, round.burst, label) or any follow_up in round.follow_ups {
    if follow_up.stall.watched?.after_bytes == 0 {
      follow_up.stall.total_ns(label) > follow_up.gapless.total_ns(label)
    } else {
      costs_more_after_startup(follow_up.stall, follow_up.gapless, label)
    }
  }
}

// The thread was at rest after --settle, and then many gaps cost it over twice what a stall did.
spec fn is_plainly_repeated(round: Round, label: Label, found: Evidence) -> Bool {
  not startup.was_busy_after_settle(round, label)
    and found.drip.waste_ns() > 2 * found.stall.waste_ns()
}

pub spec fn was_quiet_in_survey(round: Round, label: Label) -> Bool {
  every glance in round.survey.glances {
    glance.at(label).used == Usage {} and not glance.at(label).ended_runnable
  }
}

pub spec fn was_always_still(round: Round, label: Label) -> Bool {
  was_still(round.stall.run_of(label))
    and every follow_up in round.follow_ups { was_still(follow_up.stall.run_of(label)) }
}

// Whether a thread didn't run, wake or want to run in the watch.
pub spec fn was_still(run: Run) -> Bool {
  run.early_watch == Usage {} and run.late_watch == Usage {} and run.runnable_halves == 0
}

// A wait that fits no habit may be an endless spin, so a milder habit elsewhere doesn't excuse it.
table severity(habit: Habit?) -> Int {
  some(:sleeps)          => 0
  some(:spins_briefly)   => 1
  none                   => 2
  some(:polls)           => 3
  some(:spins_endlessly) => 4
}

fn first_worst(places: [Evidence]) -> Evidence {
  require not places.is_empty()
  claim places.has(result)
  claim every place in places { severity(judge(place)) <= severity(judge(result)) }
  claim every place in places {
    match watch_of(place) {
      :running => judge(result) == :spins_endlessly
      :waking => severity(judge(result)) >= severity(:polls)
      :still | :unclear => true
    }
  }

  var worst = places[0]
  for place in places {
    if severity(judge(place)) > severity(judge(worst)) { worst = place }
  }

  worst
}

// What one stall says, or none if it doesn't fit any habit.
pub fn judge(found: Evidence) -> Habit? {
  // A thread isn't accused of spinning unless pauses made it cost more, while the pipe was empty.
  claim if result is some(:spins_endlessly) { costs_more_when_paused(found.stall) }
  claim if result is some(:spins_briefly) { costs_more_when_paused(found.drip) }

  // It isn't let off as sleeping if it ran, woke or wanted to run during the watch.
  claim (result is some(:sleeps | :spins_briefly)) == was_still(found.stall.paused)

  // Whatever noise there is in the work, most of what it's blamed for is counted as its idle cost.
  claim if result is some(:polls | :spins_endlessly) {
    found.steady_ns() * 2
      >= found.stall.paused.early_watch.cpu_ns + found.stall.paused.late_watch.cpu_ns
  }

  // One wake-up isn't polling.
  claim if result is some(:polls) {
    found.stall.paused.early_watch.sleeps > 0 and found.stall.paused.late_watch.sleeps > 0
  }

  claim match watch_of(found) {
    :running => result == :spins_endlessly
    :waking => result == :polls
    :still => result == if found.spin_ns() > 0 { Habit.spins_briefly } else { :sleeps }
    :unclear => true
  }

  run = found.stall.paused
  watch = run.watch()
  if watch == Usage {} and run.runnable_halves == 0 {
    return if found.spin_ns() > 0 { :spins_briefly } else { :sleeps }
  }

  // The wind-down outlasts any backlog, unless the machine has slowed since it was measured.
  may_be_backlog = found.steady_ns() * 2 < watch.cpu_ns
  length = found.stall.times.watch

  // A thread that spins on sched_yield can go a whole half without a turn on a crowded machine.
  never_slept = run.runnable_halves == 2 and watch.sleeps == 0
  if never_slept
      or (is_spinning(run.early_watch, length / 2) and is_spinning(run.late_watch, length / 2)) {
    return if may_be_backlog or found.stall.waste_ns() == 0 { none } else { :spins_endlessly }
  }

  if may_be_backlog { return none }
  if run.early_watch.sleeps > 0 and run.late_watch.sleeps > 0 { :polls } else { none }
}

spec fn watch_of(found: Evidence) -> Watch {
  stall = found.stall
  extra_ns = stall.paused.cpu_ns() - stall.gapless.cpu_ns() - stall.handed_over_ns
  plain.watch_in(stall.paused, stall.times.watch, extra_ns)
}

spec fn costs_more_when_paused(comparison: evidence.Comparison) -> Bool {
  comparison.paused.idle().cpu_ns > 0
    and comparison.paused.total().cpu_ns > comparison.gapless.total().cpu_ns
}

// A thread that runs and never sleeps is spinning, however small a share of a processor it gets.
fn is_spinning(used: Usage, length: Duration) -> Bool {
  used.cpu_ns > 0 and (used.sleeps == 0 or look.fills(used.cpu_ns, length, percent: 90))
}

// The habit that all the rounds found, if there's one.
pub fn agreed(findings: [Habit?]) -> Habit? {
  claim every habit: Habit {
    (result == habit) == (findings.size >= 2 and every finding in findings { finding == habit })
  }

  if findings.size >= 2 and findings.all(finding => finding == findings[0]) {
    findings[0]
  } else {
    none
  }
}

proof fn costs_show_in_trials(round: Round, label: Label, common: [Label], place: Evidence) {
  require place.is_from(round, label, common)
  claim if place.stall.paused.cpu_ns() > place.stall.gapless.cpu_ns() {
    some_stall_costs_more(round, label)
  }

  claim if place.drip.paused.cpu_ns() > place.drip.gapless.cpu_ns() {
    costs_more_after_startup(round.drip, round.stream, label)
  }
}

proof fn gaps_show_in_evidence(round: Round, label: Label, common: [Label], place: Evidence) {
  require place.is_from(round, label, common)
  claim if place.spin_ns() returns spin_ns {
    if plain.gaps_cost_little(round, label) { spin_ns == 0 }
  }

  claim if place.spin_ns() returns spin_ns {
    if plain.gaps_cost_much(round, label, common) and watch_of(place) is :still { spin_ns > 0 }
  }
}

proof fn watches_show_in_evidence(round: Round, label: Label, common: [Label], places: [Evidence]) {
  require every place in places { place.is_from(round, label, common) }
  require any place in places { place.is_about_main_stall(round, label, common) }
  require every follow_up in round.follow_ups {
    any place in places { place.is_about(follow_up, round, label, common) }
  }

  claim every place in places { plain.watches(round, label, common).has(watch_of(place)) }
  claim every watch in plain.watches(round, label, common) {
    any place in places { watch_of(place) == watch }
  }
}
