// Recognizes startup work that's still going on when --settle is over.
//
// The gapless trials can end before such work does, so it seems to be what the pauses cost. But
// it's done once, whereas a spin costs more the longer and the more often the thread waits.
import ./look
import ./study { Pace, Round }
import ./trial { Label, Trial }

// Startup may wait for a disk or a device much of the time. Few pollers are this busy.
const busy_percent = 25

// Whether the thread was still at work after --settle, on something that it only did once. That may
// just be the work on the opening, which only matters if it would be taken for a spin.
pub fn outlasts_settle(round: Round, label: Label, seems_to_spin: Bool) -> Bool {
  claim if result {
    was_busy_after_settle(round, label) and may_do_one_job(round, label)
  }

  claim if seems_to_spin and was_busy_after_settle(round, label) and does_one_job(round, label) {
    result
  }

  was_at_work(round, label)
    and costs_no_more_for_waiting(round, label)
    and (seems_to_spin or ignores_input(round, label))
}

// Whether the work was out of step with the input in the survey, where that came much later.
fn ignores_input(round: Round, label: Label) -> Bool {
  watch = round.stall.watch()
  not round.survey.settle.at(label).was_busy(busy_percent)
    or round.survey.glances.any(glance => glance.differs_from(watch, label))
}

fn was_at_work(round: Round, label: Label) -> Bool {
  claim result == was_busy_after_settle(round, label)

  Pace.all.any(pace => {
    settling = round.at(pace).settle.at(label)
    settling.ended_runnable and settling.was_busy(busy_percent)
  })
}

// Whether no trial cost much more than one in which the thread was seen to finish.
pub fn costs_no_more_for_waiting(round: Round, label: Label) -> Bool {
  claim if does_one_job(round, label) { result }
  claim if result { may_do_one_job(round, label) }

  finished = finishing_trials(round, label).min_by(trial => trial.spent_by(label).total().cpu_ns)
    else return false

  // The allowance for noise leaves out what came before the first read, which could dwarf a spin.
  spent = finished.spent_by(label)
  noise_ns = (spent.run.total().cpu_ns + finished.settle.at(label).used.cpu_ns) / 4
  round.trials().all(trial => {
    trial.spent_by(label).total().cpu_ns <= spent.total().cpu_ns + noise_ns
  })
}

fn finishing_trials(round: Round, label: Label) -> List<Trial> {
  claim identical(result, trials_that_saw_the_end(round, label))

  var trials = round.stalls().filter(stall => has_finished(stall, label))
  if round.survey.glances.last() is some(last) and not last.at(label).was_busy(busy_percent) {
    trials.push(round.survey)
  }

  trials
}

// The header may set off more startup, so a stall before the first byte doesn't see the end of it.
fn has_finished(stall: Trial, label: Label) -> Bool {
  claim result == stall_saw_the_end(stall, label)

  watch = stall.watch()
  run = stall.spent_by(label).run
  stopped_near_the_end = run.early_watch.sleeps == 0 and run.runnable_halves == 1
  watch.after_bytes > 0 and (not watch.at(label).was_busy(busy_percent) or stopped_near_the_end)
}

// Whether a trial saw the thread come to rest, and each that did saw about all that it ever does.
pub spec fn does_one_job(round: Round, label: Label) -> Bool {
  endings = trials_that_saw_the_end(round, label)
  endings.size > 0 and every trial in endings { saw_it_all(trial, round, label) }
}

// Whether that's true of the one in which it cost the least.
pub spec fn may_do_one_job(round: Round, label: Label) -> Bool {
  endings = trials_that_saw_the_end(round, label)
  any trial in endings {
    saw_it_all(trial, round, label)
      and every other in endings { trial.total_ns(label) <= other.total_ns(label) }
  }
}

spec fn saw_it_all(trial: Trial, round: Round, label: Label) -> Bool {
  every other in round.listed_trials() { other.total_ns(label) <= ceiling_ns(trial, label) }
}

spec fn trials_that_saw_the_end(round: Round, label: Label) -> [Trial] {
  stalls = round.listed_stalls().filter(stall => stall_saw_the_end(stall, label))
  if survey_saw_the_end(round.survey, label) { stalls + [round.survey] } else { stalls }
}

// What the thread cost in a trial, with an allowance for noise.
spec fn ceiling_ns(trial: Trial, label: Label) -> Int {
  trial.total_ns(label) + (trial.run_of(label).cpu_ns() + trial.settle.at(label).used.cpu_ns) / 4
}

spec fn stall_saw_the_end(stall: Trial, label: Label) -> Bool {
  run = stall.run_of(label)
  watch = run.early_watch.tally().plus(run.late_watch)
  was_busy =
    look.is_busy(watch.cpu_ns, watch.sleeps, run.runnable_halves == 2, stall.times.watch, 25)
  (stall.watched?.after_bytes else 0) > 0
    and (not was_busy or (run.early_watch.sleeps == 0 and run.runnable_halves == 1))
}

spec fn survey_saw_the_end(survey: Trial, label: Label) -> Bool {
  glance = survey.glances.last() else return false
  last = glance.at(label)
  not look.is_busy(last.used.cpu_ns, last.used.sleeps, last.ended_runnable, last.length, 25)
}

// Whether the thread was ready to run, and had been busy, when --settle ended in some trial.
pub spec fn was_busy_after_settle(round: Round, label: Label) -> Bool {
  any trial in [round.burst, round.stream, round.slow, round.drip, round.stall] {
    settling = trial.settle.at(label)
    settling.ended_runnable
      and look.is_busy(settling.used.cpu_ns, settling.used.sleeps, true, settling.length, 25)
  }
}
