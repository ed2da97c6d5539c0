// Recognizes startup work that's still going on when --settle is over.
//
// The gapless trials can end before such work does, so it seems to be what the pauses cost. But
// it's done once, whereas a spin costs more the longer and the more often the thread waits.
import ./study { Pace, Round }
import ./trial { Label, Trial }

// Startup may wait for a disk or a device much of the time. Few pollers are this busy.
const busy_percent = 25

// Whether the thread was still at work after --settle, on something that it only did once. That may
// just be the work on the opening, which only matters if it would be taken for a spin.
pub fn outlasts_settle(round: Round, label: Label, seems_to_spin: Bool) -> Bool {
  was_at_work(round, label)
    and costs_no_more_for_waiting(round, label)
    and (seems_to_spin or ignores_input(round, label))
}

// Whether the work was out of step with the input in the survey, where that came much later.
fn ignores_input(round: Round, label: Label) -> Bool {
  watch = round.stall.watch()
  not round.survey.settle.at(label).was_busy(busy_percent)
    or round.survey.glances.any(glance => glance.differs_from(watch, label))
}

fn was_at_work(round: Round, label: Label) -> Bool {
  Pace.all.any(pace => {
    settling = round.at(pace).settle.at(label)
    settling.ended_runnable and settling.was_busy(busy_percent)
  })
}

// Whether no trial cost much more than one in which the thread was seen to finish.
pub fn costs_no_more_for_waiting(round: Round, label: Label) -> Bool {
  finished = finishing_trials(round, label).min_by(trial => trial.spent_by(label).total().cpu_ns)
    else return false

  // The allowance for noise leaves out what came before the first read, which could dwarf a spin.
  spent = finished.spent_by(label)
  noise_ns = (spent.run.total().cpu_ns + finished.settle.at(label).used.cpu_ns) / 4
  round.trials().all(trial => {
    trial.spent_by(label).total().cpu_ns <= spent.total().cpu_ns + noise_ns
  })
}

fn finishing_trials(round: Round, label: Label) -> List<Trial> {
  var trials = round.stalls_in_recording().filter(stall => {
    run = stall.spent_by(label).run
    stopped_near_the_end = run.early_watch.sleeps == 0 and run.runnable_halves == 1
    not stall.watch().at(label).was_busy(busy_percent) or stopped_near_the_end
  })

  if round.survey.glances.last() is some(last) and not last.at(label).was_busy(busy_percent) {
    trials.push(round.survey)
  }

  trials
}
