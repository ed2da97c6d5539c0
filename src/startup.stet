// Recognizes startup work that's still going on when --settle is over.
//
// The gapless trials can end before such work does, so it seems to be what the pauses cost. But
// it's done once, whereas a spin costs more the longer and the more often the thread waits.
import ./study { Pace, Round }
import ./trial { Label, Trial }

// Whether the thread was still at work after --settle, on something that it only did once.
pub fn outlasts_settle(round: Round, label: Label) -> Bool {
  was_at_work(round, label) and costs_no_more_for_waiting(round, label)
}

// A poller may happen to be runnable, but is seldom this busy as well.
fn was_at_work(round: Round, label: Label) -> Bool {
  Pace.all.any(pace => {
    settling = round.at(pace).settle.at(label)
    settling.ended_runnable and settling.was_busy(percent: 25)
  })
}

// Whether no trial cost much more than one in which the thread was seen to finish.
fn costs_no_more_for_waiting(round: Round, label: Label) -> Bool {
  finished = finishing_trials(round, label).min_by(trial => trial.spent_by(label).total().cpu_ns)
    else return false

  // The allowance for noise leaves out what came before the first read, which could dwarf a spin.
  spent = finished.spent_by(label)
  noise_ns = (spent.run.total().cpu_ns + finished.settle.at(label).used.cpu_ns) / 4
  round.trials().all(trial => {
    trial.spent_by(label).total().cpu_ns <= spent.total().cpu_ns + noise_ns
  })
}

fn finishing_trials(round: Round, label: Label) -> List<Trial> {
  var trials = round.stalls_in_recording().filter(stall => {
    run = stall.spent_by(label).run
    stopped_near_the_end = run.early_watch.sleeps == 0 and run.runnable_halves == 1
    stall.watch().at(label).came_to_rest() or stopped_near_the_end
  })

  if round.survey.glances.last() is some(last) and last.at(label).came_to_rest() {
    trials.push(round.survey)
  }

  trials
}
