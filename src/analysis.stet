// Turns the rounds' measurements into a finding for each thread.
import ./fit { Costs }
import ./study { Pace, Round }
import ./trial { Label }
import ./verdict { Habit }

pub data Finding {
  label: Label,
  by_round: List<Habit?>,
  costs: Costs,
  after_bytes: Size?,  // Where it was at its worst, unless it waited in the same way throughout.
}

pub fn Finding.habit(self) -> Habit? {
  claim if result is some(habit) {
    @by_round.size >= 2 and every answer in @by_round { answer == habit }
  }

  // Agreement is all that it takes.
  claim if @by_round.size >= 2 and every answer in @by_round { answer == @by_round[0] } {
    result == @by_round[0]
  }

  verdict.agreed(@by_round)
}

pub data Analysis {
  findings: List<Finding>,

  // About the threads that didn't last through every trial, and so have no finding.
  others_ns: F64,  // In a typical trial.
  others_ran_in_watch: Bool,
}

pub fn analyze(rounds: [Round]) -> Analysis {
  require not rounds.is_empty()

  // Each thread that can be compared gets one finding, and no other thread does.
  claim every label: Label {
    result.findings.count(finding => finding.label == label)
      == if study.can_be_compared(label, rounds) { 1 } else { 0 }
  }

  // It has what each round says of that thread.
  claim every finding in result.findings {
    finding.by_round.size == rounds.size and every index, round in rounds {
      finding.by_round[index]
        == verdict.judge_round(round, finding.label, study.common_threads(rounds)).habit
    }
  }

  common = study.common_threads(rounds)
  findings = common.map(label => finding_for(label, rounds, common))
  prove findings.map(finding => finding.label) == common
  prove every label: Label {
    findings.count(finding => finding.label == label) == common.count_of(label)
  }

  Analysis {
    findings,
    others_ns: fit.median(
      rounds.flat_map(round => Pace.all.map(pace => F64(round.at(pace).cpu_ns_outside(common))))
    ),
    others_ran_in_watch: rounds.any(
      round => round.stalls().any(stall => stall.watch().others_ran(common))
    ),
  }
}

fn finding_for(label: Label, rounds: [Round], common: [Label]) -> Finding {
  // Each round is judged by itself, and none is left out of the agreement.
  claim result.label == label and result.by_round.size == rounds.size
  claim every index, round in rounds {
    result.by_round[index] == verdict.judge_round(round, label, common).habit
  }

  var by_round = List<Habit?>(), fits = List<Costs>(), places = List<Size>()
  for round in rounds {
    judged = verdict.judge_round(round, label, common)
    by_round.push(judged.habit)
    fits.push(fit.costs(round, label, judged.found, judged.is_throughout))
    if not judged.is_throughout { places.push(judged.found.after_bytes) }
  }

  after_bytes = if places.size == rounds.size { places.first() } else { none }
  Finding { label, by_round, costs: fit.typical(fits), after_bytes }
}

pub table Conclusion | exit_code: u8 {
  all_sleep          | 0
  wasteful           | 1
  inconclusive       | 3
}

pub fn Analysis.conclusion(self) -> Conclusion {
  // A program isn't cleared on no evidence, or while any thread is in doubt.
  claim (result is :all_sleep)
    == (not @findings.is_empty()
      and not @others_ran_in_watch
      and every finding in @findings { finding.habit() == :sleeps })

  // One wasteful thread is enough, whatever is in doubt about the others.
  claim (result is :wasteful) == any finding in @findings {
    finding.habit() is some(:polls | :spins_briefly | :spins_endlessly)
  }

  if @findings.any(finding => finding.habit() is some(habit) and habit is not :sleeps) {
    return :wasteful
  }

  is_in_doubt = @findings.is_empty()
    or @others_ran_in_watch
    or @findings.any(finding => finding.habit() is none)
  if is_in_doubt { :inconclusive } else { :all_sleep }
}
