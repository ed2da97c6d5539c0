// Turns the rounds' measurements into a finding for each thread.
import ./evidence
import ./fit { Costs }
import ./long_wait
import ./plain
import ./study { Pace, Round }
import ./trial { Label, Trial }
import ./verdict { Doubt, Habit }

pub data Finding {
  label: Label,
  by_round: List<Habit?>,
  costs: Costs,
  after_bytes: Size?,  // Where it was at its worst, unless it waited in the same way throughout.
  has_pipe: Bool,
  doubt: Doubt?,  // If every round had the same one.
}

pub fn Finding.habit(self) -> Habit? {
  claim if result is some(habit) {
    @by_round.size >= 2 and every answer in @by_round { answer == habit }
  }

  // Agreement is all that it takes.
  claim if @by_round.size >= 2 and every answer in @by_round { answer == @by_round[0] } {
    result == @by_round[0]
  }

  verdict.agreed(@by_round)
}

pub data Analysis {
  findings: List<Finding>,

  // About the threads that didn't last through every trial, and so have no finding.
  others_ns: F64,  // In a typical trial.
  others_ran_while_idle: Bool,
}

pub fn analyze(rounds: [Round]) -> Analysis {
  require not rounds.is_empty()

  // Each thread that can be compared gets one finding, and no other thread does.
  claim every label: Label {
    result.findings.count(finding => finding.label == label)
      == if study.can_be_compared(label, rounds) { 1 } else { 0 }
  }

  // It has what each round says of that thread.
  claim every finding in result.findings {
    finding.by_round.size == rounds.size and every index, round in rounds {
      finding.by_round[index]
        == verdict.judge_round(round, finding.label, study.common_threads(rounds)).habit
    }
  }

  // A habit that's plain in every round is the verdict.
  claim every finding in result.findings {
    says_what_is_plain(finding, rounds, study.common_threads(rounds))
  }

  // A program is only cleared if no thread at all ran or exited in any stall's watch, with a row or
  // without.
  claim if result.conclusion() is :all_sleep {
    every round in rounds { nothing_ran(round) }
  }

  // The same goes for the survey's glances, whether or not a stall repeated what they saw.
  claim if result.conclusion() is :all_sleep {
    every round in rounds {
      every glance in round.survey.glances { glance.cpu_ns == 0 and not glance.lost_thread }
    }
  }

  common = study.common_threads(rounds)
  findings = common.map(label => finding_for(label, rounds, common))
  prove every label: Label {
    findings.count(finding => finding.label == label) == common.count_of(label)
  }

  // The kernel's total includes startup, and all its noise, so one round isn't enough.
  others_seem_to_spin = rounds.all(round => evidence.others_seem_to_spin(round, common))
  Analysis {
    findings,
    others_ns: fit.median(
      rounds.flat_map(round => Pace.all.map(pace => F64(round.at(pace).cpu_ns_outside(common))))
    ),
    others_ran_while_idle: others_seem_to_spin
      or rounds.any(round => long_wait.others_stand_out(round, common))
      or rounds.any(round => others_ran(round, common) or others_ran_in_survey(round, common)),
  }
}

spec fn says_what_is_plain(finding: Finding, rounds: [Round], common: [Label]) -> Bool {
  every habit: Habit {
    if rounds.size >= 2
        and every round in rounds { plain.has_habit(habit, round, finding.label, common) } {
      finding.habit() == habit
    }
  }
}

spec fn nothing_ran(round: Round) -> Bool {
  nothing_ran_in(round.stall)
    and every follow_up in round.follow_ups { nothing_ran_in(follow_up.stall) }
}

spec fn nothing_ran_in(stall: Trial) -> Bool {
  stall.watch_cpu_ns == 0 and stall.watched?.lost_thread == false
}

fn others_ran_in_survey(round: Round, common: [Label]) -> Bool {
  claim if not result and every label in common { verdict.was_quiet_in_survey(round, label) } {
    every glance in round.survey.glances { glance.cpu_ns == 0 and not glance.lost_thread }
  }

  round.survey.glances.any(glance => glance.others_ran(common))
}

fn others_ran(round: Round, common: [Label]) -> Bool {
  claim result
    == (has_unclaimed_time(round.stall, common)
      or any follow_up in round.follow_ups { has_unclaimed_time(follow_up.stall, common) })
  claim if not result and every label in common { verdict.was_always_still(round, label) } {
    nothing_ran(round)
  }

  round.stalls().any(stall => others_ran_in(stall, common))
}

fn others_ran_in(stall: Trial, common: [Label]) -> Bool {
  claim result == has_unclaimed_time(stall, common)
  claim if every label in common { verdict.was_still(stall.run_of(label)) } {
    result == not nothing_ran_in(stall)
  }

  stall.watch().others_ran(common)
}

// Whether more was used in the watch than these threads account for, counting any exit.
spec fn has_unclaimed_time(stall: Trial, labels: [Label]) -> Bool {
  stall.watched?.lost_thread == true
    or stall.watch_cpu_ns > labels.sum(
      label => stall.run_of(label).early_watch.cpu_ns + stall.run_of(label).late_watch.cpu_ns
    )
}

fn finding_for(label: Label, rounds: [Round], common: [Label]) -> Finding {
  // Each round is judged by itself, and none is left out of the agreement.
  claim result.label == label and result.by_round.size == rounds.size
  claim every index, round in rounds {
    result.by_round[index] == verdict.judge_round(round, label, common).habit
  }

  claim if result.habit() is some(:sleeps | :spins_briefly) {
    every round in rounds { verdict.was_always_still(round, label) }
  }

  claim if result.habit() == :sleeps {
    every round in rounds { verdict.was_quiet_in_survey(round, label) }
  }

  claim if result.habit() == :spins_briefly {
    every round in rounds { round.survey.pipe_holders.has(label) }
  }

  claim says_what_is_plain(result, rounds, common)

  var by_round = List<Habit?>(), fits = List<Costs>(), places = List<Size>(), doubts = List<Doubt>()
  for index, round in rounds {
    invariant by_round.size == index and every done in 0..index {
      by_round[done] == verdict.judge_round(rounds[done], label, common).habit
    }

    judged = verdict.judge_round(round, label, common)
    by_round.push(judged.habit)
    fits.push(fit.costs(round, label, judged.found, judged.is_throughout, judged.per_wait))
    if not judged.is_throughout { places.push(judged.found.after_bytes) }
    if judged.doubt is some(doubt) { doubts.push(doubt) }
  }

  prove every habit: Habit {
    every index, round in rounds {
      if plain.has_habit(habit, round, label, common) { by_round[index] == habit }
    }
  }

  after_bytes = if places.size == rounds.size { places.first() } else { none }
  has_pipe = rounds.all(round => round.has_pipe(label))
  doubt = doubts.first_where(one => doubts.count(other => other == one) == rounds.size)
  Finding { label, by_round, costs: fit.typical(fits), after_bytes, has_pipe, doubt }
}

pub table Conclusion | exit_code: u8 {
  all_sleep          | 0
  wasteful           | 1
  inconclusive       | 3
}

pub fn Analysis.conclusion(self) -> Conclusion {
  // A program isn't cleared on no evidence, or while any thread is in doubt.
  claim (result is :all_sleep)
    == (not @findings.is_empty()
      and not @others_ran_while_idle
      and every finding in @findings { finding.habit() == :sleeps })

  // One wasteful thread is enough, whatever is in doubt about the others.
  claim (result is :wasteful) == any finding in @findings {
    finding.habit() is some(:polls | :spins_briefly | :spins_endlessly)
  }

  if @findings.any(finding => finding.habit() is some(habit) and habit is not :sleeps) {
    return :wasteful
  }

  is_in_doubt = @findings.is_empty()
    or @others_ran_while_idle
    or @findings.any(finding => finding.habit() is none)
  if is_in_doubt { :inconclusive } else { :all_sleep }
}
