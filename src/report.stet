// Words the results for the user.
import printf
import unicode
import ./analysis { Analysis, Finding }
import ./study { Pace, Round }
import ./trial { Label, Trial }
import ./verdict { Habit }

pub fn summary(rounds: [Round], found: Analysis) -> Text {
  first = rounds[0].burst
  size = (first.opening_bytes + first.bytes).with_commas()
  var text = "Replayed {size} bytes in {rounds.size} rounds of {Pace.all.size + 1} trials"
  follow_ups = rounds.sum(round => round.follow_ups.size)
  if follow_ups > 0 { text += ", and {follow_ups * 2} more for a closer look" }
  text += ". Each time, the program {first.outcome.ending}.\n\n"
  text += costs_table(found.findings) + "\n"
  for finding in found.findings {
    if explanation(finding) is some(words) { text += "{thread_name(finding.label)} {words}.\n" }
  }

  if found.conclusion() is :all_sleep {
    text += "Every thread that lasted sleeps while it waits.\n"
  }

  if found.others_ran_while_idle {
    text += "Short-lived threads ran while there was nothing to read. They aren't classified.\n"
  }

  text
    + "Outside this table, short-lived threads and exiting took {time(found.others_ns)} a trial.\n"
}

fn costs_table(findings: [Finding]) -> Text {
  var rows: List<List<Text>> = [
    ["thread", "verdict", "startup", "per byte", "per arrival", "per idle second", "wake-ups/s"],
  ]
  for finding in findings {
    costs = finding.costs
    rows.push([
      thread_name(finding.label),
      verdict_name(finding.habit()),
      time(costs.startup_ns),
      time(costs.per_byte_ns),
      time(costs.per_arrival_ns),
      time(costs.per_second_ns),
      costs.wakeups_per_second.to_fixed(1),
    ])
  }

  table_of(rows)
}

table verdict_name(habit: Habit?) -> Str {
  some(:sleeps)          => "sleeps"
  some(:polls)           => "polls"
  some(:spins_endlessly) => "spins endlessly"
  some(:spins_briefly)   => "spins briefly"
  none                   => "undecided"
}

// A thread that sleeps needs none.
fn explanation(finding: Finding) -> Text? {
  costs = finding.costs
  share = "{(costs.per_second_ns / 1e7).to_fixed(2)}% of a processor"
  idle = match finding.after_bytes {
    none => "with nothing to read"
    some(0) => "with nothing to read before the first byte"
    some(bytes) => "with nothing to read after {bytes.with_commas()} bytes"
  }

  spin = "stays busy for about {time(costs.spin_ns)} when its input runs out"
  lingers = costs.wakeups_per_wait > 0.0
  wakeups = "wakes about {costs.wakeups_per_wait.to_fixed(0)} times in a long wait"
  habit = finding.habit() else {
    answers = finding.by_round.map(answer => verdict_name(answer)).join(", ")
    return match finding.doubt {
      some(:fed_indirectly) => "is undecided. It {if lingers { wakeups } else { spin }}, but it's fed through another program, so that may be work that it batches when it's behind. Study it alone"
      some(:busy_after_pause) => "is undecided. It gets busy once its input has paused, for about {time(costs.busy_per_wait_ns)}, which may be a spin, or work that it puts off until then"
      none =>
        "is undecided (by round: {answers}). Try a longer --watch or --settle, or a quieter machine"
    }
  }

  match habit {
    :sleeps => none
    :polls => {
      polls = if lingers {
        "keeps waking for a while when its input runs out, and then sleeps. It {wakeups}"
      } else {
        "wakes about every {time(1e9 / costs.wakeups_per_second)} {idle}, using {share}"
      }

      if costs.spin_ns > 0.0 and finding.has_pipe { "{polls}. It also {spin}" } else { polls }
    }
    :spins_endlessly => "keeps running {idle}, using {share}"
    :spins_briefly => "{spin}, and then sleeps"
  }
}

// Lists what every thread used in every trial.
pub fn trials(rounds: [Round]) -> Text {
  var rows: List<List<Text>> = [
    [
      "thread", "pace", "round", "arrivals", "paused", "startup", "input queued", "pipe empty",
      "sleeps", "preempted",
    ],
  ]
  for label in study.common_threads(rounds) {
    for pace in Pace.all {
      for index, round in rounds {
        rows.push(trial_row(round.at(pace), label, pace.name, index))
      }
    }

    for index, round in rounds { rows.push(trial_row(round.survey, label, "survey", index)) }
    for index, round in rounds {
      for follow_up in round.follow_ups {
        place = follow_up.stall.watch().after_bytes
        rows.push(trial_row(follow_up.gapless, label, "gapless", index))
        rows.push(trial_row(follow_up.stall, label, "stall@{place}", index))
      }
    }
  }

  table_of(rows)
}

fn trial_row(trial: Trial, label: Label, pace: Str, round_index: Size) -> List<Text> {
  spent = trial.spent_by(label)
  [
    thread_name(label),
    pace,
    "{round_index + 1}",
    "{trial.arrivals}",
    time(F64((trial.times.gaps + trial.times.watch).micros()) * 1e3),
    time(F64(spent.startup.cpu_ns)),
    time(F64(spent.run.working.cpu_ns)),
    time(F64(spent.run.idle().cpu_ns)),
    "{spent.run.total().sleeps}",
    "{spent.run.total().preemptions}",
  ]
}

// The first two columns are words, and the rest are numbers.
fn table_of(rows: [List<Text>]) -> Text {
  alignments =
    List.filled_by(rows[0].size, column => if column < 2 { unicode.Align.left } else { :right })
  unicode.format_table(rows, alignments)
}

// A thread chooses its own name, which could hold a terminal's escape codes.
fn thread_name(label: Label) -> Text {
  name = printf.replace_control_chars(label.name)
  if label.number == 1 { name } else { "{name} #{label.number}" }
}

// Shows about three digits.
fn time(nanoseconds: F64) -> Text {
  if nanoseconds < 0.005 { return "0" }

  var amount = nanoseconds, unit = "ns"
  for larger in ["us", "ms", "s"] {
    if amount < 999.5 { break }
    amount /= 1000.0
    unit = larger
  }

  places = if amount < 9.995 { 2 } else if amount < 99.95 { 1 } else { 0 }
  "{amount.to_fixed(places)} {unit}"
}
