// Words the results for the user.
import printf
import unicode
import ./study { Pace, Round }
import ./trial { Label }

// Lists what every thread used in every trial.
pub fn trials(rounds: [Round]) -> Text {
  var rows: List<List<Text>> = [
    [
      "thread", "pace", "round", "arrivals", "paused", "startup", "input queued", "pipe empty",
      "sleeps", "preempted",
    ],
  ]
  for label in study.common_threads(rounds) {
    for pace in Pace.all {
      for index, round in rounds {
        trial = round.at(pace)
        spent = trial.spent_by(label)
        rows.push([
          thread_name(label),
          pace.name,
          "{index + 1}",
          "{trial.arrivals}",
          time(F64((trial.times.gaps + trial.times.watch).micros()) * 1e3),
          time(F64(spent.startup.cpu_ns)),
          time(F64(spent.run.working.cpu_ns)),
          time(F64(spent.run.idle().cpu_ns)),
          "{spent.run.total().sleeps}",
          "{spent.run.total().preemptions}",
        ])
      }
    }
  }

  table_of(rows)
}

// The first two columns are words, and the rest are numbers.
fn table_of(rows: [List<Text>]) -> Text {
  alignments =
    List.filled_by(rows[0].size, column => if column < 2 { unicode.Align.left } else { :right })
  unicode.format_table(rows, alignments)
}

// A thread chooses its own name, which could hold a terminal's escape codes.
fn thread_name(label: Label) -> Text {
  name = printf.replace_control_chars(label.name)
  if label.number == 1 { name } else { "{name} #{label.number}" }
}

// Shows about three digits.
fn time(nanoseconds: F64) -> Text {
  if nanoseconds < 0.005 { return "0" }

  var amount = nanoseconds, unit = "ns"
  for larger in ["us", "ms", "s"] {
    if amount < 999.5 { break }
    amount /= 1000.0
    unit = larger
  }

  places = if amount < 9.995 { 2 } else if amount < 99.95 { 1 } else { 0 }
  "{amount.to_fixed(places)} {unit}"
}
