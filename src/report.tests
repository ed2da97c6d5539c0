import ./fake_helper { Companion, Loader, Stage, Traits, quick_settings, study_of }
import ./study { Settings }

test "times" {
  expect [0.0, 0.25, 999.4, 999.6, 12_340.0, 5e6, 1234e9].map(ns => time(ns))
    == ["0", "0.25 ns", "999 ns", "1.00 us", "12.3 us", "5.00 ms", "1234 s"]
}

test "a thread's name can't control the terminal" {
  expect thread_name(Label { name: "a\u{1b}[2J", number: 2 }) == "a\u{fffd}[2J #2"
}

test "the table of trials has a line for each" {
  lines = trials(study_of(Traits { habit: :spin(3ms), startup: 40ms }))
    .lines()
    .map(line => line.words().list().join(" "))
  expect lines.size == 13
  expect lines[8] == "helper drip 2 16 300 ms 43.0 ms 0 45.0 ms 15 0"
}

fn summary_of(rounds: [Round]) -> Text { summary(rounds, analysis.analyze(rounds)) }

test "the whole summary, for a poller" {
  expect summary_of(study_of(Traits { habit: :poll(10ms, 30us), startup: 40ms })) == """
    Replayed 1,801 bytes in 2 rounds of 6 trials. Each time, the program exited with code 0.

    thread  verdict  startup  per byte  per arrival  per idle second  wake-ups/s
    helper  polls    40.0 ms         0            0          3.00 ms       100.0

    helper wakes about every 10.0 ms with nothing to read, using 0.30% of a processor.
    Outside this table, short-lived threads and exiting took 0 a trial.

    """
}

test "each verdict is explained" {
  sleeping = study_of(Traits {})
  spinning = study_of(Traits { habit: :spin(forever) })
  expect summary_of(sleeping).contains("Every thread that lasted sleeps")
  expect summary_of(spinning).contains("keeps running with nothing to read, using 100.00% of")
  expect summary_of(study_of(Traits { habit: :spin(5ms) })).contains("for about 5.00 ms when")
  expect summary_of(sleeping[..1] + spinning[..1])
    .contains("helper is undecided (by round: sleeps, spins endlessly)")
}

test "loading in the background is undecided, until --settle allows for it" {
  traits = Traits { loader: Loader { work: each(900ms, 1800ms) } }
  hurried = summary_of(study_of(traits))
  expect hurried.contains("helper/loader is undecided") and hurried.contains("--settle")
  expect summary_of(study_of(traits, Settings { ..quick_settings, settle: 2s }))
    .contains("Every thread that lasted sleeps")
}

test "the wait before the first byte is judged, and gives the idle figures" {
  spinning = summary_of(study_of(Traits {
    startup: 1ms,
    stages: [Stage { from: 0, to: 1, habit: :spin(forever) }],
  }))

  expect row_in(spinning) == "helper spins endlessly 1.00 ms 0 0 1.00 s 0.0"
  expect spinning.contains(
    "keeps running with nothing to read before the first byte, using 100.00%"
  )

  polling = summary_of(study_of(Traits {
    startup: 1ms,
    stages: [Stage { from: 0, to: 1, habit: :poll(10ms, 30us) }],
  }))

  expect row_in(polling) == "helper polls 1.00 ms 0 0 3.00 ms 100.0"
  expect polling.contains("every 10.0 ms with nothing to read before the first byte, using 0.30%")
}

fn row_in(summary: Str) -> Text { summary.lines()[3].words().list().join(" ") }

test "an endless spin in one stage is neither brief nor startup" {
  quarter = fake_helper.recording.size / 4
  early = summary_of(study_of(Traits {
    startup: 1ms,
    stages: [Stage { from: 0, to: quarter, habit: :spin(forever) }],
  }))

  expect row_in(early) == "helper spins endlessly 1.00 ms 0 0 1.00 s 0.0"
  expect early.contains("keeps running with nothing to read before the first byte, using")

  late = summary_of(study_of(Traits {
    startup: 1ms,
    stages: [Stage { from: 3 * quarter, to: 5000, habit: :spin(forever) }],
  }))

  expect row_in(late) == "helper spins endlessly 1.00 ms 0 0 1.00 s 0.0"
  expect late.contains("keeps running with nothing to read after 1,461 bytes, using")
}

// The thread and the verdict in each row.
fn verdicts_in(summary: Str) -> List<Text> {
  rows = summary.lines()[3..].split_where(line => line.is_empty())[0]
  rows.map(
    row => row.split_text("  ")
      .filter(cell => not cell.is_blank())[..2]
      .map(cell => cell.trim())
      .join(": ")
  )
}

test "every finding has a row, with its own verdict" {
  companions: List<Companion> = [
    Companion { name: "worker", habit: :block },
    Companion { name: "worker", habit: :poll(50ms, 20us) },
    Companion { name: "usb", habit: :spin(forever) },
    Companion { name: "lamp", habit: :spin(2s) },
  ]

  expect verdicts_in(summary_of(study_of(Traits { habit: :spin(5ms), companions }))) == [
    "helper: spins briefly",
    "worker: sleeps",
    "worker #2: polls",
    "usb: spins endlessly",
    "lamp: undecided",
  ]
}

test "a row says undecided if any one round differs" {
  var rounds = study_of(Traits { habit: :spin(forever) })
  rounds.insert(each(0..=2), study_of(Traits {})[0])
  summary = summary_of(rounds)
  expect verdicts_in(summary) == ["helper: undecided"] and not summary.contains("keeps running")
}

test "a passing thread that ran is mentioned, and so are the trials that found it" {
  lamp = Companion { name: "helper/lamp", habit: :spin(forever), to: 1 }
  summary = summary_of(study_of(Traits { companions: [lamp] }))
  expect summary.contains("in 2 rounds of 6 trials, and 4 more for a closer look.")
  expect summary.contains("Short-lived threads ran") and not summary.contains("Every thread")
}

test "a poller's explanation mentions a brief spin" {
  var finding = copy analysis.analyze(study_of(Traits { habit: :poll(10ms, 30us) })).findings[0]
  finding.costs.spin_ns = 5e6
  expect explanation(finding) is some(words)
    and words.ends_with("It also stays busy for about 5.00 ms when its input runs out")
}

test "behind a queue, what seems a spin is put down to that" {
  expect summary_of(study_of(Traits { habit: :spin(5ms), is_behind_queue: true })).contains(
    "helper is undecided. It stays busy for about 5.00 ms when its input runs out, but it's fed through another program, so that may be work that it batches when it's behind. Study it alone."
  )

  poller = Traits { habit: :poll(10ms, 30us), per_read: 4ms, is_behind_queue: true }
  finding = analysis.analyze(study_of(poller)).findings[0]
  expect finding.costs.spin_ns > 0.0
  expect explanation(finding) is some(words) and words.ends_with("of a processor")
}

test "polling for a while is explained, and isn't shown as startup or as a spin" {
  traits = Traits { habit: :linger(1ms, each(10us, 200us), 400), startup: 1ms }
  summary = summary_of(study_of(traits))
  expect row_in(summary) == "helper polls 1.00 ms 0 0 0 0.0"
  expect summary.contains(
    "helper keeps waking for a while when its input runs out, and then sleeps. It wakes about 401 times in a long wait.\n"
  )

  expect summary_of(study_of(Traits { ..traits, is_behind_queue: true })).contains(
    "helper is undecided. It wakes about 401 times in a long wait, but it's fed through another program"
  )
}

test "polling that ends in the watch has its idle figures from there" {
  summary = summary_of(study_of(Traits { habit: :linger(1ms, 10us, 900), startup: 1ms }))
  expect row_in(summary) == "helper polls 1.00 ms 0 0 2.00 ms 200.0"
  expect summary.contains("and then sleeps. It wakes about 901 times in a long wait.")
}

test "a spin that begins late is explained, even if it runs into the watch" {
  summary =
    summary_of(study_of(Traits { habit: :spin_late(each(100ms, 300ms), 300ms), startup: 1ms }))
  expect row_in(summary).starts_with("helper undecided 1.00 ms 0 0 ")
  expect summary.contains(
    "helper is undecided. It gets busy once its input has paused, for about 300 ms, which may be a spin, or work that it puts off until then.\n"
  )
}
