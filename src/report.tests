import ./fake_helper { Traits, study_of }

test "times" {
  expect [0.0, 0.25, 999.4, 999.6, 12_340.0, 5e6, 1234e9].map(ns => time(ns))
    == ["0", "0.25 ns", "999 ns", "1.00 us", "12.3 us", "5.00 ms", "1234 s"]
}

test "a thread's name can't control the terminal" {
  expect thread_name(Label { name: "a\u{1b}[2J", number: 2 }) == "a\u{fffd}[2J #2"
}

test "the table of trials has a line for each" {
  lines = trials(study_of(Traits { habit: :spin(3ms), startup: 40ms }))
    .lines()
    .map(line => line.words().list().join(" "))
  expect lines.size == 11
  expect lines[8] == "helper drip 2 16 300 ms 43.0 ms 0 45.0 ms 15 0"
}
