import ./fake_helper { Traits, study_of }

test "a program is cleared only if its threads sleep" {
  expect analyze(study_of(Traits { per_byte: 1ms })).conclusion() == :all_sleep
  expect analyze(study_of(Traits { habit: :spin(5ms) })).conclusion() == :wasteful
}

test "one round that differs leaves a thread unclassified" {
  rounds = study_of(Traits { habit: :spin(forever) }) + study_of(Traits {})[..1]
  analysis = analyze(rounds)
  expect analysis.findings[0].by_round == [:spins_endlessly, :spins_endlessly, :sleeps]
  expect analysis.findings[0].habit() is none and analysis.conclusion() == :inconclusive
}

test "a passing thread that runs in the watch isn't overlooked" {
  var rounds = study_of(Traits {})
  rounds[1].stall.watch_cpu_ns += 1000
  expect analyze(rounds).conclusion() == :inconclusive
}

test "the time of a thread that can't be compared is still shown" {
  var rounds = study_of(Traits { startup: 30ms })
  rounds[0].drip.threads = Map()
  analysis = analyze(rounds)
  expect analysis.findings.is_empty() and analysis.others_ns == 30e6
  expect analysis.conclusion() == :inconclusive
}
