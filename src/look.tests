fn look_of(length: Duration, cpu: Duration, sleeps: Size) -> Look {
  Look { length, used: Usage { cpu_ns: cpu.micros() * 1000, sleeps }, ended_runnable: sleeps == 0 }
}

test "nothing differs from itself" (cpu_ms: u16, sleeps: u16, ended_runnable: Bool) {
  look = Look { ..look_of(2s, 1ms * cpu_ms, sleeps), ended_runnable }
  expect not look.differs_from(look)
}

test "sleeping, polling, polling faster and spinning all differ" {
  watches = [Look { length: 2s }, look_of(2s, 1ms, 20), look_of(2s, 1s, 2000), look_of(2s, 2s, 0)]
  (one, other) = (each(0..4), each(0..4))
  expect watches[one].differs_from(watches[other]) == (one != other)
}

test "a glance differs if it has four times the wake-ups, or lacks two that were due" {
  watch = look_of(2s, 1ms, 20)
  expect [83, 84].map(sleeps => look_of(2s, 1ms, sleeps).differs_from(watch)) == [false, true]
  expect [5, 4].map(sleeps => look_of(2s, 1ms, sleeps).differs_from(watch)) == [false, true]
  expect [199ms, 200ms].map(length => Look { length }.differs_from(watch)) == [false, true]
}

test "a spinner that's starved doesn't differ from one that isn't" {
  expect not look_of(2s, 0s, 0).differs_from(look_of(2s, 2s, 0))
  expect look_of(2s, 0s, 0).differs_from(look_of(2s, 1ms, 20))
}
