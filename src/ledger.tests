fn reading(id: Int, cpu_ns: Size, name: Str = "helper") -> Reading {
  Reading { id, name, usage: Usage { cpu_ns } }
}

test "each phase is charged what was used since the sample before" (steps: List<(Phase, u16)>) {
  var ledger = Ledger(), counter: Size = 0
  ledger.record(:startup, [reading(5, 0)])
  for (phase, used) in steps {
    counter += used
    ledger.record(phase, [reading(5, counter)])
  }

  expected = Phase.all.map(phase => steps.filter(step => step.0 == phase).sum(step => Int(step.1)))
  Spent { startup, run } = ledger.accounts[0].spent
  charged = [startup, run.working, run.gap, run.early_watch, run.late_watch]
  expect charged.map(usage => Int(usage.cpu_ns)) == expected
}

test "a thread keeps its account when it's renamed, and a reused ID gets a new one" {
  var ledger = Ledger()
  ledger.record(:startup, [reading(5, 10, "sh")])
  ledger.record(:working, [reading(5, 30, "helper")])
  ledger.record(:gap, [reading(5, 4, "sleep")])
  ledger.record(:gap, [reading(5, 6, "sleep")])
  expect ledger.accounts.map(account => "{account.name} {account.spent.total().cpu_ns}")
    == ["helper 30", "sleep 6"]
}

test "a thread doesn't live through samples before it starts, or after it exits" {
  var ledger = Ledger()
  ledger.record(:working, [reading(1, 0), reading(2, 0), reading(3, 0)])
  ledger.record(:working, [
    reading(1, 0),
    Reading { ..reading(2, 0), state: :exited },
    reading(4, 0),
  ])
  expect ledger.accounts.map(account => account.lived_through(1, 2)) == [true, false, false, false]
  expect ledger.accounts.map(account => account.lived_through(2, 2)) == [true, false, false, true]
}

test "a thread that's kept waiting for a processor is noticed in the watch" (phase: Phase) {
  var ledger = Ledger()
  ledger.record(phase, [Reading { ..reading(1, 0), state: :runnable }, reading(2, 0)])
  expect ledger.accounts.map(account => account.spent.run.runnable_halves)
    == [if phase is :early_watch | :late_watch { 1 } else { 0 }, 0]
}

test "a look covers only the last stretch, and a thread that has gone did nothing in it" {
  var ledger = Ledger()
  ledger.record(:startup, [reading(1, 10), Reading { ..reading(2, 10), state: :runnable }])
  ledger.record(:gap, [Reading { ..reading(1, 14), state: :runnable }])
  expect ledger.latest_looks(1s)
    == [Look { length: 1s, used: Usage { cpu_ns: 4 }, ended_runnable: true }, Look { length: 1s }]
}
