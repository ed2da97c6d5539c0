// Divides what each thread used in one trial among the trial's phases.
import ./look { Look }
import ./usage { Reading, Usage }

pub table Phase | is_idle: Bool {
  startup       | false
  working       | false  // Input is queued in the pipe, or has ended.
  gap           | true
  early_watch   | true  // The two halves of the stall's watch.
  late_watch    | true
}

// What was used after startup.
pub data Run {
  working: Usage = Usage {},
  gap: Usage = Usage {},
  early_watch: Usage = Usage {},
  late_watch: Usage = Usage {},

  // How many of the watch's halves ended with the thread runnable. On a crowded machine, it may
  // want to run all through the watch and never get to.
  runnable_halves: Size = 0,
}

pub fn Run.watch(self) -> Usage { @early_watch.plus(@late_watch) }

pub fn Run.idle(self) -> Usage {
  claim result.cpu_ns == @gap.cpu_ns + @early_watch.cpu_ns + @late_watch.cpu_ns

  @gap.plus(@watch())
}

pub fn Run.total(self) -> Usage {
  claim result.cpu_ns == @working.cpu_ns + @gap.cpu_ns + @early_watch.cpu_ns + @late_watch.cpu_ns

  @working.plus(@idle())
}

pub data Spent { startup: Usage = Usage {}, run: Run = Run {} }

pub fn Spent.total(self) -> Usage { @startup.plus(@run.total()) }

// The same, with startup counted as work.
pub fn Spent.since_launch(self) -> Run { Run { ..@run, working: @run.working.plus(@startup) } }

fn Spent.add(edit self, phase: Phase, used: Usage) {
  match phase {
    :startup => @startup = @startup.plus(used)
    :working => @run.working = @run.working.plus(used)
    :gap => @run.gap = @run.gap.plus(used)
    :early_watch => @run.early_watch = @run.early_watch.plus(used)
    :late_watch => @run.late_watch = @run.late_watch.plus(used)
  }
}

// One thread's history.
pub type Account {
  pub readonly name: Text,
  pub readonly spent: Spent,
  first_sample: Size,
  last_sample_alive: Size?,

  // As of its last reading.
  lately_used: Usage = Usage {},
  is_runnable: Bool = false,
}

// Charges to `phase` whatever the thread has used since its last reading. Returns false if the
// reading can't be this thread's, as when its ID has been reused.
fn Account.charge(edit self, phase: Phase, reading: Reading, sample: Size) -> Bool {
  // Nothing is lost or counted twice.
  claim if result { @spent.total() == reading.usage } else { @spent == old @spent }
  claim result == (reading.usage.since((old @spent).total()) is not none)

  // Work isn't charged to idle time, and startup is charged to nothing else.
  claim if not phase.is_idle { @spent.run.idle() == (old @spent).run.idle() }
  claim if phase is :startup {
    @spent.run == old @spent.run
  } else {
    @spent.startup == old @spent.startup
  }

  used = reading.usage.since(@spent.total()) else return false
  @spent.add(phase, used)
  @lately_used = used
  @is_runnable = reading.state is :runnable
  @name = reading.name  // It changes when the thread names itself, or runs another program.
  if reading.state is not :exited { @last_sample_alive = sample }
  if @is_runnable and phase is :early_watch | :late_watch { @spent.run.runnable_halves += 1 }

  true
}

// Whether the thread was alive in each of the samples from `first` to `last`.
pub fn Account.lived_through(self, first: Size, last: Size) -> Bool {
  @first_sample <= first and @last_sample_alive is some(sample) and sample >= last
}

pub type Ledger {
  pub readonly accounts: List<Account>,  // In the order in which the threads were first seen.
  positions: Map<Int, Size>,
  pub readonly samples: Size,  // How many have been recorded. The first is number 1.
}

pub fn Ledger.new() -> Ledger { Ledger { accounts: [], positions: Map(), samples: 0 } }

// Records a sample that was taken at the end of a stretch of `phase`.
pub fn Ledger.record(edit self, phase: Phase, readings: [Reading]) {
  @samples += 1
  for reading in readings {
    if @positions.get(reading.id) is some(position) {
      if @accounts[position].charge(phase, reading, @samples) { continue }
    }

    var account = Account {
      name: "",
      spent: Spent {},
      first_sample: @samples,
      last_sample_alive: none,
    }

    _ = account.charge(phase, reading, @samples)  // Any reading can follow zero.
    @positions[reading.id] = @accounts.size
    @accounts.push(account)
  }
}

// What each account's thread did between the last two samples, which were `length` apart.
pub fn Ledger.latest_looks(self, length: Duration) -> List<Look> {
  @accounts.map(account => if account.last_sample_alive == @samples {
    Look { length, used: account.lately_used, ended_runnable: account.is_runnable }
  } else {
    Look { length }
  })
}
