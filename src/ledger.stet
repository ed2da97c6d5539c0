// Divides what each thread used in one trial among the trial's phases.
import ./look { Look }
import ./usage { Reading, Tally, Usage }

pub table Phase | is_idle: Bool {
  startup       | false
  working       | false  // Input is queued in the pipe, or has ended.
  gap           | true
  early_watch   | true  // The two halves of the stall's watch.
  late_watch    | true
}

// What was used after startup.
pub data Run {
  working: Usage = Usage {},
  gap: Usage = Usage {},
  early_watch: Usage = Usage {},
  late_watch: Usage = Usage {},

  // How many of the watch's halves ended with the thread runnable. On a crowded machine, it may
  // want to run all through the watch and never get to.
  runnable_halves: Size = 0,
}

pub fn Run.watch(self) -> Usage { @early_watch.plus(@late_watch) }

pub fn Run.idle(self) -> Usage {
  claim result.cpu_ns == @gap.cpu_ns + @early_watch.cpu_ns + @late_watch.cpu_ns

  @gap.plus(@watch())
}

pub fn Run.total(self) -> Usage {
  claim result.cpu_ns == @working.cpu_ns + @gap.cpu_ns + @early_watch.cpu_ns + @late_watch.cpu_ns

  @working.plus(@idle())
}

pub spec fn Run.cpu_ns(self) -> Int {
  @working.cpu_ns + @gap.cpu_ns + @early_watch.cpu_ns + @late_watch.cpu_ns
}

pub data Spent { startup: Usage = Usage {}, run: Run = Run {} }

pub fn Spent.total(self) -> Usage { @startup.plus(@run.total()) }

// The same, with startup counted as work.
pub fn Spent.since_launch(self) -> Run { Run { ..@run, working: @run.working.plus(@startup) } }

pub spec fn Spent.during(self, phase: Phase) -> Usage {
  match phase {
    :startup => @startup
    :working => @run.working
    :gap => @run.gap
    :early_watch => @run.early_watch
    :late_watch => @run.late_watch
  }
}

// The total, stated apart from the code that adds it up.
pub spec fn Spent.tally(self) -> Tally {
  @startup.tally().plus(@run.working).plus(@run.gap).plus(@run.early_watch).plus(@run.late_watch)
}

// Whether `later` has no charge that `earlier` lacks, except to `phase`.
spec fn differs_only_in(phase: Phase, earlier: Spent, later: Spent) -> Bool {
  is_watched = phase is :early_watch | :late_watch
  (is_watched or later.run.runnable_halves == earlier.run.runnable_halves) and every other: Phase {
    other == phase or later.during(other) == earlier.during(other)
  }
}

fn Spent.add(edit self, phase: Phase, used: Usage) {
  match phase {
    :startup => @startup = @startup.plus(used)
    :working => @run.working = @run.working.plus(used)
    :gap => @run.gap = @run.gap.plus(used)
    :early_watch => @run.early_watch = @run.early_watch.plus(used)
    :late_watch => @run.late_watch = @run.late_watch.plus(used)
  }
}

// One thread's history.
pub type Account {
  pub readonly id: Int,
  pub readonly name: Text,
  pub readonly spent: Spent,
  first_sample: Size,
  last_sample_alive: Size?,
  is_name_final: Bool = false,
  used_before_end: Usage = Usage {},  // Of the input.

  // As of its last reading.
  lately_used: Usage = Usage {},
  pub readonly is_runnable: Bool = false,
}

fn Account.blank(id: Int, sample: Size) -> Account {
  Account { id, name: "", spent: Spent {}, first_sample: sample, last_sample_alive: none }
}

// Charges to `phase` whatever the thread has used since its last reading. Returns false if the
// reading can't be this thread's, as when its ID has been reused.
fn Account.charge(edit self, phase: Phase, reading: Reading, sample: Size) -> Bool {
  // Nothing is lost or counted twice.
  claim if result { @spent.total() == reading.usage } else { @spent == old @spent }
  claim result == (reading.usage.since((old @spent).total()) is not none)

  // Work isn't charged to idle time, and startup is charged to nothing else.
  claim if not phase.is_idle { @spent.run.idle() == (old @spent).run.idle() }
  claim if phase is :startup {
    @spent.run == old @spent.run
  } else {
    @spent.startup == old @spent.startup
  }

  claim if result { @is_up_to(reading, old self, phase, sample) } else { self == old self }

  used = reading.usage.since(@spent.total()) else return false
  @spent.add(phase, used)
  @lately_used = used
  @is_runnable = reading.state is :runnable

  // It changes when the thread names itself, or runs another program.
  if not @is_name_final { @name = reading.name }
  if reading.state is not :exited { @last_sample_alive = sample }
  if @is_runnable and phase is :early_watch | :late_watch { @spent.run.runnable_halves += 1 }

  true
}

// Whether this is the account `earlier`, brought up to a reading that ended a stretch of `phase`.
spec fn Account.is_up_to(
  self,
  reading: Reading,
  earlier: Account,
  phase: Phase,
  sample: Size,
) -> Bool {
  is_runnable = reading.state is :runnable
  is_watched = phase is :early_watch | :late_watch
  @spent.tally() == reading.usage.tally()
    and differs_only_in(phase, earlier.spent, @spent)
    and @spent.during(phase).tally() == earlier.spent.during(phase).tally().plus(@lately_used)
    and @spent.run.runnable_halves
      == earlier.spent.run.runnable_halves + if is_runnable and is_watched { 1 } else { 0 }
    and @is_runnable == is_runnable
    and @name == (if earlier.is_name_final { earlier.name } else { reading.name })
    and @is_name_final == earlier.is_name_final
    and @id == earlier.id
    and @first_sample == earlier.first_sample
    and if reading.state is :exited {
      @last_sample_alive == earlier.last_sample_alive
    } else {
      @last_sample_alive == sample
    }
}

// Whether the thread was alive in each of the samples from `first` to `last`.
pub fn Account.lived_through(self, first: Size, last: Size) -> Bool {
  @first_sample <= first and @last_sample_alive is some(sample) and sample >= last
}

// What the thread has used since the input ended.
pub fn Account.final_usage(self) -> Usage {
  @spent.total().since(@used_before_end) else panic("an account only grows")
}

pub type Ledger {
  pub readonly accounts: List<Account>,  // In the order in which the threads were first seen.
  positions: Map<Int, Size>,
  pub readonly samples: Size,  // How many have been recorded. The first is number 1.
}
  // No two threads share an account.
  claim every id, position in @positions {
    position < @accounts.size and @accounts[position].id == id
  }

  claim every account in @accounts { account.first_sample <= @samples }

pub fn Ledger.new() -> Ledger { Ledger { accounts: [], positions: Map(), samples: 0 } }

// Each thread that has been seen keeps the name that it has now.
pub fn Ledger.note_end_of_input(edit self) {
  for edit account in @accounts {
    account.is_name_final = true
    account.used_before_end = account.spent.total()
  }
}

// Records a sample that was taken at the end of a stretch of `phase`.
pub fn Ledger.record(edit self, phase: Phase, readings: [Reading]) {
  claim @samples == old @samples + 1 and @accounts.size >= (old @accounts).size

  // Nothing is charged to another phase, whichever threads come and go.
  claim every position, account in @accounts {
    differs_only_in(phase, (old @accounts).get(position)?.spent else Spent {}, account.spent)
  }

  // A thread that wasn't seen is left alone.
  claim every position, account in old @accounts {
    @accounts[position] == account or any reading in readings { reading.id == account.id }
  }

  // Each thread that was seen is charged all that it has used since its last reading.
  claim if has_distinct_ids(readings) {
    every reading in readings { @has_posted(reading, old self, phase) }
  }

  // No living thread is overlooked.
  claim if has_distinct_ids(readings) {
    every reading in readings {
      reading.state is :exited or any account in @accounts {
        account.id == reading.id and account.lived_through(@samples, @samples)
      }
    }
  }

  @samples += 1
  for index, reading in readings {
    invariant if has_distinct_ids(readings) {
      every done in readings[..index] { @has_posted(done, old self, phase) }
    }

    invariant if has_distinct_ids(readings) {
      every waiting in readings[index..] {
        @positions.get(waiting.id) == (old @positions).get(waiting.id)
          and if @positions.get(waiting.id) is some(position) {
            @accounts[position] == (old @accounts)[position]
          }
      }
    }

    if @positions.get(reading.id) is some(position) {
      if @accounts[position].charge(phase, reading, @samples) { continue }
    }

    var account = Account.blank(reading.id, @samples)
    _ = account.charge(phase, reading, @samples)  // Any reading can follow zero.
    @positions[reading.id] = @accounts.size
    @accounts.push(account)
  }
}

spec fn has_distinct_ids(readings: [Reading]) -> Bool {
  every i in 0..readings.size {
    every j in 0..i { readings[i].id != readings[j].id }
  }
}

// A reading goes to the account that its ID had in `earlier`, unless a counter has gone backward.
// Otherwise it opens a new one.
spec fn Ledger.has_posted(self, reading: Reading, earlier: Ledger, phase: Phase) -> Bool {
  position = @positions.get(reading.id) else return false
  account = @accounts.get(position) else return false
  if earlier.positions.get(reading.id) is some(former)
      and earlier.accounts.get(former) is some(known)
      and known.spent.tally().fits_in(reading.usage) {
    position == former and account.is_up_to(reading, known, phase, @samples)
  } else {
    position >= earlier.accounts.size
      and account.is_up_to(reading, Account.blank(reading.id, @samples), phase, @samples)
  }
}

// Whether a thread exited between these two samples. It ran to do that, but what it used is gone.
pub fn Ledger.lost_thread_between(self, first: Size, last: Size) -> Bool {
  @accounts.any(account => account.last_sample_alive is some(sample) and first <= sample < last)
}

// What each account's thread did between the last two samples, which were `length` apart.
pub fn Ledger.latest_looks(self, length: Duration) -> List<Look> {
  claim result.size == @accounts.size
  claim every position, account in @accounts {
    look = result[position]
    look.length == length
      and if account.last_sample_alive == @samples {
        look.used == account.lately_used and look.ended_runnable == account.is_runnable
      } else {
        look.used == Usage {} and not look.ended_runnable
      }
  }

  @accounts.map(account => if account.last_sample_alive == @samples {
    Look { length, used: account.lately_used, ended_runnable: account.is_runnable }
  } else {
    Look { length }
  })
}
