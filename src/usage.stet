// What the kernel counts for a thread.

pub data Usage {
  cpu_ns: Size = 0,
  sleeps: Size = 0,       // Voluntary context switches.
  preemptions: Size = 0,  // Involuntary ones, which include sched_yield.
}

pub fn Usage.plus(self, other: Usage) -> Usage {
  Usage {
    cpu_ns: @cpu_ns + other.cpu_ns,
    sleeps: @sleeps + other.sleeps,
    preemptions: @preemptions + other.preemptions,
  }
}

// Returns none if a counter went backward, which one thread's counters never do.
pub fn Usage.since(self, earlier: Usage) -> Usage? {
  Usage {
    cpu_ns: try Size.of(@cpu_ns - earlier.cpu_ns),
    sleeps: try Size.of(@sleeps - earlier.sleeps),
    preemptions: try Size.of(@preemptions - earlier.preemptions),
  }
}

// A Usage for claims to add up, which can't overflow.
pub spec data Tally { cpu_ns: Int, sleeps: Int, preemptions: Int }

pub spec fn Usage.tally(self) -> Tally {
  Tally { cpu_ns: @cpu_ns, sleeps: @sleeps, preemptions: @preemptions }
}

pub spec fn Tally.plus(self, used: Usage) -> Tally {
  Tally {
    cpu_ns: @cpu_ns + used.cpu_ns,
    sleeps: @sleeps + used.sleeps,
    preemptions: @preemptions + used.preemptions,
  }
}

pub spec fn Tally.fits_in(self, used: Usage) -> Bool {
  @cpu_ns <= used.cpu_ns and @sleeps <= used.sleeps and @preemptions <= used.preemptions
}

// A runnable thread is on a processor, or waiting for one.
pub type State = runnable | blocked | exited

// One thread at one moment, with all that it has used so far.
pub data Reading { id: Int, name: Text, usage: Usage, state: State = :blocked }
