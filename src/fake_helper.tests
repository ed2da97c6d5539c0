// A helper on simulated time, whose true costs are known.
import sim
import ./study { Round, Settings }
import ./subject { Outcome, Subject }
import ./usage { Reading, Usage }

// What it does when it has run out of work.
pub type Habit =
  | block
  | poll(period: Duration, cost: Duration)
  | linger(period: Duration, cost: Duration, times: Size)  // It polls this often, and then blocks.
  | spin(longest: Duration)
  | spin_late(delay: Duration, longest: Duration)  // It blocks before and after.

// It has this habit while it has read at least `from` bytes, and fewer than `to`.
pub data Stage { from: Size, to: Size, habit: Habit }

// A second thread, which does one piece of work that the helper doesn't wait for, even to exit.
pub data Loader {
  work: Duration,
  delay: Duration = 0s,            // It first sleeps this long, as if for a lamp to warm up.
  waits_for_header: Bool = false,  // Otherwise it's started at launch.
  naps: Bool = false,              // It rests for half of every 10 ms while it works.
  then_polls: Bool = false,        // Otherwise it sleeps for good.
}

// A thread that takes no input. It lives while the helper has read at least `from` bytes, and fewer
// than `to`, for no longer than `lifetime`.
pub data Companion {
  name: Text,
  habit: Habit,
  from: Size = 0,
  to: Size? = none,
  lifetime: Duration = forever,
}

pub data Traits {
  habit: Habit = :block,  // Outside any stage.
  stages: List<Stage> = [],

  // It spins endlessly once its waits add up to this, like a loop that never resets select's
  // timeout.
  timeout: Duration = forever,
  startup: Duration = 0s,
  per_byte: Duration = 0s,
  per_read: Duration = 0s,
  nap_every: Duration = forever,  // It sleeps for an instant after each such stretch of work.
  reads_ahead: Bool = false,      // It empties the pipe into its own buffer even while it's busy.
  // Another program empties the pipe for it, and each read takes all that has piled up.
  is_behind_queue: Bool = false,
  pipe_size: Size = 4096,
  quits_after: Size? = none,  // This many bytes.
  ignores_end: Bool = false,
  is_left_behind: Bool = false,  // The program is a script, which exits as soon as the input ends.
  final_name: Text = "helper",   // What it's called once its input has ended.
  loader: Loader? = none,
  companions: List<Companion> = [],
  // Each read starts a thread, which spins until the next or this long.
  waiter_spin: Duration? = none,
  is_wrapped: Bool = false,  // A script runs it, and sleeps until it exits.
}

pub data Workload { startup_ms: u8, per_byte_us: u8, per_read_ms: u8, reads_ahead: Bool }

pub fn Workload.with_habit(self, habit: Habit) -> Traits {
  Traits {
    habit,
    startup: 10ms * @startup_ms,
    per_byte: 1us * @per_byte_us,
    per_read: 1ms * @per_read_ms,
    reads_ahead: @reads_ahead,
  }
}

fn Traits.habit_after(self, bytes: Size, waited: Duration) -> Habit {
  if waited >= @timeout { return :spin(forever) }
  @stages.first_where(stage => stage.from <= bytes < stage.to)?.habit else @habit
}

pub type FakeHelper {
  traits: Traits,
  pub received: List<List<u8>> = [],  // What each copy has read.
  copy_state: State? = none,
}

type State {
  now: MonotonicTime,
  backlog: Duration,
  pipe: List<u8> = [],
  queued_bytes: Size = 0,  // Out of the pipe, and not yet in the backlog.
  has_input_ended: Bool = false,
  idle_for: Duration = 0s,
  waited: Duration = 0s,  // Since launch.
  worked: Duration = 0s,
  cpu: Duration = 0s,
  sleeps: Size = 0,
  has_exited: Bool = false,
  loader_started: MonotonicTime? = none,
  progress: List<Progress> = [],
}

type Progress { bytes_read: Size, time: MonotonicTime }

pub fn FakeHelper.new(traits: Traits) -> FakeHelper { FakeHelper { traits } }

// Plays what the helper has done since it was last looked at.
fn FakeHelper.catch_up(edit self) {
  edit state = @copy_state else panic("it hasn't started")
  edit received = @received[@received.size - 1]
  now = Clock.monotonic()
  while not state.has_exited {
    is_reading = state.backlog == 0s or @traits.reads_ahead
    if not state.pipe.is_empty() and (is_reading or @traits.is_behind_queue) {
      state.queued_bytes += state.pipe.size
      state.idle_for = 0s
      state.loader_started = state.loader_started else state.now
      received.append(replace(edit state.pipe, []))
      state.progress.push(Progress { bytes_read: received.size, time: state.now })
    }

    if state.queued_bytes > 0 and is_reading {
      state.backlog += @traits.per_read + @traits.per_byte * state.queued_bytes
      state.queued_bytes = 0
    }

    has_had_enough = @traits.quits_after is some(most) and received.size >= most
    if state.backlog == 0s
        and (has_had_enough or (state.has_input_ended and not @traits.ignores_end)) {
      state.has_exited = true
    } else if state.now == now {
      return
    } else if state.backlog > 0s {
      work = min(state.backlog, now - state.now)
      state.cpu += work
      state.worked += work
      state.backlog -= work
      state.now += work
    } else {
      until_timeout = if state.waited < @traits.timeout {
        @traits.timeout - state.waited
      } else {
        forever
      }

      habit = @traits.habit_after(received.size, state.waited)
      state.idle(habit, min(now - state.now, until_timeout))
    }
  }
}

fn State.idle(edit self, habit: Habit, time: Duration) {
  from = @idle_for
  to = from + time
  match habit {
    :block => if from == 0s { @sleeps += 1 }
    :poll(period, cost) => {
      polls = to / period - from / period
      @sleeps += polls + if from == 0s { 1 } else { 0 }
      @cpu += cost * polls
    }
    :linger(period, cost, times) => {
      polls = min(to / period, times) - min(from / period, times)
      @sleeps += polls + if from == 0s { 1 } else { 0 }
      @cpu += cost * polls
    }
    :spin(longest) => {
      @cpu += min(to, longest) - min(from, longest)
      if from <= longest < to { @sleeps += 1 }
    }
    :spin_late(delay, longest) => {
      end = delay + longest
      @cpu += to.clamp(delay, end) - from.clamp(delay, end)
      if from == 0s { @sleeps += 1 }
      if from <= end < to { @sleeps += 1 }
    }
  }

  @idle_for = to
  @waited += time
  @now += time
}

fn State.is_running(self, habit: Habit) -> Bool {
  @backlog > 0s or match habit {
    :spin(longest) => @idle_for <= longest
    :spin_late(delay, longest) => delay < @idle_for <= delay + longest
    else => false
  }
}

fn State.read_loader(self, traits: Traits) -> Reading? {
  loader = try traits.loader
  age = @now - (try @loader_started) - loader.delay
  if age < 0s {
    return Reading { id: 99, name: "helper/loader", usage: Usage {} }
  }

  work = min(age, loader.work)
  polls = if loader.then_polls { (age - work) / 20ms } else { 0 }
  naps = if loader.naps { work / 10ms } else { 0 }
  is_working = age < loader.work
  Reading {
    id: 99,
    name: "helper/loader",
    usage: Usage {
      cpu_ns: ((if loader.naps { work / 2 } else { work }) + 10us * polls).micros() * 1000,
      sleeps: naps + if is_working { 0 } else { polls + 1 },
    },
    state: if is_working { :runnable } else { :blocked },
  }
}

fn State.time_of(self, bytes: Size) -> MonotonicTime? {
  @progress.first_where(step => step.bytes_read >= bytes)?.time
}

// This includes those that have exited.
fn State.read_companions(self, traits: Traits) -> List<Reading> {
  var readings = List<Reading>()
  for id, companion in traits.companions {
    started = @time_of(companion.from) else continue
    ended = if companion.to is some(bytes) { @time_of(bytes) } else { none }
    var own = State { now: started, backlog: 0s }
    age = min((ended else @now) - started, companion.lifetime)
    own.idle(companion.habit, age)
    readings.push(Reading {
      id,
      name: companion.name,
      usage: Usage { cpu_ns: own.cpu.micros() * 1000, sleeps: own.sleeps },
      state: if ended is not none or age == companion.lifetime {
        :exited
      } else if own.is_running(companion.habit) {
        :runnable
      } else {
        :blocked
      },
    })
  }

  readings + @read_waiters(traits)
}

fn State.read_waiters(self, traits: Traits) -> List<Reading> {
  longest = traits.waiter_spin else return []
  List.filled_by(@progress.size, index => {
    next_read = @progress.get(index + 1)?.time
    age = min((next_read else @now) - @progress[index].time, longest)
    Reading {
      id: 1000 + index,
      name: "helper/waiter",
      usage: Usage { cpu_ns: age.micros() * 1000 },
      state: if next_read is none and age < longest { :runnable } else { :exited },
    }
  })
}

fn FakeHelper.state(edit self) -> State {
  @catch_up()
  @copy_state else panic("it hasn't started")
}

const script_id = 98

pub FakeHelper is Subject {
  fn start(edit self) -> Subject.start {
    now = Clock.monotonic()
    loader_started = if @traits.loader?.waits_for_header == true { none } else { some(now) }
    launch = Progress { bytes_read: 0, time: now }
    @copy_state = State { now, backlog: @traits.startup, loader_started, progress: [launch] }
    @received.push([])
    :started
  }

  fn write(edit self, bytes: [u8]) -> Size {
    accepted = bytes.first_items(@traits.pipe_size - @state().pipe.size)
    if edit @copy_state is some(state) { state.pipe.extend(accepted) }
    accepted.size
  }

  fn is_drained(edit self) -> Bool { @state().pipe.is_empty() }

  fn end_input(edit self) {
    @catch_up()
    if edit @copy_state is some(state) { state.has_input_ended = true }
  }

  fn has_exited(edit self) -> Subject.has_exited {
    state = @state()
    :ok(state.has_exited or (@traits.is_left_behind and state.has_input_ended))
  }

  fn read_threads(edit self) -> Subject.read_threads {
    state = @state()
    if state.has_exited { return :ok([]) }

    naps = state.worked / @traits.nap_every
    usage = Usage { cpu_ns: state.cpu.micros() * 1000, sleeps: state.sleeps + naps }
    habit = @traits.habit_after(@received[@received.size - 1].size, state.waited)
    var readings: List<Reading> = [
      Reading {
        id: 100 + @received.size,
        name: if state.has_input_ended { @traits.final_name } else { "helper" },
        usage,
        state: if state.is_running(habit) { :runnable } else { :blocked },
      },
    ]
    if @traits.is_wrapped {
      readings.insert(0, Reading { id: script_id, name: "sh", usage: Usage {} })
    }

    if state.read_loader(@traits) is some(loader) { readings.push(loader) }
    :ok(readings + state.read_companions(@traits).filter(reading => reading.state is not :exited))
  }

  // The script keeps the pipe open, even if the helper is behind a queue.
  fn find_pipe_holders(self, threads: [Int]) -> Subject.find_pipe_holders {
    :ok(Set.of(threads.filter(id => id == script_id or not @traits.is_behind_queue)))
  }

  fn finish(edit self) -> Subject.finish {
    state = @state()
    loader_ns = state.read_loader(@traits)?.usage.cpu_ns else 0
    companions_ns = state.read_companions(@traits).sum(reading => reading.usage.cpu_ns)
    cpu_ns = state.cpu.micros() * 1000 + loader_ns + companions_ns
    :ok(Outcome { ending: :exited(0), cpu_ns })
  }
}

pub const quick_settings = Settings {
  rounds: 2,
  arrivals: 16,
  settle: 500ms,
  watch: 2s,
  patience: 1h,
}

// 1,801 bytes leave 1,700 after the opening.
pub const recording: List<u8> = List.filled_by(1801, index => u8(index % 251))

pub fn study_of(
  traits: Traits,
  settings: Settings = quick_settings,
  input: [u8] = recording,
) -> List<Round> {
  sim.set_max_delay(0ms)  // The tests compare exact times.
  with Subject = FakeHelper(traits) {
    study.run(input, settings, _ => {})
  }
}
