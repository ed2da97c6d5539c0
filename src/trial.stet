// Runs the program once, feeding it the recording as a plan says.
//
// A pause starts only when the program has emptied the pipe. So a slow program gets the same
// separate arrivals as a quick one, and no pause is spent on input that's waiting in the pipe.
import tasks
import ./ledger { Ledger, Phase, Run, Spent }
import ./look { Look }
import ./plan { Pause, Plan, opening_arrivals }
import ./subject { Ending, Outcome, Subject }
import ./usage { Usage }

// Identifies a thread from one trial to the next. `number` tells apart those with the same name.
pub data Label { name: Text, number: Size = 1 }

pub data Times {
  startup: Duration = 0s,  // Until the program had taken the opening.
  run: Duration = 0s,      // From the end of startup to the exit, including the two below.
  gaps: Duration = 0s,
  watch: Duration = 0s,
}

// What the threads did during one pause.
pub data Glance {
  after_bytes: Size,
  length: Duration,
  threads: Map<Label, Look>,
  cpu_ns: Size,       // For all threads, whether or not they lasted.
  lost_thread: Bool,  // One exited, and took its last stretch with it.
}

// A thread that hadn't been started did nothing.
pub fn Glance.at(self, label: Label) -> Look { @threads.get(label) else Look { length: @length } }

pub fn Glance.is_quiet(self) -> Bool {
  @cpu_ns == 0 and not @lost_thread and @threads.all((_, look) => look.is_quiet())
}

// A thread that's only started by the first bytes doesn't wait for them at all.
pub fn Glance.differs_from(self, watch: Glance, label: Label) -> Bool {
  (@after_bytes > 0 or @threads.has(label)) and @at(label).differs_from(watch.at(label))
}

// Whether any thread ran, besides these, which have to be ones that lasted.
pub fn Glance.others_ran(self, labels: [Label]) -> Bool {
  @lost_thread or @cpu_ns > labels.sum(label => @at(label).used.cpu_ns)
}

// Where a trial stalled, and which of its lasting threads were there all through the watch.
pub data Watched { after_bytes: Size, threads: List<Label>, lost_thread: Bool = false }

pub data Trial {
  opening_bytes: Size,
  bytes: Size,     // After the opening.
  arrivals: Size,  // After the opening.
  times: Times,
  threads: Map<Label, Spent>,  // Those that lasted until the last arrival.
  watch_cpu_ns: Size,          // For all threads, whether or not they lasted.
  settle: Glance,              // The pause after the opening.
  glances: List<Glance>,
  long_gaps: List<Glance>,

  // What each thread used once the last arrival had been taken.
  final_usage: Map<Label, Usage>,
  watched: Watched?,

  // The threads whose process had the pipe open before the last arrival. That's only looked up
  // after a glance, since the delay would spoil a trial that's meant to have none.
  pipe_holders: List<Label>,
  outcome: Outcome,
}

pub fn Trial.spent_by(self, label: Label) -> Spent {
  @threads.get(label) else panic("only threads that lasted in every trial are compared")
}

pub fn Trial.final_sleeps_of(self, label: Label) -> Size {
  @final_usage.get(label)?.sleeps else panic("only threads that lasted in every trial are compared")
}

// How many more writes than arrivals the recording takes.
pub fn Trial.pipefuls(self) -> Size { (@opening_bytes + @bytes) / pipe_bytes }

// What a thread used after startup, and since launch. For claims, a missing thread used nothing.
pub spec fn Trial.run_of(self, label: Label) -> Run { @threads.get(label)?.run else Run {} }

pub spec fn Trial.total_ns(self, label: Label) -> Int {
  (@threads.get(label)?.startup.cpu_ns else 0) + @run_of(label).cpu_ns()
}

pub fn Trial.watch(self) -> Glance {
  claim result.after_bytes == @watched?.after_bytes
  claim result.lost_thread == @watched?.lost_thread
  claim result.length == @times.watch and result.cpu_ns == @watch_cpu_ns
  claim every label: Label {
    (look, run) = (result.at(label), @run_of(label))
    look.length == @times.watch
      and look.used.tally() == run.early_watch.tally().plus(run.late_watch)
      and look.ended_runnable == (run.runnable_halves == 2)
  }

  watched = @watched else panic("only a stall has a watch")
  var threads = Map<Label, Look>()
  for label, spent in @threads {
    ended_runnable = spent.run.runnable_halves == 2
    threads[label] = Look { length: @times.watch, used: spent.run.watch(), ended_runnable }
  }

  Glance {
    after_bytes: watched.after_bytes,
    length: @times.watch,
    threads,
    cpu_ns: @watch_cpu_ns,
    lost_thread: watched.lost_thread,
  }
}

// What the program used beyond these threads' samples. The kernel's total leaves out children that
// nobody waited for, so it can be less than the samples show.
pub fn Trial.cpu_ns_outside(self, labels: [Label]) -> Size {
  claim result == @rest_ns(labels)

  max(@outcome.cpu_ns - labels.sum(label => @spent_by(label).total().cpu_ns), 0)
}

pub spec fn Trial.rest_ns(self, labels: [Label]) -> Int {
  max(@outcome.cpu_ns - labels.sum(label => @total_ns(label)), 0)
}

pub type TrialError =
  | left_early(Ending)
  | stopped_reading(patience: Duration)
  | did_not_exit(patience: Duration)
  | left_work_running(patience: Duration)
  | refused(reason: Text)  // By the operating system.

// The pipe is checked this often at first, so that a gapless trial leaves a program that spins
// between arrivals almost no time to do so.
const shortest_nap = 20us
const longest_nap = 1ms

// A large arrival takes several writes. Every trial starts a new one at each multiple of the pipe's
// size, so that two trials differ in their writes only by how many arrivals they have.
const pipe_bytes = 65_536

// A Glance whose threads have no labels yet. Its looks are in the order of the ledger's accounts.
type RawGlance { after_bytes: Size, length: Duration, looks: List<Look>, lost_thread: Bool }

fn RawGlance.labeled(self, positions: Map<Label, Size>) -> Glance {
  claim result.after_bytes == @after_bytes and result.length == @length
  claim result.lost_thread == @lost_thread
  claim every label, position in positions { result.threads.get(label) == @looks.get(position) }
  claim every look in @looks { result.cpu_ns >= look.used.cpu_ns }

  var threads = Map<Label, Look>()
  for label, position in positions {
    if @looks.get(position) is some(look) { threads[label] = look }
  }

  cpu_ns = @looks.sum(look => look.used.cpu_ns)
  Glance { after_bytes: @after_bytes, length: @length, threads, cpu_ns, lost_thread: @lost_thread }
}

type WatchStart { after_bytes: Size, sample: Size }

type Recorder {
  ledger: Ledger,
  times: Times,
  run_started: MonotonicTime,
  watch_start: WatchStart? = none,
  settle: RawGlance? = none,
  glances: List<RawGlance> = [],
  long_gaps: List<RawGlance> = [],
  pipe_holders: Set<Int> = Set(),
}

pub fn run(recording: [u8], plan: Plan, patience: Duration) -> Trial {
  require recording.size == plan.size

  // Each write carries on from where the last one stopped, and together they're the recording.
  claim before Subject.write(bytes) { recording[bytes_written()..].starts_with(bytes) }

  claim if succeeds { bytes_written() == recording.size }

  // They all go to one new copy of the program, which takes the last of them before its input ends.
  claim Subject.start.calls.size <= 1
  claim before Subject.write(_) {
    Subject.start returned :started and not Subject.end_input called
  }

  claim before Subject.end_input() {
    bytes_written() == recording.size
      and after Subject.write(_) returned _ { Subject.is_drained returned true }
  }

  // Time is only charged as idle while the pipe is open, and has been seen empty since the last
  // write.
  claim before Ledger.record(_, phase, _) {
    if phase.is_idle {
      not Subject.end_input called
        and after Subject.write(_) returned _ { Subject.is_drained returned true }
    }
  }

  // Nothing that's used on input after the opening is charged to startup.
  claim before Ledger.record(_, phase, _) {
    if phase is :startup { bytes_written() <= plan.opening_end() }
  }

  // What's used from launch, and from the first byte until the opening has settled, is charged to
  // nothing else.
  claim before Ledger.record(_, phase, _) {
    if phase is not :startup {
      has_settled_after(if bytes_written() == 0 { 0 } else { plan.opening_end() })
    }
  }

  // A pause is put down to the place in the recording where it really came.
  claim before Recorder.pause(_, _, sent) { sent == bytes_written() }

  claim if succeeds {
    last Recorder.to_trial returned made and identical(made, result)
  }

  start()
  launched = Clock.monotonic()
  var recorder = Recorder { ledger: Ledger(), times: Times {}, run_started: launched }
  var sent: Size = 0, last_arrival_sample: Size = 0
  for index, arrival in plan.arrivals {
    invariant sent == bytes_written()
    invariant sent == if index == 0 { 0 } else { plan.arrivals[index - 1].end }
    invariant index <= opening_arrivals or has_settled_after(plan.opening_end())

    if index == opening_arrivals { recorder.times.startup = Clock.monotonic() - launched }
    for done, pause in arrival.pauses {
      invariant if index > opening_arrivals {
        has_settled_after(plan.opening_end())
      } else {
        done == 0 or has_settled_after(sent)
      }

      recorder.pause(pause, sent)
    }

    if index == plan.arrivals.size - 1 {
      recorder.sample(:working)
      last_arrival_sample = recorder.ledger.samples
      if arrival.pauses.last() is some(:glance(_)) { recorder.find_pipe_holders() }
    }

    while sent < arrival.end {
      invariant sent == bytes_written() and sent <= arrival.end

      end = min(arrival.end, (sent / pipe_bytes + 1) * pipe_bytes)
      written = Subject.write(recording[sent..end])
      sent += written
      wait_until_drained(patience)
    }
  }

  // A script may replace itself with its last command, which never waited for input.
  recorder.sample(:working)
  recorder.ledger.note_end_of_input()
  Subject.end_input()
  recorder.sample_until_done(last_arrival_sample, patience)
  recorder.times.run = Clock.monotonic() - recorder.run_started
  recorder.to_trial(plan, last_arrival_sample, finish())
}

spec fn bytes_written() -> Int { Subject.write.calls.sum(call => call.result else 0) }

spec fn has_settled_after(bytes: Int) -> Bool {
  any Recorder.pause(_, pause, sent) returned _ { pause is :settle(_) and sent == bytes }
}

// A pause first takes a sample to close the stretch before it, and then one after each of its
// sleeps. These are the phases of those samples, and how long it sleeps before each.
spec fn samples_in(pause: Pause) -> [(Phase, Duration)] {
  match pause {
    :settle(length) => [(:startup, 0s), (:startup, length)]
    :gap(length) | :long_gap(length) | :glance(length) => [(:working, 0s), (:gap, length)]
    :stall(wind_down, watch) => [
      (:working, 0s),
      (:gap, wind_down),
      (:early_watch, watch / 2),
      (:late_watch, watch / 2),
    ]
  }
}

fn Recorder.pause(edit self, pause: Pause, sent: Size) {
  // The stretch in which input was queued is closed before any idle one begins.
  claim before Ledger.record(_, phase, _) {
    if phase.is_idle { Ledger.record(phase: :working) called }
  }

  // Each part of the pause is slept in full, and charged to its own phase.
  claim if succeeds { Ledger.record.calls.size == samples_in(pause).size }
  claim before Ledger.record(_, phase, _) {
    taken = Ledger.record.calls.size
    samples_in(pause).get(taken) is some((expected, length))
      and phase == expected
      and sleep.calls.size == taken
      and (taken == 0 or (last sleep(slept) returned _ and slept == length))
  }

  // A glance is kept, and a watch is known to begin two samples before it ends.
  claim if succeeds and pause is :glance(_) {
    @glances.last() is some(glance)
      and @glances == old @glances + [glance]
      and glance.after_bytes == sent
      and glance.looks == @ledger.latest_looks(glance.length)
  }

  claim if succeeds and pause is :stall(_, _) {
    @watch_start is some(began)
      and began.after_bytes == sent
      and began.sample == @ledger.samples - 2
  }

  match pause {
    :settle(length) => {
      @sample(:startup)
      @settle = @glance(length, :startup, sent)
      @run_started = Clock.monotonic()
    }
    :gap(length) => {
      @sample(:working)
      @times.gaps += @rest(length, :gap)
    }
    :long_gap(length) => {
      @sample(:working)
      gap = @glance(length, :gap, sent)
      @times.gaps += gap.length
      @long_gaps.push(gap)
    }
    :stall(wind_down, watch) => {
      @sample(:working)
      @times.gaps += @rest(wind_down, :gap)
      @watch_start = WatchStart { after_bytes: sent, sample: @ledger.samples }
      @times.watch += @rest(watch / 2, :early_watch)
      @times.watch += @rest(watch / 2, :late_watch)
    }
    :glance(length) => {
      @sample(:working)
      glance = @glance(length, :gap, sent)
      @times.gaps += glance.length
      @glances.push(glance)
    }
  }
}

// Sleeps, charges what the threads used meanwhile to `phase`, and returns how long it really took.
fn Recorder.rest(edit self, length: Duration, phase: Phase) -> Duration {
  began = Clock.monotonic()
  sleep(length)
  @sample(phase)
  Clock.monotonic() - began
}

fn Recorder.glance(edit self, planned: Duration, phase: Phase, after_bytes: Size) -> RawGlance {
  first = @ledger.samples
  length = @rest(planned, phase)
  lost_thread = @ledger.lost_thread_between(first, @ledger.samples)
  RawGlance { after_bytes, length, looks: @ledger.latest_looks(length), lost_thread }
}

fn Recorder.sample(edit self, phase: Phase) {
  claim before Ledger.record(_, _, readings) {
    last Subject.read_threads returned answer and answer is :ok(fresh) and fresh == readings
  }

  match Subject.read_threads() {
    :ok(readings) => @ledger.record(phase, readings)
    :failed(reason) => fail TrialError.refused(reason)
    :timed_out | :canceled | :malformed => fail NoAnswer {}
  }
}

fn Recorder.find_pipe_holders(edit self) {
  now = @ledger.samples
  living = @ledger.accounts.filter(account => account.lived_through(now, now))
  match Subject.find_pipe_holders(living.map(account => account.id)) {
    :ok(holders) => @pipe_holders = holders
    :failed(reason) => fail TrialError.refused(reason)
    :timed_out | :canceled | :malformed => fail NoAnswer {}
  }
}

// A thread's counters vanish with it, so they're read often while it works off any backlog.
fn Recorder.sample_until_done(edit self, last_arrival_sample: Size, patience: Duration) {
  deadline = Clock.monotonic() + patience
  loop {
    // This is asked first, since the program's last act may be to pass input on.
    has_exited = program_has_exited()
    @sample(:working)
    if has_exited and not @may_have_backlog(last_arrival_sample) { return }
    if Clock.monotonic() > deadline {
      fail if has_exited {
        TrialError.left_work_running(patience)
      } else {
        TrialError.did_not_exit(patience)
      }
    }

    sleep(longest_nap)
  }
}

// Whether a thread that lasted is still running. If it were killed now, the work that it had left
// would seem to be the cost of pauses. But one that didn't rest while startup settled may never
// stop.
fn Recorder.may_have_backlog(self, last_arrival_sample: Size) -> Bool {
  settling = (@settle else panic("every plan settles")).looks
  for position, account in @ledger.accounts {
    if account.is_runnable
        and account.lived_through(last_arrival_sample, @ledger.samples)
        and not (settling.get(position) is some(look) and look.was_busy(percent: 90)) {
      return true
    }
  }

  false
}

fn Recorder.to_trial(self, plan: Plan, last_arrival_sample: Size, outcome: Outcome) -> Trial {
  // Each thread that lasted is there with its own account, and no other thread is.
  claim every position, account in @ledger.accounts {
    if account.lived_through(last_arrival_sample, last_arrival_sample) {
      any label, spent in result.threads {
        @is_label_of(label, position, last_arrival_sample) and spent == account.spent
      }
    }
  }

  claim every label, spent in result.threads {
    any position, account in @ledger.accounts {
      @is_label_of(label, position, last_arrival_sample) and spent == account.spent
    }
  }

  // Whatever ran in the watch is counted, even if it didn't last.
  claim every account in @ledger.accounts {
    result.watch_cpu_ns
      >= account.spent.run.early_watch.cpu_ns + account.spent.run.late_watch.cpu_ns
  }

  // So is a thread that was there when the watch began, and gone when it ended.
  claim if @watch_start is some(began) {
    every account in @ledger.accounts {
      if account.lived_through(began.sample, began.sample)
          and not account.lived_through(began.sample, began.sample + 2) {
        result.watched?.lost_thread == true
      }
    }
  }

  // Each glance shows a thread under the label that its account has.
  claim result.glances.size == @glances.size
  claim every index, glance in @glances {
    every label, _ in result.threads {
      any position in 0..@ledger.accounts.size {
        @is_label_of(label, position, last_arrival_sample)
          and result.glances[index].threads.get(label) == glance.looks.get(position)
      }
    }
  }

  // A thread that was there from the start of the watch is known to have been watched.
  claim if @watch_start is some(began) {
    result.watched is some(watched)
      and watched.after_bytes == began.after_bytes
      and every position, account in @ledger.accounts {
        if account.lived_through(began.sample, began.sample)
            and account.lived_through(last_arrival_sample, last_arrival_sample) {
          any label in watched.threads { @is_label_of(label, position, last_arrival_sample) }
        }
      }
  }

  // A thread is only said to have had the pipe if it was found to.
  claim every label in result.pipe_holders {
    any position, account in @ledger.accounts {
      @is_label_of(label, position, last_arrival_sample) and @pipe_holders.has(account.id)
    }
  }

  opening_bytes = plan.opening_end()
  positions = @threads_lasting_until(last_arrival_sample)
  Trial {
    opening_bytes,
    bytes: plan.size - opening_bytes,
    arrivals: plan.arrivals.size - opening_arrivals,
    times: @times,
    threads: Map.of_pairs(
      positions.map((label, position) => (label, @ledger.accounts[position].spent))
    ),
    watch_cpu_ns: @ledger.accounts.sum(account => account.spent.run.watch().cpu_ns),
    settle: (@settle else panic("every plan settles")).labeled(positions),
    glances: @glances.map(glance => glance.labeled(positions)),
    long_gaps: @long_gaps.map(gap => gap.labeled(positions)),
    final_usage: Map.of_pairs(
      positions.map((label, position) => (label, @ledger.accounts[position].final_usage()))
    ),
    watched: @watched(positions),
    pipe_holders: positions.filter_map((label, position) => {
      if @pipe_holders.has(@ledger.accounts[position].id) { some(label) } else { none }
    }),
    outcome,
  }
}

// Whether the thread at `position` was alive in sample `last`, and `label` has its name and its
// place among the namesakes that were too.
spec fn Recorder.is_label_of(self, label: Label, position: Int, last: Size) -> Bool {
  account = @ledger.accounts.get(position) else return false
  account.lived_through(last, last)
    and label.name == account.name
    and label.number == 1 + @namesakes_before(position, label.name, last)
}

spec fn Recorder.namesakes_before(self, position: Int, name: Str, last: Size) -> Int {
  @ledger.accounts.first_items(position)
    .count(account => account.name == name and account.lived_through(last, last))
}

// Returns the positions of their accounts.
fn Recorder.threads_lasting_until(self, last: Size) -> Map<Label, Size> {
  // No thread that lasted is dropped, or has its label taken by another.
  claim every position, account in @ledger.accounts {
    if account.lived_through(last, last) {
      any _, kept in result { kept == position }
    }
  }

  claim every label, position in result { @is_label_of(label, position, last) }

  var threads = Map<Label, Size>(), namesakes = Map<Text, Size>()
  for position, account in @ledger.accounts {
    invariant every name: Text {
      (namesakes.get(name) else 0) == @namesakes_before(position, name, last)
    }

    invariant every label, kept in threads {
      @is_label_of(label, kept, last) and label.number <= (namesakes.get(label.name) else 0)
    }

    invariant every done in 0..position {
      if @ledger.accounts[done].lived_through(last, last) {
        any _, kept in threads { kept == done }
      }
    }

    if not account.lived_through(last, last) { continue }

    edit number = namesakes.get_or_insert(account.name, 0)
    number += 1
    threads[Label { name: account.name, number }] = position
  }

  threads
}

fn Recorder.watched(self, positions: Map<Label, Size>) -> Watched? {
  proved require every _, position in positions { position < @ledger.accounts.size }
  claim (result is none) == (@watch_start is none)
  claim if @watch_start is some(began) {
    result?.lost_thread == @ledger.lost_thread_between(began.sample, began.sample + 2)
  }

  claim if result is some(watched) and @watch_start is some(began) {
    watched.after_bytes == began.after_bytes and every label: Label {
      watched.threads.has(label)
        == (positions.get(label) is some(position)
          and @ledger.accounts[position].lived_through(began.sample, began.sample))
    }
  }

  WatchStart { after_bytes, sample } = try @watch_start
  threads = positions.filter_map((label, position) => {
    if @ledger.accounts[position].lived_through(sample, sample) { some(label) } else { none }
  })

  Watched { after_bytes, threads, lost_thread: @ledger.lost_thread_between(sample, sample + 2) }
}

fn wait_until_drained(patience: Duration) {
  began = Clock.monotonic()
  loop {
    // This is asked first, since a program may take its last byte and exit between the two.
    has_exited = program_has_exited()
    if Subject.is_drained() { return }
    if has_exited { fail TrialError.left_early(finish().ending) }

    waited = Clock.monotonic() - began
    if waited > patience { fail TrialError.stopped_reading(patience) }
    sleep((waited / 20).clamp(shortest_nap, longest_nap))
  }
}

fn sleep(length: Duration) {
  if tasks.sleep(length) is not :woke { fail NoAnswer {} }
}

fn start() {
  match Subject.start() {
    :started => {}
    :failed(reason) => fail TrialError.refused(reason)
    :timed_out | :canceled | :malformed => fail NoAnswer {}
  }
}

fn program_has_exited() -> Bool {
  match Subject.has_exited() {
    :ok(answer) => answer
    :failed(reason) => fail TrialError.refused(reason)
    :timed_out | :canceled | :malformed => fail NoAnswer {}
  }
}

fn finish() -> Outcome {
  match Subject.finish() {
    :ok(outcome) => outcome
    :failed(reason) => fail TrialError.refused(reason)
    :timed_out | :canceled | :malformed => fail NoAnswer {}
  }
}
