import ./fake_helper { Companion, Loader, Stage, Traits, Workload, study_of }

test "a program is cleared only if its threads sleep" {
  expect analyze(study_of(Traits { per_byte: 1ms })).conclusion() == :all_sleep
  expect analyze(study_of(Traits { habit: :spin(5ms) })).conclusion() == :wasteful
}

test "one round that differs leaves a thread unclassified" {
  rounds = study_of(Traits { habit: :spin(forever) }) + study_of(Traits {})[..1]
  analysis = analyze(rounds)
  expect analysis.findings[0].by_round == [:spins_endlessly, :spins_endlessly, :sleeps]
  expect analysis.findings[0].habit() is none and analysis.conclusion() == :inconclusive
}

test "a passing thread that runs in the watch isn't overlooked" {
  var rounds = study_of(Traits {})
  rounds[1].stall.watch_cpu_ns += 1000
  expect analyze(rounds).conclusion() == :inconclusive
}

test "the time of a thread that can't be compared is still shown" {
  var rounds = study_of(Traits { startup: 30ms })
  rounds[0].drip.threads = Map()
  analysis = analyze(rounds)
  expect analysis.findings.is_empty() and analysis.others_ns == 30e6
  expect analysis.conclusion() == :inconclusive
}

fn finding_of(name: Str, traits: Traits) -> Finding {
  analyze(study_of(traits)).findings.first_where(finding => finding.label.name == name)
    else panic("it lasted")
}

// In tenths of a second. Work that fills every trial can't be told from an endless spin.
type LoadTime = Int where 0 <= it <= 29

test "startup is never called spinning, wherever it ends" (
  tenths: LoadTime,
  waits_for_header: Bool,
  then_polls: Bool,
  main_startup_ms: u8,
) {
  loader = Loader { work: 100ms * tenths, waits_for_header, then_polls }
  finding = finding_of("helper/loader", Traits { loader, startup: 1ms * main_startup_ms })
  expect not finding.by_round.any(habit => habit is some(:spins_briefly | :spins_endlessly))
  expect finding.habit() is none or finding.costs.spin_ns == 0.0
  if loader.work < 500ms {
    expect finding.habit() == if then_polls { :polls } else { :sleeps }
  }
}

// From best to worst.
type Way = sleeps | spins_briefly | polls | spins_endlessly

table acted_out(way: Way) -> fake_helper.Habit {
  :sleeps          => :block
  :spins_briefly   => :spin(300ms)
  :polls           => :poll(50ms, 20us)
  :spins_endlessly => :spin(forever)
}

test "the verdict is the worse of the wait for the first byte and the later ones" (
  workload: Workload,
) {
  first: Way = each(:sleeps, :polls, :spins_endlessly)  // A brief spin there counts as startup.
  later = each(Way.all)
  finding = finding_of("helper", Traits {
    ..workload.with_habit(acted_out(later)),
    reads_ahead: false,                      // So that startup comes before the first read.
    per_read: 100us * workload.per_read_ms,  // So that work doesn't dwarf a brief spin.
    stages: [Stage { from: 0, to: 1, habit: acted_out(first) }],
  })

  expect finding.habit()?.name == Way.all[max(Int(first), Int(later))].name
}

// The recording has 1,801 bytes.
const quarter = 451
type StageStart = Int where 0 <= it <= 1801 - quarter

test "an endless spin in any quarter is found there, and isn't shown as startup" (
  from: StageStart,
  more_bytes: u8,
  elsewhere: Way,
  workload: Workload,
) {
  stage = Stage { from, to: from + quarter + more_bytes, habit: :spin(forever) }
  traits = Traits {
    ..workload.with_habit(acted_out(elsewhere)),
    reads_ahead: false,
    stages: [stage],
  }

  finding = finding_of("helper", traits)
  expect finding.habit() == :spins_endlessly and finding.costs.per_second_ns == 1e9

  if elsewhere is :spins_endlessly {
    expect finding.after_bytes is none
  } else {
    expect finding.after_bytes is some(bytes) and stage.from <= bytes < stage.to
    expect (finding.after_bytes == 0) == (from == 0)
  }

  expect (finding.costs.startup_ns / 1e6 - F64(traits.startup.ms())).abs() <= 2.0
}

// In hundredths of a second, from just over --settle to where the survey's last glance begins.
type LongLoadTime = Int where 51 <= it <= 515

test "work at launch that outlasts --settle is undecided, by however much" (
  hundredths: LongLoadTime,
  naps: Bool,
  per_byte_us: u8,
  main_startup_ms: u8,
) {
  // The time to settle starts when the 101 bytes of the opening have been taken.
  (startup, per_byte) = (10ms * main_startup_ms, 1us * per_byte_us)
  loader = Loader { work: startup + per_byte * 101 + 10ms * hundredths, naps }
  finding = finding_of("helper/loader", Traits { loader, startup, per_byte })
  expect finding.by_round == [none, none]
}

test "so is startup that comes after the first read, even if the helper waits for it" {
  traits = Traits { startup: each(600ms, 10s), reads_ahead: true, per_byte: each(0s, 1ms) }
  expect finding_of("helper", traits).by_round == [none, none]
}

test "but not the work on a long opening" {
  expect finding_of("helper", Traits { per_read: 2s }).habit() == :sleeps
  expect finding_of("helper", Traits { per_read: 2s, habit: :poll(50ms, 20us) }).habit() == :polls
  expect finding_of("helper", Traits { per_read: 400ms, habit: :spin(300ms) }).habit()
    == :spins_briefly
}

test "a backlog that was read ahead neither hides a stage nor looks like one" (
  from: StageStart,
  per_byte_us: u8,
  per_read_ms: u8,
) {
  way: Way = each(:sleeps, :polls, :spins_endlessly)
  uniform = Traits {
    habit: acted_out(way),
    reads_ahead: true,
    per_byte: 10us * per_byte_us,
    per_read: 1ms * per_read_ms,
  }

  finding = finding_of("helper", uniform)
  expect finding.habit()?.name == way.name and finding.after_bytes is none

  stage = Stage { from, to: from + quarter, habit: :spin(forever) }
  expect finding_of("helper", Traits { ..uniform, stages: [stage] }).habit() == :spins_endlessly
}

test "a stage's long spin isn't called endless, or excused by a brief one elsewhere" {
  (from, to) = each((0, 1), (0, 451), (1350, 1801))
  stage = Stage { from, to, habit: :spin(1200ms) }
  elsewhere: fake_helper.Habit = each(:block, :spin(5ms))
  finding = finding_of("helper", Traits { habit: elsewhere, stages: [stage] })
  expect finding.by_round == [none, none]
}

test "polling in one stage is found, if it's as quick as a glance" (from: StageStart) {
  stage = Stage { from, to: from + quarter, habit: :poll(40ms, 20us) }
  finding = finding_of("helper", Traits { habit: each(:block, :spin(5ms)), stages: [stage] })
  expect finding.habit() == :polls and finding.costs.wakeups_per_second == 25.0
  expect finding.after_bytes is some(bytes) and stage.from <= bytes < stage.to
}

test "a thread that the header starts keeps its row, and is given no place" {
  loader = Loader { work: 1h, waits_for_header: true }
  finding = finding_of("helper/loader", Traits { loader, habit: :poll(50ms, 20us) })
  expect finding.habit() == :spins_endlessly and finding.after_bytes is none
}

// With so few names, threads often share one.
type Name = helper | worker
type LastingWay = Way where it is not :spins_briefly
type Crowd = List<(Name, LastingWay, Bool)> where it.size <= 5

test "each lasting thread gets its own row, whatever its name and whichever others leave" (
  crowd: Crowd,
) {
  // Those that don't last are gone by the second arrival of the opening.
  companions = crowd.map(((name, way, lasts)) => if lasts {
    Companion { name: name.name, habit: acted_out(way) }
  } else {
    Companion { name: name.name, habit: :block, to: 101 }
  })

  var expected: List<(Label, Str?)> = [(Label { name: "helper" }, "sleeps")]
  for (name, way, lasts) in crowd {
    number = 1 + expected.count(row => row.0.name == name.name)
    if lasts { expected.push((Label { name: name.name, number }, way.name)) }
  }

  findings = analyze(study_of(Traits { companions })).findings
  expect findings.map(finding => (finding.label, finding.habit()?.name)) == expected
}

test "a thread that only lives for a quarter gets no row, but isn't cleared unless it sleeps" (
  from: StageStart,
) {
  // Polling in one stage has to be as quick as a glance.
  habit: fake_helper.Habit = each(:block, :poll(40ms, 20us), :spin(forever))
  passing = Companion { name: "helper/lamp", habit, from, to: from + quarter }
  analysis = analyze(study_of(Traits { companions: [passing] }))
  expect analysis.findings.map(finding => finding.label.name) == ["helper"]
  expect analysis.conclusion() == if habit is :block { :all_sleep } else { :inconclusive }
}

test "startup that is resting when --settle ends isn't called spinning" {
  loader = each(
    Loader { delay: 700ms, work: 200ms, waits_for_header: true },
    Loader { delay: 600ms, work: 2600ms },
  )

  expect finding_of("helper/loader", Traits { loader }).by_round == [none, none]
}

// In hundredths of a second. The survey's last glance begins 2.66 s after the header, and 2.5 s
// later than that after launch.
type Rest = Int where 0 <= it <= 265
type Job = Int where 1 <= it <= 265

test "startup is never called spinning, however long it rests first" (
  rest: Rest,
  job: Job,
  waits_for_header: Bool,
  then_polls: Bool,
) {
  work = 10ms * if waits_for_header { min(job, 266 - rest) } else { min(job * 2, 515 - rest) }
  loader = Loader { delay: 10ms * rest, work, waits_for_header, then_polls }
  finding = finding_of("helper/loader", Traits { loader })
  expect not finding.by_round.any(habit => habit is some(:spins_briefly | :spins_endlessly))
  expect finding.habit() is none or finding.costs.spin_ns == 0.0
}

// In milliseconds.
type SpinTime = Int where 2 <= it <= 450

test "a brief spin isn't taken for startup, however much of that there is" (
  spin_ms: SpinTime,
  startup_ms: u8,
  per_byte_us: u8,
) {
  // Startup comes after the first read here, so it and the first spin have to fit in --settle.
  traits = Traits {
    habit: :spin(1ms * spin_ms),
    startup: 1ms * min(startup_ms, 470 - spin_ms),
    per_byte: 1us * min(per_byte_us, 20 * spin_ms),  // So that work doesn't dwarf the spin.
    reads_ahead: true,
  }

  expect finding_of("helper", traits).habit() == :spins_briefly
}

test "a thread that rests and then never stops is still said to spin" {
  loader = Loader { delay: each(600ms, 999ms), work: 1h, waits_for_header: each(false, true) }
  expect finding_of("helper/loader", Traits { loader }).habit() == :spins_endlessly
}

test "a long spin that most trials only reach once can't be told from startup" {
  stage = Stage { from: 800, to: 1251, habit: :spin(each(100ms, 300ms)) }
  settings = study.Settings { ..fake_helper.quick_settings, arrivals: 64 }
  habit = analyze(study_of(Traits { stages: [stage] }, settings)).findings[0].habit()
  expect habit == if stage.habit == :spin(100ms) { some(Habit.spins_briefly) } else { none }
}

test "polling is given a place if it's much quicker in one stage, or stops in one" {
  // A glance has to see four times the wake-ups of the whole watch, since they may come in bunches.
  (usual, later): (fake_helper.Habit, fake_helper.Habit) =
    each((:poll(500ms, 10us), :poll(1ms, 10us)), (:poll(10ms, 10us), :block))
  late = Stage { from: 1350, to: 1801, habit: later }
  finding = finding_of("helper", Traits { habit: usual, stages: [late] })
  expect finding.habit() == :polls and finding.after_bytes == 0  // The earliest stall is named.
}

test "a place is only named if every round found one" {
  stage = Stage { from: 1350, to: 1801, habit: :spin(forever) }
  rounds = study_of(Traits { stages: [stage] }) + study_of(Traits { habit: :spin(forever) })
  finding = analyze(rounds).findings[0]
  expect finding.habit() == :spins_endlessly and finding.after_bytes is none
}

test "a wait that fits no habit doesn't hide polling or an endless spin elsewhere" {
  way: Way = each(:polls, :spins_endlessly)
  stage = Stage { from: 1350, to: 1801, habit: :spin(1200ms) }
  expect finding_of("helper", Traits { habit: acted_out(way), stages: [stage] }).habit()?.name
    == way.name
}

test "work that only just outlasts --settle is undecided, though it's too little to seem a spin" {
  // The first is over before the survey's watch, and the second runs into a glance.
  traits = each(
    Traits { startup: 1s, loader: Loader { work: 1505ms } },
    Traits { loader: Loader { work: 505ms, waits_for_header: true } },
  )

  expect finding_of("helper/loader", traits).by_round == [none, none]
}

test "an endless spin that only the survey waits long enough for isn't called brief" {
  expect finding_of("helper", Traits { habit: :spin(5ms), timeout: 4s }).by_round == [none, none]
}

// In hundredths of a second. The survey has waited for 5.16 s when its last glance begins.
type Timeout = Int where 0 <= it <= 515

test "a thread that ends up spinning for good is never said to sleep afterward" (
  hundredths: Timeout,
) {
  traits = Traits { habit: each(:block, :spin(5ms), :spin(300ms)), timeout: 10ms * hundredths }
  expect finding_of("helper", traits).habit() is none | some(:spins_endlessly)
}

test "a thread that spins for most of half a watch, and then exits, isn't overlooked" {
  // The stall begins after 951 bytes, and its watch 500 ms later.
  passing = Companion { name: "helper/lamp", habit: :spin(forever), from: 951, lifetime: 1400ms }
  expect analyze(study_of(Traits { companions: [passing] })).conclusion() == :inconclusive
}

// In hundredths of a second. Each watch and glance begins just over 500 ms into its wait.
type Lifetime = Int where 52 <= it <= 600

test "a program isn't cleared if a thread is awake in a watch or a glance, whenever it exits" (
  hundredths: Lifetime,
) {
  from = each(0, 101, 951, 1461)
  habit: fake_helper.Habit = each(:poll(10ms, 20us), :spin(forever))
  passing = Companion { name: "helper/lamp", habit, from, lifetime: 10ms * hundredths }
  expect analyze(study_of(Traits { companions: [passing] })).conclusion() != :all_sleep
}

test "a brief spin isn't overlooked because each wait has a new thread" {
  expect analyze(study_of(Traits { waiter_spin: 15ms })).conclusion() == :inconclusive
}

test "moving a brief spin to short-lived threads doesn't get a program cleared" (
  spin_ms: SpinTime,
  startup_ms: u8,
  is_wrapped: Bool,
) {
  (spin, quiet) = (1ms * spin_ms, Traits { startup: 1ms * min(startup_ms, spin_ms), is_wrapped })
  expect analyze(study_of(Traits { ..quiet, habit: :spin(spin) })).conclusion() == :wasteful
  expect analyze(study_of(Traits { ..quiet, waiter_spin: spin })).conclusion() == :inconclusive
}

test "a short-lived thread's work doesn't keep a program from being cleared" (work_ms: u8) {
  passing = Companion { name: "lsusb", habit: :spin(forever), lifetime: 1ms * work_ms }
  expect analyze(study_of(Traits { companions: [passing] })).conclusion() == :all_sleep
}

test "a program that's run after the input ends isn't blamed for the waiting" {
  traits = Traits { habit: :poll(50ms, 20us), per_read: 5ms, final_name: "convert" }
  expect analyze(study_of(traits)).findings.map(finding => finding.label.name) == ["helper"]
}

test "what a thread is called after its input ends changes no finding" (workload: Workload) {
  traits = workload.with_habit(acted_out(each(:sleeps, :spins_endlessly)))
  renamed = Traits { ..traits, final_name: "convert" }
  expect analyze(study_of(renamed)).findings == analyze(study_of(traits)).findings
}

test "a decoder that the program doesn't wait for isn't said to spin" {
  traits = Traits { per_byte: each(100us, 4ms), reads_ahead: true, is_left_behind: true }
  expect finding_of("helper", traits).habit() == :sleeps
}

test "a helper's verdict doesn't depend on whether the program waits for it" (workload: Workload) {
  way: Way = each(:sleeps, :polls, :spins_endlessly)
  traits = Traits {
    ..workload.with_habit(acted_out(way)),
    startup: 1ms * workload.startup_ms,  // So that it ends within --settle.
    per_read: 100us * workload.per_read_ms,
    ignores_end: each(false, true),
    is_left_behind: true,
  }

  expect finding_of("helper", traits).habit()?.name == way.name
}

test "work that's batched behind a queue isn't called a spin" {
  expect finding_of("helper", Traits { per_read: 4ms }).habit() == :sleeps
  expect finding_of("helper", Traits { per_read: 4ms, is_behind_queue: true }).habit() is none
}

test "behind a queue, a brief spin is undecided, and any other habit keeps its verdict" (
  workload: Workload,
) {
  way = each(Way.all)
  traits = Traits {
    ..workload.with_habit(acted_out(way)),
    startup: 1ms * (workload.startup_ms / 2),  // So that it ends within --settle.
    per_read: 100us * workload.per_read_ms,
    is_behind_queue: true,
  }

  habit = finding_of("helper", traits).habit()
  match way {
    :spins_briefly => expect habit is none
    :sleeps if traits.per_read > 0s => expect habit is none | some(:sleeps)
    else => expect habit?.name == way.name
  }
}

test "a helper that polls for a while after each read isn't cleared" {
  expect finding_of("helper", Traits { habit: :linger(1ms, 10us, 400) }).habit() == :polls
}

// It's done polling within --settle.
type PollCount = Int where 10 <= it <= 400
type NapCount = Int where 0 <= it <= 30

// The helper naps `naps` times after each read, or that often for each 100 bytes.
fn napper(naps: NapCount, is_per_byte: Bool, reads_ahead: Bool) -> Traits {
  if is_per_byte {
    return Traits { per_byte: 20us * naps, nap_every: 2ms, reads_ahead }
  }

  Traits { per_read: 2ms * naps, nap_every: 2ms, reads_ahead }
}

test "ten wake-ups in every long wait are polling, whatever naps the work takes" (
  times: PollCount,
  naps: NapCount,
  is_per_byte: Bool,
  reads_ahead: Bool,
) {
  (period, startup) = (400ms / times, 7ms)
  traits = Traits { ..napper(naps, is_per_byte, reads_ahead), habit: :linger(period, 10us, times) }
  finding = finding_of("helper", Traits { ..traits, startup })
  expect finding.habit() == :polls
  expect finding.costs.per_second_ns == 0.0 and finding.costs.wakeups_per_second == 0.0
  expect finding.costs.startup_ns <= 8e6

  expect finding_of("helper", Traits { ..traits, is_behind_queue: true }).habit() is none
}

type Place = Int where 0 <= it <= 1801

test "naps that go with the work aren't polling, and nor are wake-ups that come once" (
  place: Place,
  times: PollCount,
  naps: NapCount,
  is_per_byte: Bool,
  reads_ahead: Bool,
) {
  // Each trial has at most one long wait in so short a stage. The main stall is after 951 bytes.
  from = each(place, 101, 951)
  once = Stage { from, to: from + 100, habit: :linger(400ms / times, 1us, times) }
  traits = Traits { ..napper(naps, is_per_byte, reads_ahead), stages: [once] }
  expect finding_of("helper", traits).habit() == :sleeps
}

test "a program isn't cleared because the thread that polls for a while has no row" (
  times: PollCount,
  naps: NapCount,
) {
  habit: fake_helper.Habit = each(:block, :linger(400ms / times, 1us, times))
  var rounds = study_of(Traits { ..napper(naps, false, false), habit, is_wrapped: true })

  // As when it's behind a queue, and one trial's input ends before a slow wrapper has run it.
  _ = rounds[0].burst.threads.swap_remove(Label { name: "helper" })
  expect analyze(rounds).conclusion() == if habit is :block { :all_sleep } else { :inconclusive }
}

test "a spin that begins late is neither cleared nor shown as startup" {
  finding = finding_of("helper", Traits { habit: :spin_late(100ms, 300ms), startup: 1ms })
  expect (finding.habit(), finding.costs.startup_ns) == (none, 1e6)
}

// In milliseconds. The spin begins after the drip's gaps end, and is over within --settle.
type Delay = Int where 100 <= it <= 440
type LateSpinTime = Int where 20 <= it <= 360

test "whatever costs 20 ms in every long wait is undecided, and isn't shown as startup" (
  delay_ms: Delay,
  spin_ms: LateSpinTime,
  workload: Workload,
  is_wrapped: Bool,
) {
  habit: fake_helper.Habit = :spin_late(1ms * delay_ms, 1ms * min(spin_ms, 460 - delay_ms))
  traits = Traits {
    habit,
    startup: 10ms * workload.startup_ms,
    per_byte: 1us * (workload.per_byte_us / 7),  // So that work doesn't dwarf the spin.
    per_read: 100us * workload.per_read_ms,
    is_wrapped,
  }

  finding = finding_of("helper", traits)
  expect finding.by_round == [none, none]
  expect (finding.costs.startup_ns / 1e6 - F64(traits.startup.ms())).abs() <= 2.0

  // The program isn't cleared if the thread has no row, either.
  var rounds = study_of(traits)
  _ = rounds[0].burst.threads.swap_remove(Label { name: "helper" })
  expect analyze(rounds).conclusion() == :inconclusive
}

test "work in every long wait is no such thing, and nor is what's put off once" (
  workload: Workload,
  spin_ms: LateSpinTime,
) {
  from = each(101, 781, 951)
  once = Stage { from, to: from + 1, habit: :spin_late(140ms, 1ms * spin_ms) }
  traits = Traits { ..workload.with_habit(:block), per_read: 100us * workload.per_read_ms }
  expect finding_of("helper", Traits { ..traits, startup: 0s, stages: [once] }).habit() == :sleeps
}
