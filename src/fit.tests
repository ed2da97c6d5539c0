import ./fake_helper { Companion, Habit, Stage, Traits, study_of }

const helper = Label { name: "helper" }

fn costs_of(traits: Traits) -> Costs {
  round = study_of(traits)[0]
  costs(round, helper, Evidence.of(round, helper, [helper]), is_throughout: true)
}

fn is_near(fitted_ns: F64, truth: Duration, within: Duration) -> Bool {
  (fitted_ns / 1000.0 - F64(truth.micros())).abs() <= F64(within.micros())
}

// The margins allow for the last millisecond before an exit, which no sample sees. A simulated
// sleep lasts at least a millisecond, so a spinner also spins that long before an empty pipe is
// noticed.
test "the fit finds a helper's true costs" (startup_ms: u8, per_byte_us: u8, per_read_100us: u8) {
  habit: Habit = each(:block, :spin(forever), :spin(300ms))
  traits = Traits {
    habit,
    startup: 10ms * startup_ms,
    per_byte: 1us * per_byte_us,
    per_read: 100us * per_read_100us,
  }

  fitted = costs_of(traits)
  expect is_near(fitted.per_byte_ns, traits.per_byte, within: 1us)
  unnoticed = if habit is :block { 0s } else { 1ms }
  expect is_near(fitted.per_arrival_ns, traits.per_read, within: 100us + unnoticed)
  expect is_near(fitted.startup_ns, traits.startup, within: 1ms)
  expect is_near(fitted.per_second_ns, if habit == :spin(forever) { 1s } else { 0s }, within: 0s)
}

test "a poller's rate and cost" {
  fitted = costs_of(Traits { habit: :poll(10ms, 30us) })
  expect fitted.wakeups_per_second == 100.0 and fitted.per_second_ns == 3e6
}

test "startup changes no other cost" (startup_ms: u16) {
  traits = Traits { habit: :spin(5ms), per_byte: 10us }
  quick = costs_of(traits)
  slow = costs_of(Traits { ..traits, startup: 1ms * startup_ms })
  expect Costs { ..slow, startup_ns: quick.startup_ns } == quick
}

test "no cost is negative" {
  expect line_through((2.0, 14.0), (16.0, 42.0)) == (10.0, 2.0)
  expect line_through((2.0, 14.0), (16.0, 12.0)) == (13.0, 0.0)
  expect line_through((1.0, 0.0), (2.0, 5.0)) == (0.0, 2.0)
}

test "rounds are combined by their medians, and a spin needs all of them" {
  rounds = [4.0, 0.0, 90.0].map(value => Costs {
    ..costs_of(Traits {}),
    per_byte_ns: value,
    spin_ns: value,
  })

  expect typical(rounds).per_byte_ns == 4.0 and typical(rounds).spin_ns == 0.0
  expect median([1.0, 2.0]) == 1.5
}

test "each cost is the median of its own kind" {
  fitted = [4.0, 1.0, 90.0].map(value => Costs {
    startup_ns: value,
    per_byte_ns: value + 0.25,
    per_arrival_ns: value + 0.5,
    per_second_ns: value + 0.75,
    wakeups_per_second: value + 1.0,
    spin_ns: value + 1.25,
    wakeups_per_wait: value + 1.5,
    busy_per_wait_ns: value + 1.75,
  })

  expect typical(each(fitted, fitted[1..] + fitted[..1], fitted[2..] + fitted[..2])) == fitted[0]
}

test "a stage's spin isn't startup, even if the survey got less of a processor" {
  stage = Stage { from: 0, to: 451, habit: :spin(forever) }
  var round = copy study_of(Traits { startup: 7ms, stages: [stage] })[0]
  edit surveyed = round.survey.settle.threads.get(helper) else panic("it lasted")
  surveyed.used.cpu_ns /= 2
  found = Evidence.of(round, helper, [helper])
  expect costs(round, helper, found, is_throughout: false).startup_ns == 7e6
}

test "a poller's cost isn't lost because another thread happened to work faster" {
  button = Companion { name: "helper/button", habit: :poll(20ms, 25us) }
  var round = copy study_of(Traits { per_byte: 1ms, companions: [button] })[0]
  work_more_in_burst(edit round, helper, 17ms)  // That's 1% of its work.

  label = Label { name: button.name }
  found = Evidence.of(round, label, [helper, label])
  expect costs(round, label, found, is_throughout: true).per_second_ns == 1.25e6
}

test "noise in any thread's work leaves a light poller's idle cost alone" (
  noise_ms: u8,
  cost_us: u8,
) {
  habit: Habit = :poll(20ms, 1us * cost_us)
  button = Companion { name: "helper/button", habit }
  var round = copy study_of(Traits { habit, per_byte: 1ms, companions: [button] })[0]
  labels: List<Label> = [helper, Label { name: button.name }]
  work_more_in_burst(edit round, labels[each(0, 1)], 1ms * noise_ms)
  for label in labels {
    fitted = costs(round, label, Evidence.of(round, label, labels), is_throughout: true)
    expect fitted.per_second_ns == 50e3 * F64(cost_us)
  }
}

fn work_more_in_burst(edit round: Round, label: Label, extra: Duration) {
  edit spent = round.burst.threads.get(label) else panic("it lasted")
  spent.run.working.cpu_ns += extra.micros() * 1000
  round.burst.outcome.cpu_ns += extra.micros() * 1000
}

fn costs_through_linux_pipe(traits: Traits, bytes: Size) -> Costs {
  round = study_of(Traits { ..traits, pipe_size: 65_536 }, input: List.filled(bytes, u8(0)))[0]
  costs(round, helper, Evidence.of(round, helper, [helper]), is_throughout: true)
}

test "the cost per arrival is found when arrivals are larger than the pipe" {
  fitted = costs_through_linux_pipe(Traits { per_read: 20ms }, 1_050_000)
  expect is_near(fitted.per_arrival_ns, 20ms, within: 100us)
}

type Kilobytes = Int where 1 <= it <= 3000

test "the cost per arrival doesn't depend on the recording's size" (kilobytes: Kilobytes) {
  traits = Traits { per_read: 20ms }
  fitted = costs_through_linux_pipe(traits, kilobytes * 1000)

  // An arrival may happen to end with a pipeful, which saves one of the stream's 14 extra reads.
  expect is_near(fitted.per_arrival_ns, traits.per_read, within: traits.per_read / 14 + 100us)
}
