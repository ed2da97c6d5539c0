// Simulated trials have no noise, so these tests add what real ones were seen to have.
import ./fake_helper { Companion, Loader, Traits, quick_settings, study_of }
import ./study { Settings }

const helper = Label { name: "helper" }

// It takes 128 writes.
const large: List<u8> = List.filled(8_400_000, u8(0))

fn add_sleeps(edit trial: Trial, label: Label, count: Int) {
  edit spent = trial.threads.get(label) else panic("it lasted")
  spent.run.working.sleeps += count
}

test "in a large recording, writes that happen to find the thread asleep change nothing" {
  times = each(0, 10)
  traits = Traits { habit: :linger(30ms, 10us, times), per_read: 1ms, pipe_size: 65_536 }
  var round = copy study_of(traits, input: large)[0]
  match each(0..3) {
    0 => add_sleeps(edit round.burst, helper, 100)
    1 => add_sleeps(edit round.stall, helper, 100)
    else => add_sleeps(edit round.survey, helper, 100)
  }

  // The next arrival wakes it once more.
  expect wakeups(round, helper, [helper]) == if times == 0 { 0 } else { times + 1 }
}

test "nor does a thread poll because its naps happened to be more in the paused trials" {
  traits = Traits { per_read: 20ms, nap_every: 1ms, pipe_size: 65_536 }
  var round = copy study_of(traits, input: large)[0]
  add_sleeps(edit round.stall, helper, 1000)
  add_sleeps(edit round.survey, helper, 2000)
  expect wakeups(round, helper, [helper]) == 0
}

fn nap_on_exit(edit trial: Trial) {
  add_sleeps(edit trial, helper, 50)
  trial.final_usage[helper] = Usage { sleeps: 50 }
}

test "wake-ups on exiting don't hide polling" {
  var round = copy study_of(Traits { habit: :linger(30ms, 10us, 10) })[0]
  nap_on_exit(edit round.burst)
  nap_on_exit(edit round.stream)
  nap_on_exit(edit round.stall)
  nap_on_exit(edit round.survey)
  expect wakeups(round, helper, [helper]) == 11
}

fn hand_naps_to(other: Label, edit trial: Trial) {
  naps = trial.spent_by(helper).run.working.sleeps
  add_sleeps(edit trial, other, naps)
  add_sleeps(edit trial, helper, -naps)
}

test "naps that move from another thread aren't polling" {
  other = Label { name: "helper/worker" }
  worker = Companion { name: other.name, habit: :block }
  var round = copy study_of(Traits { per_read: 125ms, nap_every: 10ms, companions: [worker] })[0]

  // With no pauses, the worker took them all.
  hand_naps_to(other, edit round.burst)
  hand_naps_to(other, edit round.stream)
  expect wakeups(round, helper, [helper, other]) == 0
}

test "a thread that wakes five times or fewer isn't said to poll" {
  round = study_of(Traits { habit: :linger(30ms, 10us, each(0..=5)) })[0]
  expect wakeups(round, helper, [helper]) == 0
}

test "loading that naps all through the survey isn't polling" {
  loader = Loader { work: each(3s, 8s), naps: true, waits_for_header: true }
  round = study_of(Traits { loader }, Settings { ..quick_settings, watch: 20s, arrivals: 64 })[0]
  label = Label { name: "helper/loader" }
  expect wakeups(round, label, [helper, label]) == 0
}

fn add_spin(edit trial: Trial, length: Duration) {
  edit spent = trial.threads.get(helper) else panic("it lasted")
  spent.run.gap.cpu_ns += length.micros() * 1000
  trial.outcome.cpu_ns += length.micros() * 1000
}

test "a spin before the polling is told apart from it" {
  var round = copy study_of(Traits { habit: :linger(1ms, 100us, 400) })[0]
  expect not spins_besides(Evidence.of(round, helper, [helper]), 400)

  add_spin(edit round.drip, 5ms * 15)
  add_spin(edit round.stall, 5ms)
  expect spins_besides(Evidence.of(round, helper, [helper]), 400)
}

test "but startup that runs on into the pauses isn't taken for one" {
  var round = copy study_of(Traits { habit: :linger(30ms, 10us, 10) })[0]
  add_spin(edit round.drip, 200ms)
  add_spin(edit round.stall, 200ms)
  expect not spins_besides(Evidence.of(round, helper, [helper]), 10)
}

test "a late spin is left alone if it's short, or small beside the work" {
  busy_in = [(10ms, 0s), (20ms, 40ms), (20ms, 60ms)].map(((spin, per_read)) => {
    busy_ns(
      study_of(Traits { habit: :spin_late(200ms, spin), per_read: per_read + 1ms })[0],
      helper,
      [helper],
    )
  })

  expect busy_in.map(busy => busy > 0) == [false, true, false]
}

test "a slow timer doesn't hide polling, but a thread that's busy again hasn't gone to sleep" {
  var round = copy study_of(Traits { habit: :linger(1ms, 10us, 400) })[0]
  edit spent = round.stall.threads.get(helper) else panic("it lasted")
  is_timer = each(false, true)
  spent.run.late_watch = Usage { cpu_ns: if is_timer { 20_000 } else { 500_000_000 }, sleeps: 1 }
  habit = verdict.judge_round(round, helper, [helper]).habit
  expect habit == if is_timer { some(verdict.Habit.polls) } else { none }
}
