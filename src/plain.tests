// The claims about plain cases and about startup would say little if no real study met their
// conditions.
import ./fake_helper { Loader, Stage, Traits, Workload, study_of }

const helper = Label { name: "helper" }

test "a lasting habit is plain under any workload" (workload: Workload) {
  (acted, habit): (fake_helper.Habit, Habit) =
    each((:block, :sleeps), (:poll(50ms, 20us), :polls), (:spin(forever), :spins_endlessly))

  // Startup then comes before the first read.
  round = study_of(Traits { ..workload.with_habit(acted), reads_ahead: false })[0]
  expect verdict.judge_round(round, helper, [helper]).habit == habit
  claim has_habit(habit, round, helper, [helper])
}

test "so is a brief spin" {
  round = study_of(Traits { habit: :spin(each(2ms, 300ms)), per_byte: 10us, startup: 1s })[0]
  expect verdict.judge_round(round, helper, [helper]).habit == :spins_briefly
  claim has_habit(:spins_briefly, round, helper, [helper])
}

test "so is an endless spin in one stage" {
  (from, to) = each((0, 1), (0, 451), (700, 1151), (1350, 1801))
  round = study_of(Traits { stages: [Stage { from, to, habit: :spin(forever) }] })[0]
  expect verdict.judge_round(round, helper, [helper]).habit == :spins_endlessly
  claim has_habit(:spins_endlessly, round, helper, [helper])
}

test "loading that a trial sees the end of is one job" {
  loader = Loader { work: each(900ms, 2600ms), delay: each(0s, 600ms) }
  round = study_of(Traits { loader })[0]
  label = Label { name: "helper/loader" }
  expect verdict.judge_round(round, label, [helper, label]).habit is none
  claim startup.does_one_job(round, label)
}

test "polling for a while is plain, even beside naps" {
  per_read = each(0s, 125ms)
  round = study_of(Traits { habit: :linger(30ms, 10us, 12), per_read, nap_every: 10ms })[0]
  expect verdict.judge_round(round, helper, [helper]).habit == :polls
  claim has_habit(:polls, round, helper, [helper])
}

test "a spin that begins late makes the long waits cost much" {
  round = study_of(Traits { habit: :spin_late(100ms, each(20ms, 300ms)), per_byte: 5us })[0]
  expect verdict.judge_round(round, helper, [helper]).habit is none
  claim long_waits_cost_much(round, helper, [helper])
}

test "a helper that only naps plainly sleeps" {
  round = study_of(Traits { per_read: 125ms, nap_every: 10ms })[0]
  expect verdict.judge_round(round, helper, [helper]).habit == :sleeps
  claim has_habit(:sleeps, round, helper, [helper])
}
