import ./fake_helper { Traits, Workload, study_of }
import ./trial { Label }

const helper = Label { name: "helper" }

fn evidence_of(traits: Traits) -> Evidence { Evidence.of(study_of(traits)[0], helper, [helper]) }

test "a lasting habit is recognized under any workload" (workload: Workload) {
  expect judge(evidence_of(workload.with_habit(:block))) == :sleeps
  expect judge(evidence_of(workload.with_habit(:poll(50ms, 20us)))) == :polls
  expect judge(evidence_of(workload.with_habit(:spin(forever)))) == :spins_endlessly
}

test "a brief spin is recognized" {
  traits = Traits { habit: :spin(each(2ms, 300ms)), per_byte: 10us, reads_ahead: each(false, true) }
  expect judge(evidence_of(traits)) == :spins_briefly
}

test "a poller that hardly rests is spinning" {
  expect judge(evidence_of(Traits { habit: :poll(1ms, 500us) })) == :polls
  expect judge(evidence_of(Traits { habit: :poll(1ms, 950us) })) == :spins_endlessly
}

test "what happens in only part of the watch fits no habit" {
  expect judge(evidence_of(Traits { habit: :spin(2s) })) is none
  expect judge(evidence_of(Traits { habit: :poll(2s, 20us) })) is none
}

test "a spinner on a crowded machine is never taken for a sleeper" {
  var found = evidence_of(Traits {})
  found.stall.paused.runnable_halves = each(1, 2)
  expect judge(found) is none

  found.stall.paused.early_watch = Usage { cpu_ns: 9_000_000, preemptions: 3 }
  found.stall.paused.late_watch = Usage { cpu_ns: 9_000_000, preemptions: 3 }
  expect judge(found) == :spins_endlessly
}

test "a spinner that yields is recognized, even if it gets no turn in half of the watch" {
  var found = evidence_of(Traits {})
  found.stall.paused.late_watch = Usage { cpu_ns: 190_000, preemptions: 70 }
  found.stall.paused.runnable_halves = 2
  expect judge(found) == :spins_endlessly

  // Without the first half's sample, it may just have woken near the end.
  found.stall.paused.runnable_halves = 1
  expect judge(found) is none
}

test "a backlog that lasts into the watch is neither spinning nor polling" {
  var found = evidence_of(Traits { per_byte: 2ms })
  half = Usage { cpu_ns: 400_000_000, sleeps: each(0, 50) }
  found.stall.paused.working.cpu_ns -= 2 * half.cpu_ns
  found.stall.paused.early_watch = half
  found.stall.paused.late_watch = half
  expect judge(found) is none
}

test "a majority isn't agreement, and nor is one round" {
  expect agreed([:polls, :polls, :polls]) == :polls
  expect agreed([:polls, :polls, :sleeps]) is none
  expect agreed([:polls, none, :polls]) is none
  expect agreed([:polls]) is none and agreed([]) is none
}
