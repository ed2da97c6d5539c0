import sim
import ./fake_helper { Companion, FakeHelper, Loader, Stage, Traits }
import ./plan { Rhythm }

fn recording_of(size: Size) -> List<u8> { List.filled_by(size, index => u8(index % 251)) }

fn trial_of(traits: Traits, rhythm: Rhythm) -> Trial {
  sim.set_max_delay(0ms)  // The tests compare exact times.
  with Subject = FakeHelper(traits) { run(recording_of(42), Plan(42, 2, 100ms, 4, rhythm), 5s) }
}

fn Trial.helper(self) -> Spent {
  @threads.get(Label { name: "helper" }) else panic("it lasted")
}

test "the program gets the whole recording, whatever the pipe's size and the rhythm" (
  extra_bytes: u8,
  pipe_size: u8,
) {
  recording = recording_of(Int(extra_bytes) + 6)
  rhythm: Rhythm = each(:gapless, :gaps(1ms), :one_stall(1ms, 1ms))
  with Subject = FakeHelper(Traits { pipe_size: Int(pipe_size) + 1, per_byte: 3us }) {
    _ = run(recording, Plan(recording.size, 2, 1ms, 4, rhythm), 5s)
    expect Subject.received == [recording]
  }
}

test "startup, and the work on the opening, are charged to startup alone" {
  spent = trial_of(Traits { startup: 2s, per_read: 3ms }, :gaps(10ms)).helper()
  expect spent.startup.cpu_ns == 2_006_000_000
  expect 9_000_000 <= spent.run.total().cpu_ns <= 12_000_000  // The last may end between samples.
}

test "a gap doesn't start until the pipe is empty" {
  // Each read takes longer than a gap, so the next arrival has to wait in the pipe.
  trial = trial_of(Traits { per_read: 50ms }, :gaps(10ms))
  expect trial.times.gaps == 30ms and trial.helper().run.gap.cpu_ns == 30_000_000
  expect trial.outcome.cpu_ns == 6 * 50_000_000
}

test "the watch follows the wind-down, in two halves" {
  trial = trial_of(Traits { habit: :spin(700ms) }, :one_stall(100ms, 1s))
  expect trial.times.watch == 1s and trial.watch_cpu_ns == 600_000_000
  expect trial.helper().run.early_watch.cpu_ns == 500_000_000
  expect trial.helper().run.late_watch.sleeps == 1
}

test "a trial fails unless the program takes all its input and exits" {
  expect trial_of(Traits { quits_after: 20 }, :gapless) fails :left_early(:exited(0))
  expect trial_of(Traits { startup: 6s }, :gapless) fails :stopped_reading(5s)
  expect trial_of(Traits { ignores_end: true }, :gapless) fails :did_not_exit(5s)
}

test "a trial fails if a process that's left behind never finishes its work" {
  stages: List<Stage> = [Stage { from: 40, to: 43, habit: :spin(forever) }]
  expect trial_of(
    Traits { is_left_behind: true, ignores_end: true, stages },
    :gapless,
  ) fails :left_work_running(5s)
}

test "a program may exit as soon as it has the last byte" {
  expect trial_of(Traits { quits_after: 42 }, :gapless).threads.size == 1
}

test "a trial can pause before the first byte, where only a later thread is missed" {
  var plan = Plan(42, 2, 100ms, 4, :gapless)
  for pause in [Pause.settle(50ms), :glance(70ms), :stall(10ms, 1s)] { plan.add_pause(0, pause) }

  sim.set_max_delay(0ms)
  traits = Traits { habit: :spin(forever), loader: Loader { work: 5ms, waits_for_header: true } }
  trial = with Subject = FakeHelper(traits) { run(recording_of(42), plan, 5s) }

  helper = Label { name: "helper" }
  expect [trial.glances[0], trial.watch(), trial.settle].map(
    glance => (glance.after_bytes, glance.at(helper).used.cpu_ns / 1_000_000)
  ) == [(0, 70), (0, 1000), (2, 100)]
  expect trial.threads.size == 2 and trial.watched == Watched { after_bytes: 0, threads: [helper] }
}

test "a thread has lasted if it's alive just before the last arrival" {
  // The arrivals end after 1, 2, 12, 22, 32 and 42 bytes.
  companions: List<Companion> = [
    Companion { name: "leaves early", habit: :block, to: 32 },
    Companion { name: "leaves last", habit: :block, to: 33 },
    Companion { name: "comes late", habit: :block, from: 32 },
    Companion { name: "comes last", habit: :block, from: 33 },
  ]

  trial = trial_of(Traits { companions, per_read: 5ms }, :one_stall(1ms, 1s))
  expect trial.threads.keys().map(label => label.name) == ["helper", "leaves last", "comes late"]
  expect trial.watched?.threads == [Label { name: "helper" }, Label { name: "leaves last" }]
}

test "a trial fails if the program can't be started, sampled or waited for"
    with Subject = FakeHelper(Traits {}) {
  match each(0..4) {
    0 => Subject.start.answer_next(:failed("no"))
    1 => Subject.read_threads.answer_next(:failed("no"))
    2 => Subject.has_exited.answer_next(:failed("no"))
    else => Subject.finish.answer_next(:failed("no"))
  }

  expect run(recording_of(42), Plan(42, 2, 100ms, 4, :gapless), 5s) fails :refused("no")
}
