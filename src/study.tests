import ./fake_helper { Companion, FakeHelper, Stage, Traits, Workload, quick_settings, study_of }
import ./subject { Outcome }

test "every trial of every round gets the same bytes"
    with Subject = FakeHelper(Traits { pipe_size: 100 }) {
  _ = run(fake_helper.recording, quick_settings, _ => {})
  expect Subject.received == List.filled(12, fake_helper.recording)
}

test "the paces differ in their arrivals and pauses" {
  round = study_of(Traits {})[0]
  expect Pace.all.map(pace => round.at(pace).arrivals) == [2, 16, 2, 16, 2]
  expect Pace.all.map(pace => round.at(pace).times.gaps.ms()) == [0, 0, 20, 300, 500]
  expect Pace.all.map(pace => round.at(pace).times.watch) == [0s, 0s, 0s, 0s, 2s]
}

test "the watch waits for a backlog that the program has read ahead" {
  round = study_of(Traits { per_byte: 3ms, reads_ahead: true })[0]
  expect round.stall.watch_cpu_ns == 0
}

test "a trial that ends differently stops the study" with Subject = FakeHelper(Traits {}) {
  Subject.finish.answer_next(:ok(Outcome { ending: :killed(11), cpu_ns: 0 }))
  expect run(fake_helper.recording, quick_settings, _ => {}) fails EndingsDiffer {
    first: :killed(11),
    later: :exited(0),
  }
}

test "a thread that one trial lacks isn't compared" {
  var rounds = study_of(Traits {})
  expect common_threads(rounds) == [Label { name: "helper" }]
  rounds[1].slow.threads = Map()
  expect common_threads(rounds) == []
}

fn places_followed_up(traits: Traits) -> List<Size> {
  study_of(traits)[0].follow_ups.map(follow_up => follow_up.stall.watch().after_bytes)
}

test "the wait for the first byte gets a stall if it stands out, however long startup is" {
  startup = each(0s, 10s)
  stage = Stage { from: 0, to: 1, habit: :poll(900ms, 10us) }
  expect places_followed_up(Traits { startup, stages: [stage] }) == [0]
  expect places_followed_up(Traits { startup, habit: stage.habit }) == []
  expect places_followed_up(Traits { startup }) == []
}

test "a stage gets one stall, however many glances it covers" {
  spin: fake_helper.Habit = :spin(forever)
  expect places_followed_up(Traits { stages: [Stage { from: 1000, to: 1801, habit: spin }] })
    == [1121]
  expect places_followed_up(Traits { stages: [Stage { from: 0, to: 1400, habit: spin }] })
    == [0, 1461]
}

test "every quarter of any recording has a glance in it" (extra_bytes: u32, extra_arrivals: u8) {
  arrivals = 16 + Int(extra_arrivals)
  size = arrivals + opening_arrivals + extra_bytes
  planned = Plan(size, plan.opening_bytes(size, arrivals), 1s, survey_arrivals, :gapless)
  var previous = 0
  for arrival in planned.arrivals[opening_arrivals - 1..] {
    expect (arrival.end - previous) * 4 < size
    previous = arrival.end
  }
}

test "a helper that waits in one way throughout takes at most twice as long as five trials" (
  workload: Workload,
) {
  habit: fake_helper.Habit = each(
    :block,
    :poll(50ms, 20us),
    :poll(900ms, 20us),
    :poll(1ms, 950us),
    :spin(5ms),
    :spin(450ms),
    :spin(forever),
  )
  traits = Traits { ..workload.with_habit(habit), reads_ahead: false }
  settings = Settings { ..quick_settings, settle: each(500ms, 20s), watch: each(2s, 20s) }

  began = Clock.monotonic()
  rounds = study_of(traits, settings)
  var five_trials = 0s
  for round in rounds {
    for pace in Pace.all {
      each_trial = round.at(pace)
      five_trials += each_trial.times.startup + each_trial.settle.length + each_trial.times.run
    }
  }

  expect Clock.monotonic() - began <= five_trials * 2
}

test "each glance is followed up, even if it isn't the first thread that stands out" {
  place = each(0, 101, 441, 781, 1121, 1461)
  stage = Stage { from: place, to: place + 1, habit: :poll(10ms, 10us) }
  expect places_followed_up(Traits { stages: [stage], is_wrapped: each(false, true) }) == [place]
}

test "so is a thread that only lives until the first byte" {
  lamp = Companion { name: "helper/lamp", habit: :spin(forever), to: 1 }
  expect places_followed_up(Traits { companions: [lamp] }) == [0]
}

test "so is a thread that wanted to run before the first byte, and never got to" {
  var round = copy study_of(Traits {})[0]
  helper = Label { name: "helper" }
  expect not round.needs_stall_before_first_byte([helper])

  edit look = round.survey.glances[0].threads.get(helper) else panic("it lasted")
  look.ended_runnable = true
  expect round.needs_stall_before_first_byte([helper])
}

test "the survey's pauses after startup are all counted" {
  // The watch, a glance before each of five arrivals, and a rest before all but the first.
  expect study_of(Traits {})[0].survey.times.gaps == 2s + 40ms * 5 + 500ms * 4
}

test "the survey finds which threads have the pipe open" {
  is_behind_queue = each(false, true)
  survey = study_of(Traits { is_wrapped: true, is_behind_queue })[0].survey
  expected: List<Text> = if is_behind_queue { ["sh"] } else { ["sh", "helper"] }
  expect survey.pipe_holders.map(label => label.name) == expected
}

test "each long wait is measured by itself" {
  stage = Stage { from: 1400, to: 1801, habit: :poll(10ms, 10us) }
  lamp = Companion { name: "lamp", habit: :block, from: 900 }
  round = study_of(Traits { stages: [stage], companions: [lamp] })[0]

  // Each wait begins with one sleep.
  expect round.long_waits(Label { name: "helper" }).map(wait => wait.sleeps) == [1, 1, 1, 1, 55]
  expect round.long_waits(Label { name: "lamp" }).size == 3
}

test "the wake-ups after the last arrival are counted apart" {
  survey = study_of(Traits { per_read: 125ms, nap_every: 10ms })[0].survey
  expect survey.final_sleeps_of(Label { name: "helper" }) == 12
}
