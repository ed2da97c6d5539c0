import ./fake_helper { FakeHelper, Stage, Traits, quick_settings, study_of }
import ./subject { Outcome, Subject }

test "every trial of every round gets the same bytes"
    with Subject = FakeHelper(Traits { pipe_size: 100 }) {
  _ = run(fake_helper.recording, quick_settings, _ => {})
  expect Subject.received == List.filled(12, fake_helper.recording)
}

test "the paces differ in their arrivals and pauses" {
  round = study_of(Traits {})[0]
  expect Pace.all.map(pace => round.at(pace).arrivals) == [2, 16, 2, 16, 2]
  expect Pace.all.map(pace => round.at(pace).times.gaps.ms()) == [0, 0, 20, 300, 500]
  expect Pace.all.map(pace => round.at(pace).times.watch) == [0s, 0s, 0s, 0s, 2s]
}

test "the watch waits for a backlog that the program has read ahead" {
  round = study_of(Traits { per_byte: 3ms, reads_ahead: true })[0]
  expect round.stall.watch_cpu_ns == 0
}

test "a trial that ends differently stops the study" with Subject = FakeHelper(Traits {}) {
  Subject.finish.answer_next(:ok(Outcome { ending: :killed(11), cpu_ns: 0 }))
  expect run(fake_helper.recording, quick_settings, _ => {}) fails EndingsDiffer {
    first: :killed(11),
    later: :exited(0),
  }
}

test "a thread that one trial lacks isn't compared" {
  var rounds = study_of(Traits {})
  expect common_threads(rounds) == [Label { name: "helper" }]
  rounds[1].slow.threads = Map()
  expect common_threads(rounds) == []
}

fn places_followed_up(traits: Traits) -> List<Size> {
  study_of(traits)[0].follow_ups.map(follow_up => follow_up.stall.watch().after_bytes)
}

test "the wait for the first byte gets a stall if it stands out, however long startup is" {
  startup = each(0s, 10s)
  stage = Stage { from: 0, to: 1, habit: :poll(900ms, 10us) }
  expect places_followed_up(Traits { startup, stages: [stage] }) == [0]
  expect places_followed_up(Traits { startup, habit: stage.habit }) == []
  expect places_followed_up(Traits { startup }) == []
}
