// The experiment: several rounds, each with one trial at every pace, and a survey of the other
// places where the program may have to wait.
import ./plan { ArrivalCount, Plan, Rhythm, opening_arrivals }
import ./subject { Ending, Subject }
import ./trial { Glance, Label, Trial }
import ./usage { Usage }

pub type RoundCount = Int where it >= 2, "must be at least 2, so that trials can agree"

pub data Settings {
  rounds: RoundCount,
  arrivals: ArrivalCount,
  settle: Duration,
  watch: Duration,
  patience: Duration,
}

// The gapless trials show what the input costs. Each of the others differs from one of those only
// by its pauses, so whatever more it costs is the cost of waiting.
pub data Round {
  burst: Trial,   // Few arrivals, and no gaps.
  stream: Trial,  // Many arrivals, and no gaps.
  slow: Trial,    // A burst with gaps.
  drip: Trial,    // A stream with gaps.
  stall: Trial,   // A burst with one long pause.

  // A stall only shows one place. This glances at the others, first before the first byte, and
  // then before each arrival.
  survey: Trial,
  follow_ups: List<FollowUp> = [],
}

// A stall at a place that stood out in the survey, and its gapless twin.
pub data FollowUp { gapless: Trial, stall: Trial }

pub fn Round.trials(self) -> List<Trial> {
  claim identical(result, @listed_trials())

  var trials = Pace.all.map(pace => copy @at(pace))
  trials.push(@survey)
  trials + @follow_ups.flat_map(follow_up => [follow_up.gapless, follow_up.stall])
}

pub spec fn Round.listed_trials(self) -> [Trial] {
  [@burst, @stream, @slow, @drip, @stall, @survey]
    + @follow_ups.flat_map(follow_up => [follow_up.gapless, follow_up.stall])
}

// The main one comes first.
pub fn Round.stalls(self) -> List<Trial> {
  claim identical(result, @listed_stalls())

  var stalls: List<Trial> = [@stall]
  stalls + @follow_ups.map(follow_up => follow_up.stall)
}

pub spec fn Round.listed_stalls(self) -> [Trial] {
  [@stall] + @follow_ups.map(follow_up => follow_up.stall)
}

pub type Pace = burst | stream | slow | drip | stall

pub fn Round.at(self, pace: Pace) -> read Trial {
  match pace {
    :burst => @burst
    :stream => @stream
    :slow => @slow
    :drip => @drip
    :stall => @stall
  }
}

// A run that ends differently, as by crashing, may not have done the same work.
pub data EndingsDiffer { first: Ending, later: Ending }

const shortest_gap = 20ms

// The survey glances before each of these, so any quarter of the recording has a glance well
// inside it.
const survey_arrivals = 5

pub fn run(recording: [u8], settings: Settings, announce: fn(Int)) -> List<Round> {
  require settings.arrivals <= plan.most_arrivals(recording.size)
  claim before trial.run(bytes, _, _) { bytes == recording }
  claim never uses Subject except [trial.run]
  claim if succeeds { result.size == settings.rounds }

  // Rounds are only compared if every trial ended in the same way.
  claim if succeeds {
    every round in result {
      every each_trial in round.listed_trials() {
        each_trial.outcome.ending == result[0].burst.outcome.ending
      }
    }
  }

  var rounds = List<Round>()
  for index in 0..settings.rounds {
    announce(index + 1)
    rounds.push(run_round(recording, settings))
    first = rounds[0].burst.outcome.ending
    for each_trial in rounds[index].trials() {
      later = each_trial.outcome.ending
      if later != first { fail EndingsDiffer { first, later } }
    }
  }

  rounds
}

fn run_round(recording: [u8], settings: Settings) -> Round {
  // The round holds as many trials as were run, so no stall is run and then forgotten.
  claim if succeeds { trial.run.calls.size == 6 + 2 * result.follow_ups.size }

  many = settings.arrivals
  few = many / 8
  burst = run_trial(recording, settings, few, :gapless)
  stream = run_trial(recording, settings, many, :gapless)

  // A gap leaves time to work through the arrival before it, and then some idle time, which grows
  // with the work so that a spin still stands out.
  idle = shortest_gap + stream.times.run / many
  slow = run_trial(recording, settings, few, :gaps(idle + burst.times.run / few))
  drip = run_trial(recording, settings, many, :gaps(idle + stream.times.run / many))

  stall =
    run_trial(recording, settings, few, :one_stall(wind_down(settings, burst), settings.watch))

  // Startup takes as long as it takes, so it's timed. The first trial may have had cold caches.
  startup = max(
    max(stream.times.startup, slow.times.startup),
    max(drip.times.startup, stall.times.startup),
  ) * 2
  backlog = min(burst.times.run, stream.times.run)
  survey = run_survey(recording, settings, startup, backlog)

  var round = Round { burst, stream, slow, drip, stall, survey }
  add_follow_ups(edit round, recording, settings, startup)
  round
}

fn add_follow_ups(edit round: Round, recording: [u8], settings: Settings, startup: Duration) {
  claim if succeeds {
    trial.run.calls.size == 2 * (round.follow_ups.size - (old round.follow_ups).size)
  }

  common = common_threads([round])
  if round.needs_stall_before_first_byte(common) {
    round.follow_ups.push(run_follow_up(recording, settings, 0, startup))
  }

  for index in 0..survey_arrivals {
    if is_unexplained(round.survey.glances[1 + index], round.watches_in_recording(), common) {
      round.follow_ups.push(run_follow_up(recording, settings, opening_arrivals + index, startup))
    }
  }
}

// The program may have read ahead, but no backlog takes longer than the whole input does.
fn wind_down(settings: Settings, gapless: Trial) -> Duration {
  settings.settle + gapless.times.run * 2
}

// The survey has to take less time than the five trials before it. So its glances in the recording
// are short, and it allows less for a backlog. A false alarm only costs a follow-up.
fn run_survey(recording: [u8], settings: Settings, startup: Duration, backlog: Duration) -> Trial {
  var planned = plan_of(recording, settings, survey_arrivals, :gapless)
  planned.add_pause(opening_arrivals, :gap(backlog))
  for index in 1..survey_arrivals {
    planned.add_pause(opening_arrivals + index, :long_gap(settings.settle + backlog))
  }

  planned.add_pause(0, :settle(startup + settings.settle))
  planned.add_pause(0, :glance(settings.watch))

  glance = min(shortest_gap * (settings.arrivals / 8), settings.watch)
  for index in 0..survey_arrivals { planned.add_pause(opening_arrivals + index, :glance(glance)) }
  trial.run(recording, planned, settings.patience)
}

// Stalls before one of the survey's arrivals.
fn run_follow_up(
  recording: [u8],
  settings: Settings,
  arrival: Size,
  startup: Duration,
) -> FollowUp {
  proved require arrival == 0 or opening_arrivals <= arrival < opening_arrivals + survey_arrivals
  claim if succeeds { trial.run.calls.size == 2 }

  var planned = plan_of(recording, settings, survey_arrivals, :gapless)
  gapless = trial.run(recording, planned, settings.patience)
  if arrival == 0 { planned.add_pause(0, :settle(startup)) }
  planned.add_pause(arrival, :stall(wind_down(settings, gapless), settings.watch))
  FollowUp { gapless, stall: trial.run(recording, planned, settings.patience) }
}

fn run_trial(recording: [u8], settings: Settings, count: Size, rhythm: Rhythm) -> Trial {
  trial.run(recording, plan_of(recording, settings, count, rhythm), settings.patience)
}

fn plan_of(recording: [u8], settings: Settings, count: Size, rhythm: Rhythm) -> Plan {
  opening = plan.opening_bytes(recording.size, settings.arrivals)
  Plan(recording.size, opening, settings.settle, count, rhythm)
}

// If its process doesn't, the thread is fed through another program.
pub fn Round.has_pipe(self, label: Label) -> Bool { @survey.pipe_holders.has(label) }

// What a thread used in each wait of --settle or more between two measured arrivals. The main stall
// comes first.
pub fn Round.long_waits(self, label: Label) -> List<Usage> {
  [@stall.spent_by(label).run.idle()] + @surveyed_waits(label)
}

// Each is a long gap and its glance. Those before the thread was started are left out.
pub fn Round.surveyed_waits(self, label: Label) -> List<Usage> {
  var waits = List<Usage>()
  glances = @survey.glances.last_items(@survey.long_gaps.size)
  for index, gap in @survey.long_gaps {
    if gap.threads.get(label) is some(look) {
      waits.push(look.used.plus(glances[index].at(label).used))
    }
  }

  waits
}

// Whether the thread waited as it did in the main stall, wherever it had a whole watch.
pub fn Round.waits_alike(self, label: Label) -> Bool {
  main = @stall.watch()
  not @survey.glances[0].differs_from(main, label)
    and not @follow_ups.any(follow_up => follow_up.stall.watch().differs_from(main, label))
}

// A thread that's active there gets its idle figures from there, unless it's the same throughout.
fn Round.needs_stall_before_first_byte(self, common: [Label]) -> Bool {
  not @survey.glances[0].is_quiet()
    and @survey.glances.any(glance => is_unexplained(glance, [@stall.watch()], common))
}

// These are the ones that come after startup, even if the header sets some of it off.
pub fn Round.stalls_in_recording(self) -> List<Trial> {
  @stalls().filter(stall => stall.watch().after_bytes > 0)
}

pub fn Round.watches_in_recording(self) -> List<Glance> {
  @stalls_in_recording().map(stall => stall.watch())
}

// Whether some thread did something in this glance that it did in none of the watches.
fn is_unexplained(glance: Glance, watches: [Glance], common: [Label]) -> Bool {
  common.any(label => watches.all(watch => glance.differs_from(watch, label)))
    or (glance.others_ran(common) and not watches.any(watch => watch.others_ran(common)))
}

// Returns the threads that can be compared, which are those that lasted in every trial, and were
// watched in every round.
pub fn common_threads(rounds: [Round]) -> List<Label> {
  claim every label: Label { result.has(label) == can_be_compared(label, rounds) }
  claim every label in result { result.count_of(label) == 1 }

  first = rounds.first() else return []
  var common = first.burst.threads.keys()
  for index, round in rounds {
    invariant every label: Label {
      common.has(label)
        == (first.burst.threads.has(label)
          and every done in rounds[..index] { done.can_compare(label) })
    }

    round.retain_comparable(edit common)
  }

  common
}

fn Round.retain_comparable(self, edit labels: List<Label>) {
  claim every label: Label {
    labels.has(label) == ((old labels).has(label) and @can_compare(label))
  }

  claim every label: Label { labels.count_of(label) <= (old labels).count_of(label) }

  trials = @trials()
  watched = @stalls().filter_map(stall => stall.watched).flat_map(seen => seen.threads)
  prove every label: Label {
    trials.all(each_trial => each_trial.threads.has(label)) == @has_lasting(label)
  }

  prove every label: Label { watched.has(label) == @has_watched(label) }
  labels.retain(
    label => trials.all(each_trial => each_trial.threads.has(label)) and watched.has(label)
  )
}

spec fn Round.can_compare(self, label: Label) -> Bool {
  @has_lasting(label) and @has_watched(label)
}

pub spec fn can_be_compared(label: Label, rounds: [Round]) -> Bool {
  rounds.size > 0 and every round in rounds { round.can_compare(label) }
}

spec fn Round.has_lasting(self, label: Label) -> Bool {
  @burst.threads.has(label)
    and @stream.threads.has(label)
    and @slow.threads.has(label)
    and @drip.threads.has(label)
    and @stall.threads.has(label)
    and @survey.threads.has(label)
    and every follow_up in @follow_ups {
      follow_up.gapless.threads.has(label) and follow_up.stall.threads.has(label)
    }
}

spec fn Round.has_watched(self, label: Label) -> Bool {
  is_watched_in(@stall, label)
    or any follow_up in @follow_ups { is_watched_in(follow_up.stall, label) }
}

spec fn is_watched_in(stall: Trial, label: Label) -> Bool {
  stall.watched is some(watched) and watched.threads.has(label)
}
