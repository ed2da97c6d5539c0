// The experiment: several rounds, each with one trial at every pace.
import ./plan { ArrivalCount, Plan, Rhythm }
import ./subject { Ending }
import ./trial { Label, Trial }

pub type RoundCount = Int where it >= 2, "must be at least 2, so that trials can agree"

pub data Settings {
  rounds: RoundCount,
  arrivals: ArrivalCount,
  settle: Duration,
  watch: Duration,
  patience: Duration,
}

// The gapless trials show what the input costs. Each of the others differs from one of those only
// by its pauses, so whatever more it costs is the cost of waiting.
pub data Round {
  burst: Trial,   // Few arrivals, and no gaps.
  stream: Trial,  // Many arrivals, and no gaps.
  slow: Trial,    // A burst with gaps.
  drip: Trial,    // A stream with gaps.
  stall: Trial,   // A burst with one long pause.
}

pub type Pace = burst | stream | slow | drip | stall

pub fn Round.at(self, pace: Pace) -> read Trial {
  match pace {
    :burst => @burst
    :stream => @stream
    :slow => @slow
    :drip => @drip
    :stall => @stall
  }
}

// A run that ends differently, as by crashing, may not have done the same work.
pub data EndingsDiffer { first: Ending, later: Ending }

const shortest_gap = 20ms

pub fn run(recording: [u8], settings: Settings, announce: fn(Int)) -> List<Round> {
  require settings.arrivals <= plan.most_arrivals(recording.size)
  claim before trial.run(bytes, _, _) { bytes == recording }
  claim if succeeds { result.size == settings.rounds }

  var rounds = List<Round>()
  for index in 0..settings.rounds {
    announce(index + 1)
    rounds.push(run_round(recording, settings))
    first = rounds[0].burst.outcome.ending
    for pace in Pace.all {
      later = rounds[index].at(pace).outcome.ending
      if later != first { fail EndingsDiffer { first, later } }
    }
  }

  rounds
}

fn run_round(recording: [u8], settings: Settings) -> Round {
  many = settings.arrivals
  few = many / 8
  burst = run_trial(recording, settings, few, :gapless)
  stream = run_trial(recording, settings, many, :gapless)

  // A gap leaves time to work through the arrival before it, and then some idle time, which grows
  // with the work so that a spin still stands out.
  idle = shortest_gap + stream.times.run / many
  slow = run_trial(recording, settings, few, :gaps(idle + burst.times.run / few))
  drip = run_trial(recording, settings, many, :gaps(idle + stream.times.run / many))

  // The program may have read ahead, but no backlog takes longer than the whole input does.
  wind_down = settings.settle + burst.times.run * 2
  stall = run_trial(recording, settings, few, :one_stall(wind_down, settings.watch))
  Round { burst, stream, slow, drip, stall }
}

fn run_trial(recording: [u8], settings: Settings, count: Size, rhythm: Rhythm) -> Trial {
  opening = plan.opening_bytes(recording.size, settings.arrivals)
  planned = Plan(recording.size, opening, settings.settle, count, rhythm)
  trial.run(recording, planned, settings.patience)
}

// Returns the threads that can be compared, which are those that lasted in every trial, and were
// watched in every round.
pub fn common_threads(rounds: [Round]) -> List<Label> {
  first = rounds.first() else return []
  first.burst.threads.keys().filter(label => {
    rounds.all(round => {
      Pace.all.all(pace => round.at(pace).threads.has(label))
        and round.stall.watched?.threads.has(label) == true
    })
  })
}
