// bdn -i RECORDING [OPTIONS] PROGRAM [ARGUMENT...]
import cli
import exec
import io
import system
import unix
import ./analysis
import ./linux { LinuxSubject }
import ./plan { ArrivalCount }
import ./report
import ./study { EndingsDiffer, RoundCount, Settings }
import ./subject { Subject }
import ./trial { TrialError }

// Whatever is started is a tree, which is killed as a whole however this tool ends.
claim before exec.start(_, options) { options.group is :tree(_) }

type Span = Duration where it > 0s, "must be more than 0s"

// The kernel updates a running thread's time only at each tick, which may be 10 ms apart.
type WatchSpan = Duration where it >= 100ms, "must be at least 100ms"

// Replays RECORDING into PROGRAM's standard input at several speeds, and reports which of its
// threads sleep, poll or spin while they wait.
data Options {
  recording: cli.File,          // the recorded input
  rounds: RoundCount = 3,       // how many times to repeat each trial
  arrivals: ArrivalCount = 64,  // how many pieces the finest trials cut the recording into
  settle: Span = 500ms,         // how long to allow for startup, or a spin, to end
  watch: WatchSpan = 2s,        // how long to watch the program with nothing to read
  patience: Span = 30s,         // how long to wait for the program to read, or to exit
  trials: Bool,                 // also list what each thread used in each trial
  show_errors: Bool,            // show what the program writes to standard error
  program: cli.Setting,
  arguments: cli.Rest,
}

Options is cli.Cli {
  recording as "-i --input RECORDING", program as "PROGRAM", arguments as "ARGUMENT"
}

const trouble: u8 = 2

fn run(options: Options) -> u8 {
  // It's read just once, so every trial gets the same bytes even if the file changes.
  recording = io.reader(options.recording.path()).read_all()
  if options.arrivals > plan.most_arrivals(recording.size) {
    size = recording.size.with_noun("byte", "bytes")
    return complain("the recording has {size}, which is too few for {options.arrivals} arrivals")
  }

  settings = Settings {
    rounds: options.rounds,
    arrivals: options.arrivals,
    settle: options.settle,
    watch: options.watch,
    patience: options.patience,
  }

  subject = LinuxSubject(options.program.setting(), options.arguments.texts(), options.show_errors)
  rounds = with Subject = take subject {
    study.run(recording, settings, round => {
      if Terminal.is_terminal(:error) { Log.line("bdn: round {round} of {settings.rounds}") }
    })
  }

  found = analysis.analyze(rounds)
  io.write_stdout(report.summary(rounds, found))
  if options.trials { io.write_stdout("\n" + report.trials(rounds)) }
  found.conclusion().exit_code
}

fn explain(problem: TrialError) -> Text {
  match problem {
    :refused(reason) => reason
    :left_early(ending) =>
      "the program {ending} before it had read all its input; try --show-errors"
    :stopped_reading(patience) =>
      "the program left its input unread for {patience}; if it's just slow, raise --patience"
    :did_not_exit(patience) => "the program was still running {patience} after its input ended, and has to exit to show that its work is done; if it's just slow, raise --patience"
    :left_work_running(patience) => "the program left a process behind that was still busy {patience} after the input ended, and has to stop to show that its work is done; if it's just slow, raise --patience"
  }
}

fn complain(message: Str) -> u8 { io.report(trouble, "bdn: {system.unquoted_line(message)}") }

fn main() -> u8 {
  options = cli.read<Options>("bdn") catch e { return cli.report(e) }
  run(options) catch e {
    match e {
      TrialError(problem) => complain(explain(problem))
      EndingsDiffer(both) =>
        complain("the program {both.first} in one trial, but {both.later} in another")
      else => complain("{e}")
    }
  }
}
