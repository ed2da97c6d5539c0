// The program that is being studied, and the pipe to its standard input.
import ./usage { Reading }

pub type Ending = exited(code: Int) | killed(signal: Int)

pub Ending is Shown {
  fn text(self) -> Text {
    match self {
      :exited(code) => "exited with code {code}"
      :killed(signal) => "was killed by signal {signal}"
    }
  }
}

// `cpu_ns` is the kernel's total for the whole run, so it includes what no sample saw.
pub data Outcome { ending: Ending, cpu_ns: Size }

pub port Subject {
  // Starts a new copy of the program on an empty pipe. The other operations are about that copy.
  start() within forever -> started | failed(Text)

  // Writes as much as there's room for, and returns how much that was.
  write(bytes: [u8]) -> Size
    guarded claim result <= bytes.size

  // Whether the program has read all that was written.
  is_drained() -> Bool
  end_input()

  // Any processes that it has left behind carry on until `finish`.
  has_exited() within forever -> ok(Bool) | failed(Text)
  read_threads() within forever -> ok(List<Reading>) | failed(Text)

  // Which of these living threads are in a process that has the pipe open.
  find_pipe_holders(threads: [Int]) within forever -> ok(Set<Int>) | failed(Text)

  // Once the program has exited, kills whatever it left behind.
  finish() within forever -> ok(Outcome) | failed(Text)
}
