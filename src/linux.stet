// Provides Subject with a real process and a real pipe.
import error
import exec
import net
import system
import unix
import ./procfs
import ./subject { Ending, Outcome, Subject }

type Running {
  child: exec.Child,
  writer: net.Conn,

  // A second read end, which is never read. Peeking at it tells whether input is still queued.
  reader: net.Conn,
  pipe: procfs.FileId?,  // It's none if the kernel is too old to say.

  // The process that adopts the program's orphans, so that they're sampled too. It's none if the
  // program had already exited when that was looked up.
  ancestor: Int?,
}

pub type LinuxSubject { command: Command, shows_errors: Bool, running: Running? = none }

pub fn LinuxSubject.new(program: Setting, arguments: [Text], shows_errors: Bool) -> LinuxSubject {
  LinuxSubject { command: exec.any_program(program, arguments), shows_errors }
}

fn LinuxSubject.launch(self) -> Running {
  procfs.check_support()
  earlier_files = procfs.open_files(Process.pid())
  (reader, writer) = match Exec.pipe() {
    :ok(reader, writer) => (reader, writer)
    :failed(cause) => fail error.other("can't make a pipe: {cause}")
  }

  new_files = procfs.open_files(Process.pid()).filter(file => not earlier_files.has(file))
  pipe = new_files.first_where(file => new_files.count(other => other == file) >= 2)

  // As a tree, the program and all that it starts are killed however this tool ends. What the
  // program leaves behind may still have input to work through, so that's left to `finish`.
  options = exec.Start {
    input: :conn(reader.id()),
    output: :discard,
    error: if @shows_errors { :inherit } else { :discard },
    group: :tree(forever),
  }

  child = match exec.start(@command, options) {
    :started(child) => child
    :not_runnable => fail error.other("can't start the program: it isn't a binary or a #! script")
    :failed(cause) => fail error.other("can't start the program: {cause}")
  }

  ancestor = procfs.parent_of(Exec.pid(child))
  Running { child, writer, reader, pipe, ancestor }
}

fn LinuxSubject.current(self) -> read Running { @running else panic("a trial begins with start") }

// The tree only ends once all that the program left behind has too.
fn Running.has_exited(self) -> Bool {
  if Exec.has_ended(@child) { return true }
  @ancestor is not none and procfs.has_exited(Exec.pid(@child))
}

fn Running.outcome(self) -> Outcome {
  _ = Exec.signal(@child, :kill, group: true)  // There may be nothing left to kill.
  match Exec.wait_without_reaping(@child) {
    :exited => {}
    :closed => panic("a trial finishes once")
    :timed_out | :canceled | :malformed => fail NoAnswer {}
  }

  :ok(user_us, system_us, _) = Exec.resource_usage(@child) else panic("it has exited, unreaped")
  ending: Ending = match exec.wait_for_end(@child) {
    :exited(code) => :exited(code)
    :killed(signal) => :killed(signal)
    :gone | :timed_out => fail NoAnswer {}
  }

  Outcome { ending, cpu_ns: (user_us + system_us) * 1000 }
}

pub LinuxSubject is Subject {
  fn start(edit self) -> Subject.start {
    @running = @launch() catch e { return :failed("{e}") }
    :started
  }

  fn write(self, bytes: [u8]) -> Size {
    :sent(count) = Net.write_some(@current().writer, bytes) else panic("our own read end is open")
    count
  }

  fn is_drained(self) -> Bool { Net.peek(@current().reader) is :quiet }
  fn end_input(self) { Net.close(@current().writer) }

  fn has_exited(self) -> Subject.has_exited {
    :ok(@current().has_exited() catch e { return :failed("{e}") })
  }

  fn read_threads(self) -> Subject.read_threads {
    ancestor = @current().ancestor else return :ok([])
    :ok(procfs.read_descendants(ancestor) catch e { return :failed("{e}") })
  }

  fn find_pipe_holders(self, threads: [Int]) -> Subject.find_pipe_holders {
    pipe = @current().pipe else return :ok(Set())
    :ok(procfs.holders_of(pipe, threads) catch e { return :failed("{e}") })
  }

  fn finish(self) -> Subject.finish {
    :ok(@current().outcome() catch NoAnswer(_) { return :canceled })
  }
}
