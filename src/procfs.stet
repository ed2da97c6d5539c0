// Reads the counters of every thread below a process, and which files they have open, from /proc.
import error
import io
import system
import unix
import ./usage { Reading, Usage }

// Fails unless the kernel has the two optional files that sampling relies on. Without this check,
// their absence would look like threads that had exited.
pub fn check_support() {
  me = Process.pid()
  for file in ["schedstat", "children"] {
    if not io.exists("/proc/{me}/task/{me}/{file}") {
      fail error.other("this kernel has no /proc/PID/task/TID/{file}, which sampling needs")
    }
  }
}

// Returns none if the process is gone.
pub fn parent_of(process: Int) -> Int? {
  status = try read_thread_file(process, process, "status")
  number_field(status, "PPid") else fail unreadable(process)
}

// Its main thread may exit long before the others.
pub fn has_exited(process: Int) -> Bool {
  main_thread = read_thread(process, process) else return true
  main_thread.state is :exited and threads_of(process).size <= 1
}

// Reads the threads of all the descendants of `root`, but not its own. Parents come before their
// children, and a process's threads are in the order of their IDs.
pub fn read_descendants(root: Int) -> List<Reading> {
  var readings = List<Reading>(), processes: List<Int> = [root], next = 0
  while next < processes.size {
    process = processes[next]
    next += 1

    var process_name = ""
    for thread in threads_of(process) {
      for child in children_of(process, thread) { processes.push_unique(child) }
      if process == root { continue }

      var reading = read_thread(process, thread) else continue
      if thread == process {
        process_name = reading.name
      } else {
        reading.name = "{process_name}/{reading.name}"
      }

      readings.push(reading)
    }
  }

  readings
}

// Both ends of a pipe have the same one.
pub data FileId { mount: Size, inode: Size }

// Returns those of these living threads whose process has the file open.
pub fn holders_of(file: FileId, threads: [Int]) -> Set<Int> {
  var holders = Set<Int>(), checked = Set<Int>()
  for thread in threads {
    if checked.has(thread) { continue }

    // A process can be reached by the ID of any of its threads.
    siblings = threads_of(thread)
    checked.extend(siblings)
    if open_files(thread).has(file) { holders.extend(siblings) }
  }

  holders.intersection(Set.of(threads))
}

// Returns one for each descriptor. A process with more rights than this one, such as a setuid
// program, shows none, and nor does any before Linux 5.14.
pub fn open_files(thread: Int) -> List<FileId> {
  folder: Path = "/proc/{thread}/task/{thread}/fdinfo"
  numbers = io.list_names(folder) catch e {
    if e.reason is not :denied and io.exists(folder) { fail e }
    return []
  }

  numbers.filter_map(number => {
    info = io.read("{folder}/{number}") catch e {
      if e.reason is not :missing | :denied and io.exists(folder) { fail e }
      return none
    }

    some(FileId { mount: try number_field(info, "mnt_id"), inode: try number_field(info, "ino") })
  })
}

// The main thread comes first, even if IDs have wrapped around.
fn threads_of(process: Int) -> List<Int> {
  names = io.list_names("/proc/{process}/task") catch e {
    if io.exists("/proc/{process}/task") { fail e }
    return []
  }

  names.filter_map(name => name.to_int()).sorted_by(thread => (thread != process, thread))
}

fn children_of(process: Int, thread: Int) -> List<Int> {
  children = read_thread_file(process, thread, "children") else return []
  children.words().map(word => word.to_int() else fail unreadable(thread))
}

fn read_thread(process: Int, thread: Int) -> Reading? {
  status = try read_thread_file(process, thread, "status")
  schedstat = try read_thread_file(process, thread, "schedstat")
  parse_thread(thread, status, schedstat) else fail unreadable(thread)
}

// Returns none if the thread is gone. The error for that depends on how far the read had got.
fn read_thread_file(process: Int, thread: Int, file: Str) -> List<u8>? {
  io.read("/proc/{process}/task/{thread}/{file}") catch e {
    if e.reason is not :missing and io.exists("/proc/{process}/task/{thread}") { fail e }
    return none
  }
}

fn unreadable(thread: Int) -> error.Error {
  error.other("/proc describes thread {thread} in an unknown format")
}

fn parse_thread(id: Int, status: [u8], schedstat: [u8]) -> Reading? {
  state = try field(status, "State")
  Reading {
    id,
    name: (try field(status, "Name")).utf8_lossy(),
    usage: Usage {
      cpu_ns: try Size.of(try (try schedstat.words().first()).to_int()),
      sleeps: try number_field(status, "voluntary_ctxt_switches"),
      preemptions: try number_field(status, "nonvoluntary_ctxt_switches"),
    },
    state: match try state.first() {
      'R' => :runnable
      'Z' | 'X' => :exited
      else => :blocked
    },
  }
}

// The kernel escapes line breaks in a thread's name, so a name can't pose as another field.
fn field(status: [u8], name: Str) -> [u8]? {
  from status

  for line in status.split('\n') {
    if line.strip_prefix(name) is some(rest) and rest.strip_prefix(":\t") is some(value) {
      return value
    }
  }

  none
}

fn number_field(status: [u8], name: Str) -> Size? {
  Size.of(try (try field(status, name)).to_int())
}
