import system { FakeDisk }

fn status_of(name: Str, state: Str = "S (sleeping)") -> Text {
  "Name:\t{name}\nState:\t{state}\nPPid:\t7\n"
    + "voluntary_ctxt_switches:\t12\nnonvoluntary_ctxt_switches:\t3\n"
}

fn add_thread(edit disk: FakeDisk, process: Int, thread: Int, name: Str, children: Str = "") {
  folder = "/proc/{process}/task/{thread}"
  disk.files["{folder}/status"] = status_of(name).into_bytes()
  disk.files["{folder}/schedstat"] = "{thread}000 55 15\n".into_bytes()
  disk.files["{folder}/children"] = copy children.bytes
}

// Process 50 has exited since it was listed, and so has thread 1002.
fn process_tree() -> FakeDisk {
  var disk = FakeDisk.new()
  add_thread(edit disk, 7, 7, "tracker", children: "998 50 ")
  add_thread(edit disk, 998, 998, "helper")
  add_thread(edit disk, 998, 1000, "usb", children: "1001 ")
  add_thread(edit disk, 998, 999, "timer")
  add_thread(edit disk, 1001, 1001, "convert")
  disk.files["/proc/998/task/1002/children"] = []
  disk
}

with Fs, Disk, FileInfo, FileControl = process_tree()

test "every thread below the root is read, and those that have just exited are left out" {
  expect read_descendants(7).map(reading => "{reading.name} {reading.usage.cpu_ns}")
    == ["helper 998000", "helper/timer 999000", "helper/usb 1000000", "convert 1001000"]
  expect read_descendants(50) == []
}

test "a process's parent" { expect parent_of(998) == 7 and parent_of(50) is none }

test "a thread's counters" {
  expect parse_thread(9, status_of("State:\tZ"), "1500 20 4\n") == Reading {
    id: 9,
    name: "State:\tZ",
    usage: Usage { cpu_ns: 1500, sleeps: 12, preemptions: 3 },
  }

  expect parse_thread(9, status_of("a", "Z (zombie)"), "1 2 3")?.state == :exited
  expect parse_thread(9, status_of("a", "R (running)"), "1 2 3")?.state == :runnable
}

test "files in an unknown format aren't taken for an idle thread" {
  expect parse_thread(9, status_of("a"), "") is none
  expect parse_thread(9, status_of("a"), "-1 2 3") is none
  expect parse_thread(9, "Name:\ta\nState:\tS\n", "1 2 3") is none
}

test "a process has exited once all its threads have" {
  for process in [998, 1001] {
    Fs.files["/proc/{process}/task/{process}/status"] = status_of("a", "Z (zombie)").into_bytes()
  }

  expect [7, 998, 1001, 50].map(process => has_exited(process)) == [false, false, true, true]
}

fn open_as(thread: Int, number: Int, file: FileId) {
  Fs.files["/proc/{thread}/task/{thread}/fdinfo/{number}"] =
    "pos:\t0\nflags:\t00\nmnt_id:\t{file.mount}\nino:\t{file.inode}\n".into_bytes()
}

const pipe = FileId { mount: 15, inode: 41 }

test "a process holds a pipe in all its threads, under any number" {
  open_as(998, 0, FileId { ..pipe, inode: 410 })
  open_as(998, 12, pipe)
  open_as(1001, 0, FileId { ..pipe, mount: 16 })
  expect holders_of(pipe, [998, 999, 1000, 1001, 50]) == Set.of([998, 999, 1000])
}

test "a process whose files are hidden isn't known to hold any" {
  open_as(998, 0, pipe)
  Fs.denied.push("/proc/998/task/998/fdinfo")
  Fs.files["/proc/1001/task/1001/fdinfo/0"] = copy "pos:\t0\nflags:\t00\nmnt_id:\t15\n".bytes
  expect holders_of(pipe, [998, 1001]).is_empty()
}
