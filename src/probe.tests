// These tests read a fake /proc, in which process 40 has the threads 40 and 41.
import system { FakeDisk }
import ./fake_proc { FakeThread, file, heap, process, put, smaps, usage }

with Fs, Disk, FileInfo, FileControl = FakeDisk.new()

// Returns a probe that has just read both threads' counters.
fn probe_of_two_threads() -> Probe {
  put(process())
  var probe = Probe.new(40, ["steer"])
  expect probe.read_threads().size == 2
  probe
}

// The promises about whole runs take this for granted.
test "each thread is read once, however often it's listed" {
  var probe = probe_of_two_threads()
  Fs.list.answer_next(:ok(["41", "40", "41"]))
  expect probe.read_threads(each(1, 2)).map(reading => reading.id.tid).sorted() == [40, 41]
}

test "what an exiting thread shows of the memory isn't believed" {
  probe = probe_of_two_threads()
  put([
    FakeThread(40, "log", "Z").stat(),
    each(smaps(40, []), file(40, "smaps", "1000-2000 rw-p"), smaps(40, [heap(:unlocked)])),
  ])
  expect probe.read_memory() == :regions([heap()])
}

test "memory is read through the next thread if the first has gone since it was listed" {
  probe = probe_of_two_threads()
  Fs.files.retain((path, _) => not path.starts_with("/proc/40/task/40/"))
  expect probe.read_memory() == :regions([heap()])
}

test "memory is gone, and not unlocked, once every thread has exited" {
  probe = probe_of_two_threads()
  for tid in [40, 41] {
    put([FakeThread(tid, "steer", "Z").stat(), smaps(tid, [heap(:unlocked)])])
  }

  expect probe.read_memory() == :gone
}

test "memory is unreadable if a running thread's files can't be understood" {
  probe = probe_of_two_threads()
  name = each("smaps", "stat")
  put([file(40, name, "1000-2000 rw-p")])
  expect probe.read_memory()
    == :unreadable("/proc/40/task/40/{name} isn't in the form that Linux gives it")
}

test "a thread's usage is read once it has had a critical name, whatever it's called later" {
  var probe = Probe.new(40, ["steer"])
  put(usage(40, nanoseconds: 5000, sleeps: 7, preemptions: 2))
  used = Usage { sleeps: 7, processor: procfs.Processor { nanoseconds: 5000, turns: 9 } }
  for (name, expected) in [("log", Usage {}), ("steer", used), ("log", used), ("log", used)] {
    put([FakeThread(40, name).stat()])
    expect probe.read_threads().map(reading => reading.usage) == [expected]
  }
}

test "a thread whose usage can't be read is still there, and says why" {
  (name, sleeps) = each<(Str, Size?)>(("status", none), ("schedstat", 7))
  path = "/proc/40/task/41/{name}"
  var probe = probe_of_two_threads()
  put(usage(41, nanoseconds: 5000, sleeps: 7, preemptions: 2))
  why = each(" isn't there", ": access is denied", " isn't in the form that Linux gives it")
  if why.ends_with("there") { Fs.files.retain((other, _) => other != path) }
  if why.ends_with("denied") { Fs.denied.push(path) }
  if why.ends_with("gives it") { Fs.write_file(path, "?") }
  expect probe.read_threads().first_where(reading => reading.id.tid == 41)?.usage
    == Usage { sleeps, read_error: "{path}{why}" }
}
