// These tests read a fake /proc, in which process 40 has the threads 40 and 41.
import system { FakeDisk }
import ./samples { Stat, region }

with Fs, Disk, FileInfo, FileControl = FakeDisk.new()

const locked_page = "1000-2000 rw-p 0 00:00 0\nRss: 0 kB\nVmFlags: lo\n"

fn set_thread(tid: Int, state: Str, smaps: Str, name: Str = "steer") {
  stat = Stat { ..Stat(tid, name), state }
  Fs.write_file(stat.path(), stat.contents())
  Fs.write_file("/proc/40/task/{tid}/smaps", smaps)
}

// Returns a probe that has just read both threads' counters.
fn probe_of_two_threads() -> Probe {
  for tid in [40, 41] { set_thread(tid, "S", locked_page) }
  var probe = Probe.new(40, ["steer"])
  expect probe.read_threads().size == 2
  probe
}

// The promises about whole runs take this for granted.
test "each thread is read once, however often it's listed" {
  var probe = probe_of_two_threads()
  Fs.list.answer_next(:ok(["41", "40", "41"]))
  expect probe.read_threads(each(1, 2)).map(reading => reading.id.tid).sorted() == [40, 41]
}

test "what an exiting thread shows of the memory isn't believed" {
  probe = probe_of_two_threads()
  set_thread(40, "Z", each("", "1000-2000 rw-p", locked_page.replace(" lo", "")))
  expect probe.read_memory() == :regions([region(1, 2)])
}

test "memory is read through the next thread if the first has gone since it was listed" {
  probe = probe_of_two_threads()
  Fs.files.retain((path, _) => not path.starts_with("/proc/40/task/40/"))
  expect probe.read_memory() == :regions([region(1, 2)])
}

test "memory is gone, and not unlocked, once every thread has exited" {
  probe = probe_of_two_threads()
  for tid in [40, 41] { set_thread(tid, "Z", locked_page.replace(" lo", "")) }
  expect probe.read_memory() == :gone
}

test "memory is unreadable if a running thread's files can't be understood" {
  probe = probe_of_two_threads()
  name = each("smaps", "stat")
  Fs.write_file("/proc/40/task/40/{name}", "1000-2000 rw-p")
  expect probe.read_memory()
    == :unreadable("/proc/40/task/40/{name} isn't in the form that Linux gives it")
}

fn set_usage(tid: Int) {
  Fs.write_file(
    "/proc/40/task/{tid}/status",
    "State:\tS (sleeping)\nvoluntary_ctxt_switches:\t7\nnonvoluntary_ctxt_switches:\t2\n",
  )
  Fs.write_file("/proc/40/task/{tid}/schedstat", "5000 300 9\n")
}

test "a thread's usage is read once it has had a critical name, whatever it's called later" {
  var probe = Probe.new(40, ["steer"])
  set_usage(40)
  used = Usage { sleeps: 7, processor: procfs.Processor { nanoseconds: 5000, turns: 9 } }
  for (name, usage) in [("log", Usage {}), ("steer", used), ("log", used), ("log", used)] {
    set_thread(40, "S", locked_page, name)
    expect probe.read_threads().map(reading => reading.usage) == [usage]
  }
}

test "a thread whose usage can't be read is still there, and says why" {
  (name, sleeps) = each<(Str, Size?)>(("status", none), ("schedstat", 7))
  path = "/proc/40/task/40/{name}"
  var probe = probe_of_two_threads()
  set_usage(40)
  why = each(" isn't there", ": access is denied", " isn't in the form that Linux gives it")
  if why.ends_with("there") { Fs.files.retain((other, _) => other != path) }
  if why.ends_with("denied") { Fs.denied.push(path) }
  if why.ends_with("gives it") { Fs.write_file(path, "?") }
  expect probe.read_threads()[0].usage == Usage { sleeps, read_error: "{path}{why}" }
}
