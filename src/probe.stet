// Looks at a running process through /proc. It never stops the process or touches its memory.
import io
import ./memory { Snapshot }
import ./names
import ./procfs { Reading, Stat, ThreadId, Usage }

// A file in /proc is there but can't be used, and this says why.
pub data Unreadable { why: Text }

pub type Probe {
  pid: Int,
  critical_names: List<Text>,
  known_tids: List<Text> = [],
  // The threads that have had a critical name. Usage takes two more files, so only theirs is read.
  named: Set<ThreadId> = Set(),
}

pub fn Probe.new(pid: Int, critical_names: [Text]) -> Probe { Probe { pid, critical_names } }

// Returns a reading of each thread, and none at all once the process is gone. Each further listing
// is another chance to find a thread that's new.
pub fn Probe.read_threads(edit self, listings: Size = 1) -> List<Reading> {
  // A listing may skip a thread while others exit, so those seen last time are asked for as well.
  var tids = Set.of(@known_tids)
  for _ in 0..listings { tids.extend(@list_threads()) }

  var readings = List<Reading>()
  for tid in tids {
    if @read_stat(tid) is some(stat) { readings.push(@reading_of(stat)) }
  }

  @known_tids = readings.map(reading => "{reading.id.tid}")
  @named = Set.of(readings.filter_map(reading => {
    if @critical_names.has(reading.name) or @named.has(reading.id) { reading.id } else { none }
  }))

  for edit reading in readings {
    if not @named.has(reading.id) { continue }
    tid = "{reading.id.tid}"
    reading.usage = @read_usage(tid)

    // The thread may have ended since its faults were read, and then nothing is wrong with /proc.
    if reading.usage.read_error is not none and @is_gone(tid) { reading.has_ended = true }
  }

  readings
}

fn Probe.reading_of(self, stat: Stat) -> Reading {
  Reading {
    id: stat.id,
    name: names.full_name(stat.kept_name, @critical_names),
    faults: stat.faults,
    has_ended: stat.has_ended,
    is_stopped: stat.is_stopped,
  }
}

// Threads are read one at a time, so a running one is missed if it starts meanwhile, or takes over
// the main thread's id by calling exec. Linux's own count of the threads shows whether any was.
pub fn Probe.has_process_ended(self) -> Bool {
  // The main thread comes last, since an exec briefly gives the dead one its caller's id.
  main_tid = "{@pid}"
  tids = @list_threads().filter(tid => tid != main_tid) + [main_tid]
  stats = tids.filter_map(tid => @read_stat(tid))
  stats.all(stat => stat.has_ended and stat.process_threads == stats.size)
}

fn Probe.is_gone(self, tid: Str) -> Bool {
  again = @read_stat(tid) catch _ { return false }
  again is none
}

// This never fails, since faults are still watched if it can't be read.
fn Probe.read_usage(self, tid: Str) -> Usage {
  status = @read_status(tid) catch e { return Usage { read_error: e.why } }
  processor = @read_processor(tid, status) catch e {
    return Usage { sleeps: status.sleeps, read_error: e.why }
  }

  Usage { sleeps: status.sleeps, processor }
}

fn Probe.read_status(self, tid: Str) -> procfs.Status {
  status = @read_file(tid, "status") else fail @unreadable(tid, "status", "isn't there")
  procfs.parse_status(status) catch _ { fail @malformed(tid, "status") }
}

fn Probe.read_processor(self, tid: Str, status: procfs.Status) -> procfs.Processor {
  schedstat = @read_file(tid, "schedstat") else fail @unreadable(tid, "schedstat", "isn't there")
  processor = procfs.parse_schedstat(schedstat, status) catch _ {
    fail @malformed(tid, "schedstat")
  }

  processor else fail @unreadable(tid, "schedstat", "isn't kept up by this kernel")
}

// Reads the memory through any thread that's running, since the main one may have exited.
pub fn Probe.read_memory(self) -> Snapshot {
  for tid in @known_tids {
    snapshot = @read_regions(tid) catch e { Snapshot.unreadable(e.why) }

    // If the thread exited meanwhile, the file may have failed, or stopped short without a word.
    afterward = @read_stat(tid) catch e { return :unreadable(e.why) }
    if afterward is some(thread) and not thread.has_ended { return snapshot }
  }

  :gone
}

fn Probe.read_regions(self, tid: Str) -> Snapshot {
  smaps = @read_file(tid, "smaps") else return :gone
  regions = procfs.parse_smaps(smaps) catch _ { fail @malformed(tid, "smaps") }
  if regions.is_empty() { :gone } else { :regions(regions) }
}

fn Probe.list_threads(self) -> List<Text> {
  folder: Path = "/proc/{@pid}/task"
  io.list_names(folder) catch e {
    check_gone(folder, e)
    []
  }
}

fn Probe.read_stat(self, tid: Str) -> Stat? {
  stat = try @read_file(tid, "stat")
  procfs.parse_stat(stat) catch _ { fail @malformed(tid, "stat") }
}

// Returns none if the thread is gone, or this kernel has no such file.
fn Probe.read_file(self, tid: Str, name: Str) -> List<u8>? {
  io.read("/proc/{@pid}/task/{tid}/{name}") catch e {
    check_gone("/proc/{@pid}/task/{tid}", e)
    none
  }
}

// A read fails in several ways if its thread exits meanwhile, and then the thread's folder is gone.
// Any other failure mustn't be taken for an exit.
fn check_gone(folder: Path, failure: io.Error) {
  if failure.reason is :missing { return }
  is_there = io.exists(folder) catch _ { true }
  if is_there { fail Unreadable { why: failure.unquoted() } }
}

fn Probe.malformed(self, tid: Str, name: Str) -> Unreadable {
  @unreadable(tid, name, "isn't in the form that Linux gives it")
}

fn Probe.unreadable(self, tid: Str, name: Str, problem: Str) -> Unreadable {
  Unreadable { why: "/proc/{@pid}/task/{tid}/{name} {problem}" }
}
