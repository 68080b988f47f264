// Looks at a running process through /proc. It never stops the process or touches its memory.
import io
import ./memory { Snapshot }
import ./procfs { Reading }

// A file in /proc is there but can't be used, and this says why.
pub data Unreadable { why: Text }

pub type Probe { pid: Int, known_tids: List<Text> = [] }

pub fn Probe.new(pid: Int) -> Probe { Probe { pid } }

// Returns a reading of each thread, and none at all once the process is gone. Each further listing
// is another chance to find a thread that's new.
pub fn Probe.read_threads(edit self, listings: Size = 1) -> List<Reading> {
  // A listing may skip a thread while others exit, so those seen last time are asked for as well.
  var tids = Set.of(@known_tids)
  for _ in 0..listings { tids.extend(@list_threads()) }

  var readings = List<Reading>()
  for tid in tids {
    if @read_stat(tid) is some(reading) { readings.push(reading) }
  }

  @known_tids = readings.map(reading => "{reading.id.tid}")
  readings
}

// Reads the memory through any thread that's running, since the main one may have exited.
pub fn Probe.read_memory(self) -> Snapshot {
  for tid in @known_tids {
    snapshot = @read_regions(tid) catch e { Snapshot.unreadable(e.why) }

    // If the thread exited meanwhile, the file may have failed, or stopped short without a word.
    afterward = @read_stat(tid) catch e { return :unreadable(e.why) }
    if afterward is some(thread) and not thread.has_exited { return snapshot }
  }

  :gone
}

fn Probe.read_regions(self, tid: Str) -> Snapshot {
  smaps = @read_file(tid, "smaps") else return :gone
  regions = procfs.parse_smaps(smaps) catch _ { fail @malformed(tid, "smaps") }
  if regions.is_empty() { :gone } else { :regions(regions) }
}

fn Probe.list_threads(self) -> List<Text> {
  folder: Path = "/proc/{@pid}/task"
  io.list_names(folder) catch e {
    check_gone(folder, e)
    []
  }
}

fn Probe.read_stat(self, tid: Str) -> Reading? {
  stat = try @read_file(tid, "stat")
  procfs.parse_stat(stat) catch _ { fail @malformed(tid, "stat") }
}

// Returns none if the thread is gone.
fn Probe.read_file(self, tid: Str, name: Str) -> List<u8>? {
  io.read("/proc/{@pid}/task/{tid}/{name}") catch e {
    check_gone("/proc/{@pid}/task/{tid}", e)
    none
  }
}

// A read fails in several ways if its thread exits meanwhile, and then the thread's folder is gone.
// Any other failure mustn't be taken for an exit.
fn check_gone(folder: Path, failure: io.Error) {
  if failure.reason is :missing { return }
  is_there = io.exists(folder) catch _ { true }
  if is_there { fail Unreadable { why: failure.unquoted() } }
}

fn Probe.malformed(self, tid: Str, name: Str) -> Unreadable {
  Unreadable { why: "/proc/{@pid}/task/{tid}/{name} isn't in the form that Linux gives it" }
}
