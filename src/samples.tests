// Builds the samples and the files in /proc that several modules' tests use.
import ./findings { Findings, Run, Sample }
import ./procfs { Faults, Lock, Processor, Reading, Region, ThreadId, Usage }
import ./script { Demands }
import ./threads { Identity }
import ./timeline { Span }

pub fn thread(tid: Size, name: Str, minor: Size, major: Size = 0) -> Reading {
  Reading { id: ThreadId { tid, started: 1 }, name, faults: Faults { minor, major } }
}

// A thread that was there when warmup ended.
pub fn identity(tid: Size) -> Identity {
  Identity { id: ThreadId { tid, started: 1 }, first_seen: 0s }
}

// A sleeping thread that has been through this many cycles of 1 ms, and has taken no faults.
pub fn cycled(tid: Size, name: Str, cycles: Size) -> Reading {
  processor = Processor { nanoseconds: cycles * 1_000_000, turns: cycles }
  Reading { ..thread(tid, name, 0), usage: Usage { sleeps: cycles, processor } }
}

// Anonymous memory between two page numbers.
pub fn region(start: Size, end: Size, lock: Lock = :locked) -> Region {
  Region { start: start * 4096, end: end * 4096, access: "rw-p", name: "", lock, resident_kib: 0 }
}

// Each sample takes a millisecond to read.
pub fn sample(at: Duration, threads: [Reading], regions: [Region] = [region(1, 2)]) -> Sample {
  Sample { taken: Span { from: at, to: at + 1ms }, threads, memory: :regions(regions) }
}

// A finished run of one maneuver, in which the thread `steer` is critical.
pub fn run_of(baseline: Sample, later: [Sample], demands: Demands = Demands {}) -> Run {
  var seen = Findings.new(["steer"], demands, :everything, baseline)
  for next in later { seen.observe("turn", next) }
  Run { findings: seen, unfinished: none }
}

// What a fake kernel shows of a thread. `pending` has a bit for each signal that it has yet to
// take.
pub data Stat {
  tid: Int,
  name: List<u8>,
  state: Text = "S",
  flags: Int = 0,
  minor: Int = 100,
  major: Int = 0,
  thread_count: Int = 2,
  pending: Int = 0,
}

pub fn Stat.new(tid: Int, name: [u8]) -> Stat { Stat { tid, name } }

pub fn Stat.path(self) -> Text { "/proc/40/task/{@tid}/stat" }

pub fn Stat.contents(self) -> List<u8> {
  concat([
    "{@tid} (",
    @name,
    ") {@state} 1 1 1 0 -1 {@flags} {@minor} 0 {@major} 0 0 0 0 0 20 0 {@thread_count} 0 77 ",
    "4096 1 0 0 0 0 0 0 {@pending} 0 0 0\n",
  ])
}
