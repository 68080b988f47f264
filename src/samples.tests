// Builds the samples that several modules' tests use.
import ./findings { Findings, Run, Sample }
import ./procfs { Faults, Lock, Processor, Reading, Region, ThreadId, Usage }
import ./script { Demands }
import ./threads { Identity }
import ./timeline { Span }

pub fn thread(tid: Size, name: Str, minor: Size, major: Size = 0) -> Reading {
  Reading { id: ThreadId { tid, started: 1 }, name, faults: Faults { minor, major } }
}

// A thread that was there when warmup ended.
pub fn identity(tid: Size) -> Identity {
  Identity { id: ThreadId { tid, started: 1 }, first_seen: 0s }
}

// A sleeping thread that has been through this many cycles of 1 ms, and has taken no faults.
pub fn cycled(tid: Size, name: Str, cycles: Size) -> Reading {
  processor = Processor { nanoseconds: cycles * 1_000_000, turns: cycles }
  Reading { ..thread(tid, name, 0), usage: Usage { sleeps: cycles, processor } }
}

// Anonymous memory between two page numbers.
pub fn region(start: Size, end: Size, lock: Lock = :locked) -> Region {
  Region { start: start * 4096, end: end * 4096, access: "rw-p", name: "", lock, resident_kib: 0 }
}

// Each sample takes a millisecond to read.
pub fn sample(at: Duration, threads: [Reading], regions: [Region] = [region(1, 2)]) -> Sample {
  Sample { taken: Span { from: at, to: at + 1ms }, threads, memory: :regions(regions) }
}

// A finished run of one maneuver, in which the thread `steer` is critical.
pub fn run_of(baseline: Sample, later: [Sample], demands: Demands = Demands {}) -> Run {
  var seen = Findings.new(["steer"], demands, :everything, baseline)
  for next in later { seen.observe("turn", next) }
  Run { findings: seen, unfinished: none }
}
