// Builds the samples that several modules' tests use.
import ./findings { Findings, Run, Sample }
import ./procfs { Faults, Reading, ThreadId }
import ./timeline { Span }

pub fn thread(tid: Size, name: Str, minor: Size, major: Size = 0) -> Reading {
  Reading { id: ThreadId { tid, started: 1 }, name, faults: Faults { minor, major } }
}

// Each sample takes a millisecond to read.
pub fn sample(at: Duration, threads: [Reading]) -> Sample {
  Sample { taken: Span { from: at, to: at + 1ms }, threads }
}

// A finished run of one maneuver, in which the thread `steer` is critical.
pub fn run_of(baseline: Sample, later: [Sample]) -> Run {
  var seen = Findings.new(["steer"], baseline)
  for next in later { seen.observe("turn", next) }
  Run { findings: seen, unfinished: none }
}
