import ./findings { Findings, Run, Sample, Verdict }
import ./procfs { Reading }
import ./samples { cycled, region, run_of, sample, thread }
import ./script { Demands }

const active = Demands { stall_limits: Map.of_pairs([("steer", 20ms)]) }

// The samples are 10 ms apart, from start to start, and each takes 1 ms.
fn run_with(readings: [Reading]) -> Run {
  later = List.filled_by(readings.size - 1, i => sample((i + 1) * 10ms, [readings[i + 1]]))
  run_of(sample(0ms, [readings[0]]), later, active)
}

fn stalls_of(run: Run) -> List<(Duration, Duration)> {
  seen = run.findings else panic("the warmup ended")
  seen.activity.stalls.map((_, stall) => (stall.when.span.from, stall.when.span.to))
}

fn steering(cycles: [Size]) -> List<Reading> { cycles.map(count => cycled(2, "steer", count)) }

test "only a thread's first stall is kept, though it runs again" {
  run = run_with(steering([1, 2, 2, 2, 2, 2, 3, 3, 3, 3, 4]))
  expect stalls_of(run) == [(11ms, 40ms)] and run.verdict() == :inconclusive
}

test "a stall may span maneuvers, and is put under the later one" {
  var seen = Findings.new(["steer"], active, :everything, sample(0ms, steering([1])))
  seen.observe("turn", sample(15ms, steering([1])))
  seen.observe("brake", sample(30ms, steering([1])))
  expect seen.activity.stalls.values().map(stall => stall.when)
    == [When { maneuver: "brake", span: Span { from: 1ms, to: 30ms } }]
}

test "rests that are each within the limit don't add up" {
  expect run_with(steering([1, 1, 1, 2, 2, 2, 3, 3, 3])).verdict() == :passed
}

test "a stall takes more than the limit, from one sample's end to another's start" {
  (start, verdict) = each((21ms, Verdict.passed), (21001us, Verdict.inconclusive))
  slow = Sample { ..sample(start, steering([1])), taken: Span { from: start, to: 1h } }
  expect run_of(sample(0ms, steering([1])), [slow], active).verdict() == verdict
}

test "a thread that spins is running, though Linux has yet to add to its time" {
  var spinning = cycled(2, "steer", 1)
  spinning.usage.processor = Processor { nanoseconds: 5, turns: 2, is_running: true }
  expect run_with(List.filled(9, spinning)).verdict() == :passed
}

test "a thread is bound from the sample that first shows its name, whatever it's called later" {
  names = ["log", "log", "log", "log", "steer", "log", "log", "log"]
  expect stalls_of(run_with(names.map(name => cycled(2, name, 1)))) == [(41ms, 70ms)]
}

test "only a thread's first critical name can bind it" {
  var seen =
    Findings.new(["steer", "motor"], active, :everything, sample(0ms, [cycled(2, "motor", 1)]))
  for at in [1s, 2s] { seen.observe("turn", sample(at, steering([1]))) }
  expect seen.activity.stalls.is_empty()
}

test "a stopped thread can stall, but one that has ended can't" {
  has_ended = each(true, false)
  still = Reading { ..cycled(2, "steer", 1), has_ended, is_stopped: not has_ended }
  expect stalls_of(run_with(steering([1]) + List.filled(5, still))).is_empty() == has_ended
}

test "a stall outweighs unlocked memory, but not a late fault" {
  (faults, verdict) = each((0, Verdict.inconclusive), (1, :failed))
  var later = cycled(2, "steer", 1)
  later.faults.minor = faults
  baseline = sample(0ms, steering([1]), [region(1, 2, each(:locked, :unlocked))])
  expect run_of(baseline, [sample(1s, [later])], active).verdict() == verdict
}

test "a bound thread that can't be read in any one sample keeps the run from passing" {
  var readings = steering([1, 2, 3])
  readings[each(0..3)] = thread(2, "steer", 0)
  expect run_with(readings).verdict() == :inconclusive
}

test "a stall is found across a sample that couldn't read the thread" {
  readings = steering([1, 1]) + [thread(2, "steer", 0)] + steering([1])
  expect stalls_of(run_with(readings)) == [(1ms, 30ms)]
}

test "unlocked memory still fails a run in which a bound thread couldn't be read" {
  unread = sample(0ms, [thread(2, "steer", 0)], [region(1, 2, :unlocked)])
  expect run_of(unread, [unread], active).verdict() == :failed
}

// Whether a maneuver whose steps ended just before `mark` would go on after the later samples.
fn waits(mark: [Reading], later: [List<Reading>]) -> Bool {
  var seen = Findings.new(["steer"], active, :everything, sample(0ms, steering([1])))
  seen.observe("turn", sample(5ms, mark))
  for at, threads in later { seen.observe("turn", sample((at + 2) * 5ms, threads)) }
  seen.activity.is_waiting(6ms)
}

test "a thread is waited for until it runs, ends, stalls or can't be read" {
  still = steering([2])
  expect waits(still, []) and waits(still, List.filled(4, still))
  expect not waits(still, List.filled(5, still))
  expect not waits(still, [steering([3])]) and not waits(still, [steering([3]), steering([3])])
  expect not waits(still, [[]]) and not waits(still, [[Reading { ..still[0], has_ended: true }]])
  expect not waits(still, [[thread(2, "steer", 0)]])
}

test "a thread that's named in the extra time is waited for, but a new one only until its first turn" {
  mark = [cycled(2, "steer", 2), cycled(3, "log", 7)]
  ran = cycled(2, "steer", 3)
  expect waits(mark, [[ran, cycled(3, "steer", 7)]])
  expect not waits(mark, [[ran, cycled(3, "steer", 7)], [ran, cycled(3, "steer", 8)]])
  expect waits(mark, [[ran, cycled(4, "steer", 0)]])
  expect not waits(mark, [[ran, cycled(4, "steer", 1)]])
}

// Samples are 10 ms apart, and the first few after warmup are in a maneuver that excuses `name`.
fn idle_then_bound(name: Str, excused: [Reading], bound: [Reading]) -> Findings {
  var seen = Findings.new(["steer"], active, :everything, sample(0ms, steering([1])))
  for at, reading in excused + bound {
    next = sample((at + 1) * 10ms, [reading])
    if at < excused.size {
      seen.observe("parked", Sample { ..next, idle: [name] })
    } else {
      seen.observe("set off", next)
    }
  }

  seen
}

test "no time in a maneuver that excuses a thread is part of a stall, or waits for it" {
  still = steering([1, 1, 1, 1])
  expect not idle_then_bound("steer", still[..1], []).activity.is_waiting(11ms)
  expect idle_then_bound("steer", still, still[..2]).activity.stalls.is_empty()
  (name, from, to) = each(("steer", 41ms, 70ms), ("motor", 1ms, 30ms))
  expect stalls_of(Run { findings: idle_then_bound(name, still, still), unfinished: none })
    == [(from, to)]
}

test "an excused thread has to be read only in the sample that its next maneuver starts from" {
  unread = thread(2, "steer", 0)
  expect idle_then_bound("steer", [unread] + steering([1]), steering([2])).activity.unread
    .is_empty()
  expect idle_then_bound("steer", steering([1]) + [unread], steering([2])).activity.unread.size == 1
}

test "an excused thread's faults, stops and ends still count" {
  (reading, verdict) = each(
    (thread(2, "steer", 1), Verdict.failed),
    (Reading { ..cycled(2, "steer", 1), is_stopped: true }, Verdict.inconclusive),
    (Reading { ..cycled(2, "steer", 1), has_ended: true }, Verdict.inconclusive),
  )
  expect Run { findings: idle_then_bound("steer", [reading], []), unfinished: none }.verdict()
    == verdict
}

// The pause before a sample, how long it takes, and when in that time the counters are read, in
// steps of 200 us.
data Timing { pause: u8, before: u8, after: u8 }

test "a thread that runs once in every limit never stalls, however late or slow the samples" (
  timings: List<Timing>,
) {
  var now = 0ms, samples = List<Sample>()
  for timing in [Timing { pause: 0, before: 0, after: 0 }] + timings {
    from = now + Int(timing.pause) * 200us
    read_at = from + Int(timing.before) * 200us
    now = read_at + Int(timing.after) * 200us
    samples.push(Sample {
      ..sample(from, steering([read_at / 20ms])),
      taken: Span { from, to: now },
    })
  }

  expect run_of(samples[0], samples[1..], active).verdict() == :passed
}
