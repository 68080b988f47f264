import ./samples { region, run_of, sample, thread }

fn run_with(before: [Reading], after: [Reading]) -> Run {
  run_of(sample(0ms, before), [sample(10ms, after)])
}

test "faults in warmup or in other threads don't fail the run" {
  run = run_with(
    [thread(1, "log", 5), thread(2, "steer", 900, 9)],
    [thread(1, "log", 500, 5), thread(2, "steer", 900, 9)],
  )
  expect run.verdict() == :passed
}

test "one late fault fails the run" {
  expect run_with([thread(2, "steer", 5)], [thread(2, "steer", 6)]).verdict() == :failed
}

test "a missing or vanished thread is inconclusive" {
  expect run_with([], [thread(2, "steer", 0)]).verdict() == :inconclusive
  expect run_with([thread(2, "steer", 5)], []).verdict() == :inconclusive
}

const two_threads = Demands { thread_counts: Map.of_pairs([("steer", 2)]) }

test "only the threads that are running when warmup ends are counted" {
  all = [thread(2, "steer", 5), thread(3, "steer", 5), thread(4, "steer", 5)]
  (others, verdict) = each<(List<Reading>, Verdict)>(
    ([], :inconclusive),
    ([thread(3, "log", 5)], :inconclusive),
    ([Reading { ..all[1], has_ended: true }], :inconclusive),
    ([all[1]], :passed),
    ([all[1], all[2]], :passed),
  )
  expect run_of(sample(0ms, [all[0]] + others), [], two_threads).verdict() == verdict
}

test "too few threads outweigh unlocked memory and a latecomer, but not a late fault" {
  (faults, verdict) = each((5, Verdict.inconclusive), (6, :failed))
  baseline = sample(0ms, [thread(2, "steer", 5)], [region(1, 2, each(:locked, :unlocked))])
  later = sample(10ms, [thread(2, "steer", faults), thread(3, "steer", 0)])
  expect run_of(baseline, [later], two_threads).verdict() == verdict
}

test "a stopped critical thread outweighs unlocked memory, but not a late fault" {
  (faults, verdict) = each((5, Verdict.inconclusive), (6, :failed))
  stopped = Reading { ..thread(2, "steer", 5), is_stopped: true }
  baseline = sample(0ms, [stopped], [region(1, 2, each(:locked, :unlocked))])
  expect run_of(baseline, [sample(10ms, [thread(2, "steer", faults)])]).verdict() == verdict
}

test "a stop counts only if its thread is critical by then" {
  (before, during, after, verdict) = each(
    ("log", "log", "steer", Verdict.passed),
    ("log", "steer", "log", :inconclusive),
    ("steer", "log", "log", :inconclusive),
  )
  steer = thread(2, "steer", 5)
  run = run_of(sample(0ms, [thread(1, before, 5), steer]), [
    sample(10ms, [Reading { ..thread(1, during, 5), is_stopped: true }, steer]),
    sample(20ms, [thread(1, after, 5), steer]),
  ])
  expect run.verdict() == verdict
}

test "an unfinished script is inconclusive" {
  unfinished = Unfinished { maneuver: "turn", cutoff: :interrupted }
  quiet = run_with([thread(2, "steer", 5)], [thread(2, "steer", 5)])
  expect Run { ..quiet, unfinished }.verdict() == :inconclusive
  expect Run { findings: none, unfinished }.verdict() == :inconclusive
}

test "a late fault fails even a run that was otherwise inconclusive" {
  run = run_with([thread(2, "steer", 5), thread(3, "steer", 5)], [thread(2, "steer", 6)])
  expect Run { ..run, unfinished: Unfinished { maneuver: "turn", cutoff: :interrupted } }.verdict()
    == :failed
}

test "unlocked memory fails the run, unless a critical thread is missing" {
  unlocked = [region(1, 2, :unlocked)]
  expect run_of(sample(0ms, [thread(2, "steer", 5)], unlocked), []).verdict() == :failed
  expect run_of(sample(0ms, [thread(2, "sh", 5)], unlocked), []).verdict() == :inconclusive
}

test "unlocked memory fails a finished run, even if other samples couldn't read it" {
  steer = [thread(2, "steer", 5)]
  unlocked = sample(0ms, steer, [region(1, 2, :unlocked)])
  unread = Sample { ..unlocked, memory: :unreadable("denied") }
  run = each(run_of(unlocked, [unread]), run_of(unread, [unlocked]))
  expect run.verdict() == :failed
  expect Run { ..run, unfinished: Unfinished { maneuver: "turn", cutoff: :interrupted } }.verdict()
    == :inconclusive
}

test "memory that couldn't be read is inconclusive" {
  quiet = sample(0ms, [thread(2, "steer", 5)])
  expect run_of(quiet, [Sample { ..quiet, memory: :unreadable("denied") }]).verdict()
    == :inconclusive
}

test "a fault's span runs from the start of one sample to the end of the next" {
  run = run_of(sample(0ms, [thread(2, "steer", 5)]), [
    sample(10ms, [thread(2, "steer", 5)]),
    sample(30ms, [thread(2, "steer", 6)]),
  ])
  seen = run.findings else panic("the warmup ended")
  expect seen.threads.late_faults().map(late => late.when.span) == [Span { from: 10ms, to: 31ms }]
  expect seen.maneuvers.get("turn") == Span { from: 0ms, to: 31ms }
  expect seen.longest_span == 21ms and seen.sample_count == 3
}
