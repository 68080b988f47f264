// What a developer relies on, worded from their side. `Run.verdict` is proved to equal
// `verdict_on`, and these claims check that in turn. They speak of what the samples hold, and not
// of how threads are followed, so that a mistake in the following can't hide in both.
import ./findings { Sample }
import ./memory { LockRule }
import ./procfs { Processor, Reading, ThreadId }
import ./rules {
  are_in_time_order, has_stalled, has_stalled_thread, has_too_few_threads, has_unread_thread,
  is_always_locked, is_ever_unlocked, may_end, verdict_on,
}
import ./script { Demands }

part proofs/promises, proofs/stalls

// Linux never lists one thread twice.
spec fn has_distinct_ids(samples: [Sample]) -> Bool {
  every sample in samples {
    every a in sample.threads {
      every b in sample.threads {
        if a.id == b.id { a == b }
      }
    }
  }
}

// Whether a thread is in both samples, and its counters haven't gone down.
spec fn carries_on(id: ThreadId, before: Sample, after: Sample) -> Bool {
  any earlier in before.threads {
    any later in after.threads {
      earlier.id == id
        and later.id == id
        and earlier.faults.minor <= later.faults.minor
        and earlier.faults.major <= later.faults.major
    }
  }
}

// Once a thread has had a critical name, a fault fails the run, however much later it comes,
// whatever the thread is called by then, and whatever else happens.
pub proof fn a_late_fault_fails(
  names: [Text],
  demands: Demands,
  rule: LockRule,
  samples: [Sample],
  is_finished: Bool,
  from: Int,
  named: Reading,
  to: Int,
  later: Reading,
) {
  require has_distinct_ids(samples), 0 <= from < to < samples.size
  require samples[from].threads.has(named), names.has(named.name)
  require every at in from..to { carries_on(named.id, samples[at], samples[at + 1]) }
  require samples[to].threads.has(later), later.id == named.id, later.faults != named.faults

  claim verdict_on(names, demands, rule, samples, is_finished) == :failed

  fault_is_found(names, samples, from, named, to, later)
}

// So does a fault that comes before the name, however long before, and whether the thread was there
// at the end of warmup or started since.
pub proof fn a_fault_before_the_name_fails(
  names: [Text],
  demands: Demands,
  rule: LockRule,
  samples: [Sample],
  is_finished: Bool,
  from: Int,
  faulted: Reading,
  to: Int,
  named: Reading,
) {
  require has_distinct_ids(samples), 0 < from <= to < samples.size
  require samples[from].threads.has(faulted), faulted.faults.minor + faulted.faults.major > 0
  require every earlier in samples[from - 1].threads {
    earlier.id != faulted.id or earlier.faults != faulted.faults
  }

  require every at in from..to { carries_on(faulted.id, samples[at], samples[at + 1]) }
  require samples[to].threads.has(named), named.id == faulted.id, names.has(named.name)

  claim verdict_on(names, demands, rule, samples, is_finished) == :failed

  change_is_found(names, samples, from, faulted)
  identity_is_kept(names, samples, from, faulted, to, named)
  role_is_found(names, samples, to, named)
}

// The run can't pass once a critical thread has ended, whatever takes its place.
pub proof fn an_early_end_never_passes(
  names: [Text],
  demands: Demands,
  rule: LockRule,
  samples: [Sample],
  is_finished: Bool,
  from: Int,
  named: Reading,
  to: Int,
) {
  require has_distinct_ids(samples), 0 <= from < to < samples.size
  require samples[from].threads.has(named), names.has(named.name), not named.has_ended
  require every reading in samples[to].threads { reading.id != named.id or reading.has_ended }

  claim verdict_on(names, demands, rule, samples, is_finished) != :passed

  end_is_found(names, samples, from, named, to)
}

// Nor can it pass if a thread is seen stopped when it has a critical name, or at any time after,
// even if it's continued.
pub proof fn a_stop_never_passes(
  names: [Text],
  demands: Demands,
  rule: LockRule,
  samples: [Sample],
  is_finished: Bool,
  from: Int,
  named: Reading,
  to: Int,
  stopped: Reading,
) {
  require has_distinct_ids(samples), 0 <= from <= to < samples.size
  require samples[from].threads.has(named), names.has(named.name)
  require every at in from..to { carries_on(named.id, samples[at], samples[at + 1]) }
  require samples[to].threads.has(stopped), stopped.id == named.id, stopped.is_stopped

  claim verdict_on(names, demands, rule, samples, is_finished) != :passed

  stop_is_found(names, samples, from, named, to, stopped)
}

// Nor if fewer running threads have a name at the end of warmup than the script asks for.
pub proof fn too_few_threads_never_pass(
  names: [Text],
  demands: Demands,
  rule: LockRule,
  samples: [Sample],
  is_finished: Bool,
  name: Text,
) {
  require samples.size > 0, names.has(name)
  require demands.thread_counts.get(name) is some(wanted)
    and samples[0].threads.count(reading => reading.name == name and not reading.has_ended) < wanted

  claim verdict_on(names, demands, rule, samples, is_finished) != :passed
}

spec fn is_clock_sound(samples: [Sample]) -> Bool {
  are_in_time_order(samples) and if samples.first() is some(first) { first.taken.to >= 0s }
}

spec fn has_name(sample: Sample, id: ThreadId, name: Text) -> Bool {
  any reading in sample.threads { reading.id == id and reading.name == name }
}

// Whether a sample shows a thread with a critical name, and none up to it has shown it with
// another.
spec fn is_first_named(names: [Text], samples: [Sample], at: Int, named: Reading) -> Bool {
  0 <= at < samples.size
    and samples[at].threads.has(named)
    and names.has(named.name)
    and every earlier in 0..at + 1 {
      every name in names {
        if has_name(samples[earlier], named.id, name) { name == named.name }
      }
    }
}

// Whether two samples and all between them show a thread with the same processor time, and none of
// the time between them is in a maneuver that excuses it.
spec fn is_still_while_bound(
  samples: [Sample],
  from: Int,
  to: Int,
  named: Reading,
  still: Processor,
) -> Bool {
  0 <= from <= to < samples.size
    and not still.is_running
    and (every at in from + 1..to + 1 { not samples[at].idle.has(named.name) })
    and every at in from..to + 1 {
      any reading in samples[at].threads {
        reading.id == named.id and not reading.has_ended and reading.usage.processor == still
      }
    }
}

// Nor if a bound thread gets no processor time between two samples that are more than its limit
// apart, whatever it's called by then, and however well it runs afterward.
pub proof fn a_stall_never_passes(
  names: [Text],
  demands: Demands,
  rule: LockRule,
  samples: [Sample],
  is_finished: Bool,
  named_at: Int,
  named: Reading,
  from: Int,
  to: Int,
  still: Processor,
) {
  require has_distinct_ids(samples), is_clock_sound(samples), named_at <= from < to < samples.size
  require is_first_named(names, samples, named_at, named)
  require every at in named_at..to { carries_on(named.id, samples[at], samples[at + 1]) }
  require is_still_while_bound(samples, from, to, named, still)
  require demands.stall_limits.get(named.name) is some(limit)
    and samples[to].taken.from - samples[from].taken.to > limit

  claim verdict_on(names, demands, rule, samples, is_finished) != :passed

  if samples[to].threads.first_where(reading => reading.id == named.id) is some(later) {
    rest_is_kept(names, demands, samples, named_at, named, from, to, later, still)
    pulses_are_of_readings(names, demands, samples, to)
    prove has_stalled(names, demands, samples, identity_at(names, samples, to, later))
  }
}

// Nor if a maneuver has ended, with sample `to`, though a thread that's bound in it got no
// processor time since `mark`, the first sample after its last step. It doesn't matter how short
// that time is.
pub proof fn a_last_hang_never_passes(
  names: [Text],
  demands: Demands,
  rule: LockRule,
  samples: [Sample],
  is_finished: Bool,
  named_at: Int,
  named: Reading,
  mark: Int,
  to: Int,
  still: Processor,
) {
  require has_distinct_ids(samples), is_clock_sound(samples), named_at <= mark <= to < samples.size
  require is_first_named(names, samples, named_at, named), demands.stall_limits.has(named.name)
  require every at in named_at..to { carries_on(named.id, samples[at], samples[at + 1]) }
  require is_still_while_bound(samples, mark, to, named, still),
    not samples[to].idle.has(named.name)
  require may_end(names, demands, samples[..to + 1], mark)

  claim verdict_on(names, demands, rule, samples, is_finished) != :passed

  if samples[to].threads.first_where(reading => reading.id == named.id) is some(later) {
    rest_is_kept(names, demands, samples, named_at, named, mark, to, later, still)
    role_is_kept(names, samples, named_at, named, to, later)
    pulses_are_of_readings(names, demands, samples, to)
    stall_is_kept(names, demands, samples, to + 1, identity_at(names, samples, to, later))
    prove has_stalled(names, demands, samples, identity_at(names, samples, to, later))
      or has_unread_thread(names, demands, samples)
  }
}

// Nor if one of two samples in a row couldn't read the processor time of a thread that was bound
// between them.
pub proof fn an_unread_thread_never_passes(
  names: [Text],
  demands: Demands,
  rule: LockRule,
  samples: [Sample],
  is_finished: Bool,
  named_at: Int,
  named: Reading,
  to: Int,
  before: Reading,
  later: Reading,
) {
  require has_distinct_ids(samples), named_at < to < samples.size
  require is_first_named(names, samples, named_at, named), demands.stall_limits.has(named.name)
  require every at in named_at..to { carries_on(named.id, samples[at], samples[at + 1]) }
  require samples[to - 1].threads.has(before), before.id == named.id, not before.has_ended
  require samples[to].threads.has(later), later.id == named.id, not later.has_ended
  require not samples[to].idle.has(named.name)
  require before.usage.processor is none or later.usage.processor is none

  claim verdict_on(names, demands, rule, samples, is_finished) != :passed

  role_is_kept(names, samples, named_at, named, to - 1, before)
  is_recognized(names, samples, to - 1, before, later)
  pulse_is_found(names, demands, samples, to - 1, before)
  pulses_are_of_readings(names, demands, samples, to - 1)
  pulses_are_of_readings(names, demands, samples, to)
  prove shows_unread(pulses_after(names, demands, samples[..to]))
    or shows_unread(pulses_after(names, demands, samples[..to + 1]))
  prove has_unread_thread(names, demands, samples)
}

// Whether a thread has run between any two samples that could read it and are more than `limit`
// apart. That's so if it runs once in every `limit`, whenever in each sample it's read.
spec fn runs_within(limit: Duration, samples: [Sample], id: ThreadId) -> Bool {
  every to in 0..samples.size {
    every from in 0..to {
      every a in samples[from].threads {
        every b in samples[to].threads {
          if a.id == id
              and b.id == id
              and samples[to].taken.from - samples[from].taken.to > limit
              and a.usage.processor is some(earlier)
              and b.usage.processor is some(later) {
            later.nanoseconds > earlier.nanoseconds
              or later.turns > earlier.turns
              or later.is_running
          }
        }
      }
    }
  }
}

// Whether a thread keeps to the limit of each name that it ever has.
spec fn runs_often(demands: Demands, samples: [Sample], id: ThreadId) -> Bool {
  every name, limit in demands.stall_limits {
    if any sample in samples { has_name(sample, id, name) } { runs_within(limit, samples, id) }
  }
}

// Such a thread is never said to have stalled, however late or slow the samples are.
pub proof fn a_working_thread_never_stalls(
  names: [Text],
  demands: Demands,
  samples: [Sample],
  who: Identity,
) {
  require runs_often(demands, samples, who.id)

  claim not has_stalled(names, demands, samples, who)

  no_stall_is_found(names, demands, samples, who)
}

// Without the lines that make demands, none of them bears on the verdict or makes a maneuver
// longer, whatever the threads do and whatever can't be read of their work.
pub proof fn no_demands_change_nothing(names: [Text], demands: Demands, samples: [Sample]) {
  require demands.thread_counts.is_empty(), demands.stall_limits.is_empty()

  claim not has_too_few_threads(demands, samples)
  claim not has_stalled_thread(names, demands, samples)
    and not has_unread_thread(names, demands, samples)
  claim if samples.size > 1 { may_end(names, demands, samples, samples.size - 1) }
}

spec fn is_ever_named(names: [Text], samples: [Sample], id: ThreadId) -> Bool {
  any sample in samples {
    any reading in sample.threads { reading.id == id and names.has(reading.name) }
  }
}

// Whether the threads that ever have a critical name keep the counters that they had at the end of
// warmup. It says nothing of how high those were, nor of what other threads do.
spec fn are_quiet(names: [Text], samples: [Sample]) -> Bool {
  every at in 1..samples.size {
    every reading in samples[at].threads {
      if is_ever_named(names, samples, reading.id) {
        any earlier in samples[at - 1].threads {
          earlier.id == reading.id and earlier.faults == reading.faults
        }
      }
    }
  }
}

// Faults in warmup or in other threads never fail a run.
pub proof fn other_faults_never_fail(
  names: [Text],
  demands: Demands,
  rule: LockRule,
  samples: [Sample],
  is_finished: Bool,
) {
  require has_distinct_ids(samples), are_quiet(names, samples), not is_ever_unlocked(rule, samples)

  claim verdict_on(names, demands, rule, samples, is_finished) != :failed

  no_fault_is_found(names, samples)
}

// Whether each thread's processor time is read, from when it takes a name that has an `active`
// line.
spec fn are_readable(demands: Demands, samples: [Sample]) -> Bool {
  every to in 0..samples.size {
    every reading in samples[to].threads {
      every name, _ in demands.stall_limits {
        if any from in 0..to + 1 { has_name(samples[from], reading.id, name) } {
          reading.usage.processor is not none
        }
      }
    }
  }
}

// A program that does all that's asked of it passes, however its other threads fault, stop, come
// and go.
pub proof fn a_good_run_passes(names: [Text], demands: Demands, rule: LockRule, samples: [Sample]) {
  require has_distinct_ids(samples), are_quiet(names, samples), is_always_locked(rule, samples)
  require samples.size > 0,
    every name in names {
      any reading in samples[0].threads { reading.name == name }
    }

  require every name, wanted in demands.thread_counts {
    samples[0].threads.count(reading => reading.name == name and not reading.has_ended) >= wanted
  }

  require every id: ThreadId {
    if is_ever_named(names, samples, id) {
      every sample in samples {
        any reading in sample.threads {
          reading.id == id and not reading.has_ended and not reading.is_stopped
        }
      }
    }
  }

  require are_readable(demands, samples), every id: ThreadId { runs_often(demands, samples, id) }

  claim verdict_on(names, demands, rule, samples, true) == :passed

  no_fault_is_found(names, samples)
  no_end_is_found(names, samples)
  no_stop_is_found(names, samples)
  nothing_is_unread(names, demands, samples)
  prove every who: Identity { not has_stalled(names, demands, samples, who) } by {
    no_stall_is_found(names, demands, samples, who)
  }
}
