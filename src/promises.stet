// What a developer relies on, worded from their side. `Run.verdict` is proved to equal
// `verdict_on`, and these claims check that in turn. They speak of what the samples hold, and not
// of how threads are followed, so that a mistake in the following can't hide in both.
import ./findings { Sample }
import ./memory { LockRule }
import ./procfs { Reading, ThreadId }
import ./rules { is_always_locked, is_ever_unlocked, verdict_on }
import ./script { Demands }

part proofs/promises

// Linux never lists one thread twice.
spec fn has_distinct_ids(samples: [Sample]) -> Bool {
  every sample in samples {
    every a in sample.threads {
      every b in sample.threads {
        if a.id == b.id { a == b }
      }
    }
  }
}

// Whether a thread is in both samples, and its counters haven't gone down.
spec fn carries_on(id: ThreadId, before: Sample, after: Sample) -> Bool {
  any earlier in before.threads {
    any later in after.threads {
      earlier.id == id
        and later.id == id
        and earlier.faults.minor <= later.faults.minor
        and earlier.faults.major <= later.faults.major
    }
  }
}

// Once a thread has had a critical name, a fault fails the run, however much later it comes,
// whatever the thread is called by then, and whatever else happens.
pub proof fn a_late_fault_fails(
  names: [Text],
  demands: Demands,
  rule: LockRule,
  samples: [Sample],
  is_finished: Bool,
  from: Int,
  named: Reading,
  to: Int,
  later: Reading,
) {
  require has_distinct_ids(samples), 0 <= from < to < samples.size
  require samples[from].threads.has(named), names.has(named.name)
  require every at in from..to { carries_on(named.id, samples[at], samples[at + 1]) }
  require samples[to].threads.has(later), later.id == named.id, later.faults != named.faults

  claim verdict_on(names, demands, rule, samples, is_finished) == :failed

  fault_is_found(names, samples, from, named, to, later)
}

// So does a fault that comes before the name, however long before, and whether the thread was there
// at the end of warmup or started since.
pub proof fn a_fault_before_the_name_fails(
  names: [Text],
  demands: Demands,
  rule: LockRule,
  samples: [Sample],
  is_finished: Bool,
  from: Int,
  faulted: Reading,
  to: Int,
  named: Reading,
) {
  require has_distinct_ids(samples), 0 < from <= to < samples.size
  require samples[from].threads.has(faulted), faulted.faults.minor + faulted.faults.major > 0
  require every earlier in samples[from - 1].threads {
    earlier.id != faulted.id or earlier.faults != faulted.faults
  }

  require every at in from..to { carries_on(faulted.id, samples[at], samples[at + 1]) }
  require samples[to].threads.has(named), named.id == faulted.id, names.has(named.name)

  claim verdict_on(names, demands, rule, samples, is_finished) == :failed

  change_is_found(names, samples, from, faulted)
  identity_is_kept(names, samples, from, faulted, to, named)
  role_is_found(names, samples, to, named)
}

// The run can't pass once a critical thread has ended, whatever takes its place.
pub proof fn an_early_end_never_passes(
  names: [Text],
  demands: Demands,
  rule: LockRule,
  samples: [Sample],
  is_finished: Bool,
  from: Int,
  named: Reading,
  to: Int,
) {
  require has_distinct_ids(samples), 0 <= from < to < samples.size
  require samples[from].threads.has(named), names.has(named.name), not named.has_exited
  require every reading in samples[to].threads { reading.id != named.id or reading.has_exited }

  claim verdict_on(names, demands, rule, samples, is_finished) != :passed

  end_is_found(names, samples, from, named, to)
}

// Nor can it pass if a thread is seen stopped when it has a critical name, or at any time after,
// even if it's continued.
pub proof fn a_stop_never_passes(
  names: [Text],
  demands: Demands,
  rule: LockRule,
  samples: [Sample],
  is_finished: Bool,
  from: Int,
  named: Reading,
  to: Int,
  stopped: Reading,
) {
  require has_distinct_ids(samples), 0 <= from <= to < samples.size
  require samples[from].threads.has(named), names.has(named.name)
  require every at in from..to { carries_on(named.id, samples[at], samples[at + 1]) }
  require samples[to].threads.has(stopped), stopped.id == named.id, stopped.is_stopped

  claim verdict_on(names, demands, rule, samples, is_finished) != :passed

  stop_is_found(names, samples, from, named, to, stopped)
}

// Nor if fewer running threads have a name at the end of warmup than the script asks for.
pub proof fn too_few_threads_never_pass(
  names: [Text],
  demands: Demands,
  rule: LockRule,
  samples: [Sample],
  is_finished: Bool,
  name: Text,
) {
  require samples.size > 0, names.has(name)
  require demands.thread_counts.get(name) is some(wanted)
    and samples[0].threads.count(reading => reading.name == name and not reading.has_exited)
      < wanted

  claim verdict_on(names, demands, rule, samples, is_finished) != :passed
}

spec fn is_ever_named(names: [Text], samples: [Sample], id: ThreadId) -> Bool {
  any sample in samples {
    any reading in sample.threads { reading.id == id and names.has(reading.name) }
  }
}

// Whether the threads that ever have a critical name keep the counters that they had at the end of
// warmup. It says nothing of how high those were, nor of what other threads do.
spec fn are_quiet(names: [Text], samples: [Sample]) -> Bool {
  every at in 1..samples.size {
    every reading in samples[at].threads {
      if is_ever_named(names, samples, reading.id) {
        any earlier in samples[at - 1].threads {
          earlier.id == reading.id and earlier.faults == reading.faults
        }
      }
    }
  }
}

// Faults in warmup or in other threads never fail a run.
pub proof fn other_faults_never_fail(
  names: [Text],
  demands: Demands,
  rule: LockRule,
  samples: [Sample],
  is_finished: Bool,
) {
  require has_distinct_ids(samples), are_quiet(names, samples), not is_ever_unlocked(rule, samples)

  claim verdict_on(names, demands, rule, samples, is_finished) != :failed

  no_fault_is_found(names, samples)
}

// A program that does all that's asked of it passes, however its other threads fault, stop, come
// and go.
pub proof fn a_good_run_passes(names: [Text], demands: Demands, rule: LockRule, samples: [Sample]) {
  require has_distinct_ids(samples), are_quiet(names, samples), is_always_locked(rule, samples)
  require samples.size > 0,
    every name in names {
      any reading in samples[0].threads { reading.name == name }
    }

  require every name, wanted in demands.thread_counts {
    samples[0].threads.count(reading => reading.name == name and not reading.has_exited) >= wanted
  }

  require every id: ThreadId {
    if is_ever_named(names, samples, id) {
      every sample in samples {
        any reading in sample.threads {
          reading.id == id and not reading.has_exited and not reading.is_stopped
        }
      }
    }
  }

  claim verdict_on(names, demands, rule, samples, true) == :passed

  no_fault_is_found(names, samples)
  no_end_is_found(names, samples)
  no_stop_is_found(names, samples)
}
