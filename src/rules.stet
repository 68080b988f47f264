// What a run's samples show, in terms for claims to use. None of this is built into the program.
//
// The first of a run's samples ends the warmup. `names` are the script's critical names.
import ./activity { Pulse, is_seen_after, pulse_now, shows_stall, shows_unread }
import ./findings { Sample, Verdict }
import ./memory { LockRule, is_locked_enough, is_seen_unlocked }
import ./script { Demands }
import ./threads {
  Identity, Thread, came_and_went, has_vanished, identity_now, new_faults, running_count,
  shows_stop, thread_now,
}

part proofs/rules

pub spec fn verdict_on(
  names: [Text],
  demands: Demands,
  rule: LockRule,
  samples: [Sample],
  is_finished: Bool,
) -> Verdict {
  is_complete = is_finished
    and not has_missing_thread(names, samples)
    and not has_too_few_threads(demands, samples)
    and not has_vanished_thread(names, samples)
    and not has_stopped_thread(names, samples)
    and not has_stalled_thread(names, demands, samples)
  if has_late_fault(names, samples) or (is_complete and is_ever_unlocked(rule, samples)) {
    return :failed
  }

  is_all_seen = is_always_locked(rule, samples) and not has_unread_thread(names, demands, samples)
  if is_complete and is_all_seen { :passed } else { :inconclusive }
}

// The threads of the last sample, each with the role that it has by then.
pub spec fn threads_after(names: [Text], samples: [Sample]) -> [Thread] {
  last = samples.last() else return []
  known = threads_after(names, samples[..samples.size - 1])
  now = if samples.size == 1 { 0s } else { last.taken.to }
  last.threads.map(reading => thread_now(names, known, reading, now))
}

pub spec fn shows_fault(known: [Thread], sample: Sample, who: Identity) -> Bool {
  any reading in sample.threads {
    identity_now(known, reading, sample.taken.to) == who
      and new_faults(known, reading).minor + new_faults(known, reading).major > 0
  }
}

pub spec fn shows_critical(threads: [Thread], who: Identity) -> Bool {
  any thread in threads { thread.identity() == who and thread.role is not none }
}

pub spec fn shows_vanishing(names: [Text], known: [Thread], sample: Sample) -> Bool {
  (any thread in known { has_vanished(thread, sample.threads) })
    or any reading in sample.threads { came_and_went(names, known, reading) }
}

pub spec fn has_faulted(names: [Text], samples: [Sample], who: Identity) -> Bool {
  any at in 1..samples.size {
    shows_fault(threads_after(names, samples[..at]), samples[at], who)
  }
}

pub spec fn is_ever_critical(names: [Text], samples: [Sample], who: Identity) -> Bool {
  any at in 0..samples.size { shows_critical(threads_after(names, samples[..at + 1]), who) }
}

// It doesn't matter whether the fault or the critical name came first.
pub spec fn has_late_fault(names: [Text], samples: [Sample]) -> Bool {
  any who: Identity {
    has_faulted(names, samples, who) and is_ever_critical(names, samples, who)
  }
}

pub spec fn has_vanished_thread(names: [Text], samples: [Sample]) -> Bool {
  any at in 1..samples.size {
    shows_vanishing(names, threads_after(names, samples[..at]), samples[at])
  }
}

pub spec fn has_stopped_thread(names: [Text], samples: [Sample]) -> Bool {
  any at in 0..samples.size { shows_stop(threads_after(names, samples[..at + 1])) }
}

pub spec fn has_missing_thread(names: [Text], samples: [Sample]) -> Bool {
  baseline = samples.first() else return true
  any name in names {
    every reading in baseline.threads { reading.name != name or reading.has_ended }
  }
}

pub spec fn has_too_few_threads(demands: Demands, samples: [Sample]) -> Bool {
  baseline = samples.first() else return false
  any name, wanted in demands.thread_counts { 0 < running_count(baseline.threads, name) < wanted }
}

// The running threads of the last sample whose role has an `active` line.
pub spec fn pulses_after(names: [Text], demands: Demands, samples: [Sample]) -> [Pulse] {
  last = samples.last() else return []
  known = pulses_after(names, demands, samples[..samples.size - 1])
  idle: [Text] = if samples.size == 1 { [] } else { last.idle }
  threads_after(names, samples)
    .filter_map(thread => pulse_now(demands.stall_limits, known, thread, idle, last.taken))
}

pub spec fn has_stalled(names: [Text], demands: Demands, samples: [Sample], who: Identity) -> Bool {
  opaque
  any at in 1..samples.size {
    shows_stall(pulses_after(names, demands, samples[..at + 1]), who)
  }
}

pub spec fn has_stalled_thread(names: [Text], demands: Demands, samples: [Sample]) -> Bool {
  any who: Identity { has_stalled(names, demands, samples, who) }
}

pub spec fn has_unread_thread(names: [Text], demands: Demands, samples: [Sample]) -> Bool {
  opaque
  any at in 1..samples.size {
    shows_unread(pulses_after(names, demands, samples[..at + 1]))
  }
}

// Whether a maneuver may end with the last sample, if `mark` is the first one after its last step.
pub spec fn may_end(names: [Text], demands: Demands, samples: [Sample], mark: Int) -> Bool {
  0 < mark < samples.size and every pulse in pulses_after(names, demands, samples) {
    pulse.status is not :fine
      or has_stalled(names, demands, samples, pulse.thread)
      or is_seen_after(pulse, samples[mark].taken.to)
  }
}

// The clock never goes back.
pub spec fn are_in_time_order(samples: [Sample]) -> Bool {
  every at in 1..samples.size {
    samples[at - 1].taken.from <= samples[at].taken.from
      and samples[at - 1].taken.to <= samples[at].taken.to
  }
}

pub spec fn is_ever_unlocked(rule: LockRule, samples: [Sample]) -> Bool {
  any sample in samples { is_seen_unlocked(rule, sample.memory) }
}

pub spec fn is_always_locked(rule: LockRule, samples: [Sample]) -> Bool {
  every sample in samples { is_locked_enough(rule, sample.memory) }
}
