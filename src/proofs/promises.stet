// The lemmas behind promises.stet. Each follows one thread from sample to sample.
part of promises

import ../rules {
  has_faulted, has_late_fault, has_stopped_thread, has_vanished_thread, is_ever_critical,
  shows_vanishing, threads_after,
}
import ../threads {
  Identity, Thread, came_and_went, earlier_self, has_vanished, identity_now, new_faults, role_now,
}

spec fn role_at(names: [Text], samples: [Sample], at: Int, reading: Reading) -> Text? {
  require 0 <= at <= samples.size

  role_now(names, threads_after(names, samples[..at]), reading)
}

spec fn identity_at(names: [Text], samples: [Sample], at: Int, reading: Reading) -> Identity {
  require 0 <= at < samples.size

  now = if at == 0 { 0s } else { samples[at].taken.to }
  identity_now(threads_after(names, samples[..at]), reading, now)
}

proof fn is_recognized(
  names: [Text],
  samples: [Sample],
  at: Int,
  earlier: Reading,
  later: Reading,
) {
  require has_distinct_ids(samples), 0 <= at < samples.size, samples[at].threads.has(earlier)
  require earlier.id == later.id,
    earlier.faults.minor <= later.faults.minor,
    earlier.faults.major <= later.faults.major
  claim earlier_self(threads_after(names, samples[..at + 1]), later) == Thread {
    last: earlier,
    role: role_at(names, samples, at, earlier),
    first_seen: identity_at(names, samples, at, earlier).first_seen,
  }
}

proof fn role_is_found(names: [Text], samples: [Sample], at: Int, reading: Reading) {
  require 0 <= at < samples.size, samples[at].threads.has(reading)
  require role_at(names, samples, at, reading) is not none
  claim is_ever_critical(names, samples, identity_at(names, samples, at, reading))
}

proof fn change_is_found(names: [Text], samples: [Sample], at: Int, reading: Reading) {
  require 0 < at < samples.size
  require samples[at].threads.has(reading), reading.faults.minor + reading.faults.major > 0
  require every earlier in samples[at - 1].threads {
    earlier.id != reading.id or earlier.faults != reading.faults
  }

  claim has_faulted(names, samples, identity_at(names, samples, at, reading))
}

proof fn identity_is_kept(
  names: [Text],
  samples: [Sample],
  from: Int,
  first: Reading,
  to: Int,
  later: Reading,
) {
  require has_distinct_ids(samples), 0 <= from <= to < samples.size
  require samples[from].threads.has(first), samples[to].threads.has(later), later.id == first.id
  require every at in from..to { carries_on(first.id, samples[at], samples[at + 1]) }
  claim identity_at(names, samples, to, later) == identity_at(names, samples, from, first)
  decreases to - from

  if from < to
      and samples[from + 1].threads.first_where(reading => reading.id == first.id) is some(next) {
    is_recognized(names, samples, from, first, next)
    identity_is_kept(names, samples, from + 1, next, to, later)
  }
}

proof fn fault_is_found(
  names: [Text],
  samples: [Sample],
  from: Int,
  first: Reading,
  to: Int,
  later: Reading,
) {
  require has_distinct_ids(samples), 0 <= from < to < samples.size
  require samples[from].threads.has(first), role_at(names, samples, from, first) is not none
  require every at in from..to { carries_on(first.id, samples[at], samples[at + 1]) }
  require samples[to].threads.has(later), later.id == first.id, later.faults != first.faults
  claim has_late_fault(names, samples)
  decreases to - from

  if samples[from + 1].threads.first_where(reading => reading.id == first.id) is some(next) {
    is_recognized(names, samples, from, first, next)
    if next.faults == first.faults {
      fault_is_found(names, samples, from + 1, next, to, later)
    } else {
      // This is the first sample in which its counters differ.
      change_is_found(names, samples, from + 1, next)
      role_is_found(names, samples, from + 1, next)  // It's still critical there.
    }
  }
}

proof fn end_is_found(names: [Text], samples: [Sample], from: Int, first: Reading, to: Int) {
  require has_distinct_ids(samples), 0 <= from < to < samples.size
  require samples[from].threads.has(first),
    role_at(names, samples, from, first) is not none,
    not first.has_ended
  require every reading in samples[to].threads { reading.id != first.id or reading.has_ended }
  claim has_vanished_thread(names, samples)
  decreases to - from

  if samples[from + 1].threads.first_where(
    reading => reading.id == first.id
      and not reading.has_ended
      and first.faults.minor <= reading.faults.minor
      and first.faults.major <= reading.faults.major
  ) is some(next) {
    end_is_found(names, samples, from + 1, next, to)
  } else {
    // This is the first sample in which it isn't running.
    prove shows_vanishing(names, threads_after(names, samples[..from + 1]), samples[from + 1])
  }
}

proof fn stop_is_found(
  names: [Text],
  samples: [Sample],
  from: Int,
  first: Reading,
  to: Int,
  stopped: Reading,
) {
  require has_distinct_ids(samples), 0 <= from <= to < samples.size
  require samples[from].threads.has(first), role_at(names, samples, from, first) is not none
  require every at in from..to { carries_on(first.id, samples[at], samples[at + 1]) }
  require samples[to].threads.has(stopped), stopped.id == first.id, stopped.is_stopped
  claim has_stopped_thread(names, samples)
  decreases to - from

  if from < to
      and samples[from + 1].threads.first_where(reading => reading.id == first.id) is some(next) {
    is_recognized(names, samples, from, first, next)
    stop_is_found(names, samples, from + 1, next, to, stopped)
  }
}

// Only a thread that has had a critical name has a role.
proof fn role_comes_from_name(names: [Text], samples: [Sample], at: Int, reading: Reading) {
  require 0 <= at < samples.size,
    samples[at].threads.has(reading),
    role_at(names, samples, at, reading) is not none
  claim is_ever_named(names, samples, reading.id)
  decreases at

  if at > 0
      and not names.has(reading.name)
      and earlier_self(threads_after(names, samples[..at]), reading) is some(thread) {
    role_comes_from_name(names, samples, at - 1, thread.last)
  }
}

proof fn no_fault_is_found(names: [Text], samples: [Sample]) {
  require has_distinct_ids(samples), are_quiet(names, samples)
  claim not has_late_fault(names, samples)

  prove every who: Identity {
    if is_ever_critical(names, samples, who) { not has_faulted(names, samples, who) }
  } by {
    named_thread_is_quiet(names, samples, who)
  }
}

proof fn named_thread_is_quiet(names: [Text], samples: [Sample], who: Identity) {
  require has_distinct_ids(samples), are_quiet(names, samples)
  claim if is_ever_named(names, samples, who.id) { not has_faulted(names, samples, who) }
}

proof fn no_end_is_found(names: [Text], samples: [Sample]) {
  require has_distinct_ids(samples), are_quiet(names, samples)
  require every id: ThreadId {
    if is_ever_named(names, samples, id) {
      every sample in samples {
        any reading in sample.threads { reading.id == id and not reading.has_ended }
      }
    }
  }

  claim not has_vanished_thread(names, samples)

  prove every at in 1..samples.size {
    not shows_vanishing(names, threads_after(names, samples[..at]), samples[at])
  } by {
    prove every thread in threads_after(names, samples[..at]) {
      if thread.role is not none { not has_vanished(thread, samples[at].threads) }
    } by {
      role_comes_from_name(names, samples, at - 1, thread.last)
    }
  }
}

proof fn no_stop_is_found(names: [Text], samples: [Sample]) {
  require has_distinct_ids(samples)
  require every id: ThreadId {
    if is_ever_named(names, samples, id) {
      every sample in samples {
        any reading in sample.threads { reading.id == id and not reading.is_stopped }
      }
    }
  }

  claim not has_stopped_thread(names, samples)

  prove every at in 0..samples.size {
    every thread in threads_after(names, samples[..at + 1]) {
      if thread.role is not none { not thread.last.is_stopped }
    }
  } by {
    role_comes_from_name(names, samples, at, thread.last)
  }
}
