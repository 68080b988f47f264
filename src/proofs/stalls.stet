// The lemmas behind the promises about `active` lines.
part of promises

import ../activity { Pulse, is_unchanged, pulse_now, pulse_of, shows_stall, shows_unread }
import ../rules { pulses_after }

spec fn pulse_at(
  names: [Text],
  demands: Demands,
  samples: [Sample],
  at: Int,
  reading: Reading,
) -> Pulse? {
  require 0 <= at < samples.size

  thread = Thread {
    last: reading,
    role: role_at(names, samples, at, reading),
    first_seen: identity_at(names, samples, at, reading).first_seen,
  }

  idle: [Text] = if at == 0 { [] } else { samples[at].idle }
  known = pulses_after(names, demands, samples[..at])
  pulse_now(demands.stall_limits, known, thread, idle, samples[at].taken)
}

// A sample's pulses are just those of its readings.
proof fn pulses_are_of_readings(names: [Text], demands: Demands, samples: [Sample], at: Int) {
  require 0 <= at < samples.size

  spec pulses = pulses_after(names, demands, samples[..at + 1])
  claim every reading in samples[at].threads {
    if pulse_at(names, demands, samples, at, reading) is some(pulse) { pulses.has(pulse) }
  }

  claim every pulse in pulses {
    any reading in samples[at].threads { pulse_at(names, demands, samples, at, reading) == pulse }
  }
}

proof fn pulse_is_found(
  names: [Text],
  demands: Demands,
  samples: [Sample],
  at: Int,
  reading: Reading,
) {
  require has_distinct_ids(samples), 0 <= at < samples.size, samples[at].threads.has(reading)
  claim pulse_of(
    pulses_after(names, demands, samples[..at + 1]),
    identity_at(names, samples, at, reading),
  ) == pulse_at(names, demands, samples, at, reading)

  pulses_are_of_readings(names, demands, samples, at)
}

// A role is a critical name that the thread has had by then.
proof fn role_was_a_name(names: [Text], samples: [Sample], at: Int, reading: Reading, role: Text) {
  require 0 <= at < samples.size, samples[at].threads.has(reading)
  require role_at(names, samples, at, reading) == role
  claim names.has(role)
    and any earlier in 0..at + 1 { has_name(samples[earlier], reading.id, role) }
  decreases at

  if at > 0
      and earlier_self(threads_after(names, samples[..at]), reading) is some(thread)
      and thread.role is not none {
    role_was_a_name(names, samples, at - 1, thread.last, role)
  }
}

proof fn role_is_kept(
  names: [Text],
  samples: [Sample],
  from: Int,
  named: Reading,
  to: Int,
  later: Reading,
) {
  require has_distinct_ids(samples),
    is_first_named(names, samples, from, named),
    from <= to < samples.size
  require every at in from..to { carries_on(named.id, samples[at], samples[at + 1]) }
  require samples[to].threads.has(later), later.id == named.id
  claim role_at(names, samples, to, later) == named.name
  decreases to - from

  if from == to {
    if role_at(names, samples, from, named) is some(role) {
      role_was_a_name(names, samples, from, named, role)
    }
  } else if samples[to - 1].threads.first_where(reading => reading.id == named.id) is some(before) {
    role_is_kept(names, samples, from, named, to - 1, before)
    is_recognized(names, samples, to - 1, before, later)
  }
}

// Neither a thread's first sample nor the start of its rest lies in the future.
proof fn times_are_past(names: [Text], demands: Demands, samples: [Sample], at: Int) {
  require is_clock_sound(samples), 0 <= at < samples.size
  claim every thread in threads_after(names, samples[..at + 1]) {
    thread.first_seen <= samples[at].taken.to
  }

  claim every pulse in pulses_after(names, demands, samples[..at + 1]) {
    pulse.thread.first_seen <= samples[at].taken.to
      and if pulse.rest is some(rest) { rest.since <= samples[at].taken.to }
  }

  decreases at

  if at > 0 { times_are_past(names, demands, samples, at - 1) }
}

// A thread that gets no processor time keeps a rest that began no later than the first such sample.
proof fn rest_is_kept(
  names: [Text],
  demands: Demands,
  samples: [Sample],
  named_at: Int,
  named: Reading,
  from: Int,
  to: Int,
  later: Reading,
  still: Processor,
) {
  require has_distinct_ids(samples), is_clock_sound(samples), named_at <= from <= to < samples.size
  require is_first_named(names, samples, named_at, named), demands.stall_limits.has(named.name)
  require every at in named_at..to { carries_on(named.id, samples[at], samples[at + 1]) }
  require is_still_while_bound(samples, from, to, named, still)
  require samples[to].threads.has(later), later.id == named.id

  claim pulse_at(names, demands, samples, to, later) is some(pulse)
    and pulse.thread.first_seen <= samples[from].taken.to
    and pulse.rest is some(rest)
    and is_unchanged(rest.processor, still)
    and rest.since <= samples[from].taken.to
    and if from < to {
      pulse.status is :stalled(_)
        or (pulse.status is :fine
          and samples[to].taken.from - samples[from].taken.to <= demands.stall_limits[named.name])
    }

  decreases to - from

  role_is_kept(names, samples, named_at, named, to, later)
  if from == to {
    pulses_are_of_readings(names, demands, samples, to)
    times_are_past(names, demands, samples, to)
  } else if samples[to - 1].threads.first_where(reading => reading.id == named.id) is some(before) {
    rest_is_kept(names, demands, samples, named_at, named, from, to - 1, before, still)
    is_recognized(names, samples, to - 1, before, later)
    pulse_is_found(names, demands, samples, to - 1, before)
  }
}

spec fn shows_rest(sample: Sample, id: ThreadId, since: Duration, processor: Processor) -> Bool {
  sample.taken.to == since
    and any reading in sample.threads { reading.id == id and reading.usage.processor == processor }
}

// A rest always began with a real sample of its own thread.
proof fn rests_were_seen(names: [Text], demands: Demands, samples: [Sample], at: Int) {
  require 0 <= at < samples.size
  claim every pulse in pulses_after(names, demands, samples[..at + 1]) {
    if pulse.rest is some(rest) {
      any earlier in 0..at + 1 {
        shows_rest(samples[earlier], pulse.thread.id, rest.since, rest.processor)
      }
    }
  }

  decreases at

  if at > 0 { rests_were_seen(names, demands, samples, at - 1) }
  pulses_are_of_readings(names, demands, samples, at)
}

proof fn reading_is_no_stall(
  names: [Text],
  demands: Demands,
  samples: [Sample],
  at: Int,
  reading: Reading,
) {
  require 0 < at < samples.size,
    samples[at].threads.has(reading),
    runs_often(demands, samples, reading.id)
  claim if pulse_at(names, demands, samples, at, reading) is some(pulse) {
    pulse.status is not :stalled(_)
  }

  rests_were_seen(names, demands, samples, at - 1)
  if role_at(names, samples, at, reading) is some(role) {
    role_was_a_name(names, samples, at, reading, role)
  }
}

proof fn no_stall_is_found(names: [Text], demands: Demands, samples: [Sample], who: Identity) {
  require runs_often(demands, samples, who.id)
  claim not has_stalled(names, demands, samples, who)

  prove every at in 1..samples.size {
    not shows_stall(pulses_after(names, demands, samples[..at + 1]), who)
  } by {
    pulses_are_of_readings(names, demands, samples, at)
    prove every reading in samples[at].threads {
      if reading.id == who.id and pulse_at(names, demands, samples, at, reading) is some(pulse) {
        pulse.status is not :stalled(_)
      }
    } by {
      reading_is_no_stall(names, demands, samples, at, reading)
    }
  }
}

proof fn all_are_read(names: [Text], demands: Demands, samples: [Sample], at: Int) {
  require 0 <= at < samples.size, are_readable(demands, samples)
  claim every pulse in pulses_after(names, demands, samples[..at + 1]) {
    pulse.rest is not none and pulse.status is not :unread
  }

  decreases at

  if at > 0 { all_are_read(names, demands, samples, at - 1) }
  pulses_are_of_readings(names, demands, samples, at)
  prove every reading in samples[at].threads {
    if role_at(names, samples, at, reading) is some(role) and demands.stall_limits.has(role) {
      reading.usage.processor is not none
    }
  } by {
    if role_at(names, samples, at, reading) is some(role) {
      role_was_a_name(names, samples, at, reading, role)
    }
  }
}

proof fn nothing_is_unread(names: [Text], demands: Demands, samples: [Sample]) {
  require are_readable(demands, samples)
  claim not has_unread_thread(names, demands, samples)

  prove every at in 1..samples.size {
    not shows_unread(pulses_after(names, demands, samples[..at + 1]))
  } by {
    all_are_read(names, demands, samples, at)
  }
}

// A stall that some first samples show is one that the whole run shows.
proof fn stall_is_kept(
  names: [Text],
  demands: Demands,
  samples: [Sample],
  count: Int,
  who: Identity,
) {
  require 0 <= count <= samples.size
  claim if has_stalled(names, demands, samples[..count], who) {
    has_stalled(names, demands, samples, who)
  }
}
