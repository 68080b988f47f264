// Follows the threads that `active` lines bind, and finds their stalls.
import ./procfs { Processor }
import ./threads { Identity, Thread }
import ./timeline { Span, When }

// A thread hasn't been seen to run since the sample that ended at `since`, and showed `processor`.
// `follows_run` is whether that sample showed that it had run, and wasn't just where watching
// began.
pub data Rest { processor: Processor, since: Duration, follows_run: Bool = false }

// What one sample says of a thread. A stall's span lies between two samples, and has neither in it.
pub type Status = fine | excused | stalled(Span) | unread

// A running thread whose first critical name has an `active` line. `rest` is none until its
// processor time has been read, and `read_error` is the latest reason why it couldn't be.
pub data Pulse { thread: Identity, role: Text, rest: Rest?, status: Status, read_error: Text? }

pub data Stall { role: Text, when: When }

// It couldn't be read whether a bound thread ran.
pub data Unread { role: Text, when: When, why: Text? }

pub type Activity {
  pub readonly pulses: List<Pulse>,
  // These have the first of each thread's.
  pub readonly stalls: Map<Identity, Stall> = Map(),
  pub readonly unread: Map<Identity, Unread> = Map(),
}

pub spec fn is_unchanged(earlier: Processor, now: Processor) -> Bool {
  now.nanoseconds == earlier.nanoseconds and now.turns == earlier.turns and not now.is_running
}

pub spec fn pulse_of(pulses: [Pulse], who: Identity) -> Pulse? {
  pulses.first_where(pulse => pulse.thread == who)
}

spec fn rest_now(earlier: Rest?, now: Processor?, taken: Span) -> Rest? {
  processor = now else return earlier
  if earlier is some(rest) and is_unchanged(rest.processor, processor) { return rest }
  Rest { processor, since: taken.to, follows_run: earlier is not none }
}

spec fn status_now(earlier: Rest?, now: Processor?, taken: Span, limit: Duration) -> Status {
  (some(rest), some(processor)) = (earlier, now) else return :unread
  is_stalled = is_unchanged(rest.processor, processor) and taken.from - rest.since > limit
  if is_stalled { :stalled(Span { from: rest.since, to: taken.from }) } else { :fine }
}

pub spec fn pulse_now(
  limits: Map<Text, Duration>,
  known: [Pulse],
  thread: Thread,
  idle: [Text],
  taken: Span,
) -> Pulse? {
  opaque
  role = try thread.role
  limit = try limits.get(role)
  if thread.last.has_ended { return none }
  earlier = pulse_of(known, thread.identity())
  now = thread.last.usage.processor
  Pulse {
    thread: thread.identity(),
    role,
    rest: rest_now(if idle.has(role) { none } else { earlier?.rest }, now, taken),
    status: if idle.has(role) {
      :excused
    } else if earlier is none {
      :fine
    } else {
      status_now(earlier?.rest, now, taken, limit)
    },
    read_error: thread.last.usage.read_error else earlier?.read_error,
  }
}

spec fn stall_among(pulses: [Pulse], who: Identity, maneuver: Text) -> Stall? {
  pulse = try pulses.first_where(each => each.thread == who and each.status is :stalled(_))
  :stalled(span) = pulse.status else return none
  Stall { role: pulse.role, when: When { maneuver, span } }
}

pub spec fn shows_stall(pulses: [Pulse], who: Identity) -> Bool {
  any pulse in pulses { pulse.thread == who and pulse.status is :stalled(_) }
}

pub spec fn shows_unread(pulses: [Pulse]) -> Bool {
  any pulse in pulses { pulse.status is :unread }
}

// Whether a thread was seen to run in a later sample than the one that ended at `mark`.
pub spec fn is_seen_after(pulse: Pulse, mark: Duration) -> Bool {
  pulse.rest is some(rest)
    and ((rest.follows_run and rest.since > mark)
      or (pulse.thread.first_seen > mark and rest.processor.turns > 0))
}

// Starts from the sample that ends warmup.
pub fn Activity.new(limits: Map<Text, Duration>, threads: [Thread], taken: Span) -> Activity {
  claim result.pulses == threads.filter_map(thread => pulse_now(limits, [], thread, [], taken))
  claim result.stalls.is_empty() and result.unread.is_empty()

  Activity { pulses: threads.filter_map(thread => follow(limits, [], thread, [], taken)) }
}

// Takes the next sample's threads. `when` reaches back to the last sample, and `taken` doesn't.
pub fn Activity.observe(
  edit self,
  limits: Map<Text, Duration>,
  threads: [Thread],
  idle: [Text],
  taken: Span,
  when: When,
) {
  claim @pulses == threads.filter_map(thread => pulse_now(limits, old @pulses, thread, idle, taken))

  // A thread's first stall is kept for good, under the maneuver of the sample that shows it.
  claim every who: Identity {
    @stalls.get(who) == ((old @stalls).get(who) else stall_among(@pulses, who, when.maneuver))
  }

  claim every who: Identity {
    @stalls.has(who) == ((old @stalls).has(who) or shows_stall(@pulses, who))
  }

  claim (@unread.size > 0) == ((old @unread).size > 0 or shows_unread(@pulses))

  @pulses = threads.filter_map(thread => follow(limits, @pulses, thread, idle, taken))
  for pulse in @pulses {
    match pulse.status {
      :stalled(span) => if not @stalls.has(pulse.thread) {
        @stalls[pulse.thread] = Stall { role: pulse.role, when: When { ..when, span } }
      }
      :unread => if not @unread.has(pulse.thread) {
        @unread[pulse.thread] = Unread { role: pulse.role, when, why: pulse.read_error }
      }
      :fine | :excused => {}
    }
  }
}

// Whether some bound thread may yet be seen to run, or to stall, and hasn't been since the sample
// that ended at `mark`.
pub fn Activity.is_waiting(self, mark: Duration) -> Bool {
  claim result == any pulse in @pulses {
    pulse.status is :fine and not @stalls.has(pulse.thread) and not is_seen_after(pulse, mark)
  }

  @pulses.any(pulse => {
    pulse.status is :fine and not @stalls.has(pulse.thread) and not pulse.has_run_after(mark)
  })
}

fn Pulse.has_run_after(self, mark: Duration) -> Bool {
  rest = @rest else return false

  // Any turn of a thread that has started since will do, or a stream of them could hold up the
  // script.
  is_new = @thread.first_seen > mark
  (rest.follows_run and rest.since > mark) or (is_new and rest.processor.turns > 0)
}

// Returns none if no `active` line binds this thread, or if it has ended.
fn follow(
  limits: Map<Text, Duration>,
  known: [Pulse],
  thread: Thread,
  idle: [Text],
  taken: Span,
) -> Pulse? {
  claim result == pulse_now(limits, known, thread, idle, taken)

  role = try thread.role
  limit = try limits.get(role)
  if thread.last.has_ended { return none }

  usage = thread.last.usage
  earlier = known.first_where(pulse => pulse.thread == thread.identity())
  fresh = usage.processor.map(processor => Rest { processor, since: taken.to })
  (rest, status) = if idle.has(role) {
    (fresh, Status.excused)
  } else if earlier is some(pulse) {
    judge(pulse.rest, usage.processor, taken, limit)
  } else {
    (fresh, Status.fine)
  }

  Pulse {
    thread: thread.identity(),
    role,
    rest,
    status,
    read_error: usage.read_error else earlier?.read_error,
  }
}

// A counter may be read at any time in its sample, so only the time between two samples is sure to
// have passed. That's why a slow or late sample can't make a stall.
fn judge(earlier: Rest?, now: Processor?, taken: Span, limit: Duration) -> (Rest?, Status) {
  processor = now else return (earlier, :unread)
  fresh = Rest { processor, since: taken.to }
  rest = earlier else return (fresh, :unread)
  if processor.has_run_since(rest.processor) { return (Rest { ..fresh, follows_run: true }, :fine) }
  if taken.from - rest.since <= limit { return (rest, :fine) }
  (rest, :stalled(Span { from: rest.since, to: taken.from }))
}
