// Follows a process's threads from the end of warmup, and turns their counters into late faults.
import ./procfs { Faults, Reading, ThreadId }
import ./timeline { When, are_oldest_first }

// `role` is the critical name that the thread was first seen with, or none if it isn't critical
// yet. A thread keeps its role if it's renamed.
pub data Thread { last: Reading, role: Text?, first_seen: Duration }

// An id can pass from one thread to another, by exec, so this also has when it was first seen.
pub data Identity { id: ThreadId, first_seen: Duration }

pub fn Thread.identity(self) -> Identity { Identity { id: @last.id, first_seen: @first_seen } }

// The faults that any thread took between two samples. A long run keeps many of these, so they hold
// no text of their own.
pub data SeenFault { thread: Identity, faults: Faults, when: Frozen<When> }

// The faults that a critical thread took between two samples.
pub data LateFault { role: Text, thread: Identity, faults: Faults, when: When }

// A critical thread that ended before the script did.
pub data Vanished { role: Text, tid: Size, when: When }

// A name that some running threads had at the end of warmup, but fewer than the script asks for.
pub data Shortfall { name: Text, found: Size, wanted: Int }

// The first sample that showed a critical thread as stopped. `when` is none at the end of warmup.
pub data Stop { role: Text, when: When? }

// Other threads may fault all the time, so the report only gives their totals, under this key.
pub data TotalKey { maneuver: Text, thread: Identity, name: Text }

// A thread may take a critical name at any time, so all faults are recorded alike. Only
// `late_faults` and `other_faults` tell them apart.
pub type Threads {
  pub readonly critical_names: List<Text>,
  pub readonly latest: List<Thread>,
  // The critical names that no thread had at the end of warmup.
  pub readonly missing: List<Text>,
  pub readonly vanished: List<Vanished> = [],
  pub readonly stops: Map<Identity, Stop> = Map(),
  // Every thread that has been critical, even if it has ended.
  pub readonly roles: Map<Identity, Text> = Map(),
  pub readonly faults: List<SeenFault> = [],  // oldest first
  totals: Map<TotalKey, Faults> = Map(),
}

// The faults of every thread that has been critical, oldest first.
pub fn Threads.late_faults(self) -> List<LateFault> {
  // Each of their entries comes just once, in its place, and under its own thread's role.
  spec critical = @faults.filter(seen => @roles.has(seen.thread))
  claim result.size == critical.size and every i, seen in critical {
    result[i].role == @roles.get(seen.thread)
      and result[i].thread == seen.thread
      and result[i].faults == seen.faults
      and result[i].when == seen.when
  }

  claim (result.size > 0) == any seen in @faults { @roles.has(seen.thread) }
  claim if are_oldest_first(@faults.map(seen => seen.when.span)) {
    are_oldest_first(result.map(late => late.when.span))
  }

  @faults.filter_map(seen => {
    role = try @roles.get(seen.thread)
    LateFault { role, thread: seen.thread, faults: seen.faults, when: seen.when }
  })
}

// The totals of the threads that have never been critical.
pub fn Threads.other_faults(self) -> Map<TotalKey, Faults> {
  claim every key: TotalKey {
    result.get(key) == if @roles.has(key.thread) { none } else { @totals.get(key) }
  }

  @totals.filter((key, _) => not @roles.has(key.thread))
}

fn role_of(critical_names: [Text], reading: Reading) -> Text? {
  if critical_names.has(reading.name) { reading.name } else { none }
}

// Whether two readings are of one thread. A thread that calls exec takes over the main thread's id
// and start time, so counters that went down also mean another thread.
fn is_same_thread(earlier: Reading, later: Reading) -> Bool {
  earlier.id == later.id
    and earlier.faults.minor <= later.faults.minor
    and earlier.faults.major <= later.faults.major
}

// Starts from the sample that ends warmup. None of the faults in it count.
pub fn Threads.new(critical_names: [Text], baseline: [Reading]) -> Threads {
  claim result.faults.is_empty() and result.vanished.is_empty()
  claim result.totals.is_empty() and result.critical_names == critical_names
  claim result.missing.is_empty() == every name in critical_names {
    any reading in baseline { reading.name == name and not reading.has_ended }
  }

  claim every name: Text {
    result.missing.has(name)
      == (critical_names.has(name)
        and every reading in baseline { reading.name != name or reading.has_ended })
  }

  claim result.latest.size == baseline.size and every i, reading in baseline {
    result.latest[i] == thread_now(critical_names, [], reading, 0s)
  }

  claim every who: Identity { result.roles.get(who) == role_among(result.latest, who) }
  claim every who: Identity {
    result.stops.get(who) == stop_among(result.latest, who, none)
  }

  claim (result.stops.size > 0) == shows_stop(result.latest)

  var threads = Threads {
    critical_names,
    latest: baseline.map(reading => Thread {
      last: reading,
      role: role_of(critical_names, reading),
      first_seen: 0s,
    }),
    missing: critical_names.filter(name => {
      not baseline.any(reading => reading.name == name and not reading.has_ended)
    }),
  }

  threads.record_roles()
  threads.record_stops(none)
  threads
}

pub spec fn running_count(readings: [Reading], name: Text) -> Int {
  readings.count(reading => reading.name == name and not reading.has_ended)
}

// A name that no thread has is left out, since it's in `Threads.missing`.
pub fn shortfalls(thread_counts: Map<Text, Int>, baseline: [Reading]) -> List<Shortfall> {
  claim (result.size > 0)
    == any name, wanted in thread_counts { 0 < running_count(baseline, name) < wanted }

  claim every short in result {
    short.found == running_count(baseline, short.name)
      and short.wanted == thread_counts.get(short.name)
      and short.found < short.wanted
  }

  thread_counts.filter_map((name, wanted) => {
    found = baseline.count(reading => reading.name == name and not reading.has_ended)
    if 0 < found < wanted { Shortfall { name, found, wanted } } else { none }
  })
}

spec fn has_no_fewer_faults(earlier: Reading, later: Reading) -> Bool {
  later.faults.minor >= earlier.faults.minor and later.faults.major >= earlier.faults.major
}

// What the last sample showed of this thread, or none if it's new.
pub spec fn earlier_self(known: [Thread], reading: Reading) -> Thread? {
  known.first_where(thread => {
    thread.last.id == reading.id and has_no_fewer_faults(thread.last, reading)
  })
}

// The critical name that a thread had before, or else the one that it has now.
pub spec fn role_now(names: [Text], known: [Thread], reading: Reading) -> Text? {
  if earlier_self(known, reading) is some(thread) and thread.role is some(role) { return role }
  if names.has(reading.name) { reading.name } else { none }
}

pub spec fn identity_now(known: [Thread], reading: Reading, now: Duration) -> Identity {
  Identity { id: reading.id, first_seen: earlier_self(known, reading)?.first_seen else now }
}

pub spec fn thread_now(names: [Text], known: [Thread], reading: Reading, now: Duration) -> Thread {
  Thread {
    last: reading,
    role: role_now(names, known, reading),
    first_seen: identity_now(known, reading, now).first_seen,
  }
}

pub spec fn role_among(threads: [Thread], who: Identity) -> Text? {
  threads.first_where(thread => thread.identity() == who and thread.role is not none)?.role
}

pub spec fn shows_stop(threads: [Thread]) -> Bool {
  any thread in threads { thread.role is not none and thread.last.is_stopped }
}

spec fn stop_among(threads: [Thread], who: Identity, when: When?) -> Stop? {
  stopped = try threads.first_where(thread => {
    thread.identity() == who and thread.role is not none and thread.last.is_stopped
  })

  Stop { role: try stopped.role, when }
}

pub spec fn new_faults(known: [Thread], reading: Reading) -> Faults {
  thread = earlier_self(known, reading) else return reading.faults
  Faults {
    minor: reading.faults.minor - thread.last.faults.minor,
    major: reading.faults.major - thread.last.faults.major,
  }
}

// The entry that a reading calls for, if its thread has faulted.
pub spec fn seen_fault(known: [Thread], reading: Reading, when: When) -> SeenFault? {
  faults = new_faults(known, reading)
  if faults.minor + faults.major == 0 { return none }
  SeenFault { thread: identity_now(known, reading, when.span.to), faults, when: Frozen.of(when) }
}

spec fn total_in(totals: Map<TotalKey, Faults>, key: TotalKey) -> Faults {
  totals.get(key) else Faults {}
}

// What a reading adds to the total that's kept under `key`.
spec fn share_of(key: TotalKey, known: [Thread], reading: Reading, when: When) -> Faults {
  is_its_key = key.maneuver == when.maneuver
    and key.thread == identity_now(known, reading, when.span.to)
    and key.name == reading.name
  if is_its_key { new_faults(known, reading) } else { Faults {} }
}

spec fn keeps_running(thread: Thread, sample: [Reading]) -> Bool {
  any reading in sample {
    reading.id == thread.last.id
      and has_no_fewer_faults(thread.last, reading)
      and not reading.has_ended
  }
}

pub spec fn has_vanished(thread: Thread, sample: [Reading]) -> Bool {
  thread.role is not none and not thread.last.has_ended and not keeps_running(thread, sample)
}

// Whether a thread has both taken a critical name and ended since the last sample.
pub spec fn came_and_went(names: [Text], known: [Thread], reading: Reading) -> Bool {
  reading.has_ended
    and names.has(reading.name)
    and if earlier_self(known, reading) is some(thread) {
      thread.role is none and not thread.last.has_ended
    }
}

// The entries that those two kinds of ending call for.
spec fn seen_end(thread: Thread, sample: [Reading], when: When) -> Vanished? {
  if not has_vanished(thread, sample) { return none }
  Vanished { role: try thread.role, tid: thread.last.id.tid, when }
}

spec fn seen_brief_life(names: [Text], known: [Thread], reading: Reading, when: When) -> Vanished? {
  if not came_and_went(names, known, reading) { return none }
  Vanished { role: reading.name, tid: reading.id.tid, when }
}

// Takes the next sample, which has a reading for each of the process's threads.
pub fn Threads.observe(edit self, sample: [Reading], when: When) {
  spec known = old @latest

  // Each thread that faulted gets one entry, with its own id and just its new faults, and no other
  // thread gets any.
  claim @faults == old @faults + sample.filter_map(reading => seen_fault(known, reading, when))

  // Each thread's faults are added to its own total for this maneuver, and to no other.
  claim every key: TotalKey {
    total_in(@totals, key).minor
        == total_in(old @totals, key).minor
          + sample.sum(reading => share_of(key, known, reading, when).minor)
      and total_in(@totals, key).major
        == total_in(old @totals, key).major
          + sample.sum(reading => share_of(key, known, reading, when).major)
  }

  // A thread's first role is kept for good, and only a critical thread gets one.
  claim every who: Identity {
    @roles.get(who) == ((old @roles).get(who) else role_among(@latest, who))
  }

  // Each critical thread that's stopped gets an entry, unless it has one, and no other thread does.
  claim every who: Identity {
    @stops.get(who) == ((old @stops).get(who) else stop_among(@latest, who, when))
  }

  claim (@stops.size > 0) == ((old @stops).size > 0 or shows_stop(@latest))

  // Each critical thread that ended gets one entry, under its own name and id, and no other does.
  claim @vanished
    == old @vanished
      + known.filter_map(thread => seen_end(thread, sample, when))
      + sample.filter_map(reading => seen_brief_life(@critical_names, known, reading, when))

  // `Findings.observe` is much quicker to prove from their number than from the list.
  claim @vanished.size
    == (old @vanished).size
      + known.count(thread => has_vanished(thread, sample))
      + sample.count(reading => came_and_went(@critical_names, known, reading))

  // The next sample is compared with this one.
  claim @latest.size == sample.size and every i, reading in sample {
    @latest[i] == thread_now(@critical_names, known, reading, when.span.to)
  }

  claim @missing == old @missing and @critical_names == old @critical_names

  @vanished.append(@latest.filter_map(thread => thread.vanishing(sample, when)))
  @vanished.append(sample.filter_map(reading => @vanishing_newcomer(reading, when)))

  shared_when = Frozen.of(when)
  var threads = List<Thread>()
  for at, reading in sample {
    invariant threads
      == sample[..at].map(done => thread_now(@critical_names, known, done, when.span.to))
    invariant @faults
      == old @faults + sample[..at].filter_map(done => seen_fault(known, done, when))

    // The prover can find this by itself, but only in a long search.
    invariant every key: TotalKey {
      total_in(@totals, key).minor
          == total_in(old @totals, key).minor
            + sample[..at].sum(done => share_of(key, known, done, when).minor)
        and total_in(@totals, key).major
          == total_in(old @totals, key).major
            + sample[..at].sum(done => share_of(key, known, done, when).major)
    }

    (thread, faults) = @follow(reading, when.span.to)
    if faults != Faults {} {
      @faults.push(SeenFault { thread: thread.identity(), faults, when: shared_when })
      key = TotalKey { maneuver: when.maneuver, thread: thread.identity(), name: reading.name }
      @totals.get_or_insert(key, Faults {}).add(faults)
    }

    threads.push(thread)
  }

  @latest = threads
  @record_roles()
  @record_stops(when)
}

fn Threads.record_roles(edit self) {
  claim identical(self, Threads { ..old self, roles: @roles })
  claim every who: Identity {
    @roles.get(who) == ((old @roles).get(who) else role_among(@latest, who))
  }

  claim every thread in @latest {
    if thread.role is not none { @roles.has(thread.identity()) }
  }

  for thread in @latest {
    if thread.role is some(role) and not @roles.has(thread.identity()) {
      @roles[thread.identity()] = role
    }
  }
}

fn Threads.record_stops(edit self, when: When?) {
  claim identical(self, Threads { ..old self, stops: @stops })
  claim every who: Identity {
    @stops.get(who) == ((old @stops).get(who) else stop_among(@latest, who, when))
  }

  claim (@stops.size > 0) == ((old @stops).size > 0 or shows_stop(@latest))

  for thread in @latest {
    if thread.last.is_stopped and thread.role is some(role) and not @stops.has(thread.identity()) {
      @stops[thread.identity()] = Stop { role, when }
    }
  }
}

// Returns what the last sample showed of a thread, or none if it's new.
fn Threads.find(self, reading: Reading) -> read Thread? {
  @latest.first_where(thread => is_same_thread(thread.last, reading))
}

// Returns a thread as it is now, and the faults that it has taken since the last sample.
fn Threads.follow(self, reading: Reading, now: Duration) -> (Thread, Faults) {
  claim result.0 == thread_now(@critical_names, @latest, reading, now)
  claim result.1 == new_faults(@latest, reading)

  role = role_of(@critical_names, reading)

  // A new thread's faults have all come after warmup.
  known =
    @find(reading) else return (Thread { last: reading, role, first_seen: now }, reading.faults)

  faults = Faults {
    minor: reading.faults.minor - known.last.faults.minor,
    major: reading.faults.major - known.last.faults.major,
  }

  (Thread { last: reading, role: known.role else role, first_seen: known.first_seen }, faults)
}

// Returns none unless this is a critical thread that was running, and no longer is.
fn Thread.vanishing(self, sample: [Reading], when: When) -> Vanished? {
  role = try @role
  if @last.has_ended { return none }
  if sample.any(reading => is_same_thread(@last, reading) and not reading.has_ended) { return none }

  Vanished { role, tid: @last.id.tid, when }
}

// Returns none unless this thread has both become critical and ended since the last sample.
fn Threads.vanishing_newcomer(self, reading: Reading, when: When) -> Vanished? {
  if not reading.has_ended { return none }
  role = try role_of(@critical_names, reading)
  if @find(reading) is some(known) and (known.role is not none or known.last.has_ended) {
    return none
  }

  Vanished { role, tid: reading.id.tid, when }
}
