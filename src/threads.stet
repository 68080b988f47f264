// Follows a process's threads from the end of warmup, and turns their counters into late faults.
import ./procfs { Faults, Reading, ThreadId }
import ./timeline { When }

// `role` is the critical name that the thread was first seen with, or none if it isn't critical. A
// thread keeps its role if it's renamed.
pub data Thread { last: Reading, role: Text? }

// The faults that a critical thread took between two samples.
pub data LateFault { role: Text, tid: Size, faults: Faults, when: When }

// A critical thread that ended before the script did.
pub data Vanished { role: Text, tid: Size, when: When }

// Other threads may fault all the time, so their faults are only added up, under this key.
pub data OtherThread { maneuver: Text, id: ThreadId, name: Text }

pub type Threads {
  pub readonly critical_names: List<Text>,
  pub readonly latest: List<Thread>,
  // The critical names that no thread had at the end of warmup.
  pub readonly missing: List<Text>,
  pub readonly vanished: List<Vanished> = [],
  pub readonly late_faults: List<LateFault> = [],
  pub readonly other_faults: Map<OtherThread, Faults> = Map(),
}

fn role_of(critical_names: [Text], reading: Reading) -> Text? {
  if critical_names.has(reading.name) { reading.name } else { none }
}

// Whether two readings are of one thread. A thread that calls exec takes over the main thread's id
// and start time, so counters that went down also mean another thread.
fn is_same_thread(earlier: Reading, later: Reading) -> Bool {
  earlier.id == later.id
    and earlier.faults.minor <= later.faults.minor
    and earlier.faults.major <= later.faults.major
}

// Starts from the sample that ends warmup. None of the faults in it count.
pub fn Threads.new(critical_names: [Text], baseline: [Reading]) -> Threads {
  claim result.late_faults.is_empty() and result.vanished.is_empty()
  claim result.other_faults.is_empty() and result.critical_names == critical_names
  claim result.missing.is_empty() == every name in critical_names {
    any reading in baseline { reading.name == name and not reading.has_exited }
  }

  claim every name: Text {
    result.missing.has(name)
      == (critical_names.has(name)
        and every reading in baseline { reading.name != name or reading.has_exited })
  }

  claim result.latest.size == baseline.size and every i, reading in baseline {
    result.latest[i].last == reading
      and result.latest[i].role == role_now(critical_names, [], reading)
  }

  Threads {
    critical_names,
    latest: baseline.map(reading => Thread {
      last: reading,
      role: role_of(critical_names, reading),
    }),
    missing: critical_names.filter(name => {
      not baseline.any(reading => reading.name == name and not reading.has_exited)
    }),
  }
}

spec fn has_no_fewer_faults(earlier: Reading, later: Reading) -> Bool {
  later.faults.minor >= earlier.faults.minor and later.faults.major >= earlier.faults.major
}

// Linux never lists one id twice, but the type of a sample doesn't say so.
spec fn is_reading_of(known: [Thread], thread: Thread, reading: Reading) -> Bool {
  thread.last.id == reading.id
    and has_no_fewer_faults(thread.last, reading)
    and every other in known {
      if other.last.id == reading.id { other == thread }
    }
}

spec fn is_known_critical(known: [Thread], reading: Reading) -> Bool {
  any thread in known {
    thread.role is not none and is_reading_of(known, thread, reading)
  }
}

spec fn may_be_critical(names: [Text], known: [Thread], reading: Reading) -> Bool {
  names.has(reading.name)
    or any thread in known { thread.role is not none and thread.last.id == reading.id }
}

// Whether a thread's counters are just what they were in the last sample.
spec fn is_quiet(known: [Thread], reading: Reading) -> Bool {
  any thread in known {
    is_reading_of(known, thread, reading) and thread.last.faults == reading.faults
  }
}

// What the last sample showed of this thread, or none if it's new.
pub spec fn earlier_self(known: [Thread], reading: Reading) -> Thread? {
  known.first_where(thread => {
    thread.last.id == reading.id and has_no_fewer_faults(thread.last, reading)
  })
}

// The critical name that a thread had before, or else the one that it has now.
pub spec fn role_now(names: [Text], known: [Thread], reading: Reading) -> Text? {
  if earlier_self(known, reading) is some(thread) and thread.role is some(role) { return role }
  if names.has(reading.name) { reading.name } else { none }
}

pub spec fn new_faults(known: [Thread], reading: Reading) -> Faults {
  thread = earlier_self(known, reading) else return reading.faults
  Faults {
    minor: reading.faults.minor - thread.last.faults.minor,
    major: reading.faults.major - thread.last.faults.major,
  }
}

// The entry that a reading calls for, if its thread is critical and has faulted.
pub spec fn late_fault(names: [Text], known: [Thread], reading: Reading, when: When) -> LateFault? {
  role = try role_now(names, known, reading)
  faults = new_faults(known, reading)
  if faults.minor + faults.major == 0 { return none }
  LateFault { role, tid: reading.id.tid, faults, when }
}

spec fn total_in(totals: Map<OtherThread, Faults>, key: OtherThread) -> Faults {
  totals.get(key) else Faults {}
}

// What a reading adds to the total that's kept under `key`.
spec fn share_of(
  key: OtherThread,
  names: [Text],
  known: [Thread],
  reading: Reading,
  when: When,
) -> Faults {
  is_its_key = key.maneuver == when.maneuver and key.id == reading.id and key.name == reading.name
  if is_its_key and role_now(names, known, reading) is none {
    new_faults(known, reading)
  } else {
    Faults {}
  }
}

spec fn keeps_running(thread: Thread, sample: [Reading]) -> Bool {
  any reading in sample {
    reading.id == thread.last.id
      and has_no_fewer_faults(thread.last, reading)
      and not reading.has_exited
  }
}

pub spec fn has_stopped(thread: Thread, sample: [Reading]) -> Bool {
  thread.role is not none and not thread.last.has_exited and not keeps_running(thread, sample)
}

// Whether a thread has both taken a critical name and ended since the last sample.
pub spec fn came_and_went(names: [Text], known: [Thread], reading: Reading) -> Bool {
  reading.has_exited
    and names.has(reading.name)
    and if earlier_self(known, reading) is some(thread) {
      thread.role is none and not thread.last.has_exited
    }
}

// Takes the next sample, which has a reading for each of the process's threads.
pub fn Threads.observe(edit self, sample: [Reading], when: When) {
  spec known = old @latest
  spec earlier_count = (old @late_faults).size
  spec earlier_gone = (old @vanished).size

  // No fault of a critical thread is missed.
  claim every reading in sample {
    if is_known_critical(known, reading) and not is_quiet(known, reading) {
      @late_faults.size > earlier_count
    }
  }

  // Neither another thread's faults nor those from before the last sample are taken for one.
  claim if @late_faults.size > earlier_count {
    any reading in sample {
      may_be_critical(@critical_names, known, reading) and not is_quiet(known, reading)
    }
  }

  claim every late in @late_faults[earlier_count..] { late.when == when }

  // Each critical thread that faulted gets one entry, with its own id and just its new faults, and
  // no other thread gets any.
  claim @late_faults
    == old @late_faults
      + sample.filter_map(reading => late_fault(@critical_names, known, reading, when))

  // A new thread started after warmup, so if it's critical, all its faults are late.
  claim every reading in sample {
    if @critical_names.has(reading.name)
        and reading.faults.minor + reading.faults.major > 0
        and every thread in known { thread.last.id != reading.id } {
      @late_faults[earlier_count..].has(LateFault {
        role: reading.name,
        tid: reading.id.tid,
        faults: reading.faults,
        when,
      })
    }
  }

  // Each other thread's faults are added to its own total for this maneuver, and to no other.
  claim every key: OtherThread {
    total_in(@other_faults, key).minor
        == total_in(old @other_faults, key).minor
          + sample.sum(reading => share_of(key, @critical_names, known, reading, when).minor)
      and total_in(@other_faults, key).major
        == total_in(old @other_faults, key).major
          + sample.sum(reading => share_of(key, @critical_names, known, reading, when).major)
  }

  // A critical thread can't end unnoticed.
  claim every thread in known {
    if thread.role is not none
        and not thread.last.has_exited
        and not (any reading in sample {
          reading.id == thread.last.id and not reading.has_exited
        }) {
      not @vanished.is_empty()
    }
  }

  // Each one that ended gets one entry, under its own name and id.
  claim @vanished.size
    == (old @vanished).size
      + known.count(thread => has_stopped(thread, sample))
      + sample.count(reading => came_and_went(@critical_names, known, reading))

  claim every thread in known {
    if has_stopped(thread, sample) {
      any gone in @vanished[earlier_gone..] {
        gone.role == thread.role and gone.tid == thread.last.id.tid
      }
    }
  }

  claim every reading in sample {
    if came_and_went(@critical_names, known, reading) {
      any gone in @vanished[earlier_gone..] {
        gone.role == reading.name and gone.tid == reading.id.tid
      }
    }
  }

  // A thread that keeps running is never recorded as vanished, and nor is one that isn't critical.
  claim every gone in @vanished[earlier_gone..] {
    (any thread in known {
      thread.last.id.tid == gone.tid and has_stopped(thread, sample)
    })
      or any reading in sample {
        reading.id.tid == gone.tid and came_and_went(@critical_names, known, reading)
      }
  }

  claim every gone in @vanished[earlier_gone..] { gone.when == when }

  // The next sample is compared with this one, and each thread is still critical or not.
  claim @latest.size == sample.size and every i, reading in sample {
    @latest[i].last == reading
      and (if is_known_critical(known, reading) or @critical_names.has(reading.name) {
        @latest[i].role is not none
      })
      and (if @latest[i].role is not none { may_be_critical(@critical_names, known, reading) })
  }

  claim every i, reading in sample { @latest[i].role == role_now(@critical_names, known, reading) }

  // Nothing that was found is forgotten.
  claim @late_faults.starts_with(old @late_faults) and @vanished.starts_with(old @vanished)
  claim @missing == old @missing and @critical_names == old @critical_names

  @vanished.append(@latest.filter_map(thread => thread.vanishing(sample, when)))
  @vanished.append(sample.filter_map(reading => @vanishing_newcomer(reading, when)))

  var threads = List<Thread>()
  for at, reading in sample {
    // The prover can find this by itself, but only in a long search.
    invariant every key: OtherThread {
      total_in(@other_faults, key).minor
          == total_in(old @other_faults, key).minor
            + sample[..at].sum(done => share_of(key, @critical_names, known, done, when).minor)
        and total_in(@other_faults, key).major
          == total_in(old @other_faults, key).major
            + sample[..at].sum(done => share_of(key, @critical_names, known, done, when).major)
    }

    (role, faults) = @follow(reading)
    threads.push(Thread { last: reading, role })
    if faults == Faults {} { continue }

    if role is some(name) {
      @late_faults.push(LateFault { role: name, tid: reading.id.tid, faults, when })
    } else {
      key = OtherThread { maneuver: when.maneuver, id: reading.id, name: reading.name }
      @other_faults.get_or_insert(key, Faults {}).add(faults)
    }
  }

  @latest = threads
}

// Returns what the last sample showed of a thread, or none if it's new.
fn Threads.find(self, reading: Reading) -> read Thread? {
  @latest.first_where(thread => is_same_thread(thread.last, reading))
}

// Returns a thread's role, and the faults that it has taken since the last sample.
fn Threads.follow(self, reading: Reading) -> (Text?, Faults) {
  claim result.0 == role_now(@critical_names, @latest, reading)
  claim result.1 == new_faults(@latest, reading)

  role = role_of(@critical_names, reading)

  // A new thread's faults have all come after warmup.
  known = @find(reading) else return (role, reading.faults)

  faults = Faults {
    minor: reading.faults.minor - known.last.faults.minor,
    major: reading.faults.major - known.last.faults.major,
  }

  (known.role else role, faults)
}

// Returns none unless this is a critical thread that was running, and no longer is.
fn Thread.vanishing(self, sample: [Reading], when: When) -> Vanished? {
  role = try @role
  if @last.has_exited { return none }
  if sample.any(reading => is_same_thread(@last, reading) and not reading.has_exited) {
    return none
  }

  Vanished { role, tid: @last.id.tid, when }
}

// Returns none unless this thread has both become critical and ended since the last sample.
fn Threads.vanishing_newcomer(self, reading: Reading, when: When) -> Vanished? {
  if not reading.has_exited { return none }
  role = try role_of(@critical_names, reading)
  if @find(reading) is some(known) and (known.role is not none or known.last.has_exited) {
    return none
  }

  Vanished { role, tid: reading.id.tid, when }
}
