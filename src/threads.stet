// Follows a process's threads from the end of warmup, and turns their counters into late faults.
import ./procfs { Faults, Reading, ThreadId }
import ./timeline { When }

// `role` is the critical name that the thread was first seen with, or none if it isn't critical. A
// thread keeps its role if it's renamed.
pub data Thread { last: Reading, role: Text? }

// The faults that a critical thread took between two samples.
pub data LateFault { role: Text, tid: Size, faults: Faults, when: When }

// A critical thread that ended before the script did.
pub data Vanished { role: Text, tid: Size, when: When }

// Other threads may fault all the time, so their faults are only added up, under this key.
pub data OtherThread { maneuver: Text, id: ThreadId, name: Text }

pub type Threads {
  critical_names: List<Text>,
  pub readonly latest: List<Thread>,
  // The critical names that no thread had at the end of warmup.
  pub readonly missing: List<Text>,
  pub readonly vanished: List<Vanished> = [],
  pub readonly late_faults: List<LateFault> = [],
  pub readonly other_faults: Map<OtherThread, Faults> = Map(),
}

fn role_of(critical_names: [Text], reading: Reading) -> Text? {
  if critical_names.has(reading.name) { reading.name } else { none }
}

// Whether two readings are of one thread. A thread that calls exec takes over the main thread's id
// and start time, so counters that went down also mean another thread.
fn is_same_thread(earlier: Reading, later: Reading) -> Bool {
  earlier.id == later.id
    and earlier.faults.minor <= later.faults.minor
    and earlier.faults.major <= later.faults.major
}

// Starts from the sample that ends warmup. None of the faults in it count.
pub fn Threads.new(critical_names: [Text], baseline: [Reading]) -> Threads {
  Threads {
    critical_names,
    latest: baseline.map(reading => Thread {
      last: reading,
      role: role_of(critical_names, reading),
    }),
    missing: critical_names.filter(name => {
      not baseline.any(reading => reading.name == name and not reading.has_exited)
    }),
  }
}

// Takes the next sample, which has a reading for each of the process's threads.
pub fn Threads.observe(edit self, sample: [Reading], when: When) {
  @vanished.append(@latest.filter_map(thread => thread.vanishing(sample, when)))

  var threads = List<Thread>()
  for reading in sample {
    (role, faults) = @follow(reading)
    threads.push(Thread { last: reading, role })
    if faults == Faults {} { continue }

    if role is some(name) {
      @late_faults.push(LateFault { role: name, tid: reading.id.tid, faults, when })
    } else {
      key = OtherThread { maneuver: when.maneuver, id: reading.id, name: reading.name }
      @other_faults.get_or_insert(key, Faults {}).add(faults)
    }
  }

  @latest = threads
}

// Returns a thread's role, and the faults that it has taken since the last sample.
fn Threads.follow(self, reading: Reading) -> (Text?, Faults) {
  role = role_of(@critical_names, reading)

  // A new thread's faults have all come after warmup.
  known = @latest.first_where(thread => is_same_thread(thread.last, reading))
    else return (role, reading.faults)

  faults = Faults {
    minor: reading.faults.minor - known.last.faults.minor,
    major: reading.faults.major - known.last.faults.major,
  }

  (known.role else role, faults)
}

// Returns none unless this is a critical thread that was running, and no longer is.
fn Thread.vanishing(self, sample: [Reading], when: When) -> Vanished? {
  role = try @role
  if @last.has_exited { return none }
  if sample.any(reading => is_same_thread(@last, reading) and not reading.has_exited) {
    return none
  }

  Vanished { role, tid: @last.id.tid, when }
}
