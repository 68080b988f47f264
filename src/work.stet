// Adds up the work that each critical thread does in each maneuver, for the report.
import ./procfs { Usage }
import ./threads { Identity, Thread }
import ./timeline { Span }

pub data RowKey { maneuver: Text, thread: Identity }

// One thread's work in one maneuver. A figure is none if a sample couldn't read what it rests on.
pub type Row {
  pub readonly role: Text,
  pub readonly sleeps: Int? = 0,
  pub readonly nanoseconds: Int? = 0,
  pub readonly longest_gap: Duration? = 0s,
  last: Usage,
  // The end of the sample since which the thread hasn't been seen to run, within this maneuver.
  still_since: Duration,
}

fn Row.new(role: Str, usage: Usage, taken: Span) -> Row {
  var row = Row { role, last: usage, still_since: taken.to }
  row.observe(usage, taken)  // This adds no work, but finds what couldn't be read.
  row
}

fn Row.observe(edit self, usage: Usage, taken: Span) {
  @sleeps = add_growth(@sleeps, @last.sleeps, usage.sleeps)
  @nanoseconds =
    add_growth(@nanoseconds, @last.processor?.nanoseconds, usage.processor?.nanoseconds)
  if @last.processor is some(earlier) and usage.processor is some(now) {
    if now.has_run_since(earlier) { @still_since = taken.to }
    @longest_gap = @longest_gap.map(gap => max(gap, taken.from - @still_since))
  } else {
    @longest_gap = none
  }

  @last = usage
}

fn add_growth(total: Int?, earlier: Int?, now: Int?) -> Int? {
  (try total) + ((try now) - (try earlier))
}

pub type Work {
  // Each maneuver's rows are together, in the script's order.
  pub readonly rows: Map<RowKey, Row> = Map(),
  // The critical threads that had ended when the maneuver began. A main thread stays listed.
  ended: Set<Identity> = Set(),
}

pub fn Work.new() -> Work { Work {} }

// Begins a maneuver from the last sample before it, which showed these threads.
pub fn Work.begin(edit self, maneuver: Str, threads: [Thread], taken: Span) {
  for thread in threads {
    role = thread.role else continue
    if thread.last.has_ended {
      @ended.add(thread.identity())
    } else {
      @rows[RowKey { maneuver, thread: thread.identity() }] =
        Row.new(role, thread.last.usage, taken)
    }
  }
}

pub fn Work.observe(edit self, maneuver: Str, threads: [Thread], taken: Span) {
  for thread in threads {
    role = thread.role else continue
    key = RowKey { maneuver, thread: thread.identity() }
    if edit @rows.get(key) is some(row) {
      // A thread that ended while it was being read keeps what the sample before showed.
      is_lost = thread.last.has_ended and thread.last.usage.processor is none
      if not is_lost { row.observe(thread.last.usage, taken) }
    } else if not @ended.has(key.thread) {
      @rows[key] = Row.new(role, thread.last.usage, taken)
    }
  }
}
