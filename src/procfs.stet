// Parses the files that Linux shows in /proc, as proc(5) describes them.

// A file doesn't have the form that Linux gives it.
pub data Malformed {}

// A thread's page faults. A major fault had to wait for a disk, and a minor one didn't.
pub data Faults { minor: Size = 0, major: Size = 0 }

pub fn Faults.total(self) -> Int { @minor + @major }

pub fn Faults.add(edit self, more: Faults) {
  @minor += more.minor
  @major += more.major
}

// Linux reuses thread ids, so it takes the time of its start to tell a thread from a later one.
pub data ThreadId { tid: Size, started: Size }

// The processor time that a thread has had, and how many turns on a processor it has begun. Linux
// adds to the time only at a tick or the end of a turn, so it may stand still while `is_running`.
pub data Processor { nanoseconds: Int, turns: Int, is_running: Bool = false }

// Whether a thread got any processor time between two readings.
pub fn Processor.has_run_since(self, earlier: Processor) -> Bool {
  @is_running or @nanoseconds != earlier.nanoseconds or @turns != earlier.turns
}

// The work that a thread has done since its start. What's none wasn't read, or couldn't be.
pub data Usage { sleeps: Size? = none, processor: Processor? = none, read_error: Text? = none }

// What a thread's stat file shows. `faults` counts from the thread's start. It has ended once it
// can never run the program again, whether it has exited or is still dying.
pub data Stat {
  id: ThreadId,
  kept_name: List<u8>,  // what Linux keeps of its name, which may end inside a letter
  faults: Faults,
  has_ended: Bool,
  is_stopped: Bool,       // by a signal or a debugger
  process_threads: Size,  // how many its process has, including ended ones that are still listed
}

// A thread as a sample has it. A critical name is spelled as in the script.
pub data Reading {
  id: ThreadId,
  name: Text,
  faults: Faults,
  has_ended: Bool = false,
  is_stopped: Bool = false,
  usage: Usage = Usage {},
}

// `on_touch` comes from MCL_ONFAULT or MLOCK_ONFAULT, and leaves each page to fault once. Linux
// doesn't lock an `exempt` region even if it's asked to, since it never pages one out.
pub type Lock = locked | on_touch | unlocked | exempt

// A place in a file. Its name can't stand for it, since files are renamed, deleted and replaced.
pub data FilePlace { device: Text, inode: u64, offset: u64 }

// A range of addresses that's mapped in one way. `access` is as in "rw-p", and `name` is empty for
// most anonymous memory.
pub data Region {
  start: Size,
  end: Size,
  access: Text,
  name: Text,
  lock: Lock,
  resident_kib: Size,
  file: FilePlace? = none,  // what's mapped at `start`, or none for anonymous memory
} where start < end

// These are proc(5)'s numbers for the fields of a stat file.
const state_field = 3
const flags_field = 9
const minor_faults_field = 10
const major_faults_field = 12
const thread_count_field = 20
const start_time_field = 22
const pending_signals_field = 31

// PF_EXITING, which Linux sets before it takes a thread's memory away.
const exiting_flag = 0x4

// PF_SIGNALED, which a thread has once it has taken a fatal signal. It doesn't begin to exit until
// the process's core has been written.
const signaled_flag = 0x400

// Linux sends SIGKILL to the other threads when one crashes. A blocked or starved one may not take
// it for a long time.
const sigkill_bit = 0x100

// The VmFlags of devices, the vDSO, huge pages and droppable pages, which mlock skips.
const exempt_flags: List<Text> = ["io", "pf", "de", "mm", "ht", "dp"]

// The kernel's own pages, which are listed with every process but belong to none.
const kernel_pages: List<Text> = ["[vsyscall]", "[vectors]"]

fn parse_size(digits: [u8], radix: Int = 10) -> Size {
  require 2 <= radix <= 36

  number = digits.parse_digits(radix) else fail Malformed {}
  Size.of(number) else fail Malformed {}
}

// Parses /proc/PID/task/TID/stat.
pub fn parse_stat(stat: [u8]) -> Stat {
  // The name may have any bytes in it, even ") ", so it ends at the file's last parenthesis.
  (tid, some(after_tid)) = stat.cut_bytes(" (") else fail Malformed {}
  (name, some(after_name)) = after_tid.cut_last(')') else fail Malformed {}
  fields = after_name.words().list()
  if fields.size <= pending_signals_field - state_field { fail Malformed {} }
  flags = parse_size(fields[flags_field - state_field])
  pending = parse_size(fields[pending_signals_field - state_field])
  is_dying = (flags & (exiting_flag | signaled_flag)) != 0 or (pending & sigkill_bit) != 0

  Stat {
    id: ThreadId {
      tid: parse_size(tid),
      started: parse_size(fields[start_time_field - state_field]),
    },
    kept_name: name,
    faults: Faults {
      minor: parse_size(fields[minor_faults_field - state_field]),
      major: parse_size(fields[major_faults_field - state_field]),
    },
    has_ended: fields[0] == "Z".bytes or fields[0] == "X".bytes or is_dying,
    is_stopped: fields[0] == "T".bytes or fields[0] == "t".bytes,
    process_threads: parse_size(fields[thread_count_field - state_field]),
  }
}

// A turn on a processor ends either with a sleep or with a preemption. A thread that `is_ready` is
// running, or waiting for a processor.
pub data Status { is_ready: Bool, sleeps: Size, preemptions: Size }

// Parses /proc/PID/task/TID/status. Linux escapes a newline in the thread's name there.
pub fn parse_status(status: [u8]) -> Status {
  Status {
    is_ready: value_of(status, "State:").starts_with("R"),
    sleeps: parse_size(value_of(status, "voluntary_ctxt_switches:")),
    preemptions: parse_size(value_of(status, "nonvoluntary_ctxt_switches:")),
  }
}

fn value_of(status: [u8], key: Str) -> [u8] {
  for line in status.split('\n') {
    if line.strip_prefix(key) is some(value) { return value.trim() }
  }

  fail Malformed {}
}

// Parses /proc/PID/task/TID/schedstat, which has to be read after `status`. Returns none if this
// kernel doesn't keep the counts, and so shows zeros for a thread that has run.
pub fn parse_schedstat(schedstat: [u8], status: Status) -> Processor? {
  [time, _, begun, ..] = schedstat.words().list() else fail Malformed {}
  nanoseconds = time.parse_digits(10) else fail Malformed {}
  turns = parse_size(begun)
  ended = status.sleeps + status.preemptions
  if turns == 0 and ended > 0 { return none }
  Processor { nanoseconds, turns, is_running: status.is_ready and turns > ended }
}

pub spec fn are_in_order(regions: [Region]) -> Bool {
  every later in 0..regions.size {
    every earlier in 0..later { regions[earlier].end <= regions[later].start }
  }
}

// Parses /proc/PID/task/TID/smaps, into regions that are in order and don't overlap.
pub fn parse_smaps(smaps: [u8]) -> List<Region> {
  claim if succeeds { are_in_order(result) }

  var regions = List<Region>(), heading: [u8]? = none, resident_kib: Size? = none
  for line in smaps.split('\n') {
    key = line.cut(' ').0
    if key == "Rss:".bytes {
      resident_kib = parse_size(line.words().get(1) else fail Malformed {})
    } else if key == "VmFlags:".bytes {  // This is each region's last line.
      region = parse_region(
        heading.take() else fail Malformed {},
        resident_kib.take() else fail Malformed {},
        line,
      )
      if region is some(own) { add_region(edit regions, own) }
    } else if not line.is_empty() and not key.ends_with(":") {
      if heading is not none { fail Malformed {} }
      heading = line
    }
  }

  if heading is not none { fail Malformed {} }
  regions
}

// A heading is "START-END ACCESS OFFSET DEVICE INODE NAME", and the name may have spaces in it.
// Returns none for one of the kernel's own pages.
fn parse_region(heading: [u8], resident_kib: Size, flags: [u8]) -> Region? {
  (range, some(after_range)) = heading.cut(' ') else fail Malformed {}
  var rest = after_range
  for _ in 0..4 { rest = rest[rest.find_or_end(' ')..].trim_start() }
  name = rest.utf8_lossy()
  if kernel_pages.has(name) { return none }

  (first, some(last)) = range.cut('-') else fail Malformed {}
  start = parse_size(first, 16)
  end = parse_size(last, 16)
  if start >= end { fail Malformed {} }
  Region {
    start,
    end,
    access: after_range.cut(' ').0.utf8_lossy(),
    name,
    lock: lock_of(flags),
    resident_kib,
    file: parse_file_place(heading),
  }
}

fn parse_file_place(heading: [u8]) -> FilePlace? {
  [_, _, offset, device, inode, ..] = heading.words().list() else fail Malformed {}
  if device == "00:00".bytes { return none }
  FilePlace {
    device: device.utf8_lossy(),
    inode: inode.to_u64() else fail Malformed {},
    offset: offset.parse_digits_u64(16) else fail Malformed {},
  }
}

fn has_flag(flags: [u8], flag: Str) -> Bool { flags.words().any(word => word == flag.bytes) }

fn lock_of(flags: [u8]) -> Lock {
  if has_flag(flags, "lo") {
    return if has_flag(flags, "lf") { :on_touch } else { :locked }
  }

  if exempt_flags.any(flag => has_flag(flags, flag)) { return :exempt }
  :unlocked
}

// Linux writes the file a few regions at a time. If some merge meanwhile, their addresses come
// again, and the later account of them is the better one.
fn add_region(edit regions: List<Region>, take region: Region) {
  claim if are_in_order(old regions) { are_in_order(regions) }

  while regions.last() is some(last) and last.start >= region.start { _ = regions.pop() }
  if edit regions.last() is some(last) and last.end > region.start { last.end = region.start }
  regions.push(region)
}
