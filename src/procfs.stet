// Parses the files that Linux shows in /proc, as proc(5) describes them.

// A file doesn't have the form that Linux gives it.
pub data Malformed {}

// A thread's page faults. A major fault had to wait for a disk, and a minor one didn't.
pub data Faults { minor: Size = 0, major: Size = 0 }

pub fn Faults.add(edit self, more: Faults) {
  @minor += more.minor
  @major += more.major
}

// Linux reuses thread ids, so it takes the time of its start to tell a thread from a later one.
pub data ThreadId { tid: Size, started: Size }

// A thread at one moment. `faults` counts from the thread's start.
pub data Reading { id: ThreadId, name: Text, faults: Faults, has_exited: Bool = false }

// These are proc(5)'s numbers for the fields of a stat file.
const state_field = 3
const minor_faults_field = 10
const major_faults_field = 12
const start_time_field = 22

fn parse_size(digits: [u8], radix: Int = 10) -> Size {
  require 2 <= radix <= 36

  number = digits.parse_digits(radix) else fail Malformed {}
  Size.of(number) else fail Malformed {}
}

// Parses /proc/PID/task/TID/stat.
pub fn parse_stat(stat: [u8]) -> Reading {
  // The name may have any bytes in it, even ") ", so it ends at the file's last parenthesis.
  (tid, some(after_tid)) = stat.cut_bytes(" (") else fail Malformed {}
  (name, some(after_name)) = after_tid.cut_last(')') else fail Malformed {}
  fields = after_name.words().list()
  if fields.size <= start_time_field - state_field { fail Malformed {} }

  Reading {
    id: ThreadId {
      tid: parse_size(tid),
      started: parse_size(fields[start_time_field - state_field]),
    },
    name: name.utf8_lossy(),
    faults: Faults {
      minor: parse_size(fields[minor_faults_field - state_field]),
      major: parse_size(fields[major_faults_field - state_field]),
    },
    has_exited: fields[0] == "Z".bytes or fields[0] == "X".bytes,
  }
}
