// From Linux, with different numbers in the fields beside those that are wanted.
const after_state = "1986 1986 1521 0 -1 4194304 100 7 3 9 0 0 0 0 20 0 5 0 3558 3133440 382 "
  + "18446744073709551615 0 0 0 0 511 16384 511 0\n"

test "a stat file gives the thread's own faults, and not its children's" {
  expect parse_stat("1993 (steering) R {after_state}") == Stat {
    id: ThreadId { tid: 1993, started: 3558 },
    kept_name: copy "steering".bytes,
    faults: Faults { minor: 100, major: 3 },
    has_ended: false,
    is_stopped: false,
    process_threads: 5,
  }
}

test "a thread's name can't pass for other fields" {
  name = each("", "a b", "a) Z 1 (2", ")", " (", "two\nlines")
  stat = parse_stat("7 ({name}) S {after_state}")
  expect stat.kept_name == name.bytes and stat.faults.minor == 100 and not stat.has_ended
}

test "a name that Linux cut in the middle of a character is still read" {
  expect parse_stat(concat(["7 (a", [0xc3], ") S {after_state}"])).kept_name == ['a', 0xc3]
}

test "a zombie or a dead thread has ended, and a stopped one hasn't" {
  state = each("R", "S", "D", "T", "t", "Z", "X")
  expect parse_stat("7 (a) {state} {after_state}").has_ended == (state == "Z" or state == "X")
}

test "only a signal or a debugger stops a thread" {
  state = each("R", "S", "D", "I", "T", "t", "Z", "X")
  expect parse_stat("7 (a) {state} {after_state}").is_stopped == (state == "T" or state == "t")
}

test "a damaged stat file is refused" {
  stat = each(
    "",
    "7 (a",
    "7 (a) S 1 2 3",
    "x (a) S {after_state}",
    "7 (a) S {after_state.replace("100", "-1")}",
  )
  expect parse_stat(stat) fails Malformed {}
}

test "no bytes make the stat parser panic" (stat: List<u8>) {
  _ = parse_stat(stat) catch _ { return }
}

test "a thread that has begun to exit has ended" {
  expect parse_stat("7 (a) R {after_state.replace("4194304", "4194308")}").has_ended
}

test "of the signals that a thread has yet to take, only SIGKILL is sure to end it" {
  signal = each(1..=31)
  stat = "7 (a) D {after_state.replace("16384", "{1 << (signal - 1)}")}"
  expect parse_stat(stat).has_ended == (signal == 9)
}

test "a status file gives the thread's state, and how its turns have ended" {
  (state, is_ready) = each(("R (running)", true), ("S (sleeping)", false), ("T (stopped)", false))
  status = "Name:\tState: R\nUmask:\t0022\nState:\t{state}\nTgid:\t7\n"
    + "voluntary_ctxt_switches:\t498\nnonvoluntary_ctxt_switches:\t3\nx86_Thread_features:\t\n"
  expect parse_status(status) == Status { is_ready, sleeps: 498, preemptions: 3 }
  expect parse_status(status.replace(each("\nState", "\nvoluntary", "498"), "x")) fails Malformed {}
}

test "a thread is running only if it's ready, and has begun more turns than it has ended" {
  (is_ready, turns, is_running) = each((true, 10, true), (true, 9, false), (false, 10, false))
  expect parse_schedstat("538182 77 {turns}\n", Status { is_ready, sleeps: 7, preemptions: 2 })
    == Processor { nanoseconds: 538182, turns, is_running }
}

test "zeros are believed only of a thread that has yet to run" {
  fresh = Status { is_ready: true, sleeps: 0, preemptions: 0 }
  expect parse_schedstat("0 0 0\n", fresh) == Processor { nanoseconds: 0, turns: 0 }
  expect parse_schedstat("0 0 0\n", Status { ..fresh, sleeps: 1 }) is none
  expect parse_schedstat(each("", "1 2", "-1 2 3", "1 2 x"), fresh) fails Malformed {}
}

test "no bytes make the status or schedstat parser panic" (file: List<u8>, status: Status) {
  _ = parse_status(file) catch _ { status }
  _ = parse_schedstat(file, status) catch _ { return }
}

fn entry(heading: Str, flags: Str) -> Text {
  "{heading}\nSize:        8 kB\nRss:         4 kB\nLocked:      0 kB\nVmFlags: {flags} \n"
}

test "smaps gives each region's addresses, name and lock" {
  smaps = entry("1000-3000 r-xp 00002000 fe:00 247278      /opt/a b: c (deleted)", "rd ex mr lo")
    + entry("3000-5000 rw-p 00000000 00:00 0 ", "rd wr ac")
    + entry("ffffffffff600000-ffffffffff601000 --xp 00000000 00:00 0      [vsyscall]", "ex")
  expect parse_smaps(smaps) == [
    Region {
      start: 0x1000,
      end: 0x3000,
      access: "r-xp",
      name: "/opt/a b: c (deleted)",
      lock: :locked,
      resident_kib: 4,
      file: FilePlace { device: "fe:00", inode: 247278, offset: 0x2000 },
    },
    Region {
      start: 0x3000,
      end: 0x5000,
      access: "rw-p",
      name: "",
      lock: :unlocked,
      resident_kib: 4,
    },
  ]
}

test "an offset or an inode may use all 64 bits" {
  heading = "1000-2000 rw-s fffffffffffff000 00:05 18446744073709551615 /dev/kfd"
  expect parse_smaps(entry(heading, "io"))[0].file
    == FilePlace { device: "00:05", inode: u64.max_value(), offset: 0xfffffffffffff000 }
}

test "a region's flags give its lock" {
  (flags, lock) = each(
    ("lo lf", Lock.on_touch),
    ("rd ex de", Lock.exempt),
    ("rd ht", Lock.exempt),
    ("rd dd", Lock.unlocked),
  )
  expect parse_smaps(entry("1000-2000 rw-p 0 00:00 0", flags))[0].lock == lock
}

// The claims take each region's lock on trust, so a flag on the wrong side would pass a bad run.
test "only the flags that mlock skips excuse a region from being locked" {
  (flags, lock) = each(
    ("io pf de mm ht dp", Lock.exempt),
    ("rd wr ex sh mr mw me ms gd sr rr dc ac nr sf ar wf dd sd hg nh mg um uw ui ss sl", :unlocked),
  )
  for flag in flags.words() {
    expect parse_smaps(entry("1000-2000 rw-p 0 00:00 0", flag))[0].lock == lock
  }
}

test "a whole entry from Linux, for shared memory that isn't locked" {
  smaps = """
    7ff8cf143000-7ff8cf144000 rw-s 00000000 00:01 2206                       /dev/zero (deleted)
    Size:                  4 kB
    KernelPageSize:        4 kB
    MMUPageSize:           4 kB
    Rss:                   0 kB
    Pss:                   0 kB
    Pss_Dirty:             0 kB
    Shared_Clean:          0 kB
    Shared_Dirty:          0 kB
    Private_Clean:         0 kB
    Private_Dirty:         0 kB
    Referenced:            0 kB
    Anonymous:             0 kB
    KSM:                   0 kB
    LazyFree:              0 kB
    AnonHugePages:         0 kB
    ShmemPmdMapped:        0 kB
    FilePmdMapped:         0 kB
    Shared_Hugetlb:        0 kB
    Private_Hugetlb:       0 kB
    Swap:                  0 kB
    SwapPss:               0 kB
    Locked:                0 kB
    THPeligible:           0
    ProtectionKey:         0
    VmFlags: rd wr sh mr mw me ms
    """
  expect parse_smaps(smaps).map(region => (region.name, region.lock))
    == [("/dev/zero (deleted)", :unlocked)]
}

test "a damaged smaps file is refused" {
  heading = "1000-2000 rw-p 0 00:00 0"
  smaps = each(
    "{heading}\nRss: 4 kB\n",
    "{heading}\nVmFlags: lo\n",
    "{heading}\n{entry(heading, "lo")}",
    entry("2000-1000 rw-p", "lo"),
  )
  expect parse_smaps(smaps) fails Malformed {}
}

test "regions that come twice don't overlap" (ranges: List<(u8, u8)>) {
  entries = ranges.map(
    ((start, more)) => entry(
      "{Int(start).hex(1)}-{(Int(start) + more + 1).hex(1)} rw-p 0 00:00 0",
      "lo",
    )
  )
  regions = parse_smaps(entries.join(""))
  for i in 1..regions.size { expect regions[i - 1].end <= regions[i].start }
  expect regions.last()?.start == ranges.last().map(range => Int(range.0))
}

test "no bytes make the smaps parser panic" (heading: List<u8>) {
  _ = parse_smaps(concat([heading, "\nRss: 4 kB\nVmFlags: lo\n"])) catch _ { return }
}
