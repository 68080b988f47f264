import ./samples { identity, thread }
import ./timeline { Span }

const turn = When { maneuver: "turn", span: Span { from: 0ms, to: 10ms } }
const brake = When { maneuver: "brake", span: Span { from: 10ms, to: 20ms } }

fn warmed_up() -> Threads {
  Threads.new(["steer"], [thread(1, "log", 50), thread(2, "steer", 70, 3)])
}

test "one fault of either kind is a late fault, and is reported once" {
  (minor, major) = each((1, 0), (0, 1))
  var threads = warmed_up()
  for when in [turn, brake] {
    threads.observe([thread(1, "log", 50), thread(2, "steer", 70 + minor, 3 + major)], when)
  }

  expect threads.late_faults() == [
    LateFault { role: "steer", thread: identity(2), faults: Faults { minor, major }, when: turn },
  ]
  expect threads.other_faults().is_empty() and threads.vanished.is_empty()
}

test "other threads' faults are added up for each maneuver" {
  var threads = warmed_up()
  threads.observe([thread(1, "log", 52), thread(2, "steer", 70, 3)], turn)
  threads.observe([thread(1, "log", 55), thread(2, "steer", 70, 3)], turn)
  threads.observe([thread(1, "log", 56), thread(2, "steer", 70, 3)], brake)
  expect threads.other_faults().map((key, faults) => (key.maneuver, faults.minor))
    == [("turn", 5), ("brake", 1)]
  expect threads.late_faults().is_empty()
}

test "a critical thread is missing unless it's running when warmup ends" {
  zombie = Reading { ..thread(1, "steer", 5), has_ended: true }
  expect Threads.new(["steer", "motor"], [zombie, thread(2, "motor", 5)]).missing == ["steer"]
  expect Threads.new(["steer"], []).missing == ["steer"]
}

test "a renamed thread stays critical" {
  var threads = warmed_up()
  threads.observe([thread(2, "idle", 70, 3)], turn)
  threads.observe([thread(2, "idle", 71, 3)], brake)
  expect threads.late_faults().map(late => late.role) == ["steer"] and threads.vanished.is_empty()
}

test "a thread that takes a critical name is critical from then on" {
  var threads = warmed_up()
  threads.observe([thread(1, "steer", 51), thread(2, "steer", 70, 3), thread(3, "steer", 4)], turn)
  expect threads.late_faults().map(late => (late.thread.id.tid, late.faults.minor))
    == [(1, 1), (3, 4)]
}

test "a thread's earlier faults stay late, and are reported once, when it's renamed or ends" {
  var threads = warmed_up()
  threads.observe([thread(1, "log", 51)], turn)
  for name in ["steer", "log", "steer"] { threads.observe([thread(1, name, 51)], brake) }
  threads.observe([], brake)
  expect threads.late_faults()
    == [LateFault { role: "steer", thread: identity(1), faults: Faults { minor: 1 }, when: turn }]
  expect threads.other_faults().is_empty()
}

test "a thread's faults aren't blamed on another that has its id before or after it" {
  // The id is reused, or else it's taken over by exec.
  id = ThreadId { tid: 3, started: each(9, 1) }
  (first, second, late_count, other_count) = each(("log", "steer", 2, 5), ("steer", "log", 5, 2))
  var threads = warmed_up()
  threads.observe([thread(3, first, 5)], turn)
  threads.observe([Reading { ..thread(3, second, 2), id }], brake)
  expect threads.late_faults().map(late => late.faults.minor) == [late_count]
  expect threads.other_faults().values().map(faults => faults.minor) == [other_count]
}

test "a critical thread has vanished even if another takes its name or its id" {
  successor = each(
    thread(3, "steer", 0),
    Reading { ..thread(2, "steer", 80, 3), id: ThreadId { tid: 2, started: 9 } },
    thread(2, "steer", 69, 3),
  )
  var threads = warmed_up()
  threads.observe([successor], turn)
  expect threads.vanished == [Vanished { role: "steer", tid: 2, when: turn }]
}

test "a zombie's last faults count, and it vanishes once" {
  var threads = warmed_up()
  for when in [turn, brake] {
    threads.observe([Reading { ..thread(2, "steer", 71, 3), has_ended: true }], when)
  }

  expect threads.late_faults().size == 1 and threads.vanished.size == 1
}

test "a thread that has already ended when it's first seen to be critical has vanished" {
  // Thread 1 took the name just before it ended, and thread 3 is new.
  ended = Reading { ..each(thread(1, "steer", 50), thread(3, "steer", 0)), has_ended: true }
  var threads = warmed_up()
  for when in [turn, brake] { threads.observe([ended, thread(2, "steer", 70, 3)], when) }
  expect threads.vanished == [Vanished { role: "steer", tid: ended.id.tid, when: turn }]
}

test "a thread that ended during warmup hasn't vanished" {
  running = thread(2, "steer", 5)
  zombie = Reading { ..thread(1, "steer", 5), has_ended: true }
  var threads = Threads.new(["steer"], [Reading { ..zombie, name: each("steer", "log") }, running])
  threads.observe([zombie, running], turn)
  threads.observe([running], brake)
  expect threads.vanished.is_empty() and threads.missing.is_empty()
}

// The model is a small kernel, which knows of each fault as it happens.
type Slot = Int where 0 <= it <= 2
type Event = fault(Slot) | exit(Slot) | start(Slot, is_critical: Bool)

test "every fault is counted once, on the right side" (events: List<Event>) {
  var running: List<Reading?> = [thread(0, "steer", 9), thread(1, "log", 9), none]
  var threads = Threads.new(["steer"], running.filter_map(slot => slot))
  var critical_faults = 0, other_faults = 0, critical_exits = 0
  for time, event in events {
    match event {
      :fault(slot) => if edit running[slot] is some(reading) {
        reading.faults.minor += 1
        if reading.name == "steer" { critical_faults += 1 } else { other_faults += 1 }
      }
      :exit(slot) => if running[slot].take()?.name == "steer" { critical_exits += 1 }
      :start(slot, is_critical) => if running[slot] is none {
        name = if is_critical { "steer" } else { "log" }
        running[slot] = Reading {
          id: ThreadId { tid: slot, started: time + 2 },
          name,
          faults: Faults {},
        }
      }
    }

    threads.observe(running.filter_map(slot => slot), turn)
  }

  expect threads.late_faults().sum(late => late.faults.minor) == critical_faults
  expect threads.other_faults().values().sum(faults => faults.minor) == other_faults
  expect threads.vanished.size == critical_exits
}
