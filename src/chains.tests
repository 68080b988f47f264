import ./procfs { ThreadId }
import ./samples { identity }
import ./timeline { When }

fn fault(tid: Size, from: Duration, to: Duration, maneuver: Str = "turn") -> LateFault {
  LateFault {
    role: "steer",
    thread: identity(tid),
    faults: Faults { minor: 2, major: 1 },
    when: When { maneuver, span: Span { from, to } },
  }
}

// How many entries each chain has.
fn lengths(entries: [LateFault], max_gap: Duration?) -> List<Int> {
  join(entries, max_gap).map(chain => chain.spans.size)
}

test "a chain adds up its entries, and may last far longer than the gap" {
  entries = List.filled_by(1000, i => fault(2, i * 20ms, i * 20ms + 10ms))
  total = LateFault { ..fault(2, 0ms, 19990ms), faults: Faults { minor: 2000, major: 1000 } }
  expect join(entries, 10ms) == [Chain { total, spans: entries.map(entry => entry.when.span) }]
}

test "an entry is joined if it starts no more than the gap after the previous one ends" {
  gap = each(0s, 50ms)
  expect lengths([fault(2, 0ms, 10ms), fault(2, 10ms + gap, 1s)], gap) == [2]
  expect lengths([fault(2, 0ms, 10ms), fault(2, 10ms + gap + 1us, 1s)], gap) == [1, 1]
}

test "entries that overlap are no time apart, but are only joined on request" {
  entries = [fault(2, 0ms, 11ms), fault(2, 10ms, 21ms)]
  expect lengths(entries, 0s) == [2] and lengths(entries, none) == [1, 1]
}

test "another thread's entries neither break a chain nor bridge a gap" {
  tids = [3, 2, 3, 2, 2, 2, 3]
  chains = join(List.filled_by(7, i => fault(tids[i], i * 10ms, i * 10ms + 11ms)), 10ms)
  expect chains.map(chain => (chain.total.thread.id.tid, chain.spans.size))
    == [(3, 2), (2, 4), (3, 1)]
}

test "a thread that takes over another's id and name has a chain of its own" {
  heir = each(
    Identity { ..identity(2), id: ThreadId { tid: 2, started: 9 } },
    Identity { ..identity(2), first_seen: 21ms },
  )
  expect lengths([fault(2, 0ms, 11ms), LateFault { ..fault(2, 10ms, 21ms), thread: heir }], 1h)
    == [1, 1]
}

test "a chain ends with its maneuver" {
  entries = [
    fault(2, 0ms, 11ms),
    fault(2, 10ms, 21ms),
    fault(2, 20ms, 31ms, "brake"),
    fault(2, 30ms, 41ms, "brake"),
  ]

  expect join(entries, 1h).map(chain => (chain.total.when.maneuver, chain.total.faults.minor))
    == [("turn", 4), ("brake", 4)]
}

expect join([], 1s).is_empty()
