import ./procfs { Reading, ThreadId, Usage }
import ./samples { cycled, region, run_of, sample, thread }
import ./script { Demands }

fn render(run: Run, reach: Duration, max_gap: Duration?) -> Text {
  var report = ""
  write(run, reach, max_gap, piece => report.add(piece))
  report
}

fn report_on(run: Run) -> Text { render(run, 100ms, none) }

// The lines of one section of a report.
pub fn section_of(report: Str, title: Str) -> List<Text> {
  rest = report.cut_text("\n{title}\n").1 else panic("the report has this section")
  rest.cut_text("\n\n").0.lines().map(line => copy line)
}

const late_title = "Late faults in critical threads"

test "a report ties each fault to its maneuver, and lists other threads apart" {
  var seen = Findings.new(["steer"], Demands {}, :everything, sample(0ms, [
    thread(1, "log", 5),
    thread(2, "steer", 9),
  ]))
  seen.observe("cruise", sample(10ms, [thread(1, "log", 8, 1), thread(2, "steer", 9)]))
  seen.observe(
    "hard left",
    sample(20ms, [thread(1, "log", 8, 1), thread(2, "steer", 11, 1)], [region(1, 4)]),
  )
  expect report_on(Run { findings: seen, unfinished: none }) == """
    FAIL
      Critical threads took 3 page faults after warmup.

    Maneuvers
      maneuver   time           critical faults  other faults
      cruise     0.000-0.011 s                0             4
      hard left  0.010-0.021 s                3             0

    Work of critical threads
      maneuver   thread            sleeps  processor  longest gap
      cruise     steer (thread 2)       ?          ?            ?
      hard left  steer (thread 2)       ?          ?            ?

    Late faults in critical threads
      0.010-0.021 s, during "hard left": steer (thread 2) took 2 minor, 1 major
        nearby, 0.010-0.021 s: mapped 8 KiB at 2000-4000 [anonymous], rw-p, locked

    Faults in other threads, which never fail the run
      maneuver  thread          minor  major
      cruise    log (thread 1)      3      1

    Locked memory
      At first: 4 KiB locked, 0 KiB locked only once touched, 0 KiB not locked
      At last:  12 KiB locked, 0 KiB locked only once touched, 0 KiB not locked

    Memory changes
      0.010-0.021 s, during "hard left": mapped 8 KiB at 2000-4000 [anonymous], rw-p, locked

    Watched
      Critical threads at the end: steer (thread 2)
      Other threads' names: log
      3 samples, at most 0.011 s apart

    """
}

test "a thread's faults from before its critical name are reported as if it had always had it" {
  // The steering thread's fault comes between the worker's two, and a mapping comes with the first.
  reports = [["boot", "worker"], ["steer", "steer"]].map(names => {
    var seen = Findings.new(["steer"], Demands {}, :everything, sample(0ms, [
      thread(1, "log", 5),
      thread(2, "steer", 9),
    ]))
    for at, maneuver in ["boot", "cruise", "brake", "takeover"] {
      name = if at == 0 { names[0] } else if at < 3 { names[1] } else { "steer" }
      threads = [
        thread(1, "log", 6 + at),
        thread(2, "steer", if at < 1 { 9 } else { 10 }),
        thread(3, name, 4, if at < 2 { 0 } else { 1 }),
      ]

      seen.observe(maneuver, sample((at + 1) * 1s, threads, [region(1, 4)]))
    }

    report_on(Run { findings: seen, unfinished: none })
  })

  // Only its work counts from the name.
  rest = reports.map(report => {
    (before, some(work)) = report.cut_text("Work of") else panic("every report has this section")
    "{before}{work.cut_text("\n\n").1 else ""}"
  })

  expect rest[0] == rest[1]
  expect reports[0].contains("""
    Late faults in critical threads
      0.000-1.001 s, during "boot": steer (thread 3) took 4 minor, 0 major
        nearby, 0.000-1.001 s: mapped 8 KiB at 2000-4000 [anonymous], rw-p, locked
      1.000-2.001 s, during "cruise": steer (thread 2) took 1 minor, 0 major
        nearby, 0.000-1.001 s: mapped 8 KiB at 2000-4000 [anonymous], rw-p, locked
      2.000-3.001 s, during "brake": steer (thread 3) took 0 minor, 1 major
        no memory change was seen nearby
    """)
}

test "a report says why a run was inconclusive" {
  expect report_on(run_of(sample(0ms, []), []))
    .starts_with("INCONCLUSIVE\n  No thread was named steer when warmup ended.\n\n")
  expect report_on(run_of(sample(0ms, [thread(2, "steer", 9)]), [sample(10ms, [])]))
    .starts_with("INCONCLUSIVE\n  steer (thread 2) vanished at 0.000-0.011 s, during \"turn\".\n\n")
  expect report_on(Run {
    findings: none,
    unfinished: Unfinished { maneuver: none, cutoff: :process_ended(none) },
  }) == "INCONCLUSIVE\n  The script stopped during warmup: the process ended.\n"
}

test "a report gives one reason for too few threads, or for none" {
  (baseline, reason) = each<(List<Reading>, Str)>(
    ([thread(2, "steer", 9)], "Only 1 of 2 threads named steer were there when warmup ended."),
    ([], "No thread was named steer when warmup ended."),
  )
  demands = Demands { thread_counts: Map.of_pairs([("steer", 2)]) }
  expect report_on(run_of(sample(0ms, baseline), [], demands))
    .starts_with("INCONCLUSIVE\n  {reason}\n\n")
}

test "a report gives each stopped thread one line, for the first sample that showed it" {
  running = [thread(2, "steer", 9), thread(3, "steer", 9)]
  stopped = running.map(reading => Reading { ..reading, is_stopped: true })
  report = report_on(run_of(sample(0ms, [stopped[0], running[1]]), [
    sample(10ms, stopped),
    sample(20ms, running),
    sample(30ms, stopped),
  ]))
  expect report.cut_text("\n\n").0 == """
    INCONCLUSIVE
      steer (thread 2) was stopped at the end of warmup.
      steer (thread 3) was stopped at 0.000-0.011 s, during "turn".
    """
}

test "a report lists the regions that weren't locked" {
  steer = [thread(2, "steer", 9)]
  report = report_on(run_of(sample(0ms, steer), [
    sample(10ms, steer, [region(1, 2, :on_touch), region(2, 4, :unlocked)]),
  ]))
  expect report.starts_with(
    "FAIL\n  Some memory wasn't locked at 0.000-0.011 s, during \"turn\".\n\n"
  )
  expect report.contains("""
      At last:  0 KiB locked, 4 KiB locked only once touched, 8 KiB not locked
      Not locked at 0.000-0.011 s, during "turn":
        8 KiB at 2000-4000 [anonymous], rw-p
    """)
}

test "a fault shows its nearest changes first, and the rest are listed later" {
  // A page is mapped in each of nine samples, and the fault is in the fifth.
  later = List.filled_by(
    9,
    i => sample(
      (i + 1) * 10ms,
      [thread(2, "steer", if i < 4 { 0 } else { 1 })],
      [region(1, i + 3)],
    ),
  )
  report = report_on(run_of(sample(0ms, [thread(2, "steer", 0)]), later))
  shown = report.lines().filter_map(line => line.strip_prefix("    nearby, ")?.first_bytes(5))
  expect shown == ["0.040", "0.030", "0.050", "0.020", "0.060"]
  expect report.contains("and 4 more") and report.count("during \"turn\": mapped") == 9
}

test "the five changes shown are the nearest, however many each sample has" (
  counts: [u8; 9],
  faulting: u8,
  reach: Millis,
) {
  // Each sample unmaps up to seven separate pages.
  pages = List.filled_by(64, at => region(2 * at, 2 * at + 1))
  later = List.filled_by(9, at => {
    faults = if at < faulting % 9 { 0 } else { 1 }
    gone = counts[..at + 1].sum(count => Int(count % 8))
    sample((at + 1) * 10ms, [thread(2, "steer", faults)], pages[gone..])
  })

  run = run_of(sample(0ms, [thread(2, "steer", 0)], pages), later)
  seen = run.findings else panic("warmup ended")
  fault = seen.threads.faults[0].when.span
  near = seen.memory.history
    .filter(entry => entry.when.span.distance_to(fault) <= reach * 1ms)
    .sorted_by(entry => (entry.when.span.distance_to(fault), entry.when.span != fault))
  shown = section_of(render(run, reach * 1ms, none), late_title)
  expect shown.filter_map(line => copy (try line.cut_text(" s: ").1))
    == near.first_items(5).map(entry => change_text(entry.change))
  expect shown.any(line => line.contains("and {near.size - 5} more")) == (near.size > 5)
}

test "a thread's name can't add a line to the report" {
  report = report_on(run_of(sample(0ms, []), [sample(10ms, [thread(1, "\nPASS\u{1b}[2J", 9)])]))
  expect not report.contains("\nPASS") and not report.contains("\u{1b}")
}

test change_text {
  change(:mapped("r--s", :exempt))        => "mapped 8 KiB at 1000-3000 [heap], r--s, not lockable"
  change(:unmapped)                       => "unmapped 8 KiB at 1000-3000 [heap]"
  change(:lock_changed(:unlocked))        => "8 KiB at 1000-3000 [heap] is now not locked"
  change(:access_changed("r--p", "rw-p")) => "8 KiB at 1000-3000 [heap] went from r--p to rw-p"
  change(:paged_in(4))                    => "4 KiB came into RAM, of 8 KiB at 1000-3000 [heap]"
  change(:paged_out(4))                   => "4 KiB left RAM, of 8 KiB at 1000-3000 [heap]"
}

fn change(take kind: changes.Kind) -> Change {
  Change { kind, start: 0x1000, end: 0x3000, name: "[heap]" }
}

test "a change after a fault is nearby if it may have come within reach" {
  report = report_on(run_of(sample(0ms, [thread(2, "steer", 0)], [region(1, 3)]), [
    sample(10ms, [thread(2, "steer", 1)], [region(1, 3)]),
    sample(111ms, [thread(2, "steer", 1)], [region(1, 3)]),
    sample(112ms, [thread(2, "steer", 1)], [region(1, 4)]),
    sample(113ms, [thread(2, "steer", 1)], [region(1, 5)]),
  ]))
  expect report.lines().filter_map(line => line.strip_prefix("    nearby, "))
    == ["0.111-0.113 s: mapped 4 KiB at 3000-4000 [anonymous], rw-p, locked"]
}

const every_sample = List.filled_by(40, i => i + 1)

// Thread 2 faults in the samples that `faulting` lists, and a page is mapped in those of `mapping`.
// They're numbered from 1 to 40, and are 10 ms apart.
fn leak(faulting: [Int], mapping: [Int]) -> Run {
  run_of(
    sample(0ms, [thread(2, "steer", 0)]),
    every_sample.map(
      now => sample(
        now * 10ms,
        [thread(2, "steer", faulting.count(at => at <= now))],
        [region(1, 2 + mapping.count(at => at <= now))],
      )
    ),
  )
}

test "a chain shows the changes nearest to its first entry, and counts each of the rest once" {
  // The change in sample 20 is within the chain's time, but isn't near any of its entries.
  run = leak([10, 11, 30, 31], [1, 7, 9, 10, 12, 20, 29, 30, 31, 34, 40])
  expect section_of(render(run, 20ms, 1s), late_title).join("\n") == """
      0.090-0.311 s, during "turn": steer (thread 2) took 4 minor, 0 major, in 4 samples
        nearby, 0.090-0.101 s: mapped 4 KiB at 5000-6000 [anonymous], rw-p, locked
        nearby, 0.080-0.091 s: mapped 4 KiB at 4000-5000 [anonymous], rw-p, locked
        nearby, 0.110-0.121 s: mapped 4 KiB at 6000-7000 [anonymous], rw-p, locked
        nearby, 0.060-0.071 s: mapped 4 KiB at 3000-4000 [anonymous], rw-p, locked
        nearby, 0.280-0.291 s: mapped 4 KiB at 8000-9000 [anonymous], rw-p, locked
        and 3 more, under "Memory changes"
    """
}

test "a chain says that no change was nearby only if none was near any of its entries" {
  (mapping, line) = each(
    (20, "no memory change was seen nearby"),
    (30, "nearby, 0.290-0.301 s: mapped 4 KiB at 2000-3000 [anonymous], rw-p, locked"),
  )
  expect section_of(render(leak([10, 30], [mapping]), 20ms, 1s), late_title).join("\n") == """
      0.090-0.301 s, during "turn": steer (thread 2) took 2 minor, 0 major, in 2 samples
        {line}
    """
}

test "an entry that's joined to no other looks as it does without joining" {
  run = leak([10, 20, 30], every_sample)
  expect render(run, 100ms, 88ms) == report_on(run) and render(run, 100ms, 89ms) != report_on(run)
}

// Each sample is given as its maneuver, its time and its threads. Returns the report's rows.
fn work_in(baseline: [Reading], later: [(Text, Duration, List<Reading>)]) -> Text {
  var seen = Findings.new(["steer"], Demands {}, :everything, sample(0ms, baseline))
  for (maneuver, at, threads) in later { seen.observe(maneuver, sample(at, threads)) }
  work_lines(seen)[1..].map(line => line.words().list().join(" ")).join("\n")
}

test "work is counted for each maneuver, by thread id, and a gap stops at a maneuver's ends" {
  expect work_in(
    [cycled(10, "steer", 100), cycled(9, "steer", 100), cycled(1, "log", 5)],
    [
      ("turn", 10ms, [cycled(10, "steer", 104), cycled(9, "steer", 100)]),
      ("turn", 30ms, [cycled(10, "steer", 104), cycled(9, "steer", 101)]),
      ("turn", 40ms, [cycled(10, "steer", 104), cycled(9, "steer", 101)]),
      ("brake", 50ms, [cycled(10, "steer", 104), cycled(9, "log", 103)]),
      ("brake", 60ms, [cycled(10, "steer", 105), cycled(9, "log", 108)]),
    ],
  ) == """
    turn steer (thread 9) 1 0.001 s 0.009 s
    turn steer (thread 10) 4 0.004 s 0.029 s
    brake steer (thread 9) 7 0.007 s 0.000 s
    brake steer (thread 10) 1 0.001 s 0.009 s
    """
}

test "a thread's work counts from the sample that first shows it critical, until it ends" {
  zombie = Reading { ..cycled(1, "steer", 53), has_ended: true }
  expect work_in(
    [cycled(1, "log", 5), cycled(2, "steer", 5)],
    [
      ("boot", 10ms, [cycled(1, "log", 20), cycled(2, "steer", 6)]),
      ("turn", 20ms, [cycled(1, "steer", 50)]),
      ("turn", 30ms, [zombie]),
      ("brake", 40ms, [zombie]),
    ],
  ) == """
    boot steer (thread 2) 1 0.001 s 0.000 s
    turn steer (thread 1) 3 0.003 s 0.000 s
    turn steer (thread 2) 0 0.000 s 0.000 s
    """
}

test "only the figures that rest on what couldn't be read are unknown" {
  half_read = Reading { ..thread(2, "steer", 0), usage: Usage { sleeps: 7 } }
  expect work_in(
    [cycled(2, "steer", 5)],
    [
      ("boot", 10ms, [half_read]),
      ("turn", 20ms, [cycled(2, "steer", 8)]),
      ("brake", 30ms, [cycled(2, "steer", 9)]),
    ],
  ) == """
    boot steer (thread 2) 2 ? ?
    turn steer (thread 2) 1 ? ?
    brake steer (thread 2) 1 0.001 s 0.000 s
    """
}

// This model follows a chain from entry to entry, and tries every change against every entry.
// Quiet stretches leave changes that are within a chain's time, but aren't near its entries.
// Threads 2 and 3 are both named steer, and a new thread may take over the id 3.
type Deed = fault | major_fault | other_fault | map_page | replace_thread | next_maneuver
type Pause = Int where 0 <= it <= 6  // in milliseconds
data Tick { pause: Pause, deeds: [Deed?; 3] }
type Ticks = List<Tick> where it.size <= 30

const quiet_tick = Tick { pause: 2, deeds: [none; 3] }
const mapping_tick = Tick { pause: 0, deeds: [:map_page, none, none] }

// Times are in milliseconds. `thread` is a thread's id and start.
data Entry { thread: (Int, Int), maneuver: Int, from: Int, to: Int, minor: Int, major: Int }
data Mapping { page: Int, from: Int, to: Int }
data Played { run: Run, entries: List<Entry>, mappings: List<Mapping> }

fn play(ticks: [Tick]) -> Played {
  var threads: List<Reading> = [thread(2, "steer", 0), thread(3, "steer", 0)]
  var seen = Findings.new(["steer"], Demands {}, :everything, sample(0ms, threads))
  var entries = List<Entry>(), mappings = List<Mapping>(), now = 0, maneuver = 0
  for tick in ticks {
    from = now
    now += 1 + tick.pause
    to = now + 1
    if tick.deeds.has(:next_maneuver) { maneuver += 1 }
    if tick.deeds.has(:map_page) { mappings.push(Mapping { page: mappings.size + 2, from, to }) }
    if tick.deeds.has(:replace_thread) {
      threads[1] = Reading { ..thread(3, "steer", 0), id: ThreadId { tid: 3, started: to } }
    }

    counts =
      [Deed.fault, :major_fault, :other_fault].map(kind => tick.deeds.count(deed => deed == kind))
    for at, (minor, major) in [(counts[0], counts[1]), (counts[2], 0)] {
      if minor + major == 0 { continue }
      threads[at].faults.minor += minor
      threads[at].faults.major += major
      who = (threads[at].id.tid, threads[at].id.started)
      entries.push(Entry { thread: who, maneuver, from, to, minor, major })
    }

    seen.observe("m{maneuver}", sample(now * 1ms, threads, [region(1, mappings.size + 2)]))
  }

  Played { run: Run { findings: seen, unfinished: none }, entries, mappings }
}

// The position of the entry that this one is joined to.
fn Played.joined_to(self, at: Int, max_gap: Int?) -> Int? {
  entry = @entries[at]
  previous = try @entries[..at].find_last_where(earlier => earlier.thread == entry.thread)
  is_close = max(0, entry.from - @entries[previous].to) <= try max_gap
  if is_close and @entries[previous].maneuver == entry.maneuver { previous } else { none }
}

fn Played.head(self, at: Int, max_gap: Int?) -> Int {
  if @joined_to(at, max_gap) is some(previous) { @head(previous, max_gap) } else { at }
}

fn apart(entry: Entry, mapping: Mapping) -> Int {
  max(0, max(entry.from, mapping.from) - min(entry.to, mapping.to))
}

fn times_text(from: Int, to: Int) -> Text { "0.{from.zero_pad(3)}-0.{to.zero_pad(3)} s" }

fn Played.lines_for(self, chain: [Entry], reach: Int) -> List<Text> {
  first = chain[0]
  var lines: List<Text> = [
    "{times_text(first.from, chain[chain.size - 1].to)}, during \"m{first.maneuver}\": "
      + "steer (thread {first.thread.0}) took {chain.sum(entry => entry.minor)} minor, "
      + "{chain.sum(entry => entry.major)} major",
  ]

  if chain.size > 1 { lines[0].add(", in {chain.size} samples") }
  near = @mappings
    .filter(mapping => chain.any(entry => apart(entry, mapping) <= reach))
    .sorted_by(mapping => (apart(first, mapping), mapping.from != first.from))
  for mapping in near.first_items(5) {
    lines.push(
      "  nearby, {times_text(mapping.from, mapping.to)}: mapped 4 KiB at "
        + "{mapping.page.hex(1)}000-{(mapping.page + 1).hex(1)}000 [anonymous], rw-p, locked"
    )
  }

  if near.size > 5 {
    lines.push("  and {near.size - 5} more, under \"Memory changes\"")
  }

  if near.is_empty() { lines.push("  no memory change was seen nearby") }
  lines
}

fn Played.late_lines(self, reach: Int, max_gap: Int?) -> List<Text> {
  positions = List.filled_by(@entries.size, at => at)
  positions.filter(at => @joined_to(at, max_gap) is none).flat_map(head => {
    chain = positions.filter(at => @head(at, max_gap) == head).map(at => @entries[at])
    @lines_for(chain, reach)
  })
}

type Millis = Int where 0 <= it <= 40

test "late faults agree with a model of joining, and no other section changes" (
  ticks: Ticks,
  reach: Millis,
  max_gap: Millis?,
) {
  played = play(each(ticks, ticks.flat_map(tick => [tick, quiet_tick, mapping_tick, quiet_tick])))
  expected = render(played.run, reach * 1ms, none).split_text("\n\n").map(text => {
    if not text.starts_with(late_title) { return copy text }
    lines = played.late_lines(reach, max_gap)
    "{late_title}\n  {if lines.is_empty() { "None." } else { lines.join("\n  ") }}"
  })

  expect render(played.run, reach * 1ms, max_gap.map(gap => gap * 1ms)) == expected.join("\n\n")
}
