// Writes the report on a run.
import printf
import unicode
import ./activity { Activity }
import ./chains { Chain }
import ./changes { Change }
import ./findings { Findings, Run, Unfinished }
import ./memory { Memory }
import ./procfs { Faults, Lock, Region }
import ./rules
import ./timeline { Span, When }

// Each entry shows this many of the nearest changes. The report lists them all further down.
const max_nearby_lines = 5

// The sections that follow the verdict and its reasons, in order.
table Section  | title: Str {
  maneuvers    | "Maneuvers"
  work         | "Work of critical threads"
  late_faults  | "Late faults in critical threads"
  other_faults | "Faults in other threads, which never fail the run"
  locks        | "Locked memory"
  changes      | "Memory changes"
  watched      | "Watched"
}

// A memory change is near a fault if they were seen within `reach` of each other. With
// `max_gap`, a thread's late faults that are no further apart than that are shown as one entry.
//
// A long run's report is many times larger than its findings, so it's passed to `add` in pieces.
pub fn write<E>(run: Run, reach: Duration, max_gap: Duration?, add: fn(Str) fails E) {
  write_section(run.verdict().title, add, add_line => add_all(reasons(run), add_line))
  seen = run.findings else return
  for section in Section.all {
    add("\n")
    write_section(section.title, add, add_line => match section {
      :maneuvers => add_all(maneuver_lines(seen), add_line)
      :work => add_all(work_lines(seen), add_line)
      :late_faults => write_late_faults(seen, reach, max_gap, add_line)
      :other_faults => add_all(other_fault_lines(seen), add_line)
      :locks => add_all(lock_lines(seen.memory), add_line)
      :changes => write_changes(seen.memory, add_line)
      :watched => add_all(watched_lines(seen), add_line)
    })
  }
}

// `body` gives the section's lines one at a time.
fn write_section<E>(title: Str, add: fn(Str) fails E, body: fn(fn(Str) fails E) fails E) {
  add("{title}\n")
  var is_empty = true
  body(line => {
    is_empty = false

    // The program under test chooses its threads' names, so no line is trusted to be printable.
    add("  {printf.replace_control_chars(line)}\n")
  })

  if is_empty { add("  None.\n") }
}

fn add_all<E>(lines: [Text], add_line: fn(Str) fails E) {
  for line in lines { add_line(line) }
}

fn reasons(run: Run) -> List<Text> {
  var lines = List<Text>()
  if run.findings is some(seen) {
    late_count = seen.threads.late_faults().sum(late => late.faults.total())
    if late_count > 0 {
      lines.push(
        "Critical threads took {late_count.with_noun("page fault", "page faults")} after warmup."
      )
    }

    for name in seen.threads.missing { lines.push("No thread was named {name} when warmup ended.") }

    for short in seen.shortfalls {
      lines.push(
        "Only {short.found} of {short.wanted} threads named {short.name} were there when warmup ended."
      )
    }

    for gone in seen.threads.vanished {
      lines.push("{thread_text(gone.role, gone.tid)} vanished at {when_text(gone.when)}.")
    }

    for thread, stop in seen.threads.stops {
      lines.push("{thread_text(stop.role, thread.id.tid)} was stopped at {sample_text(stop.when)}.")
    }

    lines.append(activity_reasons(seen.activity))
    lines.append(memory_reasons(seen.memory))
  }

  if run.unfinished is some(unfinished) { lines.push(unfinished_text(unfinished)) }
  if run.verdict() == :passed {
    lines.push("Memory was locked, and no critical thread faulted after warmup.")
  }

  lines
}

fn activity_reasons(seen: Activity) -> List<Text> {
  var lines = List<Text>()
  for thread, stall in seen.stalls {
    lines.push("{thread_text(stall.role, thread.id.tid)} stalled at {when_text(stall.when)}.")
  }

  for thread, unread in seen.unread {
    who = thread_text(unread.role, thread.id.tid)
    why = unread.why else "no sample showed its processor time"
    lines.push("It couldn't be read whether {who} ran at {when_text(unread.when)}: {why}.")
  }

  lines
}

fn memory_reasons(seen: Memory) -> List<Text> {
  var lines = List<Text>()
  if seen.first_breach is some(breach) {
    problem = if seen.rule == :everything {
      "Some memory wasn't locked"
    } else {
      "No memory was locked"
    }

    lines.push("{problem} at {sample_text(breach.when)}.")
  }

  if seen.has_gap {
    lines.push(
      "Memory couldn't always be read: {seen.read_error else "the process no longer had it"}."
    )
  }

  lines
}

fn sample_text(when: When?) -> Text {
  if when is some(time) { when_text(time) } else { "the end of warmup" }
}

fn unfinished_text(unfinished: Unfinished) -> Text {
  place: Text = if unfinished.maneuver is some(name) { "\"{name}\"" } else { "warmup" }
  cause: Text = match unfinished.cutoff {
    :process_ended(how) => "the process {how else "ended"}"
    :interrupted => "the checker was interrupted"
    :unreadable(why) => why
    :step_failed(line, why) => "on line {line}, {why}"
  }

  "The script stopped during {place}: {cause}."
}

fn maneuver_lines(seen: Findings) -> List<Text> {
  var critical = Map<Text, Int>(), other = Map<Text, Int>()
  for late in seen.threads.late_faults() {
    critical.get_or_insert(late.when.maneuver, 0) += late.faults.total()
  }

  for key, faults in seen.threads.other_faults() {
    other.get_or_insert(key.maneuver, 0) += faults.total()
  }

  columns(
    ["maneuver", "time", "critical faults", "other faults"],
    seen.maneuvers.map((name, span) => {
      [name, span_text(span), "{critical.get(name) else 0}", "{other.get(name) else 0}"]
    }),
  )
}

fn work_lines(seen: Findings) -> List<Text> {
  var places = Map<Text, Int>()
  for place, name in seen.maneuvers.keys() { places[name] = place }
  rows = seen.work.rows.entry_list()
    .sorted_by(entry => (places[entry.key.maneuver], entry.key.thread.id.tid))
  columns(["maneuver", "thread", "sleeps", "processor", "longest gap"], rows.map(entry => {
    row = entry.value
    [
      entry.key.maneuver,
      thread_text(row.role, entry.key.thread.id.tid),
      row.sleeps.map(count => "{count}") else "?",
      length_text(row.nanoseconds.map(time => time / 1000 * 1us)),
      length_text(row.longest_gap),
    ]
  }))
}

fn write_late_faults<E>(
  seen: Findings,
  reach: Duration,
  max_gap: Duration?,
  add_line: fn(Str) fails E,
) {
  // The search for the changes near a chain relies on the order of both.
  claim before Memory.find_changes_near(searched, spans, _) {
    if rules.are_in_time_order(seen.samples) {
      memory.is_in_time_order(searched.history) and timeline.are_oldest_first(spans)
    }
  }

  for chain in chains.join(seen.threads.late_faults(), max_gap) {
    add_line(chain_text(chain))
    add_all(nearby_lines(seen.memory, chain.spans, reach), add_line)
  }
}

fn chain_text(chain: Chain) -> Text {
  total = chain.total
  who = thread_text(total.role, total.thread.id.tid)
  text = "{when_text(total.when)}: {who} took {faults_text(total.faults)}"
  if chain.spans.size > 1 { "{text}, in {chain.spans.size} samples" } else { text }
}

fn nearby_lines(seen: Memory, faults: [Span], reach: Duration) -> List<Text> {
  nearby = seen.nearby(faults, reach, max_nearby_lines)
  if nearby.count == 0 { return ["  no memory change was seen nearby"] }

  var lines = nearby.nearest.map(at => {
    entry = seen.history[at]
    "  nearby, {span_text(entry.when.span)}: {change_text(entry.change)}"
  })

  if nearby.count > lines.size {
    lines.push("  and {nearby.count - lines.size} more, under \"Memory changes\"")
  }

  lines
}

fn write_changes<E>(seen: Memory, add_line: fn(Str) fails E) {
  for entry in seen.history {
    add_line("{when_text(entry.when)}: {change_text(entry.change)}")
  }
}

fn change_text(change: Change) -> Text {
  range = range_text(change.start, change.end, change.name)
  match change.kind {
    :mapped(access, lock) => "mapped {range}, {access}, {lock_text(lock)}"
    :unmapped => "unmapped {range}"
    :lock_changed(lock) => "{range} is now {lock_text(lock)}"
    :access_changed(from, to) => "{range} went from {from} to {to}"
    :paged_in(kib) => "{kib.with_commas()} KiB came into RAM, of {range}"
    :paged_out(kib) => "{kib.with_commas()} KiB left RAM, of {range}"
  }
}

table lock_text(lock: Lock) -> Str {
  :locked   => "locked"
  :on_touch => "locked only once touched"
  :unlocked => "not locked"
  :exempt   => "not lockable"
}

fn other_fault_lines(seen: Findings) -> List<Text> {
  columns(
    ["maneuver", "thread", "minor", "major"],
    seen.threads.other_faults().map((key, faults) => {
      [key.maneuver, thread_text(key.name, key.thread.id.tid), "{faults.minor}", "{faults.major}"]
    }),
  )
}

fn lock_lines(seen: Memory) -> List<Text> {
  (some(first), some(latest)) = (seen.first, seen.latest) else return ["Unknown."]
  var lines: List<Text> = ["At first: {lock_totals(first)}", "At last:  {lock_totals(latest)}"]
  (time, exposed) = if seen.first_breach is some(breach) {
    (sample_text(breach.when), copy breach.exposed)
  } else {
    (copy "the last sample", latest.filter(memory.is_exposed))
  }

  if not exposed.is_empty() { lines.push("Not locked at {time}:") }
  lines + exposed.map(
    region => "  {range_text(region.start, region.end, region.name)}, {region.access}"
  )
}

fn lock_totals(regions: [Region]) -> Text {
  [Lock.locked, :on_touch, :unlocked]
    .map(lock => "{size_text(memory.total_bytes(regions, lock))} {lock_text(lock)}")
    .join(", ")
}

// The other threads' names help to find a critical name that's misspelled.
fn watched_lines(seen: Findings) -> List<Text> {
  var critical = List<Text>(), other = Set<Text>()
  for thread in seen.threads.latest {
    if thread.last.has_ended { continue }
    if thread.role is some(role) {
      critical.push(thread_text(role, thread.last.id.tid))
    } else {
      other.add(thread.last.name)
    }
  }

  [
    "Critical threads at the end: {list_text(critical)}",
    "Other threads' names: {list_text(other.keys())}",
    "{seen.sample_count.with_noun("sample", "samples")}, at most {seconds(seen.longest_span)} s apart",
  ]
}

// A table whose columns after the first two are numbers.
fn columns(take headings: List<Text>, rows: [List<Text>]) -> List<Text> {
  if rows.is_empty() { return [] }
  unicode.format_table([headings] + rows, [:left, :left, :right, :right, :right])
    .lines()
    .map(line => copy line)
}

fn range_text(start: Int, end: Int, name: Str) -> Text {
  "{size_text(end - start)} at {start.hex(1)}-{end.hex(1)} {if name.is_empty() { "[anonymous]" } else { name }}"
}

fn size_text(bytes: Int) -> Text { "{(bytes / 1024).with_commas()} KiB" }

fn list_text(items: [Text]) -> Text {
  if items.is_empty() { "none" } else { items.join(", ") }
}

fn thread_text(name: Str, tid: Int) -> Text { "{name} (thread {tid})" }
fn faults_text(faults: Faults) -> Text { "{faults.minor} minor, {faults.major} major" }
fn seconds(time: Duration) -> Text { time.float_seconds().to_fixed(3) }
fn length_text(length: Duration?) -> Text { length.map(time => "{seconds(time)} s") else "?" }
fn span_text(span: Span) -> Text { "{seconds(span.from)}-{seconds(span.to)} s" }
fn when_text(when: When) -> Text { "{span_text(when.span)}, during \"{when.maneuver}\"" }
