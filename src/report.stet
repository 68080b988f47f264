// Writes the report on a run.
import printf
import unicode
import ./findings { Findings, Run, Unfinished }
import ./procfs { Faults }
import ./timeline { Span, When }

pub fn render(run: Run) -> Text {
  var report = section(run.verdict().title, reasons(run))
  if run.findings is some(seen) {
    report.add(section("\nManeuvers", maneuver_lines(seen)))
    report.add(section("\nLate faults in critical threads", late_fault_lines(seen)))
    report.add(
      section("\nFaults in other threads, which never fail the run", other_fault_lines(seen))
    )
    report.add(section("\nWatched", watched_lines(seen)))
  }

  report
}

// The program under test chooses its threads' names, so no line is trusted to be printable.
fn section(title: Str, lines: [Text]) -> Text {
  var text = "{title}\n"
  for line in lines { text.add("  {printf.replace_control_chars(line)}\n") }
  if lines.is_empty() { text.add("  None.\n") }
  text
}

fn reasons(run: Run) -> List<Text> {
  var lines = List<Text>()
  if run.findings is some(seen) {
    late_count = seen.threads.late_faults.sum(late => late.faults.minor + late.faults.major)
    if late_count > 0 {
      lines.push(
        "Critical threads took {late_count.with_noun("page fault", "page faults")} after warmup."
      )
    }

    for name in seen.threads.missing { lines.push("No thread was named {name} when warmup ended.") }

    for gone in seen.threads.vanished {
      lines.push("{thread_text(gone.role, gone.tid)} vanished at {when_text(gone.when)}.")
    }
  }

  if run.unfinished is some(unfinished) { lines.push(unfinished_text(unfinished)) }
  if run.verdict() == :passed { lines.push("No critical thread faulted after warmup.") }
  lines
}

fn unfinished_text(unfinished: Unfinished) -> Text {
  place: Text = if unfinished.maneuver is some(name) { "\"{name}\"" } else { "warmup" }
  cause: Text = match unfinished.cutoff {
    :process_ended => "the process ended"
    :interrupted => "the checker was interrupted"
    :unreadable(why) => why
  }

  "The script stopped during {place}: {cause}."
}

fn maneuver_lines(seen: Findings) -> List<Text> {
  var critical = Map<Text, Int>(), other = Map<Text, Int>()
  for late in seen.threads.late_faults {
    critical.get_or_insert(late.when.maneuver, 0) += late.faults.minor + late.faults.major
  }

  for key, faults in seen.threads.other_faults {
    other.get_or_insert(key.maneuver, 0) += faults.minor + faults.major
  }

  columns(
    ["maneuver", "time", "critical faults", "other faults"],
    seen.maneuvers.map((name, span) => {
      [name, span_text(span), "{critical.get(name) else 0}", "{other.get(name) else 0}"]
    }),
  )
}

fn late_fault_lines(seen: Findings) -> List<Text> {
  seen.threads.late_faults.map(late => {
    "{when_text(late.when)}: {thread_text(late.role, late.tid)} took {faults_text(late.faults)}"
  })
}

fn other_fault_lines(seen: Findings) -> List<Text> {
  columns(["maneuver", "thread", "minor", "major"], seen.threads.other_faults.map((key, faults) => {
    [key.maneuver, thread_text(key.name, key.id.tid), "{faults.minor}", "{faults.major}"]
  }))
}

// The other threads' names help to find a critical name that's misspelled.
fn watched_lines(seen: Findings) -> List<Text> {
  var critical = List<Text>(), other = Set<Text>()
  for thread in seen.threads.latest {
    if thread.last.has_exited { continue }
    if thread.role is some(role) {
      critical.push(thread_text(role, thread.last.id.tid))
    } else {
      other.add(thread.last.name)
    }
  }

  [
    "Critical threads at the end: {list_text(critical)}",
    "Other threads' names: {list_text(other.keys())}",
    "{seen.sample_count.with_noun("sample", "samples")}, at most {seconds(seen.longest_span)} s apart",
  ]
}

// A table whose last two columns are numbers.
fn columns(take headings: List<Text>, rows: [List<Text>]) -> List<Text> {
  if rows.is_empty() { return [] }
  unicode.format_table([headings] + rows, [:left, :left, :right, :right])
    .lines()
    .map(line => copy line)
}

fn list_text(items: [Text]) -> Text {
  if items.is_empty() { "none" } else { items.join(", ") }
}

fn thread_text(name: Str, tid: Int) -> Text { "{name} (thread {tid})" }
fn faults_text(faults: Faults) -> Text { "{faults.minor} minor, {faults.major} major" }
fn seconds(time: Duration) -> Text { time.float_seconds().to_fixed(3) }
fn span_text(span: Span) -> Text { "{seconds(span.from)}-{seconds(span.to)} s" }
fn when_text(when: When) -> Text { "{span_text(when.span)}, during \"{when.maneuver}\"" }
