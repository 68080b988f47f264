// These tests play a script against a fake /proc, in which process 40 has the threads 40 and 41.
import exec { FakeExec, FakeStreams, Scripts }
import net
import sim
import tasks
import ./fake_proc { disk_with_process, heap, put }
import ./script

with Exec, Scripts = FakeExec.new(), Net = FakeStreams.new()
with Fs, Disk, FileInfo, FileControl = disk_with_process()

// Semicolons separate the lines of `steps`, which begin on line 3.
fn plan_of(steps: Str) -> Script {
  script.parse("critical steer;warmup;{steps}".replace(";", "\n"), 10ms)
}

// Linux may do this when another thread exits during the listing.
test "a listing that skips a critical thread doesn't change the verdict" {
  for _ in 0..each(0..4) { Fs.list.answer_next(:ok(["40", "41"])) }
  Fs.list.answer_next(:ok(["40"]))
  expect run(plan_of("maneuver m;wait 50ms"), Rig.new([]), 40, 10ms).verdict() == :passed
}

fn run_chair(plan: Script, interval: Duration) -> Run {
  var rig = Rig.new(plan.awaited_texts())
  _ = rig.start_program(exec.any_program("chair"))
  run(plan, rig, 40, interval)
}

// Plays the steps against a program that follows `replies`, and says why they stopped, if they did.
fn cutoff_of(steps: Str, replies: exec.Script) -> Cutoff? {
  sim.set_max_delay(0ms)  // A real poll doesn't wait, but a fake one would outlast its limit of 0s.
  plan = plan_of(steps)
  Exec.register("chair", replies)
  made = run_chair(plan, 10ms)
  expect made.verdict() == if made.unfinished is none { :passed } else { :inconclusive }
  made.unfinished?.cutoff
}

test "an await ends the script unless its answer comes in time" {
  (delay, cutoff) = each<(Duration, Cutoff?)>(
    (990ms, none),
    (1010ms, Cutoff.step_failed(5, "the program didn't print \"done\" in 1s")),
  )
  replies = exec.Script {
    steps: [:read_until("turn\n"), :sleep(delay), :stdout("done\n"), :sleep(1h)],
  }

  expect cutoff_of("maneuver m;send turn;await 1s done", replies) == cutoff
}

test "a line that can't be sent ends the script" {
  expect cutoff_of("maneuver m;wait 50ms;send turn;wait 50ms", exec.Script {})
    == :step_failed(5, "the program's input was closed")
}

table Line | text: Str {
  send     | "send turn"
  wait     | "wait 15ms"
  await    | "await 1s done"
  shell    | "shell ./ramp"
}

type Lines = List<Line> where it.size <= 8

// A program's input, which it closes after some lines.
type ClosingInput { max_lines: Int }

ClosingInput is Net {
  fn write_some(self, input: net.Conn, bytes: [u8]) -> Net.write_some {
    lines = Exec.stdin_of(0).count("\n") + bytes.count(byte => byte == '\n')
    if lines > @max_lines { :closed } else { Net.write_some(input, bytes) }
  }

  forward read,
    listen,
    listen_as,
    accept,
    connect,
    connect_public,
    write,
    write_pieces,
    write_counted,
    read_some,
    peek,
    wait_for_any,
    wait_for_close,
    bytes_written,
    unacked_bytes,
    peer_key,
    cancel_on_close,
    shutdown,
    cancel_holder,
    close,
    reset_on_close,
    is_open,
    keep_open,
    attach_to_task
}

test "a script finishes just if the program was given every line" (lines: Lines) {
  accepted = each(0..3)
  Exec.register("/bin/sh", exec.Script {})
  var replies = exec.Script {}
  for _ in 0..30 { replies.steps.extend([:sleep(20ms), :stdout("done\n")]) }

  steps = lines.map(line => line.text).join(";")
  cutoff = with Net = ClosingInput { max_lines: accepted } {
    cutoff_of("maneuver m;{steps};wait 1ms", replies)
  }

  if lines.count(line => line == :send) <= accepted {
    expect cutoff is none
  } else {
    expect cutoff is some(:step_failed(line, "the program's input was closed"))
      and lines[line - 4] == :send
  }
}

// A pipe holds 65,536 bytes, so `full` fills one exactly with its number and its newline.
table Order | padding: Size {
  short     | 0
  long      | 30_000
  full      | 65_533
  too_long  | 65_534
}

type Orders = List<Order> where it.size <= 5
type Ending = finish | failed_step | interruption

test "a run passes just if every order was written in time, and always ends with SIGTERM" (
  orders: Orders,
  lines_read: u8,
  is_late: Bool,
  ending: Ending,
  is_seldom: Bool,
) {
  sim.set_max_delay(0ms)
  texts = List.filled_by(orders.size, at => "{".".repeat(orders[at].padding)}#{at}\n")
  taken = texts.first_items(lines_read % 6)

  // The program starts to read either in time or just after the script ends, and ignores SIGTERM.
  var steps: List<exec.ScriptStep> = [:sleep(if is_late { 110ms } else { 50ms })]
  for _ in taken { steps.extend([:read_until("\n"), :sleep(1ms)]) }
  Exec.register("chair", exec.Script { steps: steps + [:sleep(1h)], ignores_signals: true })

  last_step = match ending {
    :finish => "wait 100ms"
    :failed_step => "await 100ms done"
    :interruption => "wait 1h"
  }

  plan =
    plan_of("maneuver a;{texts.map(text => "send {text}").join("")}wait 1us;maneuver b;{last_step}")
  began = Clock.monotonic()
  made = tasks.cancel_when(
    () => run_chair(plan, if is_seldom { 1h } else { 10ms }),
    () => {
      _ = tasks.sleep(if ending == :interruption { 100ms } else { 1h })
    },
  )

  expect Exec.signals.first() == :term and Exec.signals.has(:kill)
  expect 5100ms <= Clock.monotonic() - began < 5200ms

  // The program gets its orders in order, as far as there's room for them, and none after the end.
  room = 65_536 + if is_late { 0 } else { taken.sum(text => text.size) }
  expect Exec.stdin_of(0) == texts.join("").first_bytes(room)
  whole = Exec.stdin_of(0).count("\n")
  expect (made.verdict() == :passed) == (ending == :finish and whole == texts.size)
  if ending == :finish and whole < texts.size {
    expect made.unfinished?.cutoff is some(:step_failed(line, why))
      and line == 4 + whole
      and why.starts_with("the program was behind on its input")
  }
}

test "a line from before a shell step isn't taken for its answer" {
  Exec.register("/bin/sh", exec.Script {}, ["./ramp"])
  replies = exec.Script { steps: [:stdout("done\n"), :sleep(1h)] }
  expect cutoff_of("wait 50ms;maneuver m;shell ./ramp;await 1s done", replies)
    is some(:step_failed(6, _))
}

test "a line from the warmup isn't taken for a maneuver's answer" {
  replies = exec.Script { steps: [:stdout("ready\nlap done\n"), :sleep(1h)] }
  expect cutoff_of("await 1s ready;wait 200ms;maneuver lap;await 500ms lap done", replies)
    == :step_failed(6, "the program didn't print \"lap done\" in 500ms")
}

table Piece | text: Str {
  answer    | "done\n"
  start     | "do"
  end       | "ne"
  newline   | "\n"
  other     | "busy\n"
}

type Pieces = List<Piece> where it.size <= 4

fn text_of(pieces: [Piece]) -> Text { pieces.map(piece => piece.text).join("") }

test "a maneuver is answered by just the lines that were printed after warmup" (
  in_warmup: Pieces,
  in_earlier_maneuver: Pieces,
  in_own_maneuver: Pieces,
) {
  // By the warmup's end, the checker has read none of its output, some of it or all of it.
  warmup = each("", "await 1s ready", "await 1s ready;wait 20ms")
  filler = ".".repeat(each(0, 200_000))
  replies = exec.Script {
    steps: [
      :stdout("ready\n{filler}{text_of(in_warmup)}"),
      :sleep(30ms),
      :stdout(text_of(in_earlier_maneuver)),
      :sleep(50ms),
      :stdout(text_of(in_own_maneuver)),
      :sleep(1h),
    ],
  }

  whole_lines = text_of(in_earlier_maneuver + in_own_maneuver).cut_last('\n')
  is_answered = whole_lines.1 is not none and whole_lines.0.contains("done")
  cutoff = cutoff_of("{warmup};maneuver a;wait 50ms;maneuver b;await 50ms done", replies)
  expect if is_answered { cutoff is none } else { cutoff is some(:step_failed(_, _)) }
}

test "a thread whose counters may not be read isn't taken to have ended" {
  Fs.denied = [each("/proc/40/task", "/proc/40/task/41/stat")]
  made = run(plan_of("maneuver m;wait 50ms"), Rig.new([]), 40, 10ms)
  expect made.unfinished?.cutoff is some(:unreadable(why)) and why.ends_with("access is denied")
}

test "whichever read fails, a bad run never passes and a good one never fails" {
  is_locked = each(true, false)
  if not is_locked { put(fake_proc.memory([heap(:unlocked)])) }
  made = simulate(() => run(plan_of("maneuver m;wait 20ms"), Rig.new([]), 40, 10ms))

  // Only a failed read may leave it in doubt. A pass takes every sample's memory, and a failure
  // takes just one's.
  has_failed_read = made.unfinished?.cutoff is some(:unreadable(_))
  has_gap = made.findings?.memory.read_error is not none
  was_never_read = made.findings?.memory.first is none
  if has_failed_read or (has_gap and (is_locked or was_never_read)) {
    expect made.verdict() == :inconclusive
  } else {
    expect made.verdict() == if is_locked { :passed } else { :failed }
  }
}
