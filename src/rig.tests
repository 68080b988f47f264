import exec { FakeExec, FakeStreams, Script, Scripts }
import sim

with Exec, Scripts = FakeExec.new(), Net = FakeStreams.new()

fn start(script: Script, awaited: [Text] = ["done"]) -> Rig {
  Exec.register("chair", script)
  var rig = Rig.new(awaited)
  _ = rig.start_program(exec.any_program("chair"))
  rig
}

test "a program's exit code is kept" {
  var rig = start(Script { code: 7 })
  expect rig.program_ending() == "exited with 7"
}

test "a program that ignores SIGTERM is killed after the grace period" {
  var rig = start(Script { steps: [:sleep(24h)], ignores_signals: true })
  began = Clock.monotonic()
  rig.stop()
  expect grace <= Clock.monotonic() - began < grace + 1s
  expect Exec.signals.first() == :term and Exec.signals.has(:kill)
}

fn listen_for(edit rig: Rig, time: Duration) {
  deadline = Clock.monotonic() + time
  while Clock.monotonic() < deadline { rig.wait(deadline - Clock.monotonic()) }
}

// Returns whether the line may yet reach the program.
fn send(edit rig: Rig) -> Bool {
  rig.send(7, "turn")
  rig.feed.failed_line() is none
}

test "a line is heard once, even if it comes in pieces" {
  var rig = start(
    Script { steps: [:stdout("all rea"), :sleep(2s), :stdout("dy\ndone\n"), :sleep(1h)] },
    ["ready", "done", "done"],
  )
  listen_for(edit rig, 1s)
  expect not rig.take_answer()
  listen_for(edit rig, 2s)
  expect rig.take_answer() and rig.take_answer() and not rig.take_answer()
}

test "a line from before a send isn't taken for its answer" {
  sim.set_max_delay(0ms)  // A real poll doesn't wait, but a fake one would outlast its limit of 0s.
  var rig = start(Script {
    steps: [:stdout("done\n"), :read_until("turn\n"), :sleep(2s), :stdout("done\n"), :sleep(1h)],
  })

  _ = tasks.sleep(1s)
  expect send(edit rig)
  listen_for(edit rig, 1s)
  expect not rig.take_answer()
  listen_for(edit rig, 2s)
  expect rig.take_answer()
}

test "text from before a send isn't taken for its answer, though its line ends afterward" {
  sim.set_max_delay(0ms)
  var rig = start(Script {
    steps: [:stdout("done"), :read_until("turn\n"), :stdout("refused\n"), :sleep(1h)],
  })

  listen_for(edit rig, 1s)
  expect send(edit rig)
  listen_for(edit rig, 1s)
  expect not rig.take_answer()
}

test "a line from before a send isn't taken for its answer, however much output is unread" {
  sim.set_max_delay(0ms)
  filler = ".".repeat(each(65_531, 65_536, 200_000, 1_048_571))
  var rig = start(Script { steps: [:stdout("{filler}done\n"), :sleep(1h)] })
  _ = tasks.sleep(1s)
  expect send(edit rig)
  listen_for(edit rig, 1s)
  expect not rig.take_answer()
}

test "nothing can be sent to a program that has ended" {
  var rig = start(Script {})
  listen_for(edit rig, 1s)
  expect not send(edit rig)
}

test "texts are heard in the script's order" {
  var rig =
    start(Script { steps: [:stdout("done\nready\nready\n"), :sleep(1h)] }, ["ready", "done"])
  listen_for(edit rig, 1s)
  expect rig.take_answer() and not rig.take_answer()
}

// In each turn, the program prints a piece of its output, or is told something.
table Turn | output: Str {
  a        | "a"
  b        | "b"
  newline  | "\n"
  status   | "aab\r"
  lines    | "b\nab\r\na"
  send     | ""
  shell    | ""
}

test "the answers are the lines that have each text, in what was printed since the last order" (
  turns: List<Turn>,
) {
  sim.set_max_delay(0ms)
  texts: List<Text> = ["ab", "aab", "b", "ab", "ba", "ab"]
  var steps = List<exec.ScriptStep>()
  for turn in turns { steps.extend([:stdout(turn.output), :sleep(1s)]) }
  Exec.register("/bin/sh", Script {})
  var rig = start(Script { steps: steps + [:sleep(1h)] }, texts)

  // The model keeps the whole of the line that's under way.
  var line = "", answers = 0
  for turn in turns {
    if turn == :send { expect send(edit rig) }
    if turn == :shell { rig.start_shell("./ramp") }
    if turn is :send | :shell { line.clear() }
    listen_for(edit rig, 500ms)
    for letter in turn.output.chars {
      line.push_char(letter)
      if letter != '\n' { continue }
      if texts.get(answers) is some(text) and line.contains(text) {
        answers += 1
        expect rig.take_answer()
      }

      line.clear()
    }

    expect not rig.take_answer()
    _ = tasks.sleep(500ms)
  }
}
