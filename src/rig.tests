import exec { FakeExec, FakeStreams, Script, Scripts }

with Exec, Scripts = FakeExec.new(), Net = FakeStreams.new()

fn start(script: Script) -> Rig {
  Exec.register("chair", script)
  var rig = Rig.new()
  _ = rig.start_program(exec.any_program("chair"))
  rig
}

test "a program's exit code is kept" {
  var rig = start(Script { code: 7 })
  expect rig.program_ending() == "exited with 7"
}

test "a program that ignores SIGTERM is killed after the grace period" {
  var rig = start(Script { steps: [:sleep(24h)], ignores_signals: true })
  began = Clock.monotonic()
  rig.stop()
  expect grace <= Clock.monotonic() - began < grace + 1s
  expect Exec.signals.first() == :term and Exec.signals.has(:kill)
}
