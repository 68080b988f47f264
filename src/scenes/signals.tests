// Runs that are interrupted.
import exec
import tasks
import unix
import server/scenarios { CommandResult, write_file }
import ../main
import ./stage {
  brake_by_shell, course, lap, pass_time, run_checker, says, set_cycles, set_stage, set_thread,
  watch, with_process,
}

test "an interrupted run still reports its last fault" with scenarios {
  with_process(() => {
    result = watch("--interval 1h", checker => {
      pass_time(1500ms)
      set_thread(41, "steer", 101)
      checker.signal(:term)
    })

    expect says(result, 143, "FAIL\n") and says(result, 143, "the checker was interrupted")
  })
}

test "a signal ends the wait for a thread" with scenarios {
  with_process(() => {
    write_file("course", "active 1h steer\n{lap}")
    set_cycles(41, 1)
    result = watch(checker => {
      pass_time(1s)
      checker.signal(:term)
    })

    expect says(result, 143, "INCONCLUSIVE\n  The script stopped during \"lap\": the checker was")
  })
}

test "an interrupted run is reported, however long its processes take to stop" with scenarios {
  (signal, exit_code) = each((unix.SignalKind.hup, 129), (:int, 130), (:term, 143))
  with_process(() => {
    brake = exec.Script {
      ..brake_by_shell(0),
      steps: [:sleep(1h)],
      ignores_signals: each(false, true),
    }

    Exec.register("/bin/sh", brake, ["./brake --hard"])
    result = watch("--interval 1h", checker => {
      pass_time(2500ms)
      set_thread(41, "steer", 101)
      checker.signal(signal)
    })

    expect says(result, exit_code, "during \"brake\": steer") and result.stderr == ""
  })
}

// Takes this long over each byte of standard output.
type SlowReader { pace: Duration }

SlowReader is Stdout {
  fn write_unbuffered(self, data: [u8], more_ms: Int) -> Stdout.write_unbuffered {
    if tasks.sleep(@pace * data.size) != :woke { return :canceled }
    Stdout.write_unbuffered(data, more_ms)
  }

  forward write, flush
}

table Signal | kind: unix.SignalKind | exit_code: Int {
  hup        | :hup                  | 129
  int        | :int                  | 130
  term       | :term                 | 143
}

// Sends the signals a second apart, from `at` on, to a run that has faulted and lasts 300 ms.
fn interrupt(at: Duration, signals: [Signal], pace: Duration) -> CommandResult {
  var result = CommandResult {}
  scenarios.run(() => with Stdout = SlowReader { pace } { main.main() }, autostart: false, () => {
    set_stage()
    write_file("course", course.replace("1s", "100ms"))
    result = run_checker("run ./chair", 24h, checker => {
      pass_time(105ms)
      set_thread(41, "steer", 101)
      pass_time(at - 105ms)
      for signal in signals {
        checker.signal(signal.kind)
        pass_time(1s)
      }
    })
  })

  result
}

test "one signal never costs the report, whenever it comes and however long the rest takes" (
  signal: Signal,
  at: u8,
  pace: u8,
  is_stubborn: Bool,
) with scenarios {
  set_time_limit(120s)
  Exec.register("./chair", exec.Script { steps: [:sleep(24h)], ignores_signals: is_stubborn })
  Exec.pid.answer_next(40)

  // It comes during the script, while the program is stopping, or while the report is being read.
  result = interrupt(106ms + at * each(1ms, 40ms), [signal], (1 + Int(pace)) * 100ms)
  expect result.exit_code == signal.exit_code and result.stderr == ""
  expect result.stdout.starts_with("FAIL\n") and result.stdout.ends_with(" s apart\n")
}

test "only a second SIGINT cuts the report short" with scenarios {
  (first, second) = (each(Signal.all), each(Signal.all))
  Exec.register("./chair", exec.Script { steps: [:sleep(24h)] })
  Exec.pid.answer_next(40)
  result = interrupt(200ms, [first, second], 100ms)
  expect result.stdout.ends_with(" s apart\n") == (second != :int)
}
