// The script's `shell` and `await` steps.
import exec
import sim
import tasks
import server/scenarios { CommandResult, run_command, write_file }
import ./stage { brake_by_shell, pass_time, says, set_thread, watch, with_process }

test "the process is watched while a shell command runs" with scenarios {
  with_process(() => {
    Exec.register("/bin/sh", brake_by_shell(0), ["./brake --hard"])
    result = watch(_ => {
      pass_time(2505ms)
      set_thread(41, "steer", 101)
    })

    expect says(result, 1, "1.500-1.510 s, during \"brake\": steer")
      and result.stderr == "braking\n"
  })
}

test "a maneuver whose command fails is inconclusive" with scenarios {
  (code, exit_code, text) =
    each((0, 0, "PASS"), (4, 3, "during \"brake\": on line 7, the command exited with 4.\n"))
  with_process(() => {
    Exec.register("/bin/sh", brake_by_shell(code), ["./brake --hard"])
    expect says(watch(_ => {}), exit_code, text)
  })
}

test "a fault just before a step fails is still seen" with scenarios {
  with_process(() => {
    Exec.register("/bin/sh", brake_by_shell(4), ["./brake --hard"])
    result = watch("--interval 1h", _ => {
      pass_time(2995ms)
      set_thread(41, "steer", 101)
    })

    expect says(result, 1, "during \"brake\": steer") and says(result, 1, "command exited with 4")
  })
}

fn answer_after(delay: Duration) -> exec.Script {
  exec.Script { steps: [:read_until("turn\n"), :sleep(delay), :stdout("done\n"), :sleep(1h)] }
}

// Gives ./chair 25 ms to answer. One of the checker's file operations takes 100 ms, as a sample of
// a large process does. Also returns whether the checker got as far as that operation.
fn await_with_slow_read(operation: Int) -> (CommandResult, Bool) {
  write_file("course", "critical steer\nwarmup\nmaneuver m\nsend turn\nawait 25ms done")
  Exec.pid.answer_next(40)
  (result, pause) = sim.pause_at_file_operation(
    operation,
    1s,
    () => run_command("--script course run ./chair"),
    _ => tasks.sleep(100ms),
  )
  (result, pause is not none)
}

test "an answer that comes in time is taken, though a sample outlasts the limit" with scenarios {
  with_process(() => {
    Exec.register("./chair", answer_after(15ms))
    (result, was_slow) = await_with_slow_read(8)
    expect was_slow and says(result, 0, "PASS\n")
  })
}

test "whichever read is slow, it's the program's answer that decides an await" with scenarios {
  delay = each(1ms, 15ms, 24ms, 126ms, 1h)
  operation = each(0..40)
  with_process(() => {
    Exec.register("./chair", answer_after(delay))
    (result, was_slow) = await_with_slow_read(operation)
    expect if delay < 25ms { says(result, 0, "PASS\n") } else { says(result, 3, "didn't print") }
    expect operation < 39 or not was_slow  // So every operation has had its turn.
  })
}

test "a line from just before the counters that end warmup are read is no answer" with scenarios {
  (delay, exit_code) = each((50ms, 3), (101ms, 0))
  with_process(() => {
    write_file("course", "critical steer\nwarmup\nmaneuver m\nawait 1s done")
    Exec.register("./chair", exec.Script { steps: [:sleep(delay), :stdout("done\n"), :sleep(1h)] })
    Exec.pid.answer_next(40)

    // This holds up the first listing of the threads.
    (result, _) = sim.pause_at_file_operation(
      3,
      1s,
      () => run_command("--script course run ./chair"),
      _ => tasks.sleep(100ms),
    )
    expect result.exit_code == exit_code
  })
}
