// These tests run the real main on a simulated machine, and play the kernel by writing its /proc.
import exec
import sim
import tasks
import server/scenarios { CommandResult, run_command, start_command, write_file }
import ./fake_proc { FakeThread, heap, memory }
import ./report { section_of }
import ./scenes/stage {
  brake_by_shell, course, lap, pass_time, remove_thread, says, set_files, set_stat, set_thread,
  watch, with_process,
}

test "a limit that's less than twice the interval exits with 2" with scenarios {
  with_process(() => {
    write_file(
      "course",
      "critical sleep\nactive 60ms sleep\ncritical steer\nactive 59ms steer\n{course}",
    )
    expect run_command("--script course --interval 30ms run sleep 1") == CommandResult {
      exit_code: 2,
      stderr: "nofaults: course:4: this limit has to be at least twice `--interval`\n",
    }
  })
}

test "a process that isn't there is inconclusive" with scenarios {
  with_process(() => {
    expect run_command("--script course attach 99") == CommandResult {
      exit_code: 3,
      stdout: "INCONCLUSIVE\n  The script stopped during warmup: the process ended.\n",
    }
  })
}

test "`--join` takes and refuses the values that `--nearby` does" with scenarios {
  (value, exit_code) = each(
    ("0", 0),
    ("0s", 0),
    ("1.5s", 0),
    ("1h30m", 0),
    ("-1s", 2),
    ("soon", 2),
    ("99999999999h", 2),
    ("", 2),
  )
  with_process(() => {
    write_file("course", lap)
    joined = run_command("--script course attach 40 --join {value}")
    nearby = run_command("--script course attach 40 --nearby {value}")
    expect joined.exit_code == exit_code
    expect joined == CommandResult { ..nearby, stderr: nearby.stderr.replace("--nearby", "--join") }
  })
}

test "the help gives `--join`" with scenarios {
  with_process(() => {
    expect says(run_command("--help"), 0, "\n  --join DURATION ")
  })
}

test "a bad script or option exits with 2" with scenarios {
  with_process(() => {
    write_file("bad", "critical steer\nwiat 1s")
    expect run_command("--script bad attach 40") == CommandResult {
      exit_code: 2,
      stderr: "nofaults: bad:2: this line doesn't begin with a word that a script can have\n",
    }

    expect run_command("--script absent attach 40")
      == CommandResult { exit_code: 2, stderr: "nofaults: absent: no such file or folder\n" }
    expect run_command("--script course attach 0").exit_code == 2
    expect run_command("--script course attach 40 --interval 0s").exit_code == 2
  })
}

test "a script that would watch nothing exits with 2" with scenarios {
  with_process(() => {
    write_file("course", course.replace("critical steer", ""))
    expect run_command("--script course attach 40") == CommandResult {
      exit_code: 2,
      stderr: "nofaults: course: the script names no critical thread\n",
    }
  })
}

test "a run whose report is lost doesn't pass" with scenarios {
  with_process(() => {
    result = watch(checker => checker.close_output())
    expect result.exit_code == 2
      and result.stderr.starts_with("nofaults: the report is incomplete: ")
  })
}

test "a program that can't be started exits with 2" with scenarios {
  with_process(() => {
    Exec.only_scripts = true
    expect run_command("--script course run ./chair") == CommandResult {
      exit_code: 2,
      stderr: "nofaults: can't start ./chair: no such file or folder\n",
    }
  })
}

test "a script can't talk to an attached process" with scenarios {
  with_process(() => {
    write_file("course", "{course}\n{each("send go", "await 1s done")}\nwait 1s")
    expect run_command("--script course attach 40") == CommandResult {
      exit_code: 2,
      stderr: "nofaults: course:8: this step only works with `run`, and not with `attach`\n",
    }
  })
}

test "the process is watched while a shell command runs" with scenarios {
  with_process(() => {
    Exec.register("/bin/sh", brake_by_shell(0), ["./brake --hard"])
    result = watch(_ => {
      pass_time(2505ms)
      set_thread(41, "steer", 101)
    })

    expect says(result, 1, "1.500-1.510 s, during \"brake\": steer")
      and result.stderr == "braking\n"
  })
}

test "a maneuver whose command fails is inconclusive" with scenarios {
  (code, exit_code, text) =
    each((0, 0, "PASS"), (4, 3, "during \"brake\": on line 7, the command exited with 4.\n"))
  with_process(() => {
    Exec.register("/bin/sh", brake_by_shell(code), ["./brake --hard"])
    expect says(watch(_ => {}), exit_code, text)
  })
}

test "a fault just before a step fails is still seen" with scenarios {
  with_process(() => {
    Exec.register("/bin/sh", brake_by_shell(4), ["./brake --hard"])
    result = watch("--interval 1h", _ => {
      pass_time(2995ms)
      set_thread(41, "steer", 101)
    })

    expect says(result, 1, "during \"brake\": steer") and says(result, 1, "command exited with 4")
  })
}

test "a report that takes several writes has each line once, in order" with scenarios {
  with_process(() => {
    result = watch("--interval 1ms", _ => {
      pass_time(1000500us)
      for faults in 1..=1500 {
        set_thread(41, "steer", 100 + faults)
        pass_time(1ms)
      }
    })

    expect result.stdout.size > 2 * write_bytes and result.stdout.ends_with(" s apart\n")
    expect section_of(result.stdout, "Late faults in critical threads")
        .filter_map(line => line.cut('-').1?.cut(' ').0.to_float())
      == List.filled_by(1500, at => F64(at + 1) / 1000.0)
  })
}

test "a dying process's last faults fail the run" with scenarios {
  with_process(() => {
    result = watch(_ => {
      pass_time(1505ms)
      set_thread(40, "log", 100, state: "Z")
      set_thread(41, "steer", 101, state: "Z")
    })

    expect says(result, 1, "took 1 minor")
      and says(result, 1, "during \"cruise\": the process ended")
  })
}

// Each way that Linux shows a thread of a crashed process, as seen on a real kernel. A `doomed` one
// has yet to take its SIGKILL, and a `parked` one waits for another to write the core.
table Death | state: Str | flags: Int | pending: Int {
  doomed    | "D"        | 0x400040   | 0x100
  signaled  | "R"        | 0x400440   | 0
  dumping   | "R"        | 0xc00640   | 0
  parked    | "I"        | 0x400448   | 0
  exiting   | "R"        | 0x40044c   | 0
  zombie    | "Z"        | 0x40840c   | 0
}

// The steering thread is gone if it has no `Death`.
fn crash(main_thread: Death, steering: Death?) {
  for (tid, name, fate) in [(40, "log", some(main_thread)), (41, "steer", steering)] {
    if fate is some(death) {
      set_stat(FakeThread {
        ..FakeThread(tid, name),
        state: death.state,
        flags: death.flags,
        pending: death.pending,
        thread_count: if steering is none { 1 } else { 2 },
      })
    } else {
      remove_thread(tid)
    }
  }
}

test "a crash is seen in its own maneuver, however far each thread has got with dying" (
  main_thread: Death,
  steering: Death?,
  is_last: Bool,
  is_attached: Bool,
  is_seldom: Bool,
) with scenarios {
  (at, maneuver) = if is_last { (295ms, "brake") } else { (105ms, "cruise") }
  with_process(() => {
    write_file("course", course.replace("1s", "100ms"))
    Exec.register("./chair", exec.Script { steps: [:sleep(1h)] })
    if not is_attached { Exec.pid.answer_next(40) }
    target = if is_attached { "attach 40" } else { "run ./chair" }
    checker =
      start_command("--script course --interval {if is_seldom { "1h" } else { "10ms" }} {target}")
    pass_time(at)
    crash(main_thread, steering)

    expect checker.wait_for_exit(1m) == 3
    report = checker.stdout()
    expect report.lines()[1].starts_with("  steer (thread 41) vanished at ")
      and report.lines()[1].ends_with(", during \"{maneuver}\".")
    expect report.contains("The script stopped during \"{maneuver}\": the process ended.")
  })
}

// How a launcher's last thread, 42, gives way to the program. In an exec it takes the main thread's
// id, and for a moment the dead main thread has the id 42. Or it starts the program's thread, and
// exits.
type Handover = exec | mid_exec | successor | lingering_successor

fn hand_over(handover: Handover) {
  thread_count = match handover {
    :exec => 1
    :mid_exec | :successor => 2
    :lingering_successor => 3
  }

  if handover is :exec | :mid_exec {
    set_stat(FakeThread { ..FakeThread(40, "steer"), thread_count })
  } else {
    set_stat(FakeThread { ..FakeThread(40, "launch", "Z"), thread_count })
    set_stat(FakeThread { ..FakeThread(41, "steer"), thread_count })
  }

  set_stat(FakeThread { ..FakeThread(42, "launch", "Z"), thread_count })
  if handover is :exec | :successor { remove_thread(42) }
  set_files(memory([heap()]))
}

test "a process that always has a running thread hasn't ended, whenever that changes"
    with scenarios {
  handover = each(Handover.all)
  skipping_listings = each(0..3)
  operation = each(0..20)
  with_process(() => {
    write_file("course", "critical steer\nwarmup\nwait 100ms\nmaneuver m\nwait 10ms")
    remove_thread(41)
    set_thread(40, "launch", 100, state: "Z")
    set_thread(42, "launch", 100)
    for _ in 0..skipping_listings { Fs.list.answer_next(:ok(["40"])) }
    (result, pause) = sim.pause_at_file_operation(
      operation,
      1s,
      () => run_command("--script course attach 40"),
      _ => hand_over(handover),
    )
    expect pause is not none and says(result, 0, "PASS\n")
  })
}

fn answer_after(delay: Duration) -> exec.Script {
  exec.Script { steps: [:read_until("turn\n"), :sleep(delay), :stdout("done\n"), :sleep(1h)] }
}

// Gives ./chair 25 ms to answer. One of the checker's file operations takes 100 ms, as a sample of
// a large process does. Also returns whether the checker got as far as that operation.
fn await_with_slow_read(operation: Int) -> (CommandResult, Bool) {
  write_file("course", "critical steer\nwarmup\nmaneuver m\nsend turn\nawait 25ms done")
  Exec.pid.answer_next(40)
  (result, pause) = sim.pause_at_file_operation(
    operation,
    1s,
    () => run_command("--script course run ./chair"),
    _ => tasks.sleep(100ms),
  )
  (result, pause is not none)
}

test "an answer that comes in time is taken, though a sample outlasts the limit" with scenarios {
  with_process(() => {
    Exec.register("./chair", answer_after(15ms))
    (result, was_slow) = await_with_slow_read(8)
    expect was_slow and says(result, 0, "PASS\n")
  })
}

test "whichever read is slow, it's the program's answer that decides an await" with scenarios {
  delay = each(1ms, 15ms, 24ms, 126ms, 1h)
  operation = each(0..40)
  with_process(() => {
    Exec.register("./chair", answer_after(delay))
    (result, was_slow) = await_with_slow_read(operation)
    expect if delay < 25ms { says(result, 0, "PASS\n") } else { says(result, 3, "didn't print") }
    expect operation < 39 or not was_slow  // So every operation has had its turn.
  })
}

test "a line from just before the counters that end warmup are read is no answer" with scenarios {
  (delay, exit_code) = each((50ms, 3), (101ms, 0))
  with_process(() => {
    write_file("course", "critical steer\nwarmup\nmaneuver m\nawait 1s done")
    Exec.register("./chair", exec.Script { steps: [:sleep(delay), :stdout("done\n"), :sleep(1h)] })
    Exec.pid.answer_next(40)

    // This holds up the first listing of the threads.
    (result, _) = sim.pause_at_file_operation(
      3,
      1s,
      () => run_command("--script course run ./chair"),
      _ => tasks.sleep(100ms),
    )
    expect result.exit_code == exit_code
  })
}
