// Which faults fail a run, and how they're reported.
import exec
import server/scenarios { start_command }
import ../fake_proc { file, heap, memory }
import ../report { section_of }
import ../samples { region }
import ./stage { pass_time, says, set_files, set_thread, watch, with_process }

test "faults in warmup and in other threads pass" with scenarios {
  with_process(() => {
    result = watch(_ => {
      pass_time(995ms)
      set_thread(41, "steer", 500)
      pass_time(500ms)
      set_thread(40, "log", 107)
    })

    expect says(result, 0, "PASS\n") and says(result, 0, "cruise    log (thread 40)      7      0")
  })
}

test "one fault is tied to its maneuver, however seldom samples are due" with scenarios {
  (at, maneuver) =
    each((1005ms, "cruise"), (1995ms, "cruise"), (2005ms, "brake"), (2995ms, "brake"))
  with_process(() => {
    result = watch("--interval {each("10ms", "1h")}", _ => {
      pass_time(at)
      set_thread(41, "steer", 101)
    })

    expect says(result, 1, "during \"{maneuver}\": steer (thread 41) took 1 minor, 0 major\n")
  })
}

test "a fault fails the run if its thread takes a critical name afterward" with scenarios {
  with_process(() => {
    result = watch("--interval {each("10ms", "1h")}", _ => {
      pass_time(1505ms)
      set_thread(42, "worker", 4)
      pass_time(each(100ms, 1s))
      set_thread(42, "steer", 4)
    })

    expect says(result, 1, "during \"cruise\": steer (thread 42) took 4 minor, 0 major\n")
    expect not result.stdout.contains("worker")
  })
}

test "a fault is tied to a mapping that came shortly before it" with scenarios {
  (options, text) = each(
    ("", "no memory change was seen nearby"),
    ("--nearby 300ms", "nearby, 0.500-0.510 s: mapped 8 KiB at 8000-a000"),
  )
  with_process(() => {
    result = watch(options, _ => {
      pass_time(1505ms)
      set_files(memory([heap(), region(8, 10, :on_touch)]))
      pass_time(200ms)
      set_thread(41, "steer", 102)
    })

    expect says(result, 1, "took 2 minor, 0 major\n    {text}")
  })
}

test "`--join` shows a steady leak as one entry in each maneuver" with scenarios {
  command = each("attach 40", "run ./chair")
  with_process(() => {
    Exec.register("./chair", exec.Script { steps: [:sleep(1h)] })
    Exec.pid.answer_next(40)
    checker = start_command("--script course --join 20ms {command}")
    pass_time(1505ms)
    for leaked in 1..=30 {
      set_thread(41, "steer", 100 + 2 * leaked)
      pass_time(30ms)
    }

    expect checker.wait_for_exit(1m) == 1
    expect section_of(checker.stdout(), "Late faults in critical threads") == [
      "  0.500-0.990 s, during \"cruise\": steer (thread 41) took 34 minor, 0 major, in 17 samples",
      "    no memory change was seen nearby",
      "  1.010-1.380 s, during \"brake\": steer (thread 41) took 26 minor, 0 major, in 13 samples",
      "    no memory change was seen nearby",
    ]
  })
}

test "counters that can't be understood are inconclusive" with scenarios {
  with_process(() => {
    result = watch(_ => {
      pass_time(1500ms)
      set_files([file(41, "stat", "41 (steer) S")])
    })

    expect says(result, 3, "during \"cruise\": /proc/40/task/41/stat isn't in the form")
  })
}
