// These tests run the real main on a simulated machine, and play the kernel by writing its /proc.
import exec
import sim
import tasks
import server/scenarios { CommandResult, main_host, run_command, start_command, write_file }
import ./fake_proc { FakeThread, file, heap, memory, smaps }
import ./report { section_of }
import ./samples { region }
import ./scenes/stage {
  brake_by_shell, course, lap, pass_time, remove_thread, says, set_cycles, set_files, set_stat,
  set_thread, watch, with_process,
}

test "faults in warmup and in other threads pass" with scenarios {
  with_process(() => {
    result = watch(_ => {
      pass_time(995ms)
      set_thread(41, "steer", 500)
      pass_time(500ms)
      set_thread(40, "log", 107)
    })

    expect says(result, 0, "PASS\n") and says(result, 0, "cruise    log (thread 40)      7      0")
  })
}

test "one fault is tied to its maneuver, however seldom samples are due" with scenarios {
  (at, maneuver) =
    each((1005ms, "cruise"), (1995ms, "cruise"), (2005ms, "brake"), (2995ms, "brake"))
  with_process(() => {
    result = watch("--interval {each("10ms", "1h")}", _ => {
      pass_time(at)
      set_thread(41, "steer", 101)
    })

    expect says(result, 1, "during \"{maneuver}\": steer (thread 41) took 1 minor, 0 major\n")
  })
}

test "a fault fails the run if its thread takes a critical name afterward" with scenarios {
  with_process(() => {
    result = watch("--interval {each("10ms", "1h")}", _ => {
      pass_time(1505ms)
      set_thread(42, "worker", 4)
      pass_time(each(100ms, 1s))
      set_thread(42, "steer", 4)
    })

    expect says(result, 1, "during \"cruise\": steer (thread 42) took 4 minor, 0 major\n")
    expect not result.stdout.contains("worker")
  })
}

// A name is a stem and some pieces, so that Linux's cut falls anywhere among them. The two Cyrillic
// letters differ in their first byte, and the last piece is how half of a letter is shown.
table NamePiece | text: Str {
  letter        | "a"
  space         | " b"
  bracket       | ")"
  en            | "н"
  ya            | "я"
  replacement   | "\u{fffd}"
}

type NamePieces = List<NamePiece> where it.size <= 3

test "a name of any length is watched in just the threads that Linux gives that name" (
  wanted: NamePieces,
  given: NamePieces,
) with scenarios {
  set_time_limit(120s)
  stem = "steering wheel".first_bytes(each(13, 14))
  [name, other] = [wanted, each(wanted, given)].map(pieces => {
    "{stem}{pieces.map(piece => piece.text).join("")}"
  }) else panic("there are two")

  kept = other.bytes.first_items(15)
  with_process(() => {
    write_file(
      "course",
      "critical {name}\nthreads 1 {name}\nactive 1s {name}\n"
        + "warmup\nmaneuver m\nidle {name}\nwait 10ms",
    )
    set_stat(FakeThread(41, kept))
    result = watch(_ => {
      pass_time(5ms)
      set_stat(FakeThread { ..FakeThread(41, kept), minor: 101 })
    })

    expect if name.bytes.first_items(15) == kept {
      says(result, 1, "during \"m\": {name} (thread 41) took 1 minor")
    } else {
      says(result, 3, "No thread was named {name} when")
    }
  })
}

test "a critical thread that's gone before or after warmup ends is inconclusive" with scenarios {
  (at, reason) = each((500ms, "No thread was named steer"), (2995ms, "steer (thread 41) vanished"))
  with_process(() => {
    result = watch(_ => {
      pass_time(at)
      remove_thread(41)
    })

    expect says(result, 3, reason)
  })
}

test "one of two threads that dies in warmup is inconclusive" with scenarios {
  (dies, exit_code, text) = each(
    (false, 0, "PASS\n"),
    (true, 3, "  Only 1 of 2 threads named steer were there when warmup ended.\n"),
  )
  with_process(() => {
    write_file("course", "threads 2 steer\n{course}")
    set_thread(42, "steer", 100)
    result = watch(_ => {
      pass_time(500ms)
      if dies { remove_thread(42) }
    })

    expect says(result, exit_code, text)
  })
}

test "a critical thread that's stopped once warmup is over is inconclusive" with scenarios {
  (at, time) = each((500ms, "the end of warmup"), (1105ms, "0.100-0.110 s, during \"cruise\""))
  state = each("T", "t")
  with_process(() => {
    result = watch(_ => {
      pass_time(at)
      set_thread(41, "steer", 100, state)
      pass_time(1s)
      set_thread(41, "steer", 100, each("S", state))
    })

    expect says(result, 3, "INCONCLUSIVE\n  steer (thread 41) was stopped at {time}.\n\n")
  })
}

// Watches process 40 with a limit of 400 ms, while the steering thread runs at each of these times.
fn watch_steering(times: [Duration], script: Str = course) -> CommandResult {
  write_file("course", "active 400ms steer\n{script}")
  set_cycles(41, 1)
  watch(_ => {
    began = Clock.monotonic()
    for done, time in times {
      pass_time(began + time - Clock.monotonic())
      set_cycles(41, done + 2)
    }
  })
}

test "a stall has none of warmup in it, and the script goes on" with scenarios {
  with_process(() => {
    result = watch_steering([1395ms, 1705ms, 2505ms, 3005ms])
    expect says(
      result,
      3,
      "INCONCLUSIVE\n  steer (thread 41) stalled at 0.710-1.120 s, during \"cruise\".\n\n",
    )
    expect section_of(result.stdout, "Work of critical threads") == [
      "  maneuver  thread             sleeps  processor  longest gap",
      "  cruise    steer (thread 41)       2    0.002 s      0.410 s",
      "  brake     steer (thread 41)       2    0.002 s      0.490 s",
    ]
  })
}

test "a maneuver goes on until its bound thread has run again, or stalled" with scenarios {
  (times, exit_code, text) = each<(List<Duration>, Int, Str)>(
    ([95ms, 305ms], 0, "lap       0.000-0.310 s"),
    ([95ms], 3, "steer (thread 41) stalled at 0.100-0.510 s, during \"lap\".\n"),
  )
  with_process(() => { expect says(watch_steering(times, lap), exit_code, text) })
}

test "`idle` excuses a thread for just one maneuver" with scenarios {
  (times, exit_code, text) = each<(List<Duration>, Int, Str)>(
    ([1055ms, 1115ms], 0, "parked    steer (thread 41)       0    0.000 s      1.000 s"),
    ([], 3, "stalled at 1.000-1.410 s, during \"set off\".\n"),
  )
  with_process(() => {
    script =
      "critical steer\nwarmup\nmaneuver parked\nidle steer\nwait 1s\nmaneuver set off\nwait 10ms"
    expect says(watch_steering(times, script), exit_code, text)
  })
}

test "a thread that has stalled isn't waited for again" with scenarios {
  with_process(() => {
    result = watch_steering([605ms], "{lap}maneuver brake\nwait 300ms")
    expect says(result, 3, "brake     0.410-0.710 s")
  })
}

test "a fault in the extra time belongs to its maneuver" with scenarios {
  with_process(() => {
    write_file("course", "active 400ms steer\n{lap}maneuver brake\nwait 100ms")
    set_cycles(41, 1)
    result = watch(_ => {
      pass_time(205ms)
      set_thread(41, "steer", 101)
      set_cycles(41, 2)
    })

    expect says(result, 1, "0.200-0.210 s, during \"lap\": steer (thread 41) took 1 minor")
  })
}

test "a script that stops early waits for no thread" with scenarios {
  with_process(() => {
    Exec.register("/bin/sh", exec.Script { code: 4 })
    result = watch_steering([], "{lap}shell ./brake")
    expect says(result, 3, "INCONCLUSIVE\n  The script stopped")
      and says(result, 3, "lap       0.000-0.100 s")
  })
}

test "a thread that ends in the middle of a sample has just vanished" with scenarios {
  operation = each(30..70)
  with_process(() => {
    write_file("course", "active 400ms steer\n{lap}")
    set_cycles(41, 1)
    (result, pause) = sim.pause_at_file_operation(
      operation,
      1s,
      () => run_command("--script course attach 40"),
      _ => remove_thread(41),
    )
    expect pause is not none and says(result, 3, "steer (thread 41) vanished")
    expect not result.stdout.contains("couldn't be read") and not result.stdout.contains("?")
  })
}

test "a kernel that shows no processor time only keeps a bound thread from passing" with scenarios {
  reason = "It couldn't be read whether steer (thread 41) ran at 0.000-0.010 s, during \"cruise\": "
    + "/proc/40/task/41/schedstat isn't there."
  (setting, exit_code, text) =
    each<(Str, Int, Str)>(("", 0, "PASS\n"), ("active 1h steer", 3, reason))
  with_process(() => {
    write_file("course", "{setting}\n{course}")
    set_cycles(41, 1)
    main_host().edit_disk(disk => disk.files.retain((path, _) => not path.ends_with("schedstat")))
    result = watch(_ => {})
    expect says(result, exit_code, text)
    expect says(result, exit_code, "steer (thread 41)       0          ?            ?\n")
  })
}

test "a limit that's less than twice the interval exits with 2" with scenarios {
  with_process(() => {
    write_file(
      "course",
      "critical sleep\nactive 60ms sleep\ncritical steer\nactive 59ms steer\n{course}",
    )
    expect run_command("--script course --interval 30ms run sleep 1") == CommandResult {
      exit_code: 2,
      stderr: "nofaults: course:4: this limit has to be at least twice `--interval`\n",
    }
  })
}

test "a process that isn't there is inconclusive" with scenarios {
  with_process(() => {
    expect run_command("--script course attach 99") == CommandResult {
      exit_code: 3,
      stdout: "INCONCLUSIVE\n  The script stopped during warmup: the process ended.\n",
    }
  })
}

test "counters that can't be understood are inconclusive" with scenarios {
  with_process(() => {
    result = watch(_ => {
      pass_time(1500ms)
      set_files([file(41, "stat", "41 (steer) S")])
    })

    expect says(result, 3, "during \"cruise\": /proc/40/task/41/stat isn't in the form")
  })
}

test "an unlocked mapping fails the run, unless the script allows it" with scenarios {
  (rule, exit_code) = each(("", 1), ("lock some", 0))
  with_process(() => {
    write_file("course", "{rule}\n{course}")
    result = watch(_ => {
      pass_time(2500ms)
      set_files(memory([heap(), region(8, 10, :unlocked)]))
    })

    expect says(result, exit_code, "8 KiB at 8000-a000 [anonymous], rw-p\n")
  })
}

test "a program that locks nothing fails even the looser rule" with scenarios {
  with_process(() => {
    write_file("course", "lock some\n{course}")
    set_files(memory([heap(:unlocked)]))
    expect says(watch(_ => {}), 1, "FAIL\n  No memory was locked at the end of warmup.\n")
  })
}

test "a fault is tied to a mapping that came shortly before it" with scenarios {
  (options, text) = each(
    ("", "no memory change was seen nearby"),
    ("--nearby 300ms", "nearby, 0.500-0.510 s: mapped 8 KiB at 8000-a000"),
  )
  with_process(() => {
    result = watch(options, _ => {
      pass_time(1505ms)
      set_files(memory([heap(), region(8, 10, :on_touch)]))
      pass_time(200ms)
      set_thread(41, "steer", 102)
    })

    expect says(result, 1, "took 2 minor, 0 major\n    {text}")
  })
}

test "`--join` shows a steady leak as one entry in each maneuver" with scenarios {
  command = each("attach 40", "run ./chair")
  with_process(() => {
    Exec.register("./chair", exec.Script { steps: [:sleep(1h)] })
    Exec.pid.answer_next(40)
    checker = start_command("--script course --join 20ms {command}")
    pass_time(1505ms)
    for leaked in 1..=30 {
      set_thread(41, "steer", 100 + 2 * leaked)
      pass_time(30ms)
    }

    expect checker.wait_for_exit(1m) == 1
    expect section_of(checker.stdout(), "Late faults in critical threads") == [
      "  0.500-0.990 s, during \"cruise\": steer (thread 41) took 34 minor, 0 major, in 17 samples",
      "    no memory change was seen nearby",
      "  1.010-1.380 s, during \"brake\": steer (thread 41) took 26 minor, 0 major, in 13 samples",
      "    no memory change was seen nearby",
    ]
  })
}

test "`--join` takes and refuses the values that `--nearby` does" with scenarios {
  (value, exit_code) = each(
    ("0", 0),
    ("0s", 0),
    ("1.5s", 0),
    ("1h30m", 0),
    ("-1s", 2),
    ("soon", 2),
    ("99999999999h", 2),
    ("", 2),
  )
  with_process(() => {
    write_file("course", lap)
    joined = run_command("--script course attach 40 --join {value}")
    nearby = run_command("--script course attach 40 --nearby {value}")
    expect joined.exit_code == exit_code
    expect joined == CommandResult { ..nearby, stderr: nearby.stderr.replace("--nearby", "--join") }
  })
}

test "the help gives `--join`" with scenarios {
  with_process(() => {
    expect says(run_command("--help"), 0, "\n  --join DURATION ")
  })
}

test "memory is read through another thread once the main one has exited" with scenarios {
  with_process(() => {
    set_thread(40, "log", 100, state: "Z")
    set_files([smaps(40, [])])
    expect says(watch(_ => {}), 0, "At last:  4 KiB locked")
  })
}

test "faults are still watched when memory may not be read" with scenarios {
  (faults, exit_code) = each((100, 3), (101, 1))
  with_process(() => {
    main_host().edit_disk(disk => disk.denied.push("/proc/40/task/40/smaps"))
    result = watch(_ => {
      pass_time(2500ms)
      set_thread(41, "steer", faults)
    })

    expect says(result, exit_code, "be read: /proc/40/task/40/smaps: access is denied.\n")
  })
}

test "a bad script or option exits with 2" with scenarios {
  with_process(() => {
    write_file("bad", "critical steer\nwiat 1s")
    expect run_command("--script bad attach 40") == CommandResult {
      exit_code: 2,
      stderr: "nofaults: bad:2: this line doesn't begin with a word that a script can have\n",
    }

    expect run_command("--script absent attach 40")
      == CommandResult { exit_code: 2, stderr: "nofaults: absent: no such file or folder\n" }
    expect run_command("--script course attach 0").exit_code == 2
    expect run_command("--script course attach 40 --interval 0s").exit_code == 2
  })
}

test "a script that would watch nothing exits with 2" with scenarios {
  with_process(() => {
    write_file("course", course.replace("critical steer", ""))
    expect run_command("--script course attach 40") == CommandResult {
      exit_code: 2,
      stderr: "nofaults: course: the script names no critical thread\n",
    }
  })
}

test "a run whose report is lost doesn't pass" with scenarios {
  with_process(() => {
    result = watch(checker => checker.close_output())
    expect result.exit_code == 2
      and result.stderr.starts_with("nofaults: the report is incomplete: ")
  })
}

test "a program that can't be started exits with 2" with scenarios {
  with_process(() => {
    Exec.only_scripts = true
    expect run_command("--script course run ./chair") == CommandResult {
      exit_code: 2,
      stderr: "nofaults: can't start ./chair: no such file or folder\n",
    }
  })
}

test "a script can't talk to an attached process" with scenarios {
  with_process(() => {
    write_file("course", "{course}\n{each("send go", "await 1s done")}\nwait 1s")
    expect run_command("--script course attach 40") == CommandResult {
      exit_code: 2,
      stderr: "nofaults: course:8: this step only works with `run`, and not with `attach`\n",
    }
  })
}

test "the process is watched while a shell command runs" with scenarios {
  with_process(() => {
    Exec.register("/bin/sh", brake_by_shell(0), ["./brake --hard"])
    result = watch(_ => {
      pass_time(2505ms)
      set_thread(41, "steer", 101)
    })

    expect says(result, 1, "1.500-1.510 s, during \"brake\": steer")
      and result.stderr == "braking\n"
  })
}

test "a maneuver whose command fails is inconclusive" with scenarios {
  (code, exit_code, text) =
    each((0, 0, "PASS"), (4, 3, "during \"brake\": on line 7, the command exited with 4.\n"))
  with_process(() => {
    Exec.register("/bin/sh", brake_by_shell(code), ["./brake --hard"])
    expect says(watch(_ => {}), exit_code, text)
  })
}

test "a fault just before a step fails is still seen" with scenarios {
  with_process(() => {
    Exec.register("/bin/sh", brake_by_shell(4), ["./brake --hard"])
    result = watch("--interval 1h", _ => {
      pass_time(2995ms)
      set_thread(41, "steer", 101)
    })

    expect says(result, 1, "during \"brake\": steer") and says(result, 1, "command exited with 4")
  })
}

test "a report that takes several writes has each line once, in order" with scenarios {
  with_process(() => {
    result = watch("--interval 1ms", _ => {
      pass_time(1000500us)
      for faults in 1..=1500 {
        set_thread(41, "steer", 100 + faults)
        pass_time(1ms)
      }
    })

    expect result.stdout.size > 2 * write_bytes and result.stdout.ends_with(" s apart\n")
    expect section_of(result.stdout, "Late faults in critical threads")
        .filter_map(line => line.cut('-').1?.cut(' ').0.to_float())
      == List.filled_by(1500, at => F64(at + 1) / 1000.0)
  })
}

test "a dying process's last faults fail the run" with scenarios {
  with_process(() => {
    result = watch(_ => {
      pass_time(1505ms)
      set_thread(40, "log", 100, state: "Z")
      set_thread(41, "steer", 101, state: "Z")
    })

    expect says(result, 1, "took 1 minor")
      and says(result, 1, "during \"cruise\": the process ended")
  })
}

// Each way that Linux shows a thread of a crashed process, as seen on a real kernel. A `doomed` one
// has yet to take its SIGKILL, and a `parked` one waits for another to write the core.
table Death | state: Str | flags: Int | pending: Int {
  doomed    | "D"        | 0x400040   | 0x100
  signaled  | "R"        | 0x400440   | 0
  dumping   | "R"        | 0xc00640   | 0
  parked    | "I"        | 0x400448   | 0
  exiting   | "R"        | 0x40044c   | 0
  zombie    | "Z"        | 0x40840c   | 0
}

// The steering thread is gone if it has no `Death`.
fn crash(main_thread: Death, steering: Death?) {
  for (tid, name, fate) in [(40, "log", some(main_thread)), (41, "steer", steering)] {
    if fate is some(death) {
      set_stat(FakeThread {
        ..FakeThread(tid, name),
        state: death.state,
        flags: death.flags,
        pending: death.pending,
        thread_count: if steering is none { 1 } else { 2 },
      })
    } else {
      remove_thread(tid)
    }
  }
}

test "a crash is seen in its own maneuver, however far each thread has got with dying" (
  main_thread: Death,
  steering: Death?,
  is_last: Bool,
  is_attached: Bool,
  is_seldom: Bool,
) with scenarios {
  (at, maneuver) = if is_last { (295ms, "brake") } else { (105ms, "cruise") }
  with_process(() => {
    write_file("course", course.replace("1s", "100ms"))
    Exec.register("./chair", exec.Script { steps: [:sleep(1h)] })
    if not is_attached { Exec.pid.answer_next(40) }
    target = if is_attached { "attach 40" } else { "run ./chair" }
    checker =
      start_command("--script course --interval {if is_seldom { "1h" } else { "10ms" }} {target}")
    pass_time(at)
    crash(main_thread, steering)

    expect checker.wait_for_exit(1m) == 3
    report = checker.stdout()
    expect report.lines()[1].starts_with("  steer (thread 41) vanished at ")
      and report.lines()[1].ends_with(", during \"{maneuver}\".")
    expect report.contains("The script stopped during \"{maneuver}\": the process ended.")
  })
}

// How a launcher's last thread, 42, gives way to the program. In an exec it takes the main thread's
// id, and for a moment the dead main thread has the id 42. Or it starts the program's thread, and
// exits.
type Handover = exec | mid_exec | successor | lingering_successor

fn hand_over(handover: Handover) {
  thread_count = match handover {
    :exec => 1
    :mid_exec | :successor => 2
    :lingering_successor => 3
  }

  if handover is :exec | :mid_exec {
    set_stat(FakeThread { ..FakeThread(40, "steer"), thread_count })
  } else {
    set_stat(FakeThread { ..FakeThread(40, "launch", "Z"), thread_count })
    set_stat(FakeThread { ..FakeThread(41, "steer"), thread_count })
  }

  set_stat(FakeThread { ..FakeThread(42, "launch", "Z"), thread_count })
  if handover is :exec | :successor { remove_thread(42) }
  set_files(memory([heap()]))
}

test "a process that always has a running thread hasn't ended, whenever that changes"
    with scenarios {
  handover = each(Handover.all)
  skipping_listings = each(0..3)
  operation = each(0..20)
  with_process(() => {
    write_file("course", "critical steer\nwarmup\nwait 100ms\nmaneuver m\nwait 10ms")
    remove_thread(41)
    set_thread(40, "launch", 100, state: "Z")
    set_thread(42, "launch", 100)
    for _ in 0..skipping_listings { Fs.list.answer_next(:ok(["40"])) }
    (result, pause) = sim.pause_at_file_operation(
      operation,
      1s,
      () => run_command("--script course attach 40"),
      _ => hand_over(handover),
    )
    expect pause is not none and says(result, 0, "PASS\n")
  })
}

fn answer_after(delay: Duration) -> exec.Script {
  exec.Script { steps: [:read_until("turn\n"), :sleep(delay), :stdout("done\n"), :sleep(1h)] }
}

// Gives ./chair 25 ms to answer. One of the checker's file operations takes 100 ms, as a sample of
// a large process does. Also returns whether the checker got as far as that operation.
fn await_with_slow_read(operation: Int) -> (CommandResult, Bool) {
  write_file("course", "critical steer\nwarmup\nmaneuver m\nsend turn\nawait 25ms done")
  Exec.pid.answer_next(40)
  (result, pause) = sim.pause_at_file_operation(
    operation,
    1s,
    () => run_command("--script course run ./chair"),
    _ => tasks.sleep(100ms),
  )
  (result, pause is not none)
}

test "an answer that comes in time is taken, though a sample outlasts the limit" with scenarios {
  with_process(() => {
    Exec.register("./chair", answer_after(15ms))
    (result, was_slow) = await_with_slow_read(8)
    expect was_slow and says(result, 0, "PASS\n")
  })
}

test "whichever read is slow, it's the program's answer that decides an await" with scenarios {
  delay = each(1ms, 15ms, 24ms, 126ms, 1h)
  operation = each(0..40)
  with_process(() => {
    Exec.register("./chair", answer_after(delay))
    (result, was_slow) = await_with_slow_read(operation)
    expect if delay < 25ms { says(result, 0, "PASS\n") } else { says(result, 3, "didn't print") }
    expect operation < 39 or not was_slow  // So every operation has had its turn.
  })
}

test "a line from just before the counters that end warmup are read is no answer" with scenarios {
  (delay, exit_code) = each((50ms, 3), (101ms, 0))
  with_process(() => {
    write_file("course", "critical steer\nwarmup\nmaneuver m\nawait 1s done")
    Exec.register("./chair", exec.Script { steps: [:sleep(delay), :stdout("done\n"), :sleep(1h)] })
    Exec.pid.answer_next(40)

    // This holds up the first listing of the threads.
    (result, _) = sim.pause_at_file_operation(
      3,
      1s,
      () => run_command("--script course run ./chair"),
      _ => tasks.sleep(100ms),
    )
    expect result.exit_code == exit_code
  })
}

// The model is a small kernel. It has the threads 40 to 43, and knows of each event as it happens.
type Tid = Int where 40 <= it <= 43
type Name = steer | motor | log

table State | letter: Str | is_stop: Bool {
  running   | "R"         | false
  sleeping  | "S"         | false
  blocked   | "D"         | false
  signaled  | "T"         | true
  traced    | "t"         | true
}

type Event =
  | start(Tid, Name)
  | fault(Tid, is_major: Bool)
  | rename(Tid, Name)
  | enter(Tid, State)
  | exit(Tid)
  | unlock
  | nothing

// Events come 200 ms apart: two in the warmup, and then four in each maneuver.
type Events = List<Event> where it.size <= 10

data Task { name: Name, minor: Int, major: Int = 0, state: State = :sleeping }
data Fault { tid: Int, is_major: Bool, maneuver: Text }

type Kernel {
  running: Map<Int, Task>,
  used_tids: Set<Int>,
  is_unlocked: Bool = false,
  is_in_doubt: Bool = false,
  // These are since the end of warmup. A role is the first critical name that a thread had.
  roles: Map<Int, Name> = Map(),
  faults: List<Fault> = [],
  first_stops: Map<Int, Text> = Map(),  // when each critical thread was first stopped
}

fn Kernel.new() -> Kernel {
  Kernel {
    running: Map.of_pairs([
      (40, Task { name: :log, minor: 100 }),
      (41, Task { name: :steer, minor: 100 }),
      (42, Task { name: :motor, minor: 100 }),
    ]),
    used_tids: Set.of([40, 41, 42]),
  }
}

// `maneuver` is none in the warmup.
fn Kernel.apply(edit self, event: Event, maneuver: Str?) {
  match event {
    :start(tid, name) => if not @used_tids.has(tid) {
      @used_tids.add(tid)
      @running[tid] = Task { name, minor: 0 }
      @fault(tid, false, maneuver)  // A new thread touches its stack.
    }
    :fault(tid, is_major) => @fault(tid, is_major, maneuver)
    :rename(tid, name) => if edit @running.get(tid) is some(task) { task.name = name }
    :enter(tid, state) => if edit @running.get(tid) is some(task) { task.state = state }
    // The main thread stays, so that the process does. Other tests end the process.
    :exit(tid) => if tid != 40 and @running.swap_remove(tid) is not none {
      if @roles.has(tid) { @is_in_doubt = true }
      remove_thread(tid)
    }
    :unlock => @is_unlocked = true
    :nothing => {}
  }

  if maneuver is some(name) { @look_at_threads("during \"{name}\"") }
  for tid, task in @running {
    set_thread(tid, task.name.name, task.minor, task.state.letter, task.major)
  }

  if @is_unlocked { set_files(memory([heap(:unlocked)])) }
}

fn Kernel.fault(edit self, tid: Int, is_major: Bool, maneuver: Str?) {
  edit task = @running.get(tid) else return
  if is_major { task.major += 1 } else { task.minor += 1 }
  if maneuver is some(name) { @faults.push(Fault { tid, is_major, maneuver: name }) }
}

fn Kernel.look_at_threads(edit self, time: Str) {
  for tid, task in @running {
    if not @roles.has(tid) and task.name != :log { @roles[tid] = task.name }
    if @roles.has(tid) and task.state.is_stop and not @first_stops.has(tid) {
      @first_stops[tid] = time
    }
  }
}

fn Kernel.stop_reasons(self) -> List<(Text, Text)> {
  @first_stops.map((tid, time) => {
    role = @roles.get(tid) else panic("only a critical thread's stop is kept")
    ("  {role.name} (thread {tid})", "{time}.")
  })
}

fn Kernel.late_lines(self) -> List<Text> {
  @faults.filter_map(fault => {
    role = try @roles.get(fault.tid)
    counts = if fault.is_major { "0 minor, 1 major" } else { "1 minor, 0 major" }
    "\"{fault.maneuver}\": {role.name} (thread {fault.tid}) took {counts}"
  })
}

// How many faults the critical threads took in a maneuver, and how many the others did.
fn Kernel.totals(self, maneuver: Str) -> (Int, Int) {
  faults = @faults.filter(fault => fault.maneuver == maneuver)
  critical = faults.count(fault => @roles.has(fault.tid))
  (critical, faults.size - critical)
}

fn Kernel.end_warmup(edit self, wanted_motors: Int) {
  @look_at_threads("the end of warmup")
  @is_in_doubt = [Name.steer, :motor].any(name => not @running.any((_, task) => task.name == name))
    or @running.count((_, task) => task.name == :motor) < wanted_motors
}

fn Kernel.exit_code(self) -> Int {
  if not @late_lines().is_empty() { return 1 }
  if @is_in_doubt or not @first_stops.is_empty() { return 3 }
  if @is_unlocked { 1 } else { 0 }
}

const short_course = """
  critical steer
  critical motor
  warmup
    wait 400ms
  maneuver cruise
    wait 800ms
  maneuver brake
    wait 800ms
  """

test "the report and the exit code agree with a model of the kernel" (
  events: Events,
  wants_two_motors: Bool,
) with scenarios {
  with_process(() => {
    write_file("course", "{if wants_two_motors { "threads 2 motor" } else { "" }}\n{short_course}")
    var kernel = Kernel.new()
    kernel.apply(:nothing, none)
    result = watch("--interval 150ms", _ => {
      pass_time(110ms)
      for turn in 0..10 {
        if turn == 2 {
          kernel.end_warmup(if wants_two_motors { 2 } else { 1 })
        }

        maneuver: Str? = if turn < 2 { none } else if turn < 6 { "cruise" } else { "brake" }
        kernel.apply(events.get(turn) else :nothing, maneuver)
        pass_time(200ms)
      }
    })

    late_lines = section_of(result.stdout, "Late faults in critical threads")
      .filter_map(line => copy (try line.cut_text(", during ").1))
    totals = section_of(result.stdout, "Maneuvers").filter_map(line => {
      [_, _, _, critical, other] = line.words().list() else return none
      (try critical.to_int(), try other.to_int())
    })

    stop_reasons = result.stdout.lines().filter_map(line => {
      (who, some(time)) = line.cut_text(" was stopped at ") else return none
      (copy who, copy (time.cut_text(" s, ").1 else time))
    })

    expect result.exit_code == kernel.exit_code()
    expect stop_reasons.sorted() == kernel.stop_reasons().sorted()
    expect late_lines == kernel.late_lines()
    expect totals == ["cruise", "brake"].map(name => kernel.totals(name))
  })
}

// This model keeps every sample, and tries every pair of them. Sample k is taken at k times 10 ms.
// Thread 41 is always named steer, and thread 42 may take that name or drop it, or end.
type Deed = rest | cycle | take_name | drop_name | end
data Tick { first_cycles: Bool, second: Deed }
type Ticks = List<Tick> where it.size <= 16

data Worker { name: Name, cycles: Int = 1, has_ended: Bool = false }

type History {
  samples: List<List<Worker>>,
  // Each sample's maneuver, and whether that excuses the threads.
  maneuvers: List<(Text, Bool)> = [("warmup", true)],
}

// Once the ticks are over, both threads either hang or run in every tick.
fn History.new(ticks: [Tick], hangs: Bool) -> History {
  var now: List<Worker> = [Worker { name: :steer }, Worker { name: :log }]
  var samples: List<List<Worker>> = [now]
  for at in 0..30 {
    tick = ticks.get(at)
      else Tick { first_cycles: not hangs, second: if hangs { :rest } else { :cycle } }
    if tick.first_cycles { now[0].cycles += 1 }
    match tick.second {
      :rest => {}
      :cycle => now[1].cycles += 1
      :take_name => now[1].name = :steer
      :drop_name => now[1].name = :log
      :end => now[1].has_ended = true
    }

    samples.push(now)
  }

  History { samples }
}

fn History.is_critical(self, who: Int, at: Int) -> Bool {
  not @samples[at][who].has_ended and @samples[..at + 1].any(sample => sample[who].name == :steer)
}

// The pairs of samples up to the latest that both show this thread critical, earliest first.
fn History.pairs(self, who: Int) -> List<(Int, Int)> {
  var pairs = List<(Int, Int)>()
  for to in 0..@maneuvers.size {
    for from in 0..=to {
      if @is_critical(who, from) and @is_critical(who, to) { pairs.push((from, to)) }
    }
  }

  pairs
}

fn History.cycles(self, who: Int, from: Int, to: Int) -> Int {
  @samples[to][who].cycles - @samples[from][who].cycles
}

// The limit is 20 ms.
fn History.first_stall(self, who: Int) -> (Int, Int)? {
  copy @pairs(who).first_where(((from, to)) => {
    to - from > 2
      and @cycles(who, from, to) == 0
      and not @maneuvers[from + 1..to + 1].any(maneuver => maneuver.1)
  })
}

fn History.is_awaited(self, who: Int, steps_end: Int) -> Bool {
  @is_critical(who, @maneuvers.size - 1)
    and @first_stall(who) is none
    and not @pairs(who).any(((from, to)) => from >= steps_end and @cycles(who, from, to) > 0)
}

fn time_text(ticks: Int) -> Text { "0.{(ticks * 10).zero_pad(3)}" }

// Plays a maneuver whose steps take 20 ms, and returns its rows in the table of work.
fn History.play(edit self, name: Str, is_idle: Bool) -> List<Text> {
  start = @maneuvers.size - 1
  for _ in 0..2 { @maneuvers.push((name, is_idle)) }
  while not is_idle and [0, 1].any(who => @is_awaited(who, start + 2)) {
    @maneuvers.push((name, is_idle))
  }

  [0, 1].filter_map(who => {
    pairs = @pairs(who).filter(pair => pair.0 >= start)
    cycles = try pairs.map(((from, to)) => @cycles(who, from, to)).max()
    rests = pairs.filter(((from, to)) => @cycles(who, from, to) == 0)
    gap = try rests.map(((from, to)) => to - from).max()
    "{name} steer (thread {41 + who}) {cycles} 0.{cycles.zero_pad(3)} s {time_text(gap)} s"
  })
}

test "stalls, extra time and work agree with a model that tries every pair of samples" (
  ticks: Ticks,
  hangs: Bool,
  idle: [Bool; 3],
) with scenarios {
  var history = History.new(ticks, hangs)
  var script = "critical steer\nactive 20ms steer\nwarmup\n", rows = List<Text>()
  for at, name in ["a", "b", "c"] {
    script.add("maneuver {name}\n{if idle[at] { "idle steer" } else { "" }}\nwait 20ms\n")
    rows.append(history.play(name, idle[at]))
  }

  stalls = [0, 1].filter_map(who => {
    (from, to) = try history.first_stall(who)
    "  steer (thread {41 + who}) stalled at {time_text(from)}-{time_text(to)} s, "
      + "during \"{history.maneuvers[to].0}\"."
  })

  last = history.maneuvers.size - 1
  has_vanished = history.samples[last][1].has_ended and not history.pairs(1).is_empty()
  with_process(() => {
    write_file("course", script)
    set_workers(history.samples[0])
    result = watch(_ => {
      pass_time(5ms)
      for sample in history.samples[1..last + 1] {
        set_workers(sample)
        pass_time(10ms)
      }
    })

    expect result.exit_code == if has_vanished or not stalls.is_empty() { 3 } else { 0 }
    expect result.stdout.lines()
        .filter(line => line.contains(" stalled "))
        .map(line => copy line)
        .sorted()
      == stalls
    expect section_of(result.stdout, "Work of critical threads")[1..]
        .map(line => line.words().list().join(" "))
      == rows
  })
}

fn set_workers(workers: [Worker]) {
  for who, worker in workers {
    set_thread(41 + who, worker.name.name, 100)
    set_cycles(41 + who, worker.cycles)
    if worker.has_ended { remove_thread(41 + who) }
  }
}
