// These tests run the real main on a simulated machine, and play the kernel by writing its /proc.
import exec
import sim
import tasks
import server/scenarios {
  CommandResult, HostProcess, main_host, run_command, start_command, write_file,
}

// The warmup ends at 1 s, and "cruise" gives way to "brake" at 2 s.
const course = """
  critical steer
  warmup
    wait 1s
  maneuver cruise
    wait 1s
  maneuver brake
    wait 1s
  """

fn set_thread(tid: Int, name: Str, minor: Int, state: Str = "S") {
  write_file(
    "/proc/40/task/{tid}/stat",
    "{tid} ({name}) {state} 1 1 1 0 -1 0 {minor} 0 0 0 0 0 0 0 20 0 2 0 77 4096 1\n",
  )
}

// Gives the process a locked heap, and perhaps a buffer with these flags.
fn set_memory(buffer_flags: Str? = none) {
  var smaps = "1000-2000 rw-p 0 00:00 0 [heap]\nRss: 4 kB\nVmFlags: rd wr lo\n"
  if buffer_flags is some(flags) {
    smaps.add("8000-a000 rw-p 0 00:00 0\nRss: 8 kB\nVmFlags: {flags}\n")
  }

  for tid in [40, 41] { write_file("/proc/40/task/{tid}/smaps", smaps) }
}

fn remove_thread(tid: Int) {
  main_host()
    .edit_disk(disk => disk.files.retain((path, _) => not path.starts_with("/proc/40/task/{tid}/")))
}

fn pass_time(time: Duration) { _ = tasks.sleep(time) }

// Process 40 has a logger as its main thread, and a steering thread.
fn with_process(scene: fn()) {
  sim.set_max_delay(0ms)  // The tests place events just before and after a maneuver's ends.
  scenarios.run(main, autostart: false, files: [("course", course)], () => {
    set_thread(40, "log", 100)
    set_thread(41, "steer", 100)
    set_memory()
    scene()
  })
}

// Watches process 40 while `meanwhile` changes it.
fn watch(options: Str = "", meanwhile: fn(HostProcess)) -> CommandResult {
  checker = start_command("--script course attach 40 {options}")
  meanwhile(checker)
  exit_code = checker.wait_for_exit(1m) else panic("the checker didn't end")
  CommandResult { exit_code, stdout: checker.stdout(), stderr: checker.stderr() }
}

fn says(result: CommandResult, exit_code: Int, text: Str) -> Bool {
  result.exit_code == exit_code and result.stdout.contains(text)
}

test "faults in warmup and in other threads pass" with scenarios {
  with_process(() => {
    result = watch(_ => {
      pass_time(995ms)
      set_thread(41, "steer", 500)
      pass_time(500ms)
      set_thread(40, "log", 107)
    })

    expect says(result, 0, "PASS\n") and says(result, 0, "cruise    log (thread 40)      7      0")
  })
}

test "one fault is tied to its maneuver, however seldom samples are due" with scenarios {
  (at, maneuver) =
    each((1005ms, "cruise"), (1995ms, "cruise"), (2005ms, "brake"), (2995ms, "brake"))
  with_process(() => {
    result = watch("--interval {each("10ms", "1h")}", _ => {
      pass_time(at)
      set_thread(41, "steer", 101)
    })

    expect says(result, 1, "during \"{maneuver}\": steer (thread 41) took 1 minor, 0 major\n")
  })
}

test "a critical thread that's gone before or after warmup ends is inconclusive" with scenarios {
  (at, reason) = each((500ms, "No thread was named steer"), (2995ms, "steer (thread 41) vanished"))
  with_process(() => {
    result = watch(_ => {
      pass_time(at)
      remove_thread(41)
    })

    expect says(result, 3, reason)
  })
}

test "a process that isn't there is inconclusive" with scenarios {
  with_process(() => {
    expect run_command("--script course attach 99") == CommandResult {
      exit_code: 3,
      stdout: "INCONCLUSIVE\n  The script stopped during warmup: the process ended.\n",
    }
  })
}

test "counters that can't be understood are inconclusive" with scenarios {
  with_process(() => {
    result = watch(_ => {
      pass_time(1500ms)
      write_file("/proc/40/task/41/stat", "41 (steer) S")
    })

    expect says(result, 3, "during \"cruise\": /proc/40/task/41/stat isn't in the form")
  })
}

test "an unlocked mapping fails the run, unless the script allows it" with scenarios {
  (rule, exit_code) = each(("", 1), ("lock some", 0))
  with_process(() => {
    write_file("course", "{rule}\n{course}")
    result = watch(_ => {
      pass_time(2500ms)
      set_memory("rd wr")
    })

    expect says(result, exit_code, "8 KiB at 8000-a000 [anonymous], rw-p\n")
  })
}

test "a fault is tied to a mapping that came shortly before it" with scenarios {
  (options, text) = each(
    ("", "no memory change was seen nearby"),
    ("--nearby 300ms", "nearby, 0.500-0.510 s: mapped 8 KiB at 8000-a000"),
  )
  with_process(() => {
    result = watch(options, _ => {
      pass_time(1505ms)
      set_memory("rd wr lo lf")
      pass_time(200ms)
      set_thread(41, "steer", 102)
    })

    expect says(result, 1, "took 2 minor, 0 major\n    {text}")
  })
}

test "memory is read through another thread once the main one has exited" with scenarios {
  with_process(() => {
    set_thread(40, "log", 100, state: "Z")
    write_file("/proc/40/task/40/smaps", "")
    expect says(watch(_ => {}), 0, "At last:  4 KiB locked")
  })
}

test "faults are still watched when memory may not be read" with scenarios {
  (faults, exit_code) = each((100, 3), (101, 1))
  with_process(() => {
    main_host().edit_disk(disk => disk.denied.push("/proc/40/task/40/smaps"))
    result = watch(_ => {
      pass_time(2500ms)
      set_thread(41, "steer", faults)
    })

    expect says(result, exit_code, "be read: /proc/40/task/40/smaps: access is denied.\n")
  })
}

test "an interrupted run still reports its last fault" with scenarios {
  with_process(() => {
    result = watch("--interval 1h", checker => {
      pass_time(1500ms)
      set_thread(41, "steer", 101)
      checker.signal(:term)
    })

    expect says(result, 143, "FAIL\n") and says(result, 143, "the checker was interrupted")
  })
}

test "a bad script or option exits with 2" with scenarios {
  with_process(() => {
    write_file("bad", "critical steer\nwiat 1s")
    expect run_command("--script bad attach 40") == CommandResult {
      exit_code: 2,
      stderr: "nofaults: bad:2: this line doesn't begin with a word that a script can have\n",
    }

    expect run_command("--script absent attach 40")
      == CommandResult { exit_code: 2, stderr: "nofaults: absent: no such file or folder\n" }
    expect run_command("--script course attach 0").exit_code == 2
    expect run_command("--script course attach 40 --interval 0s").exit_code == 2
  })
}

test "a program that can't be started exits with 2" with scenarios {
  with_process(() => {
    Exec.only_scripts = true
    expect run_command("--script course run ./chair") == CommandResult {
      exit_code: 2,
      stderr: "nofaults: can't start ./chair: no such file or folder\n",
    }
  })
}

test "a script can't talk to an attached process" with scenarios {
  with_process(() => {
    write_file("course", "{course}\n{each("send go", "await 1s done")}\nwait 1s")
    expect run_command("--script course attach 40") == CommandResult {
      exit_code: 2,
      stderr: "nofaults: course:8: this step only works with `run`, and not with `attach`\n",
    }
  })
}

// Makes the maneuver "brake" a shell command, and returns a fake of it that takes a second.
fn brake_by_shell(code: Int) -> exec.Script {
  write_file("course", course.trim_suffix("wait 1s") + "shell ./brake --hard")
  exec.Script { steps: [:stdout("braking\n"), :sleep(1s)], code }
}

test "the process is watched while a shell command runs" with scenarios {
  with_process(() => {
    Exec.register("/bin/sh", brake_by_shell(0), ["./brake --hard"])
    result = watch(_ => {
      pass_time(2505ms)
      set_thread(41, "steer", 101)
    })

    expect says(result, 1, "1.500-1.510 s, during \"brake\": steer")
      and result.stderr == "braking\n"
  })
}

test "a maneuver whose command fails is inconclusive" with scenarios {
  (code, exit_code, text) =
    each((0, 0, "PASS"), (4, 3, "during \"brake\": on line 7, the command exited with 4.\n"))
  with_process(() => {
    Exec.register("/bin/sh", brake_by_shell(code), ["./brake --hard"])
    expect says(watch(_ => {}), exit_code, text)
  })
}

test "a fault just before a step fails is still seen" with scenarios {
  with_process(() => {
    Exec.register("/bin/sh", brake_by_shell(4), ["./brake --hard"])
    result = watch("--interval 1h", _ => {
      pass_time(2995ms)
      set_thread(41, "steer", 101)
    })

    expect says(result, 1, "during \"brake\": steer") and says(result, 1, "command exited with 4")
  })
}

test "a dying process's last faults fail the run" with scenarios {
  with_process(() => {
    result = watch(_ => {
      pass_time(1505ms)
      set_thread(40, "log", 100, state: "Z")
      set_thread(41, "steer", 101, state: "Z")
    })

    expect says(result, 1, "took 1 minor")
      and says(result, 1, "during \"cruise\": the process ended")
  })
}
