// Threads that an `active` line binds.
import exec
import server/scenarios { CommandResult, main_host, write_file }
import ../report { section_of }
import ./stage { course, lap, pass_time, says, set_cycles, set_thread, watch, with_process }

// Watches process 40 with a limit of 400 ms, while the steering thread runs at each of these times.
fn watch_steering(times: [Duration], script: Str = course) -> CommandResult {
  write_file("course", "active 400ms steer\n{script}")
  set_cycles(41, 1)
  watch(_ => {
    began = Clock.monotonic()
    for done, time in times {
      pass_time(began + time - Clock.monotonic())
      set_cycles(41, done + 2)
    }
  })
}

test "a stall has none of warmup in it, and the script goes on" with scenarios {
  with_process(() => {
    result = watch_steering([1395ms, 1705ms, 2505ms, 3005ms])
    expect says(
      result,
      3,
      "INCONCLUSIVE\n  steer (thread 41) stalled at 0.710-1.120 s, during \"cruise\".\n\n",
    )
    expect section_of(result.stdout, "Work of critical threads") == [
      "  maneuver  thread             sleeps  processor  longest gap",
      "  cruise    steer (thread 41)       2    0.002 s      0.410 s",
      "  brake     steer (thread 41)       2    0.002 s      0.490 s",
    ]
  })
}

test "a maneuver goes on until its bound thread has run again, or stalled" with scenarios {
  (times, exit_code, text) = each<(List<Duration>, Int, Str)>(
    ([95ms, 305ms], 0, "lap       0.000-0.310 s"),
    ([95ms], 3, "steer (thread 41) stalled at 0.100-0.510 s, during \"lap\".\n"),
  )
  with_process(() => { expect says(watch_steering(times, lap), exit_code, text) })
}

test "`idle` excuses a thread for just one maneuver" with scenarios {
  (times, exit_code, text) = each<(List<Duration>, Int, Str)>(
    ([1055ms, 1115ms], 0, "parked    steer (thread 41)       0    0.000 s      1.000 s"),
    ([], 3, "stalled at 1.000-1.410 s, during \"set off\".\n"),
  )
  with_process(() => {
    script =
      "critical steer\nwarmup\nmaneuver parked\nidle steer\nwait 1s\nmaneuver set off\nwait 10ms"
    expect says(watch_steering(times, script), exit_code, text)
  })
}

test "a thread that has stalled isn't waited for again" with scenarios {
  with_process(() => {
    result = watch_steering([605ms], "{lap}maneuver brake\nwait 300ms")
    expect says(result, 3, "brake     0.410-0.710 s")
  })
}

test "a fault in the extra time belongs to its maneuver" with scenarios {
  with_process(() => {
    write_file("course", "active 400ms steer\n{lap}maneuver brake\nwait 100ms")
    set_cycles(41, 1)
    result = watch(_ => {
      pass_time(205ms)
      set_thread(41, "steer", 101)
      set_cycles(41, 2)
    })

    expect says(result, 1, "0.200-0.210 s, during \"lap\": steer (thread 41) took 1 minor")
  })
}

test "a script that stops early waits for no thread" with scenarios {
  with_process(() => {
    Exec.register("/bin/sh", exec.Script { code: 4 })
    result = watch_steering([], "{lap}shell ./brake")
    expect says(result, 3, "INCONCLUSIVE\n  The script stopped")
      and says(result, 3, "lap       0.000-0.100 s")
  })
}

test "a kernel that shows no processor time only keeps a bound thread from passing" with scenarios {
  reason = "It couldn't be read whether steer (thread 41) ran at 0.000-0.010 s, during \"cruise\": "
    + "/proc/40/task/41/schedstat isn't there."
  (setting, exit_code, text) =
    each<(Str, Int, Str)>(("", 0, "PASS\n"), ("active 1h steer", 3, reason))
  with_process(() => {
    write_file("course", "{setting}\n{course}")
    set_cycles(41, 1)
    main_host().edit_disk(disk => disk.files.retain((path, _) => not path.ends_with("schedstat")))
    result = watch(_ => {})
    expect says(result, exit_code, text)
    expect says(result, exit_code, "steer (thread 41)       0          ?            ?\n")
  })
}
