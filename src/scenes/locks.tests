// Memory that isn't locked, or can't be read.
import server/scenarios { main_host, write_file }
import ../fake_proc { heap, memory, smaps }
import ../samples { region }
import ./stage { course, pass_time, says, set_files, set_thread, watch, with_process }

test "an unlocked mapping fails the run, unless the script allows it" with scenarios {
  (rule, exit_code) = each(("", 1), ("lock some", 0))
  with_process(() => {
    write_file("course", "{rule}\n{course}")
    result = watch(_ => {
      pass_time(2500ms)
      set_files(memory([heap(), region(8, 10, :unlocked)]))
    })

    expect says(result, exit_code, "8 KiB at 8000-a000 [anonymous], rw-p\n")
  })
}

test "a program that locks nothing fails even the looser rule" with scenarios {
  with_process(() => {
    write_file("course", "lock some\n{course}")
    set_files(memory([heap(:unlocked)]))
    expect says(watch(_ => {}), 1, "FAIL\n  No memory was locked at the end of warmup.\n")
  })
}

test "memory is read through another thread once the main one has exited" with scenarios {
  with_process(() => {
    set_thread(40, "log", 100, state: "Z")
    set_files([smaps(40, [])])
    expect says(watch(_ => {}), 0, "At last:  4 KiB locked")
  })
}

test "faults are still watched when memory may not be read" with scenarios {
  (faults, exit_code) = each((100, 3), (101, 1))
  with_process(() => {
    main_host().edit_disk(disk => disk.denied.push("/proc/40/task/40/smaps"))
    result = watch(_ => {
      pass_time(2500ms)
      set_thread(41, "steer", faults)
    })

    expect says(result, exit_code, "be read: /proc/40/task/40/smaps: access is denied.\n")
  })
}
