// A process that has crashed, and one that only seems to have ended, as in an exec.
import exec
import sim
import server/scenarios { CommandResult, run_command, start_command, write_file }
import ../fake_proc { FakeThread, heap, memory }
import ./stage {
  course, pass_time, remove_thread, says, set_files, set_stat, set_thread, watch, with_process,
}

test "a process that isn't there is inconclusive" with scenarios {
  with_process(() => {
    expect run_command("--script course attach 99") == CommandResult {
      exit_code: 3,
      stdout: "INCONCLUSIVE\n  The script stopped during warmup: the process ended.\n",
    }
  })
}

test "a dying process's last faults fail the run" with scenarios {
  with_process(() => {
    result = watch(_ => {
      pass_time(1505ms)
      set_thread(40, "log", 100, state: "Z")
      set_thread(41, "steer", 101, state: "Z")
    })

    expect says(result, 1, "took 1 minor")
      and says(result, 1, "during \"cruise\": the process ended")
  })
}

// Each way that Linux shows a thread of a crashed process, as seen on a real kernel. A `doomed` one
// has yet to take its SIGKILL, and a `parked` one waits for another to write the core.
table Death | state: Str | flags: Int | pending: Int {
  doomed    | "D"        | 0x400040   | 0x100
  signaled  | "R"        | 0x400440   | 0
  dumping   | "R"        | 0xc00640   | 0
  parked    | "I"        | 0x400448   | 0
  exiting   | "R"        | 0x40044c   | 0
  zombie    | "Z"        | 0x40840c   | 0
}

// The steering thread is gone if it has no `Death`.
fn crash(main_thread: Death, steering: Death?) {
  for (tid, name, fate) in [(40, "log", some(main_thread)), (41, "steer", steering)] {
    if fate is some(death) {
      set_stat(FakeThread {
        ..FakeThread(tid, name),
        state: death.state,
        flags: death.flags,
        pending: death.pending,
        thread_count: if steering is none { 1 } else { 2 },
      })
    } else {
      remove_thread(tid)
    }
  }
}

test "a crash is seen in its own maneuver, however far each thread has got with dying" (
  main_thread: Death,
  steering: Death?,
  is_last: Bool,
  is_attached: Bool,
  is_seldom: Bool,
) with scenarios {
  (at, maneuver) = if is_last { (295ms, "brake") } else { (105ms, "cruise") }
  with_process(() => {
    write_file("course", course.replace("1s", "100ms"))
    Exec.register("./chair", exec.Script { steps: [:sleep(1h)] })
    if not is_attached { Exec.pid.answer_next(40) }
    target = if is_attached { "attach 40" } else { "run ./chair" }
    checker =
      start_command("--script course --interval {if is_seldom { "1h" } else { "10ms" }} {target}")
    pass_time(at)
    crash(main_thread, steering)

    expect checker.wait_for_exit(1m) == 3
    report = checker.stdout()
    expect report.lines()[1].starts_with("  steer (thread 41) vanished at ")
      and report.lines()[1].ends_with(", during \"{maneuver}\".")
    expect report.contains("The script stopped during \"{maneuver}\": the process ended.")
  })
}

// How a launcher's last thread, 42, gives way to the program. In an exec it takes the main thread's
// id, and for a moment the dead main thread has the id 42. Or it starts the program's thread, and
// exits.
type Handover = exec | mid_exec | successor | lingering_successor

fn hand_over(handover: Handover) {
  thread_count = match handover {
    :exec => 1
    :mid_exec | :successor => 2
    :lingering_successor => 3
  }

  if handover is :exec | :mid_exec {
    set_stat(FakeThread { ..FakeThread(40, "steer"), thread_count })
  } else {
    set_stat(FakeThread { ..FakeThread(40, "launch", "Z"), thread_count })
    set_stat(FakeThread { ..FakeThread(41, "steer"), thread_count })
  }

  set_stat(FakeThread { ..FakeThread(42, "launch", "Z"), thread_count })
  if handover is :exec | :successor { remove_thread(42) }
  set_files(memory([heap()]))
}

test "a process that always has a running thread hasn't ended, whenever that changes"
    with scenarios {
  handover = each(Handover.all)
  skipping_listings = each(0..3)
  operation = each(0..20)
  with_process(() => {
    write_file("course", "critical steer\nwarmup\nwait 100ms\nmaneuver m\nwait 10ms")
    remove_thread(41)
    set_thread(40, "launch", 100, state: "Z")
    set_thread(42, "launch", 100)
    for _ in 0..skipping_listings { Fs.list.answer_next(:ok(["40"])) }
    (result, pause) = sim.pause_at_file_operation(
      operation,
      1s,
      () => run_command("--script course attach 40"),
      _ => hand_over(handover),
    )
    expect pause is not none and says(result, 0, "PASS\n")
  })
}
