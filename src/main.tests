// The command line, the runs that are refused, and printing the report. The scenes of runs that go
// ahead are in scenes/.
import server/scenarios { CommandResult, run_command, write_file }
import ./report { section_of }
import ./scenes/stage { course, lap, pass_time, says, set_thread, watch, with_process }

test "the help gives `--join`" with scenarios {
  with_process(() => {
    expect says(run_command("--help"), 0, "\n  --join DURATION ")
  })
}

test "a bad script or option exits with 2" with scenarios {
  with_process(() => {
    write_file("bad", "critical steer\nwiat 1s")
    expect run_command("--script bad attach 40") == CommandResult {
      exit_code: 2,
      stderr: "nofaults: bad:2: this line doesn't begin with a word that a script can have\n",
    }

    expect run_command("--script absent attach 40")
      == CommandResult { exit_code: 2, stderr: "nofaults: absent: no such file or folder\n" }
    expect run_command("--script course attach 0").exit_code == 2
    expect run_command("--script course attach 40 --interval 0s").exit_code == 2
  })
}

test "`--join` takes and refuses the values that `--nearby` does" with scenarios {
  (value, exit_code) = each(
    ("0", 0),
    ("0s", 0),
    ("1.5s", 0),
    ("1h30m", 0),
    ("-1s", 2),
    ("soon", 2),
    ("99999999999h", 2),
    ("", 2),
  )
  with_process(() => {
    write_file("course", lap)
    joined = run_command("--script course attach 40 --join {value}")
    nearby = run_command("--script course attach 40 --nearby {value}")
    expect joined.exit_code == exit_code
    expect joined == CommandResult { ..nearby, stderr: nearby.stderr.replace("--nearby", "--join") }
  })
}

test "a limit that's less than twice the interval exits with 2" with scenarios {
  with_process(() => {
    write_file(
      "course",
      "critical sleep\nactive 60ms sleep\ncritical steer\nactive 59ms steer\n{course}",
    )
    expect run_command("--script course --interval 30ms run sleep 1") == CommandResult {
      exit_code: 2,
      stderr: "nofaults: course:4: this limit has to be at least twice `--interval`\n",
    }
  })
}

test "a script that would watch nothing exits with 2" with scenarios {
  with_process(() => {
    write_file("course", course.replace("critical steer", ""))
    expect run_command("--script course attach 40") == CommandResult {
      exit_code: 2,
      stderr: "nofaults: course: the script names no critical thread\n",
    }
  })
}

test "a script can't talk to an attached process" with scenarios {
  with_process(() => {
    write_file("course", "{course}\n{each("send go", "await 1s done")}\nwait 1s")
    expect run_command("--script course attach 40") == CommandResult {
      exit_code: 2,
      stderr: "nofaults: course:8: this step only works with `run`, and not with `attach`\n",
    }
  })
}

test "a program that can't be started exits with 2" with scenarios {
  with_process(() => {
    Exec.only_scripts = true
    expect run_command("--script course run ./chair") == CommandResult {
      exit_code: 2,
      stderr: "nofaults: can't start ./chair: no such file or folder\n",
    }
  })
}

test "a report that takes several writes has each line once, in order" with scenarios {
  with_process(() => {
    result = watch("--interval 1ms", _ => {
      pass_time(1000500us)
      for faults in 1..=1500 {
        set_thread(41, "steer", 100 + faults)
        pass_time(1ms)
      }
    })

    expect result.stdout.size > 2 * write_bytes and result.stdout.ends_with(" s apart\n")
    expect section_of(result.stdout, "Late faults in critical threads")
        .filter_map(line => line.cut('-').1?.cut(' ').0.to_float())
      == List.filled_by(1500, at => F64(at + 1) / 1000.0)
  })
}

test "a run whose report is lost doesn't pass" with scenarios {
  with_process(() => {
    result = watch(checker => checker.close_output())
    expect result.exit_code == 2
      and result.stderr.starts_with("nofaults: the report is incomplete: ")
  })
}
