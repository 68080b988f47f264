// Which threads are critical, and what happens if one is missing, vanishes or is stopped.
import sim
import server/scenarios { run_command, write_file }
import ../fake_proc { FakeThread }
import ./stage {
  course, lap, pass_time, remove_thread, says, set_cycles, set_stat, set_thread, watch,
  with_process,
}

test "a critical thread that's gone before or after warmup ends is inconclusive" with scenarios {
  (at, reason) = each((500ms, "No thread was named steer"), (2995ms, "steer (thread 41) vanished"))
  with_process(() => {
    result = watch(_ => {
      pass_time(at)
      remove_thread(41)
    })

    expect says(result, 3, reason)
  })
}

test "one of two threads that dies in warmup is inconclusive" with scenarios {
  (dies, exit_code, text) = each(
    (false, 0, "PASS\n"),
    (true, 3, "  Only 1 of 2 threads named steer were there when warmup ended.\n"),
  )
  with_process(() => {
    write_file("course", "threads 2 steer\n{course}")
    set_thread(42, "steer", 100)
    result = watch(_ => {
      pass_time(500ms)
      if dies { remove_thread(42) }
    })

    expect says(result, exit_code, text)
  })
}

test "a critical thread that's stopped once warmup is over is inconclusive" with scenarios {
  (at, time) = each((500ms, "the end of warmup"), (1105ms, "0.100-0.110 s, during \"cruise\""))
  state = each("T", "t")
  with_process(() => {
    result = watch(_ => {
      pass_time(at)
      set_thread(41, "steer", 100, state)
      pass_time(1s)
      set_thread(41, "steer", 100, each("S", state))
    })

    expect says(result, 3, "INCONCLUSIVE\n  steer (thread 41) was stopped at {time}.\n\n")
  })
}

test "a thread that ends in the middle of a sample has just vanished" with scenarios {
  operation = each(30..70)
  with_process(() => {
    write_file("course", "active 400ms steer\n{lap}")
    set_cycles(41, 1)
    (result, pause) = sim.pause_at_file_operation(
      operation,
      1s,
      () => run_command("--script course attach 40"),
      _ => remove_thread(41),
    )
    expect pause is not none and says(result, 3, "steer (thread 41) vanished")
    expect not result.stdout.contains("couldn't be read") and not result.stdout.contains("?")
  })
}

// A name is a stem and some pieces, so that Linux's cut falls anywhere among them. The two Cyrillic
// letters differ in their first byte, and the last piece is how half of a letter is shown.
table NamePiece | text: Str {
  letter        | "a"
  space         | " b"
  bracket       | ")"
  en            | "н"
  ya            | "я"
  replacement   | "\u{fffd}"
}

type NamePieces = List<NamePiece> where it.size <= 3

test "a name of any length is watched in just the threads that Linux gives that name" (
  wanted: NamePieces,
  given: NamePieces,
) with scenarios {
  set_time_limit(120s)
  stem = "steering wheel".first_bytes(each(13, 14))
  [name, other] = [wanted, each(wanted, given)].map(pieces => {
    "{stem}{pieces.map(piece => piece.text).join("")}"
  }) else panic("there are two")

  kept = other.bytes.first_items(15)
  with_process(() => {
    write_file(
      "course",
      "critical {name}\nthreads 1 {name}\nactive 1s {name}\n"
        + "warmup\nmaneuver m\nidle {name}\nwait 10ms",
    )
    set_stat(FakeThread(41, kept))
    result = watch(_ => {
      pass_time(5ms)
      set_stat(FakeThread { ..FakeThread(41, kept), minor: 101 })
    })

    expect if name.bytes.first_items(15) == kept {
      says(result, 1, "during \"m\": {name} (thread 41) took 1 minor")
    } else {
      says(result, 3, "No thread was named {name} when")
    }
  })
}
