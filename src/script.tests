test "a script has critical threads, a warmup and maneuvers" {
  text = """
    # The indoor course.
    critical steering
    critical motor pwm
    critical steering

    warmup
      wait 2s
    maneuver hard left\r
      wait\t250ms
      wait 1m 30s
    """
  expect parse(text, 10ms) == Script {
    critical_names: ["steering", "motor pwm"],
    warmup: [Step { line: 7, action: :wait(2s) }],
    maneuvers: [
      Maneuver {
        name: "hard left",
        steps: [Step { line: 9, action: :wait(250ms) }, Step { line: 10, action: :wait(90s) }],
      },
    ],
  }
}

// The lines of `text` are separated by semicolons.
fn refusal(text: Str) -> (Size?, Problem)? {
  _ = parse(text.replace(";", "\n"), 10ms) catch e { return (e.line, e.problem) }
  none
}

test "the warmup may be empty, and a name may have 15 bytes" {
  expect refusal("critical 123456789012345;warmup;maneuver m;wait 1s") is none
}

test "different names that Linux would cut to the same bytes are refused" {
  (first, second) = each(
    ("steering wheel left", "steering wheel right"),
    ("123456789012345", "1234567890123456"),
    ("1234567890123456", "123456789012345"),
    ("управление", "управлеб"),
  )
  expect refusal("critical {first};critical a;critical {second}") is some((some(3), :alike_name))
  expect refusal("critical {first};critical {first};warmup;maneuver m;wait 1s") is none
}

test "other lines spell a long name as its `critical` line does" {
  long = "critical 1234567890123456"
  expect refusal("{long};{each("threads 1", "active 1s")} 123456789012345")
    is some((some(2), :not_critical))
  expect refusal("{long};active 1s 1234567890123456;warmup;maneuver m;idle 123456789012345")
    is some((some(5), :not_active))
}

test "a script can ask for only some memory to be locked" {
  (line, rule) = each(
    ("", LockRule.everything),
    ("lock all", LockRule.everything),
    ("lock some", LockRule.something),
  )
  expect parse("critical a\n{line}\nwarmup\nmaneuver m\nwait 1s", 10ms).lock_rule == rule
  expect refusal("lock none") is some((some(1), :bad_lock_rule))
  expect refusal("warmup;lock some") is some((some(2), :late_setting))
}

test "a script can ask for a number of threads, before or after their `critical` line" {
  settings =
    each("critical left wheel\nthreads 2 left wheel", "threads 2  left wheel\ncritical left wheel")
  expect parse("{settings}\nwarmup\nmaneuver m\nwait 1s", 10ms).demands.thread_counts
    == Map.of_pairs([("left wheel", 2)])
}

test "a bad `threads` line is refused" {
  expect refusal("critical a;threads {each("", "a", "2", "0 a", "-1 a", "+1 a", "1.5 a", "two a")}")
    is some((some(2), :bad_count))
  expect refusal("critical a;threads 2 b;warmup;maneuver m;wait 1s")
    is some((some(2), :not_critical))
  expect refusal("critical a;threads 2 a;threads 2 a") is some((some(3), :repeated))
  expect refusal("critical a;warmup;threads 2 a") is some((some(3), :late_setting))
}

test "a script can limit how long threads may go without running" {
  script = parse("active 20ms left wheel\ncritical left wheel\nwarmup\nmaneuver m\nwait 1s", 10ms)
  expect script.demands.stall_limits == Map.of_pairs([("left wheel", 20ms)])
}

test "a bad `active` line is refused" {
  expect refusal("critical a;active {each("", "a", "1s")}") is some((some(2), :bad_active))
  expect refusal("critical a;active {each("50", "0s", "a")} a") is some((some(2), :bad_duration))
  expect refusal("critical a;active 19999us a") is some((some(2), :short_limit))
  expect refusal("active 1s b;critical a;warmup;maneuver m;wait 1s")
    is some((some(1), :not_critical))
  expect refusal("critical a;active 1s a;threads 1 a;active 2s a") is some((some(4), :repeated))
  expect refusal("critical a;warmup;active 1s a") is some((some(3), :late_setting))
}

const two_active = "critical a;critical b c;critical d;active 1s a;active 1s b c;warmup"

test "each maneuver may excuse threads of its own" {
  text =
    "{two_active};maneuver m;idle a;idle b c;wait 1s;maneuver n;wait 1s;maneuver o;idle a;wait 1s"
  script = parse(text.replace(";", "\n"), 10ms)
  expect script.maneuvers.map(maneuver => maneuver.idle.join(",")) == ["a,b c", "", "a"]
  expect script.steps().size == 3
}

test "a bad `idle` line is refused" {
  expect refusal("critical a;active 1s a;idle a") is some((some(3), :misplaced_idle))
  expect refusal("{two_active};idle a") is some((some(7), :misplaced_idle))
  expect refusal("{two_active};maneuver m;wait 1s;idle a") is some((some(9), :misplaced_idle))
  expect refusal("{two_active};maneuver m;idle") is some((some(8), :no_argument))
  expect refusal("{two_active};maneuver m;idle d") is some((some(8), :not_active))
  expect refusal("{two_active};maneuver m;idle a;idle a") is some((some(9), :repeated))
  expect refusal("{two_active};maneuver m;idle a") is some((some(7), :no_wait))
}

test "a script can talk to the program" {
  script = parse("critical a\nwarmup\nawait 5s is  ready\nmaneuver m\nsend turn #2\nwait 1s", 10ms)
  expect script.steps().map(step => step.action)
    == [:await(5s, "is  ready"), :send("turn #2"), :wait(1s)]
  expect refusal("warmup;await {each("ready", "5s")}") is some((some(2), :bad_await))
  expect refusal("warmup;await until ready") is some((some(2), :bad_duration))
}

test "a shell step keeps the rest of its line" {
  script = parse("critical a\nwarmup\nmaneuver m\nshell ./ramp '5  deg' # up", 10ms)
  expect script.steps()[0].action == :shell("./ramp '5  deg' # up")
  expect refusal("warmup;shell") is some((some(2), :no_argument))
}

test "nothing may end with a send, whose faults would come too late" {
  expect refusal("critical a;warmup;send go;maneuver m;wait 1s") is some((some(2), :no_wait))
  expect refusal("critical a;warmup;maneuver m;wait 1s;send go") is some((some(3), :no_wait))
}

test "a mistake is refused with its line" {
  expect refusal("critical a;wiat 1s") is some((some(2), :unknown_word))
  expect refusal("critical") is some((some(1), :no_argument))
  expect refusal("warmup;critical a") is some((some(2), :late_setting))
  expect refusal("wait 1s") is some((some(1), :before_warmup))
  expect refusal("maneuver m") is some((some(1), :before_warmup))
  expect refusal("warmup 2s") is some((some(1), :bad_warmup))
  expect refusal("warmup;maneuver m;wait 1s;warmup") is some((some(4), :bad_warmup))
  expect refusal("warmup;maneuver") is some((some(2), :no_argument))
  expect refusal("warmup;maneuver m;wait 1s;maneuver m") is some((some(4), :same_name))
  expect refusal("warmup;wait {each("", "5", "0s", "-1s", "soon")}")
    is some((some(2), :bad_duration))
}

test "a script that would watch nothing is refused" {
  expect refusal("") is some((none, :no_critical))
  expect refusal("warmup;maneuver m;wait 1s") is some((none, :no_critical))
  expect refusal("critical a;warmup;wait 1s") is some((none, :no_maneuver))
  expect refusal("critical a;warmup;maneuver m") is some((some(3), :no_wait))
  expect refusal("critical a;warmup;maneuver m;maneuver n;wait 1s") is some((some(3), :no_wait))
}

test "no text makes the parser panic" (lines: List<Text>) { _ = refusal(lines.join(";")) }
