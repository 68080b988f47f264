// Compares the checker with a small kernel, which has the threads 40 to 43, and knows of each event
// as it happens.
import server/scenarios { write_file }
import ../fake_proc { heap, memory }
import ../report { section_of }
import ./stage { pass_time, remove_thread, set_files, set_thread, watch, with_process }

type Tid = Int where 40 <= it <= 43
type Name = steer | motor | log

table State | letter: Str | is_stop: Bool {
  running   | "R"         | false
  sleeping  | "S"         | false
  blocked   | "D"         | false
  signaled  | "T"         | true
  traced    | "t"         | true
}

type Event =
  | start(Tid, Name)
  | fault(Tid, is_major: Bool)
  | rename(Tid, Name)
  | enter(Tid, State)
  | exit(Tid)
  | unlock
  | nothing

// Events come 200 ms apart: two in the warmup, and then four in each maneuver.
type Events = List<Event> where it.size <= 10

data Task { name: Name, minor: Int, major: Int = 0, state: State = :sleeping }
data Fault { tid: Int, is_major: Bool, maneuver: Text }

type Kernel {
  running: Map<Int, Task>,
  used_tids: Set<Int>,
  is_unlocked: Bool = false,
  is_in_doubt: Bool = false,
  // These are since the end of warmup. A role is the first critical name that a thread had.
  roles: Map<Int, Name> = Map(),
  faults: List<Fault> = [],
  first_stops: Map<Int, Text> = Map(),  // when each critical thread was first stopped
}

fn Kernel.new() -> Kernel {
  Kernel {
    running: Map.of_pairs([
      (40, Task { name: :log, minor: 100 }),
      (41, Task { name: :steer, minor: 100 }),
      (42, Task { name: :motor, minor: 100 }),
    ]),
    used_tids: Set.of([40, 41, 42]),
  }
}

// `maneuver` is none in the warmup.
fn Kernel.apply(edit self, event: Event, maneuver: Str?) {
  match event {
    :start(tid, name) => if not @used_tids.has(tid) {
      @used_tids.add(tid)
      @running[tid] = Task { name, minor: 0 }
      @fault(tid, false, maneuver)  // A new thread touches its stack.
    }
    :fault(tid, is_major) => @fault(tid, is_major, maneuver)
    :rename(tid, name) => if edit @running.get(tid) is some(task) { task.name = name }
    :enter(tid, state) => if edit @running.get(tid) is some(task) { task.state = state }
    // The main thread stays, so that the process does. Other tests end the process.
    :exit(tid) => if tid != 40 and @running.swap_remove(tid) is not none {
      if @roles.has(tid) { @is_in_doubt = true }
      remove_thread(tid)
    }
    :unlock => @is_unlocked = true
    :nothing => {}
  }

  if maneuver is some(name) { @look_at_threads("during \"{name}\"") }
  for tid, task in @running {
    set_thread(tid, task.name.name, task.minor, task.state.letter, task.major)
  }

  if @is_unlocked { set_files(memory([heap(:unlocked)])) }
}

fn Kernel.fault(edit self, tid: Int, is_major: Bool, maneuver: Str?) {
  edit task = @running.get(tid) else return
  if is_major { task.major += 1 } else { task.minor += 1 }
  if maneuver is some(name) { @faults.push(Fault { tid, is_major, maneuver: name }) }
}

fn Kernel.look_at_threads(edit self, time: Str) {
  for tid, task in @running {
    if not @roles.has(tid) and task.name != :log { @roles[tid] = task.name }
    if @roles.has(tid) and task.state.is_stop and not @first_stops.has(tid) {
      @first_stops[tid] = time
    }
  }
}

fn Kernel.stop_reasons(self) -> List<(Text, Text)> {
  @first_stops.map((tid, time) => {
    role = @roles.get(tid) else panic("only a critical thread's stop is kept")
    ("  {role.name} (thread {tid})", "{time}.")
  })
}

fn Kernel.late_lines(self) -> List<Text> {
  @faults.filter_map(fault => {
    role = try @roles.get(fault.tid)
    counts = if fault.is_major { "0 minor, 1 major" } else { "1 minor, 0 major" }
    "\"{fault.maneuver}\": {role.name} (thread {fault.tid}) took {counts}"
  })
}

// How many faults the critical threads took in a maneuver, and how many the others did.
fn Kernel.totals(self, maneuver: Str) -> (Int, Int) {
  faults = @faults.filter(fault => fault.maneuver == maneuver)
  critical = faults.count(fault => @roles.has(fault.tid))
  (critical, faults.size - critical)
}

fn Kernel.end_warmup(edit self, wanted_motors: Int) {
  @look_at_threads("the end of warmup")
  @is_in_doubt = [Name.steer, :motor].any(name => not @running.any((_, task) => task.name == name))
    or @running.count((_, task) => task.name == :motor) < wanted_motors
}

fn Kernel.exit_code(self) -> Int {
  if not @late_lines().is_empty() { return 1 }
  if @is_in_doubt or not @first_stops.is_empty() { return 3 }
  if @is_unlocked { 1 } else { 0 }
}

const short_course = """
  critical steer
  critical motor
  warmup
    wait 400ms
  maneuver cruise
    wait 800ms
  maneuver brake
    wait 800ms
  """

test "the report and the exit code agree with a model of the kernel" (
  events: Events,
  wants_two_motors: Bool,
) with scenarios {
  with_process(() => {
    write_file("course", "{if wants_two_motors { "threads 2 motor" } else { "" }}\n{short_course}")
    var kernel = Kernel.new()
    kernel.apply(:nothing, none)
    result = watch("--interval 150ms", _ => {
      pass_time(110ms)
      for turn in 0..10 {
        if turn == 2 {
          kernel.end_warmup(if wants_two_motors { 2 } else { 1 })
        }

        maneuver: Str? = if turn < 2 { none } else if turn < 6 { "cruise" } else { "brake" }
        kernel.apply(events.get(turn) else :nothing, maneuver)
        pass_time(200ms)
      }
    })

    late_lines = section_of(result.stdout, "Late faults in critical threads")
      .filter_map(line => copy (try line.cut_text(", during ").1))
    totals = section_of(result.stdout, "Maneuvers").filter_map(line => {
      [_, _, _, critical, other] = line.words().list() else return none
      (try critical.to_int(), try other.to_int())
    })

    stop_reasons = result.stdout.lines().filter_map(line => {
      (who, some(time)) = line.cut_text(" was stopped at ") else return none
      (copy who, copy (time.cut_text(" s, ").1 else time))
    })

    expect result.exit_code == kernel.exit_code()
    expect stop_reasons.sorted() == kernel.stop_reasons().sorted()
    expect late_lines == kernel.late_lines()
    expect totals == ["cruise", "brake"].map(name => kernel.totals(name))
  })
}
