// The processes that the checker starts. What they print goes to standard error, so that standard
// output has only the report.
import children { Children }
import exec
import system
import tasks
import ./answers { Answers }
import ./feed { Feed }
import ./relay { Relay }

// How long a process has to end, between SIGTERM and SIGKILL.
const grace = 5s

// How long an exit's status may take to arrive, once /proc has shown the exit.
const status_delay = 1s

// The most that one wait reads of the program's output.
const max_read_bytes = 64 << 10

// By default, Linux lets a program without privileges make a pipe this large.
const max_pipe_bytes = 1 << 20

type Process = program | shell

pub type Rig {
  running: Children<Process>,
  relay: Relay,
  pub readonly feed: Feed = Feed.new(none),
  answers: Answers,
  program_status: exec.ExitStatus? = none,
  pub readonly shell_status: exec.ExitStatus? = none,  // none while a shell command runs
}

pub data CannotStart { why: Text }

pub fn Rig.new(take awaited: List<Text>) -> Rig {
  Rig {
    running: Children<Process>.new(system.no_limit),
    relay: Relay.new(),
    answers: Answers.new(awaited),
  }
}

// Starts the control program, and returns its process id.
pub fn Rig.start_program(edit self, command: Command) -> Int {
  // In a tree, nothing that it starts can outlive the checker and keep driving the bench. The tree
  // also gives it SIGTERM and its grace period if the checker is killed.
  options = exec.Start {
    input: :pipe,
    output: :pipe,
    error: :inherit,
    group: :tree(0s),
    parent_death_signal: :term,
    ends_group: :after(grace),
  }

  started = exec.start(command, options)
  pid = match started {
    :started(child) => {
      @feed = Feed.new(Exec.stream(child, :input) else panic("the input is a pipe"))
      Exec.pid(child)
    }
    :not_runnable => fail CannotStart { why: "it isn't a program" }
    :failed(e) => fail CannotStart { why: "{e}" }
  }

  @add(:program, started)
  pid
}

// Starts one of the script's commands, once the last one has ended.
pub fn Rig.start_shell(edit self, command: Str) {
  @forget_lines()
  @shell_status = none
  options = exec.Start { output: :pipe, error: :inherit, group: :tree(0s) }
  @add(:shell, exec.start(exec.any_program("/bin/sh", ["-c", "--", command]), options))
}

fn Rig.add(edit self, process: Process, take started: exec.StartResult) {
  if not @running.add(process, started, stop: exec.StopOptions { grace }) {
    panic("only one process of each kind runs at a time")
  }
}

// Waits until one of the processes prints something or ends, until more of the program's input can
// be written, or until the time is up.
pub fn Rig.wait(edit self, time: Duration) {
  for bytes in @poll(time) { @answers.listen(bytes) }
}

// Waits as `wait` does, and returns what the program printed without looking for answers in it.
fn Rig.poll(edit self, time: Duration) -> List<List<u8>> {
  @feed.flush()
  tasks.limit_waits(max(time, 0s), () => {
    if @feed.needs_room() {
      tasks.cancel_when(() => @running.wait(), () => @feed.wait_for_room())
    } else {
      @running.wait()
    }
  })

  var printed = List<List<u8>>()
  while @running.next() is some(event) {
    match take event {
      :output(:program, bytes) => {
        @relay.add(bytes)
        printed.push(bytes)
      }
      :output(:shell, bytes) | :error(_, bytes) => @relay.add(bytes)
      :exited(:program, result) => @program_status = result.status
      :exited(:shell, result) => @shell_status = result.status
      :writable(_) => {}
    }
  }

  if not @running.has(:program) { @feed.close() }
  @relay.flush()
  printed
}

// Returns whether the next `await` has had its answer, which is then used up.
pub fn Rig.take_answer(edit self) -> Bool { @answers.take_next() }

// Keeps whatever the program has printed so far from being taken for an answer.
pub fn Rig.forget_lines(edit self) {
  // A short read shows that the pipe is empty, but one may never come if the program floods it.
  for _ in 0..max_pipe_bytes / max_read_bytes {
    if @poll(0s).sum(bytes => bytes.size) < max_read_bytes { break }
  }

  @answers.forget()
}

// Queues the text of the `send` on this line of the script, which `wait` writes once there's room.
pub fn Rig.send(edit self, line: Size, text: Str) {
  @forget_lines()
  @feed.add(line, text)
}

// Says how the control program ended, if the checker started it and it has ended.
pub fn Rig.program_ending(edit self) -> Text? {
  deadline = Clock.monotonic() + status_delay
  while @running.has(:program) and Clock.monotonic() < deadline and not tasks.is_canceled() {
    @wait(deadline - Clock.monotonic())
  }

  @program_status.map(ending_text)
}

pub fn ending_text(status: exec.ExitStatus) -> Text {
  match status {
    :exited(code) => "exited with {code}"
    :killed(signal) => "was killed by signal {signal}"
    :not_runnable => "couldn't be run"
    :failed(e) => "couldn't be run: {e}"
    :needs_terminal => "needed the terminal"
    :timed_out | :too_large | :canceled => "was stopped"
  }
}

// Stops whatever still runs, and passes on what it prints as it ends.
pub fn Rig.stop(edit self) {
  @feed.close()  // A program that's shutting down gets no more orders.
  tasks.uncanceled(forever, () => {
    for process in Process.all { @running.stop(process) }
    while not @running.is_empty() { @wait(forever) }
  })

  @relay.finish()
}
