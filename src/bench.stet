// Plays a script, and samples the process all the while.
import tasks
import ./findings { Cutoff, Findings, Run, Sample, Unfinished }
import ./probe { Probe }
import ./rig { Rig, ending_text }
import ./script { Script, Step }
import ./timeline { Span }

type Bench {
  rig: Rig,
  probe: Probe,
  interval: Duration,
  next_sample: MonotonicTime,
  // What times are measured from, which is the end of warmup once that has come.
  origin: MonotonicTime,
  maneuver: Text? = none,
  findings: Findings? = none,
}

// `interval` is the pause between two samples. The rig's processes are stopped at the end.
pub fn run(plan: Script, take rig: Rig, pid: Int, interval: Duration) -> Run {
  now = Clock.monotonic()
  var bench = Bench { rig, probe: Probe.new(pid), interval, next_sample: now, origin: now }
  var unfinished: Unfinished? = none
  bench.play(plan) catch cutoff { unfinished = Unfinished { maneuver: bench.maneuver, cutoff } }
  bench.rig.stop()
  Run { findings: take bench.findings, unfinished }
}

fn Bench.play(edit self, plan: Script) {
  for step in plan.warmup { @perform(step) }

  @origin = Clock.monotonic()
  baseline = @take_sample()
  @check_running(baseline)
  @findings = Findings.new(plan.critical_names, plan.lock_rule, baseline)

  for maneuver in plan.maneuvers {
    @maneuver = maneuver.name
    for step in maneuver.steps { @perform(step) }

    // This comes before the next maneuver's first step, so that its faults can't be blamed on this
    // one, nor this one's on it.
    @observe()
  }
}

fn Bench.perform(edit self, step: Step) {
  match step.action {
    :wait(length) => {
      deadline = Clock.monotonic() + length
      while Clock.monotonic() < deadline { @watch(deadline) }
    }
    :send(line) => if not @rig.send(line) { @give_up(step, "the program's input was closed") }
    :await(limit, text) => {
      deadline = Clock.monotonic() + limit
      while not @rig.take_answer() {
        if Clock.monotonic() >= deadline {
          @give_up(step, "the program didn't print \"{text}\" in {limit}")
        }

        @watch(deadline)
      }
    }
    :shell(line) => {
      @rig.start_shell(line)
      while @rig.shell_status is none { @watch(MonotonicTime.distant_future()) }
      if @rig.shell_status is some(status) and status != :exited(0) {
        @give_up(step, "the command {ending_text(status)}")
      }
    }
  }
}

// Takes a last sample, which may show a fault, or that the step failed because the process ended.
fn Bench.give_up(edit self, step: Step, why: Str) {
  @observe()
  fail Cutoff.step_failed(step.line, why)
}

// Waits until the deadline or the next sample, whichever is first, and takes that sample if it's
// due.
fn Bench.watch(edit self, deadline: MonotonicTime) {
  @rig.wait(min(deadline, @next_sample) - Clock.monotonic())
  if tasks.is_canceled() {
    @observe()
    fail Cutoff.interrupted
  }

  if Clock.monotonic() >= @next_sample { @observe() }
}

// A sample in the warmup only shows that the process still runs.
fn Bench.observe(edit self) {
  sample = @take_sample()
  if @maneuver is some(name) and edit @findings is some(seen) { seen.observe(name, sample) }
  @check_running(sample)
}

// It reads even after an interruption, so that the faults just before one are still seen.
fn Bench.take_sample(edit self) -> Sample {
  tasks.uncanceled(forever, () => {
    // The counters come first. They're quick to read, and the warmup ends when they are.
    began = Clock.monotonic()
    threads = @probe.read_threads() catch e { fail Cutoff.unreadable(e.why) }
    memory = @probe.read_memory()
    ended = Clock.monotonic()
    @next_sample = ended + @interval
    Sample { taken: Span { from: began - @origin, to: ended - @origin }, threads, memory }
  })
}

fn Bench.check_running(edit self, sample: Sample) {
  if sample.threads.all(thread => thread.has_exited) {
    fail Cutoff.process_ended(@rig.program_ending())
  }
}
