// Plays a script, and samples the process all the while.
import tasks
import ./feed { Feed }
import ./findings { Cutoff, Findings, Run, Sample, Unfinished }
import ./probe { Probe }
import ./rig { Rig, ending_text }
import ./rules
import ./script { Maneuver, Script, Step }
import ./timeline { Span }

type Bench {
  rig: Rig,
  probe: Probe,
  interval: Duration,
  next_sample: MonotonicTime,
  // What times are measured from, which is the end of warmup once that has come.
  origin: MonotonicTime,
  maneuver: Text? = none,
  idle: List<Text> = [],  // the names that this maneuver excuses
  findings: Findings? = none,
}

spec fn is_for(plan: Script, findings: Findings?) -> Bool {
  if findings is some(seen) {
    seen.threads.critical_names == plan.critical_names
      and identical(seen.demands, plan.demands)
      and seen.memory.rule == plan.lock_rule
  }
}

spec fn step_count(maneuvers: [Maneuver]) -> Int { maneuvers.sum(maneuver => maneuver.steps.size) }

spec fn has_sampled(findings: Findings?, maneuvers: [Maneuver]) -> Bool {
  findings is some(seen) and every maneuver in maneuvers { seen.maneuvers.has(maneuver.name) }
}

spec fn sample_count(findings: Findings?) -> Int { findings?.samples.size else 0 }

// A step stays in its maneuver, and can only add to the findings.
spec fn Bench.carries_on_from(self, earlier: Bench) -> Bool {
  @maneuver == earlier.maneuver and @idle == earlier.idle and match (earlier.findings, @findings) {
    (some(before), some(now)) => now.threads.critical_names == before.threads.critical_names
      and identical(now.demands, before.demands)
      and now.memory.rule == before.memory.rule
      and now.samples.size >= before.samples.size
      and every at, sample in before.samples { now.samples[at] == sample }
      and every name: Text {
        if before.maneuvers.has(name) { now.maneuvers.has(name) }
      }
    (none, none) => true
    else => false
  }
}

// `interval` is the pause between two samples. The rig's processes are stopped at the end.
pub fn run(plan: Script, take rig: Rig, pid: Int, interval: Duration) -> Run {
  // The run is judged by the script's own critical names, demands and lock rule.
  claim is_for(plan, result.findings)

  // It's finished only if every step was performed, and every maneuver was sampled to its end.
  claim if result.unfinished is none {
    Bench.perform never failed
      and Bench.perform.calls.size == plan.warmup.size + step_count(plan.maneuvers)
      and Bench.finish_maneuver never failed
      and Bench.finish_maneuver.calls.size == plan.maneuvers.size
      and has_sampled(result.findings, plan.maneuvers)
  }

  // And only if no line was left unwritten once all that was over.
  claim if result.unfinished is none { last Feed.unwritten returned none }
  claim before Feed.unwritten(_) { Bench.finish_maneuver.calls.size == plan.maneuvers.size }

  // Each sample is handed over as it was taken, and the result has them all.
  claim before Findings.new(_, _, _, baseline) {
    last Bench.take_sample returned taken and taken == baseline
  }

  claim before Findings.observe(_, _, sample) {
    last Bench.take_sample returned taken and taken == sample
  }

  claim sample_count(result.findings) == Findings.new.calls.size + Findings.observe.calls.size

  now = Clock.monotonic()
  probe = Probe.new(pid, plan.critical_names)
  var bench = Bench { rig, probe, interval, next_sample: now, origin: now }
  var unfinished: Unfinished? = none
  bench.play(plan) catch cutoff { unfinished = Unfinished { maneuver: bench.maneuver, cutoff } }
  bench.rig.stop()
  Run { findings: take bench.findings, unfinished }
}

fn Bench.play(edit self, plan: Script) {
  proved require @maneuver is none and @findings is none

  claim is_for(plan, @findings)
  claim sample_count(@findings) == Findings.new.calls.size + Findings.observe.calls.size
  claim if succeeds {
    Bench.perform never failed
      and Bench.perform.calls.size == plan.warmup.size + step_count(plan.maneuvers)
      and Bench.finish_maneuver never failed
      and Bench.finish_maneuver.calls.size == plan.maneuvers.size
      and has_sampled(@findings, plan.maneuvers)
  }

  claim if succeeds { last Feed.unwritten returned none }

  // Faults begin to count after the warmup's last step, and before any other.
  claim before Findings.new(_, _, _, _) { Bench.perform.calls.size == plan.warmup.size }
  claim before Findings.new(_, _, _, baseline) {
    last Bench.take_sample returned taken and taken == baseline
  }

  // A step is only performed under its own maneuver's name and excuses.
  claim before Bench.perform(bench, step) {
    if bench.maneuver is some(name) {
      bench.findings is not none and any maneuver in plan.maneuvers {
        maneuver.name == name and maneuver.idle == bench.idle and maneuver.steps.has(step)
      }
    } else {
      plan.warmup.has(step)
    }
  }

  // Each maneuver is finished right after its own last step, under its own name and excuses.
  claim before Bench.finish_maneuver(bench) {
    plan.maneuvers.get(Bench.finish_maneuver.calls.size) is some(maneuver)
      and bench.maneuver == maneuver.name
      and bench.idle == maneuver.idle
      and Bench.perform.calls.size
        == plan.warmup.size + step_count(plan.maneuvers[..Bench.finish_maneuver.calls.size + 1])
  }

  for at, step in plan.warmup {
    invariant Bench.perform.calls.size == at and Bench.perform never failed
    invariant @maneuver is none and @findings is none and Findings.observe.calls.size == 0

    @perform(step)
  }

  @origin = Clock.monotonic()
  baseline = @take_sample()
  @rig.forget_lines()  // Warmup lasts until that sample, so this can't come before it.
  @check_running(baseline)
  @findings = Findings.new(plan.critical_names, plan.demands, plan.lock_rule, baseline)

  for done, maneuver in plan.maneuvers {
    invariant is_for(plan, @findings) and has_sampled(@findings, plan.maneuvers[..done])
    invariant sample_count(@findings) == 1 + Findings.observe.calls.size
    invariant Bench.perform.calls.size == plan.warmup.size + step_count(plan.maneuvers[..done])
    invariant Bench.finish_maneuver.calls.size == done

    @maneuver = maneuver.name
    @idle = maneuver.idle
    for at, step in maneuver.steps {
      invariant is_for(plan, @findings) and has_sampled(@findings, plan.maneuvers[..done])
      invariant sample_count(@findings) == 1 + Findings.observe.calls.size
      invariant Bench.perform.calls.size
        == plan.warmup.size + step_count(plan.maneuvers[..done]) + at

      @perform(step)
    }

    @finish_maneuver()
  }

  check_all_written(@rig.feed)
}

fn check_all_written(feed: Feed) {
  left = feed.unwritten() else return
  fail Cutoff.step_failed(
    left.first_line,
    "the program was behind on its input, and {left.count.with_noun("line was", "lines were")} left unwritten from there on",
  )
}

// Samples until each bound thread is accounted for, so that a hang at the last step is seen.
fn Bench.finish_maneuver(edit self) {
  claim @carries_on_from(old self)
  claim sample_count(@findings) == sample_count(old @findings) + Findings.observe.calls.size
  claim never uses Bench.take_sample except [Bench.observe]
  claim if succeeds and @maneuver is some(name) {
    @findings is some(seen)
      and seen.maneuvers.has(name)
      and rules.may_end(
        seen.threads.critical_names,
        seen.demands,
        seen.samples,
        sample_count(old @findings),
      )
  }

  // This comes before the next maneuver's first step, so that its faults can't be blamed on this
  // one, nor this one's on it.
  @observe()
  mark = @findings?.last_taken.to else panic("a maneuver comes after warmup")
  while @findings is some(seen) and seen.activity.is_waiting(mark) {
    invariant @carries_on_from(old self)
    invariant sample_count(@findings) == sample_count(old @findings) + Findings.observe.calls.size
    invariant if @maneuver is some(name) {
      @findings is some(found)
        and found.maneuvers.has(name)
        and found.samples.get(sample_count(old @findings))?.taken.to == mark
    }

    @watch(MonotonicTime.distant_future())
  }
}

fn Bench.perform(edit self, step: Step) {
  claim @carries_on_from(old self)
  claim sample_count(@findings) == sample_count(old @findings) + Findings.observe.calls.size
  claim never uses Bench.take_sample except [Bench.observe]

  match step.action {
    :wait(length) => {
      deadline = Clock.monotonic() + length
      @watch(deadline)  // However short the wait is, a line that was sent has to be written.
      while Clock.monotonic() < deadline { @watch(deadline) }
    }
    :send(text) => {
      @rig.send(step.line, text)
      @check_input()
    }
    :await(limit, text) => {
      deadline = Clock.monotonic() + limit
      while not @rig.take_answer() {
        if Clock.monotonic() >= deadline {
          // The answer may have come during a sample that outlasted the deadline.
          @rig.wait(0s)
          if @rig.take_answer() { break }
          @give_up(step.line, "the program didn't print \"{text}\" in {limit}")
        }

        @watch(deadline)
      }
    }
    :shell(command) => {
      @rig.start_shell(command)
      while @rig.shell_status is none { @watch(MonotonicTime.distant_future()) }
      if @rig.shell_status is some(status) and status != :exited(0) {
        @give_up(step.line, "the command {ending_text(status)}")
      }
    }
  }
}

fn Bench.check_input(edit self) {
  claim @carries_on_from(old self)
  claim sample_count(@findings) == sample_count(old @findings) + Findings.observe.calls.size

  if @rig.feed.failed_line() is some(line) { @give_up(line, "the program's input was closed") }
}

// Takes a last sample, which may show a fault, or that the step failed because the process ended.
fn Bench.give_up(edit self, line: Size, why: Str) {
  claim @carries_on_from(old self)
  claim sample_count(@findings) == sample_count(old @findings) + Findings.observe.calls.size

  @observe()
  fail Cutoff.step_failed(line, why)
}

// Waits until the deadline or the next sample, whichever is first, and takes that sample if it's
// due.
fn Bench.watch(edit self, deadline: MonotonicTime) {
  claim @carries_on_from(old self)
  claim sample_count(@findings) == sample_count(old @findings) + Findings.observe.calls.size

  @rig.wait(min(deadline, @next_sample) - Clock.monotonic())
  if tasks.is_canceled() {
    @observe()
    fail Cutoff.interrupted
  }

  // A line is only written by a wait after its step, so that's when it may turn out to be lost.
  @check_input()
  if Clock.monotonic() >= @next_sample { @observe() }
}

// A sample in the warmup only shows that the process still runs.
fn Bench.observe(edit self) {
  claim @carries_on_from(old self)
  claim sample_count(@findings) == sample_count(old @findings) + Findings.observe.calls.size

  // After warmup, every sample is recorded under the maneuver that's under way, even the one that
  // shows that the process has ended.
  claim before Findings.observe(_, name, _) { name == old @maneuver }
  claim if succeeds and @maneuver is some(name) and @findings is some(seen) {
    seen.maneuvers.has(name)
  }

  claim every Bench.take_sample returned sample {
    if old @maneuver is not none and old @findings is some(earlier) {
      @findings is some(seen) and seen.samples == earlier.samples + [sample]
    }
  }

  sample = @take_sample()
  if @maneuver is some(name) and edit @findings is some(seen) { seen.observe(name, sample) }
  @check_running(sample)
}

// It reads even after an interruption, so that the faults just before one are still seen.
fn Bench.take_sample(edit self) -> Sample {
  claim if succeeds { result.idle == @idle }

  // A thread that the baseline skipped would later seem new, and its warmup's faults late.
  listings = if @findings is none { 2 } else { 1 }

  tasks.uncanceled(forever, () => {
    // The counters come first. They're quick to read, and the warmup ends when they are.
    began = Clock.monotonic()
    threads = @probe.read_threads(listings) catch e { fail Cutoff.unreadable(e.why) }
    memory = @probe.read_memory()
    ended = Clock.monotonic()
    @next_sample = ended + @interval
    Sample {
      taken: Span { from: began - @origin, to: ended - @origin },
      threads,
      memory,
      idle: @idle,
    }
  })
}

fn Bench.check_running(edit self, sample: Sample) {
  if sample.threads.any(thread => not thread.has_ended) { return }
  has_ended = tasks.uncanceled(forever, () => @probe.has_process_ended()) catch e {
    fail Cutoff.unreadable(e.why)
  }

  if has_ended { fail Cutoff.process_ended(@rig.program_ending()) }
}
