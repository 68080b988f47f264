// What a run has seen, and the verdict that follows from it.
import ./activity { Activity }
import ./memory { LockRule, Memory, Snapshot, is_in_time_order }
import ./procfs { Reading }
import ./rules
import ./script { Demands }
import ./threads { Identity, Shortfall, Threads, seen_fault, shortfalls }
import ./timeline { Span, When, are_oldest_first }
import ./work { Work }

// One look at the process. `taken` is how long the reading itself went on, and `idle` has the
// names that the maneuver under way excuses.
pub data Sample { taken: Span, threads: List<Reading>, memory: Snapshot, idle: List<Text> = [] }

// All that has been seen since the end of warmup.
pub type Findings {
  pub readonly demands: Demands,
  pub readonly threads: Threads,
  pub readonly shortfalls: List<Shortfall>,
  pub readonly activity: Activity,
  pub readonly memory: Memory,
  pub readonly work: Work = Work.new(),
  // When each maneuver was watched, in the script's order.
  pub readonly maneuvers: Map<Text, Span> = Map(),
  pub readonly sample_count: Size = 1,
  pub readonly longest_span: Duration = 0s,
  pub readonly last_taken: Span,
  // Every sample so far, from the one that ended warmup. It's only kept for proofs.
  pub readonly samples: ProofOnly<List<Sample>>,
}
  claim @samples.last() is some(last) and @last_taken == last.taken
  claim @threads.latest == rules.threads_after(@threads.critical_names, @samples)
  claim @activity.pulses == rules.pulses_after(@threads.critical_names, @demands, @samples)

  // Each thing is recorded exactly when the samples show it.
  claim every who: Identity {
    (any seen in @threads.faults { seen.thread == who })
      == rules.has_faulted(@threads.critical_names, @samples, who)
  }

  claim every who: Identity {
    @threads.roles.has(who) == rules.is_ever_critical(@threads.critical_names, @samples, who)
  }

  claim (@threads.missing.size > 0) == rules.has_missing_thread(@threads.critical_names, @samples)
  claim (@shortfalls.size > 0) == rules.has_too_few_threads(@demands, @samples)
  claim (@threads.vanished.size > 0) == rules.has_vanished_thread(@threads.critical_names, @samples)
  claim (@threads.stops.size > 0) == rules.has_stopped_thread(@threads.critical_names, @samples)
  claim every who: Identity {
    @activity.stalls.has(who) == rules.has_stalled(@threads.critical_names, @demands, @samples, who)
  }

  claim (@activity.unread.size > 0)
    == rules.has_unread_thread(@threads.critical_names, @demands, @samples)
  claim (@memory.first_breach is not none) == rules.is_ever_unlocked(@memory.rule, @samples)
  claim @memory.is_spotless() == rules.is_always_locked(@memory.rule, @samples)

  // The search for the changes near a fault relies on their order.
  claim if rules.are_in_time_order(@samples) and @samples.last() is some(last) {
    is_in_time_order(@memory.history) and every seen in @memory.history {
      seen.when.span.from <= last.taken.from and seen.when.span.to <= last.taken.to
    }
  }

  // And on that of a chain's faults.
  claim if rules.are_in_time_order(@samples) and @samples.last() is some(last) {
    are_oldest_first(@threads.faults.map(seen => seen.when.span))
      and every seen in @threads.faults { seen.when.span.from <= last.taken.from }
  }

pub fn Findings.new(
  critical_names: [Text],
  demands: Demands,
  lock_rule: LockRule,
  baseline: Sample,
) -> Findings {
  claim result.samples == [baseline] and identical(result.demands, demands)
  claim result.threads.critical_names == critical_names and result.memory.rule == lock_rule

  followed = Threads.new(critical_names, baseline.threads)
  Findings {
    demands,
    activity: Activity.new(demands.stall_limits, followed.latest, baseline.taken),
    threads: followed,
    shortfalls: shortfalls(demands.thread_counts, baseline.threads),
    memory: Memory.new(lock_rule, baseline.memory),
    last_taken: baseline.taken,
    samples: proof_only([baseline]),
  }
}

pub fn Findings.observe(edit self, maneuver: Str, sample: Sample) {
  claim @samples == old @samples + [sample] and identical(@demands, old @demands)
  claim @threads.critical_names == old @threads.critical_names and @memory.rule == old @memory.rule
  claim every name: Text {
    @maneuvers.has(name) == (name == maneuver or (old @maneuvers).has(name))
  }

  // The faults since the last sample are added once, under this maneuver and the time between them.
  spec names = old @threads.critical_names
  spec known = rules.threads_after(names, old @samples)
  spec since = When { maneuver, span: Span { from: old @last_taken.from, to: sample.taken.to } }
  claim @threads.faults
    == old @threads.faults + sample.threads.filter_map(reading => seen_fault(known, reading, since))

  // A memory change in the same sample gets the same maneuver and time.
  claim @memory.history.starts_with(old @memory.history)
  claim every seen in @memory.history[(old @memory.history).size..] { seen.when == since }

  // What's new in this sample may have happened at any time since the last one began.
  span = Span { from: @last_taken.from, to: sample.taken.to }
  when = When { maneuver, span }
  if not @maneuvers.has(maneuver) { @work.begin(maneuver, @threads.latest, @last_taken) }
  @threads.observe(sample.threads, when)
  prove every who: Identity {
    (any seen in @threads.faults { seen.thread == who })
      == ((any seen in old @threads.faults { seen.thread == who })
        or rules.shows_fault(known, sample, who))
  }

  @work.observe(maneuver, @threads.latest, sample.taken)
  @activity.observe(@demands.stall_limits, @threads.latest, sample.idle, sample.taken, when)
  @memory.observe(sample.memory, when)
  @maneuvers.get_or_insert(maneuver, span).to = span.to
  @sample_count += 1
  @longest_span = max(@longest_span, span.to - span.from)
  @last_taken = sample.taken
  proof rules.faults_with_next(names, @samples, sample)
  proof rules.roles_with_next(names, @samples, sample)
  proof rules.ends_and_stops_with_next(names, @samples, sample)
  prove @activity.pulses == rules.pulses_after(names, @demands, @samples + [sample])
  proof rules.stalls_with_next(names, @demands, @samples, sample)
  @samples = proof_only(@samples + [sample])
}

// Why a script stopped before its end. Only a process that the checker started tells how it ended.
pub type Cutoff =
  | process_ended(how: Text?)
  | interrupted
  | unreadable(Text)
  | step_failed(line: Size, why: Text)

// `maneuver` is none in the warmup.
pub data Unfinished { maneuver: Text?, cutoff: Cutoff }

// `findings` is none if the warmup never ended.
pub data Run { findings: Findings?, unfinished: Unfinished? }

pub table Verdict | title: Str     | exit_code: u8 {
  passed          | "PASS"         | 0
  failed          | "FAIL"         | 1
  inconclusive    | "INCONCLUSIVE" | 3
}

// Whether no critical thread is in doubt. This checks `has_thread_in_doubt`, so it can't call that.
spec fn are_all_accounted_for(found: Findings) -> Bool {
  found.threads.missing.size == 0
    and found.shortfalls.size == 0
    and found.threads.vanished.size == 0
    and found.threads.stops.size == 0
    and found.activity.stalls.size == 0
}

pub fn Run.verdict(self) -> Verdict {
  claim result
    == if @findings is some(found) {
      rules.verdict_on(
        found.threads.critical_names,
        found.demands,
        found.memory.rule,
        found.samples,
        @unfinished is none,
      )
    } else {
      :inconclusive
    }

  claim if @findings is some(found) {
    if found.threads.late_faults().size > 0 { result == :failed }
  }

  // Nothing else fails a run but memory that wasn't locked, and only if no thread is in doubt.
  claim if result == :failed {
    @findings is some(found)
      and (found.threads.late_faults().size > 0
        or (found.memory.first_breach is not none and are_all_accounted_for(found)))
  }

  // And it does fail a run that finished with no thread in doubt, even if it had gaps.
  claim if @findings is some(found) and found.threads.late_faults().size == 0 {
    (result == :failed)
      == (@unfinished is none
        and found.memory.first_breach is not none
        and are_all_accounted_for(found))
  }

  claim (result == :passed)
    == (@unfinished is none
      and @findings is some(found)
      and found.threads.late_faults().size == 0
      and are_all_accounted_for(found)
      and found.memory.first_breach is none
      and found.activity.unread.size == 0
      and not found.memory.has_gap)

  seen = @findings else return :inconclusive

  // A fault that was seen stands, whatever else went unseen.
  if not seen.threads.late_faults().is_empty() { return :failed }
  if seen.has_thread_in_doubt() or @unfinished is not none { return :inconclusive }

  // This comes after those doubts, since they may mean that the wrong process was watched.
  if seen.memory.first_breach is not none { return :failed }
  if seen.memory.has_gap or not seen.activity.unread.is_empty() { :inconclusive } else { :passed }
}

// A thread can't fault while it's absent, stopped or stalled, so its lack of faults shows nothing.
fn Findings.has_thread_in_doubt(self) -> Bool {
  not @threads.missing.is_empty()
    or not @shortfalls.is_empty()
    or not @threads.vanished.is_empty()
    or not @threads.stops.is_empty()
    or not @activity.stalls.is_empty()
}
