// The bench script, which names the critical threads and lists the warmup and the maneuvers.
import time
import ./memory { LockRule }
import ./names { kept_part }

pub type Action =
  | wait(Duration)
  // Writes a line to the program's input.
  | send(Text)
  // Waits for the program to print a line that has this text in it.
  | await(limit: Duration, text: Text)
  // Runs a shell command to its end.
  | shell(Text)

pub data Step { line: Size, action: Action }

// `idle` has the names whose threads this maneuver excuses from their `active` lines.
pub data Maneuver { name: Text, idle: List<Text> = [], steps: List<Step> }

// What a script asks of its critical threads, by their names, besides that they take no faults.
pub data Demands {
  thread_counts: Map<Text, Int> = Map(),
  stall_limits: Map<Text, Duration> = Map(),
}

pub data Script {
  critical_names: List<Text>,
  demands: Demands = Demands {},
  lock_rule: LockRule = :everything,
  warmup: List<Step>,
  maneuvers: List<Maneuver>,
}

pub table Problem | message: Str {
  unknown_word    | "this line doesn't begin with a word that a script can have"
  no_argument     | "something has to follow this word"
  alike_name      | "Linux keeps only the first 15 bytes of a thread's name, and an earlier name has these"
  bad_lock_rule   | "expected `lock all` or `lock some`"
  bad_count       | "expected a whole number from 1 up and then a name, as in `threads 2 wheel`"
  bad_active      | "expected a time limit and then a name, as in `active 50ms steering`"
  short_limit     | "this limit has to be at least twice `--interval`"
  not_critical    | "no `critical` line gives this name"
  repeated        | "an earlier line of this kind has this name"
  misplaced_idle  | "this has to come after a `maneuver` line, before its first step"
  not_active      | "no `active` line gives this name"
  late_setting    | "this has to come before `warmup`"
  before_warmup   | "this has to come after `warmup`"
  bad_warmup      | "`warmup` comes once, on a line of its own"
  same_name       | "an earlier maneuver has this name"
  bad_duration    | "expected a length of time above zero, such as 250ms or 2s"
  bad_await       | "expected a time limit and then some text, as in `await 5s ready`"
  no_wait         | "this has to end with a step that waits, or there's no time to watch it"
  no_critical     | "the script names no critical thread"
  no_maneuver     | "the script has no maneuver"
}

// `line` is none for a problem with the script as a whole.
pub data Invalid { line: Size?, problem: Problem }

type Parser {
  interval: Duration,
  script: Script = Script { critical_names: [], warmup: [], maneuvers: [] },
  line: Size = 0,
  // The line on which the warmup or the latest maneuver began.
  heading: Size? = none,
  // The line and the name of each demand, since its `critical` line may come later.
  demanded: List<(Size, Text)> = [],
}

spec fn have_distinct_names(maneuvers: [Maneuver]) -> Bool {
  every later in 0..maneuvers.size {
    every earlier in 0..later { maneuvers[earlier].name != maneuvers[later].name }
  }
}

spec fn can_be_told_apart(critical_names: [Text]) -> Bool {
  every a in critical_names {
    every b in critical_names {
      if a.bytes.first_items(15) == b.bytes.first_items(15) { a == b }
    }
  }
}

// `interval` is the pause between two samples.
pub fn parse(text: Str, interval: Duration) -> Script {
  // A script that watched nothing would pass whatever the program did.
  claim if succeeds { result.critical_names.size > 0 and result.maneuvers.size > 0 }

  // A maneuver's name is all that ties a fault to it.
  claim if succeeds { have_distinct_names(result.maneuvers) }

  // No thread can have two of its critical names.
  claim if succeeds { can_be_told_apart(result.critical_names) }

  var parser = Parser { interval }
  for index, line in text.lines() {
    parser.line = index + 1
    if not line.is_blank() and not line.trim().starts_with("#") { parser.add_line(line.trim()) }
  }

  parser.check_demanded_names()
  parser.end_section()
  if parser.script.critical_names.is_empty() { fail Invalid { line: none, problem: :no_critical } }
  if parser.script.maneuvers.is_empty() { fail Invalid { line: none, problem: :no_maneuver } }
  parser.script
}

pub fn Script.steps(self) -> List<Step> {
  @warmup + @maneuvers.flat_map(maneuver => maneuver.steps)
}

pub fn Script.awaited_texts(self) -> List<Text> {
  var texts = List<Text>()
  for step in @steps() {
    if step.action is :await(_, text) { texts.push(text) }
  }

  texts
}

// Splits a trimmed line into its first word and the rest.
fn first_word(line: Str) -> (Str, Str) {
  end = line.find_in(blank) else line.size
  (line[..end], line[end..].trim())
}

const blank = ascii_set(" \t")

fn Parser.check(self, holds: Bool, problem: Problem) {
  if not holds { fail Invalid { line: @line, problem } }
}

fn Parser.add_line(edit self, line: Str) {
  (word, rest) = first_word(line)
  match word {
    "critical" => {
      @check(@heading is none, :late_setting)
      @check(not rest.is_empty(), :no_argument)
      @check(
        @script.critical_names.all(name => name == rest or kept_part(name) != kept_part(rest)),
        :alike_name,
      )
      @script.critical_names.push_unique(rest)
    }
    "threads" => @add_thread_count(rest)
    "active" => @add_stall_limit(rest)
    "lock" => {
      @check(@heading is none, :late_setting)
      @check(rest == "all" or rest == "some", :bad_lock_rule)
      @script.lock_rule = if rest == "all" { :everything } else { :something }
    }
    "warmup" => {
      @check(@heading is none and rest.is_empty(), :bad_warmup)
      @heading = @line
    }
    "maneuver" => {
      @check(@heading is not none, :before_warmup)
      @end_section()
      @check(not rest.is_empty(), :no_argument)
      @check(not @script.maneuvers.any(maneuver => maneuver.name == rest), :same_name)
      @script.maneuvers.push(Maneuver { name: rest, steps: [] })
      @heading = @line
    }
    "idle" => @add_idle(rest)
    "wait" => @add_step(:wait(@duration(rest)))
    "send" => @add_step(:send(rest))
    "await" => {
      (limit, text) = first_word(rest)
      @check(not text.is_empty(), :bad_await)
      @add_step(:await(@duration(limit), text))
    }
    "shell" => {
      @check(not rest.is_empty(), :no_argument)
      @add_step(:shell(rest))
    }
    else => fail Invalid { line: @line, problem: :unknown_word }
  }
}

fn Parser.add_thread_count(edit self, text: Str) {
  @check(@heading is none, :late_setting)
  (digits, name) = first_word(text)
  count = digits.parse_digits(10) else fail Invalid { line: @line, problem: :bad_count }
  @check(count >= 1 and not name.is_empty(), :bad_count)
  @check(not @script.demands.thread_counts.has(name), :repeated)
  @script.demands.thread_counts[name] = count
  @demanded.push((@line, name))
}

fn Parser.add_stall_limit(edit self, text: Str) {
  @check(@heading is none, :late_setting)
  (length, name) = first_word(text)
  @check(not name.is_empty(), :bad_active)
  limit = @duration(length)
  @check(limit >= @interval * 2, :short_limit)
  @check(not @script.demands.stall_limits.has(name), :repeated)
  @script.demands.stall_limits[name] = limit
  @demanded.push((@line, name))
}

fn Parser.add_idle(edit self, name: Str) {
  @check(@script.maneuvers.last() is some(latest) and latest.steps.is_empty(), :misplaced_idle)
  @check(not name.is_empty(), :no_argument)
  @check(@script.demands.stall_limits.has(name), :not_active)
  at = @script.maneuvers.size - 1
  @check(not @script.maneuvers[at].idle.has(name), :repeated)
  @script.maneuvers[at].idle.push(name)
}

fn Parser.check_demanded_names(self) {
  for (line, name) in @demanded {
    if not @script.critical_names.has(name) { fail Invalid { line, problem: :not_critical } }
  }
}

fn Parser.duration(self, text: Str) -> Duration {
  if time.parse_duration(text) is some(length) and length > 0s { return length }
  fail Invalid { line: @line, problem: :bad_duration }
}

fn Parser.add_step(edit self, take action: Action) {
  @check(@heading is not none, :before_warmup)
  step = Step { line: @line, action }
  if edit @script.maneuvers.last() is some(maneuver) {
    maneuver.steps.push(step)
  } else {
    @script.warmup.push(step)
  }
}

// A maneuver that took no time would pass whatever the program did, and the faults that a last
// `send` caused would be put down to the next maneuver. But a warmup may be empty, for a program
// that's already warm.
fn Parser.end_section(self) {
  is_cut_short = if @script.maneuvers.last() is some(maneuver) {
    maneuver.steps.is_empty() or ends_with_send(maneuver.steps)
  } else {
    ends_with_send(@script.warmup)
  }

  if is_cut_short { fail Invalid { line: @heading, problem: :no_wait } }
}

fn ends_with_send(steps: [Step]) -> Bool { steps.last() is some(step) and step.action is :send(_) }
