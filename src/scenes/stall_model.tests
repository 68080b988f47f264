// Compares the checker with a model that keeps every sample, and tries every pair of them. Sample k
// is taken at k times 10 ms. Thread 41 is always named steer, and thread 42 may take that name or
// drop it, or end.
import server/scenarios { write_file }
import ../report { section_of }
import ./stage { pass_time, remove_thread, set_cycles, set_thread, watch, with_process }

type Deed = rest | cycle | take_name | drop_name | end
data Tick { first_cycles: Bool, second: Deed }
type Ticks = List<Tick> where it.size <= 16

type Name = steer | log
data Worker { name: Name, cycles: Int = 1, has_ended: Bool = false }

type History {
  samples: List<List<Worker>>,
  // Each sample's maneuver, and whether that excuses the threads.
  maneuvers: List<(Text, Bool)> = [("warmup", true)],
}

// Once the ticks are over, both threads either hang or run in every tick.
fn History.new(ticks: [Tick], hangs: Bool) -> History {
  var now: List<Worker> = [Worker { name: :steer }, Worker { name: :log }]
  var samples: List<List<Worker>> = [now]
  for at in 0..30 {
    tick = ticks.get(at)
      else Tick { first_cycles: not hangs, second: if hangs { :rest } else { :cycle } }
    if tick.first_cycles { now[0].cycles += 1 }
    match tick.second {
      :rest => {}
      :cycle => now[1].cycles += 1
      :take_name => now[1].name = :steer
      :drop_name => now[1].name = :log
      :end => now[1].has_ended = true
    }

    samples.push(now)
  }

  History { samples }
}

fn History.is_critical(self, who: Int, at: Int) -> Bool {
  not @samples[at][who].has_ended and @samples[..at + 1].any(sample => sample[who].name == :steer)
}

// The pairs of samples up to the latest that both show this thread critical, earliest first.
fn History.pairs(self, who: Int) -> List<(Int, Int)> {
  var pairs = List<(Int, Int)>()
  for to in 0..@maneuvers.size {
    for from in 0..=to {
      if @is_critical(who, from) and @is_critical(who, to) { pairs.push((from, to)) }
    }
  }

  pairs
}

fn History.cycles(self, who: Int, from: Int, to: Int) -> Int {
  @samples[to][who].cycles - @samples[from][who].cycles
}

// The limit is 20 ms.
fn History.first_stall(self, who: Int) -> (Int, Int)? {
  copy @pairs(who).first_where(((from, to)) => {
    to - from > 2
      and @cycles(who, from, to) == 0
      and not @maneuvers[from + 1..to + 1].any(maneuver => maneuver.1)
  })
}

fn History.is_awaited(self, who: Int, steps_end: Int) -> Bool {
  @is_critical(who, @maneuvers.size - 1)
    and @first_stall(who) is none
    and not @pairs(who).any(((from, to)) => from >= steps_end and @cycles(who, from, to) > 0)
}

fn time_text(ticks: Int) -> Text { "0.{(ticks * 10).zero_pad(3)}" }

// Plays a maneuver whose steps take 20 ms, and returns its rows in the table of work.
fn History.play(edit self, name: Str, is_idle: Bool) -> List<Text> {
  start = @maneuvers.size - 1
  for _ in 0..2 { @maneuvers.push((name, is_idle)) }
  while not is_idle and [0, 1].any(who => @is_awaited(who, start + 2)) {
    @maneuvers.push((name, is_idle))
  }

  [0, 1].filter_map(who => {
    pairs = @pairs(who).filter(pair => pair.0 >= start)
    cycles = try pairs.map(((from, to)) => @cycles(who, from, to)).max()
    rests = pairs.filter(((from, to)) => @cycles(who, from, to) == 0)
    gap = try rests.map(((from, to)) => to - from).max()
    "{name} steer (thread {41 + who}) {cycles} 0.{cycles.zero_pad(3)} s {time_text(gap)} s"
  })
}

fn set_workers(workers: [Worker]) {
  for who, worker in workers {
    set_thread(41 + who, worker.name.name, 100)
    set_cycles(41 + who, worker.cycles)
    if worker.has_ended { remove_thread(41 + who) }
  }
}

test "stalls, extra time and work agree with a model that tries every pair of samples" (
  ticks: Ticks,
  hangs: Bool,
  idle: [Bool; 3],
) with scenarios {
  var history = History.new(ticks, hangs)
  var script = "critical steer\nactive 20ms steer\nwarmup\n", rows = List<Text>()
  for at, name in ["a", "b", "c"] {
    script.add("maneuver {name}\n{if idle[at] { "idle steer" } else { "" }}\nwait 20ms\n")
    rows.append(history.play(name, idle[at]))
  }

  stalls = [0, 1].filter_map(who => {
    (from, to) = try history.first_stall(who)
    "  steer (thread {41 + who}) stalled at {time_text(from)}-{time_text(to)} s, "
      + "during \"{history.maneuvers[to].0}\"."
  })

  last = history.maneuvers.size - 1
  has_vanished = history.samples[last][1].has_ended and not history.pairs(1).is_empty()
  with_process(() => {
    write_file("course", script)
    set_workers(history.samples[0])
    result = watch(_ => {
      pass_time(5ms)
      for sample in history.samples[1..last + 1] {
        set_workers(sample)
        pass_time(10ms)
      }
    })

    expect result.exit_code == if has_vanished or not stalls.is_empty() { 3 } else { 0 }
    expect result.stdout.lines()
        .filter(line => line.contains(" stalled "))
        .map(line => copy line)
        .sorted()
      == stalls
    expect section_of(result.stdout, "Work of critical threads")[1..]
        .map(line => line.words().list().join(" "))
      == rows
  })
}
