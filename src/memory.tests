import ./samples { region }
import ./timeline { Span }

const turn = When { maneuver: "turn", span: Span { from: 0ms, to: 10ms } }

fn is_breach(rule: LockRule, regions: [Region]) -> Bool {
  Memory.new(rule, :regions(regions)).first_breach is not none
}

test "one unlocked region breaks only the stricter rule" {
  regions = [region(1, 2), region(2, 3, :unlocked)]
  expect is_breach(:everything, regions) and not is_breach(:something, regions)
}

test "guard pages and regions that can't be locked needn't be" {
  guard = Region { ..region(3, 4, :unlocked), access: "---p" }
  expect not is_breach(:everything, [
    region(1, 2, each(:locked, :on_touch)),
    region(2, 3, :exempt),
    guard,
  ])
}

test "a program that has locked nothing it can use breaks either rule" {
  rule = each(LockRule.all)
  expect is_breach(rule, []) and is_breach(rule, [region(1, 2, each(:unlocked, :exempt))])
  expect is_breach(rule, [Region { ..region(1, 2), access: "---p" }])
}

test "locking again doesn't undo a breach" {
  var memory = Memory.new(:everything, :regions([region(1, 3)]))
  memory.observe(:regions([region(1, 2), region(2, 3, :unlocked)]), turn)
  memory.observe(:regions([region(1, 3)]), turn)
  expect memory.first_breach == Breach { when: turn, exposed: [region(2, 3, :unlocked)] }
}

test "a sample that couldn't be read leaves a gap, and isn't a breach" {
  var memory = Memory.new(:everything, each(:gone, :unreadable("denied")))
  memory.observe(:regions([region(1, 3)]), turn)
  expect memory.has_gap and memory.first_breach is none
}

// Maps one more page in each sample. The samples begin this many milliseconds apart.
fn growing_memory(gaps: [u8]) -> Memory {
  var memory = Memory.new(:everything, :regions([region(0, 1)])), time = 0ms
  for i, gap in gaps {
    span = Span { from: time, to: time + gap * 1ms + 1ms }
    memory.observe(:regions([region(0, i + 2)]), When { maneuver: "turn", span })
    time += gap * 1ms
  }

  memory
}

fn Memory.changes_near(self, spans: [Span], reach: Duration) -> List<SeenChange> {
  @find_changes_near(spans, reach).flat_map(stretch => stretch.positions()).map(at => @history[at])
}

test "the changes near a span are just those within reach of it" (
  gaps: List<u8>,
  at: u8,
  length: u8,
  reach: u8,
) {
  memory = growing_memory(gaps)
  fault = Span { from: at * 1ms, to: at * 1ms + length * 1ms }
  expect memory.history.size == gaps.size
  expect memory.changes_near([fault], reach * 1ms)
    == memory.history.filter(seen => seen.when.span.distance_to(fault) <= reach * 1ms)
}

test "the changes near several spans are those within reach of any, each once" (
  gaps: List<u8>,
  times: List<(u8, u8)>,
  reach: u8,
) {
  memory = growing_memory(gaps)
  faults = times
    .sorted_by(time => time.0)
    .map(((at, length)) => Span { from: at * 4ms, to: at * 4ms + length * 1ms })
  expect memory.changes_near(faults, reach * 1ms) == memory.history.filter(seen => {
    faults.any(fault => seen.when.span.distance_to(fault) <= reach * 1ms)
  })
}

test "the reach for some changes is the distance of the furthest of the nearest" (
  gaps: List<u8>,
  at: u8,
  length: u8,
) {
  memory = growing_memory(gaps)
  fault = Span { from: at * 4ms, to: at * 4ms + length * 1ms }
  count = each(1, 5)
  expect memory.reach_for(count, fault)
    == memory.history.map(seen => seen.when.span.distance_to(fault)).sorted().get(count - 1)
}
