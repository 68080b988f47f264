// Follows a process's memory from the end of warmup, and checks that it's locked.
import ./changes { Change }
import ./procfs { Region }
import ./timeline { Span, When, are_oldest_first }

// How much of its memory the program has to lock.
pub type LockRule = everything | something

// What one sample found. It's `gone` if no thread lived long enough for its memory to be read.
pub type Snapshot = regions(List<Region>) | gone | unreadable(Text)

// The regions that were exposed in a sample that broke the rule. `when` is none at the end of
// warmup.
pub data Breach { when: When?, exposed: List<Region> }

pub data SeenChange { change: Change, when: When }

pub type Memory {
  pub readonly rule: LockRule,
  // The regions in the first and the latest sample that could read them.
  pub readonly first: List<Region>? = none,
  pub readonly latest: List<Region>? = none,
  pub readonly history: List<SeenChange> = [],  // oldest first
  pub readonly first_breach: Breach? = none,
  // Whether some sample couldn't read the regions, and the first error that was to blame.
  pub readonly has_gap: Bool = false,
  pub readonly read_error: Text? = none,
}

// Nothing can touch a region with no access, such as the guard below a stack.
fn is_usable(region: Region) -> Bool { not region.access.starts_with("---") }

// Whether the kernel may take away pages that the program can use.
pub fn is_exposed(region: Region) -> Bool { is_usable(region) and region.lock == :unlocked }

fn LockRule.is_met_by(self, regions: [Region]) -> Bool {
  has_lock = regions.any(region => is_usable(region) and region.lock is :locked | :on_touch)
  match self {
    :everything => has_lock and not regions.any(is_exposed)
    :something => has_lock
  }
}

pub spec fn is_locked_enough(rule: LockRule, snapshot: Snapshot) -> Bool {
  :regions(regions) = snapshot else return false
  (any region in regions {
    not region.access.starts_with("---") and (region.lock == :locked or region.lock == :on_touch)
  })
    and (rule == :something
      or every region in regions { region.lock != :unlocked or region.access.starts_with("---") })
}

pub spec fn is_seen_unlocked(rule: LockRule, snapshot: Snapshot) -> Bool {
  snapshot is :regions(_) and not is_locked_enough(rule, snapshot)
}

pub spec fn Memory.is_spotless(self) -> Bool { @first_breach is none and not @has_gap }

// Starts from the sample that ends warmup.
pub fn Memory.new(rule: LockRule, take baseline: Snapshot) -> Memory {
  claim result.rule == rule and result.is_spotless() == is_locked_enough(rule, old baseline)
  claim (result.first_breach is not none) == is_seen_unlocked(rule, old baseline)

  // The warmup's changes aren't kept, and the next sample is compared with this one.
  claim result.history.is_empty()
  claim if old baseline is :regions(regions) {
    result.latest == regions
  } else {
    result.latest is none
  }

  var memory = Memory { rule }
  memory.record(baseline, none)
  memory
}

pub fn Memory.observe(edit self, take snapshot: Snapshot, when: When) {
  // One sample that's unlocked or unread is enough, and no later one makes up for it.
  claim @rule == old @rule
  claim @is_spotless() == ((old self).is_spotless() and is_locked_enough(@rule, old snapshot))

  // A sample that couldn't be read isn't held against the program.
  claim (@first_breach is not none)
    == ((old @first_breach) is not none or is_seen_unlocked(@rule, old snapshot))

  // What differs from the last readable sample is added to the history, under this sample's time.
  claim if old snapshot is :regions(regions) {
    @latest == regions
      and if old @latest is some(earlier) {
        @history
          == old @history
            + changes.between(earlier, regions).map(change => SeenChange { change, when })
      } else {
        @history == old @history
      }
  } else {
    @latest == old @latest and @history == old @history
  }

  @record(snapshot, when)
}

fn Memory.record(edit self, take snapshot: Snapshot, take when: When?) {
  match take snapshot {
    :regions(regions) => {
      if @first_breach is none and not @rule.is_met_by(regions) {
        @first_breach = Breach { when, exposed: regions.filter(is_exposed) }
      }

      if @latest is some(earlier) and when is some(time) {
        @history.append(changes.between(earlier, regions)
          .map(change => SeenChange { change, when: time }))
      }

      if @first is none { @first = regions }
      @latest = regions
    }
    :gone => @has_gap = true
    :unreadable(why) => {
      @has_gap = true
      if @read_error is none { @read_error = why }
    }
  }
}

// A span begins with one sample and ends with the next, so neither end ever goes back.
pub spec fn is_in_time_order(history: [SeenChange]) -> Bool {
  every later in 0..history.size {
    every earlier in 0..later {
      history[earlier].when.span.from <= history[later].when.span.from
        and history[earlier].when.span.to <= history[later].when.span.to
    }
  }
}

// The positions in the history of the nearest few changes, and how many are near in all.
pub data Nearby { nearest: List<Int>, count: Int }

// Counts the changes within `reach` of any of these faults, which have to be oldest first, and
// picks the `wanted` that are nearest to the first. Spans of neighboring samples meet, so those
// from that fault's own sample come before the rest.
pub fn Memory.nearby(self, faults: [Span], reach: Duration, wanted: Size) -> Nearby {
  stretches = @find_changes_near(faults, reach)
  count = stretches.sum(stretch => stretch.size())
  if count == 0 { return Nearby { nearest: [], count } }

  // Thousands of changes may be near each of a million faults, so only the closest are sorted.
  first = faults[0]
  candidates = if @reach_for(wanted, first) is some(enough) and enough <= reach {
    @find_changes_near(faults[..1], enough)
  } else {
    stretches
  }

  var nearest = candidates.flat_map(stretch => stretch.positions())
  nearest.sort_by(
    at => (@history[at].when.span.distance_to(first), @history[at].when.span != first)
  )
  nearest.truncate(wanted)
  Nearby { nearest, count }
}

spec fn Memory.is_near_any(self, at: Int, spans: [Span], reach: Duration) -> Bool {
  @history.get(at) is some(seen) and any span in spans {
    span.from - reach <= seen.when.span.to and seen.when.span.from <= span.to + reach
  }
}

// The positions in the history from `start` up to `end`.
pub data Stretch { start: Int, end: Int }

fn Stretch.size(self) -> Int { @end - @start }
fn Stretch.positions(self) -> List<Int> { List.filled_by(@size(), at => @start + at) }

// Finds the changes that were seen within `reach` of any of these spans, before it or after it,
// each once and in order. The spans have to be oldest first.
pub fn Memory.find_changes_near(self, spans: [Span], reach: Duration) -> List<Stretch> {
  claim if is_in_time_order(@history) and are_oldest_first(spans) {
    every at: Int {
      (any stretch in result { stretch.start <= at < stretch.end })
        == @is_near_any(at, spans, reach)
    }
  }

  claim every stretch in result { stretch.start < stretch.end }
  claim every i in 1..result.size { result[i - 1].end <= result[i].start }

  var found = List<Stretch>(), searched = 0
  for done, span in spans {
    invariant if is_in_time_order(@history) {
      every at in 0..searched {
        at < @history.size
          and any earlier in spans[..done] { @history[at].when.span.from <= earlier.to + reach }
      }
    }

    start = @history.partition_point(seen => seen.when.span.to < span.from - reach)
    end = @history.partition_point(seen => seen.when.span.from <= span.to + reach)
    fresh = Stretch { start: max(start, searched), end }
    if fresh.size() > 0 { found.push(fresh) }

    searched = max(searched, end)
  }

  found
}

// The least reach that has `count` changes within it of this span, or none if there aren't so many.
fn Memory.reach_for(self, count: Size, span: Span) -> Duration? {
  // The changes only get further away on either side of this one.
  middle = @history.partition_point(seen => seen.when.span.to < span.from)
  around = @history[..middle].last_items(count).map(seen => seen.when.span.distance_to(span))
    + @history[middle..].first_items(count).map(seen => seen.when.span.distance_to(span))
  around.sorted().get(count - 1)
}

// Adds up the sizes of the usable regions that have this kind of lock.
pub fn total_bytes(regions: [Region], lock: procfs.Lock) -> Int {
  regions.sum(region => if is_usable(region) and region.lock == lock {
    region.end - region.start
  } else {
    0
  })
}
