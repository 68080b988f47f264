// Joins a thread's late faults that came close together, so that a steady leak is one entry.
import ./threads { Identity, LateFault }
import ./timeline { Span }

// One or more of a thread's entries. `total` reads as the first does, but it runs to the end of the
// last, and its counts are the sums. `spans` has each entry's own time.
pub data Chain { total: LateFault, spans: List<Span> }

// Each chain stands where its first entry stood. With no `max_gap`, nothing is joined.
pub fn join(entries: [LateFault], max_gap: Duration?) -> List<Chain> {
  var chains = List<Chain>()
  var latest = Map<Identity, Size>()  // where each thread's latest chain is
  for entry in entries {
    if latest.get(entry.thread) is some(at) and chains[at].is_continued_by(entry, max_gap) {
      chains[at].add(entry)
    } else {
      latest[entry.thread] = chains.size
      chains.push(Chain { total: entry, spans: [entry.when.span] })
    }
  }

  chains
}

// A chain is shown under one maneuver, so it can't take in the faults of the next.
fn Chain.is_continued_by(self, entry: LateFault, max_gap: Duration?) -> Bool {
  max_gap is some(gap)
    and entry.when.maneuver == @total.when.maneuver
    and entry.when.span.from - @total.when.span.to <= gap
}

fn Chain.add(edit self, entry: LateFault) {
  @total.faults.add(entry.faults)
  @total.when.span.to = entry.when.span.to
  @spans.push(entry.when.span)
}
