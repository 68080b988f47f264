// Joins a thread's late faults that came close together, so that a steady leak is one entry.
import ./procfs { Faults }
import ./threads { Identity, LateFault }
import ./timeline { Span, are_oldest_first }

// One or more of a thread's entries. `total` reads as the first does, but it runs to the end of the
// last, and its counts are the sums. `spans` has each entry's own time.
pub data Chain { total: LateFault, spans: List<Span> }

// What an entry or a chain puts down to one thread in one maneuver.
spec fn share_of(late: LateFault, who: Identity, maneuver: Text) -> Faults {
  if late.thread == who and late.when.maneuver == maneuver { late.faults } else { Faults {} }
}

spec fn spans_of(chains: [Chain], who: Identity) -> [Span] {
  chains.filter(chain => chain.total.thread == who).flat_map(chain => chain.spans)
}

// Its time runs from the start of its first entry to the end of its last, with no long gap.
spec fn is_unbroken(chain: Chain, max_gap: Duration?) -> Bool {
  chain.spans.size > 0
    and chain.total.when.span.from == chain.spans[0].from
    and chain.total.when.span.to == chain.spans[chain.spans.size - 1].to
    and every at in 1..chain.spans.size {
      max_gap is some(gap) and chain.spans[at].from - chain.spans[at - 1].to <= gap
    }
}

// Whether a thread's chain ended only for a new maneuver, or for a gap that was too long.
spec fn are_kept_apart(chains: [Chain], gap: Duration) -> Bool {
  every at, chain in chains {
    if chains[..at].last_where(other => other.total.thread == chain.total.thread)
        is some(previous) {
      previous.total.when.maneuver != chain.total.when.maneuver
        or chain.total.when.span.from - previous.total.when.span.to > gap
    }
  }
}

// Each chain stands where its first entry stood. With no `max_gap`, nothing is joined.
pub fn join(entries: [LateFault], max_gap: Duration?) -> List<Chain> {
  // No fault is lost, counted twice, or moved to another thread or maneuver.
  claim every who: Identity, maneuver: Text {
    result.sum(chain => share_of(chain.total, who, maneuver).minor)
        == entries.sum(entry => share_of(entry, who, maneuver).minor)
      and result.sum(chain => share_of(chain.total, who, maneuver).major)
        == entries.sum(entry => share_of(entry, who, maneuver).major)
  }

  // A thread's chains have just its own entries' times, each once and in order.
  claim every who: Identity {
    spans_of(result, who)
      == entries.filter(entry => entry.thread == who).map(entry => entry.when.span)
  }

  claim if are_oldest_first(entries.map(entry => entry.when.span)) {
    every chain in result { are_oldest_first(chain.spans) }
  }

  claim every chain in result { is_unbroken(chain, max_gap) }
  claim if max_gap is some(gap) { are_kept_apart(result, gap) }
  claim if max_gap is none {
    result.size == entries.size and every at, entry in entries {
      result[at].total == entry and result[at].spans == [entry.when.span]
    }
  }

  var chains = List<Chain>()
  var latest = Map<Identity, Size>()  // where each thread's latest chain is
  for done, entry in entries {
    invariant every who: Identity {
      latest.get(who) == chains.find_last_where(chain => chain.total.thread == who)
    }

    invariant every who: Identity, maneuver: Text {
      chains.sum(chain => share_of(chain.total, who, maneuver).minor)
          == entries[..done].sum(each => share_of(each, who, maneuver).minor)
        and chains.sum(chain => share_of(chain.total, who, maneuver).major)
          == entries[..done].sum(each => share_of(each, who, maneuver).major)
    }

    invariant every who: Identity {
      spans_of(chains, who)
        == entries[..done].filter(each => each.thread == who).map(each => each.when.span)
    }

    invariant if are_oldest_first(entries.map(each => each.when.span)) {
      every chain in chains {
        are_oldest_first(chain.spans) and every span in chain.spans {
          every later in done..entries.size { span.from <= entries[later].when.span.from }
        }
      }
    }

    invariant if max_gap is some(gap) { are_kept_apart(chains, gap) }

    if latest.get(entry.thread) is some(at) and chains[at].is_continued_by(entry, max_gap) {
      spec before = chains
      chains[at].add(entry)
      proof latest_chain_grows(before, chains, at, entry)
    } else {
      latest[entry.thread] = chains.size
      chains.push(Chain { total: entry, spans: [entry.when.span] })
    }
  }

  chains
}

// A chain is shown under one maneuver, so it can't take in the faults of the next.
fn Chain.is_continued_by(self, entry: LateFault, max_gap: Duration?) -> Bool {
  max_gap is some(gap)
    and entry.when.maneuver == @total.when.maneuver
    and entry.when.span.from - @total.when.span.to <= gap
}

fn Chain.add(edit self, entry: LateFault) {
  @total.faults.add(entry.faults)
  @total.when.span.to = entry.when.span.to
  @spans.push(entry.when.span)
}

// An entry that's added to its thread's latest chain comes after all of that thread's others.
proof fn latest_chain_grows(before: [Chain], after: [Chain], at: Int, entry: LateFault) {
  require before.find_last_where(chain => chain.total.thread == entry.thread) == at
  require after.size == before.size
  require after[..at] == before[..at] and after[at + 1..] == before[at + 1..]
  require after[at].total.thread == entry.thread
  require after[at].spans == before[at].spans + [entry.when.span]
  claim every who: Identity {
    spans_of(after, who)
      == spans_of(before, who) + if who == entry.thread { [entry.when.span] } else { [] }
  } by {
    spans_around(before, at, who)
    spans_around(after, at, who)
    prove spans_of(before[at + 1..], entry.thread) == []
  }
}

proof fn spans_around(chains: [Chain], at: Int, who: Identity) {
  require 0 <= at < chains.size
  claim spans_of(chains, who)
    == spans_of(chains[..at], who)
      + (if chains[at].total.thread == who { chains[at].spans } else { [] })
      + spans_of(chains[at + 1..], who)

  prove chains == chains[..at] + [chains[at]] + chains[at + 1..]
}
