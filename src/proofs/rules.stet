// How each rule's answer changes with one more sample, which is what `Findings.observe` needs.
part of rules

pub proof fn faults_with_next(names: [Text], samples: [Sample], next: Sample) {
  require samples.size > 0
  claim every who: Identity {
    has_faulted(names, samples + [next], who)
      == (has_faulted(names, samples, who) or shows_fault(threads_after(names, samples), next, who))
  }
}

pub proof fn roles_with_next(names: [Text], samples: [Sample], next: Sample) {
  claim every who: Identity {
    is_ever_critical(names, samples + [next], who)
      == (is_ever_critical(names, samples, who)
        or shows_critical(threads_after(names, samples + [next]), who))
  }
}

pub proof fn ends_and_stops_with_next(names: [Text], samples: [Sample], next: Sample) {
  require samples.size > 0
  claim has_vanished_thread(names, samples + [next])
    == (has_vanished_thread(names, samples)
      or shows_vanishing(names, threads_after(names, samples), next))
  claim has_stopped_thread(names, samples + [next])
    == (has_stopped_thread(names, samples) or shows_stop(threads_after(names, samples + [next])))
}

pub proof fn stalls_with_next(names: [Text], demands: Demands, samples: [Sample], next: Sample) {
  require samples.size > 0

  spec pulses = pulses_after(names, demands, samples + [next])
  claim every who: Identity {
    has_stalled(names, demands, samples + [next], who)
      == (has_stalled(names, demands, samples, who) or shows_stall(pulses, who))
  }

  claim has_unread_thread(names, demands, samples + [next])
    == (has_unread_thread(names, demands, samples) or shows_unread(pulses))
}
