// When things happened. Every time is measured from the end of warmup.

// Sampling can't give the moment of an event, only that it came between two readings.
pub data Span { from: Duration, to: Duration }

// A sample is taken wherever one maneuver gives way to the next, so no span belongs to two.
pub data When { maneuver: Text, span: Span }

// The time between two spans, which is zero if they meet.
pub fn Span.distance_to(self, other: Span) -> Duration {
  max(0s, max(other.from - @to, @from - other.to))
}

pub spec fn are_oldest_first(spans: [Span]) -> Bool {
  every later in 0..spans.size {
    every earlier in 0..later { spans[earlier].from <= spans[later].from }
  }
}
