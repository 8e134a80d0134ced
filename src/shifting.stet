// Whether strikes that weren't seen could change a pairing.
//
// The pairs keep their order, so one strike more can move a whole treble along by a place.
import ./mat { Time }
import ./pairing

// The times from `first` to `last`, inclusive.
pub data Span { first: Int, last: Int }

pub fn Span.meets(self, first: Int, last: Int) -> Bool { max(@first, first) <= min(@last, last) }

// The parts of these spans that are from `first` to `last`.
pub fn within(spans: [Span], first: Int, last: Int) -> List<Span> {
  claim result.is_empty() == every span in spans { not span.meets(first, last) }

  spans
    .filter(span => span.meets(first, last))
    .map(span => Span { first: max(span.first, first), last: min(span.last, last) })
}

// The times that are known, in order, and the spans that could hold any number of others.
pub data Times { seen: List<Int>, unseen: List<Span> }

// Whether the due time at this position could have a partner, when it has none among those seen.
pub fn could_be_paired(due: Times, actual: Times, position: Size, window_ms: Time) -> Bool {
  // It has its best chance with every unseen repeat, and no unseen rival.
  repeats = nearest(actual.unseen, due.seen, window_ms)
  pairing.pair(due.seen, (actual.seen + repeats).sorted(), window_ms)[position] is not none
}

// Whether the due time at this position could lose the partner that it has among those seen.
pub fn could_be_parted(
  due: Times,
  actual: Times,
  position: Size,
  partner: Size,
  window_ms: Time,
) -> Bool {
  // Later rivals and earlier repeats pull its partner one way, and the rest pull it the other.
  [true, false].any(has_later_rivals => {
    (all_due, at) = due.filled(position, has_later_rivals, actual.seen, window_ms)
    (all_actual, found) = actual.filled(partner, not has_later_rivals, due.seen, window_ms)
    pairing.pair(all_due, all_actual, window_ms)[at] != found
  })
}

// Adds unseen times on one side of a seen one, and also returns where that one then is.
fn Times.filled(
  self,
  position: Size,
  is_after: Bool,
  targets: [Int],
  window_ms: Time,
) -> (List<Int>, Size) {
  time = @seen[position]
  if is_after {
    later = nearest(within(@unseen, time, Int.max_value()), targets, window_ms)
    return ((@seen + later).sorted(), position)
  }

  earlier = nearest(within(@unseen, Int.min_value(), time), targets, window_ms)
  ((@seen + earlier).sorted(), position + earlier.size)
}

// For each target, the nearest time to it in each span that meets its window. No other time there
// would make it a better partner.
fn nearest(spans: [Span], targets: [Int], window_ms: Time) -> List<Int> {
  spans.flat_map(span => {
    from = targets.partition_point(time => time + window_ms < span.first)
    to = targets.partition_point(time => time - window_ms <= span.last)
    targets[from..to].map(time => time.clamp(span.first, span.last))
  })
}
