// Whether strikes that weren't seen could change a pairing.
//
// The pairs keep their order, so one strike more can move a whole treble along by a place.
import ./mat { Time }
import ./pairing

// The times from `first` to `last`, inclusive.
pub data Period { first: Int, last: Int }

pub fn Period.meets(self, first: Int, last: Int) -> Bool { max(@first, first) <= min(@last, last) }

// The parts of these periods that are from `first` to `last`.
pub fn within(periods: [Period], first: Int, last: Int) -> List<Period> {
  claim result.is_empty() == every period in periods { not period.meets(first, last) }

  periods
    .filter(period => period.meets(first, last))
    .map(period => Period { first: max(period.first, first), last: min(period.last, last) })
}

// The times that are known, in order, and the periods that could hold any number of others.
pub data Times { seen: List<Int>, unseen: List<Period> }

// Whether the due time at this position could have a partner, when it has none among those seen.
pub fn could_be_paired(due: Times, actual: Times, position: Size, window_ms: Time) -> Bool {
  // It has its best chance with every unseen repeat, and no unseen strike in the step.
  repeats = nearest(actual.unseen, due.seen, window_ms)
  pairing.pair(due.seen, (actual.seen + repeats).sorted(), window_ms)[position] is not none
}

// Whether the due time at this position could lose the partner that it has among those seen.
pub fn could_be_parted(
  due: Times,
  actual: Times,
  position: Size,
  partner: Size,
  window_ms: Time,
) -> Bool {
  // Later originals and earlier repeats pull its partner one way, and the rest pull it the other.
  [true, false].any(has_later_originals => {
    (all_due, at) = due.filled(position, has_later_originals, actual.seen, window_ms)
    (all_actual, found) = actual.filled(partner, not has_later_originals, due.seen, window_ms)
    pairing.pair(all_due, all_actual, window_ms)[at] != found
  })
}

// Adds unseen times on one side of a seen one, and also returns where that one then is.
fn Times.filled(
  self,
  position: Size,
  is_after: Bool,
  targets: [Int],
  window_ms: Time,
) -> (List<Int>, Size) {
  time = @seen[position]
  if is_after {
    later = nearest(within(@unseen, time, Int.max_value()), targets, window_ms)
    return ((@seen + later).sorted(), position)
  }

  earlier = nearest(within(@unseen, Int.min_value(), time), targets, window_ms)
  ((@seen + earlier).sorted(), position + earlier.size)
}

// For each target, the nearest time to it in each period that meets its window. No other time there
// would make it a better partner.
fn nearest(periods: [Period], targets: [Int], window_ms: Time) -> List<Int> {
  periods.flat_map(period => {
    from = targets.partition_point(time => time + window_ms < period.first)
    to = targets.partition_point(time => time - window_ms <= period.last)
    targets[from..to].map(time => time.clamp(period.first, period.last))
  })
}
