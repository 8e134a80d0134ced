// Helpers that make dances as lists of strikes, for the tests of comparing and of the search.
import random
import ./mat { Cell, Time }
import ./mirror { Comparison }
import ./strike { Foot, Strike }
import ./timing { Timing }

pub fn tap(start: Time, foot: Foot, peak: Size = 100) -> Strike {
  Strike { start, end: start + 20, foot, cell: Cell { column: 0, row: 0 }, peak }
}

// The step is from 1 s to 2 s, and the repeat follows it.
pub fn comparing(strikes: [Strike]) -> Comparison {
  Comparison {
    strikes: strikes.sorted_by(strike => strike.start),
    stuck: Set(),
    recorded_from: 0,
    recorded_to: 4000,
    from: 1000,
    to: 2000,
    timing: Timing { repeat: 2000 },
    window_ms: 150,
    late_ms: 30,
    weak_percent: 70,
  }
}

// The same in miniature, so that a slow model can try every timing. The step is from 100 to 200 ms.
pub fn miniature(strikes: [Strike]) -> Comparison {
  Comparison {
    ..comparing(strikes),
    recorded_to: 500,
    from: 100,
    to: 200,
    timing: Timing { repeat: 200 },
    window_ms: 4,
    late_ms: 1,
  }
}

// A step, and up to two rough repeats of it, before or after it and at various paces. They may
// overlap it. Some strikes are left out or uncertain, and the recording's ends may cut it close.
pub fn rough_dance(seed: u32) -> Comparison {
  var rng = random.new(seed)
  (given, beat_ms) = ([0, 15, 185, 200, 200, 215][rng.below(6)], [1, 5, 10][rng.below(3)])
  step = List.filled_by(rng.below(11), _ => {
    tap(100 + beat_ms * rng.below(100 / beat_ms), [Foot.left, :right][rng.below(2)])
  })

  var strikes = copy step
  for _ in 0..[0, 1, 1, 1, 2, 2][rng.below(6)] {
    (repeat, percent) = (given - 12 + rng.below(25), [100, 88 + rng.below(25)][rng.below(2)])
    for strike in step {
      start = repeat + (strike.start - 100) * percent / 100 + [0, 0, 0, 0, -1, 2][rng.below(6)]
      if start >= 0 and rng.below(10) > 0 { strikes.push(tap(start, strike.foot.mirrored())) }
    }
  }

  for edit strike in strikes {
    if rng.below(15) == 0 { strike.foot = :uncertain }
    strike.end = if rng.below(15) == 0 { none } else { strike.start + 2 }
  }

  starts = strikes.map(strike => strike.start)
  Comparison {
    ..miniature(strikes),
    recorded_from: min(starts.min() else 0, min(given, 100)),
    recorded_to: max(starts.max() else 0, max(given, 200)) + 2 + rng.below(3),
    timing: Timing { repeat: given },
    window_ms: [2, 4, 4, 15][rng.below(4)],
  }
}
