// What a timing is worth. This is written from the rules, and shares no helper with the code.
part of scoring

pub spec fn total_score(dance: Comparison, timing: Timing) -> Int {
  sure_step(dance).sum(strike => {
    score_among(other_foot(dance, strike), dance.window_ms, dance.due_with(strike.start, timing))
  })
}

pub spec fn on_time_count(dance: Comparison, timing: Timing) -> Int {
  sure_step(dance).count(strike => {
    has_within(other_foot(dance, strike), dance.late_ms, dance.due_with(strike.start, timing))
  })
}

// It's on the other foot and in the window, and no sure strike on its foot outside the step is
// nearer to when the original is due.
pub spec fn is_nearest_repeat(
  dance: Comparison,
  strike: Strike,
  original: Strike,
  due: Int,
) -> Bool {
  strike.foot != original.foot
    and (strike.start - due).abs() <= dance.window_ms
    and every start in sure_starts(dance, strike.foot) {
      (start - due).abs() >= (strike.start - due).abs()
    }
}

// The strikes that aren't doubtful.
pub spec fn all_sure(dance: Comparison) -> [Strike] {
  dance.strikes.filter(strike => dance.is_sure_by_rule(strike))
}

pub spec fn sure_step(dance: Comparison) -> [Strike] {
  all_sure(dance).filter(strike => dance.from <= strike.start < dance.to)
}

// The starts of the sure strikes that are on the other foot from this one, outside the step.
spec fn other_foot(dance: Comparison, strike: Strike) -> [Time] {
  sure_starts(dance, if strike.foot == :left { :right } else { :left })
}

spec fn sure_starts(dance: Comparison, foot: Foot) -> [Time] {
  all_sure(dance)
    .filter(other => other.foot == foot and not (dance.from <= other.start < dance.to))
    .map(other => other.start)
}

// The window less the distance to the nearest start, or 0 if that's negative.
spec fn score_among(starts: [Time], window_ms: Int, due: Int) -> Int {
  claim result >= 0 and every start in starts { result >= window_ms - (start - due).abs() }
  claim result == 0 or any start in starts { result == window_ms - (start - due).abs() }

  last = starts.last() else return 0
  max(score_among(starts[..starts.size - 1], window_ms, due), window_ms - (last - due).abs())
}

spec fn has_within(starts: [Time], reach_ms: Int, due: Int) -> Bool {
  any start in starts { (start - due).abs() <= reach_ms }
}

// Doubtful strikes can be added, moved or taken away, in the step or anywhere else, and no score
// changes.
pub proof fn doubtful_strikes_score_nothing(a: Comparison, b: Comparison, timing: Timing) {
  require a.from == b.from, a.to == b.to, a.window_ms == b.window_ms, a.late_ms == b.late_ms
  require all_sure(a) == all_sure(b)

  claim total_score(a, timing) == total_score(b, timing)
  claim on_time_count(a, timing) == on_time_count(b, timing)

  prove sure_step(a) == sure_step(b)
  prove sure_starts(a, :left) == sure_starts(b, :left)
  prove sure_starts(a, :right) == sure_starts(b, :right)
}
