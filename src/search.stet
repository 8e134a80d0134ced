// Finds the time and the pace of a step's repeat, from a rough time.

part choice, proofs/search

import ./mat { Time }
import ./mirror { Comparison }
import ./pace { Pace, same_pace }
import ./scoring { Scorer, sure_step, is_nearest_repeat, on_time_count, total_score }
import ./shifting { Period }
import ./strike { Strike }
import ./timing { Timing }

pub data Search {
  rough: Comparison,    // It has the given time, and the given pace or else 100.
  reach_ms: Time,       // How far the repeat may be from the given time.
  is_pace_given: Bool,  // If so, no other is tried.
} where is_pace_given or rough.timing.pace == same_pace

// The comparison at the best timing, and how many of all the step's strikes are on time in it.
pub data Found { comparison: Comparison, on_time: Size, strike_count: Size }

pub type Refusal =
  | before_recording(best: Timing, recorded_from: Time)
  | no_repeat(best: Timing, why: Misfit, first_uncertain: Time?)
  | more_than_one(best: Timing, rival: Timing)
  | inside_step(best: Timing, stray: Strike, to_move: Bound)

// The step's ends.
pub type Bound = from | to

pub type Misfit =
  | few_on_time(on_time: Size, strike_count: Size)
  | beyond_reach(given: Time, reach_ms: Time)
  | extreme_pace

const fastest_tried = Pace { per_mille: 900 }
const slowest_tried = Pace { per_mille: 1100 }

// With fewer sure strikes than this, some pace would fit by chance.
const strikes_for_a_pace = 6

data Scored { timing: Timing, total: Int }

pub fn Search.find(self) -> Found {
  require @rough.recorded_from <= @rough.timing.repeat <= @rough.recorded_to
  proved require @rough.is_sorted()

  claim if succeeds {
    best = result.comparison.timing

    // It only gives the best timing, and never one that should be refused.
    @is_best(best)
      and @is_unbeaten_before_recording(best)
      and @is_a_repeat(best)
      and (every other: Timing { not @is_rival(other, best) })
      and (every strike: Strike { not @is_stray(strike, best) })
      and @are_counts(best, result.on_time, result.strike_count)
      // The comparison is the one that would be made by hand with that timing.
      and identical(result.comparison, Comparison { ..@rough, timing: best })
  }

  // It never refuses without the reason that it gives.
  claim if fails :before_recording(early, _) {
    @is_before_recording(early) and every other: Timing {
      if @tries(other) { @score(other) < @score(early) }
    }
  }

  claim if fails :no_repeat(best, why, _) { @is_best(best) and @is_true(why, best) }
  claim if fails :more_than_one(best, rival) {
    @is_best(best) and @is_a_repeat(best) and @is_rival(rival, best)
  }

  claim if fails :inside_step(best, stray, to_move) {
    @is_best(best)
      and @is_a_repeat(best)
      and (every other: Timing { not @is_rival(other, best) })
      and @is_stray(stray, best)
      and @clears_strays(stray, to_move, best)
  }

  // A better fit before the recording comes before the other refusals.
  claim if fails :no_repeat(best, _, _) | :more_than_one(best, _) | :inside_step(best, _, _) {
    @is_unbeaten_before_recording(best)
  }

  scorer = @scorer_between(@rough.recorded_from, @rough.recorded_to)
    else panic("the given time is in the recording")
  paces = @paces(scorer.step.size)
  best = @best_where(scorer, paces, _ => true) else panic("the given time is always tried")
  found = Found {
    comparison: Comparison { ..@rough, timing: best.timing },
    on_time: scorer.on_time(best.timing),
    strike_count: @rough.strikes.count(strike => @rough.is_in_step(strike)),
  }

  @check_not_before_recording(paces, best)
  @check_is_a_repeat(paces, found)
  @check_has_no_rival(scorer, paces, best)
  @check_has_no_stray(scorer, best.timing)
  found
}

// Scores the times from `first` to `last` that are within twice the reach, if there are any.
// Looking past the reach shows when what's within it is only the edge of a better fit.
fn Search.scorer_between(self, first: Int, last: Int) -> Scorer? {
  proved require @rough.is_sorted()

  given = @rough.timing.repeat
  (earliest, latest) = (max(given - 2 * @reach_ms, first), min(given + 2 * @reach_ms, last))
  if earliest > latest { none } else { Scorer(@rough, earliest, latest) }
}

fn Search.check_not_before_recording(self, paces: [Pace], best: Scored) {
  proved require @rough.is_sorted() and best.total == @score(best.timing)
  proved require every pace: Pace { paces.has(pace) == @tries_pace(pace) }
  claim if succeeds { @is_unbeaten_before_recording(best.timing) }
  claim if fails refusal {
    refusal is :before_recording(early, _)
      and @is_before_recording(early)
      and @score(early) > best.total
      and every other: Timing {
        if @is_before_recording(other) and other != early { @beats(early, other) }
      }
  }

  scorer = @scorer_between(Int.min_value(), @rough.recorded_from - 1) else return
  if @best_where(scorer, paces, _ => true) is some(early) and early.total > best.total {
    fail Refusal.before_recording(early.timing, @rough.recorded_from)
  }
}

fn Search.check_is_a_repeat(self, paces: [Pace], found: Found) {
  (best, given) = (found.comparison.timing, @rough.timing.repeat)
  why: Misfit = if 2 * found.on_time <= found.strike_count {
    :few_on_time(found.on_time, found.strike_count)
  } else if (best.repeat - given).abs() > @reach_ms {
    :beyond_reach(given, @reach_ms)
  } else if paces.size > 1 and (best.pace == fastest_tried or best.pace == slowest_tried) {
    :extreme_pace
  } else {
    return
  }

  fail Refusal.no_repeat(best, why, @first_uncertain())
}

// A rival is another timing that's nearly as good, and isn't just the best one nudged a little.
fn Search.check_has_no_rival(self, scorer: Scorer, paces: [Pace], best: Scored) {
  proved require identical(scorer.comparison, @rough)

  opening = scorer.step[0]
  due = scorer.due(opening, best.timing)
  elsewhere = @best_where(scorer, paces, timing => {
    (scorer.due(opening, timing) - due).abs() > @rough.window_ms
  })

  if elsewhere is some(rival) and 10 * rival.total >= 9 * best.total {
    fail Refusal.more_than_one(best.timing, rival.timing)
  }
}

// It names the stray that the step's end has to be moved past to leave them all out.
fn Search.check_has_no_stray(self, scorer: Scorer, best: Timing) {
  proved require identical(scorer.comparison, @rough) and @rough.is_sorted()

  strays = @strays(scorer, best)
  (stray, to_move) = if best.repeat < @rough.from {
    (strays.last(), Bound.from)
  } else {
    (strays.first(), Bound.to)
  }

  if stray is some(strike) { fail Refusal.inside_step(best, strike, to_move) }
}

// The step's sure strikes that may be the repeat's, in order.
fn Search.strays(self, scorer: Scorer, best: Timing) -> List<Strike> {
  proved require identical(scorer.comparison, @rough) and @rough.is_sorted()
  claim every strike: Strike { result.has(strike) == @is_stray(strike, best) }
  claim every j in 0..result.size, i in 0..j { result[i].start <= result[j].start }

  step = @rough.strikes.filter(strike => @rough.is_in_step(strike))
  due = Period { first: scorer.due(step[0], best), last: scorer.due(step[step.size - 1], best) }

  // Every sure strike lies between those two, so it's due between them too.
  prove every j in 0..step.size, i in 0..j { step[i].start <= step[j].start }
  prove every original in scorer.step { step.has(original) and original.foot != :uncertain }
  prove every original in scorer.step {
    step[0].start <= original.start <= step[step.size - 1].start
  }

  prove every j in 0..scorer.step.size, i in 0..j { scorer.step[i].start <= scorer.step[j].start }
  scorer.step.filter(strike => @may_be_the_repeats(scorer, strike, best, due))
}

// `due` runs from when the step's first strike is due to when its last is.
fn Search.may_be_the_repeats(
  self,
  scorer: Scorer,
  strike: Strike,
  best: Timing,
  due: Period,
) -> Bool {
  proved require identical(scorer.comparison, @rough) and scorer.step.has(strike)
  proved require @is_during_repeat(strike, best) == (due.first <= strike.start <= due.last)
  proved require every original in scorer.step {
    due.first <= @rough.due_with(original.start, best) <= due.last
  }

  claim result == @is_stray(strike, best)

  if due.first <= strike.start <= due.last { return true }

  // Most strikes are outside every window, and needn't be tried against each.
  due.first - @rough.window_ms <= strike.start <= due.last + @rough.window_ms
    and scorer.step.any(original => {
      scorer.could_repeat(strike, original, scorer.due(original, best))
    })
}

// When the first uncertain strike lands, in the step or within its length after the given time.
fn Search.first_uncertain(self) -> Time? {
  Comparison { strikes, from, to, timing, .. } = @rough
  first = strikes.first_where(strike => {
    strike.foot == :uncertain
      and (@rough.is_in_step(strike) or 0 <= strike.start - timing.repeat <= to - from)
  })

  first?.start
}

fn Search.paces(self, sure_count: Size) -> List<Pace> {
  proved require sure_count == sure_step(@rough).size
  claim (result.size > 1) == @tries_several_paces()
  claim every pace: Pace { result.has(pace) == @tries_pace(pace) }

  if @is_pace_given or sure_count < strikes_for_a_pace { return [@rough.timing.pace] }
  count = slowest_tried.per_mille - fastest_tried.per_mille + 1
  paces = List.filled_by(count, i => Pace { per_mille: fastest_tried.per_mille + i })
  prove every pace: Pace {
    if @tries_pace(pace) { paces[pace.per_mille - 900] == pace }
  }

  paces
}

// The best of the timings that are wanted, if any is.
fn Search.best_where(
  self,
  scorer: Scorer,
  paces: [Pace],
  is_wanted: pure fn(Timing) -> Bool,
) -> Scored? {
  proved require identical(scorer.comparison, @rough)
  claim if result is some(Scored { timing, total }) {
    is_among(timing, scorer, paces) and is_wanted(timing) and total == @score(timing)
  }

  claim every other: Timing {
    if is_among(other, scorer, paces) and is_wanted(other) { @is_no_worse(result, other) }
  }

  var best: Scored? = none
  for at, pace in paces {
    invariant if best is some(Scored { timing, total }) {
      is_among(timing, scorer, paces) and is_wanted(timing) and total == @score(timing)
    }

    invariant every other: Timing {
      if is_among(other, scorer, paces[..at]) and is_wanted(other) { @is_no_worse(best, other) }
    }

    for i, total in scorer.totals(pace) {
      invariant if best is some(leader) {
        is_among(leader.timing, scorer, paces)
          and is_wanted(leader.timing)
          and leader.total == @score(leader.timing)
      }

      invariant every other: Timing {
        is_done = is_among(other, scorer, paces[..at])
          or (other.pace == pace and scorer.first <= other.repeat < scorer.first + i)
        if is_done and is_wanted(other) { @is_no_worse(best, other) }
      }

      scored = Scored { timing: Timing { repeat: scorer.first + i, pace }, total }
      if best is some(leader) and @rank(leader) <= @rank(scored) { continue }
      if is_wanted(scored.timing) { best = scored }
    }
  }

  best
}

// The least is the best.
fn Search.rank(self, scored: Scored) -> (Int, Int, Int, Int, Int) {
  Timing { repeat, pace } = scored.timing
  off_pace = (pace.per_mille - same_pace.per_mille).abs()
  (-scored.total, off_pace, pace.per_mille, (repeat - @rough.timing.repeat).abs(), repeat)
}
