// Which timing a search has to choose, and when it has to refuse. This is written from the rules,
// and shares no helper with the code.
part of search

spec fn Search.is_best(self, best: Timing) -> Bool {
  @tries(best) and every other: Timing {
    if @tries(other) and other != best { @beats(best, other) }
  }
}

spec fn Search.tries(self, timing: Timing) -> Bool {
  @tries_pace(timing.pace)
    and @rough.recorded_from <= timing.repeat <= @rough.recorded_to
    and @off_time(timing) <= 2 * @reach_ms
}

// It would be tried, if the recording had started sooner.
spec fn Search.is_before_recording(self, timing: Timing) -> Bool {
  @tries_pace(timing.pace)
    and timing.repeat < @rough.recorded_from
    and @off_time(timing) <= 2 * @reach_ms
}

spec fn Search.is_unbeaten_before_recording(self, best: Timing) -> Bool {
  every other: Timing {
    if @is_before_recording(other) { @score(other) <= @score(best) }
  }
}

spec fn Search.tries_pace(self, pace: Pace) -> Bool {
  if @tries_several_paces() {
    900 <= pace.per_mille <= 1100
  } else {
    pace.per_mille == if @is_pace_given { @rough.timing.pace.per_mille } else { 1000 }
  }
}

spec fn Search.tries_several_paces(self) -> Bool {
  not @is_pace_given and sure_step(@rough).size >= 6
}

// Ties go to the pace nearest 100, the lower pace, the time nearest the given one, and the earlier.
spec fn Search.beats(self, a: Timing, b: Timing) -> Bool {
  if @score(a) != @score(b) { return @score(a) > @score(b) }
  if off_pace(a) != off_pace(b) { return off_pace(a) < off_pace(b) }
  if a.pace != b.pace { return a.pace.per_mille < b.pace.per_mille }
  if @off_time(a) != @off_time(b) { return @off_time(a) < @off_time(b) }
  a.repeat < b.repeat
}

spec fn Search.score(self, timing: Timing) -> Int { total_score(@rough, timing) }

spec fn Search.off_time(self, timing: Timing) -> Int {
  (timing.repeat - @rough.timing.repeat).abs()
}

spec fn off_pace(timing: Timing) -> Int { (timing.pace.per_mille - 1000).abs() }

// These count all of the step's strikes, doubtful or not.
spec fn Search.are_counts(self, best: Timing, on_time: Int, strike_count: Int) -> Bool {
  on_time == on_time_count(@rough, best) and strike_count == @step_size()
}

spec fn Search.step_size(self) -> Int {
  @rough.strikes.count(strike => @rough.from <= strike.start < @rough.to)
}

spec fn Search.is_a_repeat(self, best: Timing) -> Bool {
  2 * on_time_count(@rough, best) > @step_size()
    and @off_time(best) <= @reach_ms
    and (not @tries_several_paces() or 900 < best.pace.per_mille < 1100)
}

spec fn Search.is_true(self, why: Misfit, best: Timing) -> Bool {
  match why {
    :few_on_time(on_time, count) => @are_counts(best, on_time, count) and 2 * on_time <= count
    :beyond_reach(given, reach_ms) =>
      given == @rough.timing.repeat and reach_ms == @reach_ms and @off_time(best) > reach_ms
    :extreme_pace => @tries_several_paces() and best.pace.per_mille is 900 | 1100
  }
}

spec fn Search.is_rival(self, other: Timing, best: Timing) -> Bool {
  strike = sure_step(@rough).first() else return false
  due = @rough.due_with(strike.start, best)
  @tries(other)
    and 100 * @score(other) >= 90 * @score(best)
    and (@rough.due_with(strike.start, other) - due).abs() > @rough.window_ms
}

// Whether it's a stray: a sure strike of the step that may be the repeat's.
spec fn Search.is_stray(self, strike: Strike, best: Timing) -> Bool {
  step = sure_step(@rough)
  step.has(strike)
    and (@is_during_repeat(strike, best) or any original in step {
      due = @rough.due_with(original.start, best)
      is_nearest_repeat(@rough, strike, original, due)
    })
}

// From when the step's first strike is due to when its last is, sure or not.
spec fn Search.is_during_repeat(self, strike: Strike, best: Timing) -> Bool {
  step = @rough.strikes.filter(other => @rough.from <= other.start < @rough.to)
  (some(first), some(last)) = (step.first(), step.last()) else return false
  @rough.due_with(first.start, best) <= strike.start <= @rough.due_with(last.start, best)
}

// It's the last stray if the repeat comes before the step, and otherwise the first.
spec fn Search.clears_strays(self, stray: Strike, to_move: Bound, best: Timing) -> Bool {
  (to_move == :from) == (best.repeat < @rough.from) and every other: Strike {
    if @is_stray(other, best) {
      if to_move == :from { other.start <= stray.start } else { stray.start <= other.start }
    }
  }
}
