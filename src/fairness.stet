// What a dancer may be told. This is written from the rules, and shares no helper with the code.
part of mirror

spec fn Comparison.is_fair(self, finding: Finding) -> Bool {
  strike = @strikes.get(finding.position) else return false
  due = @when_due(strike.start)
  match finding.outcome {
    :uncertain => @has_cause_for_doubt(strike)
    :missing => @is_sure_by_rule(strike) and @hides_no_repeat(strike, due, @window_ms)
    :repeated(repeat) => @strikes.get(repeat.position) is some(again)
      and @is_sure_by_rule(strike)
      and @may_repeat(again, strike)
      and repeat.is_late == (again.start > due + @late_ms)
      and repeat.is_weak == (100 * again.peak < @weak_percent * strike.peak)
      // Until it has lifted, its greatest force may be still to come.
      and (not repeat.is_weak or again.end is not none)
      and (not (repeat.is_late or repeat.is_weak)
        or @hides_no_repeat(strike, due, (again.start - due).abs()))
  }
}

// A strike is only called missing, or given a repeat that's farther from its time than another, if
// that other one stands in for a different strike of the step, or may do so.
spec fn Comparison.overlooks_nothing(self, finding: Finding, findings: [Finding]) -> Bool {
  strike = @strikes.get(finding.position) else return false
  due = @when_due(strike.start)
  every at, other in @strikes {
    is_better = match finding.outcome {
      :uncertain => false
      :missing => true
      :repeated(repeat) => @strikes.get(repeat.position) is some(again)
        and (other.start - due).abs() < (again.start - due).abs()
    }

    if is_better and @may_repeat(other, strike) {
      any taker in findings { @may_use(taker, at) }
    }
  }
}

spec fn Comparison.may_use(self, finding: Finding, position: Int) -> Bool {
  match finding.outcome {
    :missing => false
    :repeated(repeat) => repeat.position == position
    :uncertain => @strikes.get(finding.position) is some(strike)
      and @strikes.get(position) is some(other)
      and @may_repeat(other, strike)
  }
}

spec fn Comparison.when_due(self, time: Int) -> Int { @due_with(time, @timing) }

// The repeat's time plus (time - from) × pace, to the nearest millisecond, halves up.
pub spec fn Comparison.due_with(self, time: Int, timing: Timing) -> Int {
  thousandths = (time - @from) * timing.pace.per_mille
  timing.repeat
    + thousandths.floor_div(1000)
    + if thousandths.floor_mod(1000) >= 500 { 1 } else { 0 }
}

// Its foot is known, and neither end of the recording cut it short.
pub spec fn Comparison.is_sure_by_rule(self, strike: Strike) -> Bool {
  strike.foot != :uncertain
    and @recorded_from < strike.start
    and (strike.end is not none or strike.start + @window_ms <= @recorded_to)
}

// Whether `other` is a sure strike on the other foot, outside the step and within the window.
spec fn Comparison.may_repeat(self, other: Strike, strike: Strike) -> Bool {
  @is_sure_by_rule(other)
    and ((strike.foot, other.foot) is (:left, :right) | (:right, :left))
    and not (@from <= other.start < @to)
    and (other.start - @when_due(strike.start)).abs() <= @window_ms
}

// Whether any repeat within `reach` of its time would have been plainly seen.
spec fn Comparison.hides_no_repeat(self, strike: Strike, due: Int, reach: Int) -> Bool {
  not @may_miss_repeat(strike.foot, due - reach, due + reach)
}

// Whether a repeat of this foot's strike could land between these times, and not be plainly seen.
spec fn Comparison.may_miss_repeat(self, foot: Foot, first: Int, last: Int) -> Bool {
  other_foot: Foot = if foot == :left { :right } else { :left }
  first <= @recorded_from or @recorded_to < last or @may_conceal(other_foot, first, last)
}

// Whether a doubtful strike could be this foot's between these times, or could hide
// one. An uncertain contact can hide one whenever it's down, unless it's stuck.
spec fn Comparison.may_conceal(self, foot: Foot, first: Int, last: Int) -> Bool {
  @may_pass_for_speck(foot, first, last) or any at, other in @strikes {
    lands = not @is_sure_by_rule(other) and first <= other.start <= last
    if other.foot == :uncertain {
      lands or (not @stuck.has(at) and lasts(other, last, first))
    } else {
      lands and other.foot == foot
    }
  }
}

// Whether a tap of this foot could land between these times, and be part of a speck only because
// it was soft or the recording ended.
spec fn Comparison.may_pass_for_speck(self, foot: Foot, first: Int, last: Int) -> Bool {
  lands = any speck in @soft_taps + @unfinished_specks {
    (speck.foot == foot or speck.foot == :uncertain)
      and @recorded_from < speck.start
      and first <= speck.start <= last
  }

  lands or any speck in @unfinished_specks {
    speck.foot == :uncertain and speck.start <= last and @recorded_to < last + @window_ms
  }
}

// Whether it has landed by one time, and hasn't lifted by another.
spec fn lasts(strike: Strike, landed_by: Int, down_at: Int) -> Bool {
  strike.start <= landed_by and (strike.end is none or (strike.end is some(end) and down_at < end))
}

// It's doubtful, or something unseen can reach its run. Or what may be its repeat is weak so
// far, and hasn't lifted.
spec fn Comparison.has_cause_for_doubt(self, strike: Strike) -> Bool {
  not @is_sure_by_rule(strike) or @has_doubt_near_run(strike) or any other in @strikes {
    @may_repeat(other, strike)
      and other.end is none
      and 100 * other.peak < @weak_percent * strike.peak
  }
}

// However closely its run is bounded, a strike could go unseen within reach of it.
spec fn Comparison.has_doubt_near_run(self, strike: Strike) -> Bool {
  every first in @from..=strike.start, last in strike.start..@to {
    if @cuts_no_run(strike.foot, first, last) { @is_in_reach_of_doubt(strike.foot, first, last) }
  }
}

// Whether this moment of the step is due within two windows of when this period is.
spec fn Comparison.is_due_near(self, time: Int, first: Int, last: Int) -> Bool {
  @when_due(first) - 2 * @window_ms <= @when_due(time) <= @when_due(last) + 2 * @window_ms
}

// A run is one foot's sure strikes in the step, each due within two windows of the next. So this
// period of the step holds whole runs if that foot has none that near on either side.
spec fn Comparison.cuts_no_run(self, foot: Foot, first: Int, last: Int) -> Bool {
  every strike in @strikes {
    is_near = @is_due_near(strike.start, first, last)
    if is_near
        and strike.foot == foot
        and @is_sure_by_rule(strike)
        and @from <= strike.start < @to {
      first <= strike.start <= last
    }
  }
}

// This foot could strike unseen at a moment of the step that's due near this period, or the other
// could within one window of when the period is due.
spec fn Comparison.is_in_reach_of_doubt(self, foot: Foot, first: Int, last: Int) -> Bool {
  @may_miss_repeat(foot, @when_due(first) - @window_ms, @when_due(last) + @window_ms)
    or any time in @from..@to {
      @is_due_near(time, first, last) and @may_conceal(foot, time, time)
    }
}
