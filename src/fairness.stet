// What a dancer may be told. This is written from the rules, and shares no helper with the code.
part of mirror

spec fn Comparison.is_fair(self, finding: Finding) -> Bool {
  strike = @strikes.get(finding.position) else return false
  due = strike.start + @repeat - @from
  match finding.outcome {
    :uncertain => @has_cause_for_doubt(strike)
    :missing => @is_trusted(strike) and @hides_no_repeat(strike, due, @window_ms)
    :repeated(repeat) => @strikes.get(repeat.position) is some(again)
      and @is_trusted(strike)
      and @may_repeat(again, strike)
      and repeat.is_late == (again.start > due + @late_ms)
      and repeat.is_weak == (100 * again.peak < @weak_percent * strike.peak)
      // Until it has lifted, its greatest force may be still to come.
      and (not repeat.is_weak or again.end is not none)
      and (not (repeat.is_late or repeat.is_weak)
        or @hides_no_repeat(strike, due, (again.start - due).abs()))
  }
}

// A strike is only called missing, or given a repeat that's farther from its time than another, if
// that other one stands in for a different strike of the step, or may do so.
spec fn Comparison.overlooks_nothing(self, finding: Finding, findings: [Finding]) -> Bool {
  strike = @strikes.get(finding.position) else return false
  due = strike.start + @repeat - @from
  every at, other in @strikes {
    is_better = match finding.outcome {
      :uncertain => false
      :missing => true
      :repeated(repeat) => @strikes.get(repeat.position) is some(again)
        and (other.start - due).abs() < (again.start - due).abs()
    }

    if is_better and @may_repeat(other, strike) {
      any rival in findings { @may_use(rival, at) }
    }
  }
}

spec fn Comparison.may_use(self, finding: Finding, position: Int) -> Bool {
  match finding.outcome {
    :missing => false
    :repeated(repeat) => repeat.position == position
    :uncertain => @strikes.get(finding.position) is some(strike)
      and @strikes.get(position) is some(other)
      and @may_repeat(other, strike)
  }
}

// Its foot is known, and neither end of the recording cut it short.
spec fn Comparison.is_trusted(self, strike: Strike) -> Bool {
  strike.foot != :uncertain
    and @recorded_from < strike.start
    and (strike.end is not none or strike.start + @window_ms <= @recorded_to)
}

// Whether `other` is a trusted strike on the other foot, outside the step and within the window.
spec fn Comparison.may_repeat(self, other: Strike, strike: Strike) -> Bool {
  @is_trusted(other)
    and ((strike.foot, other.foot) is (:left, :right) | (:right, :left))
    and not (@from <= other.start < @to)
    and (other.start - (strike.start + @repeat - @from)).abs() <= @window_ms
}

// Whether a strike that landed within `reach` of this time would have been seen to land.
spec fn Comparison.has_recorded(self, time: Int, reach: Int) -> Bool {
  @recorded_from < time - reach and time + reach <= @recorded_to
}

// Whether any repeat within `reach` of its time would have been plainly seen.
spec fn Comparison.hides_no_repeat(self, strike: Strike, due: Int, reach: Int) -> Bool {
  not @may_miss_repeat(strike.foot, due - reach, due + reach)
}

// Whether a repeat of this foot's strike could land between these times, and not be plainly seen.
spec fn Comparison.may_miss_repeat(self, foot: Foot, first: Int, last: Int) -> Bool {
  other_foot: Foot = if foot == :left { :right } else { :left }
  first <= @recorded_from or @recorded_to < last or @may_conceal(other_foot, first, last)
}

// Whether a strike that can't be trusted could be this foot's between these times, or could hide
// one. An uncertain contact can hide one whenever it's down, unless it's stuck.
spec fn Comparison.may_conceal(self, foot: Foot, first: Int, last: Int) -> Bool {
  any at, other in @strikes {
    lands = not @is_trusted(other) and first <= other.start <= last
    if other.foot == :uncertain {
      lands or (not @stuck.has(at) and lasts(other, last, first))
    } else {
      lands and other.foot == foot
    }
  }
}

// Whether it has landed by one time, and hasn't lifted by another.
spec fn lasts(strike: Strike, landed_by: Int, down_at: Int) -> Bool {
  strike.start <= landed_by and (strike.end is none or (strike.end is some(end) and down_at < end))
}

// Part of some strike's window wasn't recorded, or in the step or within a window of the repeat, an
// uncertain contact that isn't stuck is on the mat or a strike that can't be trusted lands. Or what
// may be this strike's repeat is weak so far, and hasn't lifted.
spec fn Comparison.has_cause_for_doubt(self, strike: Strike) -> Bool {
  not @sees_step_and_repeat() or not @trusts_step_and_repeat() or any other in @strikes {
    @may_repeat(other, strike)
      and other.end is none
      and 100 * other.peak < @weak_percent * strike.peak
  }
}

spec fn Comparison.sees_step_and_repeat(self) -> Bool {
  (first, last) = (@repeat - @window_ms, @repeat + (@to - @from) + @window_ms - 1)
  every at, strike in @strikes {
    is_in_step = @from <= strike.start < @to
    is_in_the_way =
      not @stuck.has(at) and (lasts(strike, @to - 1, @from) or lasts(strike, last, first))
    (not is_in_step or @has_recorded(strike.start + @repeat - @from, @window_ms))
      and not (strike.foot == :uncertain and is_in_the_way)
  }
}

spec fn Comparison.trusts_step_and_repeat(self) -> Bool {
  every strike in @strikes {
    is_in_step = @from <= strike.start < @to
    is_in_repeat = @repeat - @window_ms <= strike.start < @repeat + (@to - @from) + @window_ms
    if is_in_step or is_in_repeat { @is_trusted(strike) }
  }
}
