// The terms in which the comparison's helpers say what they return.
part of mirror

spec fn Comparison.are_pairings(self, pairings: Pairings, foot: Foot) -> Bool {
  sure = pairings.sure
  @is_sorted()
    and sure.size == @strikes.size
    and (every i, strike in @strikes {
      if sure[i] is some(at) {
        at < @strikes.size
          and strike.foot == foot
          and @is_in_step(strike)
          and @may_repeat(@strikes[at], strike)
      }
    })
    and (every j in 0..sure.size, i in 0..j { sure[i] is none or sure[i] != sure[j] })
    and @are_candidates(pairings.sure_candidates, foot, :sure_only)
    and pairings.possible.size == sure.size
    and (every at in pairings.sure_candidates.step {
      @has_doubt_near_run(@strikes[at]) or pairings.possible[at] == sure[at]
    })
    and (every first: Int, last: Int {
      if first <= last {
        meet(pairings.unseen_originals, first, last) == @may_conceal(foot, first, last)
          and meet(pairings.unseen_repeats, first, last) == @may_miss_repeat(foot, first, last)
      }
    })
}

spec fn Comparison.are_candidates(self, candidates: Candidates, foot: Foot, pool: Pool) -> Bool {
  Candidates { step, others } = candidates
  @has_in_order(step) and @has_in_order(others) and every at, strike in @strikes {
    step.has(at) == (@is_in_step(strike) and @takes_part(strike, foot, pool))
      and others.has(at) == (@is_near_repeat(strike) and @takes_part(strike, foot.mirrored(), pool))
  }
}

// No strike on this foot passes over an unused repeat, except for one that's at least as near.
spec fn Comparison.uses_the_nearest(self, partners: [Size?], foot: Foot) -> Bool {
  partners.size == @strikes.size and every i in 0..partners.size, at in 0..partners.size {
    strike = @strikes[i]
    is_compared = strike.foot == foot and @is_in_step(strike) and @is_sure_by_rule(strike)
    if is_compared and @may_repeat(@strikes[at], strike) and not partners.has(at) {
      partners[i] is some(chosen)
        and chosen < partners.size
        and @offset(i, chosen) <= @offset(i, at)
    }
  }
}

// Each of these partners is some finding's repeat, or may be.
spec fn Comparison.accounts_for(self, findings: [Finding], partners: [Size?]) -> Bool {
  every at: Size {
    if partners.has(at) {
      any finding in findings { @may_use(finding, at) }
    }
  }
}

spec fn meet(periods: [Period], first: Int, last: Int) -> Bool {
  any period in periods { max(period.first, first) <= min(period.last, last) }
}

// How far the strike at one position is from when the repeat of another was due.
spec fn Comparison.offset(self, position: Size, other: Size) -> Int {
  require position < @strikes.size, other < @strikes.size

  (@strikes[other].start - @due(@strikes[position])).abs()
}

spec fn Comparison.has_in_order(self, positions: [Size]) -> Bool {
  (every position in positions { position < @strikes.size })
    and (every j in 0..positions.size, i in 0..j { positions[i] < positions[j] })
}

pub spec fn Comparison.is_sorted(self) -> Bool {
  every j in 0..@strikes.size, i in 0..j { @strikes[i].start <= @strikes[j].start }
}

spec fn Comparison.starts_between(self, position: Size, first: Int, last: Int) -> Bool {
  position < @strikes.size and first <= @strikes[position].start <= last
}

// None of these strikes starts just outside this period, and is due within two windows of it.
spec fn Comparison.is_apart(self, positions: [Size], first: Int, last: Int) -> Bool {
  every at in positions {
    if at < @strikes.size and @is_due_near(@strikes[at].start, first, last) {
      @starts_between(at, first, last)
    }
  }
}

proof fn Comparison.conceals_at_some_time(self, foot: Foot, first: Int, last: Int) {
  require first <= last and @may_conceal(foot, first, last)
  claim any time in first..=last { @may_conceal(foot, time, time) }

  // For a speck that lands between those times, the moment is its landing.
  prove every speck in @soft_taps + @unfinished_specks {
    if first <= speck.start <= last and @may_conceal(foot, speck.start, speck.start) {
      any moment in first..=last { @may_conceal(foot, moment, moment) }
    }
  }

  prove every other in @strikes {
    time = max(first, other.start)
    if @may_conceal(foot, time, time) and time <= last {
      any moment in first..=last { @may_conceal(foot, moment, moment) }
    }
  }
}

// A doubt within reach of the run is within reach of any period that holds it.
proof fn Comparison.doubt_is_near_run(
  self,
  position: Size,
  pairings: Pairings,
  from: Int,
  to: Int,
) {
  require position < @strikes.size

  spec strike = @strikes[position]

  require @are_pairings(pairings, strike.foot) and @from <= from <= strike.start <= to < @to
  require every first: Time, last: Time {
    if @is_apart(pairings.sure_candidates.step, first, last) and first <= strike.start <= last {
      first <= from and to <= last
    }
  }

  require @is_in_reach_of_doubt(strike.foot, from, to)

  claim @has_doubt_near_run(strike)

  prove every first in @from..=strike.start, last in strike.start..@to {
    if @cuts_no_run(strike.foot, first, last) { @is_in_reach_of_doubt(strike.foot, first, last) }
  } by {
    prove @is_apart(pairings.sure_candidates.step, first, last)
  }
}
