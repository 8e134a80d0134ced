// Why a doubtful strike that's out of a run's reach changes no partner in it.
part of mirror

// The position of the partner that `partners` gives `step[i]`, or -1 if it has none.
spec fn Comparison.partner_among(self, step: [Size], others: [Size], i: Int) -> Int {
  others.get(pairing.partner_of(@due_times(step), @starts(others), @window_ms, i)) else -1
}

spec fn Comparison.start_of(self, position: Size) -> Int { @strikes.get(position)?.start else 0 }

spec fn Comparison.starts(self, positions: [Size]) -> [Int] { positions.map(at => @start_of(at)) }

spec fn Comparison.due_times(self, step: [Size]) -> [Int] {
  step.map(at => @when_due(@start_of(at)))
}

// How many of these strikes start before this time.
spec fn Comparison.count_before(self, positions: [Size], time: Int) -> Int {
  claim 0 <= result <= positions.size
  claim if @is_sorted() and @has_in_order(positions) {
    every i, at in positions { (i < result) == (@start_of(at) < time) }
  }

  positions.find_where(at => @start_of(at) >= time) else positions.size
}

// Those of them that start from `first` to `last`.
spec fn Comparison.between(self, positions: [Size], first: Int, last: Int) -> [Size] {
  (from, to) = (@count_before(positions, first), @count_before(positions, last + 1))
  positions[from..max(from, to)]
}

// Whether the strike at `sure.step[i]` has the same partner with the doubtful strikes as without.
spec fn Comparison.keeps_partner(self, sure: Candidates, all: Candidates, i: Int) -> Bool {
  any j, at in all.step {
    sure.step.get(i) == at
      and @partner_among(all.step, all.others, j) == @partner_among(sure.step, sure.others, i)
  }
}

proof fn Comparison.far_doubts_change_no_partner(
  self,
  foot: Foot,
  sure: Candidates,
  all: Candidates,
) {
  require foot != :uncertain and @is_sorted()
  require @are_candidates(sure, foot, :sure_only) and @are_candidates(all, foot, :with_doubtful)
  claim every i, at in sure.step {
    @has_doubt_near_run(@strikes[at]) or @keeps_partner(sure, all, i)
  }

  prove every i, at in sure.step, first in @from..=@start_of(at), last in @start_of(at)..@to {
    if @cuts_no_run(foot, first, last) and not @is_in_reach_of_doubt(foot, first, last) {
      @keeps_partner(sure, all, i)
    }
  } by {
    @clear_run_has_same_partners(foot, sure, all, first, last, i)
  }
}

proof fn Comparison.clear_run_has_same_partners(
  self,
  foot: Foot,
  sure: Candidates,
  all: Candidates,
  first: Int,
  last: Int,
  i: Int,
) {
  require foot != :uncertain and @is_sorted()
  require @are_candidates(sure, foot, :sure_only) and @are_candidates(all, foot, :with_doubtful)
  require 0 <= i < sure.step.size and @from <= first <= @start_of(sure.step[i]) <= last < @to
  require @cuts_no_run(foot, first, last) and not @is_in_reach_of_doubt(foot, first, last)
  claim @keeps_partner(sure, all, i)

  spec (earliest, latest) = (@when_due(first) - @window_ms, @when_due(last) + @window_ms)
  prove every strike in @strikes {
    if first <= strike.start <= last {
      @is_due_near(strike.start, first, last) and not @may_conceal(foot, strike.start, strike.start)
    }
  }

  @same_between(sure.step, all.step, first, last)
  @same_between(sure.others, all.others, earliest, latest)
  spec j = i - @count_before(sure.step, first) + @count_before(all.step, first)
  @run_is_paired_alone(sure.step, sure.others, first, last, i)
  @run_is_paired_alone(all.step, all.others, first, last, j)
}

proof fn Comparison.same_between(self, a: [Size], b: [Size], first: Int, last: Int) {
  require @is_sorted() and @has_in_order(a) and @has_in_order(b)
  require every at, strike in @strikes {
    if first <= strike.start <= last { a.has(at) == b.has(at) }
  }

  claim @between(a, first, last) == @between(b, first, last)

  prove every at in @between(b, first, last) { b.has(at) and @starts_between(at, first, last) }

  same_members_sorted(@between(a, first, last), @between(b, first, last), (x, y) => x < y)
}

proof fn Comparison.run_is_paired_alone(
  self,
  step: [Size],
  others: [Size],
  first: Int,
  last: Int,
  i: Int,
) {
  require @is_sorted() and @has_in_order(step) and @has_in_order(others)
  require @is_apart(step, first, last)
    and 0 <= i < step.size
    and first <= @start_of(step[i]) <= last

  spec (earliest, latest) = (@when_due(first) - @window_ms, @when_due(last) + @window_ms)
  spec (run, near) = (@between(step, first, last), @between(others, earliest, latest))
  claim @partner_among(step, others, i) == @partner_among(run, near, i - @count_before(step, first))

  spec (due, actual) = (@due_times(step), @starts(others))
  spec from = pairing.Cut {
    due: @count_before(step, first),
    actual: @count_before(others, earliest),
  }

  spec to = pairing.Cut {
    due: @count_before(step, last + 1),
    actual: @count_before(others, latest + 1),
  }

  // No strike outside the run has a window that overlaps one of the run's.
  prove pairing.is_pause(due, actual, @window_ms, from)

  // That holds after the run too.
  prove pairing.is_pause(due, actual, @window_ms, to)
  prove @due_times(run) == due[from.due..to.due]
  pairing.paired_as_if_alone(due, actual, @window_ms, from, to, i)
}
