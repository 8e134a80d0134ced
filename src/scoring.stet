// Scores how well a step fits the recording, at each timing that its repeat could have.

part merit, proofs/scoring

import ./mat { Time }
import ./mirror { Comparison }
import ./pace { Pace }
import ./strike { Foot, Strike }
import ./timing { RepeatTime, Timing }

// It scores repeats at the times from `first` to `last`. The comparison's own timing plays no part.
pub type Scorer {
  pub readonly comparison: Comparison,
  pub readonly first: RepeatTime,
  pub readonly last: RepeatTime,
  pub readonly step: List<Strike>,  // The step's sure strikes, in order.
  left: Landings,
  right: Landings,
}
  claim @first <= @last and @step == sure_step(@comparison)
  claim @left.are_of(@comparison, :left, @first, @last + 2 * (@comparison.to - @comparison.from))
  claim @right.are_of(@comparison, :right, @first, @last + 2 * (@comparison.to - @comparison.from))

pub fn Scorer.new(comparison: Comparison, first: RepeatTime, last: RepeatTime) -> Scorer {
  require first <= last
  proved require comparison.is_sorted()
  claim identical(result.comparison, comparison) and result.first == first and result.last == last

  // At the slowest pace, the repeat takes twice as long as the step.
  last_due = last + 2 * (comparison.to - comparison.from)
  Scorer {
    comparison,
    first,
    last,
    step: sure_strikes(comparison).filter(strike => comparison.is_in_step(strike)),
    left: Landings(comparison, :left, first, last_due),
    right: Landings(comparison, :right, first, last_due),
  }
}

fn sure_strikes(comparison: Comparison) -> List<Strike> {
  claim result == all_sure(comparison)

  comparison.strikes.filter(strike => comparison.is_sure(strike))
}

// The total for each of the times, at this pace.
//
// Scoring every strike at every time would be too slow. But a strike's score is a straight line
// between a few bends, so this adds up just the bends, and then draws the line through them.
pub fn Scorer.totals(self, pace: Pace) -> List<Int> {
  claim result.size == @last - @first + 1
  claim every i, total in result {
    total == total_score(@comparison, Timing { repeat: @first + i, pace })
  }

  var bends = List.filled(@last - @first + 1, 0)
  for at, strike in @step {
    invariant every i, bend in bends { bend == @bend_of(@step[..at], @first + i, pace) }

    @repeats_of(strike).add_bends(edit bends, @due(strike, Timing { repeat: @first, pace }))
  }

  var before = @total(Timing { repeat: @first - 2, pace })
  var latest = @total(Timing { repeat: @first - 1, pace })
  var totals = List<Int>()
  totals.reserve(bends.size)
  for at, bend in bends {
    // Each total follows from the two before it, and the bend there.
    invariant totals.size == at
    invariant before == @total_of(@step, @first + at - 2, pace)
    invariant latest == @total_of(@step, @first + at - 1, pace)

    // So those that have been drawn are right.
    invariant every i, total in totals { total == @total_of(@step, @first + i, pace) }

    total = 2 * latest - before + bend
    totals.push(total)
    before = latest
    latest = total
  }

  totals
}

pub fn Scorer.on_time(self, timing: Timing) -> Size {
  claim result == on_time_count(@comparison, timing)

  @step.count(strike => {
    distance = @repeats_of(strike).distance(@due(strike, timing))
    distance is some(ms) and ms <= @comparison.late_ms
  })
}

// Whether `strike` is on the other foot from `original` and in its window, with none on that foot
// outside the step any nearer.
pub fn Scorer.could_repeat(self, strike: Strike, original: Strike, due: Int) -> Bool {
  proved require strike.foot != :uncertain and original.foot != :uncertain
  claim result == is_nearest_repeat(@comparison, strike, original, due)

  off_ms = (strike.start - due).abs()
  strike.foot != original.foot
    and off_ms <= @comparison.window_ms
    and not (@repeats_of(original).distance(due) is some(ms) and ms < off_ms)
}

pub fn Scorer.due(self, strike: Strike, timing: Timing) -> Int {
  claim result == @comparison.due_with(strike.start, timing)

  timing.due(strike.start - @comparison.from)
}

fn Scorer.total(self, timing: Timing) -> Int {
  claim result == total_score(@comparison, timing)

  @step.sum(strike => @repeats_of(strike).score(@due(strike, timing)))
}

fn Scorer.repeats_of(self, strike: Strike) -> read Landings {
  if strike.foot == :left { @right } else { @left }
}

// One foot's sure strikes outside the step, as a strike that's due would find them.
data Landings { starts: List<Time>, window_ms: Time, bends: List<Bend> }

// How much more the score rises on reaching this time than it did a millisecond before.
data Bend { time: Int, change: Int }

// It has the bends from `first` to `last`.
fn Landings.new(comparison: Comparison, foot: Foot, first: Int, last: Int) -> Landings {
  proved require comparison.is_sorted()
  claim result.are_of(comparison, foot, first, last)

  strikes = sure_strikes(comparison)
    .filter(strike => strike.foot == foot and not comparison.is_in_step(strike))

  starts = strikes.map(strike => strike.start)
  var landings = Landings { starts, window_ms: comparison.window_ms, bends: [] }
  for time in first..last + 1 {
    invariant landings.are_of(comparison, foot, first, time - 1)

    change = landings.score(time) - 2 * landings.score(time - 1) + landings.score(time - 2)
    if change != 0 { landings.bends.push(Bend { time, change }) }
  }

  landings
}

// How far this time is from the nearest start, if there are any.
fn Landings.distance(self, due: Int) -> Int? {
  proved require @starts.is_sorted()
  claim every start in @starts { result is some(ms) and ms <= (start - due).abs() }
  claim if result is some(ms) {
    any start in @starts { ms == (start - due).abs() }
  }

  next = @starts.partition_point(start => start < due)
  before = @starts.get(next - 1) else return @starts.first().map(after => after - due)
  after = @starts.get(next) else return due - before
  min(due - before, after - due)
}

fn Landings.score(self, due: Int) -> Int {
  proved require @starts.is_sorted()
  claim result == @score_at(due)

  if @distance(due) is some(ms) { max(@window_ms - ms, 0) } else { 0 }
}

// Adds each bend to the sum for its time. The sums are a millisecond apart, from `first` on.
fn Landings.add_bends(self, edit sums: [Int], first: Int) {
  proved require any last: Int { first + sums.size - 1 <= last and @has_bends(first, last) }
  claim every i, sum in sums { sum == (old sums)[i] + @bend_at(first + i) }

  from = @bends.partition_point(bend => bend.time < first)
  to = @bends.partition_point(bend => bend.time < first + sums.size)
  for at in from..to {
    invariant every i, sum in sums {
      is_added = at >= to or first + i < @bends[at].time
      sum == (old sums)[i] + if is_added { @bend_at(first + i) } else { 0 }
    }

    sums[@bends[at].time - first] += @bends[at].change
  }
}
