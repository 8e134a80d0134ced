// Compares a step with its repeat on the other foot.

part fairness, proofs/mirror, proofs/runs

import ./mat { Time }
import ./pairing
import ./shifting { Period, Times, within }
import ./strike { Foot, Strike }
import ./timing { Timing }

pub type Percent = Int where 0 <= it <= 100

pub data Comparison {
  strikes: List<Strike>,  // The recording's strikes, but for any specks, in order of their starts.
  stuck: Set<Size>,  // The positions of those that never change, from the first frame to the last.
  // The specks that aren't compared, but may be real taps. specks.stet sets out their kinds.
  soft_taps: List<Strike> = [],
  unfinished_specks: List<Strike> = [],
  recorded_from: Time,
  recorded_to: Time,
  // The step is the strikes that start at or after `from`, and before `to`.
  from: Time,
  to: Time,
  timing: Timing,
  window_ms: Time,  // How far from its due time a strike's repeat is looked for.
  late_ms: Time,
  weak_percent: Percent,
}

// A strike of the step, by its position in `strikes`, and what became of it.
pub data Finding { position: Size, outcome: Outcome }

pub type Outcome = repeated(Repeat) | missing | uncertain

pub data Repeat { position: Size, is_late: Bool, is_weak: Bool }

pub fn Comparison.findings(self) -> List<Finding> {
  proved require @is_sorted()

  // Every strike of the step has just one finding.
  claim every j in 0..result.size, i in 0..j { result[i].position < result[j].position }
  claim every i, strike in @strikes {
    (@from <= strike.start < @to) == any finding in result { finding.position == i }
  }

  claim every finding in result { @is_fair(finding) }
  claim every finding in result { @overlooks_nothing(finding, result) }

  // One strike of the repeat never stands in for two of the step.
  claim every a in result, b in result {
    if a.outcome is :repeated(x) and b.outcome is :repeated(y) and x.position == y.position {
      a.position == b.position
    }
  }

  (left, right) = (@pairings(:left), @pairings(:right))
  findings = @positions_where(strike => @is_in_step(strike)).map(position => {
    pairings = if @strikes[position].foot == :left { left } else { right }
    Finding { position, outcome: @outcome(position, pairings) }
  })

  prove @accounts_for(findings, left.sure)
  prove @accounts_for(findings, right.sure)
  findings
}

// When this strike of the step should come again.
pub fn Comparison.due(self, strike: Strike) -> Int { @due_at(strike.start) }

// The moment of the repeat that matches this moment of the step.
fn Comparison.due_at(self, time: Int) -> Int {
  claim result == @when_due(time)

  @timing.due(time - @from)
}

// The moments of the step that are due from `earliest` to `latest`.
fn Comparison.due_between(self, earliest: Int, latest: Int) -> Period {
  claim every time: Int {
    (result.first <= time <= result.last)
      == (@from <= time < @to and earliest <= @when_due(time) <= latest)
  }

  Timing { repeat, pace } = @timing
  Period {
    first: max(@from + pace.least_lasting(earliest - repeat), @from),
    last: min(@from + pace.least_lasting(latest + 1 - repeat), @to) - 1,
  }
}

pub fn Comparison.is_in_step(self, strike: Strike) -> Bool { @from <= strike.start < @to }

// Whether it's outside the step, and could be in the window of some strike of the step.
fn Comparison.is_near_repeat(self, strike: Strike) -> Bool {
  not @is_in_step(strike)
    and @timing.repeat - @window_ms <= strike.start <= @due_at(@to - 1) + @window_ms
}

// A strike that's down in the first frame may have landed earlier, and one that has only just
// landed when the recording ends may not have reached its peak.
pub fn Comparison.is_sure(self, strike: Strike) -> Bool {
  is_cut_short = strike.end is none and strike.start + @window_ms > @recorded_to
  strike.foot != :uncertain and strike.start > @recorded_from and not is_cut_short
}

// The positions of some strikes of the step, and of the strikes that could repeat them.
data Candidates { step: List<Size>, others: List<Size> }

// Which of a foot's strikes are candidates. The doubtful ones include any that may be that foot's.
type Pool = sure_only | with_doubtful

// For each position in `strikes`, the position of its repeat. One foot's strikes are paired twice,
// without the doubtful strikes and with them, to find out whether those make a difference.
data Pairings {
  sure: List<Size?>,
  possible: List<Size?>,
  sure_candidates: Candidates,
  // When that foot could have struck unseen in the step, and when the other could in the repeat.
  unseen_originals: List<Period>,
  unseen_repeats: List<Period>,
}

fn Comparison.pairings(self, foot: Foot) -> Pairings {
  proved require foot != :uncertain and @is_sorted()
  claim @are_pairings(result, foot)
  claim @uses_the_nearest(result.sure, foot)

  (sure, candidates) = (@candidates(foot, :sure_only), @candidates(foot, :with_doubtful))
  proof @far_doubts_change_no_partner(foot, sure, candidates)
  partners = @partners(sure)
  Pairings {
    sure: partners,
    // A noisy mat makes this slow, and only a sure strike's partner is ever looked up.
    possible: if sure.step.is_empty() { partners } else { @partners(candidates) },
    sure_candidates: sure,
    unseen_originals: @blind_periods(foot),
    unseen_repeats: @blind_periods(foot.mirrored()) + @unrecorded(),
  }
}

fn Comparison.outcome(self, position: Size, pairings: Pairings) -> Outcome {
  proved require position < @strikes.size and @is_in_step(@strikes[position])
  proved require @are_pairings(
    pairings,
    if @strikes[position].foot == :left { :left } else { :right },
  )
  claim @is_fair(Finding { position, outcome: result })
  claim if result is :repeated(repeat) { pairings.sure[position] == repeat.position }
  claim if result == :missing { pairings.sure[position] is none }

  strike = @strikes[position]
  partner = pairings.sure[position]
  if not @is_sure(strike) or partner != pairings.possible[position] { return :uncertain }
  outcome: Outcome = if partner is some(at) { :repeated(@repeat_of(strike, at)) } else { :missing }
  if outcome is :repeated(Repeat { is_late: false, is_weak: false, .. }) { return outcome }

  // A repeat that's still down at the end may not have reached its peak.
  if outcome is :repeated(repeat) and repeat.is_weak and @strikes[repeat.position].end is none {
    return :uncertain
  }

  is_in_doubt = @could_hide_repeat(strike, partner.map(at => @strikes[at]), pairings.unseen_repeats)
    or @could_shift(position, pairings)
  if is_in_doubt { :uncertain } else { outcome }
}

fn Comparison.repeat_of(self, strike: Strike, position: Size) -> Repeat {
  again = @strikes[position]
  Repeat {
    position,
    is_late: again.start - @due(strike) > @late_ms,
    is_weak: 100 * again.peak < @weak_percent * strike.peak,
  }
}

// When this foot could have struck without making a sure strike. A foot leaves no sign of its own
// if it lands against an uncertain contact, but nothing has landed against one that's stuck.
fn Comparison.blind_periods(self, foot: Foot) -> List<Period> {
  proved require foot != :uncertain
  claim every first: Int, last: Int {
    if first <= last { meet(result, first, last) == @may_conceal(foot, first, last) }
  }

  doubtful = @positions_where(strike => strike.foot != foot.mirrored() and not @is_sure(strike))
  periods = doubtful.map(at => {
    Strike { start, end, .. } = @strikes[at]
    may_hide = @strikes[at].foot == :uncertain and not @stuck.has(at)
    last_down = if end is some(time) { max(start, time - 1) } else { Int.max_value() }
    Period { first: start, last: if may_hide { last_down } else { start } }
  })

  periods + @speck_periods(foot)
}

// When this foot could have begun a tap that passes for a speck. It may have landed as that speck,
// or against an uncertain one too near to the end to show its weight.
fn Comparison.speck_periods(self, foot: Foot) -> List<Period> {
  proved require foot != :uncertain
  claim every first: Int, last: Int {
    if first <= last {
      meet(result, first, last) == @may_pass_for_speck(foot, first, last)
    }
  }

  last_window = @recorded_to - @window_ms + 1
  endings = @unfinished_specks
    .filter(speck => speck.foot == :uncertain)
    .map(speck => Period { first: max(speck.start, last_window), last: Int.max_value() })

  @landings_of(@soft_taps, foot) + @landings_of(@unfinished_specks, foot) + endings
}

// When those of these specks that may be this foot's were seen to land.
fn Comparison.landings_of(self, specks: [Strike], foot: Foot) -> List<Period> {
  specks
    .filter(speck => speck.foot != foot.mirrored() and speck.start > @recorded_from)
    .map(speck => Period { first: speck.start, last: speck.start })
}

// When a landing wouldn't have been recorded.
fn Comparison.unrecorded(self) -> List<Period> {
  [
    Period { first: Int.min_value(), last: @recorded_from },
    Period { first: @recorded_to + 1, last: Int.max_value() },
  ]
}

// Whether the real repeat could be as near to its time as the one that was found, or anywhere in
// the window if none was.
fn Comparison.could_hide_repeat(self, strike: Strike, again: Strike?, unseen: [Period]) -> Bool {
  due = @due(strike)
  reach = if again is some(found) { (found.start - due).abs() } else { @window_ms }
  unseen.any(period => period.meets(due - reach, due + reach))
}

// Whether unseen strikes, in the step or in the repeat, could give this strike another partner.
fn Comparison.could_shift(self, position: Size, pairings: Pairings) -> Bool {
  spec strike = @strikes[position]
  proved require position < @strikes.size and @are_pairings(pairings, strike.foot)
  proved require @is_in_step(strike) and @is_sure_by_rule(strike)
  claim if result { @has_doubt_near_run(strike) }

  run = @run_around(position, pairings.sure_candidates)
  (earliest, latest) = @windows_of(run.step)
  repeats = within(pairings.unseen_repeats, earliest, latest)

  // An unseen strike of the step only matters if its window overlaps one of the run's.
  near = @due_between(earliest - @window_ms, latest + @window_ms)
  originals = within(pairings.unseen_originals, near.first, near.last)
  if originals.is_empty() and repeats.is_empty() { return false }
  spec (first, last) = (@strikes[run.step[0]].start, @strikes[run.step[run.step.size - 1]].start)
  proof if not originals.is_empty() { @conceals_at_some_time(strike.foot, near.first, near.last) }
  proof @doubt_is_near_run(position, pairings, first, last)

  due = Times {
    seen: run.step.map(at => @due(@strikes[at])),
    unseen: originals.map(period => Period {
      first: @due_at(period.first),
      last: @due_at(period.last),
    }),
  }

  // The step can't repeat itself.
  actual = Times {
    seen: run.others.map(at => @strikes[at].start),
    unseen: within(repeats, earliest, @from - 1) + within(repeats, @to, latest),
  }

  in_step = run.step.find(position) else panic("a sure strike is in its own run")
  found =
    pairings.sure[position] else return shifting.could_be_paired(due, actual, in_step, @window_ms)
  in_others = run.others.find(found) else panic("a partner is in the window")
  shifting.could_be_parted(due, actual, in_step, in_others, @window_ms)
}

// The candidates that can affect this strike: its run of the step, in which each strike's window
// overlaps the next one's, and what's in those windows.
fn Comparison.run_around(self, position: Size, candidates: Candidates) -> Candidates {
  proved require @is_sorted() and @has_in_order(candidates.step) and candidates.step.has(position)
  claim @has_in_order(result.step) and result.step.has(position)
  claim every at in result.step { candidates.step.has(at) }
  claim every from: Time, to: Time {
    if @is_apart(candidates.step, from, to) and @starts_between(position, from, to) {
      every at in result.step { @starts_between(at, from, to) }
    }
  }

  step = candidates.step
  var first = step.partition_point(at => at < position), last = first
  while first > 0 and @have_overlapping_windows(step[first - 1], step[first]) {
    // It never crosses a gap of over two windows, and nor does the next loop.
    invariant every from: Time, to: Time {
      if @is_apart(step, from, to) and @starts_between(position, from, to) {
        @starts_between(step[first], from, to)
      }
    }

    first -= 1
  }

  while last + 1 < step.size and @have_overlapping_windows(step[last], step[last + 1]) { last += 1 }

  (earliest, latest) = @windows_of(step[first..=last])
  from = candidates.others.partition_point(at => @strikes[at].start < earliest)
  to = candidates.others.partition_point(at => @strikes[at].start <= latest)
  Candidates { step: step[first..=last], others: candidates.others[from..to] }
}

fn Comparison.have_overlapping_windows(self, earlier: Size, later: Size) -> Bool {
  @due(@strikes[later]) - @due(@strikes[earlier]) <= 2 * @window_ms
}

// When the first one's window opens, and the last one's closes.
fn Comparison.windows_of(self, step: [Size]) -> (Int, Int) {
  (first, last) = (@strikes[step[0]], @strikes[step[step.size - 1]])
  (@due(first) - @window_ms, @due(last) + @window_ms)
}

// The step's strikes on this foot, and the strikes on the other.
fn Comparison.candidates(self, foot: Foot, pool: Pool) -> Candidates {
  claim @are_candidates(result, foot, pool)

  Candidates {
    step: @positions_where(strike => { @is_in_step(strike) and @takes_part(strike, foot, pool) }),
    others: @positions_where(strike => {
      @is_near_repeat(strike) and @takes_part(strike, foot.mirrored(), pool)
    }),
  }
}

fn Comparison.partners(self, candidates: Candidates) -> List<Size?> {
  proved require @has_in_order(candidates.step) and @has_in_order(candidates.others)
  claim result.size == @strikes.size
  claim every i, partner in result {
    if partner is some(at) {
      candidates.step.has(i) and candidates.others.has(at) and @offset(i, at) <= @window_ms
    }
  }

  claim every i in 0..result.size, j in 0..result.size {
    if result[i] is some(at) and result[j] == at { i == j }
  }

  claim every i in candidates.step, at in candidates.others {
    if @offset(i, at) <= @window_ms and not result.has(at) {
      result[i] is some(chosen) and @offset(i, chosen) <= @offset(i, at)
    }
  }

  claim every i, position in candidates.step {
    (result[position] else -1) == @partner_among(candidates.step, candidates.others, i)
  }

  (step, others) = (candidates.step, candidates.others)
  due = step.map(position => @due(@strikes[position]))
  actual = others.map(position => Int(@strikes[position].start))
  prove due == @due_times(step) and actual == @starts(others)
  pairs = pairing.pair(due, actual, @window_ms)
  var partners: List<Size?> = List.filled(@strikes.size, none)
  for i, pair in pairs {
    invariant every position, partner in partners {
      if partner is some(found) {
        any k in 0..i {
          step[k] == position and pairs[k] is some(at) and others[at] == found
        }
      }
    }

    invariant every k in 0..i {
      if pairs[k] is some(at) { partners[step[k]] == others[at] }
    }

    if pair is some(at) { partners[step[i]] = others[at] }
  }

  partners
}

fn Comparison.takes_part(self, strike: Strike, foot: Foot, pool: Pool) -> Bool {
  match pool {
    :sure_only => strike.foot == foot and @is_sure(strike)
    :with_doubtful => strike.foot != foot.mirrored()
  }
}

fn Comparison.positions_where(self, is_wanted: pure fn(Strike) -> Bool) -> List<Size> {
  claim every j in 0..result.size, i in 0..j { result[i] < result[j] }
  claim every position in result { position < @strikes.size and is_wanted(@strikes[position]) }
  claim every i, strike in @strikes {
    if is_wanted(strike) { result.has(i) }
  }

  var positions = List<Size>()
  for position, strike in @strikes {
    if is_wanted(strike) { positions.push(position) }
  }

  positions
}
