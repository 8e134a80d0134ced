// A slow model of the search, which tries every timing. This is written from the rules, and shares
// no helper with the code or its spec.
import ./mirror { Comparison }
import ./search { Search }
import ./strike { Strike }

fn plain_is_sure(dance: Comparison, strike: Strike) -> Bool {
  is_cut_short = strike.end is none and dance.recorded_to - strike.start < dance.window_ms
  not (strike.foot == :uncertain or strike.start == dance.recorded_from or is_cut_short)
}

fn step_of(dance: Comparison) -> List<Strike> {
  dance.strikes.filter(strike => dance.from <= strike.start < dance.to)
}

pub fn plain_due(dance: Comparison, strike: Strike, repeat: Int, per_mille: Int) -> Int {
  exact = (strike.start - dance.from) * per_mille
  repeat + exact / 1000 + if exact % 1000 >= 500 { 1 } else { 0 }
}

// The total score, and how many strikes are on time.
pub fn plain_score(dance: Comparison, repeat: Int, per_mille: Int) -> (Int, Int) {
  var total = 0, on_time = 0
  for strike in dance.strikes {
    if not (dance.from <= strike.start < dance.to and plain_is_sure(dance, strike)) { continue }
    due = plain_due(dance, strike, repeat, per_mille)
    var distance = Int.max_value()
    for other in dance.strikes {
      is_outside = other.start < dance.from or other.start >= dance.to
      if is_outside and other.foot != strike.foot and plain_is_sure(dance, other) {
        distance = min(distance, (other.start - due).abs())
      }
    }

    total += max(dance.window_ms - distance, 0)
    if distance <= dance.late_ms { on_time += 1 }
  }

  (total, on_time)
}

// The timing that's found or the refusal, in the words of `Search.answer` in search.tests.
pub fn plain_answer(search: Search) -> Text {
  (dance, given) = (search.rough, search.rough.timing.repeat)
  sure = step_of(dance).filter(strike => plain_is_sure(dance, strike))
  var paces: List<Int> = [if search.is_pace_given { dance.timing.pace.per_mille } else { 1000 }]
  if not search.is_pace_given and sure.size >= 6 {
    for off in 1..=100 { paces.extend([1000 - off, 1000 + off]) }
  }

  var times: List<Int> = [given]
  for off in 1..=2 * search.reach_ms { times.extend([given - off, given + off]) }
  times.retain(time => time <= dance.recorded_to)

  // They're listed in the order that ties go, and the sort keeps that.
  var tried =
    paces.flat_map(pace => times.map(time => (time, pace, plain_score(dance, time, pace))))
  tried.sort_by(((_, _, (total, _))) => -total)
  (top_time, top_pace, (top_total, _)) = tried[0]
  tried.retain(((time, _, _)) => time >= dance.recorded_from)
  (time, pace, (total, on_time)) = tried[0]
  if top_total > total {
    return "{top_time} at {top_pace / 10}.{top_pace % 10}: before the recording"
  }

  (best, count) = ("{time} at {pace / 10}.{pace % 10}", step_of(dance).size)
  if on_time <= count / 2 { return "{best}: only {on_time} of {count}" }
  if time < given - search.reach_ms or time > given + search.reach_ms { return "{best}: too far" }
  if paces.size > 1 and pace is 900 | 1100 { return "{best}: extreme" }
  for (other_time, other_pace, (other_total, _)) in tried {
    gap = plain_due(dance, sure[0], other_time, other_pace) - plain_due(dance, sure[0], time, pace)
    if 100 * other_total >= 90 * total and gap.abs() > dance.window_ms {
      return "{best}: or {other_time} at {other_pace / 10}.{other_pace % 10}"
    }
  }

  strays = sure.filter(strike => may_be_the_repeats(dance, strike, time, pace))
  starts = strays.map(strike => strike.start)
  if time < dance.from and starts.max() is some(last) { return "{best}: move from for {last}" }
  if starts.min() is some(first) { return "{best}: move to for {first}" }
  "{best}: {on_time} of {count}"
}

fn may_be_the_repeats(dance: Comparison, strike: Strike, time: Int, pace: Int) -> Bool {
  step = step_of(dance)
  dues = step.map(original => plain_due(dance, original, time, pace))
  if dues.any(due => due <= strike.start) and dues.any(due => due >= strike.start) { return true }
  outside = dance.strikes.filter(other => plain_is_sure(dance, other) and not step.has(other))
  for i, original in step {
    off = (strike.start - dues[i]).abs()
    if not plain_is_sure(dance, original) or original.foot == strike.foot { continue }
    nearer =
      outside.count(other => other.foot == strike.foot and (other.start - dues[i]).abs() < off)
    if off <= dance.window_ms and nearer == 0 { return true }
  }

  false
}
