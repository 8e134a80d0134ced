import random
import ./dances { miniature, rough_dance, tap }
import ./pace { PerMille }
import ./plain_search { plain_answer, plain_due }
import ./strike { Foot }

// The right foot dances the step, and the left dances the rest.
fn searching(step: [Time], rest: [Time], reach_ms: Time = 10) -> Search {
  strikes = step.map(time => tap(time, :right)) + rest.map(time => tap(time, :left))
  Search { rough: miniature(strikes), reach_ms, is_pace_given: false }
}

fn Search.plus(self, strike: Strike) -> Search {
  strikes = (@rough.strikes + [strike]).sorted_by(other => other.start)
  Search { ..self, rough: Comparison { ..@rough, strikes } }
}

fn Search.held_to(self, pace: Pace) -> Search {
  timing = Timing { ..@rough.timing, pace }
  Search { ..self, rough: Comparison { ..@rough, timing }, is_pace_given: true }
}

fn Timing.words(self) -> Text { "{@repeat} at {@pace}" }

fn Search.answer(self) -> Text {
  found = @find() catch refusal {
    return match refusal {
      :before_recording(best, _) => "{best.words()}: before the recording"
      :no_repeat(best, :few_on_time(on_time, count), _) =>
        "{best.words()}: only {on_time} of {count}"
      :no_repeat(best, :beyond_reach(_, _), _) => "{best.words()}: too far"
      :no_repeat(best, :extreme_pace, _) => "{best.words()}: extreme"
      :more_than_one(best, rival) => "{best.words()}: or {rival.words()}"
      :inside_step(best, stray, to_move) => "{best.words()}: move {to_move.name} for {stray.start}"
    }
  }

  "{found.comparison.timing.words()}: {found.on_time} of {found.strike_count}"
}

test "the repeat may be as far as the reach, and a better fit beyond it is refused" {
  expect searching([150], [260]).answer() == "210 at 100.0: 1 of 1"
  expect searching([150], [240]).answer() == "190 at 100.0: 1 of 1"
  expect searching([150], [261]).answer() == "211 at 100.0: too far"
  expect searching([150], [230]).answer() == "180 at 100.0: too far"
  expect searching([150], [250], reach_ms: 0).answer() == "200 at 100.0: 1 of 1"

  // Nothing is tried beyond twice the reach.
  expect searching([150], [272]).answer() == "220 at 100.0: only 0 of 1"
}

test "more than half of the step has to be on time, counting its doubtful strikes" {
  search = searching([110, 130, 170], [210, 230])
  expect search.answer() == "200 at 100.0: 2 of 3"
  expect search.plus(tap(190, :uncertain)).answer() == "200 at 100.0: only 2 of 4"
  expect searching([], [210]).answer() == "200 at 100.0: only 0 of 0"
}

test "paces are tried if six strikes are sure, and the first and last of them are refused" {
  var search = searching([100, 200, 300, 500, 800, 1100], [])
  search.rough = Comparison {
    ..search.rough,
    to: 2000,
    timing: Timing { repeat: 2000 },
    recorded_to: 4000,
  }

  (per_mille, expected) = each(
    (900, "2000 at 90.0: extreme"),
    (901, "2000 at 90.1: 6 of 6"),
    (1099, "2000 at 109.9: 6 of 6"),
    (1100, "2000 at 110.0: extreme"),
  )

  for strike in copy search.rough.strikes {
    search.rough.strikes.push(tap(plain_due(search.rough, strike, 2000, per_mille), :left))
  }

  expect search.answer() == expected

  pace = Pace { per_mille: PerMille(per_mille) }
  expect search.held_to(pace).answer() == "2000 at {pace}: 6 of 6"

  search.rough.strikes[5].foot = :uncertain
  expect search.answer() == "2000 at 100.0: only 1 of 6"
}

test "ties at one pace go to the time nearest the given one, and then to the earlier" {
  expect searching([150], [247, 251]).answer() == "201 at 100.0: 1 of 1"
  expect searching([150], [248, 252]).answer() == "198 at 100.0: 1 of 1"
}

test "ties go first to the pace nearest 100, and then to the lower" {
  // Five strikes are at the very start, so the pace only moves the sixth.
  step: List<Time> = [100, 100, 100, 100, 100, 150]
  expect searching(step, [200, 252]).answer() == "200 at 103.0: 6 of 6"
  expect searching(step, [200, 248, 252]).answer() == "200 at 103.0: 6 of 6"

  var search = searching([100, 100, 100, 100, 100, 1100], [2000, 2990, 3010])
  search.rough = Comparison {
    ..search.rough,
    to: 2000,
    timing: Timing { repeat: 2000 },
    recorded_to: 4000,
  }

  expect search.answer() == "2000 at 99.0: 6 of 6"
}

test "a rival is over a window from the best, and has at least 90% of its score" {
  expect searching([150], [250, 254]).answer() == "200 at 100.0: 1 of 1"
  expect searching([150], [250, 255]).answer() == "200 at 100.0: or 205 at 100.0"

  // These score 20 and 18, and then 20 and 17. A rival may be beyond the reach.
  step: List<Time> = [100, 120, 140, 160, 180]
  exact: List<Time> = [200, 220, 240, 260, 280]
  expect searching(step, exact + [209, 229, 249, 269, 291], reach_ms: 5).answer()
    == "200 at 100.0: or 209 at 100.0"
  expect searching(step, exact + [209, 229, 249, 269, 292], reach_ms: 5).answer()
    == "200 at 100.0: 5 of 5"
}

test "a time before the recording is refused if it scores higher, and otherwise plays no part" {
  var search = searching([150], [48])
  search.rough.timing.repeat = 0
  expect search.answer() == "-2 at 100.0: before the recording"

  // It isn't the best or a rival if it ties, and it has to be within twice the reach.
  expect search.plus(tap(56, :left)).answer() == "6 at 100.0: 1 of 1"
  expect Search { ..search, reach_ms: 0 }.answer() == "0 at 100.0: only 0 of 1"

  search.rough.recorded_from = 10
  search.rough.timing.repeat = 21
  expect search.answer() == "1 at 100.0: before the recording"
  search.rough.timing.repeat = 22
  expect search.answer() == "22 at 100.0: only 0 of 1"
}

test "the first uncertain strike is in the step, or within its length after the given time" {
  start: Time = each(99, 100, 199, 200, 299, 300, 400, 401)
  var search = searching([150], []).plus(tap(start, :uncertain))
  search.rough.timing.repeat = 300
  expect search.first_uncertain() == if start is 100 | 199 | 300 | 400 { start } else { none }
  expect search.plus(tap(120, :uncertain)).first_uncertain() == if start == 100 { 100 } else { 120 }
}

// The repeat is at 180, so the step's first strike is due at 190, before the step has ended.
fn overlapping(rest: [Time] = []) -> Search {
  searching([110, 127, 141, 168], rest + [207, 221, 248], reach_ms: 20)
}

test "a strike may be the repeat's from when the first is due, whether that one is sure or not" {
  (found, refused) = ("180 at 100.0: 3 of 5", "180 at 100.0: move to for 190")
  var search = overlapping()
  search.rough.strikes[0].foot = each(:right, :uncertain)
  expect search.plus(tap(189, :right)).answer() == found
  expect search.plus(tap(190, :right)).answer() == refused
  expect search.plus(tap(190, :uncertain)).answer() == found
}

test "a stray before the first is due has to be on the other foot and in a sure strike's window" {
  var search = overlapping()
  expect search.plus(tap(185, :left)).answer() == "180 at 100.0: 3 of 5"
  expect search.plus(tap(186, :left)).answer() == "180 at 100.0: move to for 186"

  search.rough.strikes[0].foot = :uncertain
  expect search.plus(tap(186, :left)).answer() == "180 at 100.0: 3 of 5"
}

test "only a nearer sure strike on its foot, outside the step, clears a stray" {
  var search = overlapping().plus(tap(187, :left))
  search.rough.to = 188
  search.rough.timing.repeat = 180
  refused = "180 at 100.0: move to for 187"
  expect search.plus(tap(192, :left)).answer() == "180 at 100.0: 3 of 5"
  expect search.plus(tap(193, :left)).answer() == refused
  expect search.plus(tap(190, each(:right, :uncertain))).answer() == refused
}

test "if the repeat comes first, the last stray is named, up to when the last strike is due" {
  var search = searching([130, 143, 161, 170, 195], [40, 53, 71, 80]).plus(tap(101, :right))
  search.rough.timing.repeat = 0
  search = search.held_to(same_pace)
  (start, named): (Time, Time) = each((105, 105), (106, 101))
  expect search.plus(tap(start, :right)).answer() == "10 at 100.0: move from for {named}"
}

test "no repeat and more than one come before inside the step" {
  search = overlapping().plus(tap(190, :left))
  expect Search { ..search, reach_ms: 19 }.answer() == "180 at 100.0: too far"
  expect overlapping([202, 216, 243]).plus(tap(190, :left)).answer()
    == "180 at 100.0: or 175 at 100.0"
}

test "a faultless repeat has no faults, wherever the step is said to meet it" (seed: u32) {
  // She dances an uneven rhythm twice with no pause, and may begin the repeat a little early.
  var rng = random.new(seed), gaps = List.filled_by(8 + rng.below(4), i => 9 + 2 * i)
  rng.shuffle(edit gaps)
  (count, length) = (gaps.size, gaps.sum())
  once = List.filled_by(count, i => tap(100 + gaps[..i].sum(), [Foot.left, :right][rng.below(2)]))
  var strikes = once + once.map(strike => tap(strike.start + length, strike.foot.mirrored()))

  // Either half may be the step, and it may take in a few strikes of the other.
  (is_backward, taken) = (each(false, true), each(0..4))
  (first, last) = if is_backward { (count - taken, 2 * count - 1) } else { (0, count - 1 + taken) }
  strikes[if is_backward { 0 } else { count }].start -= rng.below(5)
  (from, to) = (strikes[first].start, strikes[last].start + 1)
  repeat = if is_backward { from - length } else { from + length }
  rough = Comparison {
    ..miniature(strikes),
    from,
    to,
    timing: Timing { repeat },
    recorded_to: 1000,
  }

  found = Search { rough, reach_ms: 5, is_pace_given: false }.find() catch _ {
    expect taken > 0
    return
  }

  for finding in found.comparison.findings() {
    expect finding.outcome is :repeated(again) and not again.is_late and not again.is_weak
  }
}

test "a faultless repeat that comes first has no faults, wherever the recording starts" (
  seed: u32,
) {
  var rng = random.new(seed), gaps = List.filled_by(6 + rng.below(4), i => 9 + 2 * i)
  rng.shuffle(edit gaps)
  once =
    List.filled_by(gaps.size, i => tap(30 + gaps[..i].sum(), [Foot.left, :right][rng.below(2)]))
  strikes = once + once.map(strike => tap(strike.start + 300, strike.foot.mirrored()))

  // The moment that matches --from may be before the recording, and even below 0.
  recorded_from = 29 - rng.below(30)
  from = 300 + recorded_from - rng.below(16)
  dance = Comparison { ..miniature(strikes), from, to: 600, recorded_from, recorded_to: 700 }
  rough = Comparison { ..dance, timing: Timing { repeat: recorded_from }, window_ms: each(4, 15) }
  found = Search { rough, reach_ms: 8, is_pace_given: false }.find() catch _ { return }
  for finding in found.comparison.findings() {
    expect finding.outcome is :repeated(again) and not again.is_late and not again.is_weak
  }
}

test "the answer is that of trying every timing" (seed: u32) {
  var rng = random.new(~seed)
  pace = Pace { per_mille: [900, 1000, 850 + rng.below(300)][rng.below(3)] }
  var search = Search { rough: rough_dance(seed), reach_ms: rng.below(16), is_pace_given: false }
  if rng.below(4) == 0 { search = search.held_to(pace) }
  expect search.answer() == plain_answer(search)
}
