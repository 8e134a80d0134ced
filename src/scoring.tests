import ./dances { miniature, rough_dance, tap }
import ./pace { same_pace }
import ./plain_search { plain_score }

// The totals for repeats from 195 to 205 ms.
fn totals(strikes: [Strike]) -> List<Int> { Scorer(miniature(strikes), 195, 205).totals(same_pace) }

const nothing: List<Int> = List.filled(11, 0)

test "a strike scores the window less the distance to the nearest on the other foot" {
  step = tap(150, :right)
  expect totals([step, tap(250, :left)]) == [0, 0, 1, 2, 3, 4, 3, 2, 1, 0, 0]
  expect totals([step, tap(246, :left), tap(251, :left)]) == [3, 4, 3, 2, 2, 3, 4, 3, 2, 1, 0]
  expect totals([step, tap(250, :right)]) == nothing
}

test "two strikes may have the same nearest" {
  expect totals([tap(150, :right), tap(152, :right), tap(251, :left)])
    == [0, 1, 2, 4, 6, 6, 6, 4, 2, 1, 0]
}

test "a strike of the step is no other's nearest" {
  expect totals([tap(100, :right), tap(199, :left)]) == nothing
}

test "a doubtful strike scores nothing, in the step or in the repeat" {
  (step, again) = (tap(150, :right), tap(250, :left))
  expect totals([tap(150, :uncertain), again, tap(250, :right), tap(250, :uncertain)]) == nothing
  expect totals([step, tap(250, :uncertain)]) == nothing

  dance = miniature([step, Strike { ..again, end: none }])
  cut = each(Comparison { ..dance, recorded_from: 150 }, Comparison { ..dance, recorded_to: 253 })
  expect Scorer(cut, 195, 205).totals(same_pace) == nothing
}

test "a strike is on time within --late-ms, early or late" {
  scorer = Scorer(miniature([tap(150, :right), tap(250, :left)]), 200, 200)
  expect [198, 199, 200, 201, 202].map(time => scorer.on_time(Timing { repeat: time }))
    == [0, 1, 1, 1, 0]
}

test "the totals are those of scoring each strike at each time" (seed: u32, any_pace: Pace) {
  var dance = rough_dance(seed)
  if each(false, true) { dance.window_ms = (1 << 32) - 1 }
  pace = each(same_pace, any_pace)
  scorer = Scorer(dance, dance.timing.repeat - 70, dance.timing.repeat + 70)
  totals = scorer.totals(pace)
  expect totals.size == scorer.last - scorer.first + 1
  for i, total in totals {
    time = scorer.first + i
    expect (total, scorer.on_time(Timing { repeat: time, pace }))
      == plain_score(dance, time, pace.per_mille)
  }
}
