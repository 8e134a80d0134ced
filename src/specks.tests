import ./dances { miniature, rough_dance, tap }
import ./strike { Foot }

test "a speck is under the limit, whatever its foot" {
  foot = each(Foot.all)
  dance = miniature([tap(110, foot, 9), tap(120, foot, 10), tap(210, foot, 9)])
  expect leave_out(dance, 10).strikes == [tap(120, foot, 10)]
}

test "a speck is unfinished while it's down, and otherwise dust under half of the limit" {
  expect [4, 5, 9, 10].map(peak => kind_of(tap(0, :left, peak), 10))
    == [:dust, :soft_tap, :soft_tap, none]
  expect [4, 9, 10].map(peak => kind_of(Strike { ..tap(0, :left, peak), end: none }, 10))
    == [:unfinished, :unfinished, none]
}

test "the highest limit keeps a peak that's as high or higher" {
  dance = miniature([-1, 0, 1].map(more => tap(110, :left, 4_294_967_295 + more)))
  expect leave_out(dance, 4_294_967_295).strikes == dance.strikes[1..]
}

test "a limit of 0 changes nothing" (seed: u32) {
  var dance = rough_dance(seed)
  dance.strikes.insert(0, Strike { ..tap(dance.recorded_from, :uncertain, 0), end: none })
  if each(false, true) { dance.stuck.add(0) }
  expect leave_out(dance, 0) == dance
}

test "the same contacts are stuck when the specks before them have gone" {
  lying = [10, 60, 10, 70].map(peak => Strike { ..tap(0, :uncertain, peak), end: none })
  kept = leave_out(Comparison { ..miniature(lying), stuck: Set.of([0, 3]) }, 50)
  expect kept.strikes == [lying[1], lying[3]] and kept.stuck == Set.of([1])
}
