test "a strike that's left out of a treble doesn't disturb the rest" {
  expect pair([0, 100, 200], [0, 200], 150) == [0, none, 1]
  expect pair([0, 100, 200], [100, 200], 150) == [none, 0, 1]
}

test "a treble that's all late is paired in order, and not by nearness" {
  expect pair([0, 100, 200], [80, 180, 280], 150) == [0, 1, 2]
}

test "the window includes its edges" {
  expect pair([500], [each(350, 650)], 150) == [0]
  expect pair([500], [349, 651], 150) == [none]
}

test "a strike midway between two is the first one late" {
  expect pair([0, 100], [50], 150) == [0, none]
}

test "either list may be empty" {
  expect pair([], [5], 150) == [] and pair([5], [], 150) == [none]
}

// Tries every way to pair them, in order or not.
fn best_score(due: [Int], actual: [Int], window_ms: Int) -> Score {
  time = due.first() else return (0, 0)
  var best = best_score(due[1..], actual, window_ms)
  for at, other in actual {
    if (other - time).abs() > window_ms { continue }
    (pairs, offset) = best_score(due[1..], actual[..at] + actual[at + 1..], window_ms)
    best = max(best, (pairs + 1, offset - (other - time).abs()))
  }

  best
}

type Tick = Int where 0 <= it <= 20
type Ticks = List<Tick> where it.size <= 6

test "no other pairing is better" (due_ticks: Ticks, actual_ticks: Ticks, window_ms: Tick) {
  due = due_ticks.map(tick => Int(tick)).sorted()
  actual = actual_ticks.map(tick => Int(tick)).sorted()
  var score: Score = (0, 0)
  for i, partner in pair(due, actual, window_ms) {
    if partner is some(at) { score = (score.0 + 1, score.1 - (actual[at] - due[i]).abs()) }
  }

  expect score == best_score(due, actual, window_ms)
}

test "the pairing is the same however the table is split into blocks" (
  due_ticks: List<Tick>,
  actual_ticks: List<Tick>,
  window_ms: Tick,
  block_size: Tick,
) {
  due = due_ticks.map(tick => Int(tick)).sorted()
  actual = actual_ticks.map(tick => Int(tick)).sorted()
  expect best_pairing(due, actual, window_ms, block_size) == pair(due, actual, window_ms)
}
