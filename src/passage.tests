import random
import ./mat { Mat, Pressure }
import ./recording { Change }
import ./sketch { drawn, mark, marked }
import ./strike { Strike }
import ./tracing

test "a passage that starts and ends between frames" {
  recording = drawn(["1..", "12.", "123", ".23", "..3"])
  expect extract(recording, 15, 25).frames == [
    Frame { time: 15, readings: :full([1, 2, 0]) },
    Frame { time: 20, readings: :changes([Change { cell_number: 2, pressure: 3 }]) },
    Frame { time: 25, readings: :changes([]) },
  ]
  expect extract(recording, 30, 30).frames == [Frame { time: 30, readings: :full([0, 2, 3]) }]
  expect extract(recording, 0, 40) == recording
}

test "a passage has the marks that are inside it" {
  recording = marked(drawn(["..", "..", "..", ".."]), [10, 20, 21].map(time => mark(time, 0, 1)))
  expect extract(recording, 10, 20).marks == recording.marks[..2]
}

test "every passage has what was on the mat, noise and all" (
  first: [Pressure; 3],
  rest: List<[Pressure; 3]>,
  a: u8,
  b: u8,
) {
  states = [first] + rest
  moments = List.filled_by(states.size, i => (Time(3 * i), copy states[i][..]))
  recording = sketch.record(Mat { columns: 3, rows: 1, cell_mm: 10, noise: 500 }, moments)
  (one, other) = (Int(a) % (recording.end() + 1), Int(b) % (recording.end() + 1))
  (from, to) = (min(one, other), max(one, other))
  passage = extract(recording, from, to)
  for time in from..=to { expect passage.pressures_at(time) == states[time / 3][..] }
}

test "a passage starts with a mark of where the feet have got to, unless that's in doubt" {
  steps = ["1.......1", ".1.......", ".........", "....1....", "........."]
  recording = marked(drawn(steps), [mark(0, 0, 8)])
  expect extract(recording, 15, 40).marks == [mark(15, 1, 8)]
  expect extract(recording, each(30, 40), 40).marks == []
}

test "a passage has no opening mark that would take something lying on the mat for the feet" {
  recording = marked(drawn(["1.1.....1", ".1.1....1"]), [mark(0, 0, 2)])
  expect extract(recording, 5, 10).marks.size == 1
  expect extract(recording, 10, 10).marks == []
}

test "a passage has the same strikes as the whole, with the same feet if it has a mark" (
  seed: u32,
) {
  var rng = random.new(seed), cells = List.filled(10, ".")
  drawings = List.filled_by(16, _ => {
    at = rng.below(10)
    if rng.below(3) == 0 { cells[at] = "1" } else { cells[cells.find("1") else at] = "." }
    cells.join("")
  })

  recording = marked(drawn(drawings.map(drawing => drawing[..])), [mark(0, 2, 7)])
  whole = tracing.find_strikes(recording)
  for from in 0..recording.end() by 5 {
    passage = extract(recording, from, recording.end())

    // A contact that's cut by the start may be part of an earlier strike, so it's left out.
    found = tracing.find_strikes(passage).filter(strike => strike.start > from)
    for strike in whole.filter(strike => strike.start > from) {
      expect found.has(
        if passage.marks.is_empty() { Strike { ..strike, foot: :uncertain } } else { strike }
      )
    }
  }
}
