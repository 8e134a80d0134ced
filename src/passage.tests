import ./mat { Cell, Mat, Pressure }
import ./recording { Change }
import ./sketch

test "a passage that starts and ends between frames" {
  recording = sketch.drawn(["1..", "12.", "123", ".23", "..3"])
  expect extract(recording, 15, 25).frames == [
    Frame { time: 15, readings: :full([1, 2, 0]) },
    Frame { time: 20, readings: :changes([Change { cell_number: 2, pressure: 3 }]) },
    Frame { time: 25, readings: :changes([]) },
  ]
  expect extract(recording, 30, 30).frames == [Frame { time: 30, readings: :full([0, 2, 3]) }]
  expect extract(recording, 0, 40) == recording
}

test "a passage has the marks that are inside it" {
  var recording = sketch.drawn(["..", "..", "..", ".."])
  (left, right) = (Cell { column: 0, row: 0 }, Cell { column: 1, row: 0 })
  recording.set_marks([10, 20, 21].map(time => Mark { time, left, right }))
  expect extract(recording, 10, 20).marks == recording.marks[..2]
}

test "every passage has what was on the mat, noise and all" (
  first: [Pressure; 3],
  rest: List<[Pressure; 3]>,
  a: u8,
  b: u8,
) {
  states = [first] + rest
  moments = List.filled_by(states.size, i => (Time(3 * i), copy states[i][..]))
  recording = sketch.record(Mat { columns: 3, rows: 1, cell_mm: 10, noise: 500 }, moments)
  (one, other) = (Int(a) % (recording.end() + 1), Int(b) % (recording.end() + 1))
  (from, to) = (min(one, other), max(one, other))
  passage = extract(recording, from, to)
  for time in from..=to { expect passage.pressures_at(time) == states[time / 3][..] }
}
