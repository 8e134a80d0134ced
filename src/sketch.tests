// Helpers that make recordings for the other tests.
import ./mat { Cell, Length, Mat, Pressure, Time }
import ./recording { Change, Frame, Mark, Recording, heel_to_toe_mm }

// ## Frames

// Records the mat as a real one would: a full frame, and then what has changed. Every fourth frame
// is full again.
pub fn record(mat: Mat, moments: [(Time, List<Pressure>)]) -> Recording {
  var frames = List<Frame>()
  for i, (time, pressures) in moments {
    if i % 4 == 0 {
      frames.push(Frame { time, readings: :full(pressures) })
      continue
    }

    var changes = List<Change>()
    for number, pressure in pressures {
      if pressure != moments[i - 1].1[number] {
        changes.push(Change { cell_number: u32(number), pressure })
      }
    }

    frames.push(Frame { time, readings: :changes(changes) })
  }

  Recording(mat, frames)
}

// ## Drawings

// Makes a frame of each drawing. A drawing has a slash between its rows, and for each cell a dot, a
// digit, a # for a pressure of 50, or a letter from a to i for 10 to 90.
pub fn drawn(
  drawings: [Str],
  noise: Pressure = 0,
  cell_mm: Length = 50,
  frame_ms: Time = 10,
) -> Recording {
  timed(List.filled_by(drawings.size, i => (Time(frame_ms * i), drawings[i])), noise, cell_mm)
}

// The same, with a time for each drawing.
pub fn timed(drawings: [(Time, Str)], noise: Pressure = 0, cell_mm: Length = 50) -> Recording {
  rows = drawings[0].1.split('/').list()
  mat = Mat { columns: rows[0].size, rows: rows.size, cell_mm, noise }
  record(mat, drawings.map(((time, drawing)) => (time, pressures_in(drawing))))
}

fn pressures_in(drawing: Str) -> List<Pressure> {
  drawing.bytes.filter(c => c != '/').map(c => match c {
    '.' => Pressure(0)
    '#' => Pressure(50)
    'a'..='i' => Pressure(10 * (c - 'a' + 1))
    else => Pressure(c - '0')
  })
}

// ## Presses

// One cell that's pressed from `start` until `end`.
pub data Press { start: Time, end: Time, column: Size, pressure: Pressure, row: Size = 0 }

pub fn press(start: Time, end: Time, column: Size, pressure: Pressure = 90) -> Press {
  Press { start, end, column, pressure }
}

// Records from 0 to `end`, with a frame wherever a press starts or ends, even one with no pressure.
pub fn pressed(mat: Mat, presses: [Press], end: Time) -> Recording {
  var times = presses.flat_map(press => [press.start, min(press.end, end)]) + [Time(0), end]
  times.sort()
  times.dedup()
  record(mat, times.map(time => {
    var pressures = List.filled(mat.cell_count(), Pressure(0))
    for press in presses {
      number = press.row * mat.columns + press.column
      if press.start <= time < press.end { pressures[number] = press.pressure }
    }

    (time, pressures)
  }))
}

// A mat of one row, whose cells are 50 mm.
pub fn strip(columns: Length, noise: Pressure = 0) -> Mat {
  Mat { columns, rows: 1, cell_mm: 50, noise }
}

// A toe on one cell for 40 ms.
pub data Tap { start: Time, column: Size, pressure: Pressure = 100 }

// Records taps on a strip of nine cells, from 0 to `end`.
pub fn tapped(taps: [Tap], end: Time) -> Recording {
  presses = taps.map(tap => press(tap.start, tap.start + 40, tap.column, tap.pressure))
  pressed(strip(9), presses, end)
}

// Records taps of 2 ms, by the left foot in column 3 and the right in column 8, until 0.127 s. Each
// has a peak of 90, but the left's have 40% of that if they're listed in `weak` too. Each speck is
// a time and a column, and has a peak of 10 for 1 ms.
pub fn brisk(
  left: [Time],
  right: [Time],
  weak: [Time] = [],
  specks: [(Time, Size)] = [],
) -> Recording {
  taps = left.map(time => press(time, time + 2, 3, if weak.has(time) { 36 } else { 90 }))
    + right.map(time => press(time, time + 2, 8))
  pressed(strip(14), taps + specks.map(((time, column)) => press(time, time + 1, column, 10)), 127)
}

// A mat of a realistic size, whose cells are 20 mm.
pub const square_mat = Mat { columns: 64, rows: 64, cell_mm: 20, noise: 12 }

// A toe on that mat, which presses the 3 by 3 cells around one.
pub fn wide_tap(start: Time, end: Time, column: Size, row: Size) -> List<Press> {
  List.filled_by(9, i => {
    Press { start, end, column: column - 1 + i % 3, row: row - 1 + i / 3, pressure: 500 }
  })
}

// ## Marks

// Marks the feet in these columns of the first row.
pub fn mark(time: Time, left: Int, right: Int, span_mm: Length = heel_to_toe_mm) -> Mark {
  Mark { time, left: Cell { column: left, row: 0 }, right: Cell { column: right, row: 0 }, span_mm }
}

// The span of a dancer whose heels stay up.
pub const toes_mm = 80

pub fn marked(take recording: Recording, marks: [Mark]) -> Recording {
  recording.set_marks(marks)
  recording
}
