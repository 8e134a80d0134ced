const strip = Mat { columns: 3, rows: 1, cell_mm: 20, noise: 0 }

fn full(time: Time, pressures: [Pressure]) -> Frame { Frame { time, readings: :full(pressures) } }

fn change(time: Time, cell_number: u32, pressure: Pressure) -> Frame {
  Frame { time, readings: :changes([Change { cell_number, pressure }]) }
}

test "a pressure holds until a change or a full frame replaces it" {
  frames = [full(10, [1, 2, 3]), change(20, 1, 65535), change(30, 0, 0), full(40, [0, 0, 7])]
  recording = Recording(strip, frames)
  expect recording.start() == 10 and recording.end() == 40
  expect recording.pressures_at(each(10, 19)) == [1, 2, 3]
  expect recording.pressures_at(20) == [1, 65535, 3]
  expect recording.pressures_at(39) == [0, 65535, 3]
  expect recording.pressures_at(40) == [0, 0, 7]
}

test "frames that can't be rebuilt are refused" {
  opening = full(10, [0, 0, 0])
  expect Recording(strip, []) fails :no_opening_frame
  expect Recording(strip, [change(10, 0, 1)]) fails :no_opening_frame
  expect Recording(strip, [opening, change(each(9, 10), 0, 1)]) fails :frames_unordered
  expect Recording(strip, [opening, change(20, 3, 1)]) fails :frame_off_mat
  expect Recording(strip, [opening, full(20, [0, 0])]) fails :frame_off_mat
}
