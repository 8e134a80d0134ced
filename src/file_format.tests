fn sample() -> Recording {
  (first, second) = (Cell { column: 0, row: 0 }, Cell { column: 1, row: 0 })
  frames = [
    Frame { time: 5, readings: :full([0, 300]) },
    Frame { time: 128, readings: :changes([Change { cell_number: 1, pressure: 9 }]) },
  ]
  mat = Mat { columns: 2, rows: 1, cell_mm: 20, noise: 3 }
  var recording =
    Recording(mat, frames, [Mark { time: 6, left: second, right: first, span_mm: 100 }])
  recording.set_index([
    Strike { start: 5, end: 7, foot: :right, cell: second, peak: 300 },
    Strike { start: 6, end: none, foot: :uncertain, cell: first, peak: 4 },
  ])
  recording
}

const mat_part: [u8] = [2, 1, 20, 3]
const frames_part: [u8] = [1, 5, 2, 0, 0xac, 2, 2, 0x80, 1, 1, 1, 9, 0]
const marks_part: [u8] = [1, 6, 1, 0, 0, 0, 100]
const index_part: [u8] = [3, 5, 8, 1, 1, 0, 0xac, 2, 6, 0, 2, 0, 0, 4]

// Makes a file with a good signature and checksum around these parts.
fn sealed(parts: [[u8]]) -> List<u8> {
  var file = concat(["STEP", [1], concat(parts)])
  file.put_be32(crc.crc32(0, file))
  file
}

test "the format, worked by hand" {
  expect encode(sample()) == sealed([mat_part, frames_part, marks_part, index_part])
  expect decode(sealed([mat_part, frames_part, marks_part, index_part])) == sample()
}

test "a file with any bit flipped, or cut short anywhere, is refused" {
  file = encode(sample())
  for at in 0..file.size {
    is_signature = at < 5
    expected = if is_signature { Unreadable.not_a_recording } else { :wrong_checksum }
    expect refusal(file[..at]) == expected
    for bit in 0..8 {
      var damaged = copy file
      damaged[at] ^= u8(1) << bit
      expect refusal(damaged) == expected
    }
  }
}

fn refusal(file: [u8]) -> Unreadable? {
  _ = decode(file) catch e { return e }
  none
}

test "a good checksum doesn't excuse bad contents" {
  expect decode(sealed([[0, 1, 20, 3], frames_part])) fails :malformed(5)  // No columns.
  expect decode(sealed([mat_part, [3]])) fails :malformed(9)  // An unknown kind of frame.
  expect decode(sealed([mat_part, [1, 5, 2, 0, 0x80, 0x80, 4]])) fails :malformed(13)  // 65,536.
  expect decode(sealed([mat_part, [1, 5, 0xff, 0xff, 0xff, 0xff, 0x7f]])) fails :malformed(16)
  expect decode(sealed([mat_part, frames_part, marks_part, [0, 0]])) fails :malformed(30)
  expect decode(sealed([mat_part, [1, 5, 1, 0, 0], marks_part, [0]])) fails :flawed(:frame_off_mat)
  expect decode(sealed([mat_part, frames_part, [1, 4, 1, 0, 0, 0, 100], [0]])) fails :flawed(
    :misplaced_mark
  )
  two_marks = concat([[2], marks_part[1..], marks_part[1..]])
  expect decode(sealed([mat_part, frames_part, two_marks, [0]])) fails :flawed(:marks_unordered)
}

test "an index that doesn't fit the recording is refused" {
  before = concat([mat_part, frames_part, marks_part])
  expect decode(sealed([before, [2, 5, 8, 3, 1, 0, 1]])) fails :malformed(32)  // No such foot.
  index: List<u8> = each(
    [2, 4, 8, 0, 1, 0, 1],                    // It starts before the recording.
    [2, 5, 6, 0, 1, 0, 1],                    // It ends as it starts.
    [2, 5, 8, 0, 2, 0, 1],                    // It's off the mat.
    [3, 6, 8, 0, 1, 0, 1, 5, 8, 0, 1, 0, 1],  // They're out of order.
  )
  expect decode(sealed([before, index])) fails :flawed(:unsound_index)
}
