// Reads and writes the format that FORMAT.md describes.
//
// Each part has a spec function that gives its bytes. Its writer claims to append those, and its
// reader claims that if they come next, it returns the same value and moves past them.

part annotation_format

import crc
import cursor { Cursor }
import leb128
import ./mat { Cell, Length, Mat, Pressure, Time }
import ./recording { Change, Flaw, Frame, Mark, Recording }
import ./strike { Foot, Strike }

const signature: [u8] = "STEP\u{1}".bytes
const checksum_size = 4

const end_of_frames = 0
const full_frame = 1
const changes_frame = 2

pub type Unreadable = not_a_recording | wrong_checksum | malformed(offset: Size) | flawed(Flaw)

pub Unreadable is Shown {
  fn text(self) -> Text {
    match self {
      :not_a_recording => "it isn't a mat recording in version 1 of the format"
      :wrong_checksum => "it's damaged or incomplete: the checksum is wrong"
      :malformed(offset) => "it breaks the format at byte {offset}"
      :flawed(flaw) => flaw.message
    }
  }
}

pub fn encode(recording: Recording) -> List<u8> {
  claim stores(result, recording)

  var out = copy signature
  put_mat(edit out, recording.mat)
  put_frames(edit out, recording.frames)
  put_marks(edit out, recording.marks)
  put_index(edit out, recording.index)
  out.put_be32(crc.crc32(0, out))
  out
}

pub fn decode(file: [u8]) -> Recording fails Unreadable {
  claim never panics
  claim terminates
  claim if succeeds { is_sealed(file) }
  claim every recording: Recording {
    if stores(file, recording) { succeeds and result == recording }
  }

  if not file.starts_with(signature) { fail :not_a_recording }
  content = file[..file.size - checksum_size]
  if file.be32(content.size) != crc.crc32(0, content) { fail :wrong_checksum }
  read_recording(content) catch e {
    fail match e {
      cursor.Error(error) => Unreadable.malformed(error.offset)
      Flaw(flaw) => Unreadable.flawed(flaw)
    }
  }
}

// Whatever is saved reads back exactly.
pub proof fn reads_back(recording: Recording) { claim decode(encode(recording)) == recording }

pub spec fn stores(file: [u8], recording: Recording) -> Bool {
  is_sealed(file) and file[..file.size - 4] == recording_bytes(recording)
}

// Whether the file ends with the checksum of the rest.
spec fn is_sealed(file: [u8]) -> Bool {
  file.size >= 4 and file.be32(file.size - 4) == crc.crc32_of(0, file[..file.size - 4])
}

spec fn recording_bytes(recording: Recording) -> List<u8> {
  signature
    + mat_bytes(recording.mat)
    + frames_bytes(recording.frames)
    + marks_bytes(recording.marks)
    + index_bytes(recording.index)
}

fn read_recording(content: [u8]) -> Recording {
  claim every recording: Recording {
    if content == recording_bytes(recording) { succeeds and result == recording }
  }

  var input = cursor.new(content)
  _ = input.bytes(signature.size)
  mat = read_mat(edit input)
  frames = read_frames(edit input)
  marks = read_marks(edit input)
  index = read_index(edit input)
  if not input.is_at_end() {
    fail cursor.Error { offset: input.position(), kind: :too_large }
  }

  var recording = Recording(mat, frames, marks)
  recording.set_index(index)
  recording
}

// ## Numbers

fn put_number(edit out: List<u8>, number: Size) {
  claim out == old out + leb128.encoding(number)

  leb128.put(edit out, u64(number))
}

// Reads a number, and fails unless it's from `low` to `high`.
fn read_number(edit input: Cursor, low: Size, high: Size) -> Size {
  claim if succeeds {
    low <= result <= high and input.rest.size < old input.rest.size
  }

  claim every number: Size {
    if low <= number <= high and (old input.rest).starts_with(leb128.encoding(number)) {
      succeeds and result == number and old input.rest == leb128.encoding(number) + input.rest
    }
  }

  offset = input.position()
  number = input.varint_size()
  if not (low <= number <= high) { fail cursor.Error { offset, kind: :too_large } }
  number
}

inline fn read_length(edit input: Cursor) -> Length { read_number(edit input, 1, 0xffff) }

inline fn read_pressure(edit input: Cursor) -> Pressure { u16(read_number(edit input, 0, 0xffff)) }

inline fn read_time(edit input: Cursor) -> Time { read_number(edit input, 0, 0xffff_ffff) }

// ## The mat

spec fn mat_bytes(mat: Mat) -> List<u8> {
  leb128.encoding(mat.columns)
    + leb128.encoding(mat.rows)
    + leb128.encoding(mat.cell_mm)
    + leb128.encoding(mat.noise)
}

fn put_mat(edit out: List<u8>, mat: Mat) {
  claim out == old out + mat_bytes(mat)

  put_number(edit out, mat.columns)
  put_number(edit out, mat.rows)
  put_number(edit out, mat.cell_mm)
  put_number(edit out, mat.noise)
}

fn read_mat(edit input: Cursor) -> Mat {
  claim every mat: Mat {
    if (old input.rest).starts_with(mat_bytes(mat)) {
      succeeds and result == mat and old input.rest == mat_bytes(mat) + input.rest
    }
  }

  columns = read_length(edit input)
  rows = read_length(edit input)
  cell_mm = read_length(edit input)
  Mat { columns, rows, cell_mm, noise: read_pressure(edit input) }
}

// ## A full frame's pressures

spec fn pressure_bytes(pressure: Pressure) -> List<u8> { leb128.encoding(pressure) }

spec fn pressures_bytes(pressures: [Pressure]) -> List<u8> {
  leb128.encoding(pressures.size) + pressures.flat_map(pressure_bytes)
}

fn put_pressures(edit out: List<u8>, pressures: [Pressure]) {
  claim out == old out + pressures_bytes(pressures)

  put_number(edit out, pressures.size)
  for i, pressure in pressures {
    invariant out
      == old out + leb128.encoding(pressures.size) + pressures[..i].flat_map(pressure_bytes)

    put_number(edit out, pressure)
  }
}

fn read_pressures(edit input: Cursor) -> List<Pressure> {
  claim input.rest.size <= old input.rest.size
  claim every pressures: List<Pressure> {
    if (old input.rest).starts_with(pressures_bytes(pressures)) {
      succeeds and result == pressures and old input.rest == pressures_bytes(pressures) + input.rest
    }
  }

  count = input.varint_size()
  var found = List<Pressure>()
  for i in 0..count {
    invariant every pressures: List<Pressure> {
      if (old input.rest).starts_with(pressures_bytes(pressures)) {
        count == pressures.size
          and found == pressures[..i]
          and old input.rest
            == leb128.encoding(count) + pressures[..i].flat_map(pressure_bytes) + input.rest
      }
    }

    found.push(read_pressure(edit input))
  }

  found
}

// ## Changes

spec fn change_bytes(change: Change) -> List<u8> {
  leb128.encoding(change.cell_number) + leb128.encoding(change.pressure)
}

spec fn changes_bytes(changes: [Change]) -> List<u8> {
  leb128.encoding(changes.size) + changes.flat_map(change_bytes)
}

fn put_changes(edit out: List<u8>, changes: [Change]) {
  claim out == old out + changes_bytes(changes)

  put_number(edit out, changes.size)
  for i, change in changes {
    invariant out == old out + leb128.encoding(changes.size) + changes[..i].flat_map(change_bytes)

    put_number(edit out, change.cell_number)
    put_number(edit out, change.pressure)
  }
}

fn read_change(edit input: Cursor) -> Change {
  claim every change: Change {
    if (old input.rest).starts_with(change_bytes(change)) {
      succeeds and result == change and old input.rest == change_bytes(change) + input.rest
    }
  }

  cell_number = u32(read_number(edit input, 0, 0xffff_ffff))
  Change { cell_number, pressure: read_pressure(edit input) }
}

fn read_changes(edit input: Cursor) -> List<Change> {
  claim input.rest.size <= old input.rest.size
  claim every changes: List<Change> {
    if (old input.rest).starts_with(changes_bytes(changes)) {
      succeeds and result == changes and old input.rest == changes_bytes(changes) + input.rest
    }
  }

  count = input.varint_size()
  var found = List<Change>()
  for i in 0..count {
    invariant every changes: List<Change> {
      if (old input.rest).starts_with(changes_bytes(changes)) {
        count == changes.size
          and found == changes[..i]
          and old input.rest
            == leb128.encoding(count) + changes[..i].flat_map(change_bytes) + input.rest
      }
    }

    found.push(read_change(edit input))
  }

  found
}

// ## Frames

spec fn frame_bytes(frame: Frame) -> List<u8> {
  match frame.readings {
    :full(pressures) =>
      leb128.encoding(full_frame) + leb128.encoding(frame.time) + pressures_bytes(pressures)
    :changes(changes) =>
      leb128.encoding(changes_frame) + leb128.encoding(frame.time) + changes_bytes(changes)
  }
}

// The frames have an end marker and not a count, so that a mat can write them as it goes.
spec fn frames_bytes(frames: [Frame]) -> List<u8> {
  frames.flat_map(frame_bytes) + leb128.encoding(end_of_frames)
}

fn put_frame(edit out: List<u8>, frame: Frame) {
  claim out == old out + frame_bytes(frame)

  put_number(edit out, if frame.readings is :full(_) { full_frame } else { changes_frame })
  put_number(edit out, frame.time)
  match frame.readings {
    :full(pressures) => put_pressures(edit out, pressures)
    :changes(changes) => put_changes(edit out, changes)
  }
}

fn put_frames(edit out: List<u8>, frames: [Frame]) {
  claim out == old out + frames_bytes(frames)

  for frame in frames { put_frame(edit out, frame) }

  put_number(edit out, end_of_frames)
}

// Returns none at the end marker.
fn read_frame(edit input: Cursor) -> Frame? {
  claim if succeeds { input.rest.size < old input.rest.size }
  claim every frame: Frame {
    if (old input.rest).starts_with(frame_bytes(frame)) {
      succeeds and result == frame and old input.rest == frame_bytes(frame) + input.rest
    }
  }

  claim if (old input.rest).starts_with(leb128.encoding(end_of_frames)) {
    succeeds and result is none and old input.rest == leb128.encoding(end_of_frames) + input.rest
  }

  kind = read_number(edit input, end_of_frames, changes_frame)
  if kind == end_of_frames { return none }
  time = read_time(edit input)
  if kind == full_frame {
    return Frame { time, readings: :full(read_pressures(edit input)) }
  }

  Frame { time, readings: :changes(read_changes(edit input)) }
}

fn read_frames(edit input: Cursor) -> List<Frame> {
  claim every frames: List<Frame> {
    if (old input.rest).starts_with(frames_bytes(frames)) {
      succeeds and result == frames and old input.rest == frames_bytes(frames) + input.rest
    }
  }

  var found = List<Frame>()
  loop {
    decreases input.rest.size
    invariant every frames: List<Frame> {
      if (old input.rest).starts_with(frames_bytes(frames)) {
        found.size <= frames.size
          and found == frames[..found.size]
          and input.rest
            == frames_bytes(frames[found.size..]) + (old input.rest)[frames_bytes(frames).size..]
      }
    }

    prove every frames: List<Frame> {
      if found.size < frames.size {
        frames_bytes(frames[found.size..])
          == frame_bytes(frames[found.size]) + frames_bytes(frames[found.size + 1..])
      }
    }

    found.push(read_frame(edit input) else return found)
  }
}
