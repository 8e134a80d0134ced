// A recording, and how the pressures at any time are rebuilt from it.
import ./mat { Cell, Length, Mat, Pressure, Time, seconds }
import ./strike { Strike }

pub data Change { cell_number: u32, pressure: Pressure }

pub type Readings = full(List<Pressure>) | changes(List<Change>)

// A frame's pressures hold from its time until the next frame's.
pub data Frame { time: Time, readings: Readings }

// Where someone says that the feet are. They're followed afresh from each mark.
pub data Mark {
  time: Time,
  left: Cell,
  right: Cell,
  // How far apart the centers of one foot's contacts can be. It's the dancer's, and not the mat's.
  span_mm: Length = heel_to_toe_mm,
}

// This is generous for an adult, since too short a span would take a heel for the other foot.
pub const heel_to_toe_mm = 250

pub table Flaw     | message: Str {
  no_opening_frame | "it doesn't begin with a full frame"
  frames_unordered | "its frames aren't in order of time"
  frame_off_mat    | "a frame doesn't fit the mat"
  marks_unordered  | "its marks aren't in order of time"
  misplaced_mark   | "a mark needs two different cells on the mat, and a time in the recording"
  unsound_index    | "its index has a strike that's out of order or outside the recording"
}

pub type Recording {
  pub readonly mat: Mat,
  pub readonly frames: List<Frame>,
  pub readonly marks: List<Mark>,
  pub readonly index: List<Strike>?,
}
  claim are_sound(@mat, @frames) and are_sound_marks(@mat, @frames, @marks)
  claim is_sound_index(@mat, @frames, @index)

pub spec fn are_sound(mat: Mat, frames: [Frame]) -> Bool {
  frames.size > 0
    and frames[0].readings is :full(_)
    and (every i in 1..frames.size { frames[i - 1].time < frames[i].time })
    and (every frame in frames { frame.fits(mat) })
}

spec fn are_sound_marks(mat: Mat, frames: [Frame], marks: [Mark]) -> Bool {
  (every i in 1..marks.size { marks[i - 1].time < marks[i].time })
    and (every mark in marks { mark.fits(mat) and covers(frames, mark.time) })
}

spec fn is_sound_index(mat: Mat, frames: [Frame], index: List<Strike>?) -> Bool {
  strikes = index else return true
  (every i in 1..strikes.size { strikes[i - 1].start <= strikes[i].start })
    and frames.size > 0
    and (every strike in strikes {
      strike.fits(mat, frames[0].time, frames[frames.size - 1].time)
    })
}

spec fn covers(frames: [Frame], time: Int) -> Bool {
  frames.size > 0 and frames[0].time <= time <= frames[frames.size - 1].time
}

pub fn Mark.fits(self, mat: Mat) -> Bool { mat.has(@left) and mat.has(@right) and @left != @right }

fn Frame.fits(self, mat: Mat) -> Bool {
  match @readings {
    :full(pressures) => pressures.size == mat.cell_count()
    :changes(changes) => changes.all(change => change.cell_number < mat.cell_count())
  }
}

pub fn Recording.new(mat: Mat, take frames: List<Frame>, take marks: List<Mark> = []) -> Recording {
  claim succeeds == (are_sound(mat, old frames) and are_sound_marks(mat, old frames, old marks))
  claim if succeeds {
    result.mat == mat and result.frames == old frames and result.marks == old marks
  }

  claim if succeeds { result.index is none }

  if frames.is_empty() or frames[0].readings is not :full(_) { fail Flaw.no_opening_frame }
  for i in 1..frames.size {
    if frames[i - 1].time >= frames[i].time { fail Flaw.frames_unordered }
  }

  if not frames.all(frame => frame.fits(mat)) { fail Flaw.frame_off_mat }
  var recording = Recording { mat, frames, marks: [], index: none }
  recording.set_marks(marks)
  recording
}

// Drops the index, whose feet were worked out from the old marks.
pub fn Recording.set_marks(edit self, take marks: List<Mark>) {
  claim succeeds == are_sound_marks(@mat, @frames, old marks)
  claim @mat == old @mat and @frames == old @frames
  claim if succeeds { @marks == old marks and @index is none }

  for i in 1..marks.size {
    if marks[i - 1].time >= marks[i].time { fail Flaw.marks_unordered }
  }

  if not marks.all(mark => mark.fits(@mat) and @start() <= mark.time <= @end()) {
    fail Flaw.misplaced_mark
  }

  @marks = marks
  @index = none
}

pub fn Recording.set_index(edit self, take index: List<Strike>?) {
  claim succeeds == is_sound_index(@mat, @frames, old index)
  claim @mat == old @mat and @frames == old @frames and @marks == old @marks
  claim if succeeds { @index == old index }

  if index is some(strikes) {
    for i in 1..strikes.size {
      if strikes[i - 1].start > strikes[i].start { fail Flaw.unsound_index }
    }

    if not strikes.all(strike => strike.fits(@mat, @start(), @end())) { fail Flaw.unsound_index }
  }

  @index = index
}

pub fn Recording.start(self) -> Time { @frames[0].time }

pub fn Recording.end(self) -> Time { @frames[@frames.size - 1].time }

pub data NotRecorded { time: Int, start: Time, end: Time }

pub NotRecorded is Shown {
  fn text(self) -> Text {
    "the recording runs from {seconds(@start)} to {seconds(@end)} s, and doesn't have {seconds(@time)} s"
  }
}

pub fn Recording.check_has(self, time: Int) {
  claim succeeds == (@start() <= time <= @end())

  if not (@start() <= time <= @end()) { fail NotRecorded { time, start: @start(), end: @end() } }
}

// What a recording means: a cell's pressure is the last reading of it, at or before that time.
pub spec fn pressure_at(frames: [Frame], time: Int, cell_number: Int) -> Int {
  last = frames.last() else return 0
  earlier = pressure_at(frames[..frames.size - 1], time, cell_number)
  if last.time > time { earlier } else { reading_in(last.readings, cell_number) else earlier }
}

pub spec fn reading_in(readings: Readings, cell_number: Int) -> Pressure? {
  match readings {
    :full(pressures) => pressures.get(cell_number)
    :changes(changes) => last_change(changes, cell_number)
  }
}

spec fn last_change(changes: [Change], cell_number: Int) -> Pressure? {
  claim result is none or any change in changes { change.cell_number == cell_number }

  last = try changes.last()
  if last.cell_number == cell_number { return last.pressure }
  last_change(changes[..changes.size - 1], cell_number)
}

pub proof fn later_frames_are_ignored(frames: [Frame], count: Int, time: Int, cell: Int) {
  require 0 <= count <= frames.size, every i in count..frames.size { frames[i].time > time }
  claim pressure_at(frames, time, cell) == pressure_at(frames[..count], time, cell)

  if count < frames.size {
    later_frames_are_ignored(frames[..frames.size - 1], count, time, cell)
  }
}

// At a frame's time, a cell has its reading in that frame, or else its pressure in the one before.
pub proof fn frame_is_applied(frames: [Frame], position: Int, cell: Int) {
  require 0 <= position < frames.size
  require every i in 1..frames.size { frames[i - 1].time < frames[i].time }

  spec earlier = if position == 0 {
    0
  } else {
    pressure_at(frames, frames[position - 1].time, cell)
  }

  claim pressure_at(frames, frames[position].time, cell)
    == (reading_in(frames[position].readings, cell) else earlier)

  if position > 0 {
    pressure_holds(frames[..position], frames[position - 1].time, frames[position].time, cell)
  }
}

pub proof fn pressure_holds(frames: [Frame], since: Int, time: Int, cell: Int) {
  require since <= time, every frame in frames { frame.time <= since }
  claim pressure_at(frames, time, cell) == pressure_at(frames, since, cell)

  if frames.size > 0 { pressure_holds(frames[..frames.size - 1], since, time, cell) }
}

// Brings the pressures of the frame before up to date.
pub fn Frame.apply_to(self, edit pressures: [Pressure]) {
  claim every number in 0..pressures.size {
    pressures[number] == (reading_in(@readings, number) else (old pressures)[number])
  }

  match @readings {
    :full(all) => pressures.copy_from(all)
    :changes(changes) => for change in changes { pressures[change.cell_number] = change.pressure }
  }
}

// Rebuilds the whole mat as it was at this time.
pub fn Recording.pressures_at(self, time: Time) -> List<Pressure> {
  claim result.size == @mat.cell_count()
  claim every number, pressure in result { pressure == pressure_at(@frames, time, number) }

  var pressures = List.filled(@mat.cell_count(), Pressure(0))
  for frame in @frames {
    if frame.time <= time { frame.apply_to(edit pressures) }
  }

  pressures
}
