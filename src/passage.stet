// Cuts a passage out of a recording, as a recording of its own on the same clock.
import ./following
import ./mat { Time }
import ./recording {
  Frame, Mark, Recording, are_sound, later_frames_are_ignored, pressure_at, pressure_holds,
}

pub fn extract(recording: Recording, from: Time, to: Time) -> Recording {
  require from <= to
  claim succeeds == (recording.start() <= from and to <= recording.end())
  claim if succeeds {
    result.mat == recording.mat
      and result.frames[0].readings is :full(_)
      and result.start() == from
      and result.end() == to
      and every time in from..=to, cell in 0..recording.mat.cell_count() {
        pressure_at(result.frames, time, cell) == pressure_at(recording.frames, time, cell)
      }
  }

  recording.check_has(from)
  recording.check_has(to)
  marks = marks_between(recording, from, to)
  Recording(recording.mat, frames_between(recording, from, to), marks)
}

// The marks inside the passage, after one that says where the feet had got to by its start.
fn marks_between(recording: Recording, from: Time, to: Time) -> List<Mark> {
  require from <= to
  claim every i in 1..result.size { result[i - 1].time < result[i].time }
  claim every mark in result { mark.fits(recording.mat) and from <= mark.time <= to }

  inside = recording.marks.filter(mark => from <= mark.time <= to)
  if inside.first() is some(first) and first.time == from { return inside }
  opening = following.mark_at(recording, from) else return inside
  [opening] + inside
}

fn frames_between(recording: Recording, from: Time, to: Time) -> List<Frame> {
  require from <= to
  claim are_sound(recording.mat, result)
  claim result[0].time == from and result[result.size - 1].time == to
  claim every time in from..=to, cell in 0..recording.mat.cell_count() {
    pressure_at(result, time, cell) == pressure_at(recording.frames, time, cell)
  }

  source = recording.frames
  first = count_until(source, from)
  last = count_until(source, to)
  var frames: List<Frame> = [Frame { time: from, readings: :full(recording.pressures_at(from)) }]
  frames.extend(source[first..last])

  prove every time in from..=to, cell in 0..recording.mat.cell_count() {
    pressure_at(frames, time, cell) == pressure_at(source, time, cell)
  } by {
    // The opening frame stands for all of the frames before the passage.
    later_frames_are_ignored(source, first, from, cell)
    pressure_holds(source[..first], from, time, cell)
    same_frames_follow(frames[..1], source[..first], source[first..last], time, cell)
    later_frames_are_ignored(source, last, time, cell)
  }

  // A recording ends at its last frame, so a passage that ends in stillness needs an empty one.
  if frames[frames.size - 1].time < to { frames.push(Frame { time: to, readings: :changes([]) }) }
  frames
}

// How many frames there are at or before this time.
fn count_until(frames: [Frame], time: Time) -> Size {
  proved require every i in 1..frames.size { frames[i - 1].time < frames[i].time }
  claim result <= frames.size
  claim every i, frame in frames { (i < result) == (frame.time <= time) }

  frames.partition_point(frame => frame.time <= time)
}

proof fn same_frames_follow(a: [Frame], b: [Frame], rest: [Frame], time: Int, cell: Int) {
  require pressure_at(a, time, cell) == pressure_at(b, time, cell)
  claim pressure_at(a + rest, time, cell) == pressure_at(b + rest, time, cell)

  if rest.size > 0 { same_frames_follow(a, b, rest[..rest.size - 1], time, cell) }
}
