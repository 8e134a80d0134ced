// The changes that can be made to a recording's file.
import ./file_format
import ./mat { Time, seconds }
import ./recording { Mark, Recording }
import ./tracing

pub type Amendment = mark(Mark) | unmark(Time) | index

pub data NoMark { time: Time }

pub NoMark is Shown {
  fn text(self) -> Text { "there's no mark at {seconds(@time)} s" }
}

// Returns the file's new contents. An index that it has is made again, so it's never out of date.
pub fn Amendment.applied_to(self, file: [u8]) -> List<u8> {
  // Nothing that the mat recorded is changed or lost.
  claim if succeeds {
    any saved: Recording {
      file_format.stores(result, saved)
        and saved.mat == file_format.decode(file).mat
        and saved.frames == file_format.decode(file).frames
    }
  }

  var recording = file_format.decode(file)
  needs_index = self == :index or recording.index is not none
  match self {
    :index => {}
    :mark(mark) => {
      recording.check_has(mark.time)
      earlier = recording.marks.filter(other => other.time < mark.time)
      later = recording.marks.filter(other => other.time > mark.time)
      recording.set_marks(earlier + [mark] + later)
    }
    :unmark(time) => {
      if not recording.marks.any(mark => mark.time == time) { fail NoMark { time } }
      recording.set_marks(recording.marks.filter(mark => mark.time != time))
    }
  }

  if needs_index { recording.set_index(tracing.find_strikes(recording)) }
  file_format.encode(recording)
}
