// The changes that can be made to a recording's file.
import ./file_format
import ./mat { Time, seconds }
import ./recording { Mark, Recording }
import ./tracing

pub type Amendment = mark(Mark) | unmark(Time) | index

pub data NoMark { time: Time }

pub NoMark is Shown {
  fn text(self) -> Text { "there's no mark at {seconds(@time)} s" }
}

// Returns the file's new contents. An index that it has is made again, so it's never out of date.
pub fn Amendment.applied_to(self, file: [u8]) -> List<u8> {
  claim if succeeds {
    any saved: Recording {
      file_format.stores(result, saved) and @leads_to(file_format.decode(file), saved)
    }
  }

  claim if file_format.decode(file) returns was { succeeds == @suits(was) }

  var recording = file_format.decode(file)
  needs_index = self == :index or recording.index is not none
  recording.set_marks(@marks_for(recording))
  if needs_index { recording.set_index(tracing.find_strikes(recording)) }
  file_format.encode(recording)
}

spec fn Amendment.suits(self, recording: Recording) -> Bool {
  match self {
    :index => true
    :mark(mark) => mark.fits(recording.mat) and recording.start() <= mark.time <= recording.end()
    :unmark(time) => any mark in recording.marks { mark.time == time }
  }
}

// Nothing that the mat recorded is changed or lost, and no mark but the one that's named. An index
// has just the strikes that would be worked out, from the new marks, if there weren't one.
spec fn Amendment.leads_to(self, was: Recording, saved: Recording) -> Bool {
  saved.mat == was.mat
    and saved.frames == was.frames
    and (every mark: Mark { saved.marks.has(mark) == @leaves(was.marks, mark) })
    and if self == :index or was.index is not none {
      any bare: Recording {
        (bare.mat, bare.frames, bare.marks) == (saved.mat, saved.frames, saved.marks)
          and bare.index is none
          and saved.index == tracing.find_strikes(bare)
      }
    } else {
      saved.index is none
    }
}

// Whether this is one of the marks afterward.
spec fn Amendment.leaves(self, marks: [Mark], mark: Mark) -> Bool {
  match self {
    :index => marks.has(mark)
    :mark(added) => mark == added or (marks.has(mark) and mark.time != added.time)
    :unmark(time) => marks.has(mark) and mark.time != time
  }
}

fn Amendment.marks_for(self, recording: Recording) -> List<Mark> {
  claim if succeeds {
    every mark: Mark { result.has(mark) == @leaves(recording.marks, mark) }
  }

  claim if succeeds {
    every i in 1..result.size { result[i - 1].time < result[i].time }
  }

  prove every j in 0..recording.marks.size, i in 0..j {
    recording.marks[i].time < recording.marks[j].time
  }

  match self {
    :index => recording.marks
    :mark(mark) => {
      recording.check_has(mark.time)
      earlier = recording.marks.filter(other => other.time < mark.time)
      later = recording.marks.filter(other => other.time > mark.time)
      prove every i in 1..earlier.size { earlier[i - 1].time < earlier[i].time }
      prove every i in 1..later.size { later[i - 1].time < later[i].time }
      earlier + [mark] + later
    }
    :unmark(time) => {
      if not recording.marks.any(mark => mark.time == time) { fail NoMark { time } }
      recording.marks.filter(mark => mark.time != time)
    }
  }
}
