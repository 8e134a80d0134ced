// Why a contact is stuck exactly when no cell in it or around it has changed.
part of stuck

// Whether just those cells are flagged that have changed in the first `count` frames.
spec fn flags_changes(
  flags: [Bool],
  recording: Recording,
  opening: [Pressure],
  count: Int,
) -> Bool {
  require 0 <= count <= recording.frames.size

  flags.size == opening.size and every number, flag in flags {
    flag == any k in 0..count {
      pressure = pressure_at(recording.frames, recording.frames[k].time, number)
      pressure != opening[number] and max(pressure, opening[number]) > recording.mat.noise
    }
  }
}

proof fn changes_unstick(
  contact: Contact,
  recording: Recording,
  opening: [Pressure],
  flags: [Bool],
) {
  spec mat = recording.mat

  require opening.size == mat.cell_count() and contact.is_whole(mat, opening)
  require every number, pressure in opening {
    pressure == pressure_at(recording.frames, recording.start(), number)
  }

  require flags_changes(flags, recording, opening, recording.frames.size)

  claim is_stuck(contact, recording) == every cell in contact.cells, other: Cell {
    not (touches(cell, other) and mat.has(other) and flags[mat.number_of(other)])
  }
}
