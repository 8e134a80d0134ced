// Finds the contacts that are stuck. Such a contact is in the first frame, and has the same cells
// with the same pressures in every frame to the last, so nothing has landed on it or against it.

part proofs/stuck

import ./contacts { Contact, Floor, are_contacts, touches }
import ./mat { Cell, Mat, Pressure }
import ./recording { Frame, Recording, frame_is_applied, pressure_at, reading_in }
import ./strike { Strike }
import ./tracing

// Returns the positions of the strikes that are stuck contacts. An index doesn't say which those
// are, and tracing again is slow, so it looks for them by their centers and their forces.
pub fn among(strikes: [Strike], recording: Recording) -> Set<Size> {
  claim every at in result { at < strikes.size and strikes[at].start == recording.start() }

  var lasting = List<Size>()
  for at, strike in strikes {
    if strike.start == recording.start() and strike.end is none { lasting.push(at) }
  }

  if lasting.is_empty() { return Set() }
  (contacts, stuck) = opening_contacts(recording)
  looks = Set.of(stuck.map(i => (contacts[i].center, contacts[i].force)))
  alike = lasting.filter(at => looks.has((strikes[at].cell, strikes[at].peak)))
  if alike.size <= stuck.size { return Set.of(alike) }

  // One that changed has both in common with a stuck one, as a dot within a ring can.
  landings = tracing.first_landings(recording)
  Set.of(alike.filter(at => landings.get(at) is some(landing) and stuck.has(landing)))
}

// Returns the first frame's contacts, and the positions of those that are stuck.
fn opening_contacts(recording: Recording) -> (List<Contact>, Set<Size>) {
  claim are_contacts(recording.mat, recording.pressures_at(recording.start()), result.0)
  claim every i, contact in result.0 { result.1.has(i) == is_stuck(contact, recording) }

  var floor = Floor(recording.mat)
  floor.advance(recording.frames[0])
  prove every number, pressure in floor.pressures {
    pressure == pressure_at(recording.frames, recording.start(), number)
  } by {
    frame_is_applied(recording.frames, 0, number)
  }

  has_changed = changed_cells(recording, floor.pressures)
  var stuck = Set<Size>()
  for i, contact in floor.contacts {
    invariant every at in stuck { at < i }

    is_changed = contact.cells.any(cell => is_any_around(recording.mat, cell, has_changed))
    proof changes_unstick(contact, recording, floor.pressures, has_changed)
    if not is_changed { stuck.add(i) }
  }

  (floor.contacts, stuck)
}

// In every frame, its cells have the pressures that they began with, and no other cell that touches
// them is pressed.
spec fn is_stuck(contact: Contact, recording: Recording) -> Bool {
  (mat, frames) = (recording.mat, recording.frames)
  every frame in frames, cell in contact.cells, other: Cell {
    if touches(cell, other) and mat.has(other) {
      pressure = pressure_at(frames, frame.time, mat.number_of(other))
      if contact.cells.has(other) {
        pressure == pressure_at(frames, recording.start(), mat.number_of(other))
      } else {
        pressure <= mat.noise
      }
    }
  }
}

// For each cell, whether its pressure ever differs from the opening one, other than by noise.
fn changed_cells(recording: Recording, opening: [Pressure]) -> List<Bool> {
  proved require opening.size == recording.mat.cell_count()
  claim flags_changes(result, recording, opening, recording.frames.size)

  (frames, noise) = (recording.frames, recording.mat.noise)
  var pressures = copy opening, has_changed = List.filled(opening.size, false)
  for i, frame in frames {
    // A cell can only change in a frame that lists it, so no other needs looking at.
    invariant flags_changes(has_changed, recording, opening, i)
    invariant i == 0 or every number, pressure in pressures {
      pressure == pressure_at(frames, frames[i - 1].time, number)
    }

    frame.apply_to(edit pressures)
    prove every number, pressure in pressures {
      pressure == pressure_at(frames, frame.time, number)
    } by {
      frame_is_applied(frames, i, number)
    }

    flag_listed(frame, edit has_changed, number => {
      pressures[number] != opening[number] and max(pressures[number], opening[number]) > noise
    })
  }

  has_changed
}

// Flags the cells that this frame has a reading for, if they pass a test.
fn flag_listed(frame: Frame, edit flags: [Bool], passes: pure fn(Size) -> Bool) {
  claim every number, flag in flags {
    flag
      == ((old flags)[number]
        or (reading_in(frame.readings, number) is not none and passes(number)))
  }

  match frame.readings {
    :full(pressures) => for number in 0..pressures.size {
      if passes(number) { flags[number] = true }
    }
    :changes(changes) => for change in changes {
      if passes(change.cell_number) { flags[change.cell_number] = true }
    }
  }
}

// Whether this cell, or one that touches it, is flagged.
fn is_any_around(mat: Mat, cell: Cell, flags: [Bool]) -> Bool {
  proved require flags.size == mat.cell_count()
  claim result == any other: Cell {
    touches(cell, other) and mat.has(other) and flags[mat.number_of(other)]
  }

  for row in max(cell.row - 1, 0)..min(cell.row + 2, mat.rows) {
    for column in max(cell.column - 1, 0)..min(cell.column + 2, mat.columns) {
      if flags[mat.number_of(Cell { column, row })] { return true }
    }
  }

  false
}
