// Follows the feet as if the faintest specks had never been pressed.
import ./contacts { Floor }
import ./recording { Change, Frame, Readings, Recording }
import ./specks
import ./strike { Strike }
import ./tracing

fn is_dust(strike: Strike, min_peak: u32) -> Bool { specks.kind_of(strike, min_peak) == :dust }

// All the recording's strikes. Those that aren't dust have the feet that they would without it.
pub fn strikes_despite_dust(recording: Recording, min_peak: u32) -> List<Strike> {
  spec has_dust = any strike in tracing.strikes_of(recording) {
    strike.end is not none and 2 * strike.peak < min_peak
  }

  claim if not has_dust { result == tracing.strikes_of(recording) }
  claim if has_dust { differ_only_in_feet(result, tracing.find_strikes(recording)) }
  claim every j in 0..result.size, i in 0..j { result[i].start <= result[j].start }

  listed = tracing.strikes_of(recording)
  if not listed.any(strike => is_dust(strike, min_peak)) { return listed }

  // An index's feet were followed with the dust, and it doesn't say which cells to sweep. Only the
  // frames do, and an index from elsewhere needn't match them, so it's set aside altogether.
  var strikes = if recording.index is none { listed } else { tracing.find_strikes(recording) }
  copy_feet(edit strikes, min_peak, tracing.find_strikes(swept(recording, min_peak)))
  strikes
}

// Gives each strike that isn't dust the foot that it has among those of the swept recording.
fn copy_feet(edit strikes: [Strike], min_peak: u32, clean: [Strike]) {
  claim differ_only_in_feet(strikes, old strikes)

  var kept = List<Size>()
  for at, strike in strikes {
    if not is_dust(strike, min_peak) { kept.push(at) }
  }

  // Dust touches no other strike, so sweeping it leaves the rest as they were, in the same order.
  if kept.size != clean.size { panic("sweeping only takes away the dust") }
  for i, at in kept {
    strikes[at].foot = clean[i].foot
    if strikes[at] != clean[i] { panic("sweeping only changes a strike's foot") }
  }
}

spec fn differ_only_in_feet(a: [Strike], b: [Strike]) -> Bool {
  a.size == b.size and every i, strike in a { b[i] == Strike { ..strike, foot: b[i].foot } }
}

// The same frames and marks, with no pressure wherever there was dust.
fn swept(recording: Recording, min_peak: u32) -> Recording {
  dust = tracing.contacts_where(recording, strike => is_dust(strike, min_peak))
  var floor = Floor(recording.mat), frames = List<Frame>(), dusty = Set<Size>()
  for i, frame in recording.frames {
    floor.advance(frame)
    dusty.clear()
    for position, contact in floor.contacts {
      if not dust.has(i, position) { continue }
      for cell in contact.cells { dusty.add(recording.mat.number_of(cell)) }
    }

    frames.push(Frame { time: frame.time, readings: blanked(frame.readings, dusty) })
  }

  Recording(recording.mat, frames, recording.marks) catch _ { panic("only pressures have changed") }
}

// A cell of dust that a frame doesn't list was dust in the frame before, so it's blank already.
fn blanked(readings: Readings, cells: Set<Size>) -> Readings {
  match readings {
    :full(pressures) => {
      var kept = copy pressures
      for number in cells { kept[number] = 0 }
      :full(kept)
    }
    :changes(changes) => :changes(changes.map(change => {
      if cells.has(change.cell_number) { Change { ..change, pressure: 0 } } else { change }
    }))
  }
}
