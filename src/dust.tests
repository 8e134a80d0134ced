import random
import ./mat { Mat, Pressure, Time }
import ./sketch

test "dust is under half of the limit, and has lifted" {
  recording = sketch.drawn(["4.5.4.2.2", "4.5.4.212", "....4...."])
  clean = sketch.drawn(["..5.4.2.2", "..5.4.212", "....4...."])
  time: Time = each(0, 10, 20)
  expect swept(recording, 10).pressures_at(time) == clean.pressures_at(time)
}

test "sweeping takes away the dust, and leaves every other strike as it was" (seed: u32) {
  var rng = random.new(seed), moments = List<(Time, List<Pressure>)>()
  var pressures = List.filled(45, Pressure(0))
  for time in 0..12 {
    for edit pressure in pressures {
      if rng.below(2) == 0 {
        pressure = Pressure(rng.below(if rng.below(8) == 0 { 9 } else { 2 }))
      }
    }

    moments.push((time, pressures))
  }

  recording = sketch.record(Mat { columns: 9, rows: 5, cell_mm: 50, noise: 1 }, moments)
  min_peak = u32(rng.below(40))
  expect tracing.find_strikes(swept(recording, min_peak))
    == tracing.find_strikes(recording).filter(strike => not is_dust(strike, min_peak))
}

test "an index is trusted unless it lists dust" {
  var recording = sketch.drawn(["9.4", "..."])
  traced = tracing.find_strikes(recording)
  indexed = traced.map(strike => Strike { ..strike, foot: :left })
  recording.set_index(indexed)
  expect strikes_despite_dust(recording, 8) == indexed
    and strikes_despite_dust(recording, 9) == traced
}
