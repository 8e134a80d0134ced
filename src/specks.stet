// Leaves out of a comparison the strikes that are too faint to be taps.
import ./mirror { Comparison }
import ./strike { Strike }

fn is_speck(strike: Strike, min_peak: u32) -> Bool { strike.peak < min_peak }

// The same comparison, of just the strikes that aren't specks.
pub fn leave_out(whole: Comparison, min_peak: u32) -> Comparison {
  var strikes = List<Strike>(), stuck = Set<Size>(), unfinished_specks = List<Strike>()
  for at, strike in whole.strikes {
    if is_speck(strike, min_peak) {
      if strike.end is none and not whole.stuck.has(at) { unfinished_specks.push(strike) }
      continue
    }

    // A stuck contact is known by its position, which moves up for each speck before it.
    if whole.stuck.has(at) { stuck.add(strikes.size) }
    strikes.push(strike)
  }

  Comparison { ..whole, strikes, stuck, unfinished_specks }
}

// How many of the step's strikes `leave_out` takes away.
pub fn count_in_step(whole: Comparison, min_peak: u32) -> Size {
  whole.strikes.count(strike => whole.is_in_step(strike) and is_speck(strike, min_peak))
}
