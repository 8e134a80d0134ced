// Leaves out of a comparison the strikes that are too faint to be taps.
import ./dust { is_dust }
import ./mirror { Comparison }
import ./strike { Strike }

fn is_speck(strike: Strike, min_peak: u32) -> Bool { strike.peak < min_peak }

// The same comparison, of just the strikes that aren't specks.
pub fn leave_out(whole: Comparison, min_peak: u32) -> Comparison {
  claim result.strikes == whole.strikes.filter(strike => strike.peak >= min_peak)
  claim if whole.is_sorted() { result.is_sorted() }

  // Each strike that's kept is stuck just if it was before.
  claim every at, strike in whole.strikes {
    kept_before = whole.strikes[..at].count(other => other.peak >= min_peak)
    if strike.peak >= min_peak { result.stuck.has(kept_before) == whole.stuck.has(at) }
  }

  claim every speck: Strike {
    result.doubtful_specks.has(speck) == any at, strike in whole.strikes {
      may_be_a_tap = strike.end is none or 2 * strike.peak >= min_peak
      strike == speck and strike.peak < min_peak and may_be_a_tap and not whole.stuck.has(at)
    }
  }

  // Nothing else changes.
  claim {
    Comparison { strikes, stuck, doubtful_specks, .. } = result
    identical(result, Comparison { ..whole, strikes, stuck, doubtful_specks })
  }

  // With a limit of 0, nor do those.
  claim if min_peak == 0 {
    result.strikes == whole.strikes
      and result.doubtful_specks.is_empty()
      and every at in 0..whole.strikes.size { result.stuck.has(at) == whole.stuck.has(at) }
  }

  var strikes = List<Strike>(), stuck = Set<Size>(), doubtful_specks = List<Strike>()
  for at, strike in whole.strikes {
    invariant strikes == whole.strikes[..at].filter(other => other.peak >= min_peak)
    invariant every position in stuck { position < strikes.size }
    invariant every i, earlier in whole.strikes[..at] {
      kept_before = whole.strikes[..i].count(other => other.peak >= min_peak)
      if earlier.peak >= min_peak {
        kept_before < strikes.size and stuck.has(kept_before) == whole.stuck.has(i)
      }
    }

    if is_speck(strike, min_peak) {
      if not is_dust(strike, min_peak) and not whole.stuck.has(at) { doubtful_specks.push(strike) }
      continue
    }

    // A stuck contact is known by its position, which moves up for each speck before it.
    if whole.stuck.has(at) { stuck.add(strikes.size) }
    strikes.push(strike)
  }

  Comparison { ..whole, strikes, stuck, doubtful_specks }
}

// How many of the step's strikes `leave_out` takes away.
pub fn count_in_step(whole: Comparison, min_peak: u32) -> Size {
  claim result == whole.strikes.count(strike => {
    whole.from <= strike.start < whole.to and strike.peak < min_peak
  })

  whole.strikes.count(strike => whole.is_in_step(strike) and is_speck(strike, min_peak))
}
