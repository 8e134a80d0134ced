// Specks are the strikes that are too faint to be compared, since their peaks are under --min-peak.
import ./mirror { Comparison }
import ./strike { Strike }

pub type Kind =
  // It has lifted, and is under half of the limit. It's no tap, so the feet are followed without it
  // (dust.stet), and it puts nothing in doubt.
  | dust
  // It has lifted, and is half of the limit or more. It may have been a real tap as it landed.
  | soft_tap
  // It's still down at the end, so its peak may be still to come. Unless it's stuck, it may have
  // been a real tap as it landed, and if it's uncertain, one may have just landed against it.
  | unfinished

// Returns none if it isn't a speck.
pub fn kind_of(strike: Strike, min_peak: u32) -> Kind? {
  if strike.peak >= min_peak { return none }
  if strike.end is none { return :unfinished }
  if 2 * strike.peak < min_peak { :dust } else { :soft_tap }
}

// The same comparison, of just the strikes that aren't specks.
pub fn leave_out(whole: Comparison, min_peak: u32) -> Comparison {
  claim result.strikes == whole.strikes.filter(strike => strike.peak >= min_peak)
  claim if whole.is_sorted() { result.is_sorted() }

  // Each strike that's kept is stuck just if it was before.
  claim every at, strike in whole.strikes {
    kept_before = whole.strikes[..at].count(other => other.peak >= min_peak)
    if strike.peak >= min_peak { result.stuck.has(kept_before) == whole.stuck.has(at) }
  }

  // The specks that may be real taps are set aside.
  claim every speck: Strike {
    is_soft = speck.end is not none and speck.peak < min_peak <= 2 * speck.peak
    result.soft_taps.has(speck) == (is_soft and whole.strikes.has(speck))
  }

  claim every speck: Strike {
    result.unfinished_specks.has(speck) == any at, strike in whole.strikes {
      strike == speck and strike.peak < min_peak and strike.end is none and not whole.stuck.has(at)
    }
  }

  // Nothing else changes.
  claim {
    Comparison { strikes, stuck, soft_taps, unfinished_specks, .. } = result
    identical(result, Comparison { ..whole, strikes, stuck, soft_taps, unfinished_specks })
  }

  // With a limit of 0, nor do those.
  claim if min_peak == 0 {
    result.strikes == whole.strikes
      and result.soft_taps.is_empty()
      and result.unfinished_specks.is_empty()
      and every at in 0..whole.strikes.size { result.stuck.has(at) == whole.stuck.has(at) }
  }

  var strikes = List<Strike>(), stuck = Set<Size>()
  var soft_taps = List<Strike>(), unfinished_specks = List<Strike>()
  for at, strike in whole.strikes {
    invariant strikes == whole.strikes[..at].filter(other => other.peak >= min_peak)
    invariant every position in stuck { position < strikes.size }
    invariant every i, earlier in whole.strikes[..at] {
      kept_before = whole.strikes[..i].count(other => other.peak >= min_peak)
      if earlier.peak >= min_peak {
        kept_before < strikes.size and stuck.has(kept_before) == whole.stuck.has(i)
      }
    }

    match kind_of(strike, min_peak) {
      some(:dust) => {}
      some(:soft_tap) => soft_taps.push(strike)
      some(:unfinished) => if not whole.stuck.has(at) { unfinished_specks.push(strike) }
      none => {
        // A stuck contact is known by its position, which moves up for each speck before it.
        if whole.stuck.has(at) { stuck.add(strikes.size) }
        strikes.push(strike)
      }
    }
  }

  Comparison { ..whole, strikes, stuck, soft_taps, unfinished_specks }
}

// How many of the step's strikes `leave_out` takes away.
pub fn count_in_step(whole: Comparison, min_peak: u32) -> Size {
  claim result == whole.strikes.count(strike => {
    whole.from <= strike.start < whole.to and strike.peak < min_peak
  })

  whole.strikes.count(strike => whole.is_in_step(strike) and kind_of(strike, min_peak) is not none)
}
