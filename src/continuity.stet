// What it means for each continuous contact to be one strike. This is written from the rules, and
// shares no helper with the tracer.
part of tracing

// For each sighting, the position of the strike that holds it.
pub spec data Holders { strikes: List<Int> }

// Two sightings are in the same strike exactly when they're joined, and each strike sums up its
// own.
pub spec fn are_strikes(seen: [Sighting], holders: [Int], strikes: [Strike]) -> Bool {
  holders.size == seen.size
    and (every holder in holders { 0 <= holder < strikes.size })
    and (every a in 0..seen.size, b in 0..seen.size {
      (holders[a] == holders[b]) == are_joined(seen, a, b)
    })
    and (every at, strike in strikes {
      sums_up(strike, seen, holders, at)
        and ends_with(strike, seen, holders, at)
        and is_peak(strike.peak, seen, holders, at)
    })
}

// Whether the second is in the next frame, and overlaps or touches the first.
spec fn continues(earlier: Sighting, later: Sighting) -> Bool {
  earlier.until == later.time and later.contact.meets(earlier.contact)
}

spec data Chain { positions: List<Int> }

// Whether a chain leads from one sighting to the other, going forward or backward at each link.
spec fn are_joined(seen: [Sighting], a: Int, b: Int) -> Bool {
  opaque
  any chain: Chain { leads(seen, chain.positions, a, b) }
}

spec fn leads(seen: [Sighting], chain: [Int], from: Int, to: Int) -> Bool {
  chain.first() == from
    and chain.last() == to
    and (every at in chain { 0 <= at < seen.size })
    and (every i in 1..chain.size {
      (a, b) = (seen[chain[i - 1]], seen[chain[i]])
      continues(a, b) or continues(b, a)
    })
}

// The strike at this position starts where and when its first sighting does. It names a foot
// exactly when every sighting is that foot's, so it's uncertain if it holds an uncertain contact,
// or contacts of both feet.
spec fn sums_up(strike: Strike, seen: [Sighting], holders: [Int], at: Int) -> Bool {
  holders.size <= seen.size
    and (every k, holder in holders { holder != at or strike.start <= seen[k].time })
    and (any k, holder in holders {
      holder == at and seen[k].time == strike.start and seen[k].contact.center == strike.cell
    })
    and (strike.foot == :left) == are_all(:left, seen, holders, at)
    and (strike.foot == :right) == are_all(:right, seen, holders, at)
}

spec fn are_all(foot: Foot, seen: [Sighting], holders: [Int], at: Int) -> Bool {
  require holders.size <= seen.size

  every k, holder in holders { holder != at or seen[k].foot == foot }
}

// It ends in the frame after its last sighting, if there is one.
spec fn ends_with(strike: Strike, seen: [Sighting], holders: [Int], at: Int) -> Bool {
  holders.size <= seen.size
    and (any k, holder in holders { holder == at and seen[k].until == strike.end })
    and (every k, holder in holders {
      if holder == at and strike.end is some(end) { seen[k].time < end }
    })
}

// Its peak is the greatest force that it puts on the mat at one time, in however many pieces.
spec fn is_peak(peak: Int, seen: [Sighting], holders: [Int], at: Int) -> Bool {
  holders.size <= seen.size
    and (every time: Int { force_at(seen, holders, at, time) <= peak })
    and (any time: Int { force_at(seen, holders, at, time) == peak })
}

spec fn force_at(seen: [Sighting], holders: [Int], at: Int, time: Int) -> Int {
  require holders.size <= seen.size

  if holders.size == 0 { return 0 }
  k = holders.size - 1
  is_counted = holders[k] == at and seen[k].time == time
  force_at(seen, holders[..k], at, time) + if is_counted { seen[k].contact.force } else { 0 }
}
