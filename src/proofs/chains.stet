// Facts about chains of sightings.
part of tracing

proof fn joins_itself(seen: [Sighting], a: Int) {
  require 0 <= a < seen.size
  claim are_joined(seen, a, a)

  chain_joins(seen, Chain { positions: [a] }, a, a)
}

proof fn link_joins(seen: [Sighting], a: Int, b: Int) {
  require 0 <= a < seen.size, 0 <= b < seen.size, continues(seen[a], seen[b])
  claim are_joined(seen, a, b)

  chain_joins(seen, Chain { positions: [a, b] }, a, b)
}

// Two sightings that are joined to a third are joined to each other.
proof fn joins_through(seen: [Sighting], a: Int, b: Int, third: Int) {
  require are_joined(seen, a, third), are_joined(seen, b, third)
  claim are_joined(seen, a, b)

  prove every there: Chain, back: Chain {
    if leads(seen, there.positions, a, third) and leads(seen, back.positions, b, third) {
      are_joined(seen, a, b)
    }
  } by {
    chains_meet(seen, there.positions, back.positions, a, b, third)
  }
}

proof fn chains_meet(seen: [Sighting], there: [Int], back: [Int], a: Int, b: Int, third: Int) {
  require leads(seen, there, a, third), leads(seen, back, b, third)
  decreases back.size
  claim are_joined(seen, a, b)

  if back.size > 1 {
    step = back[back.size - 2]
    chains_meet(seen, there + [step], back[..back.size - 1], a, b, step)
  }
}

proof fn chain_joins(seen: [Sighting], chain: Chain, a: Int, b: Int) {
  require leads(seen, chain.positions, a, b)
  claim are_joined(seen, a, b)
}

proof fn stay_joined(seen: [Sighting], more: [Sighting], a: Int, b: Int) {
  require are_joined(seen, a, b)
  claim are_joined(seen + more, a, b)
}

// If no link is split between two strikes, then no chain is.
proof fn chains_are_not_split(seen: [Sighting], holders: [Int], a: Int, b: Int) {
  require holders.size == seen.size, keeps_links(seen, holders), are_joined(seen, a, b)
  require 0 <= a < seen.size, 0 <= b < seen.size
  claim holders[a] == holders[b]

  prove every chain: Chain {
    if leads(seen, chain.positions, a, b) { holders[a] == holders[b] }
  } by {
    prove every i in 0..chain.positions.size { holders[chain.positions[i]] == holders[a] }
  }
}

spec fn keeps_links(seen: [Sighting], holders: [Int]) -> Bool {
  holders.size <= seen.size and every a in 0..holders.size, b in 0..holders.size {
    if continues(seen[a], seen[b]) { holders[a] == holders[b] }
  }
}
