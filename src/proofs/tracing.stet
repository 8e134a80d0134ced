// What the tracer knows as it goes.
part of tracing

spec data Ledger {
  // The frame that's being traced, or was last.
  now: Int = -1,
  until: Time?,
  contacts: List<Contact> = [],
  seen: List<Sighting> = [],  // The sightings up to the end of that frame.
  holders: List<Int> = [],    // The root trace of each one that has been taken in.
  roots: List<Int> = [],      // The root of each trace.
}

spec fn Ledger.is_in_frame_of(self, other: Ledger) -> Bool {
  self == Ledger { ..other, holders: @holders, roots: @roots }
}

spec fn Ledger.folded(self, later: Int, earliest: Int) -> Ledger {
  Ledger {
    ..self,
    holders: @holders.map(root => if root == later { earliest } else { root }),
    roots: @roots.map(root => if root == later { earliest } else { root }),
  }
}

spec fn are_roots(traces: [Trace], roots: [Int]) -> Bool {
  roots.size == traces.size and every id, trace in traces {
    0 <= roots[id] < traces.size and traces[roots[id]] is :own(_) and match trace {
      :own(_) => roots[id] == id
      :folded_into(earlier) => earlier < id and roots[id] == roots[earlier]
    }
  }
}

spec fn are_in_order(traces: [Trace]) -> Bool {
  every j in 0..traces.size, i in 0..j {
    if traces[i] is :own(earlier) and traces[j] is :own(later) { earlier.start <= later.start }
  }
}

// All that's known of the traces, apart from their ends and peaks.
spec fn Tracer.is_sound(self) -> Bool {
  Ledger { seen, holders, roots, .. } = @ledger
  are_roots(@traces, roots)
    and are_in_order(@traces)
    and (every holder in holders { @traces.get(holder) is some(:own(_)) })
    and keeps_links(seen, holders)
    and joins_each(seen, holders)
    and (every id, trace in @traces {
      if trace is :own(strike) { sums_up(strike, seen, holders, id) }
    })
}

spec fn joins_each(seen: [Sighting], holders: [Int]) -> Bool {
  every a in 0..holders.size, b in 0..holders.size {
    if holders[a] == holders[b] { are_joined(seen, a, b) }
  }
}

// Whether each strike but one has the right end, as far as is known so far.
spec fn Tracer.has_ends(self, but: Int) -> Bool {
  every id, trace in @traces {
    if id != but and trace is :own(strike) {
      is_end(strike, @ledger.seen, @ledger.holders, id, @ledger.now)
    }
  }
}

spec fn is_end(strike: Strike, seen: [Sighting], holders: [Int], id: Int, now: Int) -> Bool {
  if strike.end is some(end) { return end <= now and ends_with(strike, seen, holders, id) }
  holders.size <= seen.size and any k, holder in holders { holder == id and seen[k].time == now }
}

// Whether these traces hold the sightings from `first` on, one for one.
spec fn Ledger.holds(self, ids: [Size], first: Int) -> Bool {
  0 <= first
    and first + ids.size <= @holders.size
    and every i, id in ids { id < @roots.size and @roots[id] == @holders[first + i] }
}

// Whether the sightings end with those of a frame at this time, starting at `first`.
spec fn is_latest(seen: [Sighting], first: Int, now: Int, until: Time?) -> Bool {
  0 <= first <= seen.size
    and (until is none or (until is some(next) and now < next))
    and (every k in 0..first { seen[k].until is some(next) and seen[k].time < next <= now })
    and (every k in first..seen.size { seen[k].time == now and seen[k].until == until })
}

// This is true between frames, once the one with these contacts has been traced.
spec fn Tracer.has_traced(self, contacts: [Contact]) -> Bool {
  seen = @ledger.seen
  first = seen.size - contacts.size
  @is_sound()
    and @has_ends(-1)
    and @ledger.contacts == contacts
    and @ledger.holders.size == seen.size
    and @ids.size == contacts.size
    and @ledger.holds(@ids, first)
    and is_latest(seen, first, @ledger.now, @ledger.until)
    and (every i, contact in contacts { seen[first + i].contact == contact })
}

// Whether there's a load for each sighting that has been taken in, in order of time.
spec fn Tracer.has_loads(self) -> Bool {
  Ledger { seen, holders, roots, .. } = @ledger
  @loads.size == holders.size <= seen.size
    and (every k, load in @loads {
      (load.time, load.force) == (seen[k].time, seen[k].contact.force)
        and load.id < roots.size
        and roots[load.id] == holders[k]
    })
    and (every j in 0..@loads.size, i in 0..j { @loads[i].time <= @loads[j].time })
}

spec fn Tracer.has_peaks(self) -> Bool {
  every id, trace in @traces {
    if trace is :own(strike) { is_peak(strike.peak, @ledger.seen, @ledger.holders, id) }
  }
}

// Whether it has counted this trace's sightings, among those that have these holders.
spec fn Tally.counts(self, seen: [Sighting], holders: [Int], id: Int) -> Bool {
  is_peak(@peak, seen, holders, id)
    and @force == force_at(seen, holders, id, @time)
    and (every time: Int { time <= @time or force_at(seen, holders, id, time) == 0 })
    and (@time == 0 or any k in 0..holders.size { seen[k].time == @time })
}

// A strike's force depends only on the sightings that it holds.
proof fn same_force(seen: [Sighting], holders: [Int], at: Int, new_holders: [Int], new_at: Int) {
  require holders.size == new_holders.size <= seen.size
  require every k, holder in holders { (holder == at) == (new_holders[k] == new_at) }
  claim every time: Int {
    force_at(seen, holders, at, time) == force_at(seen, new_holders, new_at, time)
  }

  last = holders.size - 1
  if last >= 0 {
    same_force(seen, holders[..last], at, new_holders[..last], new_at)
  }
}

// Whether the next sighting to be taken in is joined to all those in this root trace.
spec fn Ledger.reaches(self, root: Int) -> Bool {
  every k, holder in @holders { holder != root or are_joined(@seen, k, @holders.size) }
}

// Whether this root trace holds all the sightings that the next one continues.
spec fn Ledger.has_parents_in(self, root: Int) -> Bool {
  @holders.size < @seen.size and every k, holder in @holders {
    holder == root or not continues(@seen[k], @seen[@holders.size])
  }
}

// Whether the frame has another sighting to take in.
spec fn Ledger.is_open(self) -> Bool {
  @holders.size < @seen.size
    and @next().time == @now
    and (every k in 0..@holders.size { @seen[k].time <= @now })
    and if @next().until is some(until) { @now < until } else { true }
}

// Whether these are the traces of just the sightings that the next one continues.
spec fn Ledger.are_parents(self, ids: [Size]) -> Bool {
  @holders.size < @seen.size
    and (every id in ids {
      id < @roots.size and any k, holder in @holders {
        holder == @roots[id] and continues(@seen[k], @seen[@holders.size])
      }
    })
    and (every k, holder in @holders {
      if continues(@seen[k], @seen[@holders.size]) {
        any id in ids { @roots[id] == holder }
      }
    })
}

spec fn Ledger.next(self) -> Sighting {
  require @holders.size < @seen.size

  @seen[@holders.size]
}

spec fn Ledger.taken_into(self, root: Int) -> Ledger {
  Ledger { ..self, holders: @holders + [root] }
}

// Whether each trace still holds the sightings that it did.
spec fn Ledger.grows_from(self, before: Ledger) -> Bool {
  @is_in_frame_of(before)
    and @roots.size >= before.roots.size
    and @holders.size >= before.holders.size
    and every id in 0..before.roots.size, k in 0..before.holders.size {
      if before.roots[id] == before.holders[k] { @roots[id] == @holders[k] }
    }
}

// A change to two traces leaves what's known of the others.
proof fn others_are_left_alone(before: Tracer, after: Tracer, a: Int, b: Int) {
  spec (was, is_now) = (before.ledger.holders, after.ledger.holders)
  spec (seen, now) = (before.ledger.seen, before.ledger.now)

  require before.is_sound(), before.has_ends(a), after.ledger.is_in_frame_of(before.ledger)
  require was.size <= is_now.size <= seen.size
  require every k, holder in is_now {
    was.get(k) == holder
      or ((holder == a or holder == b) and (k >= was.size or was[k] == a or was[k] == b))
  }

  require every id, trace in after.traces { id == a or id == b or before.traces.get(id) == trace }

  claim every id, trace in after.traces {
    if id != a and id != b and trace is :own(strike) {
      sums_up(strike, seen, is_now, id) and is_end(strike, seen, is_now, id, now)
    }
  }
}

// What's said of a strike depends only on the sightings that it holds.
proof fn same_sightings(
  strike: Strike,
  seen: [Sighting],
  holders: [Int],
  at: Int,
  new_seen: [Sighting],
  new_holders: [Int],
  new_at: Int,
  now: Int,
) {
  require holders.size <= seen.size, holders.size <= new_holders.size <= new_seen.size
  require every k in 0..holders.size { new_seen[k] == seen[k] }
  require every k, holder in new_holders {
    (holder == new_at) == (k < holders.size and holders[k] == at)
  }

  claim if sums_up(strike, seen, holders, at) { sums_up(strike, new_seen, new_holders, new_at) }
  claim if ends_with(strike, seen, holders, at) { ends_with(strike, new_seen, new_holders, new_at) }
  claim if is_end(strike, seen, holders, at, now) {
    is_end(strike, new_seen, new_holders, new_at, now)
  }
}

proof fn more_may_follow(before: Tracer, after: Tracer, more: [Sighting]) {
  spec now = before.ledger.now
  spec (seen, holders) = (before.ledger.seen, before.ledger.holders)

  require before.is_sound(), before.has_ends(-1), after.traces == before.traces
  require after.ledger.seen == seen + more, after.ledger.holders == holders
  require after.ledger.roots == before.ledger.roots, after.ledger.now == now

  claim after.is_sound(), after.has_ends(-1)

  prove every a in 0..holders.size, b in 0..holders.size {
    if holders[a] == holders[b] { are_joined(seen + more, a, b) }
  } by {
    stay_joined(seen, more, a, b)
  }
}

proof fn parents_are_listed(
  ledger: Ledger,
  ids: [Size],
  first: Int,
  parents: [Size],
  listed: [Size],
) {
  require ledger.holders.size < ledger.seen.size, ledger.holds(ids, first)
  require listed.size == parents.size
  require every i, parent in parents { parent < ids.size and listed[i] == ids[parent] }
  require every k in 0..ledger.holders.size {
    continues(ledger.seen[k], ledger.next()) == any parent in parents { first + parent == k }
  }

  claim ledger.are_parents(listed)
}

proof fn parent_is_reached(ledger: Ledger, ids: [Size], id: Size) {
  spec (seen, holders) = (ledger.seen, ledger.holders)

  require ledger.are_parents(ids), ids.has(id), joins_each(seen, holders)

  claim ledger.reaches(ledger.roots[id])

  next = holders.size
  prove every parent in 0..next, k in 0..next {
    if continues(seen[parent], seen[next]) and holders[k] == holders[parent] {
      are_joined(seen, k, next)
    }
  } by {
    link_joins(seen, parent, next)
    joins_itself(seen, next)
    joins_through(seen, next, parent, next)
  }
}

proof fn next_is_joined(ledger: Ledger, root: Int) {
  spec (seen, holders) = (ledger.seen, ledger.holders)

  require holders.size < seen.size, joins_each(seen, holders), ledger.reaches(root)

  claim joins_each(seen, holders + [root])

  next = holders.size
  joins_itself(seen, next)
  prove every k, holder in holders {
    if holder == root { are_joined(seen, next, k) }
  } by {
    joins_through(seen, next, k, next)
  }
}

proof fn folded_are_joined(ledger: Ledger, later: Int, earliest: Int) {
  spec (seen, holders) = (ledger.seen, ledger.holders)

  require joins_each(seen, holders), ledger.reaches(later), ledger.reaches(earliest)

  claim joins_each(seen, ledger.folded(later, earliest).holders)

  prove every a in 0..holders.size, b in 0..holders.size {
    if (holders[a] == later or holders[a] == earliest)
        and (holders[b] == later or holders[b] == earliest) {
      are_joined(seen, a, b)
    }
  } by {
    joins_through(seen, a, b, holders.size)
  }
}

// The ids of the traces that haven't been folded.
spec fn root_ids(traces: [Trace]) -> [Int] {
  claim every id in result { traces.get(id) is some(:own(_)) }
  claim every id, trace in traces { trace is not :own(_) or result.has(id) }
  claim every j in 0..result.size, i in 0..j { result[i] < result[j] }

  last = traces.last() else return []
  earlier = root_ids(traces[..traces.size - 1])
  if last is :own(_) { earlier + [traces.size - 1] } else { earlier }
}

spec fn lists_roots(traces: [Trace], strikes: [Strike]) -> Bool {
  ids = root_ids(traces)
  strikes.size == ids.size and every at, strike in strikes { traces[ids[at]] == :own(strike) }
}

proof fn roots_are_listed(traces: [Trace]) {
  claim lists_roots(traces, traces.filter_map(trace => if trace is :own(strike) {
    strike
  } else {
    none
  }))

  if traces.size > 0 { roots_are_listed(traces[..traces.size - 1]) }
}

proof fn roots_are_the_strikes(tracer: Tracer, strikes: [Strike]) {
  spec (seen, roots) = (tracer.ledger.seen, tracer.ledger.holders)

  require tracer.has_traced(tracer.ledger.contacts), tracer.ledger.until is none
  require tracer.has_peaks(), lists_roots(tracer.traces, strikes)

  claim any holders: Holders { are_strikes(seen, holders.strikes, strikes) }

  ids = root_ids(tracer.traces)
  holders = Holders { strikes: roots.map(root => ids.find(root) else -1) }
  prove every k, at in holders.strikes { 0 <= at < ids.size and ids[at] == roots[k] }
  prove every at, strike in strikes {
    sums_up(strike, seen, holders.strikes, at) and ends_with(strike, seen, holders.strikes, at)
  } by {
    same_sightings(strike, seen, roots, ids[at], seen, holders.strikes, at, tracer.ledger.now)
  }

  prove every at, strike in strikes { is_peak(strike.peak, seen, holders.strikes, at) } by {
    same_force(seen, roots, ids[at], holders.strikes, at)
  }

  prove every a in 0..seen.size, b in 0..seen.size {
    if are_joined(seen, a, b) { roots[a] == roots[b] }
  } by {
    chains_are_not_split(seen, roots, a, b)
  }
}
