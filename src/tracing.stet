// Links each frame's contacts to those in the frame before, to find the strikes.

part continuity, proofs/chains, proofs/tracing

import ./contacts { Contact }
import ./following { Follower, Sighting }
import ./mat { Time }
import ./recording { Recording }
import ./strike { Foot, Strike }

// Uses the recording's index if it has one.
pub fn strikes_of(recording: Recording) -> List<Strike> {
  recording.index else find_strikes(recording)
}

// Returns the strikes in order of their starts.
pub fn find_strikes(recording: Recording) -> List<Strike> {
  spec seen = following.sightings(recording, recording.frames.size)
  claim following.follower_after(recording, recording.frames.size) is not none
  claim any holders: Holders { are_strikes(seen, holders.strikes, result) }
  claim every i in 1..result.size { result[i - 1].start <= result[i].start }
  claim every strike in result {
    strike.fits(recording.mat, recording.start(), recording.end())
  }

  var tracer = trace_all(recording)
  proof following.sightings_fit(recording, recording.frames.size)
  tracer.finish()
}

// For each strike, the number of the landing that began it. The first frame's contacts are the
// first landings, in their order.
pub fn first_landings(recording: Recording) -> List<Size> {
  var landings = List<Size>()
  for id, trace in trace_all(recording).traces {
    if trace is :own(_) { landings.push(id) }
  }

  landings
}

// Some of a recording's contacts.
pub type ContactSet {
  flags: List<Bool>,         // One for each load, which `advance` adds in the contacts' order.
  frame_starts: List<Size>,  // Where each frame's flags begin.
}

// Whether it has the contact at this position in `Floor.contacts`, in the frame with this number.
pub fn ContactSet.has(self, frame: Size, position: Size) -> Bool {
  @flags[@frame_starts[frame] + position]
}

// The contacts whose strikes pass a test.
pub fn contacts_where(recording: Recording, passes: fn(Strike) -> Bool) -> ContactSet {
  var tracer = trace_all(recording)
  tracer.set_peaks()
  ContactSet {
    flags: tracer.loads.map(load => passes(tracer.strike(tracer.root(load.id)))),
    frame_starts: recording.frames.map(frame => {
      tracer.loads.partition_point(load => load.time < frame.time)
    }),
  }
}

fn trace_all(recording: Recording) -> Tracer {
  claim following.follower_after(recording, recording.frames.size) is not none
  claim result.has_traced(result.ledger.contacts) and result.has_loads()
  claim result.ledger.seen == following.sightings(recording, recording.frames.size)
  claim result.ledger.until is none

  var follower = Follower(recording.mat)
  var tracer = Tracer { ledger: proof_only(Ledger { until: recording.start() }) }
  for i, frame in recording.frames {
    invariant following.follower_after(recording, i) == follower
    invariant tracer.has_traced(follower.floor.contacts) and tracer.has_loads()
    invariant tracer.ledger.seen == following.sightings(recording, i)
    invariant tracer.ledger.until == following.time_of(recording, i)

    follower.play(recording, i, recording.end())
    tracer.advance(frame.time, follower, proof_only(following.time_of(recording, i + 1)))
  }

  tracer
}

// Once the feet are lost, no strike that lands names a foot until they're marked again.
pub proof fn lost_feet_are_not_named(recording: Recording, lost: Int, position: Int) {
  require 0 <= lost <= position < recording.frames.size, following.are_lost_in(recording, lost)
  require every i in lost..=position { not following.is_marked(recording, i) }
  claim every strike in find_strikes(recording) {
    if strike.start == recording.frames[position].time { strike.foot == :uncertain }
  }

  following.stay_lost(recording, lost, position)
  following.sightings_have_frames(recording, recording.frames.size, position)
}

// Each landing starts a trace. When two traces turn out to be one contact, the later is folded into
// the earlier, as in union-find.
type Trace = own(Strike) | folded_into(Size)

// One contact's force in one frame. Which of these add up isn't known until the end, since a heel
// and a toe may join long after they land.
data Load { time: Time, id: Size, force: Size }

type Tracer {
  traces: List<Trace> = [],
  // For each contact in the latest frame, the id of its trace, which may have been folded since.
  ids: List<Size> = [],
  loads: List<Load> = [],
  ledger: ProofOnly<Ledger>,  // Which sightings each trace holds.
}

fn Tracer.advance(edit self, time: Time, follower: Follower, until: ProofOnly<Time?>) {
  proved require @has_traced(@ledger.contacts) and @has_loads() and @ledger.until == time
  proved require every contact in follower.floor.contacts { contact.follows(@ledger.contacts) }
  proved require if until is some(next) { time < next }
  claim @has_traced(follower.floor.contacts) and @has_loads() and @ledger.until == until
  claim @ledger.seen == old @ledger.seen + follower.sightings(time, until)

  spec (earlier_first, first) = (@ledger.seen.size - @ids.size, @ledger.seen.size)
  earlier_ids = replace(edit @ids, [])
  @end_all(earlier_ids, time)

  spec (before, more) = (self, follower.sightings(time, until))
  @ledger = proof_only(
    Ledger { ..@ledger, seen: @ledger.seen + more, contacts: follower.floor.contacts, until }
  )
  proof more_may_follow(before, self, more)
  spec (opened, seen) = (@ledger, @ledger.seen)
  prove is_latest(seen, first, time, until)
  for i, contact in follower.floor.contacts {
    invariant @ledger.is_in_frame_of(opened)
      and @ledger.holders.size == first + i
      and @ids.size == i

    parents = contact.parents.map(parent => earlier_ids[parent])

    proof parents_are_listed(@ledger, earlier_ids, earlier_first, contact.parents, parents)
    id = @take_in(time, contact, follower.foot_of(i), parents)
    @ids.push(id)
    @loads.push(Load { time, id, force: contact.force })
  }
}

// Every strike ends now, unless a contact in this frame goes on to continue it.
fn Tracer.end_all(edit self, ids: [Size], time: Time) {
  spec first = old @ledger.seen.size - ids.size
  proved require @is_sound() and @has_ends(-1) and @ledger.holds(ids, first)
  proved require is_latest(@ledger.seen, first, @ledger.now, time)
  claim @is_sound() and @has_ends(-1) and @ids == old @ids
  claim @ledger == Ledger { ..old @ledger, now: time }

  for i, id in ids {
    invariant every root, trace in old @traces {
      @traces[root]
        == if trace is :own(strike) and @ledger.holders[first..first + i].has(root) {
          :own(Strike { ..strike, end: time })
        } else {
          trace
        }
    }

    @strike(@root(id)).end = time
  }

  @ledger = proof_only(Ledger { ..@ledger, now: time })
}

// Adds a contact to the traces of the contacts that it continues, and returns its own.
fn Tracer.take_in(edit self, time: Time, contact: Contact, foot: Foot, parents: [Size]) -> Size {
  proved require @is_sound() and @has_ends(-1)
  proved require @ledger.is_open() and @ledger.now == time and @ledger.are_parents(parents)
  proved require @ledger.next().contact == contact and @ledger.next().foot == foot
  claim @is_sound() and @has_ends(-1) and @ids == old @ids
  claim @ledger.grows_from(old @ledger) and @ledger.holders.size == old @ledger.holders.size + 1
  claim @ledger.holds([result], old @ledger.holders.size)

  id = @joined(parents) else return @begin(time, contact, foot)
  @extend(id, foot)
  id
}

fn Tracer.finish(edit self) -> List<Strike> {
  proved require @has_traced(@ledger.contacts) and @has_loads() and @ledger.until is none
  claim @ledger == old @ledger
  claim any holders: Holders { are_strikes(@ledger.seen, holders.strikes, result) }
  claim every i in 1..result.size { result[i - 1].start <= result[i].start }

  @set_peaks()
  strikes = @traces.filter_map(trace => if trace is :own(strike) { strike } else { none })
  proof roots_are_listed(@traces)
  proof roots_are_the_strikes(self, strikes)
  strikes
}

fn Tracer.set_peaks(edit self) {
  proved require @has_traced(@ledger.contacts) and @has_loads()
  claim @has_traced(@ledger.contacts) and @has_peaks() and @ledger == old @ledger

  peaks = @peaks()
  for i, peak in peaks {
    if edit @traces[i] is :own(strike) { strike.peak = peak }
  }
}

// For each trace, the greatest total of its loads in one frame.
fn Tracer.peaks(self) -> List<Size> {
  proved require @is_sound() and @has_loads()
  claim result.size == @traces.size
  claim every id, peak in result { is_peak(peak, @ledger.seen, @ledger.holders, id) }

  var tallies = List.filled(@traces.size, Tally {})
  for k, load in @loads {
    invariant every id, tally in tallies { tally.counts(@ledger.seen, @ledger.holders[..k], id) }

    tallies[@root(load.id)].add(load)
  }

  tallies.map(tally => tally.peak)
}

// A strike's force in the latest frame that has it, and the greatest so far.
data Tally { time: Time = 0, force: Size = 0, peak: Size = 0 }

fn Tally.add(edit self, load: Load) {
  @force = if load.time == @time { @force + load.force } else { load.force }
  @time = load.time
  @peak = max(@peak, @force)
}

fn Tracer.begin(edit self, time: Time, contact: Contact, foot: Foot) -> Size {
  proved require @is_sound() and @has_ends(-1)
  proved require @ledger.is_open() and @ledger.now == time and @ledger.are_parents([])
  proved require @ledger.next().contact == contact and @ledger.next().foot == foot
  claim @is_sound() and @has_ends(-1) and @ids == old @ids and result == old @traces.size
  claim @ledger == Ledger { ..old @ledger.taken_into(result), roots: old @ledger.roots + [result] }

  id = @traces.size
  strike = Strike { start: time, end: none, foot, cell: contact.center, peak: 0 }
  @traces.push(:own(strike))
  proof joins_itself(@ledger.seen, @ledger.holders.size)
  @ledger = proof_only(Ledger { ..@ledger.taken_into(id), roots: @ledger.roots + [id] })
  id
}

fn Tracer.extend(edit self, root: Size, foot: Foot) {
  proved require @is_sound() and @has_ends(root) and @traces.get(root) is some(:own(_))
  proved require @ledger.is_open() and @ledger.reaches(root) and @ledger.has_parents_in(root)
  proved require @ledger.next().foot == foot
  claim @is_sound() and @has_ends(-1) and @ids == old @ids
  claim @ledger == old @ledger.taken_into(root)

  edit strike = @strike(root)
  strike.end = none
  strike.absorb(foot)
  proof next_is_joined(@ledger, root)
  @ledger = proof_only(@ledger.taken_into(root))
}

// Makes these traces one, and returns its id.
fn Tracer.joined(edit self, ids: [Size]) -> Size? {
  proved require @is_sound() and @has_ends(-1) and @ledger.are_parents(ids)
  claim if result is none { ids.is_empty() and self == old self }
  claim @is_sound() and @ids == old @ids
  claim @ledger.grows_from(old @ledger) and @ledger.holders.size == old @ledger.holders.size
  claim if result is some(root) {
    @traces.get(root) is some(:own(_))
      and @has_ends(root)
      and @ledger.reaches(root)
      and @ledger.has_parents_in(root)
  }

  earliest = try ids.map(id => @root(id)).min()
  prove every id in ids { @ledger.reaches(@ledger.roots[id]) } by {
    parent_is_reached(@ledger, ids, id)
  }

  for i, id in ids {
    invariant @traces.get(earliest) is some(:own(_)) and @ledger.reaches(earliest)
    invariant every k, other in ids {
      root = @ledger.roots[other]
      @ledger.reaches(root) and if k < i { root == earliest } else { root >= earliest }
    }

    later = @root(id)
    if later != earliest { @fold(later, earliest) }
  }

  earliest
}

fn Tracer.fold(edit self, later: Size, earliest: Size) {
  proved require @is_sound() and @has_ends(earliest) and earliest < later < @traces.size
  proved require @traces[earliest] is :own(_) and @traces[later] is :own(_)
  proved require @ledger.reaches(earliest) and @ledger.reaches(later)
  claim @is_sound() and @has_ends(earliest) and @ids == old @ids
  claim @ledger == old @ledger.folded(later, earliest)

  foot = @strike(later).foot
  @strike(earliest).absorb(foot)
  @traces[later] = :folded_into(earliest)
  proof folded_are_joined(@ledger, later, earliest)
  @ledger = proof_only(@ledger.folded(later, earliest))
  prove @traces[earliest] is :own(strike)
    and sums_up(strike, @ledger.seen, @ledger.holders, earliest)
  proof others_are_left_alone(old self, self, earliest, later)
}

fn Tracer.root(self, id: Size) -> Size {
  proved require are_roots(@traces, @ledger.roots)
  claim id < @traces.size and result == @ledger.roots[id]

  var root = id
  while @traces[root] is :folded_into(earlier) {
    invariant root <= id and @ledger.roots.get(root) == @ledger.roots.get(id)

    root = earlier
  }

  root
}

fn Tracer.strike(self, root: Size) -> edit Strike {
  :own(strike) = edit @traces[root] else panic("a root is never folded")
  strike
}
