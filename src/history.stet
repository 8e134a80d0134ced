// What a whole recording shows, as terms for the claims about its strikes.
part of following

// One contact in one frame.
pub spec data Sighting {
  time: Time,
  until: Time?,  // The time of the next frame, if there is one.
  contact: Contact,
  foot: Foot,
}

// All the contacts in the first `count` frames, in order.
pub spec fn sightings(recording: Recording, count: Int) -> [Sighting] {
  require 0 <= count <= recording.frames.size

  if count == 0 { return [] }
  sightings(recording, count - 1) + sightings_in(recording, count - 1)
}

pub spec fn sightings_in(recording: Recording, position: Int) -> [Sighting] {
  require 0 <= position < recording.frames.size

  follower = follower_after(recording, position + 1) else return []
  follower.sightings(recording.frames[position].time, time_of(recording, position + 1))
}

pub spec fn time_of(recording: Recording, position: Int) -> Time? {
  recording.frames.get(position)?.time
}

pub spec fn Follower.sightings(self, time: Time, until: Time?) -> [Sighting] {
  claim result.size == @floor.contacts.size
  claim every i, contact in @floor.contacts {
    result[i] == Sighting { time, until, contact, foot: @agreed_foot(i) }
  }

  range_list(0, @floor.contacts.size)
    .map(i => Sighting { time, until, contact: @floor.contacts[i], foot: @agreed_foot(i) })
}

// A contact has a foot if there's some explanation, and all of them give it to that foot.
pub spec fn Follower.agreed_foot(self, contact: Int) -> Foot {
  if @all_give(contact, :left) { return :left }
  if @all_give(contact, :right) { :right } else { :uncertain }
}

spec fn Follower.all_give(self, contact: Int, foot: Foot) -> Bool {
  @stances.size > 0 and every stance in @stances {
    stance.owners.get(contact) is some(owner) and owner.foot == foot
  }
}

// The follower once it has played this many frames, or none if it would have panicked.
pub spec fn follower_after(recording: Recording, count: Int) -> Follower? {
  require 0 <= count <= recording.frames.size

  if count == 0 { return unplayed(recording) }
  (try follower_after(recording, count - 1)).played(recording, count - 1)
}

fn unplayed(recording: Recording) -> Follower? { Follower(recording.mat) }

fn Follower.played(self, recording: Recording, position: Size) -> Follower? {
  var next = copy self
  next.play(recording, position, recording.end())
  next
}

// A frame's sightings are the groups of touching cells that the recording has pressed at its time.
pub proof fn sightings_are_recorded(recording: Recording, position: Int) {
  require 0 <= position < recording.frames.size
  claim if follower_after(recording, position + 1) is some(follower) {
    floor = follower.floor
    are_contacts(recording.mat, floor.pressures, floor.contacts)
      and floor.pressures.size == recording.mat.cell_count()
      and every number, pressure in floor.pressures {
        pressure == pressure_at(recording.frames, recording.frames[position].time, number)
      }
  }

  frames = recording.frames
  floor_is_rebuilt(recording, position + 1, frames[position].time)
  prove every number in 0..recording.mat.cell_count() {
    pressure_at(frames, frames[position].time, number)
      == pressure_at(frames[..position + 1], frames[position].time, number)
  } by {
    later_frames_are_ignored(frames, position + 1, frames[position].time, number)
  }
}

// Whether a mark describes the frame at this position.
pub spec fn is_marked(recording: Recording, position: Int) -> Bool {
  start = time_of(recording, position) else return false
  next = time_of(recording, position + 1)
  any mark in recording.marks {
    start <= mark.time and (next is none or (next is some(time) and mark.time < time))
  }
}

// Whether the feet haven't been marked yet or were lost before this frame, or a shared contact
// spreads too far in it, in any one explanation.
pub spec fn are_lost_in(recording: Recording, position: Int) -> Bool {
  require 0 <= position < recording.frames.size

  follower_after(recording, position) is some(before)
    and follower_after(recording, position + 1) is some(after)
    and before.is_lost_on(after.floor)
}

spec fn Follower.is_lost_on(self, floor: Floor) -> Bool {
  @stances.is_empty() or any stance in @stances { stance.is_outrun(floor.mat, floor.contacts) }
}

// Whether it has passed all the marks before the frame at this position.
spec fn Follower.is_ready_for(self, recording: Recording, position: Int) -> Bool {
  mark = recording.marks.get(@next_mark) else return true
  (time_of(recording, position) else mark.time) <= mark.time
}

// From the frame that loses the feet until one that's marked, every contact is uncertain.
pub proof fn stay_lost(recording: Recording, lost: Int, position: Int) {
  require 0 <= lost <= position < recording.frames.size, are_lost_in(recording, lost)
  require every i in lost..=position { not is_marked(recording, i) }
  claim if follower_after(recording, position + 1) is some(after) { after.stances.is_empty() }
  claim every sighting in sightings_in(recording, position) { sighting.foot == :uncertain }

  no_mark_is_skipped(recording, position)
  if lost < position { stay_lost(recording, lost, position - 1) }
}

proof fn no_mark_is_skipped(recording: Recording, count: Int) {
  require 0 <= count <= recording.frames.size
  claim if follower_after(recording, count) is some(follower) {
    follower.is_ready_for(recording, count)
  }

  if count > 0 { no_mark_is_skipped(recording, count - 1) }
}

// Each sighting is of the frame that has its time.
pub proof fn sightings_have_frames(recording: Recording, count: Int, position: Int) {
  require 0 <= count <= recording.frames.size, 0 <= position < recording.frames.size
  claim every sighting in sightings(recording, count) {
    if sighting.time == recording.frames[position].time {
      sightings_in(recording, position).has(sighting)
    }
  }

  frames = recording.frames
  prove every j in 0..frames.size, i in 0..j { frames[i].time < frames[j].time }
  if count > 0 { sightings_have_frames(recording, count - 1, position) }
}

pub proof fn sightings_fit(recording: Recording, count: Int) {
  require 0 <= count <= recording.frames.size
  claim every sighting in sightings(recording, count) {
    recording.mat.has(sighting.contact.center)
      and recording.start() <= sighting.time <= recording.end()
      and (sighting.until else 0) <= recording.end()
  }

  frames = recording.frames
  prove every j in 0..frames.size, i in 0..j { frames[i].time < frames[j].time }
  if count > 0 {
    sightings_fit(recording, count - 1)
    sightings_are_recorded(recording, count - 1)
  }
}

proof fn floor_is_rebuilt(recording: Recording, count: Int, time: Int) {
  require 0 <= count <= recording.frames.size
  require every i in 0..count { recording.frames[i].time <= time }
  claim if follower_after(recording, count) is some(follower) {
    follower.floor.mat == recording.mat and every number, pressure in follower.floor.pressures {
      pressure == pressure_at(recording.frames[..count], time, number)
    }
  }

  if count > 0 { floor_is_rebuilt(recording, count - 1, time) }
}
