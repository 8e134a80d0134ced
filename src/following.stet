// Follows the feet from each mark. Where either foot could have made a contact, it keeps both
// explanations, and names a foot only when all that it has kept agree.

part history

import ./contacts { Contact, Floor, are_contacts }
import ./mat { Mat, Time }
import ./recording { Frame, Mark, Recording, later_frames_are_ignored, pressure_at }
import ./stance { Stance, max_stances }
import ./strike { Foot, agreed }

pub type Follower {
  pub readonly floor: Floor,
  // There are none before the first mark, or once the feet are lost, until the next.
  stances: List<Stance> = [],
  next_mark: Size = 0,  // The position of the first mark that hasn't been reached.
}
  claim @floor.is_settled()

pub fn Follower.new(mat: Mat) -> Follower { Follower { floor: Floor(mat) } }

// Plays the recording up to a time.
fn follow(recording: Recording, until: Time) -> Follower {
  var follower = Follower(recording.mat)
  for i, frame in recording.frames {
    if frame.time > until { break }
    follower.play(recording, i, until)
  }

  follower
}

// Plays the next frame, which is at this position, and then its marks up to a time.
pub fn Follower.play(edit self, recording: Recording, position: Size, until: Time) {
  claim @floor.has_advanced(old @floor, recording.frames[position])

  // Lost feet are only found by a mark.
  claim if (old self).is_lost_on(@floor) and @next_mark == old @next_mark { @stances.is_empty() }
  claim if until == recording.end() and (old self).is_ready_for(recording, position) {
    @is_ready_for(recording, position + 1)
      and (@next_mark == old @next_mark or is_marked(recording, position))
  }

  frame = recording.frames[position]
  @advance(frame)

  // A mark between two frames describes the earlier one, which is still in force.
  last_moment = if recording.frames.get(position + 1) is some(next) {
    next.time - 1
  } else {
    frame.time
  }

  while recording.marks.get(@next_mark) is some(mark) and mark.time <= min(last_moment, until) {
    @restart(mark)
    @next_mark += 1
  }
}

// Returns a mark from which the feet would be followed just as they are from this time on. There's
// none if they're in doubt then, since a mark would pass off a guess as a fact. It only tries the
// first place where each foot was last seen, so it may find none though another mark would do.
pub fn mark_at(recording: Recording, time: Time) -> Mark? {
  claim if result is some(mark) { mark.time == time and mark.fits(recording.mat) }

  follower = follow(recording, time)
  [stance] = follower.stances else return none
  mark = Mark { time, left: stance.left[0], right: stance.right[0], span_mm: stance.span_mm }
  is_faithful = Stance.marked(recording.mat, mark, follower.floor.contacts) == stance
  if mark.fits(recording.mat) and is_faithful { mark } else { none }
}

// The foot that makes the contact at this position in the latest frame.
pub fn Follower.foot_of(self, contact: Size) -> Foot {
  claim result == @agreed_foot(contact)

  agreed(@stances.map(stance => stance.owners[contact].foot))
}

fn Follower.restart(edit self, mark: Mark) {
  @stances = [Stance.marked(@floor.mat, mark, @floor.contacts)]
}

fn Follower.advance(edit self, frame: Frame) {
  // Any one explanation can lose the feet, and no later frame finds them again.
  claim every stance in old @stances {
    if stance.is_outrun(@floor.mat, @floor.contacts) { @stances.is_empty() }
  }

  claim if old @stances.is_empty() { @stances.is_empty() }
  claim @floor.has_advanced(old @floor, frame) and @next_mark == old @next_mark

  @floor.advance(frame)
  @stances = @next_stances() else []
}

// Returns none if any stance loses the feet, or if there are too many. Keeping just some would name
// a foot that the rest deny.
fn Follower.next_stances(self) -> List<Stance>? {
  var next = List<Stance>()
  for stance in @stances {
    successors = stance.successors(@floor.mat, @floor.contacts) catch _ { return none }
    for successor in take successors { _ = next.push_unique(successor) }
    if next.size > max_stances { return none }
  }

  next
}
