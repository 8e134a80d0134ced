// Follows the feet from each mark. Where either foot could have made a contact, it keeps both
// explanations, and names a foot only when all that it has kept agree.
import ./contacts { Floor }
import ./mat { Time }
import ./recording { Frame, Mark, Recording }
import ./stance { Stance, max_stances }
import ./strike { Foot, agreed }

pub type Follower {
  pub readonly floor: Floor,
  // There are none before the first mark, or once the feet are lost, until the next.
  stances: List<Stance> = [],
}

// Plays the recording, and calls `visit` after each frame.
pub fn follow(recording: Recording, visit: fn(Time, Follower)) {
  var follower = Follower { floor: Floor(recording.mat) }, next_mark = 0
  for i, frame in recording.frames {
    follower.advance(frame)

    // A mark between two frames describes the earlier one, which is still in force.
    last_moment = if recording.frames.get(i + 1) is some(next) { next.time - 1 } else { frame.time }
    while recording.marks.get(next_mark) is some(mark) and mark.time <= last_moment {
      follower.restart(mark)
      next_mark += 1
    }

    visit(frame.time, follower)
  }
}

// The foot that makes the contact at this position in the latest frame.
pub fn Follower.foot_of(self, contact: Size) -> Foot {
  claim if result != :uncertain {
    @stances.size > 0 and every stance in @stances { stance.owners[contact] == result }
  }

  agreed(@stances.map(stance => stance.owners[contact]))
}

fn Follower.restart(edit self, mark: Mark) {
  @stances = [Stance.marked(@floor.mat, mark, @floor.contacts)]
}

fn Follower.advance(edit self, frame: Frame) {
  @floor.advance(frame)
  @stances = @next_stances() else []
}

// Returns none if there are too many. Keeping just some would name a foot that the rest deny.
fn Follower.next_stances(self) -> List<Stance>? {
  var next = List<Stance>()
  for stance in @stances {
    successors = stance.successors(@floor.mat, @floor.contacts) catch _ { return none }
    for successor in take successors { _ = next.push_unique(successor) }
    if next.size > max_stances { return none }
  }

  next
}
