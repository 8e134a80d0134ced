// Links each frame's contacts to those in the frame before, to find the strikes.
import ./contacts { Contact }
import ./following { Follower }
import ./mat { Time }
import ./recording { Recording }
import ./strike { Foot, Strike }

// Uses the recording's index if it has one.
pub fn strikes_of(recording: Recording) -> List<Strike> {
  recording.index else find_strikes(recording)
}

// Returns the strikes in order of their starts.
pub fn find_strikes(recording: Recording) -> List<Strike> {
  claim following.follower_after(recording, recording.frames.size) is not none

  var follower = Follower(recording.mat), tracer = Tracer {}
  for i, frame in recording.frames {
    invariant following.follower_after(recording, i) == follower

    follower.play(recording, i, recording.end())
    tracer.advance(frame.time, follower)
  }

  tracer.finish()
}

// Each landing starts a trace. When two traces turn out to be one contact, the later is folded into
// the earlier, as in union-find.
type Trace = own(Strike) | folded_into(Size)

type Tracer {
  traces: List<Trace> = [],
  // For each contact in the latest frame, the id of its trace, which may have been folded since.
  ids: List<Size> = [],
}

fn Tracer.advance(edit self, time: Time, follower: Follower) {
  // Every strike ends now, unless a contact below continues it.
  earlier_ids = replace(edit @ids, [])
  for id in earlier_ids { @strike(@root(id)).end = time }

  for i, contact in follower.floor.contacts {
    foot = follower.foot_of(i)
    id = @joined(contact.parents.map(parent => earlier_ids[parent]))
      else @begin(time, contact, foot)
    edit strike = @strike(id)
    strike.end = none
    strike.absorb(foot, contact.force)
    @ids.push(id)
  }
}

fn Tracer.finish(self) -> List<Strike> {
  @traces.filter_map(trace => if trace is :own(strike) { strike } else { none })
}

fn Tracer.begin(edit self, time: Time, contact: Contact, foot: Foot) -> Size {
  @traces.push(:own(Strike {
    start: time,
    end: none,
    foot,
    cell: contact.center,
    peak: contact.force,
  }))

  @traces.size - 1
}

// Makes these traces one, and returns its id.
fn Tracer.joined(edit self, ids: [Size]) -> Size? {
  earliest = try ids.map(id => @root(id)).min()
  for id in ids {
    later = @root(id)
    if later == earliest { continue }
    folded = copy @strike(later)
    @strike(earliest).absorb(folded.foot, folded.peak)
    @traces[later] = :folded_into(earliest)
  }

  earliest
}

fn Tracer.root(self, id: Size) -> Size {
  var root = id
  while @traces[root] is :folded_into(earlier) { root = earlier }
  root
}

fn Tracer.strike(self, root: Size) -> edit Strike {
  :own(strike) = edit @traces[root] else panic("a root is never folded")
  strike
}
