// Links each frame's contacts to those in the frame before, to find the strikes.
import ./contacts { Contact, Floor }
import ./mat { Time }
import ./recording { Recording }
import ./strike { Strike }

// Returns the strikes in order of their starts.
pub fn find_strikes(recording: Recording) -> List<Strike> {
  var floor = Floor(recording.mat), tracer = Tracer {}
  for frame in recording.frames {
    floor.advance(frame)
    tracer.advance(frame.time, floor.contacts)
  }

  tracer.finish()
}

// Each landing starts a trace. When two traces turn out to be one contact, the later is folded into
// the earlier, as in union-find.
type Trace = own(Strike) | folded_into(Size)

type Tracer {
  traces: List<Trace> = [],
  // For each contact in the latest frame, the id of its trace, which may have been folded since.
  ids: List<Size> = [],
}

fn Tracer.advance(edit self, time: Time, contacts: [Contact]) {
  // Every strike ends now, unless a contact below continues it.
  earlier_ids = replace(edit @ids, [])
  for id in earlier_ids { @strike(@root(id)).end = time }

  for contact in contacts {
    id = @joined(contact.parents.map(parent => earlier_ids[parent])) else @begin(time, contact)
    edit strike = @strike(id)
    strike.end = none
    strike.peak = max(strike.peak, contact.force)
    @ids.push(id)
  }
}

fn Tracer.finish(self) -> List<Strike> {
  @traces.filter_map(trace => if trace is :own(strike) { strike } else { none })
}

fn Tracer.begin(edit self, time: Time, contact: Contact) -> Size {
  @traces.push(:own(Strike { start: time, end: none, cell: contact.center, peak: contact.force }))
  @traces.size - 1
}

// Makes these traces one, and returns its id.
fn Tracer.joined(edit self, ids: [Size]) -> Size? {
  earliest = try ids.map(id => @root(id)).min()
  for id in ids {
    later = @root(id)
    if later == earliest { continue }
    folded = copy @strike(later)
    edit strike = @strike(earliest)
    strike.peak = max(strike.peak, folded.peak)
    @traces[later] = :folded_into(earliest)
  }

  earliest
}

fn Tracer.root(self, id: Size) -> Size {
  var root = id
  while @traces[root] is :folded_into(earlier) { root = earlier }
  root
}

fn Tracer.strike(self, root: Size) -> edit Strike {
  :own(strike) = edit @traces[root] else panic("a root is never folded")
  strike
}
