import random
import ./mat { Time }
import ./recording { Change }
import ./sketch

fn stuck_in(recording: Recording) -> List<Size> {
  among(tracing.find_strikes(recording), recording).keys()
}

test "a contact is stuck if it never changes, whatever happens elsewhere" {
  expect stuck_in(sketch.drawn(["12..3.5", "12.44.5", "12....5"])) == [0, 2]
}

test "one change unsticks a contact, in any frame, though its peak and its center stay the same" {
  var drawings: List<Str> = List.filled(6, "454.")
  drawings[each(0..6)] = each("444.", "535.", "4541", ".5..", "....")
  expect stuck_in(sketch.drawn(drawings)) == []
}

test "a cell that's pressed at a contact's corner unsticks it, but noise beside it doesn't" {
  expect stuck_in(sketch.drawn(["5./..", "5./.2", "5./.."], noise: 1)) == []
  expect stuck_in(sketch.drawn(["51/..", "5./11", "5./.."], noise: 1)) == [0]
}

test "a cell that's listed in a frame hasn't changed if its last reading is the same" {
  (last, stuck): (Pressure, List<Size>) = each((5, [0]), (6, []))
  changes = [Pressure(9), last].map(pressure => Change { cell_number: 0, pressure })
  frames = [Frame { time: 0, readings: :full([5]) }, Frame { time: 1, readings: :changes(changes) }]
  expect stuck_in(Recording(Mat { columns: 1, rows: 1, cell_mm: 50, noise: 0 }, frames)) == stuck
}

test "a stuck contact isn't taken for one that changed, with the same center and peak" {
  // The ring's 16 cells add up to the dot's 80. Before them are two contacts that may be one
  // strike.
  (ring, dot, beside) = (each(5, 4), each("h", "g"), each("1.1", "111"))
  recording = sketch.drawn([
    "1.1.55555/....5...5/....5.h.5/....5...5/....55555",
    "{beside}.{ring}5555/....5...5/....5.{dot}.5/....5...5/....55555",
  ])
  first = if beside == "111" { 1 } else { 2 }
  found = stuck_in(recording)
  expect found.has(first) == (ring == 5) and found.has(first + 1) == (dot == "h")
}

test "an index that lacks a stuck contact has no stuck strike" {
  recording = sketch.drawn(["5.5", "5.4"])
  expect among(tracing.find_strikes(recording)[1..], recording).is_empty()
}

// A frame's contacts, each as its cells and their pressures.
fn contacts_at(recording: Recording, time: Time) -> List<List<(Cell, Pressure)>> {
  var floor = Floor(recording.mat)
  floor.advance(Frame { time, readings: :full(recording.pressures_at(time)) })
  floor.contacts.map(contact => {
    contact.cells.map(cell => (cell, floor.pressures[recording.mat.number_of(cell)]))
  })
}

test "the stuck strikes are the contacts that every frame has" (seed: u32) {
  var rng = random.new(seed), moments = List<(Time, List<Pressure>)>()
  var pressures =
    List.filled_by(35, _ => Pressure(rng.below(if rng.below(2) == 0 { 4 } else { 2 })))
  opening = copy pressures
  for time in 0..2 + rng.below(6) {
    moments.push((time, pressures))
    if rng.below(2) == 0 { pressures = opening }
    for _ in 0..rng.below(3) { pressures[rng.below(35)] = Pressure(rng.below(4)) }
  }

  recording = sketch.record(Mat { columns: 7, rows: 5, cell_mm: 50, noise: 1 }, moments)
  unchanged = contacts_at(recording, 0).filter(contact => {
    moments.all(((time, _)) => contacts_at(recording, time).has(contact))
  })

  // A recording of just those contacts has the strikes to expect.
  var alone = List.filled(35, Pressure(0))
  for contact in unchanged {
    for (cell, pressure) in contact { alone[recording.mat.number_of(cell)] = pressure }
  }

  strikes = tracing.find_strikes(recording)
  expect stuck_in(recording).map(at => strikes[at])
    == tracing.find_strikes(sketch.record(recording.mat, [(0, alone)]))
}
