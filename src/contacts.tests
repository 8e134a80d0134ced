import ./sketch

// Describes the contacts in the last drawing.
fn contacts_in(drawings: [Str], noise: Pressure = 0) -> List<Text> {
  recording = sketch.drawn(drawings, noise)
  var floor = Floor(recording.mat)
  for frame in recording.frames { floor.advance(frame) }
  floor.contacts.map(contact => "{contact.cells.size} at {contact.center} force {contact.force}")
}

test "cells that share a side or a corner are one contact" {
  expect contacts_in(["11./..1/.1."]) == ["4 at 1,1 force 4"]
  expect contacts_in(["1.1/1.1/111"]) == ["7 at 1,1 force 7"]
  expect contacts_in(["..."]) == []
}

test "the end of a row doesn't touch the start of the next" {
  expect contacts_in(["..1/2.."]) == ["1 at 2,0 force 1", "1 at 0,1 force 2"]
}

test "the center leans toward the heavier cells" {
  expect contacts_in(["1119"]) == ["4 at 3,0 force 12"]
}

test "noise isn't contact, and doesn't join contacts" {
  expect contacts_in(["3232"], noise: 2) == ["1 at 0,0 force 3", "1 at 2,0 force 3"]
}

test "a change can split, join or add to contacts whose own cells didn't change" {
  expect contacts_in(["123", "1.3"]) == ["1 at 0,0 force 1", "1 at 2,0 force 3"]
  expect contacts_in(["1.1", "121"]) == ["3 at 1,0 force 4"]
  expect contacts_in(["..1", "2.1"]) == ["1 at 0,0 force 2", "1 at 2,0 force 1"]
}
