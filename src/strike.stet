import ./mat { Cell, Time }

// One continuous contact with the mat.
pub data Strike {
  start: Time,
  end: Time?,  // When it had left the mat, or none if it's still there as the recording ends.
  cell: Cell,  // Its center as it landed.
  peak: Size,  // The greatest force of any of its contacts.
}
