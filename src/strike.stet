import ./mat { Cell, Mat, Time }

// The file format numbers these in this order.
pub type Foot = left | right | uncertain

pub table Foot.mirrored(self) -> Foot {
  :left      => :right
  :right     => :left
  :uncertain => :uncertain
}

// The foot that all of these name, if there is one.
pub fn agreed(feet: [Foot]) -> Foot {
  claim every foot: Foot {
    if foot != :uncertain {
      (result == foot) == (feet.size > 0 and feet.all(other => other == foot))
    }
  }

  first = feet.first() else return :uncertain
  if feet.all(foot => foot == first) { first } else { :uncertain }
}

// One continuous contact with the mat.
pub data Strike {
  start: Time,
  end: Time?,  // When it had left the mat, or none if it's still there as the recording ends.
  foot: Foot,  // It's uncertain unless the whole contact, from start to end, was one foot's.
  cell: Cell,  // Its center as it landed.
  peak: Size,  // Its greatest force in any frame, which is the sum of its contacts' there.
}

// Whether a recording on this mat, between these times, could have this strike.
pub fn Strike.fits(self, mat: Mat, from: Time, to: Time) -> Bool {
  ends_inside = if @end is some(end) { @start < end <= to } else { true }
  from <= @start <= to and ends_inside and mat.has(@cell)
}

// Takes in another part of the same continuous contact.
pub fn Strike.absorb(edit self, foot: Foot) {
  claim if @foot != :uncertain { @foot == old @foot and @foot == foot }
  claim if old @foot == foot { @foot == foot }

  @foot = agreed([@foot, foot])
}
