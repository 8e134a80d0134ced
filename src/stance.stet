// The rules for telling which foot made a contact.
import ./contacts { Contact }
import ./mat { Cell, Length, Mat }
import ./recording { Mark }
import ./strike { Foot }

// The centers of two different feet are never this close.
const shoe_width_mm = 80

// A shared contact may press new cells this far from where a foot was last seen.
const max_spread_mm = 80

// With more ways than this to explain the contacts, the feet are lost.
pub const max_stances = 32

const both_feet: List<Foot> = [:left, :right]

pub data FeetLost {}

// What makes a contact.
pub table Owner | foot: Foot {
  left          | :left
  right         | :right
  shared        | :uncertain  // It may hold both feet.
  neither       | :uncertain  // It lay beyond both marked feet's span, and no foot has joined it.
  undecided     | :uncertain  // It has just landed, and `share_out` has yet to give it to a foot.
}

// The owner of a contact that's known to hold a foot.
table owner_of(foot: Foot) -> Owner {
  :left      => :left
  :right     => :right
  :uncertain => :shared
}

// One way to explain a frame's contacts.
pub data Stance {
  owners: List<Owner>,  // One for each contact.
  // The centers of each foot's contacts, as they were when it last had any.
  left: List<Cell>,
  right: List<Cell>,
  span_mm: Length,  // From the latest mark.
}

// Gives each contact to the foot that's marked on it or beside it.
pub fn Stance.marked(mat: Mat, mark: Mark, contacts: [Contact]) -> Stance {
  owners = contacts.map(contact => {
    (to_left, to_right) = (gap(mark.left, contact.cells), gap(mark.right, contact.cells))
    is_near = is_within(mat, min(to_left, to_right), mark.span_mm)
    if is_near { owner_of(clearly_nearer(to_left, to_right)) } else { Owner.neither }
  })

  Stance { owners: [], left: [mark.left], right: [mark.right], span_mm: mark.span_mm }.moved(
    contacts, owners,
  )
}

// Returns the ways in which this stance could lead to the next frame's contacts. There are none if
// it would take a third foot. It fails if the feet are lost, whatever other stances there are.
pub fn Stance.successors(self, mat: Mat, contacts: [Contact]) -> List<Stance> {
  claim if succeeds { not @is_outrun(mat, contacts) }
  claim if succeeds {
    every next in result, i, contact in contacts {
      (next.owners.get(i) == :shared) == (@heir(mat, contact) == :shared)
    }
  }

  inherited = contacts.map(contact => @heir(mat, contact))

  // Neither foot is seen in a shared contact, so once it moves on, their last places are no guide.
  for i, contact in contacts {
    if inherited[i] != :shared { continue }
    if not contact.new_cells.all(cell => @is_near_a_foot(mat, cell)) { fail FeetLost {} }
  }

  var ways = @share_out(mat, contacts, inherited, cell => @likely_feet(mat, cell))

  // If the likely foot can't be there, then nearness is no guide.
  if ways.is_empty() { ways = @share_out(mat, contacts, inherited, _ => both_feet) }
  ways.map(owners => @moved(contacts, owners))
}

// Whether a shared contact has pressed a new cell over 80 mm from everywhere that either foot was
// last seen or marked.
pub spec fn Stance.is_outrun(self, mat: Mat, contacts: [Contact]) -> Bool {
  any contact in contacts {
    @heir(mat, contact) == :shared and any cell in contact.new_cells {
      every spot in @left + @right { is_over(80, mat, cell, spot) }
    }
  }
}

spec fn is_over(mm: Int, mat: Mat, a: Cell, b: Cell) -> Bool {
  squared_distance(a, b) * (mat.cell_mm * mat.cell_mm) > mm * mm
}

spec fn squared_distance(a: Cell, b: Cell) -> Int {
  (across, down) = (a.column - b.column, a.row - b.row)
  across * across + down * down
}

fn Stance.is_near_a_foot(self, mat: Mat, cell: Cell) -> Bool {
  claim result == any spot in @left + @right { not is_over(80, mat, cell, spot) }

  is_within(mat, min(gap(cell, @left), gap(cell, @right)), max_spread_mm)
}

// A contact keeps its owner, and is shared if it joins those of different owners. A new landing is
// undecided until it's given to a foot, unless it may be both.
fn Stance.heir(self, mat: Mat, contact: Contact) -> Owner {
  claim if result != :shared {
    every parent in contact.parents { @owners[parent] == result }
  }

  claim if contact.parents.is_empty() {
    may_be_both = @are_both_up() and @is_wide_enough_for_both(mat, contact)
    result == if may_be_both { :shared } else { :undecided }
  }

  // A standing foot's contact that spreads into the lifted foot's place may hold both.
  claim every parent in contact.parents, cell in contact.new_cells {
    lifted = (@owners.get(parent)?.foot else :uncertain).mirrored()
    is_up = every owner in @owners { owner.foot != lifted }
    if contact.growth is not none and is_up and @is_place_of(mat, lifted, cell) {
      result == :shared
    }
  }

  if contact.parents.is_empty() {
    return if @may_be_both(mat, contact) { :shared } else { :undecided }
  }

  owner = @owners[contact.parents[0]]
  if contact.parents.any(parent => @owners[parent] != owner) { return :shared }
  if @may_be_joined(mat, owner.foot, contact) { :shared } else { owner }
}

// No contact is known to be either foot's.
spec fn Stance.are_both_up(self) -> Bool {
  every owner in @owners { owner != :left and owner != :right }
}

// It has a cell in the place of a foot that its center isn't clearly nearer to, and another cell
// that's over 80 mm from that one.
spec fn Stance.is_wide_enough_for_both(self, mat: Mat, landing: Contact) -> Bool {
  any foot in [Foot.left, :right], cell in landing.cells {
    @is_place_of(mat, foot, cell)
      and not @is_clearly_nearer(foot, landing.center)
      and any other in landing.cells { is_over(80, mat, cell, other) }
  }
}

// It's within 40 mm of where this foot was last seen, and clearly nearer to it than to the other.
spec fn Stance.is_place_of(self, mat: Mat, foot: Foot, cell: Cell) -> Bool {
  @is_clearly_nearer(foot, cell) and any spot in @spots(foot) { not is_over(40, mat, cell, spot) }
}

// Wherever the other foot was last seen is at least twice as far away, and isn't this very cell.
spec fn Stance.is_clearly_nearer(self, foot: Foot, cell: Cell) -> Bool {
  any spot in @spots(foot) {
    every other in @spots(foot.mirrored()) {
      squared_distance(cell, other) >= max(4 * squared_distance(cell, spot), 1)
    }
  }
}

spec fn Stance.spots(self, foot: Foot) -> [Cell] {
  match foot {
    :left => @left
    :right => @right
    :uncertain => []
  }
}

// Whether this foot has a contact of its own.
fn Stance.is_standing(self, foot: Foot) -> Bool {
  proved require foot != :uncertain

  @owners.any(owner => owner.foot == foot)
}

// Whether this cell would be under this foot, and not the other, where they were last seen.
fn Stance.is_in_place_of(self, mat: Mat, foot: Foot, cell: Cell) -> Bool {
  claim if foot != :uncertain { result == @is_place_of(mat, foot, cell) }

  @nearer_foot(cell) == foot
    and is_within(mat, min(gap(cell, @left), gap(cell, @right)), shoe_width_mm / 2)
}

fn Stance.nearer_foot(self, cell: Cell) -> Foot {
  claim (result == :left) == @is_clearly_nearer(:left, cell)
  claim (result == :right) == @is_clearly_nearer(:right, cell)

  clearly_nearer(gap(cell, @left), gap(cell, @right))
}

// Feet that come down together make one contact, whose center only shows which has more weight.
// But it's wider than a shoe, and reaches the place of a foot that its center doesn't point to.
fn Stance.may_be_both(self, mat: Mat, landing: Contact) -> Bool {
  claim result == (@are_both_up() and @is_wide_enough_for_both(mat, landing))

  if @is_standing(:left) or @is_standing(:right) { return false }
  heavier = @nearer_foot(landing.center)
  landing.cells.any(cell => {
    [Foot.left, :right].any(foot => foot != heavier and @is_in_place_of(mat, foot, cell))
      and landing.cells.any(other => not is_within(mat, gap(cell, [other]), shoe_width_mm))
  })
}

// A foot that lands against the other makes no contact of its own. All that shows is that the
// standing foot's contact grows, where the lifted one was or farther than one foot spans.
fn Stance.may_be_joined(self, mat: Mat, standing: Foot, contact: Contact) -> Bool {
  growth = contact.growth else return false
  lifted = standing.mirrored()
  if standing == :uncertain or @is_standing(lifted) { return false }

  // The standing foot may spread in the same frame, and draw the center of the growth toward it.
  if contact.new_cells.any(cell => @is_in_place_of(mat, lifted, cell)) { return true }
  (to_left, to_right) = (gap(growth, @left), gap(growth, @right))
  to_standing = if standing == :left { to_left } else { to_right }
  clearly_nearer(to_left, to_right) == lifted or not is_within(mat, to_standing, @span_mm)
}

// The feet that are likely to have landed on this cell. It judges by where they were last seen,
// which is all that a mat can tell of a foot in the air.
fn Stance.likely_feet(self, mat: Mat, cell: Cell) -> List<Foot> {
  // Only a foot's own contact, or a shared one, can put a clearly nearer foot in doubt.
  claim every foot in [Foot.left, :right] {
    is_up = every owner in @owners { owner.foot != foot and owner != :shared }
    if is_up and @is_clearly_nearer(foot, cell) { result == [foot] }
  }

  (to_left, to_right) = (gap(cell, @left), gap(cell, @right))
  nearer = clearly_nearer(to_left, to_right)
  if nearer == :uncertain { return both_feet }

  // Beside a standing foot, this could be its heel or toe, or the other foot crossing over.
  may_be_standing = @is_standing(nearer) or @owners.has(:shared)
  has_room = not is_within(mat, min(to_left, to_right), shoe_width_mm)
  if may_be_standing and has_room and not @is_standing(nearer.mirrored()) { return both_feet }
  [nearer]
}

// Returns each way to give the new landings to the feet, in which neither spans too much.
fn Stance.share_out(
  self,
  mat: Mat,
  contacts: [Contact],
  inherited: [Owner],
  feet_to_try: fn(Cell) -> List<Foot>,
) -> List<List<Owner>> {
  claim if succeeds {
    every way in result { shares_the_same(way, inherited) }
  }

  var ways: List<List<Owner>> = [inherited]
  for i, contact in contacts {
    if inherited[i] != :undecided { continue }
    feet = feet_to_try(contact.center)
    for owners in replace(edit ways, []) {
      for foot in feet {
        spots = centers_of(foot, contacts, owners)
        if spots.all(spot => is_within(mat, gap(contact.center, [spot]), @span_mm)) {
          var way = copy owners
          way[i] = owner_of(foot)
          ways.push(way)
        }
      }
    }

    if ways.size > max_stances { fail FeetLost {} }
  }

  ways
}

spec fn shares_the_same(a: [Owner], b: [Owner]) -> Bool {
  a.size == b.size and every i, owner in a { (owner == :shared) == (b[i] == :shared) }
}

fn Stance.moved(self, contacts: [Contact], owners: [Owner]) -> Stance {
  (left, right) = (centers_of(:left, contacts, owners), centers_of(:right, contacts, owners))
  Stance {
    owners,
    left: if left.is_empty() { @left } else { left },
    right: if right.is_empty() { @right } else { right },
    span_mm: @span_mm,
  }
}

fn centers_of(foot: Foot, contacts: [Contact], owners: [Owner]) -> List<Cell> {
  var centers = List<Cell>()
  for i, contact in contacts {
    if owners[i].foot == foot { centers.push(contact.center) }
  }

  centers
}

// ## Distances

// The square of a distance in cells, which keeps it exact.
type Gap = Int where 0 <= it <= 1 << 33

// The gap from a cell to the nearest of some others.
fn gap(cell: Cell, others: [Cell]) -> Gap {
  claim every other in others { result <= squared_distance(cell, other) }
  claim any other in others { result == squared_distance(cell, other) }

  squares = others.map(other => (cell.column - other.column).pow(2) + (cell.row - other.row).pow(2))
  squares.min() else panic("every foot and every contact is somewhere")
}

fn is_within(mat: Mat, distance: Gap, mm: Length) -> Bool {
  claim result == (distance * (mat.cell_mm * mat.cell_mm) <= mm * mm)

  distance <= mm * mm / (mat.cell_mm * mat.cell_mm)
}

// A foot is clearly nearer if the other is at least twice as far away.
fn clearly_nearer(to_left: Gap, to_right: Gap) -> Foot {
  // A tie is never broken in either foot's favor.
  claim if to_left == to_right { result == :uncertain }

  if to_left == to_right { return :uncertain }
  if 4 * to_left <= to_right {
    :left
  } else if 4 * to_right <= to_left {
    :right
  } else {
    :uncertain
  }
}
