// Plays a recording a frame at a time, and groups the pressed cells that touch into contacts.

part proofs/contacts

import ./mat { Cell, Mat, Pressure }
import ./recording { Frame, reading_in }

pub data Contact {
  cells: List<Cell>,
  force: Size,   // The sum of its cells' pressures.
  center: Cell,  // The cell nearest to its center of pressure.
  // The positions of the contacts in the frame before that it overlaps or touches. It continues
  // those, and if there are none it has just landed.
  parents: List<Size>,
  new_cells: List<Cell>,  // Its cells that weren't pressed in the frame before.
  growth: Cell?,          // The center of those.
}

// The mat, as of the latest frame.
pub type Floor {
  pub readonly mat: Mat,
  pub readonly pressures: List<Pressure>,
  // These are in order of their first cells, so it doesn't matter how a frame was recorded.
  pub readonly contacts: List<Contact> = [],
  // For each cell, the position of its contact.
  labels: List<u32?>,
  // The same for the frame before, during `advance`. At other times it's blank.
  earlier_labels: List<u32?>,
}

// Whether it has the pressures and the contacts that this frame leaves on an earlier floor.
pub spec fn Floor.has_advanced(self, earlier: Floor, frame: Frame) -> Bool {
  @mat == earlier.mat
    and @pressures.size == earlier.pressures.size
    and (every number, pressure in @pressures {
      pressure == (reading_in(frame.readings, number) else earlier.pressures[number])
    })
    and are_contacts(@mat, @pressures, @contacts)
    and (every contact in @contacts { contact.follows(earlier.contacts) })
}

// Each pressed cell is in exactly one of these contacts, and each of them is whole.
pub spec fn are_contacts(mat: Mat, pressures: [Pressure], contacts: [Contact]) -> Bool {
  (every contact in contacts { contact.is_whole(mat, pressures) })
    and (every cell: Cell {
      if presses(mat, pressures, cell) {
        any contact in contacts { contact.cells.has(cell) }
      }
    })
    and (every j in 0..contacts.size, i in 0..j {
      every cell in contacts[i].cells { not contacts[j].cells.has(cell) }
    })
}

// Its cells are pressed and in one piece, and it has every pressed cell that touches one of them.
pub spec fn Contact.is_whole(self, mat: Mat, pressures: [Pressure]) -> Bool {
  is_one_piece(@cells)
    and (every cell in @cells { presses(mat, pressures, cell) })
    and (every cell in @cells, other: Cell {
      if touches(cell, other) and presses(mat, pressures, other) { @cells.has(other) }
    })
    and @force == @cells.sum(cell => pressure_in(mat, pressures, cell))
    and mat.has(@center)
}

// No cell is listed twice, and each after the first touches an earlier one.
spec fn is_one_piece(cells: [Cell]) -> Bool {
  cells.size > 0
    and (every j in 0..cells.size, i in 0..j { cells[i] != cells[j] })
    and (every j in 1..cells.size {
      any i in 0..j { touches(cells[i], cells[j]) }
    })
}

// Whether its parents and its new cells are right, given the contacts in the frame before.
pub spec fn Contact.follows(self, earlier: [Contact]) -> Bool {
  (every parent in @parents { parent < earlier.size })
    and (every at, other in earlier { @parents.has(at) == @meets(other) })
    and (every cell: Cell {
      was_pressed = any other in earlier { other.cells.has(cell) }
      @new_cells.has(cell) == (@cells.has(cell) and not was_pressed)
    })
}

pub spec fn Contact.meets(self, other: Contact) -> Bool {
  any cell in @cells, other_cell in other.cells { touches(cell, other_cell) }
}

// Whether they're the same cell, or share a side or a corner.
pub spec fn touches(a: Cell, b: Cell) -> Bool {
  -1 <= a.column - b.column <= 1 and -1 <= a.row - b.row <= 1
}

spec fn presses(mat: Mat, pressures: [Pressure], cell: Cell) -> Bool {
  mat.has(cell) and pressure_in(mat, pressures, cell) > mat.noise
}

spec fn pressure_in(mat: Mat, pressures: [Pressure], cell: Cell) -> Int {
  pressures.get(mat.number_of(cell)) else 0
}

pub fn Floor.new(mat: Mat) -> Floor {
  claim result.is_settled() and result.mat == mat and result.contacts.is_empty()
  claim every pressure in result.pressures { pressure == 0 }

  count = mat.cell_count()
  Floor {
    mat,
    pressures: List.filled(count, Pressure(0)),
    labels: List.filled(count, none),
    earlier_labels: List.filled(count, none),
  }
}

pub fn Floor.advance(edit self, frame: Frame) {
  proved require @is_settled()
  claim @is_settled() and @has_advanced(old self, frame)

  frame.apply_to(edit @pressures)
  pressed = @pressed_cells(frame)

  earlier_contacts = replace(edit @contacts, [])
  swap(edit @labels, edit @earlier_labels)
  @group(pressed)
  prove every contact in @contacts { contact.follows(earlier_contacts) } by {
    labels_give_parents(contact, @mat, @earlier_labels, earlier_contacts)
  }

  erase(@mat, edit @earlier_labels, earlier_contacts)
}

fn Floor.is_pressed(self, number: Size) -> Bool { @pressures[number] > @mat.noise }

// Returns the pressed cells' numbers in order, perhaps with repeats. After a frame of changes it
// looks only where they could be, so a large mat costs no more than a small one.
fn Floor.pressed_cells(self, frame: Frame) -> List<Size> {
  claim every number in result { number < @pressures.size and @is_pressed(number) }
  claim every number in 0..@pressures.size {
    if @is_pressed(number) and @may_press(frame, number) { result.has(number) }
  }

  var numbers = List<Size>()
  match frame.readings {
    :full(_) => for number in 0..@pressures.size { numbers.push(number) }
    :changes(changes) => {
      for contact in @contacts {
        for cell in contact.cells { numbers.push(@mat.number_of(cell)) }
      }

      for change in changes { numbers.push(change.cell_number) }
    }
  }

  prove every number in 0..@pressures.size {
    if @may_press(frame, number) { numbers.has(number) }
  }

  numbers.retain(number => @is_pressed(number))
  numbers.sort()
  numbers
}

// Makes the contacts, from the numbers of all the pressed cells.
fn Floor.group(edit self, pressed: [Size]) {
  proved require @is_grouping() and @contacts.is_empty()
  proved require every number in pressed { number < @pressures.size and @is_pressed(number) }
  proved require every cell: Cell {
    if presses(@mat, @pressures, cell) { pressed.has(@mat.number_of(cell)) }
  }

  claim @is_grouping() and are_contacts(@mat, @pressures, @contacts)
  claim (@mat, @pressures, @earlier_labels) == old (@mat, @pressures, @earlier_labels)

  for i, number in pressed {
    invariant every k in 0..i, cell: Cell {
      if @mat.has(cell) and @mat.number_of(cell) == pressed[k] {
        label_in(@mat, @labels, cell) is not none
      }
    }

    if @labels[number] is none { @add_contact(@mat.cell_numbered(number)) }
  }
}

// Takes away these contacts' labels, which is much quicker than blanking the whole mat.
fn erase(mat: Mat, edit labels: List<u32?>, contacts: [Contact]) {
  proved require are_labels(mat, labels, contacts)
  claim are_labels(mat, labels, [])

  for i, contact in contacts {
    invariant is_erased_until(mat, labels, old labels, i)

    for cell in contact.cells { labels[mat.number_of(cell)] = none }
  }
}

// Adds the contact of a pressed cell that isn't in one yet.
fn Floor.add_contact(edit self, first: Cell) {
  proved require @is_grouping() and presses(@mat, @pressures, first)
  proved require label_in(@mat, @labels, first) is none
  claim @is_grouping() and label_in(@mat, @labels, first) is not none
  claim (@mat, @pressures, @earlier_labels) == old (@mat, @pressures, @earlier_labels)
  claim every cell: Cell {
    label_in(@mat, old @labels, cell) is none or label_in(@mat, @labels, cell) is not none
  }

  var parents = List<Size>()
  cells = @flood(first, edit parents)
  spec found = parents
  parents.sort()
  parents.dedup()
  prove every parent: Size { parents.has(parent) == found.has(parent) }
  new_cells = cells.filter(cell => @earlier_labels[@mat.number_of(cell)] is none)
  growth: Cell? = if new_cells.is_empty() { none } else { @center_of(new_cells) }
  contact = Contact {
    force: @force_on(cells),
    center: @center_of(cells),
    cells,
    parents,
    new_cells,
    growth,
  }

  prove contact.is_whole(@mat, @pressures)
  prove contact.follows_labels(@mat, @earlier_labels)
  @contacts.push(contact)
}

// Labels and returns the pressed cells that are joined to this one, and lists the earlier contacts
// that they touch.
fn Floor.flood(edit self, first: Cell, edit parents: List<Size>) -> List<Cell> {
  proved require @is_grouping() and presses(@mat, @pressures, first) and parents.is_empty()
  proved require label_in(@mat, @labels, first) is none
  claim self == Floor { ..old self, labels: @labels }
  claim @has_flooded(old @labels, result, parents) and result[0] == first
  claim every cell in result, other: Cell {
    if touches(cell, other) { @has_looked_at(other, parents) }
  }

  label = u32(@contacts.size)
  @labels[@mat.number_of(first)] = label
  var cells: List<Cell> = [first], next = 0
  while cells.get(next) is some(cell) {
    // Everything around the cells before this one has been looked at.
    invariant 0 <= next <= cells.size and every k in 0..next, other: Cell {
      if touches(cells[k], other) { @has_looked_at(other, parents) }
    }

    next += 1
    spec (before, parents_before) = (self, parents)
    for row in max(cell.row - 1, 0)..min(cell.row + 2, @mat.rows) {
      for column in max(cell.column - 1, 0)..min(cell.column + 2, @mat.columns) {
        invariant every other: Cell {
          is_passed = other.row < row or (other.row == row and other.column < column)
          if before.has_looked_at(other, parents_before) or (touches(cell, other) and is_passed) {
            @has_looked_at(other, parents)
          }
        }

        @look_at(Cell { column, row }, label, edit cells, edit parents, proof_only(old @labels))
      }
    }
  }

  cells
}

// Looks at a cell that touches the contact that's being flooded. `others` is the labels from before
// the flood.
fn Floor.look_at(
  edit self,
  neighbor: Cell,
  label: u32,
  edit cells: List<Cell>,
  edit parents: List<Size>,
  others: ProofOnly<List<u32?>>,
) {
  proved require @has_flooded(others, cells, parents) and label == @contacts.size
  proved require @mat.has(neighbor) and any cell in cells { touches(cell, neighbor) }
  claim self == Floor { ..old self, labels: @labels }
  claim @has_flooded(others, cells, parents) and (old cells).is_prefix_of(cells)
  claim every other: Cell {
    if other == neighbor or (old self).has_looked_at(other, old parents) {
      @has_looked_at(other, parents)
    }
  }

  number = @mat.number_of(neighbor)
  if @earlier_labels[number] is some(parent) and parents.last() != Size(parent) {
    parents.push(parent)
  }

  if @is_pressed(number) and @labels[number] is none {
    @labels[number] = label
    cells.push(neighbor)
  }
}

fn Floor.pressure_on(self, cell: Cell) -> Int { @pressures[@mat.number_of(cell)] }

fn Floor.force_on(self, cells: [Cell]) -> Size {
  claim result == cells.sum(cell => pressure_in(@mat, @pressures, cell))

  cells.sum(cell => @pressure_on(cell))
}

fn Floor.center_of(self, cells: [Cell]) -> Cell {
  claim if cells.all(cell => @mat.has(cell)) { @mat.has(result) }

  force = @force_on(cells)
  columns = cells.sum(cell => cell.column * @pressure_on(cell))
  rows = cells.sum(cell => cell.row * @pressure_on(cell))
  prove columns == cells.sum(cell => cell.column * pressure_in(@mat, @pressures, cell))
  prove rows == cells.sum(cell => cell.row * pressure_in(@mat, @pressures, cell))
  proof if cells.all(cell => @mat.has(cell)) { center_is_on_the_mat(@mat, @pressures, cells) }
  Cell { column: (columns + force / 2) / force, row: (rows + force / 2) / force }
}
