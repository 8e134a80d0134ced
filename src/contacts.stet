// Plays a recording a frame at a time, and groups the pressed cells that touch into contacts.
import ./mat { Cell, Mat, Pressure }
import ./recording { Frame }

pub data Contact {
  cells: List<Cell>,
  force: Size,   // The sum of its cells' pressures.
  center: Cell,  // The cell nearest to its center of pressure.
  // The positions of the contacts in the frame before that it overlaps or touches. It continues
  // those, and if there are none it has just landed.
  parents: List<Size>,
  new_cells: List<Cell>,  // Its cells that weren't pressed in the frame before.
  growth: Cell?,          // The center of those.
}

// The mat, as of the latest frame.
pub type Floor {
  pub readonly mat: Mat,
  pub readonly pressures: List<Pressure>,
  // These are in order of their first cells, so it doesn't matter how a frame was recorded.
  pub readonly contacts: List<Contact> = [],
  // For each cell, the position of its contact.
  labels: List<u32?>,
  // The same for the frame before, during `advance`. At other times it's blank.
  earlier_labels: List<u32?>,
}

pub fn Floor.new(mat: Mat) -> Floor {
  count = mat.cell_count()
  Floor {
    mat,
    pressures: List.filled(count, Pressure(0)),
    labels: List.filled(count, none),
    earlier_labels: List.filled(count, none),
  }
}

pub fn Floor.advance(edit self, frame: Frame) {
  frame.apply_to(edit @pressures)
  pressed = @pressed_cells(frame)
  earlier_contacts = replace(edit @contacts, [])
  swap(edit @labels, edit @earlier_labels)
  for number in pressed {
    if @labels[number] is none { @add_contact(@mat.cell_numbered(number)) }
  }

  for contact in earlier_contacts {
    for cell in contact.cells { @earlier_labels[@mat.number_of(cell)] = none }
  }
}

fn Floor.is_pressed(self, number: Size) -> Bool { @pressures[number] > @mat.noise }

// Returns the pressed cells' numbers in order, perhaps with repeats. After a frame of changes it
// looks only where they could be, so a large mat costs no more than a small one.
fn Floor.pressed_cells(self, frame: Frame) -> List<Size> {
  var numbers = List<Size>()
  match frame.readings {
    :full(_) => for number in 0..@pressures.size { numbers.push(number) }
    :changes(changes) => {
      for contact in @contacts {
        for cell in contact.cells { numbers.push(@mat.number_of(cell)) }
      }

      for change in changes { numbers.push(change.cell_number) }
    }
  }

  numbers.retain(number => @is_pressed(number))
  numbers.sort()
  numbers
}

// Floods outward from a pressed cell that isn't in a contact yet.
fn Floor.add_contact(edit self, first: Cell) {
  mat = @mat
  label = u32(@contacts.size)
  @labels[mat.number_of(first)] = label
  var cells: List<Cell> = [first], next = 0, parents = List<Size>()
  while cells.get(next) is some(cell) {
    next += 1
    mat.each_around(cell, neighbor => {
      number = mat.number_of(neighbor)
      if @earlier_labels[number] is some(parent) and parents.last() != Size(parent) {
        parents.push(parent)
      }

      if @is_pressed(number) and @labels[number] is none {
        @labels[number] = label
        cells.push(neighbor)
      }
    })
  }

  parents.sort()
  parents.dedup()
  new_cells = cells.filter(cell => @earlier_labels[mat.number_of(cell)] is none)
  growth: Cell? = if new_cells.is_empty() { none } else { @center_of(new_cells) }
  @contacts.push(Contact {
    force: @force_on(cells),
    center: @center_of(cells),
    cells,
    parents,
    new_cells,
    growth,
  })
}

fn Floor.pressure_on(self, cell: Cell) -> Int { @pressures[@mat.number_of(cell)] }

fn Floor.force_on(self, cells: [Cell]) -> Size { cells.sum(cell => @pressure_on(cell)) }

fn Floor.center_of(self, cells: [Cell]) -> Cell {
  force = @force_on(cells)
  Cell {
    column: (cells.sum(cell => cell.column * @pressure_on(cell)) + force / 2) / force,
    row: (cells.sum(cell => cell.row * @pressure_on(cell)) + force / 2) / force,
  }
}
