// What the labels hold as a frame's cells are grouped.
part of contacts

// This is true between frames.
pub spec fn Floor.is_settled(self) -> Bool {
  @pressures.size == @mat.cell_count()
    and are_contacts(@mat, @pressures, @contacts)
    and are_labels(@mat, @labels, @contacts)
    and are_labels(@mat, @earlier_labels, [])
}

// And this between one contact of a frame and the next.
spec fn Floor.is_grouping(self) -> Bool {
  @pressures.size == @mat.cell_count()
    and are_labels(@mat, @labels, @contacts)
    and (every contact in @contacts { contact.is_whole(@mat, @pressures) })
    and (every contact in @contacts { contact.follows_labels(@mat, @earlier_labels) })
}

// And this during a flood, where `others` is the labels from before it.
spec fn Floor.has_flooded(self, others: [u32?], cells: [Cell], parents: [Size]) -> Bool {
  @labels.size == @mat.cell_count()
    and is_one_piece(cells)
    and (every cell in cells {
      presses(@mat, @pressures, cell)
        and label_in(@mat, others, cell) is none
        and label_in(@mat, @labels, cell) is some(label)
        and label == @contacts.size
    })
    and (every cell: Cell {
      cells.has(cell) or label_in(@mat, @labels, cell) == label_in(@mat, others, cell)
    })
    and (every parent in parents { touches_label(@mat, @earlier_labels, cells, parent) })
}

spec fn Floor.has_looked_at(self, cell: Cell, parents: [Size]) -> Bool {
  (not presses(@mat, @pressures, cell) or label_in(@mat, @labels, cell) is not none)
    and if label_in(@mat, @earlier_labels, cell) is some(parent) {
      parents.has(parent)
    } else {
      true
    }
}

// Whether this frame or the one before could have pressed a cell.
spec fn Floor.may_press(self, frame: Frame, number: Int) -> Bool {
  :changes(changes) = frame.readings else return true
  (any change in changes { change.cell_number == number })
    or (any contact in @contacts, cell in contact.cells { @mat.number_of(cell) == number })
}

spec fn label_in(mat: Mat, labels: [u32?], cell: Cell) -> u32? {
  number = mat.number_of(cell)
  if mat.has(cell) and number < labels.size { labels[number] } else { none }
}

spec fn are_labels(mat: Mat, labels: [u32?], contacts: [Contact]) -> Bool {
  labels.size == mat.cell_count()
    and (every at, contact in contacts {
      every cell in contact.cells { label_in(mat, labels, cell) is some(label) and label == at }
    })
    and (every cell: Cell {
      if label_in(mat, labels, cell) is some(at) {
        at < contacts.size and contacts[at].cells.has(cell)
      }
    })
}

// Whether these are the labels from before, less those of the first contacts and perhaps others.
spec fn is_erased_until(mat: Mat, labels: [u32?], before: [u32?], count: Int) -> Bool {
  labels.size == before.size and every cell: Cell {
    if label_in(mat, labels, cell) is some(at) { at >= count and label_in(mat, before, cell) == at }
  }
}

spec fn touches_label(mat: Mat, labels: [u32?], cells: [Cell], label: Int) -> Bool {
  any cell in cells, other: Cell {
    touches(cell, other) and label_in(mat, labels, other) is some(found) and found == label
  }
}

// This is `follows`, for the labels of the frame before.
spec fn Contact.follows_labels(self, mat: Mat, earlier: [u32?]) -> Bool {
  (every parent: Size {
    @parents.has(parent) == touches_label(mat, earlier, @cells, parent)
  })
    and (every cell: Cell {
      @new_cells.has(cell) == (@cells.has(cell) and label_in(mat, earlier, cell) is none)
    })
}

proof fn labels_give_parents(contact: Contact, mat: Mat, labels: [u32?], earlier: [Contact]) {
  require are_labels(mat, labels, earlier), contact.follows_labels(mat, labels)
  require earlier.size <= 1 << 48
  claim contact.follows(earlier)
}

proof fn center_is_on_the_mat(mat: Mat, pressures: [Pressure], cells: [Cell]) {
  require every cell in cells { mat.has(cell) }

  spec force = cells.sum(cell => pressure_in(mat, pressures, cell))
  claim cells.sum(cell => cell.column * pressure_in(mat, pressures, cell))
    <= (mat.columns - 1) * force
  claim cells.sum(cell => cell.row * pressure_in(mat, pressures, cell)) <= (mat.rows - 1) * force

  if cells.size > 0 {
    center_is_on_the_mat(mat, pressures, cells[..cells.size - 1])
  }
}
