// The parts of a file that come after its frames.
part of file_format

// ## A cell

spec fn cell_bytes(cell: Cell) -> List<u8> {
  leb128.encoding(cell.column) + leb128.encoding(cell.row)
}

fn put_cell(edit out: List<u8>, cell: Cell) {
  claim out == old out + cell_bytes(cell)

  put_number(edit out, cell.column)
  put_number(edit out, cell.row)
}

fn read_cell(edit input: Cursor) -> Cell {
  claim every cell: Cell {
    if (old input.rest).starts_with(cell_bytes(cell)) {
      succeeds and result == cell and old input.rest == cell_bytes(cell) + input.rest
    }
  }

  column = read_number(edit input, 0, 0xffff)
  Cell { column, row: read_number(edit input, 0, 0xffff) }
}

// ## Marks

spec fn mark_bytes(mark: Mark) -> List<u8> {
  leb128.encoding(mark.time) + cell_bytes(mark.left) + cell_bytes(mark.right)
}

spec fn marks_bytes(marks: [Mark]) -> List<u8> {
  leb128.encoding(marks.size) + marks.flat_map(mark_bytes)
}

fn put_marks(edit out: List<u8>, marks: [Mark]) {
  claim out == old out + marks_bytes(marks)

  put_number(edit out, marks.size)
  for i, mark in marks {
    invariant out == old out + leb128.encoding(marks.size) + marks[..i].flat_map(mark_bytes)

    put_number(edit out, mark.time)
    put_cell(edit out, mark.left)
    put_cell(edit out, mark.right)
  }
}

fn read_mark(edit input: Cursor) -> Mark {
  claim every mark: Mark {
    if (old input.rest).starts_with(mark_bytes(mark)) {
      succeeds and result == mark and old input.rest == mark_bytes(mark) + input.rest
    }
  }

  time = read_time(edit input)
  left = read_cell(edit input)
  Mark { time, left, right: read_cell(edit input) }
}

fn read_marks(edit input: Cursor) -> List<Mark> {
  claim every marks: List<Mark> {
    if (old input.rest).starts_with(marks_bytes(marks)) {
      succeeds and result == marks and old input.rest == marks_bytes(marks) + input.rest
    }
  }

  count = input.varint_size()
  var found = List<Mark>()
  for i in 0..count {
    invariant every marks: List<Mark> {
      if (old input.rest).starts_with(marks_bytes(marks)) {
        count == marks.size
          and found == marks[..i]
          and old input.rest
            == leb128.encoding(count) + marks[..i].flat_map(mark_bytes) + input.rest
      }
    }

    found.push(read_mark(edit input))
  }

  found
}
