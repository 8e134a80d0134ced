// The parts of a file that come after its frames.
part of file_format

// ## A cell

spec fn cell_bytes(cell: Cell) -> List<u8> {
  leb128.encoding(cell.column) + leb128.encoding(cell.row)
}

fn put_cell(edit out: List<u8>, cell: Cell) {
  claim out == old out + cell_bytes(cell)

  put_number(edit out, cell.column)
  put_number(edit out, cell.row)
}

fn read_cell(edit input: Cursor) -> Cell {
  claim every cell: Cell {
    if (old input.rest).starts_with(cell_bytes(cell)) {
      succeeds and result == cell and old input.rest == cell_bytes(cell) + input.rest
    }
  }

  column = read_number(edit input, 0, 0xffff)
  Cell { column, row: read_number(edit input, 0, 0xffff) }
}

// ## Marks

spec fn mark_bytes(mark: Mark) -> List<u8> {
  leb128.encoding(mark.time)
    + cell_bytes(mark.left)
    + cell_bytes(mark.right)
    + leb128.encoding(mark.span_mm)
}

spec fn marks_bytes(marks: [Mark]) -> List<u8> {
  leb128.encoding(marks.size) + marks.flat_map(mark_bytes)
}

fn put_marks(edit out: List<u8>, marks: [Mark]) {
  claim out == old out + marks_bytes(marks)

  put_number(edit out, marks.size)
  for i, mark in marks {
    invariant out == old out + leb128.encoding(marks.size) + marks[..i].flat_map(mark_bytes)

    put_number(edit out, mark.time)
    put_cell(edit out, mark.left)
    put_cell(edit out, mark.right)
    put_number(edit out, mark.span_mm)
  }
}

fn read_mark(edit input: Cursor) -> Mark {
  claim every mark: Mark {
    if (old input.rest).starts_with(mark_bytes(mark)) {
      succeeds and result == mark and old input.rest == mark_bytes(mark) + input.rest
    }
  }

  time = read_time(edit input)
  left = read_cell(edit input)
  right = read_cell(edit input)
  Mark { time, left, right, span_mm: read_length(edit input) }
}

fn read_marks(edit input: Cursor) -> List<Mark> {
  claim every marks: List<Mark> {
    if (old input.rest).starts_with(marks_bytes(marks)) {
      succeeds and result == marks and old input.rest == marks_bytes(marks) + input.rest
    }
  }

  count = input.varint_size()
  var found = List<Mark>()
  for i in 0..count {
    invariant every marks: List<Mark> {
      if (old input.rest).starts_with(marks_bytes(marks)) {
        count == marks.size
          and found == marks[..i]
          and old input.rest
            == leb128.encoding(count) + marks[..i].flat_map(mark_bytes) + input.rest
      }
    }

    found.push(read_mark(edit input))
  }

  found
}

// ## A strike

fn end_code(end: Time?) -> Size {
  if end is some(time) { time + 1 } else { 0 }
}

spec fn strike_bytes(strike: Strike) -> List<u8> {
  leb128.encoding(strike.start)
    + leb128.encoding(end_code(strike.end))
    + leb128.encoding(Int(strike.foot))
    + cell_bytes(strike.cell)
    + leb128.encoding(strike.peak)
}

fn put_strike(edit out: List<u8>, strike: Strike) {
  claim out == old out + strike_bytes(strike)

  put_number(edit out, strike.start)
  put_number(edit out, end_code(strike.end))
  put_number(edit out, Int(strike.foot))
  put_cell(edit out, strike.cell)
  put_number(edit out, strike.peak)
}

fn read_strike(edit input: Cursor) -> Strike {
  claim every strike: Strike {
    if (old input.rest).starts_with(strike_bytes(strike)) {
      succeeds and result == strike and old input.rest == strike_bytes(strike) + input.rest
    }
  }

  start = read_time(edit input)
  end = Time.of(read_number(edit input, 0, 1 << 32) - 1)
  foot = Foot.all[read_number(edit input, 0, Foot.all.size - 1)]
  cell = read_cell(edit input)
  Strike { start, end, foot, cell, peak: input.varint_size() }
}

// ## The index

// Its count is one more than its strikes, so that 0 can mean that there's no index.
spec fn index_bytes(index: List<Strike>?) -> List<u8> {
  strikes = index else return leb128.encoding(0)
  leb128.encoding(strikes.size + 1) + strikes.flat_map(strike_bytes)
}

fn put_index(edit out: List<u8>, index: List<Strike>?) {
  claim out == old out + index_bytes(index)

  strikes = index else return put_number(edit out, 0)
  put_number(edit out, strikes.size + 1)
  for strike in strikes { put_strike(edit out, strike) }
}

fn read_index(edit input: Cursor) -> List<Strike>? {
  claim every index: List<Strike>? {
    if (old input.rest).starts_with(index_bytes(index)) {
      succeeds and result == index and old input.rest == index_bytes(index) + input.rest
    }
  }

  count = try Size.of(input.varint_size() - 1)
  var found = List<Strike>()
  for i in 0..count {
    invariant every strikes: List<Strike> {
      if (old input.rest).starts_with(index_bytes(strikes)) {
        count == strikes.size
          and found == strikes[..i]
          and old input.rest
            == leb128.encoding(count + 1) + strikes[..i].flat_map(strike_bytes) + input.rest
      }
    }

    found.push(read_strike(edit input))
  }

  found
}
