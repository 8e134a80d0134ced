// The mat, and the units that everything else is measured in.

// Milliseconds on the mat's clock.
pub type Time = Int where 0 <= it < 1 << 32

// A time as people type and read it, such as 1.25.
pub data Seconds { time: Time }

type Thousandths = Decimal(3)

pub Seconds is Shown, FromText {
  misfit = "must be a time in seconds, such as 1.25"

  fn text(self) -> Text { seconds(@time) }

  fn read(text: Str) -> Seconds? {
    Seconds { time: try Time.of((try Thousandths.read(text)).units) }
  }
}

pub fn seconds(ms: Int) -> Text { Thousandths.units(ms).text() }

expect Seconds.read("1.25") == Seconds { time: 1250 }
expect Seconds.read("4294967.295") == Seconds { time: 4294967295 }
expect Seconds.read(each("4294967.296", "0.0005", "-1", "")) is none

// One cell's reading, in the mat's own units.
pub type Pressure = u16

// A column or a row, counted from 0.
pub type Coordinate = Int where 0 <= it < 1 << 16

pub type Length = Int where 1 <= it < 1 << 16

pub data Cell { column: Coordinate, row: Coordinate }

pub Cell is Shown, FromText {
  misfit = "must be a column and a row, such as 12,30"

  fn text(self) -> Text { "{@column},{@row}" }

  fn read(text: Str) -> Cell? {
    (column, some(row)) = text.cut(',') else return none
    Cell {
      column: try Coordinate.of(try column.to_int()),
      row: try Coordinate.of(try row.to_int()),
    }
  }
}

expect Cell.read("12,0") == Cell { column: 12, row: 0 }
expect Cell.read(each("12", "12,", "1,2,3", "-1,0", "0,65536")) is none

// A grid of square cells. They're numbered from 0, a row at a time.
pub data Mat {
  columns: Length,
  rows: Length,
  cell_mm: Length,
  noise: Pressure,  // A cell is pressed when it reads more than this.
}

pub fn Mat.cell_count(self) -> Size { @columns * @rows }

pub fn Mat.has(self, cell: Cell) -> Bool { cell.column < @columns and cell.row < @rows }

pub fn Mat.number_of(self, cell: Cell) -> Size {
  claim if @has(cell) { result < @cell_count() }

  cell.row * @columns + cell.column
}

pub fn Mat.cell_numbered(self, number: Size) -> Cell {
  require number < @cell_count()
  claim @has(result) and @number_of(result) == number

  Cell { column: number % @columns, row: number / @columns }
}
