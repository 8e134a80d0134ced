// A simulated dancer whose feet touch and shuffle. She knows where they are, so these tests check
// the answers against what she did, and share no rule with the code.
import random
import ./dances { comparing }
import ./mat { Cell, Mat, Pressure, Time }
import ./mirror { Comparison, Repeat }
import ./passage
import ./recording { Mark, Recording }
import ./sketch
import ./strike { Foot }
import ./timing { Timing }
import ./tracing

// She stands on both toes and flattens her feet until they join, the right lands against the left,
// the left lands against the right, both land at once, or they're already touching when they're
// marked.
type Meeting = joined | right_lands | left_lands | both_land | marked

// Her feet stay side by side in one row. A toe is one cell, in the middle of a flat foot.
type Dancer {
  mat: Mat,
  width: Size,  // Of a flat foot, in cells. `flat` needs it to be odd.
  left: Cell,   // Her left toe.
  moments: List<(Time, List<Pressure>)> = [],
  marks: List<Mark> = [],
}

// She moves up to this many cells in any direction.
const reach = 8

const home = Cell { column: 12, row: reach }

// Her toes are 140, 200 or 150 mm apart.
fn any_dancer() -> Dancer {
  (cell_mm, width) = each((20, 7), (40, 5), (50, 3))
  Dancer { mat: Mat { columns: 32, rows: 2 * reach + 1, cell_mm, noise: 0 }, width, left: home }
}

// The time of the next frame.
fn Dancer.now(self) -> Time { 10 * @moments.size }

fn Dancer.toe(self, foot: Foot) -> Cell {
  if foot == :left { @left } else { Cell { ..@left, column: @left.column + @width } }
}

fn Dancer.flat(self, foot: Foot) -> List<Cell> {
  toe = @toe(foot)
  List.filled_by(@width, i => Cell { ..toe, column: toe.column - @width / 2 + i })
}

fn Dancer.together(self) -> List<Cell> { @flat(:left) + @flat(:right) }

fn Dancer.press(edit self, cells: [Cell]) {
  var pressures = List.filled(@mat.cell_count(), Pressure(0))
  for cell in cells { pressures[@mat.number_of(cell)] = 1 }
  @moments.push((@now(), pressures))
}

// Presses each of these cells with its own weight, and leans on one foot or neither.
fn Dancer.lean_on(edit self, cells: [Cell], edit rng: random.Rng) {
  heavier = @flat(if rng.below(2) == 0 { :left } else { :right })
  var pressures = List.filled(@mat.cell_count(), Pressure(0))
  lean = 1 + rng.below(9)
  for cell in cells {
    weight = if heavier.has(cell) { lean } else { 1 }
    pressures[@mat.number_of(cell)] = Pressure(weight * (1 + rng.below(9)))
  }

  @moments.push((@now(), pressures))
}

// Marks her feet in the next frame.
fn Dancer.mark(edit self) {
  @marks.push(Mark { time: @now(), left: @left, right: @toe(:right), span_mm: 80 })
}

// Taps each foot in turn where it is, and returns the time of the pause before.
fn Dancer.tap(edit self, feet: [Foot]) -> Time {
  start = @now()
  for foot in feet {
    @press([])
    @press([@toe(foot)])
  }

  @press([])
  start
}

fn Dancer.meet(edit self, meeting: Meeting) {
  match meeting {
    :joined => @press([@left, @toe(:right)])
    :right_lands => @press(@flat(:left))
    :left_lands => @press(@flat(:right))
    :both_land => {}
    :marked => @mark()
  }

  @press(@together())
}

// Returns whether she pressed a new cell over 80 mm from both of the places where her feet began.
fn Dancer.shuffle(edit self, seed: u32) -> Bool {
  var rng = random.new(seed), has_spread = false
  starts = [@left, @toe(:right)]
  (across, down) = (rng.below(3) - 1, rng.below(3) - 1)
  for _ in 0..rng.below(reach + 1) {
    before = @together()

    // She mostly keeps her heading, and may turn back to where she began.
    (x, y) = if rng.below(3) > 0 { (across, down) } else { (rng.below(3) - 1, rng.below(3) - 1) }
    @left = Cell { column: @left.column + x, row: @left.row + y }
    @press(@together())
    for cell in @together() {
      if not before.has(cell) and starts.all(start => @mm_between(cell, start) > 80.0) {
        has_spread = true
      }
    }
  }

  has_spread
}

fn Dancer.mm_between(self, a: Cell, b: Cell) -> F64 {
  (x, y) = ((a.column - b.column) * @mat.cell_mm, (a.row - b.row) * @mat.cell_mm)
  F64(x * x + y * y).sqrt()
}

fn Dancer.recording(self) -> Recording {
  var recording = sketch.record(@mat, @moments)
  recording.set_marks(@marks)
  recording
}

fn Dancer.feet_since(self, time: Time) -> List<Foot> {
  tracing.find_strikes(@recording())
    .filter(strike => strike.start > time)
    .map(strike => strike.foot)
}

test "after a shuffle, no strike gets the wrong foot and an exact repeat has no fault" (seed: u32) {
  var dancer = any_dancer()
  dancer.mark()
  from = dancer.tap([:right, :left])
  to = dancer.now()
  dancer.meet(each(Meeting.all))
  _ = dancer.shuffle(seed)
  repeat = dancer.tap([:left, :right])
  expect dancer.feet_since(repeat) is [:left | :uncertain, :right | :uncertain]

  recording = dancer.recording()
  findings = Comparison {
    ..comparing(tracing.find_strikes(recording)),
    recorded_from: recording.start(),
    recorded_to: recording.end(),
    from,
    to,
    timing: Timing { repeat },
    window_ms: 5,
    late_ms: 0,
    weak_percent: 100,
  }.findings()

  expect findings.size == 2
  for finding in findings {
    expect finding.outcome is :uncertain | :repeated(Repeat { is_late: false, is_weak: false, .. })
  }
}

test "a shuffle loses the feet exactly when it spreads past 80 mm, and a mark finds them" (
  seed: u32,
) {
  var dancer = any_dancer()
  dancer.mark()
  _ = dancer.tap([:right, :left])
  dancer.meet(each(Meeting.all))
  has_spread = dancer.shuffle(seed)

  // Back where they began, nothing but the shuffle could put her feet in doubt.
  dancer.left = home
  parted = dancer.tap([:left, :right])
  dancer.mark()
  _ = dancer.tap([:right, :left])

  (left, right) = if has_spread { (Foot.uncertain, Foot.uncertain) } else { (:left, :right) }
  expect dancer.feet_since(parted) == [left, right, :right, :left]
  expect passage.extract(dancer.recording(), parted, parted).marks.is_empty() == has_spread
}

test "a contact of both feet in their own places names neither, however they come down" (
  seed: u32,
) {
  var rng = random.new(seed), dancer = any_dancer()
  dancer.mark()
  dancer.marks[0].span_mm = each(80, 250)
  landing = dancer.tap([:right, :left])

  // Any stretch of her feet may touch the mat first, and spread from there.
  cells = dancer.together()
  var first = rng.below(cells.size), last = first + rng.below(cells.size - first)
  loop {
    dancer.lean_on(cells[first..=last], edit rng)
    if first == 0 and last == cells.size - 1 { break }
    first = rng.below(first + 1)
    last += rng.below(cells.size - last)
  }

  expect dancer.feet_since(landing + 40) == [:uncertain]
}

// A sole that's 80 mm wide and this many rows of 20 mm long, around a cell.
fn sole(center: Cell, rows: Size) -> List<Cell> {
  List.filled_by(4 * rows, i => {
    Cell { column: center.column - 2 + i % 4, row: center.row - rows / 2 + i / 4 }
  })
}

// A foot is last seen at its center, and the ends of a long sole are over 80 mm from there.
test "soles that touch in place keep the feet if they're 120 mm long, and lose them at 240 mm" {
  (rows, feet_after) = each((6, [Foot.left, :right]), (12, [Foot.uncertain, :uncertain]))
  mat = Mat { columns: 32, rows: 2 * reach + 1, cell_mm: 20, noise: 0 }
  var dancer = Dancer { mat, width: 4, left: home }
  (left, right) = (sole(dancer.toe(:left), rows), sole(dancer.toe(:right), rows))
  dancer.mark()
  dancer.press(each(left, right))
  dancer.press(left + right)
  parted = dancer.tap([:left, :right])
  expect dancer.feet_since(parted) == feet_after
}

test "a long sole that lands alone is named, though the other foot was just ahead of it" {
  mat = Mat { columns: 32, rows: 3 * reach, cell_mm: 20, noise: 0 }
  var dancer = Dancer { mat, width: 4, left: home }
  ahead = Cell { column: home.column + 6, row: home.row + 7 }
  dancer.marks = [Mark { time: 0, left: home, right: ahead }]
  for cells in [[], sole(home, 12), [], sole(ahead, 12)] { dancer.press(cells) }
  expect dancer.feet_since(0) == [:left, :right]
}
