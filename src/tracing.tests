import random
import ./mat { Cell, Mat, Pressure }
import ./sketch

fn starts_and_ends(drawings: [Str]) -> List<(Time, Time?)> {
  find_strikes(sketch.drawn(drawings)).map(strike => (strike.start, strike.end))
}

test "a foot that rolls from toe to heel is one strike" {
  [strike] = find_strikes(sketch.drawn([".....", "2....", "343..", "..111", "....1", "....."]))
    else panic("expected one strike")
  expect strike.start == 10 and strike.end == 50
  expect strike.cell == Cell { column: 0, row: 0 } and strike.peak == 10
}

test "a toe that slides a cell at a time is one strike" {
  expect starts_and_ends(["1../...", ".../.1.", "..1/..."]) == [(0, none)]
}

test "two taps on one cell are two strikes" {
  expect starts_and_ends(["1", ".", "1", "."]) == [(0, 10), (20, 30)]
}

test "parts that join or come apart are one strike" {
  expect starts_and_ends(["..1", "1.1", "111", "..."]) == [(0, 30)]
  expect starts_and_ends(["111", "1.1", "..1", "..."]) == [(0, 30)]
  expect starts_and_ends(["1.1", "1.1", "1..", "..."]) == [(0, 30), (0, 20)]
}

test "a strike's contacts are named by their frame and their position in it" {
  recording = sketch.drawn(["1.2", "...", "2.1", "2.2", "..."])
  found = contacts_where(recording, strike => strike.peak == 2)
  expect not found.has(0, 0) and found.has(0, 1) and found.has(each(2, 3), each(0, 1))
}

// ## A plain model, which sees the whole recording as one block of cells

data Point { frame: Int, column: Int, row: Int, pressure: Int }

fn are_touching(a: Point, b: Point) -> Bool {
  (a.frame - b.frame).abs() <= 1 and (a.column - b.column).abs() <= 1 and (a.row - b.row).abs() <= 1
}

fn connected_groups(points: [Point]) -> List<List<Point>> {
  var groups = List<List<Point>>()
  for point in points {
    if groups.any(group => group.has(point)) { continue }
    var group: List<Point> = [point]
    while points.first_where(p => not group.has(p) and group.any(q => are_touching(p, q)))
        is some(p) {
      group.push(p)
    }

    groups.push(group)
  }

  groups
}

test "the strikes are the connected groups of pressed cells" (seed: u32) {
  var rng = random.new(seed), points = List<Point>(), moments = List<(Time, List<Pressure>)>()
  (frame_count, rarity) = (8, 3 + rng.below(10))
  for frame in 0..frame_count {
    pressures =
      List.filled_by(28, _ => Pressure(rng.below(if rng.below(rarity) == 0 { 9 } else { 2 })))
    for n, pressure in pressures {
      if pressure > 1 {
        points.push(Point { frame, column: n % 7, row: n / 7, pressure })
      }
    }

    moments.push((10 * frame, pressures))
  }

  strikes = find_strikes(sketch.record(Mat { columns: 7, rows: 4, cell_mm: 50, noise: 1 }, moments))
  groups = connected_groups(points)
  expect strikes.size == groups.size
  for i, group in groups {
    frames = group.map(point => point.frame).sorted()
    after = frames[frames.size - 1] + 1
    forces = frames.map(frame => group.filter(p => p.frame == frame).sum(p => p.pressure))
    expect strikes[i].start == 10 * frames[0]
    expect strikes[i].end == if after < frame_count { Time.of(10 * after) } else { none }
    expect forces.max() == strikes[i].peak
  }
}
