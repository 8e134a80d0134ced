// `compare` reports no fault that a strike which the mat didn't see could explain.
import random
import server/scenarios { CommandResult, run_command }
import ../compare { Compare }
import ../mat { Pressure, Seconds, Time }
import ../recording { Mark, Recording }
import ../sketch { Press, Tap, mark, marked, press, square_mat, toes_mm, wide_tap }
import ./terminal { mark_feet, mark_toes, printed, with_recording }

// ## Hidden in another contact

test "a repeat that lands against the standing foot isn't called late for a tap after it"
    with scenarios {
  (rest, right, left, both) = ("....", "...#", "#...", "####")
  dance = [rest, right, rest, right, right, right, right, both, rest, left, rest]
  with_recording(sketch.drawn(dance, frame_ms: 50), () => {
    mark_toes("0", 0, 3)
    expect run_command("compare in --from 0 --to 0.1 --repeat 0.3") == printed([
      " step  foot     due  foot  in the repeat",
      "0.050  right  0.350  left  uncertain",
      "1 strike in the step: 0 missing, 0 late, 0 weak, 1 uncertain",
    ])
  })
}

// The right foot strikes at 0.020, and the left lands against a contact at 0.070 and taps at 0.080.
fn expect_hidden_repeat() {
  expect run_command("compare in --from 0.01 --to 0.04 --repeat 0.06 --late-ms 5 --window-ms 15")
    == printed([
      " step  foot     due  foot  in the repeat",
      "0.020  right  0.070  left  uncertain",
      "1 strike in the step: 0 missing, 0 late, 0 weak, 1 uncertain",
    ])
}

test "a repeat that lands against a cell that was stuck until then isn't called late"
    with scenarios {
  trodden: List<(Time, Str)> = [
    (0, "b........."),
    (20, "b.......#."),
    (24, "b........."),
    (70, "b#........"),
    (74, "b........."),
    (80, "b..#......"),
    (84, "b........."),
    (120, "b........."),
  ]
  with_recording(sketch.timed(trodden, noise: 8), () => {
    mark_toes("0", 3, 8)
    mark_toes("0.076", 3, 8)
    expect_hidden_repeat()
  })
}

test "a heel that lands against toes that have stayed together isn't called late" with scenarios {
  toes: List<(Time, Str)> = [
    (0, "............"),
    (2, "....#...#..."),
    (4, "....#####..."),
    (20, "....#####.#."),
    (24, "....#####..."),
    (70, "...######..."),
    (74, "....#####..."),
    (80, "..#.#####..."),
    (84, "....#####..."),
    (100, "............"),
    (120, "............"),
  ]
  with_recording(sketch.timed(toes, cell_mm: 40), () => {
    mark_feet("0", 4, 8, span_mm: 120)
    expect_hidden_repeat()
  })
}

// ## Stuck cells

// A step with one fault of each kind, danced away from a cell that's pressed throughout.
pub const corner: List<(Time, Str)> = [
  (0, "b........."),
  (12, "b.......#."),
  (16, "b........."),
  (30, "b..#......"),
  (34, "b........."),
  (48, "b.......#."),
  (52, "b........."),
  (96, "b.......#."),
  (100, "b........."),
  (108, "b..b......"),
  (112, "b........."),
  (124, "b........."),
]

fn compare_three(file: Str) -> CommandResult {
  run_command("compare {file} --from 0.01 --to 0.056 --repeat 0.07 --late-ms 4 --window-ms 8")
}

fn three_faults() -> CommandResult {
  printed([
    " step  foot     due  foot   in the repeat",
    "0.012  right  0.072  left   missing",
    "0.030  left   0.090  right  late by 6 ms",
    "0.048  right  0.108  left   weak, at 40% of the force",
    "3 strikes in the step: 1 missing, 1 late, 1 weak, 0 uncertain",
  ])
}

test "a stuck cell leaves every fault standing, with or without an index" with scenarios {
  with_recording(sketch.timed(corner), () => {
    mark_toes("0", 3, 8)
    if each(false, true) { expect run_command("index in") == CommandResult {} }
    expect compare_three("in") == three_faults()
    expect run_command("strikes in").stdout.lines()[1] == "0.000      -  uncertain  0,0     20"
  })
}

test "a cell that flickers puts every fault in doubt, except in a passage without the flicker"
    with scenarios {
  flicker: List<(Time, Str)> = [(4, "c........."), (6, "b.........")]
  with_recording(sketch.timed(corner[..1] + flicker + corner[1..]), () => {
    mark_toes("0", 3, 8)
    if each(false, true) { expect run_command("index in") == CommandResult {} }
    expect compare_three("in") == printed([
      " step  foot     due  foot   in the repeat",
      "0.012  right  0.072  left   uncertain",
      "0.030  left   0.090  right  uncertain",
      "0.048  right  0.108  left   uncertain",
      "3 strikes in the step: 0 missing, 0 late, 0 weak, 3 uncertain",
    ])
    expect run_command("extract in --from 0.006 --to 0.124 --out part").exit_code == 0
    expect compare_three("part") == three_faults()
  })
}

test "a stuck cell in a far corner doesn't make clear landings uncertain" with scenarios {
  dance = wide_tap(1000, 1050, 38, 30) + wide_tap(1400, 1450, 25, 30) + wide_tap(2000, 2050, 25, 30)
  with_recording(sketch.pressed(square_mat, dance + [press(0, 3501, 63, 20)], 3500), () => {
    expect run_command("mark in --at 0 --left 25,36 --right 38,36") == CommandResult {}
    expect run_command("strikes in").stdout.lines()[1..].map(line => line.words().get(2))
      == ["uncertain", "right", "left", "left"]
    expect run_command("compare in --from 0.9 --to 1.9 --min-peak 100") == printed([
      " step  foot    due  foot   in the repeat",
      "1.400  left  2.400  right  missing",
      "2 strikes in the step: 1 missing, 0 late, 0 weak, 0 uncertain",
    ])
  })
}

test "a far cell that isn't a speck changes no foot, and only hides strikes if it changes"
    with scenarios {
  dance = [press(0, 121, 30, 20), press(10, 15, 14), press(30, 35, 1), press(60, 65, 1)]
  (flicker, finding, totals): (Pressure, Str, Str) = each(
    (20, "missing", "1 missing, 0 late, 0 weak, 0 uncertain"),
    (21, "uncertain", "0 missing, 0 late, 0 weak, 1 uncertain"),
  )

  presses = dance[..] + [press(100, 105, 30, flicker)]
  with_recording(sketch.pressed(sketch.strip(31, 6), presses, 120), () => {
    mark_toes("0", 3, 12)
    expect run_command("compare in --from 0.005 --to 0.055 --late-ms 2 --window-ms 5") == printed([
      " step  foot    due  foot   in the repeat",
      "0.030  left  0.080  right  {finding}",
      "2 strikes in the step: {totals}",
    ])
  })
}

// She taps with one foot or the other in every other frame, and her feet are marked between taps.
// The left is in column 3, or in column 1, which touches the cell in column 0.
fn tapping(columns: [Size], pressures: [Pressure], corner_pressure: Pressure) -> Recording {
  end = 20 * columns.size
  var presses: List<Press> = [press(0, end + 1, 0, corner_pressure)], marks = List<Mark>()
  for i, column in columns {
    marks.push(mark(20 * i, if column == 1 { 2 } else { 3 }, 8, toes_mm))
    presses.push(press(20 * i + 10, 20 * i + 20, column, pressures[i]))
  }

  marked(sketch.pressed(sketch.strip(9), presses, end), marks)
}

test "a cell that's pressed throughout adds no fault, and hides none unless it's trodden on" (
  seed: u32,
) {
  var rng = random.new(seed)
  places: List<Size> = each([3, 8], [1, 3, 3, 8, 8, 8])
  columns = List.filled_by(24, _ => places[rng.below(places.size)])
  pressures = List.filled_by(24, _ => Pressure([0, 10, 50, 50][rng.below(4)]))
  (from, to) = (Seconds { time: 5 }, Seconds { time: 205 })
  options = Compare {
    from,
    to,
    repeat: none,
    pace: none,
    find: false,
    search_ms: none,
    late_ms: 10,
    window_ms: 25,
  }

  real = compare.answer(tapping(columns, pressures, 0), options)
  seen = compare.answer(tapping(columns, pressures, 20), options)
  if not places.has(1) { expect seen == real }

  real_lines = real.lines().map(line => line.words().list())
  for line in seen.lines() {
    words = line.words().list()
    if line.starts_with("0.") and not words.has("uncertain") { expect real_lines.has(words) }
  }
}

// ## The end of the recording

test "a late treble that the passage's end cuts short isn't called missing" with scenarios {
  step = [1500, 1600, 1700].map(start => Tap { start, column: 8 })
  repeat = [2560, 2660, 2760].map(start => Tap { start, column: 0 })
  with_recording(sketch.tapped(step + repeat, 4000), () => {
    mark_toes("0", 0, 8)
    expect run_command("compare in --from 1 --to 2").stdout
      .ends_with("0 missing, 3 late, 0 weak, 0 uncertain\n")
    expect run_command("extract in --from 0.5 --to 2.75 --out part").exit_code == 0
    expect run_command("compare part --from 1 --to 2") == printed([
      " step  foot     due  foot  in the repeat",
      "1.500  right  2.500  left  uncertain",
      "3 strikes in the step: 0 missing, 0 late, 0 weak, 1 uncertain",
    ])
  })
}

test "a fault that's far from the end stands, though another strike's window runs past it"
    with scenarios {
  cut: List<(Time, Str)> = [
    (0, ".........."),
    (12, "........#."),
    (16, ".........."),
    (30, "...#......"),
    (34, ".........."),
    (48, "........#."),
    (52, ".........."),
    (90, "........#."),
    (94, ".........."),
    (108, "...#......"),
    (110, ".........."),
    (112, ".........."),
  ]
  with_recording(sketch.timed(cut, noise: 1), () => {
    mark_toes("0", 3, 8)
    expect compare_three("in") == printed([
      " step  foot     due  foot  in the repeat",
      "0.012  right  0.072  left  missing",
      "3 strikes in the step: 1 missing, 0 late, 0 weak, 0 uncertain",
    ])
  })
}

test "a repeat isn't called weak if the passage ends before her weight is on it" with scenarios {
  (rest, right, left) = ("....", ["...5", "...5", "...#"], ["5...", "5...", "#..."])
  with_recording(sketch.drawn([rest] + right + [rest] + left + [rest], frame_ms: 100), () => {
    mark_toes("0", 0, 3)
    expect run_command("compare in --from 0 --to 0.4")
      == printed(["1 strike in the step: 0 missing, 0 late, 0 weak, 0 uncertain"])
    expect run_command("extract in --from 0 --to 0.69 --out part").exit_code == 0
    expect run_command("compare part --from 0 --to 0.4").stdout
      .ends_with("0 missing, 0 late, 0 weak, 1 uncertain\n")
  })
}
