// These tests run the real main on a simulated machine.
import random
import server/scenarios {
  CommandResult, check_all_or_nothing, check_concurrent, read_file_bytes, run_command, write_file,
}
import ./mat { Mat, Pressure, Time }
import ./scenes/terminal {
  answer, compare_brisk, mark_feet, mark_toes, printed, refused, saved, with_recording,
}
import ./scenes/unseen { corner }
import ./sketch { Press, Tap, brisk, mark, marked, press, square_mat, toes_mm, wide_tap }

test "info describes a recording" with scenarios {
  with_recording(sketch.drawn(["1../...", "12./..."]), () => {
    expect run_command("info in") == printed([
      "mat     3 by 2 cells of 50 mm, noise up to 0",
      "time    0.000 to 0.010 s",
      "frames  2, 1 of them full",
      "index   none",
    ])
  })
}

test "a file that can't be read is refused" with scenarios {
  recording = sketch.drawn(["1.", "12"])
  with_recording(recording, () => {
    write_file("cut", file_format.encode(recording)[..12])
    write_file("text", "hello")
    expect run_command("info x") == refused("\"x\": no such file or folder")
    expect run_command("info cut")
      == refused("can't read the recording: it's damaged or incomplete: the checksum is wrong")
    expect run_command("info text")
      == refused("can't read the recording: it isn't a mat recording in version 1 of the format")
    expect run_command("info").exit_code == 2
  })
}

test "frame shows the rebuilt pressures and their contacts" with scenarios {
  with_recording(
    sketch.drawn(["...../.....", ".9.../.....", ".9..1/.3..2", "...../....."], 1),
    () => {
      expect run_command("frame in --at 0.025") == printed([
        "    1  2  4",
        "0:  9  .  1",
        "1:  3  .  2",
        "contact at 1,0: 2 cells, force 12",
        "contact at 4,1: 1 cell, force 2",
      ])
      expect run_command("frame in --at 0") == printed(["no pressure"])
      expect run_command("frame in --at 0.031")
        == refused("the recording runs from 0.000 to 0.030 s, and doesn't have 0.031 s")
      expect run_command("frame in --at soon").exit_code == 2
    },
  )
}

test "strikes lists each continuous contact once, with its foot once there's a mark"
    with scenarios {
  with_recording(sketch.drawn(["......", "3.....", "45...2", ".....1"]), () => {
    expect run_command("strikes in") == printed([
      "start    end  foot       cell  peak",
      "0.010  0.030  uncertain  0,0      9",
      "0.020      -  uncertain  5,0      2",
    ])
    expect run_command("mark in --at 0 --left 0,0 --right 5,0") == CommandResult {}
    expect run_command("strikes in") == printed([
      "start    end  foot   cell  peak",
      "0.010  0.030  left   0,0      9",
      "0.020      -  right  5,0      2",
    ])
  })
}

test "marks are kept in order, and can be replaced and removed" with scenarios {
  with_recording(sketch.drawn(["...", "...", "..."]), () => {
    expect run_command("mark in --at 0.02 --left 0,0 --right 1,0") == CommandResult {}
    expect run_command("mark in --at 0.01 --left 0,0 --right 1,0") == CommandResult {}
    expect run_command("mark in --at 0 --left 0,0 --right 2,0") == CommandResult {}
    expect run_command("mark in --at 0.02 --left 2,0 --right 1,0 --span-mm 90") == CommandResult {}
    expect run_command("unmark in --at 0.01") == CommandResult {}
    expect run_command("info in").stdout.lines().filter(line => line.starts_with("mark")) == [
      "mark    0.000 s: left at 0,0, right at 2,0, span 250 mm",
      "mark    0.020 s: left at 2,0, right at 1,0, span 90 mm",
    ]
  })
}

test "a mark that can't be made leaves the file alone" with scenarios {
  recording = sketch.drawn(["...", "..."])
  with_recording(recording, () => {
    misplaced = refused("a mark needs two different cells on the mat, and a time in the recording")
    expect run_command("mark in --at 0 --left 0,0 --right 0,0") == misplaced
    expect run_command("mark in --at 0 --left 0,0 --right 3,0") == misplaced
    expect run_command("mark in --at 1 --left 0,0 --right 1,0")
      == refused("the recording runs from 0.000 to 0.010 s, and doesn't have 1.000 s")
    expect run_command("unmark in --at 0") == refused("there's no mark at 0.000 s")
    expect run_command("unmark x --at 0") == refused("\"x\": no such file or folder")
    expect read_file_bytes("in") == file_format.encode(recording) and read_file_bytes("x") is none
  })
}

test "index adds the strikes to the file, and they follow later marks" with scenarios {
  recording = sketch.drawn(["1...1", "1....", "1...1"])
  with_recording(recording, () => {
    listed = run_command("strikes in")
    expect run_command("index in") == CommandResult {}
    expect run_command("strikes in") == listed
    expect run_command("info in").stdout.ends_with("index   3 strikes\n")
    expect saved("in").frames == recording.frames

    once = read_file_bytes("in")
    expect run_command("index in") == CommandResult {} and read_file_bytes("in") == once

    expect run_command("mark in --at 0 --left 0,0 --right 4,0") == CommandResult {}
    expect saved("in").index is some(strikes)
      and strikes.map(strike => strike.foot) == [:left, :right, :right]
    expect run_command("unmark in --at 0") == CommandResult {} and read_file_bytes("in") == once
  })
}

test "strikes reads the index, and doesn't play the frames again" with scenarios {
  var recording = sketch.drawn(["1", "."])
  recording.set_index([])
  with_recording(recording, () => {
    expect run_command("strikes in") == printed(["start  end  foot  cell  peak"])
  })
}

// A step from 1 s to 2 s, and then its repeat. The left foot is in column 0 and the right in 8.
fn flawed_dance() -> Recording {
  step = [(1100, 8), (1200, 8), (1300, 8), (1500, 0), (1700, 8), (1900, 0)]
  repeat = [
    Tap { start: 2100, column: 0 },
    Tap { start: 2345, column: 0, pressure: 55 },
    Tap { start: 2560, column: 8 },
    Tap { start: 2690, column: 0, pressure: 69 },
    Tap { start: 2900, column: 4 },
  ]
  sketch.tapped(step.map(((start, column)) => Tap { start, column }) + repeat, 4000)
}

test "compare lists the missing, late, weak and uncertain strikes" with scenarios {
  with_recording(flawed_dance(), () => {
    mark_feet("0", 0, 8)
    if each(false, true) { expect run_command("index in") == CommandResult {} }
    expect run_command("compare in --from 1 --to 2") == printed([
      " step  foot     due  foot   in the repeat",
      "1.200  right  2.200  left   missing",
      "1.300  right  2.300  left   late by 45 ms, and weak, at 55% of the force",
      "1.500  left   2.500  right  late by 60 ms",
      "1.700  right  2.700  left   weak, at 69% of the force",
      "1.900  left   2.900  right  uncertain",
      "6 strikes in the step: 1 missing, 2 late, 2 weak, 1 uncertain",
    ])
    expect run_command("compare in --from 1.3 --to 1.8 --repeat 2.3 --late-ms 60 --weak-percent 55")
      == printed(["3 strikes in the step: 0 missing, 0 late, 0 weak, 0 uncertain"])
    expect run_command("compare in --from 1.4 --to 1.6 --repeat 2.4 --window-ms 59").stdout
      .ends_with("1 missing, 0 late, 0 weak, 0 uncertain\n")
  })
}

test "compare finds no fault until the feet are marked" with scenarios {
  with_recording(flawed_dance(), () => {
    expect run_command("compare in --from 1 --to 2").stdout.lines().last_items(2) == [
      "6 strikes in the step: 0 missing, 0 late, 0 weak, 6 uncertain",
      "The feet can't be followed until `steps mark` says where they start.",
    ]
  })
}

test "a stamp isn't weak because its arch comes down a frame after its heel and toe"
    with scenarios {
  rest = "..........."
  stamps = [
    rest,
    "........919",
    "........313",
    rest,
    rest,
    "9.9........",
    "313........",
    rest,
    rest,
  ]
  with_recording(sketch.drawn(stamps, frame_ms: 100), () => {
    mark_feet("0", 1, 9)
    expect run_command("compare in --from 0 --to 0.4")
      == printed(["1 strike in the step: 0 missing, 0 late, 0 weak, 0 uncertain"])
  })
}

test "--pace stretches the due times" with scenarios {
  with_recording(brisk([17, 47, 66, 93], [7, 32, 80], weak: [93]), () => {
    expect compare_brisk("--from 0.002 --to 0.052 --repeat 0.060 --pace 110") == printed([
      " step  foot     due  foot   in the repeat",
      "0.017  left   0.077  right  late by 3 ms",
      "0.032  right  0.093  left   weak, at 40% of the force",
      "0.047  left   0.110  right  missing",
      "4 strikes in the step: 1 missing, 1 late, 1 weak, 0 uncertain",
    ])

    // The check for overlap ignores the pace.
    expect compare_brisk("--from 0.06 --to 0.1 --repeat 0.02 --pace 200").exit_code == 0
  })
}

const brisk_times = "--from 0.005 --to 0.060 --repeat 0.065"

test "a speck in the step gets no line, but a peak of exactly --min-peak does" with scenarios {
  with_recording(brisk([34, 70, 113], [10, 50, 94], specks: [(22, 3)]), () => {
    expect compare_brisk("{brisk_times} --min-peak 11") == printed([
      " step  foot     due  foot  in the repeat",
      "0.050  right  0.110  left  late by 3 ms",
      "3 strikes in the step: 0 missing, 1 late, 0 weak, 0 uncertain",
      "specks left out of the step: 1",
    ])
    for option in ["--min-peak 10", "--min-peak 0", ""] {
      expect compare_brisk("{brisk_times} {option}") == printed([
        " step  foot     due  foot   in the repeat",
        "0.022  left   0.082  right  missing",
        "0.050  right  0.110  left   late by 3 ms",
        "4 strikes in the step: 1 missing, 1 late, 0 weak, 0 uncertain",
      ])
    }
  })
}

test "a speck in the repeat doesn't make the tap beside it look weak" with scenarios {
  with_recording(brisk([34, 72, 110], [10, 50, 94], specks: [(70, 3)]), () => {
    mark_toes("0", 3, 8)
    if each(false, true) { expect run_command("index in") == CommandResult {} }
    command = "compare in {brisk_times} --late-ms 2 --window-ms 5"
    expect run_command(command).stdout.contains("weak, at 11% of the force")
    expect run_command("{command} --min-peak 50")
      == printed(["3 strikes in the step: 0 missing, 0 late, 0 weak, 0 uncertain"])
  })
}

test "nor does it stand in for a tap, or put a missing one in doubt" with scenarios {
  (column, finding) = each((Size(3), "weak"), (Size(5), "uncertain"))
  with_recording(brisk([], [10], specks: [(70, column)]), () => {
    expect compare_brisk(brisk_times).stdout.contains("1 {finding}")
    expect compare_brisk("{brisk_times} --min-peak 50") == printed([
      " step  foot     due  foot  in the repeat",
      "0.010  right  0.070  left  missing",
      "1 strike in the step: 1 missing, 0 late, 0 weak, 0 uncertain",
    ])
  })
}

test "uncertain specks are left out too, but strikes still lists them all" with scenarios {
  with_recording(brisk([40, 80], [20, 100], specks: [(5, 6), (30, 8), (60, 3)]), () => {
    mark_toes("0.008", 3, 8)
    expect compare_brisk("{brisk_times} --min-peak 50") == printed([
      "2 strikes in the step: 0 missing, 0 late, 0 weak, 0 uncertain",
      "specks left out of the step: 2",
    ])
    expect run_command("strikes in") == printed([
      "start    end  foot       cell  peak",
      "0.005  0.006  uncertain  6,0     10",
      "0.020  0.022  right      8,0     90",
      "0.030  0.031  right      8,0     10",
      "0.040  0.042  left       3,0     90",
      "0.060  0.061  left       3,0     10",
      "0.080  0.082  left       3,0     90",
      "0.100  0.102  right      8,0     90",
    ])
  })
}

test "--find doesn't count specks among the step's strikes" with scenarios {
  with_recording(brisk([34, 70, 110], [10, 50, 94], specks: [(16, 8), (22, 3), (42, 3)]), () => {
    times = "--from 0.005 --to 0.060 --repeat 0.060 --find"
    expect compare_brisk(times).stderr.contains("has only 3 of 6 on time")
    expect compare_brisk("{times} --min-peak 50") == printed([
      "repeat at 0.065, pace 100.0%, 3 of 3 on time",
      "3 strikes in the step: 0 missing, 0 late, 0 weak, 0 uncertain",
      "specks left out of the step: 3",
    ])
  })
}

test "a step of nothing but specks has no repeat, and none of them is named" with scenarios {
  first: Size = each(8, 6)
  faint: List<(Time, Size)> = [(10, first), (34, 3), (50, 8), (70, 3), (94, 8), (110, 3)]
  with_recording(brisk([], [], specks: faint), () => {
    expect compare_brisk("--from 0.005 --to 0.060 --repeat 0.060 --find --min-peak 50") == refused(
      "no repeat was found: the best fit, at 0.060 s and pace 100.0%, has only 0 of 0 on time"
    )
  })
}

test "a speck isn't said to be inside the step" with scenarios {
  with_recording(brisk([22, 34, 110], [10, 50, 82, 94], specks: [(70, 3)]), () => {
    times = "--from 0.005 --to 0.072 --repeat 0.065 --find"
    expect compare_brisk(times).stderr.contains("the strike at 0.070 s is inside the step")
    expect compare_brisk("{times} --min-peak 50") == printed([
      "repeat at 0.065, pace 100.0%, 3 of 4 on time",
      " step  foot     due  foot  in the repeat",
      "0.010  right  0.070  left  missing",
      "4 strikes in the step: 1 missing, 0 late, 0 weak, 0 uncertain",
      "specks left out of the step: 1",
    ])
  })
}

test "a speck that's stuck or flickers leaves every fault standing" with scenarios {
  flicker: List<(Time, Str)> = [(4, each("b.........", "c.........")), (6, "b.........")]
  dance = corner.map(((time, drawing)) => (time, if time == 108 { "b..d......" } else { drawing }))
  with_recording(sketch.timed(dance[..1] + flicker + dance[1..]), () => {
    mark_toes("0", 3, 8)
    options = "--from 0.01 --to 0.056 --repeat 0.07 --late-ms 4 --window-ms 8 --min-peak 40"
    expect run_command("compare in {options} --weak-percent 90").stdout
      .ends_with("3 strikes in the step: 1 missing, 1 late, 1 weak, 0 uncertain\n")
  })
}

test "a tap that lands against a speck makes it a strike, which may hide the repeat"
    with scenarios {
  trodden: List<(Time, Str)> = [
    (0, "b........."),
    (20, "b.......#."),
    (24, "b........."),
    (70, "b#........"),
    (74, "b........."),
    (120, "b........."),
  ]
  with_recording(sketch.timed(trodden), () => {
    mark_toes("0", 3, 8)
    expect run_command(
      "compare in --from 0.01 --to 0.04 --repeat 0.06 --window-ms 31 --min-peak 50"
    ).stdout.ends_with("1 strike in the step: 0 missing, 0 late, 0 weak, 1 uncertain\n")
  })
}

test "the specks are counted straight after the totals, before any hint" with scenarios {
  with_recording(brisk([], [10], specks: [(22, 3)]), () => {
    expect run_command("compare in {brisk_times} --min-peak 50").stdout.lines().last_items(3) == [
      "1 strike in the step: 0 missing, 0 late, 0 weak, 1 uncertain",
      "specks left out of the step: 1",
      "The feet can't be followed until `steps mark` says where they start.",
    ]
  })
}

// What compare says of these taps, or why it refuses. The feet are marked too often to be lost.
fn answer_for(taps: [Tap], options: Compare) -> Text {
  recording =
    marked(sketch.tapped(taps, 4000), List.filled_by(80, i => mark(50 * i, 0, 8, toes_mm)))
  answer(recording, options)
}

test "with its dust left out, a dance gets the answer that it would without it" (seed: u32) {
  var rng = random.new(seed), taps = List<Tap>(), faint = List<Tap>()
  for beat in 0..10 {
    (start, column) = (1000 + 100 * beat, [0, 0, 0, 0, 8, 8, 8, 8, 4][rng.below(9)])
    if rng.below(4) == 0 { continue }
    taps.push(Tap { start, column })
    pressure = u16([100, 100, 100, 50, 0][rng.below(5)])
    taps.push(Tap { start: start + 1000 + rng.below(10), column: 8 - column, pressure })
  }

  // They come between the taps, under either foot or under neither.
  for beat in 0..30 {
    speck = Tap { start: 550 + 100 * beat, column: 4 * rng.below(3), pressure: 24 }
    if rng.below(3) == 0 { faint.push(speck) }
  }

  (from, to, find) = (Seconds { time: 1000 }, Seconds { time: 2000 }, each(false, true))
  options = Compare { from, to, repeat: none, pace: none, find, search_ms: none, late_ms: 5 }
  var expected = answer_for(taps, options)
  count = faint.count(speck => 1000 <= speck.start < 2000)
  if count > 0 and expected.contains(" in the step: ") {
    expected.add("specks left out of the step: {count}\n")
  }

  expect answer_for(taps + faint, Compare { ..options, min_peak: 50 }) == expected
}

test "a repeat isn't called missing if the passage ends while it's still a speck" with scenarios {
  (rest, right, left) = ("....", ["...5", "...5", "...#"], ["5...", "5...", "#..."])
  with_recording(sketch.drawn([rest] + right + [rest] + left + [rest], frame_ms: 100), () => {
    mark_toes("0", 0, 3)
    expect run_command("compare in --from 0 --to 0.4 --min-peak 10")
      == printed(["1 strike in the step: 0 missing, 0 late, 0 weak, 0 uncertain"])
    expect run_command("extract in --from 0 --to 0.69 --out part").exit_code == 0
    expect run_command("compare part --from 0 --to 0.4 --min-peak 10").stdout
      .ends_with("0 missing, 0 late, 0 weak, 1 uncertain\n")
  })
}

test "a speck that isn't dust can still lose the feet" with scenarios {
  // She stands on both feet, so it would take a third.
  stance: List<(Time, Str)> = [
    (0, ".............."),
    (2, "...i....i....."),
    (6, "...i....i....a"),
    (7, "...i....i....."),
    (8, ".............."),
    (10, "........i....."),
    (12, ".............."),
    (126, ".............."),
  ]
  with_recording(sketch.timed(stance), () => {
    expect compare_brisk("{brisk_times} --min-peak 21").stdout.contains("1 missing")
    expect compare_brisk("{brisk_times} --min-peak 20").stdout.contains("0 weak, 1 uncertain")
    mark_toes("0.009", 3, 8)
    expect compare_brisk("{brisk_times} --min-peak 20").stdout.contains("1 missing")
  })
}

test "dust doesn't swap the feet of a faultless dance" with scenarios {
  taps: List<(Time, Size)> = [(1000, 35), (1400, 28), (2000, 28), (2400, 35)]
  dance = taps.flat_map(((start, column)) => wide_tap(start, start + 300, column, 36))
  speck = Press { start: 1100, end: 1110, column: 5, row: 5, pressure: 13 }
  with_recording(sketch.pressed(square_mat, dance + [speck], 3500), () => {
    expect run_command("mark in --at 0 --left 28,36 --right 35,36") == CommandResult {}
    expect run_command("compare in --from 0.9 --to 1.9 --min-peak 100") == printed([
      "2 strikes in the step: 0 missing, 0 late, 0 weak, 0 uncertain",
      "specks left out of the step: 1",
    ])
  })
}

test "dust is under half of --min-peak, and only compare follows the feet without it"
    with scenarios {
  dance = [press(10, 30, 8), press(35, 40, 3), press(60, 80, 3), press(88, 93, 8)]
  with_recording(sketch.pressed(sketch.strip(21, 1), dance + [press(15, 16, 20, 10)], 120), () => {
    mark_toes("0", 3, 8)
    if each(false, true) { expect run_command("index in") == CommandResult {} }
    command = "compare in --from 0.005 --to 0.055 --late-ms 2 --window-ms 5"
    expect run_command("{command} --min-peak 21") == printed([
      " step  foot    due  foot   in the repeat",
      "0.035  left  0.085  right  late by 3 ms",
      "2 strikes in the step: 0 missing, 1 late, 0 weak, 0 uncertain",
      "specks left out of the step: 1",
    ])
    expect run_command("{command} --min-peak 20").stdout.contains("0.035  right")
    expect run_command("strikes in").stdout.lines()[2..4]
      == ["0.015  0.016  left   20,0    10", "0.035  0.040  right  3,0     90"]
  })
}

test "dust isn't a third foot, with --find either" with scenarios {
  standing = [press(3, 9, 3), press(3, 9, 8), press(5, 6, 15, 10)]
  step = [press(15, 18, 8), press(22, 25, 8), press(40, 43, 3)]
  repeat = [press(67, 70, 3), press(74, 77, 3, 40), press(92, 95, 8)]
  with_recording(sketch.pressed(sketch.strip(21), standing[..] + step + repeat, 120), () => {
    expect compare_brisk("--from 0.010 --to 0.060 --find --min-peak 30") == printed([
      "repeat at 0.062, pace 100.0%, 3 of 3 on time",
      " step  foot     due  foot  in the repeat",
      "0.022  right  0.074  left  weak, at 44% of the force",
      "3 strikes in the step: 0 missing, 0 late, 1 weak, 0 uncertain",
    ])
  })
}

// Whether they're part of one continuous contact.
fn Press.meets(self, other: Press) -> Bool {
  (@column - other.column).abs() <= 1
    and (@row - other.row).abs() <= 1
    and @start <= other.end
    and other.start <= @end
}

test "dust never changes a finding or a found timing, wherever and whenever it lands" (seed: u32) {
  // Her repeat may be late, soft or missing, and something may lie in the corner.
  var rng = random.new(seed), dance = List<Press>()
  for beat in 0..5 {
    (start, length, column) = (100 + 40 * beat, 5 + rng.below(50), [3, 8][rng.below(2)])
    again = start + 200 + [0, 0, 0, 8][rng.below(4)]
    pressure = Pressure([200, 200, 200, 120, 60, 0][rng.below(6)])
    dance.push(press(start, start + length, column, 200))
    dance.push(press(again, again + length, 11 - column, pressure))
  }

  if rng.below(3) == 0 { dance.push(Press { ..press(0, 601, 19, 200), row: 2 }) }

  // Some of it lies for a long time, or from the first frame, and some joins up.
  var faint = List<Press>()
  for _ in 0..1 + rng.below(12) {
    start = max(rng.below(600) - 50, 0)
    end = min(start + 1 + rng.below([5, 300][rng.below(2)]), 600)
    speck = Press { ..press(start, end, rng.below(20), u16(1 + rng.below(4))), row: rng.below(3) }
    if not dance.any(tap => tap.meets(speck)) { faint.push(speck) }
  }

  marks = [0, 1 + rng.below(600)].map(time => mark(time, 3, 8, toes_mm))
  (mark_count, has_index) = (1 + rng.below(2), each(false, true))
  (from, to, find) = (Seconds { time: 90 }, Seconds { time: 290 }, each(false, true))
  rough = Compare { from, to, repeat: none, pace: none, find, search_ms: none }
  options = Compare { ..rough, late_ms: 5, window_ms: 15, min_peak: 100 }
  answers = [faint, faint.map(speck => Press { ..speck, pressure: 0 })].map(specks => {
    var recording = sketch.pressed(Mat { ..sketch.strip(20), rows: 3 }, dance + specks, 600)
    recording.set_marks(marks[..mark_count])
    if has_index { recording.set_index(tracing.find_strikes(recording)) }
    answer(recording, options).cut_text("specks left out").0 + ""
  })

  expect answers[0] == answers[1]
}

test "a soft tap of half of --min-peak isn't called missing, unless it's on the wrong foot"
    with scenarios {
  step = [press(10, 13, 8), press(25, 28, 3), press(40, 43, 8)]
  repeat = [press(60, 63, 3, 40), press(75, 78, 8, 30), press(90, 93, 8, 40)]
  with_recording(sketch.pressed(sketch.strip(14, 2), step[..] + repeat, 120), () => {
    expect compare_brisk("--from 0.005 --to 0.055 --min-peak 80") == printed([
      " step  foot     due  foot   in the repeat",
      "0.010  right  0.060  left   uncertain",
      "0.025  left   0.075  right  missing",
      "0.040  right  0.090  left   missing",
      "3 strikes in the step: 2 missing, 0 late, 0 weak, 1 uncertain",
    ])
  })
}

test "a soft tap puts a late strike in doubt if it's nearer, but not one that looks right"
    with scenarios {
  taps: List<(Time, Size)> = [(8, 8), (28, 3), (48, 8), (72, 3), (88, 8), (111, 3)]
  soft = [press(68, 70, 3, 40), press(92, 94, 8, 40), press(103, 105, 3, 40)]
  dance = taps.map(((start, column)) => press(start, start + 2, column)) + soft
  with_recording(sketch.pressed(sketch.strip(14), dance, 127), () => {
    mark_toes("0", 3, 8)
    expect run_command("compare in {brisk_times} --late-ms 2 --window-ms 6 --min-peak 45")
      == printed([
        " step  foot     due  foot  in the repeat",
        "0.008  right  0.068  left  uncertain",
        "0.048  right  0.108  left  late by 3 ms",
        "3 strikes in the step: 0 missing, 1 late, 0 weak, 1 uncertain",
      ])
  })
}

test "--min-peak is a whole number from 0 to 4294967295" with scenarios {
  with_recording(brisk([], []), () => {
    expect compare_brisk("--from 0.005 --to 0.060 --min-peak 4294967295").exit_code == 0
    for wrong in ["1.5", "-1", "4294967296", "faint"] {
      result = compare_brisk("--from 0.005 --to 0.060 --min-peak {wrong}")
      expect result.exit_code == 2 and result.stdout == "" and result.stderr.contains("--min-peak")
    }
  })
}

table Mistake    | arguments: Str                             | message: Str {
  backward       | "--from 2 --to 2"                          | "--from has to be before --to"
  overlap_after  | "--from 1 --to 2 --repeat 1.999"           | "the repeat overlaps the step"
  overlap_before | "--from 1 --to 2 --repeat 0.001"           | "the repeat overlaps the step"
  overlap_paced  | "--from 1 --to 2 --repeat 0.001 --pace 50" | "the repeat overlaps the step"
  too_fast       | "--from 1 --to 2 --pace 49.9"              | "from 50 to 200"
  too_slow       | "--from 1 --to 2 --pace 200.1"             | "from 50 to 200"
  too_exact      | "--from 1 --to 2 --pace 100.25"            | "one decimal at most"
  idle_reach     | "--from 1 --to 2 --search-ms 0"            | "--search-ms needs --find"
  long_reach     | "--from 1 --to 2 --find --search-ms 30001" | "--search-ms"
  long_step      | "--from 1 --to 61.001 --find"              | "over 60 s"
  never_late     | "--from 1 --to 2 --late-ms 150"            | "--late-ms has to be less than"
}

test "compare refuses times that make no sense" with scenarios {
  with_recording(flawed_dance(), () => {
    for mistake in Mistake.all {
      result = run_command("compare in {mistake.arguments}")
      expect result.exit_code == 2 and result.stderr.contains(mistake.message)
    }

    expect run_command("compare in --from 1 --to 2 --repeat 5")
      == refused("the recording runs from 0.000 to 4.000 s, and doesn't have 5.000 s")
  })
}

test "extract saves a passage, and never replaces a file" with scenarios {
  recording = sketch.drawn(["1..", "12.", "123", ".23"])
  with_recording(recording, () => {
    expect run_command("extract in --from 0.015 --to 0.025 --out part") == printed([
      "mat     3 by 1 cells of 50 mm, noise up to 0",
      "time    0.015 to 0.025 s",
      "frames  3, 1 of them full",
      "index   none",
    ])
    for time in ["0.015", "0.02", "0.025"] {
      expect run_command("frame part --at {time}") == run_command("frame in --at {time}")
    }

    expect run_command("extract in --from 0 --to 0.01 --out in")
      == refused("\"in\": it already exists")
    expect run_command("extract in --from 0 --to 0.031 --out long")
      == refused("the recording runs from 0.000 to 0.030 s, and doesn't have 0.031 s")
    expect run_command("extract in --from 0.01 --to 0 --out backward").exit_code == 2
    expect saved("in") == recording and read_file_bytes("long") is none
  })
}

table Writer  | arguments: Str {
  first_mark  | "mark in --at 0 --left 0,0 --right 2,0"
  second_mark | "mark in --at 0.01 --left 2,0 --right 0,0"
  index       | "index in"
  extract     | "extract in --from 0 --to 0.005 --out part"
}

test "whatever fails, the file is the old one or the new one" with scenarios {
  writer = each(Writer.all)
  with_recording(sketch.drawn(["1.1", "1.."]), () => check_all_or_nothing(writer.arguments))
}

test "two changes at once act as if one ran after the other" with scenarios {
  (first, second) = (each(Writer.all), each(Writer.all))
  with_recording(
    sketch.drawn(["1.1", "1.."]),
    () => check_concurrent(first.arguments, second.arguments),
  )
}
