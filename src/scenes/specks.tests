// What `compare --min-peak` does with each kind of speck.
import random
import server/scenarios { CommandResult, run_command }
import ../compare { Compare }
import ../mat { Mat, Pressure, Seconds, Time }
import ../sketch { Press, Tap, brisk, mark, marked, press, square_mat, toes_mm, wide_tap }
import ../strike { Strike }
import ../tracing
import ./terminal { answer, compare_brisk, mark_toes, printed, refused, with_recording }
import ./unseen { corner }

const brisk_times = "--from 0.005 --to 0.060 --repeat 0.065"

// ## Leaving specks out

test "--min-peak is a whole number from 0 to 4294967295" with scenarios {
  with_recording(brisk([], []), () => {
    expect compare_brisk("--from 0.005 --to 0.060 --min-peak 4294967295").exit_code == 0
    for wrong in ["1.5", "-1", "4294967296", "faint"] {
      result = compare_brisk("--from 0.005 --to 0.060 --min-peak {wrong}")
      expect result.exit_code == 2 and result.stdout == "" and result.stderr.contains("--min-peak")
    }
  })
}

test "a speck in the step gets no line, but a peak of exactly --min-peak does" with scenarios {
  with_recording(brisk([34, 70, 113], [10, 50, 94], specks: [(22, 3)]), () => {
    expect compare_brisk("{brisk_times} --min-peak 11") == printed([
      " step  foot     due  foot  in the repeat",
      "0.050  right  0.110  left  late by 3 ms",
      "3 strikes in the step: 0 missing, 1 late, 0 weak, 0 uncertain",
      "specks left out of the step: 1",
    ])
    for option in ["--min-peak 10", "--min-peak 0", ""] {
      expect compare_brisk("{brisk_times} {option}") == printed([
        " step  foot     due  foot   in the repeat",
        "0.022  left   0.082  right  missing",
        "0.050  right  0.110  left   late by 3 ms",
        "4 strikes in the step: 1 missing, 1 late, 0 weak, 0 uncertain",
      ])
    }
  })
}

test "a speck in the repeat doesn't make the tap beside it look weak" with scenarios {
  with_recording(brisk([34, 72, 110], [10, 50, 94], specks: [(70, 3)]), () => {
    mark_toes("0", 3, 8)
    if each(false, true) { expect run_command("index in") == CommandResult {} }
    command = "compare in {brisk_times} --late-ms 2 --window-ms 5"
    expect run_command(command).stdout.contains("weak, at 11% of the force")
    expect run_command("{command} --min-peak 50")
      == printed(["3 strikes in the step: 0 missing, 0 late, 0 weak, 0 uncertain"])
  })
}

test "dust in the repeat doesn't stand in for a tap, or put a missing one in doubt" with scenarios {
  (column, finding) = each((Size(3), "weak"), (Size(5), "uncertain"))
  with_recording(brisk([], [10], specks: [(70, column)]), () => {
    expect compare_brisk(brisk_times).stdout.contains("1 {finding}")
    expect compare_brisk("{brisk_times} --min-peak 50") == printed([
      " step  foot     due  foot  in the repeat",
      "0.010  right  0.070  left  missing",
      "1 strike in the step: 1 missing, 0 late, 0 weak, 0 uncertain",
    ])
  })
}

test "uncertain specks are left out too, but strikes still lists them all" with scenarios {
  with_recording(brisk([40, 80], [20, 100], specks: [(5, 6), (30, 8), (60, 3)]), () => {
    mark_toes("0.008", 3, 8)
    expect compare_brisk("{brisk_times} --min-peak 50") == printed([
      "2 strikes in the step: 0 missing, 0 late, 0 weak, 0 uncertain",
      "specks left out of the step: 2",
    ])
    expect run_command("strikes in") == printed([
      "start    end  foot       cell  peak",
      "0.005  0.006  uncertain  6,0     10",
      "0.020  0.022  right      8,0     90",
      "0.030  0.031  right      8,0     10",
      "0.040  0.042  left       3,0     90",
      "0.060  0.061  left       3,0     10",
      "0.080  0.082  left       3,0     90",
      "0.100  0.102  right      8,0     90",
    ])
  })
}

test "the specks are counted straight after the totals, before any hint" with scenarios {
  with_recording(brisk([], [10], specks: [(22, 3)]), () => {
    expect run_command("compare in {brisk_times} --min-peak 50").stdout.lines().last_items(3) == [
      "1 strike in the step: 0 missing, 0 late, 0 weak, 1 uncertain",
      "specks left out of the step: 1",
      "The feet can't be followed until `steps mark` says where they start.",
    ]
  })
}

// ## With --find

test "--find doesn't count specks among the step's strikes" with scenarios {
  with_recording(brisk([34, 70, 110], [10, 50, 94], specks: [(16, 8), (22, 3), (42, 3)]), () => {
    times = "--from 0.005 --to 0.060 --repeat 0.060 --find"
    expect compare_brisk(times).stderr.contains("has only 3 of 6 on time")
    expect compare_brisk("{times} --min-peak 50") == printed([
      "repeat at 0.065, pace 100.0%, 3 of 3 on time",
      "3 strikes in the step: 0 missing, 0 late, 0 weak, 0 uncertain",
      "specks left out of the step: 3",
    ])
  })
}

test "a step of nothing but specks has no repeat, and none of them is named" with scenarios {
  first: Size = each(8, 6)
  faint: List<(Time, Size)> = [(10, first), (34, 3), (50, 8), (70, 3), (94, 8), (110, 3)]
  with_recording(brisk([], [], specks: faint), () => {
    expect compare_brisk("--from 0.005 --to 0.060 --repeat 0.060 --find --min-peak 50") == refused(
      "no repeat was found: the best fit, at 0.060 s and pace 100.0%, has only 0 of 0 on time"
    )
  })
}

test "a speck isn't said to be inside the step" with scenarios {
  with_recording(brisk([22, 34, 110], [10, 50, 82, 94], specks: [(70, 3)]), () => {
    times = "--from 0.005 --to 0.072 --repeat 0.065 --find"
    expect compare_brisk(times).stderr.contains("the strike at 0.070 s is inside the step")
    expect compare_brisk("{times} --min-peak 50") == printed([
      "repeat at 0.065, pace 100.0%, 3 of 4 on time",
      " step  foot     due  foot  in the repeat",
      "0.010  right  0.070  left  missing",
      "4 strikes in the step: 1 missing, 0 late, 0 weak, 0 uncertain",
      "specks left out of the step: 1",
    ])
  })
}

// ## Dust

test "dust doesn't swap the feet of a faultless dance" with scenarios {
  taps: List<(Time, Size)> = [(1000, 35), (1400, 28), (2000, 28), (2400, 35)]
  dance = taps.flat_map(((start, column)) => wide_tap(start, start + 300, column, 36))
  speck = Press { start: 1100, end: 1110, column: 5, row: 5, pressure: 13 }
  with_recording(sketch.pressed(square_mat, dance + [speck], 3500), () => {
    expect run_command("mark in --at 0 --left 28,36 --right 35,36") == CommandResult {}
    expect run_command("compare in --from 0.9 --to 1.9 --min-peak 100") == printed([
      "2 strikes in the step: 0 missing, 0 late, 0 weak, 0 uncertain",
      "specks left out of the step: 1",
    ])
  })
}

test "dust is under half of --min-peak, and only compare follows the feet without it"
    with scenarios {
  dance = [press(10, 30, 8), press(35, 40, 3), press(60, 80, 3), press(88, 93, 8)]
  with_recording(sketch.pressed(sketch.strip(21, 1), dance + [press(15, 16, 20, 10)], 120), () => {
    mark_toes("0", 3, 8)
    if each(false, true) { expect run_command("index in") == CommandResult {} }
    command = "compare in --from 0.005 --to 0.055 --late-ms 2 --window-ms 5"
    expect run_command("{command} --min-peak 21") == printed([
      " step  foot    due  foot   in the repeat",
      "0.035  left  0.085  right  late by 3 ms",
      "2 strikes in the step: 0 missing, 1 late, 0 weak, 0 uncertain",
      "specks left out of the step: 1",
    ])
    expect run_command("{command} --min-peak 20").stdout.contains("0.035  right")
    expect run_command("strikes in").stdout.lines()[2..4]
      == ["0.015  0.016  left   20,0    10", "0.035  0.040  right  3,0     90"]
  })
}

test "an index's feet are kept for a soft tap, and worked out again once it's dust" with scenarios {
  taps = [press(10, 14, 8), press(30, 31, 8, 10), press(60, 64, 3)]
  var recording = marked(sketch.pressed(sketch.strip(10, 1), taps, 120), [mark(0, 3, 8, toes_mm)])

  // This index wrongly gives the repeat to the right foot.
  recording.set_index(tracing.find_strikes(recording)
    .map(strike => Strike { ..strike, foot: :right }))
  with_recording(recording, () => {
    command = "compare in --from 0.005 --to 0.055 --late-ms 2 --window-ms 5"
    expect run_command("{command} --min-peak 20") == printed([
      " step  foot     due  foot  in the repeat",
      "0.010  right  0.060  left  missing",
      "1 strike in the step: 1 missing, 0 late, 0 weak, 0 uncertain",
      "specks left out of the step: 1",
    ])
    expect run_command("{command} --min-peak 21") == printed([
      "1 strike in the step: 0 missing, 0 late, 0 weak, 0 uncertain",
      "specks left out of the step: 1",
    ])
  })
}

test "dust isn't a third foot, with --find either" with scenarios {
  standing = [press(3, 9, 3), press(3, 9, 8), press(5, 6, 15, 10)]
  step = [press(15, 18, 8), press(22, 25, 8), press(40, 43, 3)]
  repeat = [press(67, 70, 3), press(74, 77, 3, 40), press(92, 95, 8)]
  with_recording(sketch.pressed(sketch.strip(21), standing[..] + step + repeat, 120), () => {
    expect compare_brisk("--from 0.010 --to 0.060 --find --min-peak 30") == printed([
      "repeat at 0.062, pace 100.0%, 3 of 3 on time",
      " step  foot     due  foot  in the repeat",
      "0.022  right  0.074  left  weak, at 44% of the force",
      "3 strikes in the step: 0 missing, 0 late, 1 weak, 0 uncertain",
    ])
  })
}

// What compare says of these taps, or why it refuses. The feet are marked too often to be lost.
fn answer_for(taps: [Tap], options: Compare) -> Text {
  recording =
    marked(sketch.tapped(taps, 4000), List.filled_by(80, i => mark(50 * i, 0, 8, toes_mm)))
  answer(recording, options)
}

test "with its dust left out, a dance gets the answer that it would without it" (seed: u32) {
  var rng = random.new(seed), taps = List<Tap>(), faint = List<Tap>()
  for beat in 0..10 {
    (start, column) = (1000 + 100 * beat, [0, 0, 0, 0, 8, 8, 8, 8, 4][rng.below(9)])
    if rng.below(4) == 0 { continue }
    taps.push(Tap { start, column })
    pressure = u16([100, 100, 100, 50, 0][rng.below(5)])
    taps.push(Tap { start: start + 1000 + rng.below(10), column: 8 - column, pressure })
  }

  // They come between the taps, under either foot or under neither.
  for beat in 0..30 {
    speck = Tap { start: 550 + 100 * beat, column: 4 * rng.below(3), pressure: 24 }
    if rng.below(3) == 0 { faint.push(speck) }
  }

  (from, to, find) = (Seconds { time: 1000 }, Seconds { time: 2000 }, each(false, true))
  options = Compare { from, to, repeat: none, pace: none, find, search_ms: none, late_ms: 5 }
  var expected = answer_for(taps, options)
  count = faint.count(speck => 1000 <= speck.start < 2000)
  if count > 0 and expected.contains(" in the step: ") {
    expected.add("specks left out of the step: {count}\n")
  }

  expect answer_for(taps + faint, Compare { ..options, min_peak: 50 }) == expected
}

// Whether they're part of one continuous contact.
fn Press.meets(self, other: Press) -> Bool {
  (@column - other.column).abs() <= 1
    and (@row - other.row).abs() <= 1
    and @start <= other.end
    and other.start <= @end
}

test "dust never changes a finding or a found timing, wherever and whenever it lands" (seed: u32) {
  // Her repeat may be late, soft or missing, and something may lie in the corner.
  var rng = random.new(seed), dance = List<Press>()
  for beat in 0..5 {
    (start, length, column) = (100 + 40 * beat, 5 + rng.below(50), [3, 8][rng.below(2)])
    again = start + 200 + [0, 0, 0, 8][rng.below(4)]
    pressure = Pressure([200, 200, 200, 120, 60, 0][rng.below(6)])
    dance.push(press(start, start + length, column, 200))
    dance.push(press(again, again + length, 11 - column, pressure))
  }

  if rng.below(3) == 0 { dance.push(Press { ..press(0, 601, 19, 200), row: 2 }) }

  // Some of it lies for a long time, or from the first frame, and some joins up.
  var faint = List<Press>()
  for _ in 0..1 + rng.below(12) {
    start = max(rng.below(600) - 50, 0)
    end = min(start + 1 + rng.below([5, 300][rng.below(2)]), 600)
    speck = Press { ..press(start, end, rng.below(20), u16(1 + rng.below(4))), row: rng.below(3) }
    if not dance.any(tap => tap.meets(speck)) { faint.push(speck) }
  }

  marks = [0, 1 + rng.below(600)].map(time => mark(time, 3, 8, toes_mm))
  (mark_count, has_index) = (1 + rng.below(2), each(false, true))
  (from, to, find) = (Seconds { time: 90 }, Seconds { time: 290 }, each(false, true))
  rough = Compare { from, to, repeat: none, pace: none, find, search_ms: none }
  options = Compare { ..rough, late_ms: 5, window_ms: 15, min_peak: 100 }
  answers = [faint, faint.map(speck => Press { ..speck, pressure: 0 })].map(specks => {
    var recording = sketch.pressed(Mat { ..sketch.strip(20), rows: 3 }, dance + specks, 600)
    recording.set_marks(marks[..mark_count])
    if has_index { recording.set_index(tracing.find_strikes(recording)) }
    answer(recording, options).cut_text("specks left out").0 + ""
  })

  expect answers[0] == answers[1]
}

// ## Soft taps

test "a soft tap of half of --min-peak isn't called missing, unless it's on the wrong foot"
    with scenarios {
  step = [press(10, 13, 8), press(25, 28, 3), press(40, 43, 8)]
  repeat = [press(60, 63, 3, 40), press(75, 78, 8, 30), press(90, 93, 8, 40)]
  with_recording(sketch.pressed(sketch.strip(14, 2), step[..] + repeat, 120), () => {
    expect compare_brisk("--from 0.005 --to 0.055 --min-peak 80") == printed([
      " step  foot     due  foot   in the repeat",
      "0.010  right  0.060  left   uncertain",
      "0.025  left   0.075  right  missing",
      "0.040  right  0.090  left   missing",
      "3 strikes in the step: 2 missing, 0 late, 0 weak, 1 uncertain",
    ])
  })
}

test "a soft tap puts a late strike in doubt if it's nearer, but not one that looks right"
    with scenarios {
  taps: List<(Time, Size)> = [(8, 8), (28, 3), (48, 8), (72, 3), (88, 8), (111, 3)]
  soft = [press(68, 70, 3, 40), press(92, 94, 8, 40), press(103, 105, 3, 40)]
  dance = taps.map(((start, column)) => press(start, start + 2, column)) + soft
  with_recording(sketch.pressed(sketch.strip(14), dance, 127), () => {
    mark_toes("0", 3, 8)
    expect run_command("compare in {brisk_times} --late-ms 2 --window-ms 6 --min-peak 45")
      == printed([
        " step  foot     due  foot  in the repeat",
        "0.008  right  0.068  left  uncertain",
        "0.048  right  0.108  left  late by 3 ms",
        "3 strikes in the step: 0 missing, 1 late, 0 weak, 1 uncertain",
      ])
  })
}

test "a speck that isn't dust can still lose the feet" with scenarios {
  // She stands on both feet, so it would take a third.
  stance: List<(Time, Str)> = [
    (0, ".............."),
    (2, "...i....i....."),
    (6, "...i....i....a"),
    (7, "...i....i....."),
    (8, ".............."),
    (10, "........i....."),
    (12, ".............."),
    (126, ".............."),
  ]
  with_recording(sketch.timed(stance), () => {
    expect compare_brisk("{brisk_times} --min-peak 21").stdout.contains("1 missing")
    expect compare_brisk("{brisk_times} --min-peak 20").stdout.contains("0 weak, 1 uncertain")
    mark_toes("0.009", 3, 8)
    expect compare_brisk("{brisk_times} --min-peak 20").stdout.contains("1 missing")
  })
}

// ## Specks that are still down at the end

test "a repeat isn't called missing if the passage ends while it's still a speck" with scenarios {
  (rest, right, left) = ("....", ["...5", "...5", "...#"], ["5...", "5...", "#..."])
  with_recording(sketch.drawn([rest] + right + [rest] + left + [rest], frame_ms: 100), () => {
    mark_toes("0", 0, 3)
    expect run_command("compare in --from 0 --to 0.4 --min-peak 10")
      == printed(["1 strike in the step: 0 missing, 0 late, 0 weak, 0 uncertain"])
    expect run_command("extract in --from 0 --to 0.69 --out part").exit_code == 0
    expect run_command("compare part --from 0 --to 0.4 --min-peak 10").stdout
      .ends_with("0 missing, 0 late, 0 weak, 1 uncertain\n")
  })
}

test "a speck that's stuck or flickers leaves every fault standing" with scenarios {
  flicker: List<(Time, Str)> = [(4, each("b.........", "c.........")), (6, "b.........")]
  dance = corner.map(((time, drawing)) => (time, if time == 108 { "b..d......" } else { drawing }))
  with_recording(sketch.timed(dance[..1] + flicker + dance[1..]), () => {
    mark_toes("0", 3, 8)
    options = "--from 0.01 --to 0.056 --repeat 0.07 --late-ms 4 --window-ms 8 --min-peak 40"
    expect run_command("compare in {options} --weak-percent 90").stdout
      .ends_with("3 strikes in the step: 1 missing, 1 late, 1 weak, 0 uncertain\n")
  })
}

test "a tap that lands against a speck makes it a strike, which may hide the repeat"
    with scenarios {
  trodden: List<(Time, Str)> = [
    (0, "b........."),
    (20, "b.......#."),
    (24, "b........."),
    (70, "b#........"),
    (74, "b........."),
    (120, "b........."),
  ]
  with_recording(sketch.timed(trodden), () => {
    mark_toes("0", 3, 8)
    expect run_command(
      "compare in --from 0.01 --to 0.04 --repeat 0.06 --window-ms 31 --min-peak 50"
    ).stdout.ends_with("1 strike in the step: 0 missing, 0 late, 0 weak, 1 uncertain\n")
  })
}
