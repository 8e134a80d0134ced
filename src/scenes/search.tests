// How `compare --find` finds the repeat, and when it refuses to.
import random
import server/scenarios { CommandResult, run_command }
import ../compare { Compare }
import ../mat { Seconds, Time }
import ../pace { Pace }
import ../passage
import ../recording { Recording }
import ../search { Refusal }
import ../sketch { Tap, brisk, mark, marked, square_mat, toes_mm, wide_tap }
import ./terminal { compare_brisk, mark_toes, printed, refused, with_recording }

// ## The timing that it finds

test "--find gives the best timing, even if it overlaps the step" with scenarios {
  dance = brisk([15, 36, 56, 80, 98, 103], [10, 24, 42, 47, 71, 95, 112], weak: [103])
  with_recording(dance, () => {
    expect compare_brisk("--from 0.002 --to 0.062 --find") == printed([
      "repeat at 0.058, pace 100.0%, 5 of 7 on time",
      " step  foot     due  foot   in the repeat",
      "0.010  right  0.066  left   missing",
      "0.036  left   0.092  right  late by 3 ms",
      "0.047  right  0.103  left   weak, at 40% of the force",
      "7 strikes in the step: 1 missing, 1 late, 1 weak, 0 uncertain",
    ])
  })
}

test "--find finds the pace too, unless --pace gives it" with scenarios {
  with_recording(brisk([9, 30, 54, 64, 79, 101, 105], [4, 18, 36, 43, 69, 92, 117]), () => {
    expect compare_brisk("--from 0.002 --to 0.058 --find") == printed([
      "repeat at 0.062, pace 105.4%, 6 of 7 on time",
      " step  foot     due  foot  in the repeat",
      "0.036  right  0.098  left  late by 3 ms",
      "7 strikes in the step: 0 missing, 1 late, 0 weak, 0 uncertain",
    ])
    expect compare_brisk("--from 0.002 --to 0.058 --find --pace 100").stdout
      .starts_with("repeat at 0.064, pace 100.0%, 4 of 7 on time\n")
  })
}

test "--find keeps a pace of 100 if the step has under six strikes" with scenarios {
  with_recording(brisk([9, 30, 64, 78, 117], [4, 18, 54, 69, 91]), () => {
    expect compare_brisk("--from 0.002 --to 0.058 --find") == printed([
      "repeat at 0.062, pace 100.0%, 4 of 5 on time",
      " step  foot     due  foot  in the repeat",
      "0.054  right  0.114  left  late by 3 ms",
      "5 strikes in the step: 0 missing, 1 late, 0 weak, 0 uncertain",
    ])
  })
}

test "with --find, the given time may overlap the step" with scenarios {
  with_recording(brisk([25, 46, 60, 77, 92], [20, 34, 52, 65, 86]), () => {
    expect compare_brisk("--from 0.002 --to 0.056 --repeat 0.043 --find --search-ms 3") == printed([
      "repeat at 0.042, pace 100.0%, 4 of 5 on time",
      " step  foot     due  foot  in the repeat",
      "0.034  right  0.074  left  late by 3 ms",
      "5 strikes in the step: 0 missing, 1 late, 0 weak, 0 uncertain",
    ])
  })
}

test "a found timing gives the same findings as it does by hand" (seed: u32) {
  var rng = random.new(seed), taps = List<Tap>()
  (repeat, percent) = (2000 + rng.below(300), 93 + rng.below(15))
  for beat in 0..10 {
    (ms, column) = (90 * beat + rng.below(30), [0, 0, 0, 0, 8, 8, 8, 8, 4][rng.below(9)])
    start = repeat + ms * percent / 100 + [0, 0, 0, 0, 0, 35][rng.below(6)]
    taps.push(Tap { start: 1000 + ms, column })
    taps.push(Tap {
      start,
      column: 8 - column,
      pressure: u16([100, 100, 100, 50, 0][rng.below(5)]),
    })
  }

  recording =
    marked(sketch.tapped(taps, 4000), List.filled_by(400, i => mark(10 * i, 0, 8, toes_mm)))
  (from, to) = (Seconds { time: 1000 }, Seconds { time: 1950 })
  rough = Compare { from, to, repeat: none, pace: none, find: true, search_ms: none }
  output = compare.answer(recording, rough) catch Refusal(_) { return }
  (heading, some(findings)) = output.cut('\n') else panic("no findings")
  words = heading.replace(",", "").replace("%", "").words().map(word => "{word}")
  by_hand = Compare {
    ..rough,
    repeat: Seconds.read(words[2]),
    pace: Pace.read(words[4]),
    find: false,
  }

  expect compare.answer(recording, by_hand) == findings
}

// ## "More than one" and "no repeat"

test "an even rhythm fits more than once, until the search is narrowed" with scenarios {
  with_recording(brisk([14, 26, 50, 62, 74, 86], [10, 22, 54, 66, 79, 90]), () => {
    expect compare_brisk("--from 0.008 --to 0.032 --repeat 0.052 --find") == refused(
      "more than one repeat fits: at 0.048 s and pace 100.0%, and at 0.060 s and pace 100.0%. "
        + "Narrow the search with --repeat and --search-ms"
    )
    expect compare_brisk("--from 0.008 --to 0.032 --repeat 0.050 --find --search-ms 3") == printed([
      "repeat at 0.048, pace 100.0%, 4 of 4 on time",
      "4 strikes in the step: 0 missing, 0 late, 0 weak, 0 uncertain",
    ])
  })
}

test "there's no repeat if half of the step is uncertain, and the error shows where to mark"
    with scenarios {
  with_recording(brisk([9, 30, 54, 64, 78, 96], [4, 18, 36, 69, 90, 114]), () => {
    expect compare_brisk("--from 0.002 --to 0.058 --find", marked_at: "0.025") == refused(
      "no repeat was found: the best fit, at 0.062 s and pace 100.0%, has only 3 of 6 on time. "
        + "The first uncertain strike lands at 0.004 s"
    )
  })
}

test "there's no repeat beyond the reach, which is half of the step, rounded down" with scenarios {
  with_recording(brisk([9, 30, 54, 68], [4, 18, 59, 80]), () => {
    too_far = "no repeat was found: the best fit, at 0.052 s and pace 100.0%, is over 16 ms from"
    expect compare_brisk("--from 0.002 --to 0.034 --find") == refused("{too_far} 0.034 s")
    expect compare_brisk("--from 0.002 --to 0.035 --find") == refused("{too_far} 0.035 s")
    expect compare_brisk("--from 0.002 --to 0.036 --find").exit_code == 0
    expect compare_brisk("--from 0.002 --to 0.034 --find --search-ms 30000").exit_code == 0
  })
}

test "there's no repeat if the best pace is the last that was tried" with scenarios {
  step = [0, 200, 300, 500, 800, 900].map(ms => Tap { start: 1000 + ms, column: 8 })
  repeat = [0, 222, 333, 555, 888, 999].map(ms => Tap { start: 2000 + ms, column: 0 })
  with_recording(sketch.tapped(step + repeat, 4000), () => {
    mark_toes("0", 0, 8)
    expect run_command("compare in --from 1 --to 2 --find") == refused(
      "no repeat was found: the best fit, at 2.003 s and pace 110.0%, "
        + "is at the limit of the paces that were tried"
    )
    expect run_command("compare in --from 1 --to 2 --find --pace 111").exit_code == 0
  })
}

// ## "Inside the step"

// A step whose last strike is at 0.049 s, and a repeat that's due from 0.060 s. It lacks its first
// strike, but for these.
fn reel_with(left: [Time], right: [Time] = []) -> Recording {
  brisk(left + [9, 30, 49, 74, 92, 99], right + [4, 18, 36, 43, 65, 86, 105], weak: [92])
}

fn late_to(start: Str) -> CommandResult {
  refused(
    "the strike at {start} s is inside the step, but may belong to the repeat at 0.058 s and "
      + "pace 100.0%. Move --to back to that strike, or before it"
  )
}

test "a --to that takes in the repeat's first strikes is refused, and the first is named"
    with scenarios {
  with_recording(reel_with([60]), () => {
    expect compare_brisk("--from 0.002 --to 0.063 --find") == late_to("0.060")
    expect compare_brisk("--from 0.002 --to 0.068 --find") == late_to("0.060")
    expect compare_brisk("--from 0.002 --to 0.060 --find") == printed([
      "repeat at 0.058, pace 100.0%, 7 of 7 on time",
      " step  foot     due  foot  in the repeat",
      "0.036  right  0.092  left  weak, at 40% of the force",
      "7 strikes in the step: 0 missing, 0 late, 1 weak, 0 uncertain",
    ])
  })
}

test "a --to that takes in a strike that's early, or on the wrong foot, is refused" with scenarios {
  (dance, to, start) =
    each((reel_with([57]), "0.059", "0.057"), (reel_with([], [61]), "0.063", "0.061"))

  with_recording(dance, () => {
    expect compare_brisk("--from 0.002 --to {to} --find") == late_to(start)
  })
}

test "a step may end just before a repeat whose first strike is there" with scenarios {
  with_recording(reel_with([57, 60], [113]), () => {
    expect compare_brisk("--from 0.002 --to 0.059 --find") == printed([
      "repeat at 0.058, pace 100.0%, 8 of 8 on time",
      " step  foot     due  foot  in the repeat",
      "0.036  right  0.092  left  weak, at 40% of the force",
      "8 strikes in the step: 0 missing, 0 late, 1 weak, 0 uncertain",
    ])
  })
}

test "if the repeat comes first, the refusal names its last strike in the step, and --from"
    with scenarios {
  with_recording(brisk([29, 50, 69, 76, 90, 108, 115], [24, 38, 56, 63, 81, 102, 121]), () => {
    expect compare_brisk("--from 0.061 --to 0.123 --repeat 0.012 --find") == refused(
      "the strike at 0.069 s is inside the step, but may belong to the repeat at 0.009 s and "
        + "pace 100.0%. Move --from past that strike"
    )
  })
}

// ## "Before the recording"

fn expect_before_the_recording(result: CommandResult) {
  expect result.exit_code == 1 and result.stdout == ""
  expect result.stderr.contains("before the recording") and result.stderr.contains("--from later")
}

test "a repeat that fits best before a passage starts is refused, until --from is moved"
    with scenarios {
  dance = brisk([12, 17, 21, 26, 91, 95, 99], [31, 35, 39, 72, 77, 81, 86])
  with_recording(passage.extract(dance, 10, 127), () => {
    times = "--to 0.124 --repeat 0.010 --find"
    expect_before_the_recording(compare_brisk("--from 0.067 {times}", marked_at: "0.010"))
    expect compare_brisk("--from 0.070 {times}", marked_at: "0.010") == printed([
      "repeat at 0.010, pace 100.0%, 7 of 7 on time",
      "7 strikes in the step: 0 missing, 0 late, 0 weak, 0 uncertain",
    ])
  })
}

test "a repeat that fits best before 0 is called before the recording, and not no repeat"
    with scenarios {
  with_recording(brisk([14, 40, 73, 91], [3, 21, 84, 110]), () => {
    expect compare_brisk("--from 0.060 --to 0.120 --repeat 0.002 --find") == refused(
      "the best fit, at -0.010 s and pace 100.0%, is before the recording, which starts at "
        + "0.000 s. Move --from later, to just before the step's first strike"
    )
  })
}

test "an exact repeat near a passage's start isn't given a pace and a late strike" with scenarios {
  taps: List<(Time, Size)> = [
    (1000, 35),
    (1200, 35),
    (1600, 28),
    (1800, 35),
    (1900, 28),
    (2000, 28),
    (2600, 35),
  ]
  dance = taps.flat_map(((start, column)) => {
    wide_tap(start, start + 50, column, 36) + wide_tap(start + 3000, start + 3050, 63 - column, 36)
  })

  with_recording(sketch.pressed(square_mat, dance, 7000), () => {
    expect run_command("mark in --at 0 --left 28,36 --right 35,36") == CommandResult {}
    expect run_command("extract in --from 0.9 --to 7 -o part").exit_code == 0
    expect_before_the_recording(run_command("compare part --from 3.8 --to 6 --repeat 0.9 --find"))
  })
}
