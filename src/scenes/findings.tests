// What `compare` lists against a timing that's given by hand.
import server/scenarios { CommandResult, run_command }
import ../recording { Recording }
import ../sketch { Tap, brisk }
import ./terminal { compare_brisk, mark_feet, printed, refused, with_recording }

// A step from 1 s to 2 s, and then its repeat. The left foot is in column 0 and the right in 8.
fn flawed_dance() -> Recording {
  step = [(1100, 8), (1200, 8), (1300, 8), (1500, 0), (1700, 8), (1900, 0)]
  repeat = [
    Tap { start: 2100, column: 0 },
    Tap { start: 2345, column: 0, pressure: 55 },
    Tap { start: 2560, column: 8 },
    Tap { start: 2690, column: 0, pressure: 69 },
    Tap { start: 2900, column: 4 },
  ]
  sketch.tapped(step.map(((start, column)) => Tap { start, column }) + repeat, 4000)
}

test "compare lists the missing, late, weak and uncertain strikes" with scenarios {
  with_recording(flawed_dance(), () => {
    mark_feet("0", 0, 8)
    if each(false, true) { expect run_command("index in") == CommandResult {} }
    expect run_command("compare in --from 1 --to 2") == printed([
      " step  foot     due  foot   in the repeat",
      "1.200  right  2.200  left   missing",
      "1.300  right  2.300  left   late by 45 ms, and weak, at 55% of the force",
      "1.500  left   2.500  right  late by 60 ms",
      "1.700  right  2.700  left   weak, at 69% of the force",
      "1.900  left   2.900  right  uncertain",
      "6 strikes in the step: 1 missing, 2 late, 2 weak, 1 uncertain",
    ])
    expect run_command("compare in --from 1.3 --to 1.8 --repeat 2.3 --late-ms 60 --weak-percent 55")
      == printed(["3 strikes in the step: 0 missing, 0 late, 0 weak, 0 uncertain"])
    expect run_command("compare in --from 1.4 --to 1.6 --repeat 2.4 --window-ms 59").stdout
      .ends_with("1 missing, 0 late, 0 weak, 0 uncertain\n")
  })
}

test "compare finds no fault until the feet are marked" with scenarios {
  with_recording(flawed_dance(), () => {
    expect run_command("compare in --from 1 --to 2").stdout.lines().last_items(2) == [
      "6 strikes in the step: 0 missing, 0 late, 0 weak, 6 uncertain",
      "The feet can't be followed until `steps mark` says where they start.",
    ]
  })
}

test "a stamp isn't weak because its arch comes down a frame after its heel and toe"
    with scenarios {
  rest = "..........."
  stamps = [
    rest,
    "........919",
    "........313",
    rest,
    rest,
    "9.9........",
    "313........",
    rest,
    rest,
  ]
  with_recording(sketch.drawn(stamps, frame_ms: 100), () => {
    mark_feet("0", 1, 9)
    expect run_command("compare in --from 0 --to 0.4")
      == printed(["1 strike in the step: 0 missing, 0 late, 0 weak, 0 uncertain"])
  })
}

test "--pace stretches the due times" with scenarios {
  with_recording(brisk([17, 47, 66, 93], [7, 32, 80], weak: [93]), () => {
    expect compare_brisk("--from 0.002 --to 0.052 --repeat 0.060 --pace 110") == printed([
      " step  foot     due  foot   in the repeat",
      "0.017  left   0.077  right  late by 3 ms",
      "0.032  right  0.093  left   weak, at 40% of the force",
      "0.047  left   0.110  right  missing",
      "4 strikes in the step: 1 missing, 1 late, 1 weak, 0 uncertain",
    ])

    // The check for overlap ignores the pace.
    expect compare_brisk("--from 0.06 --to 0.1 --repeat 0.02 --pace 200").exit_code == 0
  })
}

// ## Wrong options

table Mistake    | arguments: Str                             | message: Str {
  backward       | "--from 2 --to 2"                          | "--from has to be before --to"
  overlap_after  | "--from 1 --to 2 --repeat 1.999"           | "the repeat overlaps the step"
  overlap_before | "--from 1 --to 2 --repeat 0.001"           | "the repeat overlaps the step"
  overlap_paced  | "--from 1 --to 2 --repeat 0.001 --pace 50" | "the repeat overlaps the step"
  too_fast       | "--from 1 --to 2 --pace 49.9"              | "from 50 to 200"
  too_slow       | "--from 1 --to 2 --pace 200.1"             | "from 50 to 200"
  too_exact      | "--from 1 --to 2 --pace 100.25"            | "one decimal at most"
  idle_reach     | "--from 1 --to 2 --search-ms 0"            | "--search-ms needs --find"
  long_reach     | "--from 1 --to 2 --find --search-ms 30001" | "--search-ms"
  long_step      | "--from 1 --to 61.001 --find"              | "over 60 s"
  never_late     | "--from 1 --to 2 --late-ms 150"            | "--late-ms has to be less than"
}

test "compare refuses times that make no sense" with scenarios {
  with_recording(flawed_dance(), () => {
    for mistake in Mistake.all {
      result = run_command("compare in {mistake.arguments}")
      expect result.exit_code == 2 and result.stderr.contains(mistake.message)
    }

    expect run_command("compare in --from 1 --to 2 --repeat 5")
      == refused("the recording runs from 0.000 to 4.000 s, and doesn't have 5.000 s")
  })
}
