// These tests run the real main on a simulated machine.
import server/scenarios {
  CommandResult, check_all_or_nothing, check_concurrent, read_file_bytes, run_command, write_file,
}
import ./scenes/terminal { compare_brisk, mark_feet, printed, refused, saved, with_recording }
import ./sketch { Tap, brisk }

test "info describes a recording" with scenarios {
  with_recording(sketch.drawn(["1../...", "12./..."]), () => {
    expect run_command("info in") == printed([
      "mat     3 by 2 cells of 50 mm, noise up to 0",
      "time    0.000 to 0.010 s",
      "frames  2, 1 of them full",
      "index   none",
    ])
  })
}

test "a file that can't be read is refused" with scenarios {
  recording = sketch.drawn(["1.", "12"])
  with_recording(recording, () => {
    write_file("cut", file_format.encode(recording)[..12])
    write_file("text", "hello")
    expect run_command("info x") == refused("\"x\": no such file or folder")
    expect run_command("info cut")
      == refused("can't read the recording: it's damaged or incomplete: the checksum is wrong")
    expect run_command("info text")
      == refused("can't read the recording: it isn't a mat recording in version 1 of the format")
    expect run_command("info").exit_code == 2
  })
}

test "frame shows the rebuilt pressures and their contacts" with scenarios {
  with_recording(
    sketch.drawn(["...../.....", ".9.../.....", ".9..1/.3..2", "...../....."], 1),
    () => {
      expect run_command("frame in --at 0.025") == printed([
        "    1  2  4",
        "0:  9  .  1",
        "1:  3  .  2",
        "contact at 1,0: 2 cells, force 12",
        "contact at 4,1: 1 cell, force 2",
      ])
      expect run_command("frame in --at 0") == printed(["no pressure"])
      expect run_command("frame in --at 0.031")
        == refused("the recording runs from 0.000 to 0.030 s, and doesn't have 0.031 s")
      expect run_command("frame in --at soon").exit_code == 2
    },
  )
}

test "strikes lists each continuous contact once, with its foot once there's a mark"
    with scenarios {
  with_recording(sketch.drawn(["......", "3.....", "45...2", ".....1"]), () => {
    expect run_command("strikes in") == printed([
      "start    end  foot       cell  peak",
      "0.010  0.030  uncertain  0,0      9",
      "0.020      -  uncertain  5,0      2",
    ])
    expect run_command("mark in --at 0 --left 0,0 --right 5,0") == CommandResult {}
    expect run_command("strikes in") == printed([
      "start    end  foot   cell  peak",
      "0.010  0.030  left   0,0      9",
      "0.020      -  right  5,0      2",
    ])
  })
}

test "marks are kept in order, and can be replaced and removed" with scenarios {
  with_recording(sketch.drawn(["...", "...", "..."]), () => {
    expect run_command("mark in --at 0.02 --left 0,0 --right 1,0") == CommandResult {}
    expect run_command("mark in --at 0.01 --left 0,0 --right 1,0") == CommandResult {}
    expect run_command("mark in --at 0 --left 0,0 --right 2,0") == CommandResult {}
    expect run_command("mark in --at 0.02 --left 2,0 --right 1,0 --span-mm 90") == CommandResult {}
    expect run_command("unmark in --at 0.01") == CommandResult {}
    expect run_command("info in").stdout.lines().filter(line => line.starts_with("mark")) == [
      "mark    0.000 s: left at 0,0, right at 2,0, span 250 mm",
      "mark    0.020 s: left at 2,0, right at 1,0, span 90 mm",
    ]
  })
}

test "a mark that can't be made leaves the file alone" with scenarios {
  recording = sketch.drawn(["...", "..."])
  with_recording(recording, () => {
    misplaced = refused("a mark needs two different cells on the mat, and a time in the recording")
    expect run_command("mark in --at 0 --left 0,0 --right 0,0") == misplaced
    expect run_command("mark in --at 0 --left 0,0 --right 3,0") == misplaced
    expect run_command("mark in --at 1 --left 0,0 --right 1,0")
      == refused("the recording runs from 0.000 to 0.010 s, and doesn't have 1.000 s")
    expect run_command("unmark in --at 0") == refused("there's no mark at 0.000 s")
    expect run_command("unmark x --at 0") == refused("\"x\": no such file or folder")
    expect read_file_bytes("in") == file_format.encode(recording) and read_file_bytes("x") is none
  })
}

test "index adds the strikes to the file, and they follow later marks" with scenarios {
  recording = sketch.drawn(["1...1", "1....", "1...1"])
  with_recording(recording, () => {
    listed = run_command("strikes in")
    expect run_command("index in") == CommandResult {}
    expect run_command("strikes in") == listed
    expect run_command("info in").stdout.ends_with("index   3 strikes\n")
    expect saved("in").frames == recording.frames

    once = read_file_bytes("in")
    expect run_command("index in") == CommandResult {} and read_file_bytes("in") == once

    expect run_command("mark in --at 0 --left 0,0 --right 4,0") == CommandResult {}
    expect saved("in").index is some(strikes)
      and strikes.map(strike => strike.foot) == [:left, :right, :right]
    expect run_command("unmark in --at 0") == CommandResult {} and read_file_bytes("in") == once
  })
}

test "strikes reads the index, and doesn't play the frames again" with scenarios {
  var recording = sketch.drawn(["1", "."])
  recording.set_index([])
  with_recording(recording, () => {
    expect run_command("strikes in") == printed(["start  end  foot  cell  peak"])
  })
}

// A step from 1 s to 2 s, and then its repeat. The left foot is in column 0 and the right in 8.
fn flawed_dance() -> Recording {
  step = [(1100, 8), (1200, 8), (1300, 8), (1500, 0), (1700, 8), (1900, 0)]
  repeat = [
    Tap { start: 2100, column: 0 },
    Tap { start: 2345, column: 0, pressure: 55 },
    Tap { start: 2560, column: 8 },
    Tap { start: 2690, column: 0, pressure: 69 },
    Tap { start: 2900, column: 4 },
  ]
  sketch.tapped(step.map(((start, column)) => Tap { start, column }) + repeat, 4000)
}

test "compare lists the missing, late, weak and uncertain strikes" with scenarios {
  with_recording(flawed_dance(), () => {
    mark_feet("0", 0, 8)
    if each(false, true) { expect run_command("index in") == CommandResult {} }
    expect run_command("compare in --from 1 --to 2") == printed([
      " step  foot     due  foot   in the repeat",
      "1.200  right  2.200  left   missing",
      "1.300  right  2.300  left   late by 45 ms, and weak, at 55% of the force",
      "1.500  left   2.500  right  late by 60 ms",
      "1.700  right  2.700  left   weak, at 69% of the force",
      "1.900  left   2.900  right  uncertain",
      "6 strikes in the step: 1 missing, 2 late, 2 weak, 1 uncertain",
    ])
    expect run_command("compare in --from 1.3 --to 1.8 --repeat 2.3 --late-ms 60 --weak-percent 55")
      == printed(["3 strikes in the step: 0 missing, 0 late, 0 weak, 0 uncertain"])
    expect run_command("compare in --from 1.4 --to 1.6 --repeat 2.4 --window-ms 59").stdout
      .ends_with("1 missing, 0 late, 0 weak, 0 uncertain\n")
  })
}

test "compare finds no fault until the feet are marked" with scenarios {
  with_recording(flawed_dance(), () => {
    expect run_command("compare in --from 1 --to 2").stdout.lines().last_items(2) == [
      "6 strikes in the step: 0 missing, 0 late, 0 weak, 6 uncertain",
      "The feet can't be followed until `steps mark` says where they start.",
    ]
  })
}

test "a stamp isn't weak because its arch comes down a frame after its heel and toe"
    with scenarios {
  rest = "..........."
  stamps = [
    rest,
    "........919",
    "........313",
    rest,
    rest,
    "9.9........",
    "313........",
    rest,
    rest,
  ]
  with_recording(sketch.drawn(stamps, frame_ms: 100), () => {
    mark_feet("0", 1, 9)
    expect run_command("compare in --from 0 --to 0.4")
      == printed(["1 strike in the step: 0 missing, 0 late, 0 weak, 0 uncertain"])
  })
}

test "--pace stretches the due times" with scenarios {
  with_recording(brisk([17, 47, 66, 93], [7, 32, 80], weak: [93]), () => {
    expect compare_brisk("--from 0.002 --to 0.052 --repeat 0.060 --pace 110") == printed([
      " step  foot     due  foot   in the repeat",
      "0.017  left   0.077  right  late by 3 ms",
      "0.032  right  0.093  left   weak, at 40% of the force",
      "0.047  left   0.110  right  missing",
      "4 strikes in the step: 1 missing, 1 late, 1 weak, 0 uncertain",
    ])

    // The check for overlap ignores the pace.
    expect compare_brisk("--from 0.06 --to 0.1 --repeat 0.02 --pace 200").exit_code == 0
  })
}

table Mistake    | arguments: Str                             | message: Str {
  backward       | "--from 2 --to 2"                          | "--from has to be before --to"
  overlap_after  | "--from 1 --to 2 --repeat 1.999"           | "the repeat overlaps the step"
  overlap_before | "--from 1 --to 2 --repeat 0.001"           | "the repeat overlaps the step"
  overlap_paced  | "--from 1 --to 2 --repeat 0.001 --pace 50" | "the repeat overlaps the step"
  too_fast       | "--from 1 --to 2 --pace 49.9"              | "from 50 to 200"
  too_slow       | "--from 1 --to 2 --pace 200.1"             | "from 50 to 200"
  too_exact      | "--from 1 --to 2 --pace 100.25"            | "one decimal at most"
  idle_reach     | "--from 1 --to 2 --search-ms 0"            | "--search-ms needs --find"
  long_reach     | "--from 1 --to 2 --find --search-ms 30001" | "--search-ms"
  long_step      | "--from 1 --to 61.001 --find"              | "over 60 s"
  never_late     | "--from 1 --to 2 --late-ms 150"            | "--late-ms has to be less than"
}

test "compare refuses times that make no sense" with scenarios {
  with_recording(flawed_dance(), () => {
    for mistake in Mistake.all {
      result = run_command("compare in {mistake.arguments}")
      expect result.exit_code == 2 and result.stderr.contains(mistake.message)
    }

    expect run_command("compare in --from 1 --to 2 --repeat 5")
      == refused("the recording runs from 0.000 to 4.000 s, and doesn't have 5.000 s")
  })
}

test "extract saves a passage, and never replaces a file" with scenarios {
  recording = sketch.drawn(["1..", "12.", "123", ".23"])
  with_recording(recording, () => {
    expect run_command("extract in --from 0.015 --to 0.025 --out part") == printed([
      "mat     3 by 1 cells of 50 mm, noise up to 0",
      "time    0.015 to 0.025 s",
      "frames  3, 1 of them full",
      "index   none",
    ])
    for time in ["0.015", "0.02", "0.025"] {
      expect run_command("frame part --at {time}") == run_command("frame in --at {time}")
    }

    expect run_command("extract in --from 0 --to 0.01 --out in")
      == refused("\"in\": it already exists")
    expect run_command("extract in --from 0 --to 0.031 --out long")
      == refused("the recording runs from 0.000 to 0.030 s, and doesn't have 0.031 s")
    expect run_command("extract in --from 0.01 --to 0 --out backward").exit_code == 2
    expect saved("in") == recording and read_file_bytes("long") is none
  })
}

table Writer  | arguments: Str {
  first_mark  | "mark in --at 0 --left 0,0 --right 2,0"
  second_mark | "mark in --at 0.01 --left 2,0 --right 0,0"
  index       | "index in"
  extract     | "extract in --from 0 --to 0.005 --out part"
}

test "whatever fails, the file is the old one or the new one" with scenarios {
  writer = each(Writer.all)
  with_recording(sketch.drawn(["1.1", "1.."]), () => check_all_or_nothing(writer.arguments))
}

test "two changes at once act as if one ran after the other" with scenarios {
  (first, second) = (each(Writer.all), each(Writer.all))
  with_recording(
    sketch.drawn(["1.1", "1.."]),
    () => check_concurrent(first.arguments, second.arguments),
  )
}
