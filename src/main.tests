// The commands that read and write recordings, run on a simulated machine. The tests of `compare`,
// and of feet that touch, are in scenes/.
import server/scenarios {
  CommandResult, check_all_or_nothing, check_concurrent, read_file_bytes, run_command, write_file,
}
import ./scenes/terminal { mark_toes, printed, refused, saved, with_recording }
import ./sketch { mark, marked, press, pressed, strip, toes_mm }

// ## Looking at a recording

test "info describes a recording" with scenarios {
  with_recording(sketch.drawn(["1../...", "12./..."]), () => {
    expect run_command("info in") == printed([
      "mat     3 by 2 cells of 50 mm, noise up to 0",
      "time    0.000 to 0.010 s",
      "frames  2, 1 of them full",
      "index   none",
    ])
  })
}

test "info lists the marks, and counts the strikes in the index" with scenarios {
  taps = pressed(strip(10, 1), [press(10, 14, 8), press(30, 34, 3), press(60, 64, 3)], 120)
  with_recording(marked(taps, [mark(0, 3, 8, toes_mm), mark(50, 2, 9, 120)]), () => {
    expect run_command("index in") == CommandResult {}
    expect run_command("info in") == printed([
      "mat     10 by 1 cells of 50 mm, noise up to 1",
      "time    0.000 to 0.120 s",
      "frames  8, 2 of them full",
      "mark    0.000 s: left at 3,0, right at 8,0, span 80 mm",
      "mark    0.050 s: left at 2,0, right at 9,0, span 120 mm",
      "index   3 strikes",
    ])
  })
}

test "a file that can't be read is refused" with scenarios {
  recording = sketch.drawn(["1.", "12"])
  with_recording(recording, () => {
    write_file("cut", file_format.encode(recording)[..12])
    write_file("text", "hello")
    expect run_command("info x") == refused("\"x\": no such file or folder")
    expect run_command("info cut")
      == refused("can't read the recording: it's damaged or incomplete: the checksum is wrong")
    expect run_command("info text")
      == refused("can't read the recording: it isn't a mat recording in version 1 of the format")
    expect run_command("info").exit_code == 2
  })
}

test "frame shows the rebuilt pressures and their contacts" with scenarios {
  with_recording(
    sketch.drawn(["...../.....", ".9.../.....", ".9..1/.3..2", "...../....."], 1),
    () => {
      expect run_command("frame in --at 0.025") == printed([
        "    1  2  4",
        "0:  9  .  1",
        "1:  3  .  2",
        "contact at 1,0: 2 cells, force 12",
        "contact at 4,1: 1 cell, force 2",
      ])
      expect run_command("frame in --at 0") == printed(["no pressure"])
      expect run_command("frame in --at 0.031")
        == refused("the recording runs from 0.000 to 0.030 s, and doesn't have 0.031 s")
      expect run_command("frame in --at soon").exit_code == 2
    },
  )
}

test "frame shows one row or column from each gap, and noise that's in no contact" with scenarios {
  rest = ".".repeat(10)
  drawing = ".c......../..i5....../{rest}/{rest}/........d."
  blank = [rest, rest, rest, rest, rest].join("/")
  with_recording(sketch.drawn([blank, blank, drawing, blank], noise: 5, cell_mm: 20), () => {
    expect run_command("frame in --at 0.029") == printed([
      "     1   2  3  4   8",
      "0:  30   .  .  .   .",
      "1:   .  90  5  .   .",
      "2:   .   .  .  .   .",
      "4:   .   .  .  .  40",
      "contact at 2,1: 2 cells, force 120",
      "contact at 8,4: 1 cell, force 40",
    ])
  })
}

test "strikes lists each continuous contact once, with its foot once there's a mark"
    with scenarios {
  with_recording(sketch.drawn(["......", "3.....", "45...2", ".....1"]), () => {
    expect run_command("strikes in") == printed([
      "start    end  foot       cell  peak",
      "0.010  0.030  uncertain  0,0      9",
      "0.020      -  uncertain  5,0      2",
    ])
    expect run_command("mark in --at 0 --left 0,0 --right 5,0") == CommandResult {}
    expect run_command("strikes in") == printed([
      "start    end  foot   cell  peak",
      "0.010  0.030  left   0,0      9",
      "0.020      -  right  5,0      2",
    ])
  })
}

// ## Marks

test "marks are kept in order, and can be replaced and removed" with scenarios {
  with_recording(sketch.drawn(["...", "...", "..."]), () => {
    expect run_command("mark in --at 0.02 --left 0,0 --right 1,0") == CommandResult {}
    expect run_command("mark in --at 0.01 --left 0,0 --right 1,0") == CommandResult {}
    expect run_command("mark in --at 0 --left 0,0 --right 2,0") == CommandResult {}
    expect run_command("mark in --at 0.02 --left 2,0 --right 1,0 --span-mm 90") == CommandResult {}
    expect run_command("unmark in --at 0.01") == CommandResult {}
    expect run_command("info in").stdout.lines().filter(line => line.starts_with("mark")) == [
      "mark    0.000 s: left at 0,0, right at 2,0, span 250 mm",
      "mark    0.020 s: left at 2,0, right at 1,0, span 90 mm",
    ]
  })
}

test "a mark that can't be made leaves the file alone" with scenarios {
  recording = sketch.drawn(["...", "..."])
  with_recording(recording, () => {
    misplaced = refused("a mark needs two different cells on the mat, and a time in the recording")
    expect run_command("mark in --at 0 --left 0,0 --right 0,0") == misplaced
    expect run_command("mark in --at 0 --left 0,0 --right 3,0") == misplaced
    expect run_command("mark in --at 1 --left 0,0 --right 1,0")
      == refused("the recording runs from 0.000 to 0.010 s, and doesn't have 1.000 s")
    expect run_command("unmark in --at 0") == refused("there's no mark at 0.000 s")
    expect run_command("unmark x --at 0") == refused("\"x\": no such file or folder")
    expect read_file_bytes("in") == file_format.encode(recording) and read_file_bytes("x") is none
  })
}

// ## The index

test "index adds the strikes to the file, and they follow later marks" with scenarios {
  recording = sketch.drawn(["1...1", "1....", "1...1"])
  with_recording(recording, () => {
    listed = run_command("strikes in")
    expect run_command("index in") == CommandResult {}
    expect run_command("strikes in") == listed
    expect run_command("info in").stdout.ends_with("index   3 strikes\n")
    expect saved("in").frames == recording.frames

    once = read_file_bytes("in")
    expect run_command("index in") == CommandResult {} and read_file_bytes("in") == once

    expect run_command("mark in --at 0 --left 0,0 --right 4,0") == CommandResult {}
    expect saved("in").index is some(strikes)
      and strikes.map(strike => strike.foot) == [:left, :right, :right]
    expect run_command("unmark in --at 0") == CommandResult {} and read_file_bytes("in") == once
  })
}

test "strikes reads the index, and doesn't play the frames again" with scenarios {
  var recording = sketch.drawn(["1", "."])
  recording.set_index([])
  with_recording(recording, () => {
    expect run_command("strikes in") == printed(["start  end  foot  cell  peak"])
  })
}

fn three_taps() -> Recording {
  pressed(strip(10, 1), [press(10, 14, 3, 70), press(20, 30, 8), press(50, 54, 3, 60)], 100)
}

test "a mark between two frames renews the index from the earlier, but has its own time"
    with scenarios {
  with_recording(three_taps(), () => {
    expect run_command("index in") == CommandResult {}
    mark_toes("0.025", 3, 8)
    expect run_command("strikes in") == printed([
      "start    end  foot       cell  peak",
      "0.010  0.014  uncertain  3,0     70",
      "0.020  0.030  right      8,0     90",
      "0.050  0.054  left       3,0     60",
    ])
    expect run_command("unmark in --at 0.020") == refused("there's no mark at 0.020 s")
  })
}

test "index refuses a file in which one pressure is damaged, and leaves it alone" with scenarios {
  with_recording(three_taps(), () => {
    var damaged = file_format.encode(three_taps())
    damaged[damaged.find(90) else panic("that's the second tap's pressure")] = 91
    write_file("in", damaged)
    expect run_command("index in")
      == refused("can't read the recording: it's damaged or incomplete: the checksum is wrong")
    expect read_file_bytes("in") == damaged
  })
}

// ## Passages

test "extract saves a passage, and never replaces a file" with scenarios {
  recording = sketch.drawn(["1..", "12.", "123", ".23"])
  with_recording(recording, () => {
    expect run_command("extract in --from 0.015 --to 0.025 --out part") == printed([
      "mat     3 by 1 cells of 50 mm, noise up to 0",
      "time    0.015 to 0.025 s",
      "frames  3, 1 of them full",
      "index   none",
    ])
    for time in ["0.015", "0.02", "0.025"] {
      expect run_command("frame part --at {time}") == run_command("frame in --at {time}")
    }

    expect run_command("extract in --from 0 --to 0.01 --out in")
      == refused("\"in\": it already exists")
    expect run_command("extract in --from 0 --to 0.031 --out long")
      == refused("the recording runs from 0.000 to 0.030 s, and doesn't have 0.031 s")
    expect run_command("extract in --from 0.01 --to 0 --out backward").exit_code == 2
    expect saved("in") == recording and read_file_bytes("long") is none
  })
}

// ## Crashes, and runs at the same time

table Writer  | arguments: Str {
  first_mark  | "mark in --at 0 --left 0,0 --right 2,0"
  second_mark | "mark in --at 0.01 --left 2,0 --right 0,0"
  index       | "index in"
  extract     | "extract in --from 0 --to 0.005 --out part"
}

test "whatever fails, the file is the old one or the new one" with scenarios {
  writer = each(Writer.all)
  with_recording(sketch.drawn(["1.1", "1.."]), () => check_all_or_nothing(writer.arguments))
}

test "two changes at once act as if one ran after the other" with scenarios {
  (first, second) = (each(Writer.all), each(Writer.all))
  with_recording(
    sketch.drawn(["1.1", "1.."]),
    () => check_concurrent(first.arguments, second.arguments),
  )
}
