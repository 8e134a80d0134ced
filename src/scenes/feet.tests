// Which foot `strikes` names when the feet touch, and what follows from losing them.
import server/scenarios { run_command }
import ../sketch
import ./terminal { mark_feet, mark_toes, printed, with_recording }

// ## Losing the feet

test "feet that touch, shuffle along and part are lost" with scenarios {
  shuffle = [
    "........", "#..#....", "####....", ".####...", "..####..", "...####.", "...#..#.", "......#.",
    "...#..#.", "......#.", "......#.",
  ]
  with_recording(sketch.drawn(shuffle), () => {
    mark_toes("0", 0, 3)
    expect run_command("strikes in") == printed([
      "start    end  foot       cell  peak",
      "0.010      -  uncertain  0,0    200",
      "0.080  0.090  uncertain  3,0     50",
    ])
  })
}

test "a foot that steps behind the other, touching it, loses both" with scenarios {
  treble_hop_back = [
    "..........", "...##.....", "...##....#", "...##.....", "#####.....", "##........",
    "##.......#", "##........", "..........", "##........", "..........",
  ]
  with_recording(sketch.drawn(treble_hop_back, noise: 1), () => {
    mark_toes("0", 3, 9)
    expect run_command("strikes in") == printed([
      "start    end  foot       cell  peak",
      "0.010  0.080  uncertain  4,0    250",
      "0.020  0.030  right      9,0     50",
      "0.060  0.070  uncertain  9,0     50",
      "0.090  0.100  uncertain  1,0    100",
    ])
  })
}

test "feet that are marked while they touch are lost if they shuffle along" with scenarios {
  shuffle = ["####....", ".####...", "..####..", "...####.", "........", "...#....", "........"]
  with_recording(sketch.drawn(shuffle, noise: 3), () => {
    mark_toes("0", 0, 3)
    expect run_command("strikes in") == printed([
      "start    end  foot       cell  peak",
      "0.000  0.040  uncertain  2,0    200",
      "0.050  0.060  uncertain  3,0     50",
    ])
  })
}

test "a shared contact that spreads exactly 80 mm loses nothing" with scenarios {
  edge = [
    "........", "#...#...", "#####...", "#######.", "........", "#.......", "........", "....#...",
    "........",
  ]
  with_recording(sketch.drawn(edge, cell_mm: 40), () => {
    mark_toes("0", 0, 4)
    expect run_command("strikes in") == printed([
      "start    end  foot       cell  peak",
      "0.010  0.040  uncertain  0,0    350",
      "0.050  0.060  left       0,0     50",
      "0.070  0.080  right      4,0     50",
    ])
  })
}

test "a shared contact that spreads over 80 mm loses the feet until the next mark" with scenarios {
  over = [
    "........", "#...#...", "#####...", "########", "........", "#.......", "........", "....#...",
    "........", "#.......", "....#...", "........",
  ]
  with_recording(sketch.drawn(over, noise: 1, cell_mm: 40), () => {
    mark_toes("0", 0, 4)
    mark_toes("0.08", 0, 4)
    expect run_command("strikes in") == printed([
      "start    end  foot       cell  peak",
      "0.010  0.040  uncertain  0,0    400",
      "0.050  0.060  uncertain  0,0     50",
      "0.070  0.080  uncertain  4,0     50",
      "0.090  0.100  left       0,0     50",
      "0.100  0.110  right      4,0     50",
    ])
  })
}

test "a wide contact that stays still loses nothing, nor does a far one that grows" with scenarios {
  still = [
    "########.....#..", "########.....##.", ".............###", "..#..........###",
    ".....#.......###", ".............###",
  ]
  with_recording(sketch.drawn(still, noise: 1), () => {
    mark_toes("0", 2, 5)
    expect run_command("strikes in") == printed([
      "start    end  foot       cell  peak",
      "0.000  0.020  uncertain  4,0    400",
      "0.000      -  uncertain  13,0   150",
      "0.030  0.040  left       2,0     50",
      "0.040  0.050  right      5,0     50",
    ])
  })
}

// ## Contacts that may hold both feet

test "a standing foot's contact that spreads to 40 mm from the lifted foot may hold both"
    with scenarios {
  place = ["......", "....#.", ".####.", "......", "......"]
  with_recording(sketch.drawn(place, noise: 2, cell_mm: 40), () => {
    mark_feet("0", 0, 4, span_mm: 120)
    expect run_command("strikes in")
      == printed(["start    end  foot       cell  peak", "0.010  0.030  uncertain  4,0    200"])
  })
}

test "a landing that's 90 mm wide may hold both feet, and one that's 80 mm can't" with scenarios {
  rest = ".........."
  wide = [rest, ".aaaaaaaii", rest, "aaaaaaaaii", rest, rest]
  with_recording(sketch.drawn(wide, noise: 1, cell_mm: 10), () => {
    mark_feet("0", 0, 9, span_mm: 120)
    expect run_command("strikes in") == printed([
      "start    end  foot       cell  peak",
      "0.010  0.020  right      7,0    250",
      "0.030  0.040  uncertain  7,0    260",
    ])
  })
}

test "a wide landing is the lifted foot's alone while the other is standing" with scenarios {
  standing = ["......", "#.....", "#.iaa.", "#.....", "......", "......"]
  with_recording(sketch.drawn(standing, noise: 8), () => {
    mark_toes("0", 0, 4)
    expect run_command("strikes in") == printed([
      "start    end  foot   cell  peak",
      "0.010  0.040  left   0,0     50",
      "0.020  0.030  right  2,0    110",
    ])
  })
}

// ## After the feet are lost

test "a repeat that's danced after a shuffle isn't called missing" with scenarios {
  (rest, tap) = ("........", "...#....")
  reel = [
    rest,
    rest,
    rest,
    tap,
    rest,
    rest,
    "#..#....",
    "####....",
    ".####...",
    "..####..",
    "...####.",
    rest,
    rest,
    rest,
    rest,
    rest,
    rest,
    rest,
    tap,
    rest,
    rest,
    rest,
    rest,
    rest,
    rest,
  ]
  with_recording(sketch.drawn(reel, frame_ms: 5), () => {
    mark_toes("0", 0, 3)
    times = "--from 0.01 --to 0.025 --repeat 0.085 --late-ms 5 --window-ms 10"
    expect run_command("compare in {times}") == printed([
      " step  foot     due  foot  in the repeat",
      "0.015  right  0.090  left  uncertain",
      "1 strike in the step: 0 missing, 0 late, 0 weak, 1 uncertain",
    ])
  })
}

test "a passage that starts after a shuffle has no opening mark" with scenarios {
  jump = [
    "........", "#..#....", "####....", ".####...", "..####..", "...####.", "........", "........",
    "...#....", "........",
  ]
  with_recording(sketch.drawn(jump, noise: 1), () => {
    mark_toes("0", 0, 3)
    expect run_command("extract in --from 0.07 --to 0.09 --out part") == printed([
      "mat     8 by 1 cells of 50 mm, noise up to 1",
      "time    0.070 to 0.090 s",
      "frames  3, 2 of them full",
      "index   none",
    ])
  })
}
