import random
import ./mat { Cell }
import ./sketch { mark, marked }
import ./tracing

// The strikes' feet, as L, R or ?. A cell is 50 mm, so a shoe is five cells long.
fn feet(marks: [Mark], drawings: [Str]) -> Text {
  recording = marked(sketch.drawn(drawings), marks)
  tracing.find_strikes(recording).map(strike => ["L", "R", "?"][Int(strike.foot)]).join("")
}

test "the mark says which foot is which, even if they're crossed" {
  taps = ["1...1", "1....", "1...1", "....1", "1...1"]
  expect feet([mark(0, 0, 4)], taps) == "LRRL"
  expect feet([mark(0, 4, 0)], taps) == "RLLR"
}

test "a strike that began before the first mark is uncertain" {
  taps = ["1....", "1....", "1...1", "....1", "1...1"]
  expect feet([], taps) == "???"
  expect feet([mark(9, 0, 4)], taps) == "LRL"
  expect feet([mark(10, 0, 4)], taps) == "?RL"
}

test "a foot that's standing elsewhere can't have made a strike, so feet can pass each other" {
  walk = [
    "1..1...........", "...1...........", "...1.....1.....", ".........1.....", "1........1.....",
  ]
  expect feet([mark(0, 0, 3)], walk) == "LRLR"
}

test "a foot is followed as it slides" {
  slide = [
    "1.......1", ".1.......", "..1......", "...1.....", "....1....", ".........", "....1....",
  ]
  expect feet([mark(0, 0, 8)], slide) == "LRL"
}

test "a heel that drops while both feet stand belongs to the nearer" {
  expect feet([mark(0, 0, 7)], ["1......1", "1.1....1"]) == "LRL"
}

test "a landing beside the only standing foot could be either, until the other shows itself" {
  expect feet([mark(0, 0, 8)], ["1........", "1.1......", "1.1.....1"]) == "L?R"
}

test "if the heels stay up, a landing beside the standing foot is the other foot" {
  step_beside = ["1.......", "1..1....", "...1....", "1..1...."]
  expect feet([mark(0, 0, 7)], step_beside) == "L??"
  expect feet([mark(0, 0, 7, span_mm: 100)], step_beside) == "LRL"
}

test "a landing midway between two lifted feet is uncertain, and they can be found again" {
  start = [mark(0, 0, 4)]
  expect feet(start, [".....", "..1..", ".....", "..1.."]) == "??"
  expect feet(start, [".....", "..1..", ".....", "1....", "1...1"]) == "?LR"
}

test "feet that may have changed places stay uncertain until the next mark" {
  jump = ["..../..../..../..../....", "..1./..../..../..../..1."]
  turned = [
    Mark { time: 0, left: Cell { column: 0, row: 2 }, right: Cell { column: 3, row: 2 } },
    Mark { time: 40, left: Cell { column: 2, row: 4 }, right: Cell { column: 2, row: 0 } },
  ]
  expect feet(turned, [jump[0], jump[1], jump[0], jump[1], jump[0], jump[1]]) == "????RL"
}

test "a jump that leaves both feet nearer to where one was is uncertain" {
  expect feet([mark(0, 0, 9)], ["1........1....", "..............", "......1......1"]) == "LR??"
}

test "feet that touch make one uncertain strike" {
  expect feet([mark(0, 0, 3)], ["1..1", "1111", "1..1", "....", "1...", "1..1"]) == "?LR"
  expect feet([mark(0, 0, 3)], ["1111", "....", "1..1"]) == "?LR"
}

test "a foot that lands against the other makes their strike uncertain" {
  expect feet([mark(0, 0, 3)], ["11.1", "11..", "1111", "....", "1..1"]) == "?RLR"
  expect feet([mark(0, 0, 19)], ["1...................", "1111111111111......."]) == "?"
}

test "feet that land together, each in its own place, make an uncertain strike" {
  expect feet([mark(0, 0, 3)], ["....", each("1111", "9111", "1119"), "....", "1..1"]) == "?LR"

  // The left foot's inner edge takes the weight, before it's flat.
  expect feet([mark(0, 1, 4)], ["......", "..911.", "111111", "......"]) == "?"

  // One of them is down a frame before the other.
  expect feet([mark(0, 0, 4)], [each("1....", "....1"), "11111", "....."]) == "?"
}

test "one toe that lands between the lifted feet isn't taken for both, so it doesn't lose them" {
  (rest, toe) = (["........"; 5].join("/"), "...1..../..111.../.11111../..111.../...1....")
  var recording = sketch.drawn([rest, toe, rest], cell_mm: 20)
  (left, right) = (Cell { column: 0, row: 3 }, Cell { column: 7, row: 3 })
  recording.set_marks([Mark { time: 0, left, right }])
  expect follow(recording, 20).stances.size == 2
}

test "if the heels stay up, a foot that lands against the other is noticed wherever it came from" {
  expect feet([mark(0, 0, 8, span_mm: 80)], ["21.......", "2111....."]) == "?"
}

test "a heel that's lowered away from the other foot's place is still one foot" {
  expect feet([mark(0, 3, 6)], ["...1..1", "...1...", "1111..."]) == "LR"
}

test "a third foot loses the first two" {
  crowd = ["1......1......", "1......1.....1", "..............", "1............."]
  expect feet([mark(0, 0, 7)], crowd) == "????"
  expect feet([mark(0, 0, 7), mark(20, 0, 7)], crowd) == "???L"
}

test "something that's lying far from the marked feet is neither" {
  expect feet([mark(0, 0, 3)], ["1..1......1", "1.........1", "1..1......1"]) == "LR?R"
}

test "something lying far away isn't a standing foot until a foot's contact joins it" {
  start = [mark(0, 0, 9, span_mm: 80)]
  (rest, tap) = ("...........1", "..1........1")
  expect feet(start, [rest, ".........1.1", rest, tap]) == "?RL"
  expect feet(start, [rest, ".........1.1", ".........111", rest, tap]) == "??"
}

test "whatever something does out of her reach, it changes no strike's foot" (seed: u32) {
  // She dances anywhere in the first 12 columns. It may slide, change its weight or go.
  var rng = random.new(seed), alone = List<Text>(), watched = List<Text>(), place = 3
  gone_at = 1 + rng.below(30)
  for frame in 0..16 {
    dance = List.filled_by(12, _ => if rng.below(20) == 0 { "1" } else { "." }).join("")
    thing = if frame < gone_at { "{1 + rng.below(2)}" } else { "." }
    alone.push(dance + ".".repeat(12))
    watched.push(dance + ".".repeat(4 + place) + thing + ".".repeat(7 - place))
    place = (place + rng.below(3) - 1).clamp(0, 7)
  }

  start = mark(0, 2, 9, span_mm: each(80, 250))
  [without, seen] = [alone, watched].map(drawings => {
    tracing.find_strikes(marked(sketch.drawn(drawings.map(drawing => drawing[..])), [start]))
  }) else panic("there are two")

  expect seen.filter(strike => strike.cell.column < 12) == without
  expect seen.filter(strike => strike.cell.column >= 12).map(strike => strike.foot) == [:uncertain]
}

test "a foot that touches something lying on the mat is lost if their contact spreads" {
  start = [mark(0, 0, 3, span_mm: 80)]
  (apart, touching, after) = ("1..1.1..", "1..111..", "1..1....")
  expect feet(start, [apart, touching, "........", after]) == "L?LR"
  expect feet(start, [apart, touching, "1..1111.", "........", after]) == "????"
}

test "things that join each other, far from the feet, lose nothing" {
  expect feet([mark(0, 0, 3)], ["1..1......1.1", "1.........111", "1..1......111"]) == "LR?R"
}

test "the frame in which the feet join can lose them" {
  expect feet([mark(0, 0, 3)], ["1..1..", "11111.", "......", "1..1.."]) == "?LR"
  expect feet([mark(0, 0, 3)], ["1..1..", "111111", "......", "1..1.."]) == "???"
}

test "each part of a shared contact is still shared when they come apart" {
  expect feet([mark(0, 0, 3)], ["1111..", "1..1..", "1...1.", "1....1", "......", "1....."]) == "??"
}

test "one explanation is enough to lose the feet" {
  // The second contact is the left heel or the right foot, so joining it may or may not be a touch.
  start = [mark(0, 0, 12)]
  (toe, both, rest) = ("1............", "1...1........", ".............")
  expect feet(start, [toe, both, rest, toe]) == "L?L"
  expect feet(start, [toe, both, "11111........", rest, toe]) == "??"
}

test "a mark in the frame where the feet are lost, or before the next, finds them" {
  spread = ["1..1..", "111111", "......", "1..1.."]
  expect feet([mark(0, 0, 3), mark(each(10, 19), 0, 3)], spread) == "?LR"
  expect feet([mark(0, 0, 3), mark(9, 0, 3)], spread) == "???"
}

test "too many explanations lose the feet" {
  (blank, row) = ("......", "..1.1.")
  rest = [blank; 9].join("/")
  scatter = [row, blank, row, blank, row, blank, blank, blank, blank].join("/")
  tap = [blank, blank, blank, blank, blank, blank, blank, blank, "1....."].join("/")
  far = [Mark { time: 0, left: Cell { column: 0, row: 8 }, right: Cell { column: 5, row: 8 } }]
  expect feet(far, [rest, tap]) == "L"
  expect feet(far, [rest, scatter, rest, tap]) == "???????"
}

test "explanations that pile up over several frames lose the feet too" {
  (blank, row) = (".......", "..1.1..")
  var recording = sketch.drawn([
    [blank, blank, blank, blank, blank, blank, blank, blank, blank].join("/"),
    [row, blank, row, blank, blank, blank, blank, blank, blank].join("/"),
    [row, blank, row, blank, blank, blank, blank, blank, "1.....1"].join("/"),
  ])
  (left, right) = (Cell { column: 2, row: 8 }, Cell { column: 4, row: 8 })
  recording.set_marks([Mark { time: 0, left, right, span_mm: 1000 }])
  expect follow(recording, 10).stances.size == 16
  expect follow(recording, 20).stances.is_empty()
}

test "neither foot is favored" (seed: u32) {
  var rng = random.new(seed)
  drawings = List.filled_by(
    12,
    _ => List.filled_by(12, _ => if rng.below(9) == 0 { "1" } else { "." }).join(""),
  )
  lines = drawings.map(drawing => drawing[..])
  swapped = feet([mark(0, 8, 3)], lines).replace("L", "x").replace("R", "L").replace("x", "R")
  expect feet([mark(0, 3, 8)], lines) == swapped
}

// The dancer goes anywhere but against the other foot, or to where it was while it's in the air.
// README.md lists those among the moves that a mat can't see.
test "a wandering dancer's strike never gets the wrong foot" (seed: u32) {
  var rng = random.new(seed), places = [4, 11], is_down = [false, false]
  var drawings = List<Text>(), truth = ""
  for _ in 0..60 {
    drawings.push(
      List
        .filled_by(16, column => {
          if [0, 1].any(foot => is_down[foot] and places[foot] == column) { "1" } else { "." }
        })
        .join("")
    )

    foot = rng.below(2)
    if is_down[foot] {
      is_down[foot] = false
      continue
    }

    place = (places[foot] + rng.below(9) - 4).clamp(0, 15)
    (to_own, to_other) = ((place - places[foot]).abs(), (place - places[1 - foot]).abs())
    if to_other <= 1 or (not is_down[1 - foot] and 2 * to_other <= to_own) { continue }
    places[foot] = place
    is_down[foot] = true
    truth.add(["L", "R"][foot])
  }

  found = feet([mark(0, 4, 11, span_mm: each(80, 250))], drawings.map(drawing => drawing[..]))
  for i, foot in found.bytes { expect foot == '?' or foot == truth[i] }
}
