// How fast a repeat is danced, and what that does to the times in a step.

// How much of the step's time the repeat takes.
pub data Pace { per_mille: PerMille }

pub type PerMille = Int where 500 <= it <= 2000

pub const same_pace = Pace { per_mille: 1000 }

type Tenths = Decimal(1)

pub Pace is Shown, FromText {
  misfit = "must be a percentage from 50 to 200, with one decimal at most"

  fn text(self) -> Text { Tenths.units(@per_mille).text() }

  fn read(text: Str) -> Pace? {
    Pace { per_mille: try PerMille.of((try Tenths.read(text)).units) }
  }
}

expect Pace.read("50") == Pace { per_mille: 500 } and Pace.read("200.0") == Pace { per_mille: 2000 }
expect Pace.read("105.4").map(pace => "{pace}") == "105.4" and "{same_pace}" == "100.0"
expect Pace.read(each("49.9", "200.1", "100.25", "-100", "100%", "")) is none

// How long this much of the step takes in the repeat.
pub fn Pace.stretch(self, ms: Int) -> Int {
  // It's to the nearest millisecond, halves up.
  claim -500 < 1000 * result - ms * @per_mille <= 500

  (ms * @per_mille + 500).floor_div(1000)
}

// The least of the step that takes this long in the repeat, or longer.
pub fn Pace.least_lasting(self, ms: Int) -> Int { (1000 * ms - 500).ceil_div(@per_mille) }

expect [0, 4, 5, 14, 15].map(ms => Pace { per_mille: 1100 }.stretch(ms)) == [0, 4, 6, 15, 17]
expect [1, 2, 3].map(ms => Pace { per_mille: 500 }.stretch(ms)) == [1, 1, 2]

test "least_lasting undoes stretch" (pace: Pace, ms: i32) {
  least = pace.least_lasting(ms)
  expect pace.stretch(least - 1) < ms <= pace.stretch(least)
}
