import random
import ./dances { comparing, tap }
import ./mat { Cell }
import ./pace { Pace, PerMille }
import ./specks

fn Comparison.verdicts(self) -> Text {
  @findings()
    .map(finding => match finding.outcome {
      :missing => "missing"
      :uncertain => "?"
      :repeated(Repeat { is_late: true, is_weak: true, .. }) => "late+weak"
      :repeated(Repeat { is_late: true, .. }) => "late"
      :repeated(Repeat { is_weak: true, .. }) => "weak"
      :repeated(_) => "ok"
    })
    .join(" ")
}

fn verdicts(strikes: [Strike]) -> Text { comparing(strikes).verdicts() }

test "late, weak and missing begin just past their limits" {
  step = tap(1500, :right)
  expect verdicts([step, tap(each(2350, 2500, 2530), :left, 70)]) == "ok"
  expect verdicts([step, tap(each(2531, 2650), :left)]) == "late"
  expect verdicts([step, tap(2500, :left, 69)]) == "weak"
  expect verdicts([step, tap(2531, :left, 69)]) == "late+weak"
  expect verdicts([step, tap(2349, :left), tap(2651, :left)]) == "missing"
}

test "a strike on the same foot isn't a mirrored repeat" {
  expect verdicts([tap(1500, :right), tap(2500, :right)]) == "missing"
}

test "two feet that land together are each compared with the other" {
  jumps = [
    tap(1500, :left, 100),
    tap(1500, :right, 50),
    tap(2500, :left, 50),
    tap(2500, :right, 50),
  ]
  expect verdicts(jumps) == "weak ok"
}

test "the step includes its start and not its end, and can't repeat itself" {
  expect verdicts([tap(999, :left), tap(2000, :left)]) == ""
  expect verdicts([tap(1000, :right), tap(1999, :left)]) == "missing missing"
}

test "the repeat may come before the step" {
  strikes = [tap(540, :left), tap(1500, :right)]
  expect Comparison { ..comparing(strikes), timing: Timing { repeat: 0 } }.verdicts() == "late"
}

test "an uncertain strike on either side is no evidence of a fault" {
  expect verdicts([tap(1500, :uncertain)]) == "?"
  expect verdicts([tap(1500, :right), tap(2600, :uncertain, 1)]) == "?"
  expect verdicts([tap(1500, :right), tap(2500, :uncertain), tap(2600, :left)]) == "?"
  expect verdicts([tap(1500, :right), tap(1600, :uncertain), tap(2600, :left)]) == "? ?"
}

test "an uncertain strike that makes no difference is ignored" {
  expect verdicts([tap(1500, :right), tap(2540, :left), tap(2600, :uncertain)]) == "late"
  expect verdicts([tap(1500, :right), tap(2330, :uncertain), tap(2651, :uncertain)]) == "missing"
}

test "a fault is uncertain if just some of the uncertain strikes would change its partner" {
  // If only the one in the step was the right foot's, then it has this repeat, and is early.
  (step, late) = (tap(1480, :right), tap(2580, :left))
  expect verdicts([step, tap(1630, :uncertain), late, tap(2710, :uncertain)]) == "? ?"

  // The same goes for one in the step whose window only just meets this strike's.
  edge = [tap(1000, :uncertain), tap(1300, :right), tap(2000, :uncertain), tap(2150, :left, 1)]
  expect verdicts(edge) == "? ?"

  // If only the one in the repeat was the left foot's, then the whole treble is there.
  treble = [tap(1400, :right), tap(1500, :right), tap(1600, :right)]
  again = [tap(2500, :left), tap(2600, :left), tap(2700, :uncertain)]
  expect verdicts(treble + [tap(1700, :uncertain)] + again) == "? ok ok ?"
}

test "a strike may be hidden in a long contact of both feet" {
  together = Strike { ..tap(2100, :uncertain), end: each(Time.of(2351), none) }
  expect verdicts([tap(1500, :right), together]) == "?"
}

test "a strike isn't late or weak if its real repeat may be hidden in a contact of both feet" {
  (step, extra) = (tap(1500, :right), each(tap(2600, :left), tap(2400, :left, 1)))
  expect verdicts([step, extra, Strike { ..tap(2100, :uncertain), end: 2401 }]) == "?"
  expect verdicts([step, extra, Strike { ..tap(2100, :uncertain), end: 2400 }])
    == verdicts([step, extra])
}

test "a strike isn't late if a nearer uncertain strike could be paired with another" {
  (step, late) = (tap(1500, :right), tap(2560, :left))
  expect verdicts([tap(1480, :uncertain), step, tap(2490, :uncertain), late]) == "? ?"
}

test "a strike isn't late or weak if a nearer repeat wouldn't have been recorded" {
  ending = comparing([tap(1500, :right), tap(2400, :left, 1)])
  expect Comparison { ..ending, recorded_to: 2599 }.verdicts() == "?"
  expect Comparison { ..ending, recorded_to: 2600 }.verdicts() == "weak"

  opening = Comparison {
    ..comparing([tap(1100, :right), tap(160, :left)]),
    timing: Timing { repeat: 0 },
  }

  expect Comparison { ..opening, recorded_from: 40 }.verdicts() == "?"
  expect Comparison { ..opening, recorded_from: 39 }.verdicts() == "late"
}

test "a fault is uncertain if a strike that's hidden nearby would change its partner" {
  // The treble is repeated 60 ms early, and its first strike lands against the standing foot.
  treble = [tap(1500, :right), tap(1600, :right), tap(1700, :right)]
  standing = Strike { ..tap(2200, :uncertain), end: 2480 }
  expect verdicts(treble + [standing, tap(2540, :left), tap(2640, :left)]) == "? ? ?"

  // It's the step's last strike that does so, and the repeat is 70 ms early.
  leaning = Strike { ..tap(1200, :uncertain), end: 1660 }
  expect verdicts([leaning, tap(1500, :right), tap(2430, :left), tap(2550, :left)]) == "? ?"
}

test "a fault stands if on-time strikes or a pause lie between it and a hidden one" {
  step = [1100, 1500, 1600, 1700].map(start => tap(start, :right))
  on_time = comparing(step + [tap(2500, :left, 1), tap(2600, :left), tap(2700, :left)])
  expect Comparison { ..on_time, recorded_to: 2750 }.verdicts() == "missing weak ok ok"

  standing = Strike { ..tap(2660, :uncertain), end: none }
  expect verdicts(step + [tap(2500, :left, 1), tap(2600, :left), standing]) == "missing weak ok ?"
}

test "a contact that's down through a strike and its repeat may hide the real one" {
  (step, late) = (tap(1500, :right), tap(2560, :left, 1))
  lying = Strike { ..tap(900, :uncertain), end: each(Time.of(2560), Time.of(2561), none) }
  expect verdicts([lying, step, late]) == "?"
  expect verdicts([Strike { ..lying, start: 1501 }, step, late]) == "? ?"
}

// The same dance, with an uncertain contact that's stuck. It's the first of the strikes.
fn Comparison.with_stuck_contact(self) -> Comparison {
  lying = Strike { ..tap(@recorded_from, :uncertain), end: none }
  Comparison { ..self, strikes: [lying] + @strikes, stuck: Set.of([0]) }
}

test "a stuck contact hides nothing, but is compared as an uncertain strike in the first frame" {
  dance = comparing([tap(1100, :right), tap(1500, :right), tap(1900, :left), tap(2940, :right, 1)])
  expect dance.with_stuck_contact().verdicts() == "missing missing late+weak"

  opening = Comparison { ..dance, recorded_from: 1000 }
  expect opening.with_stuck_contact().verdicts() == "? missing missing late+weak"

  // It may be the one that's repeated at 2 s.
  early = Comparison { ..opening, strikes: [tap(1100, :right), tap(2000, :left, 1)] }
  expect early.verdicts() == "weak" and early.with_stuck_contact().verdicts() == "? ?"
}

test "a strike isn't missing if one that the end cut short could be its repeat" {
  cut_short = Strike { ..tap(2600, :left), end: none }
  step = [tap(1500, :right), tap(1600, :uncertain)]
  expect Comparison { ..comparing(step + [cut_short]), recorded_to: 2700 }.verdicts() == "? ?"
}

test "the ends of the recording are no evidence of a fault" {
  step = tap(1500, :right)
  just_landed = Strike { ..tap(2600, :left, 1), end: none }
  expect Comparison { ..comparing([step]), recorded_from: 1500 }.verdicts() == "?"
  expect Comparison { ..comparing([step]), recorded_to: 2649 }.verdicts() == "?"
  expect Comparison { ..comparing([step]), recorded_to: 2650 }.verdicts() == "missing"
  expect Comparison { ..comparing([step, just_landed]), recorded_to: 2700 }.verdicts() == "?"
  expect verdicts([step, just_landed]) == "?"
  expect verdicts([step, Strike { ..just_landed, peak: 70 }]) == "late"
  expect verdicts([step, Strike { ..just_landed, end: 4000 }]) == "late+weak"
}

fn paced(per_mille: PerMille, strikes: [Strike]) -> Comparison {
  Comparison {
    ..comparing(strikes),
    timing: Timing { repeat: 2000, pace: Pace { per_mille } },
    recorded_to: 5000,
  }
}

test "a window is around the paced due time, and the pace doesn't change its size" {
  step = tap(1999, :right)
  (per_mille, due) = each((PerMille(500), 2500), (PerMille(1015), 3014), (PerMille(2000), 3998))
  expect paced(per_mille, [step, tap(due + each(-150, 30), :left)]).verdicts() == "ok"
  expect paced(per_mille, [step, tap(due + each(31, 150), :left)]).verdicts() == "late"
  expect paced(per_mille, [step, tap(due - 151, :left), tap(due + 151, :left)]).verdicts()
    == "missing"
  expect paced(per_mille, [step, tap(due + 150, :uncertain)]).verdicts() == "?"
}

test "a hidden strike of the step may take a repeat if it would be due within two windows" {
  // It lands 598 ms after the other, but at this pace they're due 299 ms apart.
  quick = [tap(1100, :right), tap(2200, :left)]
  expect paced(500, quick + [tap(1698, :uncertain)]).verdicts() == "? ?"
  expect paced(500, quick + [tap(1701, :uncertain)]).verdicts() == "late ?"

  // At this one, they only have to be over 150 ms apart.
  slow = [tap(1100, :right), tap(2350, :left)]
  expect paced(2000, slow + [tap(1249, :uncertain)]).verdicts() == "? ?"
  expect paced(2000, slow + [tap(1251, :uncertain)]).verdicts() == "late ?"
}

type Beat = Int where 0 <= it < 20
type Side = left | right
data Note { beat: Beat, side: Side, is_left_out: Bool }

fn Note.foot(self) -> Foot {
  if @side == :left { :left } else { :right }
}

// The beats are 50 ms apart, so each window has several.
test "in an exact repeat, just the strikes that were left out are missing" (notes: List<Note>) {
  var step = notes.sorted_by(note => (note.beat, Int(note.side)))
  step.dedup_by(note => (note.beat, note.side))
  danced = step.map(note => tap(1000 + 50 * note.beat, note.foot()))
  kept = step.filter(note => not note.is_left_out)
  again = kept.map(note => tap(2000 + 50 * note.beat, note.foot().mirrored()))
  expect verdicts(danced + again)
    == step.map(note => if note.is_left_out { "missing" } else { "ok" }).join(" ")
}

// A crowded step and its repeat, in which up to four strikes are uncertain. Times often tie, or
// fall on the edge of a window. Each strike has its own cell, to tell them apart.
fn crowded_dance(seed: u32) -> Comparison {
  var rng = random.new(seed), strikes = List<Strike>(), doubts = 0
  (count, beats, beat_ms) = (2 + rng.below(13), 4 + rng.below(17), 30 + 10 * rng.below(3))
  for i in 0..count {
    is_in_step = i % 2 == 0
    var foot: Foot = if is_in_step == (rng.below(6) > 0) { :right } else { :left }
    if doubts < 4 and rng.below(3) == 0 {
      foot = :uncertain
      doubts += 1
    }

    start = (if is_in_step { 1000 } else { 2000 }) + beat_ms * rng.below(beats)
    cell = Cell { column: i + 1, row: 0 }
    strikes.push(Strike { ..tap(start, foot, 50 + rng.below(51)), cell })
  }

  comparing(strikes)
}

// The same dance, for each way that its uncertain strikes could really have been.
fn Comparison.resolutions(self) -> List<Comparison> {
  at = @strikes.find_where(strike => strike.foot == :uncertain) else return [self]
  [Foot.left, :right].flat_map(foot => {
    var resolved = copy self
    resolved.strikes[at].foot = foot
    resolved.resolutions()
  })
}

// The same dance, if each uncertain contact hid a flurry of one foot's strikes. They're listed
// on both sides of any others that land at the same time.
fn Comparison.flurries(self) -> List<Comparison> {
  at = @strikes.find_where(strike => strike.foot == :uncertain) else return [self]
  start = @strikes[at].start
  [Foot.left, :right].flat_map(foot => {
    flurry = [0, 10, 19].flat_map(ms => List.filled(4, tap(start + ms, foot)))
    strikes =
      (flurry + @strikes[..at] + @strikes[at + 1..] + flurry).sorted_by(strike => strike.start)
    Comparison { ..self, strikes }.flurries()
  })
}

// Each strike that's called missing, late or weak, with its repeat.
fn Comparison.faults(self) -> List<(Cell, Cell?)> {
  @findings().filter_map(finding => {
    cell = @strikes[finding.position].cell
    match finding.outcome {
      :missing => (cell, none)
      :repeated(repeat) if repeat.is_late or repeat.is_weak =>
        (cell, @strikes[repeat.position].cell)
      else => none
    }
  })
}

test "a fault stands whichever feet made the uncertain strikes, and no doubt is needless" (
  seed: u32,
) {
  dance = crowded_dance(seed)
  resolutions = dance.resolutions()
  truths = resolutions.map(resolved => resolved.findings())
  for i, finding in dance.findings() {
    match finding.outcome {
      :repeated(Repeat { is_late: false, is_weak: false, .. }) => {}
      :repeated(_) | :missing => expect truths.all(truth => truth[i] == finding)
      :uncertain => {
        strike = dance.strikes[finding.position]
        due = strike.start + 1000
        expect strike.foot == :uncertain
          or truths.any(truth => truth[i] != truths[0][i])
          or dance.strikes.any(other => {
            other.foot == :uncertain and due - 170 < other.start <= due + 150
          })
          or resolutions[0].faults().any(fault => {
            fault.0 == strike.cell and dance.flurries().any(other => not other.faults().has(fault))
          })
      }
    }
  }
}

test "a stuck contact changes no finding of a step that's after the first frame" (seed: u32) {
  dance = crowded_dance(seed)
  expect dance.with_stuck_contact().verdicts() == dance.verdicts()
}

// The step takes twice or half as long, and the pace makes up for it.
test "the findings depend on the due times, and not on the pace that gave them" (seed: u32) {
  var dance = crowded_dance(seed)
  per_mille: PerMille = each(500, 2000)
  for edit strike in dance.strikes {
    if strike.cell.column % 2 == 0 { strike.start += 8000 }
    strike.end = strike.start + 1
  }

  dance.strikes.sort_by(strike => strike.start)
  dance = Comparison { ..dance, to: 5000, timing: Timing { repeat: 10_000 }, recorded_to: 20_000 }
  var scaled = copy dance
  scaled.timing.pace = Pace { per_mille }
  for edit strike in scaled.strikes {
    if strike.start >= 5000 { continue }
    strike.start = 1000 + (strike.start - 1000) * 1000 / per_mille
    strike.end = strike.start + 1
  }

  expect scaled.verdicts() == dance.verdicts()
}

// ## Dances that the mat saw only part of

// A crowded dance in which every strike is seen, and some stay down for longer than a window.
fn plain_dance(seed: u32) -> Comparison {
  var dance = crowded_dance(seed)
  for edit strike in dance.strikes {
    if strike.cell.column % 3 == 0 { strike.end = strike.start + 400 }
    if strike.foot == :uncertain {
      strike.foot = if strike.start < 2000 { :right } else { :left }
    }
  }

  dance
}

// Her feet touch for a while, and some of the strikes in that time are lost in their contact.
fn Comparison.with_touch(self, longest_ms: Time, edit rng: random.Rng) -> Comparison {
  start = 800 + 10 * rng.below(220)
  end = min(start + 10 + 10 * rng.below(longest_ms / 10), @recorded_to)
  var strikes: List<Strike> = [Strike { ..tap(start, :uncertain), end }]
  for strike in @strikes {
    is_lost = strike.foot != :uncertain and start <= strike.start < end and rng.below(3) > 0
    if not is_lost { strikes.push(strike) }
  }

  Comparison { ..self, strikes: strikes.sorted_by(strike => strike.start) }
}

// Whether it's on the mat at any time from `earliest` to `latest`.
fn Strike.is_down_during(self, earliest: Int, latest: Int) -> Bool {
  @start <= latest and (@end else latest + 1) > earliest
}

// What a passage between these times would show, if each strike is at its peak as it lifts.
fn Comparison.cut(self, first: Time, last: Time) -> Comparison {
  strikes = @strikes.filter(strike => strike.is_down_during(first, last)).map(strike => {
    seen = Strike { ..strike, start: max(strike.start, first) }
    if strike.is_down_during(last, last) { Strike { ..seen, end: none, peak: 1 } } else { seen }
  })

  Comparison { ..self, strikes, recorded_from: first, recorded_to: last }
}

test "a fault is one that she really made, whatever the mat didn't see" (seed: u32) {
  var rng = random.new(seed), dance = plain_dance(seed)
  is_backward = each(false, true)
  if is_backward {
    dance = Comparison { ..dance, from: 2100, to: 3000, timing: Timing { repeat: 1100 } }
  }

  dance.timing.pace = Pace { per_mille: each(1000, 500 + rng.below(1501)) }

  // A touch is brief, or may last from the step until after its repeat.
  longest_ms: Time = each(400, 2500)
  real = dance.faults()
  for _ in 0..20 {
    var seen = copy dance
    for _ in 0..rng.below(3) { seen = seen.with_touch(longest_ms, edit rng) }
    (first, last) = (1000 + 10 * rng.below(11), 2000 + 10 * rng.below(100))
    if rng.below(2) == 0 {
      seen = if is_backward { seen.cut(first, 4000) } else { seen.cut(0, last) }
    }

    for fault in seen.faults() { expect real.has(fault) }
  }
}

// ## Specks that the end cut short

fn Comparison.verdicts_above_specks(self) -> Text { specks.leave_out(self, 10).verdicts() }

fn unfinished(start: Time, foot: Foot) -> Strike { Strike { ..tap(start, foot, 1), end: none } }

test "a speck that's still down at the end may be the repeat, if it lands in time" {
  step = tap(1500, :right)
  foot: Foot = each(:left, :uncertain)
  expect comparing([step, unfinished(each(2350, 2650), foot)]).verdicts_above_specks() == "?"
  expect comparing([step, unfinished(each(2349, 2651), foot)]).verdicts_above_specks() == "missing"
  expect comparing([step, unfinished(2500, :right)]).verdicts_above_specks() == "missing"
  expect comparing([step, unfinished(2500, foot), tap(2560, :left)]).verdicts_above_specks() == "?"
  expect comparing([step, unfinished(2500, foot), tap(2520, :left)]).verdicts_above_specks() == "ok"
}

test "an uncertain, unfinished speck may hide a repeat in the last window, unless it's stuck" {
  dance = Comparison {
    ..comparing([unfinished(0, :uncertain), tap(1500, :right)]),
    recorded_to: 2799,
  }

  expect dance.verdicts_above_specks() == "?"
  expect Comparison { ..dance, recorded_to: 2800 }.verdicts_above_specks() == "missing"
  expect Comparison { ..dance, stuck: Set.of([0]) }.verdicts_above_specks() == "missing"
}

test "an unfinished speck that was down in the first frame can't take a strike's repeat" {
  dance = comparing([unfinished(1000, :uncertain), tap(1100, :right), tap(2000, :left, 50)])
  expect Comparison { ..dance, recorded_from: 1000 }.verdicts_above_specks() == "weak"
  expect Comparison { ..dance, recorded_from: 999 }.verdicts_above_specks() == "?"
}

test "a fault is one that she really made, though the end makes specks of her last taps" (
  seed: u32,
) {
  var dance = plain_dance(seed)
  is_backward = each(false, true)
  for last in 2110..3000 by 10 {
    if is_backward {
      dance = Comparison { ..dance, from: 2100, to: last, timing: Timing { repeat: 1100 } }
    }

    real = dance.faults()
    for fault in specks.leave_out(dance.cut(0, last), 10).faults() { expect real.has(fault) }
  }
}

// ## Specks that may be soft taps

test "a speck that has lifted may be the repeat as it lands, unless it's dust" {
  step = tap(1500, :right)
  foot: Foot = each(:left, :uncertain)
  expect comparing([step, tap(each(2350, 2650), foot, 5)]).verdicts_above_specks() == "?"
  expect comparing([step, tap(each(2349, 2651), foot, 9)]).verdicts_above_specks() == "missing"
  expect comparing([step, tap(2500, foot, 4)]).verdicts_above_specks() == "missing"
  expect comparing([step, tap(2500, :right, 9)]).verdicts_above_specks() == "missing"

  // It hides nothing once it's down, even in the last window.
  lying = Strike { ..tap(2300, :uncertain, 9), end: 2700 }
  expect Comparison { ..comparing([step, lying]), recorded_to: 2700 }.verdicts_above_specks()
    == "missing"
}

test "a soft tap in the step may take a strike's repeat, unless it's in the first frame" {
  dance = comparing([tap(1000, :right, 5), tap(1100, :right), tap(2000, :left, 50)])
  expect Comparison { ..dance, recorded_from: 999 }.verdicts_above_specks() == "?"
  expect Comparison { ..dance, recorded_from: 1000 }.verdicts_above_specks() == "weak"
}

test "a fault stands whichever specks of half of --min-peak or more were real taps" (seed: u32) {
  var rng = random.new(~seed), dance = plain_dance(seed)
  if each(false, true) {
    dance = Comparison { ..dance, from: 2000, to: 3000, timing: Timing { repeat: 1000 } }
  }

  dance.timing.pace = Pace { per_mille: each(1000, 500 + rng.below(1501)) }

  // Every peak is from 50 to 100, so none is dust. The mat may not know a speck's foot.
  min_peak = u32(51 + rng.below(30))
  var seen = copy dance
  for edit strike in seen.strikes {
    if strike.peak < min_peak and rng.below(3) == 0 { strike.foot = :uncertain }
  }

  told = specks.leave_out(seen, min_peak)
  for _ in 0..10 {
    var danced = copy dance
    danced.strikes.retain(strike => strike.peak >= min_peak or rng.below(3) > 0)
    real = danced.faults()
    for fault in told.faults() { expect real.has(fault) }
  }

  // They change nothing else, so a strike that looks right stays so.
  plain = Comparison { ..dance, strikes: told.strikes }.findings()
  for i, finding in told.findings() {
    looks_right = plain[i].outcome is :repeated(Repeat { is_late: false, is_weak: false, .. })
    expect finding == plain[i] or (finding.outcome == :uncertain and not looks_right)
  }
}
