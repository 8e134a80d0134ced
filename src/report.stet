// What each command prints.
import unicode
import ./contacts { Floor }
import ./mat { Cell, Time, seconds }
import ./mirror { Comparison, Finding }
import ./recording { Frame, Recording }
import ./search { Found, Refusal }
import ./strike { Strike }
import ./timing { Timing }

pub fn summary(recording: Recording) -> Text {
  mat = recording.mat
  full_count = recording.frames.count(frame => frame.readings is :full(_))
  var out =
    "mat     {mat.columns} by {mat.rows} cells of {mat.cell_mm} mm, noise up to {mat.noise}\n"
  out.add("time    {seconds(recording.start())} to {seconds(recording.end())} s\n")
  out.add(
    "frames  {recording.frames.size.with_commas()}, {full_count.with_commas()} of them full\n"
  )
  for mark in recording.marks {
    feet = "left at {mark.left}, right at {mark.right}, span {mark.span_mm} mm"
    out.add("mark    {seconds(mark.time)} s: {feet}\n")
  }

  index = if recording.index is some(strikes) {
    strikes.size.with_noun("strike", "strikes")
  } else {
    "none"
  }

  out + "index   {index}\n"
}

// Shows the pressures at this time, on the part of the mat that has any, and lists the contacts.
pub fn frame(recording: Recording, time: Time) -> Text {
  var floor = Floor(recording.mat)
  floor.advance(Frame { time, readings: :full(recording.pressures_at(time)) })
  var out = pressure_grid(floor)
  for contact in floor.contacts {
    cells = contact.cells.size.with_noun("cell", "cells")
    out.add("contact at {contact.center}: {cells}, force {contact.force}\n")
  }

  out
}

fn pressure_grid(floor: Floor) -> Text {
  mat = floor.mat
  var columns = List<Int>(), rows = List<Int>()
  for number, pressure in floor.pressures {
    if pressure == 0 { continue }
    cell = mat.cell_numbered(number)
    columns.push(cell.column)
    rows.push(cell.row)
  }

  if rows.is_empty() { return "no pressure\n" }
  shown_columns = worth_showing(columns)
  var heading: List<Text> = [""]
  for column in shown_columns { heading.push("{column}") }
  var lines: List<List<Text>> = [heading]
  for row in worth_showing(rows) {
    var line: List<Text> = ["{row}:"]
    for column in shown_columns {
      pressure = floor.pressures[mat.number_of(Cell { column, row })]
      line.push(if pressure == 0 { "." } else { "{pressure}" })
    }

    lines.push(line)
  }

  unicode.format_table(lines, List.filled(heading.size, unicode.Align.right))
}

// Keeps the rows or columns that have pressure, and one from each gap between them. Otherwise a
// speck of noise in a far corner would fill the screen with dots.
fn worth_showing(with_pressure: [Int]) -> List<Int> {
  var shown = with_pressure.flat_map(line => [line, line + 1]).sorted()
  shown.dedup()
  _ = shown.pop()
  shown
}

pub fn strike_list(strikes: [Strike]) -> Text {
  var lines: List<List<Text>> = [["start", "end", "foot", "cell", "peak"]]
  for strike in strikes {
    end = if strike.end is some(time) { seconds(time) } else { "-" }
    lines.push([seconds(strike.start), end, strike.foot.name, "{strike.cell}", "{strike.peak}"])
  }

  unicode.format_table(lines, [:right, :right, :left, :left, :right])
}

pub fn timing(found: Found) -> Text {
  Timing { repeat, pace } = found.comparison.timing
  counts = "{found.on_time.with_commas()} of {found.strike_count.with_commas()}"
  "repeat at {seconds(repeat)}, pace {pace}%, {counts} on time\n"
}

pub fn refusal(refused: Refusal) -> Text {
  match refused {
    :before_recording(best, recorded_from) =>
      "the best fit, {describe_timing(best)}, is before the recording, which starts at "
        + "{seconds(recorded_from)} s. Move --from later, to just before the step's first strike"
    :no_repeat(best, why, first_uncertain) => {
      reason = match why {
        :few_on_time(on_time, strike_count) =>
          "has only {on_time.with_commas()} of {strike_count.with_commas()} on time"
        :beyond_reach(given, reach_ms) => "is over {reach_ms} ms from {seconds(given)} s"
        :extreme_pace => "is at the limit of the paces that were tried"
      }

      hint = first_uncertain.map(time => ". The first uncertain strike lands at {seconds(time)} s")
      "no repeat was found: the best fit, {describe_timing(best)}, {reason}" + (hint else "")
    }
    :more_than_one(best, rival) =>
      "more than one repeat fits: {describe_timing(best)}, and {describe_timing(rival)}. "
        + "Narrow the search with --repeat and --search-ms"
    :inside_step(best, stray, to_move) => {
      advice = match to_move {
        :from => "Move --from past that strike"
        :to => "Move --to back to that strike, or before it"
      }

      "the strike at {seconds(stray.start)} s is inside the step, but may belong to the repeat "
        + "{describe_timing(best)}. {advice}"
    }
  }
}

fn describe_timing(fit: Timing) -> Text { "at {seconds(fit.repeat)} s and pace {fit.pace}%" }

// Lists the strikes that are missing, late, weak or uncertain, and counts each kind.
pub fn findings(comparison: Comparison) -> Text {
  proved require comparison.is_sorted()

  all = comparison.findings()
  var lines: List<List<Text>> = [["step", "foot", "due", "foot", "in the repeat"]]
  for finding in all {
    fault = describe_fault(comparison, finding) else continue
    strike = comparison.strikes[finding.position]
    due = seconds(comparison.due(strike))
    lines.push([seconds(strike.start), strike.foot.name, due, strike.foot.mirrored().name, fault])
  }

  listing = if lines.size == 1 { "" } else { unicode.format_table(lines, [:right, :left, :right]) }
  missing = all.count(finding => finding.outcome == :missing).with_commas()
  late = all.count(finding => finding.outcome is :repeated(repeat) and repeat.is_late).with_commas()
  weak = all.count(finding => finding.outcome is :repeated(repeat) and repeat.is_weak).with_commas()
  uncertain = all.count(finding => finding.outcome == :uncertain).with_commas()
  total = all.size.with_noun("strike", "strikes")
  listing
    + "{total} in the step: {missing} missing, {late} late, {weak} weak, {uncertain} uncertain\n"
}

pub fn specks_left_out(count: Size) -> Text {
  if count == 0 { "" } else { "specks left out of the step: {count.with_commas()}\n" }
}

fn describe_fault(comparison: Comparison, finding: Finding) -> Text? {
  repeat = match finding.outcome {
    :missing => return "missing"
    :uncertain => return "uncertain"
    :repeated(repeat) => repeat
  }

  (strike, again) = (comparison.strikes[finding.position], comparison.strikes[repeat.position])
  var faults = List<Text>()
  if repeat.is_late {
    faults.push("late by {again.start - comparison.due(strike)} ms")
  }

  if repeat.is_weak {
    faults.push("weak, at {100 * again.peak / strike.peak}% of the force")
  }

  if faults.is_empty() { none } else { faults.join(", and ") }
}
