// The `compare` command: its options, and the way from a recording to what it prints.
import cli
import ./dust
import ./mat { Seconds, Time }
import ./mirror { Comparison, Percent }
import ./pace { Pace, same_pace }
import ./recording { Recording }
import ./report
import ./search { Search }
import ./specks
import ./stuck
import ./timing { Timing }

pub data Compare {
  from: Seconds,               // a moment just before the step's first strike
  to: Seconds,                 // a moment after its last strike
  repeat: Seconds?,            // the moment of the repeat that matches --from, if it isn't --to
  pace: Pace?,                 // how much of the step's time the repeat takes, if it isn't 100
  find: Bool,                  // search for the repeat's time, and for its pace unless that's given
  search_ms: Reach?,           // how far off the given time may be, if it isn't half of the step
  late_ms: Time = 30,          // a strike is late if it's more than this behind
  weak_percent: Percent = 70,  // it's weak if it has less than this much of the step's force
  window_ms: Time = 150,       // it's missing if it isn't within this of when it's due
  min_peak: u32 = 0,           // a strike whose peak is under this is a speck, and is left out
}
  where from.time < to.time, "--from has to be before --to",
    find or ((repeat else to).time - from.time).abs() >= to.time - from.time,
    "the repeat overlaps the step",
    late_ms < window_ms, "--late-ms has to be less than --window-ms",
    find or search_ms is none, "--search-ms needs --find",
    not find or to.time - from.time <= 60_000, "--find can't take a step that's over 60 s"

type Reach = Int where 0 <= it <= 30_000

pub Compare is cli.Cli {
  from as "--from TIME", to as "--to TIME", repeat as "--repeat TIME", pace as "--pace PERCENT"
}

const no_mark_hint = "The feet can't be followed until `steps mark` says where they start.\n"

pub fn answer(recording: Recording, options: Compare) -> Text {
  // With --find, no findings are listed unless the search succeeded, and then only its own.
  claim before report.findings(listed) {
    not options.find or (last Search.find returned found and identical(listed, found.comparison))
  }

  // The search and the findings have every strike but the specks. So no speck is ever a fault, a
  // repeat, part of a score or named in a refusal.
  spec taps = dust.strikes_despite_dust(recording, options.min_peak)
    .filter(strike => strike.peak >= options.min_peak)
  claim before Search.find(search) { search.rough.strikes == taps }
  claim before report.findings(listed) { listed.strikes == taps }

  // The findings allow for every speck of half of the limit or more that lands after the first
  // frame.
  claim before report.findings(listed) {
    every speck in dust.strikes_despite_dust(recording, options.min_peak) {
      is_soft = speck.peak < options.min_peak <= 2 * speck.peak
      if is_soft and speck.start > recording.start() {
        listed.soft_taps.has(speck) or listed.unfinished_specks.has(speck)
      }
    }
  }

  whole = of_every_strike(recording, options)
  given = specks.leave_out(whole, options.min_peak)
  hint = if recording.marks.any(mark => mark.time < given.to) { "" } else { no_mark_hint }
  footer = report.specks_left_out(specks.count_in_step(whole, options.min_peak)) + hint
  if not options.find { return report.findings(given) + footer }
  reach_ms = options.search_ms else (given.to - given.from) / 2
  found = Search { rough: given, reach_ms, is_pace_given: options.pace is not none }.find()
  report.timing(found) + report.findings(found.comparison) + footer
}

// The comparison that the options describe, with the specks still among its strikes.
fn of_every_strike(recording: Recording, options: Compare) -> Comparison {
  (from, to, repeat) = (options.from.time, options.to.time, (options.repeat else options.to).time)
  for time in [from, to, repeat] { recording.check_has(time) }
  strikes = dust.strikes_despite_dust(recording, options.min_peak)
  Comparison {
    stuck: stuck.among(strikes, recording),
    strikes,
    recorded_from: recording.start(),
    recorded_to: recording.end(),
    from,
    to,
    timing: Timing { repeat, pace: options.pace else same_pace },
    window_ms: options.window_ms,
    late_ms: options.late_ms,
    weak_percent: options.weak_percent,
  }
}
