// The command line, and all reading and writing of files.
import cli
import io
import system
import ./amendment { Amendment, NoMark }
import ./dust
import ./file_format
import ./mat { Cell, Length, Seconds, Time }
import ./mirror { Comparison, Percent }
import ./pace { Pace, same_pace }
import ./passage
import ./recording { Flaw, Mark, NotRecorded, Recording, heel_to_toe_mm }
import ./report
import ./search { Refusal, Search }
import ./specks
import ./stuck
import ./tracing

// Finds the strikes in a pressure mat's recording, and compares a step with its mirrored repeat.
// Times are in seconds on the mat's clock, and a cell is COLUMN,ROW, counted from 0.
type Command =
  | info(recording: cli.File)              // describe a recording
  | frame(recording: cli.File, At)         // show the pressures and contacts at one time
  | mark(recording: cli.File, Feet)        // say where the feet are, so that they can be followed
  | unmark(recording: cli.File, At)        // remove a mark
  | index(recording: cli.File)             // add an index of the strikes to the file
  | strikes(recording: cli.File)           // list the strikes
  | compare(recording: cli.File, Compare)  // list what's missing, late or weak in a step's repeat
  | extract(recording: cli.File, Extract)  // save a passage as a new recording

data At { at: Seconds }

data Feet {
  at: Seconds,
  left: Cell,
  right: Cell,
  span_mm: Length = heel_to_toe_mm,  // from heel to toe, or 80 if the heels stay up
}

data Compare {
  from: Seconds,               // a moment just before the step's first strike
  to: Seconds,                 // a moment after its last strike
  repeat: Seconds?,            // the moment of the repeat that matches --from, if it isn't --to
  pace: Pace?,                 // how much of the step's time the repeat takes, if it isn't 100
  find: Bool,                  // search for the repeat's time, and for its pace unless that's given
  search_ms: Reach?,           // how far off the given time may be, if it isn't half of the step
  late_ms: Time = 30,          // a strike is late if it's more than this behind
  weak_percent: Percent = 70,  // it's weak if it has less than this much of the step's force
  window_ms: Time = 150,       // it's missing if it isn't within this of when it's due
  min_peak: u32 = 0,           // a strike whose peak is under this is a speck, and is left out
}
  where from.time < to.time, "--from has to be before --to",
    find or ((repeat else to).time - from.time).abs() >= to.time - from.time,
    "the repeat overlaps the step",
    late_ms < window_ms, "--late-ms has to be less than --window-ms",
    find or search_ms is none, "--search-ms needs --find",
    not find or to.time - from.time <= 60_000, "--find can't take a step that's over 60 s"

type Reach = Int where 0 <= it <= 30_000

data Extract {
  from: Seconds,
  to: Seconds,
  out: cli.File,  // the new file, which mustn't exist yet
} where from.time <= to.time, "--from can't be after --to"

Command is cli.Cli
At is cli.Cli { at as "--at TIME" }

Feet is cli.Cli {
  at as "--at TIME", left as "--left CELL", right as "--right CELL"
}

Compare is cli.Cli {
  from as "--from TIME", to as "--to TIME", repeat as "--repeat TIME", pace as "--pace PERCENT"
}

Extract is cli.Cli { from as "--from TIME", to as "--to TIME", out as "-o --out" }

// A file is only written by `amend`, which replaces it all at once, or under a name that's free.
claim never uses files except [files.read, io.update, io.save_new]
claim never uses io.update except [amend]

const no_mark_hint = "The feet can't be followed until `steps mark` says where they start.\n"

fn load(file: cli.File) -> Recording { file_format.decode(io.read(file.path())) }

// Replaces the file all at once, and takes turns with other runs.
fn amend(file: cli.File, amendment: Amendment) {
  io.update(file.path(), contents => {
    amendment.applied_to(contents else fail io.error(file.path(), :missing))
  })
}

fn show_frame(recording: Recording, at: Seconds) -> Text {
  recording.check_has(at.time)
  report.frame(recording, at.time)
}

fn compare(recording: Recording, options: Compare) -> Text {
  // With --find, no findings are listed unless the search succeeded, and then only its own.
  claim before report.findings(listed) {
    not options.find or (last Search.find returned found and identical(listed, found.comparison))
  }

  // The search and the findings have every strike but the specks. So no speck is ever a fault, a
  // repeat, part of a score or named in a refusal.
  spec taps = dust.strikes_despite(recording, options.min_peak)
    .filter(strike => strike.peak >= options.min_peak)
  claim before Search.find(search) { search.rough.strikes == taps }
  claim before report.findings(listed) { listed.strikes == taps }

  // The findings allow for every speck of half of the limit or more that lands after the first
  // frame.
  claim before report.findings(listed) {
    every speck in dust.strikes_despite(recording, options.min_peak) {
      is_soft = speck.peak < options.min_peak <= 2 * speck.peak
      if is_soft and speck.start > recording.start() { listed.doubtful_specks.has(speck) }
    }
  }

  (from, to, repeat) = (options.from.time, options.to.time, (options.repeat else options.to).time)
  for time in [from, to, repeat] { recording.check_has(time) }
  hint = if recording.marks.any(mark => mark.time < to) { "" } else { no_mark_hint }
  strikes = dust.strikes_despite(recording, options.min_peak)
  whole = Comparison {
    stuck: stuck.among(strikes, recording),
    strikes,
    recorded_from: recording.start(),
    recorded_to: recording.end(),
    from,
    to,
    repeat,
    pace: options.pace else same_pace,
    window_ms: options.window_ms,
    late_ms: options.late_ms,
    weak_percent: options.weak_percent,
  }

  given = specks.leave_out(whole, options.min_peak)
  footer = report.specks_left_out(specks.count_in_step(whole, options.min_peak)) + hint
  if not options.find { return report.findings(given) + footer }
  reach_ms = options.search_ms else (to - from) / 2
  found = Search { rough: given, reach_ms, pace: options.pace }.find()
  report.timing(found) + report.findings(found.comparison) + footer
}

fn extract(recording: Recording, options: Extract) -> Text {
  extracted = passage.extract(recording, options.from.time, options.to.time)
  io.save_new(options.out.path(), file_format.encode(extracted))
  report.summary(extracted)
}

// Returns what to print.
fn run(command: Command) -> Text {
  match command {
    :info(file) => report.summary(load(file))
    :frame(file, options) => show_frame(load(file), options.at)
    :mark(file, Feet { at, left, right, span_mm }) => {
      amend(file, :mark(Mark { time: at.time, left, right, span_mm }))
      ""
    }
    :unmark(file, options) => {
      amend(file, :unmark(options.at.time))
      ""
    }
    :index(file) => {
      amend(file, :index)
      ""
    }
    :strikes(file) => report.strike_list(tracing.strikes_of(load(file)))
    :compare(file, options) => compare(load(file), options)
    :extract(file, options) => extract(load(file), options)
  }
}

fn main() -> u8 {
  command = cli.read<Command>("steps") catch e { return cli.report(e) }
  output = run(command) catch e {
    message = match e {
      io.Error(error) => "{error}"
      NotRecorded(reason) => "{reason}"
      NoMark(reason) => "{reason}"
      Refusal(refusal) => report.refusal(refusal)
      Flaw(flaw) => flaw.message
      file_format.Unreadable(reason) => "can't read the recording: {reason}"
    }

    return io.report(1, "steps: {system.unquoted_line(message)}")
  }

  io.write_stdout(output) catch e { return io.report(1, "steps: the output is incomplete: {e}") }

  0
}
