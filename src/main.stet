// The command line, and all reading and writing of files. `compare` has a module of its own.
import cli
import io
import system
import ./amendment { Amendment, NoMark }
import ./compare { Compare }
import ./file_format
import ./mat { Cell, Length, Seconds }
import ./passage
import ./recording { Flaw, Mark, NotRecorded, Recording, heel_to_toe_mm }
import ./report
import ./search { Refusal }
import ./tracing

// Finds the strikes in a pressure mat's recording, and compares a step with its mirrored repeat.
// Times are in seconds on the mat's clock, and a cell is COLUMN,ROW, counted from 0.
type Command =
  | info(recording: cli.File)              // describe a recording
  | frame(recording: cli.File, At)         // show the pressures and contacts at one time
  | mark(recording: cli.File, Feet)        // say where the feet are, so that they can be followed
  | unmark(recording: cli.File, At)        // remove a mark
  | index(recording: cli.File)             // add an index of the strikes to the file
  | strikes(recording: cli.File)           // list the strikes
  | compare(recording: cli.File, Compare)  // list what's missing, late or weak in a step's repeat
  | extract(recording: cli.File, Extract)  // save a passage as a new recording

data At { at: Seconds }

data Feet {
  at: Seconds,
  left: Cell,
  right: Cell,
  span_mm: Length = heel_to_toe_mm,  // from heel to toe, or 80 if the heels stay up
}

data Extract {
  from: Seconds,
  to: Seconds,
  out: cli.File,  // the new file, which mustn't exist yet
} where from.time <= to.time, "--from can't be after --to"

Command is cli.Cli
At is cli.Cli { at as "--at TIME" }

Feet is cli.Cli {
  at as "--at TIME", left as "--left CELL", right as "--right CELL"
}

Extract is cli.Cli { from as "--from TIME", to as "--to TIME", out as "-o --out" }

// A file is only written by `amend`, which replaces it all at once, or under a name that's free.
claim never uses files except [files.read, io.update, io.save_new]
claim never uses io.update except [amend]

fn load(file: cli.File) -> Recording { file_format.decode(io.read(file.path())) }

// Replaces the file all at once, and takes turns with other runs.
fn amend(file: cli.File, amendment: Amendment) {
  io.update(file.path(), contents => {
    amendment.applied_to(contents else fail io.error(file.path(), :missing))
  })
}

fn show_frame(recording: Recording, at: Seconds) -> Text {
  recording.check_has(at.time)
  report.frame(recording, at.time)
}

fn extract(recording: Recording, options: Extract) -> Text {
  extracted = passage.extract(recording, options.from.time, options.to.time)
  io.save_new(options.out.path(), file_format.encode(extracted))
  report.summary(extracted)
}

// Returns what to print.
fn run(command: Command) -> Text {
  match command {
    :info(file) => report.summary(load(file))
    :frame(file, options) => show_frame(load(file), options.at)
    :mark(file, Feet { at, left, right, span_mm }) => {
      amend(file, :mark(Mark { time: at.time, left, right, span_mm }))
      ""
    }
    :unmark(file, options) => {
      amend(file, :unmark(options.at.time))
      ""
    }
    :index(file) => {
      amend(file, :index)
      ""
    }
    :strikes(file) => report.strike_list(tracing.strikes_of(load(file)))
    :compare(file, options) => compare.answer(load(file), options)
    :extract(file, options) => extract(load(file), options)
  }
}

fn main() -> u8 {
  command = cli.read<Command>("steps") catch e { return cli.report(e) }
  output = run(command) catch e {
    message = match e {
      io.Error(error) => "{error}"
      NotRecorded(reason) => "{reason}"
      NoMark(reason) => "{reason}"
      Refusal(refusal) => report.refusal(refusal)
      Flaw(flaw) => flaw.message
      file_format.Unreadable(reason) => "can't read the recording: {reason}"
    }

    return io.report(1, "steps: {system.unquoted_line(message)}")
  }

  io.write_stdout(output) catch e { return io.report(1, "steps: the output is incomplete: {e}") }

  0
}
