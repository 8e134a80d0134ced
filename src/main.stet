// The command line, and all reading and writing of files.
import cli
import io
import system
import ./file_format
import ./mat { Seconds }
import ./recording { NotRecorded, Recording }
import ./report
import ./tracing

// Finds the strikes in a pressure mat's recording, and compares a step with its mirrored repeat.
// Times are in seconds on the mat's clock, and a cell is COLUMN,ROW, counted from 0.
type Command =
  | info(recording: cli.File)       // describe a recording
  | frame(recording: cli.File, At)  // show the pressures and contacts at one time
  | strikes(recording: cli.File)    // list the strikes

data At { at: Seconds }

Command is cli.Cli
At is cli.Cli { at as "--at TIME" }

fn load(file: cli.File) -> Recording { file_format.decode(io.read(file.path())) }

fn show_frame(recording: Recording, at: Seconds) -> Text {
  recording.check_has(at.time)
  report.frame(recording, at.time)
}

// Returns what to print.
fn run(command: Command) -> Text {
  match command {
    :info(file) => report.summary(load(file))
    :frame(file, options) => show_frame(load(file), options.at)
    :strikes(file) => report.strike_list(tracing.find_strikes(load(file)))
  }
}

fn main() -> u8 {
  command = cli.read<Command>("steps") catch e { return cli.report(e) }
  output = run(command) catch e {
    message = match e {
      io.Error(error) => "{error}"
      NotRecorded(reason) => "{reason}"
      file_format.Unreadable(reason) => "can't read the recording: {reason}"
    }

    return io.report(1, "steps: {system.unquoted_line(message)}")
  }

  io.write_stdout(output) catch e { return io.report(1, "steps: the output is incomplete: {e}") }

  0
}
