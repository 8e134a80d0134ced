// Helpers that run the real main on a simulated machine. The other files in this folder each test
// one subject through them.
import server/scenarios { CommandResult, read_file_bytes, run_command, write_file }
import ../compare { Compare }
import ../file_format
import ../main
import ../mat { Length }
import ../recording { Recording, heel_to_toe_mm }
import ../report
import ../search { Refusal }
import ../sketch { toes_mm }

// Runs a test's commands on a machine that has this recording in the file "in".
pub fn with_recording(recording: Recording, scene: fn()) {
  scenarios.run(main.main, autostart: false, () => {
    write_file("in", file_format.encode(recording))
    scene()
  })
}

pub fn saved(name: Str) -> Recording {
  file_format.decode(read_file_bytes(name) else panic("no file"))
}

pub fn printed(lines: [Str]) -> CommandResult { CommandResult { stdout: lines.join("\n") + "\n" } }

pub fn refused(message: Str) -> CommandResult {
  CommandResult { exit_code: 1, stderr: "steps: {message}\n" }
}

// Marks the feet in these columns of the first row.
pub fn mark_feet(at: Str, left: Int, right: Int, span_mm: Length = heel_to_toe_mm) {
  expect run_command("mark in --at {at} --left {left},0 --right {right},0 --span-mm {span_mm}")
    == CommandResult {}
}

// The same, for a dancer whose heels stay up.
pub fn mark_toes(at: Str, left: Int, right: Int) { mark_feet(at, left, right, toes_mm) }

// Marks the feet of a brisk dance, and compares it with limits to match.
pub fn compare_brisk(options: Str, marked_at: Str = "0") -> CommandResult {
  mark_toes(marked_at, 3, 8)
  run_command("compare in {options} --late-ms 1 --window-ms 4")
}

// What `compare` prints, or why it refuses. This is quicker than a machine, for generated dances.
pub fn answer(recording: Recording, options: Compare) -> Text {
  compare.answer(recording, options) catch e {
    Refusal(refusal) = e else panic("the times are in the recording")
    report.refusal(refusal)
  }
}
