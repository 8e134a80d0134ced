// What each command prints.
import ./mat { seconds }
import ./recording { Recording }

pub fn summary(recording: Recording) -> Text {
  mat = recording.mat
  full_count = recording.frames.count(frame => frame.readings is :full(_))
  var out =
    "mat     {mat.columns} by {mat.rows} cells of {mat.cell_mm} mm, noise up to {mat.noise}\n"
  out.add("time    {seconds(recording.start())} to {seconds(recording.end())} s\n")
  out.add("frames  {recording.frames.size}, {full_count} of them full\n")
  out
}
