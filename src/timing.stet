// When a step's repeat begins, and how fast it's danced.
import ./pace { Pace, same_pace }

// A search may reach back before the recording, and even below 0, by up to twice the longest Time.
pub type RepeatTime = Int where -(1 << 33) <= it < 1 << 32

pub data Timing {
  repeat: RepeatTime,  // The moment of the repeat that matches the step's `from`.
  pace: Pace = same_pace,
}

// When a moment of the step is due, if it's this long after `from`.
pub fn Timing.due(self, ms: Int) -> Int { @repeat + @pace.stretch(ms) }
