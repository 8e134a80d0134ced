# Notes

## Open questions
SPEC.md is a short brief, so these were decided without the owner.

- **What does the mat write?** No format or sample was given, so FORMAT.md invents one.
- **Who marks the start?** A mark is a time and a cell for each foot, kept in the recording. The mat
  may write it, or a teacher adds it afterward.
- **Are two feet that touch one strike or two?** They make one continuous contact, so they're one
  strike, and its foot is uncertain. A heel and a toe that never join are two strikes.
- **How readily should a foot be named?** A doubt gives "uncertain", which can last until the next
  mark. Hard-shoe steps with heel work may need many marks. The distances below need a real mat's
  recordings to tune them.
- **Where are the step and its repeat?** The user gives their times. They aren't searched for.
- **How late is late, and how weak is weak?** The defaults are guesses, and each has an option.

## Rules that must always hold
1. An extracted passage begins with a full frame, and has exactly the pressures that I recorded.
2. Indexing or marking my recording never changes or loses a pressure in it, even in a crash.
3. One continuous contact is one strike, however many cells it touches.
4. When my feet can't be told apart, the strike says "uncertain".
5. I'm told that a strike was missing, late or weak only if it was, and never on the word of an
   uncertain strike. One strike in my repeat never stands in for two in my step.
6. A damaged recording is refused, and never read as some other dance.

## Other rules
### Strikes
- Cells touch at a side or a corner. A contact continues any in the frame before that it overlaps or touches.
- A contact's force is the sum of its pressures. A strike's peak is its greatest force at any time, not only on landing.
- Whatever is down in the first frame is a strike that starts then.

### Feet
- A strike has a foot only if it was that foot's from start to end, so one that began before the first mark, or that a later mark contradicts, is uncertain.
- A mark gives each contact to a foot that's marked within the span of it, if the other is at least twice as far away.
- A landing belongs to the foot that was last seen nearest, if the other was at least twice as far away. But a standing foot can't land beyond its span.
- A landing over 80 mm from the only standing foot, and within its span, could be either foot, unless it's clearly nearer to where the other was.
- A standing foot's contact becomes uncertain if, with the other foot up, it grows beyond its span or clearly nearer to where the other was.
- Where either foot would fit, both explanations are kept. If there are over 32, or none because it would take a third foot, every strike is uncertain until the next mark.

### Comparing
- The step is the strikes that start at or after `--from` and before `--to`. The repeat may come before it, but can't overlap it.
- Early and extra strikes aren't listed. A strike that is repeated on the same foot is missing.
- Strikes are paired in order, as many as can be, and then with the least total offset. If uncertain strikes would change a strike's partner, its finding is uncertain.
- A strike that's down in the first frame, or is still down at the end and landed less than a window before it, is compared as an uncertain one.

### Files
- A mark replaces one at the same time. Changing the marks renews the index, if there is one.
- `strikes` and `compare` use the index if there is one, and otherwise work the strikes out.
- `frame` shows only the rows and columns that have pressure, and one from each gap between them.
- `extract` never replaces a file. A passage includes both of its ends, keeps the recording's clock and has no index.
- A passage keeps the marks inside it, and starts with one of where the feet had got to, if a mark can say that exactly.
- A file with a wrong checksum is refused whole, even if it's only cut short.
- The exit code is 2 for a wrong command line and 1 for any other failure. Faults in the dancing give 0.
