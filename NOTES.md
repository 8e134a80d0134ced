# Notes

## Open questions
SPEC.md is a short brief, so these were decided without the owner.

- **What does the mat write?** No format or sample was given, so this project invents one.
- **Who marks the start?** A mark is a time and a cell for each foot, kept in the recording. The mat
  may write it, or a teacher adds it afterward.
- **Are two feet that touch one strike or two?** They make one continuous contact, so they're one
  strike, and its foot is uncertain. A heel and a toe that never join are two strikes.
- **Where are the step and its repeat?** The user gives their times. They aren't searched for.
- **How late is late, and how weak is weak?** The defaults are guesses, and each has an option.

## Rules that must always hold
1. An extracted passage begins with a full frame, and has exactly the pressures that I recorded.
2. Indexing or marking my recording never changes or loses a pressure in it, even in a crash.
3. One continuous contact is one strike, however many cells it touches.
4. When my feet can't be told apart, the strike says "uncertain".
5. I'm told that a strike was missing, late or weak only if it was, and never on the word of an
   uncertain strike. One strike in my repeat never stands in for two in my step.
6. A damaged recording is refused, and never read as some other dance.
