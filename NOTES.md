# Notes

## Rules that must always hold
1. An extracted passage begins with a full frame, and has exactly the pressures that I recorded.
2. Indexing or marking my recording never changes or loses a pressure in it, even in a crash.
3. A damaged recording is refused, and never read as some other dance.
4. One continuous contact is one strike, however many cells it touches.
5. When my feet can't be told apart, the strike says "uncertain". Once a shared contact spreads far
   enough to lose them, no strike names a foot until I mark again.
6. I'm told that a strike was missing, late or weak only if it was. So I'm never told that on the word
   of an uncertain strike, or if its repeat could be hidden in an uncertain contact that changed, or if
   a speck of half of `--min-peak` or more could explain it by landing as a real tap.
7. One strike in my repeat never stands in for two in my step.
8. A stuck contact is never taken to hide a strike after the first frame.
9. A speck in my step is never reported as a fault, and dust never changes a finding or a found timing.
10. With `--find`, I'm only told of faults against the best timing tried, and never when it should be
    refused, as it is when a time before the recording fits better or a strike of the step may be the
    repeat's. It only says "inside the step" when there's such a strike.
11. A doubtful strike, in the step or the repeat, never adds to a score.
12. A found timing gives the same findings as that `--repeat` and `--pace` by hand, wherever those are
    accepted.

## Other rules
### Strikes
- Two feet that touch make one strike, whose foot is uncertain. A heel and a toe that never join are two strikes.
- Cells touch at a side or a corner. A contact continues any in the frame before that it overlaps or touches.
- A contact's force is the sum of its pressures. A strike's peak is its greatest force at any time, not only on landing. While it's in several contacts, their forces are added.
- Whatever is down in the first frame is a strike that starts then.

### Feet
- A mark is a time and a cell for each foot, kept in the recording. The mat may write it, or a teacher adds it afterward.
- A mark between two frames describes the earlier one. A frame that only records dust is a frame like any other.
- A strike has a foot only if it was that foot's from start to end, so one that began before the first mark, or that a later mark contradicts, is uncertain.
- A mark gives each contact to a foot that's marked within the span of it, if the other is at least twice as far away. That goes even for a stuck cell.
- The frame that a mark describes never loses the feet, however wide its contacts are. The next frame can.
- A foot is last seen at the centers of its contacts, and not in every cell that it pressed.
- A cell is *clearly nearer* to a foot if the other was last seen at least twice as far away, and is in that foot's *place* if it's also within 40 mm of where that foot was last seen.
- A landing belongs to the foot that it's clearly nearer to. But a standing foot can't land beyond its span.
- A landing over 80 mm from the only standing foot, and within its span, could be either foot, unless it's clearly nearer to where the other was.
- A standing foot's contact becomes uncertain if, with the other foot up, it presses a new cell in the other's place, or the center of its new cells is beyond its span or clearly nearer to where the other was.
- With both feet up, a landing may hold both if its center isn't clearly nearer to a foot, but it has a cell in that foot's place and another over 80 mm from that cell. Any other wide landing at one foot's place is that foot's, even if it's wider than the span.
- An *explanation* is one way to give a frame's contacts to the feet. Where either foot would fit, both are kept. If there are over 32, or none because it would take a third foot, the feet are lost.
- A contact is shared when it's uncertain because it may hold both feet: their contacts joined, one may have landed against the other or with it, or a mark couldn't give it to either. So is a foot's contact that joins any uncertain one, and each part of a shared contact that comes apart.
- The feet are lost when a shared contact presses a new cell more than 80 mm from everywhere that either foot was last seen or marked. A new cell is one that wasn't pressed in the frame before. The frame in which the contact becomes shared counts, and so does any one explanation. Exactly 80 mm loses nothing.
- Something lying beyond the span of both marked feet isn't shared, loses nothing and is never taken for a standing foot, until a foot's contact joins it. It's still an uncertain strike, and hides strikes unless it's stuck. Each mark judges it afresh.

### Comparing
- The step is the strikes that start at or after `--from` and before `--to`. The repeat may come before it. Without `--find`, the time that's given for the repeat can't overlap it, and that check ignores the pace.
- `--pace` is how much of the step's time the repeat takes: 50 to 200 percent, with one decimal at most, and 100 by default.
- A strike is due at the repeat's time plus (its start − `--from`) × pace, to the nearest millisecond, halves up. Its *window* is `--window-ms` on each side of that. Gaps in the step are measured between due times, for doubtful and hidden strikes too.
- Early and extra strikes aren't listed. A strike that is repeated on the same foot is missing.
- Strikes are paired in order, as many as can be, and then with the least total offset. If uncertain strikes would change a strike's partner, its finding is uncertain.
- A contact is stuck if it's in the first frame, and has exactly the same cells and pressures in every frame to the last. Noise in the cells beside it doesn't count. A passage is judged by its own frames.
- A stuck contact whose foot is uncertain is listed and compared as an uncertain strike that starts in the first frame.
- Every other uncertain contact may hide any number of either foot's strikes, at any time that it's down, and so may the time before and after the recording. A strike isn't called missing, late or weak if any of those, in the step or in the repeat, would change its partner. One that looks right isn't put in doubt by hidden strikes.
- A strike isn't called late or weak if its real repeat could be as near to the due time as the one that was found: if an uncertain contact that isn't stuck is on the mat then, or some of that time wasn't recorded. For "missing", that goes for the whole window.
- The recording cuts a strike short, which makes it doubtful, if it's down in the first frame, or is still down at the end and landed less than a window before it. It's compared as an uncertain one.
- A sure strike's *run* is itself and the sure strikes on its foot in the step that are linked to it by gaps of two windows or less. A doubtful or hidden strike only affects its finding from within the run's windows, or in the step from within two windows of the run.
- A repeat that's weak so far, and still down at the end, gives "uncertain", even if it's also late.

### Specks
- `--min-peak` is a whole number from 0 to 4294967295, and 0 by default. It goes by the peak that `strikes` lists, whether the strike has a foot or is uncertain.
- `compare` leaves specks out of the step, the repeat and the search, so the rules for comparing and finding are about the other strikes. A speck gets no line, isn't in the totals, adds nothing to a score and is never named in a refusal.
- `strikes`, the index and passages keep every speck, and follow the feet with the dust. That goes for a passage's opening mark too.
- A strike whose only repeat is dust is missing. Dust hides nothing, whatever its foot.
- Any other speck that has lifted is a *soft tap*, and may be a real tap as it lands, unless that's in the first frame. That tap is its own foot's, or either's if it's uncertain. It's a hidden strike, in the step or the repeat, so a fault that it could change is uncertain, and a strike that looks right stays so. It hides nothing after it has landed.
- A speck that's still down at the end is *unfinished*, as it may not have reached its peak. Unless it's stuck, it may hide a strike of its foot as it lands, unless that's in the first frame. If it's uncertain, that goes for either foot, and also for any time that it's down less than a window before the end.
- If any specks start in the step, dust included, the line after the totals is `specks left out of the step: N`. A refusal doesn't have it.

### Finding the repeat
- A *timing* is a repeat's time and a pace. The *given time* is `--repeat`, or else `--to`. The *reach* is `--search-ms`, or else half of `--to` − `--from`, rounded down.
- Every millisecond of the recording within twice the reach of the given time is tried, even if the repeat would then overlap the step.
- Each is tried with every pace from 90.0 to 110.0, by tenths. If `--pace` is given, that alone is tried. Otherwise, if under six of the step's strikes are sure, 100 alone is.
- A sure strike of the step scores the window less the distance from its due time to the nearest start of a sure strike on the other foot, outside the step, and at least 0. It's *on time* if that distance is at most `--late-ms`, early or late. Two may have the same nearest, here only.
- The best timing has the highest total. Ties go to the pace nearest 100, then the lower pace, then the time nearest the given one, then the earlier time.
- Times before the first frame, even below 0, are scored too, within twice the reach and at the same paces. If one scores higher than every timing in the recording, the error says "before the recording", gives the best of them, and says to move `--from` later. That comes before the other refusals. Otherwise, a tie included, those times play no part, even as rivals.
- There's "no repeat" if half or fewer of all the step's strikes are on time in the best timing, if its time is beyond the reach, or if several paces were tried and its pace is 90.0 or 110.0. The error gives the first of those reasons that holds. An empty step has no repeat.
- That error also gives the start of the first uncertain strike that lands in the step, or from the given time to the step's length after it, inclusive.
- Otherwise there's "more than one" if another timing that was tried scores at least 90% of the best, and has the step's first sure strike due over a window from where the best has it. The error gives the best timing, and the best of those rivals.
- At the best timing, a sure strike of the step *may be the repeat's*, and is a *stray*, if it starts from when the step's first strike is due to when its last is due, inclusive, whether those two are sure or not.
- It also may be if it's on the other foot from a sure strike of the step, starts within the window of that one's due time, and no sure strike on its own foot outside the step is nearer to that time. One that's just as near doesn't clear it.
- So a rushed treble isn't refused if its first strike lands before `--to` and before it's due, and its second is nearer to that due time.
- If there's a stray, and none of the refusals above applies, the error says "inside the step". It gives the best timing and the first stray's start, and says to move `--to`. If the best time is before `--from`, it gives the last, and says to move `--from`.
- A refusal exits with 1, and prints only its error. A bad pace, `--search-ms` over 30,000 or without `--find`, and `--find` with a step over 60 s exit with 2.

### Files
- A mark replaces one at the same time. Changing the marks renews the index, if there is one.
- `strikes` and `compare` use the index if there is one, and otherwise work the strikes out. But if the index lists any dust, `compare` works them all out from the frames. Which contacts are stuck always comes from the frames.
- `frame` shows only the rows and columns that have pressure, and one from each gap between them.
- `extract` never replaces a file. A passage includes both of its ends, keeps the recording's clock and has no index.
- A passage keeps the marks inside it. If none is at its start, one opening mark is tried, which has the latest span and puts each foot at the center of the first contact that it last had, in the order of their cells. It's added only if there's just one explanation then, its two cells differ, and it gives every contact the same owner and leaves each foot last seen in the same places. So there's none while the feet are lost or in doubt, and no other mark is tried, even if one would do.
- A file with a wrong checksum is refused whole, even if it's only cut short.
- The exit code is 2 for a wrong command line and 1 for any other failure. Faults in the dancing give 0.
